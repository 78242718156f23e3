// The shows that every ring offers.

pub const gala_laps = 10

// `tick_ms` is how long a tick of the ride's rules takes on the clock, and `line_count` is how many
// times the humps are laid.
pub table Show | title: Str | tick_ms: F64 | line_count: Int {
  matinee      | "Matinée"  | 6.0          | 1
  evening      | "Evening"  | 4.0          | 1
  gala         | "Gala"     | 4.0          | gala_laps
}
