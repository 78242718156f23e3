// The shows that every ring offers.

// `tick_ms` is how long a tick of the ride's rules takes on the clock.
pub table Show | title: Str | tick_ms: F64 {
  matinee | "Matinée" | 6.0
  evening | "Evening" | 4.0
}
