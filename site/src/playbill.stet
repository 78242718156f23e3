// The shows that every ring offers, and all that sets one apart from another.

// What a show's record counts: every hump, or just those of pure silk.
pub type Tally = humps | silk

// What the rider is meant to steer by. If it's the road, a curtain hides the gauge until a miss.
pub type Guide = gauge | road

// `tick_ms` is how long a tick of the ride's rules takes on the clock. A show that has a number of
// `laps` ends in triumph after them, and the others go on until a fall. `pitch` is for its ticket.
pub table Show | title: Str | tick_ms: F64 | laps: Int? | tally: Tally | guide: Guide | pitch: Str {
  matinee      | "Matinée"  | 6.0          | none       | :humps       | :gauge       | "The ride in slow motion"
  evening      | "Evening"  | 4.0          | none       | :humps       | :gauge       | "Full speed, until you fall"
  gala         | "Gala"     | 4.0          | 10         | :silk        | :road        | "Win ten changing laps, steering by the road"
}

// A show that has a number of laps has a new line for each. An endless one keeps its first.
pub fn Show.line_count(self) -> Int { @laps else 1 }
