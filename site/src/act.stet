// One performance: a ride that runs in real time, with what the pictures need to remember of it.
import ./bicycle { Bicycle }
import ./crossing { Crossing, perfect }
import ./figure { Figure }
import ./playbill { Show }
import ./ride { Ride, Steer, after_tick, breaking_point, ticks_per_second }
import ./ring { Radius, Ring, RingNumber, humps_per_lap, side }
import ./road { Road, humps_in_sight }
import ./steering
import ./tower { Sway }
import ./tumble { Tumble }

// The understudy knows the ring by heart, and rides while the player is away.
pub type Rider = understudy | player(Steer)

// Whether a hump has been ridden where it fits since it was laid, and where it was last ridden if
// it didn't fit.
pub data Mark { is_found: Bool = false, strayed_to: Radius? = none }

pub type Act {
  pub readonly ride: Ride,
  pub readonly marks: List<Mark>,
  behind: List<Crossing> = List.filled(humps_in_sight, perfect),
  // This follows the ride's wobble, but without its jumps.
  sway: Int = 0,
  ticks: Int = 0,
  spare_ms: F64 = 0.0,
  // The time since the ride ended. A triumph takes as long to freeze as a tumble does.
  ending_ms: F64 = 0.0,
  // Whether this ride has beaten its show's record, for its poster to say so.
  pub readonly has_raised_record: Bool = false,
}
  claim @marks.size == humps_per_lap and @behind.size == humps_in_sight
  // Only a Gala's humps are relaid, and they are for each of its ten laps.
  claim @ride.ring.line_count() == if @ride.show == :gala { 10 } else { 1 }
  claim 0 <= @sway <= breaking_point
  // The tower sways no more than the bar shows, but for a moment after a dip has calmed it. That's
  // over before the wheel has rolled a quarter of a side.
  claim @sway <= @ride.wobble + max(side / 4 - @ride.progress, 0)

pub fn Act.new(number: RingNumber, show: Show = :evening) -> Act {
  marks = List.filled_by(humps_per_lap, hump => Mark { is_found: hump == 0 })
  Act { ride: Ride(Ring(number, line_count: show.line_count()), show: show), marks }
}

pub fn Act.road(self) -> Road { Road(@behind, @ride) }

// The ride's own time, so that a Matinée's sway and scenery are in slow motion too.
pub fn Act.seconds(self) -> F64 { F64(@ticks) / F64(ticks_per_second) }

pub fn Act.tumble(self) -> Tumble? {
  if @ride.has_fallen() { Tumble(@ride, @ending_ms) } else { none }
}

// This runs from 0 until a Gala is won, to 1 when its triumph is frozen.
fn Act.triumph(self) -> F64 {
  if @ride.has_triumphed() { @ending_ms / tumble.duration_ms } else { 0.0 }
}

pub fn Act.tower_height(self) -> F64 { tower.height(@ride, @triumph()) }

pub fn Act.is_frozen(self) -> Bool { @ending_ms >= tumble.duration_ms }

pub fn Act.bicycle(self) -> Bicycle {
  rolling = Bicycle(@road())
  @tumble()?.buck(rolling) else rolling
}

pub fn Act.figures(self) -> List<Figure> {
  sway = Sway { strength: F64(@sway) / F64(breaking_point), seconds: @seconds() }
  standing = tower.stack(@ride, @road(), sway, @triumph())
  @tumble()?.fling(standing) else standing
}

pub fn Act.note_record(edit self) { @has_raised_record = true }

pub fn Act.advance(edit self, ms: F64, rider: Rider) {
  if @ride.is_over() {
    @ending_ms = min(@ending_ms + ms, tumble.duration_ms)
    return
  }

  tick_ms = @ride.show.tick_ms
  @spare_ms += ms
  while @spare_ms >= tick_ms and not @ride.is_over() {
    @spare_ms -= tick_ms
    @tick(rider)
  }
}

// How far the sway can change in a tick. On the quickest laps it has to keep pace with the wheel.
fn sway_rate(ride: Ride) -> Int { max(150, ride.speed()) }

fn Act.tick(edit self, rider: Rider) {
  spec steered = match rider {
    :understudy => steering.follow_line(old @ride)
    :player(steer) => steer
  }

  spec ridden = after_tick(old @ride, steered)
  spec is_new_hump = ridden.humps > old @ride.humps

  // The act neither helps nor hinders the player, and the understudy has just the same controls.
  claim identical(@ride, ridden)

  // The sway closes on the wobble, from below or from above, and never overshoots.
  claim min(old @sway, @ride.wobble) <= @sway <= max(old @sway, @ride.wobble)
  claim @sway == @ride.wobble or (@sway - old @sway).abs() == sway_rate(@ride)

  // The road behind is the one that was ridden.
  claim @behind == if is_new_hump { old @behind[1..] + [old @ride.crossing] } else { old @behind }

  // A hump is found by rolling onto it where it fits, and in no other way. It then stays found,
  // until a Gala's next lap begins.
  spec rolls_on = is_new_hump and not ridden.has_triumphed()
  spec is_swept = rolls_on and ridden.show == :gala and ridden.humps % humps_per_lap == 0
  claim every hump in 0..humps_per_lap {
    is_entered = rolls_on and hump == @ride.humps % humps_per_lap
    stays_found = (old @marks)[hump].is_found and not is_swept
    @marks[hump].is_found == (stays_found or (is_entered and crossing.fits(@ride.crossing.length)))
  }

  (humps, under_wheel) = (@ride.humps, @ride.crossing)
  match rider {
    :understudy => steering.tick_along_line(edit @ride)
    :player(steer) => @ride.tick(steer)
  }

  @ticks += 1
  @sway += (@ride.wobble - @sway).clamp(-sway_rate(@ride), sway_rate(@ride))
  if @ride.humps > humps { @remember(under_wheel) }
}

fn Act.remember(edit self, passed: Crossing) {
  _ = @behind.remove(0)
  @behind.push(passed)

  // A Gala that's been won stops on the starting line, so the hump beyond it isn't ridden.
  if @ride.has_triumphed() { return }
  if @ride.ring.is_relaid_at(@ride.humps) { @marks.fill(Mark {}) }
  edit mark = @marks[@ride.humps % humps_per_lap]
  if crossing.fits(@ride.crossing.length) {
    mark = Mark { is_found: true }
  } else {
    mark.strayed_to = @ride.radius
  }
}
