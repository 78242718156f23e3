// One performance: a ride that runs in real time, with what the pictures need to remember of it.
import ./bicycle { Bicycle }
import ./crossing { Crossing, perfect }
import ./figure { Figure }
import ./ride { Ride, Steer, breaking_point, ticks_per_second }
import ./ring { Radius, Ring, RingNumber, humps_per_lap }
import ./road { Road, humps_in_sight }
import ./steering
import ./tower { Sway }
import ./tumble { Tumble }

const tick_ms = 1000.0 / F64(ticks_per_second)

const sway_change_per_tick = 150

// The understudy knows the ring by heart, and rides while the player is away.
pub type Rider = understudy | player(Steer)

// Whether a hump has ever been ridden where it fits, and where it was last ridden if it didn't.
pub data Mark { is_found: Bool = false, strayed_to: Radius? = none }

pub type Act {
  pub readonly ride: Ride,
  pub readonly marks: List<Mark>,
  behind: List<Crossing> = List.filled(humps_in_sight, perfect),
  // This follows the ride's wobble, but without its jumps.
  sway: Int = 0,
  ticks: Int = 0,
  spare_ms: F64 = 0.0,
  tumble_ms: F64 = 0.0,
}

pub fn Act.new(number: RingNumber) -> Act {
  marks = List.filled_by(humps_per_lap, hump => Mark { is_found: hump == 0 })
  Act { ride: Ride(Ring(number)), marks }
}

pub fn Act.road(self) -> Road { Road(@behind, @ride) }

pub fn Act.seconds(self) -> F64 { F64(@ticks) / F64(ticks_per_second) }

pub fn Act.tumble(self) -> Tumble? {
  if @ride.has_fallen() { Tumble(@ride, @tumble_ms) } else { none }
}

pub fn Act.is_frozen(self) -> Bool { @tumble_ms >= tumble.duration_ms }

pub fn Act.bicycle(self) -> Bicycle {
  rolling = Bicycle(@road())
  @tumble()?.buck(rolling) else rolling
}

pub fn Act.figures(self) -> List<Figure> {
  sway = Sway { strength: F64(@sway) / F64(breaking_point), seconds: @seconds() }
  standing = tower.stack(@ride, @road(), sway)
  @tumble()?.fling(standing) else standing
}

pub fn Act.advance(edit self, ms: F64, rider: Rider) {
  if @ride.has_fallen() {
    @tumble_ms = min(@tumble_ms + ms, tumble.duration_ms)
    return
  }

  @spare_ms += ms
  while @spare_ms >= tick_ms and not @ride.has_fallen() {
    @spare_ms -= tick_ms
    @tick(rider)
  }
}

fn Act.tick(edit self, rider: Rider) {
  (humps, under_wheel) = (@ride.humps, @ride.crossing)
  match rider {
    :understudy => steering.tick_along_line(edit @ride)
    :player(steer) => @ride.tick(steer)
  }

  @ticks += 1
  @sway += (@ride.wobble - @sway).clamp(-sway_change_per_tick, sway_change_per_tick)
  if @ride.humps > humps { @remember(under_wheel) }
}

fn Act.remember(edit self, passed: Crossing) {
  _ = @behind.remove(0)
  @behind.push(passed)

  edit mark = @marks[@ride.humps % humps_per_lap]
  if crossing.fits(@ride.crossing.length) {
    mark = Mark { is_found: true }
  } else {
    mark.strayed_to = @ride.radius
  }
}
