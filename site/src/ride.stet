// The rules of a ride: steering, rolling, jolts, acrobats and the fall. They use whole numbers and
// a fixed tick, so a ride goes the same way on every screen.
import ./crossing { Crossing, Miss, catch_width, perfect }
import ./playbill { Show }
import ./ring { Length, Radius, Ring, humps_per_lap, inner_curb, rail, side }

// These are the ride's own seconds, which last longer on the clock in a Matinée.
pub const ticks_per_second = 250

// The tower falls when its wobble reaches this.
pub const breaking_point = 100_000

// The acrobats forgive this much wobble each time that a corner drops into its dip.
pub const forgiveness = 2500

// Speeds are in lengths per tick.
const first_speed = 68
const speed_gain_per_lap = 4

pub table Steer | steps: Int {
  inward        | -1
  straight      | 0
  outward       | 1
}

pub type Ride {
  pub readonly show: Show,
  pub readonly ring: Ring,
  pub readonly radius: Radius,
  // This counts the humps that are behind the front wheel.
  pub readonly humps: Int = 0,
  // Of those, this counts the ones that were ridden in step, from dip to dip.
  pub readonly silky_humps: Int = 0,
  // A hump's length is settled by the radius at which the front wheel rolls onto it.
  pub readonly crossing: Crossing = perfect,
  pub readonly progress: Int = 0,
  pub readonly wobble: Int = 0,
}
  claim 0 <= @silky_humps <= @humps
  claim 0 <= @progress <= @crossing.length
  claim 0 <= @wobble <= breaking_point
  // Only a fall leaves the wheel at the very end of a hump.
  claim if @wobble < breaking_point { @progress < @crossing.length }
  // A corner that misses its dip does so by over a twenty-fifth of a side, which can be seen.
  claim @crossing.exit == 0 or @crossing.exit.abs() * 25 > side
  // A fall stops the bicycle on the very corner that missed.
  claim if @wobble == breaking_point { @progress == @crossing.length and @crossing.exit != 0 }
  // A Gala goes no further than its triumph, and can't end in a fall as well.
  claim if @show == :gala and @humps >= 320 { @humps == 320 and @wobble < breaking_point }

pub fn Ride.new(take ring: Ring, show: Show = :evening) -> Ride {
  claim result.show == show and result.ring == ring and result.humps == 0 and result.progress == 0

  radius = ring.line_at(0)
  Ride { show, ring, radius }
}

// One acrobat joins after each lap.
pub fn Ride.acrobats(self) -> Int {
  claim result * humps_per_lap <= @humps < (result + 1) * humps_per_lap

  @humps / humps_per_lap
}

// What counts toward the show's record.
pub fn Ride.tally(self) -> Int {
  match @show.tally {
    :humps => @humps
    :silk => @silky_humps
  }
}

pub fn Ride.has_fallen(self) -> Bool {
  claim result == (@wobble >= breaking_point)

  @wobble == breaking_point
}

pub fn Ride.has_triumphed(self) -> Bool {
  claim result == (@show == :gala and @humps == 320)

  @show.laps == @acrobats()
}

pub fn Ride.is_over(self) -> Bool { @has_fallen() or @has_triumphed() }

// How full the wobble bar is.
pub fn Ride.wobble_percent(self) -> Int {
  claim (result == 0) == (@wobble == 0) and (result == 100) == @has_fallen()
  claim (result * breaking_point - 100 * @wobble).abs() < breaking_point

  if @wobble == 0 { 0 } else { max(@wobble * 100 / breaking_point, 1) }
}

pub fn Ride.share_of_hump(self) -> F64 { F64(@progress) / F64(@crossing.length) }

// How long a hump ahead will be, if the bicycle steers no further. The next hump is 1 ahead.
pub fn Ride.length_ahead(self, ahead: Int) -> Length { @ring.hump_length(@humps + ahead, @radius) }

// How the next hump will end, if the bicycle steers no further. It's the first that can be changed.
pub fn Ride.aim(self) -> Miss {
  // It's near enough for the dip just when the corner will drop in, and is otherwise the very miss.
  spec next = Crossing(@crossing.exit, @ring.hump_length(@humps + 1, @radius))
  claim next.exit == if result.abs() <= catch_width { 0 } else { result }

  crossing.aim(@crossing.exit, @length_ahead(1))
}

pub fn jolt(miss: Miss, acrobats: Int) -> Int { miss.abs() * (2 + acrobats) }

// The bicycle gains speed after each lap, until one more gain would leave a matching hump fewer
// ticks than it takes to steer the ring's worst bend.
pub fn Ride.speed(self) -> Int {
  claim first_speed <= result and result * @ring.worst_bend <= side

  most_gains = (side / @ring.worst_bend - first_speed) / speed_gain_per_lap
  first_speed + min(@acrobats(), most_gains) * speed_gain_per_lap
}

// How long this hump takes on the clock.
pub fn Ride.hump_seconds(self) -> F64 {
  F64(@crossing.length) / F64(@speed()) * @show.tick_ms / 1000.0
}

// The front wheel reaches the end of its hump in the next tick, which brings a corner down.
spec fn is_landing(ride: Ride) -> Bool {
  not ride.is_over() and ride.progress + ride.speed() >= ride.crossing.length
}

pub fn Ride.tick(edit self, steer: Steer) {
  spec lands = is_landing(old self)
  spec miss = old @crossing.exit

  // The tower only wobbles more when a corner has missed its dip.
  claim if @wobble > old @wobble { old @crossing.exit != 0 }

  // The wobble changes only as a corner lands, and the last jolt is no larger than any other.
  claim if not lands { @wobble == old @wobble }
  claim if lands and miss == 0 { @wobble == max(old @wobble - forgiveness, 0) }
  claim if lands and miss != 0 {
    @wobble == min(old @wobble + jolt(miss, old @acrobats()), breaking_point)
  }

  // A corner in its dip always calms a shaken tower.
  claim if lands and miss == 0 and old @wobble > 0 { @wobble < old @wobble }

  // A fall doesn't come out of the blue. It takes 32 acrobats for one clunk to fill an empty bar,
  // and 15 for it to fill half of one.
  claim if old @wobble == 0 and old @acrobats() < 32 { not @has_fallen() }
  claim if 2 * old @wobble <= breaking_point and old @acrobats() < 15 { not @has_fallen() }

  // The bicycle never stands still, and steers by no more than a step.
  claim @has_fallen() or old @has_triumphed() or @humps > old @humps or @progress > old @progress
  claim (@radius - old @radius).abs() <= 1

  // It never slows down, and gains speed only as a lap ends.
  claim @speed() >= old @speed()
  claim if @acrobats() == old @acrobats() { @speed() == old @speed() }

  // It goes the way that it's steered, unless the curb or the rail is in the way.
  claim if not old @is_over() {
    match steer {
      :inward => @radius == max(old @radius - 1, inner_curb)
      :straight => @radius == old @radius
      :outward => @radius == min(old @radius + 1, rail)
    }
  }

  // A hump counts once its corner has landed without a fall, and no ground is lost at a dip.
  claim if lands and not @has_fallen() {
    @humps == old @humps + 1 and @progress == old @progress + old @speed() - old @crossing.length
  } else if not old @has_triumphed() {
    @humps == old @humps and @progress == min(old @progress + old @speed(), @crossing.length)
  }

  // A hump is silky if there's no clunk at either end of it.
  spec is_silky = lands and old @crossing.entry == 0 and miss == 0
  claim @silky_humps == old @silky_humps + (if is_silky { 1 } else { 0 })

  // Each hump is the ring's own, and the wheel meets it as the last one left it.
  claim identical(@ring, old @ring) and @show == old @show
  claim if @humps > old @humps {
    @crossing == Crossing(old @crossing.exit, @ring.hump_length(@humps, @radius))
  } else {
    @crossing == old @crossing
  }

  // Every miss is felt in full.
  claim if @humps > old @humps and @crossing.entry != 0 {
    @wobble == old @wobble + jolt(@crossing.entry, old @acrobats())
  }

  // Acrobats arrive one at a time, and only as a lap ends.
  claim if @humps > old @humps and @humps % humps_per_lap == 0 {
    @acrobats() == old @acrobats() + 1
  } else {
    @acrobats() == old @acrobats()
  }

  // A fall is final, and so is a triumph.
  claim if old @has_fallen() or old @has_triumphed() { identical(self, old self) }

  if @is_over() { return }
  @radius = (@radius + steer.steps).clamp(inner_curb, rail)
  past_dip = @progress + @speed() - @crossing.length
  if past_dip < 0 {
    @progress += @speed()
    return
  }

  wobble = @wobble_after_landing()
  if wobble == breaking_point { @progress = @crossing.length } else { @enter_next_hump(past_dip) }
  @wobble = wobble
}

fn Ride.wobble_after_landing(self) -> Int {
  change = if @crossing.exit == 0 { -forgiveness } else { jolt(@crossing.exit, @acrobats()) }
  (@wobble + change).clamp(0, breaking_point)
}

fn Ride.enter_next_hump(edit self, progress: Int) {
  proved require 0 <= progress < @speed()
  proved require not @is_over()

  next = Crossing(@crossing.exit, @length_ahead(1))
  @humps += 1
  if @crossing.is_in_step() { @silky_humps += 1 }
  @crossing = next
  @progress = progress
}

pub proof fn each_acrobat_magnifies_a_jolt(miss: Miss, acrobats: u32) {
  claim if miss != 0 { jolt(miss, Int(acrobats) + 1) > jolt(miss, acrobats) > 0 }

  // Each adds half of what a lone rider feels.
  claim jolt(miss, 0) == 2 * miss.abs()
  claim jolt(miss, Int(acrobats) + 1) - jolt(miss, acrobats) == miss.abs()
}

// Each of the first 33 laps adds a seventeenth of the starting speed, in every ring and show.
pub proof fn gains_alike_in_every_ring(ride: Ride) {
  claim if ride.acrobats() <= 33 { 17 * ride.speed() == (17 + ride.acrobats()) * 68 }
}

// So does every later lap, unless the ring's line would then be too quick to steer.
pub proof fn keeps_picking_up_speed(earlier: Ride, later: Ride) {
  require earlier.ring == later.ring and later.acrobats() == earlier.acrobats() + 1

  spec quicker = earlier.speed() + first_speed / 17
  claim later.speed()
    == if quicker * later.ring.worst_bend <= side { quicker } else { earlier.speed() }
}

pub spec fn after_tick(ride: Ride, steer: Steer) -> Ride {
  var later = ride
  later.tick(steer)
  later
}

// Tick for tick, a Matinée is an Evening. Only the clock tells them apart.
pub proof fn a_matinee_ticks_like_an_evening(ride: Ride, steer: Steer) {
  spec matinee = after_tick(Ride { ..ride, show: :matinee }, steer)
  spec evening = after_tick(Ride { ..ride, show: :evening }, steer)
  claim Ride { ..matinee, show: :evening } == evening
}
