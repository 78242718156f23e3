// The game's phases, and the act that is in the ring.
import ./act { Act }
import ./band { Speaker }
import ./clock
import ./controls { Grip }
import ./playbill { Show }
import ./records
import ./ride { Steer }
import ./ring { RingNumber }
import ./score
import ./venue

// `poised` is a moment's grace before the bicycle moves, in which to find the keys.
pub type Phase = waiting | poised | riding | paused | ending | frozen

pub var phase = Phase.waiting
pub var act = Act(venue.requested_ring(), show: venue.requested_show())
var has_poster_dried = false

// The act whose poster was last closed. It's kept until the next ride, in case that was a slip.
var retired_act: Act? = none

pub live show = @act.ride.show
pub live ring_number = @act.ride.ring.number
pub live has_poster = @retired_act is not none
pub live is_under_way = @phase is :poised | :riding

// A poster is wet for a second after a ride's end opens it, and takes no press that begins then.
pub live is_poster_wet = @phase == :frozen and not @has_poster_dried

task keep_address {
  restart on @ring_number, @show

  venue.announce(@ring_number, @show)
}

// The understudy gives a taste of the show that's chosen.
pub fn choose(chosen: Show) { @act = Act(@ring_number, show: chosen) }

pub fn start(number: RingNumber) {
  Speaker.wake()
  @act = Act(number, show: @show)
  @retired_act = none
  @has_poster_dried = false
  @phase = :poised
}

// Whoever grabs the handlebars from the understudy means to ride.
pub fn steer(grip: Grip, way: Steer) {
  if @phase == :waiting { start(@ring_number) }
  controls.hold(grip, way)
}

// A ride that's left at the intermission has no poster.
pub fn leave_ring() {
  if @phase == :frozen { @retired_act = @act }
  @act = Act(@ring_number, show: @show)
  @phase = :waiting
}

pub fn return_to_poster() {
  @act = @retired_act.take() else panic("no poster has been closed")
  @has_poster_dried = true
  @phase = :frozen
}

pub fn pause() {
  if @is_under_way { @phase = :paused }
}

pub fn resume() {
  if @phase == :paused { @phase = :poised }
}

task count_in {
  run while @phase == :poised

  await sleep(1s)
  @phase = :riding
}

task dry_poster {
  run while @is_poster_wet

  await sleep(1s)
  @has_poster_dried = true
}

task perform {
  run while @phase is :waiting | :riding | :ending

  await clock.each_frame(ms => if @phase == :waiting { rehearse(ms) } else { advance(ms) })
}

// The understudy starts over before giving away the best of the troupe.
fn rehearse(ms: F64) {
  @act.advance(ms, :understudy)
  if @act.ride.acrobats() > 2 { @act = Act(@ring_number, show: @show) }
}

fn advance(ms: F64) {
  before = @act.ride
  @act.advance(ms, :player(controls.steer))
  for note in score.between(before, @act.ride) { band.play(note) }
  if records.keep(@act.ride) { @act.has_raised_record = true }
  if @act.ride.is_over() {
    @phase = if @act.is_frozen() { :frozen } else { :ending }
  }
}

// A key that is let go in another window is never reported.
task pause_when_away {
  loop {
    await Window.wait_for(["blur", "visibilitychange"])
    controls.release_all()
    pause()
  }
}
