// The game's phases, and the act that is in the ring.
import ./act { Act }
import ./band { Speaker }
import ./clock
import ./controls { Grip }
import ./playbill { Show }
import ./records
import ./ride { Steer }
import ./ring { RingNumber }
import ./score
import ./venue

pub type Phase =
  // This is the first screen, where the understudy rides. It keeps the act whose poster was just
  // closed, in case that was a slip.
  | waiting(closed_poster: Act?)
  // This is a moment's grace before the bicycle moves, in which to find the keys.
  | poised
  | riding
  | paused
  // The tumble or the triumph is playing out.
  | ending
  // The poster is up. It's new if a ride's end opened it, and not if it was brought back.
  | frozen(is_new: Bool)

pub var phase = Phase.waiting(none)
pub var act = Act(venue.requested_ring(), show: venue.requested_show())

pub live show = @act.ride.show
pub live ring_number = @act.ride.ring.number
pub live has_closed_poster = @phase is :waiting(some(_))
pub live is_poster_new = @phase is :frozen(true)
pub live is_under_way = @phase is :poised | :riding

task keep_address {
  restart on @ring_number, @show

  venue.announce(@ring_number, @show)
}

// The understudy gives a taste of the show that's chosen.
pub fn choose(chosen: Show) { @act = Act(@ring_number, show: chosen) }

pub fn start(number: RingNumber) {
  Speaker.wake()
  @act = Act(number, show: @show)
  @phase = :poised
}

// Whoever grabs the handlebars from the understudy means to ride.
pub fn steer(grip: Grip, way: Steer) {
  if @phase is :waiting(_) { start(@ring_number) }
  controls.hold(grip, way)
}

// A ride that's left at the intermission has no poster.
pub fn leave_ring() {
  @phase = :waiting(if @phase is :frozen(_) { @act } else { none })
  @act = Act(@ring_number, show: @show)
}

pub fn return_to_poster() {
  :waiting(some(closed)) = @phase else panic("no poster has been closed")
  @act = closed
  @phase = :frozen(is_new: false)
}

pub fn pause() {
  if @is_under_way { @phase = :paused }
}

pub fn resume() {
  if @phase == :paused { @phase = :poised }
}

task count_in {
  run while @phase == :poised

  await sleep(1s)
  @phase = :riding
}

task perform {
  run while @phase is :waiting(_) | :riding | :ending

  await clock.each_frame(ms => if @phase is :waiting(_) { rehearse(ms) } else { advance(ms) })
}

// The understudy starts over before giving away the best of the troupe.
fn rehearse(ms: F64) {
  @act.advance(ms, :understudy)
  if @act.ride.acrobats() > 2 { @act = Act(@ring_number, show: @show) }
}

fn advance(ms: F64) {
  before = @act.ride
  @act.advance(ms, :player(controls.steer))
  for note in score.between(before, @act.ride) { band.play(note) }
  if records.keep(@act.ride) { @act.note_record() }
  if @act.ride.is_over() {
    @phase = if @act.is_frozen() { :frozen(is_new: true) } else { :ending }
  }
}

// A key that is let go in another window is never reported.
task pause_when_away {
  loop {
    await Window.wait_for(["blur", "visibilitychange"])
    controls.release_all()
    pause()
  }
}
