import ./act { Act, Rider }
import ./playbill { Show }
import ./testing/acts { ride_until }

fn voices_heard(seconds: Int, rider: Rider) -> List<Voice> {
  var act = Act(1), voices = List<Voice>()
  for _ in 0..seconds * 10 {
    before = act.ride
    act.advance(100.0, rider)
    for note in between(before, act.ride) { voices.push(note.voice) }
  }

  voices
}

test "a smooth lap is all tune, with one fanfare for its acrobat" {
  voices = voices_heard(20, :understudy)
  expect voices.has(:calliope) and not voices.has(:drum) and voices.count(it => it == :brass) == 4
}

test "a stray stops the tune, and the fall is mourned just once" {
  voices = voices_heard(30, :player(:inward))
  first_clunk = voices.find(:drum) else panic("there was no clunk")
  expect not voices[first_clunk..].has(:calliope) and voices.count(it => it == :brass) == 4
}

test "the band spreads each beat over its hump, so it plays a Matinée slowly" {
  (show, half_hump) = each((Show.matinee, 0.441), (Show.evening, 0.294))
  var act = Act(1, show: show)
  before = act.ride
  ride_until(edit act, :understudy, it => it.humps == 1)
  expect between(before, act.ride)[1].delay.is_near(half_hump, 0.001)
}

// No ring lets the bicycle go faster than 6511 does, and no frame is longer than these.
test "the band keeps one beat to a hump, however fast the bicycle goes" {
  var act = Act(each(412, 6511)), beats = 0
  while act.ride.acrobats() < 60 {
    before = act.ride
    act.advance(100.0, :understudy)
    oompah = between(before, act.ride).filter(it => it.voice == :calliope and it.pitch <= 55)
    if oompah is [_, pah] {
      beats += 1
      expect pah.delay.is_near(0.294 * 68.0 / F64(act.ride.speed()), 0.001)
    }

    expect beats == act.ride.humps
  }
}
