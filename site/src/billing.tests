import ./act { Act }
import ./steering
import ./testing/acts { act_after, ride_until }

test "no two towers share a headline" {
  expect Set.of(List.filled_by(50, acrobats => for_tower(acrobats).headline)).size == 50
  expect for_tower(11).headline == "Infinity Outnumbered 2 to 1!!!"
}

test "the poster bills the tower that was reached" {
  act = act_after(12, humps: 70)
  expect for_poster(act.ride, "  ") == Wording {
    star: "THE GREAT QUADRINI",
    headline: "The Astounding Triple Decker!",
    boast: "Physicians have advised against it",
    feats: "2 acrobats ★ 70 humps ★ 70 of pure silk",
    venue: "Evening ★ Positively the last appearance in Ring No. 12",
  }
}

test "the poster counts as pure silk just the humps where the ribbon was gold" {
  var act = Act(1)
  ride_until(edit act, :player(:outward), it => it.humps == 2, frame_ms: 100.0)
  while act.ride.humps < 20 { act.advance(100.0, :player(steering.cue(act.ride))) }
  gold = act.road().humps.count(it => 0 <= it.number < 20 and it.crossing.is_in_step())
  expect for_poster(act.ride, "").feats == "0 acrobats ★ 20 humps ★ {gold} of pure silk"
}

test "a rider who lets go of the line is billed for the tower that falls" {
  (humps, headline, feats) = each(
    (32, "The Daring Duo", "1 acrobat ★ 49 humps ★ 34 of pure silk"),
    (1024, "Infinity Outnumbered 23 to 1!!!", "32 acrobats ★ 1,027 humps ★ 1,026 of pure silk"),
  )

  var act = act_after(412, humps: humps)
  ride_until(edit act, :player(:straight), it => it.has_fallen())
  wording = for_poster(act.ride, "")
  expect wording.headline == headline and wording.feats == feats
}

test "a triumph has a poster of its own" {
  act = act_after(412, laps: 10, show: :gala)
  expect for_poster(act.ride, "") == Wording {
    star: "THE GREAT QUADRINI",
    headline: "Infinity Outnumbered!!!",
    boast: "All of history was merely the opening act",
    feats: "10 acrobats ★ 320 humps ★ 320 of pure silk",
    venue: "Gala ★ An unrivaled triumph in Ring No. 412",
  }
}

test "the spoken label adds no full stop after an exclamation mark" {
  (acrobats, billed) = each(
    (0, "A Person on a Bicycle. The wheels, it must be said, are square."),
    (2, "The Astounding Triple Decker! Physicians have advised against it."),
    (5, "Now with an Actual Bear!! Euclid weeps! Newton demands a recount!"),
    (10, "Infinity Outnumbered!!! All of history was merely the opening act."),
    (11, "Infinity Outnumbered 2 to 1!!! The printer has run out of adjectives, and fled."),
  )

  act = act_after(412, laps: acrobats)
  humps = 32 * acrobats
  expect for_poster(act.ride, "Olé!").read_aloud()
    == "OLÉ! in {billed} {acrobats} acrobats ★ {humps} humps ★ {humps} of pure silk. "
      + "Evening ★ Positively the last appearance in Ring No. 412."
}
