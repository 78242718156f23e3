import ./act { Act }

test "the poster bills the tower that was reached" {
  var act = Act(12)
  while act.ride.humps < 70 { act.advance(100.0, :understudy) }
  expect for_poster(act.ride, "  ") == Wording {
    star: "THE GREAT QUADRINI",
    headline: "The Astounding Triple Decker!",
    boast: "Physicians have advised against it",
    feats: "2 acrobats ★ 70 humps ★ 70 of pure silk",
    venue: "Positively the last appearance in Ring No. 12",
  }
}
