import ./league { day, protest, revoke, strict_code, unplayed }

// M1 kicks off on day 10, and would ordinarily close on day 17.
fn closes(rulings: [Ruling]) -> Moment? {
  closing(Code { ..strict_code(), protest_days: 7 }, rulings, unplayed(1, "A", "B"))
}

expect closing(strict_code(), [protest(11, "M1"), revoke(12, "R11")], unplayed(1, "A", "B")) is none

test "a protest keeps its match open if it's no later than the ordinary closing" {
  expect closes([]) == day(17)
  expect closes([protest(each(5, 10, 17), "M1")]) is none
  expect closes([Ruling { ..protest(17, "M1"), issued: day(17) + 1s }]) == day(17)
  expect closes([protest(11, "M2")]) == day(17)
}

test "a match closes once every such protest has first been revoked, and never early" {
  expect closes([protest(11, "M1"), revoke(12, "R11")]) == day(17)
  expect closes([protest(11, "M1"), revoke(30, "R11"), revoke(20, "R11")]) == day(20)

  two = [protest(11, "M1"), protest(12, "M1"), revoke(30, "R11")][..]
  expect closes(two) is none
  expect closes(two + [revoke(20, "R12")]) == day(30)
}

test "a late protest has no effect, even while another keeps the match open" {
  rulings = [protest(11, "M1"), protest(18, "M1"), revoke(20, "R11")][..]
  expect closes(rulings) == day(20)
  expect closes(rulings + [revoke(30, "R18")]) == day(20)
}
