import ./league { clear, day, revoke }

// R20 is revoked on day 35. R30 and K30 have the same time.
fn rulings() -> List<Ruling> {
  [
    clear(30, "a1"),
    Ruling { ..clear(30, "a1"), id: "K30" },
    clear(20, "a1"),
    revoke(35, "R20"),
    clear(40, "a2"),
  ]
}

fn ban_from(number: Int) -> Ban {
  Ban { player: "a1", card: "C1", earned_at: day(number), remaining: 1 }
}

test "a clearance covers a ban from a match that kicked off no later than it was issued" {
  held = each(Held.at_kickoff(day(50)), :unrevoked)
  expect is_cleared_of(rulings(), ban_from(30), held)
  expect not is_cleared_of(rulings(), ban_from(31), held)
}

test "a clearance is held at the kickoffs after it's issued, up to the moment that it's revoked" {
  revoked = rulings().filter(ruling => ruling.issued != day(30))
  expect [20, 21, 35, 36].map(at => is_cleared_of(revoked, ban_from(10), :at_kickoff(day(at))))
    == [false, true, true, false]
  expect not is_cleared_of(revoked, ban_from(10), :unrevoked)
}

test "the latest is named, and the caller chooses between two with the same time" {
  expect latest_clearance(rulings(), "a1", :at_kickoff(day(30)), each(Tie.all)) == "R20"
  expect latest_clearance(rulings(), "a1", :at_kickoff(day(35)), :listed_first) == "R30"
  expect latest_clearance(rulings(), "a1", :at_kickoff(day(35)), :listed_last) == "K30"
  expect latest_clearance(rulings(), "a3", :unrevoked, :listed_first) is none
}
