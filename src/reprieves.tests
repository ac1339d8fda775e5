import ./forfeits { revise }
import ./league {
  amend_score, annul, award, clear, paying_off, played, protest, red, rescind, revoke, season_of,
  set_ban, unplayed, yellow,
}

// Adds a ruling R99 that changes the last match, and lists that change's chain.
fn named(take season: Season, last: Ruling? = none) -> Text {
  fixture = season.fixtures[season.fixtures.size - 1].id
  season.code.bans.red = 1
  season.rulings.push(last else amend_score(99, fixture, 0, 0))
  change = revise(season).changes.first_where(change => change.fixture == fixture)
    else panic("R99 changes the match")
  change.rulings.map(ruling => ruling.id).join(" ")
}

// a1 is sent off in M1, and plays in the match after these.
fn back_after(between: [Fixture], rulings: [Ruling]) -> Season {
  first = played(1, "A", "B", cards: [red("C1", "a1")])
  season_of([first][..] + between + [played(between.size + 2, "A", "D")], rulings)
}

test "a ruling that lets a missed match count is named, unless she missed another as well" {
  missed = played(2, "A", "C", out: ["a1"])
  rulings = [annul(25, "M2"), each(revoke(26, "R25"), amend_score(26, "M2", 1, 1))]
  expect named(back_after([missed], rulings)) == "R25 R26 R99"
  expect named(back_after([missed, played(3, "A", "B", out: ["a1"])], rulings)) == "R99"

  var season = back_after([unplayed(2, "A", "C")], [award(21, "M2", :away)])
  season.code.served_in.walkover = true
  expect named(season) == "R21 R99"
}

test "an annulment is named if it saved a missed match from being a forfeit" {
  var season = back_after(
    [played(2, "A", "C", out: ["a1"]), played(3, "A", "B", out: ["a2"])],
    [annul(25, "M2")],
  )
  season.fixtures[0] = played(1, "A", "B", cards: [red("C1", "a1"), red("C2", "a2")])
  season.code.served_in.annulled = true
  expect named(season) == "R25 R99"
}

test "sparing a player has no bearing on a match that's annulled, or that her team forfeits" {
  season = back_after([], [rescind(15, "C1")])
  expect named(season, each(annul(99, "M2"), award(99, "M2", :home))) == "R99"
  expect named(season, award(99, "M2", :away)) == "R15 R99"
}

test "it has none where good faith would have protected the club in any case" {
  var season = back_after([played(2, "A", "C", out: ["a1"])], [annul(60, "M2"), revoke(61, "R60")])
  expect named(season) == "R60 R61 R99"
  season.code.good_faith_protects = true
  expect named(season) == "R99"
}

test "a clearance is named along with the ruling on a later card that it wouldn't cover" {
  season = back_after(
    [played(2, "A", "C", cards: [red("C2", "a1")])],
    [clear(15, "a1"), rescind(25, "C2")],
  )
  expect named(season) == "R15 R25 R99"
}

test "a clearance is named if the club's good faith rests on it" {
  between = [played(2, "A", "C", cards: [red("C2", "a1")]), played(3, "A", "B", out: ["a1"])]
  var season = back_after(between, [clear(15, "a1"), annul(60, "M3")])
  season.code.good_faith_protects = true
  expect named(season) == "R15 R99"
}

test "a clearance from before her card is named if she was free at kickoff, and so is its revocation" {
  between = [played(2, "A", "C", out: ["a1"])]
  expect named(back_after(between, [clear(5, "a1"), annul(60, "M2")])) == "R5 R99"
  expect named(back_after(between, [clear(5, "a1"), revoke(6, "R5"), annul(60, "M2")]))
    == "R5 R6 R60 R99"
  expect named(back_after(between, [clear(5, "a1"), revoke(6, "R5"), annul(25, "M2")])) == "R25 R99"

  // Without R15, she wouldn't have been free.
  expect named(back_after([], [clear(5, "a1"), rescind(15, "C1"), revoke(60, "R15")]))
    == "R5 R15 R60 R99"
}

test "a yellow that could be a second, or complete an accumulation, depends on both" {
  fixtures = [
    played(1, "A", "B", cards: [yellow("Y1", "a1")]),
    played(2, "A", "C", cards: [yellow("Y2", "a1"), yellow("Y3", "a1")]),
    played(3, "A", "D"),
  ]
  expect named(season_of(fixtures, [rescind(15, "Y1"), rescind(25, "Y2")])) == "R15 R25 R99"
}

test "a ruling is named if a forfeit that paid off a ban would be excused without it" {
  forfeited = [played(2, "A", "C")]
  expect named(paying_off(back_after(forfeited, [award(25, "M2", :away)]))) == "R99"
  expect named(paying_off(back_after(forfeited, [annul(25, "M2"), revoke(26, "R25")])))
    == "R25 R26 R99"
  expect named(paying_off(back_after(forfeited, [clear(15, "a1"), revoke(16, "R15")])))
    == "R15 R16 R99"

  // With R35 alone, she would be in good faith in M3, and would forfeit M4.
  between = [played(2, "A", "C", out: ["a1"]), played(3, "A", "B")]
  var season = paying_off(back_after(between, [annul(25, "M2"), annul(35, "M2")]))
  expect named(season) == "R99"
  season.code.good_faith_protects = true
  expect named(season) == "R25 R35 R99"
}

test "a ruling that spared a player is named only until she would have paid off the ban" {
  season = back_after([played(2, "A", "C")], [rescind(15, "C1")])
  expect named(season) == "R15 R99"
  expect named(paying_off(season)) == "R99"
}

test "a match that she played in pays off nothing more if she owed one, or might be excused" {
  between = [played(2, "A", "C")]
  expect named(paying_off(back_after(between, [set_ban(11, "C1", 2), set_ban(12, "C1", 1)])))
    == "R11 R12 R99"

  excuse: List<Ruling> = if each(false, true) {
    [annul(21, "M2")]
  } else {
    [clear(12, "a1"), revoke(25, "R12")]
  }

  expect named(paying_off(back_after(between, [rescind(15, "C1")][..] + excuse))) == "R15 R99"

  var season =
    paying_off(back_after(between, [rescind(15, "C1"), revoke(26, "R15"), set_ban(27, "C1", 0)]))
  expect named(season) == "R99"
  if each(false, true) {
    season.code.good_faith_protects = true
  } else {
    season.code.protest_days = 5
  }

  expect named(season) == "R15 R26 R27 R99"
}

test "a ruling is named if a match was only safe by its closing because of it" {
  var season = back_after([], [rescind(15, "C1"), revoke(60, "R15")])
  season.code.protest_days = 5
  expect named(season) == "R15 R60 R99"

  season = back_after([played(2, "A", "C", out: ["a1"])], [annul(60, "M2"), revoke(61, "R60")])
  season.code.protest_days = 5
  expect named(season) == "R99"

  // Without R32, the match would still be open.
  season.rulings += [protest(31, "M3"), revoke(32, "R31")]
  expect named(season) == "R31 R32 R60 R61 R99"
}

test "a protest is named if it let a match close, or kept it open for a ban to be paid off" {
  between = [played(2, "A", "C", out: ["a1"]), played(3, "A", "B")]
  var season =
    paying_off(back_after(between, [protest(31, "M3"), protest(36, "M3"), annul(38, "M2")]))
  season.code.protest_days = 5
  expect named(season) == "R31 R99"  // Without R38 she would have had no ban to pay off.

  // Now M3 closes before R38, so she pays off nothing in it, and forfeits M4.
  season.rulings.push(revoke(37, "R31"))
  expect named(season) == "R31 R37 R38 R99"
}
