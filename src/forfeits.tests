import ./league {
  amend_score, annul, award, clear, played, reassign, red, rescind, revoke, season_of, set_ban,
  settle, two_bans, unplayed, yellow,
}

// Settles the season, adds the rulings, and lists each changed result with its chain.
fn chains(season: Season, rulings: [Ruling]) -> Text {
  settled = settle(season)
  revise(Season { ..settled, rulings: settled.rulings + rulings }).changes
    .map(change => "{change.fixture}:" + change.rulings.map(ruling => " {ruling.id}").join(""))
    .join(", ")
}

test "a ruling is named by every result down the line, and by no other" {
  expect chains(two_bans(), [annul(60, "M2")]) == "M2: R60, M4: R60, M5: R60"
  expect chains(two_bans(), [amend_score(61, "M1", 0, 0), annul(60, "M2"), set_ban(62, "Y2", 3)])
    == "M1: R61, M2: R60, M4: R60, M5: R60 R62"
}

test "a settled ruling changes nothing again, and is named with the one that undoes it" {
  season = two_bans([annul(60, "M2")])
  expect chains(season, []) == ""
  expect chains(season, [revoke(61, "R60")]) == "M2: R60 R61, M4: R60 R61, M5: R60 R61"
  expect chains(season, [rescind(61, "C1")]) == "M4: R60 R61, M5: R60 R61"
  expect chains(season, [clear(35, "a1"), clear(5, "a1"), clear(55, "a1")])
    == "M4: R35 R60, M5: R35 R60"
}

test "a ruling on an earlier yellow card is named by the ban that it moves" {
  season = season_of([
    played(1, "A", "B", cards: [yellow("Y1", "a1")]),
    played(2, "A", "C", cards: [yellow("Y2", "a1")]),
    played(3, "A", "D", out: ["a1"]),
    played(4, "A", "B", cards: [yellow("Y3", "a1"), yellow("Y4", "a2")]),
    played(5, "A", "C"),
  ])
  expect chains(season, [rescind(60, "Y1")]) == "M5: R60"
  expect chains(season, [annul(60, "M1")]) == "M1: R60, M5: R60"
  expect chains(season, [reassign(60, "Y2", "a3")]) == "M5: R60"
}

test "a ruling that ended a club's good faith is named, though it was later revoked" {
  var season = two_bans([set_ban(60, "C1", 3)])
  season.code.good_faith_protects = true
  expect chains(season, [annul(35, "M2"), revoke(55, "R35")]) == "M4: R35 R55 R60, M5: R35 R55 R60"
}

test "a new match is a change only if it doesn't stand as it was played" {
  season = season_of(
    [played(1, "A", "B", cards: [red("C1", "a1")]), played(2, "A", "C"), unplayed(3, "B", "D")],
    [award(31, "M3", :home)],
  )
  [forfeit, walkover] = revise(season).changes else panic("two results changed")
  expect forfeit.fixture == "M2" and forfeit.was is :stands(_) and forfeit.rulings.is_empty()
  expect forfeit.grounds.map(step => step.fixture) == ["M1", "M2"]
  expect walkover.was == :unplayed and walkover.rulings == season.rulings
}

test "the table and the bans follow the revised results" {
  revision = revise(two_bans([annul(60, "M2")]))
  expect revision.standings.map(row => "{row.team} {row.points}") == ["A 4", "C 3", "B 3", "D 0"]
  expect revision.bans.map(ban => "{ban.card} {ban.matches}") == ["C1 1", "Y2 1"]
}

test "a ban says which clearance still covers it" {
  rulings = [annul(60, "M2"), clear(61, "a1"), clear(62, "a2"), revoke(63, "R61")]
  expect revise(two_bans(rulings)).bans.map(ban => ban.cleared_by else "none") == ["none", "R62"]
}

expect revise(two_bans([annul(60, "M6")])) fails :unknown(:fixture, "M6", "R60")
