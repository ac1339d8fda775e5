import ./league {
  amend_score, annul, award, clear, day, played, protest, reassign, red, rescind, revoke, season_of,
  set_ban, settle, two_bans, unplayed, yellow,
}
import ./rulings { Ruling }
import ./season { Fixture }

// Settles the season, adds the rulings, and lists each changed result with its chain.
fn chains(season: Season, rulings: [Ruling], late_sheets: [Str] = []) -> Text {
  var settled = settle(season)
  for edit fixture in settled.fixtures {
    if edit fixture.sheet is some(sheet) { sheet.settled = not late_sheets.has(fixture.id) }
  }

  revise(Season { ..settled, rulings: settled.rulings + rulings }).changes
    .map(change => "{change.fixture}:" + change.rulings.map(ruling => " {ruling.id}").join(""))
    .join(", ")
}

test "a ruling is named by every result down the line, and by no other" {
  expect chains(two_bans(), [annul(60, "M2")]) == "M2: R60, M4: R60, M5: R60"
  expect chains(two_bans(), [amend_score(61, "M1", 0, 0), annul(60, "M2"), set_ban(62, "Y2", 3)])
    == "M1: R61, M2: R60, M4: R60, M5: R60 R62"
}

test "a settled ruling changes nothing again, and is named with the one that undoes it" {
  season = two_bans([annul(60, "M2")])
  expect chains(season, []) == ""
  expect chains(season, [revoke(61, "R60")]) == "M2: R60 R61, M4: R60 R61, M5: R60 R61"
  expect chains(season, [rescind(61, "C1")]) == "M4: R60 R61, M5: R60 R61"
  expect chains(season, [clear(35, "a1"), clear(5, "a1"), clear(55, "a1")])
    == "M4: R5 R35 R60, M5: R5 R35 R60"

  // R5 came before her card, so it has no bearing unless she was free at kickoff.
  expect chains(two_bans([annul(30, "M2")]), [clear(35, "a1"), clear(5, "a1"), clear(55, "a1")])
    == "M4: R30 R35, M5: R30 R35"
}

test "a ruling on an earlier yellow card is named by the ban that it moves" {
  season = season_of([
    played(1, "A", "B", cards: [yellow("Y1", "a1")]),
    played(2, "A", "C", cards: [yellow("Y2", "a1")]),
    played(3, "A", "D", out: ["a1"]),
    played(4, "A", "B", cards: [yellow("Y3", "a1"), yellow("Y4", "a2")]),
    played(5, "A", "C"),
  ])
  expect chains(season, [rescind(60, "Y1")]) == "M5: R60"
  expect chains(season, [annul(60, "M1")]) == "M1: R60, M5: R60"
  expect chains(season, [reassign(60, "Y2", "a3")]) == "M5: R60"
}

test "a ruling that ended a club's good faith is named, though it was later revoked" {
  var season = two_bans([set_ban(60, "C1", 3)])
  season.code.good_faith_protects = true
  expect chains(season, [annul(35, "M2"), revoke(55, "R35")]) == "M4: R35 R55 R60, M5: R35 R55 R60"
}

// a1 and a2 are sent off for one match each. Only a2 plays in M2, and only a1 in M3.
fn taking_turns(rulings: [Ruling] = []) -> Season {
  var season = season_of(
    [
      played(1, "A", "B", cards: [red("C1", "a1"), red("C2", "a2")]),
      played(2, "A", "C", out: ["a1"]),
      played(3, "A", "D", out: ["a2"]),
    ],
    rulings,
  )
  season.code.bans.red = 1
  season
}

test "a ruling that lets a late sheet serve a ban is named by the forfeit that's lifted" {
  expect chains(taking_turns(), [], ["M2"]) == "M2:"

  ruling = each(rescind(60, "C2"), set_ban(60, "C2", 0), Ruling { ..clear(15, "a2"), id: "R60" })
  expect chains(taking_turns(), [ruling], ["M2"]) == "M3: R60"
  expect chains(taking_turns([ruling]), [], ["M2"]) == "M3: R60"
}

test "rulings that lift a forfeit together, or that each would, are all named" {
  expect chains(taking_turns([annul(50, "M2")]), [revoke(60, "R50"), rescind(61, "C2")])
    == "M2: R50 R60 R61, M3: R50 R60 R61"
  expect chains(taking_turns(), [rescind(60, "C2"), clear(15, "a2")], ["M2"]) == "M3: R60"
  expect chains(taking_turns(), [rescind(60, "C2"), set_ban(61, "C2", 0)], ["M2"]) == "M3: R60 R61"
}

test "a ruling that let a club play in good faith is named, though it was later revoked" {
  var season = taking_turns()
  season.code.good_faith_protects = true
  expect chains(season, [rescind(15, "C2"), revoke(60, "R15")], ["M2"]) == "M3: R15 R60"
}

test "a ruling that spared a player is named only until she would have served the ban" {
  season = season_of(
    [
      played(1, "A", "B", cards: [red("C1", "a1")]),
      played(2, "A", "C", out: ["a1"]),
      played(3, "A", "D"),
      played(4, "A", "B", out: ["a1"]),
      played(5, "A", "C"),
    ],
    [rescind(15, "C1")],
  )
  expect chains(season, [2, 3, 4, 5].map(number => amend_score(60 + number, "M{number}", 0, 0)))
    == "M2: R62, M3: R15 R63, M4: R64, M5: R65"
}

test "a forfeit names the ruling that kept an earlier one from paying off the ban" {
  var season = season_of([
    played(1, "A", "B", cards: [red("C1", "a1")]),
    played(2, "A", "C"),
    played(3, "A", "D"),
  ])
  season.code.bans.red = 1
  season.code.forfeit_serves_ban = true
  expect chains(season, [annul(60, "M2")]) == "M2: R60, M3: R60"

  season.rulings = [annul(60, "M2")]
  expect chains(season, [revoke(61, "R60")]) == "M2: R60 R61, M3: R60 R61"
}

test "a former forfeit is traced under the kickoffs that it had" {
  last = season_of(
    [
      played(1, "A", "B", cards: [yellow("Y1", "a1")]),
      played(2, "A", "C", cards: [yellow("Y2", "a1")]),
      played(3, "A", "D"),
    ],
    [set_ban(60, "Y1", 0)],
  )
  var season = copy last
  season.fixtures[0].kickoff = day(40)
  season.fixtures.push(played(0, "C", "D"))

  [change] = revise(season, since: last).changes else panic("one result changed")
  expect change.fixture == "M3" and change.rulings == last.rulings and change.grounds == []
  expect change.former_grounds.map(step => step.fixture) == ["M2", "M3"]
}

test "a change is marked if it names only rulings that were in the last records" {
  last = season_of([played(1, "A", "B")], [protest(11, "M1")])
  var season = settle(Season { ..last, fixtures: [played(1, "A", "B", (0, 3))] })
  expect revise(season, since: last).changes.map(change => change.names_only_old_rulings) == [true]

  // An edit beside a new ruling isn't pointed out.
  season.rulings.push(revoke(12, "R11"))
  expect revise(season, since: last).changes.map(change => change.names_only_old_rulings) == [false]
}

test "without the last records, no change is marked, even if its rulings are settled" {
  var season = two_bans([annul(60, "M2")])
  season.rulings[0].settled = true
  expect revise(season).changes.map(change => change.names_only_old_rulings) == [false, false]
}

test "a new match is a change only if it doesn't stand as it was played" {
  season = season_of(
    [played(1, "A", "B", cards: [red("C1", "a1")]), played(2, "A", "C"), unplayed(3, "B", "D")],
    [award(31, "M3", :home)],
  )
  [forfeit, walkover] = revise(season).changes else panic("two results changed")
  expect forfeit.fixture == "M2" and forfeit.was is :stands(_) and forfeit.rulings.is_empty()
  expect forfeit.grounds.map(step => step.fixture) == ["M1", "M2"]
  expect walkover.was == :unplayed and walkover.rulings == season.rulings
}

test "the table and the bans follow the revised results" {
  revision = revise(two_bans([annul(60, "M2")]))
  expect revision.standings.map(row => "{row.team} {row.points}") == ["A 4", "C 3", "B 3", "D 0"]
  expect revision.bans.map(ban => "{ban.card} {ban.matches}") == ["C1 1", "Y2 1"]
}

// a1 is sent off for two matches in M1, and M2 to M4 have no sheets. A walkover serves a ban.
fn matches_to_serve(rulings: [Ruling], others: [Fixture] = []) -> Int {
  fixtures = [played(1, "A", "B", cards: [red("C1", "a1")])][..]
    + [2, 3, 4].map(number => unplayed(number, "A", "B"))
  var season = season_of(fixtures + others, rulings)
  season.code.served_in.walkover = true
  revise(season).bans.sum(ban => ban.matches)
}

test "a walkover serves no ban while she has an earlier match still to come" {
  expect matches_to_serve([award(11, "M3", :away), award(12, "M4", :away)]) == 2
  expect matches_to_serve([award(11, "M2", :away), award(12, "M4", :away)]) == 1
  expect matches_to_serve([award(11, "M2", :away), award(12, "M3", :away)]) == 0

  // An annulled match isn't to come, and nor is one whose date the league has passed.
  expect matches_to_serve([annul(11, "M2"), award(12, "M3", :away)]) == 1
  expect matches_to_serve([award(11, "M3", :away)], [Fixture { ..played(2, "C", "D"), id: "N2" }])
    == 1
}

test "a ban says which clearance still covers it" {
  rulings = [annul(60, "M2"), clear(61, "a1"), clear(62, "a2"), revoke(63, "R61")]
  expect revise(two_bans(rulings)).bans.map(ban => ban.cleared_by else "none") == ["none", "R62"]
}

expect revise(two_bans([annul(60, "M6")])) fails :unknown(:fixture, "M6", "R60")
