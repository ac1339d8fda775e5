import ./league {
  annul, clear, played, red, replayed, rescind, revoke, season_of, set_ban, two_bans,
}
import ./rulings { Ruling }

fn verdicts(take season: Season) -> Text {
  season.code.good_faith_protects = true
  listed_verdicts(season)
}

fn listed_verdicts(season: Season) -> Text {
  replayed(season).outcomes
    .flat_map(outcome => outcome.appearances.map(each => "{outcome.fixture} {each.verdict}"))
    .join(", ")
}

test "a club is protected from a ruling that came after kickoff" {
  expect verdicts(two_bans([annul(each(40, 60), "M2")])) == "M4 good_faith"
  expect verdicts(two_bans([annul(39, "M2")])) == "M4 forfeit, M5 forfeit"
}

test "a forfeit that the club could work out counts against it later" {
  expect verdicts(two_bans([annul(39, "M2"), rescind(45, "C1"), revoke(60, "R45")]))
    == "M4 forfeit, M5 good_faith"
}

// a1 serves a two-match ban, and then plays on days 40 and 50.
fn served_and_back(rulings: [Ruling]) -> Season {
  season_of(
    [
      played(1, "A", "B", cards: [red("C1", "a1")]),
      played(2, "A", "C", out: ["a1"]),
      played(3, "A", "D", out: ["a1"]),
      played(4, "A", "B"),
      played(5, "A", "C"),
    ],
    rulings,
  )
}

test "protection ends once the ruling is out, and the ban is still to serve" {
  expect verdicts(served_and_back([annul(45, "M2")])) == "M4 good_faith, M5 forfeit"
  expect verdicts(served_and_back([set_ban(55, "C1", 3)])) == "M4 good_faith, M5 good_faith"
  expect verdicts(served_and_back([annul(45, "M2"), clear(35, "a1")]))
    == `M4 cleared("R35"), M5 cleared("R35")`
}

test "a known ban that's later overturned costs nothing" {
  expect verdicts(served_and_back([annul(35, "M2"), revoke(60, "R35")])) == ""
}

test "ignoring a plain red card is never good faith" {
  expect verdicts(season_of([played(1, "A", "B", cards: [red("C1", "a1")]), played(2, "A", "C")]))
    == "M2 forfeit"
}

// a1 is cleared of C1, plays in M2, is sent off again, sits out both matches for it, and plays in
// M5.
fn cleared_and_sent_off_again(rulings: [Ruling]) -> Season {
  season_of(
    [
      played(1, "A", "B", cards: [red("C1", "a1")]),
      played(2, "A", "C", cards: [red("C2", "a1")]),
      played(3, "A", "D", out: ["a1"]),
      played(4, "A", "B", out: ["a1"]),
      played(5, "A", "C"),
    ],
    [clear(15, "a1")] + rulings,
  )
}

test "a ban that she was cleared of doesn't cost a club its good faith" {
  expect verdicts(cleared_and_sent_off_again([])) == `M2 cleared("R15"), M5 cleared("R15")`
  expect verdicts(cleared_and_sent_off_again([annul(60, "M3")]))
    == `M2 cleared("R15"), M5 good_faith`
  expect verdicts(cleared_and_sent_off_again([annul(45, "M3")])) == `M2 cleared("R15"), M5 forfeit`
  expect verdicts(cleared_and_sent_off_again([revoke(45, "R15")]))
    == `M2 cleared("R15"), M5 forfeit`
}

// Each match closes five days after its kickoff.
fn closed_verdicts(take season: Season) -> Text {
  season.code.protest_days = 5
  listed_verdicts(season)
}

test "a closed match goes by the rulings that were issued no later than its closing" {
  expect closed_verdicts(served_and_back([annul(45, "M2")])) == "M4 forfeit, M5 forfeit"
  expect closed_verdicts(served_and_back([annul(each(46, 55), "M2")])) == "M4 closed, M5 forfeit"
  expect closed_verdicts(served_and_back([annul(56, "M2")])) == "M4 closed, M5 closed"
  expect closed_verdicts(cleared_and_sent_off_again([annul(60, "M3")]))
    == `M2 cleared("R15"), M5 closed`
}

test "those rulings are replayed with the deadline too" {
  // By M5's closing, a2 had served in M4, but only because M4 had closed.
  expect closed_verdicts(two_bans([annul(50, "M2"), annul(60, "M4")])) == "M4 annulled, M5 closed"
}

test "a clearance, an annulment or good faith is reported ahead of the closing" {
  var season = served_and_back([annul(60, "M2"), annul(61, "M4"), clear(45, "a1")])
  expect closed_verdicts(season) == `M4 annulled, M5 cleared("R45")`
  season = served_and_back([annul(60, "M2")])
  season.code.good_faith_protects = true
  expect closed_verdicts(season) == "M4 good_faith, M5 good_faith"
}

test "a clearance that doesn't cover her ban is reported only if nothing else excuses her" {
  season = served_and_back([clear(5, "a1"), annul(48, "M2")])
  expect listed_verdicts(season) == `M4 cleared_at_kickoff("R5"), M5 forfeit`
  expect verdicts(season) == "M4 good_faith, M5 forfeit"
  expect closed_verdicts(season) == "M4 closed, M5 forfeit"
  expect listed_verdicts(served_and_back(season.rulings + [annul(60, "M4")]))
    == "M4 annulled, M5 forfeit"
}

test "a ban that follows from the sheets costs a closed match, even if it was annulled for a time" {
  fixtures = [played(1, "A", "B", cards: [red("C1", "a1")]), played(2, "A", "C")]
  expect closed_verdicts(season_of(fixtures, [set_ban(60, "C1", 3)])) == "M2 forfeit"
  expect closed_verdicts(season_of(fixtures, [annul(21, "M2"), revoke(60, "R21")])) == "M2 forfeit"
}

// a1 and a3 both play in M4, with nothing to serve.
test "a player who was found free isn't mistaken for one who was never checked" {
  var season = served_and_back([clear(5, "a1")])
  known = replayed(season).known
  expect known.finding(:kickoff, "M4", "a1") is some(:surely_free)
  expect known.finding(:kickoff, "M4", "a3") is none
  expect known.finding(:closing, "M4", "a1") is none

  season.code.good_faith_protects = true
  expect replayed(season).known.finding(:kickoff, "M4", "a3") is some(:surely_free)
}
