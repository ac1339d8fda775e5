// These tests call `report` on a revision, and don't run main.
import ./example_seasons { add_card, example_season, issued_on }
import ./forfeits { revise }
import ./league {
  amend_score, annul, award, clear, played, protest, reassign, red, revoke, season_of, set_ban,
  settle, two_bans, unplayed,
}
import ./rulings { Rescind }
import ./season { Fixture, Season, Sheet }

fn report_lines(season: Season) -> List<Text> {
  report(revise(season)).lines().map(line => "{line.trim()}")
}

test "a sheet is missing if its match has no result and is no later than the latest sheet" {
  cards = [red("C1", "b1"), red("C2", "a2"), red("C3", "a1")]
  fixtures = [
    unplayed(6, "A", "B"),
    played(5, "A", "D"),
    Fixture { ..unplayed(5, "C", "B"), id: "N5" },
    unplayed(4, "A", "B"),
    unplayed(3, "B", "A"),
    played(2, "A", "B", cards: cards),
    unplayed(1, "A", "B"),
  ]
  rulings = [clear(21, "a1"), each(annul(41, "M4"), award(41, "M4", :home))]
  expect report_lines(season_of(fixtures, rulings)).first_items(5) == [
    "Sheets missing",
    "M1 A v B",
    "M3 B v A (suspended: a1, a2, b1)",
    "N5 C v B (suspended: b1)",
    "",
  ]
  expect report_lines(season_of([unplayed(1, "A", "B")]))[0] == "Table"
}

test "the protests that aren't revoked come just before the table, in order of issue" {
  rulings = [
    protest(28, "M2"),
    protest(18, "M1"),
    protest(17, "M1"),
    protest(11, "M2"),
    revoke(12, "R11"),
  ]
  var season = season_of([unplayed(1, "A", "B"), played(2, "A", "C")], rulings)
  expect revise(season).protests.map(each => each.is_too_late) == [false, false, false]

  season.code.protest_days = 7
  expect report_lines(season).first_items(9) == [
    "Sheets missing",
    "M1 A v B",
    "",
    "Protests",
    "R17: M1 A v B is still open",
    "R18: M1 A v B was protested too late",
    "R28: M2 A v C was protested too late",
    "",
    "Table",
  ]
}

test "the report explains a lifted forfeit and a protected player" {
  var season = settle(two_bans([annul(60, "M2"), set_ban(61, "C1", 3)]))
  season.rulings += [
    clear(35, "a1"),
    amend_score(62, "M1", 0, 0),
    award(63, "M3", :away),
    revoke(64, "R61"),
  ]
  lines = report_lines(season)
  expect lines.has(
    each(
      "M4 A v B: was 0-5 (home forfeit), now 2-1",
      "It used to rest on:",
      "M3: a1 served a match for C1",
      "M3: a2 was banned for 1 match (second yellow card Y2)",
      "R35 (1970-02-05) clears a1",
      "R61 (1970-03-03) sets the ban for C1 to 3 matches",
      "R62 (1970-03-04) amends M1 to 0-0",
      "R63 (1970-03-05) declares M3 forfeited (away)",
      "R64 (1970-03-06) revokes R61",
      "M4: a1 (A) played while suspended, but was cleared by R35",
      "A: 200.00 to refund",
    )
  )
}

test "the report says when no ruling is behind a forfeit, or a ban is covered" {
  fixtures = [played(1, "A", "B", cards: [red("C1", "a1")]), played(2, "A", "C")]
  expect report_lines(season_of(fixtures)).has("No ruling: this follows from the match sheets.")
  expect report_lines(season_of(fixtures, [reassign(11, "C1", "a2"), clear(12, "a2")]))
    .has("a2: 2 matches for C1, but she is cleared to play by R12")
}

test "the report doesn't call a player cleared to play while she has a ban that isn't covered" {
  fixtures = [
    played(1, "A", "B", cards: [red("C1", "a1")]),
    played(2, "A", "C", cards: [red("C2", "a1")]),
  ]
  expect report_lines(season_of(fixtures, [clear(15, "a1")])).last_items(5) == [
    "a1: 2 matches for C1, which R15 covers, but she has another ban",
    "a1: 2 matches for C2",
    "",
    "Return to play",
    "a1: no return is scheduled",
  ]
}

test "the report names a ruling that lifts a forfeit by way of a late sheet" {
  var season = example_season()
  season.rulings = [issued_on("R1", "2026-10-24", :rescind(Rescind { card: "C2" }))]
  season.fixtures.truncate(3)
  lineups: List<List<Text>> = [["Ana", "Bea"], ["Bea"], ["Ana"]]
  for at, edit fixture in season.fixtures {
    fixture.home = "Harriers"
    fixture.away = "Kestrels"
    fixture.sheet = Sheet {
      score: Score { home: 2, away: 1 },
      home_lineup: lineups[at],
      away_lineup: ["Hana"],
      settled: at != 1,
    }
  }

  for card in [red("C1", "Ana"), red("C2", "Bea")] { add_card(edit season.fixtures[0], card) }
  expect report(revise(season)).contains(
    "Changed results\n  M3 Harriers v Kestrels: was 0-5 (home forfeit), now 2-1\n"
      + "    R1 (2026-10-24) rescinds C2\n    It used to rest on:\n"
  )
}

test "a name can't send escapes to the terminal" {
  fixture = Fixture { ..played(1, "A", "B", cards: [red("C1", "a1")]), id: "M\u{1b}[2J" }
  expect not report(revise(season_of([fixture]))).contains("\u{1b}")
}
