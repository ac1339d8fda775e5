// Seasons with real names and dates, made from examples/season.json, for the tests of the command
// and its report. Matches kick off in the evening, and rulings are issued at noon.
import json
import time
import ./league { red }
import ./rulings { Decision, Rescind, Ruling }
import ./season { Card, Fixture, Score, Season, Sheet, Transfer }

pub const example: Str = embed "../examples/season.json"

pub fn noon_on(date: Str) -> Moment { time.parse("{date}T12:00:00Z") else panic("it's a date") }
pub fn evening_on(date: Str) -> Moment { noon_on(date) + 6h }

pub fn issued_on(id: Str, date: Str, decision: Decision) -> Ruling {
  Ruling { id, issued: noon_on(date), decision }
}

pub fn add_card(edit fixture: Fixture, card: Card) {
  edit sheet = fixture.sheet else panic("it was played")
  sheet.cards.push(card)
}

// R1 annuls M2, which Ana sat out. So she forfeits M4, which Bea sat out, and Bea forfeits M5. R2
// rescinds Iris's red card, C5.
pub fn example_season() -> Season { json.decode_strict<Season>(example) }

// These are the headlines that the example's report has for those.
pub const m2_annulled = "M2 Ospreys v Harriers: was 1-3, now annulled"
pub const m4_forfeited = "M4 Kestrels v Harriers: was 1-2, now 5-0 (away forfeit)"
pub const m5_forfeited = "M5 Harriers v Ospreys: was 5-3, now 0-5 (home forfeit)"
pub const c5_refunded = "Kestrels: 20.00 to refund"

// Adds Ana to the example's lineup for M5.
pub fn with_ana_in_m5(take season: Season) -> Season {
  if edit season.fixtures[4].sheet is some(sheet) { sheet.home_lineup.push("Ana") }
  season
}

// This is the example season, with three more fixtures for Harriers.
pub fn with_more_fixtures() -> Season {
  var season = example_season()
  season.fixtures += [
    Fixture { id: "M7", kickoff: evening_on("2026-11-21"), home: "Harriers", away: "Kestrels" },
    Fixture { id: "M8", kickoff: evening_on("2026-11-28"), home: "Ospreys", away: "Harriers" },
    Fixture { id: "M9", kickoff: evening_on("2026-12-05"), home: "Kestrels", away: "Harriers" },
  ]
  season
}

// This is how the line ends for a player of Harriers who then has one match to serve.
pub const misses_m7 = "misses M7 (Harriers); back for M8 (Harriers)"

// This is `with_more_fixtures`, under other rulings than the example's.
pub fn ruled(rulings: [Ruling]) -> Season {
  Season { ..with_more_fixtures(), rulings: copy rulings }
}

// This has the example's code and players, but other matches and no rulings. Ana is sent off in M1,
// sits out M2, and comes back in M3. Everything is settled.
pub fn three_wins() -> Season {
  var fixtures: List<Fixture> = [
    win("M1", "2026-10-03", "Kestrels", ["Ana", "Bea"], "Hana"),
    win("M2", "2026-10-10", "Ospreys", ["Bea"], "Nia"),
    win("M3", "2026-10-17", "Kestrels", ["Ana", "Bea"], "Hana"),
  ]

  add_card(edit fixtures[0], red("C1", "Ana"))
  Season { ..example_season(), fixtures, rulings: [] }
}

fn win(id: Str, date: Str, away: Str, lineup: [Text], opponent: Str) -> Fixture {
  sheet = Sheet {
    score: Score { home: 2, away: 1 },
    home_lineup: copy lineup,
    away_lineup: [opponent],
    settled: true,
  }

  Fixture { id, kickoff: evening_on(date), home: "Harriers", away, sheet }
}

// In `three_wins`, Ana turns out to have been on loan for M2, so she served nothing by missing it.
pub fn with_loan() -> Season {
  var season = three_wins()
  season.players[0].transfers = [
    Transfer { to: "Kestrels", at: noon_on("2026-10-05") },
    Transfer { to: "Harriers", at: noon_on("2026-10-15") },
  ]
  season
}

pub fn with_loan_and_no_card() -> Season {
  Season {
    ..with_loan(),
    rulings: [issued_on("R1", "2026-10-20", :rescind(Rescind { card: "C1" }))],
  }
}
