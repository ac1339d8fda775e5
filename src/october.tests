// A short season under the example's code, for the tests that run the command.
import json
import time
import ./league { red, rescind }
import ./rulings { Ruling }
import ./season { Card, Fixture, Score, Season, Sheet, Transfer }

pub const example: Str = embed "../examples/season.json"

pub fn october(day: Int) -> Moment {
  time.parse("2026-10-{day.zero_pad(2)}T18:00:00Z") else panic("October has this day")
}

// Ana is sent off in M1, sits out M2, and comes back in M3. Everything is settled.
pub fn three_wins() -> Season {
  fixtures = [
    win("M1", 3, "Kestrels", ["Ana", "Bea"], "Hana", [red("C1", "Ana")]),
    win("M2", 10, "Ospreys", ["Bea"], "Nia"),
    win("M3", 17, "Kestrels", ["Ana", "Bea"], "Hana"),
  ]

  Season { ..json.decode_strict<Season>(example), fixtures: copy fixtures[..], rulings: [] }
}

// Ana turns out to have been on loan for M2, so she served nothing by missing it.
pub fn with_loan() -> Season {
  var season = three_wins()
  season.players[0].transfers = [
    Transfer { to: "Kestrels", at: october(5) },
    Transfer { to: "Harriers", at: october(15) },
  ]
  season
}

pub fn with_loan_and_no_card() -> Season {
  Season { ..with_loan(), rulings: [Ruling { ..rescind(1, "C1"), issued: october(20) }] }
}

fn win(id: Str, day: Int, away: Str, lineup: [Text], opponent: Str, cards: [Card] = []) -> Fixture {
  sheet = Sheet {
    score: Score { home: 2, away: 1 },
    home_lineup: copy lineup,
    away_lineup: [opponent],
    cards: copy cards,
    settled: true,
  }

  Fixture { id, kickoff: october(day), home: "Harriers", away, sheet }
}
