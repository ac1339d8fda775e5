// Annulled matches that are played again, through the command.
import server/scenarios
import ../example_seasons { evening_on, issued_on, m5_forfeited, with_more_fixtures }
import ../main { headlines, refused, run_on, run_since, upshot, with_tool }
import ../rulings { Annul, Revoke }
import ../season { Fixture, Score, Sheet }

const lost_replay =
  "M2: it has a sheet, but R1 annulled it before its kickoff (enter a replay as a new fixture)"

// Ospreys win the replay of M2 on 7 November, with no cards, and without Ana or Bea.
fn replay_as(id: Str) -> Fixture {
  sheet = Sheet {
    score: Score { home: 2, away: 0 },
    home_lineup: ["Nia", "Ola", "Pia", "Rae", "Sara", "Tess"],
    away_lineup: ["Cleo", "Dina", "Eva", "Faye", "Gia"],
  }

  Fixture { id, kickoff: evening_on("2026-11-07"), home: "Ospreys", away: "Harriers", sheet }
}

test "a replay that's entered as a new fixture earns points and serves bans" with scenarios {
  var season = with_more_fixtures()
  season.fixtures.push(replay_as("M10"))
  with_tool(() => {
    output = run_since(season, with_more_fixtures())
    expect upshot(output) == [["none"], ["none"], ["none"]]
    expect headlines(output, "Table")[1] == "1  Ospreys   3  2  1  0   9   2    7"
  })
}

test "a replay that's entered on the annulled fixture is refused" with scenarios {
  var season = with_more_fixtures()
  season.fixtures[1] = replay_as("M2")
  with_tool(() => {
    expect run_on(season) == refused(1, lost_replay)
    expect run_since(season, with_more_fixtures()) == refused(1, lost_replay)

    season.rulings.push(issued_on("R3", "2026-11-08", :revoke(Revoke { ruling: "R1" })))
    expect run_on(season).exit_code == 0
    expect run_since(season, with_more_fixtures()).exit_code == 0
  })
}

test "a lost replay that was acted on can be put right, with its fines" with scenarios {
  var last = with_more_fixtures(), season = with_more_fixtures()
  last.fixtures[1] = replay_as("M2")
  season.fixtures.push(replay_as("M10"))
  with_tool(() => {
    expect run_since(season, last) == refused(1, "LAST: {lost_replay}")

    again = issued_on("R3", "2026-11-08", :annul(Annul { fixture: "M2" }))
    last.rulings.push(again)
    season.rulings.push(again)
    expect upshot(run_since(season, last))
      == [[m5_forfeited], ["Ospreys: 20.00 to pay", "Harriers: 95.00 to pay"], ["none"]]
  })
}

test "a fixture with no sheet may be annulled ahead of its date" with scenarios {
  var season = with_more_fixtures()
  season.rulings.push(issued_on("R3", "2026-11-05", :annul(Annul { fixture: "M7" })))
  with_tool(() => { expect run_on(season).exit_code == 0 })
}
