// The report's `Return to play`, through the command.
import json
import server/scenarios { run_command }
import ../example_seasons {
  add_card, evening_on, example_season, issued_on, misses_m7, noon_on, with_more_fixtures,
}
import ../league { red }
import ../main { headlines, run_on, run_since, with_tool }
import ../rulings { Clear, Revoke, SetBan }
import ../season { Season, Transfer }

const misses_m7_and_m8 = "misses M7 (Harriers), M8 (Harriers); back for M9 (Harriers)"

fn returns_in(season: Season) -> List<Text> { headlines(run_on(season), "Return to play") }

test "the report ends with what each suspended player misses, and when she's back" with scenarios {
  var season = with_more_fixtures()
  ending = "  Bea: 1 match for C4\n\nReturn to play\n  Ana: {misses_m7}\n  Bea: {misses_m7}\n"
  with_tool(() => {
    expect run_on(season).stdout.ends_with(ending)
    expect run_since(season, example_season()).stdout.ends_with(ending)
    season.fixtures.reverse()
    expect run_on(season).stdout.ends_with(ending)
  })
}

test "a longer ban costs more fixtures, and may outlast them" with scenarios {
  var season = with_more_fixtures()
  with_tool(() => {
    season.rulings.push(issued_on("R3", "2026-11-05", :set_ban(SetBan { card: "C1", matches: 2 })))
    expect returns_in(season) == ["Ana: {misses_m7_and_m8}", "Bea: {misses_m7}"]

    season.rulings[2] = issued_on("R3", "2026-11-05", :set_ban(SetBan { card: "C1", matches: 3 }))
    expect returns_in(season) == [
      "Ana: misses M7 (Harriers), M8 (Harriers), M9 (Harriers); no return is scheduled",
      "Bea: {misses_m7}",
    ]
  })
}

test "a player's fixtures are those of the team that she's with at each kickoff" with scenarios {
  var season = with_more_fixtures()
  with_tool(() => {
    season.players[0].transfers = [Transfer { to: "Ospreys", at: noon_on("2026-11-10") }]
    expect returns_in(season)
      == ["Ana: misses M6 (Ospreys); back for M8 (Ospreys)", "Bea: {misses_m7}"]

    season.players[0].transfers[0].at = noon_on("2026-11-25")
    expect returns_in(season)
      == ["Ana: misses M7 (Harriers); back for M8 (Ospreys)", "Bea: {misses_m7}"]
  })
}

test "a player who is cleared has no line, though her ban is still to serve" with scenarios {
  var season = with_more_fixtures()
  with_tool(() => {
    season.rulings.push(issued_on("R3", "2026-11-05", :clear(Clear { player: "Ana" })))
    expect returns_in(season) == ["Bea: {misses_m7}"]

    season.rulings.push(issued_on("R4", "2026-11-05", :clear(Clear { player: "Bea" })))
    expect run_on(season).stdout.ends_with(
      "Bans still to serve\n  Ana: 1 match for C1, but she is cleared to play by R3\n"
        + "  Bea: 1 match for C4, but she is cleared to play by R4\n"
    )
  })
}

test "two bans share one line, which leaves out one that's covered" with scenarios {
  var season = with_more_fixtures()
  add_card(edit season.fixtures[4], red("C6", "Bea"))
  with_tool(() => {
    expect returns_in(season) == ["Ana: {misses_m7}", "Bea: {misses_m7_and_m8}"]

    season.rulings.push(issued_on("R3", "2026-10-25", :clear(Clear { player: "Bea" })))
    expect returns_in(season) == ["Bea: {misses_m7}"]
  })
}

test "a fixture whose sheet is missing isn't coming" with scenarios {
  var season = with_more_fixtures()
  season.fixtures[6].kickoff = evening_on("2026-10-28")
  line = "misses M8 (Harriers); back for M9 (Harriers)"
  with_tool(() => {
    expect headlines(run_on(season), "Sheets missing")
      == ["M7 Harriers v Kestrels (suspended: Ana, Bea)"]
    expect returns_in(season) == ["Ana: {line}", "Bea: {line}"]
  })
}

test "with no ban left, nobody has to return" with scenarios {
  var season = with_more_fixtures()
  season.code.protest_days = 7
  with_tool(() => {
    expect run_on(season).stdout.ends_with("Bans still to serve\n  none\n")
  })
}

test "a player who is cleared for all her fixtures, but no longer, misses none" with scenarios {
  var season = with_more_fixtures()
  season.rulings += [
    issued_on("R3", "2026-11-05", :clear(Clear { player: "Ana" })),
    issued_on("R4", "2026-12-10", :revoke(Revoke { ruling: "R3" })),
  ]
  with_tool(() => {
    expect returns_in(season) == ["Ana: back for M7 (Harriers)", "Bea: {misses_m7}"]
  })
}

test "a player has a line if her clearance comes too late for her next fixture" with scenarios {
  var season = with_more_fixtures()
  season.rulings.push(issued_on("R3", "2026-11-25", :clear(Clear { player: "Ana" })))
  with_tool(() => {
    expect returns_in(season) == ["Ana: {misses_m7}", "Bea: {misses_m7}"]
    expect headlines(run_on(season), "Bans still to serve")
      == ["Ana: 1 match for C1, but she is cleared to play by R3", "Bea: 1 match for C4"]

    season.rulings.push(issued_on("R4", "2026-11-05", :set_ban(SetBan { card: "C1", matches: 3 })))
    expect returns_in(season) == ["Ana: {misses_m7}", "Bea: {misses_m7}"]
  })
}

test "bans are listed as they were earned, and returns by the code points of the names"
    with scenarios {
  input = json.encode(with_more_fixtures()).replace(`"Ana"`, `"Ána"`)
  with_tool(() => {
    output = run_command("-", input: input)
    expect headlines(output, "Bans still to serve")
      == ["Ána: 1 match for C1", "Bea: 1 match for C4"]
    expect headlines(output, "Return to play") == ["Bea: {misses_m7}", "Ána: {misses_m7}"]
  })
}
