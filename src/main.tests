// These tests run the real main on a simulated machine.
import io
import server/scenarios { CommandResult, run_command }
import ./code { Accumulation, ProtestDays }
import ./example_seasons {
  add_card, c5_refunded, evening_on, example, example_season, issued_on, m2_annulled, m4_forfeited,
  m5_forfeited, misses_m7, noon_on, ruled, three_wins, with_ana_in_m5, with_loan,
  with_loan_and_no_card, with_more_fixtures,
}
import ./league { played, red, season_of, unplayed, yellow }
import ./rulings {
  AmendScore, Annul, Award, Clear, Protest, Reassign, Rescind, Revoke, Ruling, SetBan,
}
import ./season { Fixture, Score, Sheet, Transfer }

const example_report: Str = embed "../examples/season.txt"

fn with_tool(scene: fn()) {
  scenarios.run(main, autostart: false, files: [("season.json", example)], scene)
}

fn refused(exit_code: u8, message: Str) -> CommandResult {
  CommandResult { exit_code, stderr: "forfeits: {message}\n" }
}

test "bad input is refused with the reason" with scenarios {
  good = json.encode(season_of([played(1, "A", "B")]))
  with_tool(() => {
    expect run_command("x") == refused(2, `"x": no such file or folder`)
    expect run_command("-", input: json.encode(season_of([unplayed(1, "A", "E")])))
      == refused(1, "M1: there's no team called E")
    expect run_command("-", input: good.replace(`"home":2`, `"home":-2`))
      == refused(1, `"fixtures[0].sheet.score.home": must be 0 to 4294967295`)
    expect run_command("-", input: good.replace("sheet", "shet"))
      == refused(1, `"fixtures[0]": line 1: shet isn't allowed here. Did you mean sheet?`)
  })
}

test "the example gives its report, from a file or from standard input" with scenarios {
  with_tool(() => {
    expect run_command("season.json") == CommandResult { stdout: example_report }
    expect run_command("-", input: example) == CommandResult { stdout: example_report }
  })
}

fn run_on(season: Season) -> CommandResult { run_command("-", input: json.encode(season)) }

test "a sheet with an empty lineup is refused" with scenarios {
  var season = three_wins()
  if edit season.fixtures[1].sheet is some(sheet) { sheet.home_lineup.clear() }
  with_tool(() => {
    expect run_on(season) == refused(1, "M2: the lineup of Harriers is empty")
  })
}

test "a ruling can't send a player off twice, and a further ruling puts it right" with scenarios {
  var season = three_wins()
  season.fixtures.truncate(1)
  add_card(edit season.fixtures[0], red("C2", "Bea"))
  to_bea = Reassign { card: "C1", player: "Bea" }
  with_tool(() => {
    season.rulings.push(issued_on("R1", "2026-10-04", :reassign(to_bea)))
    expect run_on(season) == refused(1, "M1: the rulings leave Bea with two reds or three cards")

    season.rulings.push(issued_on("R2", "2026-10-05", :rescind(Rescind { card: "C2" })))
    expect run_on(season).stdout.ends_with(
      "Fines\n  Harriers: 20.00 to refund\n    refund 20.00 for red card C2 in M1\n\n"
        + "Bans still to serve\n  Bea: 1 match for C1\n\n"
        + "Return to play\n  Bea: no return is scheduled\n"
    )
  })
}

test "the report opens with a sheet that's missing, until its match has a new date" with scenarios {
  var season = three_wins()
  season.fixtures[1].sheet = none
  if edit season.fixtures[2].sheet is some(sheet) { sheet.settled = false }
  with_tool(() => {
    warned = run_on(season).stdout
    season.fixtures[1].kickoff = evening_on("2026-10-24")
    postponed = run_on(season).stdout

    // Once M2 comes after M3, it's no longer among the steps that M3's forfeit rests on.
    step = "      M2: Ana sat out a match that doesn't count: not played\n"
    expect warned.contains(step)

    // It's then a coming fixture too, which Ana has to sit out.
    expect warned.ends_with("Return to play\n  Ana: no return is scheduled\n")
    expect warned
        .replace(step, "")
        .replace("Ana: no return", "Ana: misses M2 (Harriers); no return")
      == "Sheets missing\n  M2 Harriers v Ospreys (suspended: Ana)\n\n" + postponed
    expect postponed.starts_with("Table\n")
    expect postponed.contains("M3 Harriers v Kestrels: was 2-1, now 0-5 (home forfeit)\n")
    expect postponed.contains("Harriers: 75.00 to pay\n")
  })
}

fn run_since(season: Season, last: Season) -> CommandResult {
  io.save("last.json", json.encode(last))
  run_command("- --since last.json", input: json.encode(season))
}

// Returns the report from its changed results on.
fn news(season: Season, last: Season) -> Text {
  output = run_since(season, last)
  expect (output.exit_code, output.stderr) == (0, "")
  output.stdout.cut_text("Changed results\n").1 else panic("every report has this section")
}

const m3_is_forfeited = """
    M3 Harriers v Kestrels: was 2-1, now 0-5 (home forfeit)
      No ruling: this follows from the records.
      It rests on:
        M1: Ana was banned for 1 match (red card C1)
        M3: Ana played while suspended, which forfeits the match

  Ineligible appearances
    M3: Ana (Harriers) played while suspended, which forfeits the match

  Fines
    Harriers: 75.00 to pay
      charge 75.00 for the forfeit in M3

  Bans still to serve

  """

const no_change = "  none\n\nIneligible appearances\n  none\n\nFines\n"

test "a loan that's entered late is listed and fined" with scenarios {
  with_tool(() => {
    expect news(with_loan(), three_wins())
      == m3_is_forfeited
        + "  Ana: 1 match for C1\n\nReturn to play\n  Ana: no return is scheduled\n"
  })
}

test "a club is refunded just what it was charged" with scenarios {
  rescinded = with_loan_and_no_card()
  with_tool(() => {
    expect news(rescinded, three_wins()).starts_with(
      no_change + "  Harriers: 20.00 to refund\n    refund 20.00 for red card C1 in M1\n\n"
    )

    lifted = news(rescinded, with_loan())
    expect lifted.starts_with(
      "  M3 Harriers v Kestrels: was 0-5 (home forfeit), now 2-1\n    R1 (2026-10-20) rescinds C1\n"
    )
    expect lifted.contains("Fines\n  Harriers: 95.00 to refund\n")
    expect news(rescinded, rescinded).starts_with(no_change + "  none\n")
  })
}

test "a kickoff that's corrected late is listed and fined" with scenarios {
  var season = three_wins()
  season.fixtures[1].kickoff = evening_on("2026-10-24")
  with_tool(() => {
    expect news(season, three_wins()) == m3_is_forfeited + "  none\n"
  })
}

test "a fine whose amount has changed is refunded and charged afresh" with scenarios {
  var season = three_wins()
  season.code.fines.red = 25
  with_tool(() => {
    expect news(season, three_wins()).starts_with(
      no_change
        + "  Harriers: 5.00 to pay\n    charge 25.00 for red card C1 in M1\n"
        + "    refund 20.00 for red card C1 in M1\n\n"
    )
  })
}

test "a ruling or a sheet that's gone is refused" with scenarios {
  var season = three_wins()
  season.fixtures[1].sheet = none
  with_tool(() => {
    expect run_since(with_loan(), with_loan_and_no_card())
      == refused(1, "R1: this ruling was in the last records, and is gone")
    expect run_since(season, three_wins())
      == refused(1, "M2: its sheet was in the last records, and is gone")
  })
}

test "the message says when the trouble is in LAST" with scenarios {
  var misspelled = three_wins()
  misspelled.fixtures[0].away = "Kestrel"
  with_tool(() => {
    expect run_command("season.json --since x") == refused(2, `LAST: "x": no such file or folder`)
    expect run_since(three_wins(), misspelled)
      == refused(1, "LAST: M1: there's no team called Kestrel")

    io.save("last.json", example.replace(`"home": 4`, `"home": -4`))
    expect run_command("season.json --since last.json")
      == refused(1, `LAST: "fixtures[0].sheet.score.home": must be 0 to 4294967295`)
    expect run_command("last.json --since season.json")
      == refused(1, `"fixtures[0].sheet.score.home": must be 0 to 4294967295`)
  })
}

// Returns the lines of one section of a report, without those that are indented under another.
fn headlines(output: CommandResult, title: Str) -> List<Text> {
  expect (output.exit_code, output.stderr) == (0, "")
  rest = output.stdout.cut_text("{title}\n").1 else return []
  rest.cut_text("\n\n").0
    .lines()
    .filter(line => not line.starts_with("    "))
    .map(line => "{line.trim()}")
}

test "a forfeit pays off the ban only if the code says so" with scenarios {
  var season = with_ana_in_m5(example_season())
  season.code.served_in.own_forfeit = true
  with_tool(() => {
    unpaid = run_on(season)
    expect headlines(unpaid, "Changed results") == [m2_annulled, m4_forfeited, m5_forfeited]
    expect headlines(unpaid, "Fines") == [c5_refunded, "Harriers: 150.00 to pay"]
    expect headlines(unpaid, "Bans still to serve") == ["Ana: 1 match for C1"]

    season.code.forfeit_serves_ban = true
    paid = run_on(season)
    ending = "played while suspended, which forfeits the match and serves a match for C1"
    expect headlines(paid, "Changed results") == [m2_annulled, m4_forfeited]
    expect paid.stdout.contains("      M4: Ana {ending}\n")
    expect headlines(paid, "Ineligible appearances") == ["M4: Ana (Harriers) {ending}"]
    expect headlines(paid, "Fines") == ["Harriers: 75.00 to pay", c5_refunded]
    expect headlines(paid, "Bans still to serve") == ["none"]
  })
}

fn run_with_code(field: Str, value: Str) -> CommandResult {
  run_command("-", input: example.replace(`"points"`, "\"{field}\": {value}, \"points\""))
}

test "forfeit_serves_ban has to be true or false" with scenarios {
  with_tool(() => {
    for value in ["1", `"true"`, "null"] {
      output = run_with_code("forfeit_serves_ban", value)
      expect output.exit_code == 1 and output.stderr.contains(`"code.forfeit_serves_ban"`)
    }
  })
}

test "protest_days has to be a whole number from 1 to 366" with scenarios {
  with_tool(() => {
    for value in ["0", "367", "1.5", "-1", `"7"`] {
      output = run_with_code("protest_days", value)
      expect output.exit_code == 1 and output.stderr.contains(`"code.protest_days"`)
    }

    for value in ["1", "366"] { expect run_with_code("protest_days", value).exit_code == 0 }
  })
}

fn closing_after(days: ProtestDays) -> Season {
  var season = example_season()
  season.code.protest_days = days
  season
}

// Returns a report's results, fines and bans.
fn upshot(output: CommandResult) -> List<List<Text>> {
  ["Changed results", "Fines", "Bans still to serve"].map(title => headlines(output, title))
}

const had_closed = "played while suspended, but the match had closed"

test "a ruling that comes after a match has closed doesn't forfeit it" with scenarios {
  var season = closing_after(7)
  with_tool(() => {
    closed = run_on(season)
    expect upshot(closed) == [[m2_annulled], [c5_refunded], ["none"]]
    expect headlines(closed, "Ineligible appearances") == ["M4: Ana (Harriers) {had_closed}"]

    season.rulings[0].issued = evening_on("2026-10-31")  // This is the moment that M4 closes.
    expect upshot(run_on(season)) == upshot(run_command("season.json"))
    season.rulings[0].issued += 1s
    expect upshot(run_on(season)) == upshot(closed)
  })
}

test "the ban outlasts a closed match, and can cost the next one" with scenarios {
  var season = with_ana_in_m5(closing_after(7))
  results: List<Text> = [m2_annulled, m5_forfeited]
  fines: List<Text> = ["Harriers: 75.00 to pay", c5_refunded]
  with_tool(() => {
    output = run_on(season)
    expect upshot(output) == [results, fines, ["Ana: 1 match for C1"]]
    expect output.stdout.contains("{m5_forfeited}\n    R1 (2026-11-03) annuls M2\n")

    season.code.forfeit_serves_ban = true
    expect upshot(run_on(season)) == [results, fines, ["none"]]
  })
}

test "a closed match can still be awarded, which pays off no ban" with scenarios {
  var season = closing_after(7)
  season.code.forfeit_serves_ban = true
  season.rulings.push(issued_on("R3", "2026-11-20", :forfeit(Award { fixture: "M4", by: :away })))
  with_tool(() => {
    output = run_on(season)
    expect upshot(output) == [
      [m2_annulled, m4_forfeited],
      ["Harriers: 75.00 to pay", c5_refunded],
      ["Bea: 1 match for C4"],
    ]
    expect headlines(output, "Ineligible appearances")
      == ["M4: Ana (Harriers) {had_closed}", "M5: Bea (Harriers) {had_closed}"]
  })
}

test "a new deadline lifts forfeits, and so does a ruling after the closing" with scenarios {
  lifted: List<Text> = [
    "M4 Kestrels v Harriers: was 5-0 (away forfeit), now 1-2",
    "M5 Harriers v Ospreys: was 0-5 (home forfeit), now 5-3",
  ]
  var season = closing_after(14)
  season.rulings.push(issued_on("R3", "2026-12-01", :rescind(Rescind { card: "C1" })))
  with_tool(() => {
    expect upshot(run_since(closing_after(7), example_season()))
      == [lifted, ["Harriers: 150.00 to refund"], ["none"]]

    output = run_since(season, closing_after(14))
    expect upshot(output) == [lifted, ["Harriers: 170.00 to refund"], ["none"]]
    for line in lifted {
      expect output.stdout.contains(
        "{line}\n    R1 (2026-11-03) annuls M2\n    R3 (2026-12-01) rescinds C1\n"
      )
    }
  })
}

fn protested_on(date: Str) -> Season {
  var season = closing_after(7)
  season.rulings.push(issued_on("P1", date, :protest(Protest { fixture: "M4" })))
  season
}

const p1_and_r1 = "    P1 (2026-10-26) protests M4\n    R1 (2026-11-03) annuls M2\n"

test "a protest keeps its match open, unless it's too late" with scenarios {
  with_tool(() => {
    open = run_on(protested_on("2026-10-26"))
    expect open.stdout.starts_with(
      "Protests\n  P1: M4 Kestrels v Harriers is still open\n\nTable\n"
    )
    expect upshot(open) == upshot(run_command("season.json"))
    for line in [m4_forfeited, m5_forfeited] { expect open.stdout.contains("{line}\n{p1_and_r1}") }

    late = run_on(protested_on("2026-11-01"))
    expect headlines(late, "Protests") == ["P1: M4 Kestrels v Harriers was protested too late"]
    expect upshot(late) == upshot(run_on(closing_after(7)))
  })
}

test "a protested match closes when the protest is revoked" with scenarios {
  var season = protested_on("2026-10-26")
  season.rulings.push(issued_on("R3", "2026-11-03", :revoke(Revoke { ruling: "P1" })))
  with_tool(() => {
    output = run_on(season)
    expect output.stdout.starts_with("Table\n")
    expect upshot(output) == upshot(run_command("season.json"))
    for line in [m4_forfeited, m5_forfeited] {
      expect output.stdout.contains("{line}\n{p1_and_r1}    R3 (2026-11-03) revokes P1\n")
    }

    season.rulings[3].issued -= 24h
    expect upshot(run_on(season)) == upshot(run_on(closing_after(7)))
  })
}

test "a protest of an unknown fixture is refused" with scenarios {
  input = example.replace(`"annul", "fixture": "M2"`, `"protest", "fixture": "M9"`)
  with_tool(() => {
    expect run_command("-", input: input) == refused(1, "R1: there's no fixture called M9")
  })
}

fn returns_in(season: Season) -> List<Text> { headlines(run_on(season), "Return to play") }

const misses_m7_and_m8 = "misses M7 (Harriers), M8 (Harriers); back for M9 (Harriers)"

test "the report ends with what each suspended player misses, and when she's back" with scenarios {
  var season = with_more_fixtures()
  ending = "  Bea: 1 match for C4\n\nReturn to play\n  Ana: {misses_m7}\n  Bea: {misses_m7}\n"
  with_tool(() => {
    expect run_on(season).stdout.ends_with(ending)
    expect run_since(season, example_season()).stdout.ends_with(ending)
    season.fixtures.reverse()
    expect run_on(season).stdout.ends_with(ending)
  })
}

test "a longer ban costs more fixtures, and may outlast them" with scenarios {
  var season = with_more_fixtures()
  with_tool(() => {
    season.rulings.push(issued_on("R3", "2026-11-05", :set_ban(SetBan { card: "C1", matches: 2 })))
    expect returns_in(season) == ["Ana: {misses_m7_and_m8}", "Bea: {misses_m7}"]

    season.rulings[2] = issued_on("R3", "2026-11-05", :set_ban(SetBan { card: "C1", matches: 3 }))
    expect returns_in(season) == [
      "Ana: misses M7 (Harriers), M8 (Harriers), M9 (Harriers); no return is scheduled",
      "Bea: {misses_m7}",
    ]
  })
}

test "a player's fixtures are those of the team that she's with at each kickoff" with scenarios {
  var season = with_more_fixtures()
  with_tool(() => {
    season.players[0].transfers = [Transfer { to: "Ospreys", at: noon_on("2026-11-10") }]
    expect returns_in(season)
      == ["Ana: misses M6 (Ospreys); back for M8 (Ospreys)", "Bea: {misses_m7}"]

    season.players[0].transfers[0].at = noon_on("2026-11-25")
    expect returns_in(season)
      == ["Ana: misses M7 (Harriers); back for M8 (Ospreys)", "Bea: {misses_m7}"]
  })
}

test "a player who is cleared has no line, though her ban is still to serve" with scenarios {
  var season = with_more_fixtures()
  with_tool(() => {
    season.rulings.push(issued_on("R3", "2026-11-05", :clear(Clear { player: "Ana" })))
    expect returns_in(season) == ["Bea: {misses_m7}"]

    season.rulings.push(issued_on("R4", "2026-11-05", :clear(Clear { player: "Bea" })))
    expect run_on(season).stdout.ends_with(
      "Bans still to serve\n  Ana: 1 match for C1, but she is cleared to play by R3\n"
        + "  Bea: 1 match for C4, but she is cleared to play by R4\n"
    )
  })
}

test "two bans share one line, which leaves out one that's covered" with scenarios {
  var season = with_more_fixtures()
  add_card(edit season.fixtures[4], red("C6", "Bea"))
  with_tool(() => {
    expect returns_in(season) == ["Ana: {misses_m7}", "Bea: {misses_m7_and_m8}"]

    season.rulings.push(issued_on("R3", "2026-10-25", :clear(Clear { player: "Bea" })))
    expect returns_in(season) == ["Bea: {misses_m7}"]
  })
}

test "a fixture whose sheet is missing isn't coming" with scenarios {
  var season = with_more_fixtures()
  season.fixtures[6].kickoff = evening_on("2026-10-28")
  line = "misses M8 (Harriers); back for M9 (Harriers)"
  with_tool(() => {
    expect headlines(run_on(season), "Sheets missing")
      == ["M7 Harriers v Kestrels (suspended: Ana, Bea)"]
    expect returns_in(season) == ["Ana: {line}", "Bea: {line}"]
  })
}

test "with no ban left, nobody has to return" with scenarios {
  var season = with_more_fixtures()
  season.code.protest_days = 7
  with_tool(() => {
    expect run_on(season).stdout.ends_with("Bans still to serve\n  none\n")
  })
}

test "a player who is cleared for all her fixtures, but no longer, misses none" with scenarios {
  var season = with_more_fixtures()
  season.rulings += [
    issued_on("R3", "2026-11-05", :clear(Clear { player: "Ana" })),
    issued_on("R4", "2026-12-10", :revoke(Revoke { ruling: "R3" })),
  ]
  with_tool(() => {
    expect returns_in(season) == ["Ana: back for M7 (Harriers)", "Bea: {misses_m7}"]
  })
}

test "a player has a line if her clearance comes too late for her next fixture" with scenarios {
  var season = with_more_fixtures()
  season.rulings.push(issued_on("R3", "2026-11-25", :clear(Clear { player: "Ana" })))
  with_tool(() => {
    expect returns_in(season) == ["Ana: {misses_m7}", "Bea: {misses_m7}"]
    expect headlines(run_on(season), "Bans still to serve")
      == ["Ana: 1 match for C1, but she is cleared to play by R3", "Bea: 1 match for C4"]

    season.rulings.push(issued_on("R4", "2026-11-05", :set_ban(SetBan { card: "C1", matches: 3 })))
    expect returns_in(season) == ["Ana: {misses_m7}", "Bea: {misses_m7}"]
  })
}

// Cleo is banned for her second yellow, in M2. She's cleared, plays on, and is booked again in M4.
fn cleo_is_cleared(later: [Ruling] = []) -> Season {
  var season = ruled([issued_on("R1", "2026-10-12", :clear(Clear { player: "Cleo" }))][..] + later)
  season.code.bans.accumulation = Accumulation { yellows: 2, matches: 1 }
  for (at, id) in [(0, "C6"), (1, "C7"), (3, "C8")] {
    add_card(edit season.fixtures[at], yellow(id, "Cleo"))
  }

  season
}

fn appeal_won_on(date: Str) -> Ruling { issued_on("R2", date, :rescind(Rescind { card: "C6" })) }

fn clearance_revoked_on(date: Str) -> Ruling {
  issued_on("R3", date, :revoke(Revoke { ruling: "R1" }))
}

test "winning an appeal doesn't cost a cleared player a match" with scenarios {
  var later: List<Ruling> = [appeal_won_on("2026-11-05")]
  if each(false, true) { later.push(clearance_revoked_on("2026-11-06")) }
  with_tool(() => {
    output = run_since(cleo_is_cleared(later), cleo_is_cleared())
    expect upshot(output) == [["none"], ["Harriers: 5.00 to refund"], ["Cleo: 1 match for C8"]]
    expect not output.stdout.contains("charge")
    expect headlines(output, "Ineligible appearances")
      == ["M5: Cleo (Harriers) played while suspended, but was cleared by R1"]
    expect headlines(output, "Return to play") == ["Cleo: {misses_m7}"]
  })
}

test "she forfeits it if the appeal was won, or the clearance revoked, by kickoff" with scenarios {
  later: List<Ruling> = if each(false, true) {
    [appeal_won_on("2026-10-27")]
  } else {
    [clearance_revoked_on("2026-10-28"), appeal_won_on("2026-11-05")]
  }

  with_tool(() => {
    output = run_since(cleo_is_cleared(later), cleo_is_cleared())
    expect headlines(output, "Changed results") == [m5_forfeited]
    expect output.stdout.contains("    charge 75.00 for the forfeit in M5\n")
  })
}

// Ospreys win the replay of M2 on 7 November, with no cards, and without Ana or Bea.
fn replay_as(id: Str) -> Fixture {
  sheet = Sheet {
    score: Score { home: 2, away: 0 },
    home_lineup: ["Nia", "Ola", "Pia", "Rae", "Sara", "Tess"],
    away_lineup: ["Cleo", "Dina", "Eva", "Faye", "Gia"],
  }

  Fixture { id, kickoff: evening_on("2026-11-07"), home: "Ospreys", away: "Harriers", sheet }
}

const lost_replay =
  "M2: it has a sheet, but R1 annulled it before its kickoff (enter a replay as a new fixture)"

test "a replay that's entered on the annulled fixture is refused" with scenarios {
  var season = with_more_fixtures()
  season.fixtures[1] = replay_as("M2")
  with_tool(() => {
    expect run_on(season) == refused(1, lost_replay)
    expect run_since(season, with_more_fixtures()) == refused(1, lost_replay)

    season.rulings.push(issued_on("R3", "2026-11-08", :revoke(Revoke { ruling: "R1" })))
    expect run_on(season).exit_code == 0
    expect run_since(season, with_more_fixtures()).exit_code == 0
  })
}

test "a lost replay that was acted on can be put right, with its fines" with scenarios {
  var last = with_more_fixtures(), season = with_more_fixtures()
  last.fixtures[1] = replay_as("M2")
  season.fixtures.push(replay_as("M10"))
  with_tool(() => {
    expect run_since(season, last) == refused(1, "LAST: {lost_replay}")

    again = issued_on("R3", "2026-11-08", :annul(Annul { fixture: "M2" }))
    last.rulings.push(again)
    season.rulings.push(again)
    expect upshot(run_since(season, last))
      == [[m5_forfeited], ["Ospreys: 20.00 to pay", "Harriers: 95.00 to pay"], ["none"]]
  })
}

test "a fixture with no sheet may be annulled ahead of its date" with scenarios {
  var season = with_more_fixtures()
  season.rulings.push(issued_on("R3", "2026-11-05", :annul(Annul { fixture: "M7" })))
  with_tool(() => { expect run_on(season).exit_code == 0 })
}

test "a replay that's entered as a new fixture earns points and serves bans" with scenarios {
  var season = with_more_fixtures()
  season.fixtures.push(replay_as("M10"))
  with_tool(() => {
    output = run_since(season, with_more_fixtures())
    expect upshot(output) == [["none"], ["none"], ["none"]]
    expect headlines(output, "Table")[1] == "1  Ospreys   3  2  1  0   9   2    7"
  })
}

// Cleo is sent off in M5 for two yellows, C6 and C7.
fn bans_for_two_yellows(rulings: [Ruling]) -> List<Text> {
  var season = ruled(rulings)
  for id in ["C6", "C7"] { add_card(edit season.fixtures[4], yellow(id, "Cleo")) }
  headlines(run_on(season), "Bans still to serve")
}

test "a ban that's set on either of two yellows is the sending-off's one ban" with scenarios {
  lifted = issued_on("R1", "2026-11-05", :set_ban(SetBan { card: "C6", matches: 0 }))
  doubled = issued_on("R1", "2026-11-05", :set_ban(SetBan { card: "C6", matches: 2 }))
  earlier = issued_on("R2", "2026-11-03", :set_ban(SetBan { card: "C7", matches: 3 }))
  rescinded = issued_on("R2", "2026-11-06", :rescind(Rescind { card: "C7" }))
  with_tool(() => {
    expect bans_for_two_yellows([lifted]) == ["none"]
    expect bans_for_two_yellows([doubled]) == ["Cleo: 2 matches for C7"]
    expect bans_for_two_yellows([doubled, earlier]) == ["Cleo: 2 matches for C7"]
    expect bans_for_two_yellows([doubled, rescinded]) == ["Cleo: 2 matches for C6"]
  })
}

test "a change that names only old rulings says that it follows from the records" with scenarios {
  last = ruled([
    issued_on("R1", "2026-10-04", :protest(Protest { fixture: "M1" })),
    issued_on("R2", "2026-10-05", :revoke(Revoke { ruling: "R1" })),
  ])
  var season = copy last
  if edit season.fixtures[0].sheet is some(sheet) { sheet.score = Score { home: 2, away: 4 } }
  with_tool(() => {
    expect news(season, last).starts_with(
      "  M1 Harriers v Kestrels: was 4-2, now 2-4\n"
        + "    R1 (2026-10-04) protests M1\n"
        + "    R2 (2026-10-05) revokes R1\n"
        + "    No new ruling: this follows from the records.\n\n"
    )
    expect not news(with_more_fixtures(), ruled([])).contains("No new ruling")
  })
}

test "of two clearances with the same time, the first is named if it covers her ban"
    with scenarios {
  (date, title, line) = each(
    ("2026-10-20", "Ineligible appearances", "M4: Ana (Harriers) {was_cleared} R3"),
    ("2026-10-01", "Ineligible appearances", "M4: Ana (Harriers) {was_cleared} R4"),
    ("2026-11-05", "Bans still to serve", "Ana: 1 match for C1, but she is cleared to play by R3"),
  )
  var season = with_more_fixtures()
  for id in ["R3", "R4"] {
    season.rulings.push(issued_on(id, date, :clear(Clear { player: "Ana" })))
  }

  with_tool(() => {
    expect headlines(run_on(season), title).filter(each => each != "Bea: 1 match for C4") == [line]
  })
}

const was_cleared = "played while suspended, but was cleared by"

test "a ruling's date is printed in UTC" with scenarios {
  input = example.replace("2026-11-03T12:00:00Z", "2026-11-03T23:30:00-05:00")
  with_tool(() => {
    expect run_command("-", input: input)
      == CommandResult { stdout: example_report.replace("R1 (2026-11-03)", "R1 (2026-11-04)") }
  })
}

test "an amended score lifts a forfeit that was declared earlier" with scenarios {
  last = ruled([issued_on("R1", "2026-11-03", :forfeit(Award { fixture: "M5", by: :home }))])
  amendment = AmendScore { fixture: "M5", score: Score { home: 5, away: 4 } }
  season = ruled(last.rulings + [issued_on("R2", "2026-11-05", :amend_score(amendment))])
  with_tool(() => {
    expect news(season, last).starts_with(
      "  M5 Harriers v Ospreys: was 0-5 (home forfeit), now 5-4\n"
        + "    R1 (2026-11-03) declares M5 forfeited (home)\n"
        + "    R2 (2026-11-05) amends M5 to 5-4\n\n"
    )
    expect headlines(run_since(season, last), "Fines") == ["Harriers: 75.00 to refund"]
  })
}

test "a match that both teams forfeit fines both, and serves no ban" with scenarios {
  season = ruled([issued_on("R1", "2026-11-05", :forfeit(Award { fixture: "M3", by: :both }))])
  changes: List<Text> = [
    "M3 Kestrels v Ospreys: was 2-2, now 0-0 (both forfeit)",
    "M5 Harriers v Ospreys: was 5-3, now 5-0 (away forfeit)",
  ]
  with_tool(() => {
    output = run_since(season, ruled([]))
    expect headlines(output, "Changed results") == changes
    for line in changes {
      expect output.stdout.contains("{line}\n    R1 (2026-11-05) declares M3 forfeited (both)\n")
    }

    expect headlines(output, "Fines") == ["Kestrels: 75.00 to pay", "Ospreys: 150.00 to pay"]
    expect headlines(output, "Return to play")
      == ["Nia: misses M6 (Ospreys); back for M8 (Ospreys)"]
  })
}

test "a club whose charges and refunds cancel out has nothing to pay" with scenarios {
  var season = ruled([])
  season.code.fines.yellow = 10
  season.code.fines.red = 15
  with_tool(() => {
    output = run_since(season, ruled([]))
    expect headlines(output, "Fines")
      == ["Harriers: 10.00 to refund", "Kestrels: 0.00 to pay", "Ospreys: 5.00 to refund"]
    expect output.stdout.contains(
      "  Kestrels: 0.00 to pay\n"
        + "    charge 10.00 for yellow card C2 in M1\n"
        + "    charge 15.00 for red card C5 in M3\n"
        + "    refund 5.00 for yellow card C2 in M1\n"
        + "    refund 20.00 for red card C5 in M3\n  Ospreys"
    )
  })
}

test "bans are listed as they were earned, and returns by the code points of the names"
    with scenarios {
  input = json.encode(with_more_fixtures()).replace(`"Ana"`, `"Ána"`)
  with_tool(() => {
    output = run_command("-", input: input)
    expect headlines(output, "Bans still to serve")
      == ["Ána: 1 match for C1", "Bea: 1 match for C4"]
    expect headlines(output, "Return to play") == ["Bea: {misses_m7}", "Ána: {misses_m7}"]
  })
}

test "if both records are contradictory, the trouble in LAST is reported" with scenarios {
  var season = example_season()
  season.fixtures[5].away = "Kestrel"
  last = json.decode_strict<Season>(example.replace(`"card": "C5"`, `"card": "C9"`))
  with_tool(() => {
    expect run_since(season, last) == refused(1, "LAST: R2: there's no card called C9")
  })
}
