// Forfeits, amended scores and missing sheets, through the command.
import server/scenarios
import ../example_seasons {
  c5_refunded, evening_on, example_season, issued_on, m2_annulled, m4_forfeited, m5_forfeited,
  ruled, three_wins, with_ana_in_m5,
}
import ../main { headlines, news, run_on, run_since, with_tool }
import ../rulings { AmendScore, Award, SetBan }
import ../season { Fixture, Score }

test "a forfeit pays off the ban only if the code says so" with scenarios {
  var season = with_ana_in_m5(example_season())
  season.code.served_in.own_forfeit = true
  with_tool(() => {
    unpaid = run_on(season)
    expect headlines(unpaid, "Changed results") == [m2_annulled, m4_forfeited, m5_forfeited]
    expect headlines(unpaid, "Fines") == [c5_refunded, "Harriers: 150.00 to pay"]
    expect headlines(unpaid, "Bans still to serve") == ["Ana: 1 match for C1"]

    season.code.forfeit_serves_ban = true
    paid = run_on(season)
    ending = "played while suspended, which forfeits the match and serves a match for C1"
    expect headlines(paid, "Changed results") == [m2_annulled, m4_forfeited]
    expect paid.stdout.contains("      M4: Ana {ending}\n")
    expect headlines(paid, "Ineligible appearances") == ["M4: Ana (Harriers) {ending}"]
    expect headlines(paid, "Fines") == ["Harriers: 75.00 to pay", c5_refunded]
    expect headlines(paid, "Bans still to serve") == ["none"]
  })
}

test "a match that both teams forfeit fines both, and serves no ban" with scenarios {
  season = ruled([issued_on("R1", "2026-11-05", :forfeit(Award { fixture: "M3", by: :both }))])
  changes: List<Text> = [
    "M3 Kestrels v Ospreys: was 2-2, now 0-0 (both forfeit)",
    "M5 Harriers v Ospreys: was 5-3, now 5-0 (away forfeit)",
  ]
  with_tool(() => {
    output = run_since(season, ruled([]))
    expect headlines(output, "Changed results") == changes
    for line in changes {
      expect output.stdout.contains("{line}\n    R1 (2026-11-05) declares M3 forfeited (both)\n")
    }

    expect headlines(output, "Fines") == ["Kestrels: 75.00 to pay", "Ospreys: 150.00 to pay"]
    expect headlines(output, "Return to play")
      == ["Nia: misses M6 (Ospreys); back for M8 (Ospreys)"]
  })
}

test "an amended score lifts a forfeit that was declared earlier" with scenarios {
  last = ruled([issued_on("R1", "2026-11-03", :forfeit(Award { fixture: "M5", by: :home }))])
  amendment = AmendScore { fixture: "M5", score: Score { home: 5, away: 4 } }
  season = ruled(last.rulings + [issued_on("R2", "2026-11-05", :amend_score(amendment))])
  with_tool(() => {
    expect news(season, last).starts_with(
      "  M5 Harriers v Ospreys: was 0-5 (home forfeit), now 5-4\n"
        + "    R1 (2026-11-03) declares M5 forfeited (home)\n"
        + "    R2 (2026-11-05) amends M5 to 5-4\n\n"
    )
    expect headlines(run_since(season, last), "Fines") == ["Harriers: 75.00 to refund"]
  })
}

test "a match that's entered twice, under different kickoffs, counts twice" with scenarios {
  var season = ruled([issued_on("R1", "2026-10-12", :set_ban(SetBan { card: "C4", matches: 2 }))])
  m4 = season.fixtures[3]
  with_tool(() => {
    expect headlines(run_on(season), "Changed results") == [m5_forfeited]

    // Bea now serves both of her matches by missing M4, and Harriers get the points for it twice.
    season.fixtures.push(Fixture { ..m4, id: "M4b", kickoff: m4.kickoff + 1h })
    output = run_on(season)
    expect headlines(output, "Changed results") == ["none"]
    expect headlines(output, "Table")[1] == "1  Harriers  5  5  0  0  16   8   15"
  })
}

test "the report opens with a sheet that's missing, until its match has a new date" with scenarios {
  var season = three_wins()
  season.fixtures[1].sheet = none
  if edit season.fixtures[2].sheet is some(sheet) { sheet.settled = false }
  with_tool(() => {
    warned = run_on(season).stdout
    season.fixtures[1].kickoff = evening_on("2026-10-24")
    postponed = run_on(season).stdout

    // Once M2 comes after M3, it's no longer among the steps that M3's forfeit rests on.
    step = "      M2: Ana sat out a match that doesn't count: not played\n"
    expect warned.contains(step)

    // It's then a coming fixture too, which Ana has to sit out.
    expect warned.ends_with("Return to play\n  Ana: no return is scheduled\n")
    expect warned
        .replace(step, "")
        .replace("Ana: no return", "Ana: misses M2 (Harriers); no return")
      == "Sheets missing\n  M2 Harriers v Ospreys (suspended: Ana)\n\n" + postponed
    expect postponed.starts_with("Table\n")
    expect postponed.contains("M3 Harriers v Kestrels: was 2-1, now 0-5 (home forfeit)\n")
    expect postponed.contains("Harriers: 75.00 to pay\n")
  })
}
