// Deadlines and protests, through the command.
import server/scenarios { run_command }
import ../code { ProtestDays }
import ../example_seasons {
  c5_refunded, evening_on, example_season, issued_on, m2_annulled, m4_forfeited, m5_forfeited,
  with_ana_in_m5,
}
import ../main { headlines, run_on, run_since, upshot, with_tool }
import ../rulings { Award, Protest, Rescind, Revoke }
import ../season { Season }

const had_closed = "played while suspended, but the match had closed"

const p1_and_r1 = "    P1 (2026-10-26) protests M4\n    R1 (2026-11-03) annuls M2\n"

fn closing_after(days: ProtestDays) -> Season {
  var season = example_season()
  season.code.protest_days = days
  season
}

fn protested_on(date: Str) -> Season {
  var season = closing_after(7)
  season.rulings.push(issued_on("P1", date, :protest(Protest { fixture: "M4" })))
  season
}

test "a ruling that comes after a match has closed doesn't forfeit it" with scenarios {
  var season = closing_after(7)
  with_tool(() => {
    closed = run_on(season)
    expect upshot(closed) == [[m2_annulled], [c5_refunded], ["none"]]
    expect headlines(closed, "Ineligible appearances") == ["M4: Ana (Harriers) {had_closed}"]

    season.rulings[0].issued = evening_on("2026-10-31")  // This is the moment that M4 closes.
    expect upshot(run_on(season)) == upshot(run_command("season.json"))
    season.rulings[0].issued += 1s
    expect upshot(run_on(season)) == upshot(closed)
  })
}

test "the ban outlasts a closed match, and can cost the next one" with scenarios {
  var season = with_ana_in_m5(closing_after(7))
  results: List<Text> = [m2_annulled, m5_forfeited]
  fines: List<Text> = ["Harriers: 75.00 to pay", c5_refunded]
  with_tool(() => {
    output = run_on(season)
    expect upshot(output) == [results, fines, ["Ana: 1 match for C1"]]
    expect output.stdout.contains("{m5_forfeited}\n    R1 (2026-11-03) annuls M2\n")

    season.code.forfeit_serves_ban = true
    expect upshot(run_on(season)) == [results, fines, ["none"]]
  })
}

test "a closed match can still be awarded, which pays off no ban" with scenarios {
  var season = closing_after(7)
  season.code.forfeit_serves_ban = true
  season.rulings.push(issued_on("R3", "2026-11-20", :forfeit(Award { fixture: "M4", by: :away })))
  with_tool(() => {
    output = run_on(season)
    expect upshot(output) == [
      [m2_annulled, m4_forfeited],
      ["Harriers: 75.00 to pay", c5_refunded],
      ["Bea: 1 match for C4"],
    ]
    expect headlines(output, "Ineligible appearances")
      == ["M4: Ana (Harriers) {had_closed}", "M5: Bea (Harriers) {had_closed}"]
  })
}

test "a new deadline lifts forfeits, and so does a ruling after the closing" with scenarios {
  lifted: List<Text> = [
    "M4 Kestrels v Harriers: was 5-0 (away forfeit), now 1-2",
    "M5 Harriers v Ospreys: was 0-5 (home forfeit), now 5-3",
  ]
  var season = closing_after(14)
  season.rulings.push(issued_on("R3", "2026-12-01", :rescind(Rescind { card: "C1" })))
  with_tool(() => {
    expect upshot(run_since(closing_after(7), example_season()))
      == [lifted, ["Harriers: 150.00 to refund"], ["none"]]

    output = run_since(season, closing_after(14))
    expect upshot(output) == [lifted, ["Harriers: 170.00 to refund"], ["none"]]
    for line in lifted {
      expect output.stdout.contains(
        "{line}\n    R1 (2026-11-03) annuls M2\n    R3 (2026-12-01) rescinds C1\n"
      )
    }
  })
}

test "a protest keeps its match open, unless it's too late" with scenarios {
  with_tool(() => {
    open = run_on(protested_on("2026-10-26"))
    expect open.stdout.starts_with(
      "Protests\n  P1: M4 Kestrels v Harriers is still open\n\nTable\n"
    )
    expect upshot(open) == upshot(run_command("season.json"))
    for line in [m4_forfeited, m5_forfeited] { expect open.stdout.contains("{line}\n{p1_and_r1}") }

    late = run_on(protested_on("2026-11-01"))
    expect headlines(late, "Protests") == ["P1: M4 Kestrels v Harriers was protested too late"]
    expect upshot(late) == upshot(run_on(closing_after(7)))
  })
}

test "a protested match closes when the protest is revoked" with scenarios {
  var season = protested_on("2026-10-26")
  season.rulings.push(issued_on("R3", "2026-11-03", :revoke(Revoke { ruling: "P1" })))
  with_tool(() => {
    output = run_on(season)
    expect output.stdout.starts_with("Table\n")
    expect upshot(output) == upshot(run_command("season.json"))
    for line in [m4_forfeited, m5_forfeited] {
      expect output.stdout.contains("{line}\n{p1_and_r1}    R3 (2026-11-03) revokes P1\n")
    }

    season.rulings[3].issued -= 24h
    expect upshot(run_on(season)) == upshot(run_on(closing_after(7)))
  })
}
