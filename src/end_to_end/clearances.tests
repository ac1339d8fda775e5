// Cleared players, through the command.
import server/scenarios
import ../code { Accumulation }
import ../example_seasons {
  add_card, issued_on, m5_forfeited, misses_m7, ruled, with_more_fixtures,
}
import ../league { yellow }
import ../main { headlines, run_on, run_since, upshot, with_tool }
import ../rulings { Clear, Rescind, Revoke, Ruling }
import ../season { Season }

const was_cleared = "played while suspended, but was cleared by"

// Cleo is banned for her second yellow, in M2. She's cleared, plays on, and is booked again in M4.
fn cleo_is_cleared(later: [Ruling] = []) -> Season {
  var season = ruled([issued_on("R1", "2026-10-12", :clear(Clear { player: "Cleo" }))][..] + later)
  season.code.bans.accumulation = Accumulation { yellows: 2, matches: 1 }
  for (at, id) in [(0, "C6"), (1, "C7"), (3, "C8")] {
    add_card(edit season.fixtures[at], yellow(id, "Cleo"))
  }

  season
}

fn appeal_won_on(date: Str) -> Ruling { issued_on("R2", date, :rescind(Rescind { card: "C6" })) }

fn clearance_revoked_on(date: Str) -> Ruling {
  issued_on("R3", date, :revoke(Revoke { ruling: "R1" }))
}

test "winning an appeal doesn't cost a cleared player a match" with scenarios {
  var later: List<Ruling> = [appeal_won_on("2026-11-05")]
  if each(false, true) { later.push(clearance_revoked_on("2026-11-06")) }
  with_tool(() => {
    output = run_since(cleo_is_cleared(later), cleo_is_cleared())
    expect upshot(output) == [["none"], ["Harriers: 5.00 to refund"], ["Cleo: 1 match for C8"]]
    expect not output.stdout.contains("charge")
    expect headlines(output, "Ineligible appearances")
      == ["M5: Cleo (Harriers) played while suspended, but was cleared by R1"]
    expect headlines(output, "Return to play") == ["Cleo: {misses_m7}"]
  })
}

test "she forfeits it if the appeal was won, or the clearance revoked, by kickoff" with scenarios {
  later: List<Ruling> = if each(false, true) {
    [appeal_won_on("2026-10-27")]
  } else {
    [clearance_revoked_on("2026-10-28"), appeal_won_on("2026-11-05")]
  }

  with_tool(() => {
    output = run_since(cleo_is_cleared(later), cleo_is_cleared())
    expect headlines(output, "Changed results") == [m5_forfeited]
    expect output.stdout.contains("    charge 75.00 for the forfeit in M5\n")
  })
}

test "of two clearances with the same time, the first is named if it covers her ban"
    with scenarios {
  (date, title, line) = each(
    ("2026-10-20", "Ineligible appearances", "M4: Ana (Harriers) {was_cleared} R3"),
    ("2026-10-01", "Ineligible appearances", "M4: Ana (Harriers) {was_cleared} R4"),
    ("2026-11-05", "Bans still to serve", "Ana: 1 match for C1, but she is cleared to play by R3"),
  )
  var season = with_more_fixtures()
  for id in ["R3", "R4"] {
    season.rulings.push(issued_on(id, date, :clear(Clear { player: "Ana" })))
  }

  with_tool(() => {
    expect headlines(run_on(season), title).filter(each => each != "Bea: 1 match for C4") == [line]
  })
}
