// What the command reports with --since, after the records have been edited.
import server/scenarios
import ../example_seasons {
  evening_on, issued_on, ruled, three_wins, with_loan, with_loan_and_no_card, with_more_fixtures,
}
import ../main { headlines, news, refused, run_since, with_tool }
import ../rulings { Protest, Revoke }
import ../season { Score }

const m3_is_forfeited = """
    M3 Harriers v Kestrels: was 2-1, now 0-5 (home forfeit)
      No ruling: this follows from the records.
      It rests on:
        M1: Ana was banned for 1 match (red card C1)
        M3: Ana played while suspended, which forfeits the match

  Ineligible appearances
    M3: Ana (Harriers) played while suspended, which forfeits the match

  Fines
    Harriers: 75.00 to pay
      charge 75.00 for the forfeit in M3

  Bans still to serve

  """

const no_change = "  none\n\nIneligible appearances\n  none\n\nFines\n"

test "a loan that's entered late is listed and fined" with scenarios {
  with_tool(() => {
    expect news(with_loan(), three_wins())
      == m3_is_forfeited
        + "  Ana: 1 match for C1\n\nReturn to play\n  Ana: no return is scheduled\n"
  })
}

test "a kickoff that's corrected late is listed and fined" with scenarios {
  var season = three_wins()
  season.fixtures[1].kickoff = evening_on("2026-10-24")
  with_tool(() => {
    expect news(season, three_wins()) == m3_is_forfeited + "  none\n"
  })
}

test "a change that names only old rulings says that it follows from the records" with scenarios {
  last = ruled([
    issued_on("R1", "2026-10-04", :protest(Protest { fixture: "M1" })),
    issued_on("R2", "2026-10-05", :revoke(Revoke { ruling: "R1" })),
  ])
  var season = copy last
  if edit season.fixtures[0].sheet is some(sheet) { sheet.score = Score { home: 2, away: 4 } }
  with_tool(() => {
    expect news(season, last).starts_with(
      "  M1 Harriers v Kestrels: was 4-2, now 2-4\n"
        + "    R1 (2026-10-04) protests M1\n"
        + "    R2 (2026-10-05) revokes R1\n"
        + "    No new ruling: this follows from the records.\n\n"
    )
    expect not news(with_more_fixtures(), ruled([])).contains("No new ruling")
  })
}

test "a club is refunded just what it was charged" with scenarios {
  rescinded = with_loan_and_no_card()
  with_tool(() => {
    expect news(rescinded, three_wins()).starts_with(
      no_change + "  Harriers: 20.00 to refund\n    refund 20.00 for red card C1 in M1\n\n"
    )

    lifted = news(rescinded, with_loan())
    expect lifted.starts_with(
      "  M3 Harriers v Kestrels: was 0-5 (home forfeit), now 2-1\n    R1 (2026-10-20) rescinds C1\n"
    )
    expect lifted.contains("Fines\n  Harriers: 95.00 to refund\n")
    expect news(rescinded, rescinded).starts_with(no_change + "  none\n")
  })
}

test "a fine whose amount has changed is refunded and charged afresh" with scenarios {
  var season = three_wins()
  season.code.fines.red = 25
  with_tool(() => {
    expect news(season, three_wins()).starts_with(
      no_change
        + "  Harriers: 5.00 to pay\n    charge 25.00 for red card C1 in M1\n"
        + "    refund 20.00 for red card C1 in M1\n\n"
    )
  })
}

test "a club whose charges and refunds cancel out has nothing to pay" with scenarios {
  var season = ruled([])
  season.code.fines.yellow = 10
  season.code.fines.red = 15
  with_tool(() => {
    output = run_since(season, ruled([]))
    expect headlines(output, "Fines")
      == ["Harriers: 10.00 to refund", "Kestrels: 0.00 to pay", "Ospreys: 5.00 to refund"]
    expect output.stdout.contains(
      "  Kestrels: 0.00 to pay\n"
        + "    charge 10.00 for yellow card C2 in M1\n"
        + "    charge 15.00 for red card C5 in M3\n"
        + "    refund 5.00 for yellow card C2 in M1\n"
        + "    refund 20.00 for red card C5 in M3\n  Ospreys"
    )
  })
}

test "a ruling or a sheet that's gone is refused" with scenarios {
  var season = three_wins()
  season.fixtures[1].sheet = none
  with_tool(() => {
    expect run_since(with_loan(), with_loan_and_no_card())
      == refused(1, "R1: this ruling was in the last records, and is gone")
    expect run_since(season, three_wins())
      == refused(1, "M2: its sheet was in the last records, and is gone")
  })
}
