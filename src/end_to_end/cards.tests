// Rulings on cards, through the command.
import server/scenarios
import ../example_seasons { add_card, issued_on, ruled, three_wins }
import ../league { red, yellow }
import ../main { headlines, refused, run_on, with_tool }
import ../rulings { Reassign, Rescind, Ruling, SetBan }

// Cleo is sent off in M5 for two yellows, C6 and C7.
fn bans_for_two_yellows(rulings: [Ruling]) -> List<Text> {
  var season = ruled(rulings)
  for id in ["C6", "C7"] { add_card(edit season.fixtures[4], yellow(id, "Cleo")) }
  headlines(run_on(season), "Bans still to serve")
}

test "a ruling can't send a player off twice, and a further ruling puts it right" with scenarios {
  var season = three_wins()
  season.fixtures.truncate(1)
  add_card(edit season.fixtures[0], red("C2", "Bea"))
  to_bea = Reassign { card: "C1", player: "Bea" }
  with_tool(() => {
    season.rulings.push(issued_on("R1", "2026-10-04", :reassign(to_bea)))
    expect run_on(season) == refused(1, "M1: the rulings leave Bea with two reds or three cards")

    season.rulings.push(issued_on("R2", "2026-10-05", :rescind(Rescind { card: "C2" })))
    expect run_on(season).stdout.ends_with(
      "Fines\n  Harriers: 20.00 to refund\n    refund 20.00 for red card C2 in M1\n\n"
        + "Bans still to serve\n  Bea: 1 match for C1\n\n"
        + "Return to play\n  Bea: no return is scheduled\n"
    )
  })
}

test "a ban that's set on either of two yellows is the sending-off's one ban" with scenarios {
  lifted = issued_on("R1", "2026-11-05", :set_ban(SetBan { card: "C6", matches: 0 }))
  doubled = issued_on("R1", "2026-11-05", :set_ban(SetBan { card: "C6", matches: 2 }))
  earlier = issued_on("R2", "2026-11-03", :set_ban(SetBan { card: "C7", matches: 3 }))
  rescinded = issued_on("R2", "2026-11-06", :rescind(Rescind { card: "C7" }))
  with_tool(() => {
    expect bans_for_two_yellows([lifted]) == ["none"]
    expect bans_for_two_yellows([doubled]) == ["Cleo: 2 matches for C7"]
    expect bans_for_two_yellows([doubled, earlier]) == ["Cleo: 2 matches for C7"]
    expect bans_for_two_yellows([doubled, rescinded]) == ["Cleo: 2 matches for C6"]
  })
}
