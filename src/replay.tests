import ./league {
  amend_score, annul, award, clear, day, paying_off, played, red, replayed, rescind, revoke,
  season_of, two_bans, unplayed,
}
import ./season { Transfer }

fn stands(home: u32, away: u32) -> Result { :stands(Score { home, away }) }

fn forfeited(by: Offender, home: u32, away: u32) -> Result {
  :forfeited(Forfeit { by, score: Score { home, away } })
}

fn first_result(season: Season) -> Result { replayed(season).outcomes[0].result }

test "matches are replayed in the order they were played" {
  postponed = Fixture { ..played(3, "A", "B"), id: "M1" }
  expect replayed(season_of([postponed, played(2, "A", "C")])).outcomes.map(each => each.fixture)
    == ["M2", "M1"]
}

test "the latest ruling on a result wins, unless it's revoked" {
  var season = season_of([played(1, "A", "B")])
  expect first_result(season) == stands(2, 1)
  season.rulings.push(annul(12, "M1"))
  expect first_result(season) == :annulled
  season.rulings.push(amend_score(11, "M1", 2, 2))
  expect first_result(season) == :annulled
  season.rulings.push(award(13, "M1", :away))
  expect first_result(season) == forfeited(:away, 5, 0)
  season.rulings += [revoke(14, "R12"), revoke(15, "R13")]
  expect first_result(season) == stands(2, 2)
}

test "a match that wasn't played can be awarded" {
  expect first_result(season_of([unplayed(1, "A", "B")])) == :unplayed
  expect first_result(season_of([unplayed(1, "A", "B")], [award(11, "M1", :both)]))
    == forfeited(:both, 0, 0)
}

test "the code says whether a bigger win survives the loser's forfeit" {
  var season = season_of([played(1, "A", "B", (1, 7))], [award(11, "M1", :home)])
  expect first_result(season) == forfeited(:home, 1, 7)
  season.code.bigger_win_stands = false
  expect first_result(season) == forfeited(:home, 0, 5)

  expect first_result(season_of([played(1, "A", "B", (1, 6))], [award(11, "M1", :home)]))
    == forfeited(:home, 0, 5)
  expect first_result(season_of([played(1, "A", "B", (9, 0))], [award(11, "M1", :home)]))
    == forfeited(:home, 0, 5)
}

// Lists who played or sat out while suspended, and then the bans that are left.
fn story(season: Season) -> Text {
  state = replayed(season)
  var parts = List<Text>()
  for outcome in state.outcomes {
    for each in outcome.appearances {
      paid = if each.served is some(card) { " serves {card}" } else { "" }
      parts.push("{outcome.fixture} {each.player} {each.verdict}{paid}")
    }

    for each in outcome.absences {
      parts.push("{outcome.fixture} {each.player} serves {each.served else "nothing"}")
    }
  }

  for ban in state.suspensions.bans { parts.push("{ban.player} owes {ban.remaining}") }
  parts.join(", ")
}

expect story(two_bans()) == "M2 a1 serves C1, M3 a1 serves C1, M4 a2 serves Y2"

test "one annulment can cost two matches" {
  season = two_bans([annul(60, "M2")])
  expect story(season)
    == "M2 a1 serves nothing, M3 a1 serves C1, M4 a1 forfeit, "
      + "M4 a2 serves nothing, M5 a2 forfeit, M5 a1 serves nothing, a1 owes 1, a2 owes 1"
  expect replayed(season).outcomes.map(each => each.result)
    == [stands(2, 1), :annulled, stands(2, 1), forfeited(:home, 0, 5), forfeited(:home, 0, 5)]
}

test "the code can count an annulled match, or a team's own forfeit" {
  var season = two_bans([annul(60, "M2")])
  season.code.served_in.own_forfeit = true
  expect story(season)
    == "M2 a1 serves nothing, M3 a1 serves C1, M4 a1 forfeit, M4 a2 serves Y2, M5 a1 serves C1"
  season.code.served_in.annulled = true
  expect story(season) == story(two_bans())
}

test "there's nothing to forfeit in an annulled match" {
  expect story(two_bans([annul(60, "M2"), annul(61, "M4")])).contains("M4 a1 annulled")
}

expect story(two_bans([annul(60, "M2"), rescind(61, "C1")])) == "M4 a2 serves Y2"

test "a match that wasn't played serves a ban only as a walkover that the code counts" {
  var season = season_of([played(1, "A", "B", cards: [red("C1", "a1")]), unplayed(2, "A", "C")])
  season.code.served_in.annulled = true
  season.rulings = [award(21, "M2", :away)]
  expect story(season) == "M2 a1 serves nothing, a1 owes 2"
  season.code.served_in.walkover = true
  expect story(season) == "M2 a1 serves C1, a1 owes 1"

  season.rulings = match each(0..3) {
    0 => []
    1 => [annul(21, "M2")]
    else => [award(21, "M2", :both)]
  }

  expect story(season) == "M2 a1 serves nothing, a1 owes 2"
}

test "both teams forfeit if both field a suspended player" {
  cards = [red("C1", "a1"), red("C2", "b1")]
  expect replayed(season_of([
    played(1, "A", "B", cards: cards),
    played(2, "B", "A"),
  ])).outcomes[1].result == forfeited(:both, 0, 0)
}

test "a ban follows a player to her new team" {
  var season = season_of([
    played(1, "A", "B", cards: [red("C1", "a1")]),
    played(2, "A", "B", out: ["a1"]),
    played(3, "C", "D"),
  ])
  season.players[0].transfers = [Transfer { to: "C", at: day(15) }]
  expect story(season) == "M3 a1 serves C1, a1 owes 1"
}

// Returns the verdict on a1's return in M4, on day 40, once M2 has been annulled.
fn verdict_in_m4(rulings: [Ruling]) -> Verdict {
  replayed(two_bans([annul(60, "M2")] + rulings)).outcomes[3].appearances[0].verdict
}

test "a clearance protects a player if it's in force at kickoff" {
  expect verdict_in_m4([clear(39, "a1")]) == :cleared("R39")
  expect verdict_in_m4([clear(35, "a1"), revoke(each(40, 41), "R35")]) == :cleared("R35")
  expect verdict_in_m4([clear(35, "a1"), revoke(36, "R35"), clear(37, "a1")]) == :cleared("R37")
  expect verdict_in_m4([clear(35, "a1"), clear(37, "a1"), clear(36, "a1")]) == :cleared("R37")

  expect verdict_in_m4([clear(each(40, 41), "a1")]) == :forfeit
  expect verdict_in_m4([clear(35, "a1"), revoke(39, "R35")]) == :forfeit
  expect verdict_in_m4([clear(39, "a2")]) == :forfeit
  expect verdict_in_m4([clear(9, "a1"), annul(39, "M2")]) == :forfeit
}

test "a clearance from before her card protects her only from a ruling that comes after kickoff" {
  expect verdict_in_m4([clear(9, "a1"), annul(40, "M2")]) == :cleared_at_kickoff("R9")
  expect verdict_in_m4([clear(9, "a1"), revoke(40, "R9")]) == :cleared_at_kickoff("R9")
  expect verdict_in_m4([clear(9, "a1"), revoke(39, "R9")]) == :forfeit

  // It's the latest that she held.
  expect verdict_in_m4([clear(8, "a1"), clear(7, "a1"), clear(9, "a1"), revoke(39, "R9")])
    == :cleared_at_kickoff("R8")
  expect verdict_in_m4([clear(9, "a1"), Ruling { ..clear(9, "a1"), id: "K9" }])
    == :cleared_at_kickoff("K9")
}

test "a clearance that has the same time as a match covers that match's cards" {
  expect verdict_in_m4([clear(10, "a1")]) == :cleared("R10")
}

test "a clearance lasts for later matches, and serves nothing" {
  season = season_of(
    [played(1, "A", "B", cards: [red("C1", "a1")]), played(2, "A", "C"), played(3, "A", "D")],
    [clear(15, "a1")],
  )
  expect story(season) == `M2 a1 cleared("R15"), M3 a1 cleared("R15"), a1 owes 2`
  expect replayed(season).outcomes.all(outcome => outcome.result == stands(2, 1))
}

test "a cleared player who is sent off again has only the new ban to sit out" {
  season = season_of(
    [
      played(1, "A", "B", cards: [red("C1", "a1")]),
      played(2, "A", "C", cards: [red("C2", "a1")]),
      played(3, "A", "D"),
      played(4, "A", "B", out: ["a1"]),
      played(5, "A", "C", out: ["a1"]),
      played(6, "A", "D"),
    ],
    [clear(15, "a1")],
  )
  expect story(season)
    == `M2 a1 cleared("R15"), M3 a1 forfeit, M4 a1 serves C2, M5 a1 serves C2, `
      + `M6 a1 cleared("R15"), a1 owes 2`
}

test "a forfeit can pay off a ban, and teammates who sat out still go by the code" {
  expect story(paying_off(two_bans([annul(60, "M2")])))
    == "M2 a1 serves nothing, M3 a1 serves C1, M4 a1 forfeit serves C1, "
      + "M4 a2 serves nothing, M5 a2 forfeit serves Y2"
}

test "each player who forfeits pays off one match, whatever else forfeits it" {
  cards = [red("C1", "a1"), red("C2", "a2")]
  fixtures = [played(1, "A", "B", cards: cards), played(2, "A", "C")]
  expect story(paying_off(season_of(fixtures, [award(21, "M2", each(Offender.all))])))
    == "M2 a1 forfeit serves C1, M2 a2 forfeit serves C2, a1 owes 1, a2 owes 1"
}

test "an excused appearance pays off nothing, and a forfeit passes over a ban that's cleared" {
  fixtures = [
    played(1, "A", "B", cards: [red("C1", "a1")]),
    played(2, "A", "C", cards: [red("C2", "a1")]),
    played(3, "A", "D"),
    played(4, "A", "B", cards: [red("C3", "a1")]),
    played(5, "A", "C"),
  ]
  expect story(paying_off(season_of(fixtures, [clear(15, "a1"), annul(35, "M3")])))
    == `M2 a1 cleared("R15"), M3 a1 annulled, M4 a1 forfeit serves C2, M5 a1 forfeit serves C2, `
      + "a1 owes 2, a1 owes 2"
}
