import ./forfeits { revise }
import ./league { annul, award, clear, day, played, red, revoke, season_of, unplayed }
import ./rulings { Ruling }
import ./season { Fixture, Transfer }

// a1 is sent off for two matches in M1, and M2 to M5 are still to come.
fn sent_off(rulings: [Ruling] = []) -> Season {
  fixtures = [played(1, "A", "B", cards: [red("C1", "a1")])][..]
    + [2, 3, 4, 5].map(number => unplayed(number, "A", "B"))
  season_of(fixtures, rulings)
}

fn outlook(season: Season) -> Text {
  revise(season).returns
    .map(each => {
      misses = each.misses.map(missed => " {missed.fixture}").join("")
      "{each.player} misses{misses}, back for {each.back_for?.fixture else "none"}"
    })
    .join("; ")
}

test "she misses her own team's coming fixtures until the ban is served" {
  var season = sent_off()
  season.fixtures[2] = unplayed(3, "B", "C")
  season.fixtures[3] = unplayed(4, "B", "A")
  expect outlook(season) == "a1 misses M2 M4, back for M5"

  season.fixtures.truncate(4)
  expect outlook(season) == "a1 misses M2 M4, back for none"
  season.fixtures.truncate(1)
  expect outlook(season) == "a1 misses, back for none"
}

expect outlook(season_of([unplayed(1, "A", "B")])) == ""

test "a transfer at the moment of a kickoff makes that fixture her new team's" {
  var season = sent_off()
  season.players[0].transfers = [Transfer { to: "B", at: day(30) }]
  expect revise(season).returns == [
    ReturnToPlay {
      player: "a1",
      misses: [ComingMatch { fixture: "M2", team: "A" }, ComingMatch { fixture: "M3", team: "B" }],
      back_for: ComingMatch { fixture: "M4", team: "B" },
    },
  ]
}

test "a fixture that kicks off with the latest sheet isn't coming" {
  var season = sent_off()
  season.fixtures.push(Fixture { ..played(2, "C", "D", cards: [red("C2", "c1")]), id: "N2" })
  expect outlook(season) == "a1 misses M3 M4, back for M5; c1 misses, back for none"
}

test "a fixture that won't be played isn't named, and serves nothing unless the code counts it" {
  var season = sent_off()
  season.code.served_in.annulled = true
  for (decided, expected) in [
    ("M2", "a1 misses M3 M4, back for M5"),
    ("M3", "a1 misses M2 M4, back for M5"),
    ("M4", "a1 misses M2 M3, back for M5"),
  ] {
    season.rulings = [each(annul(11, decided), award(11, decided, :away))]
    expect outlook(season) == expected
  }
}

fn with_walkovers(rulings: [Ruling]) -> Text {
  var season = sent_off(rulings)
  season.code.served_in.walkover = true
  outlook(season)
}

test "a walkover that the code counts serves one match, when its turn comes" {
  expect with_walkovers([award(11, "M2", :away)]) == "a1 misses M3, back for M4"
  expect with_walkovers([award(11, "M3", :away)]) == "a1 misses M2, back for M4"
  expect with_walkovers([award(11, "M4", :away)]) == "a1 misses M2 M3, back for M5"
  expect with_walkovers([award(11, "M3", :home)]) == "a1 misses M2 M4, back for M5"
  expect with_walkovers([award(11, "M2", :away), award(12, "M3", :away)]) == ""
}

test "she sits out a ban again once its clearance is revoked" {
  expect outlook(sent_off([clear(11, "a1")])) == ""
  expect outlook(sent_off([clear(11, "a1"), revoke(12, "R11")])) == "a1 misses M2 M3, back for M4"
}

test "each fixture goes by the clearances at its own kickoff" {
  expect outlook(sent_off([clear(11, "a1"), revoke(20, "R11")])) == "a1 misses M3 M4, back for M5"
  expect outlook(sent_off([clear(25, "a1"), revoke(35, "R25")])) == "a1 misses M2 M4, back for M5"
  expect outlook(sent_off([clear(11, "a1"), revoke(55, "R11")])) == "a1 misses, back for M2"
  expect outlook(sent_off([clear(each(20, 25), "a1")])) == "a1 misses M2, back for M3"
  expect outlook(sent_off([clear(11, "a1"), revoke(25, "R11"), clear(35, "a1")]))
    == "a1 misses M3, back for M4"
}

test "a clearance counts even if it's dated the last moment that there is" {
  ruling = Ruling { ..clear(11, "a1"), issued: day(11) + Duration.from_ms(Int.max_value()) }
  expect ruling.issued + 1s == ruling.issued
  expect revise(sent_off([ruling])).bans.map(ban => ban.cleared_by else "none") == ["R11"]
  expect outlook(sent_off([ruling])) == "a1 misses M2 M3, back for M4"
}
