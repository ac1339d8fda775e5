import ./league { annul, amend_score, award, played, revoke, season_of, unplayed }

fn stands(home: u32, away: u32) -> Result { :stands(Score { home, away }) }

fn forfeited(by: Offender, home: u32, away: u32) -> Result {
  :forfeited(Forfeit { by, score: Score { home, away } })
}

fn first_result(season: Season) -> Result { replay(season)[0].result }

test "matches are replayed in the order they were played" {
  postponed = Fixture { ..played(3, "A", "B"), id: "M1" }
  expect replay(season_of([postponed, played(2, "A", "C")])).map(each => each.fixture)
    == ["M2", "M1"]
}

test "the latest ruling on a result wins, unless it's revoked" {
  var season = season_of([played(1, "A", "B")])
  expect first_result(season) == stands(2, 1)
  season.rulings.push(annul(12, "M1"))
  expect first_result(season) == :annulled
  season.rulings.push(amend_score(11, "M1", 2, 2))
  expect first_result(season) == :annulled
  season.rulings.push(award(13, "M1", :away))
  expect first_result(season) == forfeited(:away, 5, 0)
  season.rulings += [revoke(14, "R12"), revoke(15, "R13")]
  expect first_result(season) == stands(2, 2)
}

test "a match that wasn't played can be awarded" {
  expect first_result(season_of([unplayed(1, "A", "B")])) == :unplayed
  expect first_result(season_of([unplayed(1, "A", "B")], [award(11, "M1", :both)]))
    == forfeited(:both, 0, 0)
}

test "the code says whether a bigger win survives the loser's forfeit" {
  var season = season_of([played(1, "A", "B", (1, 7))], [award(11, "M1", :home)])
  expect first_result(season) == forfeited(:home, 1, 7)
  season.code.bigger_win_stands = false
  expect first_result(season) == forfeited(:home, 0, 5)

  expect first_result(season_of([played(1, "A", "B", (1, 6))], [award(11, "M1", :home)]))
    == forfeited(:home, 0, 5)
  expect first_result(season_of([played(1, "A", "B", (9, 0))], [award(11, "M1", :home)]))
    == forfeited(:home, 0, 5)
}
