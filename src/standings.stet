// The league table. It's always added up afresh from the results, and never adjusted.
import ./code { Code, Points, Tiebreak }
import ./promises { points_from }
import ./results { Game }
import ./season { Side }

pub data Row {
  team: Text,
  rank: Int = 1,  // Teams that no tiebreak separates share a rank.
  won: Int = 0,
  drawn: Int = 0,
  lost: Int = 0,  // This includes the forfeited matches.
  forfeited: Int = 0,
  goals_for: Int = 0,
  goals_against: Int = 0,
  points: Int = 0,
}

pub fn Row.played(self) -> Int { @won + @drawn + @lost }

pub fn standings(code: Code, teams: [Text], games: [Game]) -> List<Row> {
  claim result.size == teams.size and every team in teams { result.any(row => row.team == team) }
  claim every row in result { row.points == total_points(code.points, games, row.team) }

  rows = teams.map(team => tally(code.points, team, games))
  merits = rows.map(row => merit(code, row, rows, games))

  var ranked = List<Row>()
  for index, row in rows {
    ranked.push(Row { ..row, rank: 1 + merits.count(other => other > merits[index]) })
  }

  ranked.sorted_by(row => row.rank)
}

pub spec fn total_points(points: Points, games: [Game], team: Str) -> Int {
  games.sum(game => points_from(points, game.home, game.away, game.result, team))
}

fn tally(points: Points, team: Str, games: [Game]) -> Row {
  claim result.team == team and result.points == total_points(points, games, team)

  var row = Row { team }
  for game in games {
    if game.home == team { row.add(points, game, :home) }
    if game.away == team { row.add(points, game, :away) }
  }

  row
}

fn Row.add(edit self, points: Points, game: Game, side: Side) {
  if game.result.score() is some(score) {
    @goals_for += score.goals(side)
    @goals_against += score.goals(side.other())
  }

  finish = game.result.finish(side) else return
  @points += finish.worth(points)
  match finish {
    :won => @won += 1
    :drawn => @drawn += 1
    :lost => @lost += 1
    :forfeited => {
      @lost += 1
      @forfeited += 1
    }
  }
}

// Returns the numbers that teams are ranked by, with the most important first.
fn merit(code: Code, row: Row, rows: [Row], games: [Game]) -> List<Int> {
  [row.points] + code.tiebreaks.map(tiebreak => match tiebreak {
    :head_to_head => head_to_head(code.points, row, rows, games)
    :goal_difference => row.goals_for - row.goals_against
    :goals_for => row.goals_for
    :wins => row.won
  })
}

// Returns a team's points from the matches among all the teams that are level with it on points.
fn head_to_head(points: Points, row: Row, rows: [Row], games: [Game]) -> Int {
  level = Set.of(rows.filter(other => other.points == row.points).map(other => other.team))
  among = games.filter(game => level.has(game.home) and level.has(game.away))
  tally(points, row.team, among).points
}
