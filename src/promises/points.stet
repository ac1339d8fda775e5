// What a result is worth in the table.
part of promises

pub spec fn points_from(points: Points, home: Str, away: Str, result: Result, team: Str) -> Int {
  (if home == team { home_points(points, result) } else { 0 })
    + (if away == team { away_points(points, result) } else { 0 })
}

// What one team gets from a result, as the home team or the away team.
pub spec fn home_points(points: Points, result: Result) -> Int {
  match result {
    :unplayed | :annulled => 0
    :forfeited(forfeit) => if forfeit.by is :away { points.win } else { points.forfeit }
    :stands(score) => points_for_score(points, score.home, score.away)
  }
}

pub spec fn away_points(points: Points, result: Result) -> Int {
  match result {
    :unplayed | :annulled => 0
    :forfeited(forfeit) => if forfeit.by is :home { points.win } else { points.forfeit }
    :stands(score) => points_for_score(points, score.away, score.home)
  }
}

spec fn points_for_score(points: Points, scored: Int, conceded: Int) -> Int {
  if scored > conceded {
    points.win
  } else if scored == conceded {
    points.draw
  } else {
    points.loss
  }
}
