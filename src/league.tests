// A small league for the tests to build seasons from. Teams are A to D, and A's players are a1 to
// a3.
import ./code { Code, Points }
import ./season { Fixture, Player, Score, Season, Sheet }

pub fn day(number: Int) -> Moment { Moment.epoch() + 24h * number }

pub fn squad(team: Str) -> List<Text> { [1, 2, 3].map(number => "{team.lower_ascii()}{number}") }

pub fn strict_code() -> Code {
  Code {
    points: Points { win: 3, draw: 1, loss: 0, forfeit: -1 },
    tiebreaks: [:goal_difference, :goals_for],
  }
}

pub fn season_of(fixtures: [Fixture]) -> Season {
  teams: List<Text> = ["A", "B", "C", "D"]
  players = teams.flat_map(team => squad(team).map(name => Player { name, team }))
  Season { code: strict_code(), teams, players, fixtures: copy fixtures }
}

// Match number n is called Mn, and kicks off on day 10n.
pub fn unplayed(number: Int, home: Str, away: Str) -> Fixture {
  Fixture { id: "M{number}", kickoff: day(10 * number), home, away }
}

// Everybody plays, except those who are `out`.
pub fn played(
  number: Int,
  home: Str,
  away: Str,
  score: (u32, u32) = (2, 1),
  out: [Str] = [],
) -> Fixture {
  sheet = Sheet {
    score: Score { home: score.0, away: score.1 },
    home_lineup: squad(home).filter(name => not out.has(name)),
    away_lineup: squad(away).filter(name => not out.has(name)),
  }

  Fixture { ..unplayed(number, home, away), sheet }
}
