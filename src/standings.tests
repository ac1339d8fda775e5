import ./league { strict_code }
import ./results { Forfeit, Offender }
import ./season { Score }

fn game(home: Str, away: Str, home_goals: u32, away_goals: u32) -> Game {
  Game { home, away, result: :stands(Score { home: home_goals, away: away_goals }) }
}

fn forfeit(by: Offender, home_goals: u32, away_goals: u32) -> Game {
  score = Score { home: home_goals, away: away_goals }
  Game { home: "A", away: "B", result: :forfeited(Forfeit { by, score }) }
}

fn order(tiebreaks: [Tiebreak], games: [Game]) -> Text {
  rows = standings(Code { ..strict_code(), tiebreaks: copy tiebreaks }, ["A", "B", "C"], games)
  rows.map(row => "{row.rank}{row.team}").join(" ")
}

test "each kind of result is added up" {
  games = [
    game("A", "B", 4, 1),
    game("B", "A", 2, 2),
    forfeit(:home, 0, 5),
    forfeit(:both, 0, 0),
    Game { home: "A", away: "B", result: :annulled },
    Game { home: "A", away: "B", result: :unplayed },
  ]

  [first, second] = standings(strict_code(), ["A", "B"], games) else panic("there are two teams")
  record = Row { team: "", won: 1, drawn: 1, lost: 2 }
  expect first
    == Row { ..record, team: "B", forfeited: 1, goals_for: 8, goals_against: 6, points: 3 }
  expect second
    == Row { ..record, team: "A", rank: 2, forfeited: 2, goals_for: 6, goals_against: 8, points: 2 }
}

test "tiebreaks apply in the code's order" {
  games = [game("A", "B", 1, 0), game("B", "C", 9, 0)]
  expect order([], games) == "1A 1B 3C"
  expect order([:head_to_head, :goal_difference], games) == "1A 2B 3C"
  expect order([:goal_difference, :head_to_head], games) == "1B 2A 3C"
  expect order([:wins, :goals_for], games) == "1B 2A 3C"
}

test "one win ranks above three draws only if the code says so" {
  games = [game("C", "B", 1, 0), game("A", "B", 0, 0), game("A", "B", 0, 0), game("A", "B", 0, 0)]
  expect order([], games) == "1A 1B 1C"
  expect order([:wins], games) == "1C 2A 2B"
}

expect order([:head_to_head], []) == "1A 1B 1C"
