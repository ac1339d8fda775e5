import ./league { strict_code }
import ./results { Forfeit, Offender }
import ./season { Score }

fn game(home: Str, away: Str, home_goals: u32, away_goals: u32) -> Game {
  Game { home, away, result: :stands(Score { home: home_goals, away: away_goals }) }
}

fn forfeit(by: Offender, home_goals: u32, away_goals: u32) -> Game {
  score = Score { home: home_goals, away: away_goals }
  Game { home: "A", away: "B", result: :forfeited(Forfeit { by, score }) }
}

const three_teams: List<Text> = ["A", "B", "C"]
const four_teams: List<Text> = ["A", "B", "C", "D"]

fn order(tiebreaks: [Tiebreak], games: [Game], teams: [Text] = three_teams) -> Text {
  rows = standings(Code { ..strict_code(), tiebreaks: copy tiebreaks }, teams, games)
  rows.map(row => "{row.rank}{row.team}").join(" ")
}

test "each kind of result is added up" {
  games = [
    game("A", "B", 4, 1),
    game("B", "A", 2, 2),
    forfeit(:home, 0, 5),
    forfeit(:both, 0, 0),
    Game { home: "A", away: "B", result: :annulled },
    Game { home: "A", away: "B", result: :unplayed },
  ]

  [first, second] = standings(strict_code(), ["A", "B"], games) else panic("there are two teams")
  record = Row { team: "", won: 1, drawn: 1, lost: 2 }
  expect first
    == Row { ..record, team: "B", forfeited: 1, goals_for: 8, goals_against: 6, points: 3 }
  expect second
    == Row { ..record, team: "A", rank: 2, forfeited: 2, goals_for: 6, goals_against: 8, points: 2 }
}

test "tiebreaks apply in the code's order" {
  games = [game("A", "B", 1, 0), game("B", "C", 9, 0)]
  expect order([], games) == "1A 1B 3C"
  expect order([:head_to_head, :goal_difference], games) == "1A 2B 3C"
  expect order([:goal_difference, :head_to_head], games) == "1B 2A 3C"
  expect order([:wins, :goals_for], games) == "1B 2A 3C"
}

test "one win ranks above three draws only if the code says so" {
  games = [game("C", "B", 1, 0), game("A", "B", 0, 0), game("A", "B", 0, 0), game("A", "B", 0, 0)]
  expect order([], games) == "1A 1B 1C"
  expect order([:wins], games) == "1C 2A 2B"
}

// All three end on 6 points. Among themselves, A has 6, B has 3 and C has 0, while D's matches give
// them the opposite order on goal difference.
test "head-to-head among three level teams counts only their matches with each other" {
  among: List<Game> = [game("A", "B", 1, 0), game("C", "A", 0, 1), game("B", "C", 1, 0)]
  games = among + [game("B", "D", 5, 0), game("C", "D", 9, 0), game("D", "C", 0, 9)]
  expect order([:head_to_head, :goal_difference], games, four_teams) == "1A 2B 3C 4D"
  expect order([:goal_difference, :head_to_head], games, four_teams) == "1C 2B 3A 4D"
}

test "three teams that beat each other in a circle go on to the next tiebreak" {
  games = [game("A", "B", 1, 0), game("B", "C", 2, 0), game("C", "A", 6, 0)]
  expect order([:head_to_head], games) == "1A 1B 1C"
  expect order([:head_to_head, :goal_difference], games) == "1C 2B 3A"
}

// All three end on 6 points, and among themselves A has 6 and the others have 3. B beat C.
test "head-to-head isn't applied again to the two that it leaves level" {
  among: List<Game> = [
    game("A", "B", 1, 0),
    game("A", "C", 1, 0),
    game("B", "C", 1, 0),
    game("C", "A", 1, 0),
  ]
  games = among + [game("B", "D", 1, 0), game("C", "D", 5, 0)]
  expect order([:head_to_head], games, four_teams) == "1A 2B 2C 4D"
  expect order([:head_to_head, :goal_difference], games, four_teams) == "1A 2C 3B 4D"
}

expect order([:head_to_head], []) == "1A 1B 1C"
