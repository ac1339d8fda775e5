// Goes through a season one match at a time, under one set of rulings.
import ./code { Code }
import ./results { Forfeit, Offender, Result }
import ./rulings { Docket, Order }
import ./season { Fixture, Score, Season, Side }

// What the replay makes of one fixture.
pub data Outcome { fixture: Text, kickoff: Moment, home: Text, away: Text, result: Result }

// Returns an outcome for every fixture, in the order of their kickoffs.
pub fn replay(season: Season) -> List<Outcome> {
  docket = Docket.new(season.rulings)
  season.fixtures.sorted_by(fixture => (fixture.kickoff, fixture.id[..])).map(fixture => Outcome {
    fixture: fixture.id,
    kickoff: fixture.kickoff,
    home: fixture.home,
    away: fixture.away,
    result: decide(season.code, fixture, docket.order(fixture.id)),
  })
}

fn decide(code: Code, fixture: Fixture, order: Order) -> Result {
  score = fixture.sheet.map(sheet => order.score else sheet.score)
  match order.status {
    :annulled => :annulled
    :forfeited(by) => :forfeited(Forfeit { by, score: forfeit_score(code, by, score) })
    :stands => if score is some(final) { :stands(final) } else { :unplayed }
  }
}

fn forfeit_score(code: Code, by: Offender, played: Score?) -> Score {
  winner: Side = match by {
    :home => :away
    :away => :home
    :both => return Score { home: 0, away: 0 }
  }

  if code.bigger_win_stands and played is some(score) and score.lead(winner) > code.forfeit_goals {
    return score
  }

  match winner {
    :home => Score { home: code.forfeit_goals, away: 0 }
    :away => Score { home: 0, away: code.forfeit_goals }
  }
}
