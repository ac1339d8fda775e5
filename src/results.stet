// How a match stands, and what that's worth.
import ./code { Points }
import ./season { Score, Side }

pub type Result = unplayed | annulled | stands(Score) | forfeited(Forfeit)

pub data Forfeit { by: Offender, score: Score }
pub type Offender = home | away | both

// How a match that's in the table ended for one of its teams.
pub type Finish = won | drawn | lost | forfeited

pub fn Offender.includes(self, side: Side) -> Bool {
  match self {
    :home => side is :home
    :away => side is :away
    :both => true
  }
}

pub fn Result.score(self) -> Score? {
  match self {
    :unplayed | :annulled => none
    :stands(score) => score
    :forfeited(forfeit) => forfeit.score
  }
}

pub fn Result.finish(self, side: Side) -> Finish? {
  match self {
    :unplayed | :annulled => none
    :forfeited(forfeit) => if forfeit.by.includes(side) { :forfeited } else { :won }
    :stands(score) => {
      lead = score.lead(side)
      if lead > 0 { :won } else if lead == 0 { :drawn } else { :lost }
    }
  }
}

pub fn Finish.worth(self, points: Points) -> i32 {
  match self {
    :won => points.win
    :drawn => points.draw
    :lost => points.loss
    :forfeited => points.forfeit
  }
}

pub data Game { home: Text, away: Text, result: Result }
