// The league's disciplinary code. Leagues differ on every one of these, so none has a default.
import json { Json }

pub data Code {
  points: Points,
  tiebreaks: List<Tiebreak>,
  forfeit_goals: u32,       // A forfeited match is lost by this many goals to nil.
  bigger_win_stands: Bool,  // If the offender lost by more than that on the pitch, the score stays.
}

// What each result earns. `forfeit` takes the place of `loss`, and is negative for a deduction.
pub data Points { win: i32, draw: i32, loss: i32, forfeit: i32 }

pub type Tiebreak = head_to_head | goal_difference | goals_for | wins

pub Code is Json
