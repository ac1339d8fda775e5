// The league's disciplinary code. Leagues differ on every one of these, so only the rules that a
// code may simply lack have a default.
import json { Json }

pub data Code {
  points: Points,
  tiebreaks: List<Tiebreak>,
  forfeit_goals: u32,       // A forfeited match is lost by this many goals to nil.
  bigger_win_stands: Bool,  // If the offender lost by more than that on the pitch, the score stays.
  bans: Bans,
  served_in: ServedIn,
  annulled_cards: AnnulledCards,
  good_faith_protects: Bool,  // No forfeit comes of a suspension that a club couldn't know of.
  fines: Tariff,
  protest_days: ProtestDays? = none,  // A match closes this many times 24 hours after its kickoff.
  forfeit_serves_ban: Bool = false,   // A player serves a match by an appearance that forfeits it.
}

pub type ProtestDays = Int where 1 <= it <= 366

// What each result earns. `forfeit` takes the place of `loss`, and is negative for a deduction.
pub data Points { win: i32, draw: i32, loss: i32, forfeit: i32 }

pub type Tiebreak = head_to_head | goal_difference | goals_for | wins

// The automatic bans, in matches.
pub data Bans { red: u32, second_yellow: u32, accumulation: Accumulation? }

// A player is banned for `matches` each time that she has collected another `yellows` yellow cards.
pub data Accumulation { yellows: YellowCount, matches: u32 }
pub type YellowCount = Int where it >= 1

// A ban is served in a match whose result stands, and in these. A match that's several of them at
// once, such as a walkover that the opponent gave, counts only if they all do.
pub data ServedIn {
  annulled: Bool,
  own_forfeit: Bool,
  opponent_forfeit: Bool,
  walkover: Bool,  // This is a forfeit of a match that was never played.
}

// What becomes of the cards that were shown in a match that's annulled.
pub type AnnulledCards = all_stand | sendings_off_stand | none_stand

// What a club pays for each card that stands, and for each match that it forfeits.
pub data Tariff { yellow: Amount, second_yellow: Amount, red: Amount, forfeit: Amount }

pub type Money = Decimal(2)

// The upper limit keeps a season's total far inside what Money can hold.
pub type Amount = Money where 0 <= it <= 1_000_000_000

pub Code is Json
