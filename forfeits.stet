// Revises a futsal league after a result or a card is overturned. This is what other projects
// import.
pub module

import ./src/bookings
import ./src/changes
import ./src/code
import ./src/fines
import ./src/forfeits
import ./src/grounds
import ./src/replay
import ./src/results
import ./src/returns
import ./src/rulings
import ./src/season
import ./src/standings
import ./src/suspensions
import ./src/validation
import ./src/warnings

// Replays the season, and returns what follows from its records. The changes and the fines are
// those since the records that were last acted on, or else since the part that's marked as settled.
// The claims are in src/forfeits.stet.
pub fn revise(records: Season, since: Season? = none) -> Revision fails Problem {
  forfeits.revise(records, since)
}

// The records.
pub type Season = season.Season
pub type Player = season.Player
pub type Transfer = season.Transfer
pub type Fixture = season.Fixture
pub type Sheet = season.Sheet
pub type Card = season.Card
pub type Color = season.Color
pub type Score = season.Score
pub type Side = season.Side

// The disciplinary code.
pub type Code = code.Code
pub type Points = code.Points
pub type Tiebreak = code.Tiebreak
pub type Bans = code.Bans
pub type Accumulation = code.Accumulation
pub type YellowCount = code.YellowCount
pub type ServedIn = code.ServedIn
pub type AnnulledCards = code.AnnulledCards
pub type ProtestDays = code.ProtestDays
pub type Tariff = code.Tariff
pub type Money = code.Money
pub type Amount = code.Amount

// The rulings.
pub type Ruling = rulings.Ruling
pub type Decision = rulings.Decision
pub type Annul = rulings.Annul
pub type Award = rulings.Award
pub type AmendScore = rulings.AmendScore
pub type Rescind = rulings.Rescind
pub type SetBan = rulings.SetBan
pub type Reassign = rulings.Reassign
pub type Clear = rulings.Clear
pub type Protest = rulings.Protest
pub type Revoke = rulings.Revoke

// What a revision returns.
pub type Revision = forfeits.Revision
pub type Change = changes.Change
pub type BanToServe = suspensions.BanToServe
pub type ReturnToPlay = returns.ReturnToPlay
pub type ComingMatch = returns.ComingMatch
pub type MissingSheet = warnings.MissingSheet
pub type PendingProtest = warnings.PendingProtest
pub type Row = standings.Row
pub type Outcome = replay.Outcome
pub type Appearance = replay.Appearance
pub type Verdict = replay.Verdict
pub type Absence = replay.Absence
pub type Result = results.Result
pub type Forfeit = results.Forfeit
pub type Offender = results.Offender
pub type Finish = results.Finish
pub type Booking = bookings.Booking
pub type Offense = bookings.Offense
pub type Step = grounds.Step
pub type Event = grounds.Event
pub type Adjustments = fines.Adjustments
pub type Fine = fines.Fine
pub type Reason = fines.Reason

// Why records are refused.
pub type Problem = validation.Problem
pub type Kind = validation.Kind
