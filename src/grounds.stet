// Traces a forfeit back through the replay, to the cards that it rests on.
import ./bookings { Booking }
import ./replay { Outcome, Verdict }
import ./results { Result }

// One thing that happened to one player.
pub data Step { fixture: Text, kickoff: Moment, player: Text, event: Event }

pub type Event =
  | banned(Booking)
  | served(card: Text)
  | not_served(Result)  // She sat the match out, but with this result it doesn't count.
  | played(Verdict)

// Returns the steps that led players to forfeit the last of these matches, oldest first. There are
// none if no player did.
pub fn grounds(outcomes: [Outcome]) -> List<Step> {
  last = outcomes.last() else return []
  culprits = last.culprits()
  history(outcomes[..outcomes.size - 1], culprits)
    + culprits.map(player => step(last, player, :played(:forfeit)))
}

// Returns the steps that leave these players suspended after these matches, oldest first.
//
// It follows each player back to the card that began her suspension. Where she sat out a match that
// didn't count because it was forfeited, it follows the players who caused that as well.
pub fn history(outcomes: [Outcome], players: [Text]) -> List<Step> {
  var followed = Set.of(players), steps = List<Step>()
  for outcome in reverse outcomes {
    if followed.is_empty() { break }

    bans = outcome.bookings.filter(booking => booking.ban > 0 and followed.has(booking.player))
    for booking in reverse bans { steps.push(step(outcome, booking.player, :banned(booking))) }

    absences = outcome.absences.filter(absence => followed.has(absence.player))
    for absence in reverse absences {
      if absence.served is some(card) {
        steps.push(step(outcome, absence.player, :served(card)))
      } else {
        steps.push(step(outcome, absence.player, :not_served(outcome.result)))
        followed.extend(outcome.culprits())
      }
    }

    appearances = outcome.appearances.filter(appearance => followed.has(appearance.player))
    for appearance in reverse appearances {
      steps.push(step(outcome, appearance.player, :played(appearance.verdict)))
    }

    for booking in bans {
      was_suspended = appearances.any(appearance => appearance.player == booking.player)
      if not was_suspended { _ = followed.swap_remove(booking.player) }
    }
  }

  steps.reversed()
}

fn step(outcome: Outcome, player: Str, event: Event) -> Step {
  Step { fixture: outcome.fixture, kickoff: outcome.kickoff, player, event }
}
