// Traces a forfeit back through the replay, to the cards that it rests on.
import ./bookings { Booking }
import ./replay { Appearance, Outcome, Verdict }
import ./results { Result }

// One thing that happened to one player.
pub data Step { fixture: Text, kickoff: Moment, player: Text, event: Event }

pub type Event =
  | banned(Booking)
  | served(card: Text)
  | not_served(Result)  // She sat the match out, but with this result it doesn't count.
  | played(Verdict)
  | paid_off(card: Text)  // She played and forfeited the match, which served one for this card.

pub fn event_of(appearance: Appearance) -> Event {
  if appearance.served is some(card) { :paid_off(card) } else { :played(appearance.verdict) }
}

// Returns the steps that led players to forfeit the last of these matches, oldest first. There are
// none if no player did. An earlier forfeit among the steps has grounds of its own, which aren't
// repeated here.
pub fn grounds(outcomes: [Outcome]) -> List<Step> {
  last = outcomes.last() else return []
  forfeits = last.appearances.filter(appearance => appearance.verdict is :forfeit)
  history(outcomes[..outcomes.size - 1], last.culprits())
    + forfeits.map(appearance => step(last, appearance.player, event_of(appearance)))
}

// Follows each of these suspended players back to the card that began her suspension.
fn history(outcomes: [Outcome], players: [Text]) -> List<Step> {
  var followed = Set.of(players), steps = List<Step>()
  for outcome in reverse outcomes {
    if followed.is_empty() { break }

    bans = outcome.bookings.filter(booking => booking.ban > 0 and followed.has(booking.player))
    for booking in reverse bans { steps.push(step(outcome, booking.player, :banned(booking))) }

    absences = outcome.absences.filter(absence => followed.has(absence.player))
    for absence in reverse absences {
      event: Event = if absence.served is some(card) {
        :served(card)
      } else {
        :not_served(outcome.result)
      }

      steps.push(step(outcome, absence.player, event))
    }

    appearances = outcome.appearances.filter(appearance => followed.has(appearance.player))
    for appearance in reverse appearances {
      steps.push(step(outcome, appearance.player, event_of(appearance)))
    }

    for booking in bans {
      was_suspended = appearances.any(appearance => appearance.player == booking.player)
      if not was_suspended { _ = followed.swap_remove(booking.player) }
    }
  }

  steps.reversed()
}

fn step(outcome: Outcome, player: Str, event: Event) -> Step {
  Step { fixture: outcome.fixture, kickoff: outcome.kickoff, player, event }
}
