// What each club owes, and how that differs from what the last revision charged it.
import ./bookings { Offense }
import ./code { Amount, Money, Tariff }
import ./promises { are_unambiguous, has_no_repeats, is_fine_for, is_owed, is_unambiguous }
import ./replay { Outcome }
import ./season { Side }

pub data Fine { team: Text, fixture: Text, reason: Reason, amount: Amount }
pub type Reason = card(id: Text, offense: Offense) | forfeit

pub data Adjustments { charges: List<Fine>, refunds: List<Fine> }

// Returns every fine that these outcomes carry. An offense whose tariff is 0 has none.
pub fn fines_for(tariff: Tariff, outcomes: [Outcome]) -> List<Fine> {
  claim every fine: Fine { result.has(fine) == is_owed(tariff, outcomes, fine) }
  claim if are_unambiguous(outcomes) { has_no_repeats(result) }

  var fines = List<Fine>()
  for at, outcome in outcomes {
    invariant every fine: Fine {
      fines.has(fine) == outcomes[..at].any(earlier => is_fine_for(tariff, earlier, fine))
    }

    invariant if are_unambiguous(outcomes) { has_no_repeats(fines) }

    fines += match_fines(tariff, outcome)
  }

  fines.filter(fine => fine.amount > 0)
}

fn match_fines(tariff: Tariff, outcome: Outcome) -> List<Fine> {
  claim every fine: Fine { result.has(fine) == is_fine_for(tariff, outcome, fine) }
  claim every fine in result { fine.fixture == outcome.fixture }
  claim if is_unambiguous(outcome) { has_no_repeats(result) }

  var fines = outcome.bookings.map(booking => Fine {
    team: outcome.team(booking.side),
    fixture: outcome.fixture,
    reason: :card(booking.card, booking.offense),
    amount: match booking.offense {
      :yellow => tariff.yellow
      :second_yellow => tariff.second_yellow
      :red => tariff.red
    },
  })

  for side in Side.all {
    if outcome.result.finish(side) == :forfeited {
      team = outcome.team(side)
      fines.push(Fine { team, fixture: outcome.fixture, reason: :forfeit, amount: tariff.forfeit })
    }
  }

  fines
}

pub fn adjustments(charged: [Fine], owed: [Fine]) -> Adjustments {
  // Exactly the fines that are newly owed are charged, and those no longer owed are refunded.
  claim every fine: Fine {
    result.charges.has(fine) == (owed.has(fine) and not charged.has(fine))
  }

  claim every fine: Fine {
    result.refunds.has(fine) == (charged.has(fine) and not owed.has(fine))
  }

  claim if has_no_repeats(owed) { has_no_repeats(result.charges) }
  claim if has_no_repeats(charged) { has_no_repeats(result.refunds) }

  Adjustments { charges: missing_from(charged, owed), refunds: missing_from(owed, charged) }
}

// Returns the fines that aren't among the others.
fn missing_from(others: [Fine], fines: [Fine]) -> List<Fine> {
  known = Set.of(others)
  fines.filter(fine => not known.has(fine))
}

// Returns what the club has to pay now, which is negative if it gets money back.
pub fn Adjustments.balance(self, team: Str) -> Money {
  total(@charges, team) - total(@refunds, team)
}

fn total(fines: [Fine], team: Str) -> Money {
  fines.filter(fine => fine.team == team).sum(fine => fine.amount)
}
