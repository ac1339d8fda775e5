// What each club owes, and how that differs from what the last revision charged it.
import ./bookings { Offense }
import ./code { Amount, Money, Tariff }
import ./replay { Outcome }
import ./season { Side }

pub data Fine { team: Text, fixture: Text, reason: Reason, amount: Amount }
pub type Reason = card(id: Text, offense: Offense) | forfeit

pub data Adjustments { charges: List<Fine>, refunds: List<Fine> }

// Returns every fine that these outcomes carry. An offense whose tariff is 0 has none.
pub fn fines_for(tariff: Tariff, outcomes: [Outcome]) -> List<Fine> {
  outcomes.flat_map(outcome => match_fines(tariff, outcome)).filter(fine => fine.amount > 0)
}

fn match_fines(tariff: Tariff, outcome: Outcome) -> List<Fine> {
  var fines = outcome.bookings.map(booking => Fine {
    team: outcome.team(booking.side),
    fixture: outcome.fixture,
    reason: :card(booking.card, booking.offense),
    amount: match booking.offense {
      :yellow => tariff.yellow
      :second_yellow => tariff.second_yellow
      :red => tariff.red
    },
  })

  for side in Side.all {
    if outcome.result.finish(side) == :forfeited {
      team = outcome.team(side)
      fines.push(Fine { team, fixture: outcome.fixture, reason: :forfeit, amount: tariff.forfeit })
    }
  }

  fines
}

pub fn adjustments(charged: [Fine], owed: [Fine]) -> Adjustments {
  // Exactly the fines that are newly owed are charged, and those no longer owed are refunded.
  claim every fine: Fine {
    result.charges.has(fine) == (owed.has(fine) and not charged.has(fine))
  }

  claim every fine: Fine {
    result.refunds.has(fine) == (charged.has(fine) and not owed.has(fine))
  }

  Adjustments { charges: missing_from(charged, owed), refunds: missing_from(owed, charged) }
}

// Returns the fines that aren't among the others.
fn missing_from(others: [Fine], fines: [Fine]) -> List<Fine> {
  known = Set.of(others)
  fines.filter(fine => not known.has(fine))
}

// Returns what the club has to pay now, which is negative if it gets money back.
pub fn Adjustments.balance(self, team: Str) -> Money {
  total(@charges, team) - total(@refunds, team)
}

fn total(fines: [Fine], team: Str) -> Money {
  fines.filter(fine => fine.team == team).sum(fine => fine.amount)
}
