// What a club owes, and what it means to be fined twice.
part of promises

// The club owes this fine for this match: at the tariff, for a card that stands or for a forfeit.
pub spec fn is_fine_for(tariff: Tariff, outcome: Outcome, fine: Fine) -> Bool {
  fine.fixture == outcome.fixture and match fine.reason {
    :forfeit => fine.amount == tariff.forfeit
      and ((fine.team == outcome.home and is_forfeited_by(outcome.result, :home))
        or (fine.team == outcome.away and is_forfeited_by(outcome.result, :away)))
    :card(card, offense) => fine.amount == match offense {
      :yellow => tariff.yellow
      :second_yellow => tariff.second_yellow
      :red => tariff.red
    }
      and any booking in outcome.bookings {
        booking.card == card
          and booking.offense == offense
          and fine.team == if booking.side is :home { outcome.home } else { outcome.away }
      }
  }
}

pub spec fn is_owed(tariff: Tariff, outcomes: [Outcome], fine: Fine) -> Bool {
  fine.amount > 0 and any outcome in outcomes { is_fine_for(tariff, outcome, fine) }
}

// The fines are for the same card, or the same team's forfeit, in one match.
pub spec fn are_for_one_thing(a: Fine, b: Fine) -> Bool {
  a.fixture == b.fixture and match (a.reason, b.reason) {
    (:forfeit, :forfeit) => a.team == b.team
    (:card(first, _), :card(second, _)) => first == second
    else => false
  }
}

pub spec fn has_no_repeats(fines: [Fine]) -> Bool {
  every second in 0..fines.size {
    every first in 0..second { not are_for_one_thing(fines[first], fines[second]) }
  }
}

// The match is between two teams, and none of its cards is booked twice.
pub spec fn is_unambiguous(outcome: Outcome) -> Bool {
  outcome.home != outcome.away and outcome.bookings.all_distinct(booking => booking.card)
}

pub spec fn are_unambiguous(outcomes: [Outcome]) -> Bool {
  outcomes.all_distinct(outcome => outcome.fixture)
    and outcomes.all(outcome => is_unambiguous(outcome))
}
