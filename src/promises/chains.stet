// What a result rests on, and which rulings that makes it name.
part of promises

// What a ruling can be on, apart from a player or another ruling.
pub spec type Subject = fixture(Text) | card(Text)

pub spec fn is_on(ruling: Ruling, subject: Subject) -> Bool {
  match ruling.decision {
    :annul(it) => subject is :fixture(id) and id == it.fixture
    :forfeit(it) => subject is :fixture(id) and id == it.fixture
    :amend_score(it) => subject is :fixture(id) and id == it.fixture
    :protest(it) => subject is :fixture(id) and id == it.fixture
    :rescind(it) => subject is :card(id) and id == it.card
    :set_ban(it) => subject is :card(id) and id == it.card
    :reassign(it) => subject is :card(id) and id == it.card
    :clear(_) | :revoke(_) => false
  }
}

// Returns the id of the ruling that this one revokes, or else its own.
pub spec fn target_of(ruling: Ruling) -> Text {
  if ruling.decision is :revoke(revoke) { revoke.ruling } else { ruling.id }
}

// The ruling is on the subject, or revokes one that is.
pub spec fn concerns(rulings: [Ruling], ruling: Ruling, subject: Subject) -> Bool {
  any target in rulings { target.id == target_of(ruling) and is_on(target, subject) }
}

// A result rests on its own match, and on the suspension of each player who forfeits it.
pub spec fn result_rests_on(earlier: [Outcome], outcome: Outcome, subject: Subject) -> Bool {
  decreases (earlier.size, 1)

  (subject is :fixture(id) and id == outcome.fixture) or any appearance in outcome.appearances {
    appearance.verdict is :forfeit and suspension_rests_on(earlier, appearance.player, subject)
  }
}

// A suspension rests on each card that has banned her since it began, and on whatever is behind the
// result of each match that she sat out in vain.
pub spec fn suspension_rests_on(outcomes: [Outcome], player: Text, subject: Subject) -> Bool {
  decreases (outcomes.size, 0)

  latest = outcomes.last() else return false
  earlier = outcomes[..outcomes.size - 1]
  if subject is :card(id) and is_banned_for(latest.bookings, player, id) { return true }
  if begins_suspension(latest, player) { return false }
  suspension_rests_on(earlier, player, subject)
    or (sits_out_in_vain(latest.absences, player) and result_rests_on(earlier, latest, subject))
}

pub spec fn begins_suspension(outcome: Outcome, player: Text) -> Bool {
  brings_a_ban(outcome, player)
    and not outcome.appearances.any(appearance => appearance.player == player)
}

pub spec fn sits_out_in_vain(absences: [Absence], player: Text) -> Bool {
  any absence in absences { absence.player == player and absence.served is none }
}

// Every ruling that concerns a card or a match that the result rests on is named.
pub spec fn names_the_chain(
  named: [Ruling],
  rulings: [Ruling],
  earlier: [Outcome],
  outcome: Outcome,
) -> Bool {
  every subject: Subject {
    every ruling in rulings {
      if result_rests_on(earlier, outcome, subject) and concerns(rulings, ruling, subject) {
        named.has(ruling)
      }
    }
  }
}
