// When a match closes, and how a protest keeps it open.
part of promises

// The code has a deadline, and it ran out before this time.
pub spec fn is_past_deadline(code: Code, kickoff: Moment, time: Moment) -> Bool {
  code.protest_days is some(days) and time > kickoff + 24h * days
}

pub spec fn protests(ruling: Ruling, fixture: Text) -> Bool {
  ruling.decision is :protest(it) and it.fixture == fixture
}

pub spec fn lets_it_close(
  code: Code,
  rulings: [Ruling],
  ruling: Ruling,
  fixture: Text,
  kickoff: Moment,
  time: Moment,
) -> Bool {
  not protests(ruling, fixture)
    or is_past_deadline(code, kickoff, ruling.issued)
    or is_revoked_before(rulings, ruling.id, time)
}

// The deadline ran out before this time, and each protest that met it had been revoked.
pub spec fn is_closed_before(
  code: Code,
  rulings: [Ruling],
  fixture: Text,
  kickoff: Moment,
  time: Moment,
) -> Bool {
  is_past_deadline(code, kickoff, time)
    and every ruling in rulings { lets_it_close(code, rulings, ruling, fixture, kickoff, time) }
}

pub spec fn has_late_ruling(code: Code, rulings: [Ruling], fixture: Text, kickoff: Moment) -> Bool {
  any ruling in rulings {
    is_closed_before(code, rulings, fixture, kickoff, ruling.issued)
  }
}
