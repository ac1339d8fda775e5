// Which rulings are in force, and what they say of a match or a card.
part of promises

// Those with the same time stay in the order that they're listed in.
pub spec fn oldest_first(rulings: [Ruling]) -> [Ruling] {
  rulings.sorted_by(ruling => ruling.issued)
}

pub spec fn in_force(rulings: [Ruling]) -> [Ruling] {
  claim every ruling in result { rulings.has(ruling) and not is_revoked(rulings, ruling.id) }

  oldest_first(rulings).filter(ruling => not is_revoked(rulings, ruling.id))
}

pub spec fn is_revoked(rulings: [Ruling], id: Text) -> Bool {
  any ruling in rulings { ruling.decision is :revoke(revoke) and revoke.ruling == id }
}

pub spec fn is_revoked_before(rulings: [Ruling], id: Text, time: Moment) -> Bool {
  any ruling in rulings {
    ruling.decision is :revoke(revoke) and revoke.ruling == id and ruling.issued < time
  }
}

// The latest of these rulings on a match decides how it stands.
pub spec fn status_under(rulings: [Ruling], fixture: Text) -> Status {
  claim if result is :forfeited(by) {
    any ruling in rulings {
      ruling.decision is :forfeit(it) and it.fixture == fixture and it.by == by
    }
  }

  latest = rulings.last() else return :stands
  match latest.decision {
    :annul(it) if it.fixture == fixture => :annulled
    :forfeit(it) if it.fixture == fixture => :forfeited(it.by)
    :amend_score(it) if it.fixture == fixture => :stands
    else => status_under(rulings[..rulings.size - 1], fixture)
  }
}

pub spec fn amended_score(rulings: [Ruling], fixture: Text) -> Score? {
  latest = rulings.last() else return none
  if latest.decision is :amend_score(it) and it.fixture == fixture { return it.score }
  amended_score(rulings[..rulings.size - 1], fixture)
}

pub spec fn is_awarded(rulings: [Ruling], fixture: Text, by: Offender) -> Bool {
  any ruling in rulings {
    ruling.decision is :forfeit(award)
      and award.fixture == fixture
      and award.by == by
      and not is_revoked(rulings, ruling.id)
  }
}

pub spec fn is_rescinded(rulings: [Ruling], card: Text) -> Bool {
  any ruling in rulings { ruling.decision is :rescind(it) and it.card == card }
}

pub spec fn reassigned_to(rulings: [Ruling], card: Text) -> Text? {
  latest = rulings.last() else return none
  if latest.decision is :reassign(it) and it.card == card { return it.player }
  reassigned_to(rulings[..rulings.size - 1], card)
}

// The latest ban that's set on the card.
pub spec fn ruled_ban(rulings: [Ruling], card: Text) -> u32? {
  latest = rulings.last() else return none
  if latest.decision is :set_ban(it) and it.card == card { return it.matches }
  ruled_ban(rulings[..rulings.size - 1], card)
}

// The latest ban that's set on either yellow of a sending-off.
pub spec fn ruled_ban_for_pair(rulings: [Ruling], first: Text, second: Text) -> u32? {
  latest = rulings.last() else return none
  if latest.decision is :set_ban(it) and (it.card == first or it.card == second) {
    return it.matches
  }

  ruled_ban_for_pair(rulings[..rulings.size - 1], first, second)
}
