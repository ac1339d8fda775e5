// A clearance is the league's word that a player may play. A club relies on it at kickoff, so
// nothing that's ruled afterwards can take it away.
import ./promises { clears, is_covered }
import ./rulings { Ruling }
import ./suspensions { Ban }

// Returns the id of the latest ruling that lets the player play at `kickoff` in spite of this ban.
pub fn clearance(rulings: [Ruling], ban: Ban, kickoff: Moment) -> Text? {
  claim (result is not none) == any ruling in rulings {
    clears(rulings, ruling, ban.player, kickoff) and ban.earned_at <= ruling.issued
  }

  claim if result is some(id) {
    any ruling in rulings {
      ruling.id == id and clears(rulings, ruling, ban.player, kickoff)
    }
  }

  covering = rulings.filter(ruling => {
    covers(ruling, ban)
      and ruling.precedes(kickoff)
      and not is_revoked_before(rulings, ruling.id, kickoff)
  })

  covering.max_by(ruling => ruling.issued)?.id
}

// Returns the id of the latest clearance that the player holds at `kickoff`, whatever it covers.
pub fn held_clearance(rulings: [Ruling], player: Str, kickoff: Moment) -> Text? {
  claim every ruling in rulings {
    if clears(rulings, ruling, player, kickoff) { result is not none }
  }

  claim if result is some(id) {
    any ruling in rulings { ruling.id == id and clears(rulings, ruling, player, kickoff) }
  }

  held = rulings.filter(ruling => {
    ruling.decision is :clear(clear)
      and clear.player == player
      and ruling.precedes(kickoff)
      and not is_revoked_before(rulings, ruling.id, kickoff)
  })

  // Of two with the same time, the one that's listed later wins.
  held.reversed().max_by(ruling => ruling.issued)?.id
}

// Returns the id of the latest ruling that covers this ban, and that nothing on record revokes.
pub fn standing_clearance(rulings: [Ruling], ban: Ban) -> Text? {
  claim (result is not none) == is_covered(rulings, ban)

  covering = rulings.filter(ruling => {
    covers(ruling, ban) and not rulings.any(other => other.revokes() == ruling.id)
  })

  covering.max_by(ruling => ruling.issued)?.id
}

fn covers(ruling: Ruling, ban: Ban) -> Bool {
  ruling.decision is :clear(clear)
    and clear.player == ban.player
    and not ruling.precedes(ban.earned_at)
}

fn is_revoked_before(rulings: [Ruling], id: Str, kickoff: Moment) -> Bool {
  rulings.any(
    ruling => ruling.decision is :revoke(revoke)
      and revoke.ruling == id
      and ruling.precedes(kickoff)
  )
}
