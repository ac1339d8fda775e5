// A clearance is the league's word that a player may play. A club relies on it at kickoff, so
// nothing that's ruled afterwards can take it away.
//
// There are two questions to ask. `is_cleared_of` decides whether a ban keeps her out, and
// `latest_clearance` picks the ruling to name.
import ./promises { clears, is_covered, is_covered_at }
import ./rulings { Ruling }
import ./suspensions { Ban }

// Which of her clearances count.
pub type Held =
  | at_kickoff(Moment)  // Those that were issued before this kickoff, and not revoked before it.
  | unrevoked           // Those that nothing on record revokes, whatever their dates.

// Which to name of two clearances with the same time. No result depends on it.
pub type Tie = listed_first | listed_last

// Says whether one of her clearances covers this ban. If any does, so does her latest.
pub fn is_cleared_of(rulings: [Ruling], ban: Ban, held: Held) -> Bool {
  claim result == match held {
    :at_kickoff(kickoff) => is_covered_at(rulings, ban, kickoff)
    :unrevoked => is_covered(rulings, ban)
  }

  rulings.any(ruling => {
    is_hers(ruling, ban.player)
      and not ruling.precedes(ban.earned_at)
      and is_held(rulings, ruling, held)
  })
}

// Returns the id of her latest clearance, whatever it covers.
pub fn latest_clearance(rulings: [Ruling], player: Str, held: Held, tie: Tie) -> Text? {
  claim if held is :at_kickoff(kickoff) {
    if result is some(id) {
      any ruling in rulings { ruling.id == id and clears(rulings, ruling, player, kickoff) }
    } else {
      every ruling in rulings { not clears(rulings, ruling, player, kickoff) }
    }
  }

  claim if held is :unrevoked and result is none {
    every ban: Ban { ban.player != player or not is_covered(rulings, ban) }
  }

  hers = rulings.filter(ruling => is_hers(ruling, player) and is_held(rulings, ruling, held))
  match tie {
    :listed_first => hers.max_by(ruling => ruling.issued)?.id
    :listed_last => hers.reversed().max_by(ruling => ruling.issued)?.id
  }
}

fn is_hers(ruling: Ruling, player: Str) -> Bool {
  ruling.decision is :clear(clear) and clear.player == player
}

fn is_held(rulings: [Ruling], clearance: Ruling, held: Held) -> Bool {
  match held {
    :at_kickoff(kickoff) => clearance.precedes(kickoff)
      and not rulings.any(other => other.revokes() == clearance.id and other.precedes(kickoff))
    :unrevoked => not rulings.any(other => other.revokes() == clearance.id)
  }
}
