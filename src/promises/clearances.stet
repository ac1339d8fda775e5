// When a player holds a clearance, and what it protects her from.
part of promises

// The ruling cleared the player before kickoff, and hadn't been revoked by then.
pub spec fn clears(rulings: [Ruling], ruling: Ruling, player: Text, kickoff: Moment) -> Bool {
  ruling.decision is :clear(clear)
    and clear.player == player
    and ruling.issued < kickoff
    and every other in rulings {
      not (other.decision is :revoke(revoke)
        and revoke.ruling == ruling.id
        and other.issued < kickoff)
    }
}

// She was cleared no earlier than the match that brought this ban, and that's never been revoked.
pub spec fn is_covered(rulings: [Ruling], ban: Ban) -> Bool {
  any ruling in rulings {
    ruling.decision is :clear(clear)
      and clear.player == ban.player
      and ban.earned_at <= ruling.issued
      and not is_revoked(rulings, ruling.id)
  }
}

// A player who was cleared causes a forfeit only if a match that kicked off after her clearance has
// brought her another ban.
pub spec fn honors_clearances(rulings: [Ruling], earlier: [Outcome], outcome: Outcome) -> Bool {
  every appearance in outcome.appearances {
    every ruling in rulings {
      if appearance.verdict is :forfeit
          and clears(rulings, ruling, appearance.player, outcome.kickoff) {
        any other in earlier {
          other.kickoff > ruling.issued and brings_a_ban(other, appearance.player)
        }
      }
    }
  }
}
