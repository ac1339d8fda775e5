// When a player holds a clearance, and what it protects her from.
part of promises

spec fn is_clearance_of(ruling: Ruling, player: Text) -> Bool {
  ruling.decision is :clear(clear) and clear.player == player
}

// The ruling cleared the player before kickoff, and hadn't been revoked by then.
pub spec fn clears(rulings: [Ruling], ruling: Ruling, player: Text, kickoff: Moment) -> Bool {
  is_clearance_of(ruling, player)
    and ruling.issued < kickoff
    and not is_revoked_before(rulings, ruling.id, kickoff)
}

// She was cleared no earlier than the match that brought this ban, and holds that at this kickoff.
pub spec fn is_covered_at(rulings: [Ruling], ban: Ban, kickoff: Moment) -> Bool {
  any ruling in rulings {
    clears(rulings, ruling, ban.player, kickoff) and ban.earned_at <= ruling.issued
  }
}

// She was cleared no earlier than the match that brought this ban, and that's never been revoked.
pub spec fn is_covered(rulings: [Ruling], ban: Ban) -> Bool {
  any ruling in rulings {
    is_clearance_of(ruling, ban.player)
      and ban.earned_at <= ruling.issued
      and not is_revoked(rulings, ruling.id)
  }
}

// A player who was cleared causes a forfeit only if a match that kicked off after her clearance has
// brought her another ban.
pub spec fn honors_clearances(rulings: [Ruling], earlier: [Outcome], outcome: Outcome) -> Bool {
  every appearance in outcome.appearances {
    every ruling in rulings {
      if appearance.verdict is :forfeit
          and clears(rulings, ruling, appearance.player, outcome.kickoff) {
        any other in earlier {
          other.kickoff > ruling.issued and brings_a_ban(other, appearance.player)
        }
      }
    }
  }
}
