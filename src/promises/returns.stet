// Which coming fixtures a player misses, and when she is back.
part of promises

// Each player with a ban that's shown with no clearance is listed, and otherwise only one with a
// ban who misses a match. They're listed once each, in order.
pub spec fn lists_the_returns(plans: [ReturnToPlay], bans: [BanToServe]) -> Bool {
  plans.all_distinct(plan => plan.player)
    and plans.map(plan => plan.player).is_sorted()
    and every ban in bans {
      ban.cleared_by is not none or plans.any(plan => plan.player == ban.player)
    }
    and every plan in plans {
      any ban in bans {
        ban.player == plan.player and (ban.cleared_by is none or plan.misses.size > 0)
      }
    }
}

pub spec fn after_every_sheet(last_played: Moment?, outcomes: [Outcome]) -> [Outcome] {
  outcomes.filter(outcome => last_played is some(last) and last < outcome.kickoff)
}

// None of her coming matches is already awarded.
pub spec fn has_no_award(coming: [Outcome], player: Text) -> Bool {
  every outcome in coming {
    outcome.result is :unplayed
      or outcome.result is :annulled
      or not outcome.absences.any(absence => absence.player == player)
  }
}

// One of these matches of hers kicks off when no clearance covers one of these bans of hers.
pub spec fn has_match_to_miss(
  rulings: [Ruling],
  bans: [Ban],
  coming: [Outcome],
  player: Text,
) -> Bool {
  any outcome in coming {
    awaits(outcome, player) and any ban in bans {
      ban.player == player and not is_covered_at(rulings, ban, outcome.kickoff)
    }
  }
}

// A player is told to sit out exactly if she has a match to miss. This leaves out one who has an
// award to allow for, since that may serve her ban first.
pub spec fn warns_of_every_miss(
  plans: [ReturnToPlay],
  rulings: [Ruling],
  bans: [Ban],
  coming: [Outcome],
) -> Bool {
  every player: Text {
    if has_no_award(coming, player) {
      plans.any(plan => plan.player == player and plan.misses.size > 0)
        == has_match_to_miss(rulings, bans, coming, player)
    }
  }
}

pub spec fn is_hers(coming: [Outcome], player: Text, named: ComingMatch) -> Bool {
  any outcome in coming {
    outcome.fixture == named.fixture
      and outcome.result is :unplayed
      and any absence in outcome.absences {
        absence.player == player
          and named.team == if absence.side is :home { outcome.home } else { outcome.away }
      }
  }
}

// She has never been cleared, and has no award to allow for.
pub spec fn is_plain_case(rulings: [Ruling], coming: [Outcome], player: Text) -> Bool {
  not rulings.any(ruling => is_clearance_of(ruling, player)) and has_no_award(coming, player)
}

// She misses her next matches, as many as she owes, and is back for the one after.
pub spec fn sits_out_just_her_ban(plan: ReturnToPlay, coming: [Outcome], owed: Int) -> Bool {
  hers = coming.filter(outcome => awaits(outcome, plan.player))
  plan.misses.size == min(owed, hers.size)
    and every at, missed in plan.misses { missed.fixture == hers[at].fixture }
    and plan.back_for?.fixture == hers.get(plan.misses.size)?.fixture
}

// The plan names only matches of hers that are to be played, and never rests her for more than she
// owes.
pub spec fn looks_ahead(
  plan: ReturnToPlay,
  rulings: [Ruling],
  coming: [Outcome],
  owed: Int,
) -> Bool {
  plan.misses.all(missed => is_hers(coming, plan.player, missed))
    and (plan.back_for is not some(next) or is_hers(coming, plan.player, next))
    and plan.misses.size <= owed
    and (not is_plain_case(rulings, coming, plan.player)
      or sits_out_just_her_ban(plan, coming, owed))
}
