// Looks ahead to the fixtures that suspended players have to sit out, and the ones they're back
// for.
import ./promises {
  after_every_sheet, has_match_to_miss, has_no_award, is_plain_case, left_to_serve,
  lists_the_returns, looks_ahead, unserved, warns_of_every_miss,
}
import ./replay { Outcome, Replay }
import ./season { Season }
import ./suspensions { Suspensions, counts }

// This is how it goes if she gets no more cards. A fixture that's already awarded or annulled won't
// be played, so she neither misses it nor comes back for it.
pub data ReturnToPlay {
  player: Text,
  misses: List<ComingMatch> = [],  // These are in the order of their kickoffs.
  back_for: ComingMatch? = none,   // There's none if her fixtures run out first.
}

// A fixture that kicks off after the latest sheet, and the team that the player is with by then.
pub data ComingMatch { fixture: Text, team: Text }

// Returns one for each player with a match to miss, or a ban that no clearance covers, in order of
// name.
pub fn returns_to_play(season: Season, replayed: Replay) -> List<ReturnToPlay> {
  spec bans = replayed.suspensions.to_serve(season.rulings)

  claim lists_the_returns(result, bans)
  claim warns_of_every_miss(
    result,
    season.rulings,
    replayed.suspensions.bans,
    after_every_sheet(season.last_played(), replayed.outcomes),
  )

  claim every plan in result {
    looks_ahead(
      plan,
      season.rulings,
      after_every_sheet(season.last_played(), replayed.outcomes),
      unserved(replayed.outcomes, plan.player),
    )
  }

  last_played = season.last_played()
  coming = replayed.outcomes.filter(outcome => last_played is some(last) and outcome.kickoff > last)
  players = replayed.suspensions.players().sorted()
  prove players.all_distinct(player => player)
  prove every player: Text { players.has(player) == bans.any(ban => ban.player == player) }
  prove every ban in replayed.suspensions.bans { players.has(ban.player) }
  plans = players.map(player => return_to_play(season, coming, replayed.suspensions, player))
  prove plans.map(plan => plan.player) == players
  prove warns_of_every_miss(plans, season.rulings, replayed.suspensions.bans, coming)

  prove every plan in plans { bans.any(ban => ban.player == plan.player) }
  prove every b in 0..plans.size {
    every a in 0..b { plans[a].player < plans[b].player }
  }

  listed = plans.filter(plan => {
    not plan.misses.is_empty()
      or replayed.suspensions.keeps_out(plan.player, season.rulings, :unrevoked)
  })

  prove every b in 0..listed.size {
    every a in 0..b { listed[a].player < listed[b].player }
  }

  listed
}

// Her bans outlast the replay, so it has her absent from every coming fixture of hers.
fn return_to_play(
  season: Season,
  coming: [Outcome],
  suspensions: Suspensions,
  player: Str,
) -> ReturnToPlay {
  spec owed = left_to_serve(suspensions.bans, player)

  claim result.player == player and looks_ahead(result, season.rulings, coming, owed)
  claim if has_no_award(coming, player) {
    (result.misses.size > 0) == has_match_to_miss(season.rulings, suspensions.bans, coming, player)
  }

  var left = copy suspensions, plan = ReturnToPlay { player }
  for at, outcome in coming {
    invariant plan.player == player and looks_ahead(plan, season.rulings, coming[..at], owed)
    invariant 0 <= left_to_serve(left.bans, player) <= owed - plan.misses.size
    invariant if is_plain_case(season.rulings, coming[..at], player) {
      left_to_serve(left.bans, player) == owed - plan.misses.size
    }

    invariant if has_no_award(coming[..at], player) {
      (plan.misses.size > 0)
          == has_match_to_miss(season.rulings, suspensions.bans, coming[..at], player)
        and (plan.misses.size > 0 or left.bans == suspensions.bans)
    }

    absence = outcome.absences.first_where(each => each.player == player) else continue
    if outcome.result is :unplayed {
      next = ComingMatch { fixture: outcome.fixture, team: outcome.team(absence.side) }
      if left.keeps_out(player, season.rulings, :at_kickoff(outcome.kickoff)) {
        _ = left.serve(player, season.rulings, outcome.kickoff)
        plan.misses.push(next)
        plan.back_for = none  // An earlier one was under a clearance that's revoked by now.
      } else if plan.back_for is none {
        plan.back_for = next
      }
    } else if absence.served is none
        and counts(season.code.served_in, outcome.result, false, absence.side)
        and left.bans.any(ban => ban.player == player) {
      // The replay held this walkover back until her earlier matches were played.
      _ = left.serve(player, season.rulings, outcome.kickoff)
    }
  }

  plan
}
