// Looks ahead to the fixtures that suspended players have to sit out, and the ones they're back
// for.
import ./forfeits { BanToServe }
import ./replay { Outcome, Replay }
import ./season { Season }
import ./suspensions { Suspensions, counts }

// This is how it goes if she gets no more cards. A fixture that's already awarded or annulled won't
// be played, so she neither misses it nor comes back for it.
pub data ReturnToPlay {
  player: Text,
  misses: List<ComingMatch> = [],  // These are in the order of their kickoffs.
  back_for: ComingMatch? = none,   // There's none if her fixtures run out first.
}

// A fixture that kicks off after the latest sheet, and the team that the player is with by then.
pub data ComingMatch { fixture: Text, team: Text }

// Returns one for each player with a ban that no clearance covers, in order of name. `bans` are
// those that the replay left.
pub fn returns_to_play(season: Season, replayed: Replay, bans: [BanToServe]) -> List<ReturnToPlay> {
  last_played = season.last_played() else return []
  coming = replayed.outcomes.filter(outcome => outcome.kickoff > last_played)
  players = Set.of(bans.filter(ban => ban.cleared_by is none).map(ban => ban.player)).keys()
  players.sorted().map(player => return_to_play(season, coming, replayed.suspensions, player))
}

// Her bans outlast the replay, so it has her absent from every coming fixture of hers.
fn return_to_play(
  season: Season,
  coming: [Outcome],
  suspensions: Suspensions,
  player: Str,
) -> ReturnToPlay {
  var left = copy suspensions, plan = ReturnToPlay { player }
  for outcome in coming {
    absence = outcome.absences.first_where(each => each.player == player) else continue
    if outcome.result is :unplayed {
      next = ComingMatch { fixture: outcome.fixture, team: outcome.team(absence.side) }
      if left.keeps_out(player, season.rulings, outcome.kickoff) {
        _ = left.serve(player, season.rulings, outcome.kickoff)
        plan.misses.push(next)
        plan.back_for = none  // An earlier one was under a clearance that's revoked by now.
      } else if plan.back_for is none {
        plan.back_for = next
      }
    } else if absence.served is none
        and counts(season.code.served_in, outcome.result, false, absence.side)
        and left.bans.any(ban => ban.player == player) {
      // The replay held this walkover back until her earlier matches were played.
      _ = left.serve(player, season.rulings, outcome.kickoff)
    }
  }

  plan
}
