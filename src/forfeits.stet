// The library's entry point: `revise` takes a season's records and returns what follows from them.
import ./changes { Change, Version, changes }
import ./fines { Adjustments, Fine, adjustments, fines_for }
import ./promises {
  after_every_sheet, bans_once_for_yellows, books_the_cards, carries_on, describes,
  excuses_for_cause, finds_absences, finds_appearances, forfeits_for_cause, has_every_lineup,
  has_no_repeats, has_unique_names, honors_clearances, in_force, is_accounted_for, is_covered,
  is_due_result, is_owed, lists_the_changes, lists_the_missing_sheets, lists_the_protests,
  lists_the_returns, looks_ahead, loses_no_sheet, notes_old_rulings, pays_off_by_the_code,
  points_from, result_has_a_record, result_is_accounted_for, serves_by_the_code, unserved,
  warns_of_every_miss,
}
import ./replay { Outcome, replay }
import ./results { Game }
import ./returns { ReturnToPlay, returns_to_play }
import ./ruling_index { RulingIndex }
import ./season { Season }
import ./standings { Row, standings }
import ./suspensions { BanToServe }
import ./validation { Problem, validate, validate_since }
import ./warnings { MissingSheet, PendingProtest, missing_sheets, pending_protests }

pub data Revision {
  standings: List<Row>,
  outcomes: List<Outcome>,  // There's one for every fixture, in the order of their kickoffs.
  changes: List<Change>,
  fines: Adjustments,
  bans: List<BanToServe>,
  returns: List<ReturnToPlay>,  // These are in order of name.
  // These are only warnings, and nothing above depends on them.
  missing_sheets: List<MissingSheet>,
  protests: List<PendingProtest>,  // These are in the order they were issued.
}

// `since` is the records that were last acted on. Without it, they're taken to be the part of the
// season that's marked as settled.
pub fn revise(season: Season, since: Season? = none) -> Revision fails Problem {
  // ---- The records ----

  // Each name means one record, so "any fixture" in the claims below is the outcome's own.
  claim if succeeds { has_unique_names(season) }

  // Nothing that was acted on is gone, so every refund has a club, and every old ruling can be
  // named.
  claim if succeeds and since is some(last) { has_unique_names(last) and carries_on(season, last) }

  // No ban is served by way of a lineup that names nobody.
  claim if succeeds { has_every_lineup(season) }

  // No match that was played is left out of the table by a ruling from before it.
  claim if succeeds { loses_no_sheet(season) }

  // ---- The order of the matches ----

  // Every fixture is replayed, in the order of the kickoffs.
  claim if succeeds {
    result.outcomes.size == season.fixtures.size
      and every fixture in season.fixtures {
        result.outcomes.any(outcome => outcome.fixture == fixture.id)
      }
      and every at in 1..result.outcomes.size {
        result.outcomes[at - 1].kickoff <= result.outcomes[at].kickoff
      }
  }

  // ---- Cards and bans ----

  // The bans and the cards' fines come from the cards on the sheet, as the rulings in force leave
  // them.
  claim if succeeds {
    every outcome in result.outcomes {
      any fixture in season.fixtures {
        describes(outcome, fixture)
          and books_the_cards(season.code, in_force(season.rulings), fixture, outcome.bookings)
      }
    }
  }

  // Two yellows in one match bring one ban at most, whatever the rulings say.
  claim if succeeds {
    every outcome in result.outcomes { bans_once_for_yellows(outcome.bookings) }
  }

  // Everyone with matches to serve is found, whether she played or missed her team's match, and
  // nobody else is.
  claim if succeeds {
    every at, outcome in result.outcomes {
      any fixture in season.fixtures {
        describes(outcome, fixture)
          and finds_appearances(result.outcomes[..at], fixture, outcome)
          and finds_absences(season.players, result.outcomes[..at], fixture, outcome)
      }
    }
  }

  // Missing a match serves a ban exactly if the code counts it, though a walkover has to wait for
  // her earlier matches.
  claim if succeeds {
    every at, outcome in result.outcomes {
      any fixture in season.fixtures {
        describes(outcome, fixture)
          and serves_by_the_code(
            season.code.served_in,
            season.last_played(),
            result.outcomes[..at],
            fixture,
            outcome,
          )
      }
    }
  }

  // Playing in one serves a ban exactly if she forfeits it, under a code that says so.
  claim if succeeds {
    every outcome in result.outcomes { pays_off_by_the_code(season.code, outcome.appearances) }
  }

  // What isn't served is still owed.
  claim if succeeds {
    every player: Text {
      result.bans.sum(ban => if ban.player == player { ban.matches } else { 0 })
        == unserved(result.outcomes, player)
    }
  }

  // The bans that the replay left are listed, each with a clearance exactly if one covers it.
  claim if succeeds {
    left = replay(season, RulingIndex.new(season)).suspensions.bans
    result.bans.size == left.size and every at, ban in left {
      result.bans[at].player == ban.player
        and (result.bans[at].cleared_by is not none) == is_covered(season.rulings, ban)
    }
  }

  // ---- Verdicts and results ----

  // A suspended player forfeits the match, unless something on record excuses her.
  claim if succeeds {
    every outcome in result.outcomes { excuses_for_cause(season.code, season.rulings, outcome) }
  }

  // Every forfeit has a cause, and a player who was cleared before the match is never that cause.
  claim if succeeds {
    every at, outcome in result.outcomes {
      forfeits_for_cause(season.rulings, outcome)
        and honors_clearances(season.rulings, result.outcomes[..at], outcome)
    }
  }

  // Each result is the one that its sheet, the rulings in force and the verdicts call for.
  claim if succeeds {
    every outcome in result.outcomes {
      any fixture in season.fixtures {
        describes(outcome, fixture)
          and is_due_result(
            season.code,
            in_force(season.rulings),
            fixture,
            outcome.appearances,
            outcome.result,
          )
      }
    }
  }

  // ---- The table ----

  // Every team has one row.
  claim if succeeds {
    result.standings.size == season.teams.size
      and every team in season.teams { result.standings.any(row => row.team == team) }
  }

  // A team's points are those of its results as they now stand.
  claim if succeeds {
    every row in result.standings {
      row.points == result.outcomes.sum(outcome => {
        points_from(season.code.points, outcome.home, outcome.away, outcome.result, row.team)
      })
    }
  }

  // ---- Changes ----

  // Every changed result is listed, and names each ruling on the cards and matches that it rests on
  // or used to rest on, however far back they go.
  claim if succeeds {
    lists_the_changes(
      result.changes,
      season.rulings,
      season.fixtures_in_order(),
      last_revised(season, since),
      result.outcomes,
    )
  }

  // A change says so if the last records had all the rulings that it names.
  claim if succeeds {
    every change in result.changes { notes_old_rulings(change, since?.rulings else []) }
  }

  // Whatever was edited, no result of the last revision is lost or changed without being listed.
  claim if succeeds {
    every former in last_revised(season, since) {
      former.result is :unplayed or is_accounted_for(former, result.outcomes, result.changes)
    }
  }

  // ---- Fines ----

  // Exactly the fines that are newly owed are charged, and those no longer owed are refunded.
  claim if succeeds {
    former = last_revised(season, since)
    former_tariff = since?.code.fines else season.code.fines
    every fine: Fine {
      was_owed = is_owed(former_tariff, former, fine)
      is_now_owed = is_owed(season.code.fines, result.outcomes, fine)
      result.fines.charges.has(fine) == (is_now_owed and not was_owed)
        and result.fines.refunds.has(fine) == (was_owed and not is_now_owed)
    }
  }

  // Nothing is charged twice, or refunded twice.
  claim if succeeds {
    has_no_repeats(result.fines.charges) and has_no_repeats(result.fines.refunds)
  }

  // ---- Return to play ----

  // Everyone with a match to miss, or a ban that no clearance covers, has one line on her return,
  // and nobody else has.
  claim if succeeds { lists_the_returns(result.returns, result.bans) }

  // Unless she has an award to allow for, she's told to sit out exactly if she has a match to miss.
  claim if succeeds {
    warns_of_every_miss(
      result.returns,
      season.rulings,
      replay(season, RulingIndex.new(season)).suspensions.bans,
      after_every_sheet(season.last_played(), result.outcomes),
    )
  }

  // She's told to sit out only her own coming matches, and no more of them than she owes. With no
  // clearance or award to allow for, she's back as soon as she has served, and no sooner.
  claim if succeeds {
    coming = after_every_sheet(season.last_played(), result.outcomes)
    every plan in result.returns {
      looks_ahead(plan, season.rulings, coming, unserved(result.outcomes, plan.player))
    }
  }

  // ---- Warnings ----

  // Every match whose sheet may be late is listed, with the players who may have served in it.
  claim if succeeds {
    lists_the_missing_sheets(result.missing_sheets, season.fixtures, result.outcomes)
  }

  // Every protest that isn't revoked is listed, and says whether it came too late.
  claim if succeeds { lists_the_protests(result.protests, season) }

  if since is some(given) { validate_since(season, given) }
  validate(season)
  last = since else season.settled_part()
  prove has_unique_names(last)

  // A former result's chain has today's rulings too, since one of them may be what changed it.
  index = RulingIndex.new(season)
  former_index = if since is none {
    copy index
  } else {
    RulingIndex.new(Season { ..last, rulings: season.rulings })
  }

  before = replay(last, former_index)
  after = replay(season, index)
  charged = fines_for(last.code.fines, before.outcomes)
  changed = changes(
    Version { season: last, index: former_index, replay: before },
    Version { season, index, replay: after },
    since?.rulings else [],
  )

  prove carries_on(season, last)
  prove every at, former in before.outcomes {
    former.result is :unplayed or is_accounted_for(former, after.outcomes, changed)
  } by {
    result_has_a_record(last.code, in_force(last.rulings), last.fixtures_in_order()[at], former)
    result_is_accounted_for(
      changed,
      season.rulings,
      season.fixtures_in_order(),
      before.outcomes,
      after.outcomes,
      former,
    )
  }

  Revision {
    standings: standings(season.code, season.teams, after.outcomes.map(game)),
    outcomes: after.outcomes,
    changes: changed,
    fines: adjustments(charged, fines_for(season.code.fines, after.outcomes)),
    bans: after.suspensions.to_serve(season.rulings),
    returns: returns_to_play(season, after),
    missing_sheets: missing_sheets(season, after.outcomes),
    protests: pending_protests(season),
  }
}

// The outcomes of the records that were last acted on. A replay's index also decides who is checked
// for being free at kickoff, so each of these has the index that `revise` gives it.
spec fn last_revised(season: Season, since: Season?) -> [Outcome] {
  last = since else return replay(season.settled_part(), RulingIndex.new(season)).outcomes
  replay(last, RulingIndex.new(Season { ..last, rulings: season.rulings })).outcomes
}

fn game(outcome: Outcome) -> Game {
  Game { home: outcome.home, away: outcome.away, result: outcome.result }
}
