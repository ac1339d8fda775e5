// The library's entry point: `revise` takes a season's records and returns what follows from them.
import ./chains { rulings_behind }
import ./clearances { clearance }
import ./fines { Adjustments, adjustments, fines_for }
import ./grounds { Step, grounds }
import ./replay { Outcome, Replay, replay }
import ./results { Game, Result }
import ./rulings { Ruling }
import ./season { Fixture, Season }
import ./standings { Row, standings }
import ./suspensions { Ban }
import ./validation { Problem, validate }

pub data Revision {
  standings: List<Row>,
  outcomes: List<Outcome>,  // There's one for every fixture, in the order of their kickoffs.
  changes: List<Change>,
  fines: Adjustments,
  bans: List<BanToServe>,
}

// A result that isn't what the last revision left, or for a new match, what its sheet says.
pub data Change {
  fixture: Text,
  was: Result,
  now: Result,
  rulings: List<Ruling>,       // This is empty only if the match sheets alone caused the change.
  grounds: List<Step>,         // These are what a player's forfeit of the match now rests on.
  former_grounds: List<Step>,  // These are what one rested on in the last revision.
}

// `cleared_by` is a clearance that lets her play in spite of the ban, until it's revoked.
pub data BanToServe { player: Text, card: Text, matches: Int, cleared_by: Text? }

pub fn revise(season: Season) -> Revision fails Problem {
  validate(season)
  before = replay(season.settled_part())
  after = replay(season)
  tariff = season.code.fines

  Revision {
    standings: standings(season.code, season.teams, after.outcomes.map(game)),
    outcomes: after.outcomes,
    changes: changes(season, before, after),
    fines: adjustments(fines_for(tariff, before.outcomes), fines_for(tariff, after.outcomes)),
    bans: after.suspensions.bans.map(ban => to_serve(ban, season.rulings)),
  }
}

fn game(outcome: Outcome) -> Game {
  Game { home: outcome.home, away: outcome.away, result: outcome.result }
}

fn to_serve(ban: Ban, rulings: [Ruling]) -> BanToServe {
  latest = rulings.map(ruling => ruling.issued).max()
  cleared_by = if latest is some(issued) { clearance(rulings, ban, issued + 1s) } else { none }
  BanToServe { player: ban.player, card: ban.card, matches: ban.remaining, cleared_by }
}

// Both replays have an outcome for every fixture, in the same order.
fn changes(season: Season, before: Replay, after: Replay) -> List<Change> {
  var found = List<Change>()
  for index, fixture in season.fixtures_in_order() {
    was = as_recorded(fixture, before.outcomes[index].result)
    now = after.outcomes[index].result
    if was == now { continue }

    current = grounds(after.outcomes[..index + 1])
    former = grounds(before.outcomes[..index + 1])
    steps = after.known.with_histories(current) + before.known.with_histories(former)
    found.push(Change {
      fixture: fixture.id,
      was,
      now,
      rulings: rulings_behind(season, fixture.id, steps),
      grounds: current,
      former_grounds: former,
    })
  }

  found
}

// Playing a match doesn't count as changing its result.
fn as_recorded(fixture: Fixture, last_revised: Result) -> Result {
  if last_revised is :unplayed and fixture.sheet is some(sheet) { return :stands(sheet.score) }
  last_revised
}
