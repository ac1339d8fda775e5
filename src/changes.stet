// Finds the results that differ from the last revision's, and what's behind each of them.
import ./chains { trace_results }
import ./grounds { Step, grounds }
import ./promises { explains, lists_the_changes, names_the_chain, notes_old_rulings }
import ./replay { Outcome, Replay }
import ./results { Result }
import ./ruling_index { RulingIndex }
import ./rulings { Ruling }
import ./season { Fixture, Season }

// A result that isn't what the last revision left, or for a new match, what its sheet says.
pub data Change {
  fixture: Text,
  was: Result,
  now: Result,
  rulings: List<Ruling>,       // This is empty only if the records alone caused the change.
  grounds: List<Step>,         // These are what a player's forfeit of the match now rests on.
  former_grounds: List<Step>,  // These are what one rested on in the last revision.
  // It names rulings, but all of them were in `since`, so it follows from the other records.
  names_only_old_rulings: Bool = false,
}

// One version of the records, with the index that it was replayed under and what came of that.
pub data Version { season: read Season, index: read RulingIndex, replay: read Replay }

// The two versions may have different fixtures, in different orders. Their indexes have the same
// rulings, so that their chains can be merged.
pub fn changes(before: Version, after: Version, old_rulings: [Ruling]) -> List<Change> {
  spec fixtures = after.season.fixtures_in_order()
  proved require is_permutation(after.index.rulings, after.season.rulings)
  proved require before.index.rulings == after.index.rulings
  proved require before.index.is_complete() and after.index.is_complete()
  proved require fixtures.all_distinct(fixture => fixture.id)
  proved require before.replay.outcomes.all_distinct(outcome => outcome.fixture)
  proved require before.replay.outcomes.size == before.season.fixtures.size
  proved require after.replay.outcomes.size == fixtures.size
  proved require every at, fixture in fixtures { after.replay.outcomes[at].fixture == fixture.id }

  claim lists_the_changes(
    result, after.season.rulings, fixtures, before.replay.outcomes, after.replay.outcomes,
  )
  claim every change in result { notes_old_rulings(change, old_rulings) }

  former_outcomes = before.replay.outcomes
  outcomes = after.replay.outcomes
  old_ids = Set.of(old_rulings.map(ruling => ruling.id))
  former_positions = positions(former_outcomes)
  former_chains = trace_results(before.index, before.season, before.replay)
  chains = trace_results(after.index, after.season, after.replay)

  var found = List<Change>()
  for position, fixture in after.season.fixtures_in_order() {
    invariant every change in found {
      any at in 0..position {
        explains(change, after.season.rulings, fixtures, former_outcomes, outcomes, at)
      }
    }

    invariant every change in found { notes_old_rulings(change, old_rulings) }

    former = former_positions.get(fixture.id)
    was = as_recorded(fixture, former.map(at => former_outcomes[at].result) else :unplayed)
    now = outcomes[position].result
    if was == now { continue }

    var chain = copy chains[position], former_grounds = List<Step>()
    if former is some(at) {
      chain.add_all(former_chains[at])
      former_grounds = grounds(former_outcomes[..at + 1])
    }

    rulings = after.index.rulings_in(chain)
    prove names_the_chain(rulings, after.season.rulings, outcomes[..position], outcomes[position])
    prove if former is some(at) {
      names_the_chain(rulings, after.season.rulings, former_outcomes[..at], former_outcomes[at])
    }

    found.push(Change {
      fixture: fixture.id,
      was,
      now,
      rulings,
      grounds: grounds(outcomes[..position + 1]),
      former_grounds,
      names_only_old_rulings: not rulings.is_empty()
        and rulings.all(ruling => old_ids.has(ruling.id)),
    })
  }

  found
}

fn positions(outcomes: [Outcome]) -> Map<Text, Size> {
  claim every outcome in outcomes { result.has(outcome.fixture) }
  claim every fixture, at in result { at < outcomes.size and outcomes[at].fixture == fixture }

  var by_fixture = Map<Text, Size>()
  for at, outcome in outcomes { by_fixture[outcome.fixture] = at }
  by_fixture
}

// Playing a match doesn't count as changing its result.
fn as_recorded(fixture: Fixture, last_revised: Result) -> Result {
  if last_revised is :unplayed and fixture.sheet is some(sheet) { return :stands(sheet.score) }
  last_revised
}
