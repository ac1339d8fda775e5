// Finds the results that differ from the last revision's, and what's behind each of them.
import ./chains { trace_results }
import ./grounds { Step, grounds }
import ./promises { explains, lists_the_changes, names_the_chain, notes_old_rulings }
import ./replay { Outcome, Replay }
import ./results { Result }
import ./ruling_index { RulingIndex }
import ./rulings { Ruling }
import ./season { Fixture, Season }

// A result that isn't what the last revision left, or for a new match, what its sheet says.
pub data Change {
  fixture: Text,
  was: Result,
  now: Result,
  rulings: List<Ruling>,       // This is empty only if the records alone caused the change.
  grounds: List<Step>,         // These are what a player's forfeit of the match now rests on.
  former_grounds: List<Step>,  // These are what one rested on in the last revision.
  // It names rulings, but all of them were in `since`, so it follows from the other records.
  names_only_old_rulings: Bool = false,
}

// The two replays may have different fixtures, in different orders. Their indexes have the same
// rulings, so that their chains can be merged.
pub fn changes(
  season: Season,
  index: RulingIndex,
  after: Replay,
  last: Season,
  former_index: RulingIndex,
  before: Replay,
  old_rulings: [Ruling],
) -> List<Change> {
  spec fixtures = season.fixtures_in_order()
  proved require is_permutation(index.rulings, season.rulings) and index.is_complete()
  proved require former_index.rulings == index.rulings and former_index.is_complete()
  proved require fixtures.all_distinct(fixture => fixture.id)
  proved require before.outcomes.all_distinct(outcome => outcome.fixture)
  proved require before.outcomes.size == last.fixtures.size and after.outcomes.size == fixtures.size
  proved require every at, fixture in fixtures { after.outcomes[at].fixture == fixture.id }

  claim lists_the_changes(result, season.rulings, fixtures, before.outcomes, after.outcomes)
  claim every change in result { notes_old_rulings(change, old_rulings) }

  old_ids = Set.of(old_rulings.map(ruling => ruling.id))
  former_positions = positions(before.outcomes)
  former_chains = trace_results(former_index, last, before)
  chains = trace_results(index, season, after)

  var found = List<Change>()
  for position, fixture in season.fixtures_in_order() {
    invariant every change in found {
      any at in 0..position {
        explains(change, season.rulings, fixtures, before.outcomes, after.outcomes, at)
      }
    }

    invariant every change in found { notes_old_rulings(change, old_rulings) }

    former = former_positions.get(fixture.id)
    was = as_recorded(fixture, former.map(at => before.outcomes[at].result) else :unplayed)
    now = after.outcomes[position].result
    if was == now { continue }

    var chain = copy chains[position], former_grounds = List<Step>()
    if former is some(at) {
      chain.add_all(former_chains[at])
      former_grounds = grounds(before.outcomes[..at + 1])
    }

    rulings = index.rulings_in(chain)
    prove names_the_chain(
      rulings,
      season.rulings,
      after.outcomes[..position],
      after.outcomes[position],
    )
    prove if former is some(at) {
      names_the_chain(rulings, season.rulings, before.outcomes[..at], before.outcomes[at])
    }

    found.push(Change {
      fixture: fixture.id,
      was,
      now,
      rulings,
      grounds: grounds(after.outcomes[..position + 1]),
      former_grounds,
      names_only_old_rulings: not rulings.is_empty()
        and rulings.all(ruling => old_ids.has(ruling.id)),
    })
  }

  found
}

fn positions(outcomes: [Outcome]) -> Map<Text, Size> {
  claim every outcome in outcomes { result.has(outcome.fixture) }
  claim every fixture, at in result { at < outcomes.size and outcomes[at].fixture == fixture }

  var by_fixture = Map<Text, Size>()
  for at, outcome in outcomes { by_fixture[outcome.fixture] = at }
  by_fixture
}

// Playing a match doesn't count as changing its result.
fn as_recorded(fixture: Fixture, last_revised: Result) -> Result {
  if last_revised is :unplayed and fixture.sheet is some(sheet) { return :stands(sheet.score) }
  last_revised
}
