// Runs of revisions, each made since the one before, with any of the records edited in between.
import random
import ./forfeits { Revision, revise }
import ./league { settle, without }
import ./ledger { Ledger }
import ./model { excess_cards, final_model, lost_sheets }
import ./random_edits { edited }
import ./random_records { partly_settled }
import ./random_seasons { softened_season }
import ./report { report }
import ./results { Result }
import ./season { Season }

fn changed(revision: Revision) -> List<(Text, Result, Result)> {
  revision.changes.map(change => (change.fixture, change.was, change.now))
}

test "every result that differs from the last report is listed, whatever was edited" (seed: u64) {
  var rng = random.new(seed)
  var last = softened_season(edit rng)
  var reported = revise(last).outcomes
  for _ in 0..4 {
    season = edited(edit rng, last)
    revision = revise(season, since: last)

    var differences = List<(Text, Result, Result)>()
    for now in revision.outcomes {
      var was =
        reported.first_where(outcome => outcome.fixture == now.fixture)?.result else :unplayed
      sheet = season.fixtures.first_where(fixture => fixture.id == now.fixture)?.sheet
      if was == :unplayed and sheet is some(new) { was = :stands(new.score) }
      if was != now.result { differences.push((now.fixture, was, now.result)) }
    }

    expect changed(revision) == differences
    last = season
    reported = revision.outcomes
  }
}

test "over a run of revisions, a club's charges less its refunds are what it now owes" (seed: u64) {
  var rng = random.new(seed)
  var season = softened_season(edit rng)
  var last = Season { ..season, fixtures: [], rulings: [] }
  var ledger = Ledger.new()
  for _ in 0..4 {
    ledger.enter(revise(season, since: last))
    ledger.expect_total(final_model(season).fines)
    last = season
    season = edited(edit rng, season)
  }
}

test "the rulings that a change names are enough to bring it about, given the edits" (seed: u64) {
  var rng = random.new(seed)
  last = softened_season(edit rng)
  season = edited(edit rng, last)
  for change in revise(season, since: last).changes {
    unnamed = season.rulings.filter(ruling => not change.rulings.has(ruling))
    for struck in [unnamed][..] + unnamed.map(ruling => List.filled(1, ruling)) {
      (before, after) = (without(last, struck), without(season, struck))
      if excess_cards(before) + excess_cards(after) != [] { continue }  // They'd be refused.
      if lost_sheets(before) + lost_sheets(after) != [] { continue }    // So would these.

      expect changed(revise(after, since: before)).has((change.fixture, change.was, change.now))
    }
  }
}

// Counts the changes that the report puts down to the records, and not to the league.
fn put_down_to_the_records(revision: Revision) -> Int {
  report(revision, is_since: true)
    .lines()
    .count(line => line.ends_with("this follows from the records."))
}

test "the report never puts an edit down to the league, or a new ruling to the records" (
  seed: u64,
) {
  var rng = random.new(seed)
  last = softened_season(edit rng)
  season = edited(edit rng, last)

  // The edits are made first, and then the new rulings are entered.
  halfway = without(season, season.rulings[last.rulings.size..])
  if excess_cards(halfway) != [] or lost_sheets(halfway) != [] { return }  // It would be refused.

  edits = revise(halfway, since: last)
  expect put_down_to_the_records(edits) == edits.changes.size
  expect put_down_to_the_records(revise(season, since: halfway)) == 0
}

// The rulings that a change names carry their marks, so this takes those off.
fn unmarked(take revision: Revision) -> Revision {
  for edit change in revision.changes {
    for edit ruling in change.rulings { ruling.settled = false }
  }

  revision
}

test "the marks count for nothing in either of the records" (seed: u64) {
  var rng = random.new(seed)
  last = softened_season(edit rng)
  season = edited(edit rng, last)
  expect unmarked(revise(season, since: last))
    == unmarked(revise(settle(season), since: partly_settled(edit rng, last)))
}
