// Which results are listed as changed. It ends with two lemmas.
part of promises

// What the last revision left, or for a match that it had no result for, what the sheet says.
pub spec fn former_result(fixture: Fixture, former: [Outcome]) -> Result {
  left: Result = former.first_where(outcome => outcome.fixture == fixture.id)?.result else :unplayed
  if left is :unplayed and fixture.sheet is some(sheet) { :stands(sheet.score) } else { left }
}

// The change is that of the match at this position, and names what it rests on and used to rest on.
pub spec fn explains(
  change: Change,
  rulings: [Ruling],
  fixtures: [Fixture],
  former: [Outcome],
  outcomes: [Outcome],
  at: Int,
) -> Bool {
  0 <= at < min(fixtures.size, outcomes.size)
    and change.fixture == fixtures[at].id
    and change.was == former_result(fixtures[at], former)
    and change.now == outcomes[at].result
    and change.was != change.now
    and change.rulings.all(ruling => rulings.has(ruling))
    and names_the_chain(change.rulings, rulings, outcomes[..at], outcomes[at])
    and every former_at, outcome in former {
      outcome.fixture != change.fixture
        or names_the_chain(change.rulings, rulings, former[..former_at], outcome)
    }
}

// Exactly the results that differ are listed, and each with its chain.
pub spec fn lists_the_changes(
  changes: [Change],
  rulings: [Ruling],
  fixtures: [Fixture],
  former: [Outcome],
  outcomes: [Outcome],
) -> Bool {
  outcomes.size == fixtures.size
    and changes.all_distinct(change => change.fixture)
    and every at, fixture in fixtures {
      outcomes[at].fixture == fixture.id
        and (outcomes[at].result == former_result(fixture, former)
          or changes.any(change => change.fixture == fixture.id))
    }
    and every change in changes {
      any at in 0..fixtures.size { explains(change, rulings, fixtures, former, outcomes, at) }
    }
}

// The change is marked exactly if it names a ruling, and none but these.
pub spec fn notes_old_rulings(change: Change, former: [Ruling]) -> Bool {
  change.names_only_old_rulings
    == (change.rulings.size > 0 and every ruling in change.rulings {
      any other in former { other.id == ruling.id }
    })
}

// The match is still between the same teams, and either has the same result or is listed.
pub spec fn is_accounted_for(former: Outcome, outcomes: [Outcome], changes: [Change]) -> Bool {
  any outcome in outcomes {
    (outcome.fixture, outcome.home, outcome.away) == (former.fixture, former.home, former.away)
      and (outcome.result == former.result or any change in changes {
        change.fixture == former.fixture
          and change.was == former.result
          and change.now == outcome.result
      })
  }
}

// A match only has a result by way of its sheet or a ruling.
pub proof fn result_has_a_record(
  code: Code,
  rulings: [Ruling],
  fixture: Fixture,
  outcome: Outcome,
) {
  require describes(outcome, fixture)
  require is_due_result(code, rulings, fixture, outcome.appearances, outcome.result)
  claim outcome.result is :unplayed
    or fixture.sheet is not none
    or status_under(rulings, fixture.id) is not :stands
}

// The list of changes covers a former result, so long as its match is still in the season.
pub proof fn result_is_accounted_for(
  changes: [Change],
  rulings: [Ruling],
  fixtures: [Fixture],
  formers: [Outcome],
  outcomes: [Outcome],
  former: Outcome,
) {
  require lists_the_changes(changes, rulings, fixtures, formers, outcomes)
  require fixtures.all_distinct(fixture => fixture.id)
  require formers.all_distinct(outcome => outcome.fixture) and formers.has(former)
  require every at, fixture in fixtures { describes(outcomes[at], fixture) }
  require former.result is :unplayed or any fixture in fixtures {
    (fixture.id, fixture.home, fixture.away) == (former.fixture, former.home, former.away)
  }

  claim former.result is :unplayed or is_accounted_for(former, outcomes, changes)
}
