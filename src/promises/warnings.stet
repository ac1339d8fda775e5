// Which missing sheets and protests are listed.
part of promises

// The match has no result, though one that kicked off no earlier has a sheet.
pub spec fn is_overdue(fixtures: [Fixture], outcome: Outcome) -> Bool {
  outcome.result is :unplayed and any fixture in fixtures {
    fixture.sheet is not none and outcome.kickoff <= fixture.kickoff
  }
}

// Exactly the overdue matches are listed, in order, each with its teams' suspended players.
pub spec fn lists_the_missing_sheets(
  missing: [MissingSheet],
  fixtures: [Fixture],
  outcomes: [Outcome],
) -> Bool {
  overdue = outcomes.filter(outcome => is_overdue(fixtures, outcome))
  missing.size == overdue.size and every at, outcome in overdue {
    missing[at].fixture == outcome.fixture
      and missing[at].suspended.is_sorted()
      and is_permutation(missing[at].suspended, outcome.absences.map(absence => absence.player))
  }
}

// Exactly the protests that are in force are listed, oldest first, and each as late if it was.
pub spec fn lists_the_protests(pending: [PendingProtest], season: Season) -> Bool {
  standing = in_force(season.rulings).filter(ruling => ruling.decision is :protest(_))
  pending.size == standing.size and every at, ruling in standing {
    pending[at].ruling == ruling.id and any fixture in season.fixtures {
      protests(ruling, fixture.id)
        and pending[at].fixture == fixture.id
        and pending[at].is_too_late == is_past_deadline(season.code, fixture.kickoff, ruling.issued)
    }
  }
}
