// What the secretary should look at before she acts on a revision. No result, fine or ban depends
// on any of it.
import ./closings { is_too_late }
import ./promises { lists_the_missing_sheets, lists_the_protests }
import ./replay { Outcome }
import ./rulings { unrevoked }
import ./season { Season }

// A fixture that has no result, though it kicked off no later than the latest sheet. Its sheet may
// be late, or it may have been postponed.
pub data MissingSheet {
  fixture: Text,
  suspended: List<Text>,  // Its teams' players who had matches to serve, in order of name.
}

pub fn missing_sheets(season: Season, outcomes: [Outcome]) -> List<MissingSheet> {
  claim lists_the_missing_sheets(result, season.fixtures, outcomes)

  last_played = season.last_played() else return []
  outcomes
    .filter(outcome => outcome.result is :unplayed and outcome.kickoff <= last_played)
    .map(outcome => MissingSheet {
      fixture: outcome.fixture,
      suspended: outcome.absences.map(absence => absence.player).sorted(),
    })
}

// A protest that hasn't been revoked. It keeps its match open, unless it came too late.
pub data PendingProtest { ruling: Text, fixture: Text, is_too_late: Bool }

pub fn pending_protests(season: Season) -> List<PendingProtest> {
  claim lists_the_protests(result, season)

  unrevoked(season.rulings).filter_map(ruling => {
    :protest(protest) = ruling.decision else return none
    fixture = season.fixtures.first_where(fixture => fixture.id == protest.fixture)
      else panic("a valid season protests only its own fixtures")
    PendingProtest {
      ruling: ruling.id,
      fixture: fixture.id,
      is_too_late: is_too_late(season.code, ruling, fixture.kickoff),
    }
  })
}
