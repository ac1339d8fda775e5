// What sound records are like, and what they keep from the last ones.
part of promises

// Each name in the records means one thing, so a claim about "any" such record is about that one.
pub spec fn has_unique_names(season: Season) -> Bool {
  season.teams.all_distinct(team => team)
    and season.players.all_distinct(player => player.name)
    and season.fixtures.all_distinct(fixture => fixture.id)
    and season.rulings.all_distinct(ruling => ruling.id)
    and every fixture in season.fixtures {
      fixture.home != fixture.away and has_unique_cards(fixture)
    }
}

pub spec fn has_unique_cards(fixture: Fixture) -> Bool {
  sheet = fixture.sheet else return true
  sheet.cards.all_distinct(card => card.id)
}

// Each sheet says who played for both teams, so being left off it means that she sat out.
pub spec fn has_every_lineup(season: Season) -> Bool {
  every fixture in season.fixtures {
    if fixture.sheet is some(sheet) { sheet.home_lineup.size > 0 and sheet.away_lineup.size > 0 }
  }
}

// A sheet is only set aside by a ruling that came once its match had kicked off. An earlier one
// can't have been about that match.
pub spec fn loses_no_sheet(season: Season) -> Bool {
  rulings = in_force(season.rulings)
  every fixture in season.fixtures {
    if fixture.sheet is not none and status_under(rulings, fixture.id) is :annulled {
      any ruling in rulings {
        ruling.decision is :annul(it)
          and it.fixture == fixture.id
          and fixture.kickoff <= ruling.issued
      }
    }
  }
}

// The season still has every team, sheet and ruling of the last records, with each ruling as it
// was, and each match that had a result between the same teams.
pub spec fn carries_on(season: Season, last: Season) -> Bool {
  last.teams.all(team => season.teams.has(team))
    and every former in last.rulings {
      any ruling in season.rulings {
        ruling.id == former.id
          and ruling.issued == former.issued
          and ruling.decision == former.decision
      }
    }
    and every former in last.fixtures {
      (former.sheet is none and status_under(in_force(last.rulings), former.id) is :stands)
        or any fixture in season.fixtures {
          (fixture.id, fixture.home, fixture.away) == (former.id, former.home, former.away)
            and (former.sheet is none or fixture.sheet is not none)
        }
    }
}
