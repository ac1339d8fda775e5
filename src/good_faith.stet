// Works out what a club could have known at each kickoff. A club acted in good faith if the rulings
// that had been issued by then left its player nothing to serve.
import ./grounds { Step, history }
import ./replay { Replay }
import ./season { Season }

// The appearances by players who were suspended on the record as it stood at kickoff, by fixture
// and player. Each has the steps that showed it at the time, which later rulings may have undone.
pub type KnownBans { histories: Map<(Text, Text), List<Step>> = Map() }

pub fn KnownBans.new(season: Season) -> KnownBans {
  var known = KnownBans {}
  if not season.code.good_faith_protects { return known }  // Then nothing depends on it.

  fixtures = season.fixtures_in_order()
  rulings = season.rulings.sorted_by(ruling => ruling.issued)
  var issued = 0, record = Replay.new(season, [])
  for index, fixture in fixtures {
    // A new ruling can change any earlier match, so the record starts again. What the clubs knew at
    // those matches stays as it was.
    issued_by_kickoff = rulings.partition_point(ruling => ruling.issued < fixture.kickoff)
    if issued_by_kickoff > issued {
      issued = issued_by_kickoff
      record = Replay.new(season, rulings[..issued])
      for earlier in fixtures[..index] { record.play(earlier, known) }
    }

    for player in record.suspensions.players() {
      if fixture.fields(player) {
        known.histories[(fixture.id, player)] = history(record.outcomes, [player])
      }
    }

    record.play(fixture, known)
  }

  known
}

pub fn KnownBans.has(self, fixture: Str, player: Str) -> Bool { @histories.has((fixture, player)) }
