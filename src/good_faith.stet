// Works out what a club could have known at each kickoff. A club acted in good faith if the rulings
// that had been issued by then left its player nothing to serve.
import ./grounds { Step, history }
import ./replay { Replay }
import ./season { Season }

// The appearances by players who were suspended on the record as it stood at kickoff, by fixture
// and player. Each has the steps that showed it at the time, which later rulings may have undone.
pub type KnownBans { histories: Map<(Text, Text), List<Step>> = Map() }

pub fn KnownBans.new(season: Season) -> KnownBans {
  if not season.code.good_faith_protects { return KnownBans {} }  // Then nothing depends on it.

  fixtures = season.fixtures_in_order()
  rulings = season.rulings.sorted_by(ruling => ruling.issued)
  var issued = 0, record = Replay.new(season, [], KnownBans {})
  for index, fixture in fixtures {
    // A new ruling can change any earlier match, so the record starts again. What the clubs knew at
    // those matches stays as it was.
    issued_by_kickoff = rulings.partition_point(ruling => ruling.issued < fixture.kickoff)
    if issued_by_kickoff > issued {
      issued = issued_by_kickoff
      record = Replay.new(season, rulings[..issued], take record.known)
      for earlier in fixtures[..index] { record.play(earlier) }
    }

    for player in record.suspensions.players() {
      if fixture.fields(player) {
        record.known.histories[(fixture.id, player)] = history(record.outcomes, [player])
      }
    }

    record.play(fixture)
  }

  record.known
}

pub fn KnownBans.has(self, fixture: Str, player: Str) -> Bool { @histories.has((fixture, player)) }

// Adds, for each forfeit among the steps, the steps that told the club at the time that its player
// was suspended.
pub fn KnownBans.with_histories(self, steps: [Step]) -> List<Step> {
  var found = Set.of(steps), pending = copy steps
  while pending.pop() is some(step) {
    if step.event is not :played(:forfeit) { continue }
    known = @histories.get((step.fixture, step.player)) else continue
    for earlier in known {
      if found.add(earlier) { pending.push(earlier) }
    }
  }

  found.keys()
}
