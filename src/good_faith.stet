// Works out what a club could have known at each kickoff. A club acted in good faith if the rulings
// that had been issued by then left its player nothing to serve.
import ./chains { Chain, RulingIndex, Tracer }
import ./replay { Replay }
import ./rulings { Ruling }
import ./season { Fixture, Season }

// The appearances by players who were suspended on the record as it stood at kickoff, by fixture
// and player. Each has the chain that was behind it then, which later rulings may have undone.
pub type KnownBans { chains: Map<(Text, Text), Chain> = Map() }

pub fn KnownBans.has(self, fixture: Str, player: Str) -> Bool { @chains.has((fixture, player)) }

pub fn KnownBans.chain(self, fixture: Str, player: Str) -> read Chain? {
  @chains.get((fixture, player))
}

pub fn KnownBans.new(season: Season, index: RulingIndex) -> KnownBans {
  if not season.code.good_faith_protects { return KnownBans {} }  // Then nothing depends on it.

  fixtures = season.fixtures_in_order()
  rulings = season.rulings.sorted_by(ruling => ruling.issued)
  var issued = 0, record = Record.new(season, [], KnownBans {})
  for position, fixture in fixtures {
    // A new ruling can change any earlier match, so the record starts again. What the clubs knew at
    // those matches stays as it was.
    issued_by_kickoff = rulings.partition_point(ruling => ruling.issued < fixture.kickoff)
    if issued_by_kickoff > issued {
      issued = issued_by_kickoff
      record = Record.new(season, rulings[..issued], take record.replay.known)
      for earlier in fixtures[..position] { record.play(earlier, index) }
    }

    for player in record.replay.suspensions.players() {
      if fixture.fields(player) {
        record.replay.known.chains[(fixture.id, player)] = record.tracer.behind(player)
      }
    }

    record.play(fixture, index)
  }

  record.replay.known
}

// The season so far, as it looks under the rulings so far.
type Record { replay: Replay, tracer: Tracer }

fn Record.new(season: Season, rulings: [Ruling], take known: KnownBans) -> Record {
  Record { replay: Replay.new(season, rulings, known), tracer: Tracer.new() }
}

fn Record.play(edit self, fixture: Fixture, index: RulingIndex) {
  @replay.play(fixture)
  outcome = @replay.outcomes.last() else panic("a fixture was just played")
  _ = @tracer.follow(index, @replay.known, outcome)
}
