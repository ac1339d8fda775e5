// Works out what a club could have known at each kickoff. A club acted in good faith if the rulings
// that had been issued by then left its player free to play: she had nothing to serve, or only bans
// that she was cleared of.
import ./chains { Chain, RulingIndex, Tracer }
import ./code { Code }
import ./replay { Replay }
import ./reprieves { Reprieves }
import ./rulings { Ruling }
import ./season { Fixture, Season }

// The appearances by players who weren't free to play on the record as it stood at kickoff, by
// fixture and player. Each has the chain that was behind it then, which later rulings may have
// undone.
pub type KnownBans {
  chains: Map<(Text, Text), Chain> = Map(),
  reprieves: Map<(Text, Text), Chain> = Map(),  // These are for players whom rulings had spared.
}

pub fn KnownBans.has(self, fixture: Str, player: Str) -> Bool { @chains.has((fixture, player)) }

pub fn KnownBans.chain(self, fixture: Str, player: Str) -> read Chain? {
  @chains.get((fixture, player))
}

// Returns the rulings without which the player might not have been free to play at that kickoff.
pub fn KnownBans.reprieve(self, fixture: Str, player: Str) -> read Chain? {
  @reprieves.get((fixture, player))
}

pub fn KnownBans.new(season: Season, index: RulingIndex) -> KnownBans {
  fixtures = season.fixtures_in_order()
  rulings = season.rulings.sorted_by(ruling => ruling.issued)
  checks = checks_due(season.code, fixtures, rulings).sorted_by(check => check.issued)

  // A new ruling can change any earlier match, so the record starts again. What was known under
  // fewer rulings stays as it was, and is all that the new record needs.
  var known = KnownBans {}
  for group in checks.chunks_by(check => check.issued) {
    var record = Record.new(season, rulings[..group[0].issued], known)
    for check in group {
      played = record.replay.outcomes.size
      for earlier in fixtures[played..check.position] { record.play(earlier, index) }
      record.note_lineups(fixtures[check.position], index)
    }

    known = take record.replay.known
  }

  known
}

// The lineups of the fixture at this position are to be judged under the first `issued` rulings.
type Check { position: Size, issued: Size }

// The fixtures and the rulings have to be in order.
fn checks_due(code: Code, fixtures: [Fixture], rulings: [Ruling]) -> List<Check> {
  var checks = List<Check>()
  for position, fixture in fixtures {
    if code.good_faith_protects {
      issued = rulings.partition_point(ruling => ruling.precedes(fixture.kickoff))
      checks.push(Check { position, issued })
    }
  }

  checks
}

// The season so far, as it looks under the rulings so far.
type Record { replay: Replay, tracer: Tracer, reprieves: Reprieves }

fn Record.new(season: Season, rulings: [Ruling], take known: KnownBans) -> Record {
  Record {
    replay: Replay.new(season, rulings, known),
    tracer: Tracer.new(),
    reprieves: Reprieves.new(season, rulings),
  }
}

// Notes what the clubs know about the players whom they're about to field.
fn Record.note_lineups(edit self, fixture: Fixture, index: RulingIndex) {
  sheet = fixture.sheet else return
  suspended = @replay.suspensions.players()
  for player in sheet.home_lineup + sheet.away_lineup {
    if not suspended.has(player) {
      if @reprieves.behind(player) is some(chain) {
        @replay.known.reprieves[(fixture.id, player)] = chain
      }

      continue
    }

    var chain = @tracer.clearances(index, player, fixture.kickoff)
    if @replay.clearance(player, fixture.kickoff) is none {
      chain.add_all(@tracer.behind(player))
      @replay.known.chains[(fixture.id, player)] = chain
    } else {
      if @reprieves.behind(player) is some(reprieve) { chain.add_all(reprieve) }
      @replay.known.reprieves[(fixture.id, player)] = chain
    }
  }
}

fn Record.play(edit self, fixture: Fixture, index: RulingIndex) {
  @replay.play(fixture)
  outcome = @replay.outcomes.last() else panic("a fixture was just played")
  _ = @reprieves.follow(index, @replay.known, @tracer, fixture, outcome)
  _ = @tracer.follow(index, @replay.known, outcome)
}
