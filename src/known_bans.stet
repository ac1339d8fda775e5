// Works out who was free to play in each match under the rulings that had been issued by its
// kickoff, and by its closing. A player was free if she had nothing to serve, or only bans that she
// was cleared of. The first is what makes good faith, and what protects a player who held a
// clearance. The second is what a closed match goes by.
import ./chains { Tracer }
import ./closings { closing, has_closed }
import ./code { Code }
import ./replay { Replay }
import ./reprieves { Reprieves }
import ./ruling_index { Chain, RulingIndex }
import ./rulings { Ruling }
import ./season { Fixture, Season }

pub type Occasion = kickoff | closing

// The appearances by players who weren't free to play on the record as it then stood, by occasion,
// fixture and player. Each has the chain that was behind it then, which later rulings may have
// undone.
pub type KnownBans {
  chains: Map<(Occasion, Text, Text), Chain> = Map(),
  // These are for those whom rulings spared.
  reprieves: Map<(Occasion, Text, Text), Chain> = Map(),
  judged: Set<(Occasion, Text)> = Set(),
}

pub fn KnownBans.has(self, occasion: Occasion, fixture: Str, player: Str) -> Bool {
  @chains.has((occasion, fixture, player))
}

pub fn KnownBans.chain(self, occasion: Occasion, fixture: Str, player: Str) -> read Chain? {
  @chains.get((occasion, fixture, player))
}

// Returns the rulings without which the player might not have been free to play.
pub fn KnownBans.reprieve(self, occasion: Occasion, fixture: Str, player: Str) -> read Chain? {
  @reprieves.get((occasion, fixture, player))
}

// Says whether the player was found free to play, and would be whatever rulings were struck.
pub fn KnownBans.is_surely_free(self, occasion: Occasion, fixture: Str, player: Str) -> Bool {
  @judged.has((occasion, fixture))
    and not @has(occasion, fixture, player)
    and @reprieve(occasion, fixture, player) is none
}

pub fn KnownBans.new(season: Season, index: RulingIndex) -> KnownBans {
  fixtures = season.fixtures_in_order()
  rulings = season.rulings.sorted_by(ruling => ruling.issued)
  checks = checks_due(season.code, fixtures, rulings, index).sorted_by(check => check.issued)

  // A new ruling can change any earlier match, so the record starts again. What was known under
  // fewer rulings stays as it was, and is all that the new record needs.
  var known = KnownBans {}
  for group in checks.chunks_by(check => check.issued) {
    var record = Record.new(season, rulings[..group[0].issued], known)
    for check in group {
      played = record.replay.outcomes.size
      for earlier in fixtures[played..check.position] { record.play(earlier, index) }
      record.note_lineups(check.occasion, fixtures[check.position], index)
    }

    known = take record.replay.known
  }

  known
}

// The lineups of the fixture at this position are to be judged under the first `issued` rulings.
type Check { occasion: Occasion, position: Size, issued: Size }

// The fixtures and the rulings have to be in order.
fn checks_due(
  code: Code,
  fixtures: [Fixture],
  rulings: [Ruling],
  index: RulingIndex,
) -> List<Check> {
  var checks = List<Check>()
  for position, fixture in fixtures {
    if lineups(fixture).any(player => index.is_judged_at_kickoff(player, fixture.kickoff)) {
      issued = rulings.partition_point(ruling => ruling.precedes(fixture.kickoff))
      checks.push(Check { occasion: :kickoff, position, issued })
    }

    if has_closed(code, rulings, fixture) and closing(code, rulings, fixture) is some(time) {
      issued = rulings.partition_point(ruling => ruling.issued <= time)
      checks.push(Check { occasion: :closing, position, issued })
    }
  }

  checks
}

fn lineups(fixture: Fixture) -> List<Text> {
  sheet = fixture.sheet else return []
  sheet.home_lineup + sheet.away_lineup
}

// The season so far, as it looks under the rulings so far.
type Record { replay: Replay, tracer: Tracer, reprieves: Reprieves }

fn Record.new(season: Season, rulings: [Ruling], take known: KnownBans) -> Record {
  Record {
    replay: Replay.new(season, rulings, known),
    tracer: Tracer.new(),
    reprieves: Reprieves.new(season, rulings),
  }
}

// Notes what this record says of the players who are about to be fielded.
fn Record.note_lineups(edit self, occasion: Occasion, fixture: Fixture, index: RulingIndex) {
  @replay.known.judged.add((occasion, fixture.id))
  suspended = @replay.suspensions.players()
  for player in lineups(fixture) {
    if occasion is :kickoff and not index.is_judged_at_kickoff(player, fixture.kickoff) { continue }
    if not suspended.has(player) {
      if @reprieves.behind(player) is some(chain) {
        @replay.known.reprieves[(occasion, fixture.id, player)] = chain
      }

      continue
    }

    var chain = @tracer.clearances(index, player, fixture.kickoff)
    if @replay.clearance(player, fixture.kickoff) is none {
      chain.add_all(@tracer.behind(player))
      @replay.known.chains[(occasion, fixture.id, player)] = chain
    } else {
      if @reprieves.behind(player) is some(reprieve) { chain.add_all(reprieve) }
      @replay.known.reprieves[(occasion, fixture.id, player)] = chain
    }
  }
}

fn Record.play(edit self, fixture: Fixture, index: RulingIndex) {
  @replay.play(fixture)
  outcome = @replay.outcomes.last() else panic("a fixture was just played")
  _ = @reprieves.follow(index, @replay.known, @tracer, fixture, outcome)
  _ = @tracer.follow(index, @replay.known, outcome)
}
