// Works out who was free to play in each match under the rulings that had been issued by its
// kickoff, and by its closing. A player was free if she had nothing to serve, or only bans that she
// was cleared of. The first is what makes good faith, and what protects a player who held a
// clearance. The second is what a closed match goes by.
import ./chains { Tracer }
import ./closings { closing, has_closed }
import ./code { Code }
import ./replay { Replay }
import ./reprieves { Reprieves }
import ./ruling_index { Chain, RulingIndex }
import ./rulings { Ruling }
import ./season { Fixture, Season }

pub type Occasion = kickoff | closing

// How a player in a lineup stood under the rulings that had been issued by then.
pub type Finding =
  | suspended(Chain)  // The chain was behind it then, though later rulings may have undone it.
  | spared(Chain)     // She was free, but might not have been without these rulings.
  | surely_free       // She was free, and would be whatever rulings were struck.

// The findings are by occasion and fixture, and then by player. There's one for everyone who was
// checked, and `checks_due` says who that is. Every replay reads them a fixture at a time, which is
// slower if they're all in one map.
pub type KnownBans { findings: Map<(Occasion, Text), Map<Text, Finding>> = Map() }

// Returns none if the player hasn't been checked, which says nothing of whether she was free.
pub fn KnownBans.finding(self, occasion: Occasion, fixture: Str, player: Str) -> read Finding? {
  by_player = try @by_player(occasion, fixture)
  by_player.get(player)
}

// Returns the findings on one fixture's players, for a caller that goes through a whole lineup.
pub fn KnownBans.by_player(self, occasion: Occasion, fixture: Str) -> read Map<Text, Finding>? {
  @findings.get((occasion, fixture))
}

// The player has to be one whom being free on this occasion would excuse.
pub fn KnownBans.was_free(self, occasion: Occasion, fixture: Str, player: Str) -> Bool {
  finding =
    @finding(occasion, fixture, player) else panic("everyone who could be excused has been checked")
  finding is not :suspended(_)
}

// Returns the rulings without which a player who was free might not have been.
pub fn KnownBans.reprieve(self, occasion: Occasion, fixture: Str, player: Str) -> Chain {
  if @finding(occasion, fixture, player) is some(:spared(chain)) { chain } else { Chain.new() }
}

pub fn KnownBans.new(season: Season, index: RulingIndex) -> KnownBans {
  fixtures = season.fixtures_in_order()
  rulings = season.rulings.sorted_by(ruling => ruling.issued)
  var checks = checks_due(season.code, fixtures, rulings, index)
  checks.sort_by(check => check.issued)

  // A new ruling can change any earlier match, so the record starts again. What was known under
  // fewer rulings stays as it was, and is all that the new record needs.
  var known = KnownBans {}
  for group in checks.chunks_by(check => check.issued) {
    var record = Record.new(season, rulings[..group[0].issued], known)
    for check in group {
      played = record.replay.outcomes.size
      for earlier in fixtures[played..check.position] { record.play(earlier, index) }
      record.note_findings(check, fixtures[check.position], index)
    }

    known = take record.replay.known
  }

  known
}

// These players of the fixture at this position are to be judged under the first `issued` rulings.
type Check { occasion: Occasion, position: Size, issued: Size, players: List<Str> }

// The fixtures and the rulings have to be in order.
fn checks_due(
  code: Code,
  fixtures: [Fixture],
  rulings: [Ruling],
  index: RulingIndex,
) -> List<Check> {
  var checks = List<Check>()
  for position, fixture in fixtures {
    players = checked_at_kickoff(code, index, fixture)
    if not players.is_empty() {
      issued = rulings.partition_point(ruling => ruling.precedes(fixture.kickoff))
      checks.push(Check { occasion: :kickoff, position, issued, players })
    }

    if has_closed(code, rulings, fixture) and closing(code, rulings, fixture) is some(time) {
      issued = rulings.partition_point(ruling => ruling.issued <= time)
      checks.push(Check { occasion: :closing, position, issued, players: lineups(fixture) })
    }
  }

  checks
}

// A check can cost a replay, so this leaves out those whom being free at kickoff couldn't excuse.
// It has to take in everyone that Replay.verdict asks about: all the players under good faith, and
// otherwise each who holds a clearance. The chains also need those who would hold one under some
// other choice of the index's rulings, so it takes anyone who was ever cleared before the kickoff.
fn checked_at_kickoff(code: Code, index: RulingIndex, fixture: Fixture) -> List<Str> {
  var players = lineups(fixture)
  if code.good_faith_protects { return players }

  players.retain(player => not index.about_clearances(player, fixture.kickoff).is_empty())
  players
}

fn lineups(fixture: Fixture) -> List<Str> {
  sheet = fixture.sheet else return []
  sheet.home_lineup.map(name => name[..]) + sheet.away_lineup.map(name => name[..])
}

// The season so far, as it looks under the rulings so far.
type Record { replay: Replay, tracer: Tracer, reprieves: Reprieves }

fn Record.new(season: Season, rulings: [Ruling], take known: KnownBans) -> Record {
  Record {
    replay: Replay.new(season, rulings, known),
    tracer: Tracer.new(),
    reprieves: Reprieves.new(season, rulings),
  }
}

// The record has to have played every match before the check's fixture.
fn Record.note_findings(edit self, check: Check, fixture: Fixture, index: RulingIndex) {
  suspended = @replay.suspensions.players()
  by_player = Map.of(check.players, player => {
    finding = if suspended.has(player) {
      @finding_with_bans(player, fixture.kickoff, index)
    } else if @reprieves.behind(player) is some(reprieve) {
      Finding.spared(reprieve)
    } else {
      Finding.surely_free
    }

    (copy player, finding)
  })

  @replay.known.findings[(check.occasion, fixture.id)] = by_player
}

// A player who has bans to serve is only free if she's cleared of them all.
fn Record.finding_with_bans(self, player: Str, kickoff: Moment, index: RulingIndex) -> Finding {
  var chain = @tracer.clearances(index, player, kickoff)
  if @replay.suspensions.keeps_out(player, @replay.rulings, :at_kickoff(kickoff)) {
    chain.add_all(@tracer.behind(player))
    return :suspended(chain)
  }

  if @reprieves.behind(player) is some(reprieve) { chain.add_all(reprieve) }
  :spared(chain)
}

fn Record.play(edit self, fixture: Fixture, index: RulingIndex) {
  @replay.play(fixture)
  outcome = @replay.outcomes.last() else panic("a fixture was just played")
  _ = @reprieves.follow(index, @replay.known, @tracer, fixture, outcome)
  _ = @tracer.follow(index, @replay.known, outcome)
}
