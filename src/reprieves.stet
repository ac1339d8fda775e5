// Works out which rulings kept a forfeit from happening.
//
// The replay has no trace of a ban that a ruling took away, so a Tracer can't name that ruling. Yet
// without it the player may have forfeited a match, and then a teammate who sat that match out
// would have served nothing. So this follows how much more each player could owe if rulings were
// struck from the records, and which rulings ensure that she doesn't. Those include the rulings
// without which a forfeit that paid off her ban might have been excused.
import ./chains { Tracer }
import ./code { Code }
import ./known_bans { KnownBans }
import ./possibilities { Possibilities }
import ./replay { Outcome }
import ./results { Forfeit, Result }
import ./ruling_index { Chain, RulingIndex }
import ./rulings { Ruling, Status }
import ./season { Fixture, Player, Score, Season, Side }
import ./suspensions { counts }

// Follows a replay's outcomes in order.
pub type Reprieves {
  code: Code,
  players: Map<Text, Player>,
  possible: Possibilities,
  spared: Map<Text, Reprieve> = Map(),
}

// While the chain's rulings are on record, she owes no more than the replay says. Without them, she
// could owe up to `matches` more.
type Reprieve { matches: Int = 0, chain: Chain = Chain.new() }

// The rulings are those that the replay applies.
pub fn Reprieves.new(season: Season, rulings: [Ruling]) -> Reprieves {
  Reprieves {
    code: season.code,
    players: Map.of(season.players, player => (player.name, player)),
    possible: Possibilities.new(rulings),
  }
}

// Returns the rulings without which this player might have more to serve, if there are any.
pub fn Reprieves.behind(self, player: Str) -> read Chain? { @spared.get(player)?.chain }

// Returns the rulings without which a team that doesn't forfeit this match might. Call it before
// the tracer follows the same outcome.
pub fn Reprieves.follow(
  edit self,
  index: RulingIndex,
  known: KnownBans,
  tracer: Tracer,
  fixture: Fixture,
  outcome: Outcome,
) -> Chain {
  protections = Side.all.map(side => @protection(index, known, tracer, fixture, outcome, side))
  for side in Side.all {
    @sit_out(fixture, outcome, side, @why_it_counts(index, fixture, side, protections))
  }

  if @code.forfeit_serves_ban { @pay_off(index, known, tracer, fixture, outcome) }
  @book(index, fixture, outcome)

  var chain = Chain.new()
  if outcome.result is :annulled { return chain }
  for side in Side.all { chain.add_all(protections[Int(side)]) }
  chain
}

// Returns the rulings without which a player in this lineup might forfeit the match.
fn Reprieves.protection(
  self,
  index: RulingIndex,
  known: KnownBans,
  tracer: Tracer,
  fixture: Fixture,
  outcome: Outcome,
  side: Side,
) -> Chain {
  var chain = Chain.new()
  sheet = fixture.sheet else return chain
  if outcome.result.finish(side) == :forfeited { return chain }

  at_kickoff = known.by_player(:kickoff, fixture.id)
  at_closing = known.by_player(:closing, fixture.id)
  for player in sheet.lineup(side) {
    appearance = outcome.appearances.first_where(each => each.player == player)
    if appearance is none and not @spared.has(player) { continue }

    // Good faith, or the match's closing, may protect her in any case. But a protest could move the
    // closing to a time when she wasn't free.
    if @code.good_faith_protects and at_kickoff?.get(player) is some(:surely_free) { continue }

    if at_closing?.get(player) is some(:surely_free) and index.about_closing(outcome).is_empty() {
      continue
    }

    if appearance is none or appearance?.verdict is some(:cleared(_)) {
      if @behind(player) is some(reprieve) { chain.add_all(reprieve) }
    }

    if appearance is some(excused) {
      chain.add_all(tracer.why_excused(index, known, outcome, excused))
    }
  }

  chain
}

// Returns the rulings without which missing this match might serve nothing, for this side's
// players.
fn Reprieves.why_it_counts(
  self,
  index: RulingIndex,
  fixture: Fixture,
  side: Side,
  protections: [Chain],
) -> Chain {
  var chain = Chain.new()
  if @possible.statuses_of(fixture.id).any(status => not @would_count(fixture, status, side)) {
    chain.add_all(index.about_fixture(fixture.id))
  }

  if not @would_count(fixture, :forfeited(:home), side) {
    chain.add_all(protections[Int(Side.home)])
  }

  if not @would_count(fixture, :forfeited(:away), side) {
    chain.add_all(protections[Int(Side.away)])
  }

  chain
}

fn Reprieves.would_count(self, fixture: Fixture, status: Status, side: Side) -> Bool {
  score = Score { home: 0, away: 0 }  // Whether a match counts doesn't depend on its score.
  result: Result = match status {
    :stands => if fixture.sheet is none { :unplayed } else { :stands(score) }
    :annulled => :annulled
    :forfeited(by) => :forfeited(Forfeit { by, score })
  }

  counts(@code.served_in, result, fixture.sheet is not none, side)
}

fn Reprieves.sit_out(
  edit self,
  fixture: Fixture,
  outcome: Outcome,
  side: Side,
  why_it_counts: Chain,
) {
  if not why_it_counts.is_empty() {
    for absence in outcome.absences {
      if absence.side == side and absence.served is not none {
        @add(absence.player, 1, why_it_counts)
      }
    }
  } else if counts(@code.served_in, outcome.result, fixture.sheet is not none, side) {
    // The match counts in any case, so one who is free and misses it would have served in it.
    for player, edit reprieve in @spared {
      if @players[player].team_at(fixture.kickoff) == fixture.team(side)
          and not fixture.fields(player)
          and not outcome.absences.any(absence => absence.player == player) {
        reprieve.matches -= 1
      }
    }

    @spared.retain((_, reprieve) => reprieve.matches > 0)
  }
}

// A forfeit that pays off a ban spares her that match, for as long as nothing could excuse it.
fn Reprieves.pay_off(
  edit self,
  index: RulingIndex,
  known: KnownBans,
  tracer: Tracer,
  fixture: Fixture,
  outcome: Outcome,
) {
  can_be_annulled = @possible.statuses_of(fixture.id).has(:annulled)
  for player in outcome.culprits() {
    var chain = tracer.why_unexcused(index, known, outcome, player)
    if can_be_annulled { chain.add_all(index.about_fixture(fixture.id)) }
    if not chain.is_empty() { @add(player, 1, chain) }
  }

  if can_be_annulled or @code.good_faith_protects or @code.protest_days is not none { return }

  // Only a clearance could excuse her, so one who is free and plays would have paid off a match.
  for player, edit reprieve in @spared {
    if fixture.fields(player)
        and not index.ever_clears(player)
        and not outcome.appearances.any(appearance => appearance.player == player) {
      reprieve.matches -= 1
    }
  }

  @spared.retain((_, reprieve) => reprieve.matches > 0)
}

fn Reprieves.book(edit self, index: RulingIndex, fixture: Fixture, outcome: Outcome) {
  for possible in @possible.book(@code, fixture) {
    actual = outcome.bookings.first_where(
      booking => booking.card == possible.card and booking.player == possible.player
    )
    spared = Int(possible.ban) - (actual?.ban else 0)
    if spared > 0 {
      @add(possible.player, spared, index.about_ban(possible, outcome))
    }
  }
}

fn Reprieves.add(edit self, player: Str, matches: Int, chain: Chain) {
  edit reprieve = @spared.get_or_insert(player, Reprieve {})
  reprieve.matches += matches
  reprieve.chain.add_all(chain)
}
