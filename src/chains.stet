// Works out which rulings are behind each result.
//
// A forfeit rests on a few cards and on a few matches that didn't count, and those matches may be
// forfeits in their turn. Only a ruling about one of them can bring it about or lift it. So a chain
// has every such ruling in the whole season, even one that the replay in hand doesn't apply, and
// that's how the chain of a former forfeit comes to name the ruling that lifted it. A result also
// rests on the forfeits that didn't happen, and reprieves.stet finds the rulings behind those.
import bitset { BitSet }
import ./bookings { Booking, survives_annulment }
import ./closings { is_too_late }
import ./code { Code }
import ./known_bans { KnownBans, Occasion }
import ./promises {
  Subject, begins_suspension, concerns, is_banned_for, is_on, oldest_first, result_rests_on,
  sits_out_in_vain, suspension_rests_on, target_of,
}
import ./replay { Appearance, Outcome, Replay }
import ./reprieves { Reprieves }
import ./rulings { Ruling }
import ./season { Season }

// A set of rulings, by their positions in a RulingIndex. Chains are merged at every match.
pub type Chain = BitSet

// A season's rulings by what they're about. A revocation goes with the ruling that it revokes.
pub type RulingIndex {
  pub readonly rulings: List<Ruling>,
  code: Code,
  on_fixture: Map<Text, Chain> = Map(),
  on_card: Map<Text, Chain> = Map(),
  clearances: Map<Text, List<Dated>> = Map(),
  protests: Map<Text, List<Dated>> = Map(),
  ever_annulled: Set<Text> = Set(),
  yellows: Map<Text, List<Yellow>> = Map(),  // These are the ones that were ever a player's.
}

// A ruling whose effect depends on its date, with a chain of it and its revocations.
type Dated { ruling: Ruling, chain: Chain }

type Yellow { card: Text, fixture: Text, kickoff: Moment }

// The ruling at this position is filed under the subject.
spec fn RulingIndex.files(self, subject: Subject, position: Int) -> Bool {
  match subject {
    :fixture(id) => @on_fixture.get(id) is some(chain) and chain.has(position)
    :card(id) => @on_card.get(id) is some(chain) and chain.has(position)
  }
}

// The chain has all that's filed under the subject.
pub spec fn RulingIndex.is_within(self, chain: Chain, subject: Subject) -> Bool {
  every position in 0..@rulings.size {
    if @files(subject, position) { chain.has(position) }
  }
}

// Every ruling is filed under the match or the card that it concerns.
pub spec fn RulingIndex.is_complete(self) -> Bool {
  every subject: Subject {
    every position, ruling in @rulings {
      if concerns(@rulings, ruling, subject) { @files(subject, position) }
    }
  }
}

pub fn RulingIndex.new(season: Season) -> RulingIndex {
  claim is_permutation(result.rulings, season.rulings) and result.is_complete()
  claim result.rulings == oldest_first(season.rulings)

  rulings = season.rulings.sorted_by(ruling => ruling.issued)
  prove identical(rulings, oldest_first(season.rulings)) by {
    stable_sorts_agree(
      rulings,
      oldest_first(season.rulings),
      season.rulings,
      (a, b) => a.issued < b.issued,
    )
  }

  var with_revocations = Map<Text, Chain>()
  for position, ruling in rulings {
    invariant every at in 0..position {
      with_revocations.get(target_of(rulings[at])) is some(chain) and chain.has(at)
    }

    with_revocations.get_or_insert(ruling.revokes() else ruling.id, Chain.new()).add(position)
  }

  var index = RulingIndex { rulings, code: season.code }
  for done, ruling in rulings {
    invariant index.rulings == rulings
    invariant every subject: Subject {
      every position, other in rulings {
        if concerns(rulings[..done], other, subject) { index.files(subject, position) }
      }
    }

    if with_revocations.get(ruling.id) is some(chain) { index.add(ruling, chain) }
  }

  index.add_yellows(season)
  index
}

fn RulingIndex.add(edit self, ruling: Ruling, chain: Chain) {
  claim @rulings == old @rulings
  claim every subject: Subject {
    every position in 0..@rulings.size {
      if (old self).files(subject, position) or (is_on(ruling, subject) and chain.has(position)) {
        @files(subject, position)
      }
    }
  }

  match ruling.decision {
    :annul(annul) => {
      file_under(edit @on_fixture, annul.fixture, chain)
      @ever_annulled.add(annul.fixture)
    }
    :forfeit(award) => file_under(edit @on_fixture, award.fixture, chain)
    :amend_score(amend) => file_under(edit @on_fixture, amend.fixture, chain)
    :rescind(rescind) => file_under(edit @on_card, rescind.card, chain)
    :set_ban(ban) => file_under(edit @on_card, ban.card, chain)
    :reassign(reassign) => file_under(edit @on_card, reassign.card, chain)
    :clear(clear) => @clearances.get_or_insert(clear.player, []).push(Dated { ruling, chain })
    :protest(protest) => {
      file_under(edit @on_fixture, protest.fixture, chain)
      @protests.get_or_insert(protest.fixture, []).push(Dated { ruling, chain })
    }
    :revoke(_) => {}
  }
}

fn file_under(edit chains: Map<Text, Chain>, subject: Str, chain: Chain) {
  chains.get_or_insert(subject, Chain.new()).add_all(chain)
}

fn RulingIndex.add_yellows(edit self, season: Season) {
  var moved_to = Map<Text, List<Text>>()
  for ruling in season.rulings {
    if ruling.decision is :reassign(moved) {
      moved_to.get_or_insert(moved.card, []).push(moved.player)
    }
  }

  for fixture in season.fixtures {
    sheet = fixture.sheet else continue
    for card in sheet.cards.filter(card => card.color is :yellow) {
      yellow = Yellow { card: card.id, fixture: fixture.id, kickoff: fixture.kickoff }
      for player in [card.player] + (moved_to.get(card.id) else []) {
        @yellows.get_or_insert(player, []).push(yellow)
      }
    }
  }
}

// Returns the chain's rulings in the order they were issued.
pub fn RulingIndex.rulings_in(self, chain: Chain) -> List<Ruling> {
  claim every position, ruling in @rulings {
    if chain.has(position) { result.has(ruling) }
  }

  claim every ruling in result { @rulings.has(ruling) }

  chain.list().map(position => @rulings[position])
}

pub fn RulingIndex.about_fixture(self, fixture: Str) -> Chain {
  @on_fixture.get(fixture) else Chain.new()
}

// Which yellow card brings a ban depends on the player's other yellows too.
pub fn RulingIndex.about_ban(self, booking: Booking, outcome: Outcome) -> Chain {
  claim @is_within(result, :card(booking.card))

  can_be_voided = not survives_annulment(@code.annulled_cards, booking.offense)
  var chain = @about_card(booking.card, outcome.fixture, can_be_voided)
  yellows = @yellows.get(booking.player) else return chain
  for yellow in yellows {
    matters = match booking.offense {
      :red => false
      :second_yellow => yellow.fixture == outcome.fixture
      :yellow => yellow.kickoff <= outcome.kickoff
    }

    if matters {
      chain.add_all(@about_card(yellow.card, yellow.fixture, can_be_voided))
    }
  }

  chain
}

fn RulingIndex.about_card(self, card: Str, fixture: Str, can_be_voided: Bool) -> Chain {
  var chain = @on_card.get(card) else Chain.new()
  if can_be_voided and @ever_annulled.has(fixture) { chain.add_all(@about_fixture(fixture)) }
  chain
}

fn RulingIndex.about_clearances(self, player: Str, until: Moment, since: Moment? = none) -> Chain {
  var chain = Chain.new()
  clearances = @clearances.get(player) else return chain
  for clearance in clearances {
    if since is some(start) and clearance.ruling.precedes(start) { continue }
    if clearance.ruling.precedes(until) { chain.add_all(clearance.chain) }
  }

  chain
}

// Returns the protests and revocations that decide when this match closes.
pub fn RulingIndex.about_closing(self, outcome: Outcome) -> Chain {
  var chain = Chain.new()
  if @code.protest_days is none { return chain }

  protests = @protests.get(outcome.fixture) else return chain
  for protest in protests {
    if not is_too_late(@code, protest.ruling, outcome.kickoff) { chain.add_all(protest.chain) }
  }

  chain
}

pub fn RulingIndex.ever_clears(self, player: Str) -> Bool { @clearances.has(player) }

// Says whether it can matter that she was free to play under the rulings issued before kickoff.
pub fn RulingIndex.is_judged_at_kickoff(self, player: Str, kickoff: Moment) -> Bool {
  @code.good_faith_protects or not @about_clearances(player, kickoff).is_empty()
}

// Follows a replay's outcomes in order, and keeps the chain behind each player's latest suspension.
pub type Tracer {
  suspensions: Map<Text, Suspension> = Map(),
  followed: ProofOnly<List<Outcome>> = proof_only([]),
}

type Suspension { since: Moment, chain: Chain }

spec fn Tracer.holds(self, index: RulingIndex, player: Text, subject: Subject) -> Bool {
  @suspensions.get(player) is some(suspension) and index.is_within(suspension.chain, subject)
}

spec fn Tracer.is_complete(self, index: RulingIndex) -> Bool {
  every player: Text {
    every subject: Subject {
      if suspension_rests_on(@followed, player, subject) { @holds(index, player, subject) }
    }
  }
}

// The chain has all that's filed under whatever the result rests on.
pub spec fn is_whole(
  chain: Chain,
  index: RulingIndex,
  earlier: [Outcome],
  outcome: Outcome,
) -> Bool {
  every subject: Subject {
    if result_rests_on(earlier, outcome, subject) { index.is_within(chain, subject) }
  }
}

pub fn Tracer.new() -> Tracer { Tracer {} }

// The player has to be suspended.
pub fn Tracer.behind(self, player: Str) -> Chain { @suspensions[player].chain }

// Returns the clearances that a suspended player has had since her suspension began.
pub fn Tracer.clearances(self, index: RulingIndex, player: Str, kickoff: Moment) -> Chain {
  index.about_clearances(player, kickoff, since: @suspensions[player].since)
}

// Returns the rulings without which this appearance might not be excused.
pub fn Tracer.why_excused(
  self,
  index: RulingIndex,
  known: KnownBans,
  outcome: Outcome,
  appearance: Appearance,
) -> Chain {
  match appearance.verdict {
    :cleared(_) => @clearances(index, appearance.player, outcome.kickoff)
    :cleared_at_kickoff(_) => {
      var chain = index.about_clearances(appearance.player, outcome.kickoff)
      if known.reprieve(:kickoff, outcome.fixture, appearance.player) is some(reprieve) {
        chain.add_all(reprieve)
      }

      chain
    }
    :good_faith => known.reprieve(:kickoff, outcome.fixture, appearance.player) else Chain.new()
    :closed => {
      var chain = index.about_closing(outcome)
      if known.reprieve(:closing, outcome.fixture, appearance.player) is some(reprieve) {
        chain.add_all(reprieve)
      }

      chain
    }
    :annulled => index.about_fixture(outcome.fixture)
    :forfeit => Chain.new()
  }
}

// Returns the rulings without which a player who forfeits this match might be excused, other than
// by its annulment.
pub fn Tracer.why_unexcused(
  self,
  index: RulingIndex,
  known: KnownBans,
  outcome: Outcome,
  player: Str,
) -> Chain {
  var chain = @clearances(index, player, outcome.kickoff)
  chain.add_all(index.about_closing(outcome))
  for occasion in Occasion.all {
    if known.chain(occasion, outcome.fixture, player) is some(then) { chain.add_all(then) }
  }

  // If she was free at kickoff, even a clearance from before her suspension would have excused her.
  if not known.has(:kickoff, outcome.fixture, player) {
    chain.add_all(index.about_clearances(player, outcome.kickoff))
  }

  chain
}

// Returns the rulings on this match, and those behind the suspensions that forfeit it.
pub fn Tracer.follow(edit self, index: RulingIndex, known: KnownBans, outcome: Outcome) -> Chain {
  claim @followed == old @followed + [outcome]
  claim if (old self).is_complete(index) {
    @is_complete(index) and is_whole(result, index, old @followed, outcome)
  }

  chain = @behind_result(index, known, outcome)
  @sit_out(index, outcome, chain)
  if index.code.forfeit_serves_ban { @play(index, known, outcome) }
  @book(index, outcome)
  @followed = proof_only(@followed + [outcome])
  chain
}

fn Tracer.behind_result(self, index: RulingIndex, known: KnownBans, outcome: Outcome) -> Chain {
  claim if @is_complete(index) { is_whole(result, index, @followed, outcome) }

  var chain = index.about_fixture(outcome.fixture)
  culprits = outcome.culprits()
  for at, player in culprits {
    invariant index.is_within(chain, :fixture(outcome.fixture))
    invariant every done in culprits[..at] {
      every subject: Subject {
        if @holds(index, done, subject) { index.is_within(chain, subject) }
      }
    }

    chain.add_all(@behind(player))
    chain.add_all(@why_unexcused(index, known, outcome, player))
  }

  chain
}

fn Tracer.sit_out(edit self, index: RulingIndex, outcome: Outcome, chain: Chain) {
  claim @followed == old @followed
  claim every player: Text {
    every subject: Subject {
      if (old self).holds(index, player, subject)
          or (sits_out_in_vain(outcome.absences, player) and index.is_within(chain, subject)) {
        @holds(index, player, subject)
      }
    }
  }

  for absence in outcome.absences {
    if absence.served is none { @suspensions[absence.player].chain.add_all(chain) }
  }
}

// Without her excuse, a player would have forfeited the match and paid off some of her ban.
fn Tracer.play(edit self, index: RulingIndex, known: KnownBans, outcome: Outcome) {
  claim @followed == old @followed
  claim every player: Text {
    every subject: Subject {
      if (old self).holds(index, player, subject) { @holds(index, player, subject) }
    }
  }

  for appearance in outcome.appearances {
    excuse = @why_excused(index, known, outcome, appearance)
    @suspensions[appearance.player].chain.add_all(excuse)
  }
}

fn Tracer.book(edit self, index: RulingIndex, outcome: Outcome) {
  claim @followed == old @followed
  claim every player: Text {
    every subject: Subject {
      if ((old self).holds(index, player, subject) and not begins_suspension(outcome, player))
          or (subject is :card(card) and is_banned_for(outcome.bookings, player, card)) {
        @holds(index, player, subject)
      }
    }
  }

  for at, booking in outcome.bookings {
    invariant every player: Text {
      every subject: Subject {
        if ((old self).holds(index, player, subject) and not begins_suspension(outcome, player))
            or (subject is :card(card) and is_banned_for(outcome.bookings[..at], player, card)) {
          @holds(index, player, subject)
        }
      }
    }

    invariant every done in outcome.bookings[..at] {
      done.ban == 0
        or not begins_suspension(outcome, done.player)
        or @suspensions.get(done.player)?.since == outcome.kickoff
    }

    if booking.ban == 0 { continue }

    // A ban that she had finished serving has no bearing on the new one.
    is_continued = outcome.appearances.any(appearance => appearance.player == booking.player)
      or @suspensions.get(booking.player)?.since == outcome.kickoff
    if not is_continued {
      @suspensions[booking.player] = Suspension { since: outcome.kickoff, chain: Chain.new() }
    }

    @suspensions[booking.player].chain.add_all(index.about_ban(booking, outcome))
  }
}

// Returns the chain behind each result of this season's replay.
pub fn trace_results(index: RulingIndex, season: Season, replay: Replay) -> List<Chain> {
  claim result.size == season.fixtures.size
  claim every at, chain in result {
    at < replay.outcomes.size and is_whole(chain, index, replay.outcomes[..at], replay.outcomes[at])
  }

  var tracer = Tracer.new(), reprieves = Reprieves.new(season, season.rulings)
  var chains = List<Chain>()
  for position, fixture in season.fixtures_in_order() {
    invariant chains.size == position and position <= replay.outcomes.size
    invariant tracer.followed == replay.outcomes[..position] and tracer.is_complete(index)
    invariant every at, chain in chains {
      is_whole(chain, index, replay.outcomes[..at], replay.outcomes[at])
    }

    outcome = replay.outcomes[position]
    var chain = reprieves.follow(index, replay.known, tracer, fixture, outcome)
    chain.add_all(tracer.follow(index, replay.known, outcome))
    chains.push(chain)
  }

  chains
}
