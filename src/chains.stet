// Works out which rulings are behind each result.
//
// A forfeit rests on a few cards and on a few matches that didn't count, and those matches may be
// forfeits in their turn. Only a ruling about one of them can bring it about or lift it. So a chain
// has every such ruling in the whole season, even one that the replay in hand doesn't apply, and
// that's how the chain of a former forfeit comes to name the ruling that lifted it. A result also
// rests on the forfeits that didn't happen, and reprieves.stet finds the rulings behind those.
import bitset { BitSet }
import ./bookings { Booking, survives_annulment }
import ./code { AnnulledCards }
import ./good_faith { KnownBans }
import ./replay { Outcome, Replay }
import ./reprieves { Reprieves }
import ./rulings { Ruling }
import ./season { Season }

// A set of rulings, by their positions in a RulingIndex. Chains are merged at every match.
pub type Chain = BitSet

// A season's rulings by what they're about. A revocation goes with the ruling that it revokes.
pub type RulingIndex {
  rulings: List<Ruling>,
  annulled_cards: AnnulledCards,
  on_fixture: Map<Text, Chain> = Map(),
  on_card: Map<Text, Chain> = Map(),
  clearances: Map<Text, List<Clearance>> = Map(),
  ever_annulled: Set<Text> = Set(),
  yellows: Map<Text, List<Yellow>> = Map(),  // These are the ones that were ever a player's.
}

type Clearance { issued: Moment, chain: Chain }
type Yellow { card: Text, fixture: Text, kickoff: Moment }

pub fn RulingIndex.new(season: Season) -> RulingIndex {
  rulings = season.rulings.sorted_by(ruling => ruling.issued)
  var with_revocations = Map<Text, Chain>()
  for position, ruling in rulings {
    with_revocations.get_or_insert(ruling.revokes() else ruling.id, Chain.new()).add(position)
  }

  var index = RulingIndex { rulings, annulled_cards: season.code.annulled_cards }
  for ruling in rulings {
    if with_revocations.get(ruling.id) is some(chain) { index.add(ruling, chain) }
  }

  index.add_yellows(season)
  index
}

fn RulingIndex.add(edit self, ruling: Ruling, chain: Chain) {
  match ruling.decision {
    :annul(annul) => {
      file_under(edit @on_fixture, annul.fixture, chain)
      @ever_annulled.add(annul.fixture)
    }
    :forfeit(award) => file_under(edit @on_fixture, award.fixture, chain)
    :amend_score(amend) => file_under(edit @on_fixture, amend.fixture, chain)
    :rescind(rescind) => file_under(edit @on_card, rescind.card, chain)
    :set_ban(ban) => file_under(edit @on_card, ban.card, chain)
    :reassign(reassign) => file_under(edit @on_card, reassign.card, chain)
    :clear(clear) =>
      @clearances.get_or_insert(clear.player, []).push(Clearance { issued: ruling.issued, chain })
    :revoke(_) => {}
  }
}

fn file_under(edit chains: Map<Text, Chain>, subject: Str, chain: Chain) {
  chains.get_or_insert(subject, Chain.new()).add_all(chain)
}

fn RulingIndex.add_yellows(edit self, season: Season) {
  var moved_to = Map<Text, List<Text>>()
  for ruling in season.rulings {
    if ruling.decision is :reassign(moved) {
      moved_to.get_or_insert(moved.card, []).push(moved.player)
    }
  }

  for fixture in season.fixtures {
    sheet = fixture.sheet else continue
    for card in sheet.cards.filter(card => card.color is :yellow) {
      yellow = Yellow { card: card.id, fixture: fixture.id, kickoff: fixture.kickoff }
      for player in [card.player] + (moved_to.get(card.id) else []) {
        @yellows.get_or_insert(player, []).push(yellow)
      }
    }
  }
}

// Returns the chain's rulings in the order they were issued.
pub fn RulingIndex.rulings_in(self, chain: Chain) -> List<Ruling> {
  chain.list().map(position => @rulings[position])
}

pub fn RulingIndex.about_fixture(self, fixture: Str) -> Chain {
  @on_fixture.get(fixture) else Chain.new()
}

// Which yellow card brings a ban depends on the player's other yellows too.
pub fn RulingIndex.about_ban(self, booking: Booking, outcome: Outcome) -> Chain {
  can_be_voided = not survives_annulment(@annulled_cards, booking.offense)
  var chain = @about_card(booking.card, outcome.fixture, can_be_voided)
  yellows = @yellows.get(booking.player) else return chain
  for yellow in yellows {
    matters = match booking.offense {
      :red => false
      :second_yellow => yellow.fixture == outcome.fixture
      :yellow => yellow.kickoff <= outcome.kickoff
    }

    if matters {
      chain.add_all(@about_card(yellow.card, yellow.fixture, can_be_voided))
    }
  }

  chain
}

fn RulingIndex.about_card(self, card: Str, fixture: Str, can_be_voided: Bool) -> Chain {
  var chain = @on_card.get(card) else Chain.new()
  if can_be_voided and @ever_annulled.has(fixture) { chain.add_all(@about_fixture(fixture)) }
  chain
}

fn RulingIndex.about_clearances(self, player: Str, since: Moment, until: Moment) -> Chain {
  var chain = Chain.new()
  clearances = @clearances.get(player) else return chain
  for clearance in clearances {
    if since < clearance.issued < until { chain.add_all(clearance.chain) }
  }

  chain
}

// Follows a replay's outcomes in order, and keeps the chain behind each player's latest suspension.
pub type Tracer { suspensions: Map<Text, Suspension> = Map() }
type Suspension { since: Moment, chain: Chain }

pub fn Tracer.new() -> Tracer { Tracer {} }

// The player has to be suspended.
pub fn Tracer.behind(self, player: Str) -> Chain { @suspensions[player].chain }

// Returns the clearances that a suspended player has had since her suspension began.
pub fn Tracer.clearances(self, index: RulingIndex, player: Str, kickoff: Moment) -> Chain {
  index.about_clearances(player, @suspensions[player].since, kickoff)
}

// Returns the rulings on this match, and those behind the suspensions that forfeit it.
pub fn Tracer.follow(edit self, index: RulingIndex, known: KnownBans, outcome: Outcome) -> Chain {
  var chain = index.about_fixture(outcome.fixture)
  for player in outcome.culprits() {
    chain.add_all(@behind(player))
    chain.add_all(@clearances(index, player, outcome.kickoff))
    if known.chain(outcome.fixture, player) is some(at_kickoff) { chain.add_all(at_kickoff) }
  }

  for absence in outcome.absences {
    if absence.served is none { @suspensions[absence.player].chain.add_all(chain) }
  }

  for booking in outcome.bookings {
    if booking.ban == 0 { continue }

    // A ban that she had finished serving has no bearing on the new one.
    is_continued = outcome.appearances.any(appearance => appearance.player == booking.player)
      or @suspensions.get(booking.player)?.since == outcome.kickoff
    if not is_continued {
      @suspensions[booking.player] = Suspension { since: outcome.kickoff, chain: Chain.new() }
    }

    @suspensions[booking.player].chain.add_all(index.about_ban(booking, outcome))
  }

  chain
}

// Returns the chain behind each result of this season's replay.
pub fn trace_results(index: RulingIndex, season: Season, replay: Replay) -> List<Chain> {
  var tracer = Tracer.new(), reprieves = Reprieves.new(season, season.rulings)
  var chains = List<Chain>()
  for position, fixture in season.fixtures_in_order() {
    outcome = replay.outcomes[position]
    var chain = reprieves.follow(index, replay.known, tracer, fixture, outcome)
    chain.add_all(tracer.follow(index, replay.known, outcome))
    chains.push(chain)
  }

  chains
}
