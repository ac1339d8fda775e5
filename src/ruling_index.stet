// Looks up a season's rulings by the match, the card or the player that they're about. The chains
// behind the results are made of what's found here.
import bitset { BitSet }
import ./bookings { Booking, survives_annulment }
import ./closings { is_too_late }
import ./code { Code }
import ./promises { Subject, concerns, is_on, oldest_first, target_of }
import ./replay { Outcome }
import ./rulings { Ruling }
import ./season { Season }

// A set of rulings, by their positions in a RulingIndex. Chains are merged at every match.
pub type Chain = BitSet

// A season's rulings by what they're about. A revocation goes with the ruling that it revokes.
pub type RulingIndex {
  pub readonly rulings: List<Ruling>,
  pub readonly code: Code,
  on_fixture: Map<Text, Chain> = Map(),
  on_card: Map<Text, Chain> = Map(),
  clearances: Map<Text, List<Dated>> = Map(),
  protests: Map<Text, List<Dated>> = Map(),
  ever_annulled: Set<Text> = Set(),
  yellows: Map<Text, List<Yellow>> = Map(),  // These are the ones that were ever a player's.
}

// A ruling whose effect depends on its date, with a chain of it and its revocations.
type Dated { ruling: Ruling, chain: Chain }

type Yellow { card: Text, fixture: Text, kickoff: Moment }

// The ruling at this position is filed under the subject.
spec fn RulingIndex.files(self, subject: Subject, position: Int) -> Bool {
  match subject {
    :fixture(id) => @on_fixture.get(id) is some(chain) and chain.has(position)
    :card(id) => @on_card.get(id) is some(chain) and chain.has(position)
  }
}

// The chain has all that's filed under the subject.
pub spec fn RulingIndex.is_within(self, chain: Chain, subject: Subject) -> Bool {
  every position in 0..@rulings.size {
    if @files(subject, position) { chain.has(position) }
  }
}

// Every ruling is filed under the match or the card that it concerns.
pub spec fn RulingIndex.is_complete(self) -> Bool {
  every subject: Subject {
    every position, ruling in @rulings {
      if concerns(@rulings, ruling, subject) { @files(subject, position) }
    }
  }
}

pub fn RulingIndex.new(season: Season) -> RulingIndex {
  claim is_permutation(result.rulings, season.rulings) and result.is_complete()
  claim result.rulings == oldest_first(season.rulings)

  rulings = season.rulings.sorted_by(ruling => ruling.issued)
  prove identical(rulings, oldest_first(season.rulings)) by {
    stable_sorts_agree(
      rulings,
      oldest_first(season.rulings),
      season.rulings,
      (a, b) => a.issued < b.issued,
    )
  }

  var with_revocations = Map<Text, Chain>()
  for position, ruling in rulings {
    invariant every at in 0..position {
      with_revocations.get(target_of(rulings[at])) is some(chain) and chain.has(at)
    }

    with_revocations.get_or_insert(ruling.revokes() else ruling.id, Chain.new()).add(position)
  }

  var index = RulingIndex { rulings, code: season.code }
  for done, ruling in rulings {
    invariant index.rulings == rulings
    invariant every subject: Subject {
      every position, other in rulings {
        if concerns(rulings[..done], other, subject) { index.files(subject, position) }
      }
    }

    if with_revocations.get(ruling.id) is some(chain) { index.add(ruling, chain) }
  }

  index.add_yellows(season)
  index
}

fn RulingIndex.add(edit self, ruling: Ruling, chain: Chain) {
  claim @rulings == old @rulings
  claim every subject: Subject {
    every position in 0..@rulings.size {
      if (old self).files(subject, position) or (is_on(ruling, subject) and chain.has(position)) {
        @files(subject, position)
      }
    }
  }

  match ruling.decision {
    :annul(annul) => {
      file_under(edit @on_fixture, annul.fixture, chain)
      @ever_annulled.add(annul.fixture)
    }
    :forfeit(award) => file_under(edit @on_fixture, award.fixture, chain)
    :amend_score(amend) => file_under(edit @on_fixture, amend.fixture, chain)
    :rescind(rescind) => file_under(edit @on_card, rescind.card, chain)
    :set_ban(ban) => file_under(edit @on_card, ban.card, chain)
    :reassign(reassign) => file_under(edit @on_card, reassign.card, chain)
    :clear(clear) => @clearances.get_or_insert(clear.player, []).push(Dated { ruling, chain })
    :protest(protest) => {
      file_under(edit @on_fixture, protest.fixture, chain)
      @protests.get_or_insert(protest.fixture, []).push(Dated { ruling, chain })
    }
    :revoke(_) => {}
  }
}

fn file_under(edit chains: Map<Text, Chain>, subject: Str, chain: Chain) {
  chains.get_or_insert(subject, Chain.new()).add_all(chain)
}

fn RulingIndex.add_yellows(edit self, season: Season) {
  var moved_to = Map<Text, List<Text>>()
  for ruling in season.rulings {
    if ruling.decision is :reassign(moved) {
      moved_to.get_or_insert(moved.card, []).push(moved.player)
    }
  }

  for fixture in season.fixtures {
    sheet = fixture.sheet else continue
    for card in sheet.cards.filter(card => card.color is :yellow) {
      yellow = Yellow { card: card.id, fixture: fixture.id, kickoff: fixture.kickoff }
      for player in [card.player] + (moved_to.get(card.id) else []) {
        @yellows.get_or_insert(player, []).push(yellow)
      }
    }
  }
}

// Returns the chain's rulings in the order they were issued.
pub fn RulingIndex.rulings_in(self, chain: Chain) -> List<Ruling> {
  claim every position, ruling in @rulings {
    if chain.has(position) { result.has(ruling) }
  }

  claim every ruling in result { @rulings.has(ruling) }

  chain.list().map(position => @rulings[position])
}

pub fn RulingIndex.about_fixture(self, fixture: Str) -> Chain {
  @on_fixture.get(fixture) else Chain.new()
}

// Which yellow card brings a ban depends on the player's other yellows too.
pub fn RulingIndex.about_ban(self, booking: Booking, outcome: Outcome) -> Chain {
  claim @is_within(result, :card(booking.card))

  can_be_voided = not survives_annulment(@code.annulled_cards, booking.offense)
  var chain = @about_card(booking.card, outcome.fixture, can_be_voided)
  yellows = @yellows.get(booking.player) else return chain
  for yellow in yellows {
    matters = match booking.offense {
      :red => false
      :second_yellow => yellow.fixture == outcome.fixture
      :yellow => yellow.kickoff <= outcome.kickoff
    }

    if matters {
      chain.add_all(@about_card(yellow.card, yellow.fixture, can_be_voided))
    }
  }

  chain
}

fn RulingIndex.about_card(self, card: Str, fixture: Str, can_be_voided: Bool) -> Chain {
  var chain = @on_card.get(card) else Chain.new()
  if can_be_voided and @ever_annulled.has(fixture) { chain.add_all(@about_fixture(fixture)) }
  chain
}

// Returns the player's clearances that were issued before `until`, and no earlier than `since`.
pub fn RulingIndex.about_clearances(
  self,
  player: Str,
  until: Moment,
  since: Moment? = none,
) -> Chain {
  var chain = Chain.new()
  clearances = @clearances.get(player) else return chain
  for clearance in clearances {
    if since is some(start) and clearance.ruling.precedes(start) { continue }
    if clearance.ruling.precedes(until) { chain.add_all(clearance.chain) }
  }

  chain
}

// Returns the protests and revocations that decide when this match closes.
pub fn RulingIndex.about_closing(self, outcome: Outcome) -> Chain {
  var chain = Chain.new()
  if @code.protest_days is none { return chain }

  protests = @protests.get(outcome.fixture) else return chain
  for protest in protests {
    if not is_too_late(@code, protest.ruling, outcome.kickoff) { chain.add_all(protest.chain) }
  }

  chain
}

pub fn RulingIndex.ever_clears(self, player: Str) -> Bool { @clearances.has(player) }
