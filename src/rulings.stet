// The league's rulings, and what those that are in force add up to.
import json { Json }
import ./promises {
  amended_score, in_force, is_rescinded, is_revoked, oldest_first, reassigned_to, ruled_ban,
  ruled_ban_for_pair, status_under,
}
import ./results { Offender }
import ./season { Card, Score }

pub data Ruling {
  id: Text,
  issued: Moment,
  decision: Decision,
  settled: Bool = false,  // The last revision covered this ruling.
}

pub type Decision =
  | annul(Annul)
  | forfeit(Award)
  | amend_score(AmendScore)
  | rescind(Rescind)
  | set_ban(SetBan)
  | reassign(Reassign)
  | clear(Clear)
  | protest(Protest)
  | revoke(Revoke)

pub data Annul { fixture: Text }
pub data Award { fixture: Text, by: Offender }
pub data AmendScore { fixture: Text, score: Score }
pub data Rescind { card: Text }
pub data SetBan { card: Text, matches: u32 }
pub data Reassign { card: Text, player: Text }  // The referee booked the wrong player.
pub data Clear { player: Text }
pub data Protest { fixture: Text }  // It decides nothing, but may keep the match open.
pub data Revoke { ruling: Text }

pub Decision is Json { tag = :member("type") }

// What the rulings say about one match.
pub data Order { status: Status = :stands, score: Score? = none }
pub type Status = stands | annulled | forfeited(Offender)

// Of two of these, the one with the higher number was set later.
data RuledBan { matches: u32, number: Int }

pub type Docket {
  orders: Map<Text, Order> = Map(),
  rescinded: Set<Text> = Set(),
  bans: Map<Text, RuledBan> = Map(),
  bans_set: Int = 0,
  offenders: Map<Text, Text> = Map(),
  pub readonly applied: ProofOnly<List<Ruling>> = proof_only([]),
}
  claim every fixture: Text {
    order = @orders.get(fixture) else Order {}
    order.status == status_under(@applied, fixture)
      and order.score == amended_score(@applied, fixture)
  }
  claim every card: Text {
    @rescinded.has(card) == is_rescinded(@applied, card)
      and @offenders.get(card) == reassigned_to(@applied, card)
      and @bans.get(card)?.matches == ruled_ban(@applied, card)
  }
  claim every _, ban in @bans { ban.number < @bans_set }
  claim every card: Text {
    every other: Text {
      later_ban(@bans.get(card), @bans.get(other)) == ruled_ban_for_pair(@applied, card, other)
    }
  }

// Applies the rulings that haven't been revoked. Where they conflict, the latest wins. Clearances
// aren't here, since what matters is whether one was in force at a kickoff.
pub fn Docket.new(rulings: [Ruling]) -> Docket {
  claim result.applied == in_force(rulings)

  var docket = Docket {}
  for ruling in unrevoked(rulings) { docket.apply(ruling) }
  docket
}

// Returns the rulings that haven't been revoked, in the order they were issued.
pub fn unrevoked(rulings: [Ruling]) -> List<Ruling> {
  claim result == in_force(rulings)

  revoked = Set.of(rulings.filter_map(ruling => ruling.revokes()))
  by_date = rulings.sorted_by(ruling => ruling.issued)
  prove every ruling in by_date { revoked.has(ruling.id) == is_revoked(rulings, ruling.id) }
  prove identical(by_date, oldest_first(rulings)) by {
    stable_sorts_agree(by_date, oldest_first(rulings), rulings, (a, b) => a.issued < b.issued)
  }

  by_date.filter(ruling => not revoked.has(ruling.id))
}

// A ruling that's issued at the very moment of a kickoff comes after it.
pub fn Ruling.precedes(self, kickoff: Moment) -> Bool { @issued < kickoff }

pub fn Ruling.revokes(self) -> Text? {
  if @decision is :revoke(revoke) { revoke.ruling } else { none }
}

fn Docket.apply(edit self, ruling: Ruling) {
  claim @applied == old @applied + [ruling]

  @applied = proof_only(@applied + [ruling])
  match ruling.decision {
    :annul(annul) => @orders.get_or_insert(annul.fixture, Order {}).status = :annulled
    :forfeit(award) => @orders.get_or_insert(award.fixture, Order {}).status = :forfeited(award.by)
    :amend_score(amend) => @orders[amend.fixture] = Order { score: amend.score }
    :rescind(rescind) => @rescinded.add(rescind.card)
    :set_ban(ban) => {
      @bans[ban.card] = RuledBan { matches: ban.matches, number: @bans_set }
      @bans_set += 1
    }
    :reassign(reassign) => @offenders[reassign.card] = reassign.player
    :clear(_) | :protest(_) | :revoke(_) => {}
  }
}

pub fn Docket.order(self, fixture: Str) -> Order { @orders.get(fixture) else Order {} }

// Returns the card as it now stands, or none if it's rescinded.
pub fn Docket.standing(self, card: Card) -> Card? {
  if @rescinded.has(card.id) { return none }
  Card { ..card, player: @offenders.get(card.id) else card.player }
}

// Returns the ban that a ruling has put in place of the card's automatic one.
pub fn Docket.ban_for(self, card: Str) -> u32? { @bans.get(card)?.matches }

// Returns the latest ban that a ruling has set on either of these cards.
pub fn Docket.ban_for_either(self, card: Str, other: Str) -> u32? {
  later_ban(@bans.get(card), @bans.get(other))
}

fn later_ban(a: read RuledBan?, b: read RuledBan?) -> u32? {
  first = a else return b?.matches
  if b is some(second) and second.number > first.number { second.matches } else { first.matches }
}
