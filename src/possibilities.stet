// What the cards and the matches could come to, if any of the rulings were struck from the records.
import ./bookings { Booking, Offense, is_her_yellow }
import ./code { Code }
import ./rulings { Ruling, Status }
import ./season { Card, Fixture }

// Revoked rulings count here too, since their revocations could be struck.
pub type Possibilities {
  statuses: Map<Text, List<Status>> = Map(),
  rescinded: Set<Text> = Set(),
  longest_bans: Map<Text, u32> = Map(),
  moved_to: Map<Text, List<Text>> = Map(),
  yellows: Map<Text, YellowRange> = Map(),
}

// How many yellow cards a player could have collected towards an accumulation.
type YellowRange { least: Int = 0, most: Int = 0 }

pub fn Possibilities.new(rulings: [Ruling]) -> Possibilities {
  var possible = Possibilities {}
  for ruling in rulings {
    match ruling.decision {
      :annul(annul) => possible.statuses.get_or_insert(annul.fixture, []).push(:annulled)
      :forfeit(award) =>
        possible.statuses.get_or_insert(award.fixture, []).push(:forfeited(award.by))
      :rescind(rescind) => possible.rescinded.add(rescind.card)
      :set_ban(ban) => {
        edit longest = possible.longest_bans.get_or_insert(ban.card, 0)
        longest = max(longest, ban.matches)
      }
      :reassign(moved) => possible.moved_to.get_or_insert(moved.card, []).push_unique(moved.player)
      :amend_score(_) | :clear(_) | :protest(_) | :revoke(_) => {}
    }
  }

  possible
}

pub fn Possibilities.statuses_of(self, fixture: Str) -> List<Status> {
  [Status.stands] + (@statuses.get(fixture) else [])
}

// Returns each card of this match once for each player whom it could suspend, with the longest ban
// that it could bring her. Call it in match order.
pub fn Possibilities.book(edit self, code: Code, fixture: Fixture) -> List<Booking> {
  sheet = fixture.sheet else return []
  cards = sheet.cards.flat_map(card => @holders(card).map(player => Card { ..card, player }))

  var bookings = List<Booking>()
  for index, card in cards {
    (offense, ban) = @harshest(code, fixture.id, card, cards[..index], cards[index + 1..])
    if ban == 0 { continue }
    side = sheet.side_of(card.player)
    bookings.push(Booking { card: card.id, player: card.player, side, offense, ban })
  }

  bookings
}

fn Possibilities.holders(self, card: Card) -> List<Text> {
  var players = copy (@moved_to.get(card.id) else [])
  players.push_unique(card.player)
  players
}

fn Possibilities.is_certain(self, card: Card) -> Bool {
  not @rescinded.has(card.id) and not @moved_to.has(card.id)
}

// A card that could bring a ban either as a lone yellow or as a second is given as a lone one,
// since that offense depends on more of the rulings.
fn Possibilities.harshest(
  edit self,
  code: Code,
  fixture: Str,
  card: Card,
  earlier: [Card],
  later: [Card],
) -> (Offense, u32) {
  ruled = @longest_bans.get(card.id) else 0
  if card.color is :red { return (:red, max(ruled, code.bans.red)) }

  others = (earlier + later).filter(other => is_her_yellow(other, card.player))
  as_lone: u32 = if others.any(other => @is_certain(other)) {
    0
  } else {
    can_be_voided = code.annulled_cards is not :all_stand and @statuses_of(fixture).has(:annulled)
    max(
      ruled,
      @count(code, card.player, @is_certain(card) and others.is_empty() and not can_be_voided),
    )
  }

  // A sending-off has the ban that's set on either of its yellows.
  var as_second: u32 = 0
  for first in earlier.filter(other => is_her_yellow(other, card.player)) {
    as_second =
      max(as_second, max(code.bans.second_yellow, max(ruled, @longest_bans.get(first.id) else 0)))
  }

  if as_lone > 0 { (:yellow, max(as_lone, as_second)) } else { (:second_yellow, as_second) }
}

// Counts a yellow card, and returns the ban for an accumulation if it could complete one.
fn Possibilities.count(edit self, code: Code, player: Str, surely_counts: Bool) -> u32 {
  rule = code.bans.accumulation else return 0
  edit range = @yellows.get_or_insert(player, YellowRange {})
  can_complete = (range.most + 1) / rule.yellows > range.least / rule.yellows
  range.most += 1
  if surely_counts { range.least += 1 }
  if can_complete { rule.matches } else { 0 }
}
