// Works out which cards stand, and the ban that each one brings.
import ./code { AnnulledCards, Code }
import ./promises {
  bans_once_for_yellows, books_the_cards, is_ban_for_yellows, is_booking_of, is_due_ban,
  is_other_yellow, is_voided, status_under,
}
import ./rulings { Docket }
import ./season { Card, Fixture, Side }

// A card that stands. `ban` is a number of matches, and is 0 for most yellow cards.
pub data Booking { card: Text, player: Text, side: Side, offense: Offense, ban: u32 }

// A second yellow is one in the same match, and so a sending-off.
pub type Offense = yellow | second_yellow | red

// How many yellow cards each player has towards her next ban.
pub type YellowTally { counts: Map<Text, Int> = Map() }

pub fn YellowTally.new() -> YellowTally { YellowTally {} }

// Returns the cards that stand in this match, and counts the yellow ones. Call it in match order.
pub fn YellowTally.book(edit self, code: Code, docket: Docket, fixture: Fixture) -> List<Booking> {
  claim books_the_cards(code, docket.applied, fixture, result)
  claim bans_once_for_yellows(result)

  sheet = fixture.sheet else return []
  is_annulled = docket.order(fixture.id).status is :annulled
  cards = sheet.cards.filter_map(card => docket.standing(card))

  var bookings = List<Booking>()
  spec status = status_under(docket.applied, fixture.id)
  spec ids_differ = sheet.cards.all_distinct(card => card.id)
  prove if ids_differ { cards.all_distinct(card => card.id) }
  for index, card in cards {
    invariant every booking in bookings {
      not is_voided(code, status, booking.offense is not :yellow)
        and any shown in sheet.cards { is_booking_of(code, docket.applied, sheet, shown, booking) }
    }

    invariant every done in cards[..index] {
      is_voided(code, status, done.color is :red)
        or bookings.any(booking => booking.card == done.id)
    }

    invariant every booking in bookings { cards[..index].any(done => done.id == booking.card) }
    invariant if ids_differ { bookings.all_distinct(booking => booking.card) }
    invariant bans_once_for_yellows(bookings)
    invariant every booking in bookings {
      if is_ban_for_yellows(booking) {
        yellows(cards[..index], booking.player) >= min(2, yellows(cards, booking.player))
          and yellows(cards[..index], booking.player) >= 1
      }
    }

    offense = offense_of(card, cards[..index])
    if is_annulled and not survives_annulment(code.annulled_cards, offense) { continue }

    ban = @ban_for(code, docket, cards, card, offense)
    side = sheet.side_of(card.player)
    booking = Booking { card: card.id, player: card.player, side, offense, ban }
    prove if ids_differ and offense is :yellow {
      (yellows(cards, card.player) > 1)
        == cards.any(other => other.id != card.id and is_her_yellow(other, card.player))
    }

    prove if ids_differ {
      cards.any(other => other.id != card.id and is_her_yellow(other, card.player))
        == sheet.cards.any(other => is_other_yellow(docket.applied, other, booking))
    }

    prove if ids_differ { is_due_ban(code.bans, docket.applied, sheet.cards, booking) }
    bookings.push(booking)
  }

  bookings
}

// Returns the ban that one of a match's standing cards brings, and counts it if it's a lone yellow.
fn YellowTally.ban_for(
  edit self,
  code: Code,
  docket: Docket,
  cards: [Card],
  card: Card,
  offense: Offense,
) -> u32 {
  match offense {
    :red => docket.ban_for(card.id) else code.bans.red
    :second_yellow => {
      first = cards.first_where(other => is_her_yellow(other, card.player))
        else panic("this is her second")
      docket.ban_for_either(first.id, card.id) else code.bans.second_yellow
    }
    // The two yellows of a sending-off are punished by its one ban, and don't count again.
    :yellow if yellows(cards, card.player) > 1 => 0
    :yellow => {
      automatic_ban = @count(code, card.player)
      docket.ban_for(card.id) else automatic_ban
    }
  }
}

// Counts one yellow card, and returns the ban that it brings.
fn YellowTally.count(edit self, code: Code, player: Str) -> u32 {
  rule = code.bans.accumulation else return 0
  edit count = @counts.get_or_insert(player, 0)
  count += 1
  if count % rule.yellows == 0 { rule.matches } else { 0 }
}

pub fn is_her_yellow(card: Card, player: Str) -> Bool {
  card.player == player and card.color is :yellow
}

fn yellows(cards: [Card], player: Str) -> Int { cards.count(card => is_her_yellow(card, player)) }

fn offense_of(card: Card, earlier: [Card]) -> Offense {
  match card.color {
    :red => :red
    :yellow => if yellows(earlier, card.player) == 1 { :second_yellow } else { :yellow }
  }
}

pub table survives_annulment(rule: AnnulledCards, offense: Offense) -> Bool {
  :all_stand          | _       => true
  :sendings_off_stand | :yellow => false
  :sendings_off_stand | _       => true
  :none_stand         | _       => false
}
