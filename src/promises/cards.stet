// Which cards stand, and the ban that each one brings.
part of promises

// A card is booked unless one of these rulings rescinds it or voids it, and nothing else is booked.
pub spec fn books_the_cards(
  code: Code,
  rulings: [Ruling],
  fixture: Fixture,
  bookings: [Booking],
) -> Bool {
  opaque
  sheet = fixture.sheet else return bookings.size == 0
  status = status_under(rulings, fixture.id)
  every booking in bookings {
    not is_voided(code, status, booking.offense is not :yellow)
      and any card in sheet.cards { is_booking_of(code, rulings, sheet, card, booking) }
  }
    and every card in sheet.cards {
      is_rescinded(rulings, card.id)
        or is_voided(code, status, card.color is :red)
        or bookings.any(booking => booking.card == card.id)
    }
    and if sheet.cards.all_distinct(card => card.id) {
      bookings.all_distinct(booking => booking.card)
    } else {
      true
    }
}

pub spec fn is_voided(code: Code, status: Status, is_sending_off: Bool) -> Bool {
  status is :annulled
    and (code.annulled_cards is :none_stand
      or (code.annulled_cards is :sendings_off_stand and not is_sending_off))
}

// The booking is this card of the sheet, as these rulings leave it.
pub spec fn is_booking_of(
  code: Code,
  rulings: [Ruling],
  sheet: Sheet,
  card: Card,
  booking: Booking,
) -> Bool {
  booking.card == card.id
    and not is_rescinded(rulings, card.id)
    and booking.player == (reassigned_to(rulings, card.id) else card.player)
    and (booking.side is :home) == sheet.home_lineup.has(booking.player)
    and (booking.offense is :red) == (card.color is :red)
    and (not sheet.cards.all_distinct(each => each.id)
      or is_due_ban(code.bans, rulings, sheet.cards, booking))
}

// This leaves open which yellow is a second one, and which completes an accumulation.
pub spec fn is_due_ban(bans: Bans, rulings: [Ruling], cards: [Card], booking: Booking) -> Bool {
  ruled = ruled_ban(rulings, booking.card)
  match booking.offense {
    :red => booking.ban == (ruled else bans.red)
    :second_yellow => any first in cards {
      is_other_yellow(rulings, first, booking)
        and booking.ban
          == (ruled_ban_for_pair(rulings, first.id, booking.card) else bans.second_yellow)
    }
    :yellow => {
      if cards.any(card => is_other_yellow(rulings, card, booking)) { return booking.ban == 0 }
      if ruled is some(matches) { return booking.ban == matches }
      booking.ban == 0 or (bans.accumulation is some(rule) and booking.ban == rule.matches)
    }
  }
}

// The card is another yellow that these rulings leave the booked player with.
pub spec fn is_other_yellow(rulings: [Ruling], card: Card, booking: Booking) -> Bool {
  card.id != booking.card
    and card.color is :yellow
    and not is_rescinded(rulings, card.id)
    and booking.player == (reassigned_to(rulings, card.id) else card.player)
}

// However many yellows a player has in one match, only one of them bans her.
pub spec fn bans_once_for_yellows(bookings: [Booking]) -> Bool {
  every later in 0..bookings.size {
    every earlier in 0..later {
      bookings[earlier].player != bookings[later].player
        or not is_ban_for_yellows(bookings[earlier])
        or not is_ban_for_yellows(bookings[later])
    }
  }
}

pub spec fn is_ban_for_yellows(booking: Booking) -> Bool {
  booking.offense is not :red and booking.ban > 0
}

spec fn brings_a_ban(outcome: Outcome, player: Text) -> Bool {
  any booking in outcome.bookings { booking.player == player and booking.ban > 0 }
}

pub spec fn is_banned_at(outcomes: [Outcome], player: Text, kickoff: Moment) -> Bool {
  any outcome in outcomes { outcome.kickoff == kickoff and brings_a_ban(outcome, player) }
}

pub spec fn is_banned_for(bookings: [Booking], player: Text, card: Text) -> Bool {
  any booking in bookings {
    booking.player == player and booking.ban > 0 and booking.card == card
  }
}
