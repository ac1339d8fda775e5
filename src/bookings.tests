import ./league { annul, played, reassign, red, rescind, revoke, set_ban, strict_code, yellow }
import ./rulings { Ruling }

// Lists each card that stands, with its player and its ban. Each list of cards is one match's.
fn booked(matches: [List<Card>], rulings: [Ruling] = [], code: Code = strict_code()) -> Text {
  docket = Docket.new(rulings)
  var tally = YellowTally {}, bookings = List<Booking>()
  for index, cards in matches {
    bookings += tally.book(code, docket, played(index + 1, "A", "B", cards: cards))
  }

  bookings.map(booking => "{booking.card} {booking.player} {booking.ban}").join(", ")
}

fn single_yellows(count: Int) -> List<List<Card>> {
  List.filled_by(count, index => [yellow("Y{index + 1}", "a1")])
}

test "every second yellow of the season brings a ban" {
  expect booked(single_yellows(4)) == "Y1 a1 0, Y2 a1 1, Y3 a1 0, Y4 a1 1"

  var lenient = strict_code()
  lenient.bans.accumulation = none
  expect booked(single_yellows(2), [], lenient) == "Y1 a1 0, Y2 a1 0"
}

test "rescinding a yellow moves the ban to a later one" {
  expect booked(single_yellows(3), [rescind(40, "Y1")]) == "Y2 a1 0, Y3 a1 1"
}

test "two yellows in a match are a sending-off, until one is rescinded" {
  matches: List<List<Card>> = [[yellow("Y1", "a1"), yellow("Y2", "a1")], [yellow("Y3", "a1")]]
  expect booked(matches) == "Y1 a1 0, Y2 a1 1, Y3 a1 0"
  expect booked(matches, [rescind(40, "Y1")]) == "Y2 a1 0, Y3 a1 1"
}

test "a ruling changes a card's ban or its player" {
  matches: List<List<Card>> = [[red("C1", "a1")]]
  expect booked(matches) == "C1 a1 2"
  expect booked(matches, [set_ban(11, "C1", 4), reassign(12, "C1", "a2")]) == "C1 a2 4"
  expect booked(matches, [rescind(11, "C1"), set_ban(12, "C1", 4)]) == ""
  expect booked(matches, [rescind(11, "C1"), revoke(12, "R11")]) == "C1 a1 2"
}

test "a sending-off has the latest ban that's set on either yellow, until the pair is broken up" {
  matches: List<List<Card>> = [[yellow("Y1", "a1"), yellow("Y2", "a1")]]
  both = [set_ban(12, "Y1", 2), set_ban(11, "Y2", 3)][..]
  expect booked(matches, both) == "Y1 a1 0, Y2 a1 2"
  expect booked(matches, both + [Ruling { ..set_ban(12, "Y2", 4), id: "S12" }])
    == "Y1 a1 0, Y2 a1 4"
  expect booked(matches, both + [revoke(13, "R12")]) == "Y1 a1 0, Y2 a1 3"
  expect booked(matches, both + [annul(13, "M1")]) == "Y2 a1 2"
  expect booked(matches, both + [rescind(13, "Y1")]) == "Y2 a1 3"
  expect booked(matches, both + [reassign(13, "Y2", "a2")]) == "Y1 a1 2, Y2 a2 3"

  apart: List<List<Card>> = [[yellow("Y1", "a2"), yellow("Y2", "a1")]]
  expect booked(apart, both + [reassign(13, "Y1", "a1")]) == "Y1 a1 0, Y2 a1 2"
}

test "a yellow before a red keeps a ban of its own" {
  expect booked([[yellow("Y1", "a1"), red("C1", "a1")]], [set_ban(11, "Y1", 1)])
    == "Y1 a1 1, C1 a1 2"
}

test "the code says which cards survive an annulment" {
  matches: List<List<Card>> = [[yellow("Y1", "a1"), yellow("Y2", "a1"), red("C1", "b1")]]
  rule = each(AnnulledCards.all)
  expect booked(matches, [annul(11, "M1")], Code { ..strict_code(), annulled_cards: rule })
    == match rule {
      :all_stand => "Y1 a1 0, Y2 a1 1, C1 b1 2"
      :sendings_off_stand => "Y2 a1 1, C1 b1 2"
      :none_stand => ""
    }
}
