import random
import ./league {
  annul, played, reassign, red, replayed, rescind, revoke, season_of, set_ban, yellow,
}
import ./random_edits { struck_at_random }
import ./random_seasons { random_season, two_yellows_season }
import ./season { Season }

fn possible_bookings(season: Season) -> List<Booking> {
  var possible = Possibilities.new(season.rulings), bookings = List<Booking>()
  for fixture in season.fixtures_in_order() { bookings += possible.book(season.code, fixture) }
  bookings
}

// Lists the longest bans that the cards could bring. Each list of cards is one match's.
fn longest(matches: [List<Card>], rulings: [Ruling]) -> Text {
  fixtures = List.filled_by(matches.size, at => played(at + 1, "A", "B", cards: matches[at]))
  possible_bookings(season_of(fixtures, rulings))
    .map(booking => "{booking.card} {booking.player} {booking.ban}")
    .join(", ")
}

test "a red card could bring its longest ban to anyone who ever held it" {
  matches: List<List<Card>> = [[red("C1", "a1")]]
  expect longest(matches, [each(rescind(11, "C1"), set_ban(11, "C1", 1))]) == "C1 a1 2"
  expect longest(matches, [set_ban(11, "C1", 4), revoke(12, "R11"), reassign(13, "C1", "a2")])
    == "C1 a2 4, C1 a1 4"
}

test "a yellow card that may not count leaves it open which later one brings the ban" {
  matches = List.filled_by(3, at => List.filled(1, yellow("Y{at + 1}", "a1")))
  expect longest(matches, []) == "Y2 a1 1"
  expect longest(matches, [each(rescind(40, "Y1"), annul(40, "M1"))]) == "Y2 a1 1, Y3 a1 1"
}

test "a ban that's set on the first of two yellows could be its own only if the pair could break" {
  matches: List<List<Card>> = [[yellow("Y1", "a1"), yellow("Y2", "a1")]]
  expect longest(matches, [set_ban(11, "Y1", 3)]) == "Y2 a1 3"
  expect longest(matches, [set_ban(11, "Y1", 3), rescind(12, "Y2")]) == "Y1 a1 3, Y2 a1 3"
}

test "no choice of rulings brings a longer ban, and with no rulings the bans are exact" (
  seed: u64,
) {
  var rng = random.new(seed)
  for round in 0..7 {
    season = if round < 5 { random_season(edit rng) } else { two_yellows_season(edit rng) }
    possible = possible_bookings(season)
    for ban in bans(struck_at_random(edit rng, season, [])) {
      expect possible.any(
        it => (it.card, it.player) == (ban.card, ban.player) and it.ban >= ban.ban
      )
    }

    unruled = Season { ..season, rulings: [] }
    expect possible_bookings(unruled) == bans(unruled)
  }
}

fn bans(season: Season) -> List<Booking> {
  replayed(season).outcomes.flat_map(outcome => outcome.bookings.filter(booking => booking.ban > 0))
}
