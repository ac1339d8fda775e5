// Compares each chain with what the model says that its result rests on.
import random
import ./bookings { Offense }
import ./changes { Change }
import ./forfeits { revise }
import ./league { without }
import ./model { Ground, final_model, last_revised }
import ./random_edits { edited }
import ./random_seasons { card_of, softened_season, softened_season_without_options }
import ./rulings { Ruling }
import ./season { Card, Fixture }

fn fixture_of(ruling: Ruling) -> Text? {
  match ruling.decision {
    :annul(it) => it.fixture
    :forfeit(it) => it.fixture
    :amend_score(it) => it.fixture
    :protest(it) => it.fixture
    else => none
  }
}

// A revocation is about whatever the ruling that it revokes is about.
fn is_about(season: Season, ruling: Ruling, ground: Ground) -> Bool {
  target = season.rulings.first_where(other => other.id == ruling.revokes()) else ruling
  match ground {
    :fixture(id) => fixture_of(target) == id
    :no_clearance(player, since, until) =>
      target.decision is :clear(it) and it.player == player and since <= target.issued < until
    :ban(card, player, offense, id) => {
      shown_in = season.fixtures.first_where(fixture => fixture.id == id) else panic("it's known")
      season.fixtures.any(fixture => {
        counts_too = (offense == :second_yellow and fixture.id == id)
          or (offense == :yellow and fixture.kickoff <= shown_in.kickoff)
        fixture.sheet is some(sheet) and sheet.cards.any(other => {
          (other.id == card or (counts_too and was_her_yellow(season, other, player)))
            and (card_of(target) == other.id
              or (fixture_of(target) == fixture.id and can_void(season, fixture, offense)))
        })
      })
    }
  }
}

fn was_her_yellow(season: Season, card: Card, player: Str) -> Bool {
  card.color == :yellow
    and (card.player == player
      or season.rulings.any(
        ruling => ruling.decision is :reassign(it) and it.card == card.id and it.player == player
      ))
}

fn can_void(season: Season, fixture: Fixture, offense: Offense) -> Bool {
  rule = season.code.annulled_cards
  (rule == :none_stand or (rule == :sendings_off_stand and offense == :yellow))
    and season.rulings.any(ruling => ruling.decision is :annul(it) and it.fixture == fixture.id)
}

// Returns the rulings on what the match would rest on, now and in the last revision, if these were
// struck from the records.
fn behind(season: Season, fixture: Str, struck: [Ruling] = []) -> List<Ruling> {
  records = without(season, struck)
  var grounds = Set<Ground>()
  for each in final_model(records).matches + last_revised(records).matches {
    if each.id == fixture { grounds.add_all(each.rests_on) }
  }

  season.rulings.filter(ruling => grounds.any(ground => is_about(season, ruling, ground)))
}

test "a change names every ruling on the cards and matches that it rests on" (seed: u64) {
  var rng = random.new(seed)
  season = softened_season(edit rng)
  for change in revise(season).changes {
    expect behind(season, change.fixture).all(ruling => change.rulings.has(ruling))
    expect change.rulings == season.rulings
      .filter(ruling => change.rulings.has(ruling))
      .sorted_by(ruling => ruling.issued)
  }
}

test "after edits, a change names the rulings on what it rests on in either record" (seed: u64) {
  var rng = random.new(seed)
  last = softened_season(edit rng)
  season = edited(edit rng, last)
  changes = revise(season, since: last).changes
  for records in [last, season] {
    with_every_ruling = Season { ..records, rulings: season.rulings }
    for each in final_model(records).matches {
      change = changes.first_where(change => change.fixture == each.id) else continue
      expect season.rulings
        .filter(ruling => each.rests_on.any(ground => is_about(with_every_ruling, ruling, ground)))
        .all(ruling => change.rulings.has(ruling))
    }
  }
}

// Returns the named rulings that the match rests on under no choice of rulings at all.
fn without_bearing(season: Season, change: Change) -> List<Ruling> {
  var left = copy change.rulings
  for choice in 0..(1 << season.rulings.size) {
    if left.is_empty() { break }

    var struck = List<Ruling>()
    for at, ruling in season.rulings {
      if ((choice >> at) & 1) == 1 { struck.push(ruling) }
    }

    bearing = behind(season, change.fixture, struck)
    left.retain(ruling => not bearing.has(ruling))
  }

  left
}

// Reprieves take each card and match at its worst, though one choice of rulings may not make them
// all so. That names a ruling too many in about one change in 2,000, and so this test has fixed
// seeds and lists those. In seed 1164, two yellows in a match could each bring a ban, but not both.
// In seed 1517, a ruling moves a card to the player who has it, which is taken to put it in doubt.
// The seeds' seasons change with any draw in `softened_season_without_options`, or in what it
// calls.
test "a change names no ruling that has no bearing on it" {
  set_time_limit(120s)
  var needless = List<Text>(), sparing = 0
  for seed in 0..5000 {
    var rng = random.new(u64(seed))
    season = softened_season_without_options(edit rng)
    if season.rulings.size > 8 { continue }  // Every choice of them may have to be tried.

    for change in revise(season).changes {
      if change.rulings.size > behind(season, change.fixture).size { sparing += 1 }
      needless += without_bearing(season, change)
        .map(ruling => "{seed} {change.fixture} {ruling.id}")
    }
  }

  expect needless == ["1164 M8 S2", "1164 M8 S3", "1517 M7 S1", "1517 M9 S1"]
  expect sparing >= 100
}
