// The rules in NOTES.md, tried on random seasons.
import random
import ./forfeits { Revision, revise }
import ./league { replayed, reserve, settle, without }
import ./ledger { Ledger }
import ./model { clearance_held, closes_at, excess_cards }
import ./random_edits { struck_at_random }
import ./random_seasons {
  deadline_season, early_clearance_season, good_faith_season, random_season, return_to_play_season,
  softened_season, sparse_season, two_yellows_season, unfinished_season,
}
import ./replay { Verdict }
import ./report { report }
import ./returns { ReturnToPlay }
import ./season { Player, Score, Season, Sheet }

fn seasons(seed: u64, count: Int = 5) -> List<Season> {
  var rng = random.new(seed)
  List.filled_by(count, _ => random_season(edit rng))
}

test "a ruling is named by every result that would be different without it" (seed: u64) {
  for season in seasons(seed) {
    for index, ruling in season.rulings {
      var revised = settle(season)
      revised.rulings[index].settled = false
      for change in revise(revised).changes {
        expect change.rulings.any(named => named.id == ruling.id)
      }
    }
  }
}

test "the rulings that a change names are enough to bring it about" (seed: u64) {
  var rng = random.new(seed)
  season = match each(0..6) {
    0 => softened_season(edit rng)
    1 => good_faith_season(edit rng)
    2 => deadline_season(edit rng)
    3 => early_clearance_season(edit rng)
    4 => two_yellows_season(edit rng)
    else => sparse_season(edit rng)
  }

  for change in revise(season).changes {
    unnamed = season.rulings.filter(ruling => not change.rulings.has(ruling))
    if unnamed.is_empty() { continue }

    // The others are struck all at once, at random, and one at a time.
    trials = [without(season, unnamed), struck_at_random(edit rng, season, change.rulings)][..]
      + unnamed.map(ruling => without(season, [ruling]))
    for trial in trials {
      if not excess_cards(trial).is_empty() { continue }  // Such records are refused.

      expect revise(trial).changes
        .any(same => (same.fixture, same.was, same.now) == (change.fixture, change.was, change.now))
    }
  }
}

test "the changes are exactly the results that new rulings moved" (seed: u64) {
  for season in seasons(seed) {
    earlier = Season { ..season, rulings: copy season.rulings[..season.rulings.size / 2] }
    before = replayed(earlier).outcomes
    settled = settle(earlier)
    revision = revise(Season {
      ..settled,
      rulings: settled.rulings + season.rulings[earlier.rulings.size..],
    })

    var moved = List<Text>()
    for index, outcome in revision.outcomes {
      if outcome.result != before[index].result { moved.push(outcome.fixture) }
    }

    expect revision.changes.map(change => change.fixture) == moved
    expect revision.changes.all(change => change.rulings.any(ruling => not ruling.settled))
  }
}

// The sheets come in out of order, and the rulings follow.
test "revising after every entry charges the same as revising once" (seed: u64) {
  for season in seasons(seed, 2) {
    var so_far = Season { ..season, rulings: [] }, ledger = Ledger.new()
    for edit fixture in so_far.fixtures { fixture.sheet = none }

    for index, fixture in season.fixtures {
      so_far.fixtures[index] = fixture
      ledger.enter(revise(so_far))
      so_far = settle(so_far)
    }

    for ruling in season.rulings {
      so_far.rulings.push(ruling)
      if not excess_cards(so_far).is_empty() { continue }  // She waits for a further ruling.

      ledger.enter(revise(so_far))
      so_far = settle(so_far)
    }

    ledger.expect_total(revise(season).fines.charges)
  }
}

test "the order of the records doesn't matter" (seed: u64) {
  var rng = random.new(seed)
  for season in seasons(seed) + [softened_season(edit rng)] {
    var shuffled = copy season
    for edit fixture in shuffled.fixtures {
      edit sheet = fixture.sheet else continue
      rng.shuffle(edit sheet.home_lineup)
      rng.shuffle(edit sheet.away_lineup)
    }

    rng.shuffle(edit shuffled.fixtures)
    rng.shuffle(edit shuffled.players)

    // Rulings that were issued at the same time keep their order, which decides between them.
    shuffled.rulings.sort_by(ruling => -ruling.issued.ms())
    expect revise(shuffled) == revise(season)
  }
}

test "under good faith, no later ruling makes a player cost her club a match" (seed: u64) {
  var rng = random.new(seed)
  for _ in 0..10 {
    season = good_faith_season(edit rng)
    for at, outcome in replayed(season).outcomes {
      if outcome.culprits().is_empty() { continue }

      rulings = season.rulings.filter(ruling => ruling.issued < outcome.kickoff)
      at_kickoff = replayed(Season { ..season, rulings }).outcomes[at]
      expect at_kickoff.result is :annulled
        or outcome.culprits().all(player => at_kickoff.culprits().has(player))
    }
  }
}

test "no later ruling makes a cleared player forfeit a match she was free to play in" (seed: u64) {
  var rng = random.new(seed)
  for _ in 0..5 {
    season = early_clearance_season(edit rng)
    for at, outcome in revise(season).outcomes {
      for player in outcome.culprits() {
        if clearance_held(season, player, outcome.kickoff) is none { continue }

        rulings = season.rulings.filter(ruling => ruling.issued < outcome.kickoff)
        then = replayed(Season { ..season, rulings }).outcomes[at]
        expect then.appearances.any(each => {
          each.player == player and (each.verdict is :forfeit or each.verdict is :annulled)
        })
      }
    }
  }
}

test "nobody forfeits a closed match that she was free to play in by its closing" (seed: u64) {
  var rng = random.new(seed)
  for _ in 0..3 {
    season = deadline_season(edit rng)
    outcomes = revise(season).outcomes
    for at, fixture in season.fixtures_in_order() {
      time = closes_at(season, fixture) else continue
      rulings = season.rulings.filter(ruling => ruling.issued <= time)
      then = replayed(Season { ..season, rulings }).outcomes[at].appearances
      for now in outcomes[at].appearances {
        was_free = then.all(each => each.player != now.player or each.verdict is :cleared(_))
        expect now.verdict != if was_free { :forfeit } else { :closed }
      }
    }
  }
}

// Fields the player in her next match, if she has one, and says whether that forfeits it.
fn forfeits_next_match(take season: Season, revision: Revision, player: Player) -> Bool? {
  next = try revision.outcomes.first_where(outcome => {
    outcome.result is :unplayed
      and [outcome.home, outcome.away].has(player.team_at(outcome.kickoff))
      and season.fixtures.all(fixture => fixture.sheet is none or fixture.kickoff < outcome.kickoff)
  })

  var sheet = Sheet {
    score: Score { home: 1, away: 1 },
    home_lineup: [reserve(next.home)],
    away_lineup: [reserve(next.away)],
  }

  if next.home == player.team_at(next.kickoff) {
    sheet.home_lineup = [player.name]
  } else {
    sheet.away_lineup = [player.name]
  }

  for edit fixture in season.fixtures {
    if fixture.id == next.fixture { fixture.sheet = sheet }
  }

  revise(season).outcomes
    .any(outcome => outcome.fixture == next.fixture and outcome.result is :forfeited(_))
}

test "the bans say exactly who would forfeit her next match by playing in it" (seed: u64) {
  var rng = random.new(seed)
  for _ in 0..3 {
    season = unfinished_season(edit rng)
    revision = revise(season)
    text = report(revision)
    for player in season.players {
      would_forfeit = forfeits_next_match(season, revision, player) else continue
      expect would_forfeit
        == revision.bans.any(ban => ban.player == player.name and ban.cleared_by is none)

      for line in text.lines().filter(line => line.starts_with("  {player.name}: ")) {
        expect line.contains("cleared to play") == not would_forfeit
      }
    }
  }
}

// Plays every coming fixture that has no result, with the player in all of hers but those that she
// skips. Returns the verdict on each of those that she was suspended for.
fn verdicts_if_she_skips(take season: Season, name: Str, skipped: [Text]) -> Map<Text, Verdict> {
  player = season.players.first_where(player => player.name == name) else panic("she's a player")
  today = season.last_played() else panic("she was booked")
  coming = replayed(season).outcomes
    .filter(outcome => outcome.result is :unplayed and outcome.kickoff > today)
    .map(outcome => outcome.fixture)

  for edit fixture in season.fixtures {
    if not coming.has(fixture.id) { continue }

    lineups = [fixture.home, fixture.away].map(team => {
      plays = team == player.team_at(fixture.kickoff) and not skipped.has(fixture.id)
      if plays { player.name } else { reserve(team) }
    })

    fixture.sheet = Sheet {
      score: Score { home: 1, away: 1 },
      home_lineup: [lineups[0]],
      away_lineup: [lineups[1]],
    }
  }

  var verdicts = Map<Text, Verdict>()
  for outcome in revise(season).outcomes.filter(outcome => coming.has(outcome.fixture)) {
    for appearance in outcome.appearances { verdicts[outcome.fixture] = appearance.verdict }
  }

  verdicts
}

test "a club that follows the report forfeits nothing, and rests her no more than it must" (
  seed: u64,
) {
  var rng = random.new(seed)
  for _ in 0..5 {
    var season = return_to_play_season(edit rng)

    // These could excuse an appearance that she had no right to.
    season.code.good_faith_protects = false
    season.code.protest_days = none
    revision = revise(season)
    for player in Set.of(revision.bans.map(ban => ban.player)) {
      // A player with no line plays in everything.
      plan = revision.returns.first_where(each => each.player == player)
        else ReturnToPlay { player }
      misses = plan.misses.map(missed => missed.fixture)
      expect verdicts_if_she_skips(season, plan.player, misses)
        .values()
        .all(it => it is :cleared(_))
      for at, missed in misses {
        expect verdicts_if_she_skips(season, plan.player, misses[..at]).get(missed) == :forfeit
      }
    }
  }
}

// The records' times are whole days, so a second's delay only breaks their ties with the kickoffs.
test "a ruling at the moment of a kickoff is the same as one just after it" (seed: u64) {
  var rng = random.new(seed)
  for drawn in seasons(seed) + [softened_season(edit rng)] {
    // It would also break their ties with the closings, so those are kept from having any.
    var season = copy drawn
    if season.code.protest_days is some(days) and days % 5 == 0 {
      season.code.protest_days = days + 1
    }

    var delayed = copy season
    for edit ruling in delayed.rulings { ruling.issued += 1s }

    var revision = revise(season)
    for edit change in revision.changes {
      for edit ruling in change.rulings { ruling.issued += 1s }
    }

    expect revise(delayed) == revision
  }
}

test "the random seasons reach every verdict, and forfeits that cause others" {
  revisions = seasons(1, 200).map(season => revise(season))
  verdicts = revisions
    .flat_map(revision => revision.outcomes)
    .flat_map(outcome => outcome.appearances.map(appearance => appearance.verdict))
  expect verdicts.has(:forfeit) and verdicts.has(:good_faith) and verdicts.has(:annulled)
  expect verdicts.any(verdict => verdict is :cleared_at_kickoff(_))
  expect verdicts.has(:closed) and verdicts.any(verdict => verdict is :cleared(_))
  expect revisions
    .flat_map(revision => revision.changes)
    .any(change => change.grounds.any(step => step.event is :not_served(:forfeited(_))))
}
