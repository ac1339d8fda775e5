// Makes seasons that are small and crowded, so that bans, forfeits and rulings run into each other.
// Rulings often tie with a kickoff, a closing or each other, and nothing is listed in time order.
//
// Use `random_season`, unless a test needs more of something than that gives. Each kind is listed
// under the one that it's built on. All are valid records, apart from those marked "may be
// refused".
//
//   Kind                               Use it for
//   crowded_season                     Nothing by itself, since it's private
//     random_season                    Any rule. Nothing in it is settled
//       reassigned_cards_season        Cards that rulings move (may be refused)
//       early_annulment_season         Annulments from before kickoff (may be refused)
//       early_clearance_season         Cleared players (half are built on sparse_season)
//       good_faith_season              Good faith
//         deadline_season              Matches that close
//         unfinished_season            The bans to serve in matches that are still to come
//           return_to_play_season      Coming fixtures, with transfers and clearances among them
//     softened_season_without_options  The fixed seeds in chains.tests
//       softened_season                Chains, and changes and fines since what's settled
//   sparse_season                      Chains that lack a ruling, which a crowded season would hide
//     two_yellows_season               Rulings on a sending-off for two yellows
//
// "A change names no ruling that has no bearing on it", in chains.tests, lists what it finds for
// fixed seeds of `softened_season_without_options`. So adding, removing or reordering a draw in
// that, in `crowded_season` or in anything that they call gives those seeds other seasons, and the
// list has to be worked out again. The last test in rules.tests has a fixed seed for
// `random_season` too, but only asks that every verdict turns up.
import random { Rng }
import ./league {
  amend_score, annul, award, clear, day, reassign, red, rescind, revoke, season_of, set_ban,
  unplayed, yellow,
}
import ./model { excess_cards }
import ./random_records {
  days, partly_settled, pick, random_code, random_ruling, random_sheet, up_to, with_options,
}
import ./results { Offender }
import ./rulings { Rescind, Ruling }
import ./season { Fixture, Season, Sheet, Transfer }

// Makes nine rounds of A's matches, with many cards and a few rulings. It has no deadline, protests
// or paying off.
fn crowded_season(edit rng: Rng) -> Season {
  var season = Season { ..season_of([]), code: random_code(edit rng) }
  if rng.chance(0.3) {
    season.players[0].transfers = [Transfer { to: "B", at: day(40) }]
    if rng.chance(0.3) {
      season.players[0].transfers.insert(0, Transfer { to: "C", at: day(65) })
    }
  }

  for number in 1..=9 {
    opponent = pick(edit rng, ["B", "B", "C"])
    season.fixtures.push(
      if rng.chance(0.5) {
        unplayed(number, "A", opponent)
      } else {
        unplayed(number, opponent, "A")
      }
    )

    // The other two teams sometimes kick off at the same time.
    if rng.chance(0.2) {
      other = if opponent == "B" { "C" } else { "B" }
      season.fixtures.push(Fixture { ..unplayed(number, other, "D"), id: "N{number}" })
    }
  }

  for at in 0..season.fixtures.size {
    if rng.chance(0.9) {
      season.fixtures[at].sheet = random_sheet(edit rng, season, season.fixtures[at])
    }
  }

  for number in 0..rng.below(10) {
    ruling = random_ruling(edit rng, season) else continue
    season.rulings.push(Ruling { ..ruling, id: "R{number}" })
  }

  rng.shuffle(edit season.fixtures)
  put_right(season, day(300))
}

// Makes a `crowded_season` that may also have a deadline, protests and paying off.
pub fn random_season(edit rng: Rng) -> Season { with_options(edit rng, crowded_season(edit rng)) }

// Makes a `random_season` in which many cards are moved to a teammate, who may be left with too
// many.
pub fn reassigned_cards_season(edit rng: Rng) -> Season {
  var season = random_season(edit rng)
  for fixture in season.fixtures {
    sheet = fixture.sheet else continue
    for card in sheet.cards {
      if rng.chance(0.5) { continue }

      issued = days(fixture.kickoff) + 5
      teammate = pick(edit rng, sheet.lineup(sheet.side_of(card.player)))
      season.rulings.push(Ruling { ..reassign(issued, card.id, teammate), id: "T{card.id}" })
      next = pick(edit rng, [
        annul(issued, fixture.id),
        rescind(issued, card.id),
        reassign(issued, card.id, card.player),
        revoke(issued, "T{card.id}"),
      ])
      if rng.chance(0.4) { season.rulings.push(Ruling { ..next, id: "U{card.id}" }) }
    }
  }

  season
}

// Makes a `random_season` in which a few matches are annulled around their kickoffs, and then ruled
// on again.
pub fn early_annulment_season(edit rng: Rng) -> Season {
  var season = random_season(edit rng)
  for fixture in season.fixtures {
    if rng.chance(0.85) { continue }

    (id, issued) = ("V{fixture.id}", days(fixture.kickoff) + pick(edit rng, [-10, -5, 0]))
    season.rulings.push(Ruling { ..annul(issued, fixture.id), id })
    later = issued + 5 * rng.below(4)
    next =
      pick(edit rng, [annul(later, fixture.id), award(later, fixture.id, :home), revoke(later, id)])
    if rng.chance(0.6) { season.rulings.push(Ruling { ..next, id: "U{fixture.id}" }) }
  }

  put_right(season, day(300))
}

// Makes a partly settled `random_season` or `sparse_season`, in which players are cleared early,
// and later rulings move, lengthen or restore the bans that they get afterwards. Good faith seldom
// protects them.
pub fn early_clearance_season(edit rng: Rng) -> Season {
  var season = if rng.chance(0.5) { sparse_season(edit rng) } else { random_season(edit rng) }
  season.code.good_faith_protects = rng.chance(0.1)
  for player in ["a1", "a2", "b1"] {
    while rng.chance(0.6) {
      (id, issued) = ("K{season.rulings.size}", 5 * rng.below(6))
      season.rulings.push(Ruling { ..clear(issued, player), id })
      if rng.chance(0.3) {
        season.rulings.push(Ruling { ..revoke(issued + 5 * rng.below(12), id), id: "Z{id}" })
      }
    }
  }

  for fixture in season.fixtures {
    sheet = fixture.sheet else continue
    for card in sheet.cards {
      issued = days(fixture.kickoff) + pick(edit rng, [10, 20, 25, 90])
      id = "A{card.id}"
      ruling = pick(edit rng, [
        rescind(issued, card.id),
        set_ban(issued, card.id, 3),
        annul(issued, fixture.id),
      ])
      if rng.chance(0.3) {
        season.rulings.push(Ruling { ..ruling, id })
      } else if rng.chance(0.5) {
        season.rulings += [
          Ruling { ..set_ban(days(fixture.kickoff) + 5, card.id, 0), id },
          Ruling { ..revoke(issued, id), id: "Z{id}" },
        ]
      }
    }
  }

  partly_settled(edit rng, season)
}

// Makes a partly settled `random_season` in which good faith protects, players are often cleared,
// and matches are annulled long after they were played.
pub fn good_faith_season(edit rng: Rng) -> Season {
  var season = random_season(edit rng)
  season.code.good_faith_protects = true
  season.code.served_in.annulled = false
  season.code.served_in.own_forfeit = rng.chance(0.7)
  season.code.bans.red = pick(edit rng, [1, 3])
  for fixture in season.fixtures.filter(fixture => fixture.kickoff <= day(30)) {
    sheet = fixture.sheet else continue
    for card in sheet.cards {
      ruling = clear(days(fixture.kickoff) + 5, card.player)
      season.rulings.push(Ruling { ..ruling, id: "K{card.id}" })
    }
  }

  for number in 4..=8 {
    if rng.chance(0.4) { season.rulings.push(annul(200 + number, "M{number}")) }
  }

  partly_settled(edit rng, season)
}

// Makes a `good_faith_season` in which matches close, and good faith may not protect after all.
pub fn deadline_season(edit rng: Rng) -> Season {
  var season = good_faith_season(edit rng)
  season.code.good_faith_protects = rng.chance(0.3)
  season.code.protest_days = pick(edit rng, [5, 10, 15])
  season
}

// Cuts a `good_faith_season` short, so that it's still under way. Some later matches are already
// awarded, and good faith may not protect.
pub fn unfinished_season(edit rng: Rng) -> Season {
  var season = good_faith_season(edit rng)
  season.code.good_faith_protects = rng.chance(0.5)
  cut = day(10 * rng.between(2, 7))
  today = season.fixtures
      .filter(fixture => fixture.sheet is not none and fixture.kickoff <= cut)
      .map(fixture => fixture.kickoff + 24h * 5)
      .max()
    else day(0)

  season.rulings.retain(ruling => ruling.issued <= today)
  for edit fixture in season.fixtures {
    if fixture.kickoff < today { continue }

    fixture.sheet = none
    ruling = award(days(today), fixture.id, pick(edit rng, Offender.all))
    if rng.chance(0.4) {
      season.rulings.push(Ruling { ..ruling, id: "W{fixture.id}" })
    }
  }

  put_right(season, today)
}

// Makes an `unfinished_season` in which a1 often moves, some later matches are annulled, and
// clearances come and go, even after the latest sheet.
pub fn return_to_play_season(edit rng: Rng) -> Season {
  var season = unfinished_season(edit rng)
  today = season.last_played() else day(0)
  if rng.chance(0.5) {
    transfer = Transfer { to: pick(edit rng, ["B", "C"]), at: today + 24h * rng.between(9, 31) }
    if season.players[0].transfers.is_empty() { season.players[0].transfers.push(transfer) }
  }

  for fixture in season.fixtures {
    if fixture.kickoff > today and rng.chance(0.1) {
      season.rulings.push(Ruling { ..annul(days(today) + 5, fixture.id), id: "V{fixture.id}" })
    }
  }

  for player in ["a1", "a2", "b1"] {
    ruling = clear(days(today) + 5 * rng.below(6), player)
    if rng.chance(0.3) { season.rulings.push(Ruling { ..ruling, id: "L{player}" }) }
  }

  for ruling in season.rulings.filter(ruling => ruling.decision is :clear(_)) {
    revocation = revoke(days(ruling.issued) + 5 * rng.below(12), ruling.id)
    if rng.chance(0.6) {
      season.rulings.push(Ruling { ..revocation, id: "Z{ruling.id}" })
    }
  }

  rng.shuffle(edit season.fixtures)
  season
}

// Makes a partly settled `crowded_season`, usually with its cards softened. The fixed seeds in
// chains.tests depend on each draw.
pub fn softened_season_without_options(edit rng: Rng) -> Season {
  is_softened = rng.chance(0.7)
  var season = crowded_season(edit rng)
  if is_softened { season = with_softened_cards(edit rng, season) }
  partly_settled(edit rng, season)
}

// Makes a `softened_season_without_options`, and then draws a deadline, protests and paying off,
// and what's settled.
pub fn softened_season(edit rng: Rng) -> Season {
  partly_settled(edit rng, with_options(edit rng, softened_season_without_options(edit rng)))
}

// Makes a partly settled season with few cards and many rulings, so that a chain rarely names a
// ruling by accident. Some later matches are amended, so that they have a chain whatever else
// happens.
pub fn sparse_season(edit rng: Rng) -> Season {
  var season = Season { ..season_of([]), code: random_code(edit rng) }
  season.code.bans.red = pick(edit rng, [1, 1, 2])
  for number in 1..=6 {
    var fixture = unplayed(number, "A", "B")
    var sheet = random_sheet(edit rng, season, fixture)
    players = (sheet.home_lineup + sheet.away_lineup).filter(name => ["a1", "a2", "b1"].has(name))
    sheet.cards.clear()
    for player in players {
      if rng.chance(if number == 1 { 0.8 } else { 0.1 }) {
        sheet.cards.push(red("C{number}{player}", player))
      }
    }

    fixture.sheet = sheet
    season.fixtures.push(fixture)
  }

  for number in 0..rng.between(3, 9) {
    ruling = random_ruling(edit rng, season) else continue
    if ruling.decision is not :reassign(_) {
      season.rulings.push(Ruling { ..ruling, id: "R{number}" })
    }
  }

  season = partly_settled(edit rng, with_options(edit rng, season))
  for number in 4..=6 {
    if rng.chance(0.5) {
      season.rulings.push(amend_score(400 + number, "M{number}", 9, 9))
    }
  }

  season
}

// Makes a `sparse_season` whose cards are mostly pairs of yellows, with many rulings on those. Some
// set a ban on one of the two, and others break the pair up or make a new one.
pub fn two_yellows_season(edit rng: Rng) -> Season {
  var season = sparse_season(edit rng)
  var rulings = List<Ruling>()
  for edit fixture in season.fixtures {
    edit sheet = fixture.sheet else continue
    for card in copy sheet.cards {
      if rng.chance(0.2) { continue }

      teammates = sheet.lineup(sheet.side_of(card.player))
      pair = [yellow(card.id, card.player), yellow("{card.id}+", card.player)]
      for _ in 0..rng.below(4) {
        (id, issued) =
          (pick(edit rng, pair).id, days(fixture.kickoff) + pick(edit rng, [5, 15, 90]))
        ruling = match rng.below(6) {
          0 => rescind(issued, id)
          1 => reassign(issued, id, pick(edit rng, teammates))
          else => set_ban(issued, id, up_to(edit rng, 3))
        }

        rulings.push(Ruling { ..ruling, id: "Y{rulings.size}" })
      }

      sheet.cards.retain(other => other.id != card.id)
      sheet.cards += pair
    }
  }

  season.rulings += rulings
  partly_settled(edit rng, put_right(season, day(300)))
}

// Adds rulings that soften most of the cards, so that many results depend on forfeits that don't
// happen.
fn with_softened_cards(edit rng: Rng, take season: Season) -> Season {
  var softened = List<Ruling>()
  for edit fixture in season.fixtures {
    edit sheet = fixture.sheet else continue
    if rng.chance(0.5) and season.rulings.all(ruling => not is_on_card_in(ruling, sheet)) {
      sheet.cards.clear()
    }

    for card in sheet.cards {
      issued = days(fixture.kickoff) + pick(edit rng, [5, 5, 15, 90])
      ruling = pick(edit rng, [
        rescind(issued, card.id),
        set_ban(issued, card.id, 0),
        clear(issued, card.player),
      ])
      if rng.chance(0.7) { softened.push(Ruling { ..ruling, id: "S{softened.size}" }) }
    }
  }

  season.rulings += softened
  season
}

// Rescinds the cards that the rulings have left a player too many of.
fn put_right(take season: Season, issued: Moment) -> Season {
  while excess_cards(season).first() is some((_, card)) {
    season.rulings.push(Ruling {
      id: "X{card.id}",
      issued,
      decision: :rescind(Rescind { card: card.id }),
    })
  }

  season
}

fn is_on_card_in(ruling: Ruling, sheet: Sheet) -> Bool {
  sheet.cards.any(card => card.id == card_of(ruling))
}

pub fn card_of(ruling: Ruling) -> Text? {
  match ruling.decision {
    :rescind(it) => it.card
    :set_ban(it) => it.card
    :reassign(it) => it.card
    else => none
  }
}
