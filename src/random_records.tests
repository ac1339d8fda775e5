// Draws the pieces that the random seasons and edits are made of. The fixed seeds in chains.tests
// depend on all of these but `with_options`, as random_seasons.tests explains.
import random { Rng }
import ./code { Accumulation, AnnulledCards, Bans, Code, Points, ServedIn, Tiebreak }
import ./league {
  amend_score, annul, award, clear, day, protest, reassign, red, rescind, reserve, revoke, set_ban,
  strict_code, yellow,
}
import ./results { Offender }
import ./rulings { Ruling }
import ./season { Card, Fixture, Score, Season, Sheet }

pub fn pick<T: Copy>(edit rng: Rng, items: [T]) -> T {
  rng.choice(items) else panic("there's a choice")
}

pub fn up_to(edit rng: Rng, most: u8) -> u32 { u32(rng.between(0, most)) }

pub fn days(time: Moment) -> Int { (time - day(0)).seconds() / 24h.seconds() }

pub fn random_code(edit rng: Rng) -> Code {
  accumulation = Accumulation { yellows: rng.between(1, 3), matches: pick(edit rng, [1, 1, 2]) }
  var tiebreaks = copy Tiebreak.all
  rng.shuffle(edit tiebreaks)
  var fines = strict_code().fines
  if rng.chance(0.2) { fines.yellow = 0 }

  Code {
    // With so few points to be had, teams are often level.
    points: pick(edit rng, [strict_code().points, Points { win: 1, draw: 0, loss: 0, forfeit: 0 }]),
    tiebreaks: copy tiebreaks[..rng.between(0, 4)],
    fines,
    forfeit_goals: 3,
    bigger_win_stands: rng.chance(0.5),
    bans: Bans {
      red: up_to(edit rng, 2),
      second_yellow: pick(edit rng, [1, 1, 2]),
      accumulation: if rng.chance(0.9) { accumulation } else { none },
    },
    served_in: ServedIn {
      annulled: rng.chance(0.3),
      own_forfeit: rng.chance(0.3),
      opponent_forfeit: rng.chance(0.6),
      walkover: rng.chance(0.5),
    },
    annulled_cards: pick(edit rng, AnnulledCards.all),
    good_faith_protects: rng.chance(0.5),
  }
}

pub fn random_sheet(edit rng: Rng, season: Season, fixture: Fixture) -> Sheet {
  home_lineup = random_lineup(edit rng, season, fixture.home, fixture.kickoff)
  away_lineup = random_lineup(edit rng, season, fixture.away, fixture.kickoff)
  var cards = List<Card>()
  for player in home_lineup + away_lineup {
    id = "{fixture.id}{player}"
    match rng.below(12) {
      0 => cards.push(red(id, player))
      1..=2 => cards.push(yellow(id, player))
      3 => cards += [
        yellow(id, player),
        pick(edit rng, [yellow("{id}+", player), red("{id}+", player)]),
      ]
      else => {}
    }
  }

  Sheet {
    score: Score { home: up_to(edit rng, 5), away: up_to(edit rng, 5) },
    home_lineup: if home_lineup.is_empty() { [reserve(fixture.home)] } else { home_lineup },
    away_lineup: if away_lineup.is_empty() { [reserve(fixture.away)] } else { away_lineup },
    cards,
  }
}

fn random_lineup(edit rng: Rng, season: Season, team: Str, kickoff: Moment) -> List<Text> {
  var lineup = List<Text>()
  for player in season.players {
    if player.name == reserve(player.team) { continue }
    if player.team_at(kickoff) == team and rng.chance(0.5) { lineup.push(player.name) }
  }

  lineup
}

pub fn random_ruling(edit rng: Rng, season: Season) -> Ruling? {
  fixture = pick(edit rng, season.fixtures)
  issued = days(fixture.kickoff) + pick(edit rng, [0, 5, 10, 15, 25, 90])
  match rng.below(10) {
    0..=1 => return annul(issued, fixture.id)
    2 => return award(issued, fixture.id, pick(edit rng, Offender.all))
    3..=4 => return clear(issued, pick(edit rng, ["a1", "a2", "b1"]))
    5..=6 => {
      target = try rng.choice(season.rulings.filter(ruling => ruling.decision is not :revoke(_)))
      return revoke(days(target.issued) + 5 * rng.below(6), target.id)
    }
    else => {}
  }

  sheet = try fixture.sheet
  card = rng.choice(sheet.cards) else return amend_score(issued, fixture.id, up_to(edit rng, 5), 0)
  match rng.below(3) {
    0 => rescind(issued, card.id)
    1 => set_ban(issued, card.id, up_to(edit rng, 3))
    else => reassign(issued, card.id, pick(edit rng, sheet.lineup(sheet.side_of(card.player))))
  }
}

// The options are the rules that a code may leave out, which are the deadline and paying off. This
// draws both, and adds some protests.
pub fn with_options(edit rng: Rng, take season: Season) -> Season {
  season.code.forfeit_serves_ban = rng.chance(0.5)
  season.code.protest_days = if rng.chance(0.6) { pick(edit rng, [2, 5, 10, 15, 30]) } else { none }
  for fixture in season.fixtures {
    while rng.chance(0.12) {
      issued = days(fixture.kickoff) + pick(edit rng, [-5, 0, 5, 5, 10, 15])
      id = "P{season.rulings.size}"
      season.rulings.push(Ruling { ..protest(issued, fixture.id), id })
      while rng.chance(0.5) {
        revocation = revoke(issued + pick(edit rng, [0, 10, 20, 30, 90]), id)
        season.rulings.push(Ruling { ..revocation, id: "P{season.rulings.size}" })
      }
    }
  }

  season
}

// Settles some of the sheets and rulings, so that the rest are new or late.
pub fn partly_settled(edit rng: Rng, take season: Season) -> Season {
  share_of_sheets = pick(edit rng, [0.5, 0.8, 1.0])
  share_of_rulings = pick(edit rng, [0.0, 0.5])
  for edit ruling in season.rulings { ruling.settled = rng.chance(share_of_rulings) }
  for edit fixture in season.fixtures {
    if edit fixture.sheet is some(sheet) { sheet.settled = rng.chance(share_of_sheets) }
  }

  season
}
