// A small league for the tests to build seasons from. Teams are A to D, and A's players are a1 to
// a3.
import ./code { Accumulation, Bans, Code, Points, ServedIn, Tariff }
import ./replay { Replay, replay }
import ./results { Offender }
import ./ruling_index { RulingIndex }
import ./rulings {
  AmendScore, Annul, Award, Clear, Decision, Protest, Reassign, Rescind, Revoke, Ruling, SetBan,
}
import ./season { Card, Fixture, Player, Score, Season, Sheet }

pub fn day(number: Int) -> Moment { Moment.epoch() + 24h * number }

pub fn squad(team: Str) -> List<Text> { [1, 2, 3].map(number => "{team.lower_ascii()}{number}") }

// The random seasons never book this player, so she can fill any lineup.
pub fn reserve(team: Str) -> Text { squad(team)[2] }

pub fn strict_code() -> Code {
  Code {
    points: Points { win: 3, draw: 1, loss: 0, forfeit: -1 },
    tiebreaks: [:goal_difference, :goals_for],
    forfeit_goals: 5,
    bigger_win_stands: true,
    bans: Bans { red: 2, second_yellow: 1, accumulation: Accumulation { yellows: 2, matches: 1 } },
    served_in: ServedIn {
      annulled: false,
      own_forfeit: false,
      opponent_forfeit: true,
      walkover: false,
    },
    annulled_cards: :sendings_off_stand,
    good_faith_protects: false,
    fines: Tariff { yellow: 2.50, second_yellow: 7, red: 20, forfeit: 100 },
  }
}

pub fn season_of(fixtures: [Fixture], rulings: [Ruling] = []) -> Season {
  teams: List<Text> = ["A", "B", "C", "D"]
  players = teams.flat_map(team => squad(team).map(name => Player { name, team }))
  Season { code: strict_code(), teams, players, fixtures: copy fixtures, rulings: copy rulings }
}

// Match number n is called Mn, and kicks off on day 10n.
pub fn unplayed(number: Int, home: Str, away: Str) -> Fixture {
  Fixture { id: "M{number}", kickoff: day(10 * number), home, away }
}

// Everybody plays, except those who are `out`.
pub fn played(
  number: Int,
  home: Str,
  away: Str,
  score: (u32, u32) = (2, 1),
  out: [Str] = [],
  cards: [Card] = [],
) -> Fixture {
  sheet = Sheet {
    score: Score { home: score.0, away: score.1 },
    home_lineup: squad(home).filter(name => not out.has(name)),
    away_lineup: squad(away).filter(name => not out.has(name)),
    cards: copy cards,
  }

  Fixture { ..unplayed(number, home, away), sheet }
}

pub fn yellow(id: Str, player: Str) -> Card { Card { id, player, color: :yellow } }
pub fn red(id: Str, player: Str) -> Card { Card { id, player, color: :red } }

// The ruling that's issued on day n is called Rn.
pub fn ruling_on(number: Int, decision: Decision) -> Ruling {
  Ruling { id: "R{number}", issued: day(number), decision }
}

pub fn annul(number: Int, fixture: Str) -> Ruling { ruling_on(number, :annul(Annul { fixture })) }

pub fn award(number: Int, fixture: Str, by: Offender) -> Ruling {
  ruling_on(number, :forfeit(Award { fixture, by }))
}

pub fn amend_score(number: Int, fixture: Str, home: u32, away: u32) -> Ruling {
  ruling_on(number, :amend_score(AmendScore { fixture, score: Score { home, away } }))
}

pub fn rescind(number: Int, card: Str) -> Ruling { ruling_on(number, :rescind(Rescind { card })) }

pub fn set_ban(number: Int, card: Str, matches: u32) -> Ruling {
  ruling_on(number, :set_ban(SetBan { card, matches }))
}

pub fn reassign(number: Int, card: Str, player: Str) -> Ruling {
  ruling_on(number, :reassign(Reassign { card, player }))
}

pub fn clear(number: Int, player: Str) -> Ruling { ruling_on(number, :clear(Clear { player })) }

pub fn protest(number: Int, fixture: Str) -> Ruling {
  ruling_on(number, :protest(Protest { fixture }))
}

pub fn revoke(number: Int, ruling: Str) -> Ruling { ruling_on(number, :revoke(Revoke { ruling })) }

// a1 is sent off in M1, sits out her two matches, and comes back in M4 only. a2 is sent off for two
// yellow cards in M3, sits out M4, and comes back in M5. With no rulings, everything is in order.
pub fn two_bans(rulings: [Ruling] = []) -> Season {
  season_of(
    [
      played(1, "A", "B", cards: [red("C1", "a1")]),
      played(2, "A", "C", out: ["a1"]),
      played(3, "A", "D", out: ["a1"], cards: [yellow("Y1", "a2"), yellow("Y2", "a2")]),
      played(4, "A", "B", out: ["a2"]),
      played(5, "A", "C", out: ["a1"]),
    ],
    rulings,
  )
}

// Changes the code, so that a player serves a match by forfeiting it.
pub fn paying_off(take season: Season) -> Season {
  season.code.forfeit_serves_ban = true
  season
}

// Marks everything as settled, as the secretary does once she has acted on a revision.
pub fn settle(take season: Season) -> Season {
  for edit ruling in season.rulings { ruling.settled = true }
  for edit fixture in season.fixtures {
    if edit fixture.sheet is some(sheet) { sheet.settled = true }
  }

  season
}

// Strikes these rulings from the records, along with any revocation of them.
pub fn without(take season: Season, struck: [Ruling]) -> Season {
  season.rulings.retain(
    ruling => not struck.any(other => other.id == ruling.id or other.id == ruling.revokes())
  )
  season
}

pub fn replayed(season: Season) -> Replay { replay(season, RulingIndex.new(season)) }
