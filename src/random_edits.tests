// Changes a random season, to make the next records or to try them without some rulings.
import random { Rng }
import ./league { day, without }
import ./random_records {
  partly_settled, pick, random_code, random_ruling, random_sheet, with_options,
}
import ./rulings { Ruling }
import ./season { Fixture, Season, Transfer }
import ./validation { validate }

// Returns the records after a few more entries and corrections, of any kind that's allowed.
pub fn edited(edit rng: Rng, take season: Season) -> Season {
  for _ in 0..rng.between(1, 6) {
    attempt = with_one_edit(edit rng, season)
    validate(attempt) catch _ { continue }
    season = attempt
  }

  partly_settled(edit rng, season)
}

// The records that this returns may contradict each other.
fn with_one_edit(edit rng: Rng, take season: Season) -> Season {
  at = rng.below(season.fixtures.size)
  fixture = season.fixtures[at]
  name = "E{rng.below(1000)}"
  match rng.below(10) {
    0 => season = with_options(edit rng, Season { ..season, code: random_code(edit rng) })
    1 => {
      season.code.fines.red = pick(edit rng, [0, 20, 25])
      season.code.fines.forfeit = pick(edit rng, [0, 75, 100])
    }
    2..=3 => season.fixtures[at].kickoff = day(5 * rng.below(20))
    4 => season.players[pick(edit rng, [0, 1, 3, 4])].transfers += [
      Transfer { to: "D", at: fixture.kickoff - 1h },
      Transfer { to: pick(edit rng, ["A", "B"]), at: fixture.kickoff + 1h },
    ]
    5..=6 => season.fixtures[at].sheet = random_sheet(edit rng, season, fixture)
    7 => if random_ruling(edit rng, season) is some(ruling) {
      season.rulings.push(Ruling { ..ruling, id: name })
    }
    8 => {
      var added = Fixture { id: name, kickoff: day(5 * rng.below(20)), home: "A", away: "B" }
      if rng.chance(0.7) { added.sheet = random_sheet(edit rng, season, added) }
      season.fixtures.push(added)
    }
    else => season.fixtures.retain(other => other.sheet is not none or rng.chance(0.5))
  }

  season
}

// Strikes about half of the rulings from the records, apart from those that are to be kept.
pub fn struck_at_random(edit rng: Rng, season: Season, kept: [Ruling]) -> Season {
  var struck = List<Ruling>()
  for ruling in season.rulings {
    if not kept.has(ruling) and rng.chance(0.5) { struck.push(ruling) }
  }

  without(season, struck)
}
