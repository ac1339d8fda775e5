import ./league {
  amend_score, annul, award, clear, day, played, protest, reassign, red, rescind, revoke, season_of,
  set_ban, squad, unplayed, yellow,
}
import ./season { Transfer }

fn refusal(season: Season) -> Text {
  validate(season) catch problem { return "{problem}" }
  "accepted"
}

expect refusal(season_of([])) == "accepted"
expect refusal(season_of([played(1, "A", "B"), unplayed(2, "B", "A")])) == "accepted"

test "names are unique" {
  var season = season_of([played(1, "A", "B"), played(1, "C", "D")])
  expect refusal(season) == "there's more than one fixture called M1"
  season.players.push(Player { name: "a1", team: "B" })
  expect refusal(season) == "there's more than one player called a1"
  season.teams.push("A")
  expect refusal(season) == "there's more than one team called A"
}

test "the schedule has to be possible" {
  expect refusal(season_of([unplayed(1, "A", "E")])) == "M1: there's no team called E"
  expect refusal(season_of([unplayed(1, "A", "A")])) == "M1: a team can't play itself"

  clash = Fixture { ..unplayed(2, "C", "A"), kickoff: day(10) }
  expect refusal(season_of([played(1, "A", "B"), clash]))
    == "M2: A has another match with the same kickoff"
}

fn with_extra_player(name: Str) -> Season {
  var fixture = played(1, "A", "B")
  if edit fixture.sheet is some(sheet) { sheet.home_lineup.push(name) }
  season_of([fixture])
}

test "a lineup holds the team's own players, once each" {
  expect refusal(with_extra_player("A1")) == "M1: there's no player called A1"
  expect refusal(with_extra_player("a1")) == "M1: a1 is in the lineup twice"
  expect refusal(with_extra_player("c1")) == "M1: c1 isn't with A at kickoff"
}

test "a lineup names somebody" {
  team = each("A", "B")
  out = squad(team)
  expect refusal(season_of([played(1, "A", "B", out: [out[0], out[1]])])) == "accepted"
  expect refusal(season_of([played(1, "A", "B", out: [out[0], out[1], out[2]])]))
    == "M1: the lineup of {team} is empty"
}

fn with_transfers(transfers: [(Str, Int)]) -> Season {
  var season = with_extra_player("guest")
  moves = transfers.map(((to, number)) => Transfer { to, at: day(number) })
  season.players.push(Player { name: "guest", team: "C", transfers: moves })
  season
}

test "a player is with the team of her latest transfer" {
  expect refusal(with_transfers([("A", 10), ("D", 5), ("B", 11)])) == "accepted"
  expect refusal(with_transfers([("A", 11)])) == "M1: guest isn't with A at kickoff"
  expect refusal(with_transfers([("E", 5)])) == "guest: there's no team called E"
  expect refusal(with_transfers([("A", 5), ("B", 5)])) == "guest: two transfers have the same time"
}

fn ruling_refusal(rulings: [Ruling]) -> Text {
  refusal(season_of([played(1, "A", "B"), unplayed(2, "A", "C")], rulings))
}

test "a ruling is about something that exists by then" {
  expect ruling_refusal([annul(11, "M1"), annul(11, "M2")])
    == "there's more than one ruling called R11"
  expect ruling_refusal([annul(11, "M3")]) == "R11: there's no fixture called M3"
  expect ruling_refusal([award(11, "M3", :home)]) == "R11: there's no fixture called M3"
  expect ruling_refusal([protest(11, "M3")]) == "R11: there's no fixture called M3"
  expect ruling_refusal([protest(11, "M2")]) == "accepted"
  expect ruling_refusal([amend_score(21, "M2", 0, 0)]) == "R21: M2 has no sheet, so it has no score"
  expect ruling_refusal([amend_score(9, "M1", 0, 0)]) == "R9: it's dated before M1"
  expect ruling_refusal([clear(11, "e1")]) == "R11: there's no player called e1"
  expect ruling_refusal([revoke(12, "R11")]) == "R12: there's no ruling called R11"
  expect ruling_refusal([annul(13, "M1"), revoke(12, "R13")]) == "R12: it's dated before R13"
  expect ruling_refusal([revoke(12, "R11"), annul(11, "M1")]) == "accepted"
  expect ruling_refusal([annul(11, "M1"), revoke(12, "R11"), revoke(13, "R12")])
    == "R13: a revocation can't be revoked, so issue the first ruling again"
}

test "a sheet is refused if the ruling that leaves it annulled came before its kickoff" {
  refused =
    "M1: it has a sheet, but R9 annulled it before its kickoff (enter a replay as a new fixture)"
  expect ruling_refusal([annul(9, "M1")]) == refused
  expect ruling_refusal([annul(9, "M1"), annul(8, "M1")]) == refused
  expect ruling_refusal([annul(9, "M1"), annul(11, "M1"), revoke(12, "R11")]) == refused

  later =
    each(annul(10, "M1"), award(10, "M1", :home), amend_score(10, "M1", 0, 0), revoke(10, "R9"))
  expect ruling_refusal([later, annul(9, "M1")]) == "accepted"
}

fn card_refusal(cards: [Card], rulings: [Ruling] = []) -> Text {
  refusal(season_of([played(1, "A", "B", out: ["a3"], cards: cards)], rulings))
}

test "a card goes to someone in the match, who is sent off at most once" {
  expect card_refusal([yellow("Y1", "a1"), red("C1", "a1")]) == "accepted"
  expect card_refusal([red("C1", "a1"), red("C1", "a2")]) == "there's more than one card called C1"
  expect card_refusal([red("C1", "a3")]) == "C1: a3 isn't in either lineup"

  twice = "M1: a1 is sent off twice (enter a second yellow without its red)"
  expect card_refusal([yellow("Y1", "a1"), yellow("Y2", "a1"), red("C1", "a1")]) == twice
  expect card_refusal([red("C1", "a1"), red("C2", "a1")]) == twice
}

test "a ruling on a card comes after it, and can only move it to a teammate" {
  cards = [red("C1", "a1")]
  expect card_refusal(cards, [rescind(11, "C2")]) == "R11: there's no card called C2"
  expect card_refusal(cards, [set_ban(9, "C1", 1)]) == "R9: it's dated before C1"
  expect card_refusal(cards, [reassign(11, "C1", "a2")]) == "accepted"

  other = each("a3", "b1")
  expect card_refusal(cards, [reassign(11, "C1", other)])
    == "R11: {other} wasn't in the booked player's lineup"
}

test "the rulings in force leave nobody with two reds or three cards" {
  refused = "M1: the rulings leave a2 with two reds or three cards"
  moved = each(red("C1", "a1"), yellow("C1", "a1"))
  cards = [moved, yellow("Y1", "a2"), each(yellow("C2", "a2"), red("C2", "a2"))]
  expect card_refusal(cards, [reassign(11, "C1", "a2")]) == refused

  remedy = each(rescind(12, "C2"), reassign(12, "C2", "a1"), revoke(12, "R11"))
  expect card_refusal(cards, [reassign(11, "C1", "a2"), remedy]) == "accepted"
  expect card_refusal(cards, [reassign(11, "C1", "a2"), rescind(12, "C2"), revoke(13, "R12")])
    == refused
}

test "an annulment puts two reds right only if the code voids them" {
  fixture = played(1, "A", "B", cards: [red("C1", "a1"), red("C2", "a2")])
  var season = season_of([fixture], [reassign(11, "C1", "a2"), annul(12, "M1")])
  expect refusal(season) == "M1: the rulings leave a2 with two reds or three cards"
  season.code.annulled_cards = :none_stand
  expect refusal(season) == "accepted"
}

// M1 was played, M2 was awarded, M3 was annulled, M4's award was revoked, and M5 has no ruling.
fn acted_on() -> Season {
  fixtures = [played(1, "A", "B")][..] + [2, 3, 4, 5].map(number => unplayed(number, "A", "B"))
  season_of(fixtures, [
    award(21, "M2", :home),
    annul(31, "M3"),
    award(41, "M4", :home),
    revoke(42, "R41"),
  ])
}

fn refusal_since(season: Season) -> Text {
  validate_since(season, acted_on()) catch problem { return "{problem}" }
  refusal(season)
}

test "a team may be added, but not dropped" {
  var season = acted_on()
  season.teams.push("E")
  season.players.push(Player { name: "e1", team: "E" })
  expect refusal_since(season) == "accepted"
  season.teams.retain(team => team != "D")
  expect refusal_since(season) == "D: this team was in the last records, and is gone"
}

test "only a fixture with no sheet or ruling may be dropped" {
  var season = acted_on()
  dropped = season.fixtures.remove(each(0..5))
  expect refusal_since(season) == match dropped.id[..] {
    "M4" => "R41: there's no fixture called M4"
    "M5" => "accepted"
    else => "{dropped.id}: this fixture was in the last records, and is gone"
  }
}

test "a fixture keeps its teams once it has had a result" {
  var season = acted_on()
  at = each(0..5)
  (home, away) = each(("B", "A"), ("C", "B"), ("A", "C"))
  season.fixtures[at] = played(at + 1, home, away)
  expect refusal_since(season)
    == if at < 3 {
      "M{at + 1}: it had a result, and now has another home or away team"
    } else {
      "accepted"
    }
}

test "a ruling may be marked or listed elsewhere, but not altered" {
  var season = acted_on()
  season.rulings.reverse()
  season.rulings[3].settled = true
  expect refusal_since(season) == "accepted"

  season.rulings[3] =
    each(award(21, "M2", :away), Ruling { ..award(21, "M2", :home), issued: day(22) })
  expect refusal_since(season)
    == "R21: it's been altered since the last records (issue another ruling)"
}
