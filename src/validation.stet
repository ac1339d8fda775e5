// Refuses records that contradict each other. A misspelled name would otherwise hide an ineligible
// player, and a match that's entered twice would serve a ban twice.
import ./bookings { YellowTally }
import ./promises {
  carries_on, has_every_lineup, has_unique_cards, has_unique_names, loses_no_sheet,
}
import ./rulings { Docket, Ruling, unrevoked }
import ./season { Card, Fixture, Player, Season, Side }

pub type Problem =
  | duplicate(kind: Kind, name: Text)
  | unknown(kind: Kind, name: Text, named_by: Text)
  | simultaneous_transfers(player: Text)
  | plays_itself(fixture: Text)
  | double_booked(team: Text, fixture: Text)
  | empty_lineup(team: Text, fixture: Text)
  | listed_twice(player: Text, fixture: Text)
  | not_registered(player: Text, team: Text, fixture: Text)
  | not_in_lineup(player: Text, card: Text)
  | too_many_cards(player: Text, fixture: Text)
  | too_many_cards_by_ruling(player: Text, fixture: Text)
  | not_a_teammate(ruling: Text, player: Text)
  | too_early(ruling: Text, subject: Text)
  | not_played(ruling: Text, fixture: Text)
  | revokes_revocation(ruling: Text)
  | annulled_before_kickoff(fixture: Text, ruling: Text)
  | in_last(Problem)  // The trouble is in the records that were last acted on.
  | gone(kind: Kind, name: Text)
  | sheet_gone(fixture: Text)
  | altered(ruling: Text)
  | other_teams(fixture: Text)

pub type Kind = team | player | fixture | card | ruling

Problem is Shown {
  fn text(self) -> Text {
    match self {
      :duplicate(kind, name) => "there's more than one {kind.name} called {name}"
      :unknown(kind, name, named_by) => "{named_by}: there's no {kind.name} called {name}"
      :simultaneous_transfers(player) => "{player}: two transfers have the same time"
      :plays_itself(fixture) => "{fixture}: a team can't play itself"
      :double_booked(team, fixture) => "{fixture}: {team} has another match with the same kickoff"
      :empty_lineup(team, fixture) => "{fixture}: the lineup of {team} is empty"
      :listed_twice(player, fixture) => "{fixture}: {player} is in the lineup twice"
      :not_registered(player, team, fixture) => "{fixture}: {player} isn't with {team} at kickoff"
      :not_in_lineup(player, card) => "{card}: {player} isn't in either lineup"
      :too_many_cards(player, fixture) => {
        "{fixture}: {player} is sent off twice (enter a second yellow without its red)"
      }
      :too_many_cards_by_ruling(player, fixture) => {
        "{fixture}: the rulings leave {player} with two reds or three cards"
      }
      :not_a_teammate(ruling, player) => "{ruling}: {player} wasn't in the booked player's lineup"
      :too_early(ruling, subject) => "{ruling}: it's dated before {subject}"
      :not_played(ruling, fixture) => "{ruling}: {fixture} has no sheet, so it has no score"
      :revokes_revocation(ruling) => {
        "{ruling}: a revocation can't be revoked, so issue the first ruling again"
      }
      :annulled_before_kickoff(fixture, ruling) => {
        "{fixture}: it has a sheet, but {ruling} annulled it before its kickoff "
          + "(enter a replay as a new fixture)"
      }
      :in_last(problem) => "LAST: {problem}"
      :gone(kind, name) => "{name}: this {kind.name} was in the last records, and is gone"
      :sheet_gone(fixture) => "{fixture}: its sheet was in the last records, and is gone"
      :altered(ruling) =>
        "{ruling}: it's been altered since the last records (issue another ruling)"
      :other_teams(fixture) => "{fixture}: it had a result, and now has another home or away team"
    }
  }
}

pub fn validate(season: Season) fails Problem {
  claim if succeeds { has_unique_names(season) and has_every_lineup(season) }
  claim if succeeds { loses_no_sheet(season) }

  teams = index(:team, season.teams, team => team)
  players = index(:player, season.players, player => player.name)
  fixtures = index(:fixture, season.fixtures, fixture => fixture.id)
  cards = index(:card, all_cards(season.fixtures), shown => shown.card.id)
  rulings = index(:ruling, season.rulings, ruling => ruling.id)

  for player in season.players { validate_player(player, teams) }
  validate_schedule(season.fixtures, teams)
  for fixture in season.fixtures {
    validate_lineups(fixture, players)
    validate_cards(fixture)
  }

  subjects = Subjects { players, fixtures, cards, rulings }
  for ruling in season.rulings { subjects.validate_ruling(ruling) }
  validate_bookings(season)
  validate_annulments(season)
}

// Checks the records that were last acted on, and that the season has kept what came of them.
pub fn validate_since(season: Season, last: Season) fails Problem {
  claim if succeeds { has_unique_names(last) and carries_on(season, last) }

  validate(last) catch problem { fail Problem.in_last(problem) }
  for team in last.teams {
    if not season.teams.has(team) { fail Problem.gone(:team, team) }
  }

  rulings = index(:ruling, season.rulings, ruling => ruling.id)
  for former in last.rulings {
    ruling = rulings.get(former.id) else fail Problem.gone(:ruling, former.id)
    if ruling.issued != former.issued or ruling.decision != former.decision {
      fail Problem.altered(former.id)
    }
  }

  fixtures = index(:fixture, season.fixtures, fixture => fixture.id)
  docket = Docket.new(last.rulings)
  for former in last.fixtures {
    had_result = former.sheet is not none or docket.order(former.id).status is not :stands
    if not had_result { continue }

    fixture = fixtures.get(former.id) else fail Problem.gone(:fixture, former.id)
    if former.sheet is not none and fixture.sheet is none { fail Problem.sheet_gone(former.id) }
    if fixture.home != former.home or fixture.away != former.away {
      fail Problem.other_teams(former.id)
    }
  }
}

fn index<T: Owned + Copy + Equal>(kind: Kind, items: [T], name_of: fn(T) -> Text) -> Map<Text, T> {
  claim if succeeds { items.all_distinct(name_of) }
  claim if succeeds {
    every name, item in result { items.has(item) and name_of(item) == name }
  }

  var by_name = Map<Text, T>()
  for item in items {
    name = name_of(item)
    if by_name.has(name) { fail Problem.duplicate(kind, name) }
    by_name[name] = item
  }

  by_name
}

fn validate_player(player: Player, teams: Map<Text, Text>) {
  if not teams.has(player.team) { fail Problem.unknown(:team, player.team, player.name) }

  var times = Set<Moment>()
  for transfer in player.transfers {
    if not teams.has(transfer.to) { fail Problem.unknown(:team, transfer.to, player.name) }
    if not times.add(transfer.at) { fail Problem.simultaneous_transfers(player.name) }
  }
}

// No team plays twice at once, so the order of matches with the same kickoff can't matter.
fn validate_schedule(fixtures: [Fixture], teams: Map<Text, Text>) {
  claim if succeeds { fixtures.all(fixture => fixture.home != fixture.away) }

  var booked = Set<(Text, Moment)>()
  for fixture in fixtures {
    if fixture.home == fixture.away { fail Problem.plays_itself(fixture.id) }
    for team in [fixture.home, fixture.away] {
      if not teams.has(team) { fail Problem.unknown(:team, team, fixture.id) }
      if not booked.add((team, fixture.kickoff)) { fail Problem.double_booked(team, fixture.id) }
    }
  }
}

fn validate_lineups(fixture: Fixture, players: Map<Text, Player>) {
  sheet = fixture.sheet else return
  var listed = Set<Text>()
  for side in Side.all {
    if sheet.lineup(side).is_empty() { fail Problem.empty_lineup(fixture.team(side), fixture.id) }
    for name in sheet.lineup(side) {
      player = players.get(name) else fail Problem.unknown(:player, name, fixture.id)
      if not listed.add(name) { fail Problem.listed_twice(name, fixture.id) }
      if player.team_at(fixture.kickoff) != fixture.team(side) {
        fail Problem.not_registered(name, fixture.team(side), fixture.id)
      }
    }
  }
}

fn validate_cards(fixture: Fixture) {
  sheet = fixture.sheet else return
  for card in sheet.cards {
    if not sheet.has(card.player) { fail Problem.not_in_lineup(card.player, card.id) }

    hers = sheet.cards.filter(other => other.player == card.player)
    if hers.size > 2 or hers.count(other => other.color is :red) > 1 {
      fail Problem.too_many_cards(card.player, fixture.id)
    }
  }
}

// Only the cards that stand in the end count, so a further ruling can put an earlier one right.
fn validate_bookings(season: Season) {
  docket = Docket.new(season.rulings)
  var tally = YellowTally.new()
  for fixture in season.fixtures_in_order() {
    bookings = tally.book(season.code, docket, fixture)
    for booking in bookings {
      hers = bookings.filter(other => other.player == booking.player)
      if hers.size > 2 or hers.count(other => other.offense is not :yellow) > 1 {
        fail Problem.too_many_cards_by_ruling(booking.player, fixture.id)
      }
    }
  }
}

// A sheet that's dated after its annulment is a replay's, which would count for nothing.
fn validate_annulments(season: Season) {
  claim if succeeds { loses_no_sheet(season) }

  docket = Docket.new(season.rulings)
  rulings = unrevoked(season.rulings)
  for fixture in season.fixtures {
    if fixture.sheet is none or docket.order(fixture.id).status is not :annulled { continue }

    latest = rulings.last_where(
      ruling => ruling.decision is :annul(it) and it.fixture == fixture.id
    ) else panic("a ruling annulled it")
    if latest.precedes(fixture.kickoff) {
      fail Problem.annulled_before_kickoff(fixture.id, latest.id)
    }
  }
}

type ShownCard { card: Card, fixture: Text }

fn all_cards(fixtures: [Fixture]) -> List<ShownCard> {
  claim if result.all_distinct(shown => shown.card.id) {
    fixtures.all(fixture => has_unique_cards(fixture))
  }

  var cards = List<ShownCard>()
  for fixture in fixtures { cards += shown_cards(fixture) }

  cards
}

fn shown_cards(fixture: Fixture) -> List<ShownCard> {
  sheet = fixture.sheet else return []
  sheet.cards.map(card => ShownCard { card, fixture: fixture.id })
}

// All that a ruling can be about.
type Subjects {
  players: Map<Text, Player>,
  fixtures: Map<Text, Fixture>,
  cards: Map<Text, ShownCard>,
  rulings: Map<Text, Ruling>,
}

fn Subjects.validate_ruling(self, ruling: Ruling) {
  match ruling.decision {
    :annul(annul) => _ = @fixture(annul.fixture, ruling)
    :forfeit(award) => _ = @fixture(award.fixture, ruling)
    :protest(protest) => _ = @fixture(protest.fixture, ruling)
    :amend_score(amend) => {
      fixture = @fixture(amend.fixture, ruling)
      if fixture.sheet is none { fail Problem.not_played(ruling.id, fixture.id) }
      if ruling.precedes(fixture.kickoff) { fail Problem.too_early(ruling.id, fixture.id) }
    }
    :rescind(rescind) => _ = @card(rescind.card, ruling)
    :set_ban(ban) => _ = @card(ban.card, ruling)
    :reassign(reassign) => {
      shown = @card(reassign.card, ruling)
      sheet = @fixture(shown.fixture, ruling).sheet else panic("the card came from this sheet")
      if not sheet.lineup(sheet.side_of(shown.card.player)).has(reassign.player) {
        fail Problem.not_a_teammate(ruling.id, reassign.player)
      }
    }
    :clear(clear) => if not @players.has(clear.player) {
      fail Problem.unknown(:player, clear.player, ruling.id)
    }
    :revoke(revoke) => {
      target =
        @rulings.get(revoke.ruling) else fail Problem.unknown(:ruling, revoke.ruling, ruling.id)
      if target.decision is :revoke(_) { fail Problem.revokes_revocation(ruling.id) }
      if ruling.issued < target.issued { fail Problem.too_early(ruling.id, target.id) }
    }
  }
}

fn Subjects.fixture(self, id: Str, ruling: Ruling) -> read Fixture {
  @fixtures.get(id) else fail Problem.unknown(:fixture, id, ruling.id)
}

fn Subjects.card(self, id: Str, ruling: Ruling) -> read ShownCard {
  shown = @cards.get(id) else fail Problem.unknown(:card, id, ruling.id)
  if ruling.precedes(@fixture(shown.fixture, ruling).kickoff) {
    fail Problem.too_early(ruling.id, id)
  }

  shown
}
