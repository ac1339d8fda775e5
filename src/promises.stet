// The terms that the library's claims are stated in. None of this is compiled, and it's kept apart
// from the code that it judges, so that one slip can't change both.
import ./bookings { Booking }
import ./changes { Change }
import ./code { Bans, Code, Points, ServedIn, Tariff }
import ./fines { Fine }
import ./replay { Absence, Appearance, Outcome }
import ./results { Forfeit, Offender, Result }
import ./returns { ComingMatch, ReturnToPlay }
import ./rulings { Ruling, Status }
import ./season { Card, Fixture, Player, Score, Season, Sheet, Side }
import ./suspensions { Ban, BanToServe }
import ./warnings { MissingSheet, PendingProtest }

// What one team gets from a result, as the home team or the away team.
pub spec fn home_points(points: Points, result: Result) -> Int {
  match result {
    :unplayed | :annulled => 0
    :forfeited(forfeit) => if forfeit.by is :away { points.win } else { points.forfeit }
    :stands(score) => points_for_score(points, score.home, score.away)
  }
}

pub spec fn away_points(points: Points, result: Result) -> Int {
  match result {
    :unplayed | :annulled => 0
    :forfeited(forfeit) => if forfeit.by is :home { points.win } else { points.forfeit }
    :stands(score) => points_for_score(points, score.away, score.home)
  }
}

spec fn points_for_score(points: Points, scored: Int, conceded: Int) -> Int {
  if scored > conceded {
    points.win
  } else if scored == conceded {
    points.draw
  } else {
    points.loss
  }
}

pub spec fn points_from(points: Points, home: Str, away: Str, result: Result, team: Str) -> Int {
  (if home == team { home_points(points, result) } else { 0 })
    + (if away == team { away_points(points, result) } else { 0 })
}

pub spec fn code_counts(rule: ServedIn, fixture: Fixture, result: Result, side: Side) -> Bool {
  match result {
    :unplayed => false
    :stands(_) => fixture.sheet is not none
    :annulled => fixture.sheet is not none and rule.annulled
    :forfeited(forfeit) => {
      if fixture.sheet is none and not rule.walkover { return false }
      match (forfeit.by, side) {
        (:both, _) => rule.own_forfeit and rule.opponent_forfeit
        (:home, :home) | (:away, :away) => rule.own_forfeit
        (:home, :away) | (:away, :home) => rule.opponent_forfeit
      }
    }
  }
}

pub spec fn is_on_sheet(fixture: Fixture, player: Text) -> Bool {
  fixture.sheet is some(sheet) and (sheet.home_lineup.has(player) or sheet.away_lineup.has(player))
}

// She's suspended for one of these matches that has no result, and is later than every sheet.
pub spec fn has_match_to_come(outcomes: [Outcome], last_played: Moment?, player: Text) -> Bool {
  any outcome in outcomes {
    outcome.result is :unplayed
      and (last_played is some(last) and last < outcome.kickoff)
      and any absence in outcome.absences { absence.player == player }
  }
}

// Nobody is absent from a match that she plays in. An absence serves exactly if the code counts it,
// unless it's from a walkover that's dated after a match she has still to come.
pub spec fn serves_by_the_code(
  rule: ServedIn,
  last_played: Moment?,
  earlier: [Outcome],
  fixture: Fixture,
  outcome: Outcome,
) -> Bool {
  every absence in outcome.absences {
    is_early = fixture.sheet is none and has_match_to_come(earlier, last_played, absence.player)
    not is_on_sheet(fixture, absence.player)
      and (absence.served is not none)
        == (code_counts(rule, fixture, outcome.result, absence.side) and not is_early)
  }
}

// An appearance serves exactly if it forfeits the match, under a code that says so.
pub spec fn pays_off_by_the_code(code: Code, appearances: [Appearance]) -> Bool {
  every appearance in appearances {
    (appearance.served is not none) == (code.forfeit_serves_ban and appearance.verdict is :forfeit)
  }
}

// These count a player's matches of suspension.
pub spec fn left_to_serve(bans: [Ban], player: Text) -> Int {
  bans.sum(ban => if ban.player == player { ban.remaining } else { 0 })
}

pub spec fn imposed(bookings: [Booking], player: Text) -> Int {
  bookings.sum(booking => if booking.player == player { Int(booking.ban) } else { 0 })
}

pub spec fn matches_served(absences: [Absence], player: Text) -> Int {
  absences.count(absence => absence.player == player and absence.served is not none)
}

pub spec fn matches_paid_off(appearances: [Appearance], player: Text) -> Int {
  appearances.count(appearance => appearance.player == player and appearance.served is not none)
}

pub spec fn unserved(outcomes: [Outcome], player: Text) -> Int {
  outcomes.sum(
    outcome => imposed(outcome.bookings, player)
      - matches_served(outcome.absences, player)
      - matches_paid_off(outcome.appearances, player)
  )
}

// Exactly those who were in a lineup with matches still to serve are listed, and once each.
pub spec fn finds_appearances(earlier: [Outcome], fixture: Fixture, outcome: Outcome) -> Bool {
  opaque
  outcome.appearances.all_distinct(appearance => appearance.player) and every player: Text {
    outcome.appearances.any(appearance => appearance.player == player)
      == (is_on_sheet(fixture, player) and unserved(earlier, player) > 0)
  }
}

// The player is with this side's team at kickoff.
pub spec fn plays_for(players: [Player], name: Text, fixture: Fixture, side: Side) -> Bool {
  any player in players {
    player.name == name
      and player.team_at(fixture.kickoff) == if side is :home { fixture.home } else { fixture.away }
  }
}

// The player is with neither team at kickoff.
pub spec fn plays_elsewhere(players: [Player], name: Text, fixture: Fixture) -> Bool {
  any player in players {
    player.name == name
      and player.team_at(fixture.kickoff) != fixture.home
      and player.team_at(fixture.kickoff) != fixture.away
  }
}

// Exactly those who missed their own team's match with matches still to serve are listed, and once
// each, so a match never serves two.
pub spec fn finds_absences(
  players: [Player],
  earlier: [Outcome],
  fixture: Fixture,
  outcome: Outcome,
) -> Bool {
  opaque
  outcome.absences.all_distinct(absence => absence.player)
    and every absence in outcome.absences {
      unserved(earlier, absence.player) > 0
        and plays_for(players, absence.player, fixture, absence.side)
    }
    and every player: Text {
      if unserved(earlier, player) > 0 and not is_on_sheet(fixture, player) {
        outcome.absences.any(absence => absence.player == player)
          or plays_elsewhere(players, player, fixture)
      }
    }
}

// The ruling cleared the player before kickoff, and hadn't been revoked by then.
pub spec fn clears(rulings: [Ruling], ruling: Ruling, player: Text, kickoff: Moment) -> Bool {
  ruling.decision is :clear(clear)
    and clear.player == player
    and ruling.issued < kickoff
    and every other in rulings {
      not (other.decision is :revoke(revoke)
        and revoke.ruling == ruling.id
        and other.issued < kickoff)
    }
}

spec fn brings_a_ban(outcome: Outcome, player: Text) -> Bool {
  any booking in outcome.bookings { booking.player == player and booking.ban > 0 }
}

pub spec fn is_banned_at(outcomes: [Outcome], player: Text, kickoff: Moment) -> Bool {
  any outcome in outcomes { outcome.kickoff == kickoff and brings_a_ban(outcome, player) }
}

// No ban is new, or has another player or date than it had.
pub spec fn has_no_new_ban(bans: [Ban], former: [Ban]) -> Bool {
  every ban in bans {
    any earlier in former {
      earlier.player == ban.player and earlier.earned_at == ban.earned_at
    }
  }
}

// A player who was cleared causes a forfeit only if a match that kicked off after her clearance has
// brought her another ban.
pub spec fn honors_clearances(rulings: [Ruling], earlier: [Outcome], outcome: Outcome) -> Bool {
  every appearance in outcome.appearances {
    every ruling in rulings {
      if appearance.verdict is :forfeit
          and clears(rulings, ruling, appearance.player, outcome.kickoff) {
        any other in earlier {
          other.kickoff > ruling.issued and brings_a_ban(other, appearance.player)
        }
      }
    }
  }
}

// The code has a deadline, and it ran out before this time.
pub spec fn is_past_deadline(code: Code, kickoff: Moment, time: Moment) -> Bool {
  code.protest_days is some(days) and time > kickoff + 24h * days
}

pub spec fn protests(ruling: Ruling, fixture: Text) -> Bool {
  ruling.decision is :protest(it) and it.fixture == fixture
}

// The deadline ran out before this time, and each protest that met it had been revoked.
pub spec fn is_closed_before(
  code: Code,
  rulings: [Ruling],
  fixture: Text,
  kickoff: Moment,
  time: Moment,
) -> Bool {
  is_past_deadline(code, kickoff, time)
    and every ruling in rulings { lets_it_close(code, rulings, ruling, fixture, kickoff, time) }
}

pub spec fn lets_it_close(
  code: Code,
  rulings: [Ruling],
  ruling: Ruling,
  fixture: Text,
  kickoff: Moment,
  time: Moment,
) -> Bool {
  not protests(ruling, fixture)
    or is_past_deadline(code, kickoff, ruling.issued)
    or is_revoked_before(rulings, ruling.id, time)
}

pub spec fn is_revoked_before(rulings: [Ruling], id: Text, time: Moment) -> Bool {
  any ruling in rulings {
    ruling.decision is :revoke(revoke) and revoke.ruling == id and ruling.issued < time
  }
}

pub spec fn has_late_ruling(code: Code, rulings: [Ruling], fixture: Text, kickoff: Moment) -> Bool {
  any ruling in rulings {
    is_closed_before(code, rulings, fixture, kickoff, ruling.issued)
  }
}

// Exactly the protests that are in force are listed, oldest first, and each as late if it was.
pub spec fn lists_the_protests(pending: [PendingProtest], season: Season) -> Bool {
  standing = in_force(season.rulings).filter(ruling => ruling.decision is :protest(_))
  pending.size == standing.size and every at, ruling in standing {
    pending[at].ruling == ruling.id and any fixture in season.fixtures {
      protests(ruling, fixture.id)
        and pending[at].fixture == fixture.id
        and pending[at].is_too_late == is_past_deadline(season.code, fixture.kickoff, ruling.issued)
    }
  }
}

// Nobody escapes a forfeit without a clearance, an annulment, a code that protects good faith, or a
// ruling that came after the match had closed.
pub spec fn excuses_for_cause(code: Code, rulings: [Ruling], outcome: Outcome) -> Bool {
  opaque
  every appearance in outcome.appearances {
    match appearance.verdict {
      :cleared(id) | :cleared_at_kickoff(id) => any ruling in rulings {
        ruling.id == id and clears(rulings, ruling, appearance.player, outcome.kickoff)
      }
      :annulled => outcome.result is :annulled
      :good_faith => code.good_faith_protects
      :closed => has_late_ruling(code, rulings, outcome.fixture, outcome.kickoff)
      :forfeit => true
    }
  }
}

spec fn is_among(by: Offender, side: Side) -> Bool {
  by != (if side is :home { Offender.away } else { Offender.home })
}

spec fn is_forfeited_by(result: Result, side: Side) -> Bool {
  result is :forfeited(forfeit) and is_among(forfeit.by, side)
}

// Those with the same time stay in the order that they're listed in.
pub spec fn oldest_first(rulings: [Ruling]) -> [Ruling] {
  rulings.sorted_by(ruling => ruling.issued)
}

pub spec fn in_force(rulings: [Ruling]) -> [Ruling] {
  claim every ruling in result { rulings.has(ruling) and not is_revoked(rulings, ruling.id) }

  oldest_first(rulings).filter(ruling => not is_revoked(rulings, ruling.id))
}

pub spec fn is_revoked(rulings: [Ruling], id: Text) -> Bool {
  any ruling in rulings { ruling.decision is :revoke(revoke) and revoke.ruling == id }
}

// The latest of these rulings on a match decides how it stands.
pub spec fn status_under(rulings: [Ruling], fixture: Text) -> Status {
  claim if result is :forfeited(by) {
    any ruling in rulings {
      ruling.decision is :forfeit(it) and it.fixture == fixture and it.by == by
    }
  }

  latest = rulings.last() else return :stands
  match latest.decision {
    :annul(it) if it.fixture == fixture => :annulled
    :forfeit(it) if it.fixture == fixture => :forfeited(it.by)
    :amend_score(it) if it.fixture == fixture => :stands
    else => status_under(rulings[..rulings.size - 1], fixture)
  }
}

pub spec fn amended_score(rulings: [Ruling], fixture: Text) -> Score? {
  latest = rulings.last() else return none
  if latest.decision is :amend_score(it) and it.fixture == fixture { return it.score }
  amended_score(rulings[..rulings.size - 1], fixture)
}

pub spec fn is_rescinded(rulings: [Ruling], card: Text) -> Bool {
  any ruling in rulings { ruling.decision is :rescind(it) and it.card == card }
}

pub spec fn reassigned_to(rulings: [Ruling], card: Text) -> Text? {
  latest = rulings.last() else return none
  if latest.decision is :reassign(it) and it.card == card { return it.player }
  reassigned_to(rulings[..rulings.size - 1], card)
}

// The latest ban that's set on either card. For one card, name it twice.
pub spec fn ruled_ban(rulings: [Ruling], card: Text, other: Text) -> u32? {
  latest = rulings.last() else return none
  if latest.decision is :set_ban(it) and (it.card == card or it.card == other) { return it.matches }
  ruled_ban(rulings[..rulings.size - 1], card, other)
}

// The card is another yellow that these rulings leave the booked player with.
pub spec fn is_other_yellow(rulings: [Ruling], card: Card, booking: Booking) -> Bool {
  card.id != booking.card
    and card.color is :yellow
    and not is_rescinded(rulings, card.id)
    and booking.player == (reassigned_to(rulings, card.id) else card.player)
}

// This leaves open which yellow is a second one, and which completes an accumulation.
pub spec fn is_due_ban(bans: Bans, rulings: [Ruling], cards: [Card], booking: Booking) -> Bool {
  ruled = ruled_ban(rulings, booking.card, booking.card)
  match booking.offense {
    :red => booking.ban == (ruled else bans.red)
    :second_yellow => any first in cards {
      is_other_yellow(rulings, first, booking)
        and booking.ban == (ruled_ban(rulings, first.id, booking.card) else bans.second_yellow)
    }
    :yellow => {
      if cards.any(card => is_other_yellow(rulings, card, booking)) { return booking.ban == 0 }
      if ruled is some(matches) { return booking.ban == matches }
      booking.ban == 0 or (bans.accumulation is some(rule) and booking.ban == rule.matches)
    }
  }
}

// The booking is this card of the sheet, as these rulings leave it.
pub spec fn is_booking_of(
  code: Code,
  rulings: [Ruling],
  sheet: Sheet,
  card: Card,
  booking: Booking,
) -> Bool {
  booking.card == card.id
    and not is_rescinded(rulings, card.id)
    and booking.player == (reassigned_to(rulings, card.id) else card.player)
    and (booking.side is :home) == sheet.home_lineup.has(booking.player)
    and (booking.offense is :red) == (card.color is :red)
    and (not sheet.cards.all_distinct(each => each.id)
      or is_due_ban(code.bans, rulings, sheet.cards, booking))
}

pub spec fn is_voided(code: Code, status: Status, is_sending_off: Bool) -> Bool {
  status is :annulled
    and (code.annulled_cards is :none_stand
      or (code.annulled_cards is :sendings_off_stand and not is_sending_off))
}

// A card is booked unless one of these rulings rescinds it or voids it, and nothing else is booked.
pub spec fn books_the_cards(
  code: Code,
  rulings: [Ruling],
  fixture: Fixture,
  bookings: [Booking],
) -> Bool {
  opaque
  sheet = fixture.sheet else return bookings.size == 0
  status = status_under(rulings, fixture.id)
  every booking in bookings {
    not is_voided(code, status, booking.offense is not :yellow)
      and any card in sheet.cards { is_booking_of(code, rulings, sheet, card, booking) }
  }
    and every card in sheet.cards {
      is_rescinded(rulings, card.id)
        or is_voided(code, status, card.color is :red)
        or bookings.any(booking => booking.card == card.id)
    }
    and if sheet.cards.all_distinct(card => card.id) {
      bookings.all_distinct(booking => booking.card)
    } else {
      true
    }
}

// However many yellows a player has in one match, only one of them bans her.
pub spec fn bans_once_for_yellows(bookings: [Booking]) -> Bool {
  every later in 0..bookings.size {
    every earlier in 0..later {
      bookings[earlier].player != bookings[later].player
        or not is_ban_for_yellows(bookings[earlier])
        or not is_ban_for_yellows(bookings[later])
    }
  }
}

pub spec fn is_ban_for_yellows(booking: Booking) -> Bool {
  booking.offense is not :red and booking.ban > 0
}

spec fn has_culprit(appearances: [Appearance], side: Side) -> Bool {
  any appearance in appearances { appearance.side == side and appearance.verdict is :forfeit }
}

spec fn must_forfeit(status: Status, appearances: [Appearance], side: Side) -> Bool {
  has_culprit(appearances, side) or (status is :forfeited(by) and is_among(by, side))
}

spec fn is_forfeit_score(code: Code, forfeit: Forfeit, played: Score?) -> Bool {
  if forfeit.by is :both { return forfeit.score.home == 0 and forfeit.score.away == 0 }

  if code.bigger_win_stands and played is some(score) {
    lead = if forfeit.by is :away { score.home - score.away } else { score.away - score.home }
    if lead > code.forfeit_goals { return forfeit.score == score }
  }

  (forfeit.score.home, forfeit.score.away)
    == if forfeit.by is :away { (code.forfeit_goals, 0) } else { (0, code.forfeit_goals) }
}

// The result is the one that the sheet, these rulings and the verdicts call for.
pub spec fn is_due_result(
  code: Code,
  rulings: [Ruling],
  fixture: Fixture,
  appearances: [Appearance],
  ending: Result,
) -> Bool {
  opaque
  status = status_under(rulings, fixture.id)
  if status is :annulled { return ending is :annulled }

  amended = amended_score(rulings, fixture.id)
  played: Score? = if fixture.sheet is some(sheet) { amended else sheet.score } else { none }
  home_forfeits = must_forfeit(status, appearances, :home)
  away_forfeits = must_forfeit(status, appearances, :away)
  is_lawful = not home_forfeits and not away_forfeits

  match ending {
    :annulled => false
    :unplayed => is_lawful and played is none
    :stands(score) => is_lawful and played == score
    :forfeited(forfeit) => is_among(forfeit.by, :home) == home_forfeits
      and is_among(forfeit.by, :away) == away_forfeits
      and is_forfeit_score(code, forfeit, played)
  }
}

// A team forfeits if one of its appearances has that verdict, and otherwise only by a ruling that
// hasn't been revoked.
pub spec fn forfeits_for_cause(rulings: [Ruling], outcome: Outcome) -> Bool {
  every side: Side {
    if has_culprit(outcome.appearances, side) {
      is_forfeited_by(outcome.result, side)
    } else {
      not is_forfeited_by(outcome.result, side)
        or is_awarded(rulings, outcome.fixture, :both)
        or is_awarded(rulings, outcome.fixture, if side is :home { :home } else { :away })
    }
  }
}

pub spec fn is_awarded(rulings: [Ruling], fixture: Text, by: Offender) -> Bool {
  any ruling in rulings {
    ruling.decision is :forfeit(award)
      and award.fixture == fixture
      and award.by == by
      and not is_revoked(rulings, ruling.id)
  }
}

// The outcome is about this fixture, and blames only players who were in the team's lineup.
pub spec fn describes(outcome: Outcome, fixture: Fixture) -> Bool {
  (outcome.fixture, outcome.kickoff, outcome.home, outcome.away)
      == (fixture.id, fixture.kickoff, fixture.home, fixture.away)
    and every appearance in outcome.appearances {
      fixture.sheet is some(sheet)
        and (if appearance.side is :home { sheet.home_lineup } else { sheet.away_lineup }).has(
          appearance.player
        )
    }
}

// All that's proved of one match, given the outcomes before it.
pub spec fn follows_the_rules(
  code: Code,
  rulings: [Ruling],
  players: [Player],
  last_played: Moment?,
  earlier: [Outcome],
  fixture: Fixture,
  outcome: Outcome,
) -> Bool {
  describes(outcome, fixture)
    and finds_appearances(earlier, fixture, outcome)
    and excuses_for_cause(code, rulings, outcome)
    and honors_clearances(rulings, earlier, outcome)
    and is_due_result(code, in_force(rulings), fixture, outcome.appearances, outcome.result)
    and forfeits_for_cause(rulings, outcome)
    and finds_absences(players, earlier, fixture, outcome)
    and serves_by_the_code(code.served_in, last_played, earlier, fixture, outcome)
    and pays_off_by_the_code(code, outcome.appearances)
    and books_the_cards(code, in_force(rulings), fixture, outcome.bookings)
    and bans_once_for_yellows(outcome.bookings)
}

// The club owes this fine for this match: at the tariff, for a card that stands or for a forfeit.
pub spec fn is_fine_for(tariff: Tariff, outcome: Outcome, fine: Fine) -> Bool {
  fine.fixture == outcome.fixture and match fine.reason {
    :forfeit => fine.amount == tariff.forfeit
      and ((fine.team == outcome.home and is_forfeited_by(outcome.result, :home))
        or (fine.team == outcome.away and is_forfeited_by(outcome.result, :away)))
    :card(card, offense) => fine.amount == match offense {
      :yellow => tariff.yellow
      :second_yellow => tariff.second_yellow
      :red => tariff.red
    }
      and any booking in outcome.bookings {
        booking.card == card
          and booking.offense == offense
          and fine.team == if booking.side is :home { outcome.home } else { outcome.away }
      }
  }
}

pub spec fn is_owed(tariff: Tariff, outcomes: [Outcome], fine: Fine) -> Bool {
  fine.amount > 0 and any outcome in outcomes { is_fine_for(tariff, outcome, fine) }
}

// The fines are for the same card, or the same team's forfeit, in one match.
pub spec fn are_for_one_thing(a: Fine, b: Fine) -> Bool {
  a.fixture == b.fixture and match (a.reason, b.reason) {
    (:forfeit, :forfeit) => a.team == b.team
    (:card(first, _), :card(second, _)) => first == second
    else => false
  }
}

pub spec fn has_no_repeats(fines: [Fine]) -> Bool {
  every second in 0..fines.size {
    every first in 0..second { not are_for_one_thing(fines[first], fines[second]) }
  }
}

// The match is between two teams, and none of its cards is booked twice.
pub spec fn is_unambiguous(outcome: Outcome) -> Bool {
  outcome.home != outcome.away and outcome.bookings.all_distinct(booking => booking.card)
}

pub spec fn are_unambiguous(outcomes: [Outcome]) -> Bool {
  outcomes.all_distinct(outcome => outcome.fixture)
    and outcomes.all(outcome => is_unambiguous(outcome))
}

// Each name in the records means one thing, so a claim about "any" such record is about that one.
pub spec fn has_unique_names(season: Season) -> Bool {
  season.teams.all_distinct(team => team)
    and season.players.all_distinct(player => player.name)
    and season.fixtures.all_distinct(fixture => fixture.id)
    and season.rulings.all_distinct(ruling => ruling.id)
    and every fixture in season.fixtures {
      fixture.home != fixture.away and has_unique_cards(fixture)
    }
}

pub spec fn has_unique_cards(fixture: Fixture) -> Bool {
  sheet = fixture.sheet else return true
  sheet.cards.all_distinct(card => card.id)
}

// Each sheet says who played for both teams, so being left off it means that she sat out.
pub spec fn has_every_lineup(season: Season) -> Bool {
  every fixture in season.fixtures {
    if fixture.sheet is some(sheet) { sheet.home_lineup.size > 0 and sheet.away_lineup.size > 0 }
  }
}

// A sheet is only set aside by a ruling that came once its match had kicked off. An earlier one
// can't have been about that match.
pub spec fn loses_no_sheet(season: Season) -> Bool {
  rulings = in_force(season.rulings)
  every fixture in season.fixtures {
    if fixture.sheet is not none and status_under(rulings, fixture.id) is :annulled {
      any ruling in rulings {
        ruling.decision is :annul(it)
          and it.fixture == fixture.id
          and fixture.kickoff <= ruling.issued
      }
    }
  }
}

// The match has no result, though one that kicked off no earlier has a sheet.
pub spec fn is_overdue(fixtures: [Fixture], outcome: Outcome) -> Bool {
  outcome.result is :unplayed and any fixture in fixtures {
    fixture.sheet is not none and outcome.kickoff <= fixture.kickoff
  }
}

// Exactly the overdue matches are listed, in order, each with its teams' suspended players.
pub spec fn lists_the_missing_sheets(
  missing: [MissingSheet],
  fixtures: [Fixture],
  outcomes: [Outcome],
) -> Bool {
  overdue = outcomes.filter(outcome => is_overdue(fixtures, outcome))
  missing.size == overdue.size and every at, outcome in overdue {
    missing[at].fixture == outcome.fixture
      and missing[at].suspended.is_sorted()
      and is_permutation(missing[at].suspended, outcome.absences.map(absence => absence.player))
  }
}

// She was cleared no earlier than the match that brought this ban, and that's never been revoked.
pub spec fn is_covered(rulings: [Ruling], ban: Ban) -> Bool {
  any ruling in rulings {
    ruling.decision is :clear(clear)
      and clear.player == ban.player
      and ban.earned_at <= ruling.issued
      and not is_revoked(rulings, ruling.id)
  }
}

// Each player with a ban that's shown with no clearance is listed, and otherwise only one with a
// ban who misses a match. They're listed once each, in order.
pub spec fn lists_the_returns(plans: [ReturnToPlay], bans: [BanToServe]) -> Bool {
  plans.all_distinct(plan => plan.player)
    and plans.map(plan => plan.player).is_sorted()
    and every ban in bans {
      ban.cleared_by is not none or plans.any(plan => plan.player == ban.player)
    }
    and every plan in plans {
      any ban in bans {
        ban.player == plan.player and (ban.cleared_by is none or plan.misses.size > 0)
      }
    }
}

pub spec fn after_every_sheet(last_played: Moment?, outcomes: [Outcome]) -> [Outcome] {
  outcomes.filter(outcome => last_played is some(last) and last < outcome.kickoff)
}

// The match is her team's, and has yet to be played.
pub spec fn awaits(outcome: Outcome, player: Text) -> Bool {
  outcome.result is :unplayed and outcome.absences.any(absence => absence.player == player)
}

pub spec fn is_hers(coming: [Outcome], player: Text, named: ComingMatch) -> Bool {
  any outcome in coming {
    outcome.fixture == named.fixture
      and outcome.result is :unplayed
      and any absence in outcome.absences {
        absence.player == player
          and named.team == if absence.side is :home { outcome.home } else { outcome.away }
      }
  }
}

// None of her coming matches is already awarded.
pub spec fn has_no_award(coming: [Outcome], player: Text) -> Bool {
  every outcome in coming {
    outcome.result is :unplayed
      or outcome.result is :annulled
      or not outcome.absences.any(absence => absence.player == player)
  }
}

// She has never been cleared, and has no award to allow for.
pub spec fn is_plain_case(rulings: [Ruling], coming: [Outcome], player: Text) -> Bool {
  not rulings.any(ruling => ruling.decision is :clear(clear) and clear.player == player)
    and has_no_award(coming, player)
}

// One of these matches of hers kicks off when no clearance covers one of these bans of hers.
pub spec fn has_match_to_miss(
  rulings: [Ruling],
  bans: [Ban],
  coming: [Outcome],
  player: Text,
) -> Bool {
  any outcome in coming {
    awaits(outcome, player) and any ban in bans {
      ban.player == player and not any ruling in rulings {
        clears(rulings, ruling, player, outcome.kickoff) and ban.earned_at <= ruling.issued
      }
    }
  }
}

// A player is told to sit out exactly if she has a match to miss. This leaves out one who has an
// award to allow for, since that may serve her ban first.
pub spec fn warns_of_every_miss(
  plans: [ReturnToPlay],
  rulings: [Ruling],
  bans: [Ban],
  coming: [Outcome],
) -> Bool {
  every player: Text {
    if has_no_award(coming, player) {
      plans.any(plan => plan.player == player and plan.misses.size > 0)
        == has_match_to_miss(rulings, bans, coming, player)
    }
  }
}

// She misses her next matches, as many as she owes, and is back for the one after.
pub spec fn sits_out_just_her_ban(plan: ReturnToPlay, coming: [Outcome], owed: Int) -> Bool {
  hers = coming.filter(outcome => awaits(outcome, plan.player))
  plan.misses.size == min(owed, hers.size)
    and every at, missed in plan.misses { missed.fixture == hers[at].fixture }
    and plan.back_for?.fixture == hers.get(plan.misses.size)?.fixture
}

// The plan names only matches of hers that are to be played, and never rests her for more than she
// owes.
pub spec fn looks_ahead(
  plan: ReturnToPlay,
  rulings: [Ruling],
  coming: [Outcome],
  owed: Int,
) -> Bool {
  plan.misses.all(missed => is_hers(coming, plan.player, missed))
    and (plan.back_for is not some(next) or is_hers(coming, plan.player, next))
    and plan.misses.size <= owed
    and (not is_plain_case(rulings, coming, plan.player)
      or sits_out_just_her_ban(plan, coming, owed))
}

// The season still has every team, sheet and ruling of the last records, with each ruling as it
// was, and each match that had a result between the same teams.
pub spec fn carries_on(season: Season, last: Season) -> Bool {
  last.teams.all(team => season.teams.has(team))
    and every former in last.rulings {
      any ruling in season.rulings {
        ruling.id == former.id
          and ruling.issued == former.issued
          and ruling.decision == former.decision
      }
    }
    and every former in last.fixtures {
      (former.sheet is none and status_under(in_force(last.rulings), former.id) is :stands)
        or any fixture in season.fixtures {
          (fixture.id, fixture.home, fixture.away) == (former.id, former.home, former.away)
            and (former.sheet is none or fixture.sheet is not none)
        }
    }
}

// What a ruling can be on, apart from a player or another ruling.
pub spec type Subject = fixture(Text) | card(Text)

pub spec fn is_on(ruling: Ruling, subject: Subject) -> Bool {
  match ruling.decision {
    :annul(it) => subject is :fixture(id) and id == it.fixture
    :forfeit(it) => subject is :fixture(id) and id == it.fixture
    :amend_score(it) => subject is :fixture(id) and id == it.fixture
    :protest(it) => subject is :fixture(id) and id == it.fixture
    :rescind(it) => subject is :card(id) and id == it.card
    :set_ban(it) => subject is :card(id) and id == it.card
    :reassign(it) => subject is :card(id) and id == it.card
    :clear(_) | :revoke(_) => false
  }
}

// Returns the id of the ruling that this one revokes, or else its own.
pub spec fn target_of(ruling: Ruling) -> Text {
  if ruling.decision is :revoke(revoke) { revoke.ruling } else { ruling.id }
}

// The ruling is on the subject, or revokes one that is.
pub spec fn concerns(rulings: [Ruling], ruling: Ruling, subject: Subject) -> Bool {
  any target in rulings { target.id == target_of(ruling) and is_on(target, subject) }
}

// A result rests on its own match, and on the suspension of each player who forfeits it.
pub spec fn result_rests_on(earlier: [Outcome], outcome: Outcome, subject: Subject) -> Bool {
  decreases (earlier.size, 1)

  (subject is :fixture(id) and id == outcome.fixture) or any appearance in outcome.appearances {
    appearance.verdict is :forfeit and suspension_rests_on(earlier, appearance.player, subject)
  }
}

// A suspension rests on each card that has banned her since it began, and on whatever is behind the
// result of each match that she sat out in vain.
pub spec fn suspension_rests_on(outcomes: [Outcome], player: Text, subject: Subject) -> Bool {
  decreases (outcomes.size, 0)

  latest = outcomes.last() else return false
  earlier = outcomes[..outcomes.size - 1]
  if subject is :card(id) and is_banned_for(latest.bookings, player, id) { return true }
  if begins_suspension(latest, player) { return false }
  suspension_rests_on(earlier, player, subject)
    or (sits_out_in_vain(latest.absences, player) and result_rests_on(earlier, latest, subject))
}

pub spec fn is_banned_for(bookings: [Booking], player: Text, card: Text) -> Bool {
  any booking in bookings {
    booking.player == player and booking.ban > 0 and booking.card == card
  }
}

pub spec fn begins_suspension(outcome: Outcome, player: Text) -> Bool {
  outcome.bookings.any(booking => booking.player == player and booking.ban > 0)
    and not outcome.appearances.any(appearance => appearance.player == player)
}

pub spec fn sits_out_in_vain(absences: [Absence], player: Text) -> Bool {
  any absence in absences { absence.player == player and absence.served is none }
}

// Every ruling that concerns a card or a match that the result rests on is named.
pub spec fn names_the_chain(
  named: [Ruling],
  rulings: [Ruling],
  earlier: [Outcome],
  outcome: Outcome,
) -> Bool {
  every subject: Subject {
    every ruling in rulings {
      if result_rests_on(earlier, outcome, subject) and concerns(rulings, ruling, subject) {
        named.has(ruling)
      }
    }
  }
}

// What the last revision left, or for a match that it had no result for, what the sheet says.
pub spec fn former_result(fixture: Fixture, former: [Outcome]) -> Result {
  left: Result = former.first_where(outcome => outcome.fixture == fixture.id)?.result else :unplayed
  if left is :unplayed and fixture.sheet is some(sheet) { :stands(sheet.score) } else { left }
}

// The change is that of the match at this position, and names what it rests on and used to rest on.
pub spec fn explains(
  change: Change,
  rulings: [Ruling],
  fixtures: [Fixture],
  former: [Outcome],
  outcomes: [Outcome],
  at: Int,
) -> Bool {
  0 <= at < min(fixtures.size, outcomes.size)
    and change.fixture == fixtures[at].id
    and change.was == former_result(fixtures[at], former)
    and change.now == outcomes[at].result
    and change.was != change.now
    and change.rulings.all(ruling => rulings.has(ruling))
    and names_the_chain(change.rulings, rulings, outcomes[..at], outcomes[at])
    and every former_at, outcome in former {
      outcome.fixture != change.fixture
        or names_the_chain(change.rulings, rulings, former[..former_at], outcome)
    }
}

// Exactly the results that differ are listed, and each with its chain.
pub spec fn lists_the_changes(
  changes: [Change],
  rulings: [Ruling],
  fixtures: [Fixture],
  former: [Outcome],
  outcomes: [Outcome],
) -> Bool {
  outcomes.size == fixtures.size
    and changes.all_distinct(change => change.fixture)
    and every at, fixture in fixtures {
      outcomes[at].fixture == fixture.id
        and (outcomes[at].result == former_result(fixture, former)
          or changes.any(change => change.fixture == fixture.id))
    }
    and every change in changes {
      any at in 0..fixtures.size { explains(change, rulings, fixtures, former, outcomes, at) }
    }
}

// The change is marked exactly if it names a ruling, and none but these.
pub spec fn notes_old_rulings(change: Change, former: [Ruling]) -> Bool {
  change.names_only_old_rulings
    == (change.rulings.size > 0 and every ruling in change.rulings {
      any other in former { other.id == ruling.id }
    })
}

// The match is still between the same teams, and either has the same result or is listed.
pub spec fn is_accounted_for(former: Outcome, outcomes: [Outcome], changes: [Change]) -> Bool {
  any outcome in outcomes {
    (outcome.fixture, outcome.home, outcome.away) == (former.fixture, former.home, former.away)
      and (outcome.result == former.result or any change in changes {
        change.fixture == former.fixture
          and change.was == former.result
          and change.now == outcome.result
      })
  }
}

// A match only has a result by way of its sheet or a ruling.
pub proof fn result_has_a_record(
  code: Code,
  rulings: [Ruling],
  fixture: Fixture,
  outcome: Outcome,
) {
  require describes(outcome, fixture)
  require is_due_result(code, rulings, fixture, outcome.appearances, outcome.result)
  claim outcome.result is :unplayed
    or fixture.sheet is not none
    or status_under(rulings, fixture.id) is not :stands
}

// The list of changes covers a former result, so long as its match is still in the season.
pub proof fn result_is_accounted_for(
  changes: [Change],
  rulings: [Ruling],
  fixtures: [Fixture],
  formers: [Outcome],
  outcomes: [Outcome],
  former: Outcome,
) {
  require lists_the_changes(changes, rulings, fixtures, formers, outcomes)
  require fixtures.all_distinct(fixture => fixture.id)
  require formers.all_distinct(outcome => outcome.fixture) and formers.has(former)
  require every at, fixture in fixtures { describes(outcomes[at], fixture) }
  require former.result is :unplayed or any fixture in fixtures {
    (fixture.id, fixture.home, fixture.away) == (former.fixture, former.home, former.away)
  }

  claim former.result is :unplayed or is_accounted_for(former, outcomes, changes)
}
