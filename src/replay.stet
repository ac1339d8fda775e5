// Goes through a season one match at a time, under one set of rulings.
import ./bookings { Booking, YellowTally }
import ./clearances { Held, latest_clearance }
import ./closings { has_closed }
import ./code { Code }
import ./known_bans { KnownBans }
import ./promises {
  are_unambiguous, excuses_for_cause, follows_the_rules, forfeits_for_cause, has_match_to_come,
  has_no_new_ban, has_unique_names, honors_clearances, in_force, is_banned_at, is_due_result,
  is_on_sheet, left_to_serve, matches_paid_off, matches_served, plays_elsewhere, plays_for,
  unserved,
}
import ./results { Forfeit, Offender, Result }
import ./ruling_index { RulingIndex }
import ./rulings { Docket, Order, Ruling }
import ./season { Fixture, Player, Score, Season, Side }
import ./suspensions { Suspensions, counts }

// What the replay makes of one fixture.
pub data Outcome {
  fixture: Text,
  kickoff: Moment,
  home: Text,
  away: Text,
  result: Result,
  appearances: List<Appearance>,
  absences: List<Absence>,
  bookings: List<Booking>,
}

// A suspended player who was in the lineup. If her forfeit pays off a match, `served` names the
// card whose ban it went towards.
pub data Appearance { player: Text, side: Side, verdict: Verdict, served: Text? = none }

pub type Verdict =
  | forfeit
  | cleared(ruling: Text)
  | good_faith
  | closed    // She was free to play under the rulings that were issued by the match's closing.
  | annulled  // The match has no result to forfeit.
  // This clearance doesn't cover all her bans as they now stand. But she held it at kickoff, and
  // was free to play under the rulings that were issued before then.
  | cleared_at_kickoff(ruling: Text)

// A suspended player who missed her team's match. If the match counts, `served` names the card
// whose ban it went towards.
pub data Absence { player: Text, side: Side, served: Text? }

pub fn Outcome.team(self, side: Side) -> Str {
  if side is :home { @home } else { @away }
}

// Returns the players who caused a forfeit of this match.
pub fn Outcome.culprits(self) -> List<Text> {
  @appearances.filter(each => each.verdict is :forfeit).map(each => each.player)
}

pub type Replay {
  code: Code,
  pub readonly rulings: List<Ruling>,
  docket: Docket,
  players: Map<Text, Player>,
  roster: ProofOnly<List<Player>>,  // These are the players as the season lists them.
  last_played: Moment?,
  yellows: YellowTally,
  pub known: KnownBans,
  pub readonly suspensions: Suspensions,
  pub readonly outcomes: List<Outcome>,  // These are in the order of their kickoffs.
}
  claim @docket.applied == in_force(@rulings)
  claim every name, player in @players { player.name == name and @roster.has(player) }
  claim every player: Text {
    left_to_serve(@suspensions.bans, player) == unserved(@outcomes, player)
  }
  claim every ban in @suspensions.bans { is_banned_at(@outcomes, ban.player, ban.earned_at) }

// The season has to be valid. The index has to have all of its rulings, and may have others.
pub fn replay(season: Season, index: RulingIndex) -> Replay {
  spec fixtures = season.fixtures_in_order()

  claim result.outcomes.size == fixtures.size
  claim every at, outcome in result.outcomes {
    follows_the_rules(
      season.code,
      season.rulings,
      season.players,
      season.last_played(),
      result.outcomes[..at],
      fixtures[at],
      outcome,
    )
  }

  claim if has_unique_names(season) { are_unambiguous(result.outcomes) }

  var state = Replay.new(season, season.rulings, KnownBans.new(season, index))
  for fixture in season.fixtures_in_order() { state.play(fixture) }
  state
}

// Starts the season under these rulings, which may be only some of its own.
pub fn Replay.new(season: Season, rulings: [Ruling], take known: KnownBans) -> Replay {
  Replay {
    code: season.code,
    rulings: copy rulings,
    docket: Docket.new(rulings),
    players: Map.of(season.players, player => (player.name, player)),
    roster: proof_only(season.players),
    last_played: season.last_played(),
    yellows: YellowTally.new(),
    known,
    suspensions: Suspensions.new(),
    outcomes: [],
  }
}

// The order of the steps matters. The lineups decide the result, the result decides whether the
// match serves a ban, and a card in this match only suspends its player from the next one.
pub fn Replay.play(edit self, fixture: Fixture) {
  claim @code == old @code and @rulings == old @rulings and @roster == old @roster
  claim @last_played == old @last_played
  claim @outcomes.last() is some(outcome)
    and @outcomes == old @outcomes + [outcome]
    and follows_the_rules(@code, @rulings, @roster, @last_played, old @outcomes, fixture, outcome)

  suspended = @suspensions.players()
  var appearances = @appearances(suspended, fixture)
  result = decide(@code, fixture, @docket, appearances)
  var absences = @absences(suspended, fixture)
  serving = @serving(absences, fixture, result)
  serve_bans(edit @suspensions, edit absences, serving, @rulings, fixture.kickoff)
  if @code.forfeit_serves_ban {
    pay_off_bans(edit @suspensions, edit appearances, @rulings, fixture.kickoff)
  }

  prove every ban in @suspensions.bans { is_banned_at(@outcomes, ban.player, ban.earned_at) }
  bookings = @yellows.book(@code, @docket, fixture)
  @suspensions.impose(bookings, fixture.kickoff)

  outcome = Outcome {
    fixture: fixture.id,
    kickoff: fixture.kickoff,
    home: fixture.home,
    away: fixture.away,
    result,
    appearances,
    absences,
    bookings,
  }

  prove excuses_for_cause(@code, @rulings, outcome)
  prove honors_clearances(@rulings, @outcomes, outcome)
  prove forfeits_for_cause(@rulings, outcome)
  @outcomes.push(outcome)
}

fn Replay.appearances(self, suspended: [Text], fixture: Fixture) -> List<Appearance> {
  claim if suspended.all_distinct(player => player) { result.all_distinct(each => each.player) }
  claim every player: Text {
    result.any(each => each.player == player)
      == (suspended.has(player) and is_on_sheet(fixture, player))
  }

  claim every each in result {
    fixture.sheet is some(sheet)
      and sheet.lineup(each.side).has(each.player)
      and each.served is none
  }

  suspended.filter_map(player => @appearance(player, fixture))
}

fn Replay.appearance(self, player: Str, fixture: Fixture) -> Appearance? {
  sheet = try fixture.sheet
  if not sheet.has(player) { return none }

  Appearance { player, side: sheet.side_of(player), verdict: @verdict(player, fixture) }
}

// The player has to be suspended, and in one of the lineups.
fn Replay.verdict(self, player: Str, fixture: Fixture) -> Verdict {
  held = Held.at_kickoff(fixture.kickoff)
  if not @suspensions.keeps_out(player, @rulings, held) {
    ruling = latest_clearance(@rulings, player, held, :listed_first)
      else panic("a clearance covers her bans")
    return :cleared(ruling)
  }

  if @docket.order(fixture.id).status is :annulled { return :annulled }

  // The other excuses are for a player who was free under fewer rulings. KnownBans has checked the
  // whole lineup for these two, wherever the first half of the condition holds.
  if @code.good_faith_protects and @known.was_free(:kickoff, fixture.id, player) {
    return :good_faith
  }

  if has_closed(@code, @rulings, fixture) and @known.was_free(:closing, fixture.id, player) {
    return :closed
  }

  // For this one she may not have been checked, but only if she holds no clearance.
  finding = @known.finding(:kickoff, fixture.id, player)
  if finding is some(:suspended(_)) { return :forfeit }

  ruling = latest_clearance(@rulings, player, held, :listed_last) else return :forfeit
  if finding is none {
    panic("everyone who holds a clearance is checked at kickoff")
  }

  :cleared_at_kickoff(ruling)
}

// Lists those who missed their team's match. None of them has served in it yet.
fn Replay.absences(self, suspended: [Text], fixture: Fixture) -> List<Absence> {
  claim if suspended.all_distinct(player => player) { result.all_distinct(each => each.player) }
  claim every each in result {
    suspended.has(each.player)
      and not is_on_sheet(fixture, each.player)
      and plays_for(@roster, each.player, fixture, each.side)
      and each.served is none
  }

  claim every player in suspended {
    is_on_sheet(fixture, player)
      or result.any(each => each.player == player)
      or plays_elsewhere(@roster, player, fixture)
  }

  suspended.filter_map(player => @absence(player, fixture))
}

fn Replay.absence(self, player: Str, fixture: Fixture) -> Absence? {
  registered = @players.get(player) else panic("a valid season books only its own players")
  side = try fixture.side_of(registered.team_at(fixture.kickoff))
  if fixture.fields(player) { return none }

  Absence { player, side, served: none }
}

// Says of each absence whether it serves a ban. A match can be awarded long before its date, so a
// walkover mustn't free a player for an earlier match that's still to come.
fn Replay.serving(self, absences: [Absence], fixture: Fixture, ending: Result) -> List<Bool> {
  claim result.size == absences.size and every at, absence in absences {
    is_early = fixture.sheet is none and has_match_to_come(@outcomes, @last_played, absence.player)
    result[at]
      == (counts(@code.served_in, ending, fixture.sheet is not none, absence.side) and not is_early)
  }

  was_played = fixture.sheet is not none
  absences.map(absence => {
    counts(@code.served_in, ending, was_played, absence.side)
      and (was_played or not @is_awaiting_a_match(absence.player))
  })
}

fn Replay.is_awaiting_a_match(self, player: Str) -> Bool {
  last_played = @last_played else return false
  @outcomes.any(outcome => {
    outcome.kickoff > last_played
      and outcome.result is :unplayed
      and outcome.absences.any(absence => absence.player == player)
  })
}

fn serve_bans(
  edit suspensions: Suspensions,
  edit absences: List<Absence>,
  serving: [Bool],
  rulings: [Ruling],
  kickoff: Moment,
) {
  proved require serving.size == absences.size and absences.all(absence => absence.served is none)
  claim absences.size == (old absences).size
  claim every at, absence in absences {
    absence.player == (old absences)[at].player
      and absence.side == (old absences)[at].side
      and (absence.served is not none) == serving[at]
  }

  claim every player: Text {
    left_to_serve(suspensions.bans, player)
      == left_to_serve(old suspensions.bans, player) - matches_served(absences, player)
  }

  claim has_no_new_ban(suspensions.bans, old suspensions.bans)

  for at, edit absence in absences {
    if serving[at] {
      absence.served = suspensions.serve(absence.player, rulings, kickoff)
    }
  }
}

// A player who forfeits a match has a ban that no clearance covers, so that's the one she serves.
fn pay_off_bans(
  edit suspensions: Suspensions,
  edit appearances: List<Appearance>,
  rulings: [Ruling],
  kickoff: Moment,
) {
  proved require appearances.all(appearance => appearance.served is none)
  claim appearances.size == (old appearances).size
  claim every at, appearance in appearances {
    appearance.player == (old appearances)[at].player
      and appearance.side == (old appearances)[at].side
      and appearance.verdict == (old appearances)[at].verdict
      and (appearance.served is not none) == (appearance.verdict is :forfeit)
  }

  claim every player: Text {
    left_to_serve(suspensions.bans, player)
      == left_to_serve(old suspensions.bans, player) - matches_paid_off(appearances, player)
  }

  claim has_no_new_ban(suspensions.bans, old suspensions.bans)

  for edit appearance in appearances {
    if appearance.verdict is :forfeit {
      appearance.served = suspensions.serve(appearance.player, rulings, kickoff)
    }
  }
}

fn decide(code: Code, fixture: Fixture, docket: Docket, appearances: [Appearance]) -> Result {
  claim is_due_result(code, docket.applied, fixture, appearances, result)

  order = docket.order(fixture.id)
  if order.status is :annulled { return :annulled }

  score = fixture.sheet.map(sheet => order.score else sheet.score)
  by: Offender = match (forfeits(:home, order, appearances), forfeits(:away, order, appearances)) {
    (true, true) => :both
    (true, false) => :home
    (false, true) => :away
    (false, false) => return if score is some(final) { :stands(final) } else { :unplayed }
  }

  :forfeited(Forfeit { by, score: forfeit_score(code, by, score) })
}

fn forfeits(side: Side, order: Order, appearances: [Appearance]) -> Bool {
  (order.status is :forfeited(by) and by.includes(side))
    or appearances.any(appearance => appearance.side == side and appearance.verdict is :forfeit)
}

fn forfeit_score(code: Code, by: Offender, played: Score?) -> Score {
  winner: Side = match by {
    :home => :away
    :away => :home
    :both => return Score { home: 0, away: 0 }
  }

  if code.bigger_win_stands and played is some(score) and score.lead(winner) > code.forfeit_goals {
    return score
  }

  match winner {
    :home => Score { home: code.forfeit_goals, away: 0 }
    :away => Score { home: 0, away: code.forfeit_goals }
  }
}
