// A slow, plain replay, written from the rules in README.md. It calls none of the library's code.
import random
import ./bookings { Offense }
import ./fines { Fine }
import ./forfeits { revise }
import ./random_records { partly_settled }
import ./random_seasons {
  early_annulment_season, early_clearance_season, random_season, reassigned_cards_season,
  return_to_play_season, two_yellows_season,
}
import ./results { Forfeit, Result }
import ./returns { ComingMatch, ReturnToPlay }
import ./rulings { Ruling }
import ./season { Card, Fixture, Score, Season, Sheet }
import ./standings { Row }
import ./warnings { MissingSheet }

pub data Match { id: Text, home: Text, away: Text, result: Result, rests_on: Set<Ground> }
data Debt { player: Text, card: Text, since: Moment, left: Int }

// Something that a result or a suspension rests on.
pub type Ground =
  | fixture(Text)
  | ban(card: Text, player: Text, offense: Offense, fixture: Text)
  | no_clearance(player: Text, since: Moment, until: Moment)

// A player's unbroken run of being suspended.
data Spell { since: Moment, rests_on: Set<Ground> = Set() }

pub data Model {
  season: Season,
  rulings: List<Ruling>,  // These are the ones in force, oldest first.
  matches: List<Match> = [],
  appearances: List<Text> = [],
  paid_off: List<Text> = [],
  debts: List<Debt> = [],
  lone_yellows: List<Text> = [],
  fines: List<Fine> = [],
  held_back: Set<Text> = Set(),  // These players' bans wait for a match that's still to come.
  spells: Map<Text, Spell> = Map(),
  missing_sheets: List<MissingSheet> = [],
  excess: List<(Text, Card)> = [],  // Each is a fixture, and a card too many for its player.
}

// Replays the matches before `time`, under just the rulings that were issued no later than
// `ruled_by`.
fn model_at(take season: Season, time: Moment, ruled_by: Moment) -> Model {
  season.rulings.retain(ruling => ruling.issued <= ruled_by)
  var model = Model { season, rulings: in_force(season, end_of_time()) }
  for fixture in season.fixtures.sorted_by(fixture => (fixture.kickoff, fixture.id[..])) {
    if fixture.kickoff < time { model.play(fixture) }
  }

  model
}

fn end_of_time() -> Moment { Moment.epoch() + 24h * 1000 }

pub fn final_model(season: Season) -> Model { model_at(season, end_of_time(), end_of_time()) }

// Returns when the match closes, if it does.
pub fn closes_at(season: Season, fixture: Fixture) -> Moment? {
  ordinary = fixture.kickoff + 1h * (24 * try season.code.protest_days)
  protests = season.rulings.filter(ruling => {
    ruling.decision is :protest(it) and it.fixture == fixture.id and ruling.issued <= ordinary
  })

  // It's the first time from then on that finds them all revoked.
  times =
    [ordinary][..] + season.rulings.map(ruling => ruling.issued).filter(time => time > ordinary)
  times.sorted()
    .first_where(time => in_force(season, time + 1ms).all(ruling => not protests.has(ruling)))
}

pub fn last_revised(take season: Season) -> Model {
  season.rulings.retain(ruling => ruling.settled)
  for edit fixture in season.fixtures {
    if fixture.sheet?.settled != true { fixture.sheet = none }
  }

  final_model(season)
}

pub fn excess_cards(take season: Season) -> List<(Text, Card)> {
  // These have no bearing on the cards, and they're slow.
  season.code.good_faith_protects = false
  season.code.protest_days = none
  final_model(season).excess
}

// Returns each fixture that has a sheet, and the ruling from before its kickoff that annuls it.
pub fn lost_sheets(season: Season) -> List<(Text, Text)> {
  rulings = in_force(season, end_of_time())
  season.fixtures.filter_map(fixture => {
    latest = try rulings.last_where(ruling => match ruling.decision {
      :annul(it) => it.fixture == fixture.id
      :forfeit(it) => it.fixture == fixture.id
      :amend_score(it) => it.fixture == fixture.id
      else => false
    })

    is_lost =
      fixture.sheet is not none and latest.decision is :annul(_) and latest.issued < fixture.kickoff
    if is_lost { (fixture.id, latest.id) } else { none }
  })
}

fn in_force(season: Season, time: Moment) -> List<Ruling> {
  issued = season.rulings.filter(ruling => ruling.issued < time).sorted_by(ruling => ruling.issued)
  issued.filter(
    ruling => not issued.any(other => other.decision is :revoke(r) and r.ruling == ruling.id)
  )
}

// Returns the latest clearance that she holds at this kickoff, whatever it covers.
pub fn clearance_held(season: Season, player: Str, kickoff: Moment) -> Text? {
  in_force(season, kickoff)
    .last_where(ruling => ruling.decision is :clear(clear) and clear.player == player)?.id
}

fn Model.is_cleared(self, debt: Debt, kickoff: Moment) -> Bool {
  in_force(@season, kickoff).any(ruling => {
    ruling.decision is :clear(clear) and clear.player == debt.player and ruling.issued >= debt.since
  })
}

fn Model.play(edit self, fixture: Fixture) {
  code = @season.code
  lineups: List<List<Text>> = if fixture.sheet is some(s) {
    [s.home_lineup, s.away_lineup]
  } else {
    [[], []]
  }

  var score = fixture.sheet?.score, is_annulled = false, forfeits = [false, false]
  for ruling in @rulings {
    match ruling.decision {
      :annul(it) if it.fixture == fixture.id => {
        is_annulled = true
        forfeits = [false, false]
      }
      :forfeit(it) if it.fixture == fixture.id => {
        is_annulled = false
        forfeits = [it.by != :away, it.by != :home]
      }
      :amend_score(it) if it.fixture == fixture.id => {
        is_annulled = false
        forfeits = [false, false]
        if score is not none { score = it.score }  // The amendment may be settled before the sheet.
      }
      else => {}
    }
  }

  var rests_on = Set.of([Ground.fixture(fixture.id)])
  for side, lineup in lineups {
    for player in lineup {
      verdict = @verdict(player, fixture, is_annulled, edit rests_on) else continue
      @appearances.push("{fixture.id} {player} {verdict}")
      if verdict == "forfeit" { forfeits[side] = true }
      if not code.forfeit_serves_ban { continue }

      if verdict == "forfeit" {
        @paid_off.push("{fixture.id} {player} {@serve(player, fixture.kickoff) else ""}")
      }

      if verdict == "annulled" { @spells[player].rests_on.add(:fixture(fixture.id)) }
    }
  }

  result: Result = if is_annulled { :annulled } else { @result(score, forfeits) }
  @matches.push(Match { id: fixture.id, home: fixture.home, away: fixture.away, result, rests_on })

  is_after_every_sheet =
    @season.fixtures.all(other => other.sheet is none or other.kickoff < fixture.kickoff)
  if result == :unplayed and not is_after_every_sheet {
    players =
      @absent(fixture.home, [], fixture.kickoff) + @absent(fixture.away, [], fixture.kickoff)
    suspended = players.filter(player => @owes(player)).sorted()
    @missing_sheets.push(MissingSheet { fixture: fixture.id, suspended })
  }

  for side, team in [fixture.home, fixture.away] {
    var needs = List<Bool>()
    if is_annulled { needs.push(code.served_in.annulled) }
    if forfeits[side] { needs.push(code.served_in.own_forfeit) }
    if forfeits[1 - side] { needs.push(code.served_in.opponent_forfeit) }
    if score is none { needs.push(forfeits.has(true) and code.served_in.walkover) }
    for player in @absent(team, lineups[side], fixture.kickoff) {
      if result == :unplayed and is_after_every_sheet { @held_back.add(player) }
      if not needs.has(false) and not @held_back.has(player) {
        _ = @serve(player, fixture.kickoff)
      } else if edit @spells.get(player) is some(spell) {
        spell.rests_on.add_all(rests_on)
      }
    }

    if forfeits[side] and code.fines.forfeit != 0 {
      @fines.push(Fine { team, fixture: fixture.id, reason: :forfeit, amount: code.fines.forfeit })
    }
  }

  if fixture.sheet is some(sheet) { @book(fixture, sheet, is_annulled) }
}

fn Model.verdict(
  self,
  player: Str,
  fixture: Fixture,
  is_annulled: Bool,
  edit rests_on: Set<Ground>,
) -> Text? {
  if not @owes(player) { return none }

  var grounds = @why_not_free(player, fixture.kickoff) else return "cleared"
  if is_annulled { return "annulled" }
  if @season.code.good_faith_protects {
    then = model_at(@season, fixture.kickoff, fixture.kickoff - 1ms)
    grounds.add_all(then.why_not_free(player, fixture.kickoff) else return "good_faith")
  }

  if closes_at(@season, fixture) is some(time)
      and @season.rulings.any(ruling => ruling.issued > time) {
    then = model_at(@season, fixture.kickoff, time)
    grounds.add_all(then.why_not_free(player, fixture.kickoff) else return "closed")
  }

  // With no later ruling, this is how it stood at kickoff too.
  if @season.rulings.any(ruling => ruling.issued >= fixture.kickoff) {
    then = model_at(@season, fixture.kickoff, fixture.kickoff - 1ms)
    held = clearance_held(@season, player, fixture.kickoff)
    if then.why_not_free(player, fixture.kickoff) is some(reasons) {
      if held is not none { grounds.add_all(reasons) }
    } else {
      if held is some(id) { return "cleared_at_kickoff(\"{id}\")" }
      grounds.add(:no_clearance(player, Moment.epoch(), fixture.kickoff))
    }
  }

  rests_on.add_all(grounds)
  "forfeit"
}

// Returns none if she has nothing to serve, or only bans that she's cleared of.
fn Model.why_not_free(self, player: Str, kickoff: Moment) -> Set<Ground>? {
  debts = @debts.filter(debt => debt.player == player and debt.left > 0)
  if debts.all(debt => @is_cleared(debt, kickoff)) { return none }

  spell = @spells[player]
  spell.rests_on.union(Set.of([Ground.no_clearance(player, spell.since, kickoff)]))
}

fn Model.owes(self, player: Str) -> Bool {
  @debts.any(debt => debt.player == player and debt.left > 0)
}

fn Model.result(self, played: Score?, forfeits: [Bool]) -> Result {
  if not forfeits.has(true) {
    return if played is some(score) { :stands(score) } else { :unplayed }
  }

  nil = Score { home: 0, away: 0 }
  if forfeits[0] and forfeits[1] { return :forfeited(Forfeit { by: :both, score: nil }) }

  goals = @season.code.forfeit_goals
  kept = if @season.code.bigger_win_stands { played else nil } else { nil }
  :forfeited(
    if forfeits[0] {
      Forfeit {
        by: :home,
        score: if kept.away > kept.home + goals { kept } else { Score { ..nil, away: goals } },
      }
    } else {
      Forfeit {
        by: :away,
        score: if kept.home > kept.away + goals { kept } else { Score { ..nil, home: goals } },
      }
    }
  )
}

fn Model.absent(self, team: Str, lineup: [Text], kickoff: Moment) -> List<Text> {
  @season.players.filter_map(player => {
    var her_team = player.team
    for transfer in player.transfers.sorted_by(transfer => transfer.at) {
      if transfer.at <= kickoff { her_team = transfer.to }
    }

    if her_team == team and not lineup.has(player.name) { player.name } else { none }
  })
}

// Returns the card that she served a match for, if she owed one.
fn Model.serve(edit self, player: Str, kickoff: Moment) -> Text? {
  open = List
    .filled_by(@debts.size, at => at)
    .filter(at => @debts[at].player == player and @debts[at].left > 0)
  first = try open.min_by(at => (@is_cleared(@debts[at], kickoff), at))
  @debts[first].left -= 1
  @debts[first].card
}

fn Model.book(edit self, fixture: Fixture, sheet: Sheet, is_annulled: Bool) {
  code = @season.code
  var cards = copy sheet.cards
  for ruling in @rulings {
    if ruling.decision is :rescind(it) { cards.retain(card => card.id != it.card) }
    for edit card in cards {
      if ruling.decision is :reassign(it) and it.card == card.id { card.player = it.player }
    }
  }

  var booked = List<Text>(), sent_off = List<Text>()
  for card in cards {
    hers = cards.filter(other => other.player == card.player and other.color == :yellow)
    is_second = hers.size > 1 and hers[1].id == card.id
    is_void = code.annulled_cards == :none_stand
      or (code.annulled_cards == :sendings_off_stand and card.color == :yellow and not is_second)
    if is_annulled and is_void { continue }

    if booked.count(name => name == card.player) >= 2
        or ((card.color == :red or is_second) and sent_off.has(card.player)) {
      @excess.push((fixture.id, card))
    }

    booked.push(card.player)
    if card.color == :red or is_second { sent_off.push(card.player) }

    var left = 0, offense = Offense.yellow, amount = code.fines.yellow
    if card.color == :red {
      left = code.bans.red
      offense = :red
      amount = code.fines.red
    } else if is_second {
      left = code.bans.second_yellow
      offense = :second_yellow
      amount = code.fines.second_yellow
    } else if hers.size == 1 and code.bans.accumulation is some(rule) {
      @lone_yellows.push(card.player)
      if @lone_yellows.count(name => name == card.player) == rule.yellows {
        @lone_yellows.retain(name => name != card.player)
        left = rule.matches
      }
    }

    // A sending-off for two yellows has one ban, which is listed under the second.
    for ruling in @rulings {
      :set_ban(it) = ruling.decision else continue
      if is_second {
        if it.card == hers[0].id or it.card == hers[1].id { left = it.matches }
      } else if it.card == card.id and (card.color == :red or hers.size == 1) {
        left = it.matches
      }
    }

    has_just_paid = @paid_off.any(paid => paid.starts_with("{fixture.id} {card.player} "))
    if not @owes(card.player) and not has_just_paid {
      @spells[card.player] = Spell { since: fixture.kickoff }
    }

    if left > 0 {
      @spells[card.player].rests_on.add(:ban(card.id, card.player, offense, fixture.id))
    }

    @debts.push(Debt { player: card.player, card: card.id, since: fixture.kickoff, left })
    team = if sheet.home_lineup.has(card.player) { fixture.home } else { fixture.away }
    if amount != 0 {
      @fines.push(Fine { team, fixture: fixture.id, reason: :card(card.id, offense), amount })
    }
  }
}

// Adds up the team's matches against these opponents.
fn Model.row(self, team: Str, opponents: [Text]) -> Row {
  var row = Row { team }
  for each in @matches {
    is_home = each.home == team and opponents.has(each.away)
    if not is_home and not (each.away == team and opponents.has(each.home)) { continue }

    score = match each.result {
      :unplayed | :annulled => continue
      :stands(score) => score
      :forfeited(forfeit) => forfeit.score
    }

    (ours, theirs) = if is_home { (score.home, score.away) } else { (score.away, score.home) }
    row.goals_for += ours
    row.goals_against += theirs
    if each.result is :forfeited(forfeit) {
      if forfeit.by == :both or (forfeit.by == :home) == is_home {
        row.forfeited += 1
        row.lost += 1
      } else {
        row.won += 1
      }
    } else if ours > theirs {
      row.won += 1
    } else if ours == theirs {
      row.drawn += 1
    } else {
      row.lost += 1
    }
  }

  points = @season.code.points
  row.points = row.won * points.win
    + row.drawn * points.draw
    + row.forfeited * points.forfeit
    + (row.lost - row.forfeited) * points.loss
  row
}

fn Model.is_above(self, a: Row, b: Row, rows: [Row]) -> Bool {
  if a.points != b.points { return a.points > b.points }

  level = rows.filter(row => row.points == a.points).map(row => row.team)
  for tiebreak in @season.code.tiebreaks {
    lead = match tiebreak {
      :head_to_head => @row(a.team, level).points - @row(b.team, level).points
      :goal_difference => (a.goals_for - a.goals_against) - (b.goals_for - b.goals_against)
      :goals_for => a.goals_for - b.goals_for
      :wins => a.won - b.won
    }

    if lead != 0 { return lead > 0 }
  }

  false
}

fn Model.standings(self) -> List<Row> {
  rows = @season.teams.map(team => @row(team, @season.teams))
  rows
    .map(row => Row { ..row, rank: 1 + rows.count(other => @is_above(other, row, rows)) })
    .sorted_by(row => row.rank)
}

test "results, verdicts, bans, warnings and the table agree with the model" (seed: u64) {
  var rng = random.new(seed)
  for round in 0..8 {
    season = match round {
      0..=4 => random_season(edit rng)
      5..=6 => early_clearance_season(edit rng)
      else => two_yellows_season(edit rng)
    }

    model = final_model(season)
    revision = revise(season)

    expect revision.outcomes.map(outcome => outcome.result)
      == model.matches.map(each => each.result)
    expect revision.standings == model.standings()
    expect revision.missing_sheets == model.missing_sheets
    expect revision.bans.map(ban => (ban.player, ban.card, ban.matches))
      == model.debts.filter(debt => debt.left > 0).map(debt => (debt.player, debt.card, debt.left))

    appearances = revision.outcomes.flat_map(outcome => outcome.appearances.map(each => {
      verdict = if each.verdict is :cleared(_) { "cleared" } else { "{each.verdict}" }
      "{outcome.fixture} {each.player} {verdict}"
    }))

    expect appearances.sorted() == model.appearances.sorted()

    paid_off = revision.outcomes.flat_map(outcome => outcome.appearances.filter_map(each => {
      "{outcome.fixture} {each.player} {try each.served}"
    }))

    expect paid_off.sorted() == model.paid_off.sorted()
  }
}

// Plays out the coming fixtures that have no result, with her in the lineup whenever she's free.
fn Model.return_of(self, player: Str) -> ReturnToPlay {
  fixtures = @season.fixtures.sorted_by(fixture => (fixture.kickoff, fixture.id[..]))
  latest = fixtures.last_where(fixture => fixture.sheet is not none) else panic("she was booked")
  var future = model_at(@season, latest.kickoff + 1ms, end_of_time())
  var misses = List<ComingMatch>(), played = List<(Size, ComingMatch)>()
  for at, fixture in fixtures {
    if fixture.kickoff <= latest.kickoff { continue }
    if @matches[at].result != :unplayed {
      future.play(fixture)
      continue
    }

    var sheet = Sheet { score: Score { home: 0, away: 0 }, home_lineup: [], away_lineup: [] }
    for team in [fixture.home, fixture.away] {
      if not @absent(team, [], fixture.kickoff).has(player) { continue }

      hers = ComingMatch { fixture: fixture.id, team }
      if future.why_not_free(player, fixture.kickoff) is not none {
        misses.push(hers)
        continue
      }

      played.push((misses.size, hers))
      if team == fixture.home { sheet.home_lineup = [player] } else { sheet.away_lineup = [player] }
    }

    future.play(Fixture { ..fixture, sheet })
  }

  back_for = played.first_where(((missed, _)) => missed == misses.size)?.1
  ReturnToPlay { player, misses, back_for }
}

test "the returns to play agree with the model" (seed: u64) {
  var rng = random.new(seed)
  for season in [
    random_season(edit rng),
    return_to_play_season(edit rng),
    return_to_play_season(edit rng),
  ] {
    model = final_model(season)
    players = season.players.map(player => player.name).filter(player => model.owes(player))
    expect revise(season).returns
      == players.sorted().map(player => model.return_of(player)).filter(plan => {
        plan.misses != [] or model.why_not_free(plan.player, end_of_time()) is not none
      })
  }
}

fn refusal(season: Season) -> Text? {
  _ = revise(season) catch problem { return "{problem}" }
  none
}

test "records are refused exactly if the rulings leave a player a card too many" (seed: u64) {
  var rng = random.new(seed)
  for _ in 0..3 {
    season = reassigned_cards_season(edit rng)
    messages = excess_cards(season).map(((fixture, card)) => {
      "{fixture}: the rulings leave {card.player} with two reds or three cards"
    })

    if refusal(season) is some(message) {
      expect messages.has(message)
    } else {
      expect messages == []
    }
  }
}

test "records are refused exactly if a sheet is annulled from before its kickoff" (seed: u64) {
  var rng = random.new(seed)
  for _ in 0..3 {
    season = early_annulment_season(edit rng)
    expect refusal(season) == lost_sheets(season).first().map(((fixture, ruling)) => {
      "{fixture}: it has a sheet, but {ruling} annulled it before its kickoff (enter a replay as a new fixture)"
    })
  }
}

fn listed(fines: [Fine]) -> List<Text> { fines.map(fine => "{fine}").sorted() }

test "the changes and the fines agree with the model, whatever is settled" (seed: u64) {
  var rng = random.new(seed)
  for _ in 0..3 {
    season = partly_settled(edit rng, random_season(edit rng))
    before = last_revised(season)
    after = final_model(season)
    revision = revise(season)

    expect listed(revision.fines.charges)
      == listed(after.fines.filter(fine => not before.fines.has(fine)))
    expect listed(revision.fines.refunds)
      == listed(before.fines.filter(fine => not after.fines.has(fine)))

    var changes = List<(Text, Result, Result)>()
    for at, now in after.matches {
      var was = before.matches[at].result
      sheet = season.fixtures.first_where(fixture => fixture.id == now.id)?.sheet
      if was == :unplayed and sheet is some(late) { was = :stands(late.score) }
      if was != now.result { changes.push((now.id, was, now.result)) }
    }

    expect revision.changes.map(change => (change.fixture, change.was, change.now)) == changes
  }
}
