// A slow, plain replay, written from the rules in README.md. It calls none of the library's code.
import random
import ./forfeits { revise }
import ./random_seasons { random_season }
import ./results { Forfeit, Result }
import ./rulings { Ruling }
import ./season { Card, Fixture, Score, Season }

data Debt { player: Text, card: Text, since: Moment, left: Int }

data Model {
  season: Season,
  rulings: List<Ruling>,  // These are the ones in force, oldest first.
  results: List<Result> = [],
  appearances: List<Text> = [],
  debts: List<Debt> = [],
  lone_yellows: List<Text> = [],
}

// Replays the matches before `time`, under the rulings that were issued before it.
fn model_at(season: Season, time: Moment) -> Model {
  var model = Model { season, rulings: in_force(season, time) }
  for fixture in season.fixtures.sorted_by(fixture => fixture.kickoff) {
    if fixture.kickoff < time { model.play(fixture) }
  }

  model
}

fn in_force(season: Season, time: Moment) -> List<Ruling> {
  issued = season.rulings.filter(ruling => ruling.issued < time).sorted_by(ruling => ruling.issued)
  issued.filter(
    ruling => not issued.any(other => other.decision is :revoke(r) and r.ruling == ruling.id)
  )
}

fn Model.is_cleared(self, debt: Debt, kickoff: Moment) -> Bool {
  in_force(@season, kickoff).any(ruling => {
    ruling.decision is :clear(clear) and clear.player == debt.player and ruling.issued > debt.since
  })
}

fn Model.play(edit self, fixture: Fixture) {
  code = @season.code
  lineups: List<List<Text>> = if fixture.sheet is some(s) {
    [s.home_lineup, s.away_lineup]
  } else {
    [[], []]
  }

  var score = fixture.sheet?.score, is_annulled = false, forfeits = [false, false]
  for ruling in @rulings {
    match ruling.decision {
      :annul(it) if it.fixture == fixture.id => {
        is_annulled = true
        forfeits = [false, false]
      }
      :forfeit(it) if it.fixture == fixture.id => {
        is_annulled = false
        forfeits = [it.by != :away, it.by != :home]
      }
      :amend_score(it) if it.fixture == fixture.id => {
        is_annulled = false
        forfeits = [false, false]
        score = it.score
      }
      else => {}
    }
  }

  for side, lineup in lineups {
    for player in lineup {
      verdict = @verdict(player, fixture, is_annulled) else continue
      @appearances.push("{fixture.id} {player} {verdict}")
      if verdict == "forfeit" { forfeits[side] = true }
    }
  }

  @results.push(if is_annulled { :annulled } else { @result(score, forfeits) })

  for side, team in [fixture.home, fixture.away] {
    var needs = List<Bool>()
    if is_annulled { needs.push(code.served_in.annulled) }
    if forfeits[side] { needs.push(code.served_in.own_forfeit) }
    if forfeits[1 - side] { needs.push(code.served_in.opponent_forfeit) }
    if score is none { needs.push(forfeits.has(true) and code.served_in.walkover) }
    if not needs.has(false) { @serve(team, lineups[side], fixture.kickoff) }
  }

  if fixture.sheet is some(sheet) { @book(sheet.cards, fixture.kickoff, is_annulled) }
}

fn Model.verdict(self, player: Str, fixture: Fixture, is_annulled: Bool) -> Text? {
  debts = @debts.filter(debt => debt.player == player and debt.left > 0)
  if debts.is_empty() { return none }
  if debts.all(debt => @is_cleared(debt, fixture.kickoff)) { return "cleared" }
  if is_annulled { return "annulled" }
  if not @season.code.good_faith_protects { return "forfeit" }

  then = model_at(@season, fixture.kickoff)
  if then.debts.any(debt => debt.player == player and debt.left > 0) {
    "forfeit"
  } else {
    "good_faith"
  }
}

fn Model.result(self, played: Score?, forfeits: [Bool]) -> Result {
  if not forfeits.has(true) {
    return if played is some(score) { :stands(score) } else { :unplayed }
  }

  nil = Score { home: 0, away: 0 }
  if forfeits[0] and forfeits[1] { return :forfeited(Forfeit { by: :both, score: nil }) }

  goals = @season.code.forfeit_goals
  kept = if @season.code.bigger_win_stands { played else nil } else { nil }
  :forfeited(
    if forfeits[0] {
      Forfeit {
        by: :home,
        score: if kept.away > kept.home + goals { kept } else { Score { ..nil, away: goals } },
      }
    } else {
      Forfeit {
        by: :away,
        score: if kept.home > kept.away + goals { kept } else { Score { ..nil, home: goals } },
      }
    }
  )
}

fn Model.serve(edit self, team: Str, lineup: [Text], kickoff: Moment) {
  for player in copy @season.players {
    has_moved = player.transfers.any(transfer => transfer.at <= kickoff)
    her_team = if has_moved { player.transfers[0].to } else { player.team }
    if her_team != team or lineup.has(player.name) { continue }

    open = List
      .filled_by(@debts.size, at => at)
      .filter(at => @debts[at].player == player.name and @debts[at].left > 0)
    first = open.min_by(at => (@is_cleared(@debts[at], kickoff), at)) else continue
    @debts[first].left -= 1
  }
}

fn Model.book(edit self, shown: [Card], kickoff: Moment, is_annulled: Bool) {
  code = @season.code
  var cards = copy shown
  for ruling in @rulings {
    if ruling.decision is :rescind(it) { cards.retain(card => card.id != it.card) }
    for edit card in cards {
      if ruling.decision is :reassign(it) and it.card == card.id { card.player = it.player }
    }
  }

  for card in cards {
    hers = cards.filter(other => other.player == card.player and other.color == :yellow)
    is_second = hers.size > 1 and hers[1].id == card.id
    is_void = code.annulled_cards == :none_stand
      or (code.annulled_cards == :sendings_off_stand and card.color == :yellow and not is_second)
    if is_annulled and is_void { continue }

    var left = 0
    if card.color == :red {
      left = code.bans.red
    } else if is_second {
      left = code.bans.second_yellow
    } else if hers.size == 1 and code.bans.accumulation is some(rule) {
      @lone_yellows.push(card.player)
      if @lone_yellows.count(name => name == card.player) == rule.yellows {
        @lone_yellows.retain(name => name != card.player)
        left = rule.matches
      }
    }

    for ruling in @rulings {
      if ruling.decision is :set_ban(it) and it.card == card.id { left = it.matches }
    }

    @debts.push(Debt { player: card.player, card: card.id, since: kickoff, left })
  }
}

test "results, verdicts and bans agree with the model" (seed: u64) {
  var rng = random.new(seed)
  for _ in 0..5 {
    season = random_season(edit rng)
    model = model_at(season, Moment.epoch() + 24h * 1000)
    revision = revise(season)

    expect revision.outcomes.map(outcome => outcome.result) == model.results
    expect revision.bans.map(ban => (ban.player, ban.card, ban.matches))
      == model.debts.filter(debt => debt.left > 0).map(debt => (debt.player, debt.card, debt.left))

    appearances = revision.outcomes.flat_map(outcome => outcome.appearances.map(each => {
      verdict = if each.verdict is :cleared(_) { "cleared" } else { "{each.verdict}" }
      "{outcome.fixture} {each.player} {verdict}"
    }))

    expect appearances.sorted() == model.appearances.sorted()
  }
}
