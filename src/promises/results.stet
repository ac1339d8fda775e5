// Who is excused, who forfeits, and how a match stands.
part of promises

// Nobody escapes a forfeit without a clearance, an annulment, a code that protects good faith, or a
// ruling that came after the match had closed.
pub spec fn excuses_for_cause(code: Code, rulings: [Ruling], outcome: Outcome) -> Bool {
  opaque
  every appearance in outcome.appearances {
    match appearance.verdict {
      :cleared(id) | :cleared_at_kickoff(id) => any ruling in rulings {
        ruling.id == id and clears(rulings, ruling, appearance.player, outcome.kickoff)
      }
      :annulled => outcome.result is :annulled
      :good_faith => code.good_faith_protects
      :closed => has_late_ruling(code, rulings, outcome.fixture, outcome.kickoff)
      :forfeit => true
    }
  }
}

spec fn is_among(by: Offender, side: Side) -> Bool {
  by != (if side is :home { Offender.away } else { Offender.home })
}

spec fn is_forfeited_by(result: Result, side: Side) -> Bool {
  result is :forfeited(forfeit) and is_among(forfeit.by, side)
}

spec fn has_culprit(appearances: [Appearance], side: Side) -> Bool {
  any appearance in appearances { appearance.side == side and appearance.verdict is :forfeit }
}

// A team forfeits if one of its appearances has that verdict, and otherwise only by a ruling that
// hasn't been revoked.
pub spec fn forfeits_for_cause(rulings: [Ruling], outcome: Outcome) -> Bool {
  every side: Side {
    if has_culprit(outcome.appearances, side) {
      is_forfeited_by(outcome.result, side)
    } else {
      not is_forfeited_by(outcome.result, side)
        or is_awarded(rulings, outcome.fixture, :both)
        or is_awarded(rulings, outcome.fixture, if side is :home { :home } else { :away })
    }
  }
}

spec fn must_forfeit(status: Status, appearances: [Appearance], side: Side) -> Bool {
  has_culprit(appearances, side) or (status is :forfeited(by) and is_among(by, side))
}

spec fn is_forfeit_score(code: Code, forfeit: Forfeit, played: Score?) -> Bool {
  if forfeit.by is :both { return forfeit.score.home == 0 and forfeit.score.away == 0 }

  if code.bigger_win_stands and played is some(score) {
    lead = if forfeit.by is :away { score.home - score.away } else { score.away - score.home }
    if lead > code.forfeit_goals { return forfeit.score == score }
  }

  (forfeit.score.home, forfeit.score.away)
    == if forfeit.by is :away { (code.forfeit_goals, 0) } else { (0, code.forfeit_goals) }
}

// The result is the one that the sheet, these rulings and the verdicts call for.
pub spec fn is_due_result(
  code: Code,
  rulings: [Ruling],
  fixture: Fixture,
  appearances: [Appearance],
  ending: Result,
) -> Bool {
  opaque
  status = status_under(rulings, fixture.id)
  if status is :annulled { return ending is :annulled }

  amended = amended_score(rulings, fixture.id)
  played: Score? = if fixture.sheet is some(sheet) { amended else sheet.score } else { none }
  home_forfeits = must_forfeit(status, appearances, :home)
  away_forfeits = must_forfeit(status, appearances, :away)
  is_lawful = not home_forfeits and not away_forfeits

  match ending {
    :annulled => false
    :unplayed => is_lawful and played is none
    :stands(score) => is_lawful and played == score
    :forfeited(forfeit) => is_among(forfeit.by, :home) == home_forfeits
      and is_among(forfeit.by, :away) == away_forfeits
      and is_forfeit_score(code, forfeit, played)
  }
}

// The outcome is about this fixture, and blames only players who were in the team's lineup.
pub spec fn describes(outcome: Outcome, fixture: Fixture) -> Bool {
  (outcome.fixture, outcome.kickoff, outcome.home, outcome.away)
      == (fixture.id, fixture.kickoff, fixture.home, fixture.away)
    and every appearance in outcome.appearances {
      fixture.sheet is some(sheet)
        and (if appearance.side is :home { sheet.home_lineup } else { sheet.away_lineup }).has(
          appearance.player
        )
    }
}

// All that's proved of one match, given the outcomes before it.
pub spec fn follows_the_rules(
  code: Code,
  rulings: [Ruling],
  players: [Player],
  last_played: Moment?,
  earlier: [Outcome],
  fixture: Fixture,
  outcome: Outcome,
) -> Bool {
  describes(outcome, fixture)
    and finds_appearances(earlier, fixture, outcome)
    and excuses_for_cause(code, rulings, outcome)
    and honors_clearances(rulings, earlier, outcome)
    and is_due_result(code, in_force(rulings), fixture, outcome.appearances, outcome.result)
    and forfeits_for_cause(rulings, outcome)
    and finds_absences(players, earlier, fixture, outcome)
    and serves_by_the_code(code.served_in, last_played, earlier, fixture, outcome)
    and pays_off_by_the_code(code, outcome.appearances)
    and books_the_cards(code, in_force(rulings), fixture, outcome.bookings)
    and bans_once_for_yellows(outcome.bookings)
}
