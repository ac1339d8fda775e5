// Who is suspended for a match, and whether it serves her ban.
part of promises

// These count a player's matches of suspension.
pub spec fn left_to_serve(bans: [Ban], player: Text) -> Int {
  bans.sum(ban => if ban.player == player { ban.remaining } else { 0 })
}

pub spec fn imposed(bookings: [Booking], player: Text) -> Int {
  bookings.sum(booking => if booking.player == player { Int(booking.ban) } else { 0 })
}

pub spec fn matches_served(absences: [Absence], player: Text) -> Int {
  absences.count(absence => absence.player == player and absence.served is not none)
}

pub spec fn matches_paid_off(appearances: [Appearance], player: Text) -> Int {
  appearances.count(appearance => appearance.player == player and appearance.served is not none)
}

pub spec fn unserved(outcomes: [Outcome], player: Text) -> Int {
  outcomes.sum(
    outcome => imposed(outcome.bookings, player)
      - matches_served(outcome.absences, player)
      - matches_paid_off(outcome.appearances, player)
  )
}

// No ban is new, or has another player or date than it had.
pub spec fn has_no_new_ban(bans: [Ban], former: [Ban]) -> Bool {
  every ban in bans {
    any earlier in former {
      earlier.player == ban.player and earlier.earned_at == ban.earned_at
    }
  }
}

pub spec fn is_on_sheet(fixture: Fixture, player: Text) -> Bool {
  fixture.sheet is some(sheet) and (sheet.home_lineup.has(player) or sheet.away_lineup.has(player))
}

// The player is with this side's team at kickoff.
pub spec fn plays_for(players: [Player], name: Text, fixture: Fixture, side: Side) -> Bool {
  any player in players {
    player.name == name
      and player.team_at(fixture.kickoff) == if side is :home { fixture.home } else { fixture.away }
  }
}

// The player is with neither team at kickoff.
pub spec fn plays_elsewhere(players: [Player], name: Text, fixture: Fixture) -> Bool {
  any player in players {
    player.name == name
      and player.team_at(fixture.kickoff) != fixture.home
      and player.team_at(fixture.kickoff) != fixture.away
  }
}

// Exactly those who were in a lineup with matches still to serve are listed, and once each.
pub spec fn finds_appearances(earlier: [Outcome], fixture: Fixture, outcome: Outcome) -> Bool {
  opaque
  outcome.appearances.all_distinct(appearance => appearance.player) and every player: Text {
    outcome.appearances.any(appearance => appearance.player == player)
      == (is_on_sheet(fixture, player) and unserved(earlier, player) > 0)
  }
}

// Exactly those who missed their own team's match with matches still to serve are listed, and once
// each, so a match never serves two.
pub spec fn finds_absences(
  players: [Player],
  earlier: [Outcome],
  fixture: Fixture,
  outcome: Outcome,
) -> Bool {
  opaque
  outcome.absences.all_distinct(absence => absence.player)
    and every absence in outcome.absences {
      unserved(earlier, absence.player) > 0
        and plays_for(players, absence.player, fixture, absence.side)
    }
    and every player: Text {
      if unserved(earlier, player) > 0 and not is_on_sheet(fixture, player) {
        outcome.absences.any(absence => absence.player == player)
          or plays_elsewhere(players, player, fixture)
      }
    }
}

pub spec fn code_counts(rule: ServedIn, fixture: Fixture, result: Result, side: Side) -> Bool {
  match result {
    :unplayed => false
    :stands(_) => fixture.sheet is not none
    :annulled => fixture.sheet is not none and rule.annulled
    :forfeited(forfeit) => {
      if fixture.sheet is none and not rule.walkover { return false }
      match (forfeit.by, side) {
        (:both, _) => rule.own_forfeit and rule.opponent_forfeit
        (:home, :home) | (:away, :away) => rule.own_forfeit
        (:home, :away) | (:away, :home) => rule.opponent_forfeit
      }
    }
  }
}

// The match is her team's, and has yet to be played.
pub spec fn awaits(outcome: Outcome, player: Text) -> Bool {
  outcome.result is :unplayed and outcome.absences.any(absence => absence.player == player)
}

// She's suspended for one of these matches that has no result, and is later than every sheet.
pub spec fn has_match_to_come(outcomes: [Outcome], last_played: Moment?, player: Text) -> Bool {
  any outcome in outcomes {
    awaits(outcome, player) and last_played is some(last) and last < outcome.kickoff
  }
}

// Nobody is absent from a match that she plays in. An absence serves exactly if the code counts it,
// unless it's from a walkover that's dated after a match she has still to come.
pub spec fn serves_by_the_code(
  rule: ServedIn,
  last_played: Moment?,
  earlier: [Outcome],
  fixture: Fixture,
  outcome: Outcome,
) -> Bool {
  every absence in outcome.absences {
    is_early = fixture.sheet is none and has_match_to_come(earlier, last_played, absence.player)
    not is_on_sheet(fixture, absence.player)
      and (absence.served is not none)
        == (code_counts(rule, fixture, outcome.result, absence.side) and not is_early)
  }
}

// An appearance serves exactly if it forfeits the match, under a code that says so.
pub spec fn pays_off_by_the_code(code: Code, appearances: [Appearance]) -> Bool {
  every appearance in appearances {
    (appearance.served is not none) == (code.forfeit_serves_ban and appearance.verdict is :forfeit)
  }
}
