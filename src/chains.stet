// Works out which rulings are behind each result.
//
// A forfeit rests on a few cards and on a few matches that didn't count, and those matches may be
// forfeits in their turn. Only a ruling about one of them can bring it about or lift it. So a chain
// has every such ruling in the whole season, even one that the replay in hand doesn't apply, and
// that's how the chain of a former forfeit comes to name the ruling that lifted it. A result also
// rests on the forfeits that didn't happen, and reprieves.stet finds the rulings behind those.
import ./known_bans { KnownBans, Occasion }
import ./promises {
  Subject, begins_suspension, is_banned_for, result_rests_on, sits_out_in_vain, suspension_rests_on,
}
import ./replay { Appearance, Outcome, Replay }
import ./reprieves { Reprieves }
import ./ruling_index { Chain, RulingIndex }
import ./season { Season }

// Follows a replay's outcomes in order, and keeps the chain behind each player's latest suspension.
pub type Tracer {
  suspensions: Map<Text, Suspension> = Map(),
  followed: ProofOnly<List<Outcome>> = proof_only([]),
}

type Suspension { since: Moment, chain: Chain }

spec fn Tracer.holds(self, index: RulingIndex, player: Text, subject: Subject) -> Bool {
  @suspensions.get(player) is some(suspension) and index.is_within(suspension.chain, subject)
}

spec fn Tracer.is_complete(self, index: RulingIndex) -> Bool {
  every player: Text {
    every subject: Subject {
      if suspension_rests_on(@followed, player, subject) { @holds(index, player, subject) }
    }
  }
}

// The chain has all that's filed under whatever the result rests on.
pub spec fn is_whole(
  chain: Chain,
  index: RulingIndex,
  earlier: [Outcome],
  outcome: Outcome,
) -> Bool {
  every subject: Subject {
    if result_rests_on(earlier, outcome, subject) { index.is_within(chain, subject) }
  }
}

pub fn Tracer.new() -> Tracer { Tracer {} }

// The player has to be suspended.
pub fn Tracer.behind(self, player: Str) -> Chain { @suspensions[player].chain }

// Returns the clearances that a suspended player has had since her suspension began.
pub fn Tracer.clearances(self, index: RulingIndex, player: Str, kickoff: Moment) -> Chain {
  index.about_clearances(player, kickoff, since: @suspensions[player].since)
}

// Returns the rulings without which this appearance might not be excused.
pub fn Tracer.why_excused(
  self,
  index: RulingIndex,
  known: KnownBans,
  outcome: Outcome,
  appearance: Appearance,
) -> Chain {
  match appearance.verdict {
    :cleared(_) => @clearances(index, appearance.player, outcome.kickoff)
    :cleared_at_kickoff(_) => {
      var chain = index.about_clearances(appearance.player, outcome.kickoff)
      chain.add_all(known.reprieve(:kickoff, outcome.fixture, appearance.player))
      chain
    }
    :good_faith => known.reprieve(:kickoff, outcome.fixture, appearance.player)
    :closed => {
      var chain = index.about_closing(outcome)
      chain.add_all(known.reprieve(:closing, outcome.fixture, appearance.player))
      chain
    }
    :annulled => index.about_fixture(outcome.fixture)
    :forfeit => Chain.new()
  }
}

// Returns the rulings without which a player who forfeits this match might be excused, other than
// by its annulment.
pub fn Tracer.why_unexcused(
  self,
  index: RulingIndex,
  known: KnownBans,
  outcome: Outcome,
  player: Str,
) -> Chain {
  var chain = @clearances(index, player, outcome.kickoff)
  chain.add_all(index.about_closing(outcome))
  for occasion in Occasion.all {
    finding = known.finding(occasion, outcome.fixture, player) else continue
    if finding is :suspended(then) {
      chain.add_all(then)
    } else if occasion is :kickoff {
      // She was free, so even a clearance from before her suspension would have excused her.
      chain.add_all(index.about_clearances(player, outcome.kickoff))
    }
  }

  chain
}

// Returns the rulings on this match, and those behind the suspensions that forfeit it.
pub fn Tracer.follow(edit self, index: RulingIndex, known: KnownBans, outcome: Outcome) -> Chain {
  claim @followed == old @followed + [outcome]
  claim if (old self).is_complete(index) {
    @is_complete(index) and is_whole(result, index, old @followed, outcome)
  }

  chain = @behind_result(index, known, outcome)
  @sit_out(index, outcome, chain)
  if index.code.forfeit_serves_ban { @pay_off(index, known, outcome) }
  @book(index, outcome)
  @followed = proof_only(@followed + [outcome])
  chain
}

fn Tracer.behind_result(self, index: RulingIndex, known: KnownBans, outcome: Outcome) -> Chain {
  claim if @is_complete(index) { is_whole(result, index, @followed, outcome) }

  var chain = index.about_fixture(outcome.fixture)
  culprits = outcome.culprits()
  for at, player in culprits {
    invariant index.is_within(chain, :fixture(outcome.fixture))
    invariant every done in culprits[..at] {
      every subject: Subject {
        if @holds(index, done, subject) { index.is_within(chain, subject) }
      }
    }

    chain.add_all(@behind(player))
    chain.add_all(@why_unexcused(index, known, outcome, player))
  }

  chain
}

fn Tracer.sit_out(edit self, index: RulingIndex, outcome: Outcome, chain: Chain) {
  claim @followed == old @followed
  claim every player: Text {
    every subject: Subject {
      if (old self).holds(index, player, subject)
          or (sits_out_in_vain(outcome.absences, player) and index.is_within(chain, subject)) {
        @holds(index, player, subject)
      }
    }
  }

  for absence in outcome.absences {
    if absence.served is none { @suspensions[absence.player].chain.add_all(chain) }
  }
}

// Without her excuse, a player would have forfeited the match and paid off some of her ban. So her
// suspension rests on the excuse too.
fn Tracer.pay_off(edit self, index: RulingIndex, known: KnownBans, outcome: Outcome) {
  claim @followed == old @followed
  claim every player: Text {
    every subject: Subject {
      if (old self).holds(index, player, subject) { @holds(index, player, subject) }
    }
  }

  for appearance in outcome.appearances {
    excuse = @why_excused(index, known, outcome, appearance)
    @suspensions[appearance.player].chain.add_all(excuse)
  }
}

fn Tracer.book(edit self, index: RulingIndex, outcome: Outcome) {
  claim @followed == old @followed
  claim every player: Text {
    every subject: Subject {
      if ((old self).holds(index, player, subject) and not begins_suspension(outcome, player))
          or (subject is :card(card) and is_banned_for(outcome.bookings, player, card)) {
        @holds(index, player, subject)
      }
    }
  }

  for at, booking in outcome.bookings {
    invariant every player: Text {
      every subject: Subject {
        if ((old self).holds(index, player, subject) and not begins_suspension(outcome, player))
            or (subject is :card(card) and is_banned_for(outcome.bookings[..at], player, card)) {
          @holds(index, player, subject)
        }
      }
    }

    invariant every done in outcome.bookings[..at] {
      done.ban == 0
        or not begins_suspension(outcome, done.player)
        or @suspensions.get(done.player)?.since == outcome.kickoff
    }

    if booking.ban == 0 { continue }

    // A ban that she had finished serving has no bearing on the new one.
    is_continued = outcome.appearances.any(appearance => appearance.player == booking.player)
      or @suspensions.get(booking.player)?.since == outcome.kickoff
    if not is_continued {
      @suspensions[booking.player] = Suspension { since: outcome.kickoff, chain: Chain.new() }
    }

    @suspensions[booking.player].chain.add_all(index.about_ban(booking, outcome))
  }
}

// Returns the chain behind each result of this season's replay.
pub fn trace_results(index: RulingIndex, season: Season, replay: Replay) -> List<Chain> {
  claim result.size == season.fixtures.size
  claim every at, chain in result {
    at < replay.outcomes.size and is_whole(chain, index, replay.outcomes[..at], replay.outcomes[at])
  }

  var tracer = Tracer.new(), reprieves = Reprieves.new(season, season.rulings)
  var chains = List<Chain>()
  for position, fixture in season.fixtures_in_order() {
    invariant chains.size == position and position <= replay.outcomes.size
    invariant tracer.followed == replay.outcomes[..position] and tracer.is_complete(index)
    invariant every at, chain in chains {
      is_whole(chain, index, replay.outcomes[..at], replay.outcomes[at])
    }

    outcome = replay.outcomes[position]
    var chain = reprieves.follow(index, replay.known, tracer, fixture, outcome)
    chain.add_all(tracer.follow(index, replay.known, outcome))
    chains.push(chain)
  }

  chains
}
