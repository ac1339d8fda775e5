// When a match closes. A ruling that's issued after that can't make a player forfeit it, if she was
// free to play in it until then. A protest that's made in time keeps it open.
import ./code { Code }
import ./promises {
  has_late_ruling, is_closed_before, is_past_deadline, is_revoked_before, lets_it_close,
}
import ./rulings { Ruling }
import ./season { Fixture }

// This is when a match closes if nobody protests it.
fn ordinary_closing(code: Code, kickoff: Moment) -> Moment? {
  days = try code.protest_days
  kickoff + 24h * days
}

pub fn is_too_late(code: Code, protest: Ruling, kickoff: Moment) -> Bool {
  ordinary_closing(code, kickoff) is some(time) and protest.issued > time
}

// Returns none if the code has no deadline, or a protest still keeps the match open.
pub fn closing(code: Code, rulings: [Ruling], fixture: Fixture) -> Moment? {
  claim every later: Moment {
    (result is some(closed) and closed < later)
      == is_closed_before(code, rulings, fixture.id, fixture.kickoff, later)
  }

  var time = try ordinary_closing(code, fixture.kickoff)
  for at, ruling in rulings {
    invariant every later: Moment {
      (time < later)
        == (is_past_deadline(code, fixture.kickoff, later) and every done in rulings[..at] {
          lets_it_close(code, rulings, done, fixture.id, fixture.kickoff, later)
        })
    }

    if ruling.decision is :protest(protest)
        and protest.fixture == fixture.id
        and not is_too_late(code, ruling, fixture.kickoff) {
      time = max(time, try first_revoked(rulings, ruling.id))
    }
  }

  time
}

fn first_revoked(rulings: [Ruling], id: Str) -> Moment? {
  claim every later: Moment {
    (result is some(time) and time < later) == is_revoked_before(rulings, id, later)
  }

  rulings.filter(ruling => ruling.revokes() == id).map(ruling => ruling.issued).min()
}

// Says whether any of these rulings came after the match had closed.
pub fn has_closed(code: Code, rulings: [Ruling], fixture: Fixture) -> Bool {
  claim result == has_late_ruling(code, rulings, fixture.id, fixture.kickoff)

  closing(code, rulings, fixture) is some(time) and rulings.any(ruling => ruling.issued > time)
}
