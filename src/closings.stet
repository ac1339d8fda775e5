// When a match closes. A ruling that's issued after that can't make a player forfeit it, if she was
// free to play in it until then.
import ./code { Code }
import ./rulings { Ruling }
import ./season { Fixture }

// Returns none if the match doesn't close.
pub fn closing(code: Code, fixture: Fixture) -> Moment? {
  days = try code.protest_days
  fixture.kickoff + 24h * days
}

// Says whether any of these rulings came after the match had closed.
pub fn has_closed(code: Code, rulings: [Ruling], fixture: Fixture) -> Bool {
  closing(code, fixture) is some(time) and rulings.any(ruling => ruling.issued > time)
}
