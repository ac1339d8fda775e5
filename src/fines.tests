import ./forfeits { revise }
import ./league { annul, award, reassign, rescind, revoke, settle, two_bans }
import ./rulings { Ruling }
import ./season { Season }

fn listed(fines: [Fine]) -> Text {
  fines.map(fine => "{fine.team} {fine.fixture} {fine.amount}").join(", ")
}

// Settles the season, adds the ruling, and returns the charges and the refunds.
fn after_ruling(season: Season, ruling: Ruling) -> (Text, Text) {
  var revised = settle(season)
  revised.rulings.push(ruling)
  fines = revise(revised).fines
  (listed(fines.charges), listed(fines.refunds))
}

test "the first revision charges everything, and a repeat charges nothing" {
  season = two_bans([award(60, "M5", :both)])
  fines = revise(season).fines
  expect listed(fines.charges) == "A M1 20.00, A M3 2.50, A M3 7.00, A M5 100.00, C M5 100.00"
  expect fines.refunds.is_empty() and fines.balance("A") == 129.50 and fines.balance("B") == 0
  expect revise(settle(season)).fines == Adjustments { charges: [], refunds: [] }
}

test "a forfeit is fined, and refunded when it's lifted" {
  expect after_ruling(two_bans(), annul(60, "M2")) == ("A M4 100.00, A M5 100.00", "")
  expect after_ruling(two_bans([annul(60, "M2")]), revoke(61, "R60"))
    == ("", "A M4 100.00, A M5 100.00")
}

test "a second reason for the same forfeit isn't fined again" {
  expect after_ruling(two_bans([annul(60, "M2")]), award(61, "M4", :home)) == ("", "")
}

test "a card's fine follows the card" {
  expect after_ruling(two_bans(), rescind(60, "C1")) == ("", "A M1 20.00")
  expect after_ruling(two_bans(), rescind(60, "Y1")) == ("A M3 2.50", "A M3 2.50, A M3 7.00")
}

test "a ban that ends up with a teammate costs the club no second card fine" {
  expect after_ruling(two_bans(), reassign(60, "C1", "a3")).1 == ""
}

test "an offense with no tariff isn't listed" {
  var season = two_bans()
  season.code.fines.yellow = 0
  expect listed(revise(season).fines.charges) == "A M1 20.00, A M3 7.00"
}
