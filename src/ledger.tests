// The league's account of the fines, for the tests that act on one revision after another.
import ./code { Money }
import ./fines { Fine }
import ./forfeits { Revision }

pub type Ledger {
  charged: List<Fine> = [],        // These have been charged, and not refunded.
  paid: Map<Text, Money> = Map(),  // This adds up each club's balances.
}

pub fn Ledger.new() -> Ledger { Ledger {} }

// Acts on a revision, which may only refund what was charged, and may charge nothing twice.
pub fn Ledger.enter(edit self, revision: Revision) {
  for fine in revision.fines.refunds {
    expect @charged.has(fine)
    @charged.retain(other => other != fine)
  }

  for fine in revision.fines.charges {
    expect not @charged.any(
      other => (other.team, other.fixture, other.reason) == (fine.team, fine.fixture, fine.reason)
    )
    @charged.push(fine)
  }

  for row in revision.standings {
    @paid.get_or_insert(row.team, 0) += revision.fines.balance(row.team)
  }
}

// Expects that just these fines stand charged, and that each club has paid for its own.
pub fn Ledger.expect_total(self, owed: [Fine]) {
  expect @charged.size == owed.size and Set.of(@charged) == Set.of(owed)
  for team, total in @paid {
    expect total == owed.filter(fine => fine.team == team).sum(fine => fine.amount)
  }
}
