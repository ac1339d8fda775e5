import ./league { annul, played, red, replayed, season_of, two_bans }
import ./season { Season }

fn outline(season: Season, match_count: Int) -> Text {
  steps = grounds(replayed(season).outcomes[..match_count])
  steps
    .map(
      step => "{step.fixture} {step.player} " + match step.event {
        :banned(_) => "banned"
        :served(_) => "served"
        :not_served(_) => "not served"
        :played(_) => "played"
        :paid_off(_) => "paid off"
      }
    )
    .join(", ")
}

expect outline(two_bans(), each(0..=5)) == ""

test "a forfeit is traced back to its card" {
  expect outline(two_bans([annul(60, "M2")]), 4)
    == "M1 a1 banned, M2 a1 not served, M3 a1 served, M4 a1 played"
}

test "another player's forfeit is a step, and its own grounds aren't repeated" {
  expect outline(two_bans([annul(60, "M2")]), 5) == "M3 a2 banned, M4 a2 not served, M5 a2 played"
}

test "an earlier ban is part of it only if it wasn't over" {
  season = season_of([
    played(1, "A", "B", cards: [red("C1", "a1")]),
    played(2, "A", "C", out: ["a1"]),
    played(3, "A", "D", out: ["a1"]),
    played(4, "A", "B", cards: [red("C2", "a1")]),
    played(5, "A", "C"),
  ])
  expect outline(season, 5) == "M4 a1 banned, M5 a1 played"
  expect outline(Season { ..season, rulings: [annul(60, "M2")] }, 5)
    == "M1 a1 banned, M2 a1 not served, M3 a1 served, M4 a1 played, M4 a1 banned, M5 a1 played"
}

test "a forfeit that pays off a match is a step" {
  var season = two_bans([annul(60, "M2"), annul(61, "M3")])
  season.code.forfeit_serves_ban = true
  season.fixtures[4] = played(5, "A", "C", out: ["a2"])
  expect outline(season, 5)
    == "M1 a1 banned, M2 a1 not served, M3 a1 not served, M4 a1 paid off, M5 a1 paid off"
}
