#!/bin/sh
# Adds the library to another project, as README.md says, and calls it from there. It runs in an
# empty folder.
set -eu

library=$(cd "$(dirname "$0")/.." && pwd)
stet new caller tool empty > /dev/null
cd caller
stet add "$library" league/forfeits
cp "$library/examples/season.json" src/

cat > src/caller.tests <<'END'
import json
import league/forfeits { Season, revise }

const example: Str = embed "season.json"

test "the example is revised, and contradictory records are refused" {
  var season = json.decode_strict<Season>(example)
  expect revise(season).changes.map(change => change.fixture) == ["M2", "M4", "M5"]

  last = copy season
  expect revise(season, since: last).changes == []

  var retyped = copy season
  retyped.code.forfeit_goals = 3
  expect revise(retyped, since: last).changes.map(change => change.names_only_old_rulings)
    == [true, true]

  season.fixtures[5].away = "Harriers"
  expect revise(season).returns[0] == forfeits.ReturnToPlay {
    player: "Ana",
    misses: [forfeits.ComingMatch { fixture: "M6", team: "Harriers" }],
  }

  season.code.protest_days = 7
  season.rulings[1].decision = :protest(forfeits.Protest { fixture: "M4" })
  expect revise(season).changes.map(change => change.fixture) == ["M2"]
  expect revise(season).protests
    == [forfeits.PendingProtest { ruling: "R2", fixture: "M4", is_too_late: true }]

  season.rulings[0].decision = :annul(forfeits.Annul { fixture: "M9" })
  expect revise(season) fails :unknown(:fixture, "M9", "R1")
  expect revise(season, since: last) fails :altered("R1")
}
END
stet test src/caller.tests
