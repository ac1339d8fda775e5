// The README's example of calling the library.
import json
import /forfeits { Season, revise }

fn changed_results(records: Str) -> List<Text> {
  revision = revise(json.decode_strict<Season>(records))
  revision.changes.map(
    change => "{change.fixture}: {change.rulings.map(ruling => ruling.id).join(" ")}"
  )
}

const example: Str = embed "../examples/season.json"

expect changed_results(example) == ["M2: R1", "M4: R1", "M5: R1"]
