// Runs the real main on a simulated machine. The tests here are of how it reads its input and what
// it refuses. Those in end_to_end/ have a file for each subject, and use these helpers.
import io
import server/scenarios { CommandResult, run_command }
import ./example_seasons { example, example_season, three_wins }
import ./league { played, season_of, unplayed }

const example_report: Str = embed "../examples/season.txt"

// The machine has the example as season.json.
pub fn with_tool(scene: fn()) {
  scenarios.run(main, autostart: false, files: [("season.json", example)], scene)
}

pub fn run_on(season: Season) -> CommandResult { run_command("-", input: json.encode(season)) }

pub fn run_since(season: Season, last: Season) -> CommandResult {
  io.save("last.json", json.encode(last))
  run_command("- --since last.json", input: json.encode(season))
}

pub fn refused(exit_code: u8, message: Str) -> CommandResult {
  CommandResult { exit_code, stderr: "forfeits: {message}\n" }
}

// Returns the lines of one section of a report, without those that are indented under another.
pub fn headlines(output: CommandResult, title: Str) -> List<Text> {
  expect (output.exit_code, output.stderr) == (0, "")
  rest = output.stdout.cut_text("{title}\n").1 else return []
  rest.cut_text("\n\n").0
    .lines()
    .filter(line => not line.starts_with("    "))
    .map(line => "{line.trim()}")
}

// Returns a report's results, fines and bans.
pub fn upshot(output: CommandResult) -> List<List<Text>> {
  ["Changed results", "Fines", "Bans still to serve"].map(title => headlines(output, title))
}

// Returns the report from its changed results on.
pub fn news(season: Season, last: Season) -> Text {
  output = run_since(season, last)
  expect (output.exit_code, output.stderr) == (0, "")
  output.stdout.cut_text("Changed results\n").1 else panic("every report has this section")
}

fn run_with_code(field: Str, value: Str) -> CommandResult {
  run_command("-", input: example.replace(`"points"`, "\"{field}\": {value}, \"points\""))
}

test "the example gives its report, from a file or from standard input" with scenarios {
  with_tool(() => {
    expect run_command("season.json") == CommandResult { stdout: example_report }
    expect run_command("-", input: example) == CommandResult { stdout: example_report }
  })
}

test "a ruling's date is printed in UTC" with scenarios {
  input = example.replace("2026-11-03T12:00:00Z", "2026-11-03T23:30:00-05:00")
  with_tool(() => {
    expect run_command("-", input: input)
      == CommandResult { stdout: example_report.replace("R1 (2026-11-03)", "R1 (2026-11-04)") }
  })
}

test "bad input is refused with the reason" with scenarios {
  good = json.encode(season_of([played(1, "A", "B")]))
  with_tool(() => {
    expect run_command("x") == refused(2, `"x": no such file or folder`)
    expect run_command("-", input: json.encode(season_of([unplayed(1, "A", "E")])))
      == refused(1, "M1: there's no team called E")
    expect run_command("-", input: good.replace(`"home":2`, `"home":-2`))
      == refused(1, `"fixtures[0].sheet.score.home": must be 0 to 4294967295`)
    expect run_command("-", input: good.replace("sheet", "shet"))
      == refused(1, `"fixtures[0]": line 1: shet isn't allowed here. Did you mean sheet?`)
  })
}

test "forfeit_serves_ban has to be true or false" with scenarios {
  with_tool(() => {
    for value in ["1", `"true"`, "null"] {
      output = run_with_code("forfeit_serves_ban", value)
      expect output.exit_code == 1 and output.stderr.contains(`"code.forfeit_serves_ban"`)
    }
  })
}

test "protest_days has to be a whole number from 1 to 366" with scenarios {
  with_tool(() => {
    for value in ["0", "367", "1.5", "-1", `"7"`] {
      output = run_with_code("protest_days", value)
      expect output.exit_code == 1 and output.stderr.contains(`"code.protest_days"`)
    }

    for value in ["1", "366"] { expect run_with_code("protest_days", value).exit_code == 0 }
  })
}

test "a sheet with an empty lineup is refused" with scenarios {
  var season = three_wins()
  if edit season.fixtures[1].sheet is some(sheet) { sheet.home_lineup.clear() }
  with_tool(() => {
    expect run_on(season) == refused(1, "M2: the lineup of Harriers is empty")
  })
}

test "a protest of an unknown fixture is refused" with scenarios {
  input = example.replace(`"annul", "fixture": "M2"`, `"protest", "fixture": "M9"`)
  with_tool(() => {
    expect run_command("-", input: input) == refused(1, "R1: there's no fixture called M9")
  })
}

test "the message says when the trouble is in LAST" with scenarios {
  var misspelled = three_wins()
  misspelled.fixtures[0].away = "Kestrel"
  with_tool(() => {
    expect run_command("season.json --since x") == refused(2, `LAST: "x": no such file or folder`)
    expect run_since(three_wins(), misspelled)
      == refused(1, "LAST: M1: there's no team called Kestrel")

    io.save("last.json", example.replace(`"home": 4`, `"home": -4`))
    expect run_command("season.json --since last.json")
      == refused(1, `LAST: "fixtures[0].sheet.score.home": must be 0 to 4294967295`)
    expect run_command("last.json --since season.json")
      == refused(1, `"fixtures[0].sheet.score.home": must be 0 to 4294967295`)
  })
}

test "if both records are contradictory, the trouble in LAST is reported" with scenarios {
  var season = example_season()
  season.fixtures[5].away = "Kestrel"
  last = json.decode_strict<Season>(example.replace(`"card": "C5"`, `"card": "C9"`))
  with_tool(() => {
    expect run_since(season, last) == refused(1, "LAST: R2: there's no card called C9")
  })
}
