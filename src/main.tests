// These tests run the real main on a simulated machine.
import server/scenarios { CommandResult, run_command }
import ./league { played, season_of, unplayed }

fn with_tool(scene: fn()) { scenarios.run(main, autostart: false, files: [], scene) }

fn refused(exit_code: u8, message: Str) -> CommandResult {
  CommandResult { exit_code, stderr: "forfeits: {message}\n" }
}

test "bad input is refused with the reason" with scenarios {
  good = json.encode(season_of([played(1, "A", "B")]))
  with_tool(() => {
    expect run_command("x") == refused(2, `"x": no such file or folder`)
    expect run_command("-", input: json.encode(season_of([unplayed(1, "A", "E")])))
      == refused(1, "M1: there's no team called E")
    expect run_command("-", input: good.replace(`"home":2`, `"home":-2`))
      == refused(1, `"fixtures[0].sheet.score.home": must be 0 to 4294967295`)
    expect run_command("-", input: good.replace("sheet", "shet"))
      == refused(1, `"fixtures[0]": line 1: shet isn't allowed here. Did you mean sheet?`)
  })
}
