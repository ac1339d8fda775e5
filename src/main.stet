// The command that drives the library. This is the only module that reads or prints anything.
import cli
import io
import json
import system
import ./forfeits { revise }
import ./report { report }
import ./season { Season }

// Revises a futsal league after a result or a card is overturned.
data Options {
  season: cli.FileOrDash,  // the season's records as JSON, or - for standard input
  since: cli.File?,        // the records that you last acted on, in place of the settled marks
}

Options is cli.Cli { season as "SEASON", since as "--since LAST" }

fn report_error(exit_code: u8, message: Str) -> u8 {
  io.report(exit_code, "forfeits: {system.unquoted_line(message)}")
}

fn main() -> u8 {
  options = cli.read<Options>("forfeits") catch e { return cli.report(e) }
  input = io.reader_or_stdin(options.season.path()).read_all() catch e {
    return report_error(2, "{e}")
  }

  season = json.decode_strict<Season>(input) catch e { return report_error(1, "{e}") }
  var last: Season? = none
  if options.since is some(file) {
    records = io.reader(file.path()).read_all() catch e { return report_error(2, "LAST: {e}") }
    last = json.decode_strict<Season>(records) catch e { return report_error(1, "LAST: {e}") }
  }

  revision = revise(season, since: last) catch problem { return report_error(1, "{problem}") }
  text = report(revision, is_since: last is not none)
  io.write_stdout(text) catch e { return report_error(3, "output was lost: {e}") }
  0
}
