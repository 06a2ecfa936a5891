// banked-rent RULES HISTORY [--as-of DATE] [--json]
//
// Exits with 1 if the files can't be replayed, and with 2 if they can't be read at all or the
// command line is wrong.
import cli
import io
import json { Json }
import system
import time
import ./history { History }
import ./ledger
import ./report
import ./rules { Rules }

// Replays an apartment's history into its lawful rent. RULES and HISTORY are JSON files.
data Options {
  rules: cli.File,
  history: cli.File,
  as_of: time.Date?,  // report up to this day, such as 2026-06-15, in place of today (UTC)
  json: Bool,         // print the whole ledger as JSON
}

Options is cli.Cli {
  rules as "RULES", history as "HISTORY", as_of as "--as-of DATE"
}

type InvalidFile { message: Text }

// Unknown fields are refused, since a misspelled cap would otherwise be ignored.
fn read<T: Json + Owned>(file: cli.File, name: Str) -> T {
  contents = io.read(file.path())
  json.decode_strict<T>(contents) catch e { fail InvalidFile { message: "in the {name}: {e}" } }
}

fn run(options: Options) {
  result = ledger.replay(
    read<Rules>(options.rules, "rules"),
    read<History>(options.history, "history"),
    options.as_of else time.date(Clock.now()),
  )
  output = if options.json { json.encode(result) + "\n" } else { report.text(result) }
  io.with_stdout(add => add(output))
}

fn complain(exit_code: u8, message: Str) -> u8 {
  io.report(exit_code, "banked-rent: {system.unquoted_line(message)}")
}

fn main() -> u8 {
  options = cli.read<Options>("banked-rent") catch e { return cli.report(e) }
  run(options) catch e {
    return match e {
      io.Error(error) => complain(2, "{error}")
      InvalidFile(file) => complain(1, file.message)
      history.Flaw(flaw) => complain(1, "{flaw}")
      ledger.Unanswerable(reason) => complain(1, "{reason}")
    }
  }

  0
}
