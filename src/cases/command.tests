// Runs the real main on a simulated machine.
import server/scenarios { CommandResult, run_command }
import ../main

// Runs the command on files that hold these rules and this history.
pub fn run_on(rules: Str, history: Str, options: Str = "") -> CommandResult {
  var result = CommandResult {}
  files = [("rules", rules.bytes), ("history", history.bytes)]
  scenarios.run(main.main, autostart: false, files: files, () => {
    result = run_command("rules history {options}")
  })

  result
}

pub fn refusal(exit_code: u8, message: Str) -> CommandResult {
  CommandResult { exit_code, stderr: "banked-rent: {message}\n" }
}

// Rules with an allowance for each year from `from` on, and any other fields that are in `more`.
pub fn rules_json(percents: [F64], more: Str = "", from: Int = 2021) -> Text {
  allowances =
    List.filled_by(percents.size, at => { "\{\"year\": {from + at}, \"percent\": {percents[at]}}" })

  `{"allowances": [` + allowances.join(", ") + "]" + if more.is_empty() { "}" } else { ", {more}}" }
}
