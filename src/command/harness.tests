// Runs the real main on a simulated machine, with its input in in/, and reads back what it saved.
import csv
import io
import server/scenarios { CommandResult, read_file, run_command, write_file }
import ../main as tool
import ../reading { Files }

const example = embed "../../example/"

pub const no_emergency = "oneplan: warning: no village has an emergency code\n"

pub fn with_example(scene: fn()) {
  scenarios.run(tool.main, autostart: false, () => {
    for (name, contents) in example { write_file("in/{name}", contents) }
    scene()
  })
}

pub fn with_input(given: Files, scene: fn()) {
  scenarios.run(tool.main, autostart: false, () => {
    write_input(given)
    scene()
  })
}

// An earlier plan's numbers.csv goes in before/.
pub fn write_input(given: Files) {
  write_file("in/subscribers.csv", given.lists.subscribers)
  write_file("in/groups.csv", given.lists.groups)
  write_file("in/services.csv", given.lists.services)
  write_file("in/forwards.csv", given.lists.forwards)
  write_file("in/reserved.csv", given.lists.reserved)
  if given.earlier is some(earlier) { write_file("before/numbers.csv", earlier.numbers_csv) }
}

// The run has to exit with that code, say just that, and write nothing.
pub fn expect_refusal(options: Str, message: Str, exit_code: u8 = 1) {
  expect run_command("in out {options}".trim())
    == CommandResult { exit_code, stderr: "{message}\n" }
  expect not io.exists("out")
}

// Returns each file in the folder with its text, in the order of their names.
pub fn saved_files(folder: Path = "out") -> List<(Text, Text)> {
  io.list_names(folder).map(name => ("{name}", io.read_text("{folder}/{name}")))
}

// Returns the rows of the import whose number has changed, as in "Yaviche 2101 42101".
pub fn changes() -> List<Text> {
  saved = read_file("out/exchange.csv") else panic("the import was saved")
  csv.rows(saved, ',')[1..].filter(row => row[0] != row[4]).map(row => "{row[1]} {row[4]} {row[0]}")
}

// Returns the rows of a plan's numbers.csv.
pub fn recorded(plan: Str) -> List<Text> {
  saved = read_file("{plan}/numbers.csv") else panic("the plan was saved")
  saved.lines()[1..].map(line => "{line}")
}

// Returns those that aren't in the plan before it.
pub fn added(before: Str, plan: Str) -> List<Text> {
  recorded(plan).filter(row => not recorded(before).has(row))
}
