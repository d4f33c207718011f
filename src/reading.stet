// Turns the input files into Networks, or says what's wrong with them.
import ./networks { Line, Networks, Route }
import ./numbers { Number }
import ./sheets { BadRow, Problem, Row }

// The text of each input file.
pub data Files { subscribers: Text }

pub data Input { networks: Networks }

pub data InvalidInput { problems: List<Problem> }

// Where a line was defined.
data Source { file: Text, line: Size }

type Reader {
  networks: Networks = Networks(),
  // There's one for each of the networks' lines.
  sources: List<Source> = [],
  sim_lines: Map<Text, Size> = Map(),
}

const subscribers_file = "subscribers.csv"

// `text_of` returns what's in the file with that name.
pub fn Files.load<E>(text_of: fn(Str) -> Text fails E) -> Files {
  Files { subscribers: text_of(subscribers_file) }
}

pub fn read(files: Files) -> Input {
  var reader = Reader {}
  problems = sheets.read_rows(
    subscribers_file,
    files.subscribers,
    ["village", "number", "name", "sim"],
    row => reader.add_subscriber(row),
  )
  if not problems.is_empty() { fail InvalidInput { problems } }

  Input { networks: reader.networks }
}

fn Reader.add_subscriber(edit self, row: Row) {
  village_name = row.filled_cell("village")
  if networks.village_key(village_name).is_empty() {
    fail BadRow { message: "a village's name needs a letter or a digit" }
  }

  village = @networks.find_or_add_village(village_name)
  number = row.number("number")
  match row.cell("status").lower_ascii() {
    "" | "active" => @add_phone(village, number, row)
    "former" => @networks.add_former_number(number)
    else => fail BadRow { message: "the status has to be active or former" }
  }
}

fn Reader.add_phone(edit self, village: Size, number: Number, row: Row) {
  sim = row.filled_cell("sim")
  if not numbers.is_all_digits(sim) {
    fail BadRow { message: "the sim has to be all digits, and not \"{sim}\"" }
  }

  if @sim_lines.get(sim) is some(line) {
    fail BadRow { message: "sim {sim} already has a number, on line {line}" }
  }

  @sim_lines[sim] = row.line
  routes = [Route { when: :dialed, to: :sim(sim) }]
  line = Line { village, number, kind: :phone, name: row.filled_cell("name"), routes }
  @add_line(line, Source { file: subscribers_file, line: row.line })
}

fn Reader.add_line(edit self, line: Line, take source: Source) {
  if not @networks.add_line(line) {
    at = @networks.find(line.village, line.number) else panic("only a repeat is refused")
    village = @networks.villages[line.village].name
    fail BadRow {
      message: "{village} already has {line.number}, at {@sources[at].file}:{@sources[at].line}",
    }
  }

  @sources.push(source)
}
