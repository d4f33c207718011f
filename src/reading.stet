// Turns the input files into Networks, or says what's wrong with them.
import ./exchange
import ./networks { Feature, Kind, Line, Networks, Route, Target, When }
import ./numbers { Number, Reserved }
import ./published { Entry, Status }
import ./refusals { Problem, Source, refuse_any }
import ./sheets { BadRow, Columns, Row }

// The text of each input file. `earlier` is the numbers.csv of a plan that's to be held, and
// `imported` is its exchange.csv.
pub data Files {
  subscribers: Text,
  groups: Text,
  services: Text,
  forwards: Text,
  reserved: Text,
  earlier: Text? = none,
  imported: Text? = none,
}

pub data Input { networks: Networks, reserved: List<Reserved>, earlier: List<Entry> }

type Reader {
  networks: Networks = Networks(),
  reserved: List<Reserved> = [],
  // Where each of the networks' lines was defined.
  sources: List<Source> = [],
  sim_lines: Map<Text, Size> = Map(),
  earlier: List<Entry> = [],
  // Where each active row of numbers.csv is, by its village's key and its old number.
  active_lines: Map<(Text, Text), Size> = Map(),
  missing_villages: Set<Text> = Set(),
}

table Sheet   | file: Str         | needed: Str                        | optional: Str {
  subscribers | "subscribers.csv" | "village number name sim"          | "status"
  groups      | "groups.csv"      | "village number name members"      | ""
  services    | "services.csv"    | "village code name emergency to"   | ""
  forwards    | "forwards.csv"    | "village from when to"             | ""
  reserved    | "reserved.csv"    | "first last purpose"               | ""
  earlier     | published.file    | "village old_number number status" | ""
  imported    | exchange.file     | "number"                           | ""
}

// `text_of` returns what's in the file with that name.
pub fn Files.load<E>(text_of: fn(Str) -> Text fails E) -> Files {
  Files {
    subscribers: text_of(Sheet.subscribers.file),
    groups: text_of(Sheet.groups.file),
    services: text_of(Sheet.services.file),
    forwards: text_of(Sheet.forwards.file),
    reserved: text_of(Sheet.reserved.file),
  }
}

// Each stage refers to what the one before it read, so it only runs if that was all accepted.
// Otherwise one mistake would be reported many times over.
pub fn read(files: Files) -> Input {
  var reader = Reader {}
  refuse_any(Sheet.subscribers.read(files.subscribers, row => reader.add_subscriber(row)))
  refuse_any(
    Sheet.groups.read(files.groups, row => reader.add_group(row))
      + Sheet.services.read(files.services, row => reader.add_service(row))
      + Sheet.reserved.read(files.reserved, row => reader.add_range(row))
  )
  refuse_any(
    reader.broken_lines() + Sheet.forwards.read(files.forwards, row => reader.add_forward(row))
  )

  if files.earlier is some(text) {
    refuse_any(Sheet.earlier.read(text, row => reader.add_entry(row)))
  }

  if files.imported is some(text) { refuse_any(lost_numbers(text, reader.earlier)) }

  Input { networks: reader.networks, reserved: reader.reserved, earlier: reader.earlier }
}

fn Sheet.read(self, text: Str, accept: fn(Row) fails BadRow) -> List<Problem> {
  columns = Columns { needed: @needed.words().list(), optional: @optional.words().list() }
  sheets.read_rows(@file, text, columns, accept)
}

fn Reader.add_subscriber(edit self, row: Row) {
  village = @networks.find_or_add_village(village_name_in(row))
  number = row.number("number")
  match row.cell("status").lower_ascii() {
    "" | "active" => @add_phone(village, number, row)
    "former" => @networks.add_former_number(village, number)
    else => fail BadRow { message: "the status has to be active or former" }
  }
}

fn Reader.add_phone(edit self, village: Size, number: Number, row: Row) {
  sim = row.filled_cell("sim")
  if not numbers.is_all_digits(sim) {
    fail BadRow { message: "the sim has to be all digits, and not \"{sim}\"" }
  }

  if @sim_lines.get(sim) is some(line) {
    fail BadRow { message: "sim {sim} already has a number, on line {line}" }
  }

  @sim_lines[sim] = row.line
  routes = [Route { when: :dialed, to: :sim(sim) }]
  line = Line { village, number, kind: :phone, name: row.filled_cell("name"), routes }
  @add_line(line, Source { file: Sheet.subscribers.file, line: row.line })
}

fn Reader.add_group(edit self, row: Row) {
  line = Line {
    village: @village_of(row),
    number: row.number("number"),
    kind: :group,
    name: row.filled_cell("name"),
    routes: parse_routes(row.filled_cell("members")),
  }

  @add_line(line, Source { file: Sheet.groups.file, line: row.line })
}

fn Reader.add_service(edit self, row: Row) {
  kind: Kind = match row.cell("emergency").lower_ascii() {
    "yes" => :emergency
    "no" => :service
    else => fail BadRow { message: "the emergency column has to be yes or no" }
  }

  line = Line {
    village: @village_of(row),
    number: row.number("code"),
    kind,
    name: row.filled_cell("name"),
    routes: parse_routes(row.filled_cell("to")),
  }

  @add_line(line, Source { file: Sheet.services.file, line: row.line })
}

fn Reader.add_forward(edit self, row: Row) {
  village = @village_of(row)
  from = row.number("from")
  at = @find_line(village, from)
  if @networks.lines[at].kind is not :phone | :group {
    fail BadRow { message: "{from} is a code, and only a phone or a group can be forwarded" }
  }

  when = parse_condition(row.cell("when"))
  if @networks.lines[at].routes.any(route => route.when == when) {
    fail BadRow { message: "{from} already has a forward for {when.name}" }
  }

  to = parse_target(row.filled_cell("to"))
  @check_target(village, to)
  @networks.add_route(at, Route { when, to })
}

fn Reader.add_range(edit self, row: Row) {
  first = row.number("first")
  last = row.number("last")
  if not numbers.is_range(first, last) {
    fail BadRow { message: "{first} to {last} isn't a range, such as 900 to 999 or *20 to *29" }
  }

  @reserved.push(Reserved { first, last, purpose: row.cell("purpose") })
}

fn Reader.add_entry(edit self, row: Row) {
  village_name = village_name_in(row)
  entry = Entry {
    village_name,
    village: @networks.find_village(village_name),
    old_number: row.number("old_number"),
    number: row.number("number"),
    status: Status.from_name(row.cell("status").lower_ascii())
      else fail BadRow { message: "the status has to be active or retired" },
  }

  if entry.status == :active {
    key = networks.village_key(village_name)
    if @active_lines.get((key, entry.old_number)) is some(line) {
      fail BadRow {
        message: "{village_name}'s {entry.old_number} already has an active row, on line {line}",
      }
    }

    @active_lines[(key, entry.old_number)] = row.line

    // A misspelled or forgotten village would have all of its numbers retired. It's reported once.
    if entry.village is none and @missing_villages.add(key) {
      fail BadRow { message: "{village_name} has active rows, but isn't in subscribers.csv" }
    }
  }

  @earlier.push(entry)
}

// A number that numbers.csv has lost would be neither held nor kept from somebody else.
fn lost_numbers(imported: Str, earlier: [Entry]) -> List<Problem> {
  var known = Set.of(earlier.map(entry => "{entry.number}"))
  Sheet.imported.read(imported, row => {
    // A number has a row for each of its routes, but it's reported once.
    number = row.number("number")
    if known.add(number) {
      fail BadRow { message: "{number} was published, but has no row in numbers.csv" }
    }
  })
}

fn Reader.add_line(edit self, line: Line, take source: Source) {
  // Unless it's marked, it could be renumbered.
  if line.kind != :emergency and numbers.handset_emergency_codes.has(line.number) {
    fail BadRow { message: "{line.number} has to be an emergency code, in services.csv" }
  }

  if not @networks.add_line(line) {
    at = @networks.find(line.village, line.number) else panic("only a repeat is refused")
    village = @networks.villages[line.village].name
    fail BadRow { message: "{village} already has {line.number}, at {@sources[at]}" }
  }

  @sources.push(source)
}

fn Reader.village_of(self, row: Row) -> Size {
  name = row.filled_cell("village")
  @networks.find_village(name) else fail BadRow { message: "{name} isn't in subscribers.csv" }
}

fn Reader.find_line(self, village: Size, number: Str) -> Size {
  name = @networks.villages[village].name
  @networks.find(village, number) else fail BadRow { message: "{name} has no {number} in service" }
}

// A reference that leads nowhere today could lead to a stranger once the networks are joined.
fn Reader.check_target(self, village: Size, target: Target) {
  if target is :local(number) { _ = @find_line(village, number) }
}

fn Reader.broken_lines(self) -> List<Problem> {
  var problems = List<Problem>()
  for at, line in @networks.lines {
    for route in line.routes {
      @check_target(line.village, route.to) catch bad {
        problems.push(Problem { source: @sources[at], message: bad.message })
      }
    }
  }

  problems
}

fn village_name_in(row: Row) -> Text {
  name = row.filled_cell("village")
  if networks.village_key(name).is_empty() {
    fail BadRow { message: "a village's name needs a letter or a digit" }
  }

  name
}

fn parse_condition(word: Str) -> When {
  if When.from_name(word.lower_ascii()) is some(when) and when != :dialed { return when }
  fail BadRow { message: "the when column has to be always, busy, no_answer or unreachable" }
}

fn parse_routes(targets: Str) -> List<Route> {
  targets.words().list().map(word => Route { when: :dialed, to: parse_target(word) })
}

fn parse_target(word: Str) -> Target {
  if Number.of(word) is some(number) { return :local(number) }
  if word.strip_prefix("outside:") is some(number)
      and numbers.is_dialable(number.trim_prefix("+")) {
    return :outside(number)
  }

  if word.strip_prefix("feature:") is some(name) and not name.is_empty() and not name.has(' ') {
    feature = Feature.of(name) else fail BadRow {
      message: "\"{word}\" can't have 0-9, * or #, since a number inside a feature isn't rewritten",
    }

    return :feature(feature)
  }

  fail BadRow { message: "\"{word}\" isn't a local number, outside:NUMBER or feature:NAME" }
}
