// Turns the input files into Networks, or says what's wrong with them.
import ./earlier_plan { EarlierFiles, EarlierPlan }
import ./networks { Feature, Kind, Line, Networks, Route, Target, When }
import ./numbers { Number, Reserved }
import ./refusals { Problem, Source, refuse_any }
import ./sheets { BadRow, Columns, Row }

// The text of each file in the input folder.
pub data Lists { subscribers: Text, groups: Text, services: Text, forwards: Text, reserved: Text }

// All that a run reads. There's an earlier plan only with --keep.
pub data Files { lists: Lists, earlier: EarlierFiles? }

pub data Input { networks: Networks, reserved: List<Reserved>, earlier: EarlierPlan }

type Reader {
  networks: Networks = Networks(),
  reserved: List<Reserved> = [],
  // Where each of the networks' lines was defined.
  sources: List<Source> = [],
  sim_lines: Map<Text, Size> = Map(),
}

table Sheet   | file: Str         | needed: Str                      | optional: Str {
  subscribers | "subscribers.csv" | "village number name sim"        | "status"
  groups      | "groups.csv"      | "village number name members"    | ""
  services    | "services.csv"    | "village code name emergency to" | ""
  forwards    | "forwards.csv"    | "village from when to"           | ""
  reserved    | "reserved.csv"    | "first last purpose"             | ""
}

// `text_of` returns what's in the file with that name.
pub fn Lists.load<E>(text_of: fn(Str) -> Text fails E) -> Lists {
  Lists {
    subscribers: text_of(Sheet.subscribers.file),
    groups: text_of(Sheet.groups.file),
    services: text_of(Sheet.services.file),
    forwards: text_of(Sheet.forwards.file),
    reserved: text_of(Sheet.reserved.file),
  }
}

// Each stage refers to what the one before it read, so it only runs if that was all accepted.
// Otherwise one mistake would be reported many times over.
pub fn read(files: Files) -> Input {
  lists = files.lists
  var reader = Reader {}
  refuse_any(Sheet.subscribers.read(lists.subscribers, row => reader.add_subscriber(row)))
  refuse_any(
    Sheet.groups.read(lists.groups, row => reader.add_group(row))
      + Sheet.services.read(lists.services, row => reader.add_service(row))
      + Sheet.reserved.read(lists.reserved, row => reader.add_range(row))
  )
  refuse_any(
    reader.broken_lines() + Sheet.forwards.read(lists.forwards, row => reader.add_forward(row))
  )

  earlier = earlier_plan.read(files.earlier, reader.networks)
  Input { networks: reader.networks, reserved: reader.reserved, earlier }
}

fn Sheet.read(self, text: Str, accept: fn(Row) fails BadRow) -> List<Problem> {
  columns = Columns { needed: @needed.words().list(), optional: @optional.words().list() }
  sheets.read_rows(@file, text, columns, accept)
}

fn Reader.add_subscriber(edit self, row: Row) {
  village = @networks.find_or_add_village(row.village_name())
  number = row.number("number")
  match row.cell("status").lower_ascii() {
    "" | "active" => @add_phone(village, number, row)
    "former" => @networks.add_former_number(village, number)
    else => fail BadRow { message: "the status has to be active or former" }
  }
}

fn Reader.add_phone(edit self, village: Size, number: Number, row: Row) {
  sim = row.filled_cell("sim")
  if not numbers.is_all_digits(sim) {
    fail BadRow { message: "the sim has to be all digits, and not \"{sim}\"" }
  }

  if @sim_lines.get(sim) is some(line) {
    fail BadRow { message: "sim {sim} already has a number, on line {line}" }
  }

  @sim_lines[sim] = row.line
  routes = [Route { when: :dialed, to: :sim(sim) }]
  line = Line { village, number, kind: :phone, name: row.filled_cell("name"), routes }
  @add_line(line, Source { file: Sheet.subscribers.file, line: row.line })
}

fn Reader.add_group(edit self, row: Row) {
  line = Line {
    village: @village_of(row),
    number: row.number("number"),
    kind: :group,
    name: row.filled_cell("name"),
    routes: parse_routes(row.filled_cell("members")),
  }

  @add_line(line, Source { file: Sheet.groups.file, line: row.line })
}

fn Reader.add_service(edit self, row: Row) {
  kind: Kind = match row.cell("emergency").lower_ascii() {
    "yes" => :emergency
    "no" => :service
    else => fail BadRow { message: "the emergency column has to be yes or no" }
  }

  line = Line {
    village: @village_of(row),
    number: row.number("code"),
    kind,
    name: row.filled_cell("name"),
    routes: parse_routes(row.filled_cell("to")),
  }

  @add_line(line, Source { file: Sheet.services.file, line: row.line })
}

fn Reader.add_forward(edit self, row: Row) {
  village = @village_of(row)
  from = row.number("from")
  at = @find_line(village, from)
  if @networks.lines[at].kind is not :phone | :group {
    fail BadRow { message: "{from} is a code, and only a phone or a group can be forwarded" }
  }

  when = parse_condition(row.cell("when"))
  if @networks.lines[at].routes.any(route => route.when == when) {
    fail BadRow { message: "{from} already has a forward for {when.name}" }
  }

  to = parse_target(row.filled_cell("to"))
  @check_target(village, to)
  @networks.add_route(at, Route { when, to })
}

fn Reader.add_range(edit self, row: Row) {
  first = row.number("first")
  last = row.number("last")
  if not numbers.is_range(first, last) {
    fail BadRow { message: "{first} to {last} isn't a range, such as 900 to 999 or *20 to *29" }
  }

  @reserved.push(Reserved { first, last, purpose: row.cell("purpose") })
}

fn Reader.add_line(edit self, line: Line, take source: Source) {
  // Unless it's marked, it could be renumbered.
  if line.kind != :emergency and numbers.handset_emergency_codes.has(line.number) {
    fail BadRow { message: "{line.number} has to be an emergency code, in services.csv" }
  }

  if not @networks.add_line(line) {
    at = @networks.find(line.village, line.number) else panic("only a repeat is refused")
    village = @networks.villages[line.village].name
    fail BadRow { message: "{village} already has {line.number}, at {@sources[at]}" }
  }

  @sources.push(source)
}

fn Reader.village_of(self, row: Row) -> Size {
  name = row.filled_cell("village")
  @networks.find_village(name) else fail BadRow { message: "{name} isn't in subscribers.csv" }
}

fn Reader.find_line(self, village: Size, number: Str) -> Size {
  name = @networks.villages[village].name
  @networks.find(village, number) else fail BadRow { message: "{name} has no {number} in service" }
}

// A reference that leads nowhere today could lead to a stranger once the networks are joined.
fn Reader.check_target(self, village: Size, target: Target) {
  if target is :local(number) { _ = @find_line(village, number) }
}

fn Reader.broken_lines(self) -> List<Problem> {
  var problems = List<Problem>()
  for at, line in @networks.lines {
    for route in line.routes {
      @check_target(line.village, route.to) catch bad {
        problems.push(Problem { source: @sources[at], message: bad.message })
      }
    }
  }

  problems
}

fn parse_condition(word: Str) -> When {
  if When.from_name(word.lower_ascii()) is some(when) and when != :dialed { return when }
  fail BadRow { message: "the when column has to be always, busy, no_answer or unreachable" }
}

fn parse_routes(targets: Str) -> List<Route> {
  targets.words().list().map(word => Route { when: :dialed, to: parse_target(word) })
}

fn parse_target(word: Str) -> Target {
  if Number.of(word) is some(number) { return :local(number) }
  if word.strip_prefix("outside:") is some(number)
      and numbers.is_dialable(number.trim_prefix("+")) {
    return :outside(number)
  }

  if word.strip_prefix("feature:") is some(name) and not name.is_empty() and not name.has(' ') {
    feature = Feature.of(name) else fail BadRow {
      message: "\"{word}\" can't have 0-9, * or #, since a number inside a feature isn't rewritten",
    }

    return :feature(feature)
  }

  fail BadRow { message: "\"{word}\" isn't a local number, outside:NUMBER or feature:NAME" }
}
