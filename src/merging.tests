// These tests hold the written files against the spec's words, on small and crowded networks. They
// use none of the program's own rules.
import csv
import ./samples

const pool = [
  "2", "3", "21", "22", "32", "210", "221", "321", "421", "66", "661", "*1", "*12", "#", "07", "1",
  "91", "1125", "36", "*2",
]

data Range { symbol: Text = "", first: Int, last: Int }

const ranges = [
  Range { first: 0, last: 0 },
  Range { first: 4, last: 9 },
  Range { first: 30, last: 35 },
  Range { first: 220, last: 229 },
  Range { symbol: "*", first: 2, last: 9 },
  Range { first: 1, last: 1 },
  // These two push replacements up against 112 and 911.
  Range { first: 37, last: 90 },
  Range { first: 120, last: 209 },
]

fn Range.members(self) -> List<Text> {
  List.filled_by(@last - @first + 1, at => "{@symbol}{@first + at}")
}

fn Range.purpose(self) -> Text { "From {@symbol}{@first}" }

type Village = a | b | c
type Pick = Int where 0 <= it < 20

type Step =
  | phone(Village, Pick)
  | former(Village, Pick)
  | group(Village, Pick, u8, u8)
  | short_code(Village, Pick, u8)
  | feature(Village, Pick, Bool)
  | emergency(Village, Bool, u8)
  | forward(Village, u8, Bool, u8)
  | reserve(u8)

// A route, as a row of the input or of the import gives it.
data Row { village: Text, number: Text, kind: Text, name: Text, when: Text, to: Text }

data World {
  files: Files,
  rows: List<Row> = [],
  former: List<Text> = [],
  reserved: List<Range> = [],
}

fn World.numbers_in(self, village: Village) -> List<Text> {
  Set.of(@rows.filter(row => row.village == village.name).map(row => row.number)).keys()
}

// Returns the first row of each line. No two lines have the same name.
fn World.lines(self) -> List<Row> { @rows.group_by(row => row.name).map((_, rows) => rows[0]) }

fn World.choose(self, village: Village, choice: u8) -> Text {
  all = @numbers_in(village)
  all[Int(choice) % all.size]
}

// Adds nothing if the village already has the number.
fn World.add(edit self, village: Village, number: Str, kind: Str, targets: List<Text>) {
  if @numbers_in(village).has(number) { return }
  name = "Name{@rows.size}"
  start = "{village.name},{number},{name}"
  match kind {
    "phone" => @files.subscribers.add("{start},{targets[0].trim_prefix("sim:")},\n")
    "group" => @files.groups.add("{start},{targets.join(" ")}\n")
    "service" => @files.services.add("{start},no,{targets[0]}\n")
    else => @files.services.add("{start},yes,{targets[0]}\n")
  }

  for to in targets {
    @rows.push(Row { village: village.name, number, kind, name, when: "dialed", to })
  }
}

fn World.add_forward(edit self, village: Village, from: Str, when: Str, to: Str) {
  routes = @rows.filter(row => row.village == village.name and row.number == from)
  kind = routes[0].kind
  if kind is not "phone" | "group" or routes.any(row => row.when == when) { return }
  @files.forwards.add("{village.name},{from},{when},{to}\n")
  @rows.push(Row { ..routes[0], when, to })
}

fn World.reserve(edit self, range: Range) {
  @files.reserved.add("{range.symbol}{range.first},{range.symbol}{range.last},{range.purpose()}\n")
  @reserved.push(range)
}

fn build(steps: [Step]) -> World {
  var world = World { files: samples.files("") }
  for village in Village.all { world.add(village, "21", "phone", ["sim:{Int(village)}"]) }
  for step in steps {
    match step {
      :phone(v, n) => world.add(v, pool[n], "phone", ["sim:{world.rows.size}"])
      :former(v, n) => {
        world.files.subscribers.add("{v.name},{pool[n]},,,former\n")
        world.former.push(pool[n])
      }
      :group(v, n, x, y) => world.add(v, pool[n], "group", [world.choose(v, x), world.choose(v, y)])
      :short_code(v, n, to) => world.add(v, pool[n], "service", [world.choose(v, to)])
      :feature(v, n, which) => world.add(v, pool[n], "service", ["feature:{which}"])
      :emergency(v, is_national, to) =>
        world.add(v, if is_national { "911" } else { "66" }, "emergency", [world.choose(v, to)])
      :forward(v, from, is_busy, to) => {
        when = if is_busy { "busy" } else { "always" }
        world.add_forward(v, world.choose(v, from), when, world.choose(v, to))
      }
      :reserve(range) => world.reserve(ranges[Int(range) % ranges.size])
    }
  }

  world
}

// Returns where a call can end, and by which conditions, within a few hops. With `is_joined`, only
// an emergency code depends on the caller's village.
fn endings(rows: [Row], is_joined: Bool, village: Str, number: Str, hops: Int = 4) -> List<Text> {
  if number.has(':') { return [number] }
  if hops == 0 { return ["..."] }
  rows
    .filter(row => {
      row.number == number and (row.village == village or (is_joined and row.kind != "emergency"))
    })
    .flat_map(row => {
      endings(rows, is_joined, row.village, row.to, hops - 1).map(end => "{row.when} {end}")
    })
}

// A row of the list of shortcuts.
data Change { village: Text, was: Text, now: Text, name: Text, outcome: Text }

// What was written for a world, read back.
data Output { documents: List<Document>, imported: List<Row>, changes: List<Change> }

fn merge(world: World) -> Output {
  written = documents(make_plan(world.files), :en)
  imported = csv.rows(written[0].text, ',')[1..].map(cells => {
    [number, village, kind, name, _, when, to] = cells else panic("a row has seven cells")
    Row { number, village, kind, name, when, to }
  })

  Output { documents: written, imported, changes: listed_changes(written[1].text) }
}

fn listed_changes(page: Str) -> List<Change> {
  var changes = List<Change>(), village = ""
  for line in page.lines() {
    words = line.words().list()
    match words {
      [name] if Village.from_name(name) is not none => village = name
      [was, now, name, ..] if was != "Before" and name.starts_with("Name") =>
        changes.push(Change { village, was, now, name, outcome: words[3..].join(" ") })
      else => {}
    }
  }

  changes
}

// A line that isn't on the list of shortcuts has to be at its old number.
fn Output.new_number(self, line: Row) -> Text {
  change = @changes.first_where(change => change.name == line.name) else return line.number
  change.now
}

// Returns each entry behind its heading, as in "Phones Name3 421 (was 21)".
fn Output.directory(self, village: Village) -> List<Text> {
  page = @documents.first_where(page => page.name == "directory-{village.name}.txt")
    else panic("each village has a directory")
  var entries = List<Text>(), heading = ""
  for line in page.text.lines() {
    if line is "Emergencies" | "Services" | "Groups" | "Phones" { heading = line }
    if line.starts_with("Name") { entries.push("{heading} {line.words().list().join(" ")}") }
  }

  entries
}

fn clash(a: Str, b: Str) -> Bool { a.starts_with(b) or b.starts_with(a) }

test "the written files keep the spec's rules" (steps: List<Step>) {
  world = build(steps)
  output = merge(world)
  imported = output.imported
  reserved = world.reserved.flat_map(range => range.members())

  for row in imported {
    for other in imported {
      if not other.number.starts_with(row.number) { continue }
      expect other.number == row.number and other.kind == row.kind
      expect other.village == row.village or row.kind == "emergency"
    }

    expect row.kind == "emergency" or not reserved.any(member => clash(member, row.number))
    expect row.kind == "emergency" or not ["911", "112"].any(code => clash(code, row.number))
  }

  for row in world.rows {
    now = output.new_number(row)
    expect endings(imported, true, row.village, now)
      == endings(world.rows, false, row.village, row.number)

    if now != row.number {
      expect row.kind != "emergency"
      expect not world.former.any(former => former.starts_with(now))
      expect not world.rows.any(other => other.number.starts_with(now))
      expect not clash(now, "911") and not clash(now, "112")
    }
  }
}

test "a directory has each of its village's names once, beside the number that reaches it" (
  steps: List<Step>,
) {
  world = build(steps)
  output = merge(world)
  for village in Village.all {
    var expected = List<Text>()
    for line in world.lines().filter(line => line.village == village.name) {
      heading = match line.kind {
        "emergency" => "Emergencies"
        "service" => "Services"
        "group" => "Groups"
        else => "Phones"
      }

      now = output.new_number(line)
      was = if now == line.number { "" } else { " (was {line.number})" }
      expected.push("{heading} {line.name} {now}{was}")

      // A shared code is in the import under only one of its names.
      expect line.to.starts_with("feature:") or output.imported.any(row => {
        row.number == now and row.name == line.name and row.village == line.village
      })
    }

    expect output.directory(village).sorted() == expected.sorted()
  }
}

// What a caller in `village` gets from an exchange that connects as soon as it sees a number.
fn outcome(world: World, output: Output, village: Str, keys: Str) -> Text {
  if output.imported.first_where(row => keys.starts_with(row.number)) is some(row) {
    // People know a shared code by their own village's name for it.
    own = world.lines()
      .filter(line => line.village == village and output.new_number(line) == row.number)
    if own is [line] { return "Calls {line.name} ({village})" }
    return if row.kind == "emergency" {
      "Doesn't connect"
    } else {
      "Calls {row.name} ({row.village})"
    }
  }

  for range in world.reserved {
    if range.members().any(member => keys.starts_with(member)) {
      return "Reserved number: {range.purpose()}"
    }
  }

  "Doesn't connect"
}

test "the list of shortcuts has each change once, with who answers the old number" (
  steps: List<Step>,
) {
  world = build(steps)
  output = merge(world)
  changed = world.lines().filter(line => output.new_number(line) != line.number)
  expect output.changes.map(change => (change.village, change.was, change.name)).sorted()
    == changed.map(line => (line.village, line.number, line.name)).sorted()

  for change in output.changes {
    expect change.outcome == outcome(world, output, change.village, change.was)
  }
}

const example = embed "../example/"

// Changes one byte of one of the example's files, or cuts the file off there.
test "damaged input is refused or merged, and never crashes" (
  file: u8,
  position: u16,
  new_byte: Ascii?,
) {
  files = Files.load(wanted => {
    at = example.find_where(((name, _)) => name == wanted) else panic("the example is complete")
    var bytes = copy example[at].1
    if at == Int(file) % example.size {
      index = Int(position) % bytes.size
      if new_byte is some(byte) { bytes[index] = byte } else { bytes.truncate(index) }
    }

    bytes.utf8_lossy()
  })

  merged = make_plan(files) catch _ { return }
  expect documents(merged, :es).size == merged.today.villages.size + 3
}
