// These tests hold the written files against the spec's words, on small and crowded networks. They
// use none of the program's own rules.
import csv
import ./refusals { Refusal, reasons_against }
import ./samples
import ./summary

const pool = [
  "2", "3", "21", "22", "32", "210", "221", "321", "421", "66", "661", "*1", "*12", "#", "07", "1",
  "91", "1125", "36", "*2",
]

data Range { symbol: Text = "", first: Int, last: Int }

const ranges = [
  Range { first: 0, last: 0 },
  Range { first: 4, last: 9 },
  Range { first: 30, last: 35 },
  Range { first: 220, last: 229 },
  Range { symbol: "*", first: 2, last: 9 },
  Range { first: 1, last: 1 },
  // These two push replacements up against 112 and 911.
  Range { first: 37, last: 90 },
  Range { first: 120, last: 209 },
]

fn Range.members(self) -> List<Text> {
  List.filled_by(@last - @first + 1, at => "{@symbol}{@first + at}")
}

fn Range.purpose(self) -> Text { "From {@symbol}{@first}" }

type Village = a | b | c
type Pick = Int where 0 <= it < 20

type Step =
  | phone(Village, Pick)
  | former(Village, Pick)
  | group(Village, Pick, u8, u8)
  | short_code(Village, Pick, u8)
  | feature(Village, Pick, Bool)
  | emergency(Village, Bool, u8)
  | forward(Village, u8, Bool, u8)
  | reserve(u8)

// A route, as a row of the input or of the import gives it.
data Row { village: Text, number: Text, kind: Text, name: Text, when: Text, to: Text }

data World {
  files: Files,
  rows: List<Row> = [],
  former: List<(Village, Text)> = [],
  reserved: List<Range> = [],
  choices: List<Choice> = [],
}

fn World.numbers_in(self, village: Village) -> List<Text> {
  Set.of(@rows.filter(row => row.village == village.name).map(row => row.number)).keys()
}

fn World.former_numbers(self) -> List<Text> { @former.map(((_, number)) => number) }

// Returns the first row of each line. No two lines have the same name.
fn World.lines(self) -> List<Row> { @rows.group_by(row => row.name).map((_, rows) => rows[0]) }

fn World.pick_number(self, village: Village, pick: u8) -> Text {
  all = @numbers_in(village)
  all[Int(pick) % all.size]
}

// Adds nothing if the village already has the number.
fn World.add(edit self, village: Village, number: Str, kind: Str, targets: List<Text>) {
  if @numbers_in(village).has(number) { return }
  name = "Name{@rows.size}"
  start = "{village.name},{number},{name}"
  match kind {
    "phone" => @files.lists.subscribers.add("{start},{targets[0].trim_prefix("sim:")},\n")
    "group" => @files.lists.groups.add("{start},{targets.join(" ")}\n")
    "service" => @files.lists.services.add("{start},no,{targets[0]}\n")
    else => @files.lists.services.add("{start},yes,{targets[0]}\n")
  }

  for to in targets {
    @rows.push(Row { village: village.name, number, kind, name, when: "dialed", to })
  }
}

fn World.add_forward(edit self, village: Village, from: Str, when: Str, to: Str) {
  routes = @rows.filter(row => row.village == village.name and row.number == from)
  kind = routes[0].kind
  if kind is not "phone" | "group" or routes.any(row => row.when == when) { return }
  @files.lists.forwards.add("{village.name},{from},{when},{to}\n")
  @rows.push(Row { ..routes[0], when, to })
}

fn World.reserve(edit self, range: Range) {
  @files.lists.reserved.add(
    "{range.symbol}{range.first},{range.symbol}{range.last},{range.purpose()}\n"
  )
  @reserved.push(range)
}

fn build(steps: [Step]) -> World {
  var world = World { files: samples.files("") }
  for village in Village.all { world.add(village, "21", "phone", ["sim:{Int(village)}"]) }
  for step in steps {
    match step {
      :phone(v, n) => world.add(v, pool[n], "phone", ["sim:{world.rows.size}"])
      :former(v, n) => {
        world.files.lists.subscribers.add("{v.name},{pool[n]},,,former\n")
        world.former.push((v, pool[n]))
      }
      :group(v, n, x, y) =>
        world.add(v, pool[n], "group", [world.pick_number(v, x), world.pick_number(v, y)])
      :short_code(v, n, to) => world.add(v, pool[n], "service", [world.pick_number(v, to)])
      :feature(v, n, which) => world.add(v, pool[n], "service", ["feature:{which}"])
      :emergency(v, is_national, to) => world.add(
        v,
        if is_national { "911" } else { "66" },
        "emergency",
        [world.pick_number(v, to)],
      )
      :forward(v, from, is_busy, to) => {
        when = if is_busy { "busy" } else { "always" }
        world.add_forward(v, world.pick_number(v, from), when, world.pick_number(v, to))
      }
      :reserve(range) => world.reserve(ranges[Int(range) % ranges.size])
    }
  }

  world
}

// Returns where a call can end, and by which conditions, within a few hops. With `is_joined`, only
// an emergency code depends on the caller's village.
fn endings(rows: [Row], is_joined: Bool, village: Str, number: Str, hops: Int = 4) -> List<Text> {
  if number.has(':') { return [number] }
  if hops == 0 { return ["..."] }
  rows
    .filter(row => {
      row.number == number and (row.village == village or (is_joined and row.kind != "emergency"))
    })
    .flat_map(row => {
      endings(rows, is_joined, row.village, row.to, hops - 1).map(end => "{row.when} {end}")
    })
}

// A row of the list of shortcuts.
data Change { village: Text, was: Text, now: Text, name: Text, outcome: Text }

// What was written for a world, read back.
data Output {
  documents: List<Document>,
  imported: List<Row>,
  changes: List<Change>,
  warnings: List<Text>,
}

fn merge(world: World) -> Output {
  merged = make_plan(world.files, world.choices)
  written = documents(merged, :en)
  imported = csv.rows(written[0].text, ',')[1..].map(cells => {
    [number, village, kind, name, _, when, to] = cells else panic("a row has seven cells")
    Row { number, village, kind, name, when, to }
  })

  Output {
    documents: written,
    imported,
    changes: listed_changes(written[1].text),
    warnings: summary.warnings(merged, world.choices),
  }
}

fn listed_changes(page: Str) -> List<Change> {
  var changes = List<Change>(), village = ""
  for line in page.lines() {
    words = line.words().list()
    match words {
      [name] if Village.from_name(name) is not none => village = name
      [was, now, name, ..] if was != "Before" and name.starts_with("Name") =>
        changes.push(Change { village, was, now, name, outcome: words[3..].join(" ") })
      else => {}
    }
  }

  changes
}

// A line that isn't on the list of shortcuts has to be at its old number.
fn Output.new_number(self, line: Row) -> Text {
  change = @changes.first_where(change => change.name == line.name) else return line.number
  change.now
}

// Returns each entry behind its heading, as in "Phones Name3 421 (was 21)".
fn Output.directory(self, village: Village) -> List<Text> {
  page = @documents.first_where(page => page.name == "directory-{village.name}.txt")
    else panic("each village has a directory")
  var entries = List<Text>(), heading = ""
  for line in page.text.lines() {
    if line is "Emergencies" | "Services" | "Groups" | "Phones" { heading = line }
    if line.starts_with("Name") { entries.push("{heading} {line.words().list().join(" ")}") }
  }

  entries
}

fn clash(a: Str, b: Str) -> Bool { a.starts_with(b) or b.starts_with(a) }

test "the written files keep the spec's rules" (steps: List<Step>) {
  world = build(steps)
  expect_rules_kept(world, merge(world), held: [])
}

// The numbers in `held` were given by an earlier plan, so they may be somebody's old ones by now.
fn expect_rules_kept(world: World, output: Output, held: [Text]) {
  imported = output.imported
  reserved = world.reserved.flat_map(range => range.members())

  for row in imported {
    for other in imported {
      if not other.number.starts_with(row.number) { continue }
      expect other.number == row.number and other.kind == row.kind
      expect other.village == row.village or row.kind == "emergency"
    }

    expect row.kind == "emergency" or not reserved.any(member => clash(member, row.number))
    expect row.kind == "emergency" or not ["911", "112"].any(code => clash(code, row.number))
  }

  for row in world.rows {
    now = output.new_number(row)
    expect endings(imported, true, row.village, now)
      == endings(world.rows, false, row.village, row.number)

    if now != row.number {
      expect row.kind != "emergency"
      expect held.has(now) or not world.former_numbers().any(former => former.starts_with(now))
      expect held.has(now) or not world.rows.any(other => other.number.starts_with(now))
      expect not clash(now, "911") and not clash(now, "112")
    }
  }
}

test "a directory has each of its village's names once, beside the number that reaches it" (
  steps: List<Step>,
) {
  world = build(steps)
  expect_true_directories(world, merge(world))
}

fn expect_true_directories(world: World, output: Output) {
  for village in Village.all {
    var expected = List<Text>()
    for line in world.lines().filter(line => line.village == village.name) {
      heading = match line.kind {
        "emergency" => "Emergencies"
        "service" => "Services"
        "group" => "Groups"
        else => "Phones"
      }

      now = output.new_number(line)
      was = if now == line.number { "" } else { " (was {line.number})" }
      expected.push("{heading} {line.name} {now}{was}")

      // A shared code is in the import under only one of its names.
      expect line.to.starts_with("feature:") or output.imported.any(row => {
        row.number == now and row.name == line.name and row.village == line.village
      })
    }

    expect output.directory(village).sorted() == expected.sorted()
  }
}

// What a caller in `village` gets from an exchange that connects as soon as it sees a number.
fn outcome(world: World, output: Output, village: Str, keys: Str) -> Text {
  if output.imported.first_where(row => keys.starts_with(row.number)) is some(row) {
    // People know a shared code by their own village's name for it.
    own = world.lines()
      .filter(line => line.village == village and output.new_number(line) == row.number)
    if own is [line] { return "Calls {line.name} ({village})" }
    return if row.kind == "emergency" {
      "Doesn't connect"
    } else {
      "Calls {row.name} ({row.village})"
    }
  }

  for range in world.reserved {
    if range.members().any(member => keys.starts_with(member)) {
      return "Reserved number: {range.purpose()}"
    }
  }

  "Doesn't connect"
}

test "the list of shortcuts has each change once, with who answers the old number" (
  steps: List<Step>,
) {
  world = build(steps)
  expect_true_shortcuts(world, merge(world))
}

fn expect_true_shortcuts(world: World, output: Output) {
  changed = world.lines().filter(line => output.new_number(line) != line.number)
  expect output.changes.map(change => (change.village, change.was, change.name)).sorted()
    == changed.map(line => (line.village, line.number, line.name)).sorted()

  for change in output.changes {
    expect change.outcome == outcome(world, output, change.village, change.was)
  }
}

// A row of numbers.csv.
data Published { village: Text, was: Text, now: Text, status: Text }

fn Published.is_for(self, line: Row) -> Bool {
  @status == "active" and @village == line.village and @was == line.number
}

fn held_number(record: [Published], line: Row) -> Text? {
  record.first_where(row => row.is_for(line))?.now
}

fn World.hold(edit self, record: [Published]) {
  rows = record.map(row => "{row.village},{row.was},{row.now},{row.status}\n")
  @files = samples.with_earlier(@files, "village,old_number,number,status\n{rows.join("")}")
}

fn Output.record(self) -> List<Published> {
  csv.rows(@documents[2].text, ',')[1..].map(cells => {
    [village, was, now, status] = cells else panic("a row has four cells")
    Published { village, was, now, status }
  })
}

fn are_one_code(a: Row, b: Row) -> Bool {
  a.number == b.number
    and a.kind == b.kind
    and (a.kind == "emergency" or (a.to.starts_with("feature:") and a.to == b.to))
}

// The numbers that only an emergency code may clash with.
fn World.forbidden(self) -> List<Text> {
  @reserved.flat_map(range => range.members()) + ["911", "112"]
}

// The number of a line that can't move.
fn fixed_number(record: [Published], line: Row) -> Text? {
  if line.kind == "emergency" { line.number } else { held_number(record, line) }
}

fn World.can_hold(self, record: [Published], line: Row) -> Bool {
  now = held_number(record, line) else return true
  if line.kind == "emergency" and now != line.number { return false }
  if line.kind != "emergency" and @forbidden().any(number => clash(number, now)) { return false }
  @lines().all(other => {
    theirs = fixed_number(record, other) else return true
    other == line or not clash(now, theirs) or (now == theirs and are_one_code(line, other))
  })
}

fn has_free_digits(start: Str, blocked: [Text]) -> Bool {
  if blocked.any(number => start.starts_with(number)) { return false }
  not blocked.any(number => number.starts_with(start))
    or "0123456789".chars.any(digit => has_free_digits("{start}{digit}", blocked))
}

fn World.prefix_of(self, record: [Published], village: Str) -> Text? {
  prefixes = @lines().filter(line => line.village == village).filter_map(line => {
    now = try held_number(record, line)
    if now == line.number { none } else { "{try now.strip_suffix(line.number)}" }
  })

  prefixes.min_by(prefix => (-prefixes.count(other => other == prefix), prefix.size, prefix[..]))
}

// `past` has every old, new and former number of the plans so far, whatever numbers.csv says.
fn expect_plan_held(world: World, output: Output, record: [Published], past: [Text]) {
  lines = world.lines()
  used = past + world.former_numbers() + lines.map(line => line.number)
  taken = world.forbidden() + lines.map(line => output.new_number(line))
  for line in lines {
    now = output.new_number(line)
    expect output.record().filter(row => row.is_for(line)).map(row => row.now) == [now]

    shared = lines
      .filter(other => are_one_code(line, other))
      .filter_map(other => held_number(record, other))
    if held_number(record, line) is some(published) {
      expect now == published
    } else if not shared.is_empty() {
      expect shared.has(now) and (now == line.number) == shared.has(line.number)
    } else if now != line.number {
      expect not used.any(number => number.starts_with(now))
      if world.prefix_of(record, line.village) is some(prefix)
          and world.choice_of(line) is none
          and line.number[0].is_digit()
          and not line.to.starts_with("feature:") {
        // Either this line has it, or it can't be given out.
        wanted = "{prefix}{line.number}"
        expect taken.any(number => clash(number, wanted))
          or used.any(number => number.starts_with(wanted))
          or world.choices.any(choice => clash(choice.prefix, wanted))
      }
    }
  }

  left = record.filter(row => not lines.any(line => row.is_for(line)))
  var retired = left.map(row => Published { ..row, status: "retired" })
  for (village, number) in world.former {
    if not world.numbers_in(village).has(number)
        and not retired.any(row => row.village == village.name and row.was == number) {
      retired.push(Published { village: village.name, was: number, now: number, status: "retired" })
    }
  }

  expect output.record().filter(row => not lines.any(line => row.is_for(line))) == retired
}

const ballots = [
  "2", "3", "32", "36", "321", "4", "42", "6", "0", "07", "1", "11", "9", "911", "22",
]

type Ballot = Int where 0 <= it < 15

// The bits say which of the rounds a vote is left out of.
type Votes = List<(Village, Ballot, u8)> where it.size <= 8

fn choices_in(round: Int, votes: [(Village, Ballot, u8)]) -> List<Choice> {
  var cast = votes.filter(((_, _, rounds)) => ((rounds >> round) & 1) == 0)
  cast.sort_by(vote => Int(vote.0))
  cast.dedup_by(vote => vote.0)
  cast.sort_by(vote => vote.1)
  cast.dedup_by(vote => vote.1)
  samples.choices(cast.map(((village, ballot, _)) => "{village.name}={ballots[ballot]}").join(" "))
}

fn World.choice_of(self, line: Row) -> Text? {
  "{try @choices.first_where(choice => choice.village == line.village)?.prefix}"
}

// Returns the villages whose callers would reach the chooser's phones, where none was before.
fn World.harmed_by(self, record: [Published], choice: Choice) -> List<Village> {
  is_there_already = @lines().any(line => {
    line.village == choice.village and held_number(record, line) == "{choice.prefix}{line.number}"
  })

  if is_there_already { return [] }
  Village.all.filter(village => @prefix_of(record, village.name) == "{choice.prefix}")
}

// A choice that would harm another village has to be refused. It's then withdrawn.
fn expect_prefixes_guarded(edit world: World, record: [Published]) {
  fair = world.choices.filter(choice => world.harmed_by(record, choice).is_empty())
  if fair == world.choices { return }
  reasons = world.choices.flat_map(choice => {
    world.harmed_by(record, choice).map(owner => {
      "{choice.village} can't choose {choice.prefix}: it's {owner.name}'s held prefix"
    })
  })

  expect reasons_against(() => make_plan(world.files, world.choices)) == reasons.sorted()
  world.choices = fair
}

fn expect_choices_followed(world: World, output: Output, record: [Published], past: [Text]) {
  lines = world.lines()
  used = past + world.former_numbers() + lines.map(line => line.number)
  taken = world.forbidden() + lines.map(line => output.new_number(line))
  var blocked = world.forbidden() + world.choices.map(choice => "{choice.prefix}")
  var others = List<Text>(), warnings = Set<Text>()
  for line in lines {
    now = output.new_number(line)
    sharers = lines.filter(other => other == line or are_one_code(line, other))
    if now == line.number or sharers.any(other => held_number(record, other) is not none) {
      blocked.push(now)
      continue
    }

    voters =
      sharers.filter(other => line.number[0].is_digit() and world.choice_of(other) is not none)
    chosen = voters.filter_map(voter => world.choice_of(voter))
    if not chosen.any(prefix => now == "{prefix}{line.number}") { others.push(now) }
    if chosen.first() is some(prefix) and now != "{prefix}{line.number}" {
      wanted = "{prefix}{line.number}"
      expect taken.any(number => clash(number, wanted))
        or used.any(number => number.starts_with(wanted))
      warnings.add(
        "{voters[0].village}'s {line.number} can't go behind {prefix}, and becomes {now}"
      )
    }
  }

  expect Set.of(output.warnings.filter(warning => warning.contains("behind"))) == warnings
  if has_free_digits("", blocked) {
    expect not others.any(now => world.choices.any(choice => clash(choice.prefix, now)))
  }

  // Just the same lines change without the choices, and star codes change in the same way.
  unchosen = merge(World { ..world, choices: [] })
  for line in lines {
    (now, otherwise) = (output.new_number(line), unchosen.new_number(line))
    expect (now == line.number) == (otherwise == line.number)
    expect now == otherwise or (now[0].is_digit() and otherwise[0].is_digit())
  }
}

type Changes = List<(Step, u8)> where it.size <= 40

// A step's bits say which of the rounds it's left out of, so lines come, go, return and change
// their names, sims, kinds and destinations.
fn expect_history_held(
  changes: [(Step, u8)],
  take first: List<Published> = [],
  votes: [(Village, Ballot, u8)] = [],
) {
  var record = first, past = record.flat_map(row => [row.was, row.now])
  for round in 0..4 {
    var world =
      build(changes.filter(((_, rounds)) => ((rounds >> round) & 1) == 0).map(((step, _)) => step))
    world.hold(record)
    world.choices = choices_in(round, votes)

    stuck = world.lines().filter(line => not world.can_hold(record, line))
    if not stuck.is_empty() {
      var reasons = reasons_against(() => make_plan(world.files, world.choices))
      expect reasons.pop() == "to let a line move, mark its row retired in numbers.csv"
      expect reasons.map(reason => "{reason.cut(':').0}").sorted()
        == stuck
          .map(line => {
            "{line.village}'s {line.number} can't keep {held_number(record, line) else ""}"
          })
          .sorted()

      // Retiring them by hand has to be enough.
      for edit row in record {
        if stuck.any(line => row.is_for(line)) { row.status = "retired" }
      }

      world.hold(record)
    }

    expect_prefixes_guarded(edit world, record)
    output = merge(world) catch Refusal(refusal) {
      expect refusals.says_no_plan_exists(refusal)
      fixed = world.lines().filter_map(line => fixed_number(record, line))
      expect not has_free_digits("", world.forbidden() + fixed)
      continue
    }

    expect_rules_kept(world, output, world.lines().filter_map(line => held_number(record, line)))
    expect_true_directories(world, output)
    expect_true_shortcuts(world, output)
    expect_plan_held(world, output, record, past)
    if not world.choices.is_empty() { expect_choices_followed(world, output, record, past) }

    record = output.record()
    past.append(record.flat_map(row => [row.was, row.now]) + world.former_numbers())
    world.hold(record)

    // A choice that there was no room to set aside may be another village's held prefix by now.
    expect_prefixes_guarded(edit world, record)
    expect merge(world).documents == output.documents
    if not world.choices.is_empty() {
      expect merge(World { ..world, choices: [] }).documents == output.documents
    }
  }
}

test "plan after plan holds its numbers, or names just those that it can't" (changes: Changes) {
  expect_history_held(changes)
}

test "plan after plan follows the villages' choices wherever they're free, and holds its numbers" (
  changes: Changes,
  votes: Votes,
) {
  expect_history_held(changes, votes: votes)
}

type Edits = List<(Village, Pick, Pick, Bool, Bool)> where it.size <= 20

test "plan after plan holds its numbers, starting from any rows that were typed by hand" (
  changes: Changes,
  edits: Edits,
) {
  var typed = List<Published>()
  for (village, was, other, is_prefix, is_active) in edits {
    if typed.any(row => row.village == village.name and row.was == pool[was]) { continue }
    typed.push(Published {
      village: village.name,
      was: pool[was],
      now: if is_prefix { "{pool[other]}{pool[was]}" } else { "{pool[other]}" },
      status: if is_active { "active" } else { "retired" },
    })
  }

  expect_history_held(changes, typed)
}

// 2 and 36 are published, and then all else is reserved. Generated changes seldom get that far.
test "held numbers may leave no room" {
  reservations = [0, 1, 2, 5, 6].map(range => (Step.reserve(u8(range)), u8(1)))
  expect_history_held(reservations + [(:phone(:a, 0), 0), (:phone(:a, 18), 0)])
}

test "a vote that couldn't be set aside is refused once it's another village's held prefix" {
  given = samples.files(samples.phones("A:2 B:2"), reserved: "0,1,\n4,9,")
  vote = samples.choices("A=3")
  first = documents(make_plan(given, vote), :en)
  again = samples.with_earlier(given, first[2].text)
  expect reasons_against(() => make_plan(again, vote)) == ["A can't choose 3: it's B's held prefix"]
  expect documents(make_plan(again), :en) == first
}

const example = embed "../example/"

// Changes one byte of one of the example's files, or cuts the file off there.
test "damaged input is refused or merged, and never crashes" (
  file: u8,
  position: u16,
  new_byte: Ascii?,
) {
  lists = reading.Lists.load(wanted => {
    at = example.find_where(((name, _)) => name == wanted) else panic("the example is complete")
    var bytes = copy example[at].1
    if at == Int(file) % example.size {
      index = Int(position) % bytes.size
      if new_byte is some(byte) { bytes[index] = byte } else { bytes.truncate(index) }
    }

    bytes.utf8_lossy()
  })

  merged = make_plan(Files { lists, earlier: none }) catch _ { return }
  expect documents(merged, :es).size == merged.today.villages.size + 3
}
