// Builds small and crowded networks from generated steps, both as input files and as plain rows.
import ../choosing { Choice }
import ../reading { Files }
import ../samples

const pool = [
  "2", "3", "21", "22", "32", "210", "221", "321", "421", "66", "661", "*1", "*12", "#", "07", "1",
  "91", "1125", "36", "*2",
]

pub data Range { symbol: Text = "", first: Int, last: Int }

const ranges = [
  Range { first: 0, last: 0 },
  Range { first: 4, last: 9 },
  Range { first: 30, last: 35 },
  Range { first: 220, last: 229 },
  Range { symbol: "*", first: 2, last: 9 },
  Range { first: 1, last: 1 },
  // These two push replacements up against 112 and 911.
  Range { first: 37, last: 90 },
  Range { first: 120, last: 209 },
]

pub fn Range.members(self) -> List<Text> {
  List.filled_by(@last - @first + 1, at => "{@symbol}{@first + at}")
}

pub fn Range.purpose(self) -> Text { "From {@symbol}{@first}" }

pub type Village = a | b | c
pub type Pick = Int where 0 <= it < 20

pub type Step =
  | phone(Village, Pick)
  | former(Village, Pick)
  | group(Village, Pick, u8, u8)
  | short_code(Village, Pick, u8)
  | feature(Village, Pick, Bool)
  | emergency(Village, Bool, u8)
  | forward(Village, u8, Bool, u8)
  | reserve(u8)

// A route, as a row of the input or of the import gives it.
pub data Row { village: Text, number: Text, kind: Text, name: Text, when: Text, to: Text }

// A row of numbers.csv.
pub data Published { village: Text, was: Text, now: Text, status: Text }

pub data World {
  files: Files,
  rows: List<Row> = [],
  former: List<(Village, Text)> = [],
  reserved: List<Range> = [],
  choices: List<Choice> = [],
}

pub fn World.numbers_in(self, village: Village) -> List<Text> {
  Set.of(@rows.filter(row => row.village == village.name).map(row => row.number)).keys()
}

pub fn World.former_numbers(self) -> List<Text> { @former.map(((_, number)) => number) }

// Returns the first row of each line. No two lines have the same name.
pub fn World.lines(self) -> List<Row> { @rows.group_by(row => row.name).map((_, rows) => rows[0]) }

pub fn World.choice_of(self, line: Row) -> Text? {
  "{try @choices.first_where(choice => choice.village == line.village)?.prefix}"
}

fn World.pick_number(self, village: Village, pick: u8) -> Text {
  all = @numbers_in(village)
  all[Int(pick) % all.size]
}

// Adds nothing if the village already has the number.
fn World.add(edit self, village: Village, number: Str, kind: Str, targets: List<Text>) {
  if @numbers_in(village).has(number) { return }
  name = "Name{@rows.size}"
  start = "{village.name},{number},{name}"
  match kind {
    "phone" => @files.lists.subscribers.add("{start},{targets[0].trim_prefix("sim:")},\n")
    "group" => @files.lists.groups.add("{start},{targets.join(" ")}\n")
    "service" => @files.lists.services.add("{start},no,{targets[0]}\n")
    else => @files.lists.services.add("{start},yes,{targets[0]}\n")
  }

  for to in targets {
    @rows.push(Row { village: village.name, number, kind, name, when: "dialed", to })
  }
}

fn World.add_forward(edit self, village: Village, from: Str, when: Str, to: Str) {
  routes = @rows.filter(row => row.village == village.name and row.number == from)
  kind = routes[0].kind
  if kind is not "phone" | "group" or routes.any(row => row.when == when) { return }
  @files.lists.forwards.add("{village.name},{from},{when},{to}\n")
  @rows.push(Row { ..routes[0], when, to })
}

fn World.reserve(edit self, range: Range) {
  @files.lists.reserved.add(
    "{range.symbol}{range.first},{range.symbol}{range.last},{range.purpose()}\n"
  )
  @reserved.push(range)
}

pub fn World.hold(edit self, record: [Published]) {
  rows = record.map(row => "{row.village},{row.was},{row.now},{row.status}\n")
  @files = samples.with_earlier(@files, "village,old_number,number,status\n{rows.join("")}")
}

pub fn build(steps: [Step]) -> World {
  var world = World { files: samples.files("") }
  for village in Village.all { world.add(village, "21", "phone", ["sim:{Int(village)}"]) }
  for step in steps {
    match step {
      :phone(v, n) => world.add(v, pool[n], "phone", ["sim:{world.rows.size}"])
      :former(v, n) => {
        world.files.lists.subscribers.add("{v.name},{pool[n]},,,former\n")
        world.former.push((v, pool[n]))
      }
      :group(v, n, x, y) =>
        world.add(v, pool[n], "group", [world.pick_number(v, x), world.pick_number(v, y)])
      :short_code(v, n, to) => world.add(v, pool[n], "service", [world.pick_number(v, to)])
      :feature(v, n, which) => world.add(v, pool[n], "service", ["feature:{which}"])
      :emergency(v, is_national, to) => world.add(
        v,
        if is_national { "911" } else { "66" },
        "emergency",
        [world.pick_number(v, to)],
      )
      :forward(v, from, is_busy, to) => {
        when = if is_busy { "busy" } else { "always" }
        world.add_forward(v, world.pick_number(v, from), when, world.pick_number(v, to))
      }
      :reserve(range) => world.reserve(ranges[Int(range) % ranges.size])
    }
  }

  world
}

// A step's bits say which of the rounds it's left out of, so lines come, go, return and change
// their names, sims, kinds and destinations.
pub type Changes = List<(Step, u8)> where it.size <= 40

pub fn build_round(round: Int, changes: [(Step, u8)]) -> World {
  build(changes.filter(((_, rounds)) => ((rounds >> round) & 1) == 0).map(((step, _)) => step))
}

const ballots = [
  "2", "3", "32", "36", "321", "4", "42", "6", "0", "07", "1", "11", "9", "911", "22",
]

pub type Ballot = Int where 0 <= it < 15

// The bits say which of the rounds a vote is left out of.
pub type Votes = List<(Village, Ballot, u8)> where it.size <= 8

pub fn choices_in(round: Int, votes: [(Village, Ballot, u8)]) -> List<Choice> {
  var cast = votes.filter(((_, _, rounds)) => ((rounds >> round) & 1) == 0)
  cast.sort_by(vote => Int(vote.0))
  cast.dedup_by(vote => vote.0)
  cast.sort_by(vote => vote.1)
  cast.dedup_by(vote => vote.1)
  samples.choices(cast.map(((village, ballot, _)) => "{village.name}={ballots[ballot]}").join(" "))
}

pub type Edits = List<(Village, Pick, Pick, Bool, Bool)> where it.size <= 20

// Returns the rows of a numbers.csv that somebody typed by hand.
pub fn typed_rows(edits: Edits) -> List<Published> {
  var typed = List<Published>()
  for (village, was, other, is_prefix, is_active) in edits {
    if typed.any(row => row.village == village.name and row.was == pool[was]) { continue }
    typed.push(Published {
      village: village.name,
      was: pool[was],
      now: if is_prefix { "{pool[other]}{pool[was]}" } else { "{pool[other]}" },
      status: if is_active { "active" } else { "retired" },
    })
  }

  typed
}
