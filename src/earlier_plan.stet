// The earlier plan that --keep names: reads its files, and finds what it holds.
import ./exchange
import ./networks { Line, Networks }
import ./numbers { Number, Reserved }
import ./published { Entry, Status }
import ./refusals { Problem, Refusal, refuse_any }
import ./sheets { BadRow, Columns, Row }

// The text of the plan's numbers.csv, and of its exchange.csv if it has one.
pub data EarlierFiles { numbers_csv: Text, exchange_csv: Text? = none }

// The functions are given the name of a file in the plan's folder.
pub fn EarlierFiles.load<E>(
  text_of: fn(Str) -> Text fails E,
  exists: fn(Str) -> Bool fails E,
) -> EarlierFiles {
  EarlierFiles {
    numbers_csv: text_of(published.file),
    exchange_csv: if exists(exchange.file) { text_of(exchange.file) } else { none },
  }
}

// What the earlier plan means for today's networks. Without --keep it has no entries.
pub type EarlierPlan {
  // The rows of its numbers.csv.
  pub readonly entries: List<Entry>,
  // The published number of each of today's lines, in their order, or none for a line that's new.
  pub readonly held: List<Number?>,
  // The held prefix of each village, in their order, or none for one that has none.
  pub readonly held_prefixes: List<Text?>,
}

fn EarlierPlan.new(today: Networks, take entries: List<Entry>) -> EarlierPlan {
  var held: List<Number?> = List.filled(today.lines.size, none)
  for entry in entries {
    if entry.held_line(today) is some(at) { held[at] = entry.number }
  }

  held_prefixes = prefixes_in(today, held)
  EarlierPlan { entries, held, held_prefixes }
}

// A village's prefix is the one that most often stands before the old number in its held numbers.
fn prefixes_in(today: Networks, held: [Number?]) -> List<Text?> {
  var counts = List.filled(today.villages.size, Map<Text, Int>())
  for at, line in today.lines {
    number = held[at] else continue
    prefix = number.strip_suffix(line.number) else continue
    if not prefix.is_empty() { counts[line.village].increment(prefix) }
  }

  counts.map(village => {
    best = try village.entry_list().min_by(entry => (-entry.value, entry.key.size, entry.key[..]))
    best.key
  })
}

pub fn read(files: EarlierFiles?, today: Networks) -> EarlierPlan {
  given = files else return EarlierPlan(today, [])
  entries = read_entries(given.numbers_csv, today)
  if given.exchange_csv is some(text) { check_none_lost(text, entries) }
  EarlierPlan(today, entries)
}

fn read_entries(numbers_csv: Str, today: Networks) -> List<Entry> {
  var entries = List<Entry>(), missing_villages = Set<Text>()

  // Where each active row is, by its village's key and its old number.
  var active_rows = Map<(Text, Text), Size>()
  columns = Columns { needed: ["village", "old_number", "number", "status"] }
  refuse_any(sheets.read_rows(published.file, numbers_csv, columns, row => {
    entry = parse_entry(row, today)
    if entry.status == :active {
      name = entry.village_name
      key = networks.village_key(name)
      if active_rows.get((key, entry.old_number)) is some(line) {
        fail BadRow {
          message: "{name}'s {entry.old_number} already has an active row, on line {line}",
        }
      }

      active_rows[(key, entry.old_number)] = row.line

      // A misspelled or forgotten village would have all its numbers retired. It's reported once.
      if entry.village is none and missing_villages.add(key) {
        fail BadRow { message: "{name} has active rows, but isn't in subscribers.csv" }
      }
    }

    entries.push(entry)
  }))

  entries
}

fn parse_entry(row: Row, today: Networks) -> Entry {
  village_name = row.village_name()
  Entry {
    village_name,
    village: today.find_village(village_name),
    old_number: row.number("old_number"),
    number: row.number("number"),
    status: Status.from_name(row.cell("status").lower_ascii())
      else fail BadRow { message: "the status has to be active or retired" },
  }
}

// A number that numbers.csv has lost would be neither held nor kept from somebody else.
fn check_none_lost(exchange_csv: Str, entries: [Entry]) {
  var known = Set.of(entries.map(entry => "{entry.number}"))
  refuse_any(sheets.read_rows(exchange.file, exchange_csv, Columns { needed: ["number"] }, row => {
    // A number has a row for each of its routes, but it's reported once.
    number = row.number("number")
    if known.add(number) {
      fail BadRow { message: "{number} was published, but has no row in numbers.csv" }
    }
  }))
}

// This is `held`, except that a new code takes the number of a held one that it shares with, and
// its own if it can.
pub fn EarlierPlan.held_or_shared(self, today: Networks) -> List<Number?> {
  var held_codes = Map<Text, List<Size>>()
  for at, line in today.lines {
    if @held[at] is not none and line.kind is :service | :emergency {
      held_codes.get_or_insert(line.number, []).push(at)
    }
  }

  List.filled_by(@held.size, at => {
    if @held[at] is some(number) { return number }
    line = today.lines[at]
    partners = (try held_codes.get(line.number)).filter(code => today.lines[code].can_share(line))
    @held[try partners.min_by(partner => @held[partner] != line.number)]
  })
}

// Fails if holding a number would break another rule.
pub fn EarlierPlan.check_can_hold(self, today: Networks, reserved: [Reserved]) {
  clashes = clashes_among_fixed(today, @held)
  var problems = List<Problem>()
  for at, line in today.lines {
    number = @held[at] else continue
    reason = objection_to(line, number, reserved) else clashes.get(number) else continue
    village = today.villages[line.village].name
    problems.push(Problem { message: "{village}'s {line.number} can't keep {number}: {reason}" })
  }

  if problems.is_empty() { return }
  problems.push(Problem { message: "to let a line move, mark its row retired in numbers.csv" })
  fail Refusal { problems }
}

// Says why the line can't have that number, whatever the other lines have.
fn objection_to(line: Line, number: Str, reserved: [Reserved]) -> Text? {
  is_replacement = number != line.number
  if line.kind == :emergency {
    if is_replacement { "an emergency code never changes" } else { none }
  } else if numbers.is_reserved(reserved, number) {
    "it clashes with a reserved range"
  } else if numbers.clashes_with_handset_code(number) {
    "it clashes with 911 or 112"
  } else if is_replacement and numbers.is_handset_command(number) {
    "it's a handset command"
  } else {
    none
  }
}

// Held numbers and emergency codes can't move. Returns each that clashes with another, and how.
fn clashes_among_fixed(today: Networks, held: [Number?]) -> Map<Text, Text> {
  var first_with = Map<Text, Size>(), clashes = Map<Text, Text>()
  for at, line in today.lines {
    // An emergency code has to have its own number, whatever it was given before it became one.
    number = if line.kind == :emergency { line.number } else { held[at] else continue }
    if first_with.get(number) is some(first) {
      if not today.lines[first].can_share(line) {
        clashes[number] = "it would be shared by lines that aren't the same"
      }
    } else {
      first_with[number] = at
    }
  }

  for number, _ in first_with {
    for size in 1..number.size {
      start = number[..size]
      if not first_with.has(start) { continue }
      clashes[number] = "it begins with {start}, which can't move"
      clashes[start] = "it begins {number}, which can't move"
    }
  }

  clashes
}
