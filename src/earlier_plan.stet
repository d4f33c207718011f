// Finds the lines that an earlier plan has numbered, and whether they can all keep those numbers.
import ./choosing { Choice }
import ./networks { Line, Networks }
import ./numbers { Number, Reserved }
import ./published { Entry }
import ./refusals { Problem, Refusal, refuse_any }

// What an earlier plan decides: a number for each line, and a prefix for each village, or none.
pub data Settled { numbers: List<Number?>, prefixes: List<Text?> }

pub fn settle(
  today: Networks,
  reserved: [Reserved],
  earlier: [Entry],
  choices: [Choice],
) -> Settled {
  held = held_numbers(today, earlier)
  check(today, reserved, held)
  prefixes = prefixes_in(today, held)
  check_choices(today, held, prefixes, choices)
  Settled { numbers: with_shared_codes(today, held), prefixes }
}

// A new code takes the number of a held one that it shares with, and its own if it can.
fn with_shared_codes(today: Networks, held: [Number?]) -> List<Number?> {
  var held_codes = Map<Text, List<Size>>()
  for at, line in today.lines {
    if held[at] is not none and line.kind is :service | :emergency {
      held_codes.get_or_insert(line.number, []).push(at)
    }
  }

  List.filled_by(held.size, at => {
    if held[at] is some(number) { return number }
    line = today.lines[at]
    partners = (try held_codes.get(line.number)).filter(code => today.lines[code].can_share(line))
    held[try partners.min_by(partner => held[partner] != line.number)]
  })
}

// A village's prefix is the one that most often stands before the old number in its held numbers.
fn prefixes_in(today: Networks, held: [Number?]) -> List<Text?> {
  var counts = List.filled(today.villages.size, Map<Text, Int>())
  for at, line in today.lines {
    number = held[at] else continue
    prefix = number.strip_suffix(line.number) else continue
    if not prefix.is_empty() { counts[line.village].increment(prefix) }
  }

  counts.map(village => {
    best = try village.entry_list().min_by(entry => (-entry.value, entry.key.size, entry.key[..]))
    best.key
  })
}

// Fails if a village has chosen another's held prefix, unless it has a held number there already.
fn check_choices(today: Networks, held: [Number?], prefixes: [Text?], choices: [Choice]) {
  var new_choices = choosing.by_village(today, choices)
  for at, line in today.lines {
    prefix = new_choices[line.village] else continue
    if held[at] == "{prefix}{line.number}" { new_choices[line.village] = none }
  }

  var problems = List<Problem>()
  for at, chooser in today.villages {
    prefix = new_choices[at] else continue
    for other, owner in today.villages {
      if prefixes[other] == prefix {
        message = "{chooser.name} can't choose {prefix}: it's {owner.name}'s held prefix"
        problems.push(Problem { message })
      }
    }
  }

  refuse_any(problems)
}

// Returns the published number of each line, in their order, or none for a line that's new.
fn held_numbers(today: Networks, earlier: [Entry]) -> List<Number?> {
  var held: List<Number?> = List.filled(today.lines.size, none)
  for entry in earlier {
    if entry.held_line(today) is some(at) { held[at] = entry.number }
  }

  held
}

// Fails if holding a number would break another rule.
fn check(today: Networks, reserved: [Reserved], held: [Number?]) {
  clashes = clashes_among_fixed(today, held)
  var problems = List<Problem>()
  for at, line in today.lines {
    number = held[at] else continue
    reason = objection_to(line, number, reserved) else clashes.get(number) else continue
    village = today.villages[line.village].name
    problems.push(Problem { message: "{village}'s {line.number} can't keep {number}: {reason}" })
  }

  if problems.is_empty() { return }
  problems.push(Problem { message: "to let a line move, mark its row retired in numbers.csv" })
  fail Refusal { problems }
}

// Says why the line can't have that number, whatever the other lines have.
fn objection_to(line: Line, number: Str, reserved: [Reserved]) -> Text? {
  is_replacement = number != line.number
  if line.kind == :emergency {
    if is_replacement { "an emergency code never changes" } else { none }
  } else if numbers.is_reserved(reserved, number) {
    "it clashes with a reserved range"
  } else if numbers.clashes_with_handset_code(number) {
    "it clashes with 911 or 112"
  } else if is_replacement and numbers.is_handset_command(number) {
    "it's a handset command"
  } else {
    none
  }
}

// Held numbers and emergency codes can't move. Returns each that clashes with another, and how.
fn clashes_among_fixed(today: Networks, held: [Number?]) -> Map<Text, Text> {
  var first_with = Map<Text, Size>(), clashes = Map<Text, Text>()
  for at, line in today.lines {
    // An emergency code has to have its own number, whatever it was given before it became one.
    number = if line.kind == :emergency { line.number } else { held[at] else continue }
    if first_with.get(number) is some(first) {
      if not today.lines[first].can_share(line) {
        clashes[number] = "it would be shared by lines that aren't the same"
      }
    } else {
      first_with[number] = at
    }
  }

  for number, _ in first_with {
    for size in 1..number.size {
      start = number[..size]
      if not first_with.has(start) { continue }
      clashes[number] = "it begins with {start}, which can't move"
      clashes[start] = "it begins {number}, which can't move"
    }
  }

  clashes
}
