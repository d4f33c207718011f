// What --keep and --prefix ask of a plan. It uses none of the program's own rules.
import ../choosing { Choice }
import ../merging { make_plan }
import ../refusals { reasons_against }
import ./any_plan { clash }
import ./outputs { Output, merge }
import ./worlds { Published, Row, Village, World }

fn Published.is_for(self, line: Row) -> Bool {
  @status == "active" and @village == line.village and @was == line.number
}

pub fn held_number(record: [Published], line: Row) -> Text? {
  record.first_where(row => row.is_for(line))?.now
}

fn are_one_code(a: Row, b: Row) -> Bool {
  a.number == b.number
    and a.kind == b.kind
    and (a.kind == "emergency" or (a.to.starts_with("feature:") and a.to == b.to))
}

// The numbers that only an emergency code may clash with.
fn World.forbidden(self) -> List<Text> {
  @reserved.flat_map(range => range.members()) + ["911", "112"]
}

// The number of a line that can't move.
fn fixed_number(record: [Published], line: Row) -> Text? {
  if line.kind == "emergency" { line.number } else { held_number(record, line) }
}

fn World.can_hold(self, record: [Published], line: Row) -> Bool {
  now = held_number(record, line) else return true
  if line.kind == "emergency" and now != line.number { return false }
  if line.kind != "emergency" and @forbidden().any(number => clash(number, now)) { return false }
  @lines().all(other => {
    theirs = fixed_number(record, other) else return true
    other == line or not clash(now, theirs) or (now == theirs and are_one_code(line, other))
  })
}

// The run has to be refused for just the lines that can't be held. Their rows are then retired by
// hand, which has to be enough.
pub fn expect_stuck_lines_named(edit world: World, edit record: List<Published>) {
  stuck = world.lines().filter(line => not world.can_hold(record, line))
  if stuck.is_empty() { return }
  expected = stuck.map(line => {
    "{line.village}'s {line.number} can't keep {held_number(record, line) else ""}"
  })

  var reasons = reasons_against(() => make_plan(world.files, world.choices))
  expect reasons.pop() == "to let a line move, mark its row retired in numbers.csv"
  expect reasons.map(reason => "{reason.cut(':').0}").sorted() == expected.sorted()

  for edit row in record {
    if stuck.any(line => row.is_for(line)) { row.status = "retired" }
  }

  world.hold(record)
}

fn has_free_digits(start: Str, blocked: [Text]) -> Bool {
  if blocked.any(number => start.starts_with(number)) { return false }
  not blocked.any(number => number.starts_with(start))
    or "0123456789".chars.any(digit => has_free_digits("{start}{digit}", blocked))
}

pub fn expect_no_room(world: World, record: [Published]) {
  fixed = world.lines().filter_map(line => fixed_number(record, line))
  expect not has_free_digits("", world.forbidden() + fixed)
}

fn World.prefix_of(self, record: [Published], village: Str) -> Text? {
  prefixes = @lines().filter(line => line.village == village).filter_map(line => {
    now = try held_number(record, line)
    if now == line.number { none } else { "{try now.strip_suffix(line.number)}" }
  })

  prefixes.min_by(prefix => (-prefixes.count(other => other == prefix), prefix.size, prefix[..]))
}

// `past` has every old, new and former number of the plans so far, whatever numbers.csv says.
pub fn expect_plan_held(world: World, output: Output, record: [Published], past: [Text]) {
  lines = world.lines()
  used = past + world.former_numbers() + lines.map(line => line.number)
  taken = world.forbidden() + lines.map(line => output.new_number(line))
  for line in lines {
    now = output.new_number(line)
    expect output.record().filter(row => row.is_for(line)).map(row => row.now) == [now]

    shared = lines
      .filter(other => are_one_code(line, other))
      .filter_map(other => held_number(record, other))
    if held_number(record, line) is some(published) {
      expect now == published
    } else if not shared.is_empty() {
      expect shared.has(now) and (now == line.number) == shared.has(line.number)
    } else if now != line.number {
      expect not used.any(number => number.starts_with(now))
      if world.prefix_of(record, line.village) is some(prefix)
          and world.choice_of(line) is none
          and line.number[0].is_digit()
          and not line.to.starts_with("feature:") {
        // Either this line has it, or it can't be given out.
        wanted = "{prefix}{line.number}"
        expect taken.any(number => clash(number, wanted))
          or used.any(number => number.starts_with(wanted))
          or world.choices.any(choice => clash(choice.prefix, wanted))
      }
    }
  }

  left = record.filter(row => not lines.any(line => row.is_for(line)))
  var retired = left.map(row => Published { ..row, status: "retired" })
  for (village, number) in world.former {
    if not world.numbers_in(village).has(number)
        and not retired.any(row => row.village == village.name and row.was == number) {
      retired.push(Published { village: village.name, was: number, now: number, status: "retired" })
    }
  }

  expect output.record().filter(row => not lines.any(line => row.is_for(line))) == retired
}

// Returns the villages whose callers would reach the chooser's phones, where none was before.
fn World.harmed_by(self, record: [Published], choice: Choice) -> List<Village> {
  is_there_already = @lines().any(line => {
    line.village == choice.village and held_number(record, line) == "{choice.prefix}{line.number}"
  })

  if is_there_already { return [] }
  Village.all.filter(village => @prefix_of(record, village.name) == "{choice.prefix}")
}

// A choice that would harm another village has to be refused. It's then withdrawn.
pub fn expect_prefixes_guarded(edit world: World, record: [Published]) {
  fair = world.choices.filter(choice => world.harmed_by(record, choice).is_empty())
  if fair == world.choices { return }
  reasons = world.choices.flat_map(choice => {
    world.harmed_by(record, choice).map(owner => {
      "{choice.village} can't choose {choice.prefix}: it's {owner.name}'s held prefix"
    })
  })

  expect reasons_against(() => make_plan(world.files, world.choices)) == reasons.sorted()
  world.choices = fair
}

pub fn expect_choices_followed(world: World, output: Output, record: [Published], past: [Text]) {
  lines = world.lines()
  used = past + world.former_numbers() + lines.map(line => line.number)
  taken = world.forbidden() + lines.map(line => output.new_number(line))
  var blocked = world.forbidden() + world.choices.map(choice => "{choice.prefix}")
  var others = List<Text>(), warnings = Set<Text>()
  for line in lines {
    now = output.new_number(line)
    sharers = lines.filter(other => other == line or are_one_code(line, other))
    if now == line.number or sharers.any(other => held_number(record, other) is not none) {
      blocked.push(now)
      continue
    }

    voters =
      sharers.filter(other => line.number[0].is_digit() and world.choice_of(other) is not none)
    chosen = voters.filter_map(voter => world.choice_of(voter))
    if not chosen.any(prefix => now == "{prefix}{line.number}") { others.push(now) }
    if chosen.first() is some(prefix) and now != "{prefix}{line.number}" {
      wanted = "{prefix}{line.number}"
      expect taken.any(number => clash(number, wanted))
        or used.any(number => number.starts_with(wanted))
      warnings.add(
        "{voters[0].village}'s {line.number} can't go behind {prefix}, and becomes {now}"
      )
    }
  }

  expect Set.of(output.warnings.filter(warning => warning.contains("behind"))) == warnings
  if has_free_digits("", blocked) {
    expect not others.any(now => world.choices.any(choice => clash(choice.prefix, now)))
  }

  // Just the same lines change without the choices, and star codes change in the same way.
  unchosen = merge(World { ..world, choices: [] })
  for line in lines {
    (now, otherwise) = (output.new_number(line), unchosen.new_number(line))
    expect (now == line.number) == (otherwise == line.number)
    expect now == otherwise or (now[0].is_digit() and otherwise[0].is_digit())
  }
}
