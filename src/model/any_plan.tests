// What the spec asks of any plan's files. It uses none of the program's own rules.
import ./outputs { Output }
import ./worlds { Row, Village, World }

pub fn clash(a: Str, b: Str) -> Bool { a.starts_with(b) or b.starts_with(a) }

// Returns where a call can end, and by which conditions, within a few hops. With `is_joined`, only
// an emergency code depends on the caller's village.
fn endings(rows: [Row], is_joined: Bool, village: Str, number: Str, hops: Int = 4) -> List<Text> {
  if number.has(':') { return [number] }
  if hops == 0 { return ["..."] }
  rows
    .filter(row => {
      row.number == number and (row.village == village or (is_joined and row.kind != "emergency"))
    })
    .flat_map(row => {
      endings(rows, is_joined, row.village, row.to, hops - 1).map(end => "{row.when} {end}")
    })
}

// The numbers in `held` were given by an earlier plan, so they may be somebody's old ones by now.
pub fn expect_rules_kept(world: World, output: Output, held: [Text]) {
  imported = output.imported
  reserved = world.reserved.flat_map(range => range.members())

  for row in imported {
    for other in imported {
      if not other.number.starts_with(row.number) { continue }
      expect other.number == row.number and other.kind == row.kind
      expect other.village == row.village or row.kind == "emergency"
    }

    expect row.kind == "emergency" or not reserved.any(member => clash(member, row.number))
    expect row.kind == "emergency" or not ["911", "112"].any(code => clash(code, row.number))
  }

  for row in world.rows {
    now = output.new_number(row)
    expect endings(imported, true, row.village, now)
      == endings(world.rows, false, row.village, row.number)

    if now != row.number {
      expect row.kind != "emergency"
      expect held.has(now) or not world.former_numbers().any(former => former.starts_with(now))
      expect held.has(now) or not world.rows.any(other => other.number.starts_with(now))
      expect not clash(now, "911") and not clash(now, "112")
    }
  }
}

pub fn expect_true_directories(world: World, output: Output) {
  for village in Village.all {
    var expected = List<Text>()
    for line in world.lines().filter(line => line.village == village.name) {
      heading = match line.kind {
        "emergency" => "Emergencies"
        "service" => "Services"
        "group" => "Groups"
        else => "Phones"
      }

      now = output.new_number(line)
      was = if now == line.number { "" } else { " (was {line.number})" }
      expected.push("{heading} {line.name} {now}{was}")

      // A shared code is in the import under only one of its names.
      expect line.to.starts_with("feature:") or output.imported.any(row => {
        row.number == now and row.name == line.name and row.village == line.village
      })
    }

    expect output.directory(village).sorted() == expected.sorted()
  }
}

// What a caller in `village` gets from an exchange that connects as soon as it sees a number.
fn outcome(world: World, output: Output, village: Str, keys: Str) -> Text {
  if output.imported.first_where(row => keys.starts_with(row.number)) is some(row) {
    // People know a shared code by their own village's name for it.
    own = world.lines()
      .filter(line => line.village == village and output.new_number(line) == row.number)
    if own is [line] { return "Calls {line.name} ({village})" }
    return if row.kind == "emergency" {
      "Doesn't connect"
    } else {
      "Calls {row.name} ({row.village})"
    }
  }

  for range in world.reserved {
    if range.members().any(member => keys.starts_with(member)) {
      return "Reserved number: {range.purpose()}"
    }
  }

  "Doesn't connect"
}

pub fn expect_true_shortcuts(world: World, output: Output) {
  changed = world.lines().filter(line => output.new_number(line) != line.number)
  expect output.changes.map(change => (change.village, change.was, change.name)).sorted()
    == changed.map(line => (line.village, line.number, line.name)).sorted()

  for change in output.changes {
    expect change.outcome == outcome(world, output, change.village, change.was)
  }
}
