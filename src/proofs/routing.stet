// Why the exchange finds each line's routes, though a shared service code is listed only once.
part of exchange

spec fn rows_of_lines(plan: Plan, listed: [Size]) -> [Row] {
  listed.flat_map(at => rows_of_line(plan, at))
}

// Whether the rows of line `listed` serve for line `at`.
spec fn stands_for(plan: Plan, listed: Int, at: Int) -> Bool {
  a = plan.lines.get(listed) else return false
  b = plan.lines.get(at) else return false
  listed == at or (a.kind == :service and b.kind == :service and a.number == b.number)
}

spec fn lists_each_once(plan: Plan, listed: [Size]) -> Bool {
  every at in 0..plan.lines.size { listed.count(other => stands_for(plan, other, at)) == 1 }
}

proof fn every_line_is_there(plan: Plan, listed: [Size]) {
  require lists_each_once(plan, listed)
  claim import_rules.has_every_line(rows_of_lines(plan, listed), plan)

  rows = rows_of_lines(plan, listed)
  prove every at, line in plan.lines {
    every village in plan.today.villages {
      if import_rules.is_open_to(plan, line, village.name.bytes) {
        import_rules.are_routes_of(
          rows_for(rows, village.name.bytes, line.number.bytes),
          plan,
          line,
        )
      }
    }
  } by {
    line_is_there(plan, listed, at, village.name.bytes)
  }
}

proof fn line_is_there(plan: Plan, listed: [Size], at: Int, village: [u8]) {
  require 0 <= at < plan.lines.size, import_rules.is_open_to(plan, plan.lines[at], village)

  spec count = listed.count(other => stands_for(plan, other, at))
  spec found = rows_for(rows_of_lines(plan, listed), village, plan.lines[at].number.bytes)
  claim if count == 0 { found.is_empty() }
  claim if count == 1 { import_rules.are_routes_of(found, plan, plan.lines[at]) }

  if listed.size > 0 {
    end = listed.size - 1
    number = plan.lines[at].number.bytes
    line_is_there(plan, listed[..end], at, village)
    rows_for_joined(
      rows_of_lines(plan, listed[..end]),
      rows_of_line(plan, listed[end]),
      village,
      number,
    )
    if stands_for(plan, listed[end], at) {
      stand_in_serves(plan, listed[end], at)
    } else {
      other_is_not_found(plan, listed[end], at, village)
    }
  }
}

proof fn rows_for_joined(a: [Row], b: [Row], village: [u8], number: [u8]) {
  claim rows_for(a + b, village, number)
    == rows_for(a, village, number) + rows_for(b, village, number)
}

proof fn stand_in_serves(plan: Plan, other: Int, at: Int) {
  require stands_for(plan, other, at)
  claim import_rules.are_routes_of(rows_of_line(plan, other), plan, plan.lines[at])
}

proof fn other_is_not_found(plan: Plan, other: Int, at: Int, village: [u8]) {
  require 0 <= at < plan.lines.size, import_rules.is_open_to(plan, plan.lines[at], village)
  require not stands_for(plan, other, at)
  claim rows_for(rows_of_line(plan, other), village, plan.lines[at].number.bytes).is_empty()

  // Only another village's emergency code can have the same number, and the name tells it apart.
  if 0 <= other < plan.lines.size and plan.lines[other].number == plan.lines[at].number {
    prove plan.lines[other].kind == :emergency
    prove import_rules.village_name(plan, plan.lines[other].village) != village
  }
}
