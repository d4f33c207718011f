// How the exchange reads exchange.csv and routes calls by it, as README.md asks it to, and what the
// file has to say. None of this runs.
import csv
import ./networks { Line, Target }
import ./plan { Plan }
import ./rules

pub spec data Row {
  number: List<u8>,
  village: List<u8>,
  kind: List<u8>,
  name: List<u8>,
  old_number: List<u8>,
  when: List<u8>,
  to: List<u8>,
}

// Whether it's valid CSV, with the header and all the cells that `row_from` expects.
pub spec fn is_well_formed(file: [u8]) -> Bool {
  table = csv.table_of(file, ',')
  (any max_cells: Int { csv.is_table(file, ',', max_cells) })
    and (every cells in table { cells.size == 7 })
    and table.first() is some(header)
    and row_from(header) == Row {
      number: "number",
      village: "village",
      kind: "kind",
      name: "name",
      old_number: "old_number",
      when: "when",
      to: "to",
    }
}

pub spec fn row_from(cells: [List<u8>]) -> Row {
  Row {
    number: cells.get(0) else [],
    village: cells.get(1) else [],
    kind: cells.get(2) else [],
    name: cells.get(3) else [],
    old_number: cells.get(4) else [],
    when: cells.get(5) else [],
    to: cells.get(6) else [],
  }
}

// The rows below the header.
pub spec fn rows_in(file: [u8]) -> [Row] {
  rows = csv.table_of(file, ',').map(cells => row_from(cells))
  rows[min(1, rows.size)..]
}

// What stands for a destination in the `to` column.
pub spec fn spelling(target: Target) -> [u8] {
  match target {
    :local(number) => number.bytes
    :sim(sim) => "sim:".bytes + sim.bytes
    :outside(number) => "outside:".bytes + number.bytes
    :feature(name) => "feature:".bytes + name.bytes
  }
}

pub spec fn village_name(plan: Plan, village: Int) -> [u8] {
  if plan.today.villages.get(village) is some(found) { found.name.bytes } else { [] }
}

// The rows that describe the line at `at`.
pub spec fn rows_of_line(plan: Plan, at: Int) -> List<Row> {
  line = plan.lines.get(at) else return []
  line.routes.map(route => Row {
    number: line.number.bytes,
    village: village_name(plan, line.village),
    kind: line.kind.name.bytes,
    name: line.name.bytes,
    old_number: plan.today.lines[at].number.bytes,
    when: route.when.name.bytes,
    to: spelling(route.to),
  })
}

// The rows that the exchange chooses among when `number` is dialed in `village`. Only an emergency
// row depends on the village.
pub spec fn rows_for(rows: [Row], village: [u8], number: [u8]) -> [Row] {
  rows.filter(row => row.number == number and (row.kind != "emergency" or row.village == village))
}

// Whether the exchange should connect the line's new number from `village`.
pub spec fn is_open_to(plan: Plan, line: Line, village: [u8]) -> Bool {
  line.kind != :emergency or village == village_name(plan, line.village)
}

// A row that passes a call on needs the line's village too, in case it goes to an emergency code.
pub spec fn are_routes_of(rows: [Row], plan: Plan, line: Line) -> Bool {
  rows.size == line.routes.size and every step, route in line.routes {
    rows[step].when == route.when.name.bytes
      and rows[step].to == spelling(route.to)
      and (route.to is not :local(_) or rows[step].village == village_name(plan, line.village))
  }
}

// Whether each line's number has just that line's routes, in order, from any village. An emergency
// code has them in its own village.
pub spec fn has_every_line(rows: [Row], plan: Plan) -> Bool {
  every line in plan.lines {
    every village in plan.today.villages {
      if is_open_to(plan, line, village.name.bytes) {
        are_routes_of(rows_for(rows, village.name.bytes, line.number.bytes), plan, line)
      }
    }
  }
}

// With no other rows, what a Plan claims about its numbers is true of the file's.
pub spec fn has_only_lines(rows: [Row], plan: Plan) -> Bool {
  every row in rows {
    any at in 0..plan.lines.size { rows_of_line(plan, at).has(row) }
  }
}

// Follows a call today. At each line, the next choice says which of its routes is taken. Returns
// the conditions on the way and then where the call ends, as in ["busy", "dialed", "sim:7"].
pub spec fn call_today(lines: [Line], village: Int, to: Target, choices: [Int]) -> List<List<u8>> {
  :local(number) = to else return [spelling(to)]
  choice = choices.first() else return []
  line = lines.first_where(line => rules.answers_today(line, village, number)) else return []
  route = line.routes.get(choice) else return []
  [route.when.name.bytes] + call_today(lines, village, route.to, choices[1..])
}

// Follows a call in the same way, by nothing but the import's cells.
pub spec fn call_in_import(rows: [Row], village: [u8], to: [u8], choices: [Int]) -> List<List<u8>> {
  if to.has(':') { return [to] }
  choice = choices.first() else return []
  row = rows_for(rows, village, to).get(choice) else return []
  [row.when] + call_in_import(rows, row.village, row.to, choices[1..])
}

// Whether a call to each line's new number goes just as one to its old number goes today, however
// many forwards and groups it passes.
pub spec fn keeps_every_call(rows: [Row], plan: Plan) -> Bool {
  every at, was in plan.today.lines {
    every caller in plan.today.villages {
      every choices: [Int] {
        if is_open_to(plan, plan.lines[at], caller.name.bytes) {
          call_in_import(rows, caller.name.bytes, plan.lines[at].number.bytes, choices)
            == call_today(plan.today.lines, was.village, :local(was.number), choices)
        }
      }
    }
  }
}
