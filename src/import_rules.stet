// How the exchange reads exchange.csv and routes calls by it, as README.md asks it to, and what the
// file has to say. None of this runs.
import csv
import ./networks { Route, Target }
import ./plan { Plan }

pub spec data Row {
  number: List<u8>,
  village: List<u8>,
  kind: List<u8>,
  name: List<u8>,
  old_number: List<u8>,
  when: List<u8>,
  to: List<u8>,
}

// Whether it's valid CSV, with the header and all the cells that `row_from` expects.
pub spec fn is_well_formed(file: [u8]) -> Bool {
  table = csv.table_of(file, ',')
  (any max_cells: Int { csv.is_table(file, ',', max_cells) })
    and (every cells in table { cells.size == 7 })
    and table.first() is some(header)
    and row_from(header) == Row {
      number: "number",
      village: "village",
      kind: "kind",
      name: "name",
      old_number: "old_number",
      when: "when",
      to: "to",
    }
}

pub spec fn row_from(cells: [List<u8>]) -> Row {
  Row {
    number: cells.get(0) else [],
    village: cells.get(1) else [],
    kind: cells.get(2) else [],
    name: cells.get(3) else [],
    old_number: cells.get(4) else [],
    when: cells.get(5) else [],
    to: cells.get(6) else [],
  }
}

// The rows below the header.
pub spec fn rows_in(file: [u8]) -> [Row] {
  rows = csv.table_of(file, ',').map(cells => row_from(cells))
  rows[min(1, rows.size)..]
}

// What stands for a destination in the `to` column.
pub spec fn spelling(target: Target) -> [u8] {
  match target {
    :local(number) => number.bytes
    :sim(sim) => "sim:".bytes + sim.bytes
    :outside(number) => "outside:".bytes + number.bytes
    :feature(name) => "feature:".bytes + name.bytes
  }
}

pub spec fn village_name(plan: Plan, village: Int) -> [u8] {
  if plan.today.villages.get(village) is some(found) { found.name.bytes } else { [] }
}

// The rows that describe the line at `at`.
pub spec fn rows_of_line(plan: Plan, at: Int) -> List<Row> {
  line = plan.lines.get(at) else return []
  line.routes.map(route => Row {
    number: line.number.bytes,
    village: village_name(plan, line.village),
    kind: line.kind.name.bytes,
    name: line.name.bytes,
    old_number: plan.today.lines[at].number.bytes,
    when: route.when.name.bytes,
    to: spelling(route.to),
  })
}
