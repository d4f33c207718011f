// Writes the exchange's import, which has a row for each route.
import csv
import ./import_rules {
  Row, call_in_import, call_today, is_well_formed, rows_for, rows_in, rows_of_line,
}
import ./networks { Line, Target }
import ./plan { Plan }
import ./rules

part proofs/calls, proofs/cells, proofs/routing

pub const file = "exchange.csv"

const header: List<Text> = ["number", "village", "kind", "name", "old_number", "when", "to"]

pub fn import_table(plan: Plan) -> Text {
  claim is_well_formed(result.bytes)
  claim import_rules.has_every_line(rows_in(result.bytes), plan)
  claim import_rules.has_only_lines(rows_in(result.bytes), plan)
  claim import_rules.keeps_every_call(rows_in(result.bytes), plan)

  listed = listed_lines(plan)
  proof every_line_is_there(plan, listed)
  proof every_call_is_kept(rows_of_lines(plan, listed), plan)
  write_lines(plan, listed)
}

// Returns the positions of the lines that get rows, in the order of their numbers.
fn listed_lines(plan: Plan) -> List<Size> {
  claim lists_each_once(plan, result)

  var listed = List<Size>(), codes = Set<Text>()
  for at, line in plan.lines {
    invariant every other in listed { other < at }
    invariant every code: Text {
      codes.has(code) == any done in 0..at {
        plan.lines[done].kind == :service and plan.lines[done].number == code
      }
    }

    invariant every done in 0..at { listed.count(other => stands_for(plan, other, done)) == 1 }

    // A shared service code does the same for everyone, so once is enough.
    if line.kind != :service or codes.add(line.number) { listed.push(at) }
  }

  listed.sorted_by(at => plan.lines[at].number[..])
}

fn write_lines(plan: Plan, listed: [Size]) -> Text {
  claim is_well_formed(result.bytes)
  claim rows_in(result.bytes) == rows_of_lines(plan, listed)

  var writer = csv.Writer.for_programs(',', line_ending: :lf)
  spec empty = writer.pending_text()
  writer.write_row(header)
  proof row_is_added(writer, empty, [], header)
  spec var written: List<List<Text>> = []
  for done, at in listed {
    invariant as_rows(written) == rows_of_lines(plan, listed[..done])

    spec earlier = as_rows(written)
    for step in 0..plan.lines[at].routes.size {
      invariant has_written(writer, [header] + written)
      invariant as_rows(written) == earlier + rows_of_line(plan, at)[..step]

      cells = cells_of(plan, at, step)
      spec before = writer.pending_text()
      writer.write_row(cells)

      // The text so far still reads back as the table so far.
      proof row_is_added(writer, before, [header] + written, cells)
      spec written = written + [cells]
    }
  }

  proof reads_back(writer, written)
  writer.take_text()
}

// Returns the row for one of a line's routes.
fn cells_of(plan: Plan, at: Size, step: Size) -> List<Text> {
  claim result.size == 7 and rows_of_line(plan, at).get(step) == as_row(result)

  line = plan.lines[at]
  route = line.routes[step]
  village = plan.today.villages[line.village].name
  old_number = plan.today.lines[at].number
  to = target_text(route.to)
  [line.number, village, line.kind.name, line.name, old_number, route.when.name, to]
}

fn target_text(target: Target) -> Text {
  claim result.bytes == import_rules.spelling(target)

  match target {
    :local(number) => number
    :sim(sim) => "sim:{sim}"
    :outside(number) => "outside:{number}"
    :feature(name) => "feature:{name}"
  }
}
