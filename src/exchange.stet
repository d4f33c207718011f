// Writes the exchange's import, which has a row for each route.
import csv
import ./import_rules { Row, is_well_formed, rows_in, rows_of_line }
import ./networks { Route, Target }
import ./plan { Plan }

part proofs/cells

const header: List<Text> = ["number", "village", "kind", "name", "old_number", "when", "to"]

pub fn import_table(plan: Plan) -> Text { write_lines(plan, listed_lines(plan)) }

// Returns the positions of the lines that get rows, in the order of their numbers.
fn listed_lines(plan: Plan) -> List<Size> {
  var listed = List<Size>(), codes = Set<Text>()
  for at in plan.positions().sorted_by(at => plan.lines[at].number[..]) {
    line = plan.lines[at]

    // A shared service code does the same for everyone, so once is enough.
    if line.kind != :service or codes.add(line.number) { listed.push(at) }
  }

  listed
}

fn write_lines(plan: Plan, listed: [Size]) -> Text {
  claim is_well_formed(result.bytes)
  claim rows_in(result.bytes) == listed.flat_map(at => rows_of_line(plan, at))

  var writer = csv.Writer.for_programs(',', line_ending: :lf)
  spec empty = writer.pending_text()
  writer.write_row(header)
  proof row_is_added(writer, empty, [], header)
  spec var written: List<List<Text>> = []
  for done, at in listed {
    invariant has_written(writer, [header] + written)
    invariant as_rows(written) == listed[..done].flat_map(line => rows_of_line(plan, line))

    spec earlier = as_rows(written)
    for step in 0..plan.lines[at].routes.size {
      invariant has_written(writer, [header] + written)
      invariant as_rows(written) == earlier + rows_of_line(plan, at)[..step]

      cells = cells_of(plan, at, step)
      spec before = writer.pending_text()
      writer.write_row(cells)
      proof row_is_added(writer, before, [header] + written, cells)
      spec written = written + [cells]
    }
  }

  proof reads_back(writer, written)
  writer.take_text()
}

// Returns the row for one of a line's routes.
fn cells_of(plan: Plan, at: Size, step: Size) -> List<Text> {
  claim result.size == 7 and rows_of_line(plan, at).get(step) == as_row(result)

  line = plan.lines[at]
  route = line.routes[step]
  village = plan.today.villages[line.village].name
  old_number = plan.today.lines[at].number
  to = target_text(route.to)
  [line.number, village, line.kind.name, line.name, old_number, route.when.name, to]
}

fn target_text(target: Target) -> Text {
  claim result.bytes == import_rules.spelling(target)

  match target {
    :local(number) => number
    :sim(sim) => "sim:{sim}"
    :outside(number) => "outside:{number}"
    :feature(name) => "feature:{name}"
  }
}
