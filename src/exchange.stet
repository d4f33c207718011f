// Writes the exchange's import, which has a row for each route.
import csv
import ./networks { Target }
import ./plan { Plan }

pub fn import_table(plan: Plan) -> Text {
  var table = csv.Writer.for_programs(',', line_ending: :lf), written = Set<Text>()
  table.write_row(["number", "village", "kind", "name", "old_number", "when", "to"])
  for at in plan.positions().sorted_by(at => plan.lines[at].number[..]) {
    line = plan.lines[at]

    // A shared service code does the same for everyone, so once is enough.
    if line.kind == :service and not written.add(line.number) { continue }

    village = plan.today.villages[line.village].name
    old_number = plan.today.lines[at].number
    for route in line.routes {
      to = target_text(route.to)
      table.write_row([
        line.number,
        village,
        line.kind.name,
        line.name,
        old_number,
        route.when.name,
        to,
      ])
    }
  }

  table.take_text()
}

fn target_text(target: Target) -> Text {
  match target {
    :local(number) => number
    :sim(sim) => "sim:{sim}"
    :outside(number) => "outside:{number}"
    :feature(name) => "feature:{name}"
  }
}
