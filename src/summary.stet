// What the person who runs the command is told about the plan.
import unicode
import ./choosing { Choice }
import ./numbers
import ./plan { Plan }
import ./published

// Only new lines count as kept or changed, and only a rerun has the other two columns.
pub fn counts(merged: Plan, is_rerun: Bool) -> Text {
  retired = published.newly_retired(merged)
  var rows: List<List<Text>> = [["Village", "Held", "Kept", "Changed", "Retired"]]
  for village, lines in merged.by_village() {
    new_lines = lines.filter(at => merged.earlier.held[at] is none)
    changed = new_lines.count(at => merged.is_changed(at))
    rows.push([
      merged.today.villages[village].name,
      "{lines.size - new_lines.size}",
      "{new_lines.size - changed}",
      "{changed}",
      "{retired.count(entry => entry.village == village)}",
    ])
  }

  if not is_rerun {
    rows = rows.map(row => {
      [village, _, kept, changed, _] = row else panic("a row has five cells")
      [village, kept, changed]
    })
  }

  unicode.format_table(rows, [:left, :right, :right, :right, :right])
}

pub fn warnings(merged: Plan, choices: [Choice]) -> List<Text> {
  retired = published.newly_retired(merged).map(entry => {
    "{entry.number} is retired, since {entry.village_name} no longer lists {entry.old_number}"
  })

  emergency_warnings(merged) + retired + choice_warnings(merged, choices)
}

// A village that voted has to hear where its choice couldn't be followed.
fn choice_warnings(merged: Plan, choices: [Choice]) -> List<Text> {
  if choices.is_empty() { return [] }
  chosen = choosing.by_village(merged.today, choices)

  // No choice applies to a held number, and only the first applies to a shared code.
  var decided = Set.of(merged.earlier.held.filter_map(number => "{try number}"))
  var found = List<Text>()
  for at, was in merged.today.lines {
    prefix = chosen[was.village] else continue
    now = merged.lines[at].number
    if now == was.number or not numbers.begins_with_digit(was.number) { continue }
    if decided.add(now) and now != "{prefix}{was.number}" {
      village = merged.today.villages[was.village].name
      found.push("{village}'s {was.number} can't go behind {prefix}, and becomes {now}")
    }
  }

  found
}

// The plan doesn't guess where a village's emergency calls should go, so somebody has to decide.
fn emergency_warnings(merged: Plan) -> List<Text> {
  emergencies = merged.lines.filter(line => line.kind == :emergency)
  if emergencies.is_empty() { return ["no village has an emergency code"] }

  var found = List<Text>()
  for code, lines in emergencies.group_by(line => "{line.number}") {
    served = Set.of(lines.map(line => line.village))
    var others = List<Text>()
    for at, village in merged.today.villages {
      if not served.has(at) { others.push(village.name) }
    }

    if not others.is_empty() {
      found.push("emergency code {code} won't connect from {others.join(", ")}")
    }
  }

  found
}
