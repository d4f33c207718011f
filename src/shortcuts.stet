// Lists all that people dial today that won't reach the same place under the plan.
import unicode
import ./plan { Plan }
import ./wording { Language }

pub fn page(merged: Plan, language: Language) -> Text {
  lines_by_number = merged.positions().group_by(at => "{merged.lines[at].number}")
  var text = wording.underlined(language.say(:shortcuts_title), "=")
  for village, lines in merged.by_village() {
    text.add("\n" + wording.underlined(merged.today.villages[village].name, "-"))
    changed = lines.filter(at => merged.is_changed(at))
    if changed.is_empty() {
      text.add("{language.say(:no_shortcuts)}\n")
      continue
    }

    var rows: List<List<Text>> = [
      [
        language.say(:old_number),
        language.say(:new_number),
        language.say(:name),
        language.say(:outcome),
      ],
    ]

    // Codes and groups come first, since everybody dials those.
    for at in changed.sorted_by(
      at => (Int(merged.lines[at].kind), merged.today.lines[at].number[..])
    ) {
      was = merged.today.lines[at]
      outcome = outcome_of(merged, lines_by_number, village, was.number, language)
      rows.push([was.number, merged.lines[at].number, was.name, outcome])
    }

    text.add(unicode.format_table(rows, []))
  }

  text
}

// Says what happens to someone in `village` who dials `keys` out of habit. The exchange connects
// the call as soon as the keys so far are a number.
fn outcome_of(
  merged: Plan,
  lines_by_number: Map<Text, List<Size>>,
  village: Size,
  keys: Str,
  language: Language,
) -> Text {
  for size in 1..=keys.size {
    holders = lines_by_number.get(keys[..size]) else continue
    line =
      merged.lines[holders.first_where(at => merged.lines[at].village == village) else holders[0]]
    if line.kind == :emergency and line.village != village { return language.say(:no_connection) }
    return "{language.say(:reaches)} {line.name} ({merged.today.villages[line.village].name})"
  }

  range = merged.reserved.first_where(
    range => range.first.size <= keys.size and range.clashes_with(keys)
  ) else return language.say(:no_connection)
  language.say(:reserved) + if range.purpose.is_empty() { "" } else { ": {range.purpose}" }
}
