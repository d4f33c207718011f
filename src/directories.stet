// Writes a village's directory, as a page of plain text to print and post.
import text_search
import unicode
import ./networks { Kind }
import ./plan { Plan }
import ./wording { Language, Phrase }

table heading(kind: Kind) -> Phrase {
  :emergency => :emergencies
  :service   => :services
  :group     => :groups
  :phone     => :phones
}

// `lines` are the positions of the village's lines.
pub fn page(merged: Plan, village: Str, lines: [Size], language: Language) -> Text {
  var text = wording.underlined("{language.say(:directory_title)}: {village}", "=")
  text.add("\n{language.say(:same_everywhere)}\n")
  if usual_prefix(merged, lines) is some(prefix) { text.add("{language.prefix_hint(prefix)}\n") }

  for kind in Kind.all {
    listed = lines.filter(at => merged.lines[at].kind == kind)
    if listed.is_empty() { continue }

    var rows = List<List<Text>>()
    for at in listed.sorted_by(at => text_search.fold(merged.lines[at].name)) {
      var row: List<Text> = [merged.lines[at].name, merged.lines[at].number]
      if merged.is_changed(at) {
        row.push("({language.say(:was)} {merged.today.lines[at].number})")
      }

      rows.push(row)
    }

    text.add("\n" + wording.underlined(language.say(heading(kind)), "-"))
    text.add(unicode.format_table(rows, [:left, :right]))
  }

  text
}

// Returns the prefix that more than half of the changed numbers got, if there's one.
fn usual_prefix(merged: Plan, lines: [Size]) -> Text? {
  changed = lines.filter(at => merged.is_changed(at))
  var counts = Map<Text, Int>()
  for at in changed {
    if merged.lines[at].number.strip_suffix(merged.today.lines[at].number) is some(prefix) {
      counts.increment(prefix)
    }
  }

  for prefix, count in counts {
    if count * 2 > changed.size { return prefix }
  }

  none
}
