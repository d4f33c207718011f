// numbers.csv, which records every number that has been published, so that a later run can hold it.
import csv
import ./networks { Networks }
import ./numbers { Number }
import ./plan { Plan }
import ./rules

pub type Status = active | retired

pub const file = "numbers.csv"

// A row of the file. `village` is a position in today's villages, unless the village has left.
pub data Entry {
  village_name: Text,
  village: Size?,
  old_number: Number,
  number: Number,
  status: Status,
}

// Returns the position of the line that keeps this row's number, if there's one.
pub fn Entry.held_line(self, today: Networks) -> Size? {
  claim if result is some(at) { at < today.lines.size }
  claim every at, line in today.lines { rules.holds(self, line) == (result == at) }

  if @status == :retired { return none }
  today.find(try @village, @old_number)
}

pub fn record(merged: Plan) -> Text {
  var writer = csv.Writer.for_programs(',', line_ending: :lf)
  writer.write_row(["village", "old_number", "number", "status"])
  for entry in entries_of(merged) {
    writer.write_row([entry.village_name, entry.old_number, entry.number, entry.status.name])
  }

  writer.take_text()
}

fn entries_of(merged: Plan) -> List<Entry> {
  // The active rows are just the plan's lines, so the next run holds what this one published.
  claim merged.lines.size <= result.size and every at, entry in result {
    if at < merged.lines.size {
      rules.holds(entry, merged.today.lines[at])
        and entry.village_name == merged.today.villages[merged.lines[at].village].name
        and entry.number == merged.lines[at].number
    } else {
      entry.status == :retired
    }
  }

  // No number is forgotten, so what one plan may not give out, no later one may.
  claim every was in merged.earlier.entries {
    any entry in result {
      entry.old_number == was.old_number and entry.number == was.number
    }
  }

  claim every former in merged.today.former_numbers {
    any entry in result {
      entry.village == former.village and entry.old_number == former.number
    }
  }

  active = List.filled_by(merged.lines.size, at => {
    was = merged.today.lines[at]
    Entry {
      village_name: merged.today.villages[was.village].name,
      village: was.village,
      old_number: was.number,
      number: merged.lines[at].number,
      status: :active,
    }
  })

  unheld = merged.earlier.entries.filter(entry => entry.held_line(merged.today) is none)
  retired = unheld.map(entry => Entry { ..entry, status: :retired })
  with_former_numbers(merged.today, active + retired)
}

// Adds a retired row for each former number that its village doesn't have as an old number yet.
fn with_former_numbers(today: Networks, take entries: List<Entry>) -> List<Entry> {
  var recorded = Set.of(entries.filter_map(entry => (try entry.village, "{entry.old_number}")))
  for former in today.former_numbers {
    if recorded.add((former.village, former.number)) {
      entries.push(Entry {
        village_name: today.villages[former.village].name,
        village: former.village,
        old_number: former.number,
        number: former.number,
        status: :retired,
      })
    }
  }

  entries
}

// Returns the earlier plan's active rows whose lines have left the input.
pub fn newly_retired(merged: Plan) -> List<Entry> {
  merged.earlier.entries.filter(
    entry => entry.status == :active and entry.held_line(merged.today) is none
  )
}
