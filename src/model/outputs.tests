// Runs the program on a world, and reads back what it wrote.
import csv
import ../merging { Document, documents, make_plan }
import ../summary
import ./worlds { Published, Row, Village, World }

// A row of the list of shortcuts.
pub data Change { village: Text, was: Text, now: Text, name: Text, outcome: Text }

// What was written for a world, read back.
pub data Output {
  documents: List<Document>,
  imported: List<Row>,
  changes: List<Change>,
  warnings: List<Text>,
}

pub fn merge(world: World) -> Output {
  merged = make_plan(world.files, world.choices)
  written = documents(merged, :en)
  imported = csv.rows(written[0].text, ',')[1..].map(cells => {
    [number, village, kind, name, _, when, to] = cells else panic("a row has seven cells")
    Row { number, village, kind, name, when, to }
  })

  Output {
    documents: written,
    imported,
    changes: listed_changes(written[1].text),
    warnings: summary.warnings(merged, world.choices),
  }
}

fn listed_changes(page: Str) -> List<Change> {
  var changes = List<Change>(), village = ""
  for line in page.lines() {
    words = line.words().list()
    match words {
      [name] if Village.from_name(name) is not none => village = name
      [was, now, name, ..] if was != "Before" and name.starts_with("Name") =>
        changes.push(Change { village, was, now, name, outcome: words[3..].join(" ") })
      else => {}
    }
  }

  changes
}

// A line that isn't on the list of shortcuts has to be at its old number.
pub fn Output.new_number(self, line: Row) -> Text {
  change = @changes.first_where(change => change.name == line.name) else return line.number
  change.now
}

// Returns each entry behind its heading, as in "Phones Name3 421 (was 21)".
pub fn Output.directory(self, village: Village) -> List<Text> {
  page = @documents.first_where(page => page.name == "directory-{village.name}.txt")
    else panic("each village has a directory")
  var entries = List<Text>(), heading = ""
  for line in page.text.lines() {
    if line is "Emergencies" | "Services" | "Groups" | "Phones" { heading = line }
    if line.starts_with("Name") { entries.push("{heading} {line.words().list().join(" ")}") }
  }

  entries
}

pub fn Output.record(self) -> List<Published> {
  csv.rows(@documents[2].text, ',')[1..].map(cells => {
    [village, was, now, status] = cells else panic("a row has four cells")
    Published { village, was, now, status }
  })
}
