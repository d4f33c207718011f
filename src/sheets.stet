// Reads the rows of a CSV file that a person made, and collects what's wrong with them.
import csv
import unicode
import ./networks
import ./numbers { Number }
import ./refusals { Problem, Source }

// The failure for a row that can't be accepted.
pub data BadRow { message: Text }

// The columns that are read. A file may have others, which are ignored.
pub data Columns { needed: List<Str>, optional: List<Str> = [] }

pub type Row { pub readonly line: Size, cells: Map<Text, Text> }

// Returns the cell in a column. An optional column that the file leaves out is empty.
pub fn Row.cell(self, column: Str) -> Str { @cells.get(column) else "" }

pub fn Row.filled_cell(self, column: Str) -> Str {
  cell = @cell(column)
  if cell.is_empty() { fail BadRow { message: "the {column} column is empty" } }
  if cell.has_controls() {
    fail BadRow { message: "the {column} column has a control character" }
  }

  cell
}

pub fn Row.number(self, column: Str) -> Number {
  cell = @filled_cell(column)
  Number.of(cell) else fail BadRow { message: "\"{cell}\" can't be dialed: use 0-9, * and #" }
}

pub fn Row.village_name(self) -> Str {
  name = @filled_cell("village")
  if networks.village_key(name).is_empty() {
    fail BadRow { message: "a village's name needs a letter or a digit" }
  }

  name
}

// Passes each row to `accept`, and returns the problems. It goes on after a bad row, so that one
// run shows all there is to mend. It can't after invalid CSV, where it can't tell the rows apart.
pub fn read_rows(
  file: Str,
  text: Str,
  columns: Columns,
  accept: fn(Row) fails BadRow,
) -> List<Problem> {
  var reader = csv.reader(text, csv.guess_separator(text)), problems = List<Problem>()
  {
    header: List<Text> = if next_filled(edit reader) { copy reader.row } else { [] }
    names = header.map(name => unicode.trim(name).lower_ascii())
    mistakes: List<Text> = if has_line_break(header) {
      [line_break]
    } else {
      header_mistakes(names, columns)
    }

    if not mistakes.is_empty() {
      return mistakes.map(message => Problem {
        source: Source { file, line: reader.line },
        message,
      })
    }

    while next_filled(edit reader) {
      accept(current_row(reader, names)) catch bad {
        problems.push(Problem { source: Source { file, line: reader.line }, message: bad.message })
      }
    }
  } catch csv.ParseError(invalid) {
    problems.push(Problem {
      source: Source { file, line: invalid.line },
      message: "{invalid.kind.message()}",
    })
  }

  problems
}

// Moves to the next row that isn't one blank line, or returns false if there's none.
fn next_filled(edit reader: csv.Reader) -> Bool {
  while reader.next() {
    if has_line_break(reader.row) or not reader.row.all(cell => cell.is_blank()) { return true }
  }

  false
}

fn header_mistakes(names: [Text], columns: Columns) -> List<Text> {
  var mistakes = List<Text>()
  for column in columns.needed + columns.optional {
    count = names.count(name => name == column)
    if count > 1 { mistakes.push("two columns are named {column}") }
    if count == 0 and columns.needed.has(column) {
      mistakes.push("there's no column named {column}")
    }
  }

  mistakes
}

const line_break = "a cell has a line break: remove it, or the stray quote before it"

// Two stray quotes, such as ditto marks, make one valid cell of all the rows between them. Nothing
// tells that from a cell that's meant to have several lines, so neither is accepted.
fn has_line_break(cells: [Text]) -> Bool { cells.any(cell => cell.has('\n') or cell.has('\r')) }

fn current_row(reader: csv.Reader, names: [Text]) -> Row {
  if has_line_break(reader.row) { fail BadRow { message: line_break } }
  if reader.row.size != names.size {
    fail BadRow { message: "a row has a different number of cells than the header" }
  }

  var cells = Map<Text, Text>()
  for at, column in names {
    // Extra spaces and tabs in a cell are only there for the spreadsheet's layout.
    cells[column] = unicode.trim(reader.row[at]).words().list().join(" ")
  }

  Row { line: reader.line, cells }
}
