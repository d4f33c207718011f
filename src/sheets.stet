// Reads the rows of a CSV file that a person made, and collects what's wrong with them.
import csv
import unicode
import ./numbers { Number }

pub data Problem { file: Text, line: Size, message: Text }

Problem is Shown {
  fn text(self) -> Text { "{@file}:{@line}: {@message}" }
}

// The failure for a row that can't be accepted.
pub data BadRow { message: Text }

pub type Row { pub readonly line: Size, cells: Map<Text, Text> }

// Returns the cell in a column. An optional column that the file leaves out is empty.
pub fn Row.cell(self, column: Str) -> Str { @cells.get(column) else "" }

pub fn Row.filled_cell(self, column: Str) -> Str {
  cell = @cell(column)
  if cell.is_empty() { fail BadRow { message: "the {column} column is empty" } }
  if cell.has_controls() {
    fail BadRow { message: "the {column} column has a control character" }
  }

  cell
}

pub fn Row.number(self, column: Str) -> Number {
  cell = @filled_cell(column)
  Number.of(cell) else fail BadRow { message: "\"{cell}\" can't be dialed: use 0-9, * and #" }
}

// Passes each row to `accept`, and returns the problems. It goes on after a bad row, so that one
// run shows all there is to mend.
pub fn read_rows(
  file: Str,
  text: Str,
  columns: [Str],
  accept: fn(Row) fails BadRow,
) -> List<Problem> {
  var problems = List<Problem>()
  {
    separator = csv.guess_separator(text)
    var reader = csv.named_reader(text, separator)

    // A stray quote here would change the header's own width, so go by the columns that it needs.
    if holds_several_rows(reader.names, separator, columns.size) {
      return [Problem { file, line: 1, message: stray_quote }]
    }

    reader.rename_columns(name => unicode.trim(name).lower_ascii())
    for column in columns {
      if not reader.names.has(column) {
        problems.push(Problem { file, line: 1, message: "there's no column named {column}" })
      }
    }

    if not problems.is_empty() { return problems }

    while reader.next() {
      if reader.row.all(cell => cell.is_blank()) { continue }
      {
        if holds_several_rows(reader.row, separator, reader.names.size) {
          fail BadRow { message: stray_quote }
        }

        accept(current_row(reader))
      } catch bad {
        problems.push(Problem { file, line: reader.line, message: bad.message })
      }
    }
  } catch csv.ParseError(invalid) {
    problems.push(Problem { file, line: invalid.line, message: "{invalid.kind.message()}" })
  }

  problems
}

const stray_quote =
  "a quoted cell seems to hold the next row: remove the stray quote, or the cell's line breaks"

// Two stray quotes, such as ditto marks, make one valid cell of all that's between them. What gives
// them away is that more than one of the row's lines has enough separators for `width` cells.
fn holds_several_rows(cells: [Text], separator: csv.Separator, width: Size) -> Bool {
  between = "{Char(separator)}"
  cells.join(between).lines().count(line => line.count(between) >= width - 1) > 1
}

fn current_row(reader: csv.Reader) -> Row {
  var cells = Map<Text, Text>()
  for at, column in reader.names {
    // A line break in a cell is only there for the spreadsheet's layout.
    cells[column] = unicode.trim(reader.row[at]).words().list().join(" ")
  }

  Row { line: reader.line, cells }
}
