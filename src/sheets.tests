// The lines of the rows that were passed on, and of the problems.
data Outcome { rows: List<Size>, problems: List<Size> }

fn read_lines(text: Str) -> Outcome {
  var rows = List<Size>()
  problems = read_rows("test.csv", text, Columns { needed: ["a", "b"] }, row => {
    _ = row.filled_cell("a")
    rows.push(row.line)
  })

  Outcome {
    rows,
    problems: problems.map(problem => problem.source?.line else panic("it has a line")),
  }
}

table Separator | text: Str {
  comma         | ","
  semicolon     | ";"
  tab           | "\t"
}

table Typo | cell: Str {
  ditto    | "\""
  opens    | "\"x"
  closes   | "x\""
}

// A cell of a table with three columns and four lines. The header's first two are left alone.
type Place = Int where 2 <= it < 12
type Typos = List<(Place, Typo)> where it.size <= 4

test "each row is read or the file is refused, wherever quotes are typed" (
  typos: Typos,
  separator: Separator,
) {
  var cells: List<Text> = ["a", "b"] + List.filled(10, "x")
  for (place, typo) in typos { cells[place] = typo.cell }
  outcome = read_lines(cells.chunks(3).map(row => row.join(separator.text)).join("\n"))
  expect outcome.rows == [2, 3, 4] or not outcome.problems.is_empty()
}

// Returns every way to type a line of up to three cells, with or without a stray quote in each.
fn typed_lines(separator: Separator) -> List<Text> {
  cells: List<Text> = ["x"] + Typo.all.map(typo => "{typo.cell}")
  var lines = cells
  for _ in 1..3 {
    lines = cells + lines.flat_map(line => cells.map(cell => "{line}{separator.text}{cell}"))
  }

  lines
}

test "each line is its own row or the file is refused, however many cells the lines have" {
  separator = each(Separator.all)
  ending = each("\n", "\r\n", "\r")
  header = each("a,b", "a,b,c", "a,b,c,d").replace(",", separator.text)
  lines = typed_lines(separator)
  for first in lines {
    for second in lines {
      outcome = read_lines("{header}\n{first}{ending}{second}")

      // A tab between two quotes is one blank cell, so that row is skipped.
      filled = [2, 3].filter(line => [first, second][line - 2] != "\"\t\"")
      expect outcome.rows == filled or not outcome.problems.is_empty()
    }
  }
}

test "a quoted cell may have separators and doubled quotes, in any column" {
  between = each(Separator.all).text
  var cells: List<Text> = ["x", "x", "x"]
  cells[each(0..3)] = "\"one{between} \"\"two\"\"\""
  expect read_lines("a{between}b{between}c\n{cells.join(between)}\n")
    == Outcome { rows: [2], problems: [] }
}

test "a line break is refused where its row begins, even in a header or a row that's blank" {
  between = each(Separator.all).text
  filler = each("x", "")
  var cells: List<Text> = ["a", "b"] + List.filled(10, "{filler}")
  place = each(0..12)
  cells[place] = "\"{cells[place]}{each("\n", "\r\n", "\r")}\""
  expect read_lines(cells.chunks(3).map(row => row.join(between)).join("\n")).problems
    == [place / 3 + 1]
}

expect read_lines("a,b,\"\nx,x,x\nx,\",x") == Outcome { rows: [], problems: [1] }

table Shape | text: Str {
  good      | "x,x,x"
  bad       | ",x,x"
  short     | "x,x"
  long      | "x,x,x,x"
  empty     | ""
  spaces    | " "
  commas    | ",,"
  ragged    | " ,"
}

test "each row is read, reported or skipped as blank, whatever the others are" (
  shapes: List<Shape>,
) {
  var expected = Outcome { rows: [], problems: [] }
  for at, shape in shapes {
    match shape {
      :good => expected.rows.push(at + 2)
      :bad | :short | :long => expected.problems.push(at + 2)
      :empty | :spaces | :commas | :ragged => {}
    }
  }

  expect read_lines("a,b,c\n" + shapes.map(shape => shape.text).join("\n")) == expected
}

expect read_lines(",,\n\na,b,c\nx,x,x") == Outcome { rows: [4], problems: [] }
expect read_lines(",,\n\na,c\nx,x") == Outcome { rows: [], problems: [3] }
expect read_lines("") == Outcome { rows: [], problems: [1, 1] }
