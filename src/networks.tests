// The last four look like an apostrophe, and are how Oaxaca's languages write a glottal stop.
const marks = [" ", ".", "-", ",", "'", "’", "´", "(", "/", "ʼ", "ʻ", "ꞌ", "Ꞌ"]

table Letter | plain: Str | other: Str {
  a          | "a"        | "Á"
  n          | "n"        | "ñ"
  e          | "e"        | "E\u{301}"
}

// A letter of a name, how it's written, and any punctuation after it.
data Written { letter: Letter, is_plain: Bool, mark: u8? }

type Name = List<Written> where 1 <= it.size <= 3

fn spelled(name: Name) -> Text {
  name
    .map(written => {
      letter = if written.is_plain { written.letter.plain } else { written.letter.other }
      letter + if written.mark is some(mark) { marks[Int(mark) % marks.size] } else { "" }
    })
    .join("")
}

fn letters(name: Name) -> List<Letter> { name.map(written => written.letter) }

test "two names are one village just if they have the same letters" (names: List<Name>) {
  var today = Networks()
  villages = names.map(name => today.find_or_add_village(spelled(name)))
  for a, first in names {
    for b, second in names {
      expect (villages[a] == villages[b]) == (letters(first) == letters(second))
    }
  }
}

test "villages whose numbers differ aren't taken for one" {
  var today = Networks()
  expect ["Sección 1-2", "Sección 12", "seccion 1.2"].map(name => today.find_or_add_village(name))
    == [0, 1, 0]
}
