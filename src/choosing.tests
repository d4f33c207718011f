import ./reading
import ./samples { choices, files, phones }

test "a choice is one to three digits, and keeps its zeros" {
  expect choices("A=7 B=07 C=007 D=72").map(choice => "{choice.prefix}") == ["7", "07", "007", "72"]

  (village, digits) = each(
    ("A", ""),
    ("A", "1234"),
    ("A", "7*"),
    ("A", "#"),
    ("A", "+7"),
    ("A", " 7"),
    ("A", "٧"),
    ("A", "7=8"),
    ("", "7"),
    ("..", "7"),
  )
  expect parse([(village, digits)]) fails BadChoice {
    message: "takes a village and one to three digits, and not \"{village}={digits}\"",
  }
}

test "a village chooses once, however it's spelled, and no two choose the same" {
  expect choices("Tabaá=7 B=5 TABAA={each(7, 8)}") fails BadChoice {
    message: "was given twice for TABAA",
  }

  expect choices("A=7 B=5 C=7") fails BadChoice { message: "gives 7 to both A and C" }
}

test "a village is matched as in the input files, and each that isn't there is named" {
  today = reading.read(files(phones("Talea:21 Tabaá:21") + "San Juan,21,,,former")).networks
  known = choices("san-juan=8 TABAA=55")
  expect check_villages(today, known) succeeds
  expect by_village(today, known) == [none, "55", "8"]

  misspelled = choices("Yaee=6 Talea=7 Taba=8")
  expect refusals.reasons_against(() => check_villages(today, misspelled)) == [
    "Yaee chose a prefix, but isn't in subscribers.csv",
    "Taba chose a prefix, but isn't in subscribers.csv",
  ]
}

// A's held prefix is 4, though it has a number behind 5, which is B's. C has none that's held.
fn refused_choices(list: Str) -> List<Text> {
  input = reading.read(
    files(
      phones("A:21 A:22 B:21 C:23 C:24"),
      services: "A,80,X,no,feature:x\nC,80,X,no,feature:x",
      earlier: "A,21,421,active\nA,80,480,active\nA,22,522,active\nB,21,521,active\n"
        + "C,23,423,retired\nC,25,425,active",
    )
  )
  chosen = choices(list)
  refusals.reasons_against(() => check_held_prefixes(input.networks, input.earlier, chosen))
}

test "another's held prefix is refused, despite a retired number or a new shared code behind it" {
  expect refused_choices("c=4") == ["C can't choose 4: it's A's held prefix"]
  expect refused_choices("A=7 B=4 C=5")
    == ["B can't choose 4: it's A's held prefix", "C can't choose 5: it's B's held prefix"]
}

test "a village may choose digits that it's already behind, or that only clash with a held prefix" {
  expect refused_choices(each("A=4 B=5", "A=5", "C=42", "C=04")) == []
}
