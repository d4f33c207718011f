import ./merging
import ./reading { Files }
import ./samples { files, phones }

fn proposed(given: Files, choices: Str = "") -> Text {
  input = reading.read(given)
  propose(input, samples.choices(choices)).join(" ")
}

test "each village gets one prefix, and the one with the most changes chooses first" {
  expect proposed(files(phones("A:21 A:22 B:21 B:23 C:21 C:22"))) == "21 22 421 23 321 322"
}

test "a replacement neither equals nor begins a former number" {
  expect proposed(files(phones("A:21 B:21") + "A,321,,,former\nC,4215,,,former")) == "21 521"
}

test "a code with a star keeps its shape, and a shared code moves as one" {
  services = "A,*10,Balance,no,feature:b\nB,*10,Balance,no,feature:b\nB,*20,Store,no,22"
  expect proposed(files(phones("A:21 B:22"), services: services, reserved: "*1,*1,"))
    == "21 22 *30 *30 *20"
}

test "a code with no digit to change goes behind the prefix" {
  expect proposed(files(phones("A:21 B:22"), services: "A,#,X,no,21\nB,#,X,no,22")) == "21 22 # 3#"
}

test "numbers that clash within a village get different prefixes" {
  expect proposed(files(phones("A:2 A:21 A:22 A:215"), reserved: "2,2,")) == "52 421 322 3215"
}

test "where prefixes would be long, one digit changes if it can" {
  reserved = "0,1,\n22,29,\n3,9,\n200,209,\n212,219,"
  expect proposed(files(phones("A:2101 B:2101"), reserved: reserved)) == "2101 2102"
  expect proposed(files(phones("A:2101 B:2101"), reserved: reserved + "\n2100,2100,\n2102,2109,"))
    == "2101 2112101"
}

test "a full plan makes room under one number" {
  expect proposed(files(phones("A:2 A:3 B:2"), reserved: "0,1,\n4,9,")) == "2 333 302"
}

test "no phone moves to make room for a code that needs none" {
  services = "A,*1,Store,no,2\nB,*1,Taxi,no,3"
  expect proposed(files(phones("A:2 B:3"), services: services, reserved: "0,1,\n4,9,"))
    == "2 3 *1 *2"
}

test "a phone moves to make room if the star codes run out" {
  services = "A,*1,Store,no,2\nB,*1,Taxi,no,3\nC,*1,Mill,no,outside:1"
  subscribers = phones("A:2 B:3") + "C,2,,,former"
  expect proposed(files(subscribers, services: services, reserved: "0,1,\n4,9,\n*3,*9,\n*0,*0,"))
    == "2 333 *1 *2 30*1"
}

test "codes can be merged even if all digits are reserved" {
  services = "A,*1,Balance,no,feature:b\nA,*12,Town,no,outside:1"
  expect proposed(files("A,2,,,former", services: services, reserved: "0,9,")) == "*1 *22"
}

test "a held line keeps its number, though its old one is free or a newcomer had the new one" {
  expect proposed(files(phones("B:321 A:21") + "B,3215,,,former", earlier: "A,21,321,active"))
    == "4321 321"
}

test "a replacement is neither number of a row that's retired, or whose line has left" {
  earlier = "Gone,321,421,retired\nA,521,621,active"
  expect proposed(files(phones("A:21 B:21"), earlier: earlier)) == "21 721"
}

test "a new code takes the number of a held one that it shares with" {
  subscribers = phones("A:21 B:22 C:23")
  services = "C,*1,X,no,feature:x\nA,*1,X,no,feature:x\nB,*1,X,no,feature:x"
  for (earlier, codes) in [
    ("A,*1,*2,active", "*2 *2 *2"),
    ("A,*1,*2,active\nB,*1,*1,active", "*1 *2 *1"),
    ("B,*1,*2,active\nA,*1,*3,active", "*3 *3 *2"),
    ("A,*1,*2,retired", "*1 *1 *1"),
  ] {
    expect proposed(files(subscribers, services: services, earlier: earlier)) == "21 22 23 {codes}"
  }
}

test "a new code doesn't share a held one if it does something else, or has another old number" {
  services = "A,*1,X,no,feature:x\nB,*1,Y,no,feature:y\nB,*2,X,no,feature:x"
  expect proposed(files(phones("A:21 B:22"), services: services, earlier: "A,*1,*2,active"))
    == "21 22 *2 *1 *3"
}

test "a new line goes behind its village's prefix, before any other prefix is chosen" {
  earlier = "B,21,421,active"
  expect proposed(files(phones("A:22 C:22 B:21 B:22 B:23"), earlier: earlier))
    == "22 322 421 422 23"

  // Here 422 would be the best prefix for A.
  reserved = "0,3,\n40,41,\n43,99,"
  expect proposed(files(phones("A:21 B:21 B:22"), reserved: reserved, earlier: earlier))
    == "42421 421 422"
}

test "a held prefix is passed over if the result is reserved, taken or was ever somebody's" {
  subscribers = phones("A:22 B:21 B:22")
  earlier = "B,21,421,active\n"
  for given in [
    files(subscribers, reserved: "422,422,", earlier: earlier),
    files(subscribers + "A,4225,,,former", earlier: earlier),
    files(subscribers, earlier: earlier + "B,22,422,retired"),
    files(subscribers, earlier: earlier + "C,422,7422,retired"),
  ] {
    expect proposed(given) == "22 421 322"
  }

  expect proposed(files(phones("A:22 B:21 B:22 B:225"), earlier: earlier)) == "22 421 422 3225"
}

test "a star code ignores a held prefix, and a shared code finds a village that has one" {
  services = "A,*1,X,no,22\nB,*1,Y,no,21\nA,80,Z,no,feature:z\nB,80,Z,no,feature:z"
  given =
    files(phones("A:22 B:21"), services: services, reserved: "8,8,", earlier: "B,21,421,active")
  expect proposed(given) == "22 421 *1 *2 480 480"
}

const all_but_2_421_and_422 = "0,1,\n3,3,\n5,9,\n400,420,\n423,499,"

test "the last free digits go behind a held prefix only if nobody else needs them" {
  earlier = "A,2,2,active\nB,21,421,active"
  expect proposed(files(phones("A:2 B:21 B:22"), reserved: all_but_2_421_and_422, earlier: earlier))
    == "2 421 422"
  expect proposed(
    files(phones("A:2 B:21 B:22 B:23"), reserved: all_but_2_421_and_422, earlier: earlier)
  ) == "2 421 42222 42223"
}

test "no line moves to make room for one that fits behind its held prefix" {
  reserved = all_but_2_421_and_422 + "\n422,422,"
  expect proposed(files(phones("A:2 B:21 B:2#"), reserved: reserved, earlier: "B,21,421,active"))
    == "2 421 42#"
}

const command_numbers =
  "002 004 03 04 042 05 052 06 21 30 31 33 330 331 332 333 35 351 353 43 61 62 67 76 77"

// Two villages have each code of two or three digits, so each is some code's first choice.
test "a code becomes the first that's a digit away and isn't a handset command" {
  start = each("*", "#", "**", "##", "*#", "#*", "***")
  end = each("", "#", "*", "*5#")
  for size in 2..=3 {
    for value in 0..10.pow(size) {
      digits = value.zero_pad(size)
      var candidates = List.filled_by(9, step => "{(digits[0] - '0' + step + 1) % 10}{digits[1..]}")
      if start is not "#*" | "***" and end != "" {
        candidates.retain(candidate => not command_numbers.words().has(candidate))
      }

      code = "{start}{digits}{end}"
      services = "A,{code},Store,no,21\nB,{code},Taxi,no,22"
      expect proposed(files(phones("A:21 B:22"), services: services))
        == "21 22 {code} {start}{candidates[0]}{end}"
    }
  }
}

test "a village's numbers that move go behind its choice, however long, but its star codes don't" {
  services = "A,*20,X,no,21\nB,*20,Y,no,21\nA,#,X,no,21\nB,#,Y,no,21\nA,2#,X,no,21\nB,2#,Y,no,21"
  prefix = each("7", "55", "123", "0", "2")
  expect proposed(files(phones("A:21 B:21 B:23"), services: services), "B={prefix}")
    == "21 {prefix}21 23 *20 *30 # 3# 2# {prefix}2#"
}

test "a shared code follows the first of its villages that chose, or the next if it can't" {
  services = "A,80,X,no,feature:x\nC,80,X,no,feature:x\nB,80,X,no,feature:x"
  subscribers = phones("A:21 B:22 C:23")
  given = files(subscribers, services: services, reserved: "8,8,")
  expect proposed(given, "B=5 C=6") == "21 22 23 680 680 680"
  expect proposed(given, "B=5 C=8") == "21 22 23 580 580 580"
}

test "a choice replaces the held prefix, for new lines that share no held code" {
  given = files(
    phones("A:22 B:21 B:22"),
    services: "A,80,X,no,feature:x\nB,80,X,no,feature:x",
    earlier: "B,21,421,active\nA,80,580,active",
  )
  expect proposed(given, "B=7") == "22 421 722 580 580"
}

test "a line that can't go behind the choice gets an ordinary replacement, and nobody makes way" {
  subscribers = phones("A:21 A:22 B:21 B:22")
  for given in [
    files(subscribers, reserved: "721,721,"),
    files(subscribers + "A,7215,,,former"),
    files(subscribers, earlier: "B,21,721,retired"),
  ] {
    expect proposed(given, "B=7") == "21 22 321 722"
  }

  expect proposed(files(phones("A:21 B:21 A:7")), "B=7") == "21 321 7"
  expect proposed(files(phones("A:21 B:21")), "B={each("911", "11")}") == "21 321"
}

test "the longer of two numbers that would clash goes behind the choice" {
  expect proposed(files(phones("A:2 A:21 A:22"), reserved: "2,2,"), "A=7") == "32 721 722"
  expect proposed(files(phones("A:1 A:21 B:1 C:21"), reserved: "1,1,"), "B=72 C=7")
    == "31 21 41 721"
}

test "the last free digits go behind a choice only if nobody else needs them" {
  reserved = "0,1,\n3,3,\n5,9,\n400,421,\n423,499,"
  expect proposed(files(phones("A:2 B:22"), reserved: reserved), "B=4") == "2 422"
  expect proposed(files(phones("A:2 B:22 C:22"), reserved: reserved), "B=4") == "2 422222 422422"
}

test "where no digits are free, no line moves if a code fits behind the choice or the held prefix" {
  reserved = all_but_2_421_and_422 + "\n422,422,"
  unheld = files(phones("A:2 B:421 C:2*"), reserved: reserved)
  expect proposed(unheld, "C=4") == "2 421 42*"

  // C may choose B's prefix, since it has a number there.
  earlier = "A,2,2,active\nB,21,421,active\nC,#,4#,active"
  given = files(phones("A:2 B:21 B:2# C:2* C:#"), reserved: reserved, earlier: earlier)
  expect merging.make_plan(given, samples.choices("C=4")) succeeds
  expect proposed(given, "C=4") == "2 421 42# 42* 4#"

  alone = files(phones("A:2 B:21 B:2#"), reserved: reserved, earlier: "B,21,421,active")
  expect proposed(alone, "B=7") == "2 421 42#"
}

test "a choice is set aside, though none of its village's numbers move" {
  given = files(phones("A:21 A:22 B:21 B:22 C:21"))
  expect proposed(given) == "21 22 321 322 421"
  expect proposed(given, "A={each("3", "33", "301")}") == "21 22 421 422 521"
  expect proposed(given, "A=3 C=4") == "21 22 521 522 421"
}

test "no other village gets behind a choice by a held prefix, or by changing a digit" {
  held = files(phones("A:22 B:21 B:22"), earlier: "B,21,421,active")
  expect proposed(held, "A=42") == "22 421 322"
  expect proposed(held, "A=45") == "22 421 422"
  expect proposed(files(phones("A:22 B:21 B:22"), earlier: "B,21,4521,active"), "A=4")
    == "22 4521 322"

  reserved = "0,1,\n22,29,\n3,9,\n200,209,\n213,219,"
  crowded = files(phones("A:2101 B:2101"), reserved: reserved)

  // 211 is picked as B's prefix, so 2111 isn't free.
  expect proposed(crowded) == "2101 2121"
  expect proposed(crowded, "A=212") == "2101 2102"
}

test "another village gets behind a choice if there's no other room, so no more numbers change" {
  given = files(phones("A:2 B:2 C:2"), reserved: "0,1,\n4,9,")
  expect proposed(given, "A=3") == proposed(given)
  expect proposed(given, "B=3") == "2 32 332"
}
