const header = "village,number,name,sim,status\n"

fn problems_in(files: Files) -> List<Text> {
  _ = read(files) catch invalid { return invalid.problems.map(problem => "{problem}") }
  []
}

test "subscribers are read as a spreadsheet saves them" {
  subscribers =
    "\u{feff}Name; Number ;Village;SIM;Notes\r\n\"Luz,\n Ana\";021 ;Tabaá;7;x\r\n;;;;\r\n"
      + "Juan;22;TABAA;8;\r\n"
  found = read(Files { subscribers }).networks
  expect found.villages.map(village => village.name) == ["Tabaá"]
  expect found.lines.map(line => "{line.number} {line.name}") == ["021 Luz, Ana", "22 Juan"]
  expect found.find(0, "22") == 1 and found.find(0, "21") is none
}

test "a former subscriber leaves only a number, which may have been reissued" {
  found = read(Files { subscribers: header + "A,21,,,Former\nA,21,Luz,7,active\n" }).networks
  expect found.former_numbers == ["21"] and found.lines.size == 1
}

test "every bad subscriber is reported" {
  rows = """
    A,21,Luz,1,
    A,21,Juan,2,
    B,21,Rosa,1,
    B,2-2,Rosa,3,
    B,23,,4,
    B,24,Rosa,3.34E+14,
    B,25,Rosa,5,gone
    ..,26,Rosa,6,
    B,27
    """
  expect problems_in(Files { subscribers: header + rows }) == [
    "subscribers.csv:3: A already has 21, at subscribers.csv:2",
    "subscribers.csv:4: sim 1 already has a number, on line 2",
    "subscribers.csv:5: \"2-2\" can't be dialed: use 0-9, * and #",
    "subscribers.csv:6: the name column is empty",
    "subscribers.csv:7: the sim has to be all digits, and not \"3.34E+14\"",
    "subscribers.csv:8: the status has to be active or former",
    "subscribers.csv:9: a village's name needs a letter or a digit",
    "subscribers.csv:10: a row has a different number of cells than the header",
  ]
}

expect problems_in(Files { subscribers: "village,number,name\nA,21,Luz" })
  == ["subscribers.csv:1: there's no column named sim"]
