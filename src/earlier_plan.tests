import ./reading { Files, problems_in }
import ./samples { files, phones, with_earlier }

test "numbers.csv is read like any input file" {
  earlier = "\u{feff}Status;Number;Old_Number;Village;Notes\r\nActive; 421 ;21;TABAA;x\r\n;;;;\r\n"
    + "retired;0321;021;Gone;\r\n"
  found = reading.read(with_earlier(files(phones("A:21 Tabaá:21")), earlier)).earlier.entries
  expect found == [
    Entry { village_name: "TABAA", village: 1, old_number: "21", number: "421", status: :active },
    Entry {
      village_name: "Gone",
      village: none,
      old_number: "021",
      number: "0321",
      status: :retired,
    },
  ]
}

test "every bad row of numbers.csv is reported, and a missing village once" {
  rows = """
    A,21,21,active
    A,21,321,retired
    a,21,421,active
    A,99,99,active
    A,99,99,active
    A,2x,22,active
    A,22,,retired
    A,22,22,
    A,22,22,former
    ?,22,22,retired
    A,22,22
    Tabaá,21,521,active
    TABAA,22,522,active
    """
  expect problems_in(files(phones("A:21"), earlier: rows)) == [
    "numbers.csv:4: a's 21 already has an active row, on line 2",
    "numbers.csv:6: A's 99 already has an active row, on line 5",
    "numbers.csv:7: \"2x\" can't be dialed: use 0-9, * and #",
    "numbers.csv:8: the number column is empty",
    "numbers.csv:9: the status has to be active or retired",
    "numbers.csv:10: the status has to be active or retired",
    "numbers.csv:11: a village's name needs a letter or a digit",
    "numbers.csv:12: a row has a different number of cells than the header",
    "numbers.csv:13: Tabaá has active rows, but isn't in subscribers.csv",
  ]
}

test "an empty numbers.csv isn't taken for a plan with no numbers" {
  expect problems_in(with_earlier(files(phones("A:21")), "")).size == 4
}

test "each number of the import needs a row in numbers.csv, and being an old number isn't enough" {
  given = files(phones("A:21"))
  earlier = "village,old_number,number,status\nA,21,421,active\nB,22,522,retired"
  imported = "To;Number\nx;421\nx;522\nx;22\ny;22\nx;0421\nx;2x\n421\n\"x\ny\";421"
  expect problems_in(with_earlier(given, earlier, imported)) == [
    "exchange.csv:4: 22 was published, but has no row in numbers.csv",
    "exchange.csv:6: 0421 was published, but has no row in numbers.csv",
    "exchange.csv:7: \"2x\" can't be dialed: use 0-9, * and #",
    "exchange.csv:8: a row has a different number of cells than the header",
    "exchange.csv:9: a cell has a line break: remove it, or the stray quote before it",
  ]
  expect problems_in(with_earlier(given, earlier, ""))
    == ["exchange.csv:1: there's no column named number"]
}

// Returns the reasons for a refusal, without the advice that has to follow them.
fn objections(given: Files) -> List<Text> {
  input = reading.read(given)
  var reasons =
    refusals.reasons_against(() => input.earlier.check_can_hold(input.networks, input.reserved))
  if reasons.pop() is some(advice) {
    expect advice == "to let a line move, mark its row retired in numbers.csv"
    expect not reasons.is_empty()
  }

  reasons
}

test "a line is held by its village and old number, and only by an active row" {
  earlier = "b,21,421,active\nB,22,422,retired\nA,22,522,active\nB,30,30,active"
  input = reading.read(files(phones("A:21 B:21 B:22"), groups: "B,30,G,21", earlier: earlier))
  expect input.earlier.held == [none, "421", none, "30"]
}

test "each number that a new range takes is named, unless it's an emergency code" {
  given = files(
    phones("A:21 A:22 A:7 A:23"),
    services: "A,66,Help,yes,21",
    reserved: "6,6,\n700,799,",
    earlier: "A,21,621,active\nA,22,622,active\nA,7,7,active\nA,23,23,active\nA,66,66,active",
  )
  expect objections(given) == [
    "A's 21 can't keep 621: it clashes with a reserved range",
    "A's 22 can't keep 622: it clashes with a reserved range",
    "A's 7 can't keep 7: it clashes with a reserved range",
  ]
}

test "each held number that a new emergency code equals, begins or begins with is named" {
  given = files(
    phones("A:21 A:22 A:5 A:30 B:20"),
    services: "B,42,Help,yes,20\nB,55,Help,yes,20\nB,30,Help,yes,20",
    earlier: "A,21,421,active\nA,22,422,active\nA,5,5,active\nA,30,30,active",
  )
  expect objections(given) == [
    "A's 21 can't keep 421: it begins with 42, which can't move",
    "A's 22 can't keep 422: it begins with 42, which can't move",
    "A's 5 can't keep 5: it begins 55, which can't move",
    "A's 30 can't keep 30: it would be shared by lines that aren't the same",
  ]
}

test "a code can't become an emergency code once it has moved, or stop being one near 112" {
  given = files(
    phones("A:21"),
    services: "A,66,Help,yes,21\nA,1125,Taxi,no,21\nA,77,Help,yes,21",
    earlier: "A,66,466,active\nA,1125,1125,active\nA,77,77,active",
  )
  expect objections(given) == [
    "A's 66 can't keep 466: an emergency code never changes",
    "A's 1125 can't keep 1125: it clashes with 911 or 112",
  ]
}

test "whoever holds the number that a new emergency code has to go back to is named" {
  given = files(
    phones("A:66 B:21"),
    services: "B,66,Help,yes,21",
    earlier: "A,66,66,active\nB,66,366,active",
  )
  expect objections(given) == [
    "A's 66 can't keep 66: it would be shared by lines that aren't the same",
    "B's 66 can't keep 366: an emergency code never changes",
  ]
}

test "a shared code is held only while it's the same for all" {
  earlier = "A,*1,*2,active\nB,*1,*2,active"
  alike = "A,*1,X,no,feature:y\nB,*1,X,no,feature:y\nC,*1,X,no,feature:z"
  expect objections(files(phones("A:21 B:21 C:21"), services: alike, earlier: earlier)) == []

  services = "A,*1,X,no,feature:x\nB,*1,X,{each("no,feature:y", "no,21")}"
  expect objections(files(phones("A:21 B:21"), services: services, earlier: earlier)) == [
    "A's *1 can't keep *2: it would be shared by lines that aren't the same",
    "B's *1 can't keep *2: it would be shared by lines that aren't the same",
  ]
}

test "rows that were edited by hand can't hold numbers that clash, or a handset command" {
  given = files(
    phones("A:21 A:22 A:23 A:24"),
    services: "A,*11#,X,no,21\nA,*43#,X,no,21",
    earlier: "A,21,5,active\nA,22,5,active\nA,23,6,active\nA,24,61,active\n"
      + "A,*11#,*21#,active\nA,*43#,*43#,active",
  )
  expect objections(given) == [
    "A's 21 can't keep 5: it would be shared by lines that aren't the same",
    "A's 22 can't keep 5: it would be shared by lines that aren't the same",
    "A's 23 can't keep 6: it begins 61, which can't move",
    "A's 24 can't keep 61: it begins with 6, which can't move",
    "A's *11# can't keep *21#: it's a handset command",
  ]
}

// Each change is an old number and its held one, as in "21:421".
fn prefix_for(changes: Str) -> Text? {
  var subscribers = "B:7", earlier = "B,7,97,active\nA,98,998,retired\nA,99,999,active\n"
  for change in changes.words() {
    subscribers.add(" A:{change.cut(':').0}")
    earlier.add("A,{change.replace(":", ",")},active\n")
  }

  reading.read(files(phones(subscribers), earlier: earlier)).earlier.held_prefixes[1]
}

test "a village's prefix is the commonest in its held numbers, then the shorter, then the lower" {
  expect prefix_for("21:321 22:5522 23:5523") == "55"
  expect prefix_for("21:3321 22:522") == "5"
  expect prefix_for("21:521 22:422 23:623") == "4"
  expect prefix_for("21:21 22:22 23:423") == "4"
  expect prefix_for("21:21 22:32 *1:*2") is none
}
