import ./reading { Files }
import ./samples { files, phones }

// Returns the lines that have to change, as in "A:21 B:21".
fn movers(given: Files) -> Text {
  input = reading.read(given)
  check_emergency_codes(input.networks)
  decide(input, []).turns
    .in_order()
    .flat_map(turn => turn.mover.lines)
    .map(at => {
      line = input.networks.lines[at]
      "{input.networks.villages[line.village].name}:{line.number}"
    })
    .join(" ")
}

fn reasons(given: Files) -> List<Text> { refusals.reasons_against(() => movers(given)) }

test "the earlier row keeps a number, whichever village it's in" {
  expect movers(files(phones("A:21 B:21 B:22 A:22 A:23"))) == "B:21 A:22"
}

test "a code comes before a group, and a group before a phone" {
  subscribers = phones("A:21 A:22 B:30 C:31")
  expect movers(files(subscribers, groups: "B,21,G,30\nB,22,G,30", services: "C,22,S,no,31"))
    == "A:21 A:22 B:22"
}

test "a short number gives way to two that it begins, but not to one" {
  expect movers(files(phones("A:2 B:21 B:22"))) == "A:2"
  expect movers(files(phones("B:21 A:2"))) == "B:21"
}

test "codes are shared only if they do the same thing" {
  services = """
    A,*1,Balance,no,feature:balance
    B,*1,Credit,no,feature:balance
    A,*2,Store,no,21
    B,*2,Store,no,21
    A,*3,Town,no,outside:1
    B,*3,Town,no,outside:2
    """
  expect movers(files(phones("A:21 B:21"), services: services)) == "B:21 B:*2 B:*3"
}

test "everything gives way to an emergency code, and all but those to a reserved range" {
  subscribers = phones("A:21 B:6 B:661 B:662 B:70 B:80")
  services = "A,66,Help,yes,21\nA,88,Help,yes,21\nB,88,Help,yes,70"
  expect movers(files(subscribers, services: services, reserved: "8,8,")) == "B:6 B:661 B:662 B:80"
}

test "emergency codes that clash are refused" {
  expect reasons(files(phones("A:21 B:22"), services: "A,911,Help,yes,21\nB,91,Help,yes,22"))
    == ["emergency code 91 begins emergency code 911, and neither may change"]
}

test "one more number changes if there'd be no room otherwise" {
  reserved = "0,1,\n4,9,"
  expect movers(files(phones("A:2 A:3"), reserved: reserved)) == ""
  expect movers(files(phones("A:2 A:3 B:2"), reserved: reserved)) == "A:3 B:2"
  expect movers(files(phones("A:2 A:3 B:21"), reserved: reserved)) == "A:2"
  expect reasons(files(phones("A:2"), reserved: "0,9,"))
    == ["the reserved ranges and emergency codes leave no room for replacement numbers"]
}

test "a new line gives way to a held number, whatever its kind or its row" {
  given = files(
    phones("B:4 B:421 B:4215 B:22 B:21 A:21 A:22"),
    services: "B,43,Taxi,no,22\nB,5,Mill,no,22",
    earlier: "A,21,421,active\nA,22,5,active\nA,43,43,retired",
  )
  expect movers(given) == "B:4 B:421 B:4215 B:5"
}

test "a held number never moves to make room" {
  reserved = "0,1,\n4,9,"
  expect movers(files(phones("A:2 A:3 B:3"), reserved: reserved, earlier: "A,3,3,active"))
    == "A:2 B:3"
  earlier = "A,2,2,active\nA,3,3,active"
  expect reasons(files(phones("A:2 A:3 B:3"), reserved: reserved, earlier: earlier)) == [
    "the held numbers, reserved ranges and emergency codes leave no room for replacement numbers",
  ]
}
