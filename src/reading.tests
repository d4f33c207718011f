import ./samples

pub fn problems_in(files: Files) -> List<Text> { refusals.reasons_against(() => read(files)) }

test "subscribers are read as a spreadsheet saves them" {
  subscribers =
    "\u{feff}Name; Number ;Village;SIM;Notes\r\n\"Luz,\t Ana\";021 ;Tabaá;7;x\r\n;;;;\r\n"
      + "Juan;22;TABAA;8;\r\n"
  found = read(samples.only_subscribers(subscribers)).networks
  expect found.villages.map(village => village.name) == ["Tabaá"]
  expect found.lines.map(line => "{line.number} {line.name}") == ["021 Luz, Ana", "22 Juan"]
  expect found.find(0, "22") == 1 and found.find(0, "21") is none
}

test "a former subscriber leaves only a number, which may have been reissued" {
  found = read(samples.files("A,21,,,Former\nA,21,Luz,7,active\n")).networks
  expect found.former_numbers == [networks.Former { village: 0, number: "21" }]
    and found.lines.size == 1
}

test "every bad subscriber is reported" {
  rows = """
    A,21,Luz,1,
    A,21,Juan,2,
    B,21,Rosa,1,
    B,2-2,Rosa,3,
    B,23,,4,
    B,24,Rosa,3.34E+14,
    B,25,Rosa,5,gone
    ..,26,Rosa,6,
    B,27
    """
  expect problems_in(samples.files(rows)) == [
    "subscribers.csv:3: A already has 21, at subscribers.csv:2",
    "subscribers.csv:4: sim 1 already has a number, on line 2",
    "subscribers.csv:5: \"2-2\" can't be dialed: use 0-9, * and #",
    "subscribers.csv:6: the name column is empty",
    "subscribers.csv:7: the sim has to be all digits, and not \"3.34E+14\"",
    "subscribers.csv:8: the status has to be active or former",
    "subscribers.csv:9: a village's name needs a letter or a digit",
    "subscribers.csv:10: a row has a different number of cells than the header",
  ]
}

expect problems_in(samples.only_subscribers("village,number,name\nA,21,Luz"))
  == ["subscribers.csv:1: there's no column named sim"]

const two_villages = "A,21,Luz,1,\nA,22,Juan,2,\nA,23,,,former\nB,24,Rosa,3,"

test "groups, services and forwards become routes" {
  input = read(
    samples.files(
      two_villages,
      groups: "A,30,Clinic,21 outside:+5295 911",
      services: "a,911,Help,Yes,22",
      forwards: "A,30,no_answer,feature:voicemail",
      reserved: "0,0,Outside calls",
    )
  )
  expect input.networks.lines[3].routes == [
    Route { when: :dialed, to: :local("21") },
    Route { when: :dialed, to: :outside("+5295") },
    Route { when: :dialed, to: :local("911") },
    Route { when: :no_answer, to: :feature("voicemail") },
  ]
  expect input.networks.lines[4].kind == :emergency
  expect input.reserved == [Reserved { first: "0", last: "0", purpose: "Outside calls" }]
}

test "every bad group, service and range is reported" {
  files = samples.files(
    two_villages,
    groups: "C,30,Clinic,21\nA,21,Clinic,22\nA,31,Clinic,\nA,112,Police,21",
    services: "A,066,Help,,21\nA,911,Help,no,21\nA,*1,Balance,no,balance\nA,*2,Town,no,outside:",
    reserved: "90,999,Later",
  )
  expect problems_in(files) == [
    "groups.csv:2: C isn't in subscribers.csv",
    "groups.csv:3: A already has 21, at subscribers.csv:2",
    "groups.csv:4: the members column is empty",
    "groups.csv:5: 112 has to be an emergency code, in services.csv",
    "services.csv:2: the emergency column has to be yes or no",
    "services.csv:3: 911 has to be an emergency code, in services.csv",
    "services.csv:4: \"balance\" isn't a local number, outside:NUMBER or feature:NAME",
    "services.csv:5: \"outside:\" isn't a local number, outside:NUMBER or feature:NAME",
    "reserved.csv:2: 90 to 999 isn't a range, such as 900 to 999 or *20 to *29",
  ]
}

test "a feature's name may have anything but a key that's dialed, wherever it's a destination" {
  key = each("0123456789*#_-:;/.+ó٧".char_list())
  to = "feature:{each("", "a")}{key}{each("", "z")}"
  (given, place) = each(
    (samples.files(two_villages, groups: "A,30,Clinic,21 {to}"), "groups.csv:2:"),
    (samples.files(two_villages, services: "A,911,Help,yes,{to} 21"), "services.csv:2:"),
    (samples.files(two_villages, forwards: "A,21,busy,{to}"), "forwards.csv:2:"),
  )
  if numbers.is_dialable("{key}") {
    expect problems_in(given) is [problem] and problem.starts_with("{place} \"{to}\" can't have")
  } else {
    expect problems_in(given) == []
  }
}

test "a reference has to lead to a number that's in service in its own village" {
  files = samples.files(
    two_villages,
    groups: "A,30,Clinic,21 23",
    services: "A,*1,Store,no,24",
    forwards: "A,21,busy,24\nB,21,busy,24\nA,*1,busy,21\nA,21,dialed,22\nA,22,busy,21\nA,22,busy,30",
  )
  expect problems_in(files) == [
    "groups.csv:2: A has no 23 in service",
    "services.csv:2: A has no 24 in service",
    "forwards.csv:2: A has no 24 in service",
    "forwards.csv:3: B has no 21 in service",
    "forwards.csv:4: *1 is a code, and only a phone or a group can be forwarded",
    "forwards.csv:5: the when column has to be always, busy, no_answer or unreachable",
    "forwards.csv:7: 22 already has a forward for busy",
  ]
}

expect problems_in(samples.files("A,21,Luz\u{1b}[2J,1,"))
  == ["subscribers.csv:2: the name column has a control character"]

test "a stray quote that would swallow the rows up to the next one is refused" {
  message = "a cell has a line break: remove it, or the stray quote before it"
  dittos = "A,066,Police,yes,22\nA,911,\",yes,21\nB,911,\",yes,21"
  expect problems_in(samples.files(two_villages, services: dittos)) == ["services.csv:3: {message}"]
  expect problems_in(samples.files(two_villages, reserved: "7,7,Later\n8,8,\"\n2,2,\""))
    == ["reserved.csv:3: {message}"]
  expect problems_in(samples.files("A,21,\"Luz,1,\nA,22,Juan,2,\nA,23,Ana\",3,"))
    == ["subscribers.csv:2: {message}"]
}

test "a village is still one village if its punctuation is left out" {
  (first, second) = each(("Ya'a", "Yaa"), ("S.J. Yaee", "SJ Yaee"), ("Yaꞌa", "Ya'a"))
  found = read(samples.files("{first},21,Luz,1,\n{second},22,Juan,2,")).networks
  expect found.villages.map(village => village.name) == [first]
}

test "a row with a cell missing doesn't hide the mistakes below it, and a blank line isn't one" {
  expect problems_in(samples.files("A,21,Luz,1\n \nA,2x,Juan,2,\n,,\nA,23,Cruz, Ana,3,")) == [
    "subscribers.csv:2: a row has a different number of cells than the header",
    "subscribers.csv:4: \"2x\" can't be dialed: use 0-9, * and #",
    "subscribers.csv:6: a row has a different number of cells than the header",
  ]
}

test "columns that are ignored may have the same name, but not those that are read" {
  notes = "village,number,Notes,name,sim,notes\nA,21,x,Luz,1,y"
  expect problems_in(samples.only_subscribers(notes)) == []

  statuses = "village,number,name,sim,status,Status\nA,21,Luz,1,,former"
  expect problems_in(samples.only_subscribers(statuses))
    == ["subscribers.csv:1: two columns are named status"]
}

table Sample  | file: Str         | text: Str {
  subscribers | "subscribers.csv" | "village,number,name,sim,status\nA,21,Luz,1,\nA,22,Juan,2,\nA,23,,,former\nB,24,Rosa,3,"
  groups      | "groups.csv"      | "village,number,name,members\nA,30,Clinic,21 22"
  services    | "services.csv"    | "village,code,name,emergency,to\nA,911,Help,yes,30"
  forwards    | "forwards.csv"    | "village,from,when,to\nA,21,busy,22"
  reserved    | "reserved.csv"    | "first,last,purpose\n0,0,Outside"
  numbers     | "numbers.csv"     | "village,old_number,number,status\nA,21,21,active"
  exchange    | "exchange.csv"    | "number\n21"
}

fn sample_named(file: Str) -> Sample {
  Sample.all.first_where(sample => sample.file == file) else panic("each file has a sample")
}

fn load_samples(text_of: fn(Sample) -> Text) -> Files {
  Files {
    lists: Lists.load(file => text_of(sample_named(file))),
    earlier: EarlierFiles.load(file => text_of(sample_named(file)), _ => true),
  }
}

const headings = ["notes", "Notes", "", "paid", "village", "to", "status", "purpose"]

type Extras = List<(u8, Bool)> where it.size <= 4

test "extra columns change nothing, unless one repeats a column that's read" (
  extras: Extras,
  widened: Sample,
) {
  var lines = widened.text.lines().map(line => "{line}"), is_repeat = false
  own_columns = widened.text.lines()[0].split(',').list()
  for (pick, is_first) in extras {
    heading = headings[Int(pick) % headings.size]
    if own_columns.has(heading) { is_repeat = true }
    for at in 0..lines.size {
      cell = if at == 0 { heading } else { "x" }
      lines[at] = if is_first { "{cell},{lines[at]}" } else { "{lines[at]},{cell}" }
    }
  }

  wider = load_samples(sample => if sample == widened { lines.join("\n") } else { sample.text })
  if is_repeat {
    expect read(wider) fails refusals.Refusal { .. }
  } else {
    expect read(wider) == read(load_samples(sample => sample.text))
  }
}
