// Compares how many lines keep their number with the most that could, by trying every selection.
// The search uses none of the program's own rules.
import ./merging
import ./plan { Plan }
import ./published
import ./reading { Files }
import ./refusals
import ./samples

// Two `balance` codes with one number can share it, and so can two of `voicemail` or `emergency`.
type Use = phone | group | local_code | balance | voicemail | emergency

// With `copies`, that many villages have the same code, and it stays or moves in all of them.
data Entry { village: Int, number: Text, use: Use, copies: Size = 1 }

// Everything that's all digits is reserved, unless it begins with one of the `open` numbers.
table Room   | open: Str             | reserved: Str {
  wide       | "0 1 2 3 4 5 6 7 8 9" | ""
  two_digits | "2 3"                 | "0,1,\n4,9,"
  one_digit  | "2"                   | "0,1,\n3,9,"
  uneven     | "22 23 3"             | "0,1,\n20,21,\n24,29,\n4,9,"
  around_911 | "2 91"                | "0,1,\n30,90,\n92,99,"
  codes_only | ""                    | "0,9,"
}

fn Room.allows(self, number: Str) -> Bool {
  if ["911", "112"].any(code => code.starts_with(number) or number.starts_with(code)) {
    return false
  }

  not number[0].is_digit() or @open.words().any(start => number.starts_with(start))
}

fn can_both_stay(a: Entry, b: Entry) -> Bool {
  if a.number == b.number {
    return a.use == b.use and a.use is :balance | :voicemail | :emergency
  }

  not a.number.starts_with(b.number) and not b.number.starts_with(a.number)
}

// No number here has over three digits, so three that aren't taken leave room for any number more.
fn has_free_digits(room: Room, kept: [Entry]) -> Bool {
  for start in room.open.words() {
    for rest in 0..100 {
      digits = "{start}{rest.zero_pad(2)}"[..3]
      if digits is not "911" | "112" and not kept.any(entry => digits.starts_with(entry.number)) {
        return true
      }
    }
  }

  false
}

// Returns none if there's no plan. A star code can always get another, since none is reserved here.
fn most_kept(room: Room, undecided: [Entry], kept: [Entry], needs_digits: Bool) -> Int? {
  entry = undecided.first() else {
    return if needs_digits and not has_free_digits(room, kept) {
      none
    } else {
      kept.sum(entry => entry.copies)
    }
  }

  var counts = List<Int?>()
  if (entry.use == :emergency or room.allows(entry.number))
      and kept.all(other => can_both_stay(entry, other)) {
    counts.push(most_kept(room, undecided[1..], kept + [entry], needs_digits))
  }

  if entry.use != :emergency {
    counts.push(
      most_kept(room, undecided[1..], kept, needs_digits or not entry.number.starts_with("*"))
    )
  }

  counts.filter_map(count => count).max()
}

fn files_for(room: Room, entries: [Entry]) -> Files {
  var files = samples.files("", reserved: room.reserved)
  lines = entries.flat_map(entry => {
    List.filled_by(entry.copies, nth => Entry { ..entry, village: entry.village + nth })
  })

  for at, entry in lines {
    // This lists the village, even if it has no phone.
    files.lists.subscribers.add("V{entry.village},{entry.number},,,former\n")
    start = "V{entry.village},{entry.number},Name"
    match entry.use {
      :phone => files.lists.subscribers.add("{start},{at},\n")
      :group => files.lists.groups.add("{start},outside:1\n")
      :local_code => files.lists.services.add("{start},no,{entry.number}\n")
      :balance | :voicemail => files.lists.services.add("{start},no,feature:{entry.use.name}\n")
      :emergency => files.lists.services.add("{start},yes,outside:{at}\n")
    }
  }

  files
}

// Returns none if there's no plan. Any other refusal fails the test.
fn plan_for(files: Files) -> Plan? {
  merging.make_plan(files) catch refusal {
    expect refusals.says_no_plan_exists(refusal)
    return none
  }
}

fn kept_by_program(room: Room, entries: [Entry]) -> Int? {
  kept_in(try plan_for(files_for(room, entries)))
}

fn kept_in(merged: Plan) -> Int { merged.positions().count(at => not merged.is_changed(at)) }

const pool = [
  "2", "3", "22", "23", "222", "223", "232", "33", "91", "910", "*1", "*12", "#", "11", "110",
  "1120",
]

type Village = Int where 0 <= it < 4
type Pick = Int where 0 <= it < 16
type Copies = Size where 1 <= it <= 3
type Picks = List<(Village, Pick, Use, Copies)> where it.size <= 8

fn entries_for(room: Room, picks: Picks, is_full: Bool) -> List<Entry> {
  var entries = List<Entry>()
  for (slot, pick, use, wanted) in picks {
    village = slot * 3 + 1
    copies = if use is :balance | :voicemail { wanted } else { 1 }
    if not entries.any(entry => entry.village == village and entry.number == pool[pick]) {
      entries.push(Entry { village, number: pool[pick], use, copies })
    }
  }

  if is_full and room != :wide {
    for number in room.open.words() { entries.push(Entry { village: 0, number, use: :phone }) }
  }

  entries
}

test "no other plan would keep more numbers" (picks: Picks, is_full: Bool) {
  for room in Room.all {
    entries = entries_for(room, picks, is_full)
    expect kept_by_program(room, entries) == most_kept(room, entries, [], false)
  }
}

// Generated picks seldom have this many numbers that begin one another.
test "no other plan would keep more of any set of nested phone numbers" {
  nested = ["2", "3", "22", "23", "222", "223", "232", "33"]
  subset = each(0..(1 << nested.size))
  var entries = List<Entry>()
  for at, number in nested {
    if ((subset >> at) & 1) == 1 { entries.push(Entry { village: at % 3, number, use: :phone }) }
  }

  expect kept_by_program(:wide, entries) == most_kept(:wide, entries, [], false)
}

// Some of the entries are published first, and the others are then added.
test "no other plan that holds the same numbers would keep more" (
  picks: Picks,
  is_full: Bool,
  split: u8,
  backward: Bool,
) {
  for room in Room.all {
    var entries = entries_for(room, picks, is_full)
    if backward { entries.reverse() }
    count = Int(split) % (entries.size + 1)
    first = plan_for(files_for(room, entries[..count])) else continue
    olds = entries[..count].map(entry => {
      village = first.today.find_village("V{entry.village}") else panic("it's listed")
      at = first.today.find(village, entry.number) else panic("it's listed")
      (entry, Entry { ..entry, number: first.lines[at].number })
    })

    // A held number is in everybody's way, and only a code that shares with it may have it too.
    held = olds.map(((_, now)) => Entry { ..now, use: :phone, copies: 0 })
    var open = List<Entry>(), sharers_kept = 0
    for entry in entries[count..] {
      if olds.first_where(((was, _)) => was.number == entry.number and can_both_stay(was, entry))
          is some((_, now)) {
        if now.number == entry.number { sharers_kept += entry.copies }
      } else {
        open.push(entry)
      }
    }

    files = samples.with_earlier(files_for(room, entries), published.record(first))
    most = most_kept(room, open, held, false)

    // It's refused if there's no room, or if a new emergency code clashes with a held number.
    second = merging.make_plan(files) catch _ {
      expect most is none
      continue
    }

    expect kept_in(second) - kept_in(first) - sharers_kept == most
  }
}

// Moving the shared code makes no room by itself, since the longer numbers then fill its place.
test "the most numbers are kept where a widely shared code competes with all that it begins" {
  (room, code, other) =
    each((Room.two_digits, "2", "3"), (Room.around_911, "2", "91"), (Room.around_911, "91", "2"))
  sharers = each(1, 2)
  longer = List.filled_by(10, digit => "{code}{digit}").filter(number => number != "911")
  var entries = List<Entry>()
  for number in longer {
    entries.push(Entry { village: 0, number, use: :balance, copies: sharers })
  }

  entries.push(Entry {
    village: 0,
    number: code,
    use: :balance,
    copies: longer.size * sharers + each(-1..=2),
  })

  entries.push(Entry { village: 0, number: other, use: :voicemail, copies: each(1..=3) })
  expect kept_by_program(room, entries) == most_kept(room, entries, [], false)
}

const tight_numbers = ["2", "3", "21", "22", "221", "2#", "2*", "21#", "*1", "#"]
const tight_prefixes = ["4", "42", "421", "422", "2", "22", "3", "7"]

type TightNumber = Int where 0 <= it < 10
type TightPrefix = Int where 0 <= it < 8
type TightLines = List<(Village, TightNumber)> where it.size <= 8

// There's hardly any room, and V0 has the held prefix 4. A code such as 2# may fit where no digits
// do.
test "choosing prefixes never changes more numbers, or loses the plan unless one is another's" (
  lines: TightLines,
  ballots: [TightPrefix?; 4],
) {
  var votes = Map<Text, Int>()
  for village, ballot in ballots {
    if ballot is some(at) { votes[tight_prefixes[at]] = village }
  }

  choices = samples.choices(votes.map((prefix, village) => "V{village}={prefix}").join(" "))
  fair = choices.filter(choice => choice.prefix != "4" or choice.village == "V0")
  listed = Set.of(["V0:21"] + lines.map(((village, at)) => "V{village}:{tight_numbers[at]}"))
  subscribers =
    samples.phones(listed.keys().join(" ")) + "V1,5,,,former\nV2,5,,,former\nV3,5,,,former"
  for more in ["", "3,3,", "3,3,\n422,422,", "2,3,", "2,3,\n422,422,"] {
    reserved = "0,1,\n5,9,\n400,420,\n423,499,\n{more}"
    files = samples.files(subscribers, reserved: reserved, earlier: "V0,21,421,active")
    if fair != choices {
      expect refusals.reasons_against(() => merging.make_plan(files, choices)) is [reason]
        and reason.ends_with("can't choose 4: it's V0's held prefix")
    }

    unchosen = plan_for(files) else continue
    expect kept_in(merging.make_plan(files, fair)) >= kept_in(unchosen)
  }
}
