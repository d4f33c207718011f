// These tests hold the written files against the spec's words, on small and crowded networks. The
// generator, the readers and the models are in model/.
import ./model/any_plan { expect_rules_kept, expect_true_directories, expect_true_shortcuts }
import ./model/outputs { merge }
import ./model/reruns {
  expect_choices_followed, expect_no_room, expect_plan_held, expect_prefixes_guarded,
  expect_stuck_lines_named, held_number,
}
import ./model/worlds {
  Ballot, Changes, Edits, Published, Step, Village, Votes, World, build, build_round, choices_in,
  typed_rows,
}
import ./refusals { Refusal, reasons_against }
import ./samples

test "the written files keep the spec's rules" (steps: List<Step>) {
  world = build(steps)
  expect_rules_kept(world, merge(world), held: [])
}

test "a directory has each of its village's names once, beside the number that reaches it" (
  steps: List<Step>,
) {
  world = build(steps)
  expect_true_directories(world, merge(world))
}

test "the list of shortcuts has each change once, with who answers the old number" (
  steps: List<Step>,
) {
  world = build(steps)
  expect_true_shortcuts(world, merge(world))
}

// Makes four plans in a row, each of which keeps the one before it.
fn expect_history_held(
  changes: [(Step, u8)],
  take first: List<Published> = [],
  votes: [(Village, Ballot, u8)] = [],
) {
  var record = first, past = record.flat_map(row => [row.was, row.now])
  for round in 0..4 {
    var world = build_round(round, changes)
    world.hold(record)
    world.choices = choices_in(round, votes)

    expect_stuck_lines_named(edit world, edit record)
    expect_prefixes_guarded(edit world, record)
    output = merge(world) catch Refusal(refusal) {
      expect refusals.says_no_plan_exists(refusal)
      expect_no_room(world, record)
      continue
    }

    expect_rules_kept(world, output, world.lines().filter_map(line => held_number(record, line)))
    expect_true_directories(world, output)
    expect_true_shortcuts(world, output)
    expect_plan_held(world, output, record, past)
    if not world.choices.is_empty() { expect_choices_followed(world, output, record, past) }

    record = output.record()
    past.append(record.flat_map(row => [row.was, row.now]) + world.former_numbers())
    world.hold(record)

    // A choice that there was no room to set aside may be another village's held prefix by now.
    expect_prefixes_guarded(edit world, record)
    expect merge(world).documents == output.documents
    if not world.choices.is_empty() {
      expect merge(World { ..world, choices: [] }).documents == output.documents
    }
  }
}

test "plan after plan holds its numbers, or names just those that it can't" (changes: Changes) {
  expect_history_held(changes)
}

test "plan after plan follows the villages' choices wherever they're free, and holds its numbers" (
  changes: Changes,
  votes: Votes,
) {
  expect_history_held(changes, votes: votes)
}

test "plan after plan holds its numbers, starting from any rows that were typed by hand" (
  changes: Changes,
  edits: Edits,
) {
  expect_history_held(changes, typed_rows(edits))
}

// 2 and 36 are published, and then all else is reserved. Generated changes seldom get that far.
test "held numbers may leave no room" {
  reservations = [0, 1, 2, 5, 6].map(range => (Step.reserve(u8(range)), u8(1)))
  expect_history_held(reservations + [(:phone(:a, 0), 0), (:phone(:a, 18), 0)])
}

test "a vote that couldn't be set aside is refused once it's another village's held prefix" {
  given = samples.files(samples.phones("A:2 B:2"), reserved: "0,1,\n4,9,")
  vote = samples.choices("A=3")
  first = documents(make_plan(given, vote), :en)
  again = samples.with_earlier(given, first[2].text)
  expect reasons_against(() => make_plan(again, vote)) == ["A can't choose 3: it's B's held prefix"]
  expect documents(make_plan(again), :en) == first
}

const example = embed "../example/"

// Changes one byte of one of the example's files, or cuts the file off there.
test "damaged input is refused or merged, and never crashes" (
  file: u8,
  position: u16,
  new_byte: Ascii?,
) {
  lists = reading.Lists.load(wanted => {
    at = example.find_where(((name, _)) => name == wanted) else panic("the example is complete")
    var bytes = copy example[at].1
    if at == Int(file) % example.size {
      index = Int(position) % bytes.size
      if new_byte is some(byte) { bytes[index] = byte } else { bytes.truncate(index) }
    }

    bytes.utf8_lossy()
  })

  merged = make_plan(Files { lists, earlier: none }) catch _ { return }
  expect documents(merged, :es).size == merged.today.villages.size + 3
}
