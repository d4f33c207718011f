// Gives each line that can't keep its number one that's easy to remember.
//
// The best replacement is the old number behind a prefix that the whole village shares, since
// there's then just one thing to learn. The next best differs from the old number in one digit.
import ./choosing { Choice }
import ./moving { Decision, Holder }
import ./numbers { Number }
import ./reading { Input }
import ./space { Space }
import ./turns { Turn, Turns }

// A longer prefix is harder to learn than one changed digit.
const max_easy_prefix = 2

// A number for each line, and what's still free. A mover has its old number until it gets another.
type Draft { proposal: List<Number>, free: Space }

// Returns a number for each of the lines, in their order.
pub fn propose(input: Input, choices: [Choice]) -> List<Number> {
  Decision { fixed, turns, free } = moving.decide(input, choices)
  proposal = List.filled_by(fixed.size, at => fixed[at] else input.networks.lines[at].number)
  var draft = Draft { proposal, free }

  var waiting = draft.assign_familiar(turns.followers)
  draft.free.set_aside(choices.map(choice => choice.prefix))
  waiting.append(draft.assign_familiar(turns.others))
  draft.make_room_for(edit waiting, turns)
  draft.assign_new_prefixes(waiting)
  draft.proposal
}

// Returns the movers that still need a replacement.
fn Draft.assign_familiar(edit self, turns: [Turn]) -> List<Holder> {
  var waiting = List<Holder>()
  for turn in turns {
    if @free.take_familiar(turn.mover.number, turn.prefixes_to_try) is some(familiar) {
      @assign(turn.mover, familiar)
    } else {
      waiting.push(turn.mover)
    }
  }

  waiting
}

// If the turns have used up the free digits, the last mover to get some gives them back and waits
// too, so that no more lines have to move.
fn Draft.make_room_for(edit self, edit waiting: List<Holder>, turns: Turns) {
  if waiting.is_empty() or @free.has_free_digits() { return }
  in_order = turns.in_order()
  last = in_order.last_where(turn => {
    number = @number_of(turn.mover)
    number != turn.mover.number and numbers.is_all_digits(number)
  }) else panic("the kept numbers leave room")

  @free.vacate(@number_of(last.mover))
  waiting.push(last.mover)
}

fn Draft.assign_new_prefixes(edit self, movers: [Holder]) {
  // The prefixes are set aside before any other digits are given out, so nobody is left without.
  batches = batches_of(movers)
  prefixes = @free.free_prefixes(batches.size) else panic("the kept numbers leave room")
  for prefix in prefixes { @free.occupy(prefix) }

  for at, batch in batches {
    prefix = prefixes[at]
    for mover in batch {
      similar = if prefix.size > max_easy_prefix { @free.take_similar(mover.number) } else { none }
      @assign(mover, similar else "{prefix}{mover.number}")
    }
  }
}

fn Draft.number_of(self, mover: Holder) -> Number { @proposal[mover.lines[0]] }

fn Draft.assign(edit self, mover: Holder, number: Str) {
  for at in mover.lines { @proposal[at] = number }
}

// Splits the movers into batches that can each go behind one prefix, largest first. A batch is a
// whole village, unless it has numbers such as 21 and 2101, which would still clash there.
fn batches_of(movers: [Holder]) -> List<List<Holder>> {
  var batches = Map<(Size, Int), List<Holder>>()
  for village, neighbors in movers.group_by(mover => mover.village) {
    // A number goes one level above all those that it begins, which come right after it in order.
    var later = List<(Text, Int)>()
    for mover in reverse neighbors.sorted_by(neighbor => neighbor.number[..]) {
      var level = 0
      while later.last() is some((number, its_level)) and number.starts_with(mover.number) {
        level = max(level, its_level + 1)
        _ = later.pop()
      }

      later.push((mover.number, level))
      batches.get_or_insert((village, level), []).push(mover)
    }
  }

  batches.entry_list()
    .sorted_by(batch => (-batch.value.size, batch.key))
    .map(batch => batch.value.reversed())
}
