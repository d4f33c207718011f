// Gives each line that can't keep its number one that's easy to remember.
//
// The best replacement is the old number behind a prefix that the whole village shares, since
// there's then just one thing to learn. The next best differs from the old number in one digit.
import ./choosing { Choice }
import ./moving { Holder }
import ./numbers { Number }
import ./reading { Input }
import ./space { Space }

// A longer prefix is harder to learn than one changed digit.
const max_easy_prefix = 2

// Returns a number for each of the lines, in their order.
pub fn propose(input: Input, choices: [Choice]) -> List<Number> {
  moving.Decision { settled, movers, space: left } = moving.decide(input, choices)
  var free = copy left
  var proposal =
    List.filled_by(settled.size, at => settled[at] else input.networks.lines[at].number)

  followers = movers.count(mover => mover.has_choice)
  var waiting = assign_familiar(edit proposal, edit free, movers[..followers])
  free.set_aside(choices.map(choice => choice.prefix))
  waiting.append(assign_familiar(edit proposal, edit free, movers[followers..]))

  // If chosen or held prefixes have used up the last free digits, one line gives them back, so that
  // no more have to move.
  if not waiting.is_empty() and free.free_prefixes(1) is none {
    last = movers.last_where(mover => {
      number = proposal[mover.lines[0]]
      number != mover.number and numbers.is_all_digits(number)
    }) else panic("the kept numbers leave room")

    free.vacate(proposal[last.lines[0]])
    waiting.push(last)
  }

  // The prefixes are set aside before any other digits are given out, so nobody is left without.
  batches = batches_of(waiting)
  prefixes = free.free_prefixes(batches.size) else panic("the kept numbers leave room")
  for prefix in prefixes { free.occupy(prefix) }

  for at, batch in batches {
    prefix = prefixes[at]
    for mover in batch {
      similar = if prefix.size > max_easy_prefix { free.take_similar(mover.number) } else { none }

      assign(edit proposal, mover, similar else "{prefix}{mover.number}")
    }
  }

  proposal
}

// Returns the movers that still need a replacement.
fn assign_familiar(
  edit proposal: List<Number>,
  edit free: Space,
  movers: [Holder],
) -> List<Holder> {
  var waiting = List<Holder>()
  for mover in movers {
    if free.take_familiar(mover.number, mover.prefixes) is some(familiar) {
      assign(edit proposal, mover, familiar)
    } else {
      waiting.push(mover)
    }
  }

  waiting
}

fn assign(edit proposal: List<Number>, holder: Holder, number: Str) {
  for at in holder.lines { proposal[at] = number }
}

// Splits the movers into batches that can each go behind one prefix, largest first. A batch is a
// whole village, unless it has numbers such as 21 and 2101, which would still clash there.
fn batches_of(movers: [Holder]) -> List<List<Holder>> {
  var batches = Map<(Size, Int), List<Holder>>()
  for village, neighbors in movers.group_by(mover => mover.village) {
    // A number goes one level above all those that it begins, which come right after it in order.
    var later = List<(Text, Int)>()
    for mover in reverse neighbors.sorted_by(neighbor => neighbor.number[..]) {
      var level = 0
      while later.last() is some((number, its_level)) and number.starts_with(mover.number) {
        level = max(level, its_level + 1)
        _ = later.pop()
      }

      later.push((mover.number, level))
      batches.get_or_insert((village, level), []).push(mover)
    }
  }

  batches.entry_list()
    .sorted_by(batch => (-batch.value.size, batch.key))
    .map(batch => batch.value.reversed())
}
