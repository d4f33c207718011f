// Decides which lines have to move to a new number, so that as few as possible do.
import sorted { SortedSet }
import ./choosing { Choice }
import ./networks { Kind, Networks }
import ./numbers { Number }
import ./reading { Input }
import ./refusals { Refusal }
import ./space { Space }
import ./turns { Turns }

// The lines that will have one number between them. That's a single line, unless it's a code that
// several villages share. The village and the kind are those of the first line.
pub data Holder { number: Number, kind: Kind, village: Size, lines: List<Size> }

// `settled` has the numbers that an earlier plan decides, and none for each other line. `free` has
// room for the movers' replacements, if they take their turns in order.
pub data Decision { settled: List<Number?>, turns: Turns, free: Space }

// A contender's margin is how many more lines it keeps than the best choice among the numbers that
// it begins, or 0. There's one for each contender, in their order.
data Fit { keepers: List<Holder>, margins: List<Int> }

pub fn decide(input: Input, choices: [Choice]) -> Decision {
  Input { networks: today, reserved, earlier } = input
  settled = earlier.held_or_shared(today)
  held = SortedSet.of(settled.filter_map(number => "{try number}"))
  holders = holders_of(today, settled)
  emergencies = holders.filter(holder => holder.kind == :emergency)
  emergency_codes = emergencies.map(holder => "{holder.number}").sorted()
  for at in 1..emergency_codes.size {
    (code, next) = (emergency_codes[at - 1], emergency_codes[at])
    if next.starts_with(code) {
      fail Refusal("emergency code {code} begins emergency code {next}, and neither may change")
    }
  }

  var contenders = strongest_for_each_number(holders.filter(holder => {
    not numbers.is_reserved(reserved, holder.number)
      and not numbers.clashes_with_handset_code(holder.number)
      and not emergency_codes.any(code => numbers.clash(code, holder.number))
      and not space.clashes_with_any(holder.number, held)
  }))

  old_numbers = today.lines.map(line => "{line.number}")
    + today.former_numbers.map(former => "{former.number}")
    + earlier.entries.map(entry => "{entry.old_number}")
    + earlier.entries.map(entry => "{entry.number}")
  loop {
    fit = most_that_fit(contenders)
    kept = fit.keepers + copy emergencies
    kept_lines = Set.of(kept.map(holder => holder.lines[0]))
    movers = holders.filter(holder => not kept_lines.has(holder.lines[0]))
    free = Space(reserved, old_numbers, kept.map(holder => "{holder.number}") + held.keys())
    if turns.arrange(input, choices, movers, free) is some(arranged) {
      return Decision { settled, turns: arranged, free }
    }

    // The kept numbers fill the whole plan, so one has to go, and the replacements will begin with
    // it.
    released = cheapest_to_release(contenders, fit.margins)
      else fail no_room(has_held_numbers: not held.is_empty())

    contenders.retain(holder => not released.starts_with(holder.number))
  }
}

fn no_room(has_held_numbers: Bool) -> Refusal {
  held = if has_held_numbers { "held numbers, " } else { "" }
  Refusal("the {held}reserved ranges and emergency codes leave no room for replacement numbers")
}

// Leaves out the lines that are settled.
fn holders_of(today: Networks, settled: [Number?]) -> List<Holder> {
  var holders = List<Holder>(), by_number = Map<Text, List<Size>>()
  for at, line in today.lines {
    if settled[at] is not none { continue }
    edit rivals = by_number.get_or_insert(line.number, [])
    if rivals.first_where(rival => today.lines[holders[rival].lines[0]].can_share(line))
        is some(partner) {
      holders[partner].lines.push(at)
    } else {
      rivals.push(holders.size)
      holders.push(Holder {
        number: line.number,
        kind: line.kind,
        village: line.village,
        lines: [at],
      })
    }
  }

  holders
}

// The lower rank has the better right: more villages, then the kind, then the earlier row.
fn Holder.rank(self) -> (Int, Int, Int) { (-@lines.size, Int(@kind), @lines[0]) }

// Returns them in the order of their numbers.
fn strongest_for_each_number(take holders: List<Holder>) -> List<Holder> {
  holders.sort_by(holder => (holder.number[..], holder.rank()))
  holders.dedup_by(holder => "{holder.number}")
  holders
}

// Each number competes with the best choice among those that it begins, and wins a tie. They come
// right after it in order, so going backward leaves them at the end of `keepers`.
fn most_that_fit(contenders: [Holder]) -> Fit {
  var keepers = List<Holder>(), margins = List.filled(contenders.size, 0)
  for at, holder in reverse contenders {
    var first_rival = keepers.size
    while first_rival > 0 and keepers[first_rival - 1].number.starts_with(holder.number) {
      first_rival -= 1
    }

    margin = holder.lines.size - keepers[first_rival..].sum(rival => rival.lines.size)
    if margin >= 0 {
      keepers.truncate(first_rival)
      keepers.push(holder)
      margins[at] = margin
    }
  }

  Fit { keepers, margins }
}

// Freeing a number also rules out those that begin it, so it costs all of their margins. Of those
// that cost the same, it takes the shortest, which makes for the shortest replacements.
fn cheapest_to_release(contenders: [Holder], margins: [Int]) -> Number? {
  var margin_of = Map<Text, Int>()
  for at, holder in contenders { margin_of[holder.number] = margins[at] }
  wanted = SortedSet.of(margin_of.keys())
  useful = contenders.filter(holder => {
    numbers.is_all_digits(holder.number) and space.has_gap_under(holder.number, wanted)
  })

  cheapest = try useful.max_by(holder => {
    var cost = 0
    for size in 1..=holder.number.size { cost += margin_of.get(holder.number[..size]) else 0 }
    (-cost, -holder.number.size, holder.rank())
  })

  cheapest.number
}
