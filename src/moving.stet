// Decides which lines have to move to a new number, so that as few as possible do.
import sorted { SortedSet }
import ./choosing { Choice }
import ./earlier_plan { EarlierPlan }
import ./networks { Kind, Networks }
import ./numbers { Number, Reserved }
import ./reading { Input }
import ./refusals { Refusal }
import ./space { Space }
import ./turns { Turns }

// The lines that will have one number between them. That's a single line, unless it's a code that
// several villages share. The village and the kind are those of the first line.
pub data Holder { number: Number, kind: Kind, village: Size, lines: List<Size> }

// `fixed` has the number of each line that has no need to compete for one, and none for the others.
// `free` has room for the movers' replacements, if they take their turns in order.
pub data Decision { fixed: List<Number?>, turns: Turns, free: Space }

// A contender's margin is how many more lines it keeps than the best selection of the numbers that
// it begins, or 0. There's one for each contender, in their order.
data Fit { keepers: List<Holder>, margins: List<Int> }

// Emergency codes can't move, so there's no plan if one begins another.
pub fn check_emergency_codes(today: Networks) {
  emergencies = today.lines.filter(line => line.kind == :emergency)
  codes = SortedSet.of(emergencies.map(line => "{line.number}")).keys()
  for at in 1..codes.size {
    (code, next) = (codes[at - 1], codes[at])
    if next.starts_with(code) {
      fail Refusal("emergency code {code} begins emergency code {next}, and neither may change")
    }
  }
}

// Keeps the most numbers that still leave room for the movers. The emergency codes and the held
// numbers have to have passed their checks, so that none of them begins another.
pub fn decide(input: Input, choices: [Choice]) -> Decision {
  fixed = fixed_by_line(input)
  taken = SortedSet.of(fixed.filter_map(number => "{try number}"))
  holders = holders_of(input.networks, fixed)
  old_numbers = old_numbers_in(input)
  var contenders = contenders_among(holders, input.reserved, taken)
  loop {
    fit = most_that_fit(contenders)
    kept_lines = Set.of(fit.keepers.map(holder => holder.lines[0]))
    movers = holders.filter(holder => not kept_lines.has(holder.lines[0]))
    kept = fit.keepers.map(holder => "{holder.number}")
    free = Space(input.reserved, old_numbers, kept + taken.keys())
    if turns.arrange(input, choices, movers, free) is some(arranged) {
      return Decision { fixed, turns: arranged, free }
    }

    // The kept numbers fill the whole plan, so one has to go, and the replacements will begin with
    // it.
    released = cheapest_to_release(contenders, fit.margins) else fail no_room(input.earlier)
    contenders.retain(holder => not released.starts_with(holder.number))
  }
}

// An emergency code has its own number, and the earlier plan decides those of some other lines.
fn fixed_by_line(input: Input) -> List<Number?> {
  var fixed = input.earlier.held_or_shared(input.networks)
  for at, line in input.networks.lines {
    if line.kind == :emergency { fixed[at] = line.number }
  }

  fixed
}

// Returns every number that somebody may still dial out of habit.
fn old_numbers_in(input: Input) -> List<Text> {
  input.networks.lines.map(line => "{line.number}")
    + input.networks.former_numbers.map(former => "{former.number}")
    + input.earlier.entries.map(entry => "{entry.old_number}")
    + input.earlier.entries.map(entry => "{entry.number}")
}

fn no_room(earlier: EarlierPlan) -> Refusal {
  held = if earlier.held.any(number => number is not none) { "held numbers, " } else { "" }
  Refusal("the {held}reserved ranges and emergency codes leave no room for replacement numbers")
}

// Leaves out the lines that are fixed.
fn holders_of(today: Networks, fixed: [Number?]) -> List<Holder> {
  var holders = List<Holder>(), by_number = Map<Text, List<Size>>()
  for at, line in today.lines {
    if fixed[at] is not none { continue }
    edit rivals = by_number.get_or_insert(line.number, [])
    if rivals.first_where(rival => today.lines[holders[rival].lines[0]].can_share(line))
        is some(partner) {
      holders[partner].lines.push(at)
    } else {
      rivals.push(holders.size)
      holders.push(Holder {
        number: line.number,
        kind: line.kind,
        village: line.village,
        lines: [at],
      })
    }
  }

  holders
}

// The lower rank has the better right: more villages, then the kind, then the earlier row.
fn Holder.rank(self) -> (Int, Int, Int) { (-@lines.size, Int(@kind), @lines[0]) }

// Returns the strongest holder of each number that could be kept, in the order of the numbers.
fn contenders_among(
  holders: [Holder],
  reserved: [Reserved],
  taken: SortedSet<Text>,
) -> List<Holder> {
  var contenders = holders.filter(holder => {
    not numbers.is_reserved(reserved, holder.number)
      and not numbers.clashes_with_handset_code(holder.number)
      and not space.clashes_with_any(holder.number, taken)
  })

  contenders.sort_by(holder => (holder.number[..], holder.rank()))
  contenders.dedup_by(holder => "{holder.number}")
  contenders
}

// Each number competes with the best selection of those that it begins, and wins a tie. They come
// right after it in order, so going backward leaves them at the end of `keepers`.
fn most_that_fit(contenders: [Holder]) -> Fit {
  var keepers = List<Holder>(), margins = List.filled(contenders.size, 0)
  for at, holder in reverse contenders {
    var first_rival = keepers.size
    while first_rival > 0 and keepers[first_rival - 1].number.starts_with(holder.number) {
      first_rival -= 1
    }

    margin = holder.lines.size - keepers[first_rival..].sum(rival => rival.lines.size)
    if margin >= 0 {
      keepers.truncate(first_rival)
      keepers.push(holder)
      margins[at] = margin
    }
  }

  Fit { keepers, margins }
}

// Freeing a number also rules out those that begin it, so it costs all of their margins. Of those
// that cost the same, it takes the shortest, which makes for the shortest replacements.
fn cheapest_to_release(contenders: [Holder], margins: [Int]) -> Number? {
  var margin_of = Map<Text, Int>()
  for at, holder in contenders { margin_of[holder.number] = margins[at] }
  wanted = SortedSet.of(margin_of.keys())
  useful = contenders.filter(holder => {
    numbers.is_all_digits(holder.number) and space.has_gap_under(holder.number, wanted)
  })

  cheapest = try useful.max_by(holder => {
    var cost = 0
    for size in 1..=holder.number.size { cost += margin_of.get(holder.number[..size]) else 0 }
    (-cost, -holder.number.size, holder.rank())
  })

  cheapest.number
}
