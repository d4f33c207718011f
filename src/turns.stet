// The order in which the lines that move look for a familiar replacement, and the prefixes that
// each tries.
import ./choosing { Choice }
import ./moving { Holder }
import ./numbers
import ./reading { Input }
import ./space { Space }

pub data Turn { mover: Holder, prefixes_to_try: List<Text> }

// The movers that follow their villages' choices go first. The others try their held prefixes.
pub data Turns { followers: List<Turn>, others: List<Turn> }

// Returns turns that give every mover a replacement in `free`, or none if there's no room.
pub fn arrange(input: Input, choices: [Choice], movers: [Holder], free: Space) -> Turns? {
  with_choices = Turns(input, choices, movers)
  if with_choices.fit_in(free) { return with_choices }

  // No number moves for the sake of a choice, so the held prefixes are tried alone too.
  without_choices = Turns(input, [], movers)
  if without_choices.fit_in(free) { without_choices } else { none }
}

fn Turns.new(input: Input, choices: [Choice], movers: [Holder]) -> Turns {
  lines = input.networks.lines
  chosen_prefixes = choosing.by_village(input.networks, choices)
  var followers = List<Turn>(), others = List<Turn>()
  for mover in movers {
    chosen = mover.lines.filter_map(at => "{try chosen_prefixes[lines[at].village]}")
    if numbers.begins_with_digit(mover.number) and not chosen.is_empty() {
      followers.push(Turn { mover, prefixes_to_try: chosen })
    } else {
      held = mover.lines.filter_map(at => input.earlier.held_prefixes[lines[at].village])
      others.push(Turn { mover, prefixes_to_try: held })
    }
  }

  // The longer go first, since a short number could keep out many that it begins.
  followers.sort_by(turn => -turn.mover.number.size)
  Turns { followers, others }
}

pub fn Turns.in_order(self) -> List<Turn> { @followers + @others }

// Any free digits can be split into enough prefixes. With none, each mover needs a familiar number.
fn Turns.fit_in(self, free: Space) -> Bool {
  if free.has_free_digits() { return true }
  var trial = copy free
  for turn in @in_order() {
    if trial.take_familiar(turn.mover.number, turn.prefixes_to_try) is none { return false }
  }

  true
}
