// The shared plan. A Plan can only come from `approve`, and all output is written from a Plan.
import ./networks { Line, Networks, Route, Target }
import ./numbers { Number, Reserved }

// `lines` are today's lines, in the same order, with their new numbers and references.
pub type Plan {
  pub readonly today: Networks,
  pub readonly reserved: List<Reserved>,
  pub readonly lines: List<Line>,
}

pub type BrokenRule = shared_number | number_begins_another | emergency_changed | reserved | reused

// Checks a proposal, which has a number for each line, and rewrites every reference to match it.
pub fn approve(take today: Networks, take reserved: List<Reserved>, proposal: [Number]) -> Plan {
  require proposal.size == today.lines.size

  if not shares_fairly(today.lines, proposal) { fail BrokenRule.shared_number }
  if not none_begins_another(proposal) { fail BrokenRule.number_begins_another }
  for at, line in today.lines {
    if line.kind == :emergency {
      if proposal[at] != line.number { fail BrokenRule.emergency_changed }
    } else if numbers.is_reserved(reserved, proposal[at]) {
      fail BrokenRule.reserved
    }
  }

  if not replacements_are_new(today, proposal) { fail BrokenRule.reused }

  lines = List.filled_by(proposal.size, at => rewrite_line(today, proposal, at))
  Plan { today, reserved, lines }
}

fn shares_fairly(lines: [Line], proposal: [Number]) -> Bool {
  require proposal.size == lines.size

  var first_with = Map<Text, Size>()
  for at, number in proposal {
    if first_with.get(number) is some(first) {
      if not lines[first].can_share(lines[at]) { return false }
    } else {
      first_with[number] = at
    }
  }

  true
}

fn none_begins_another(proposal: [Number]) -> Bool {
  var all = Set<List<u8>>()
  for number in proposal { all.add(number.bytes) }
  proposal.all(number => not begins_with_any(number.bytes[..number.size - 1], all))
}

fn replacements_are_new(today: Networks, proposal: [Number]) -> Bool {
  require proposal.size == today.lines.size

  var replacements = Set<List<u8>>()
  for at, number in proposal {
    if number != today.lines[at].number { replacements.add(number.bytes) }
  }

  today.lines.all(line => not begins_with_any(line.number.bytes, replacements))
    and today.former_numbers.all(number => not begins_with_any(number.bytes, replacements))
}

fn begins_with_any(keys: [u8], beginnings: Set<List<u8>>) -> Bool {
  for size in 0..keys.size + 1 {
    if beginnings.has(keys[..size]) { return true }
  }

  false
}

fn rewrite_line(today: Networks, proposal: [Number], at: Size) -> Line {
  require at < proposal.size == today.lines.size

  line = today.lines[at]
  routes = line.routes.map(route => {
    Route { when: route.when, to: rewrite_target(today, proposal, line.village, route.to) }
  })

  Line { ..line, number: proposal[at], routes }
}

fn rewrite_target(today: Networks, proposal: [Number], village: Size, target: Target) -> Target {
  :local(number) = target else return target
  at = today.find(village, number) else panic("a reference that leads nowhere is refused as input")
  :local(proposal[at])
}

pub fn Plan.is_changed(self, at: Size) -> Bool { @lines[at].number != @today.lines[at].number }
