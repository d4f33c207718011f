// The shared plan. A Plan can only come from `approve`, and all output is written from a Plan.
import ./earlier_plan { EarlierPlan }
import ./networks { Line, Networks, Route, Target }
import ./numbers { Number, Reserved }
import ./published { Entry }
import ./rules { are_one_code, begins }

// `lines` are today's lines, in the same order, with their new numbers and references. The claims
// and the check use only the earlier plan's entries, and work out for themselves what's held.
pub type Plan {
  pub readonly today: Networks,
  pub readonly reserved: List<Reserved>,
  pub readonly earlier: EarlierPlan,
  pub readonly lines: List<Line>,
}
  claim @lines.size == @today.lines.size
  // No number equals or begins another, though one code may have a line in each village.
  claim every a in 0..@lines.size {
    every b in 0..@lines.size {
      if a != b and begins(@lines[a].number.bytes, @lines[b].number.bytes) {
        @lines[a].number == @lines[b].number and are_one_code(@today.lines[a], @today.lines[b])
      }
    }
  }
  // Emergency codes never change.
  claim every at, was in @today.lines {
    if was.kind == :emergency { @lines[at].number == was.number }
  }
  // Every forward, group and code reaches the same phones as before.
  claim every at in 0..@lines.size { rules.is_carried_over(@today.lines, @lines, at) }
  // No reference leads nowhere, since it could then lead to another village's line.
  claim every line in @today.lines {
    every route in line.routes { rules.leads_somewhere(@today.lines, line.village, route.to) }
  }
  // A published number stays with its line while that line is listed.
  claim every entry in @earlier.entries {
    every at, was in @today.lines {
      if rules.holds(entry, was) { @lines[at].number == entry.number }
    }
  }
  // Nobody who dials an old or a published number reaches a replacement that's first given now.
  claim every at, now in @lines {
    if now.number != @today.lines[at].number {
      rules.is_held(@today.lines, @earlier.entries, now.number)
        or rules.was_never_used(@today, @earlier.entries, now.number.bytes)
    }
  }
  // Only emergency codes get in the way of what handsets take for an emergency, listed or not.
  claim every line in @lines {
    line.kind == :emergency or rules.is_clear_of_handset_codes(line.number.bytes)
  }
  // No replacement is a command that a handset would keep for itself.
  claim every at, now in @lines {
    if now.number != @today.lines[at].number { not rules.is_handset_command(now.number.bytes) }
  }
  // Only emergency codes are in reserved ranges.
  claim every line in @lines {
    line.kind == :emergency
      or every range in @reserved { rules.is_clear_of_range(range, line.number.bytes) }
  }

pub type BrokenRule =
  | shared_number
  | number_begins_another
  | emergency_changed
  | reserved
  | handset_code
  | handset_command
  | held_number_changed
  | reused

// Checks a proposal, which has a number for each line, and rewrites every reference to match it.
pub fn approve(
  take today: Networks,
  take reserved: List<Reserved>,
  take earlier: EarlierPlan,
  proposal: [Number],
) -> Plan {
  require proposal.size == today.lines.size
  claim if succeeds {
    identical(result.today, old today)
      and result.reserved == old reserved
      and result.earlier == old earlier
  }

  claim if succeeds {
    every at, line in result.lines { line.number == proposal[at] }
  }

  if not shares_fairly(today.lines, proposal) { fail BrokenRule.shared_number }
  if not none_begins_another(proposal) { fail BrokenRule.number_begins_another }
  for at, line in today.lines {
    if line.kind == :emergency {
      if proposal[at] != line.number { fail BrokenRule.emergency_changed }
    } else if numbers.is_reserved(reserved, proposal[at]) {
      fail BrokenRule.reserved
    } else if numbers.clashes_with_handset_code(proposal[at]) {
      fail BrokenRule.handset_code
    } else if proposal[at] != line.number and numbers.is_handset_command(proposal[at]) {
      fail BrokenRule.handset_command
    }
  }

  if not keeps_held_numbers(today, earlier.entries, proposal) {
    fail BrokenRule.held_number_changed
  }

  if not replacements_are_new(today, earlier.entries, proposal) { fail BrokenRule.reused }

  lines = List.filled_by(proposal.size, at => rewrite_line(today, proposal, at))
  Plan { today, reserved, earlier, lines }
}

fn shares_fairly(lines: [Line], proposal: [Number]) -> Bool {
  require proposal.size == lines.size
  claim if result {
    every a in 0..lines.size {
      every b in 0..lines.size {
        if a != b and proposal[a] == proposal[b] { are_one_code(lines[a], lines[b]) }
      }
    }
  }

  var first_with = Map<Text, Size>()
  for at, number in proposal {
    invariant every done in 0..at {
      first_with.get(proposal[done]) is some(first)
        and (first == done or are_one_code(lines[first], lines[done]))
    }

    if first_with.get(number) is some(first) {
      if not lines[first].can_share(lines[at]) { return false }
    } else {
      first_with[number] = at
    }
  }

  true
}

fn none_begins_another(proposal: [Number]) -> Bool {
  claim if result {
    every a in proposal {
      every b in proposal {
        if begins(a.bytes, b.bytes) { a == b }
      }
    }
  }

  var all = Set<List<u8>>()
  for number in proposal { all.add(number.bytes) }
  proposal.all(number => not has_beginning_in(number.bytes[..number.size - 1], all))
}

fn keeps_held_numbers(today: Networks, earlier: [Entry], proposal: [Number]) -> Bool {
  require proposal.size == today.lines.size

  earlier.all(entry => entry.held_line(today) is not some(at) or proposal[at] == entry.number)
}

fn replacements_are_new(today: Networks, earlier: [Entry], proposal: [Number]) -> Bool {
  require proposal.size == today.lines.size
  claim if result {
    every at, number in proposal {
      if number != today.lines[at].number {
        rules.is_held(today.lines, earlier, number)
          or rules.was_never_used(today, earlier, number.bytes)
      }
    }
  }

  held = set_of_held_numbers(today, earlier)
  var replacements = Set<List<u8>>()
  for at, number in proposal {
    invariant every done in 0..at {
      proposal[done] == today.lines[done].number
        or held.has(proposal[done])
        or replacements.has(proposal[done].bytes)
    }

    if number != today.lines[at].number and not held.has(number) { replacements.add(number.bytes) }
  }

  today.lines.all(line => not has_beginning_in(line.number.bytes, replacements))
    and today.former_numbers.all(former => not has_beginning_in(former.number.bytes, replacements))
    and earlier.all(entry => {
      not has_beginning_in(entry.number.bytes, replacements)
        and not has_beginning_in(entry.old_number.bytes, replacements)
    })
}

fn set_of_held_numbers(today: Networks, earlier: [Entry]) -> Set<Text> {
  claim every number in result { rules.is_held(today.lines, earlier, number) }

  var held = Set<Text>()
  for entry in earlier {
    invariant every number in held { rules.is_held(today.lines, earlier, number) }

    if entry.held_line(today) is not none { held.add(entry.number) }
  }

  held
}

fn has_beginning_in(keys: [u8], beginnings: Set<List<u8>>) -> Bool {
  claim result or every start in beginnings { not begins(start, keys) }

  for size in 0..keys.size + 1 {
    if beginnings.has(keys[..size]) { return true }
  }

  false
}

fn rewrite_line(today: Networks, proposal: [Number], at: Size) -> Line {
  require at < proposal.size == today.lines.size

  line = today.lines[at]
  routes = line.routes.map(route => {
    Route { when: route.when, to: rewrite_target(today, proposal, line.village, route.to) }
  })

  Line { ..line, number: proposal[at], routes }
}

fn rewrite_target(today: Networks, proposal: [Number], village: Size, target: Target) -> Target {
  :local(number) = target else return target
  at = today.find(village, number) else panic("a reference that leads nowhere is refused as input")
  :local(proposal[at])
}

pub fn Plan.positions(self) -> List<Size> { List.filled_by(@lines.size, at => at) }

// Returns the positions of each village's lines, in the order of the villages.
pub fn Plan.by_village(self) -> List<List<Size>> {
  var positions = List.filled(@today.villages.size, List<Size>())
  for at, line in @lines { positions[line.village].push(at) }
  positions
}

pub fn Plan.is_changed(self, at: Size) -> Bool { @lines[at].number != @today.lines[at].number }
