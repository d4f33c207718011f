// The rules of a shared plan, in the terms that its claims use. None of this runs.
//
// `before` is the villages' lines today, and `after` is the same lines under the plan.
import ./networks { Line, Networks, Target }
import ./numbers { Reserved }
import ./published { Entry }

pub spec fn begins(start: [u8], keys: [u8]) -> Bool {
  start.size <= keys.size and keys[..start.size] == start
}

pub spec fn either_begins_other(a: [u8], b: [u8]) -> Bool { begins(a, b) or begins(b, a) }

// The codes are spelled out again, so that one can't drop out of the program's list unnoticed.
pub spec fn is_clear_of_handset_codes(keys: [u8]) -> Bool {
  not either_begins_other(keys, "911") and not either_begins_other(keys, "112")
}

// Whether a GSM handset acts on `keys` itself, and so doesn't dial them.
pub spec fn is_handset_command(keys: [u8]) -> Bool {
  starts: [Str] = ["*", "#", "**", "##", "*#"]
  services: [Str] = [
    "002", "004", "03", "04", "042", "05", "052", "06", "21", "30", "31", "33", "330", "331", "332",
    "333", "35", "351", "353", "43", "61", "62", "67", "76", "77",
  ]
  any start in starts {
    any service in services {
      begins(start.bytes + service.bytes + ['*'], keys)
        or begins(start.bytes + service.bytes + ['#'], keys)
    }
  }
}

// What the digits come to, so 066 is 66 and *20 is 20.
pub spec fn value_of(keys: [u8]) -> Int {
  key = keys.last() else return 0
  value_of(keys[..keys.size - 1]) * 10 + if key is '0'..='9' { key - '0' } else { 0 }
}

// Whether they differ only in which digits they have, as *20 and *57 do.
pub spec fn have_same_shape(a: [u8], b: [u8]) -> Bool {
  a.size == b.size and every at in 0..a.size {
    a[at] == b[at] or (a[at] is '0'..='9' and b[at] is '0'..='9')
  }
}

// Whether you'd come to `number` in counting from the range's first number to its last.
pub spec fn is_in_range(range: Reserved, number: [u8]) -> Bool {
  have_same_shape(range.first.bytes, number)
    and value_of(range.first.bytes) <= value_of(number) <= value_of(range.last.bytes)
}

// Whether `keys` neither equals, begins nor begins with any number in the range.
pub spec fn is_clear_of_range(range: Reserved, keys: [u8]) -> Bool {
  every number: [u8] {
    if is_in_range(range, number) { not either_begins_other(number, keys) }
  }
}

// A code that the exchange routes by the caller's village, or that does the same for everyone.
pub spec fn is_common_code(line: Line) -> Bool {
  line.kind == :emergency
    or (line.kind == :service and every route in line.routes { route.to is not :local(_) })
}

// Whether two villages' lines are really one entry in the plan.
pub spec fn are_one_code(a: Line, b: Line) -> Bool {
  a.number == b.number
    and a.kind == b.kind
    and is_common_code(a)
    and (a.kind == :emergency or a.routes == b.routes)
}

// Whether a row of an earlier plan's numbers.csv is the active one for today's `line`.
pub spec fn holds(entry: Entry, line: Line) -> Bool {
  entry.status == :active and entry.village == line.village and entry.old_number == line.number
}

// Whether an earlier plan gave `number` to a line that's still listed.
pub spec fn is_held(before: [Line], earlier: [Entry], number: Str) -> Bool {
  any entry in earlier {
    entry.number == number and any line in before { holds(entry, line) }
  }
}

// Whether nobody who dials a number from the past would reach `number`, even partway through.
pub spec fn was_never_used(today: Networks, earlier: [Entry], number: [u8]) -> Bool {
  (every line in today.lines { not begins(number, line.number.bytes) })
    and (every former in today.former_numbers { not begins(number, former.number.bytes) })
    and every entry in earlier {
      not begins(number, entry.number.bytes) and not begins(number, entry.old_number.bytes)
    }
}

// Today a call stays inside its village.
pub spec fn answers_today(line: Line, village: Int, number: Str) -> Bool {
  line.number == number and line.village == village
}

// Under the plan it reaches any village, though a common code is taken from the caller's own.
// That tells a Plan's lines apart. How the exchange routes a call is in import_rules.stet.
pub spec fn answers_in_plan(line: Line, village: Int, number: Str) -> Bool {
  line.number == number and (line.village == village or not is_common_code(line))
}

pub spec fn leads_somewhere(before: [Line], village: Int, target: Target) -> Bool {
  :local(number) = target else return true
  any line in before { answers_today(line, village, number) }
}

// Whether a reference from `village` leads to just the same lines, or the same place outside them.
pub spec fn leads_to_same(
  before: [Line],
  after: [Line],
  village: Int,
  was: Target,
  now: Target,
) -> Bool {
  if was is :local(old_number) {
    now is :local(new_number) and before.size == after.size and every at in 0..before.size {
      answers_today(before[at], village, old_number)
        == answers_in_plan(after[at], village, new_number)
    }
  } else {
    now == was
  }
}

// Whether line `at` is the same line, with the same routes in the same order.
pub spec fn is_carried_over(before: [Line], after: [Line], at: Int) -> Bool {
  if not 0 <= at < before.size == after.size { return false }
  was = before[at]
  now = after[at]
  now.village == was.village
    and now.kind == was.kind
    and now.name == was.name
    and now.routes.size == was.routes.size
    and every step in 0..was.routes.size {
      now.routes[step].when == was.routes[step].when
        and leads_to_same(before, after, was.village, was.routes[step].to, now.routes[step].to)
    }
}
