// Why comparing some keys with a range's ends, as text, tells whether they clash with any number
// in it.
part of numbers

spec fn is_between_ends(range: Reserved, keys: [u8]) -> Bool {
  size = min(keys.size, range.first.size)
  have_same_shape(range.first.bytes[..size], keys[..size])
    and range.first.bytes[..size] <= keys[..size] <= range.last.bytes[..size]
}

proof fn ends_decide(range: Reserved, keys: [u8]) {
  claim is_between_ends(range, keys) == not rules.is_clear_of_range(range, keys)

  if is_between_ends(range, keys) {
    some_number_clashes(range, keys)
  } else {
    prove every number: [u8] {
      if is_in_range(range, number) { not either_begins_other(number, keys) }
    } by {
      clash_is_between_ends(range, number, keys)
    }
  }
}

proof fn clash_is_between_ends(range: Reserved, number: [u8], keys: [u8]) {
  require is_in_range(range, number)
  claim if either_begins_other(number, keys) { is_between_ends(range, keys) }

  size = min(keys.size, range.first.size)
  in_range_as_text(range, number)
  cutting_keeps_order(number, range.last.bytes, size)
}

proof fn some_number_clashes(range: Reserved, keys: [u8]) {
  require is_between_ends(range, keys)
  claim not rules.is_clear_of_range(range, keys)

  first = range.first.bytes
  last = range.last.bytes
  size = min(keys.size, first.size)
  number = if keys[..size] == last[..size] { last } else { keys[..size] + first[size..] }
  in_range_as_text(range, number)
  prove number[..size] == keys[..size]
  cutting_keeps_order(last, number, size)
}

proof fn in_range_as_text(range: Reserved, number: [u8]) {
  claim is_in_range(range, number)
    == (have_same_shape(range.first.bytes, number)
      and range.first.bytes <= number <= range.last.bytes)

  if have_same_shape(range.first.bytes, number) { text_sorts_by_value(range.first.bytes, number) }
}

proof fn text_sorts_by_value(a: [u8], b: [u8]) {
  require have_same_shape(a, b)
  claim (a < b) == (value_of(a) < value_of(b)) and (a == b) == (value_of(a) == value_of(b))

  if a.size > 0 {
    end = a.size - 1
    text_sorts_by_value(a[..end], b[..end])
    if a[..end] == b[..end] { less_past(a, b, end) } else { less_before(a, b, end) }
  }
}

proof fn cutting_keeps_order(a: [u8], b: [u8], size: Int) {
  require 0 <= size <= a.size == b.size
  claim if a <= b { a[..size] <= b[..size] }
}
