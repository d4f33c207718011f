// What can be dialed, and when two numbers get in each other's way.
import ./rules { either_begins_other, have_same_shape, is_in_range, value_of }

part proofs/ranges

// The keys that a caller presses. It's text, since 066 isn't 66.
pub type Number = Text where is_dialable(it)

pub fn is_dialable(keys: Str) -> Bool {
  not keys.is_empty() and keys.bytes.all(key => key is '0'..='9' | '*' | '#')
}

pub fn is_all_digits(text: Str) -> Bool {
  not text.is_empty() and text.bytes.all(key => key.is_digit())
}

// Only such a number follows a village's chosen or held prefix. A code such as *100 wouldn't look
// like a code there.
pub fn begins_with_digit(number: Number) -> Bool { number[0].is_digit() }

// An exchange that connects a call as soon as it sees a number can't have both of these.
pub fn clash(a: Str, b: Str) -> Bool { a.starts_with(b) or b.starts_with(a) }

// Handsets treat these as emergency calls, whatever a numbering plan says.
pub const handset_emergency_codes: List<Number> = ["112", "911"]

pub fn clashes_with_handset_code(keys: Str) -> Bool {
  claim result == not rules.is_clear_of_handset_codes(keys.bytes)

  handset_emergency_codes.any(code => clash(code, keys))
}

const command_starts: List<Text> = ["*", "#", "**", "##", "*#"]

const command_services: List<Text> = [
  "002", "004", "03", "04", "042", "05", "052", "06", "21", "30", "31", "33", "330", "331", "332",
  "333", "35", "351", "353", "43", "61", "62", "67", "76", "77",
]

// A GSM handset takes a code such as *21# for a command of its own, and doesn't dial it.
pub fn is_handset_command(keys: Str) -> Bool {
  claim result == rules.is_handset_command(keys.bytes)

  command_starts.any(start => {
    keys.bytes.strip_prefix(start) is some(rest)
      and command_services.any(service => { rest.strip_prefix(service) is some(['*' | '#', ..]) })
  })
}

// Every number from `first` to `last` is set aside by the shared plan.
pub data Reserved { first: Number, last: Number, purpose: Text } where is_range(first, last)

// The ends of a range have the same length and the same leading * or #, and then only digits.
pub fn is_range(first: Str, last: Str) -> Bool {
  digits_start = first.bytes.find_where(key => key.is_digit()) else first.size
  first.size == last.size
    and first <= last
    and first.bytes[..digits_start] == last.bytes[..digits_start]
    and first.bytes[digits_start..].all(key => key.is_digit())
    and last.bytes[digits_start..].all(key => key.is_digit())
}

// Returns true if `keys` equals a number in the range, begins one, or begins with one.
pub fn Reserved.clashes_with(self, keys: Str) -> Bool {
  claim result == not rules.is_clear_of_range(self, keys.bytes)

  proof ends_decide(self, keys.bytes)
  size = min(keys.size, @first.size)
  for at in 0..size {
    if keys[at].is_digit() != @first[at].is_digit() { return false }
  }

  @first.bytes[..size] <= keys.bytes[..size] <= @last.bytes[..size]
}

// Returns true if `digits` clashes with the range, whatever digits are added to it.
pub fn Reserved.covers(self, digits: Str) -> Bool {
  @clashes_with(digits.pad_end(@first.size, '0'))
    and @clashes_with(digits.pad_end(@first.size, '9'))
}

pub fn is_reserved(ranges: [Reserved], keys: Str) -> Bool {
  claim result == any range in ranges { not rules.is_clear_of_range(range, keys.bytes) }

  ranges.any(range => range.clashes_with(keys))
}
