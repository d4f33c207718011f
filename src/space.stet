// Which numbers are still free to give out as replacements.
import sorted { SortedSet }
import ./numbers { Number, Reserved }

pub type Space {
  reserved: List<Reserved>,
  old_numbers: SortedSet<Text>,
  // None of these begins another.
  taken: SortedSet<Text>,
}

pub fn Space.new(reserved: [Reserved], old_numbers: [Text], kept: [Text]) -> Space {
  for_handsets = numbers.handset_emergency_codes.map(code => {
    Reserved { first: code, last: code, purpose: "" }
  })

  Space {
    reserved: for_handsets + reserved,
    old_numbers: SortedSet.of(old_numbers),
    taken: SortedSet.of(kept),
  }
}

// A number that begins an old one isn't free, since whoever dialed the old one would reach it. If a
// number is free, so is each one that begins with it.
pub fn Space.is_free(self, keys: Str) -> Bool {
  not begins_any(keys, @old_numbers)
    and not clashes_with_any(keys, @taken)
    and not numbers.is_reserved(@reserved, keys)
}

pub fn Space.occupy(edit self, keys: Str) {
  if not @taken.add(keys) { panic("only a free number is given out") }
}

pub fn Space.vacate(edit self, keys: Str) {
  if not @taken.remove(keys) { panic("only a number that was given out is taken back") }
}

// From now on, nothing that clashes with one of the prefixes is free. It does nothing if that would
// leave no digits free, since somebody would then have to move to make room.
pub fn Space.set_aside(edit self, prefixes: [Number]) {
  size = @reserved.size
  @reserved.append(prefixes.map(prefix => Reserved { first: prefix, last: prefix, purpose: "" }))
  if not @has_free_digits() { @reserved.truncate(size) }
}

// Takes the number if it's free, and isn't a handset command.
fn Space.take_exactly(edit self, keys: Str) -> Bool {
  if not @is_free(keys) or numbers.is_handset_command(keys) { return false }
  @occupy(keys)
  true
}

// Takes a free number that differs from `number` in one digit, and isn't a handset command. It
// tries the early digits first, since people know a number by its ending.
pub fn Space.take_similar(edit self, number: Str) -> Text? {
  for at, key in number.bytes {
    if not key.is_digit() { continue }
    for step in 1..10 {
      digit = (Int(key - '0') + step) % 10
      if at == 0 and digit == 0 { continue }
      similar = "{number[..at]}{digit}{number[at + 1..]}"
      if @take_exactly(similar) { return similar }
    }
  }

  none
}

// Takes `number` behind one of the prefixes that people already know. A code such as *100 has a
// digit changed. Returns none if it needs a new prefix.
pub fn Space.take_familiar(edit self, number: Number, prefixes: [Text]) -> Text? {
  if not numbers.begins_with_digit(number) { return @take_similar(number) }
  for prefix in prefixes {
    longer = "{prefix}{number}"
    if @take_exactly(longer) { return longer }
  }

  none
}

pub fn Space.has_free_digits(self) -> Bool { @free_prefixes(1) is not none }

// Returns `count` free prefixes, best first, of which none begins another. The longest is as short
// as it can be. There's room for any number of them, or else for none.
pub fn Space.free_prefixes(self, count: Size) -> List<Text>? {
  // Spreadsheets drop a leading 0, and people expect it to lead outside, so it's the last resort.
  @prefixes_among(extensions("")[1..], count) else @prefixes_among(["0"], count)
}

// Searches one length at a time, until what's free can be split into enough prefixes.
fn Space.prefixes_among(self, roots: [Text], count: Size) -> List<Text>? {
  var candidates = copy roots, free = List<Text>(), size = 0, capacity = 0
  while capacity < count {
    if candidates.is_empty() and free.is_empty() { return none }
    size += 1
    capacity *= 10
    for digits in replace(edit candidates, []) {
      if @is_free(digits) {
        free.push(digits)
        capacity += 1
      } else if not @is_dead_end(digits) {
        candidates.append(extensions(digits))
      }
    }
  }

  while free.size < count {
    at = free.find_last_where(prefix => prefix.size < size) else panic("the capacity was enough")
    free.append(extensions(free.remove(at)))
  }

  free.sort_by(prefix => (prefix.size, Set.of(prefix.bytes).size, prefix[..]))
  free.truncate(count)
  free
}

fn Space.is_dead_end(self, digits: Str) -> Bool {
  begins_with_closest(digits, @taken) or @reserved.any(range => range.covers(digits))
}

fn extensions(digits: Str) -> List<Text> { List.filled_by(10, digit => "{digits}{digit}") }

// Returns true if digits can be added to `number` so that it clashes with none of the longer
// numbers.
pub fn has_gap_under(number: Str, among: SortedSet<Text>) -> Bool {
  var untried = extensions(number)
  while untried.pop() is some(digits) {
    if not begins_any(digits, among) { return true }
    if not among.has(digits) { untried.append(extensions(digits)) }
  }

  false
}

// None of the numbers may begin another.
pub fn clashes_with_any(keys: Str, among: SortedSet<Text>) -> Bool {
  begins_any(keys, among) or begins_with_closest(keys, among)
}

// Returns true if `keys` equals or begins one of the numbers.
fn begins_any(keys: Str, among: SortedSet<Text>) -> Bool {
  among.iter().at_least(keys).first() is some(next) and next.starts_with(keys)
}

// Returns true if `keys` begins with the closest number that isn't above it. If none of the numbers
// begins another, no other could begin `keys`.
fn begins_with_closest(keys: Str, among: SortedSet<Text>) -> Bool {
  among.iter().at_most(keys).descending().first() is some(before) and keys.starts_with(before)
}
