expect is_dialable("066") and is_dialable("*100#")
expect not is_dialable("") and not is_dialable("21 01") and not is_dialable("+52")

expect is_range("900", "999") and is_range("*20", "*29") and is_range("#", "#")
expect not is_range("999", "900") and not is_range("90", "900")
expect not is_range("#20", "*29") and not is_range("1*0", "1*9") and not is_range("10", "2#")

// Returns everything that can be dialed with up to three keys.
fn short_numbers() -> List<Text> {
  var all: List<Text> = [""], at = 0
  while all[at].size < 3 {
    for key in "0123456789*#".chars { all.push("{all[at]}{key}") }
    at += 1
  }

  copy all[1..]
}

test "a range stands for each of the numbers in it" {
  (symbol, low, high) = each(("", 0, 0), ("", 7, 31), ("", 20, 29), ("", 0, 99), ("*", 15, 42))
  first = "{symbol}{low.zero_pad(2)}"
  range = Reserved { first, last: "{symbol}{high.zero_pad(2)}", purpose: "" }
  members = List.filled_by(high - low + 1, n => "{symbol}{(low + n).zero_pad(2)}")
  clashes = Set.of(short_numbers().filter(keys => {
    members.any(member => member.starts_with(keys) or keys.starts_with(member))
  }))

  three_digits = List.filled_by(1000, n => n.zero_pad(3))
  for keys in short_numbers() {
    expect range.clashes_with(keys) == clashes.has(keys)
    if is_all_digits(keys) {
      longer = three_digits.filter(n => n.starts_with(keys))
      expect range.covers(keys) == longer.all(n => clashes.has(n))
    }
  }
}
