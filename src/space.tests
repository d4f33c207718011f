fn range(first: Number, last: Number) -> Reserved { Reserved { first, last, purpose: "" } }

test "a free number is clear of taken, old, reserved and emergency numbers" {
  var space = Space([range("80", "84")], ["2101", "3101"], ["2101"])
  space.occupy("55")
  expect not space.is_free(
    each("2101", "21", "21015", "3101", "31", "8", "841", "9110", "11", "555")
  )
  expect space.is_free(each("2102", "31015", "85", "912", "*1", "54"))
}

test "the shortest prefixes come first, and then those that repeat a digit" {
  space = Space([range("3", "7")], ["2101"], ["2101"])
  expect space.free_prefixes(4) == ["8", "22", "99", "10"]
  expect space.free_prefixes(0) == []
}

test "a prefix is split when there are too few" {
  space = Space([range("1", "6"), range("9", "9")], [], [])
  expect space.free_prefixes(2) == ["7", "8"]
  expect space.free_prefixes(3) == ["7", "88", "80"]
}

test "a small gap between huge ranges is found" {
  space = Space([range("000000000000", "499999999998"), range("5", "9")], [], [])
  expect space.free_prefixes(1) == ["499999999999"]
}

expect Space([range("1", "9")], [], []).free_prefixes(1) == ["0"]
expect Space([range("00", "54"), range("55", "99")], [], []).free_prefixes(1) is none

test "there are as many prefixes as were asked for, and all can be used together" (count: u8) {
  var space = Space([range("0", "7"), range("9", "9")], ["81", "823"], ["81"])
  prefixes = space.free_prefixes(count) else panic("there's room under 8")
  expect prefixes.size == count
  for prefix in prefixes {
    expect space.is_free(prefix)
    space.occupy(prefix)
  }
}

test "prefixes are set aside, unless they have the last free digits" {
  var space = Space([range("0", "4"), range("7", "9")], [], [])
  space.set_aside(["5", "6"])
  expect space.is_free(each("5", "6"))

  space.set_aside(["5", "66"])
  expect not space.is_free(each("5", "51", "6", "66", "661"))
  expect space.free_prefixes(1) == ["60"]
}
