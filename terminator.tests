test "a string ends at its first terminator, or needs one more item than it has" {
  expect count_through("ab\0c\0", 1) == 3
  expect count_through("\0", 1) == 1
  expect count_through("abc", 1) == 4
  expect count_through("", each(1, 2, 1 << 56)) == 1
}

test "zeros that straddle two items, or are only part of one, end nothing" {
  expect count_through([0x41, 0, 0, 0x42, 0, 0, 0x43, 0], 2) == 3
  expect count_through([0x41, 0, 0], 2) == 2
  expect count_through([1, 0, 0, 0, 0, 1], 3) == 3
}

test "the count agrees with a search of the items" (zeros: List<Bool>) {
  item_size = each(1..=4)
  bytes = zeros.map(is_zero => if is_zero { u8(0) } else { u8(7) })
  items = List.filled_by(bytes.size / item_size, i => copy bytes[i * item_size..][..item_size])
  expect count_through(bytes, item_size)
    == (items.find(List.filled(item_size, u8(0))) else items.size) + 1
}
