// Finds where a string ends. A terminator is an item whose bytes are all zero, and items count from
// the string's start.

part proofs/terminator

import ./signature { ItemSize }

// Counts the items through the first terminator, and looks no further. If there's none, that's one
// more than there are whole items, which is the least that the string would need.
pub fn count_through(bytes: [u8], item_size: ItemSize) -> Int {
  claim never panics
  claim result == items_through(bytes, item_size)

  if item_size == 1 {
    end = bytes.find_or_end(0)
    proof bytes_end_at_a_zero(bytes, end)
    return end + 1
  }

  var at = 0, count = 1
  while item_size <= bytes.size - at and bytes[at..at + item_size].any(byte => byte != 0) {
    // None of the items before `at` is a terminator.
    invariant 0 <= at <= bytes.size
      and items_through(bytes, item_size) == count - 1 + items_through(bytes[at..], item_size)

    at += item_size
    count += 1
  }

  count
}

// The claims are written in terms of these definitions, which are never compiled.

pub spec fn items_through(bytes: [u8], item_size: Int) -> Int {
  decreases bytes.size
  claim 1 <= result <= bytes.size + 1

  if item_size < 1 or bytes.size < item_size or every i in 0..item_size { bytes[i] == 0 } {
    1
  } else {
    1 + items_through(bytes[item_size..], item_size)
  }
}
