part of terminator

proof fn bytes_end_at_a_zero(bytes: [u8], end: Int) {
  require 0 <= end <= bytes.size and every i in 0..end { bytes[i] != 0 }
  require end == bytes.size or bytes[end] == 0
  decreases end
  claim items_through(bytes, 1) == end + 1

  if end > 0 { bytes_end_at_a_zero(bytes[1..], end - 1) }
}

// What lies past a limit makes no difference.
internal proof fn limit_cuts_the_search(bytes: [u8], item_size: Int, limit: Int) {
  require item_size >= 1 and limit >= 0 and limit * item_size <= bytes.size
  decreases limit
  claim min(items_through(bytes[..limit * item_size], item_size), limit)
    == min(items_through(bytes, item_size), limit)

  if limit > 0 {
    limit_cuts_the_search(bytes[item_size..], item_size, limit - 1)
  }
}

internal proof fn count_is_in_the_bytes(bytes: [u8], item_size: Int) {
  require item_size >= 1
  decreases bytes.size
  claim items_through(bytes, item_size) <= bytes.size / item_size + 1

  if bytes.size >= item_size { count_is_in_the_bytes(bytes[item_size..], item_size) }
}
