part of layout

// The part of `pieces_are_exact` that's still true of a list's first buffers.
internal spec fn pieces_are_in_order(buffers: [Buffer]) -> Bool {
  every j in 0..buffers.size {
    every i in 0..j { buffers[i].piece().precedes(buffers[j].piece()) }
  }
}

internal proof fn offset_is_in_data(buffers: [Buffer], address: Int) {
  claim 0 <= offset_of(buffers, address) <= data_size(buffers)
}

// The pieces before one lie wholly below it, and those after it wholly above.
internal proof fn offset_in_piece(buffers: [Buffer], index: Int, address: Int) {
  require pieces_are_in_order(buffers) and 0 <= index < buffers.size

  spec piece = buffers[index].piece()

  require piece.size > 0 and piece.start <= address <= piece.start + piece.size

  claim offset_of(buffers, address) == data_size(buffers[..index]) + address - piece.start
}

// A buffer's wanted bytes are side by side in the data, whichever pieces they're in.
internal proof fn wanted_bytes_are_consecutive(buffers: [Buffer], index: Int, count: Int) {
  require pieces_are_exact(buffers) and 0 <= index < buffers.size

  spec start = buffers[index].start

  require 0 <= count <= buffers[index].plan.wanted
  decreases count

  claim offset_of(buffers, start + count) == offset_of(buffers, start) + count

  if count > 0 {
    wanted_bytes_are_consecutive(buffers, index, count - 1)
    address = start + count - 1
    if buffers.find_where(buffer => buffer.piece().has(address)) is some(owner) {
      offset_in_piece(buffers, owner, address)
      offset_in_piece(buffers, owner, address + 1)
    }
  }
}

internal proof fn wanted_bytes_are_in_data(buffers: [Buffer], index: Int) {
  require pieces_are_exact(buffers) and 0 <= index < buffers.size

  spec buffer = buffers[index]
  claim 0 <= offset_of(buffers, buffer.start) <= data_size(buffers) - buffer.plan.wanted

  wanted_bytes_are_consecutive(buffers, index, buffer.plan.wanted)
}

// The pieces up to a buffer's end where the furthest of those buffers does.
proof fn offset_is_back_from_the_end(buffers: [Buffer], index: Int, furthest: Int) {
  require is_sorted(buffers) and pieces_are_exact(buffers) and 0 <= furthest <= index < buffers.size

  spec end = buffers[furthest].start + buffers[furthest].plan.wanted

  require every i in 0..=index { buffers[i].start + buffers[i].plan.wanted <= end }

  claim offset_of(buffers, buffers[index].start)
    == data_size(buffers[..index + 1]) - (end - buffers[index].start)

  wanted_bytes_are_consecutive(buffers, furthest, buffers[furthest].plan.wanted)
  wanted_bytes_are_consecutive(buffers, furthest, buffers[index].start - buffers[furthest].start)
  prove every i in 0..buffers.size {
    buffers[i].piece().bytes_below(end) == if i <= index { buffers[i].piece().size } else { 0 }
  }

  prove offset_of(buffers[..index + 1], end) == data_size(buffers[..index + 1])
}

// Where the wanted bytes end.
spec fn wanted_end(buffers: [Buffer]) -> Int {
  claim every buffer in buffers { buffer.start + buffer.plan.wanted <= result }
  claim if buffers.is_empty() {
    result == 0
  } else {
    any buffer in buffers { buffer.start + buffer.plan.wanted == result }
  }

  last = buffers.last() else return 0
  max(wanted_end(buffers[..buffers.size - 1]), last.start + last.plan.wanted)
}

// The offset that `assign_pieces` gives the last of the buffers.
spec fn offset_from_the_end(buffers: [Buffer]) -> Int {
  last = buffers.last() else return 0
  data_size(buffers) - (wanted_end(buffers) - last.start)
}

proof fn offsets_are_found(buffers: [Buffer]) {
  require is_sorted(buffers) and pieces_are_exact(buffers)
  claim every i, buffer in buffers {
    offset_from_the_end(buffers[..i + 1]) == offset_of(buffers, buffer.start)
  } by {
    end = wanted_end(buffers[..i + 1])
    if buffers[..i + 1].find_where(it => it.start + it.plan.wanted == end) is some(furthest) {
      offset_is_back_from_the_end(buffers, i, furthest)
    }
  }
}

// An offset only grows past a byte that's wanted.
internal proof fn offset_grows_by_wanted_bytes(buffers: [Buffer], address: Int) {
  require pieces_are_exact(buffers)
  claim offset_of(buffers, address + 1)
    == offset_of(buffers, address) + if is_wanted(buffers, address) { 1 } else { 0 }

  if buffers.find_where(buffer => buffer.piece().has(address)) is some(owner) {
    offset_in_piece(buffers, owner, address)
  }
}

internal spec fn is_wanted(buffers: [Buffer], address: Int) -> Bool {
  any buffer in buffers { buffer.wants(address) }
}

internal proof fn offsets_are_in_order(buffers: [Buffer], low: Int, high: Int) {
  require pieces_are_exact(buffers) and low <= high
  decreases high - low
  claim 0 <= offset_of(buffers, high) - offset_of(buffers, low) <= high - low

  if low < high {
    offsets_are_in_order(buffers, low, high - 1)
    offset_grows_by_wanted_bytes(buffers, high - 1)
  }
}

proof fn offset_is_between_starts(buffers: [Buffer], index: Int, address: Int) {
  require is_sorted(buffers) and pieces_are_exact(buffers) and 0 <= index < buffers.size

  spec start = buffers[index].start
  spec is_last = index + 1 == buffers.size
  spec next = if is_last {
    data_size(buffers)
  } else {
    offset_of(buffers, buffers[index + 1].start)
  }

  require start <= address and (is_last or address < buffers[index + 1].start)

  claim offset_of(buffers, address) == min(offset_of(buffers, start) + address - start, next)

  offsets_are_in_order(buffers, start, address)
  if not is_last {
    offsets_are_in_order(buffers, address, buffers[index + 1].start)
  }

  if buffers[..index + 1].find_where(it => address <= it.start + it.plan.wanted) is some(reaching) {
    wanted_bytes_are_consecutive(buffers, reaching, address - buffers[reaching].start)
    wanted_bytes_are_consecutive(buffers, reaching, start - buffers[reaching].start)
  } else if not is_last {
    prove every buffer in buffers {
      buffer.piece().bytes_below(address) == buffer.piece().bytes_below(buffers[index + 1].start)
    }
  }
}

// They're one call's buffers, as its two sides have them.
internal spec fn have_one_shape(a: [Buffer], b: [Buffer]) -> Bool {
  a.size == b.size
    and (every i in 0..a.size {
      a[i].parameter == b[i].parameter and a[i].pointer == b[i].pointer and a[i].size == b[i].size
    })
    and every j in 0..a.size {
      every i in 0..j {
        a[i].start <= a[j].start
          and if a[j].start <= a[i].end() {
            b[j].start - b[i].start == a[j].start - a[i].start
          } else {
            b[j].start > b[i].end()
          }
      }
    }
}

// Both sides also want the same bytes.
internal spec fn have_one_layout(a: [Buffer], b: [Buffer]) -> Bool {
  have_one_shape(a, b) and pieces_are_exact(a) and pieces_are_exact(b) and every i in 0..a.size {
    a[i].plan.wanted == b[i].plan.wanted and a[i].plan.wanted <= a[i].size
  }
}

internal proof fn same_data_size(a: [Buffer], b: [Buffer]) {
  require have_one_layout(a, b)
  claim data_size(a) == data_size(b)

  prove every i in 0..a.size { a[i].piece().size == b[i].piece().size }
}

internal proof fn same_offsets(a: [Buffer], b: [Buffer], index: Int) {
  require have_one_layout(a, b) and 0 <= index < a.size
  claim offset_of(a, a[index].start) == offset_of(b, b[index].start)

  prove every i in 0..a.size {
    a[i].piece().bytes_below(a[index].start) == b[i].piece().bytes_below(b[index].start)
  }
}

internal proof fn same_offsets_inside(a: [Buffer], b: [Buffer], index: Int, offset: Int) {
  require have_one_layout(a, b) and 0 <= index < a.size and 0 <= offset <= a[index].size
  claim offset_of(a, a[index].start + offset) == offset_of(b, b[index].start + offset)

  prove every i in 0..a.size {
    a[i].piece().bytes_below(a[index].start + offset)
      == b[i].piece().bytes_below(b[index].start + offset)
  }
}

internal spec fn has_parameters_of(a: [Buffer], b: [Buffer]) -> Bool {
  every other in b {
    any buffer in a { buffer.parameter == other.parameter }
  }
}

// No two parameters come one way round in `a`, and the other way in `b`.
internal spec fn agree_on_order(a: [Buffer], b: [Buffer]) -> Bool {
  (every j in 0..a.size {
    every i in 0..j { a[i].parameter != a[j].parameter }
  })
    and (every j in 0..b.size {
      every i in 0..j { b[i].parameter != b[j].parameter }
    })
    and every j in 0..a.size {
      every i in 0..j {
        every l in 0..b.size {
          every k in 0..l {
            a[i].parameter != b[l].parameter or a[j].parameter != b[k].parameter
          }
        }
      }
    }
}

internal proof fn same_parameters(a: [Buffer], b: [Buffer]) {
  require has_parameters_of(a, b) and has_parameters_of(b, a) and agree_on_order(a, b)
  decreases a.size
  claim a.size == b.size and every i in 0..a.size { a[i].parameter == b[i].parameter }

  if a.size > 0 { same_parameters(a[..a.size - 1], b[..b.size - 1]) }
}
