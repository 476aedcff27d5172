part of layout

// The part of `pieces_are_exact` that's still true of a list's first buffers.
internal spec fn pieces_are_in_order(buffers: [Buffer]) -> Bool {
  every j in 0..buffers.size {
    every i in 0..j { buffers[i].piece.precedes(buffers[j].piece) }
  }
}

internal proof fn offset_is_in_data(buffers: [Buffer], address: Int) {
  claim 0 <= offset_of(buffers, address) <= data_size(buffers)
}

// The pieces before one lie wholly below it, and those after it wholly above.
internal proof fn offset_in_piece(buffers: [Buffer], index: Int, address: Int) {
  require pieces_are_in_order(buffers) and 0 <= index < buffers.size

  spec piece = buffers[index].piece

  require piece.size > 0 and piece.start <= address <= piece.start + piece.size

  claim offset_of(buffers, address) == data_size(buffers[..index]) + address - piece.start

  prove offset_of(buffers[..index], address) == data_size(buffers[..index])
  prove offset_of(buffers[index + 1..], address) == 0
  prove buffers == buffers[..index] + [buffers[index]] + buffers[index + 1..]
}

// A buffer's wanted bytes are side by side in the data, whichever pieces they're in.
internal proof fn wanted_bytes_are_consecutive(buffers: [Buffer], index: Int, count: Int) {
  require pieces_are_exact(buffers) and 0 <= index < buffers.size

  spec start = buffers[index].start

  require 0 <= count <= buffers[index].wanted
  decreases count

  claim offset_of(buffers, start + count) == offset_of(buffers, start) + count

  if count > 0 {
    wanted_bytes_are_consecutive(buffers, index, count - 1)
    address = start + count - 1
    prove buffers[index].wants(address)
    if buffers.find_where(buffer => buffer.piece.has(address)) is some(owner) {
      offset_in_piece(buffers, owner, address)
      offset_in_piece(buffers, owner, address + 1)
    }
  }
}
