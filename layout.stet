// Works out which bytes of a call's buffers go in a message, and where the buffers go on the far
// side. Each function takes the buffers in order of address, and makes one pass over them.

import ./signature { Pointer }
import ./space { Address, address_limit, alignment }

// What one pointer argument that isn't null refers to.
pub data Buffer {
  parameter: Size,
  pointer: Pointer,
  start: Address,
  size: Size = 0,
  // How many bytes from its start have to be in the message that's being written or read.
  wanted: Size = 0,
  // The wanted bytes that no earlier buffer wants. A message's data is these pieces, end to end.
  piece: Piece = Piece { start: 0, size: 0 },
}

// How many items it has room for.
pub fn Buffer.room(self) -> Size { @size / @pointer.item_size }

pub fn Buffer.wanted_items(self) -> Size { @wanted / @pointer.item_size }

pub data Piece { start: Address, size: Size }

// Buffers that start together stay in the order of their parameters, so both sides get one order.
pub fn sort(edit buffers: [Buffer]) { buffers.sort_by_int(buffer => buffer.start) }

// Returns the parameter of an exclusive buffer that shares a byte with another, if there is one.
pub fn find_shared_exclusive(buffers: [Buffer]) -> Size? {
  // Up to the first clash, an exclusive buffer can only be overlapped by the one after it.
  var covered_to = 0, previous_exclusive: Size? = none
  for buffer in buffers {
    if buffer.size == 0 { continue }
    exclusive: Size? = if buffer.pointer.is_exclusive { buffer.parameter } else { none }
    if buffer.start < covered_to and (previous_exclusive else exclusive) is some(parameter) {
      return parameter
    }

    covered_to = max(covered_to, buffer.start + buffer.size)
    previous_exclusive = exclusive
  }

  none
}

// Gives each wanted byte to the first buffer that wants it, and returns how many there are.
pub fn assign_pieces(edit buffers: [Buffer]) -> Size {
  var covered_to = 0, total = 0
  for edit buffer in buffers {
    end = buffer.start + buffer.wanted
    start = min(max(buffer.start, covered_to), end)
    buffer.piece = Piece { start, size: end - start }
    covered_to = max(covered_to, end)
    total += end - start
  }

  total
}

// Returns where the byte at a wanted address is in a message's data.
pub fn offset_in_data(buffers: [Buffer], address: Address) -> Int {
  buffers.sum(buffer => (address - buffer.piece.start).clamp(0, buffer.piece.size))
}

// Calls `visit` with each buffer's parameter and its position in the callee's frame, which is the
// one block that holds them all.
//
// Only the gaps between buffers shrink. Each loses a multiple of the alignment and keeps at least
// one byte, so pointers keep their order and their alignment, and no position is 0.
pub inline fn each_position(buffers: [Buffer], visit: fn(Size, Int)) {
  var covered_to = 0, removed = 0
  for buffer in buffers {
    gap = buffer.start - covered_to
    if gap > 0 { removed += (gap - 1) / alignment * alignment }
    visit(buffer.parameter, buffer.start - removed)
    covered_to = max(covered_to, buffer.start + buffer.size)
  }
}
