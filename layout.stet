// Works out which bytes of a call's buffers go in a message, and where the buffers go on the far
// side. Apart from `sort`, which puts them so, each function takes the buffers in order of address.

part proofs/layout

import ./signature { Pointer }
import ./space { Address, address_limit, alignment }

// What one pointer argument that isn't null refers to. Once the request has been written or read,
// only its plan changes.
pub data Buffer {
  // These three are what the signature declares, which `finish` has no other record of.
  parameter: Size,
  pointer: Pointer,
  // Whether its length is stored in an integer that comes back.
  is_length_returned: Bool = false,

  // These two say where it lies in that side's memory.
  start: Address,
  size: Size = 0,

  plan: Plan = Plan {},
}

// How a buffer travels in the message that's being written or read. A reply's plan replaces the
// request's. Each field only means something once the stage that's named has set it.
pub data Plan {
  // Where it goes in the callee's frame, which is the one block that holds all the buffers. Only a
  // request has this. Its writer calls `assign_positions`, and its reader finds it in the header.
  position: Address = 0,
  // How many bytes from its start have to be in the message. The request or the reply decides that,
  // before it calls `assign_pieces`.
  wanted: Size = 0,
  // How many of those no earlier buffer wants, from `assign_pieces`. They're the last ones.
  piece_size: Size = 0,
  // Where the wanted bytes start in the message's data, from `assign_pieces`. They're side by side
  // there, whichever pieces they're in.
  offset: Int = 0,
}

// How many items it has room for.
pub fn Buffer.room(self) -> Size { @size / @pointer.item_size }

pub fn Buffer.wanted_items(self) -> Size { @plan.wanted / @pointer.item_size }

// A message's data is the buffers' pieces, end to end.
pub data Piece { start: Int, size: Size }

pub fn Buffer.piece(self) -> Piece {
  Piece { start: @start + @plan.wanted - @plan.piece_size, size: @plan.piece_size }
}

// Buffers that start together stay in the order of their parameters, so both sides get one order.
pub fn sort(edit buffers: [Buffer]) {
  claim never panics
  claim is_sorted(buffers) and is_permutation(buffers, old buffers)
  claim if is_by_parameter(old buffers) { is_in_order(buffers) }

  buffers.sort_by_int(buffer => buffer.start)
}

// Returns the parameter of an exclusive buffer that shares a byte with another, if there is one.
pub fn find_shared_exclusive(buffers: [Buffer]) -> Size? {
  proved require is_sorted(buffers)
  claim never panics
  claim (result is none) == keep_exclusives_apart(buffers)

  // Up to the first clash, an exclusive buffer can only be overlapped by the one after it.
  var covered_to = 0, previous_exclusive: Size? = none
  for at, buffer in buffers {
    // There's been no clash so far.
    invariant keep_exclusives_apart(buffers[..at])
    invariant every done in buffers[..at] { done.size == 0 or done.end() <= covered_to }

    invariant previous_exclusive is not none or every done in buffers[..at] {
      every later in buffers[at..] {
        done.size == 0 or not done.pointer.is_exclusive or done.end() <= later.start
      }
    }

    if buffer.size == 0 { continue }
    exclusive: Size? = if buffer.pointer.is_exclusive { buffer.parameter } else { none }
    if buffer.start < covered_to and (previous_exclusive else exclusive) is some(parameter) {
      return parameter
    }

    covered_to = max(covered_to, buffer.start + buffer.size)
    previous_exclusive = exclusive
  }

  none
}

// Gives each wanted byte to the first buffer that wants it, which decides where each buffer's bytes
// are in the data. Returns the data's size.
pub fn assign_pieces(edit buffers: [Buffer]) -> Size {
  proved require is_sorted(buffers)
  proved require every buffer in buffers { buffer.start + buffer.plan.wanted <= address_limit }
  claim never panics
  claim every i, buffer in buffers {
    was = (old buffers)[i]
    buffer.is_same_argument(was)
      and buffer.plan.wanted == was.plan.wanted
      and buffer.plan.position == was.plan.position
  }

  claim pieces_are_exact(buffers) and offsets_are_exact(buffers)
  claim result == data_size(buffers)

  var covered_to = 0, total = 0
  for at, edit buffer in buffers {
    invariant covered_to == wanted_end(buffers[..at]) and total == data_size(buffers[..at])
    invariant every i in 0..at {
      buffers[i].plan.offset == offset_from_the_end(buffers[..i + 1])
    }

    // The data so far ends with each byte from this buffer's start up to `covered_to`.
    covered = max(covered_to - buffer.start, 0)
    buffer.plan.offset = total - covered
    buffer.plan.piece_size = max(buffer.plan.wanted - covered, 0)
    total += buffer.plan.piece_size
    covered_to = max(covered_to, buffer.start + buffer.plan.wanted)
  }

  proof offsets_are_found(buffers)
  total
}

// Returns how many of the data's bytes are for lower addresses. So if the address is wanted, that's
// where its byte is. At a buffer's start it's just the buffer's `offset`, which needs no search.
pub fn offset_in_data(buffers: [Buffer], data: [u8], address: Address) -> Int {
  proved require is_sorted(buffers) and lays_out(buffers, data)
  claim never panics
  claim result == offset_of(buffers, address)

  after = buffers.partition_point(buffer => buffer.start <= address)
  if after == 0 { return 0 }

  // From one buffer's start to the next, the wanted bytes come first, and then any others.
  proof offset_is_between_starts(buffers, after - 1, address)
  next = if after < buffers.size { buffers[after].plan.offset } else { data.size }
  min(buffers[after - 1].plan.offset + (address - buffers[after - 1].start), next)
}

// Packs the buffers into a frame. Only the gaps between them shrink. Each loses a multiple of the
// alignment and keeps at least one byte.
pub fn assign_positions(edit buffers: [Buffer]) {
  proved require is_sorted(buffers)
  claim never panics
  claim every i, buffer in buffers {
    was = (old buffers)[i]
    identical(buffer, Buffer { ..was, plan: Plan { ..was.plan, position: buffer.plan.position } })
  }

  claim every buffer in buffers { is_well_placed(buffer) }
  claim keep_their_relations(buffers)
  claim every buffer in buffers {
    buffer.plan.position + buffer.size <= frame_limit(old buffers)
  }

  var covered_to = 0, removed = 0
  spec var last_start = 0
  for at, edit buffer in buffers {
    invariant removed % alignment == 0 and last_start <= covered_to
    invariant removed == 0 or 0 < removed < last_start

    // The buffers still to come start no lower.
    invariant every later in buffers[at..] { last_start <= later.start }
    invariant covered_to - removed <= frame_limit((old buffers)[..at])

    // A buffer has moved as far as the last one did, or else it ends before that one in the frame.
    invariant every done in buffers[..at] {
      done.start + done.size <= covered_to
        and done.start - done.plan.position <= removed
        and (done.start - done.plan.position == removed
          or done.plan.position + done.size < last_start - removed)
    }

    spec last_start = buffer.start
    gap = buffer.start - covered_to
    if gap > 0 { removed += (gap - 1) / alignment * alignment }
    buffer.plan.position = buffer.start - removed
    covered_to = max(covered_to, buffer.start + buffer.size)
  }
}

// The claims are written in terms of these definitions, which are never compiled.

pub spec fn is_sorted(buffers: [Buffer]) -> Bool {
  every j in 0..buffers.size {
    every i in 0..j { buffers[i].start <= buffers[j].start }
  }
}

pub spec fn is_by_parameter(buffers: [Buffer]) -> Bool {
  every j in 0..buffers.size {
    every i in 0..j { buffers[i].parameter < buffers[j].parameter }
  }
}

// They're in order of address and then of parameter, and no parameter has two.
pub spec fn is_in_order(buffers: [Buffer]) -> Bool {
  every j in 0..buffers.size {
    every i in 0..j {
      buffers[i].parameter != buffers[j].parameter
        and (buffers[i].start < buffers[j].start
          or (buffers[i].start == buffers[j].start and buffers[i].parameter < buffers[j].parameter))
    }
  }
}

// The two only differ in their plans.
pub spec fn Buffer.is_same_argument(self, other: Buffer) -> Bool {
  identical(self, Buffer { ..other, plan: @plan })
}

pub spec fn Buffer.end(self) -> Int { @start + @size }

pub spec fn keep_exclusives_apart(buffers: [Buffer]) -> Bool {
  every j in 0..buffers.size {
    every i in 0..j { not buffers[i].clashes_with(buffers[j]) }
  }
}

pub spec fn Buffer.clashes_with(self, other: Buffer) -> Bool {
  (@pointer.is_exclusive or other.pointer.is_exclusive)
    and max(@start, other.start) < min(@end(), other.end())
}

pub spec fn Buffer.wants(self, address: Int) -> Bool { @start <= address < @start + @plan.wanted }

pub spec fn Piece.has(self, address: Int) -> Bool { @start <= address < @start + @size }

// The pieces have each wanted byte once, in order of address, and no other byte.
pub spec fn pieces_are_exact(buffers: [Buffer]) -> Bool {
  (every buffer in buffers { buffer.piece_is_wanted() })
    and (every j in 0..buffers.size { takes_what_is_left(buffers, j) })
    and (every j in 0..buffers.size {
      every i in 0..j { buffers[i].piece().precedes(buffers[j].piece()) }
    })
    and every address: Int {
      every buffer in buffers {
        if buffer.wants(address) {
          any other in buffers { other.piece().has(address) }
        }
      }
    }
}

// A buffer's piece starts where the bytes that earlier buffers want have ended.
spec fn takes_what_is_left(buffers: [Buffer], index: Int) -> Bool {
  buffer = buffers.get(index) else return true
  end = buffer.start + buffer.plan.wanted
  (every i in 0..index {
    min(buffers[i].start + buffers[i].plan.wanted, end) <= buffer.piece().start
  })
    and (buffer.piece().start == buffer.start or any i in 0..index {
      buffer.piece().start <= buffers[i].start + buffers[i].plan.wanted
    })
}

pub spec fn data_size(buffers: [Buffer]) -> Int { buffers.sum(buffer => buffer.piece().size) }

// How many of the pieces' bytes lie below the address.
pub spec fn offset_of(buffers: [Buffer], address: Int) -> Int {
  buffers.sum(buffer => buffer.piece().bytes_below(address))
}

pub spec fn offsets_are_exact(buffers: [Buffer]) -> Bool {
  every buffer in buffers { buffer.plan.offset == offset_of(buffers, buffer.start) }
}

// The buffers are as `assign_pieces` left them, and the data has the size that it returned.
pub spec fn lays_out(buffers: [Buffer], data: [u8]) -> Bool {
  pieces_are_exact(buffers) and offsets_are_exact(buffers) and data.size == data_size(buffers)
}

spec fn Piece.bytes_below(self, address: Int) -> Int { max(0, min(address - @start, @size)) }

pub spec fn Buffer.piece_is_wanted(self) -> Bool {
  @start <= @piece().start and @piece().start + @piece().size <= @start + @plan.wanted
}

spec fn Piece.precedes(self, later: Piece) -> Bool {
  @size == 0 or later.size == 0 or @start + @size <= later.start
}

// A pointer keeps its alignment, doesn't become null, and doesn't move up.
pub spec fn is_well_placed(buffer: Buffer) -> Bool {
  buffer.plan.position % alignment == buffer.start % alignment
    and (buffer.plan.position > 0 or buffer.start == 0)
    and buffer.plan.position <= buffer.start
}

pub spec fn frame_limit(buffers: [Buffer]) -> Int { buffers.sum(buffer => buffer.size + alignment) }

pub spec fn keep_their_relations(buffers: [Buffer]) -> Bool {
  every j in 0..buffers.size {
    every i in 0..j { keep_their_relation(buffers[i], buffers[j]) }
  }
}

// Buffers that overlap or touch keep their exact distance, and others stay apart and in order.
pub spec fn keep_their_relation(low: Buffer, high: Buffer) -> Bool {
  if high.start <= low.start + low.size {
    high.plan.position - low.plan.position == high.start - low.start
  } else {
    high.plan.position > low.plan.position + low.size
  }
}
