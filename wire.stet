// What requests and replies have in common, which includes their words:
//
// - A buffer's *length* is how many items it has room for. A request *measures* it.
// - Its *count* is how many of those items are filled. A reply *counts* them.
// - Its *size* is in bytes.
// - A message's writer finds such a number *in memory*. Its reader finds it in the header, and
//   checks it *in the data*, which is the rest of the message, before any of that is written to
//   memory.

import ./layout { Buffer }

part proofs/wire

import ./signature { Signature }
import ./space { Fault, Space }
import ./terminator
import ./terms { Call }

pub const word_size = 8

// A message that no honest sender with the same signature would write.
pub type BadMessage =
  // A request has this id, which isn't the signature's.
  | other_function(u32)
  // It's longer or shorter than its own numbers say.
  | wrong_size
  // The count that it gives for this parameter isn't the one that it stores in memory.
  | wrong_count(Size)
  // A request's buffers are so far apart that its frame would take more memory than they need.
  | spread_out
  // The string that it has for this parameter doesn't end where it says.
  | wrong_end(Size)

BadMessage is Shown {
  fn text(self) -> Text {
    match self {
      :other_function(id) => "the request is for another function, whose id is {id}"
      :wrong_size => "the message is longer or shorter than its own numbers say"
      :wrong_count(parameter) => "the message has two different counts for argument {parameter}"
      :spread_out => "the request asks for more memory than its buffers need"
      :wrong_end(parameter) =>
        "the message's string for argument {parameter} ends in the wrong place"
    }
  }
}

// Reads the word at `at`, and moves past it.
pub fn next_word(message: [u8], edit at: Size) -> u64 fails BadMessage {
  word = message.le64(at) else fail :wrong_size
  at += word_size
  word
}

// Returns the integer that the parameter `holder` points to.
pub fn read_integer(function: Signature, memory: Space, arguments: [Int], holder: Size) -> u64
    fails Fault {
  proved require arguments.size == function.parameters.size
  proved require signature.is_integer(function.parameters, holder)
  spec call = Call { signature: function, arguments, memory }
  claim never panics
  claim succeeds == memory.is_mapped(call.argument(holder), function.item_size(holder))
  claim if succeeds {
    result == call.stored(holder, memory) and call.argument(holder) != 0
  }

  bytes = memory.read(arguments[holder], function.width_of(holder))
  bytes.load_le64_padded()
}

// Appends the buffers' pieces, which have to be mapped. It's `inline` for the same reason as
// `scatter`.
pub inline fn gather(buffers: [Buffer], memory: Space, edit message: List<u8>) {
  proved require are_mapped(buffers, memory)
  spec head = old message
  claim never panics
  claim message.starts_with(head) and carries(message[head.size..], buffers, memory)

  for buffer in buffers {
    message.extend(memory.read(buffer.piece().start, buffer.piece().size) catch _ {
      panic("the pieces were checked to be mapped")
    })
  }
}

// Writes a message's data to the buffers' pieces, which have to be mapped. Without `inline`, a
// small call takes 1 to 2% more instructions.
pub inline fn scatter(buffers: [Buffer], data: [u8], edit memory: Space) {
  proved require are_mapped(buffers, memory)
  proved require layout.pieces_are_in_order(buffers) and data.size == layout.data_size(buffers)
  claim never panics
  claim memory.has_blocks_of(old memory)
  claim carries(data, buffers, memory)
  claim every address: Int {
    (any buffer in buffers { buffer.piece().has(address) }) or memory.agrees_at(old memory, address)
  }

  var at = 0
  for index, buffer in buffers {
    // Pieces don't overlap, so writing one leaves those before it as the data has them.
    invariant carries(data[..at], buffers[..index], memory)

    spec before = memory
    bytes = data.slice(at, at + buffer.piece().size) else panic("the data's size was checked")
    memory.write(buffer.piece().start, bytes) catch _ {
      panic("the pieces were checked to be mapped")
    }

    proof carries_is_kept(data[..at], buffers[..index], before, memory)
    at += bytes.size
  }
}

// Returns the integer that the parameter `holder` will point to once the data has been scattered,
// or none if that pointer is null. All of its bytes have to be wanted.
pub fn integer_in(buffers: [Buffer], data: [u8], holder: Size) -> u64? {
  proved require can_hold(buffers, holder)
  proved require layout.lays_out(buffers, data)
  claim never panics
  claim every count: u64 { (result == count) == stores(data, buffers, holder, count) }

  index = try buffers.find_where(buffer => buffer.parameter == holder)
  integer = buffers[index]
  proof layout.wanted_bytes_are_in_data(buffers, index)
  data[integer.plan.offset..integer.plan.offset + integer.size].load_le64_padded()
}

// Checks that the data stores the same length or count for a parameter as the header gave it.
pub inline fn check_stored(
  buffers: [Buffer],
  data: [u8],
  holder: Size,
  number: Size,
  parameter: Size,
) fails BadMessage {
  proved require can_hold(buffers, holder) and layout.lays_out(buffers, data)
  claim never panics
  claim succeeds == stores(data, buffers, holder, number)

  if integer_in(buffers, data, holder) != u64(number) { fail :wrong_count(parameter) }
}

// The claims are written in terms of these definitions, which are never compiled.

// The word at an offset, or 0 if the message ends before it does.
pub spec fn word(message: [u8], at: Int) -> u64 {
  if 0 <= at <= message.size - 8 { message[at..at + 8].load_le64(0) } else { 0 }
}

pub spec fn signed_word(message: [u8], at: Int) -> Int { Int.wrap(word(message, at)) }

// The data is what the memory holds in the buffers' pieces, end to end, and nothing else.
pub spec fn carries(data: [u8], buffers: [Buffer], memory: Space) -> Bool {
  claim if result { data.size == layout.data_size(buffers) }

  last = buffers.last() else return data.size == 0
  cut = data.size - last.piece().size
  cut >= 0
    and carries(data[..cut], buffers[..buffers.size - 1], memory)
    and every i, byte in data[cut..] { memory.byte_at(last.piece().start + i) == byte }
}

// The integer that the data has for one of the buffers.
pub spec fn integer_of(data: [u8], buffers: [Buffer], integer: Buffer) -> Int {
  at = layout.offset_of(buffers, integer.start)
  if 0 <= at and at + integer.size <= data.size {
    little_endian(data[at..at + integer.size])
  } else {
    0
  }
}

// How many items the data has for one of the buffers through their first terminator, or one more
// than it has if there's none.
pub spec fn string_in(data: [u8], buffers: [Buffer], buffer: Buffer) -> Int {
  opaque
  at = layout.offset_of(buffers, buffer.start)
  if 0 <= at and at + buffer.plan.wanted <= data.size {
    terminator.items_through(data[at..at + buffer.plan.wanted], buffer.pointer.item_size)
  } else {
    0
  }
}

// Whatever bytes the data has for those addresses are zeros.
pub spec fn has_zeros_for(data: [u8], buffers: [Buffer], low: Int, high: Int) -> Bool {
  opaque
  every at in layout.offset_of(buffers, low)..layout.offset_of(buffers, high) {
    (data.get(at) else 0) == 0
  }
}

// Any buffer of the parameter `holder` is a whole integer in the data, and there's at most one.
pub spec fn can_hold(buffers: [Buffer], holder: Int) -> Bool {
  layout.is_in_order(buffers) and every buffer in buffers {
    buffer.parameter != holder or buffer.plan.wanted == buffer.size <= 8
  }
}

// The data stores that count in the integer that the parameter `holder` points to.
pub spec fn stores(data: [u8], buffers: [Buffer], holder: Int, count: Int) -> Bool {
  opaque
  any integer in buffers {
    integer.parameter == holder and integer_of(data, buffers, integer) == count
  }
}

pub spec fn are_mapped(buffers: [Buffer], memory: Space) -> Bool {
  every buffer in buffers { memory.is_mapped(buffer.piece().start, buffer.piece().size) }
}

pub spec fn are_mapped_since(buffers: [Buffer], memory: Space, since: Int) -> Bool {
  every buffer in buffers {
    memory.is_mapped_since(buffer.piece().start, buffer.piece().size, since)
  }
}
