// The message from the caller to the callee. Its numbers are little-endian.
//
//   4 bytes        the signature's id
//   8 bytes each   the arguments. A pointer is sent as its position in the frame, or 0 for null
//   8 bytes each   the length of each buffer whose length is stored, in order of address
//   the rest       each input byte once, in order of address

import ./layout { Buffer }
import ./signature { Pointer, Signature, pointer_at }
import ./space { Address, OutOfMemory, Space, address_limit }
import ./terms { Call, are_the_pointers, is_argument }
import ./wire { BadMessage, word_size }

const id_size = 4

pub table Problem | text: Str {
  bad_length      | "its length is negative, or passes the end of the address space"
  unmapped        | "it doesn't lie within one block of memory"
  no_count        | "the pointer to its length or its count of filled items is null or unmapped"
  overlaps        | "it's declared exclusive, but shares bytes with another argument"
}

// A pointer argument that can't be passed.
pub data BadArgument { parameter: Size, problem: Problem }

BadArgument is Shown {
  fn text(self) -> Text { "argument {@parameter} can't be passed: {@problem.text}" }
}

// Appends a request to the message, and returns the call's buffers in order of address.
pub fn write(
  signature: Signature,
  memory: Space,
  arguments: [Int],
  edit message: List<u8>,
) -> List<Buffer> fails BadArgument {
  require arguments.size == signature.parameters.size
  spec call = Call { signature, arguments, memory }
  claim succeeds == call.is_valid()
  claim if fails { message == old message }
  claim if succeeds { call.has_buffers(result) }
  claim if succeeds {
    sends_just_the_inputs(message, (old message).size, arguments, result, memory)
  }

  var buffers = find_in_memory(signature, memory, arguments)
  layout.assign_positions(edit buffers)
  data_size = layout.assign_pieces(edit buffers)
  message.reserve(id_size + (arguments.size + buffers.size) * word_size + data_size)
  message.put_le32(signature.id)
  words_at = message.size
  for argument in arguments { message.put_le_i64(argument) }

  // The caller's addresses are written over, so that the callee doesn't learn them.
  for buffer in buffers {
    message.store_le64(words_at + buffer.parameter * word_size, u64(buffer.position))
  }

  for index, buffer in buffers {
    invariant message.size == (old message).size + header_size(arguments, buffers[..index])

    if buffer.pointer.length is :stored_at(_) { message.put_le64(u64(buffer.room())) }
  }

  wire.gather(buffers, memory, edit message)
  buffers
}

// Returns the caller's buffers, in order of address.
fn find_in_memory(signature: Signature, memory: Space, arguments: [Int]) -> List<Buffer>
    fails BadArgument {
  require arguments.size == signature.parameters.size
  spec call = Call { signature, arguments, memory }
  claim succeeds == call.is_valid()
  claim if succeeds {
    call.has_buffers(result) and layout.keep_exclusives_apart(result)
  }

  claim if succeeds {
    every buffer in result { wants_its_input(buffer) }
  }

  var buffers = find_buffers(signature, arguments)
  spec found = buffers
  for index, edit buffer in buffers {
    invariant every i, done in buffers[..index] {
      identical(done, Buffer { ..found[i], size: done.size, wanted: done.wanted })
    }

    invariant every done in buffers[..index] {
      done.size == call.size(done.parameter)
        and call.can_pass(done.parameter)
        and wants_its_input(done)
    }

    parameter = buffer.parameter
    prove is_argument(buffer, signature, arguments)
    prove call.pointer(parameter) == buffer.pointer
    prove if call.is_valid() { call.can_pass(parameter) }
    measure(edit buffer, arguments, holder => {
      wire.read_integer(signature, memory, arguments, holder) catch _ {
        fail BadArgument { parameter, problem: :no_count }
      }
    })

    // Outputs are checked too, so that the callee doesn't do work whose results can't be kept.
    if not memory.has(buffer.start, buffer.size) {
      fail BadArgument { parameter, problem: :unmapped }
    }
  }

  prove call.has_buffers(buffers)
  proof terms.buffers_decide_validity(call, buffers)
  check_exclusive(buffers)
  buffers
}

// A call as the callee has it. The buffers lie in the block at `address`, in order.
pub data Frame { address: Address, arguments: List<Int>, buffers: List<Buffer> }

// Rebuilds a call in a new block of the callee's memory. Nothing is allocated there until all of
// the request has been checked.
pub fn read(signature: Signature, message: [u8], edit memory: Space) -> Frame
    fails BadMessage | BadArgument | OutOfMemory {
  id = id_of(message)
  if id != signature.id { fail BadMessage.other_function(id) }

  var at: Size = id_size
  var arguments =
    List.filled_by(signature.parameters.size, _ => { Int.wrap(wire.next_word(message, edit at)) })

  var buffers = find_buffers(signature, arguments), frame_size = 0
  for edit buffer in buffers {
    measure(edit buffer, arguments, _ => wire.next_word(message, edit at))
    frame_size = max(frame_size, buffer.start + buffer.size)
  }

  check_exclusive(buffers)
  data = message[at..]
  if layout.assign_pieces(edit buffers) != data.size { fail BadMessage.wrong_size }

  // The function goes by the stored length, so a larger one would send it past its buffer's end.
  for buffer in buffers {
    :stored_at(holder) = buffer.pointer.length else continue
    if wire.integer_in(buffers, data, holder) != u64(buffer.room()) {
      fail BadMessage.wrong_count(buffer.parameter)
    }
  }

  address = memory.allocate(frame_size)
  for edit buffer in buffers {
    buffer.start += address
    buffer.piece.start += address
    arguments[buffer.parameter] = buffer.start
  }

  wire.scatter(buffers, data, edit memory)
  Frame { address, arguments, buffers }
}

pub fn id_of(message: [u8]) -> u32 fails BadMessage { message.le32(0) else fail :wrong_size }

// Returns a buffer of no size yet for each pointer that isn't null, in order of address.
fn find_buffers(signature: Signature, arguments: [Int]) -> List<Buffer> fails BadArgument {
  require arguments.size == signature.parameters.size
  claim succeeds
    == every parameter in 0..arguments.size { can_find(signature, arguments, parameter) }
  claim if succeeds { are_the_pointers(result, signature, arguments) }

  var buffers = List<Buffer>()
  for parameter, declared in signature.parameters {
    invariant layout.is_by_parameter(buffers)
    invariant every buffer in buffers {
      buffer.parameter < parameter and is_argument(buffer, signature, arguments)
    }

    invariant every done in 0..parameter { can_find(signature, arguments, done) }
    invariant every done in 0..parameter {
      if arguments[done] != 0 and signature.parameters[done] is :pointer(_) {
        any buffer in buffers { buffer.parameter == done }
      }
    }

    :pointer(pointer) = declared else continue
    if arguments[parameter] == 0 { continue }
    start = Address.of(arguments[parameter]) else fail BadArgument { parameter, problem: :unmapped }
    if pointer.filled is :stored_at(holder) and arguments[holder] == 0 {
      fail BadArgument { parameter, problem: :no_count }
    }

    buffers.push(Buffer { parameter, pointer, start })
  }

  layout.sort(edit buffers)
  buffers
}

fn check_exclusive(buffers: [Buffer]) fails BadArgument {
  proved require layout.is_sorted(buffers)
  claim succeeds == layout.keep_exclusives_apart(buffers)

  parameter = layout.find_shared_exclusive(buffers) else return
  fail BadArgument { parameter, problem: :overlaps }
}

// Sets a buffer's size from its declared length, and marks its bytes as wanted if it's an input.
// `stored_at` returns the integer that an argument points to.
inline fn measure<E>(edit buffer: Buffer, arguments: [Int], stored_at: fn(Size) -> u64 fails E)
    fails E | BadArgument {
  length = match buffer.pointer.length {
    :fixed(count) => some(count)
    :argument(index) => Size.of(arguments[index])
    :stored_at(index) => Size.of(stored_at(index))
  }

  bad_length = BadArgument { parameter: buffer.parameter, problem: :bad_length }
  size = length?.checked_mul(buffer.pointer.item_size) else fail bad_length
  if size > address_limit - buffer.start { fail bad_length }

  buffer.size = size
  buffer.wanted = if buffer.pointer.direction.is_sent { size } else { 0 }
}

// The claims are written in terms of these definitions, which are never compiled.

// A pointer that isn't null is an address, and has somewhere to store its count of filled items.
spec fn can_find(signature: Signature, arguments: [Int], parameter: Int) -> Bool {
  pointer = pointer_at(signature.parameters, parameter) else return true
  address = arguments.get(parameter) else 0
  address == 0
    or (0 < address <= address_limit
      and if pointer.filled is :stored_at(holder) {
        (arguments.get(holder) else 0) != 0
      } else {
        true
      })
}

// After its header, the request that starts at `at` has each of the buffers' input bytes once, in
// order of address, and nothing else.
pub spec fn sends_just_the_inputs(
  message: [u8],
  at: Int,
  arguments: [Int],
  buffers: [Buffer],
  memory: Space,
) -> Bool {
  data_at = at + header_size(arguments, buffers)
  0 <= data_at <= message.size
    and wire.carries(message[data_at..], buffers, memory)
    and layout.pieces_are_exact(buffers)
    and every buffer in buffers { wants_its_input(buffer) }
}

spec fn header_size(arguments: [Int], buffers: [Buffer]) -> Int {
  4 + 8 * (arguments.size + buffers.count(buffer => buffer.pointer.length is :stored_at(_)))
}

spec fn wants_its_input(buffer: Buffer) -> Bool {
  buffer.wanted == if buffer.pointer.direction == :output { 0 } else { buffer.size }
}
