// The message from the caller to the callee. Its numbers are little-endian.
//
//   4 bytes        the signature's id
//   8 bytes each   the arguments. A pointer is sent as its position in the frame, or 0 for null
//   8 bytes each   the length of each string, and each length that's stored, in order of address
//   the rest       each input byte once, in order of address
//
// The frame is no larger than its buffers, and 64 bytes more for each.

part proofs/arrival, proofs/honest_request, proofs/request

import ./layout { Buffer, Plan }
import ./signature { Pointer, Signature, is_string, pointer_at }
import ./space { Address, OutOfMemory, Space, address_limit, alignment }
import ./terms { Call, are_the_pointers, is_argument }
import ./terminator
import ./wire { BadMessage, word_size }

const id_size = 4

pub table Problem | text: Str {
  bad_length      | "its length is negative, or passes the end of the address space"
  unmapped        | "it doesn't lie within one block of memory"
  no_count        | "the pointer to its length or its count of filled items is null or unmapped"
  overlaps        | "it's declared exclusive, but shares bytes with another argument"
  unterminated    | "its block ends before its terminator"
}

// A pointer argument that can't be passed.
pub data BadArgument { parameter: Size, problem: Problem }

BadArgument is Shown {
  fn text(self) -> Text { "argument {@parameter} can't be passed: {@problem.text}" }
}

// Where a buffer's length comes from.
type Source =
  // The signature and the arguments give it. It's none if an argument is out of range.
  | given(Int?)
  | stored_at(Size)
  | terminator

inline fn source_of(buffer: Buffer, arguments: [Int]) -> Source {
  match buffer.pointer.length {
    :fixed(length) => :given(length)
    :argument(index) => :given(Size.of(arguments[index]))
    :argument_plus_one(index) => :given(Size.of(arguments[index]).map(length => length + 1))
    :stored_at(holder) => :stored_at(holder)
    :terminated | :terminated_within(_) => :terminator
  }
}

// Whether its length depends on the caller's memory. The header then has that length, and the data
// has to agree with it.
fn is_length_in_header(buffer: Buffer) -> Bool {
  buffer.pointer.length is :stored_at(_) or buffer.pointer.length.is_string()
}

// Appends a request to the message, and returns the call's buffers in order of address.
pub fn write(
  signature: Signature,
  memory: Space,
  arguments: [Int],
  edit message: List<u8>,
) -> List<Buffer> fails BadArgument {
  require arguments.size == signature.parameters.size
  spec call = Call { signature, arguments, memory }
  claim never panics
  claim succeeds == call.is_valid()
  claim if fails { message == old message }
  claim if succeeds {
    message.starts_with(old message) and is_laid_out(message[(old message).size..], call, result)
  }

  claim if succeeds {
    fits_in(message[(old message).size..], call, call.footprint())
  }

  var buffers = find_in_memory(signature, memory, arguments)
  proof terms.buffers_make_the_footprint(call, buffers)
  layout.assign_positions(edit buffers)
  data_size = layout.assign_pieces(edit buffers)
  message.reserve(id_size + (arguments.size + buffers.size) * word_size + data_size)
  spec before = message
  proof wire.pieces_are_mapped(call, buffers, memory)
  put_header(signature, arguments, buffers, edit message)
  spec header = message[before.size..]
  wire.gather(buffers, memory, edit message)
  proof header_and_data_make_a_request(message[before.size..], header, call, buffers)
  buffers
}

fn put_header(signature: Signature, arguments: [Int], buffers: [Buffer], edit message: List<u8>) {
  proved require are_the_pointers(buffers, signature, arguments)
  claim never panics
  claim message.starts_with(old message)
  claim is_header(message[(old message).size..], signature, arguments, buffers)

  message.put_le32(signature.id)
  spec head = message
  words_at = message.size
  for index, argument in arguments {
    invariant message.size == words_at + 8 * index and message.starts_with(head)
    invariant every done in 0..index {
      wire.signed_word(message, words_at + 8 * done) == arguments[done]
    }

    message.put_le_i64(argument)
  }

  // The caller's addresses are written over, so that the callee doesn't learn them.
  for index, buffer in buffers {
    invariant message.size == words_at + 8 * arguments.size and message.starts_with(head)
    invariant every done in buffers[..index] {
      wire.signed_word(message, words_at + 8 * done.parameter) == done.plan.position
    }

    invariant every parameter, argument in arguments {
      is_moved(signature, arguments, parameter)
        or wire.signed_word(message, words_at + 8 * parameter) == argument
    }

    message.store_le64(words_at + buffer.parameter * word_size, u64(buffer.plan.position))
  }

  spec words = message
  for index, buffer in buffers {
    invariant message.size == (old message).size + header_size(signature, buffers[..index])
      and message.starts_with(words)
    invariant every i, done in buffers[..index] {
      if has_length_word(done) {
        (old message).size + header_size(signature, buffers[..i]) + 8 <= message.size
          and wire.word(message, (old message).size + header_size(signature, buffers[..i]))
            == done.room()
      }
    }

    if is_length_in_header(buffer) { message.put_le64(u64(buffer.room())) }
  }
}

// Returns the caller's buffers, in order of address.
fn find_in_memory(signature: Signature, memory: Space, arguments: [Int]) -> List<Buffer>
    fails BadArgument {
  require arguments.size == signature.parameters.size
  spec call = Call { signature, arguments, memory }
  claim never panics
  claim succeeds == call.is_valid()
  claim if succeeds {
    call.has_buffers(result) and layout.keep_exclusives_apart(result)
  }

  claim if succeeds {
    every buffer in result { wants_its_input(buffer) }
  }

  var buffers = find_buffers(signature, arguments)
  spec found = buffers
  for index, edit buffer in buffers {
    // Measuring a buffer changes nothing else about it.
    invariant every i, done in buffers[..index] { is_resized(done, found[i]) }

    // Each buffer so far has its declared size, and can be passed.
    invariant every done in buffers[..index] {
      done.size == call.size(done.parameter)
        and call.can_pass(done.parameter)
        and wants_its_input(done)
    }

    parameter = buffer.parameter
    prove is_argument(buffer, signature, arguments)
    prove call.pointer(parameter) == buffer.pointer
    length = match source_of(buffer, arguments) {
      :given(given) => given
      :stored_at(holder) => Size.of(
        wire.read_integer(signature, memory, arguments, holder) catch _ {
          fail BadArgument { parameter, problem: :no_count }
        }
      )
      :terminator => Size.of(measure_string_in_memory(buffer, arguments, memory))
    }

    size = size_of(buffer, length) else fail BadArgument { parameter, problem: :bad_length }
    set_size(edit buffer, size)

    // Outputs are checked too, so that the callee doesn't do work whose results can't be kept.
    if not memory.has(buffer.start, buffer.size) {
      fail BadArgument { parameter, problem: :unmapped }
    }
  }

  proof terms.buffers_decide_validity(call, buffers)
  check_exclusive(buffers)
  buffers
}

fn measure_string_in_memory(buffer: Buffer, arguments: [Int], memory: Space) -> u64
    fails BadArgument {
  proved require has_its_limit(buffer.pointer, arguments)
  spec limit = terms.limit_of(buffer.pointer, arguments)
  spec items = memory.string_length(buffer.start, buffer.pointer.item_size, limit)
  spec size = buffer.pointer.item_size * items
  claim never panics
  claim succeeds == (size <= address_limit and memory.is_mapped(buffer.start, size))
  claim if succeeds { result == items }

  bytes = memory.rest_of_block(buffer.start)
  length = measure_string(bytes, buffer.pointer, arguments)
  proof space.string_is_its_bytes(memory, buffer.start, bytes, buffer.pointer.item_size, limit)
  if length > bytes.size / buffer.pointer.item_size {
    problem = if bytes.is_empty() { Problem.unmapped } else { :unterminated }
    fail BadArgument { parameter: buffer.parameter, problem }
  }

  u64(length)
}

// Returns the length of the string that starts the bytes, and looks no further than its limit. If
// they end before it does, that's one item more than they have.
fn measure_string(bytes: [u8], pointer: Pointer, arguments: [Int]) -> Int {
  proved require has_its_limit(pointer, arguments)
  claim never panics
  claim result
    == min(terminator.items_through(bytes, pointer.item_size), terms.limit_of(pointer, arguments))

  limit = match pointer.length {
    :terminated_within(:fixed(count)) => u64(count)
    :terminated_within(:argument(index)) => u64.wrap(arguments[index])
    else => u64.max_value()
  }

  item_size = pointer.item_size
  proof terminator.count_is_in_the_bytes(bytes, item_size)
  if limit > u64(bytes.size / item_size) { return terminator.count_through(bytes, item_size) }
  proof terminator.limit_cuts_the_search(bytes, item_size, limit)
  min(terminator.count_through(bytes[..Int(limit) * item_size], item_size), Int(limit))
}

// A call as the callee has it. The buffers lie in the block at `address`, in order.
pub data Frame { address: Address, size: Size, arguments: List<Int>, buffers: List<Buffer> }

// Rebuilds a call in a new block of the callee's memory. Nothing is allocated there until all of
// the request has been checked.
pub fn read(signature: Signature, message: [u8], edit memory: Space) -> Frame
    fails BadMessage | BadArgument | OutOfMemory {
  claim never panics
  claim if fails { identical(memory, old memory) }
  claim memory.keeps_bytes_of(old memory)
  claim if succeeds {
    spec call = Call { signature, arguments: result.arguments, memory }
    is_laid_out(message, call, result.buffers) and call.has_zeros_outside_input()
  }

  claim if succeeds { result.lies_in(memory) }
  claim if succeeds {
    (old memory).available - memory.available <= layout.frame_limit(result.buffers)
  }

  spec room = (old memory).largest_allocation()
  claim if is_honest(message, signature, room) { succeeds }

  var arguments = read_arguments(signature, message)
  proof honest_pointers_are_found(message, signature, room, arguments)
  var buffers = find_buffers(signature, arguments)
  proof honest_lengths_are_read(message, signature, room, arguments, buffers)
  data_at = read_lengths(signature, message, arguments, edit buffers)
  data = message[data_at..]
  spec measured = buffers
  data_size = layout.assign_pieces(edit buffers)
  proof same_headers(signature, measured, buffers)
  proof honest_data_is_accepted(message, signature, room, arguments, buffers)
  proof strings_are_declared(message, signature, arguments, buffers)
  has_lengths = buffers.any(buffer => is_length_in_header(buffer))
  if has_lengths { check_strings_in_data(arguments, buffers, data) }
  check_exclusive(buffers)
  if data_size != data.size { fail BadMessage.wrong_size }
  if has_lengths { check_stored_lengths(buffers, data) }
  check_spread(buffers)
  rebuild(proof_only(signature), proof_only(message), arguments, buffers, data, edit memory)
}

// Allocates the frame of a request that has been checked, and puts the data in it.
fn rebuild(
  signature: ProofOnly<Signature>,
  message: ProofOnly<List<u8>>,
  take arguments: List<Int>,
  take buffers: List<Buffer>,
  data: [u8],
  edit memory: Space,
) -> Frame fails OutOfMemory {
  spec words = old arguments
  spec checked = old buffers
  proved require is_checked(message, signature, words, checked) and is_compact(checked)
  proved require data == message[header_size(signature, checked)..]
  claim never panics
  claim if fails { identical(memory, old memory) }
  claim memory.keeps_bytes_of(old memory)
  claim if succeeds {
    spec call = Call { signature, arguments: result.arguments, memory }
    is_laid_out(message, call, result.buffers) and call.has_zeros_outside_input()
  }

  claim if succeeds { result.lies_in(memory) }
  claim if succeeds {
    (old memory).available - memory.available <= layout.frame_limit(result.buffers)
  }

  spec room = (old memory).largest_allocation()
  claim if room >= 0 and every buffer in checked { buffer.end() <= room } { succeeds }

  size = frame_size(buffers)
  address = memory.allocate(size)
  spec empty = memory
  move(edit arguments, edit buffers, address)
  proof wire.pieces_are_in_block(buffers, memory, address, size)
  wire.scatter(buffers, data, edit memory)

  // Writing the data leaves the frame's block where it was.
  proof space.same_blocks_map_the_same(memory, empty, address, size)
  spec call = Call { signature, arguments, memory }
  proof frame_is_the_call(message, words, checked, call, buffers, address, size)
  proof the_rest_is_zeros(call, buffers, address, size)
  Frame { address, size, arguments, buffers }
}

// Returns the arguments as they're sent, so a pointer is its position in the frame.
fn read_arguments(signature: Signature, message: [u8]) -> List<Int> fails BadMessage {
  claim never panics
  claim succeeds == starts_a_request(message, signature)
  claim if succeeds { are_its_words(result, message, signature) }

  id = id_of(message)
  if id != signature.id { fail BadMessage.other_function(id) }

  List.filled_by(signature.parameters.size, parameter => {
    Int.wrap(message.le64(id_size + parameter * word_size) else fail BadMessage.wrong_size)
  })
}

// Sets each buffer's size, and returns where the header ends.
fn read_lengths(
  signature: Signature,
  message: [u8],
  arguments: [Int],
  edit buffers: [Buffer],
) -> Size fails BadMessage | BadArgument {
  proved require starts_a_request(message, signature)
    and are_its_words(arguments, message, signature)
  proved require are_the_pointers(buffers, signature, arguments)
  spec found = old buffers
  claim never panics
  claim succeeds == every i in 0..found.size { has_length(message, signature, found, i) }
  claim if succeeds {
    result == header_size(signature, buffers) and result <= message.size
  }

  claim if succeeds {
    every i, buffer in buffers {
      is_resized(buffer, found[i]) and is_measured(message, signature, buffers, i)
    }
  }

  var at: Size = id_size + arguments.size * word_size
  for index, edit buffer in buffers {
    invariant at == header_size(signature, found[..index]) and at <= message.size
    invariant every i, done in buffers[..index] {
      is_resized(done, found[i])
        and has_length(message, signature, found, i)
        and done.size == size_in(message, signature, found, i)
        and wants_its_input(done)
    }

    bad_length = BadArgument { parameter: buffer.parameter, problem: :bad_length }
    size = match source_of(buffer, arguments) {
      :given(length) => size_of(buffer, length) else fail bad_length
      :stored_at(_) =>
        size_of(buffer, Size.of(wire.next_word(message, edit at))) else fail bad_length

      // No argument gives a string's length, so it's the message that's wrong.
      :terminator => size_of(buffer, Size.of(wire.next_word(message, edit at)))
        else fail BadMessage.wrong_end(buffer.parameter)
    }

    set_size(edit buffer, size)
  }

  at
}

// The function goes by a stored length, so a larger one would send it past its buffer's end.
fn check_stored_lengths(buffers: [Buffer], data: [u8]) fails BadMessage {
  proved require layout.lays_out(buffers, data)
  proved require every buffer in buffers {
    if buffer.pointer.length is :stored_at(holder) { wire.can_hold(buffers, holder) }
  }

  claim never panics
  claim succeeds == every buffer in buffers { stores_its_length(buffer, buffers, data) }

  for buffer in buffers {
    :stored_at(holder) = buffer.pointer.length else continue
    wire.check_stored(buffers, data, holder, buffer.room(), buffer.parameter)
  }
}

// The function goes by a string's terminator, so without one it would run past its buffer's end.
// This comes before the other checks of the buffers, which a string of the wrong length may upset.
fn check_strings_in_data(arguments: [Int], buffers: [Buffer], data: [u8]) fails BadMessage {
  proved require layout.pieces_are_exact(buffers) and layout.offsets_are_exact(buffers)
  proved require layout.data_size(buffers) <= address_limit
  proved require every buffer in buffers {
    buffer.end() <= address_limit
      and wants_its_input(buffer)
      and has_its_limit(buffer.pointer, arguments)
      and not (is_string(buffer.pointer) and buffer.pointer.direction == :output)
  }

  spec is_whole = data.size == layout.data_size(buffers)
  claim never panics
  claim if is_whole {
    succeeds == every buffer in buffers {
      ends_its_string(buffer, buffers, data, terms.limit_of(buffer.pointer, arguments))
    }
  }

  for index, buffer in buffers {
    invariant every done in buffers[..index] {
      ends_its_string(done, buffers, data, terms.limit_of(done.pointer, arguments))
    }

    if not buffer.pointer.length.is_string() { continue }
    proof layout.wanted_bytes_are_in_data(buffers, index)
    bytes = data.slice(buffer.plan.offset, buffer.plan.offset + buffer.size)
      else fail BadMessage.wrong_size
    if measure_string(bytes, buffer.pointer, arguments) != buffer.room() {
      fail BadMessage.wrong_end(buffer.parameter)
    }
  }
}

// The gaps between buffers are allocated too, so a forged position could otherwise take all of the
// callee's memory, however small the function's buffers are.
fn check_spread(buffers: [Buffer]) fails BadMessage {
  proved require every buffer in buffers { buffer.end() <= address_limit }
  claim never panics
  claim succeeds == is_compact(buffers)

  var needed: i128 = 0
  for buffer in buffers { needed += buffer.size + alignment }

  if frame_size(buffers) > needed { fail BadMessage.spread_out }
}

fn frame_size(buffers: [Buffer]) -> Size {
  proved require every buffer in buffers { buffer.end() <= address_limit }
  claim never panics
  claim every buffer in buffers { buffer.end() <= result }
  claim result == 0 or any buffer in buffers { buffer.end() == result }

  var size = 0
  for buffer in buffers { size = max(size, buffer.start + buffer.size) }
  size
}

// Turns the positions in a frame into addresses.
fn move(edit arguments: [Int], edit buffers: [Buffer], frame: Address) {
  proved require layout.is_in_order(buffers)
  proved require every buffer in buffers {
    buffer.parameter < arguments.size and buffer.start + frame <= address_limit
  }

  claim never panics
  claim are_moved(old arguments, old buffers, arguments, buffers, frame)

  for edit buffer in buffers {
    buffer.start += frame
    arguments[buffer.parameter] = buffer.start
  }
}

pub fn id_of(message: [u8]) -> u32 fails BadMessage { message.le32(0) else fail :wrong_size }

// Returns a buffer of no size yet for each pointer that isn't null, in order of address. Without
// `inline`, a small call takes up to 4% more instructions.
inline fn find_buffers(signature: Signature, arguments: [Int]) -> List<Buffer> fails BadArgument {
  require arguments.size == signature.parameters.size
  claim never panics
  claim succeeds
    == every parameter in 0..arguments.size { can_find(signature, arguments, parameter) }
  claim if succeeds { are_the_pointers(result, signature, arguments) }
  claim if succeeds {
    every buffer in result { buffer.plan.position == buffer.start }
  }

  var buffers = List<Buffer>()
  for parameter, declared in signature.parameters {
    invariant layout.is_by_parameter(buffers)
    invariant every buffer in buffers {
      buffer.parameter < parameter and is_argument(buffer, signature, arguments)
    }

    // No pointer has been missed.
    invariant every done in 0..parameter {
      if arguments[done] != 0 and signature.parameters[done] is :pointer(_) {
        any buffer in buffers { buffer.parameter == done }
      }
    }

    :pointer(pointer) = declared else continue
    if arguments[parameter] == 0 { continue }
    start = Address.of(arguments[parameter]) else fail BadArgument { parameter, problem: :unmapped }
    if pointer.filled is :stored_at(holder) and arguments[holder] == 0 {
      fail BadArgument { parameter, problem: :no_count }
    }

    // Growing the list would take a tenth of a small call's time. A call with no buffers needs
    // none.
    if buffers.is_empty() { buffers.reserve(arguments.size - parameter) }

    is_length_returned = signature.returns_length_of(pointer)
    buffers.push(Buffer {
      parameter,
      pointer,
      is_length_returned,
      start,
      plan: Plan { position: start },
    })
  }

  layout.sort(edit buffers)
  buffers
}

fn check_exclusive(buffers: [Buffer]) fails BadArgument {
  proved require layout.is_sorted(buffers)
  claim succeeds == layout.keep_exclusives_apart(buffers)

  parameter = layout.find_shared_exclusive(buffers) else return
  fail BadArgument { parameter, problem: :overlaps }
}

// Returns the size of that many items, unless the buffer would then pass the last address.
inline fn size_of(buffer: Buffer, length: Int?) -> Int? {
  size = try length?.checked_mul(buffer.pointer.item_size)
  if size > address_limit - buffer.start { none } else { size }
}

// A request wants all of a buffer's bytes if it's an input, and otherwise none.
inline fn set_size(edit buffer: Buffer, size: Int) {
  buffer.size = size
  buffer.plan.wanted = if buffer.pointer.direction.is_sent { size } else { 0 }
}

// The claims are written in terms of these definitions, which are never compiled.

pub spec fn Frame.lies_in(self, memory: Space) -> Bool {
  memory.has_block(@address, @size) and every buffer in @buffers {
    @address <= buffer.start and buffer.end() <= @address + @size
  }
}

spec fn is_compact(buffers: [Buffer]) -> Bool {
  every buffer in buffers { buffer.end() <= layout.frame_limit(buffers) }
}

// A pointer that isn't null is an address, and has somewhere to store its count of filled items.
spec fn can_find(signature: Signature, arguments: [Int], parameter: Int) -> Bool {
  pointer = pointer_at(signature.parameters, parameter) else return true
  address = arguments.get(parameter) else 0
  address == 0
    or (0 < address <= address_limit
      and if pointer.filled is :stored_at(holder) {
        (arguments.get(holder) else 0) != 0
      } else {
        true
      })
}

// The message is the request for a call, as either side has it. That leaves none of its bytes open
// but the positions, which only have to keep the buffers' relations.
pub spec fn is_for(message: [u8], call: Call) -> Bool {
  opaque
  any buffers: List<Buffer> { is_laid_out(message, call, buffers) }
}

// The request's frame takes at most that many bytes.
pub spec fn fits_in(message: [u8], call: Call, room: Int) -> Bool {
  room >= 0 and every parameter in 0..call.arguments.size {
    call.pointer(parameter) is none
      or argument_in(message, parameter) + call.size(parameter) <= room
  }
}

// It's the request for some call of the function, whose frame takes at most that many bytes, and no
// more than its buffers need.
pub spec fn is_honest(message: [u8], signature: Signature, room: Int) -> Bool {
  opaque
  any call: Call {
    identical(call.signature, signature)
      and is_for(message, call)
      and fits_in(message, call, min(room, call.footprint()))
  }
}

// This is `is_for`, with the call's buffers named. Its data is each of their input bytes once, in
// order of address, and nothing else.
pub spec fn is_laid_out(message: [u8], call: Call, buffers: [Buffer]) -> Bool {
  data_at = header_size(call.signature, buffers)
  call.is_valid()
    and call.has_buffers(buffers)
    and data_at <= message.size
    and has_header(message, call.signature, call.arguments, buffers)
    and (every buffer in buffers { layout.is_well_placed(buffer) and wants_its_input(buffer) })
    and layout.keep_their_relations(buffers)
    and layout.pieces_are_exact(buffers)
    and wire.carries(message[data_at..], buffers, call.memory)
}

// It has the id, each value as it is, each pointer's position or 0, and each length that's stored
// or a string's.
spec fn has_header(
  message: [u8],
  signature: Signature,
  arguments: [Int],
  buffers: [Buffer],
) -> Bool {
  message.size >= header_size(signature, buffers)
    and little_endian(message[..4]) == signature.id
    and (every parameter, argument in arguments {
      is_moved(signature, arguments, parameter) or argument_in(message, parameter) == argument
    })
    and (every buffer in buffers {
      argument_in(message, buffer.parameter) == buffer.plan.position
    })
    and every i, buffer in buffers {
      if has_length_word(buffer) {
        wire.word(message, header_size(signature, buffers[..i])) == buffer.room()
      }
    }
}

spec fn is_header(header: [u8], signature: Signature, arguments: [Int], buffers: [Buffer]) -> Bool {
  header.size == header_size(signature, buffers)
    and has_header(header, signature, arguments, buffers)
}

spec fn is_moved(signature: Signature, arguments: [Int], parameter: Int) -> Bool {
  pointer_at(signature.parameters, parameter) is not none and (arguments.get(parameter) else 0) != 0
}

spec fn argument_in(message: [u8], parameter: Int) -> Int {
  wire.signed_word(message, 4 + 8 * parameter)
}

spec fn header_size(signature: Signature, buffers: [Buffer]) -> Int {
  4 + 8 * (signature.parameters.size + buffers.count(buffer => has_length_word(buffer)))
}

spec fn has_length_word(buffer: Buffer) -> Bool {
  buffer.pointer.length is :stored_at(_) or is_string(buffer.pointer)
}

spec fn wants_its_input(buffer: Buffer) -> Bool {
  buffer.plan.wanted == if buffer.pointer.direction == :output { 0 } else { buffer.size }
}
