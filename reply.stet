// The message from the callee to the caller. Its numbers are little-endian.
//
//   8 bytes        the function's result
//   8 bytes each   the count of filled items of each buffer that stores one, or that's filled
//                  through its terminator, in order of address
//   the rest       each filled output byte once, in order of address
//
// It has no addresses or positions. Where its bytes go is decided by the caller's own record of the
// call, so the most that a callee can do is lie about a count or a length. Nor does it have
// the terminators that the caller's side adds. After a negative result, it has neither a count nor
// any bytes for a buffer that's spared.

part proofs/added, proofs/honest_reply, proofs/reply, proofs/return

import ./layout { Buffer }
import ./signature { Signature }
import ./space { Fault, Space }
import ./terminator
import ./terms { Call }
import ./wire { BadMessage, word_size }

// A count of filled items, or a length that comes back, that's more than a buffer has room for. A
// string with no terminator claims one item more than its room, and so does text that leaves no
// room for the terminator that it gets.
pub data Overrun { parameter: Size, claimed: u64, room: Size }

Overrun is Shown {
  fn text(self) -> Text {
    "{@claimed} items are claimed for argument {@parameter}, which has room for {@room}"
  }
}

// What a reply claims about a buffer is up to the next three functions: which of its items come
// back, whether its stored length still fits it, and whether a terminator fits after its text. The
// callee checks the first two in its memory, and the caller checks all three before it writes.

// Which of a buffer's items come back.
type Extent =
  | nothing
  | whole
  // All of them, and one has to be a terminator, as in `strtok`'s string.
  | whole_string
  | by_result
  | stored_at(Size)
  | through_terminator

inline fn extent_of(buffer: Buffer, returned: Int) -> Extent {
  pointer = buffer.pointer
  if pointer.direction is :input { return :nothing }

  // `:all_unless_negative` is a shorter way to declare a spared buffer that comes back whole.
  if returned < 0 and (pointer.is_spared or pointer.filled is :all_unless_negative) {
    return :nothing
  }

  match pointer.filled {
    :all | :all_unless_negative => if pointer.length.is_string() { :whole_string } else { :whole }
    :by_result => :by_result
    :stored_at(holder) => :stored_at(holder)
    :through_terminator => :through_terminator
  }
}

// Returns the parameter that stores a buffer's length, if what's left there is a claim about it.
inline fn claimed_length_at(buffer: Buffer, returned: Int) -> Size? {
  if not buffer.is_length_returned or buffer.pointer.stores_needed_size { return none }
  :stored_at(holder) = buffer.pointer.length else return none
  if extent_of(buffer, returned) is :whole | :through_terminator { holder } else { none }
}

inline fn needs_terminator(buffer: Buffer, returned: Int) -> Bool {
  returned >= 0 and buffer.pointer.gets_terminator
}

// Whether the bytes that come back have to hold a count, a length or a string's end for it. Most
// calls have no such buffer, and skip those checks.
inline fn has_claims_in_data(buffer: Buffer, returned: Int) -> Bool {
  extent_of(buffer, returned) is :whole_string | :stored_at(_) | :through_terminator
    or claimed_length_at(buffer, returned) is not none
}

// The callee writes a reply.

// Appends the reply to a call that has returned in the callee's memory. A failure appends nothing.
// `found` is that memory as the function found it, after `since` allocations.
pub fn write(
  signature: Signature,
  arguments: [Int],
  edit buffers: [Buffer],
  found: ProofOnly<Space>,
  since: Int,
  memory: Space,
  returned: Int,
  edit message: List<u8>,
) fails Overrun | Fault {
  spec call = Call { signature, arguments, memory: found }
  proved require call.is_valid() and call.has_buffers(buffers) and since == found.allocations
  claim never panics
  claim if fails { message == old message }
  claim if call.is_mapped_in(memory) { succeeds == call.has_room(memory, returned) }
  claim if succeeds {
    message.starts_with(old message)
      and is_laid_out(message[(old message).size..], call, buffers, memory, returned)
  }

  claim if succeeds { call.fills_its_own_blocks(memory, returned) }

  count_in_memory(signature, arguments, edit buffers, found, memory, returned)
  data_size = layout.assign_pieces(edit buffers)

  // Without this step, the search is a long one, which a program that imports this may repeat.
  proof if call.is_mapped_in(memory) { wire.pieces_are_mapped(call, buffers, memory) }
  check_mapped(buffers, memory, since)
  proof strings_are_declared(call, buffers, memory, returned)
  if buffers.any(buffer => has_claims_in_data(buffer, returned)) {
    check_strings_in_memory(buffers, memory, returned)
    check_claimed_lengths_in_memory(signature, arguments, buffers, found, memory, returned)
  }

  message.reserve((1 + buffers.size) * word_size + data_size)
  put_header(buffers, returned, edit message)
  wire.gather(buffers, memory, edit message)
}

// Marks as wanted the bytes that the function has filled.
fn count_in_memory(
  signature: Signature,
  arguments: [Int],
  edit buffers: [Buffer],
  found: ProofOnly<Space>,
  memory: Space,
  returned: Int,
) fails Overrun | Fault {
  spec call = Call { signature, arguments, memory: found }
  proved require call.is_valid() and call.has_buffers(buffers)
  claim never panics
  claim if call.is_mapped_in(memory) and call.has_room(memory, returned) { succeeds }
  claim if succeeds {
    every i, buffer in buffers {
      buffer.is_same_argument((old buffers)[i])
        and buffer.plan.wanted == call.filled(buffer.parameter, memory, returned) <= buffer.size
    }
  }

  for index, edit buffer in buffers {
    invariant every i, done in buffers[..index] {
      done.is_same_argument((old buffers)[i])
        and done.plan.wanted == call.filled(done.parameter, memory, returned) <= done.size
    }

    prove terms.is_argument(buffer, signature, arguments)

    buffer.plan.wanted = match extent_of(buffer, returned) {
      :nothing => 0
      :whole | :whole_string => buffer.size
      :by_result => filled_size(buffer, u64(max(returned, 0)))
      :stored_at(holder) =>
        filled_size(buffer, wire.read_integer(signature, memory, arguments, holder))
      :through_terminator => filled_size(buffer, count_string_in_memory(buffer, memory))
    }
  }
}

// Counts a buffer's items through its first terminator, or one more than its room if it has none.
fn count_string_in_memory(buffer: Buffer, memory: Space) -> u64 fails Fault {
  claim never panics
  claim succeeds == memory.is_mapped(buffer.start, buffer.size)
  claim if succeeds {
    result == if buffer.size == 0 { 0 } else { string_left(buffer, memory) }
  }

  if buffer.size == 0 { return 0 }
  bytes = memory.read(buffer.start, buffer.size)
  proof {
    terminator.count_is_in_the_bytes(bytes, buffer.pointer.item_size)
    space.string_is_its_bytes(
      memory,
      buffer.start,
      bytes,
      buffer.pointer.item_size,
      buffer.room() + 1,
    )
  }

  u64(terminator.count_through(bytes, buffer.pointer.item_size))
}

// The caller goes by a string's terminator, so without one it would run past its buffer's end. The
// callee has already counted each string that doesn't come back whole.
fn check_strings_in_memory(buffers: [Buffer], memory: Space, returned: Int) fails Overrun | Fault {
  proved require every buffer in buffers {
    not is_whole_string(buffer, returned) or buffer.size > 0
  }

  claim never panics
  claim succeeds == every buffer in buffers {
    not is_whole_string(buffer, returned)
      or (memory.is_mapped(buffer.start, buffer.size)
        and string_left(buffer, memory) <= buffer.room())
  }

  for buffer in buffers {
    if extent_of(buffer, returned) is :whole_string {
      check_room(buffer, count_string_in_memory(buffer, memory))
    }
  }
}

// A caller may go by the length that a function leaves, too.
fn check_claimed_lengths_in_memory(
  signature: Signature,
  arguments: [Int],
  buffers: [Buffer],
  found: ProofOnly<Space>,
  memory: Space,
  returned: Int,
) fails Overrun | Fault {
  spec call = Call { signature, arguments, memory: found }
  proved require call.is_valid() and call.has_buffers(buffers)
  claim never panics
  claim if succeeds {
    every buffer in buffers { call.length_fits(buffer.parameter, memory, returned) }
  }

  claim if call.is_mapped_in(memory) and call.has_room(memory, returned) { succeeds }

  for buffer in buffers {
    proof room_is_the_length(call, buffer, returned)
    holder = claimed_length_at(buffer, returned) else continue
    check_room(buffer, wire.read_integer(signature, memory, arguments, holder))
  }
}

fn put_header(buffers: [Buffer], returned: Int, edit message: List<u8>) {
  proved require count_no_input(buffers)
  spec at = (old message).size
  claim never panics
  claim message.starts_with(old message) and message.size == at + header_size(buffers, returned)
  claim has_header(message[at..], buffers, returned)

  message.put_le_i64(returned)
  spec head = message
  for index, buffer in buffers {
    invariant message.size == at + header_size(buffers[..index], returned)
      and message.starts_with(head)
    invariant every i, done in buffers[..index] {
      if has_count_word(done, returned) {
        at + header_size(buffers[..i], returned) + 8 <= message.size
          and wire.word(message, at + header_size(buffers[..i], returned)) == done.wanted_items()
      }
    }

    if extent_of(buffer, returned) is :stored_at(_) | :through_terminator {
      message.put_le64(u64(buffer.wanted_items()))
    }
  }
}

// The caller reads one.

// Copies a reply's bytes into the caller's memory, and returns the function's result.
pub fn apply(
  call: ProofOnly<Call>,
  since: Int,
  edit buffers: [Buffer],
  message: [u8],
  edit memory: Space,
) -> Int fails BadMessage | Overrun | Fault {
  proved require call.is_valid() and call.has_buffers(buffers) and since == call.memory.allocations
  claim never panics
  claim if fails { identical(memory, old memory) }
  claim every address: Int {
    (old memory).is_mapped_since(address, 1, since) or memory.agrees_at(old memory, address)
  }

  claim if succeeds { is_laid_out(message, call, buffers, memory, result) }
  claim if succeeds {
    every address: Int {
      call.is_filled(address, memory, result)
        or call.is_added(address, memory, result)
        or memory.agrees_at(old memory, address)
    }
  }

  claim if succeeds {
    call.terminators_fit(memory, result) and every address: Int {
      if call.is_added(address, memory, result) { memory.byte_at(address) == 0 }
    }
  }

  claim if is_honest(message, call) and call.is_mapped_in(old memory) { succeeds }

  (returned, data) = read(call, message, edit buffers)
  proof reply_can_be_checked(message, call, buffers, memory)
  if buffers.any(buffer => has_claims_in_data(buffer, returned)) {
    check_stored_counts(buffers, data, returned)
    check_strings_in_data(buffers, data, returned)
    check_claimed_lengths_in_data(buffers, data, returned)
  }

  check_mapped(buffers, memory, since)

  // This is the last stage that can fail, and it does so before anything is written.
  if buffers.any(buffer => needs_terminator(buffer, returned)) {
    check_terminators(buffers, data)
    add_terminators(buffers, since, edit memory)
  }

  spec terminated = memory
  wire.scatter(buffers, data, edit memory)
  proof reply_is_in_memory(message, call, buffers, terminated, memory)
  returned
}

// Returns the function's result and the reply's data, and lays the buffers out in that data.
fn read(call: ProofOnly<Call>, message: [u8], edit buffers: [Buffer]) -> (Int, [u8])
    fails BadMessage | Overrun {
  proved require call.is_valid() and call.has_buffers(buffers)
  claim never panics
  claim if is_honest(message, call) { succeeds }
  claim if succeeds {
    is_read(message, call, buffers)
      and result.0 == wire.signed_word(message, 0)
      and result.1 == message[header_size(buffers, wire.signed_word(message, 0))..]
  }

  proof if is_honest(message, call) { honest_counts_are_read(message, call, buffers) }
  (returned, data_at) = read_header(message, edit buffers)
  data = message[data_at..]
  spec counted = buffers
  data_size = layout.assign_pieces(edit buffers)
  proof {
    same_headers(counted, buffers, returned)
    if is_honest(message, call) { honest_data_is_accepted(message, call, buffers) }
  }

  if data_size != data.size { fail BadMessage.wrong_size }
  (returned, data)
}

// Marks as wanted the bytes that the reply says are filled. Returns the function's result, and
// where the header ends.
fn read_header(message: [u8], edit buffers: [Buffer]) -> (Int, Size) fails BadMessage | Overrun {
  proved require count_no_input(buffers)
  spec given = old buffers
  claim never panics
  claim succeeds
    == (message.size >= 8 and every i in 0..given.size { has_count(message, given, i) })
  claim every i, buffer in buffers { buffer.is_same_argument(given[i]) }

  claim if succeeds {
    result.0 == wire.signed_word(message, 0)
      and result.1 == header_size(buffers, wire.signed_word(message, 0))
      and are_counted(message, buffers)
  }

  var at: Size = 0
  returned = Int.wrap(wire.next_word(message, edit at))
  for index, edit buffer in buffers {
    invariant at == header_size(given[..index], returned) and at <= message.size
    invariant every i, done in buffers[..index] {
      done.is_same_argument(given[i])
        and has_count(message, given, i)
        and done.plan.wanted == filled_in(message, given, i)
    }

    buffer.plan.wanted = match extent_of(buffer, returned) {
      :nothing => 0
      :whole | :whole_string => buffer.size
      :by_result => filled_size(buffer, u64(max(returned, 0)))
      :stored_at(_) | :through_terminator => filled_size(buffer, wire.next_word(message, edit at))
    }
  }

  proof same_headers(given, buffers, returned)
  (returned, at)
}

// The caller goes by a stored count, so a larger one would send it past its buffer's end.
fn check_stored_counts(buffers: [Buffer], data: [u8], returned: Int) fails BadMessage {
  proved require layout.lays_out(buffers, data) and count_no_input(buffers)
  proved require every buffer in buffers {
    if buffer.pointer.filled is :stored_at(holder) { wire.can_hold(buffers, holder) }
  }

  claim never panics
  claim succeeds == every buffer in buffers { stores_its_count(buffer, buffers, data, returned) }

  for buffer in buffers {
    :stored_at(holder) = extent_of(buffer, returned) else continue
    wire.check_stored(buffers, data, holder, buffer.wanted_items(), buffer.parameter)
  }
}

// A string that comes back whole needs a terminator, and any other has to end at its first one.
fn check_strings_in_data(buffers: [Buffer], data: [u8], returned: Int) fails BadMessage | Overrun {
  proved require layout.lays_out(buffers, data)
  claim never panics
  claim succeeds == every buffer in buffers { holds_its_string(buffer, buffers, data, returned) }

  for index, buffer in buffers {
    proof layout.wanted_bytes_are_in_data(buffers, index)
    match extent_of(buffer, returned) {
      :whole_string => check_room(buffer, u64(count_string_in_data(buffer, data)))
      :through_terminator if buffer.size > 0 => {
        if count_string_in_data(buffer, data) != buffer.wanted_items() {
          fail BadMessage.wrong_end(buffer.parameter)
        }
      }
      else => {}
    }
  }
}

fn count_string_in_data(buffer: Buffer, data: [u8]) -> Int {
  terminator.count_through(
    data[buffer.plan.offset..buffer.plan.offset + buffer.plan.wanted],
    buffer.pointer.item_size,
  )
}

// A caller may go by the length that a function leaves, so it has to fit its buffer.
fn check_claimed_lengths_in_data(buffers: [Buffer], data: [u8], returned: Int) fails Overrun {
  proved require layout.lays_out(buffers, data)
  proved require every buffer in buffers { has_its_length(buffer, buffers) }
  claim never panics
  claim succeeds == every buffer in buffers { leaves_room(buffer, buffers, data, returned) }

  for buffer in buffers {
    holder = claimed_length_at(buffer, returned) else continue
    length = wire.integer_in(buffers, data, holder) else panic("pack refuses a null length")
    prove wire.stores(data, buffers, holder, length)
    check_room(buffer, length)
  }
}

// A terminator has to fit in its buffer. If another argument fills its place, that has to be with
// zeros, or the caller would lose either that output or the string's end.
fn check_terminators(buffers: [Buffer], data: [u8]) fails Overrun {
  proved require layout.is_sorted(buffers) and layout.lays_out(buffers, data)
  proved require every buffer in buffers { has_whole_items(buffer) }
  claim never panics
  claim succeeds == every buffer in buffers { has_its_place(buffer, buffers, data) }

  for index, buffer in buffers {
    invariant every done in buffers[..index] { has_its_place(done, buffers, data) }

    if not buffer.pointer.gets_terminator { continue }
    count = buffer.wanted_items()
    check_room(buffer, u64(count + 1))

    end = buffer.start + buffer.plan.wanted + buffer.pointer.item_size
    to = layout.offset_in_data(buffers, data, end)
    proof {
      layout.wanted_bytes_are_consecutive(buffers, index, buffer.plan.wanted)
      layout.offsets_are_in_order(buffers, buffer.start + buffer.plan.wanted, end)
      layout.offset_is_in_data(buffers, end)
    }

    if data[buffer.plan.offset + buffer.plan.wanted..to].any(byte => byte != 0) {
      fail Overrun { parameter: buffer.parameter, claimed: u64(count + 1), room: count }
    }
  }
}

// Writes a terminator after the wanted bytes of each buffer that gets one. A failure writes none.
fn add_terminators(buffers: [Buffer], since: Int, edit memory: Space) fails Fault {
  proved require every buffer in buffers {
    buffer.start + buffer.plan.wanted <= space.address_limit
  }

  claim never panics
  claim succeeds == every buffer in buffers { place_is_mapped(buffer, old memory, since) }
  claim if fails { identical(memory, old memory) }
  claim memory.has_blocks_of(old memory)
  claim if wire.are_mapped(buffers, old memory) { wire.are_mapped(buffers, memory) }
  claim if succeeds {
    every address: Int {
      memory.byte_at(address)
        == if is_in_a_terminator(buffers, address) { 0 } else { (old memory).byte_at(address) }
    }
  }

  claim every address: Int {
    (old memory).is_mapped_since(address, 1, since) or memory.agrees_at(old memory, address)
  }

  // With a count of 0, nothing else has checked that the buffer is still there.
  for buffer in buffers {
    if not buffer.pointer.gets_terminator { continue }
    address = buffer.start + buffer.plan.wanted
    size = buffer.pointer.item_size
    if not memory.still_has(address, size, since) { fail Fault { address, size } }
  }

  for index, buffer in buffers {
    invariant memory.has_blocks_of(old memory) and every address: Int {
      memory.byte_at(address)
        == if is_in_a_terminator(buffers[..index], address) {
          0
        } else {
          (old memory).byte_at(address)
        }
    }

    if not buffer.pointer.gets_terminator { continue }
    zeros = List.filled(buffer.pointer.item_size, u8(0))
    proof space.same_blocks_map_the_same(
      memory,
      old memory,
      buffer.start + buffer.plan.wanted,
      zeros.size,
    )
    memory.write(buffer.start + buffer.plan.wanted, zeros) catch _ {
      panic("the terminators' places were checked to be mapped")
    }
  }
}

// Both sides make these checks.

fn check_room(buffer: Buffer, claimed: u64) fails Overrun {
  room = buffer.room()
  if claimed > u64(room) { fail Overrun { parameter: buffer.parameter, claimed, room } }
}

// Returns the size of that many items, which have to fit in the buffer.
inline fn filled_size(buffer: Buffer, count: u64) -> Int fails Overrun {
  check_room(buffer, count)
  Int(count) * buffer.pointer.item_size
}

// Either side may have freed a block while the call was under way, and allocated another there.
inline fn check_mapped(buffers: [Buffer], memory: Space, since: Int) fails Fault {
  claim succeeds == wire.are_mapped_since(buffers, memory, since)
  claim if succeeds { wire.are_mapped(buffers, memory) }

  for buffer in buffers {
    if not memory.still_has(buffer.piece().start, buffer.piece().size, since) {
      fail Fault { address: buffer.piece().start, size: buffer.piece().size }
    }
  }
}

// The claims are written in terms of these definitions, which are never compiled.

// The message is the reply to a call, as either side has it, that returned that result and left
// memory as `after` is. That leaves none of its bytes open.
pub spec fn is_for(message: [u8], call: Call, after: Space, returned: Int) -> Bool {
  opaque
  any buffers: List<Buffer> { is_laid_out(message, call, buffers, after, returned) }
}

// It's the reply of some callee that was given the caller's call, and left room for the terminators
// that are to be added.
pub spec fn is_honest(message: [u8], near: Call) -> Bool {
  opaque
  any far: Call {
    any left: Space {
      near.has_shape_of(far)
        and is_for(message, far, left, wire.signed_word(message, 0))
        and far.terminators_fit(left, wire.signed_word(message, 0))
    }
  }
}

// This is `is_for`, with the call's buffers named. Its data is each of their filled bytes once, in
// order of address, and nothing else.
spec fn is_laid_out(
  message: [u8],
  call: Call,
  buffers: [Buffer],
  after: Space,
  returned: Int,
) -> Bool {
  call.is_valid()
    and call.has_buffers(buffers)
    and call.has_room(after, returned)
    and has_header(message, buffers, returned)
    and (every buffer in buffers {
      buffer.plan.wanted == call.filled(buffer.parameter, after, returned)
    })
    and layout.pieces_are_exact(buffers)
    and wire.carries(message[header_size(buffers, returned)..], buffers, after)
}

// It has the result, and each count that's stored or a string's, unless its buffer is spared.
spec fn has_header(message: [u8], buffers: [Buffer], returned: Int) -> Bool {
  message.size >= header_size(buffers, returned)
    and wire.signed_word(message, 0) == returned
    and every i, buffer in buffers {
      if has_count_word(buffer, returned) {
        wire.word(message, header_size(buffers[..i], returned)) == buffer.wanted_items()
      }
    }
}

spec fn header_size(buffers: [Buffer], returned: Int) -> Int {
  8 + 8 * buffers.count(buffer => has_count_word(buffer, returned))
}

spec fn has_count_word(buffer: Buffer, returned: Int) -> Bool {
  buffer.pointer.filled is :stored_at(_) | :through_terminator
    and not (returned < 0 and buffer.pointer.is_spared)
}
