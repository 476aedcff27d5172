// The terms in which claims describe a call. None of this is compiled. It goes by the declarations
// and by what's in memory, and takes nothing from the code that it judges.

part proofs/terms

import ./layout { Buffer }
import ./signature { Pointer, Signature, has_length_both_ways, is_string, pointer_at }
import ./space { Space, address_limit }

// A call as one side has it, with that side's memory as it is when the call begins.
pub spec data Call { signature: Signature, arguments: List<Int>, memory: Space }

pub spec fn Call.argument(self, parameter: Int) -> Int { @arguments.get(parameter) else 0 }

// Returns the declaration of an argument that's a pointer, unless it's null.
pub spec fn Call.pointer(self, parameter: Int) -> Pointer? {
  if @argument(parameter) == 0 { none } else { pointer_at(@signature.parameters, parameter) }
}

// The integer that an argument points to.
pub spec fn Call.stored(self, holder: Int, memory: Space) -> Int {
  memory.integer_at(@argument(holder), @signature.item_size(holder))
}

// How many bytes an argument points to, by its declared length.
pub spec fn Call.size(self, parameter: Int) -> Int {
  pointer = @pointer(parameter) else return 0
  pointer.item_size * match pointer.length {
    :fixed(count) => Int(count)
    :argument(index) => @argument(index)
    :argument_plus_one(index) => @argument(index) + 1
    :stored_at(holder) => @stored(holder, @memory)
    :terminated | :terminated_within(_) =>
      @memory.string_length(@argument(parameter), pointer.item_size, limit_of(pointer, @arguments))
  }
}

// The most items that a string may have. No space has room for 2^64 - 1, so that's no limit.
pub spec fn limit_of(pointer: Pointer, arguments: [Int]) -> Int {
  match pointer.length {
    :terminated_within(:fixed(count)) => Int(count)
    :terminated_within(:argument(index)) => {
      value = arguments.get(index) else 0
      if value < 0 { value + (1 << 64) } else { value }
    }
    else => (1 << 64) - 1
  }
}

pub spec fn Call.end(self, parameter: Int) -> Int { @argument(parameter) + @size(parameter) }

// The most memory that the call may take in the callee: its buffers, and 64 bytes for each.
pub spec fn Call.footprint(self) -> Int {
  range_list(0, @arguments.size).sum(parameter => @footprint_of(parameter))
}

spec fn Call.footprint_of(self, parameter: Int) -> Int {
  if @pointer(parameter) is none { 0 } else { @size(parameter) + 64 }
}

// Each buffer is in memory for all of its length, and no exclusive one shares a byte.
pub spec fn Call.is_valid(self) -> Bool {
  @arguments.size == @signature.parameters.size
    and (every parameter in 0..@arguments.size { @can_pass(parameter) })
    and every a in 0..@arguments.size {
      every b in 0..@arguments.size { not @clashes(a, b) }
    }
}

pub spec fn Call.can_pass(self, parameter: Int) -> Bool {
  pointer = @pointer(parameter) else return true
  0 < @argument(parameter) <= @end(parameter) <= address_limit
    and @memory.is_mapped(@argument(parameter), @size(parameter))
    and (if pointer.length is :argument_plus_one(index) { @argument(index) >= 0 } else { true })
    and (if pointer.length is :stored_at(holder) { @argument(holder) != 0 } else { true })
    and (if pointer.filled is :stored_at(holder) { @argument(holder) != 0 } else { true })
}

pub spec fn Call.clashes(self, a: Int, b: Int) -> Bool {
  a != b
    and @pointer(a) is some(pointer)
    and pointer.is_exclusive
    and max(@argument(a), @argument(b)) < min(@end(a), @end(b))
}

pub spec fn Call.covers(self, parameter: Int, address: Int) -> Bool {
  @argument(parameter) <= address < @end(parameter)
}

pub spec fn Call.is_input(self, address: Int) -> Bool {
  any parameter in 0..@arguments.size {
    @pointer(parameter) is some(pointer)
      and pointer.direction != :output
      and @covers(parameter, address)
  }
}

pub spec fn Call.is_output(self, address: Int) -> Bool {
  any parameter in 0..@arguments.size {
    @pointer(parameter) is some(pointer)
      and pointer.direction != :input
      and @covers(parameter, address)
  }
}

pub spec fn Call.has_zeros_outside_input(self) -> Bool {
  every parameter in 0..@arguments.size {
    every address in @argument(parameter)..@end(parameter) {
      @is_input(address) or @memory.byte_at(address) == 0
    }
  }
}

// The function has failed, and the argument is declared as spared by that.
pub spec fn Call.spares(self, parameter: Int, returned: Int) -> Bool {
  returned < 0 and @pointer(parameter) is some(pointer) and pointer.is_spared
}

// How many of an argument's bytes go back, given the function's result and the memory after it.
pub spec fn Call.filled(self, parameter: Int, after: Space, returned: Int) -> Int {
  pointer = @pointer(parameter) else return 0
  if pointer.direction == :input or @spares(parameter, returned) { return 0 }
  match pointer.filled {
    :all => @size(parameter)
    :all_unless_negative => if returned >= 0 { @size(parameter) } else { 0 }
    :by_result => pointer.item_size * max(returned, 0)
    :stored_at(holder) => pointer.item_size * @stored(holder, after)
    :through_terminator => if @size(parameter) == 0 {
      0
    } else {
      pointer.item_size * @string_left(parameter, after)
    }
  }
}

// How many items a buffer has through its first terminator, or one more than its room if none.
pub spec fn Call.string_left(self, parameter: Int, after: Space) -> Int {
  pointer = @pointer(parameter) else return 0
  room = @size(parameter) / pointer.item_size
  after.string_length(@argument(parameter), pointer.item_size, room + 1)
}

pub spec fn Call.is_filled(self, address: Int, after: Space, returned: Int) -> Bool {
  any parameter in 0..@arguments.size {
    0 <= address - @argument(parameter) < @filled(parameter, after, returned)
  }
}

// The byte is filled by an argument that isn't declared as spared, or `:all_unless_negative`.
pub spec fn Call.is_filled_by_another(self, address: Int, after: Space, returned: Int) -> Bool {
  any parameter in 0..@arguments.size {
    @pointer(parameter) is some(pointer)
      and not pointer.is_spared
      and pointer.filled != :all_unless_negative
      and 0 <= address - @argument(parameter) < @filled(parameter, after, returned)
  }
}

// Each buffer that comes back and has a stored count, a stored length or a terminator is spared.
pub spec fn Call.spares_all_that_can_overrun(self) -> Bool {
  every parameter in 0..@arguments.size {
    if @pointer(parameter) is some(pointer) and pointer.direction != :input {
      pointer.is_spared
        or (pointer.length is :fixed(_) | :argument(_) | :argument_plus_one(_)
          and pointer.filled is :all | :all_unless_negative | :by_result)
    }
  }
}

// Returns the integer that tells the caller how far to read a buffer that comes back whole or
// through its terminator, if there is one. It's the buffer's stored length, if that goes both ways
// and isn't a needed size.
pub spec fn Call.claimed_length_at(self, parameter: Int, returned: Int) -> Size? {
  pointer = @pointer(parameter) else return none
  :stored_at(holder) = pointer.length else return none
  if pointer.stores_needed_size or @spares(parameter, returned) { return none }
  is_claim = pointer.direction != :input
    and (pointer.filled is :all | :through_terminator
      or (pointer.filled == :all_unless_negative and returned >= 0))
  if is_claim and has_length_both_ways(pointer, @signature.parameters) { holder } else { none }
}

// That length is no more than it was when the call began.
pub spec fn Call.length_fits(self, parameter: Int, after: Space, returned: Int) -> Bool {
  holder = @claimed_length_at(parameter, returned) else return true
  @stored(holder, after) <= @stored(holder, @memory)
}

// A string that comes back whole still has a terminator somewhere.
pub spec fn Call.string_fits(self, parameter: Int, after: Space, returned: Int) -> Bool {
  pointer = @pointer(parameter) else return true
  if @spares(parameter, returned) { return true }
  if is_string(pointer) and pointer.direction == :both and pointer.filled == :all {
    pointer.item_size * @string_left(parameter, after) <= @size(parameter)
  } else {
    true
  }
}

// No count, stored or returned, is more than its buffer has room for, and nor is a claimed length
// or a string.
pub spec fn Call.has_room(self, after: Space, returned: Int) -> Bool {
  every parameter in 0..@arguments.size {
    @filled(parameter, after, returned) <= @size(parameter)
      and @length_fits(parameter, after, returned)
      and @string_fits(parameter, after, returned)
  }
}

// How many bytes the terminator has that's added after an argument's filled ones, or 0 for none.
pub spec fn Call.added(self, parameter: Int, returned: Int) -> Int {
  pointer = @pointer(parameter) else return 0
  if pointer.gets_terminator and returned >= 0 { pointer.item_size } else { 0 }
}

pub spec fn Call.filled_end(self, parameter: Int, after: Space, returned: Int) -> Int {
  @argument(parameter) + @filled(parameter, after, returned)
}

// The byte is part of a terminator that's added.
pub spec fn Call.is_added(self, address: Int, after: Space, returned: Int) -> Bool {
  any parameter in 0..@arguments.size {
    0 <= address - @filled_end(parameter, after, returned) < @added(parameter, returned)
  }
}

// An added terminator would lie within its buffer, and wouldn't change any byte that's filled.
pub spec fn Call.terminator_fits(self, parameter: Int, after: Space, returned: Int) -> Bool {
  start = @filled_end(parameter, after, returned)
  end = start + @added(parameter, returned)
  end <= @end(parameter) and every address in start..end {
    not @is_filled(address, after, returned) or after.byte_at(address) == 0
  }
}

pub spec fn Call.terminators_fit(self, after: Space, returned: Int) -> Bool {
  opaque
  every parameter in 0..@arguments.size { @terminator_fits(parameter, after, returned) }
}

// These two say where a string ends without measuring it, so that they can judge the terms above.

// One of the buffer's items is a terminator.
pub spec fn Call.has_terminator(self, parameter: Int, memory: Space) -> Bool {
  opaque
  width = @signature.item_size(parameter)
  any item in 0..@size(parameter) {
    (item + 1) * width <= @size(parameter)
      and memory.has_terminator_at(@argument(parameter) + item * width, width)
  }
}

// None of the buffer's first `size` bytes lies beyond a terminator.
pub spec fn Call.stops_at_terminator(self, parameter: Int, size: Int, memory: Space) -> Bool {
  opaque
  width = @signature.item_size(parameter)
  every item in 0..size {
    size <= (item + 1) * width
      or not memory.has_terminator_at(@argument(parameter) + item * width, width)
  }
}

// A measured string has a terminator or reaches its limit, and has no byte beyond either.
pub spec fn Call.sends_just_its_string(self, parameter: Int) -> Bool {
  opaque
  pointer = @pointer(parameter) else return true
  if not is_string(pointer) { return true }
  most = pointer.item_size * limit_of(pointer, @arguments)
  (@has_terminator(parameter, @memory) or @size(parameter) == most)
    and @size(parameter) <= most
    and @stops_at_terminator(parameter, @size(parameter), @memory)
}

// A string that comes back has a terminator if it has any room. If it's filled through that, no
// byte beyond it is filled.
pub spec fn Call.returns_just_its_string(
  self,
  parameter: Int,
  after: Space,
  returned: Int,
) -> Bool {
  opaque
  pointer = @pointer(parameter) else return true
  if @spares(parameter, returned) { return true }
  if pointer.filled == :through_terminator {
    (@has_terminator(parameter, after) or @size(parameter) == 0)
      and @stops_at_terminator(parameter, @filled(parameter, after, returned), after)
  } else {
    pointer.direction == :input or not is_string(pointer) or @has_terminator(parameter, after)
  }
}

// Every buffer is still in memory, in the block that it was in when the call began.
pub spec fn Call.is_mapped_in(self, after: Space) -> Bool {
  every parameter in 0..@arguments.size {
    after.is_mapped_since(@argument(parameter), @size(parameter), @memory.allocations)
  }
}

// No filled byte is in a block that was allocated after the call began.
pub spec fn Call.fills_its_own_blocks(self, after: Space, returned: Int) -> Bool {
  every address: Int {
    if @is_filled(address, after, returned) {
      after.is_mapped_since(address, 1, @memory.allocations)
    }
  }
}

// There's one buffer for each pointer that isn't null, with its address and its declared size.
pub spec fn Call.has_buffers(self, buffers: [Buffer]) -> Bool {
  are_the_pointers(buffers, @signature, @arguments)
    and every buffer in buffers { buffer.size == @size(buffer.parameter) }
}

// This is `has_buffers` without the sizes.
pub spec fn are_the_pointers(buffers: [Buffer], function: Signature, arguments: [Int]) -> Bool {
  arguments.size == function.parameters.size
    and layout.is_in_order(buffers)
    and (every buffer in buffers { is_argument(buffer, function, arguments) })
    and every parameter, argument in arguments {
      if argument != 0 and function.parameters[parameter] is :pointer(_) {
        any buffer in buffers { buffer.parameter == parameter }
      }
    }
}

pub spec fn is_argument(buffer: Buffer, function: Signature, arguments: [Int]) -> Bool {
  pointer_at(function.parameters, buffer.parameter) == buffer.pointer
    and buffer.is_length_returned == has_length_both_ways(buffer.pointer, function.parameters)
    and arguments.get(buffer.parameter) == some(Int(buffer.start))
    and buffer.start != 0
}

// The rest compare the caller's side of a call, which is `self`, with the callee's.

// Values and nulls are the same, and buffers have their sizes, alignments and relations.
pub spec fn Call.has_shape_of(self, far: Call) -> Bool {
  identical(far.signature, @signature)
    and (every parameter in 0..@arguments.size { @keeps_argument(far, parameter) })
    and every low in 0..@arguments.size {
      every high in 0..@arguments.size { @keeps_relation(far, low, high) }
    }
}

pub spec fn Call.keeps_argument(self, far: Call, parameter: Int) -> Bool {
  if @pointer(parameter) is none { return far.argument(parameter) == @argument(parameter) }
  far.argument(parameter) != 0
    and far.argument(parameter) % 64 == @argument(parameter) % 64
    and far.size(parameter) == @size(parameter)
}

// Buffers that overlap or touch keep their exact distance, and others stay apart and in order.
pub spec fn Call.keeps_relation(self, far: Call, low: Int, high: Int) -> Bool {
  if @pointer(low) is none or @pointer(high) is none or @argument(high) < @argument(low) {
    return true
  }

  if @argument(high) <= @end(low) {
    far.argument(high) - far.argument(low) == @argument(high) - @argument(low)
  } else {
    far.argument(high) > far.end(low)
  }
}

// The callee's buffers hold the caller's input bytes, and zeros in place of any others.
pub spec fn Call.has_input_in(self, far: Call) -> Bool {
  every parameter in 0..@arguments.size {
    every offset in 0..@size(parameter) {
      address = @argument(parameter) + offset
      far.memory.byte_at(far.argument(parameter) + offset)
        == if @is_input(address) { @memory.byte_at(address) } else { 0 }
    }
  }
}

// The caller's memory `after` the call has each byte that the callee filled, as that `left` it.
pub spec fn Call.has_output_of(self, after: Space, far: Call, left: Space, returned: Int) -> Bool {
  every parameter in 0..@arguments.size {
    filled = far.filled(parameter, left, returned)
    @filled(parameter, after, returned) == filled and every offset in 0..filled {
      after.byte_at(@argument(parameter) + offset) == left.byte_at(far.argument(parameter) + offset)
    }
  }
}
