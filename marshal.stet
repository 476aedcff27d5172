// Copies a call's pointer arguments into one message, and copies the results back.

pub module

import ./layout { Buffer }
import ./reply
import ./request
import ./signature
import ./space
import ./terms
import ./wire

pub type Space = space.Space
pub type Address = space.Address
pub type Fault = space.Fault
pub type OutOfMemory = space.OutOfMemory

pub type Signature = signature.Signature
pub type Parameter = signature.Parameter
pub type Pointer = signature.Pointer
pub type Direction = signature.Direction
pub type Length = signature.Length
pub type Limit = signature.Limit
pub type Filled = signature.Filled
pub type ItemSize = signature.ItemSize
pub type BadSignature = signature.BadSignature
pub type Mistake = signature.Mistake

pub type BadArgument = request.BadArgument
pub type Problem = request.Problem
pub type BadMessage = wire.BadMessage
pub type Overrun = reply.Overrun

// Declares a pointer to bytes that the callee reads.
pub fn input(length: Length, item_size: ItemSize = 1) -> Parameter {
  :pointer(Pointer { direction: :input, length, item_size })
}

// Declares a pointer to bytes that the callee writes. It finds zeros there.
pub fn output(length: Length, filled: Filled = :all, item_size: ItemSize = 1) -> Parameter {
  :pointer(Pointer { direction: :output, length, filled, item_size })
}

// Declares a pointer to bytes that the callee reads and writes.
pub fn both(length: Length, filled: Filled = :all, item_size: ItemSize = 1) -> Parameter {
  :pointer(Pointer { direction: :both, length, filled, item_size })
}

// Declares a pointer to one unsigned little-endian integer, such as a `size_t *`. If its width in
// bytes is 1, 2, 4 or 8, other parameters can name it with `:stored_at`.
pub fn integer(direction: Direction, width: ItemSize) -> Parameter {
  :pointer(Pointer { direction, length: :fixed(1), item_size: width })
}

// Declares that a pointer's buffer shares no byte with another argument's, like C's `restrict`.
// Both sides refuse a call in which it does.
pub fn exclusive(parameter: Parameter) -> Parameter {
  require parameter is :pointer(_)

  :pointer(pointer) = parameter else panic("only a pointer can be exclusive")
  :pointer(Pointer { ..pointer, is_exclusive: true })
}

// Declares that the function may leave the size that it needed in a buffer's stored length, as
// `getsockname` does. That number then comes back unchecked, so it isn't safe to read up to.
pub fn stores_needed_size(parameter: Parameter) -> Parameter {
  require parameter is :pointer(_)

  :pointer(pointer) = parameter else panic("only a pointer has a size")
  :pointer(Pointer { ..pointer, stores_needed_size: true })
}

// Declares that a buffer that's filled by the result or a stored count gets a terminator after its
// filled items, unless the result is negative. `finish` adds it, and fails if it has no room.
pub fn gets_terminator(parameter: Parameter) -> Parameter {
  require parameter is :pointer(_)

  :pointer(pointer) = parameter else panic("only a pointer can get a terminator")
  :pointer(Pointer { ..pointer, gets_terminator: true })
}

// Declares that after a negative result, nothing is copied back for an output or a buffer that goes
// both ways. Its count, its stored length and its terminator aren't checked then, so such a number
// isn't safe to read up to.
pub fn spared_by_failure(parameter: Parameter) -> Parameter {
  require parameter is :pointer(_)

  :pointer(pointer) = parameter else panic("only a pointer can be spared")
  :pointer(Pointer { ..pointer, is_spared: true })
}

// What the caller remembers about a call until its reply comes.
pub unique type Pending { call: ProofOnly<terms.Call>, buffers: List<Buffer>, since: Int }
  claim @call.is_valid() and @call.has_buffers(@buffers)
  claim @since == @call.memory.allocations

// Begins a call on the caller's side, by appending its request to the message. Each argument is a
// 64-bit word, and a pointer is an address in `memory`, or 0 for null. A failure appends nothing.
pub fn pack(function: Signature, memory: Space, arguments: [Int], edit message: List<u8>) -> Pending
    fails BadArgument {
  require arguments.size == function.parameters.size
  spec call = terms.Call { signature: function, arguments, memory }
  claim never panics
  claim succeeds == call.is_valid()
  claim if fails { message == old message }
  claim if succeeds { identical(result.call, call) }
  claim if succeeds {
    message.starts_with(old message) and request.is_for(message[(old message).size..], call)
  }

  claim if succeeds {
    request.fits_in(message[(old message).size..], call, call.footprint())
  }

  buffers = request.write(function, memory, arguments, edit message)
  Pending { call: proof_only(call), buffers, since: memory.allocations }
}

// Returns the id of the signature that a request was packed with, so that a callee that offers
// several functions can choose one.
pub fn function_id(message: [u8]) -> u32 fails BadMessage {
  claim never panics

  request.id_of(message)
}

// Runs a call on the callee's side. It rebuilds the arguments in `memory`, passes them to `body`,
// which returns the function's result, and appends the reply to `answer`. A failure appends
// nothing.
//
// The buffers are in one block, which is freed before this returns, so `body` mustn't keep them.
pub fn serve<E>(
  function: Signature,
  edit memory: Space,
  message: [u8],
  edit answer: List<u8>,
  body: fn(edit Space, [Int]) -> Int fails E | Fault | OutOfMemory,
) fails E | BadMessage | BadArgument | OutOfMemory | Overrun | Fault {
  // Whatever the message is, the function only runs on a valid call, of which that's the request.
  claim before run(found, arguments, _) {
    call = terms.Call { signature: function, arguments, memory: found }
    call.is_valid() and request.is_for(message, call) and call.has_zeros_outside_input()
  }

  // The function can't run off the end of a string by looking for its terminator.
  claim before run(found, arguments, _) {
    call = terms.Call { signature: function, arguments, memory: found }
    every parameter in 0..arguments.size { call.sends_just_its_string(parameter) }
  }

  // No request can write over what the callee already had in memory.
  claim before run(found, _, _) { found.keeps_bytes_of(old memory) }

  // Nor can it take more memory than its buffers need.
  claim before run(found, arguments, _) {
    call = terms.Call { signature: function, arguments, memory: found }
    (old memory).available - found.available <= call.footprint()
  }

  claim run called or identical(memory, old memory)
  claim run.calls.size <= 1
  claim if request.is_honest(message, function, (old memory).largest_allocation()) { run called }
  claim if fails { answer == old answer }

  // The reply has the bytes that the function filled, as it left them, and no others.
  claim if succeeds {
    answer.starts_with(old answer) and any request.read(_, _, found) returned _ {
      any run(left, arguments, _) returned returned {
        call = terms.Call { signature: function, arguments, memory: found }
        reply.is_for(answer[(old answer).size..], call, left, returned)
          and call.fills_its_own_blocks(left, returned)
      }
    }
  }

  // Once the function has returned, with its frame still there, only an overrun stops the reply.
  claim every request.read(_, _, found) returned _ {
    every run(left, arguments, _) returned returned {
      call = terms.Call { signature: function, arguments, memory: found }
      if left.keeps_blocks_of(found) { succeeds == call.has_room(left, returned) }
    }
  }

  size_before = answer.size
  var frame = request.read(function, message, edit memory)
  spec found = memory
  proof terms.buffers_make_the_footprint(
    terms.Call { signature: function, arguments: frame.arguments, memory },
    frame.buffers,
  )
  proof terms.measured_strings_end(terms.Call {
    signature: function,
    arguments: frame.arguments,
    memory,
  })

  since = memory.allocations
  {
    returned = run(edit memory, frame.arguments, body)
    proof if memory.keeps_blocks_of(found) {
      call = terms.Call { signature: function, arguments: frame.arguments, memory: found }
      terms.call_is_in_block(call, frame.buffers, memory, frame.address, frame.size)
    }

    reply.write(
      function,
      frame.arguments,
      edit frame.buffers,
      proof_only(found),
      since,
      memory,
      returned,
      edit answer,
    )
  } catch e {
    memory.free_older(frame.address, since)
    fail e
  }

  // This only fails if the function has freed the frame itself.
  memory.free_older(frame.address, since) catch e {
    answer.truncate(size_before)
    fail e
  }
}

// Claims can't name the calls of a closure, so `serve` only calls its function through this.
fn run<E>(
  edit memory: Space,
  arguments: [Int],
  body: fn(edit Space, [Int]) -> Int fails E | Fault | OutOfMemory,
) -> Int fails E | Fault | OutOfMemory {
  body(edit memory, arguments)
}

// Ends a call on the caller's side, by copying the reply's bytes into the output buffers and adding
// any terminators that are declared. Returns the function's result. A failure changes nothing in
// `memory`.
pub fn Pending.finish(take self, edit memory: Space, answer: [u8]) -> Int
    fails BadMessage | Overrun | Fault {
  spec call = old @call
  claim never panics
  claim if fails { identical(memory, old memory) }
  claim every address: Int {
    call.is_output(address) or memory.agrees_at(old memory, address)
  }

  // Nor does a byte change in a block that was allocated after `pack`, wherever that is.
  claim every address: Int {
    (old memory).is_mapped_since(address, 1, call.memory.allocations)
      or memory.agrees_at(old memory, address)
  }

  // Each count that the caller then finds, in the result or in memory, fits its buffer.
  claim if succeeds { call.has_room(memory, result) }

  // A caller that reads as many items as a claimed length then says stays inside that buffer.
  claim if succeeds {
    every parameter in 0..call.arguments.size {
      if call.claimed_length_at(parameter, result) is some(holder) {
        call.stored(holder, memory) * call.signature.item_size(parameter) <= call.size(parameter)
      }
    }
  }

  // So does one that reads up to a string's terminator. No byte beyond the terminator that a buffer
  // is filled through counts as filled.
  claim if succeeds {
    every parameter in 0..call.arguments.size {
      call.returns_just_its_string(parameter, memory, result)
    }
  }

  // The filled bytes are the reply's, and no others change but those of the added terminators.
  claim if succeeds {
    reply.is_for(answer, call, memory, result) and every address: Int {
      call.is_filled(address, memory, result)
        or call.is_added(address, memory, result)
        or memory.agrees_at(old memory, address)
    }
  }

  claim if succeeds {
    call.terminators_fit(memory, result) and every address: Int {
      if call.is_added(address, memory, result) { memory.byte_at(address) == 0 }
    }
  }

  // So text that gets a terminator never runs on past its buffer's end.
  claim if succeeds and result >= 0 {
    every parameter in 0..call.arguments.size {
      if call.pointer(parameter) is some(pointer) and pointer.gets_terminator {
        call.has_terminator(parameter, memory)
      }
    }
  }

  // After a negative result, no byte changes on account of a buffer that's spared or
  // `:all_unless_negative`.
  claim if succeeds and result < 0 {
    every address: Int {
      call.is_filled_by_another(address, memory, result) or memory.agrees_at(old memory, address)
    }
  }

  claim if reply.is_honest(answer, call) and call.is_mapped_in(old memory) { succeeds }

  var buffers = take @buffers
  returned = reply.apply(@call, @since, edit buffers, answer, edit memory)
  proof terms.returned_strings_end(call, memory, returned)
  proof terms.added_terminators_end(call, memory, returned)
  returned
}
