// Compares whole calls with a plain version that decides what happens to each byte by itself. The
// plain version is written from the spec, and calls nothing of the package's.
import random
import ./helpers { new_caller }

// All of a call's buffers lie in one small block, so that they often overlap.
const block_size = 160

// A pointer argument, and what it stands for in the plain version.
data Region { parameter: Size, offset: Int, size: Int, pointer: Pointer }

data Call {
  parameters: List<Parameter> = [],
  // A pointer is an offset in the block here.
  arguments: List<Int> = [],
  regions: List<Region> = [],
  block: List<u8>,
}

fn Region.holds(self, offset: Int) -> Bool { @offset <= offset < @offset + @size }

fn Call.is_input(self, offset: Int) -> Bool {
  @regions.any(region => region.pointer.direction != :output and region.holds(offset))
}

fn Call.add_value(edit self, value: Int) -> Size {
  @parameters.push(:value)
  @arguments.push(value)
  @arguments.size - 1
}

fn Call.add_pointer(edit self, pointer: Pointer, offset: Int, size: Int) -> Size {
  @regions.push(Region { parameter: @arguments.size, offset, size, pointer })
  @parameters.push(:pointer(pointer))
  @arguments.push(offset)
  @arguments.size - 1
}

// Adds a pointer to a two-byte integer. Each has a slot of its own, which buffers may overlap.
fn Call.add_integer(edit self, direction: Direction, value: Int) -> Size {
  offset = 5 * @arguments.size
  @block.store_le16(offset, u16(value))
  @add_pointer(Pointer { direction, length: :fixed(1), item_size: 2 }, offset, 2)
}

fn random_call(edit rng: random.Rng) -> Call {
  var call = Call { block: List.filled_by(block_size, _ => u8(1 + rng.below(255))) }
  for _ in 0..rng.below(7) {
    item_size = 1 + rng.below(3)
    count = rng.below(12)
    length: Length = match rng.below(3) {
      0 => :fixed(count)
      1 => :argument(call.add_value(count))
      else => :stored_at(call.add_integer(if rng.below(2) == 0 { :input } else { :both }, count))
    }

    direction = Direction.all[rng.below(3)]
    filled: Filled = match if direction == :input { 0 } else { rng.below(4) } {
      0 | 1 => :all
      2 => :by_result
      else => if length is :stored_at(holder) and call.parameters[holder] == integer(:both, 2) {
        :stored_at(holder)
      } else {
        :stored_at(call.add_integer(:output, 0))
      }
    }

    size = count * item_size
    pointer = Pointer { direction, length, filled, item_size }
    _ = call.add_pointer(pointer, rng.below(block_size - size + 1), size)
  }

  call
}

// Returns which bytes go back, given the block as the callee left it, or none if it claims too
// much.
fn Call.returned_bytes(self, seen: [u8], returned: Int) -> List<Bool>? {
  var is_returned = List.filled(block_size, false)
  for region in @regions {
    size = match region.pointer.filled {
      :all => if region.pointer.direction == :input { 0 } else { region.size }
      :by_result => max(returned, 0) * region.pointer.item_size
      :stored_at(holder) => Int(seen.load_le16(@arguments[holder])) * region.pointer.item_size
    }

    if size > region.size { return none }
    is_returned[region.offset..region.offset + size].fill(true)
  }

  is_returned
}

// Returns the size of a request without its data, and then of a reply.
fn Call.header_sizes(self) -> (Int, Int) {
  lengths = @regions.count(region => region.pointer.length is :stored_at(_))
  counts = @regions.count(region => region.pointer.filled is :stored_at(_))
  (4 + 8 * (@arguments.size + lengths), 8 * (1 + counts))
}

// Makes the call's block in a space, and returns its address and the arguments that point into it.
fn Call.place_in(self, edit memory: Space) -> (Int, List<Int>) {
  base = memory.place(@block)
  var arguments = copy @arguments
  for region in @regions { arguments[region.parameter] += base }
  (base, arguments)
}

// Stands in for the library. It writes over all of its buffers, even the inputs, and then stores
// small counts. It does the same to `seen`, which is the block as the plain version's callee has
// it.
fn Call.scribble(
  self,
  edit memory: Space,
  moved: [Int],
  edit seen: List<u8>,
  edit rng: random.Rng,
) {
  for region in @regions {
    for i in 0..region.size {
      if rng.below(4) == 0 { continue }
      seen[region.offset + i] = u8(rng.below(256))
      memory.write(moved[region.parameter] + i, [seen[region.offset + i]])
    }
  }

  for region in @regions {
    :stored_at(holder) = region.pointer.filled else continue
    count = u16(rng.below(region.size / region.pointer.item_size + 2))
    seen.store_le16(@arguments[holder], count)
    memory.write(moved[holder], count.le_bytes())
  }
}

fn check_call(edit rng: random.Rng) {
  call = random_call(edit rng)
  function = Signature.new(1, call.parameters)
  var caller = new_caller(), callee = Space.new(1 << 20), sent = List<u8>(), answer = List<u8>()
  (base, arguments) = call.place_in(edit caller)
  (request_header, reply_header) = call.header_sizes()
  offsets = List.filled_by(block_size, offset => offset)

  pending = pack(function, caller, arguments, edit sent)
  expect sent[request_header..] == offsets.filter(at => call.is_input(at)).map(at => call.block[at])

  var seen = offsets.map(at => if call.is_input(at) { call.block[at] } else { u8(0) })
  returned = rng.below(6) - 1
  serve(function, edit callee, sent, edit answer, (edit memory, moved) => {
    for index, parameter in call.parameters {
      if parameter is :value { expect moved[index] == arguments[index] }
    }

    for a in call.regions {
      expect memory.read(moved[a.parameter], a.size) == seen[a.offset..a.offset + a.size]
      expect moved[a.parameter] % 64 == arguments[a.parameter] % 64
      for b in call.regions {
        distance = moved[b.parameter] - moved[a.parameter]
        if 0 <= b.offset - a.offset <= a.size { expect distance == b.offset - a.offset }
        if b.offset - a.offset > a.size { expect distance > a.size }
      }
    }

    call.scribble(edit memory, moved, edit seen, edit rng)
    returned
  }) catch Overrun(_) {}

  expect callee.available == 1 << 20
  is_returned = call.returned_bytes(seen, returned) else {
    expect answer.is_empty()
    return
  }

  expect answer[reply_header..] == offsets.filter(at => is_returned[at]).map(at => seen[at])
  expect pending.finish(edit caller, answer) == returned
  expect caller.read(base, block_size)
    == offsets.map(at => if is_returned[at] { seen[at] } else { call.block[at] })
}

test "a call agrees with the plain version, byte for byte" (seed: u32) {
  var rng = random.new(seed)
  for _ in 0..20 { check_call(edit rng) }
}

test "a request is the same wherever the block is, and whatever isn't input holds" (seed: u32) {
  var rng = random.new(seed)
  call = random_call(edit rng)
  other = Call {
    ..call,
    block: List.filled_by(block_size, at => if call.is_input(at) { call.block[at] } else { u8(0) }),
  }

  function = Signature.new(1, call.parameters)
  var here = new_caller(), there = Space.new(1000, lowest: 1 << 40)
  (_, arguments) = call.place_in(edit here)
  (_, other_arguments) = other.place_in(edit there)
  expect helpers.request_for(function, here, arguments)
    == helpers.request_for(function, there, other_arguments)
}

// Changes a byte of a message, or its size, or one of the numbers in its header.
fn damage(edit message: List<u8>, first_word: Int, header_size: Int, edit rng: random.Rng) {
  words = (header_size - first_word) / 8
  match rng.below(4) {
    0 => message[rng.below(message.size)] = u8(rng.below(256))
    1 => if rng.below(2) == 0 { _ = message.pop() } else { message.push(1) }
    else => if words > 0 {
      numbers = [0, 1, rng.below(16), rng.below(300), -1, 1 << 56, Int.max_value(), Int.min_value()]
      message.store_le64(first_word + 8 * rng.below(words), u64.wrap(numbers[rng.below(8)]))
    }
  }
}

test "a damaged reply changes nothing, or only outputs, and its counts fit" (seed: u32) {
  var rng = random.new(seed)
  for _ in 0..20 {
    call = random_call(edit rng)
    function = Signature.new(1, call.parameters)
    var caller = new_caller(), callee = Space.new(1 << 20), sent = List<u8>(), answer = List<u8>()
    (base, arguments) = call.place_in(edit caller)
    pending = pack(function, caller, arguments, edit sent)
    var seen = copy call.block
    serve(function, edit callee, sent, edit answer, (edit memory, moved) => {
      call.scribble(edit memory, moved, edit seen, edit rng)
      0
    }) catch Overrun(_) {
      continue
    }

    damage(edit answer, 0, call.header_sizes().1, edit rng)
    returned = pending.finish(edit caller, answer) catch _ {
      expect caller.read(base, block_size) == call.block
      continue
    }

    after = caller.read(base, block_size)
    is_returned = call.returned_bytes(after, returned) else panic("an overrun was accepted")
    expect every at in 0..block_size { is_returned[at] or after[at] == call.block[at] }
  }
}

test "a damaged request is refused, or its buffers are as long as their lengths say" (seed: u32) {
  var rng = random.new(seed)
  for _ in 0..20 {
    call = random_call(edit rng)
    function = Signature.new(1, call.parameters)
    var caller = new_caller(), callee = Space.new(1 << 20), answer = List<u8>()
    (_, arguments) = call.place_in(edit caller)
    var sent = helpers.request_for(function, caller, arguments)
    damage(edit sent, 4, call.header_sizes().0, edit rng)
    serve(function, edit callee, sent, edit answer, (edit memory, moved) => {
      for region in call.regions {
        if moved[region.parameter] == 0 { continue }
        count = match region.pointer.length {
          :fixed(fixed) => fixed
          :argument(index) => moved[index]
          :stored_at(holder) => Int(memory.read(moved[holder], 2).load_le16(0))
        }

        expect memory.has(moved[region.parameter], count * region.pointer.item_size)
      }

      0
    }) catch e {
      expect e is not Fault(_) and answer.is_empty()
    }

    expect callee.available == 1 << 20
  }
}

// Generated calls are small, and a long list is sorted in another way.
test "a thousand buffers over one megabyte travel as one megabyte each way" {
  size = 1 << 20
  var caller = Space.new(size), callee = Space.new(2 * size), sent = List<u8>(), answer = List<u8>()
  block = caller.allocate(size)
  caller.write(block + size - 3, "end")

  // Each half of a megabyte starts at one of 513 places, so many of them start together.
  function = Signature.new(1, List.filled(1000, both(:fixed(size / 2))))
  arguments = List.filled_by(1000, index => block + index * 7 % 513 * 1024)
  pending = pack(function, caller, arguments, edit sent)
  serve(function, edit callee, sent, edit answer, (edit memory, moved) => {
    expect every i in 0..1000 { moved[i] - moved[0] == arguments[i] - block }
    memory.write(moved[0], memory.read(moved[0] + size - 3, 3).upper_ascii())
    0
  })

  expect sent.size == 4 + 8 * 1000 + size and answer.size == 8 + size
  expect pending.finish(edit caller, answer) == 0
  expect caller.read(block, 3) == "END".bytes
}

test "calls that are under way together can finish in any order" {
  var caller = new_caller(), sent = List<u8>()
  text = caller.place("....")
  function = Signature.new(1, [output(:fixed(2))])
  first = pack(function, caller, [text], edit sent)
  second = pack(function, caller, [text + 2], edit sent)
  expect second.finish(edit caller, concat([helpers.words([2]), "cd"])) == 2
  expect first.finish(edit caller, concat([helpers.words([1]), "ab"])) == 1
  expect caller.read(text, 4) == "abcd".bytes
}
