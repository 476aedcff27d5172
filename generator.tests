// Makes random calls for the plain version, a function to serve them, and damage to their messages.
// marshal.tests checks that the calls have each kind of buffer.
import random
import ./marshal { Direction, Filled, Length, Limit, Parameter, Pointer, Space }
import ./plain { Call, Region, blocks, image_size, is_returned_string, limit_in, terminated_items }

type Kind = value | integer | buffer

pub fn random_call(edit rng: random.Rng) -> Call {
  kinds = List.filled_by(rng.below(11), _ => {
    [Kind.value, :integer, :integer, :buffer, :buffer, :buffer][rng.below(6)]
  })

  var call = Call {
    parameters: List.filled(kinds.size, Parameter.value),
    values: kinds.map(kind => if kind == :value { rng.below(11) } else { 0 }),
    image: List.filled_by(image_size, _ => u8(1 + rng.below(255))),
  }

  // Runs of zeros end strings, or fall across their items.
  for _ in 0..30 {
    call.image[rng.below(image_size - 6)..][..1 + rng.below(6)].fill(0)
  }

  for parameter, kind in kinds {
    if kind == :integer { call.add_integer(parameter, edit rng) }
  }

  is_value = kinds.map(kind => kind == :value)
  for parameter, kind in kinds {
    if kind != :buffer { continue }
    call.add_buffer(parameter, call.random_pointer(edit rng, is_value), edit rng)
  }

  call
}

pub fn random_valid_call(edit rng: random.Rng) -> Call {
  loop {
    call = random_call(edit rng)
    if call.refusals().is_empty() { return call }
  }
}

// The integers are crowded into the ends of two blocks, so that they often overlap each other.
fn Call.add_integer(edit self, parameter: Size, edit rng: random.Rng) {
  width = 1 << rng.below(4)
  direction = [Direction.input, :output, :both, :both][rng.below(4)]
  pointer = Pointer { direction, length: :fixed(1), item_size: width }
  @parameters[parameter] = :pointer(pointer)
  if rng.below(16) == 0 { return }

  offset = [47, 272][rng.below(2)] + [0, 0, 1, 4, 8, 8][rng.below(6)]
  count = if rng.below(32) == 0 { u64.max_value() } else { u64(rng.below(10)) }
  @image[offset..offset + width].copy_from(count.le_bytes()[..width])
  @regions.push(Region { parameter, offset, size: width, pointer })
}

// Buffers may share the values and integers that they name, which may come before or after them.
fn Call.random_pointer(self, edit rng: random.Rng, is_value: [Bool]) -> Pointer {
  var length = Length.fixed([0, 2, 3, 5, 11][rng.below(5)])
  index = rng.below(is_value.size)
  if is_value[index] {
    length = if rng.below(3) == 0 { :argument_plus_one(index) } else { :argument(index) }
  } else if rng.below(3) > 0
      and @pick(edit rng, it => is_integer(it, unless: :output)) is some(at) {
    length = :stored_at(at)
  }

  direction = Direction.all[rng.below(3)]
  var filled = Filled.all
  match if direction == :input { 0 } else { rng.below(6) } {
    0 => {}
    1 => filled = :by_result
    2 => filled = :all_unless_negative
    3 => filled = :through_terminator
    else => if @pick(edit rng, it => is_integer(it, unless: :input)) is some(at) {
      filled = :stored_at(at)
    }
  }

  if direction == :input and rng.below(3) == 0 {
    limit = if is_value[index] { Limit.argument(index) } else { :fixed(rng.below(8)) }
    length = if rng.below(2) == 0 { :terminated } else { :terminated_within(limit) }
  } else if direction == :both and filled is :all | :through_terminator and rng.below(2) == 0 {
    length = :terminated
  }

  Pointer {
    direction,
    length,
    filled,
    item_size: 1 + rng.below(3),
    is_exclusive: rng.below(8) == 0,
    stores_needed_size: rng.below(4) == 0,
    gets_terminator: filled is :by_result | :stored_at(_) and rng.below(2) == 0,
    is_spared: direction != :input and rng.below(3) == 0,
  }
}

fn Call.pick(self, edit rng: random.Rng, is_suitable: fn(Parameter) -> Bool) -> Size? {
  suitable = List.filled_by(@parameters.size, i => i).filter(i => is_suitable(@parameters[i]))
  if suitable.is_empty() { none } else { Size(suitable[rng.below(suitable.size)]) }
}

fn is_integer(parameter: Parameter, unless: Direction) -> Bool {
  :pointer(pointer) = parameter else return false
  pointer.direction != unless and pointer.length == :fixed(1)
}

fn Call.add_buffer(edit self, parameter: Size, pointer: Pointer, edit rng: random.Rng) {
  @parameters[parameter] = :pointer(pointer)
  if rng.below(8) == 0 { return }

  size = pointer.item_size * match pointer.length {
    :fixed(count) => count
    :argument(index) => @values[index]
    :argument_plus_one(index) => @values[index] + 1
    :stored_at(holder) => @stored(holder, @image) else 0
    :terminated | :terminated_within(_) => return @add_string(parameter, pointer, edit rng)
  }

  // Now and then a buffer runs off the end of its block.
  (start, room) = blocks[rng.below(blocks.size)]
  offset = start + rng.below(if rng.below(30) == 0 { room } else { max(room - size, 0) + 1 })
  @regions.push(Region { parameter, offset, size, pointer })
}

// A string that has no end in its block is given one item too many for it.
fn Call.add_string(edit self, parameter: Size, pointer: Pointer, edit rng: random.Rng) {
  (start, room) = blocks[rng.below(blocks.size)]
  offset = start + rng.below(room)
  rest = @image[offset..start + room]
  var count = terminated_items(rest, pointer.item_size) else (rest.size / pointer.item_size + 1)
  if limit_in(@values, pointer) is some(limit) { count = min(count, limit) }
  @regions.push(Region { parameter, offset, size: count * pointer.item_size, pointer })
}

// Stands in for the library. It writes over all of its buffers, even the inputs, and then ends
// most strings, and stores small counts and mostly small lengths. It does the same to `seen`, which
// is the image as the plain version's callee has it.
pub fn scribble(
  call: Call,
  edit memory: Space,
  moved: [Int],
  edit seen: List<u8>,
  edit rng: random.Rng,
) {
  for region in call.regions {
    for i in 0..region.size {
      if rng.below(4) == 0 { continue }
      seen[region.offset + i] = u8(rng.below(256))
      memory.write(moved[region.parameter] + i, [seen[region.offset + i]])
    }
  }

  for region in call.regions {
    if not is_returned_string(region.pointer) or region.size == 0 { continue }
    if rng.below(8) == 0 { continue }
    zeros = List.filled(region.pointer.item_size, u8(0))
    at = rng.below(region.size / zeros.size) * zeros.size
    seen[region.offset + at..][..zeros.size].copy_from(zeros)
    memory.write(moved[region.parameter] + at, zeros)
  }

  for region in call.regions {
    holder = match region.pointer.filled {
      :stored_at(counter) => counter
      else => if rng.below(8) == 0 { continue } else { call.returned_length(region) else continue }
    }

    integer = call.region_of(holder) else panic("the call is valid")
    count = u64(rng.below(region.size / region.pointer.item_size + 2)).le_bytes()
    seen[integer.offset..integer.offset + integer.size].copy_from(count[..integer.size])
    memory.write(moved[holder], count[..integer.size])
  }
}

// Changes a byte of a message, or its size, or one of the numbers in its header.
pub fn damage(edit message: List<u8>, first_word: Int, header_size: Int, edit rng: random.Rng) {
  words = (header_size - first_word) / 8
  match rng.below(4) {
    0 => message[rng.below(message.size)] = u8(rng.below(256))
    1 => if rng.below(2) == 0 { _ = message.pop() } else { message.push(1) }
    else => if words > 0 {
      numbers = [0, 1, rng.below(16), rng.below(300), -1, 1 << 56, Int.max_value(), Int.min_value()]
      message.store_le64(first_word + 8 * rng.below(words), u64.wrap(numbers[rng.below(8)]))
    }
  }
}
