// Compares whole calls with a plain version that decides what happens to each byte by itself. The
// plain version is written from the spec, and calls nothing of the package's.
import random
import ./helpers { new_caller }

// A call's buffers lie in three small blocks, so that they often overlap. These are their offsets
// and sizes. One byte parts the first two, and the last is far enough away for its gap to shrink.
const blocks: [(Int, Int)] = [(0, 63), (64, 40), (256, 32)]
const image_size = 288

// A pointer argument that isn't null, and what it stands for in the plain version.
data Region { parameter: Size, offset: Int, size: Int, pointer: Pointer }

data Call {
  parameters: List<Parameter>,
  // A pointer is 0 here, and has a region unless it's null.
  values: List<Int>,
  regions: List<Region> = [],
  // The caller's bytes, by their offset from the first block.
  image: List<u8>,
}

fn Region.holds(self, offset: Int) -> Bool { @offset <= offset < @offset + @size }

fn Region.overlaps(self, other: Region) -> Bool {
  @parameter != other.parameter
    and max(@offset, other.offset) < min(@offset + @size, other.offset + other.size)
}

fn Region.block(self) -> Size? {
  blocks.find_where(((start, size)) => start <= @offset and @offset + @size <= start + size)
}

fn Call.region_of(self, parameter: Size) -> Region? {
  @regions.first_where(region => region.parameter == parameter)
}

fn Call.is_input(self, offset: Int) -> Bool {
  @regions.any(region => region.pointer.direction != :output and region.holds(offset))
}

// Reads a count. One that's too large for any block only has to stay too large.
fn count_in(bytes: [u8]) -> Int {
  var count = 0
  for byte in reverse bytes { count = min(count * 256 + byte, 1 << 32) }
  count
}

// Returns the integer that a parameter points to in an image, or none if that's null.
fn Call.stored(self, holder: Size, image: [u8]) -> Int? {
  region = try @region_of(holder)
  count_in(image[region.offset..region.offset + region.size])
}

fn Call.pick(self, edit rng: random.Rng, is_suitable: fn(Parameter) -> Bool) -> Size? {
  suitable = List.filled_by(@parameters.size, i => i).filter(i => is_suitable(@parameters[i]))
  if suitable.is_empty() { none } else { Size(suitable[rng.below(suitable.size)]) }
}

fn is_integer(parameter: Parameter, unless: Direction) -> Bool {
  :pointer(pointer) = parameter else return false
  pointer.direction != unless and pointer.length == :fixed(1)
}

// The integers are crowded into the ends of two blocks, so that they often overlap each other.
fn Call.add_integer(edit self, parameter: Size, edit rng: random.Rng) {
  width = 1 << rng.below(4)
  direction = [Direction.input, :output, :both, :both][rng.below(4)]
  pointer = Pointer { direction, length: :fixed(1), item_size: width }
  @parameters[parameter] = :pointer(pointer)
  if rng.below(16) == 0 { return }

  offset = [47, 272][rng.below(2)] + [0, 0, 1, 4, 8, 8][rng.below(6)]
  count = if rng.below(32) == 0 { u64.max_value() } else { u64(rng.below(10)) }
  @image[offset..offset + width].copy_from(count.le_bytes()[..width])
  @regions.push(Region { parameter, offset, size: width, pointer })
}

fn is_string(pointer: Pointer) -> Bool { pointer.length is :terminated | :terminated_within(_) }

fn is_returned_string(pointer: Pointer) -> Bool {
  pointer.filled == :through_terminator or (is_string(pointer) and pointer.direction == :both)
}

// Returns none if a string has no limit.
fn limit_in(arguments: [Int], pointer: Pointer) -> Int? {
  match pointer.length {
    :terminated_within(:fixed(count)) => Int(count)
    :terminated_within(:argument(index)) if arguments[index] >= 0 => arguments[index]
    else => none
  }
}

// Returns how many items the bytes have through their first terminator, if they have one.
fn terminated_items(bytes: [u8], item_size: Int) -> Int? {
  items = List.filled_by(bytes.size / item_size, i => copy bytes[i * item_size..][..item_size])
  (try items.find(List.filled(item_size, u8(0)))) + 1
}

// Buffers may share the values and integers that they name, which may come before or after them.
fn Call.random_pointer(self, edit rng: random.Rng, is_value: [Bool]) -> Pointer {
  var length = Length.fixed([0, 2, 3, 5, 11][rng.below(5)])
  index = rng.below(is_value.size)
  if is_value[index] {
    length = if rng.below(3) == 0 { :argument_plus_one(index) } else { :argument(index) }
  } else if rng.below(3) > 0
      and @pick(edit rng, it => is_integer(it, unless: :output)) is some(at) {
    length = :stored_at(at)
  }

  direction = Direction.all[rng.below(3)]
  var filled = Filled.all
  match if direction == :input { 0 } else { rng.below(6) } {
    0 => {}
    1 => filled = :by_result
    2 => filled = :all_unless_negative
    3 => filled = :through_terminator
    else => if @pick(edit rng, it => is_integer(it, unless: :input)) is some(at) {
      filled = :stored_at(at)
    }
  }

  if direction == :input and rng.below(3) == 0 {
    limit = if is_value[index] { Limit.argument(index) } else { :fixed(rng.below(8)) }
    length = if rng.below(2) == 0 { :terminated } else { :terminated_within(limit) }
  } else if direction == :both and filled is :all | :through_terminator and rng.below(2) == 0 {
    length = :terminated
  }

  Pointer {
    direction,
    length,
    filled,
    item_size: 1 + rng.below(3),
    is_exclusive: rng.below(8) == 0,
    stores_needed_size: rng.below(4) == 0,
    gets_terminator: filled is :by_result | :stored_at(_) and rng.below(2) == 0,
    is_spared: direction != :input and rng.below(3) == 0,
  }
}

fn Call.add_buffer(edit self, parameter: Size, pointer: Pointer, edit rng: random.Rng) {
  @parameters[parameter] = :pointer(pointer)
  if rng.below(8) == 0 { return }

  size = pointer.item_size * match pointer.length {
    :fixed(count) => count
    :argument(index) => @values[index]
    :argument_plus_one(index) => @values[index] + 1
    :stored_at(holder) => @stored(holder, @image) else 0
    :terminated | :terminated_within(_) => return @add_string(parameter, pointer, edit rng)
  }

  // Now and then a buffer runs off the end of its block.
  (start, room) = blocks[rng.below(blocks.size)]
  offset = start + rng.below(if rng.below(30) == 0 { room } else { max(room - size, 0) + 1 })
  @regions.push(Region { parameter, offset, size, pointer })
}

// A string that has no end in its block is given one item too many for it.
fn Call.add_string(edit self, parameter: Size, pointer: Pointer, edit rng: random.Rng) {
  (start, room) = blocks[rng.below(blocks.size)]
  offset = start + rng.below(room)
  rest = @image[offset..start + room]
  var count = terminated_items(rest, pointer.item_size) else (rest.size / pointer.item_size + 1)
  if limit_in(@values, pointer) is some(limit) { count = min(count, limit) }
  @regions.push(Region { parameter, offset, size: count * pointer.item_size, pointer })
}

type Kind = value | integer | buffer

fn random_call(edit rng: random.Rng) -> Call {
  kinds = List.filled_by(rng.below(11), _ => {
    [Kind.value, :integer, :integer, :buffer, :buffer, :buffer][rng.below(6)]
  })

  var call = Call {
    parameters: List.filled(kinds.size, Parameter.value),
    values: kinds.map(kind => if kind == :value { rng.below(11) } else { 0 }),
    image: List.filled_by(image_size, _ => u8(1 + rng.below(255))),
  }

  // Runs of zeros end strings, or fall across their items.
  for _ in 0..30 {
    call.image[rng.below(image_size - 6)..][..1 + rng.below(6)].fill(0)
  }

  for parameter, kind in kinds {
    if kind == :integer { call.add_integer(parameter, edit rng) }
  }

  is_value = kinds.map(kind => kind == :value)
  for parameter, kind in kinds {
    if kind != :buffer { continue }
    call.add_buffer(parameter, call.random_pointer(edit rng, is_value), edit rng)
  }

  call
}

// Returns each reason that the call may be refused for. It has to be accepted if there's none.
fn Call.refusals(self) -> List<BadArgument> {
  var refusals = List<BadArgument>()
  for region in @regions {
    parameter = region.parameter
    if (region.pointer.length is :stored_at(holder) and @region_of(holder) is none)
        or (region.pointer.filled is :stored_at(counter) and @region_of(counter) is none) {
      refusals.push(BadArgument { parameter, problem: :no_count })
    }

    if region.size > 0 and region.block() is none {
      problem = if is_string(region.pointer) { Problem.unterminated } else { :unmapped }
      refusals.push(BadArgument { parameter, problem })
    }

    if region.size >= 1 << 32 {
      refusals.push(BadArgument { parameter, problem: :bad_length })
    }

    if region.pointer.is_exclusive and @regions.any(other => region.overlaps(other)) {
      refusals.push(BadArgument { parameter, problem: :overlaps })
    }
  }

  refusals
}

fn random_valid_call(edit rng: random.Rng) -> Call {
  loop {
    call = random_call(edit rng)
    if call.refusals().is_empty() { return call }
  }
}

// Returns where a buffer's length is stored, if that integer goes both ways.
fn Call.returned_length(self, region: Region) -> Size? {
  :stored_at(holder) = region.pointer.length else return none
  if @region_of(holder)?.pointer.direction == Direction.both { holder } else { none }
}

// Whether the image has more items in a buffer's returned length than the buffer has room for.
fn Call.is_outgrown(self, region: Region, image: [u8]) -> Bool {
  holder = @returned_length(region) else return false
  (@stored(holder, image) else panic("the call is valid")) * region.pointer.item_size > region.size
}

// Returns how many of a buffer's bytes an image has through its first terminator, if it has one.
fn Region.string_size_in(self, image: [u8]) -> Int? {
  @pointer.item_size * try terminated_items(image[@offset..@offset + @size], @pointer.item_size)
}

// Returns which bytes go back, given the image as the callee left it, or none if it claims too
// much.
fn Call.returned_bytes(self, seen: [u8], returned: Int) -> List<Bool>? {
  var is_returned = List.filled(image_size, false)
  for region in @regions {
    if region.pointer.is_spared and returned < 0 { continue }
    size = match region.pointer.filled {
      :all => if region.pointer.direction == :input { 0 } else { region.size }
      :all_unless_negative => if returned < 0 { 0 } else { region.size }
      :by_result => returned.clamp(0, 1 << 32) * region.pointer.item_size
      :stored_at(holder) =>
        (@stored(holder, seen) else panic("the call is valid")) * region.pointer.item_size
      :through_terminator => if region.size == 0 { 0 } else { try region.string_size_in(seen) }
    }

    is_whole = (region.pointer.filled == :all and region.pointer.direction != :input)
      or (region.pointer.filled == :all_unless_negative and returned >= 0)
    is_checked = (is_whole or region.pointer.filled == :through_terminator)
      and not region.pointer.stores_needed_size
    if size > region.size or (is_checked and @is_outgrown(region, seen)) { return none }
    if is_returned_string(region.pointer) and region.size > 0 {
      _ = try region.string_size_in(seen)
    }

    is_returned[region.offset..region.offset + size].fill(true)
  }

  is_returned
}

// Returns the caller's image once it has the returned bytes and its added terminators, or none if
// one of those would be outside its buffer, or would change a returned byte.
fn Call.image_after(self, seen: [u8], is_returned: [Bool], returned: Int) -> List<u8>? {
  var image = List.filled_by(image_size, at => if is_returned[at] { seen[at] } else { @image[at] })
  for region in @regions {
    if not region.pointer.gets_terminator or returned < 0 { continue }
    count = match region.pointer.filled {
      :stored_at(holder) => @stored(holder, seen) else panic("the call is valid")
      else => returned
    }

    for i in 0..region.pointer.item_size {
      at = region.offset + count * region.pointer.item_size + i
      if not region.holds(at) or (is_returned[at] and seen[at] != 0) { return none }
      image[at] = 0
    }
  }

  image
}

// Returns the size of a request without its data.
fn Call.request_header(self) -> Int {
  lengths =
    @regions.count(region => region.pointer.length is :stored_at(_) or is_string(region.pointer))
  4 + 8 * (@values.size + lengths)
}

// Returns the size of a reply without its data.
fn Call.reply_header(self, returned: Int) -> Int {
  claiming = @regions.filter(region => not region.pointer.is_spared or returned >= 0)
  8 + 8 * claiming.count(region => region.pointer.filled is :stored_at(_) | :through_terminator)
}

// Makes the call's blocks in a space, and returns the first one's address and the arguments.
fn Call.place_in(self, edit memory: Space) -> (Int, List<Int>) {
  addresses = blocks.map(((start, size)) => {
    if start == 256 { _ = memory.allocate(100) }
    Int(memory.place(@image[start..start + size]))
  })

  base = addresses[0]
  expect addresses == blocks.map(((start, _)) => base + start)
  memory.free(base + 128)

  var arguments = copy @values
  for region in @regions { arguments[region.parameter] = base + region.offset }
  (base, arguments)
}

// Returns the image that the caller's blocks now make.
fn Call.image_in(self, memory: Space, base: Int) -> List<u8> {
  var image = copy @image
  for (start, size) in blocks {
    image[start..start + size].copy_from(memory.read(base + start, size))
  }

  image
}

// Stands in for the library. It writes over all of its buffers, even the inputs, and then ends
// most strings, and stores small counts and mostly small lengths. It does the same to `seen`, which
// is the image as the plain version's callee has it.
fn Call.scribble(
  self,
  edit memory: Space,
  moved: [Int],
  edit seen: List<u8>,
  edit rng: random.Rng,
) {
  for region in @regions {
    for i in 0..region.size {
      if rng.below(4) == 0 { continue }
      seen[region.offset + i] = u8(rng.below(256))
      memory.write(moved[region.parameter] + i, [seen[region.offset + i]])
    }
  }

  for region in @regions {
    if not is_returned_string(region.pointer) or region.size == 0 { continue }
    if rng.below(8) == 0 { continue }
    zeros = List.filled(region.pointer.item_size, u8(0))
    at = rng.below(region.size / zeros.size) * zeros.size
    seen[region.offset + at..][..zeros.size].copy_from(zeros)
    memory.write(moved[region.parameter] + at, zeros)
  }

  for region in @regions {
    holder = match region.pointer.filled {
      :stored_at(counter) => counter
      else => if rng.below(8) == 0 { continue } else { @returned_length(region) else continue }
    }

    integer = @region_of(holder) else panic("the call is valid")
    count = u64(rng.below(region.size / region.pointer.item_size + 2)).le_bytes()
    seen[integer.offset..integer.offset + integer.size].copy_from(count[..integer.size])
    memory.write(moved[holder], count[..integer.size])
  }
}

// Expects the callee to have been given the call's arguments, and `seen` to be in its buffers.
fn Call.check_arrival(self, memory: Space, moved: [Int], seen: [u8]) {
  for parameter, value in @values {
    if @region_of(parameter) is none { expect moved[parameter] == value }
  }

  for a in @regions {
    expect memory.read(moved[a.parameter], a.size) == seen[a.offset..a.offset + a.size]
    expect moved[a.parameter] != 0 and moved[a.parameter] % 64 == a.offset % 64
    for b in @regions {
      distance = moved[b.parameter] - moved[a.parameter]
      if 0 <= b.offset - a.offset <= a.size { expect distance == b.offset - a.offset }
      if b.offset - a.offset > a.size { expect distance > a.size }
    }
  }
}

type Outcome = refused(Problem) | overran | left_no_room | finished | finished_negative

fn check_call(call: Call, edit rng: random.Rng) -> Outcome {
  function = Signature.new(1, call.parameters)
  var caller = new_caller(), callee = Space.new(1 << 20), sent = List<u8>(), answer = List<u8>()
  (base, arguments) = call.place_in(edit caller)
  offsets = List.filled_by(image_size, offset => offset)

  pending = pack(function, caller, arguments, edit sent) catch e {
    expect call.refusals().has(e) and sent.is_empty()
    return :refused(e.problem)
  }

  expect call.refusals().is_empty()
  expect sent[call.request_header()..]
    == offsets.filter(at => call.is_input(at)).map(at => call.image[at])

  var seen = offsets.map(at => if call.is_input(at) { call.image[at] } else { u8(0) })
  returned = rng.below(6) - 1
  serve(function, edit callee, sent, edit answer, (edit memory, moved) => {
    call.check_arrival(memory, moved, seen)
    call.scribble(edit memory, moved, edit seen, edit rng)
    returned
  }) catch Overrun(_) {}

  expect callee.available == 1 << 20
  is_returned = call.returned_bytes(seen, returned) else {
    expect answer.is_empty()
    return :overran
  }

  expect answer[call.reply_header(returned)..]
    == offsets.filter(at => is_returned[at]).map(at => seen[at])
  image = call.image_after(seen, is_returned, returned) else {
    expect pending.finish(edit caller, answer) fails Overrun { .. }
    expect call.image_in(caller, base) == call.image
    return :left_no_room
  }

  expect pending.finish(edit caller, answer) == returned
  expect call.image_in(caller, base) == image
  if returned < 0 { :finished_negative } else { :finished }
}

test "a call agrees with the plain version, byte for byte" (seed: u32) {
  var rng = random.new(seed)
  for _ in 0..20 { _ = check_call(random_call(edit rng), edit rng) }
}

// Whether the integer gives some buffer's length, or how much of it was filled.
fn Call.is_a_count(self, integer: Region) -> Bool {
  @regions.any(region => {
    region.pointer.length == :stored_at(integer.parameter)
      or region.pointer.filled == :stored_at(integer.parameter)
  })
}

// A change to the generator could otherwise stop a kind of call from being tried, unnoticed.
test "the generated calls end in every way, and every kind of call gets to finish" {
  var rng = random.new(1), outcomes = List<Outcome>(), finished = List<Call>()
  var failed = List<Call>()
  for _ in 0..6000 {
    call = random_call(edit rng)
    outcomes.push(check_call(call, edit rng))
    if outcomes.last() is some(:finished | :finished_negative) { finished.push(call) }
    if outcomes.last() == :finished_negative { failed.push(call) }
  }

  expect finished.size > 2400 and outcomes.has(:overran) and outcomes.has(:left_no_room)
  for problem in Problem.all { expect outcomes.has(:refused(problem)) }
  expect finished.any(call => call.parameters.count(it => it is :pointer(_)) > call.regions.size)
  expect finished.any(call => call.regions.any(it => it.pointer.is_exclusive and it.size > 0))
  expect finished.any(call => {
    every block in 0..blocks.size { call.regions.any(region => region.block() == block) }
  })

  measured = finished.flat_map(call => {
    call.regions.filter(it => {
      it.pointer.direction != :input and it.size > 0 and call.returned_length(it) is not none
    })
  })

  for filled in [Filled.all, :all_unless_negative, :through_terminator] {
    whole = measured.filter(it => it.pointer.filled == filled)
    expect whole.any(it => it.pointer.stores_needed_size)
    expect whole.any(it => not it.pointer.stores_needed_size)
  }

  strings = finished.flat_map(call => call.regions.filter(it => is_string(it.pointer)))
  for item_size in 1..=3 {
    expect strings.any(it => it.pointer.item_size == item_size and it.size > item_size)
  }

  for filled in [Filled.all, :through_terminator] {
    expect strings.any(it => it.pointer.direction == :both and it.pointer.filled == filled)
  }

  added = finished.flat_map(call => call.regions.filter(it => it.pointer.gets_terminator))
  for item_size in 1..=3 {
    sized = added.filter(it => it.pointer.item_size == item_size and it.size > item_size)
    expect sized.any(it => it.pointer.filled is :by_result)
    expect sized.any(it => it.pointer.filled is :stored_at(_))
    expect sized.any(it => it.pointer.length is :argument_plus_one(_))
  }

  spared = failed.flat_map(call => call.regions.filter(it => it.pointer.is_spared and it.size > 0))
  for filled in [Filled.all, :all_unless_negative, :by_result, :through_terminator] {
    expect spared.any(it => it.pointer.filled == filled)
  }

  expect spared.any(it => it.pointer.filled is :stored_at(_) and it.pointer.gets_terminator)
  expect spared.any(it => it.pointer.length is :stored_at(_))
  expect spared.any(it => is_string(it.pointer))

  limited = finished.flat_map(call => {
    call.regions.filter_map(it => {
      limit_in(call.values, it.pointer).map(limit => (it.size / it.pointer.item_size, limit))
    })
  })

  expect limited.has((0, 0)) and limited.has((3, 3)) and limited.has((3, 4))

  counts = finished.map(call => call.regions.filter(region => call.is_a_count(region)))
  for width in [1, 2, 4, 8] {
    expect counts.any(some_counts => some_counts.any(a => a.size == width))
  }

  expect counts.any(them => them.any(a => them.any(b => a.overlaps(b) and a.offset != b.offset)))
}

test "a request is the same wherever the blocks are, and whatever isn't input holds" (seed: u32) {
  var rng = random.new(seed)
  call = random_valid_call(edit rng)
  other = Call {
    ..call,
    image: List.filled_by(image_size, at => if call.is_input(at) { call.image[at] } else { u8(0) }),
  }

  function = Signature.new(1, call.parameters)
  var here = new_caller(), there = Space.new(1000, lowest: 1 << 40)
  (_, arguments) = call.place_in(edit here)
  (_, other_arguments) = other.place_in(edit there)
  expect helpers.request_for(function, here, arguments)
    == helpers.request_for(function, there, other_arguments)
}

fn without_terminator(parameter: Parameter) -> Parameter {
  :pointer(pointer) = parameter else return parameter
  :pointer(Pointer { ..pointer, gets_terminator: false })
}

// Returns the request and the reply, which is empty if the function overran.
fn Call.messages(self, parameters: [Parameter], returned: Int, seed: u32) -> (List<u8>, List<u8>) {
  function = Signature.new(1, parameters)
  var caller = new_caller(), callee = Space.new(1 << 20), answer = List<u8>()
  var rng = random.new(seed), seen = copy @image
  (_, arguments) = @place_in(edit caller)
  sent = helpers.request_for(function, caller, arguments)
  serve(function, edit callee, sent, edit answer, (edit memory, moved) => {
    @scribble(edit memory, moved, edit seen, edit rng)
    returned
  }) catch Overrun(_) {}

  (sent, answer)
}

test "both messages are the same without the added terminators" (seed: u32) {
  var rng = random.new(seed)
  for _ in 0..20 {
    call = random_valid_call(edit rng)
    plain = call.parameters.map(parameter => without_terminator(parameter))
    returned = rng.below(6) - 1
    expect call.messages(call.parameters, returned, seed) == call.messages(plain, returned, seed)
  }
}

fn unspared(parameter: Parameter) -> Parameter {
  :pointer(pointer) = parameter else return parameter
  :pointer(Pointer { ..pointer, is_spared: false })
}

test "sparing a buffer changes no request, and no reply but a failure's" (seed: u32) {
  var rng = random.new(seed)
  for _ in 0..20 {
    call = random_valid_call(edit rng)
    plain = call.parameters.map(parameter => unspared(parameter))
    returned = rng.below(6) - 1
    (sent, answer) = call.messages(call.parameters, returned, seed)
    (plain_sent, plain_answer) = call.messages(plain, returned, seed)
    expect sent == plain_sent and (returned < 0 or answer == plain_answer)
  }
}

// Changes a byte of a message, or its size, or one of the numbers in its header.
fn damage(edit message: List<u8>, first_word: Int, header_size: Int, edit rng: random.Rng) {
  words = (header_size - first_word) / 8
  match rng.below(4) {
    0 => message[rng.below(message.size)] = u8(rng.below(256))
    1 => if rng.below(2) == 0 { _ = message.pop() } else { message.push(1) }
    else => if words > 0 {
      numbers = [0, 1, rng.below(16), rng.below(300), -1, 1 << 56, Int.max_value(), Int.min_value()]
      message.store_le64(first_word + 8 * rng.below(words), u64.wrap(numbers[rng.below(8)]))
    }
  }
}

test "a damaged reply changes nothing, or only outputs, and its counts fit" (seed: u32) {
  var rng = random.new(seed)
  for _ in 0..20 {
    call = random_valid_call(edit rng)
    function = Signature.new(1, call.parameters)
    var caller = new_caller(), callee = Space.new(1 << 20), sent = List<u8>(), answer = List<u8>()
    (base, arguments) = call.place_in(edit caller)
    pending = pack(function, caller, arguments, edit sent)
    var seen = copy call.image
    honest = [0, 0, -1][rng.below(3)]
    serve(function, edit callee, sent, edit answer, (edit memory, moved) => {
      call.scribble(edit memory, moved, edit seen, edit rng)
      honest
    }) catch Overrun(_) {
      continue
    }

    damage(edit answer, 0, call.reply_header(honest), edit rng)
    returned = pending.finish(edit caller, answer) catch _ {
      expect call.image_in(caller, base) == call.image
      continue
    }

    after = call.image_in(caller, base)
    is_returned = call.returned_bytes(after, returned) else panic("an overrun was accepted")
    expect call.image_after(after, is_returned, returned) == after
  }
}

// Counts a string's items as a function would. It faults if the string runs out of the frame.
fn walk_string(memory: Space, address: Int, item_size: Int, limit: Int?) -> Int {
  var count = 0
  while limit != count {
    item = memory.read(address + count * item_size, item_size)
    count += 1
    if item.all(byte => byte == 0) { break }
  }

  count
}

test "a damaged request is refused, or its buffers are as long as their lengths say" (seed: u32) {
  var rng = random.new(seed)
  for _ in 0..20 {
    call = random_valid_call(edit rng)
    function = Signature.new(1, call.parameters)
    var caller = new_caller(), callee = Space.new(1 << 20), answer = List<u8>()
    (_, arguments) = call.place_in(edit caller)
    var sent = helpers.request_for(function, caller, arguments)
    damage(edit sent, 4, call.request_header(), edit rng)
    serve(function, edit callee, sent, edit answer, (edit memory, moved) => {
      // The damage may have made a pointer null, or a null one point somewhere.
      for parameter, declared in call.parameters {
        :pointer(pointer) = declared else continue
        if moved[parameter] == 0 { continue }
        count = match pointer.length {
          :fixed(fixed) => fixed
          :argument(index) => moved[index]
          :argument_plus_one(index) => {
            expect moved[index] >= 0
            moved[index] + 1
          }
          :stored_at(holder) => {
            :pointer(integer) = call.parameters[holder] else panic("a holder is a pointer")
            count_in(memory.read(moved[holder], integer.item_size))
          }
          :terminated | :terminated_within(_) =>
            walk_string(memory, moved[parameter], pointer.item_size, limit_in(moved, pointer))
        }

        expect memory.has(moved[parameter], count * pointer.item_size)
      }

      0
    }) catch e {
      expect e is not Fault(_) and answer.is_empty()
    }

    expect callee.available == 1 << 20
  }
}

// Generated calls are small, and a long list is sorted in another way.
test "a thousand buffers over one megabyte travel as one megabyte each way" {
  size = 1 << 20
  var caller = Space.new(size), callee = Space.new(2 * size), sent = List<u8>(), answer = List<u8>()
  block = caller.allocate(size)
  caller.write(block + size - 3, "end")

  // Each half of a megabyte starts at one of 513 places, so many of them start together.
  function = Signature.new(1, List.filled(1000, both(:fixed(size / 2))))
  arguments = List.filled_by(1000, index => block + index * 7 % 513 * 1024)
  pending = pack(function, caller, arguments, edit sent)
  serve(function, edit callee, sent, edit answer, (edit memory, moved) => {
    expect every i in 0..1000 { moved[i] - moved[0] == arguments[i] - block }
    memory.write(moved[0], memory.read(moved[0] + size - 3, 3).upper_ascii())
    0
  })

  expect sent.size == 4 + 8 * 1000 + size and answer.size == 8 + size
  expect pending.finish(edit caller, answer) == 0
  expect caller.read(block, 3) == "END".bytes
}

// This would run out of time if each string took time for the rest of its block, or for the
// other strings.
test "many short strings in a large block take time for their own bytes" {
  size = 1 << 26
  count = 200_000
  var caller = Space.new(size), callee = Space.new(size), sent = List<u8>(), answer = List<u8>()
  block = caller.place(List.filled(size, u8('x')))

  // The first half have terminators, and no zero follows the rest, which end at their limits.
  limited = input(:terminated_within(:fixed(4)))
  parameters =
    List.filled_by(count, index => if index < count / 2 { both(:terminated) } else { limited })
  arguments = List.filled_by(count, index => block + index * 8)
  for string in arguments[..count / 2] { caller.write(string + 3, [0]) }

  function = Signature.new(1, parameters)
  pending = pack(function, caller, arguments, edit sent)
  serve(function, edit callee, sent, edit answer, (edit _, _) => 0)
  expect sent.size == 4 + (8 + 8 + 4) * count and answer.size == 8 + 4 * count / 2
  expect pending.finish(edit caller, answer) == 0
}

// This would run out of time if each terminator took a pass over the buffers that overlap it.
test "many buffers that overlap each get their terminator" {
  count = 200_000
  var caller = Space.new(8 * count), callee = Space.new(80 * count)
  var sent = List<u8>(), answer = List<u8>()
  block = caller.place(List.filled(8 * count, u8('.')))

  buffer = gets_terminator(output(:fixed(4 * count), :by_result))
  function = Signature.new(1, List.filled(count, buffer))
  pending = pack(function, caller, List.filled_by(count, index => block + 4 * index), edit sent)
  serve(function, edit callee, sent, edit answer, (edit memory, moved) => {
    for address in moved { memory.write(address, "abc") }
    2
  })

  expect pending.finish(edit caller, answer) == 2
  expect caller.read(block, 8 * count) == concat(["ab\0.".repeat(count), "....".repeat(count)])
}

test "calls that are under way together can finish in any order" {
  var caller = new_caller(), sent = List<u8>()
  text = caller.place("....")
  function = Signature.new(1, [output(:fixed(2))])
  first = pack(function, caller, [text], edit sent)
  second = pack(function, caller, [text + 2], edit sent)
  expect second.finish(edit caller, concat([helpers.words([2]), "cd"])) == 2
  expect first.finish(edit caller, concat([helpers.words([1]), "ab"])) == 1
  expect caller.read(text, 4) == "abcd".bytes
}

test "a length of an argument and one more sends that many items, and may bring them back" {
  var caller = new_caller(), callee = Space.new(1000), sent = List<u8>(), answer = List<u8>()
  text = caller.place("abcdef")
  (buffer, reply_size, left) =
    each((both(:argument_plus_one(1)), 12, "WXYZef"), (input(:argument_plus_one(1)), 8, "abcdef"))
  function = Signature.new(1, [buffer, :value])
  pending = pack(function, caller, [text, 3], edit sent)
  expect sent == concat([[1, 0, 0, 0], helpers.words([64, 3]), "abcd"]) and sent.size == 24
  serve(function, edit callee, sent, edit answer, (edit memory, moved) => {
    expect moved[1] == 3 and memory.read(moved[0], 4) == "abcd".bytes
    memory.write(moved[0], "WXYZ")
    0
  })

  expect answer.size == reply_size and pending.finish(edit caller, answer) == 0
  expect caller.read(text, 6) == left.bytes
}

// Its id is the largest that there can be.
const shout = Signature.new(4294967295, [both(:fixed(3))])

test "a function can call back into its caller, and its reply goes after what the list holds" {
  var caller = Space.new(1000)
  var callee = Space.new(1000)
  var sent = List<u8>()
  var answer = copy "head".bytes
  text = caller.place("abc")
  pending = pack(shout, caller, [text], edit sent)
  serve(shout, edit callee, sent, edit answer, (edit memory, moved) => {
    var inner_sent = List<u8>(), inner_answer = List<u8>()
    inner = pack(shout, memory, moved, edit inner_sent)
    serve(shout, edit caller, inner_sent, edit inner_answer, (edit home, back) => {
      home.write(back[0], home.read(back[0], 3).upper_ascii())
      7
    })

    inner.finish(edit memory, inner_answer) + 1
  })

  expect answer.size == 15 and answer.starts_with("head")
  expect pending.finish(edit caller, answer[4..]) == 8
  expect caller.read(text, 3) == "ABC".bytes
  expect caller.available == 997 and callee.available == 1000
}

test "a request's first four bytes are enough to give its function's id" {
  var caller = new_caller()
  text = caller.place("abc")
  sent = helpers.request_for(shout, caller, [text])
  expect function_id(sent) == 4294967295 and function_id(sent[..4]) == 4294967295
  expect function_id(sent[..3]) fails BadMessage.wrong_size
}

// Returns the text of the failure that an action ends with.
fn text_of<E: Shown>(action: fn() fails E) -> Text {
  action() catch e { return "{e}" }
  panic("it didn't fail")
}

test "a failure's text says what went wrong, and where" {
  var caller = Space.new(1000), callee = Space.new(1000), answer = List<u8>()
  text = caller.place("abc")
  expect text_of(() => { _ = caller.read(text, 4) }) == "no block has 4 bytes at address 4160"

  puts = Signature.new(7, [input(:terminated)])
  expect text_of(() => { _ = helpers.request_for(puts, caller, [text]) })
    == "argument 0 can't be passed: its block ends before its terminator"

  sent = helpers.request_for(puts, caller, [0])
  other = Signature.new(8, puts.parameters)
  expect text_of(() => serve(other, edit callee, sent, edit answer, (edit _, _) => 0))
    == "the request is for another function, whose id is 7"

  parameters = [
    Parameter.value,
    gets_terminator(output(:fixed(8))),
    spared_by_failure(input(:fixed(8))),
  ]
  expect text_of(() => { _ = Signature.new(1, parameters) })
    == "parameter 1 is declared wrongly: only a buffer that's filled by a count can get a terminator"
}
