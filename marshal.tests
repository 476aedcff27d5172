// Tests whole calls: examples, generated calls against the plain version, and large calls.
import random
import ./generator { damage, random_call, random_valid_call, scribble }
import ./helpers { new_caller, request_for, words }
import ./plain { Call, Region, blocks, count_in, image_size, is_string, limit_in }

// Its id is the largest that there can be.
const shout = Signature.new(4294967295, [both(:fixed(3))])

// Helpers.

// Returns the text of the failure that an action ends with.
fn text_of<E: Shown>(action: fn() fails E) -> Text {
  action() catch e { return "{e}" }
  panic("it didn't fail")
}

// Makes the call's blocks in a space, and returns the first one's address and the arguments.
fn Call.place_in(self, edit memory: Space) -> (Int, List<Int>) {
  addresses = blocks.map(((start, size)) => {
    if start == 256 { _ = memory.allocate(100) }
    Int(memory.place(@image[start..start + size]))
  })

  base = addresses[0]
  expect addresses == blocks.map(((start, _)) => base + start)
  memory.free(base + 128)

  var arguments = copy @values
  for region in @regions { arguments[region.parameter] = base + region.offset }
  (base, arguments)
}

// Returns the image that the caller's blocks now make.
fn Call.image_in(self, memory: Space, base: Int) -> List<u8> {
  var image = copy @image
  for (start, size) in blocks {
    image[start..start + size].copy_from(memory.read(base + start, size))
  }

  image
}

// Expects the callee to have been given the call's arguments, and `seen` to be in its buffers.
fn Call.check_arrival(self, memory: Space, moved: [Int], seen: [u8]) {
  for parameter, value in @values {
    if @region_of(parameter) is none { expect moved[parameter] == value }
  }

  for a in @regions {
    expect memory.read(moved[a.parameter], a.size) == seen[a.offset..a.offset + a.size]
    expect moved[a.parameter] != 0 and moved[a.parameter] % 64 == a.offset % 64
    for b in @regions {
      distance = moved[b.parameter] - moved[a.parameter]
      if 0 <= b.offset - a.offset <= a.size { expect distance == b.offset - a.offset }
      if b.offset - a.offset > a.size { expect distance > a.size }
    }
  }
}

type Outcome = refused(Problem) | overran | left_no_room | finished | finished_negative

fn check_call(call: Call, edit rng: random.Rng) -> Outcome {
  function = Signature.new(1, call.parameters)
  var caller = new_caller(), callee = Space.new(1 << 20), sent = List<u8>(), answer = List<u8>()
  (base, arguments) = call.place_in(edit caller)
  offsets = List.filled_by(image_size, offset => offset)

  pending = pack(function, caller, arguments, edit sent) catch e {
    expect call.refusals().has(e) and sent.is_empty()
    return :refused(e.problem)
  }

  expect call.refusals().is_empty()
  expect sent[call.request_header()..]
    == offsets.filter(at => call.is_input(at)).map(at => call.image[at])

  var seen = offsets.map(at => if call.is_input(at) { call.image[at] } else { u8(0) })
  returned = rng.below(6) - 1
  serve(function, edit callee, sent, edit answer, (edit memory, moved) => {
    call.check_arrival(memory, moved, seen)
    scribble(call, edit memory, moved, edit seen, edit rng)
    returned
  }) catch Overrun(_) {}

  expect callee.available == 1 << 20
  is_returned = call.returned_bytes(seen, returned) else {
    expect answer.is_empty()
    return :overran
  }

  expect answer[call.reply_header(returned)..]
    == offsets.filter(at => is_returned[at]).map(at => seen[at])
  image = call.image_after(seen, is_returned, returned) else {
    expect pending.finish(edit caller, answer) fails Overrun { .. }
    expect call.image_in(caller, base) == call.image
    return :left_no_room
  }

  expect pending.finish(edit caller, answer) == returned
  expect call.image_in(caller, base) == image
  if returned < 0 { :finished_negative } else { :finished }
}

// Returns the request and the reply, which is empty if the function overran.
fn Call.messages(self, parameters: [Parameter], returned: Int, seed: u32) -> (List<u8>, List<u8>) {
  function = Signature.new(1, parameters)
  var caller = new_caller(), callee = Space.new(1 << 20), answer = List<u8>()
  var rng = random.new(seed), seen = copy @image
  (_, arguments) = @place_in(edit caller)
  sent = request_for(function, caller, arguments)
  serve(function, edit callee, sent, edit answer, (edit memory, moved) => {
    scribble(self, edit memory, moved, edit seen, edit rng)
    returned
  }) catch Overrun(_) {}

  (sent, answer)
}

fn without_terminator(parameter: Parameter) -> Parameter {
  :pointer(pointer) = parameter else return parameter
  :pointer(Pointer { ..pointer, gets_terminator: false })
}

fn unspared(parameter: Parameter) -> Parameter {
  :pointer(pointer) = parameter else return parameter
  :pointer(Pointer { ..pointer, is_spared: false })
}

// Counts a string's items as a function would. It faults if the string runs out of the frame.
fn walk_string(memory: Space, address: Int, item_size: Int, limit: Int?) -> Int {
  var count = 0
  while limit != count {
    item = memory.read(address + count * item_size, item_size)
    count += 1
    if item.all(byte => byte == 0) { break }
  }

  count
}

// Whether the integer gives some buffer's length, or how much of it was filled.
fn Call.is_a_count(self, integer: Region) -> Bool {
  @regions.any(region => {
    region.pointer.length == :stored_at(integer.parameter)
      or region.pointer.filled == :stored_at(integer.parameter)
  })
}

// How each of a fixed run of generated calls ended, the calls that finished, and those of them
// whose result was negative.
data Sample { outcomes: List<Outcome>, finished: List<Call>, failed: List<Call> }

fn sample() -> Sample {
  var rng = random.new(1), outcomes = List<Outcome>(), finished = List<Call>()
  var failed = List<Call>()
  for _ in 0..6000 {
    call = random_call(edit rng)
    outcomes.push(check_call(call, edit rng))
    if outcomes.last() is some(:finished | :finished_negative) { finished.push(call) }
    if outcomes.last() == :finished_negative { failed.push(call) }
  }

  Sample { outcomes, finished, failed }
}

// Examples.

test "a length of an argument and one more sends that many items, and may bring them back" {
  var caller = new_caller(), callee = Space.new(1000), sent = List<u8>(), answer = List<u8>()
  text = caller.place("abcdef")
  (buffer, reply_size, left) =
    each((both(:argument_plus_one(1)), 12, "WXYZef"), (input(:argument_plus_one(1)), 8, "abcdef"))
  function = Signature.new(1, [buffer, :value])
  pending = pack(function, caller, [text, 3], edit sent)
  expect sent == concat([[1, 0, 0, 0], words([64, 3]), "abcd"]) and sent.size == 24
  serve(function, edit callee, sent, edit answer, (edit memory, moved) => {
    expect moved[1] == 3 and memory.read(moved[0], 4) == "abcd".bytes
    memory.write(moved[0], "WXYZ")
    0
  })

  expect answer.size == reply_size and pending.finish(edit caller, answer) == 0
  expect caller.read(text, 6) == left.bytes
}

test "a function can call back into its caller, and its reply goes after what the list holds" {
  var caller = Space.new(1000)
  var callee = Space.new(1000)
  var sent = List<u8>()
  var answer = copy "head".bytes
  text = caller.place("abc")
  pending = pack(shout, caller, [text], edit sent)
  serve(shout, edit callee, sent, edit answer, (edit memory, moved) => {
    var inner_sent = List<u8>(), inner_answer = List<u8>()
    inner = pack(shout, memory, moved, edit inner_sent)
    serve(shout, edit caller, inner_sent, edit inner_answer, (edit home, back) => {
      home.write(back[0], home.read(back[0], 3).upper_ascii())
      7
    })

    inner.finish(edit memory, inner_answer) + 1
  })

  expect answer.size == 15 and answer.starts_with("head")
  expect pending.finish(edit caller, answer[4..]) == 8
  expect caller.read(text, 3) == "ABC".bytes
  expect caller.available == 997 and callee.available == 1000
}

test "a request's first four bytes are enough to give its function's id" {
  var caller = new_caller()
  text = caller.place("abc")
  sent = request_for(shout, caller, [text])
  expect function_id(sent) == 4294967295 and function_id(sent[..4]) == 4294967295
  expect function_id(sent[..3]) fails BadMessage.wrong_size
}

test "calls that are under way together can finish in any order" {
  var caller = new_caller(), sent = List<u8>()
  text = caller.place("....")
  function = Signature.new(1, [output(:fixed(2))])
  first = pack(function, caller, [text], edit sent)
  second = pack(function, caller, [text + 2], edit sent)
  expect second.finish(edit caller, concat([words([2]), "cd"])) == 2
  expect first.finish(edit caller, concat([words([1]), "ab"])) == 1
  expect caller.read(text, 4) == "abcd".bytes
}

test "a failure's text says what went wrong, and where" {
  var caller = Space.new(1000), callee = Space.new(1000), answer = List<u8>()
  text = caller.place("abc")
  expect text_of(() => { _ = caller.read(text, 4) }) == "no block has 4 bytes at address 4160"

  puts = Signature.new(7, [input(:terminated)])
  expect text_of(() => { _ = request_for(puts, caller, [text]) })
    == "argument 0 can't be passed: its block ends before its terminator"

  sent = request_for(puts, caller, [0])
  other = Signature.new(8, puts.parameters)
  expect text_of(() => serve(other, edit callee, sent, edit answer, (edit _, _) => 0))
    == "the request is for another function, whose id is 7"

  parameters = [
    Parameter.value,
    gets_terminator(output(:fixed(8))),
    spared_by_failure(input(:fixed(8))),
  ]
  expect text_of(() => { _ = Signature.new(1, parameters) })
    == "parameter 1 is declared wrongly: only a buffer that's filled by a count can get a terminator"
}

// Generated calls.

test "a call agrees with the plain version, byte for byte" (seed: u32) {
  var rng = random.new(seed)
  for _ in 0..20 { _ = check_call(random_call(edit rng), edit rng) }
}

test "a request is the same wherever the blocks are, and whatever isn't input holds" (seed: u32) {
  var rng = random.new(seed)
  call = random_valid_call(edit rng)
  other = Call {
    ..call,
    image: List.filled_by(image_size, at => if call.is_input(at) { call.image[at] } else { u8(0) }),
  }

  function = Signature.new(1, call.parameters)
  var here = new_caller(), there = Space.new(1000, lowest: 1 << 40)
  (_, arguments) = call.place_in(edit here)
  (_, other_arguments) = other.place_in(edit there)
  expect request_for(function, here, arguments) == request_for(function, there, other_arguments)
}

test "both messages are the same without the added terminators" (seed: u32) {
  var rng = random.new(seed)
  for _ in 0..20 {
    call = random_valid_call(edit rng)
    plain = call.parameters.map(parameter => without_terminator(parameter))
    returned = rng.below(6) - 1
    expect call.messages(call.parameters, returned, seed) == call.messages(plain, returned, seed)
  }
}

test "sparing a buffer changes no request, and no reply but a failure's" (seed: u32) {
  var rng = random.new(seed)
  for _ in 0..20 {
    call = random_valid_call(edit rng)
    plain = call.parameters.map(parameter => unspared(parameter))
    returned = rng.below(6) - 1
    (sent, answer) = call.messages(call.parameters, returned, seed)
    (plain_sent, plain_answer) = call.messages(plain, returned, seed)
    expect sent == plain_sent and (returned < 0 or answer == plain_answer)
  }
}

test "a damaged reply changes nothing, or only outputs, and its counts fit" (seed: u32) {
  var rng = random.new(seed)
  for _ in 0..20 {
    call = random_valid_call(edit rng)
    function = Signature.new(1, call.parameters)
    var caller = new_caller(), callee = Space.new(1 << 20), sent = List<u8>(), answer = List<u8>()
    (base, arguments) = call.place_in(edit caller)
    pending = pack(function, caller, arguments, edit sent)
    var seen = copy call.image
    honest = [0, 0, -1][rng.below(3)]
    serve(function, edit callee, sent, edit answer, (edit memory, moved) => {
      scribble(call, edit memory, moved, edit seen, edit rng)
      honest
    }) catch Overrun(_) {
      continue
    }

    damage(edit answer, 0, call.reply_header(honest), edit rng)
    returned = pending.finish(edit caller, answer) catch _ {
      expect call.image_in(caller, base) == call.image
      continue
    }

    after = call.image_in(caller, base)
    is_returned = call.returned_bytes(after, returned) else panic("an overrun was accepted")
    expect call.image_after(after, is_returned, returned) == after
  }
}

test "a damaged request is refused, or its buffers are as long as their lengths say" (seed: u32) {
  var rng = random.new(seed)
  for _ in 0..20 {
    call = random_valid_call(edit rng)
    function = Signature.new(1, call.parameters)
    var caller = new_caller(), callee = Space.new(1 << 20), answer = List<u8>()
    (_, arguments) = call.place_in(edit caller)
    var sent = request_for(function, caller, arguments)
    damage(edit sent, 4, call.request_header(), edit rng)
    serve(function, edit callee, sent, edit answer, (edit memory, moved) => {
      // The damage may have made a pointer null, or a null one point somewhere.
      for parameter, declared in call.parameters {
        :pointer(pointer) = declared else continue
        if moved[parameter] == 0 { continue }
        count = match pointer.length {
          :fixed(fixed) => fixed
          :argument(index) => moved[index]
          :argument_plus_one(index) => {
            expect moved[index] >= 0
            moved[index] + 1
          }
          :stored_at(holder) => {
            :pointer(integer) = call.parameters[holder] else panic("a holder is a pointer")
            count_in(memory.read(moved[holder], integer.item_size))
          }
          :terminated | :terminated_within(_) =>
            walk_string(memory, moved[parameter], pointer.item_size, limit_in(moved, pointer))
        }

        expect memory.has(moved[parameter], count * pointer.item_size)
      }

      0
    }) catch e {
      expect e is not Fault(_) and answer.is_empty()
    }

    expect callee.available == 1 << 20
  }
}

// What the generator covers. A change to it could otherwise stop a kind of call from being tried,
// unnoticed.

test "the generated calls end in every way" {
  Sample { outcomes, finished, .. } = sample()
  expect finished.size > 2400 and outcomes.has(:overran) and outcomes.has(:left_no_room)
  for problem in Problem.all { expect outcomes.has(:refused(problem)) }
}

test "generated calls finish with null and exclusive pointers, and in all of the blocks" {
  finished = sample().finished
  expect finished.any(call => call.parameters.count(it => it is :pointer(_)) > call.regions.size)
  expect finished.any(call => call.regions.any(it => it.pointer.is_exclusive and it.size > 0))
  expect finished.any(call => {
    every block in 0..blocks.size { call.regions.any(region => region.block() == block) }
  })
}

test "generated calls finish with each kind of length that comes back" {
  finished = sample().finished
  measured = finished.flat_map(call => {
    call.regions.filter(it => {
      it.pointer.direction != :input and it.size > 0 and call.returned_length(it) is not none
    })
  })

  for filled in [Filled.all, :all_unless_negative, :through_terminator] {
    whole = measured.filter(it => it.pointer.filled == filled)
    expect whole.any(it => it.pointer.stores_needed_size)
    expect whole.any(it => not it.pointer.stores_needed_size)
  }
}

test "generated calls finish with each kind of string, at its limit and short of it" {
  finished = sample().finished
  strings = finished.flat_map(call => call.regions.filter(it => is_string(it.pointer)))
  for item_size in 1..=3 {
    expect strings.any(it => it.pointer.item_size == item_size and it.size > item_size)
  }

  for filled in [Filled.all, :through_terminator] {
    expect strings.any(it => it.pointer.direction == :both and it.pointer.filled == filled)
  }

  limited = finished.flat_map(call => {
    call.regions.filter_map(it => {
      limit_in(call.values, it.pointer).map(limit => (it.size / it.pointer.item_size, limit))
    })
  })

  expect limited.has((0, 0)) and limited.has((3, 3)) and limited.has((3, 4))
}

test "generated calls finish with each kind of added terminator" {
  finished = sample().finished
  added = finished.flat_map(call => call.regions.filter(it => it.pointer.gets_terminator))
  for item_size in 1..=3 {
    sized = added.filter(it => it.pointer.item_size == item_size and it.size > item_size)
    expect sized.any(it => it.pointer.filled is :by_result)
    expect sized.any(it => it.pointer.filled is :stored_at(_))
    expect sized.any(it => it.pointer.length is :argument_plus_one(_))
  }
}

test "generated calls finish with a negative result for each kind of spared buffer" {
  failed = sample().failed
  spared = failed.flat_map(call => call.regions.filter(it => it.pointer.is_spared and it.size > 0))
  for filled in [Filled.all, :all_unless_negative, :by_result, :through_terminator] {
    expect spared.any(it => it.pointer.filled == filled)
  }

  expect spared.any(it => it.pointer.filled is :stored_at(_) and it.pointer.gets_terminator)
  expect spared.any(it => it.pointer.length is :stored_at(_))
  expect spared.any(it => is_string(it.pointer))
}

test "generated calls finish with counts of each width, and with counts that overlap" {
  finished = sample().finished
  counts = finished.map(call => call.regions.filter(region => call.is_a_count(region)))
  for width in [1, 2, 4, 8] {
    expect counts.any(some_counts => some_counts.any(a => a.size == width))
  }

  expect counts.any(them => them.any(a => them.any(b => a.overlaps(b) and a.offset != b.offset)))
}

// Large calls.

// Generated calls are small, and a long list is sorted in another way.
test "a thousand buffers over one megabyte travel as one megabyte each way" {
  size = 1 << 20
  var caller = Space.new(size), callee = Space.new(2 * size), sent = List<u8>(), answer = List<u8>()
  block = caller.allocate(size)
  caller.write(block + size - 3, "end")

  // Each half of a megabyte starts at one of 513 places, so many of them start together.
  function = Signature.new(1, List.filled(1000, both(:fixed(size / 2))))
  arguments = List.filled_by(1000, index => block + index * 7 % 513 * 1024)
  pending = pack(function, caller, arguments, edit sent)
  serve(function, edit callee, sent, edit answer, (edit memory, moved) => {
    expect every i in 0..1000 { moved[i] - moved[0] == arguments[i] - block }
    memory.write(moved[0], memory.read(moved[0] + size - 3, 3).upper_ascii())
    0
  })

  expect sent.size == 4 + 8 * 1000 + size and answer.size == 8 + size
  expect pending.finish(edit caller, answer) == 0
  expect caller.read(block, 3) == "END".bytes
}

// This would run out of time if each string took time for the rest of its block, or for the
// other strings.
test "many short strings in a large block take time for their own bytes" {
  size = 1 << 26
  count = 200_000
  var caller = Space.new(size), callee = Space.new(size), sent = List<u8>(), answer = List<u8>()
  block = caller.place(List.filled(size, u8('x')))

  // The first half have terminators, and no zero follows the rest, which end at their limits.
  limited = input(:terminated_within(:fixed(4)))
  parameters =
    List.filled_by(count, index => if index < count / 2 { both(:terminated) } else { limited })
  arguments = List.filled_by(count, index => block + index * 8)
  for string in arguments[..count / 2] { caller.write(string + 3, [0]) }

  function = Signature.new(1, parameters)
  pending = pack(function, caller, arguments, edit sent)
  serve(function, edit callee, sent, edit answer, (edit _, _) => 0)
  expect sent.size == 4 + (8 + 8 + 4) * count and answer.size == 8 + 4 * count / 2
  expect pending.finish(edit caller, answer) == 0
}

// This would run out of time if each terminator took a pass over the buffers that overlap it.
test "many buffers that overlap each get their terminator" {
  count = 200_000
  var caller = Space.new(8 * count), callee = Space.new(80 * count)
  var sent = List<u8>(), answer = List<u8>()
  block = caller.place(List.filled(8 * count, u8('.')))

  buffer = gets_terminator(output(:fixed(4 * count), :by_result))
  function = Signature.new(1, List.filled(count, buffer))
  pending = pack(function, caller, List.filled_by(count, index => block + 4 * index), edit sent)
  serve(function, edit callee, sent, edit answer, (edit memory, moved) => {
    for address in moved { memory.write(address, "abc") }
    2
  })

  expect pending.finish(edit caller, answer) == 2
  expect caller.read(block, 8 * count) == concat(["ab\0.".repeat(count), "....".repeat(count)])
}
