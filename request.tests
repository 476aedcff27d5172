import ./helpers { new_caller, request_for, words }
import ./marshal { both, exclusive, input, integer, output }

const id: [u8] = [7, 0, 0, 0]

test "the format, worked by hand" {
  var caller = new_caller()
  text = caller.place("abcdef")
  length = caller.place([2, 0])
  function = Signature.new(7, [:value, input(:stored_at(2), item_size: 2), integer(:input, 2)])
  expect request_for(function, caller, [-5, text + 1, length])
    == concat([id, words([-5, 1, 64, 2]), "bcde", [2, 0]])
}

test "bytes that are only output aren't sent, even inside or around an input" {
  var caller = new_caller()
  text = caller.place("SECRETopenSECRET")
  function = Signature.new(7, [output(:fixed(16)), input(:fixed(4))])
  expect request_for(function, caller, [text, text + 6]) == concat([id, words([64, 70]), "open"])
}

test "overlapping inputs travel once, and the bytes between inputs stay behind" {
  var caller = new_caller()
  text = caller.place("abcdefSECRETghij")
  function =
    Signature.new(7, [input(:argument(3)), both(:argument(3)), input(:argument(3)), :value])
  expect request_for(function, caller, [text + 12, text + 2, text, 4])
    == concat([id, words([76, 66, 64, 4]), "abcdefghij"])
}

test "a null pointer has no bytes and no length, and an empty buffer needn't be mapped" {
  function = Signature.new(7, [both(:stored_at(1)), integer(:input, 8), input(:fixed(0))])
  expect request_for(function, new_caller(), [0, 0, 0x123401]) == concat([id, words([0, 0, 1])])
}

test "a request goes after what the message holds, and a refused one adds nothing" {
  var caller = new_caller()
  text = caller.place("ab")
  function = Signature.new(7, [input(:fixed(2))])
  var message = copy "head".bytes
  expect marshal.pack(function, caller, [text + 1], edit message) fails BadArgument { .. }
  _ = marshal.pack(function, caller, [text], edit message)
  expect message == concat(["head", id, words([64]), "ab"])
}

test "a buffer has to be mapped, even if it's only output" {
  var caller = new_caller()
  block = caller.allocate(8)
  function = Signature.new(7, [:value, each(input(:fixed(8)), output(:fixed(8)))])
  expect request_for(function, caller, [
    0,
    each(block + 1, block - 1, -1, Int.max_value()),
  ]) fails BadArgument { parameter: 1, problem: :unmapped }
}

test "a length that's negative or overflows is refused" {
  var caller = new_caller()
  block = caller.allocate(8)
  function = Signature.new(7, [input(:argument(1), item_size: 256), :value])
  expect request_for(function, caller, [
    block,
    each(-1, 1 << 48, 1 << 56, Int.max_value()),
  ]) fails BadArgument { parameter: 0, problem: :bad_length }

  length = caller.place(words([-1]))
  stored = Signature.new(7, [input(:stored_at(1)), integer(:input, 8)])
  expect request_for(stored, caller, [block, length]) fails BadArgument {
    parameter: 0,
    problem: :bad_length,
  }
}

test "a buffer can't do without the integer that measures it" {
  var caller = new_caller()
  block = caller.allocate(8)
  buffer = each(output(:stored_at(1)), output(:fixed(8), :stored_at(1)))
  expect request_for(Signature.new(7, [buffer, integer(:both, 8)]), caller, [
    block,
    0,
  ]) fails BadArgument { parameter: 0, problem: :no_count }
}

fn new_callee() -> Space { Space.new(1000) }

test "the callee finds the input where its pointers say, and zeros in the output" {
  var caller = new_caller(), callee = new_callee()
  text = caller.place("SECRETopenSECRET")
  function = Signature.new(7, [input(:argument(2)), output(:fixed(8)), :value, input(:fixed(9))])
  frame = read(function, request_for(function, caller, [text + 6, text + 4, 4, 0]), edit callee)
  [from, to, count, null] = frame.arguments else panic("there are four arguments")
  expect from == to + 2 and count == 4 and null == 0
  expect callee.read(to, 8) == concat([[0, 0], "open", [0, 0]])
}

test "a request that's cut short or too long is refused, and allocates nothing" {
  var callee = new_callee()
  function = Signature.new(7, [input(:stored_at(1)), integer(:input, 1)])
  message = concat([id, words([64, 70, 3]), "abc", [3]])
  for size in 0..message.size {
    expect read(function, message[..size], edit callee) fails BadMessage.wrong_size
  }

  expect read(function, message + [0], edit callee) fails BadMessage.wrong_size
  expect callee.available == 1000
  expect read(function, message, edit callee) succeeds
}

test "a request for another function is refused" {
  var callee = new_callee()
  expect read(Signature.new(8, []), id, edit callee) fails BadMessage.other_function(7)
}

test "a request can't store a length that isn't its buffer's" {
  var callee = new_callee()
  function = Signature.new(7, [input(:stored_at(1)), integer(:input, 1)])
  larger = concat([id, words([64, 70, 3]), "abc", [200]])
  inside_the_buffer = concat([id, words([64, 65, 3]), "abc"])
  null = concat([id, words([64, 0, 3]), "abc"])
  expect read(
    function,
    each(larger, inside_the_buffer, null),
    edit callee,
  ) fails BadMessage.wrong_count(0)
}

test "a small request can't take more memory than the callee's space allows" {
  var callee = new_callee()
  function = Signature.new(7, [output(:argument(1)), :value])
  expect read(function, concat([id, words([64, 1 << 50])]), edit callee) fails OutOfMemory { .. }
  expect read(function, concat([id, words([1 << 50, 1])]), edit callee) fails BadMessage.spread_out
  expect read(function, concat([id, words([-64, 1])]), edit callee) fails BadArgument { .. }
}

test "a request can't take memory by putting a small buffer far up its frame" {
  var callee = Space.new(1 << 31)
  function = Signature.new(7, [input(:fixed(4))])
  expect read(function, concat([id, words([64]), "abcd"]), edit callee) succeeds
  position = each(1 << 30, 65)
  expect read(
    function,
    concat([id, words([position]), "abcd"]),
    edit callee,
  ) fails BadMessage.spread_out
}

test "an exclusive buffer may touch another, but both sides refuse an overlap" {
  var caller = new_caller(), callee = new_callee()
  block = caller.allocate(12)
  memcpy = Signature.new(7, [exclusive(output(:argument(2))), input(:argument(2)), :value])
  shift = each(-3, 0, 3)
  expect request_for(memcpy, caller, [block + 4, block + each(0, 8), 4]) succeeds
  expect request_for(memcpy, caller, [block + 4, block + 4 + shift, 4]) fails BadArgument {
    parameter: 0,
    problem: :overlaps,
  }

  expect read(
    memcpy,
    concat([id, words([64, 64 + shift, 4]), "abcd"]),
    edit callee,
  ) fails BadArgument { parameter: 0, problem: :overlaps }
}
