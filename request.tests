import ./helpers { new_caller, request_for, words }
import ./marshal { both, exclusive, gets_terminator, input, integer, output }

const id: [u8] = [7, 0, 0, 0]

test "the format, worked by hand" {
  var caller = new_caller()
  text = caller.place("abcdef")
  length = caller.place([2, 0])
  function = Signature.new(7, [:value, input(:stored_at(2), item_size: 2), integer(:input, 2)])
  expect request_for(function, caller, [-5, text + 1, length])
    == concat([id, words([-5, 1, 64, 2]), "bcde", [2, 0]])
}

test "bytes that are only output aren't sent, even inside or around an input" {
  var caller = new_caller()
  text = caller.place("SECRETopenSECRET")
  function = Signature.new(7, [output(:fixed(16)), input(:fixed(4))])
  expect request_for(function, caller, [text, text + 6]) == concat([id, words([64, 70]), "open"])
}

test "overlapping inputs travel once, and the bytes between inputs stay behind" {
  var caller = new_caller()
  text = caller.place("abcdefSECRETghij")
  function =
    Signature.new(7, [input(:argument(3)), both(:argument(3)), input(:argument(3)), :value])
  expect request_for(function, caller, [text + 12, text + 2, text, 4])
    == concat([id, words([76, 66, 64, 4]), "abcdefghij"])
}

test "a null pointer has no bytes and no length, and an empty buffer needn't be mapped" {
  function = Signature.new(7, [both(:stored_at(1)), integer(:input, 8), input(:fixed(0))])
  expect request_for(function, new_caller(), [0, 0, 0x123401]) == concat([id, words([0, 0, 1])])
}

test "a request goes after what the message holds, and a refused one adds nothing" {
  var caller = new_caller()
  text = caller.place("ab")
  function = Signature.new(7, [input(:fixed(2))])
  var message = copy "head".bytes
  expect marshal.pack(function, caller, [text + 1], edit message) fails BadArgument { .. }
  _ = marshal.pack(function, caller, [text], edit message)
  expect message == concat(["head", id, words([64]), "ab"])
}

test "a buffer has to be mapped, even if it's only output" {
  var caller = new_caller()
  block = caller.allocate(8)
  function = Signature.new(7, [:value, each(input(:fixed(8)), output(:fixed(8)))])
  expect request_for(function, caller, [
    0,
    each(block + 1, block - 1, -1, Int.max_value()),
  ]) fails BadArgument { parameter: 1, problem: :unmapped }
}

test "a length that's negative or overflows is refused" {
  var caller = new_caller()
  block = caller.allocate(8)
  function = Signature.new(7, [input(:argument(1), item_size: 256), :value])
  expect request_for(function, caller, [
    block,
    each(-1, 1 << 48, 1 << 56, Int.max_value()),
  ]) fails BadArgument { parameter: 0, problem: :bad_length }

  length = caller.place(words([-1]))
  stored = Signature.new(7, [input(:stored_at(1)), integer(:input, 8)])
  expect request_for(stored, caller, [block, length]) fails BadArgument {
    parameter: 0,
    problem: :bad_length,
  }
}

test "a buffer can't do without the integer that measures it" {
  var caller = new_caller()
  block = caller.allocate(8)
  buffer = each(output(:stored_at(1)), output(:fixed(8), :stored_at(1)))
  expect request_for(Signature.new(7, [buffer, integer(:both, 8)]), caller, [
    block,
    0,
  ]) fails BadArgument { parameter: 0, problem: :no_count }
}

fn new_callee() -> Space { Space.new(1000) }

test "the callee finds the input where its pointers say, and zeros in the output" {
  var caller = new_caller(), callee = new_callee()
  text = caller.place("SECRETopenSECRET")
  function = Signature.new(7, [input(:argument(2)), output(:fixed(8)), :value, input(:fixed(9))])
  frame = read(function, request_for(function, caller, [text + 6, text + 4, 4, 0]), edit callee)
  [from, to, count, null] = frame.arguments else panic("there are four arguments")
  expect from == to + 2 and count == 4 and null == 0
  expect callee.read(to, 8) == concat([[0, 0], "open", [0, 0]])
}

test "a request that's cut short or too long is refused, and allocates nothing" {
  var callee = new_callee()
  function = Signature.new(7, [input(:stored_at(1)), integer(:input, 1)])
  message = concat([id, words([64, 70, 3]), "abc", [3]])
  for size in 0..message.size {
    expect read(function, message[..size], edit callee) fails BadMessage.wrong_size
  }

  expect read(function, message + [0], edit callee) fails BadMessage.wrong_size
  expect callee.available == 1000
  expect read(function, message, edit callee) succeeds
}

test "a request for another function is refused" {
  var callee = new_callee()
  expect read(Signature.new(8, []), id, edit callee) fails BadMessage.other_function(7)
}

test "a request can't store a length that isn't its buffer's" {
  var callee = new_callee()
  function = Signature.new(7, [input(:stored_at(1)), integer(:input, 1)])
  larger = concat([id, words([64, 70, 3]), "abc", [200]])
  inside_the_buffer = concat([id, words([64, 65, 3]), "abc"])
  null = concat([id, words([64, 0, 3]), "abc"])
  expect read(
    function,
    each(larger, inside_the_buffer, null),
    edit callee,
  ) fails BadMessage.wrong_count(0)
}

test "a small request can't take more memory than the callee's space allows" {
  var callee = new_callee()
  function = Signature.new(7, [output(:argument(1)), :value])
  expect read(function, concat([id, words([64, 1 << 50])]), edit callee) fails OutOfMemory { .. }
  expect read(function, concat([id, words([1 << 50, 1])]), edit callee) fails BadMessage.spread_out
  expect read(function, concat([id, words([-64, 1])]), edit callee) fails BadArgument { .. }
}

test "a request can't take memory by putting a small buffer far up its frame" {
  var callee = Space.new(1 << 31)
  function = Signature.new(7, [input(:fixed(4))])
  expect read(function, concat([id, words([64]), "abcd"]), edit callee) succeeds
  position = each(1 << 30, 65)
  expect read(
    function,
    concat([id, words([position]), "abcd"]),
    edit callee,
  ) fails BadMessage.spread_out
}

test "an exclusive buffer may touch another, but both sides refuse an overlap" {
  var caller = new_caller(), callee = new_callee()
  block = caller.allocate(12)
  memcpy = Signature.new(7, [exclusive(output(:argument(2))), input(:argument(2)), :value])
  shift = each(-3, 0, 3)
  expect request_for(memcpy, caller, [block + 4, block + each(0, 8), 4]) succeeds
  expect request_for(memcpy, caller, [block + 4, block + 4 + shift, 4]) fails BadArgument {
    parameter: 0,
    problem: :overlaps,
  }

  expect read(
    memcpy,
    concat([id, words([64, 64 + shift, 4]), "abcd"]),
    edit callee,
  ) fails BadArgument { parameter: 0, problem: :overlaps }
}

// Like `puts(text)`.
const puts = Signature.new(7, [input(:terminated)])

// Returns what the callee finds at its first argument, which is `size` bytes long.
fn found_by(function: Signature, request: [u8], size: Int) -> List<u8> {
  var callee = new_callee()
  frame = read(function, request, edit callee)
  expect frame.arguments[0] != 0 and frame.buffers[0].size == size
  copy callee.read(frame.arguments[0], size)
}

test "a string is sent through its terminator, and no further" {
  var caller = new_caller(), callee = new_callee()
  text = caller.place("/etc\0SECRET")
  request = request_for(puts, caller, [text])
  expect request == concat([id, words([64, 5]), "/etc\0"]) and request.size == 25
  expect found_by(puts, request, 5) == "/etc\0".bytes
  expect found_by(puts, request_for(puts, caller, [text + 4]), 1) == [0]
  expect read(puts, request_for(puts, caller, [0]), edit callee).arguments == [0]
}

test "a string whose block ends before a terminator is refused" {
  var caller = new_caller(), message = List<u8>()
  text = caller.place("abc")
  _ = caller.allocate(8)
  expect marshal.pack(puts, caller, [text], edit message) fails BadArgument {
    parameter: 0,
    problem: :unterminated,
  }

  expect marshal.pack(puts, caller, [text + each(-1, 3)], edit message) fails BadArgument {
    parameter: 0,
    problem: :unmapped,
  }

  expect message.is_empty()
}

test "a wide string ends at a whole item of zeros" {
  var caller = new_caller()
  wide = Signature.new(7, [input(:terminated, item_size: 2)])
  text = caller.place([0x41, 0, 0, 0x42, 0, 0, 0x43, 0])
  expect request_for(wide, caller, [text]) == concat([id, words([64, 3]), [0x41, 0, 0, 0x42, 0, 0]])
  short = caller.place([0x41, 0, 0])
  expect request_for(wide, caller, [short]) fails BadArgument {
    parameter: 0,
    problem: :unterminated,
  }
}

test "strings that overlap travel once, unless one is exclusive" {
  var caller = new_caller(), callee = new_callee()
  text = caller.place("hello\0")
  string = input(:terminated)
  function = Signature.new(7, [string, string])
  request = request_for(function, caller, [text, text + 3])
  expect request == concat([id, words([64, 67, 6, 3]), "hello\0"])
  moved = read(function, request, edit callee).arguments
  expect moved[1] - moved[0] == 3

  apart = Signature.new(7, each([exclusive(string), string], [string, exclusive(string)]))
  expect request_for(apart, caller, [text, text + 3]) fails BadArgument { problem: :overlaps, .. }
}

test "a request whose string ends early or late doesn't reach the function" {
  var callee = new_callee(), answer = List<u8>()
  forged = each(
    concat([words([64, 5]), "/etcx"]),
    concat([words([64, 5]), "/\0tc\0"]),
    words([64, 0]),
    concat([words([64, 1 << 56]), "/etc\0"]),
    concat([words([64, -1]), "/etc\0"]),
  )
  expect marshal.serve(puts, edit callee, concat([id, forged]), edit answer, (edit _, _) => {
    panic("the function ran")
  }) fails BadMessage.wrong_end(0)

  expect answer.is_empty() and callee.available == 1000
}

test "a string can't lean on a terminator in another buffer, or run into an exclusive one" {
  var callee = new_callee()
  function = Signature.new(7, [input(:terminated), exclusive(input(:fixed(2)))])
  expect read(function, concat([id, words([61, 64, 3]), "ab\0c\0"]), edit callee) succeeds
  forged = each(concat([words([61, 64, 3]), "abc\0\0"]), concat([words([61, 64, 5]), "ab\0c\0"]))
  expect read(function, concat([id, forged]), edit callee) fails BadMessage.wrong_end(0)
}

// Like `strnlen(text, limit)`.
const strnlen = Signature.new(7, [input(:terminated_within(:argument(1))), :value])

test "a string that reaches its limit needs no terminator, and no more of its block" {
  var caller = new_caller()
  text = caller.place("abc")
  limit = each(0..=3)
  request = request_for(strnlen, caller, [text, limit])
  expect request == concat([id, words([64, limit, limit]), "abc"[..limit]])
  expect found_by(strnlen, request, limit) == "abc".bytes[..limit]
  expect found_by(strnlen, request_for(strnlen, caller, [0x123401, 0]), 0).is_empty()
  expect request_for(strnlen, caller, [text, each(4, -1)]) fails BadArgument {
    parameter: 0,
    problem: :unterminated,
  }
}

test "a string ends at its terminator if that comes before its limit, which is unsigned" {
  var caller = new_caller()
  text = caller.place("ab\0XY")
  limit = each(3, 4, 1000, Int.max_value(), Int.min_value(), -1)
  request = request_for(strnlen, caller, [text, limit])
  expect request == concat([id, words([64, limit, 3]), "ab\0"])
  expect found_by(strnlen, request, 3) == "ab\0".bytes
}

test "a limit counts items, however many bytes they would make" {
  var caller = new_caller()
  text = caller.place("abcdefgh\0\0\0\0")
  fixed = Signature.new(7, [input(:terminated_within(:fixed(1)), item_size: 4)])
  expect found_by(fixed, request_for(fixed, caller, [text]), 4) == "abcd".bytes

  wide = Signature.new(7, [input(:terminated_within(:argument(1)), item_size: 4), :value])
  expect found_by(wide, request_for(wide, caller, [text, 1 << 62]), 12) == caller.read(text, 12)
}

test "a request's string can't pass its limit, or stop short of it with no terminator" {
  var callee = new_callee()
  forged = each(
    concat([words([64, 2, 3]), "ab\0"]),
    concat([words([64, 0, 1]), "\0"]),
    concat([words([64, 4, 3]), "abc"]),
    concat([words([64, -1, 3]), "abc"]),
    concat([words([64, 3, 3]), "a\0c"]),
    words([64, 1, 0]),
  )
  expect read(strnlen, concat([id, forged]), edit callee) fails BadMessage.wrong_end(0)
}

// Like `recv(buffer, size)`, with a byte kept free for a terminator.
const receive =
  Signature.new(7, [gets_terminator(output(:argument_plus_one(1), :by_result)), :value])

test "a length of an argument and one more has to be mapped, and the argument is sent as it is" {
  var caller = new_caller()
  text = caller.place(".........")
  expect request_for(receive, caller, [text, 8]) == concat([id, words([64, 8])])
  expect request_for(receive, caller, [text, 9]) fails BadArgument {
    parameter: 0,
    problem: :unmapped,
  }

  expect found_by(receive, concat([id, words([64, 0])]), 1) == [0]
  var callee = Space.new(8192)
  frame = read(receive, concat([id, words([64, 4000])]), edit callee)
  expect frame.arguments[1] == 4000 and frame.buffers[0].size == 4001
  expect callee.has(frame.arguments[0], 4001)
}

test "both sides refuse to add one to a negative or a huge argument, unless the buffer is null" {
  var caller = new_caller(), callee = new_callee()
  text = caller.place(".........")
  size = each(-1, -2, Int.min_value(), 1 << 56, Int.max_value())
  expect request_for(receive, caller, [text, size]) fails BadArgument {
    parameter: 0,
    problem: :bad_length,
  }

  expect read(receive, concat([id, words([64, size])]), edit callee) fails BadArgument {
    parameter: 0,
    problem: :bad_length,
  }

  expect read(receive, request_for(receive, caller, [0, size]), edit callee).arguments == [0, size]
}
