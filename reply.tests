// Tests the format of a reply, and what it claims by its result, a count or a length. The other
// reply_*.tests files have strings, added terminators and functions that fail.
import ./helpers { answered, call_writing, length_of, new_caller, reply_from, request_for, words }
import ./marshal { both, input, integer, output, stores_needed_size }

// Like `read(buffer, count)`, and like `uncompress(buffer, &count)`.
const by_result = Signature.new(1, [output(:argument(1), :by_result, 2), :value])
const by_count = Signature.new(2, [output(:stored_at(1), :stored_at(1)), integer(:both, 8)])

// Like `getsockopt(value, &length)`.
const by_length = Signature.new(3, [output(:stored_at(1)), integer(:both, 4)])

data Crashed {}

// Which bytes come back.

test "the format, worked by hand" {
  var caller = new_caller()
  text = caller.place(".....")
  count = caller.place(words([5]))
  request = request_for(by_count, caller, [text, count])
  answer = reply_from(by_count, request, (edit memory, arguments) => {
    memory.write(arguments[0], "abcde")
    memory.write(arguments[1], words([3]))
    -9
  })

  expect answer == concat([words([-9, 3]), "abc", words([3])])
}

test "what the callee writes over its input isn't copied back, and shared output travels once" {
  var caller = new_caller()
  text = caller.place("abcdefgh")
  function = Signature.new(1, [input(:fixed(8)), output(:fixed(3)), both(:fixed(3))])
  arguments = [text, text + 2, text + 3]
  answer = reply_from(function, request_for(function, caller, arguments), (edit memory, moved) => {
    memory.write(moved[0], "ABCDEFGH")
    0
  })

  expect answer == concat([words([0]), "CDEF"])
  expect answered(function, edit caller, arguments, answer) == 0
  expect caller.read(text, 8) == "abCDEFgh".bytes
}

test "a reply that's cut short or too long changes nothing" {
  var caller = new_caller()
  arguments = [caller.place("...."), caller.place(words([4]))]
  answer = concat([words([0, 2]), "ab", words([2]), "!"])
  size = each(0..=answer.size)
  if size == answer.size - 1 {
    expect answered(by_count, edit caller, arguments, answer[..size]) == 0
  } else {
    expect answered(by_count, edit caller, arguments, answer[..size]) fails BadMessage.wrong_size
    expect caller.read(arguments[0], 4) == "....".bytes
  }
}

// A count of filled items, in the result or stored.

test "only the items that the result counts are copied back, and none for an error" {
  var caller = new_caller()
  text = caller.place("......")
  expect answered(by_result, edit caller, [text, 3], words([-1])) == -1
  expect answered(by_result, edit caller, [text, 3], concat([words([1]), "ab"])) == 1
  expect caller.read(text, 6) == "ab....".bytes
  expect answered(by_result, edit caller, [text, 3], concat([words([3]), "uvwxyz"])) == 3
  expect caller.read(text, 6) == "uvwxyz".bytes
}

test "a result that claims more than there's room for changes nothing" {
  var caller = new_caller()
  text = caller.place("........")
  claimed = each(4, 1 << 62, Int.max_value())
  expect answered(by_result, edit caller, [text, 3], concat([
    words([claimed]),
    "abcdefgh",
  ])) fails Overrun { parameter: 0, room: 3, .. }
  expect caller.read(text, 8) == "........".bytes
}

test "a stored count that claims more than there's room for changes nothing" {
  var caller = new_caller()
  text = caller.place("....")
  count = caller.place(words([3]))
  claimed = each(4, -1)
  openly = concat([words([0, claimed]), "abcd", words([claimed])])
  expect answered(by_count, edit caller, [text, count], openly) fails Overrun { room: 3, .. }

  only_in_memory = concat([words([0, 3]), "abc", words([claimed])])
  expect answered(
    by_count,
    edit caller,
    [text, count],
    only_in_memory,
  ) fails BadMessage.wrong_count(0)
  expect caller.read(text, 4) == "....".bytes and caller.read(count, 8) == words([3])
}

test "a count can't be raised through a buffer that overlaps it" {
  var caller = new_caller()
  block = caller.place(words([0, 16]))
  expect answered(by_count, edit caller, [block, block + 8], words([
    0, 16, 5, 99,
  ])) fails BadMessage.wrong_count(0)
  expect caller.read(block, 16) == words([0, 16])
}

test "the room is what the caller had when it made the call" {
  var caller = new_caller(), request = List<u8>()
  arguments = [caller.place("...."), caller.place(words([2]))]
  pending = marshal.pack(by_count, caller, arguments, edit request)
  caller.write(arguments[1], words([4]))
  expect pending.finish(edit caller, concat([words([0, 4]), "abcd", words([4])])) fails Overrun {
    room: 2,
    ..,
  }
}

test "no count is held against a null buffer" {
  var caller = new_caller()
  expect answered(by_result, edit caller, [0, 0], words([500])) == 500
}

test "a function that fails or overruns sends nothing, and its frame is freed" {
  var caller = new_caller(), callee = Space.new(1000), answer = List<u8>()
  block = caller.allocate(6)
  request = request_for(by_result, caller, [block, 3])
  expect marshal.function_id(request) == 1
  expect marshal.serve(
    by_result,
    edit callee,
    request,
    edit answer,
    (edit _, _) => 4,
  ) fails Overrun { parameter: 0, claimed: 4, room: 3 }
  expect marshal.serve(
    by_result,
    edit callee,
    request,
    edit answer,
    (edit _, _) => fail Crashed {},
  ) fails Crashed {}
  expect answer.is_empty() and callee.available == 1000
}

// A length that the function leaves.

test "a function that leaves a length larger than its buffer sends nothing" {
  var caller = new_caller(), callee = Space.new(1000), answer = List<u8>()
  arguments = [caller.place("...."), caller.place(length_of(4))]
  request = request_for(by_length, caller, arguments)
  returned = each(0, -1)
  expect marshal.serve(by_length, edit callee, request, edit answer, (edit memory, moved) => {
    memory.write(moved[0], "ADDR")
    memory.write(moved[1], length_of(5))
    returned
  }) fails Overrun { parameter: 0, claimed: 5, room: 4 }

  expect answer.is_empty() and callee.available == 1000
}

test "a reply that leaves a length larger than its buffer changes nothing" {
  var caller = new_caller()
  text = caller.place("....")
  length = caller.place(length_of(4))
  answer = concat([words([0]), "ADDR", length_of(1000)])
  expect answered(by_length, edit caller, [text, length], answer) fails Overrun {
    parameter: 0,
    claimed: 1000,
    room: 4,
  }

  expect caller.read(text, 4) == "....".bytes and caller.read(length, 4) == length_of(4)
}

test "a smaller length brings back the whole buffer, and none is held against a null one" {
  var caller = new_caller()
  text = caller.place("....")
  length = caller.place(length_of(4))
  expect call_writing(by_length, edit caller, [text, length], "AB", returned: 0, stored: 2) == 0
  expect caller.read(text, 4) == concat(["AB", [0, 0]]) and caller.read(length, 4) == length_of(2)

  expect call_writing(by_length, edit caller, [0, length], "", returned: 0, stored: 1000) == 0
  expect caller.read(length, 4) == length_of(1000)
}

test "a length that's left counts items" {
  var caller = new_caller()
  arguments = [caller.place("abcdefgh"), caller.place(words([2]))]
  function = Signature.new(3, [both(:stored_at(1), item_size: 4), integer(:both, 8)])
  expect call_writing(function, edit caller, arguments, "ABCDEFGH", returned: 0, stored: 2) == 0
  expect call_writing(
    function,
    edit caller,
    arguments,
    "12345678",
    returned: 0,
    stored: 3,
  ) fails Overrun { parameter: 0, claimed: 3, room: 2 }

  // As bytes, this many items would wrap round to 0.
  forged = concat([words([0]), "12345678", words([1 << 62])])
  expect answered(function, edit caller, arguments, forged) fails Overrun { room: 2, .. }
  expect caller.read(arguments[0], 8) == "ABCDEFGH".bytes
}

test "a length isn't a claim about an input, or about a buffer that has a count of its own" {
  var caller = new_caller()
  arguments = [caller.place("...."), caller.place(length_of(4)), caller.place([0])]
  buffer = each(
    input(:stored_at(1)),
    output(:stored_at(1), :by_result),
    output(:stored_at(1), :stored_at(2)),
  )
  function = Signature.new(3, [buffer, integer(:both, 4), integer(:output, 1)])
  expect call_writing(function, edit caller, arguments, "ADDR", returned: 0, stored: 1000) == 0
  expect caller.read(arguments[0], 4) == "....".bytes
  expect caller.read(arguments[1], 4) == length_of(1000)
}

test "a length can't be raised through its own buffer, nor above an empty buffer's" {
  var caller = new_caller()
  block = caller.place(concat(["....", length_of(8)]))
  forged = concat([words([0]), "ADDR", length_of(9)])
  expect answered(by_length, edit caller, [block, block + 4], forged) fails Overrun { room: 8, .. }

  length = caller.place(length_of(0))
  expect call_writing(
    by_length,
    edit caller,
    [block, length],
    "",
    returned: 0,
    stored: 1,
  ) fails Overrun { parameter: 0, claimed: 1, room: 0 }
}

test "a size that was needed comes back unchecked" {
  var caller = new_caller()
  text = caller.place("....")
  length = caller.place(length_of(4))
  function = Signature.new(3, [stores_needed_size(output(:stored_at(1))), integer(:both, 4)])
  expect call_writing(function, edit caller, [text, length], "ADDR", returned: 0, stored: 16) == 0
  expect caller.read(text, 4) == "ADDR".bytes and caller.read(length, 4) == length_of(16)
}

test "a needed size excuses no count of filled items, and no other buffer" {
  var caller = new_caller()
  arguments = [caller.place("...."), caller.place(length_of(4)), caller.place("....")]
  needy = stores_needed_size(output(:stored_at(1)))
  other = each(output(:stored_at(1)), stores_needed_size(output(:stored_at(1), :stored_at(1))))
  function = Signature.new(3, [needy, integer(:both, 4), other])
  expect call_writing(
    function,
    edit caller,
    arguments,
    "ADDR",
    returned: 0,
    stored: 16,
  ) fails Overrun { parameter: 2, claimed: 16, room: 4 }
}

// Blocks that are freed while a call is under way.

test "if one output was freed during the call, the others aren't written" {
  var caller = new_caller(), request = List<u8>()
  arguments = [caller.place(".."), caller.place("..")]
  function = Signature.new(1, [output(:fixed(2)), output(:fixed(2))])
  pending = marshal.pack(function, caller, arguments, edit request)
  caller.free(arguments[1])
  expect pending.finish(edit caller, concat([words([0]), "abcd"])) fails Fault { .. }
  expect caller.read(arguments[0], 2) == "..".bytes
}

test "a reply isn't written to a new block that has a freed output's address" {
  var caller = new_caller(), request = List<u8>()
  buffer = caller.place("......")
  pending = marshal.pack(by_result, caller, [buffer, 3], edit request)
  caller.free(buffer)
  expect caller.place("balance=100") == buffer
  expect pending.finish(edit caller, concat([words([2]), "late"])) fails Fault { .. }
  expect caller.read(buffer, 11) == "balance=100".bytes
}

test "a function that frees its own frame sends nothing" {
  var caller = new_caller(), callee = Space.new(1000), answer = List<u8>()
  block = caller.allocate(6)
  request = request_for(by_result, caller, [block, 3])
  returned = each(0, 3)
  expect marshal.serve(by_result, edit callee, request, edit answer, (edit memory, arguments) => {
    memory.free(arguments[0] - 64)
    returned
  }) fails Fault { .. }

  expect answer.is_empty()
}

test "a new block that has a freed frame's address is neither sent nor freed" {
  var caller = new_caller(), callee = Space.new(1000), answer = List<u8>(), frame = 0
  block = caller.allocate(6)
  request = request_for(by_result, caller, [block, 3])
  secret = "SECRET".repeat(20)
  returned = each(0, 3)
  expect marshal.serve(by_result, edit callee, request, edit answer, (edit memory, arguments) => {
    frame = arguments[0] - 64
    memory.free(frame)
    expect memory.place(secret) == frame
    returned
  }) fails Fault { .. }

  expect answer.is_empty() and callee.read(frame, secret.size) == secret.bytes
}
