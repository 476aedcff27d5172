import ./helpers {
  answered, call_writing, length_of, new_caller, reply_from, reply_writing, request_for, words,
}
import ./marshal {
  ItemSize, Parameter, both, exclusive, gets_terminator, input, integer, output, spared_by_failure,
  stores_needed_size,
}

// Like `read(buffer, count)`, and like `uncompress(buffer, &count)`.
const by_result = Signature.new(1, [output(:argument(1), :by_result, 2), :value])
const by_count = Signature.new(2, [output(:stored_at(1), :stored_at(1)), integer(:both, 8)])

test "the format, worked by hand" {
  var caller = new_caller()
  text = caller.place(".....")
  count = caller.place(words([5]))
  request = request_for(by_count, caller, [text, count])
  answer = reply_from(by_count, request, (edit memory, arguments) => {
    memory.write(arguments[0], "abcde")
    memory.write(arguments[1], words([3]))
    -9
  })

  expect answer == concat([words([-9, 3]), "abc", words([3])])
}

test "what the callee writes over its input isn't copied back, and shared output travels once" {
  var caller = new_caller()
  text = caller.place("abcdefgh")
  function = Signature.new(1, [input(:fixed(8)), output(:fixed(3)), both(:fixed(3))])
  arguments = [text, text + 2, text + 3]
  answer = reply_from(function, request_for(function, caller, arguments), (edit memory, moved) => {
    memory.write(moved[0], "ABCDEFGH")
    0
  })

  expect answer == concat([words([0]), "CDEF"])
  expect answered(function, edit caller, arguments, answer) == 0
  expect caller.read(text, 8) == "abCDEFgh".bytes
}

test "only the items that the result counts are copied back, and none for an error" {
  var caller = new_caller()
  text = caller.place("......")
  expect answered(by_result, edit caller, [text, 3], words([-1])) == -1
  expect answered(by_result, edit caller, [text, 3], concat([words([1]), "ab"])) == 1
  expect caller.read(text, 6) == "ab....".bytes
  expect answered(by_result, edit caller, [text, 3], concat([words([3]), "uvwxyz"])) == 3
  expect caller.read(text, 6) == "uvwxyz".bytes
}

test "a result that claims more than there's room for changes nothing" {
  var caller = new_caller()
  text = caller.place("........")
  claimed = each(4, 1 << 62, Int.max_value())
  expect answered(by_result, edit caller, [text, 3], concat([
    words([claimed]),
    "abcdefgh",
  ])) fails Overrun { parameter: 0, room: 3, .. }
  expect caller.read(text, 8) == "........".bytes
}

test "a stored count that claims more than there's room for changes nothing" {
  var caller = new_caller()
  text = caller.place("....")
  count = caller.place(words([3]))
  claimed = each(4, -1)
  openly = concat([words([0, claimed]), "abcd", words([claimed])])
  expect answered(by_count, edit caller, [text, count], openly) fails Overrun { room: 3, .. }

  only_in_memory = concat([words([0, 3]), "abc", words([claimed])])
  expect answered(
    by_count,
    edit caller,
    [text, count],
    only_in_memory,
  ) fails BadMessage.wrong_count(0)
  expect caller.read(text, 4) == "....".bytes and caller.read(count, 8) == words([3])
}

test "a count can't be raised through a buffer that overlaps it" {
  var caller = new_caller()
  block = caller.place(words([0, 16]))
  expect answered(by_count, edit caller, [block, block + 8], words([
    0, 16, 5, 99,
  ])) fails BadMessage.wrong_count(0)
  expect caller.read(block, 16) == words([0, 16])
}

test "a reply that's cut short or too long changes nothing" {
  var caller = new_caller()
  arguments = [caller.place("...."), caller.place(words([4]))]
  answer = concat([words([0, 2]), "ab", words([2]), "!"])
  size = each(0..=answer.size)
  if size == answer.size - 1 {
    expect answered(by_count, edit caller, arguments, answer[..size]) == 0
  } else {
    expect answered(by_count, edit caller, arguments, answer[..size]) fails BadMessage.wrong_size
    expect caller.read(arguments[0], 4) == "....".bytes
  }
}

test "the room is what the caller had when it made the call" {
  var caller = new_caller(), request = List<u8>()
  arguments = [caller.place("...."), caller.place(words([2]))]
  pending = marshal.pack(by_count, caller, arguments, edit request)
  caller.write(arguments[1], words([4]))
  expect pending.finish(edit caller, concat([words([0, 4]), "abcd", words([4])])) fails Overrun {
    room: 2,
    ..,
  }
}

test "if one output was freed during the call, the others aren't written" {
  var caller = new_caller(), request = List<u8>()
  arguments = [caller.place(".."), caller.place("..")]
  function = Signature.new(1, [output(:fixed(2)), output(:fixed(2))])
  pending = marshal.pack(function, caller, arguments, edit request)
  caller.free(arguments[1])
  expect pending.finish(edit caller, concat([words([0]), "abcd"])) fails Fault { .. }
  expect caller.read(arguments[0], 2) == "..".bytes
}

test "a reply isn't written to a new block that has a freed output's address" {
  var caller = new_caller(), request = List<u8>()
  buffer = caller.place("......")
  pending = marshal.pack(by_result, caller, [buffer, 3], edit request)
  caller.free(buffer)
  expect caller.place("balance=100") == buffer
  expect pending.finish(edit caller, concat([words([2]), "late"])) fails Fault { .. }
  expect caller.read(buffer, 11) == "balance=100".bytes
}

test "no count is held against a null buffer" {
  var caller = new_caller()
  expect answered(by_result, edit caller, [0, 0], words([500])) == 500
}

data Crashed {}

test "a function that fails or overruns sends nothing, and its frame is freed" {
  var caller = new_caller(), callee = Space.new(1000), answer = List<u8>()
  block = caller.allocate(6)
  request = request_for(by_result, caller, [block, 3])
  expect marshal.function_id(request) == 1
  expect marshal.serve(
    by_result,
    edit callee,
    request,
    edit answer,
    (edit _, _) => 4,
  ) fails Overrun { parameter: 0, claimed: 4, room: 3 }
  expect marshal.serve(
    by_result,
    edit callee,
    request,
    edit answer,
    (edit _, _) => fail Crashed {},
  ) fails Crashed {}
  expect answer.is_empty() and callee.available == 1000
}

test "a function that frees its own frame sends nothing" {
  var caller = new_caller(), callee = Space.new(1000), answer = List<u8>()
  block = caller.allocate(6)
  request = request_for(by_result, caller, [block, 3])
  returned = each(0, 3)
  expect marshal.serve(by_result, edit callee, request, edit answer, (edit memory, arguments) => {
    memory.free(arguments[0] - 64)
    returned
  }) fails Fault { .. }

  expect answer.is_empty()
}

test "a new block that has a freed frame's address is neither sent nor freed" {
  var caller = new_caller(), callee = Space.new(1000), answer = List<u8>(), frame = 0
  block = caller.allocate(6)
  request = request_for(by_result, caller, [block, 3])
  secret = "SECRET".repeat(20)
  returned = each(0, 3)
  expect marshal.serve(by_result, edit callee, request, edit answer, (edit memory, arguments) => {
    frame = arguments[0] - 64
    memory.free(frame)
    expect memory.place(secret) == frame
    returned
  }) fails Fault { .. }

  expect answer.is_empty() and callee.read(frame, secret.size) == secret.bytes
}

// Like `getsockopt(value, &length)`.
const by_length = Signature.new(3, [output(:stored_at(1)), integer(:both, 4)])

test "a function that leaves a length larger than its buffer sends nothing" {
  var caller = new_caller(), callee = Space.new(1000), answer = List<u8>()
  arguments = [caller.place("...."), caller.place(length_of(4))]
  request = request_for(by_length, caller, arguments)
  returned = each(0, -1)
  expect marshal.serve(by_length, edit callee, request, edit answer, (edit memory, moved) => {
    memory.write(moved[0], "ADDR")
    memory.write(moved[1], length_of(5))
    returned
  }) fails Overrun { parameter: 0, claimed: 5, room: 4 }

  expect answer.is_empty() and callee.available == 1000
}

test "a reply that leaves a length larger than its buffer changes nothing" {
  var caller = new_caller()
  text = caller.place("....")
  length = caller.place(length_of(4))
  answer = concat([words([0]), "ADDR", length_of(1000)])
  expect answered(by_length, edit caller, [text, length], answer) fails Overrun {
    parameter: 0,
    claimed: 1000,
    room: 4,
  }

  expect caller.read(text, 4) == "....".bytes and caller.read(length, 4) == length_of(4)
}

test "a smaller length brings back the whole buffer, and none is held against a null one" {
  var caller = new_caller()
  text = caller.place("....")
  length = caller.place(length_of(4))
  expect call_writing(by_length, edit caller, [text, length], "AB", returned: 0, stored: 2) == 0
  expect caller.read(text, 4) == concat(["AB", [0, 0]]) and caller.read(length, 4) == length_of(2)

  expect call_writing(by_length, edit caller, [0, length], "", returned: 0, stored: 1000) == 0
  expect caller.read(length, 4) == length_of(1000)
}

test "a length that's left counts items" {
  var caller = new_caller()
  arguments = [caller.place("abcdefgh"), caller.place(words([2]))]
  function = Signature.new(3, [both(:stored_at(1), item_size: 4), integer(:both, 8)])
  expect call_writing(function, edit caller, arguments, "ABCDEFGH", returned: 0, stored: 2) == 0
  expect call_writing(
    function,
    edit caller,
    arguments,
    "12345678",
    returned: 0,
    stored: 3,
  ) fails Overrun { parameter: 0, claimed: 3, room: 2 }

  // As bytes, this many items would wrap round to 0.
  forged = concat([words([0]), "12345678", words([1 << 62])])
  expect answered(function, edit caller, arguments, forged) fails Overrun { room: 2, .. }
  expect caller.read(arguments[0], 8) == "ABCDEFGH".bytes
}

test "a length isn't a claim about an input, or about a buffer that has a count of its own" {
  var caller = new_caller()
  arguments = [caller.place("...."), caller.place(length_of(4)), caller.place([0])]
  buffer = each(
    input(:stored_at(1)),
    output(:stored_at(1), :by_result),
    output(:stored_at(1), :stored_at(2)),
  )
  function = Signature.new(3, [buffer, integer(:both, 4), integer(:output, 1)])
  expect call_writing(function, edit caller, arguments, "ADDR", returned: 0, stored: 1000) == 0
  expect caller.read(arguments[0], 4) == "....".bytes
  expect caller.read(arguments[1], 4) == length_of(1000)
}

test "a length can't be raised through its own buffer, nor above an empty buffer's" {
  var caller = new_caller()
  block = caller.place(concat(["....", length_of(8)]))
  forged = concat([words([0]), "ADDR", length_of(9)])
  expect answered(by_length, edit caller, [block, block + 4], forged) fails Overrun { room: 8, .. }

  length = caller.place(length_of(0))
  expect call_writing(
    by_length,
    edit caller,
    [block, length],
    "",
    returned: 0,
    stored: 1,
  ) fails Overrun { parameter: 0, claimed: 1, room: 0 }
}

test "a size that was needed comes back unchecked" {
  var caller = new_caller()
  text = caller.place("....")
  length = caller.place(length_of(4))
  function = Signature.new(3, [stores_needed_size(output(:stored_at(1))), integer(:both, 4)])
  expect call_writing(function, edit caller, [text, length], "ADDR", returned: 0, stored: 16) == 0
  expect caller.read(text, 4) == "ADDR".bytes and caller.read(length, 4) == length_of(16)
}

test "a needed size excuses no count of filled items, and no other buffer" {
  var caller = new_caller()
  arguments = [caller.place("...."), caller.place(length_of(4)), caller.place("....")]
  needy = stores_needed_size(output(:stored_at(1)))
  other = each(output(:stored_at(1)), stores_needed_size(output(:stored_at(1), :stored_at(1))))
  function = Signature.new(3, [needy, integer(:both, 4), other])
  expect call_writing(
    function,
    edit caller,
    arguments,
    "ADDR",
    returned: 0,
    stored: 16,
  ) fails Overrun { parameter: 2, claimed: 16, room: 4 }
}

test "a failure brings nothing back to an :all_unless_negative buffer" {
  var caller = new_caller()
  text = caller.place("old stat")
  stat = Signature.new(4, [output(:fixed(8), :all_unless_negative)])
  request = request_for(stat, caller, [text])
  error = each(-1, Int.min_value())
  failed = reply_writing(stat, request, "XX", error)
  expect failed == words([error])
  expect answered(stat, edit caller, [text], failed) == error
  expect answered(stat, edit caller, [text], concat([
    failed,
    "new stat",
  ])) fails BadMessage.wrong_size
  expect caller.read(text, 8) == "old stat".bytes

  expect answered(stat, edit caller, [text], reply_writing(stat, request, "XX", 0)) == 0
  expect caller.read(text, 8) == concat(["XX", [0, 0, 0, 0, 0, 0]])
}

test "an :all_unless_negative buffer still gets the bytes that another argument fills" {
  var caller = new_caller()
  text = caller.place("abcdefgh")
  buffer = each(output(:fixed(8), :all_unless_negative), both(:fixed(8), :all_unless_negative))
  function = Signature.new(4, [buffer, output(:fixed(2))])
  arguments = [text, text + 3]
  answer = reply_writing(function, request_for(function, caller, arguments), "12345678", -1)
  expect answer == concat([words([-1]), "45"])
  expect answered(function, edit caller, arguments, answer) == -1
  expect caller.read(text, 8) == "abc45fgh".bytes
}

test "an :all_unless_negative buffer's length is only checked if the buffer comes back" {
  var caller = new_caller()
  text = caller.place("....")
  length = caller.place(length_of(4))
  buffer = output(:stored_at(1), :all_unless_negative)
  function = Signature.new(4, [buffer, integer(:both, 4)])
  expect call_writing(function, edit caller, [text, length], "ADDR", returned: -1, stored: 16) == -1
  expect caller.read(text, 4) == "....".bytes and caller.read(length, 4) == length_of(16)

  caller.write(length, length_of(4))
  expect call_writing(
    function,
    edit caller,
    [text, length],
    "ADDR",
    returned: 0,
    stored: 16,
  ) fails Overrun { parameter: 0, claimed: 16, room: 4 }
  forged = concat([words([0]), "ADDR", length_of(16)])
  expect answered(function, edit caller, [text, length], forged) fails Overrun { claimed: 16, .. }

  needy = Signature.new(4, [stores_needed_size(buffer), integer(:both, 4)])
  expect call_writing(needy, edit caller, [text, length], "ADDR", returned: 0, stored: 16) == 0
  expect caller.read(text, 4) == "ADDR".bytes and caller.read(length, 4) == length_of(16)
}

// Like `gethostname(buffer, size)`.
const by_terminator = Signature.new(5, [output(:argument(1), :through_terminator), :value])

test "a string comes back through its terminator, whatever the result is" {
  var caller = new_caller()
  text = caller.place("........")
  request = request_for(by_terminator, caller, [text, 8])
  answer = reply_writing(by_terminator, request, "hi\0junk", 11)
  expect answer == concat([words([11, 3]), "hi\0"]) and answer.size == 19
  expect answered(by_terminator, edit caller, [text, 8], answer) == 11
  expect caller.read(text, 8) == "hi\0.....".bytes

  caller.write(text, "........")
  failed = reply_writing(by_terminator, request, "", -1)
  expect answered(by_terminator, edit caller, [text, 8], failed) == -1
  expect caller.read(text, 8) == "\0.......".bytes

  full = reply_writing(by_terminator, request, "1234567\0", 0)
  expect answered(by_terminator, edit caller, [text, 8], full) == 0
  expect caller.read(text, 8) == "1234567\0".bytes
}

test "no string comes back to a buffer that's null or has no room" {
  var caller = new_caller()
  text = caller.place("........")
  arguments = each([text, 0], [0, 8])
  answer = reply_writing(by_terminator, request_for(by_terminator, caller, arguments), "", 11)
  expect answered(by_terminator, edit caller, arguments, answer) == 11
  expect answered(by_terminator, edit caller, [text, 0], concat([
    words([0, 1]),
    "\0",
  ])) fails Overrun { parameter: 0, claimed: 1, room: 0 }
  expect caller.read(text, 8) == "........".bytes
}

test "a function that leaves no terminator sends nothing" {
  var caller = new_caller()
  text = caller.place("........")
  request = request_for(by_terminator, caller, [text, 8])
  expect reply_writing(by_terminator, request, "12345678", each(0, -1)) fails Overrun {
    parameter: 0,
    claimed: 9,
    room: 8,
  }

  wide = Signature.new(5, [output(:fixed(2), :through_terminator, item_size: 2)])
  expect reply_writing(wide, request_for(wide, caller, [text]), "a\0\0b", 0) fails Overrun {
    parameter: 0,
    claimed: 3,
    room: 2,
  }
}

test "a reply whose string ends early or late, or doesn't fit, changes nothing" {
  var caller = new_caller()
  text = caller.place("........")
  forged = each(concat([words([11, 3]), "hix"]), concat([words([11, 3]), "h\0\0"]), words([11, 0]))
  expect answered(by_terminator, edit caller, [text, 8], forged) fails BadMessage.wrong_end(0)
  expect answered(by_terminator, edit caller, [text, 8], concat([
    words([0, 9]),
    "12345678\0",
  ])) fails Overrun { parameter: 0, claimed: 9, room: 8 }
  expect caller.read(text, 8) == "........".bytes
}

test "a string's stored length is checked as a whole buffer's is" {
  var caller = new_caller()
  text = caller.place("........")
  arguments = [text, caller.place(length_of(8))]
  buffer = output(:stored_at(1), :through_terminator)
  function = Signature.new(5, [buffer, integer(:both, 4)])
  returned = each(0, -1)
  expect call_writing(
    function,
    edit caller,
    arguments,
    "hi\0",
    returned,
    stored: 20,
  ) fails Overrun { parameter: 0, claimed: 20, room: 8 }

  forged = concat([words([returned, 3]), "hi\0", length_of(20)])
  expect answered(function, edit caller, arguments, forged) fails Overrun {
    parameter: 0,
    claimed: 20,
    room: 8,
  }

  expect caller.read(text, 8) == "........".bytes

  // That holds for a buffer with no room, too.
  no_room = caller.place(length_of(0))
  larger = each(u32(5), 20)
  expect call_writing(
    function,
    edit caller,
    [text, no_room],
    "",
    returned,
    stored: larger,
  ) fails Overrun { parameter: 0, claimed: u64(larger), room: 0 }

  needy = Signature.new(5, [stores_needed_size(buffer), integer(:both, 4)])
  expect call_writing(needy, edit caller, arguments, "hi\0", returned, stored: 20) == returned
  expect caller.read(text, 8) == "hi\0.....".bytes and caller.read(arguments[1], 4) == length_of(20)
}

test "the bytes after a terminator only come back if another argument fills them" {
  var caller = new_caller()
  text = caller.place("abcdefgh")
  function = Signature.new(5, [both(:fixed(8), :through_terminator), output(:fixed(2))])
  arguments = [text, text + 5]
  answer = reply_writing(function, request_for(function, caller, arguments), "12\045678", 0)
  expect answer == concat([words([0, 3]), "12\067"])
  expect answered(function, edit caller, arguments, answer) == 0
  expect caller.read(text, 8) == "12\0de67h".bytes
}

// Like `strtok(text, ",")`.
const in_place = Signature.new(6, [both(:terminated)])

test "a string that comes back whole may be cut into words" {
  var caller = new_caller()
  text = caller.place("a,b\0Z")
  request = request_for(in_place, caller, [text])
  left = each("a\0b\0", "a\0bc")
  answer = reply_writing(in_place, request, left, 0)
  expect answer == concat([words([0]), left])
  expect answered(in_place, edit caller, [text], answer) == 0
  expect caller.read(text, 5) == concat([left, "Z"])
}

test "neither side lets a string come back whole without a terminator" {
  var caller = new_caller()
  text = caller.place("a,b\0Z")
  request = request_for(in_place, caller, [text])
  returned = each(0, -1)
  expect reply_writing(in_place, request, "a,bc", returned) fails Overrun {
    parameter: 0,
    claimed: 5,
    room: 4,
  }

  expect answered(in_place, edit caller, [text], concat([
    words([returned]),
    "a,bc",
  ])) fails Overrun { parameter: 0, claimed: 5, room: 4 }
  expect caller.read(text, 5) == "a,b\0Z".bytes
}

test "a string that's measured by its terminator may come back through a new one" {
  var caller = new_caller()
  text = caller.place("a,b\0Z")
  function = Signature.new(6, [both(:terminated, :through_terminator)])
  request = request_for(function, caller, [text])
  expect reply_writing(function, request, "A,BC", 0) fails Overrun {
    parameter: 0,
    claimed: 5,
    room: 4,
  }

  expect answered(function, edit caller, [text], reply_writing(function, request, "A\0BC", 0)) == 0
  expect caller.read(text, 5) == "A\0b\0Z".bytes
}

// Like `readlink(buffer, size)`.
const read_link = Signature.new(7, [gets_terminator(output(:argument(1), :by_result)), :value])

test "a terminator is added after the filled items, and doesn't travel" {
  var caller = new_caller()
  text = caller.place("........")
  request = request_for(read_link, caller, [text, 8])
  answer = reply_writing(read_link, request, "/etcJUNK", 4)
  expect request.size == 20 and answer.size == 12

  plain = Signature.new(7, [output(:argument(1), :by_result), :value])
  expect request_for(plain, caller, [text, 8]) == request
  expect reply_writing(plain, request, "/etcJUNK", 4) == answer
  expect answered(plain, edit caller, [text, 8], answer) == 4
  expect caller.read(text, 8) == "/etc....".bytes

  expect answered(read_link, edit caller, [text, 8], answer) == 4
  expect caller.read(text, 8) == "/etc\0...".bytes
}

test "only the count decides where a terminator is added" {
  var caller = new_caller()
  text = caller.place("........")
  (written, left) = each(("abcdefg", "abcdefg\0"), ("a\0b", "a\0b\0...."), ("", "\0......."))
  expect call_writing(read_link, edit caller, [text, 8], written, written.size) == written.size
  expect caller.read(text, 8) == left.bytes
}

test "no terminator is added after a negative result, or for a null buffer" {
  var caller = new_caller()
  text = caller.place("........")
  expect call_writing(read_link, edit caller, [text, each(8, 0)], "", -1) == -1
  expect call_writing(read_link, edit caller, [text, 8], "oops", -1) == -1
  expect call_writing(read_link, edit caller, [0, 8], "", 3) == 3
  expect caller.read(text, 8) == "........".bytes
}

test "an added terminator is a whole item" {
  var caller = new_caller()
  text = caller.place("........")
  wide = Signature.new(7, [gets_terminator(output(:argument(1), :by_result, 2)), :value])
  expect call_writing(wide, edit caller, [text, 4], [0x41, 0, 0x42, 0], 2) == 2
  expect caller.read(text, 8) == [0x41, 0, 0x42, 0, 0, 0, 0x2e, 0x2e]
}

// Like `receive_line(buffer, &size)`.
const read_line =
  Signature.new(8, [gets_terminator(output(:stored_at(1), :stored_at(1))), integer(:both, 4)])

test "a terminator is added after a stored count, unless the result is negative" {
  var caller = new_caller()
  arguments = [caller.place("........"), caller.place(length_of(8))]
  (returned, left) = each((0, "hey\0...."), (-2, "hey....."))
  expect call_writing(read_line, edit caller, arguments, "hey", returned, stored: 3) == returned
  expect caller.read(arguments[0], 8) == left.bytes and caller.read(arguments[1], 4) == length_of(3)
}

test "a buffer that goes both ways keeps its bytes after an added terminator" {
  var caller = new_caller()
  text = caller.place("a  b  c!")
  function = Signature.new(7, [gets_terminator(both(:argument(1), :by_result)), :value])
  answer = reply_from(function, request_for(function, caller, [text, 8]), (edit memory, moved) => {
    expect memory.read(moved[0], 8) == "a  b  c!".bytes
    memory.write(moved[0], "a b c")
    5
  })

  expect answered(function, edit caller, [text, 8], answer) == 5
  expect caller.read(text, 8) == "a b c\0c!".bytes
}

test "text that leaves no room for its terminator is sent as usual, but changes nothing" {
  var caller = new_caller()
  text = caller.place("........Z")
  written = each("12345678", "1234567\0")
  answer = reply_writing(read_link, request_for(read_link, caller, [text, 8]), written, 8)
  expect answer == concat([words([8]), written])
  expect answered(read_link, edit caller, [text, 8], answer) fails Overrun {
    parameter: 0,
    claimed: 9,
    room: 8,
  }

  expect call_writing(read_link, edit caller, [text, 0], "", 0) fails Overrun {
    parameter: 0,
    claimed: 1,
    room: 0,
  }

  expect caller.read(text, 9) == "........Z".bytes
}

test "a stored count can only fill the whole buffer if no terminator is due" {
  var caller = new_caller()
  arguments = [caller.place("....Z"), caller.place(length_of(4))]
  expect call_writing(
    read_line,
    edit caller,
    arguments,
    "full",
    returned: 0,
    stored: 4,
  ) fails Overrun { parameter: 0, claimed: 5, room: 4 }

  expect caller.read(arguments[0], 5) == "....Z".bytes
  expect call_writing(read_line, edit caller, arguments, "full", returned: -2, stored: 4) == -2
  expect caller.read(arguments[0], 5) == "fullZ".bytes
}

test "no terminator is added if another has no room" {
  var caller = new_caller()
  arguments = [caller.place("...."), caller.place("..")]
  function = Signature.new(7, [
    gets_terminator(output(:fixed(4), :by_result)),
    gets_terminator(output(:fixed(2), :by_result)),
  ])
  expect answered(function, edit caller, arguments, concat([words([2]), "abcd"])) fails Overrun {
    parameter: 1,
    claimed: 3,
    room: 2,
  }

  expect caller.read(arguments[0], 4) == "....".bytes
}

test "an empty string isn't written to a freed buffer, or to a new block at its address" {
  var caller = new_caller(), request = List<u8>()
  buffer = caller.place("........")
  pending = marshal.pack(read_link, caller, [buffer, 8], edit request)
  caller.free(buffer)
  is_reused = each(false, true)
  if is_reused { expect caller.place("balance=100") == buffer }
  expect pending.finish(edit caller, words([0])) fails Fault { .. }
  if is_reused { expect caller.read(buffer, 11) == "balance=100".bytes }
}

test "a terminator is only added where any other argument fills zeros" {
  var caller = new_caller()
  text = caller.place("........")
  wide = gets_terminator(output(:fixed(4), :by_result, item_size: 2))
  function = Signature.new(7, [wide, output(:fixed(1))])
  at = each(2, 3)
  expect call_writing(function, edit caller, [text, text + at], "abcdefgh", 1) fails Overrun {
    parameter: 0,
    claimed: 2,
    room: 1,
  }

  expect caller.read(text, 8) == "........".bytes

  written = if at == 2 { "ab\0defgh" } else { "abc\0efgh" }
  expect call_writing(function, edit caller, [text, text + at], written, 1) == 1
  expect caller.read(text, 8) == "ab\0\0....".bytes

  expect call_writing(function, edit caller, [text, text + 4], "abcdefgh", 1) == 1
  expect caller.read(text, 8) == "ab\0\0e...".bytes
}

test "a terminator isn't written over the count that it goes by, or over another's text" {
  var caller = new_caller()
  block = caller.place(concat(["....", length_of(8)]))
  expect call_writing(
    read_line,
    edit caller,
    [block, block + 4],
    "text",
    returned: 0,
    stored: 4,
  ) fails Overrun { parameter: 0, claimed: 5, room: 4 }

  two = Signature.new(7, List.filled(2, gets_terminator(output(:fixed(4), :by_result))))
  expect call_writing(two, edit caller, [block, block + 1], "abc", 2) fails Overrun {
    parameter: 0,
    claimed: 3,
    room: 2,
  }

  expect caller.read(block, 8) == concat(["....", length_of(8)])
  expect call_writing(two, edit caller, [block, block], "abc", 2) == 2
  expect caller.read(block, 4) == "ab\0.".bytes
}

// A buffer whose length and count share the integer after it, as `uncompress`'s do.
const counted = output(:stored_at(1), :stored_at(1))
const spared_count = Signature.new(9, [spared_by_failure(counted), integer(:both, 4)])

test "a function that fails and touches nothing leaves a spared buffer as it was" {
  var caller = new_caller()
  arguments = [caller.place("precious"), caller.place(length_of(8))]
  request = request_for(spared_count, caller, arguments)
  answer = reply_writing(spared_count, request, "", -1)
  expect answered(spared_count, edit caller, arguments, answer) == -1
  expect caller.read(arguments[0], 8) == "precious".bytes
  expect caller.read(arguments[1], 4) == length_of(8)
  expect answer == concat([words([-1]), length_of(8)])

  plain = Signature.new(9, [counted, integer(:both, 4)])
  expect request_for(plain, caller, arguments) == request
  expect call_writing(plain, edit caller, arguments, "", -1) == -1
  expect caller.read(arguments[0], 8) == List.filled(8, u8(0))
}

test "a spared buffer comes back as usual after any other result" {
  var caller = new_caller()
  arguments = [caller.place("precious"), caller.place(length_of(8))]
  function = each(spared_count, Signature.new(9, [counted, integer(:both, 4)]))
  answer = reply_from(function, request_for(function, caller, arguments), (edit memory, moved) => {
    memory.write(moved[0], "hey")
    memory.write(moved[1], length_of(3))
    0
  })

  expect answer == concat([words([0, 3]), "hey", length_of(3)])
  expect answered(function, edit caller, arguments, answer) == 0
  expect caller.read(arguments[0], 8) == "heycious".bytes
}

test "a failure adds neither text nor a terminator to a spared buffer" {
  var caller = new_caller()
  arguments = [caller.place("precious"), caller.place(length_of(8))]
  function = Signature.new(9, [spared_by_failure(gets_terminator(counted)), integer(:both, 4)])
  (returned, left) = each((0, "hey\0ious"), (-2, "precious"))
  expect call_writing(function, edit caller, arguments, "hey", returned, stored: 3) == returned
  expect caller.read(arguments[0], 8) == left.bytes and caller.read(arguments[1], 4) == length_of(3)
}

test "a failure only changes the bytes of a spared buffer that another argument fills" {
  var caller = new_caller()
  text = caller.place("precious")
  arguments = [text, caller.place(length_of(8)), text]
  buffer = spared_by_failure(gets_terminator(counted))
  function = Signature.new(9, [buffer, integer(:both, 4), output(:fixed(2))])
  expect call_writing(function, edit caller, arguments, "hey", returned: -2, stored: 3) == -2
  expect caller.read(text, 8) == "heecious".bytes
}

// Like `gethostname(buffer, 8)`.
const spared_name = Signature.new(9, [spared_by_failure(output(:fixed(8), :through_terminator))])

test "a failure leaves a spared string its first letter" {
  var caller = new_caller()
  text = caller.place("precious")
  expect call_writing(spared_name, edit caller, [text], "", -1) == -1
  expect caller.read(text, 8) == "precious".bytes
}

test "a failure's reply that brings bytes for a spared buffer changes nothing" {
  var caller = new_caller()
  arguments = [caller.place("precious"), caller.place(length_of(8))]
  forged = concat([words([-1, 3]), "hey", length_of(3)])
  expect answered(spared_count, edit caller, arguments, forged) fails BadMessage.wrong_size
  expect caller.read(arguments[0], 8) == "precious".bytes
  expect caller.read(arguments[1], 4) == length_of(8)
}

test "a failure's count isn't held against a spared buffer, but a success's is" {
  var caller = new_caller()
  arguments = [caller.place("precious"), caller.place(length_of(8))]
  expect call_writing(
    spared_count,
    edit caller,
    arguments,
    "",
    returned: 0,
    stored: 20,
  ) fails Overrun { parameter: 0, claimed: 20, room: 8 }

  expect call_writing(spared_count, edit caller, arguments, "", returned: -34, stored: 20) == -34
  expect caller.read(arguments[0], 8) == "precious".bytes
  expect caller.read(arguments[1], 4) == length_of(20)
}

test "a failure's stored length isn't held against a spared buffer" {
  var caller = new_caller()
  arguments = [caller.place("precious"), caller.place(length_of(8))]
  buffer = spared_by_failure(output(:stored_at(1), each(:all, :through_terminator)))
  function = Signature.new(9, [buffer, integer(:both, 4)])
  expect call_writing(function, edit caller, arguments, "", returned: -34, stored: 20) == -34
  expect caller.read(arguments[0], 8) == "precious".bytes
  expect caller.read(arguments[1], 4) == length_of(20)
}

test "a failure's count is still held against another buffer that uses its integer" {
  var caller = new_caller()
  arguments = [caller.place("precious"), caller.place(length_of(8)), caller.place("........")]
  function = Signature.new(9, [spared_by_failure(counted), integer(:both, 4), counted])
  expect call_writing(
    function,
    edit caller,
    arguments,
    "",
    returned: -34,
    stored: 20,
  ) fails Overrun { parameter: 2, claimed: 20, room: 8 }
}

test "a spared string needs no terminator after a failure, but does after a success" {
  var caller = new_caller()
  text = caller.place("precious")
  expect call_writing(spared_name, edit caller, [text], "longname", 0) fails Overrun {
    parameter: 0,
    claimed: 9,
    room: 8,
  }

  expect call_writing(spared_name, edit caller, [text], "longname", -1) == -1
  expect caller.read(text, 8) == "precious".bytes
}

test "a spared string that goes both ways keeps its terminator after a failure" {
  var caller = new_caller()
  text = caller.place("ab\0")
  buffer = spared_by_failure(both(:terminated, each(:all, :through_terminator)))
  expect call_writing(Signature.new(9, [buffer]), edit caller, [text], "xyz", -1) == -1
  expect caller.read(text, 3) == "ab\0".bytes
}

test "a failure spares one string, and still brings back another" {
  var caller = new_caller()
  arguments = [caller.place("precious"), caller.place("........")]
  name = output(:fixed(8), :through_terminator)
  function = Signature.new(9, [spared_by_failure(name), name])
  answer = reply_from(function, request_for(function, caller, arguments), (edit memory, moved) => {
    memory.write(moved[0], "longname")
    memory.write(moved[1], "no\0")
    -1
  })

  expect answer == concat([words([-1, 3]), "no\0"]) and answer.size == 19
  expect answered(function, edit caller, arguments, answer) == -1
  expect caller.read(arguments[0], 8) == "precious".bytes
  expect caller.read(arguments[1], 8) == "no\0.....".bytes
}

test "a failure is still returned if the buffer that it spares has been freed" {
  var caller = new_caller(), request = List<u8>()
  buffer = caller.place("........")
  function = Signature.new(9, [spared_by_failure(output(:fixed(8)))])
  pending = marshal.pack(function, caller, [buffer], edit request)
  caller.free(buffer)
  expect caller.place("balance=100") == buffer
  if each(false, true) {
    expect pending.finish(edit caller, reply_writing(function, request, "late", -1)) == -1
  } else {
    expect pending.finish(edit caller, reply_writing(function, request, "late", 0)) fails Fault {
      ..,
    }
  }

  expect caller.read(buffer, 11) == "balance=100".bytes
}

test "a buffer can have all four extra declarations, in any order" {
  var buffer = output(:stored_at(1), :by_result), left_to_add: List<Int> = [0, 1, 2, 3]
  for pick in [each(0..4), each(0..3), each(0..2), 0] {
    buffer = match left_to_add.remove(pick) {
      0 => exclusive(buffer)
      1 => stores_needed_size(buffer)
      2 => gets_terminator(buffer)
      else => spared_by_failure(buffer)
    }
  }

  var caller = new_caller()
  arguments = [caller.place("precious"), caller.place(length_of(8))]
  function = Signature.new(9, [buffer, integer(:both, 4)])
  (returned, left) = each((3, "hey\0ious"), (-1, "precious"))
  expect call_writing(function, edit caller, arguments, "hey", returned, stored: 20) == returned
  expect caller.read(arguments[0], 8) == left.bytes
    and caller.read(arguments[1], 4) == length_of(20)
}

// The buffer of `recv(buffer, size)`, with an item kept free for a terminator.
fn received_text(item_size: ItemSize) -> Parameter {
  gets_terminator(output(:argument_plus_one(1), :by_result, item_size))
}

const receive = Signature.new(10, [received_text(1), :value])
const receive_wide = Signature.new(10, [received_text(2), :value])

test "text that has all of the size that the function was told gets its terminator" {
  var caller = new_caller()
  text = caller.place(".........")
  answer = reply_from(receive, request_for(receive, caller, [text, 8]), (edit memory, moved) => {
    expect moved[1] == 8
    memory.write(moved[0], "abcdefgh")
    8
  })

  expect answered(receive, edit caller, [text, 8], answer) == 8
  expect caller.read(text, 9) == "abcdefgh\0".bytes
  expect call_writing(receive, edit caller, [text, 8], "ABCDEFGHI", 9) fails Overrun {
    parameter: 0,
    claimed: 10,
    room: 9,
  }

  expect caller.read(text, 9) == "abcdefgh\0".bytes
}

test "the item that's kept for a terminator is a whole one, and is there for a size of 0" {
  var caller = new_caller()
  text = caller.place(".........")
  expect call_writing(receive, edit caller, [text, 0], "", 0) == 0
  expect caller.read(text, 9) == "\0........".bytes
  expect call_writing(receive_wide, edit caller, [text, 3], "abcdef", 3) == 3
  expect caller.read(text, 9) == "abcdef\0\0.".bytes
}

type Width = Int where 1 <= it <= 3

test "text that keeps to the size that the function was told always arrives" (
  text: List<u8>,
  unused: u8,
  width: Width,
) {
  var caller = new_caller(), callee = Space.new(1 << 20), sent = List<u8>(), answer = List<u8>()
  function = Signature.new(10, [received_text(width), :value])
  count = text.size / width
  size = count + unused % 3
  block = caller.place(".".repeat((size + 1) * width))
  pending = marshal.pack(function, caller, [block, size], edit sent)
  marshal.serve(function, edit callee, sent, edit answer, (edit memory, moved) => {
    expect moved[1] == size
    memory.write(moved[0], text[..count * width])
    count
  })

  expect pending.finish(edit caller, answer) == count
  expect caller.read(block, (size + 1) * width)
    == concat([text[..count * width], "\0".repeat(width), ".".repeat((size - count) * width)])
}

test "no request tells the function a size that its buffer can't hold with a terminator" (
  size: Int,
  width: Width,
) {
  var callee = Space.new(8192), answer = List<u8>(), has_run = false
  function = Signature.new(10, [received_text(width), :value])
  forged = concat([[10, 0, 0, 0], words([64, size])])
  marshal.serve(function, edit callee, forged, edit answer, (edit memory, moved) => {
    has_run = true
    expect moved[1] == size and memory.has(moved[0], (size + 1) * width)
    0
  }) catch _ {}

  expect has_run == (0 <= size < (8192 - 64) / width)
}
