// Tests strings that come back with the terminator that the function wrote.
import ./helpers {
  answered, call_writing, length_of, new_caller, reply_writing, request_for, words,
}
import ./marshal { BadMessage, Overrun, Signature, both, integer, output, stores_needed_size }

// Like `gethostname(buffer, size)`.
const by_terminator = Signature.new(5, [output(:argument(1), :through_terminator), :value])

// Like `strtok(text, ",")`.
const in_place = Signature.new(6, [both(:terminated)])

// Filled through its terminator.

test "a string comes back through its terminator, whatever the result is" {
  var caller = new_caller()
  text = caller.place("........")
  request = request_for(by_terminator, caller, [text, 8])
  answer = reply_writing(by_terminator, request, "hi\0junk", 11)
  expect answer == concat([words([11, 3]), "hi\0"]) and answer.size == 19
  expect answered(by_terminator, edit caller, [text, 8], answer) == 11
  expect caller.read(text, 8) == "hi\0.....".bytes

  caller.write(text, "........")
  failed = reply_writing(by_terminator, request, "", -1)
  expect answered(by_terminator, edit caller, [text, 8], failed) == -1
  expect caller.read(text, 8) == "\0.......".bytes

  full = reply_writing(by_terminator, request, "1234567\0", 0)
  expect answered(by_terminator, edit caller, [text, 8], full) == 0
  expect caller.read(text, 8) == "1234567\0".bytes
}

test "no string comes back to a buffer that's null or has no room" {
  var caller = new_caller()
  text = caller.place("........")
  arguments = each([text, 0], [0, 8])
  answer = reply_writing(by_terminator, request_for(by_terminator, caller, arguments), "", 11)
  expect answered(by_terminator, edit caller, arguments, answer) == 11
  expect answered(by_terminator, edit caller, [text, 0], concat([
    words([0, 1]),
    "\0",
  ])) fails Overrun { parameter: 0, claimed: 1, room: 0 }
  expect caller.read(text, 8) == "........".bytes
}

test "a function that leaves no terminator sends nothing" {
  var caller = new_caller()
  text = caller.place("........")
  request = request_for(by_terminator, caller, [text, 8])
  expect reply_writing(by_terminator, request, "12345678", each(0, -1)) fails Overrun {
    parameter: 0,
    claimed: 9,
    room: 8,
  }

  wide = Signature.new(5, [output(:fixed(2), :through_terminator, item_size: 2)])
  expect reply_writing(wide, request_for(wide, caller, [text]), "a\0\0b", 0) fails Overrun {
    parameter: 0,
    claimed: 3,
    room: 2,
  }
}

test "a reply whose string ends early or late, or doesn't fit, changes nothing" {
  var caller = new_caller()
  text = caller.place("........")
  forged = each(concat([words([11, 3]), "hix"]), concat([words([11, 3]), "h\0\0"]), words([11, 0]))
  expect answered(by_terminator, edit caller, [text, 8], forged) fails BadMessage.wrong_end(0)
  expect answered(by_terminator, edit caller, [text, 8], concat([
    words([0, 9]),
    "12345678\0",
  ])) fails Overrun { parameter: 0, claimed: 9, room: 8 }
  expect caller.read(text, 8) == "........".bytes
}

test "a string's stored length is checked as a whole buffer's is" {
  var caller = new_caller()
  text = caller.place("........")
  arguments = [text, caller.place(length_of(8))]
  buffer = output(:stored_at(1), :through_terminator)
  function = Signature.new(5, [buffer, integer(:both, 4)])
  returned = each(0, -1)
  expect call_writing(
    function,
    edit caller,
    arguments,
    "hi\0",
    returned,
    stored: 20,
  ) fails Overrun { parameter: 0, claimed: 20, room: 8 }

  forged = concat([words([returned, 3]), "hi\0", length_of(20)])
  expect answered(function, edit caller, arguments, forged) fails Overrun {
    parameter: 0,
    claimed: 20,
    room: 8,
  }

  expect caller.read(text, 8) == "........".bytes

  // That holds for a buffer with no room, too.
  no_room = caller.place(length_of(0))
  larger = each(u32(5), 20)
  expect call_writing(
    function,
    edit caller,
    [text, no_room],
    "",
    returned,
    stored: larger,
  ) fails Overrun { parameter: 0, claimed: u64(larger), room: 0 }

  needy = Signature.new(5, [stores_needed_size(buffer), integer(:both, 4)])
  expect call_writing(needy, edit caller, arguments, "hi\0", returned, stored: 20) == returned
  expect caller.read(text, 8) == "hi\0.....".bytes and caller.read(arguments[1], 4) == length_of(20)
}

test "the bytes after a terminator only come back if another argument fills them" {
  var caller = new_caller()
  text = caller.place("abcdefgh")
  function = Signature.new(5, [both(:fixed(8), :through_terminator), output(:fixed(2))])
  arguments = [text, text + 5]
  answer = reply_writing(function, request_for(function, caller, arguments), "12\045678", 0)
  expect answer == concat([words([0, 3]), "12\067"])
  expect answered(function, edit caller, arguments, answer) == 0
  expect caller.read(text, 8) == "12\0de67h".bytes
}

// Measured by its terminator, and sent both ways.

test "a string that comes back whole may be cut into words" {
  var caller = new_caller()
  text = caller.place("a,b\0Z")
  request = request_for(in_place, caller, [text])
  left = each("a\0b\0", "a\0bc")
  answer = reply_writing(in_place, request, left, 0)
  expect answer == concat([words([0]), left])
  expect answered(in_place, edit caller, [text], answer) == 0
  expect caller.read(text, 5) == concat([left, "Z"])
}

test "neither side lets a string come back whole without a terminator" {
  var caller = new_caller()
  text = caller.place("a,b\0Z")
  request = request_for(in_place, caller, [text])
  returned = each(0, -1)
  expect reply_writing(in_place, request, "a,bc", returned) fails Overrun {
    parameter: 0,
    claimed: 5,
    room: 4,
  }

  expect answered(in_place, edit caller, [text], concat([
    words([returned]),
    "a,bc",
  ])) fails Overrun { parameter: 0, claimed: 5, room: 4 }
  expect caller.read(text, 5) == "a,b\0Z".bytes
}

test "a string that's measured by its terminator may come back through a new one" {
  var caller = new_caller()
  text = caller.place("a,b\0Z")
  function = Signature.new(6, [both(:terminated, :through_terminator)])
  request = request_for(function, caller, [text])
  expect reply_writing(function, request, "A,BC", 0) fails Overrun {
    parameter: 0,
    claimed: 5,
    room: 4,
  }

  expect answered(function, edit caller, [text], reply_writing(function, request, "A\0BC", 0)) == 0
  expect caller.read(text, 5) == "A\0b\0Z".bytes
}
