// Tests the two declarations that keep a negative result from changing a buffer.
import ./helpers {
  answered, call_writing, length_of, new_caller, reply_from, reply_writing, request_for, words,
}
import ./marshal {
  BadMessage, Fault, Overrun, Signature, both, exclusive, gets_terminator, integer, output,
  spared_by_failure, stores_needed_size,
}

// A buffer whose length and count share the integer after it, as `uncompress`'s do.
const counted = output(:stored_at(1), :stored_at(1))
const spared_count = Signature.new(9, [spared_by_failure(counted), integer(:both, 4)])

// Like `gethostname(buffer, 8)`.
const spared_name = Signature.new(9, [spared_by_failure(output(:fixed(8), :through_terminator))])

// The bytes of a `spared_by_failure` buffer.

test "a function that fails and touches nothing leaves a spared buffer as it was" {
  var caller = new_caller()
  arguments = [caller.place("precious"), caller.place(length_of(8))]
  request = request_for(spared_count, caller, arguments)
  answer = reply_writing(spared_count, request, "", -1)
  expect answered(spared_count, edit caller, arguments, answer) == -1
  expect caller.read(arguments[0], 8) == "precious".bytes
  expect caller.read(arguments[1], 4) == length_of(8)
  expect answer == concat([words([-1]), length_of(8)])

  plain = Signature.new(9, [counted, integer(:both, 4)])
  expect request_for(plain, caller, arguments) == request
  expect call_writing(plain, edit caller, arguments, "", -1) == -1
  expect caller.read(arguments[0], 8) == List.filled(8, u8(0))
}

test "a spared buffer comes back as usual after any other result" {
  var caller = new_caller()
  arguments = [caller.place("precious"), caller.place(length_of(8))]
  function = each(spared_count, Signature.new(9, [counted, integer(:both, 4)]))
  answer = reply_from(function, request_for(function, caller, arguments), (edit memory, moved) => {
    memory.write(moved[0], "hey")
    memory.write(moved[1], length_of(3))
    0
  })

  expect answer == concat([words([0, 3]), "hey", length_of(3)])
  expect answered(function, edit caller, arguments, answer) == 0
  expect caller.read(arguments[0], 8) == "heycious".bytes
}

test "a failure adds neither text nor a terminator to a spared buffer" {
  var caller = new_caller()
  arguments = [caller.place("precious"), caller.place(length_of(8))]
  function = Signature.new(9, [spared_by_failure(gets_terminator(counted)), integer(:both, 4)])
  (returned, left) = each((0, "hey\0ious"), (-2, "precious"))
  expect call_writing(function, edit caller, arguments, "hey", returned, stored: 3) == returned
  expect caller.read(arguments[0], 8) == left.bytes and caller.read(arguments[1], 4) == length_of(3)
}

test "a failure only changes the bytes of a spared buffer that another argument fills" {
  var caller = new_caller()
  text = caller.place("precious")
  arguments = [text, caller.place(length_of(8)), text]
  buffer = spared_by_failure(gets_terminator(counted))
  function = Signature.new(9, [buffer, integer(:both, 4), output(:fixed(2))])
  expect call_writing(function, edit caller, arguments, "hey", returned: -2, stored: 3) == -2
  expect caller.read(text, 8) == "heecious".bytes
}

test "a failure leaves a spared string its first letter" {
  var caller = new_caller()
  text = caller.place("precious")
  expect call_writing(spared_name, edit caller, [text], "", -1) == -1
  expect caller.read(text, 8) == "precious".bytes
}

test "a failure's reply that brings bytes for a spared buffer changes nothing" {
  var caller = new_caller()
  arguments = [caller.place("precious"), caller.place(length_of(8))]
  forged = concat([words([-1, 3]), "hey", length_of(3)])
  expect answered(spared_count, edit caller, arguments, forged) fails BadMessage.wrong_size
  expect caller.read(arguments[0], 8) == "precious".bytes
  expect caller.read(arguments[1], 4) == length_of(8)
}

test "a failure spares one string, and still brings back another" {
  var caller = new_caller()
  arguments = [caller.place("precious"), caller.place("........")]
  name = output(:fixed(8), :through_terminator)
  function = Signature.new(9, [spared_by_failure(name), name])
  answer = reply_from(function, request_for(function, caller, arguments), (edit memory, moved) => {
    memory.write(moved[0], "longname")
    memory.write(moved[1], "no\0")
    -1
  })

  expect answer == concat([words([-1, 3]), "no\0"]) and answer.size == 19
  expect answered(function, edit caller, arguments, answer) == -1
  expect caller.read(arguments[0], 8) == "precious".bytes
  expect caller.read(arguments[1], 8) == "no\0.....".bytes
}

// What isn't checked for one.

test "a failure's count isn't held against a spared buffer, but a success's is" {
  var caller = new_caller()
  arguments = [caller.place("precious"), caller.place(length_of(8))]
  expect call_writing(
    spared_count,
    edit caller,
    arguments,
    "",
    returned: 0,
    stored: 20,
  ) fails Overrun { parameter: 0, claimed: 20, room: 8 }

  expect call_writing(spared_count, edit caller, arguments, "", returned: -34, stored: 20) == -34
  expect caller.read(arguments[0], 8) == "precious".bytes
  expect caller.read(arguments[1], 4) == length_of(20)
}

test "a failure's stored length isn't held against a spared buffer" {
  var caller = new_caller()
  arguments = [caller.place("precious"), caller.place(length_of(8))]
  buffer = spared_by_failure(output(:stored_at(1), each(:all, :through_terminator)))
  function = Signature.new(9, [buffer, integer(:both, 4)])
  expect call_writing(function, edit caller, arguments, "", returned: -34, stored: 20) == -34
  expect caller.read(arguments[0], 8) == "precious".bytes
  expect caller.read(arguments[1], 4) == length_of(20)
}

test "a failure's count is still held against another buffer that uses its integer" {
  var caller = new_caller()
  arguments = [caller.place("precious"), caller.place(length_of(8)), caller.place("........")]
  function = Signature.new(9, [spared_by_failure(counted), integer(:both, 4), counted])
  expect call_writing(
    function,
    edit caller,
    arguments,
    "",
    returned: -34,
    stored: 20,
  ) fails Overrun { parameter: 2, claimed: 20, room: 8 }
}

test "a spared string needs no terminator after a failure, but does after a success" {
  var caller = new_caller()
  text = caller.place("precious")
  expect call_writing(spared_name, edit caller, [text], "longname", 0) fails Overrun {
    parameter: 0,
    claimed: 9,
    room: 8,
  }

  expect call_writing(spared_name, edit caller, [text], "longname", -1) == -1
  expect caller.read(text, 8) == "precious".bytes
}

test "a spared string that goes both ways keeps its terminator after a failure" {
  var caller = new_caller()
  text = caller.place("ab\0")
  buffer = spared_by_failure(both(:terminated, each(:all, :through_terminator)))
  expect call_writing(Signature.new(9, [buffer]), edit caller, [text], "xyz", -1) == -1
  expect caller.read(text, 3) == "ab\0".bytes
}

test "a failure is still returned if the buffer that it spares has been freed" {
  var caller = new_caller(), request = List<u8>()
  buffer = caller.place("........")
  function = Signature.new(9, [spared_by_failure(output(:fixed(8)))])
  pending = marshal.pack(function, caller, [buffer], edit request)
  caller.free(buffer)
  expect caller.place("balance=100") == buffer
  if each(false, true) {
    expect pending.finish(edit caller, reply_writing(function, request, "late", -1)) == -1
  } else {
    expect pending.finish(edit caller, reply_writing(function, request, "late", 0)) fails Fault {
      ..,
    }
  }

  expect caller.read(buffer, 11) == "balance=100".bytes
}

test "a buffer can have all four extra declarations, in any order" {
  var buffer = output(:stored_at(1), :by_result), left_to_add: List<Int> = [0, 1, 2, 3]
  for pick in [each(0..4), each(0..3), each(0..2), 0] {
    buffer = match left_to_add.remove(pick) {
      0 => exclusive(buffer)
      1 => stores_needed_size(buffer)
      2 => gets_terminator(buffer)
      else => spared_by_failure(buffer)
    }
  }

  var caller = new_caller()
  arguments = [caller.place("precious"), caller.place(length_of(8))]
  function = Signature.new(9, [buffer, integer(:both, 4)])
  (returned, left) = each((3, "hey\0ious"), (-1, "precious"))
  expect call_writing(function, edit caller, arguments, "hey", returned, stored: 20) == returned
  expect caller.read(arguments[0], 8) == left.bytes
    and caller.read(arguments[1], 4) == length_of(20)
}

// A buffer that's filled `:all_unless_negative`.

test "a failure brings nothing back to an :all_unless_negative buffer" {
  var caller = new_caller()
  text = caller.place("old stat")
  stat = Signature.new(4, [output(:fixed(8), :all_unless_negative)])
  request = request_for(stat, caller, [text])
  error = each(-1, Int.min_value())
  failed = reply_writing(stat, request, "XX", error)
  expect failed == words([error])
  expect answered(stat, edit caller, [text], failed) == error
  expect answered(stat, edit caller, [text], concat([
    failed,
    "new stat",
  ])) fails BadMessage.wrong_size
  expect caller.read(text, 8) == "old stat".bytes

  expect answered(stat, edit caller, [text], reply_writing(stat, request, "XX", 0)) == 0
  expect caller.read(text, 8) == concat(["XX", [0, 0, 0, 0, 0, 0]])
}

test "an :all_unless_negative buffer still gets the bytes that another argument fills" {
  var caller = new_caller()
  text = caller.place("abcdefgh")
  buffer = each(output(:fixed(8), :all_unless_negative), both(:fixed(8), :all_unless_negative))
  function = Signature.new(4, [buffer, output(:fixed(2))])
  arguments = [text, text + 3]
  answer = reply_writing(function, request_for(function, caller, arguments), "12345678", -1)
  expect answer == concat([words([-1]), "45"])
  expect answered(function, edit caller, arguments, answer) == -1
  expect caller.read(text, 8) == "abc45fgh".bytes
}

test "an :all_unless_negative buffer's length is only checked if the buffer comes back" {
  var caller = new_caller()
  text = caller.place("....")
  length = caller.place(length_of(4))
  buffer = output(:stored_at(1), :all_unless_negative)
  function = Signature.new(4, [buffer, integer(:both, 4)])
  expect call_writing(function, edit caller, [text, length], "ADDR", returned: -1, stored: 16) == -1
  expect caller.read(text, 4) == "....".bytes and caller.read(length, 4) == length_of(16)

  caller.write(length, length_of(4))
  expect call_writing(
    function,
    edit caller,
    [text, length],
    "ADDR",
    returned: 0,
    stored: 16,
  ) fails Overrun { parameter: 0, claimed: 16, room: 4 }
  forged = concat([words([0]), "ADDR", length_of(16)])
  expect answered(function, edit caller, [text, length], forged) fails Overrun { claimed: 16, .. }

  needy = Signature.new(4, [stores_needed_size(buffer), integer(:both, 4)])
  expect call_writing(needy, edit caller, [text, length], "ADDR", returned: 0, stored: 16) == 0
  expect caller.read(text, 4) == "ADDR".bytes and caller.read(length, 4) == length_of(16)
}
