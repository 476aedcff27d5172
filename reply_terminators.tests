// Tests the terminators that the caller's side adds, for `gets_terminator`.
import ./helpers {
  answered, call_writing, length_of, new_caller, reply_from, reply_writing, request_for, words,
}
import ./marshal {
  Fault, ItemSize, Overrun, Parameter, Signature, Space, both, gets_terminator, integer, output,
}

// Like `readlink(buffer, size)`.
const read_link = Signature.new(7, [gets_terminator(output(:argument(1), :by_result)), :value])

// Like `receive_line(buffer, &size)`.
const read_line =
  Signature.new(8, [gets_terminator(output(:stored_at(1), :stored_at(1))), integer(:both, 4)])

// The buffer of `recv(buffer, size)`, with an item kept free for a terminator.
fn received_text(item_size: ItemSize) -> Parameter {
  gets_terminator(output(:argument_plus_one(1), :by_result, item_size))
}

const receive = Signature.new(10, [received_text(1), :value])
const receive_wide = Signature.new(10, [received_text(2), :value])

type Width = Int where 1 <= it <= 3

// Where a terminator goes.

test "a terminator is added after the filled items, and doesn't travel" {
  var caller = new_caller()
  text = caller.place("........")
  request = request_for(read_link, caller, [text, 8])
  answer = reply_writing(read_link, request, "/etcJUNK", 4)
  expect request.size == 20 and answer.size == 12

  plain = Signature.new(7, [output(:argument(1), :by_result), :value])
  expect request_for(plain, caller, [text, 8]) == request
  expect reply_writing(plain, request, "/etcJUNK", 4) == answer
  expect answered(plain, edit caller, [text, 8], answer) == 4
  expect caller.read(text, 8) == "/etc....".bytes

  expect answered(read_link, edit caller, [text, 8], answer) == 4
  expect caller.read(text, 8) == "/etc\0...".bytes
}

test "only the count decides where a terminator is added" {
  var caller = new_caller()
  text = caller.place("........")
  (written, left) = each(("abcdefg", "abcdefg\0"), ("a\0b", "a\0b\0...."), ("", "\0......."))
  expect call_writing(read_link, edit caller, [text, 8], written, written.size) == written.size
  expect caller.read(text, 8) == left.bytes
}

test "no terminator is added after a negative result, or for a null buffer" {
  var caller = new_caller()
  text = caller.place("........")
  expect call_writing(read_link, edit caller, [text, each(8, 0)], "", -1) == -1
  expect call_writing(read_link, edit caller, [text, 8], "oops", -1) == -1
  expect call_writing(read_link, edit caller, [0, 8], "", 3) == 3
  expect caller.read(text, 8) == "........".bytes
}

test "an added terminator is a whole item" {
  var caller = new_caller()
  text = caller.place("........")
  wide = Signature.new(7, [gets_terminator(output(:argument(1), :by_result, 2)), :value])
  expect call_writing(wide, edit caller, [text, 4], [0x41, 0, 0x42, 0], 2) == 2
  expect caller.read(text, 8) == [0x41, 0, 0x42, 0, 0, 0, 0x2e, 0x2e]
}

test "a terminator is added after a stored count, unless the result is negative" {
  var caller = new_caller()
  arguments = [caller.place("........"), caller.place(length_of(8))]
  (returned, left) = each((0, "hey\0...."), (-2, "hey....."))
  expect call_writing(read_line, edit caller, arguments, "hey", returned, stored: 3) == returned
  expect caller.read(arguments[0], 8) == left.bytes and caller.read(arguments[1], 4) == length_of(3)
}

test "a buffer that goes both ways keeps its bytes after an added terminator" {
  var caller = new_caller()
  text = caller.place("a  b  c!")
  function = Signature.new(7, [gets_terminator(both(:argument(1), :by_result)), :value])
  answer = reply_from(function, request_for(function, caller, [text, 8]), (edit memory, moved) => {
    expect memory.read(moved[0], 8) == "a  b  c!".bytes
    memory.write(moved[0], "a b c")
    5
  })

  expect answered(function, edit caller, [text, 8], answer) == 5
  expect caller.read(text, 8) == "a b c\0c!".bytes
}

// When it has no place.

test "text that leaves no room for its terminator is sent as usual, but changes nothing" {
  var caller = new_caller()
  text = caller.place("........Z")
  written = each("12345678", "1234567\0")
  answer = reply_writing(read_link, request_for(read_link, caller, [text, 8]), written, 8)
  expect answer == concat([words([8]), written])
  expect answered(read_link, edit caller, [text, 8], answer) fails Overrun {
    parameter: 0,
    claimed: 9,
    room: 8,
  }

  expect call_writing(read_link, edit caller, [text, 0], "", 0) fails Overrun {
    parameter: 0,
    claimed: 1,
    room: 0,
  }

  expect caller.read(text, 9) == "........Z".bytes
}

test "a stored count can only fill the whole buffer if no terminator is due" {
  var caller = new_caller()
  arguments = [caller.place("....Z"), caller.place(length_of(4))]
  expect call_writing(
    read_line,
    edit caller,
    arguments,
    "full",
    returned: 0,
    stored: 4,
  ) fails Overrun { parameter: 0, claimed: 5, room: 4 }

  expect caller.read(arguments[0], 5) == "....Z".bytes
  expect call_writing(read_line, edit caller, arguments, "full", returned: -2, stored: 4) == -2
  expect caller.read(arguments[0], 5) == "fullZ".bytes
}

test "no terminator is added if another has no room" {
  var caller = new_caller()
  arguments = [caller.place("...."), caller.place("..")]
  function = Signature.new(7, [
    gets_terminator(output(:fixed(4), :by_result)),
    gets_terminator(output(:fixed(2), :by_result)),
  ])
  expect answered(function, edit caller, arguments, concat([words([2]), "abcd"])) fails Overrun {
    parameter: 1,
    claimed: 3,
    room: 2,
  }

  expect caller.read(arguments[0], 4) == "....".bytes
}

test "an empty string isn't written to a freed buffer, or to a new block at its address" {
  var caller = new_caller(), request = List<u8>()
  buffer = caller.place("........")
  pending = marshal.pack(read_link, caller, [buffer, 8], edit request)
  caller.free(buffer)
  is_reused = each(false, true)
  if is_reused { expect caller.place("balance=100") == buffer }
  expect pending.finish(edit caller, words([0])) fails Fault { .. }
  if is_reused { expect caller.read(buffer, 11) == "balance=100".bytes }
}

test "a terminator is only added where any other argument fills zeros" {
  var caller = new_caller()
  text = caller.place("........")
  wide = gets_terminator(output(:fixed(4), :by_result, item_size: 2))
  function = Signature.new(7, [wide, output(:fixed(1))])
  at = each(2, 3)
  expect call_writing(function, edit caller, [text, text + at], "abcdefgh", 1) fails Overrun {
    parameter: 0,
    claimed: 2,
    room: 1,
  }

  expect caller.read(text, 8) == "........".bytes

  written = if at == 2 { "ab\0defgh" } else { "abc\0efgh" }
  expect call_writing(function, edit caller, [text, text + at], written, 1) == 1
  expect caller.read(text, 8) == "ab\0\0....".bytes

  expect call_writing(function, edit caller, [text, text + 4], "abcdefgh", 1) == 1
  expect caller.read(text, 8) == "ab\0\0e...".bytes
}

test "a terminator isn't written over the count that it goes by, or over another's text" {
  var caller = new_caller()
  block = caller.place(concat(["....", length_of(8)]))
  expect call_writing(
    read_line,
    edit caller,
    [block, block + 4],
    "text",
    returned: 0,
    stored: 4,
  ) fails Overrun { parameter: 0, claimed: 5, room: 4 }

  two = Signature.new(7, List.filled(2, gets_terminator(output(:fixed(4), :by_result))))
  expect call_writing(two, edit caller, [block, block + 1], "abc", 2) fails Overrun {
    parameter: 0,
    claimed: 3,
    room: 2,
  }

  expect caller.read(block, 8) == concat(["....", length_of(8)])
  expect call_writing(two, edit caller, [block, block], "abc", 2) == 2
  expect caller.read(block, 4) == "ab\0.".bytes
}

// An item that's kept free for it, by `:argument_plus_one`.

test "text that has all of the size that the function was told gets its terminator" {
  var caller = new_caller()
  text = caller.place(".........")
  answer = reply_from(receive, request_for(receive, caller, [text, 8]), (edit memory, moved) => {
    expect moved[1] == 8
    memory.write(moved[0], "abcdefgh")
    8
  })

  expect answered(receive, edit caller, [text, 8], answer) == 8
  expect caller.read(text, 9) == "abcdefgh\0".bytes
  expect call_writing(receive, edit caller, [text, 8], "ABCDEFGHI", 9) fails Overrun {
    parameter: 0,
    claimed: 10,
    room: 9,
  }

  expect caller.read(text, 9) == "abcdefgh\0".bytes
}

test "the item that's kept for a terminator is a whole one, and is there for a size of 0" {
  var caller = new_caller()
  text = caller.place(".........")
  expect call_writing(receive, edit caller, [text, 0], "", 0) == 0
  expect caller.read(text, 9) == "\0........".bytes
  expect call_writing(receive_wide, edit caller, [text, 3], "abcdef", 3) == 3
  expect caller.read(text, 9) == "abcdef\0\0.".bytes
}

test "text that keeps to the size that the function was told always arrives" (
  text: List<u8>,
  unused: u8,
  width: Width,
) {
  var caller = new_caller(), callee = Space.new(1 << 20), sent = List<u8>(), answer = List<u8>()
  function = Signature.new(10, [received_text(width), :value])
  count = text.size / width
  size = count + unused % 3
  block = caller.place(".".repeat((size + 1) * width))
  pending = marshal.pack(function, caller, [block, size], edit sent)
  marshal.serve(function, edit callee, sent, edit answer, (edit memory, moved) => {
    expect moved[1] == size
    memory.write(moved[0], text[..count * width])
    count
  })

  expect pending.finish(edit caller, answer) == count
  expect caller.read(block, (size + 1) * width)
    == concat([text[..count * width], "\0".repeat(width), ".".repeat((size - count) * width)])
}

test "no request tells the function a size that its buffer can't hold with a terminator" (
  size: Int,
  width: Width,
) {
  var callee = Space.new(8192), answer = List<u8>(), has_run = false
  function = Signature.new(10, [received_text(width), :value])
  forged = concat([[10, 0, 0, 0], words([64, size])])
  marshal.serve(function, edit callee, forged, edit answer, (edit memory, moved) => {
    has_run = true
    expect moved[1] == size and memory.has(moved[0], (size + 1) * width)
    0
  }) catch _ {}

  expect has_run == (0 <= size < (8192 - 64) / width)
}
