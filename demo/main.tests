import system { FakeLog, FakeStdout }

test "the demo shows each rule at work" {
  var stdout = FakeStdout.new()
  code = with Console = edit stdout, Log = FakeLog.new() { main() }
  expect code == 0
  expect stdout.out.utf8_lossy().trim() == """
    memmove, with buffers that overlap:
      in the library, to - from = 2
      34 bytes went, and 14 came back
      0101234589
    read, which fills part of its buffer:
      in the library, the buffer holds [0, 0, 0, 0, 0, 0, 0, 0]
      28 bytes went, and 13 came back
      hello34589
    shout, which works in place:
      24 bytes went, and 12 came back
      HELLo34589
    read, from a library that claims 9 bytes for a buffer of 8:
      refused: 9 items are claimed for argument 1, which has room for 8
      HELLo34589
    """
}

test "each function returns -1 for a null buffer, whatever its length" (length: Int) {
  var program = Space.new(capacity: 4096), library = Space.new(capacity: 4096)
  text = program.place("0123456789")
  (function, arguments) = each(
    (memmove, copy [0, 0, length][..]),
    (memmove, copy [text, 0, length.floor_mod(11)][..]),
    (memmove, copy [0, text, length.floor_mod(11)][..]),
    (read, copy [3, 0, length][..]),
    (shout, copy [0, length][..]),
  )
  var stdout = FakeStdout.new()
  returned = with Console = edit stdout { call(function, edit program, arguments, edit library) }
  expect returned == -1
}
