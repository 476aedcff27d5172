import system { FakeLog, FakeStdout }

test "the demo shows each rule at work" {
  var stdout = FakeStdout.new()
  code = with Console = edit stdout, Log = FakeLog.new() { main() }
  expect code == 0
  expect stdout.out.utf8_lossy().trim() == """
    memmove, with buffers that overlap:
      in the library, to - from = 2
      34 bytes went, and 14 came back
      0101234589
    read, which fills part of its buffer:
      in the library, the buffer holds [0, 0, 0, 0, 0, 0, 0, 0]
      28 bytes went, and 13 came back
      hello34589
    shout, which works in place:
      24 bytes went, and 12 came back
      HELLo34589
    read, from a library that claims 9 bytes for a buffer of 8:
      refused: 9 items are claimed for argument 1, which has room for 8
      HELLo34589
    """
}
