// Shows that four of README.md's warnings are needed, so that it's mended if one stops being true.
import ./helpers { new_caller, reply_from, reply_writing, request_for, words }
import ./marshal { OutOfMemory, Signature, Space, both, input }

test "a pointer inside a buffer can reach the other side's private data" {
  var caller = Space.new(1000), callee = Space.new(1000), answer = List<u8>()
  _ = callee.place("SECRET")
  pointers = caller.place(words([caller.place("hello!")]))
  writev = Signature.new(1, [input(:fixed(8))])
  request = request_for(writev, caller, [pointers])
  marshal.serve(writev, edit callee, request, edit answer, (edit memory, moved) => {
    expect memory.read(Int(memory.read(moved[0], 8).load_le64(0)), 6) == "SECRET".bytes
    0
  })
}

test "finish undoes a write to a filled byte that was made during the call" {
  var caller = new_caller(), request = List<u8>()
  text = caller.place("aaaaaaaa")
  function = Signature.new(1, [both(:fixed(8))])
  pending = marshal.pack(function, caller, [text], edit request)
  caller.write(text + 4, "mine")
  expect pending.finish(edit caller, reply_writing(function, request, "F", 0)) == 0
  expect caller.read(text, 8) == "Faaaaaaa".bytes
}

test "a pointer to a buffer's end isn't checked against that buffer" {
  function = Signature.new(1, [input(:fixed(8)), input(:fixed(0))])
  distance = each(72, -63)
  forged = concat([[1, 0, 0, 0], words([64, 64 + distance]), "abcdefgh"])
  expect reply_from(function, forged, (edit _, moved) => moved[1] - moved[0]) == words([distance])
}

test "serve can fail in the same way whether or not the function ran" {
  var caller = new_caller(), answer = List<u8>(), has_run = false
  text = caller.place("abcd")
  function = Signature.new(1, [input(:fixed(4))])
  has_room = each(false, true)
  var callee = Space.new(if has_room { 100 } else { 0 })
  request = request_for(function, caller, [text])
  expect marshal.serve(function, edit callee, request, edit answer, (edit memory, _) => {
    has_run = true
    memory.allocate(100)
  }) fails OutOfMemory { .. }

  expect has_run == has_room
}
