import ./helpers { new_caller, request_for, words }
import ./marshal { both, input, integer, output }

const id: [u8] = [7, 0, 0, 0]

test "the format, worked by hand" {
  var caller = new_caller()
  text = caller.place("abcdef")
  length = caller.place([2, 0])
  function = Signature.new(7, [:value, input(:stored_at(2), item_size: 2), integer(:input, 2)])
  expect request_for(function, caller, [-5, text + 1, length])
    == concat([id, words([-5, 1, 64, 2]), "bcde", [2, 0]])
}

test "bytes that are only output aren't sent, even inside or around an input" {
  var caller = new_caller()
  text = caller.place("SECRETopenSECRET")
  function = Signature.new(7, [output(:fixed(16)), input(:fixed(4))])
  expect request_for(function, caller, [text, text + 6]) == concat([id, words([64, 70]), "open"])
}

test "overlapping inputs travel once, and the bytes between inputs stay behind" {
  var caller = new_caller()
  text = caller.place("abcdefSECRETghij")
  function =
    Signature.new(7, [input(:argument(3)), both(:argument(3)), input(:argument(3)), :value])
  expect request_for(function, caller, [text + 12, text + 2, text, 4])
    == concat([id, words([76, 66, 64, 4]), "abcdefghij"])
}

test "a null pointer has no bytes and no length, and an empty buffer needn't be mapped" {
  function = Signature.new(7, [both(:stored_at(1)), integer(:input, 8), input(:fixed(0))])
  expect request_for(function, new_caller(), [0, 0, 0x123401]) == concat([id, words([0, 0, 1])])
}

test "a request goes after what the message holds, and a refused one adds nothing" {
  var caller = new_caller()
  text = caller.place("ab")
  function = Signature.new(7, [input(:fixed(2))])
  var message = copy "head".bytes
  expect marshal.pack(function, caller, [text + 1], edit message) fails BadArgument { .. }
  _ = marshal.pack(function, caller, [text], edit message)
  expect message == concat(["head", id, words([64]), "ab"])
}

test "a buffer has to be mapped, even if it's only output" {
  var caller = new_caller()
  block = caller.allocate(8)
  function = Signature.new(7, [:value, each(input(:fixed(8)), output(:fixed(8)))])
  expect request_for(function, caller, [
    0,
    each(block + 1, block - 1, -1, Int.max_value()),
  ]) fails BadArgument { parameter: 1, problem: :unmapped }
}

test "a length that's negative or overflows is refused" {
  var caller = new_caller()
  block = caller.allocate(8)
  function = Signature.new(7, [input(:argument(1), item_size: 256), :value])
  expect request_for(function, caller, [
    block,
    each(-1, 1 << 48, 1 << 56, Int.max_value()),
  ]) fails BadArgument { parameter: 0, problem: :bad_length }

  length = caller.place(words([-1]))
  stored = Signature.new(7, [input(:stored_at(1)), integer(:input, 8)])
  expect request_for(stored, caller, [block, length]) fails BadArgument {
    parameter: 0,
    problem: :bad_length,
  }
}

test "a buffer can't do without the integer that measures it" {
  var caller = new_caller()
  block = caller.allocate(8)
  buffer = each(output(:stored_at(1)), output(:fixed(8), :stored_at(1)))
  expect request_for(Signature.new(7, [buffer, integer(:both, 8)]), caller, [
    block,
    0,
  ]) fails BadArgument { parameter: 0, problem: :no_count }
}
