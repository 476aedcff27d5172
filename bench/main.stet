// Times whole calls to a function that does nothing, so all of the time is the package's.
import marshal { ItemSize, Signature, Space, both, gets_terminator, input, output }

// Makes calls for about half a second, and prints the mean time of one.
fn time_calls(name: Str, function: Signature, edit caller: Space, arguments: [Int], returned: Int) {
  var callee = Space.new(capacity: 1 << 32), request = List<u8>(), reply = List<u8>()
  var calls = 0, batch = 1
  start = Clock.monotonic()
  while Clock.monotonic() - start < 500ms {
    for _ in 0..batch {
      request.clear()
      reply.clear()
      pending = marshal.pack(function, caller, arguments, edit request)
      marshal.serve(function, edit callee, request, edit reply, (edit _, _) => returned)
      _ = pending.finish(edit caller, reply)
    }

    calls += batch
    batch = calls
  }

  nanoseconds = (Clock.monotonic() - start).micros() * 1000 / calls
  rate = F64(request.size + reply.size) / F64(nanoseconds)
  Console.print(
    "{name.pad_end(32)}{nanoseconds.with_commas().pad_start(14)} ns  {rate.to_fixed(2)} GB/s"
  )
}

fn main() {
  var caller = Space.new(capacity: 1 << 30)
  block = caller.place(List.filled(1 << 30, u8(1)))

  time_calls("no pointers", Signature.new(1, [:value, :value]), edit caller, [1, 2], 0)

  memmove = Signature.new(2, [output(:argument(2)), input(:argument(2)), :value])
  for size in [64, 4096, 1 << 16, 1 << 20, 1 << 24, 1 << 29] {
    time_calls("memmove of {size}", memmove, edit caller, [block + size / 2, block, size], 0)
  }

  read = Signature.new(3, [output(:argument(1), :by_result), :value])
  time_calls("read of 100 into 65536", read, edit caller, [block, 1 << 16], 100)

  read_link = Signature.new(8, [gets_terminator(output(:argument(1), :by_result)), :value])
  for size in [64, 1 << 29] {
    time_calls("terminator after {size - 1}", read_link, edit caller, [block, size], size - 1)
  }

  links = Signature.new(9, List.filled(100_000, gets_terminator(output(:fixed(64), :by_result))))
  places = List.filled_by(100_000, index => block + index * 7919 % 100_000 * 48)
  time_calls("100000 terminators", links, edit caller, places, 31)

  for count in [8, 100_000] {
    function = Signature.new(4, List.filled(count, both(:fixed(64))))
    arguments = List.filled_by(count, index => block + index * 7919 % count * 48)
    time_calls("{count} buffers that overlap", function, edit caller, arguments, 0)
  }

  // The outputs above left zeros. Now each string's terminator is the only one in the block.
  caller.write(block, List.filled(1 << 30, u8(1)))
  for (size, item_size) in [(64, 1), (1 << 16, 1), (1 << 16, 2), (1 << 29, 1), (1 << 29, 2)] {
    function = Signature.new(5, [both(:terminated, :through_terminator, ItemSize(item_size))])
    caller.write(block + size - item_size, List.filled(item_size, u8(0)))
    time_calls("string of {size} by {item_size}", function, edit caller, [block], 0)
    caller.write(block + size - item_size, List.filled(item_size, u8(1)))
  }

  strnlen = Signature.new(6, [input(:terminated_within(:argument(1))), :value])
  time_calls("string with a limit of 64", strnlen, edit caller, [block, 64], 0)

  strings = List.filled_by(100_000, index => block + index * 7919 % 100_000 * 48)
  for string in strings { caller.write(string + 31, [0]) }
  function = Signature.new(7, List.filled(strings.size, both(:terminated)))
  time_calls("100000 strings", function, edit caller, strings, 0)
}
