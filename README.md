# marshal
Moving a library into another process breaks every argument that points into the caller's memory. With this package you declare each pointer as input, output or both, and say what gives its length. It gathers the bytes that are needed into one message, rebuilds the arguments in the callee's address space, and copies the results back. Overlapping buffers travel once, and still overlap on arrival.

The two address spaces are simulated, and carrying the messages between them is up to you. Add the package with `stet add DIR local/marshal`, where DIR is this folder.

```stet
import local/marshal { Signature, Space, output }

// ssize_t read(int file, void *buffer, size_t count)
const read = Signature.new(1, [:value, output(:argument(2), :by_result), :value])

fn main() {
  var caller = Space.new(capacity: 4096), callee = Space.new(capacity: 4096)
  var request = List<u8>(), reply = List<u8>()
  buffer = caller.place("........")

  // In the caller:
  pending = marshal.pack(read, caller, [3, buffer, 8], edit request)

  // In the callee, where arguments[1] is an address in its own space:
  marshal.serve(read, edit callee, request, edit reply, (edit memory, arguments) => {
    contents = "hello".bytes.first_items(arguments[2])
    memory.write(arguments[1], contents)
    contents.size
  })

  // In the caller again. This prints "5 hello...".
  count = pending.finish(edit caller, reply)
  Console.print("{count} {caller.read(buffer, 8).utf8_lossy()}")
}
```

demo/main.stet is a longer example, with several functions, an overlap and a forged reply. To build and run it: `stet build demo/main.stet -o tmp/demo && tmp/demo`.

## Declaring a function
`Signature.new(id, parameters)` checks a declaration, which both sides then use. Parameters name each other by position, counting from 0. Arguments and the result are 64-bit words.

| Parameter | What it is |
|-|-|
| `:value` | A number that's passed as it is |
| `input(length)` | A buffer that's sent, and never copied back |
| `output(length, filled)` | A buffer that's copied back, and never sent. The callee finds zeros there |
| `both(length, filled)` | A buffer that goes both ways |
| `integer(direction, width)` | A pointer to one unsigned little-endian integer, such as a `size_t *` |
| `exclusive(pointer)` | That pointer, with any call refused in which it shares a byte with another |

| Length | How many items there's room for |
|-|-|
| `:fixed(n)` | n |
| `:argument(i)` | The value of argument i |
| `:stored_at(i)` | The integer that argument i points to |

| Filled | How many items are copied back |
|-|-|
| `:all`, the default | All of them, so any that the callee didn't write in an `output` come back as zeros |
| `:by_result` | The function's result, or none if that's negative |
| `:stored_at(i)` | The integer that argument i points to afterward |

An item is a byte unless you give an `item_size`. So zlib's `uncompress(to, &to_size, from, from_size)` is `[output(:stored_at(1), :stored_at(1)), integer(:both, 8), input(:argument(3)), :value]`.

## Making a call
| Call | What it does | It fails with |
|-|-|-|
| `pack` | Appends a request to a list, and returns a `Pending` | `BadArgument` |
| `function_id` | Says which signature a request is for | `BadMessage` |
| `serve` | Runs your function on a request, and appends the reply to a list | `BadMessage`, `BadArgument`, `OutOfMemory`, `Overrun`, `Fault`, or your function's failure |
| `Pending.finish` | Copies a reply back, and returns the result | `Overrun`, `BadMessage`, `Fault` |

Your transport has to mark where each message ends, bring each reply to its own `Pending`, and tell the caller when `serve` fails, since there's no reply then. The formats are at the top of request.stet and reply.stet.

A `Space` has `allocate`, `place`, `free`, `read`, `write` and `has`. Its `capacity` is what limits the memory that a request can take in the callee. A call needs its buffers' bytes there, and up to 64 more for each buffer.

bench/main.stet times whole calls. On one core of a small server, a `memmove` of 64 bytes took about 180 ns, one of 64 KiB took 10 µs, and one of 512 MiB took 0.4 s.

## What's proved
- **Bytes that are only output are never in a request's data.** After its header, a request has each input byte of the call's buffers once, and nothing else.
- **No reply changes a byte outside the call's output buffers,** so bytes that are only input are never copied back.
- **A reply that's refused changes nothing,** and one whose result claims more than a `:by_result` buffer has room for is never accepted.
- **The positions that are worked out for overlapping buffers are exactly as far apart as their addresses.** Separate buffers stay apart and in order, and each keeps its alignment up to 64.

Each of the buffers that those speak of is proved to be a declared argument, with its address, its direction, and its length if that's `:fixed` or an `:argument`.

## What's only tested
These are tested on examples, on damaged messages, and on generated calls against a plain version that follows each byte.
- That no pointer is left out, and that `:stored_at` lengths are read correctly.
- That a reply is refused if a `:stored_at` count is too large, or isn't the one that it would leave in memory.
- That a request's header has the right positions, and none of the caller's addresses.
- All of `serve`: that the callee finds the arguments where they should be, and that its reply has each output byte once.
- That honest calls are accepted, and the caller gets what the callee wrote.
- That `exclusive` refuses just the overlaps, and that no message causes a panic.
