# marshal
Moving a library into another process breaks every argument that points into the caller's memory. With this package you declare each pointer as input, output or both, and say what gives its length. It gathers the bytes that are needed into one message, rebuilds the arguments in the callee's address space, and copies the results back. Overlapping buffers travel once, and still overlap on arrival.

The two address spaces are simulated, and carrying the messages between them is up to you. Add the package with `stet add DIR local/marshal`, where DIR is this folder.

```stet
import local/marshal { Signature, Space, output }

// ssize_t read(int file, void *buffer, size_t count)
const read = Signature.new(1, [:value, output(:argument(2), :by_result), :value])

fn main() {
  var caller = Space.new(capacity: 4096), callee = Space.new(capacity: 4096)
  var request = List<u8>(), reply = List<u8>()
  buffer = caller.place("........")

  // In the caller:
  pending = marshal.pack(read, caller, [3, buffer, 8], edit request)

  // In the callee, where arguments[1] is an address in its own space:
  marshal.serve(read, edit callee, request, edit reply, (edit memory, arguments) => {
    if arguments[1] == 0 { return -1 }  // A null buffer's length isn't checked.
    contents = "hello".bytes.first_items(arguments[2])
    memory.write(arguments[1], contents)
    contents.size
  })

  // In the caller again. This prints "5 hello...".
  count = pending.finish(edit caller, reply)
  Console.print("{count} {caller.read(buffer, 8).utf8_lossy()}")
}
```

demo/main.stet is a longer example, with several functions, an overlap and a forged reply. To build and run it: `stet build demo/main.stet -o tmp/demo && tmp/demo`.

## Declaring a function
`Signature.new(id, parameters)` checks a declaration, which both sides then use. Parameters name each other by position, counting from 0. Arguments and the result are 64-bit words.

| Parameter | What it is |
|-|-|
| `:value` | A number that's passed as it is |
| `input(length)` | A buffer that's sent, and never copied back |
| `output(length, filled)` | A buffer that's copied back, and never sent. The callee finds zeros there |
| `both(length, filled)` | A buffer that goes both ways |
| `integer(direction, width)` | A pointer to one unsigned little-endian integer, such as a `size_t *` |
| `exclusive(pointer)` | That pointer, with any call refused in which it shares a byte with another |
| `stores_needed_size(pointer)` | That pointer, with its stored length free to come back larger than the buffer |
| `gets_terminator(pointer)` | That pointer, with a terminator added after its filled items |
| `spared_by_failure(pointer)` | That pointer, with nothing copied back or checked for it after a negative result |

| Length | How many items there's room for |
|-|-|
| `:fixed(n)` | n |
| `:argument(i)` | The value of argument i |
| `:argument_plus_one(i)` | That value and one more. The function gets the argument as you passed it, and a negative one is refused, even -1 |
| `:stored_at(i)` | The integer that argument i points to |
| `:terminated` | Those that it holds through its first terminator when the call is packed. Not for an `output` |
| `:terminated_within(limit)` | The same, or the limit if that's fewer. The limit is `:fixed(n)` or `:argument(i)`. Only for an `input` |

| Filled | How many items are copied back |
|-|-|
| `:all`, the default | All of them, so any that the callee didn't write in an `output` come back as zeros |
| `:all_unless_negative` | All of them, or none if the function's result is negative. So a `stat` that fails leaves your bytes as they were, except any that another argument fills |
| `:by_result` | The function's result, or none if that's negative |
| `:stored_at(i)` | The integer that argument i points to afterward |
| `:through_terminator` | Those through its first terminator, even after a negative result |

An item is a byte unless you give an `item_size`. So zlib's `uncompress(to, &to_size, from, from_size)` is `[output(:stored_at(1), :stored_at(1)), integer(:both, 8), input(:argument(3)), :value]`.

If a buffer comes back whole or through its terminator, and its length is stored in an `integer(:both, …)`, the number that's left there is a claim about the buffer. If that's more items than there was room for at `pack`, the call fails with `Overrun`. So `getsockopt`'s last two are `[output(:stored_at(1)), integer(:both, 4)]`. With `:all_unless_negative`, the number isn't checked after a negative result, since a function often fails in order to say how much room it needs.

Some functions store the size that they would have needed, as `getsockname` does when it cuts an address short. Declare such a buffer as `stores_needed_size(output(:stored_at(1)))`, and it and the number come back unchecked. **That number isn't safe to read up to.** Use the smaller of it and the length that you passed.

### Functions that fail
A buffer comes back as it's declared to even if the function fails, since some functions fail with useful partial output. So one that gives up early can wipe your output, and one that stores the size that it needs as its count fails the call with `Overrun`. To prevent both, declare the buffer as `spared_by_failure(output(:stored_at(1), :stored_at(1)))`, say. That's for any `output` or `both` buffer, however it's filled.

After a negative result, none of its bytes is then in the reply or changes in your memory, except those that another argument fills. Its count, its stored length and its terminator aren't checked, so you get the function's own result and the number that it stored. **That number isn't safe to read up to.** It may be larger than the buffer, and no bytes came back for it. Other buffers are still checked, even those that use the same integer.

After any other result the declaration makes no difference, and it never changes a request. An `input` can't be spared, and is refused with the mistake `:spared_input`. Nor can an integer that holds a length or a count, for which the buffer that uses it is refused with `:spared_integer`.

### Strings
A terminator is an item whose bytes are all zero. Items count from the buffer's start, so a wide string just needs its `item_size`.

| Function | Its parameters |
|-|-|
| `puts(text)` | `[input(:terminated)]` |
| `strnlen(text, limit)` | `[input(:terminated_within(:argument(1))), :value]` |
| `gethostname(buffer, size)` | `[output(:argument(1), :through_terminator), :value]` |
| `strtok(text, separators)` | `[both(:terminated), input(:terminated)]` |

A string that you send includes its terminator, and once it's measured it's a buffer like any other. `pack` fails with `BadArgument` and the problem `:unterminated` if its block ends first. **One that reaches its limit arrives with no terminator.** An argument that's a limit counts as unsigned, so -1 is no limit.

A `both(:terminated)` string comes back whole, so the function can cut it into words, or else `:through_terminator`. **The function can't keep a pointer to it,** so `strtok` can't be called again with null to get the next word. If a function leaves no terminator in a string that comes back, the call fails with `Overrun`, which claims one item more than the room. Nothing comes back to a buffer that's null, has no room or is spared by a failure.

### Text that comes back with only a count
`readlink(path, buffer, size)` says how much it wrote, but writes no terminator. To get a string, declare it as `[input(:terminated), gets_terminator(output(:argument_plus_one(2), :by_result)), :value]`, and pass a size that's one item less than your buffer's. That's for an `output` or `both` buffer that's filled `:by_result` or `:stored_at(i)`. Any other is refused, with the mistake `:filled_not_counted`.

`finish` then puts one item of zeros just after the filled items, whatever those hold, so a count of 0 gives you an empty string. It isn't counted, it doesn't travel, and the bytes after it stay as they were. None is added after a negative result, or for a null buffer.

**The text has to leave room for it.** If the text fills the whole buffer, or the buffer has no room at all, `finish` fails with `Overrun`, which claims one item more than the room, and changes nothing. So if a function may use all the room that it's told of, as `readlink` and `recv` may, declare the length as `:argument_plus_one(i)`. Told 255, it then has a buffer of 256, which both sides check. `finish` also fails with `Overrun` if an overlapping argument fills the terminator's place with anything but zeros. The room that it reports is then the count.

## Making a call
| Call | What it does | It fails with |
|-|-|-|
| `pack` | Appends a request to a list, and returns a `Pending` | `BadArgument` |
| `function_id` | Says which signature a request is for | `BadMessage` |
| `serve` | Runs your function on a request, and appends the reply to a list | `BadMessage`, `BadArgument`, `OutOfMemory`, `Overrun`, `Fault`, or your function's failure |
| `Pending.finish` | Copies a reply back, and returns the result | `Overrun`, `BadMessage`, `Fault` |

Your transport has to mark where each message ends, bring each reply to its own `Pending`, and tell the caller when `serve` fails, since there's no reply then. The formats are at the top of request.stet and reply.stet.

A `Space` has `allocate`, `place`, `free`, `read`, `write` and `has`. A call needs its buffers' bytes in the callee's space, and up to 64 more for each buffer. They're one block, which has to fit in what's left of that space's `capacity`. The reply isn't counted in it, and can be as large again, so keep the capacity under half of what the machine has.

A space's addresses are the only other limit on a request, however long it has been in use. They run from just above `lowest` to 2^56. **A block that fits the capacity is only refused if no unused stretch of them can hold it,** starting at a multiple of 64 and touching no other block. Blocks never move, so that can happen if `lowest` leaves few addresses, or a great many blocks are scattered over them. When the stretches that are left are few or short, each new block may take a pass over the others.

bench/main.stet times whole calls. On one core of a small server, a `memmove` of 64 bytes took about 180 ns, one of 64 KiB took 10 µs, and one of 512 MiB took 0.4 s. A string of 64 KiB that goes both ways took 15 µs, or 140 µs with items of 2 bytes.

## What's proved
A byte is *filled* if its buffer's declaration says that it's copied back, whether or not the function wrote it. After a negative result, a `spared_by_failure` buffer fills none, claims nothing, and has no count or string in the reply.

**Of a whole call,** for any signature, arguments and function, if the messages arrive as they were sent and you free no buffer before `finish`:
- **The callee finds your input.** Values and nulls are as you passed them, and each buffer has its declared length and its alignment up to 64. It holds your input bytes, and zeros in place of bytes that are only output.
- **Overlapping buffers keep their exact distance,** and so do those that touch. Others stay apart and in order.
- **You get the function's result, each filled byte, and zeros for each added terminator.** No other byte of yours changes.
- **`pack` accepts exactly the valid calls.** In those, each pointer is null or an address. For each that isn't null:
  - its length isn't negative, nor is an argument that it adds one to, and it's empty or lies within one block, as a string has to through its terminator or its limit
  - the pointers to its stored length and count aren't null
  - if it's exclusive, it shares no byte with another.
- **A valid call runs the function once,** if the callee can allocate the buffers' bytes and 64 more for each.
- **Once the function returns, the call succeeds,** unless one of these happens:
  - it has freed a block that was there when it began
  - it claims more than there's room for, by its result, a stored count or length, or a string with no terminator
  - an added terminator would be outside its buffer, or would change a filled byte.
- **So a function's own error reaches you,** if it freed no such block, and you've spared each buffer that comes back and has a stored count, a stored length or a string's end.

**Of the messages that are written:**
- **Bytes that are only output are never sent.** A request has the id, the values, the buffers' positions, the lengths that are stored or a string's, and each input byte once, and nothing else.
- **Bytes that are only input are never in a reply.** It has the result, the counts that are stored or a string's, and each filled byte once, and nothing else. So it has no added terminator. None of its bytes comes from a block that the function allocated.
- **No byte beyond a measured string is sent,** and none beyond the terminator that a buffer is filled through is copied back, unless another argument calls for it.
- A `pack` or a `serve` that fails appends nothing.

**Of any message that's read,** however it was damaged or forged:
- **When the function begins, each buffer is as long as its declared length,** whether that's fixed, an argument, one more than an argument that isn't negative, or stored. No exclusive buffer shares a byte, and no byte that the callee already had has changed.
- **Each string that's sent has a terminator inside its buffer when the function begins,** unless it reaches its limit. That's each buffer whose length is `:terminated` or `:terminated_within`.
- **Each string that comes back has one too,** unless it has no room. That's each `both` string, and each buffer that's filled `:through_terminator`, unless a failure spares it.
- **Each `gets_terminator` buffer has a whole item of zeros just after its filled items,** and inside the buffer, when `finish` returns a result that isn't negative. The filled bytes, the result and the stored counts are still the reply's.
- **No request takes more of the callee's space than its buffers need,** which is their declared lengths and 64 bytes for each.
- **No reply changes a byte outside your output buffers,** nor in a block that you allocated after `pack`, wherever that lies, even at a freed buffer's address.
- **A reply that claims more than there's room for is refused,** whether it claims by its result, a stored count, a string's end or the length that it leaves in an `integer(:both, …)`. The lengths that aren't checked are listed below.
- **A refused reply changes nothing.**
- **After a negative result, a `spared_by_failure` or `:all_unless_negative` buffer has the bytes that it had,** except those that another argument fills.
- **No message makes `function_id`, `serve` or `finish` panic.** Nor does `pack`, given the right number of arguments.

**Of a space:**
- **`allocate` succeeds exactly if the block fits the capacity that's left and some unused stretch of addresses,** in any space that has made fewer than 2^63 - 1 blocks. The block holds zeros, touches no other, and changes no other byte.
- `free` unmaps its block, gives back its capacity, and leaves every other byte alone.

The claims are on those functions in marshal.stet and space.stet, and on a whole call in proved.stet. terms.stet defines their words, and proofs/ has the lemmas.

### Where the proofs stop
- **Running out of real memory isn't covered.** If an output's length isn't fixed, a request of 20 bytes can ask for all of the callee's `capacity`, and the process stops if the machine can't supply that.
- Your function may still panic. And it's given one block for all of its buffers, so nothing stops it from writing past one of them into another.
- That block is freed when `serve` returns. A pointer that the function keeps may point into a later call's buffers, and one that it returns means nothing to you.
- **A function that returns an error can still overwrite the outputs that aren't spared.** A filled byte that's only output comes back as zero if the function didn't write it. So a function that gives up early, leaving your length as its stored count, wipes the whole buffer.
- Only a negative result spares a buffer. A function that reports an error as 0 or a positive number doesn't.
- **A null pointer is never checked against a length or a count,** and gets no terminator. It arrives as null whatever its length says, so your function has to test for it.
- A size that you pass as a `:value` is only checked if a buffer declares it as its length or its limit.
- **A request can make any buffers overlap, unless they're `exclusive`.** Writing an output may then change a stored length or remove an `input` string's terminator, while the function runs and in your memory afterward.
- A buffer that's filled `:through_terminator` but has another kind of length may reach the function with no terminator.
- After a negative result, a `gets_terminator` buffer may hold no terminator, even if a stored count brought text back.
- A negative result is never refused as too large, so test for one before you use the result as a size.
- **After a negative result, a spared buffer's stored count may be any number,** and the buffer only has a terminator if the bytes that it kept have one.
- **A stored length may come back larger than its buffer** if:
  - the buffer is only input, or is declared `stores_needed_size`
  - the buffer is filled `:by_result`, or by a count in another integer
  - the buffer is declared `spared_by_failure` or filled `:all_unless_negative`, and the result is negative
  - the length is in an `integer(:input, …)` that an output overlaps.
- The proofs go by the `Signature`, and both sides need the same one. Only the id is checked.
- A reply isn't tied to its request. A forged one that fits can put any bytes in your outputs. Nor does `finish` check that it's given the same space as `pack`.

## What's only tested
These are tested on examples, on damaged messages, and on generated calls against a plain version that follows each byte. The generated calls have null and exclusive pointers, strings with and without limits, added terminators, spared buffers, each kind of length and each way of being filled, lie in three blocks, and store counts and lengths in integers of each width that may overlap.
- That `input`, `output`, `both`, `integer`, `exclusive`, `stores_needed_size`, `gets_terminator` and `spared_by_failure` make the declarations that they should.
- That a request doesn't give away your addresses. It does show your buffers' order, their overlaps and their alignment up to 64.
- That the example above and the demo's functions return -1 for a null buffer, whatever its length.
- That `function_id` returns the request's id.
- Which failure a refusal has, and which parameter and numbers it names.
- That both messages are the same, byte for byte, with `gets_terminator` as without it. The same goes for `spared_by_failure`, apart from the reply after a negative result.
- That `serve` frees its own block, and no other.
- That a large space stays fast as its blocks come and go, even once its last address has been used.
- That finding a string's end takes no time for the rest of its block, and that adding a terminator takes no pass over the other buffers.
