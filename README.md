# marshal
This package lets you call a function that has been moved into another process, even though its arguments point into your memory. You declare each pointer as input, output or both, and say what gives its length. The package gathers the bytes that are needed into one message, rebuilds the arguments on the far side, and copies the results back. Buffers that overlap travel once, and still overlap when they arrive.

The two processes' memories are simulated, and carrying the messages between them is up to you. To add the package to a project, run `stet add DIR local/marshal`, where DIR is this folder.

- [Making a call](#making-a-call) has an example to start from.
- [Warnings](#warnings) lists what you have to guard against yourself. **Read it before you rely on the package.**
- [Declaring a function](#declaring-a-function) and [Memory and speed](#memory-and-speed) are for reference.
- [What's proved](#whats-proved) and [What's only tested](#whats-only-tested) say how far you can trust it.

## Making a call
The side that makes the call is the *caller*, and the side that runs the function is the *callee*. Each has a `Space`, which is its memory. A space hands out *blocks* of bytes, as `malloc` does, and a *buffer* is the part of a block that one argument points to. Both sides have the same `Signature`, which declares the function's parameters.

```stet
import local/marshal { Signature, Space, output }

// ssize_t read(int file, void *buffer, size_t count)
const read = Signature.new(1, [:value, output(:argument(2), :by_result), :value])

fn main() {
  var caller = Space.new(capacity: 4096), callee = Space.new(capacity: 4096)
  var request = List<u8>(), reply = List<u8>()
  buffer = caller.place("........")

  // In the caller:
  pending = marshal.pack(read, caller, [3, buffer, 8], edit request)

  // In the callee, where arguments[1] is an address in its own space:
  marshal.serve(read, edit callee, request, edit reply, (edit memory, arguments) => {
    if arguments[1] == 0 { return -1 }  // A null buffer's length isn't checked.
    contents = "hello".bytes.first_items(arguments[2])
    memory.write(arguments[1], contents)
    contents.size
  })

  // In the caller again. This prints "5 hello...".
  count = pending.finish(edit caller, reply)
  Console.print("{count} {caller.read(buffer, 8).utf8_lossy()}")
}
```

A call has three steps:
1. The caller's `pack` appends a *request* to a list of bytes, and returns a `Pending` that remembers the call. It fails with `BadArgument` if a pointer can't be passed.
2. The callee's `serve` runs your function on the request, and appends a *reply* to another list. It can fail with `BadMessage`, `BadArgument`, `OutOfMemory`, `Overrun`, `Fault` or your function's own failure, and then there's no reply.
3. The caller's `Pending.finish` copies the reply's bytes back, and returns the function's result. It can fail with `Overrun`, `BadMessage` or `Fault`, and then it changes nothing.

`Overrun` means that the function reported more than a buffer has room for. `Fault` means that an address isn't in a block, as when a buffer has been freed. A callee that offers several functions can call `function_id` to learn which one a request is for, and that fails with `BadMessage` if the request is too short.

demo/main.stet is a longer example, with several functions, an overlap and a forged reply. To build and run it, use `stet build demo/main.stet -o tmp/demo && tmp/demo`.

## Warnings
The package doesn't protect you from any of these.

### When you make a call
- **Don't write to an output buffer while its call is under way.** `finish` writes every byte that's declared to come back, whether or not the function changed it, so it undoes your write to any of those. Of two calls on one buffer, the one that finishes last wins.
- **Don't assume that a `serve` that failed did nothing.** It may have run the function, and its failure doesn't always tell you, so trying again may do the work twice.
- **Test for a negative result before you use it as a size.** A negative result is never refused as too large.
- **Declare an output as `spared_by_failure` if an error should leave it alone.** Otherwise it comes back even from a function that gives up early, with zeros in any output bytes that the function didn't write. Only a negative result spares a buffer, so an error that's reported as 0 or a positive number doesn't.
- **Don't look for a terminator after a negative result.** None is added then, even if a stored count brought text back, and a spared buffer only has one if it did before.
- **Don't read up to a stored length or count that wasn't checked.** Use the smaller of it and the length that you passed. [Stored lengths](#stored-lengths) lists the cases.

### When you write the function
- **Test each pointer for null.** A null pointer arrives as null whatever its length says, and is never checked against a length or a count.
- **Stay inside each buffer.** They all lie in one block, so nothing stops you from writing past one of them into another. Nor does anything stop your function from panicking.
- **Don't keep a pointer to a buffer.** That block is freed when `serve` returns, and a later call's buffers may get its addresses.
- **Only count on a terminator in a buffer whose length is `:terminated`.** A string that reaches its limit arrives with none. So may a buffer that's filled `:through_terminator` but has another kind of length.

### When you declare the function
- **Don't pass a pointer inside a buffer, or return one.** It arrives as a plain number. Both spaces hand out the same addresses by default, so it may point at the other side's private data, and using it there causes no fault.
- **Don't trust a pointer to a buffer's end.** You can declare one as an empty buffer, and it keeps its distance if it's just at the end. But it isn't checked against that buffer, so a forged request or a wrong pointer can put it anywhere. Pass a length instead.
- **Tie each size to its buffer.** A size that you pass as a `:value` is only checked if a buffer declares it as its length or its limit.
- **Declare a buffer as `exclusive` if an overlap would do harm.** A request can make any other buffers overlap. Writing an output may then change a stored length or remove an `input` string's terminator, both while the function runs and in your memory afterward.

### When you connect the two sides
- **Give both sides the same signature.** Only its id is checked.
- **Bring each reply to its own `Pending`, and give `finish` the space that you gave `pack`.** Neither is checked. A reply isn't tied to its request, and a forged one that fits can put any bytes in your outputs.
- **Mark where each message ends, and tell the caller when `serve` fails.** The messages do neither. Their formats are at the top of request.stet and reply.stet.
- **Keep the callee's `capacity` under half of the machine's memory.** If an output's length isn't fixed, a request of 20 bytes can ask for all of that capacity, and its reply can be as large again. The process stops if the machine can't supply that.

## Declaring a function
`Signature.new(id, parameters)` checks a declaration, which both sides then use. Parameters name each other by position, counting from 0. Arguments and the result are 64-bit words, and a null pointer is 0. Lengths count *items*, and an item is a byte unless you give an `item_size`. A *terminator* is an item whose bytes are all zero, like the one that ends a string in C.

| Parameter | What it is |
|-|-|
| `:value` | A number that's passed as it is |
| `input(length)` | A buffer that's sent, and never copied back |
| `output(length, filled)` | A buffer that's copied back, and never sent. The callee finds zeros there |
| `both(length, filled)` | A buffer that goes both ways |
| `integer(direction, width)` | A pointer to one unsigned little-endian integer, such as a `size_t *` |
| `exclusive(pointer)` | That pointer, with any call refused in which it shares a byte with another |
| `stores_needed_size(pointer)` | That pointer, with its stored length free to come back larger than the buffer |
| `gets_terminator(pointer)` | That pointer, with a terminator added after its filled items |
| `spared_by_failure(pointer)` | That pointer, with nothing copied back or checked for it after a negative result |

| Length | How many items there's room for |
|-|-|
| `:fixed(n)` | n |
| `:argument(i)` | The value of argument i |
| `:argument_plus_one(i)` | That value and one more. The function gets the argument as you passed it, and a negative one is refused, even -1 |
| `:stored_at(i)` | The integer that argument i points to |
| `:terminated` | Those that it holds through its first terminator when the call is packed. Not for an `output` |
| `:terminated_within(limit)` | The same, or the limit if that's fewer. The limit is `:fixed(n)` or `:argument(i)`. Only for an `input` |

A buffer's *filled* items are those that are copied back, counting from its start. The declaration decides which they are, whether or not the function wrote them.

| Filled | How many items are copied back |
|-|-|
| `:all`, the default | All of them, so any that the callee didn't write in an `output` come back as zeros |
| `:all_unless_negative` | All of them, or none if the function's result is negative. So a `stat` that fails leaves your bytes as they were, except any that another argument fills |
| `:by_result` | The function's result, or none if that's negative |
| `:stored_at(i)` | The integer that argument i points to afterward |
| `:through_terminator` | Those through its first terminator, even after a negative result |

For example, zlib's `uncompress(to, &to_size, from, from_size)` is `[output(:stored_at(1), :stored_at(1)), integer(:both, 8), input(:argument(3)), :value]`.

### Stored lengths
Many functions are told a buffer's length through a pointer, and leave another number there. If a buffer comes back whole or through its terminator, and its length is stored in an `integer(:both, …)`, that number is checked. If it's more items than there was room for at `pack`, the call fails with `Overrun`. So `getsockopt`'s last two parameters are `[output(:stored_at(1)), integer(:both, 4)]`.

Some functions store the size that they would have needed, as `getsockname` does when it cuts an address short. Declare such a buffer as `stores_needed_size(output(:stored_at(1)))`, and it and the number come back unchecked.

**A stored length may come back larger than its buffer** in any of these cases:
- The buffer is only input, or is declared `stores_needed_size`.
- The buffer is filled `:by_result`, or by a count in another integer.
- The result is negative, and the buffer is declared `spared_by_failure` or filled `:all_unless_negative`. A spared buffer's stored count may then be any number too.
- The length is in an `integer(:input, …)` that an output overlaps.

### Functions that fail
A buffer comes back as it's declared to even if the function fails, since some functions fail with useful partial output. So one that gives up early can wipe your output, and one that stores the size that it needs as its count fails the call with `Overrun`. To prevent both, declare the buffer as `spared_by_failure(output(:stored_at(1), :stored_at(1)))`, say. That's for any `output` or `both` buffer, however it's filled.

After a negative result, none of its bytes is then in the reply or changes in your memory, except those that another argument fills. Its count, its stored length and its terminator aren't checked, so you get the function's own result and the number that it stored. **That number isn't safe to read up to.** It may be larger than the buffer, and no bytes came back for it. Other buffers are still checked, even those that use the same integer.

After any other result the declaration makes no difference, and it never changes a request. An `input` can't be spared, and is refused with the mistake `:spared_input`. Nor can an integer that holds a length or a count, for which the buffer that uses it is refused with `:spared_integer`.

### Strings
Items count from the buffer's start, so a wide string just needs its `item_size`.

| Function | Its parameters |
|-|-|
| `puts(text)` | `[input(:terminated)]` |
| `strnlen(text, limit)` | `[input(:terminated_within(:argument(1))), :value]` |
| `gethostname(buffer, size)` | `[output(:argument(1), :through_terminator), :value]` |
| `strtok(text, separators)` | `[both(:terminated), input(:terminated)]` |

A string that you send includes its terminator, and once it's measured it's a buffer like any other. `pack` fails with `BadArgument` and the problem `:unterminated` if its block ends first. **One that reaches its limit arrives with no terminator.** An argument that's a limit counts as unsigned, so -1 is no limit.

A `both(:terminated)` string comes back whole, so the function can cut it into words, or else `:through_terminator`. **The function can't keep a pointer to it,** so `strtok` can't be called again with null to get the next word. If a function leaves no terminator in a string that comes back, the call fails with `Overrun`, which claims one item more than the room. Nothing comes back to a buffer that's null, has no room or is spared by a failure.

### Text that comes back with only a count
`readlink(path, buffer, size)` says how much it wrote, but writes no terminator. To get a string, declare it as `[input(:terminated), gets_terminator(output(:argument_plus_one(2), :by_result)), :value]`, and pass a size that's one item less than your buffer's. That's for an `output` or `both` buffer that's filled `:by_result` or `:stored_at(i)`. Any other is refused, with the mistake `:filled_not_counted`.

`finish` then puts one item of zeros just after the filled items, whatever those hold, so a count of 0 gives you an empty string. It isn't counted, it doesn't travel, and the bytes after it stay as they were. None is added after a negative result, or for a null buffer.

**The text has to leave room for it.** If the text fills the whole buffer, or the buffer has no room at all, `finish` fails with `Overrun`, which claims one item more than the room, and changes nothing. So if a function may use all the room that it's told of, as `readlink` and `recv` may, declare the length as `:argument_plus_one(i)`. Told 255, it then has a buffer of 256, which both sides check. `finish` also fails with `Overrun` if an overlapping argument fills the terminator's place with anything but zeros. The room that it reports is then the count.

## Memory and speed
A `Space` has the methods `allocate`, `free`, `read`, `write` and `has`, and `place` allocates a block that holds a copy of some bytes. Its `capacity` is the most bytes that its blocks may hold together.

A call needs its buffers' bytes in the callee's space, and up to 64 more for each buffer. They're one block, which has to fit in what's left of that space's capacity. The reply isn't counted in it.

A space's addresses are the only other limit on a request, however long the space has been in use. They run from just above `lowest` to 2^56. A block that fits the capacity is only refused if no unused stretch of them can hold it, starting at a multiple of 64 and touching no other block. Blocks never move, so that can happen if `lowest` leaves few addresses, or a great many blocks are scattered over them. When the stretches that are left are few or short, each new block may take a pass over the others.

bench/main.stet times whole calls. On one core of a small server, a `memmove` of 64 bytes took about 180 ns, one of 64 KiB took 10 µs, and one of 512 MiB took 0.4 s. A string of 64 KiB that goes both ways took 15 µs, or 140 µs with items of 2 bytes. Each stored length or count takes a pass over the call's buffers, so a signature with many thousands of those is slow.

## What's proved
The compiler proves these promises for every signature, every set of arguments and every function.

1. **Bytes that are only output are never sent,** and nor is any byte outside your buffers.
2. **Bytes that are only input are never copied back.** No reply, even a forged one, changes a byte outside your output buffers.
3. **Buffers that overlap keep their exact distance,** and the bytes that they share travel once.
4. **The function finds your input,** and a call that succeeds gives you its result and its output.
5. **A reply that has more for a buffer than it has room for is refused,** and a refused reply changes nothing.
6. **No message makes the package panic,** however it was damaged or forged.

The third and the fourth are about messages that arrive as they were sent. All of them go by the signature, so they can't tell if you've declared the function wrongly, and none covers the machine running out of memory. The rest of this section gives the detail.

### Which calls are accepted
`pack` accepts a call exactly if each pointer that isn't null meets these conditions:
- It's an address, and its buffer is empty or lies within one block. A string has to do so through its terminator or its limit.
- Its length isn't negative, and nor is an argument that its length adds one to.
- The pointers to its stored length and its stored count aren't null.
- If it's `exclusive`, it shares no byte with another buffer.

Given the right number of arguments, `pack` never panics. A `pack` or a `serve` that fails appends nothing.

### What a call does
These hold if the messages arrive as they were sent, and you free no buffer before `finish`.
- A call that `pack` accepted runs the function once, if the callee can allocate the buffers' bytes and 64 more for each.
- The function finds values and nulls as you passed them, and no other pointer becomes null. Each buffer has its declared length, and the same address modulo 64. It holds your input, and zeros in place of bytes that are only output.
- Buffers that overlap or touch keep their distance. Others stay apart and in order.
- You get the function's result, each filled byte, and zeros for each added terminator. No other byte of yours changes.

Once the function has returned, only three things can make the call fail:
- The function has freed a block that was there when it began.
- It has reported more than a buffer has room for. It can do that by its result, by a stored count or length, or by leaving a string with no terminator.
- An added terminator would be outside its buffer, or would change a filled byte.

So suppose that you spare each buffer that comes back and has a stored count, a stored length or a string's end. Then a negative result always reaches you, from any function that frees no such block.

### What the messages hold
- A request holds the id, the values, the buffers' positions, the stored lengths, the strings' lengths and each input byte once. It holds nothing else.
- A reply holds the result, the stored counts, the counts of buffers that are filled through a terminator, and each filled byte once. It holds nothing else, so it has no added terminator. After a negative result, a spared buffer has no count and fills no byte.
- None of a reply's bytes comes from a block that the function allocated.
- A byte beyond a string's end only travels if another argument calls for it. That goes for a string that's sent, and for a buffer that's filled through its terminator.

### What a forged request can't do
These hold when the function begins, whatever the request was.
- Each buffer is as long as its declared length says.
- Each string has a terminator inside its buffer, or has reached its limit. A string here is a buffer whose length is `:terminated` or `:terminated_within`.
- No `exclusive` buffer shares a byte with another.
- No byte that the callee already had has changed.
- The call has taken no more of the callee's space than its buffers' bytes, and 64 more for each.

### What a forged reply can't do
These hold when `finish` returns, whatever the reply was.
- No byte has changed outside your output buffers. Nor has one in a block that you allocated after `pack`, even at a freed buffer's address.
- Each count of filled items fits its buffer, and so does each length that [Stored lengths](#stored-lengths) says is checked.
- Each string that came back has a terminator inside its buffer, if that has any room. That covers `both` strings, and buffers that are filled `:through_terminator`.
- After a result that isn't negative, each `gets_terminator` buffer that isn't null has a whole item of zeros inside it, just after its filled items. The filled bytes, the result and the stored counts are still the reply's.
- After a negative result, nothing has come back for a `spared_by_failure` or `:all_unless_negative` buffer. Its bytes have only changed where another argument fills them.

### What a space does
- `allocate` succeeds exactly if the block fits both the capacity that's left and some unused stretch of addresses. That holds until a space has made 2^63 - 1 blocks. The new block holds zeros and touches no other, and no other byte changes.
- `free` removes its block, gives back its capacity, and leaves every other byte alone.

To check these words against the code, read the claims on the public functions in marshal.stet and space.stet, and those on a whole call in proved.stet. terms.stet defines their terms, and proofs/ has the lemmas.

## What's only tested
The tests use examples, damaged messages and generated calls. Each generated call is compared with a plain version that follows every byte, which is in plain.tests. Those calls have every kind of declaration, null pointers, and buffers and integers that overlap.

These things are tested, but aren't proved:
- `input`, `output`, `both`, `integer`, `exclusive`, `stores_needed_size`, `gets_terminator` and `spared_by_failure` make the declarations that they should.
- A request doesn't give away your addresses. It does show your buffers' order, their overlaps and their addresses modulo 64.
- The example above and the demo's functions return -1 for a null buffer, whatever its length.
- `function_id` returns the request's id.
- A refusal has the right failure, and names the right parameter and numbers.
- Both messages are the same, byte for byte, with `gets_terminator` as without it. The same goes for `spared_by_failure`, apart from the reply after a negative result.
- `serve` frees its own block, and no other.
- A large space stays fast as its blocks come and go, even once its last address has been used.
- Finding a string's end takes no time for the rest of its block, and adding a terminator takes no pass over the other buffers.
