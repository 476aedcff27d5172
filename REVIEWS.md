# Reviews
Each describes the commit that it names. Since then, the second one's bug has been fixed, and so has gap 14. `:argument_plus_one` answers gaps 1 and 2, and `spared_by_failure` answers 3, 8 and 9. The owner has kept 10 as a rule.

## 2027-01-07, of 95459bc
**No bug found.** I used the package from another project, by `stet add`, and tried:
- README.md's example, as a build and as a release, and the demo and the benchmark.
- Two million generated calls against a byte-by-byte model of my own. They mixed overlaps, directions, item sizes, strings, each way of being filled and added terminators. Each request and reply was then damaged in one byte. Nothing disagreed, panicked or leaked a frame.
- The least and greatest results, null and empty buffers, and text that's replaced in place.
- A million calls under way at once (0.9 s in all), outputs of 1 GiB, and three million allocations that come and go (0.4 s).
- The gaps that README.md and NOTES.md name, as below.

### For the owner to decide
I saw each of these. They follow from what's declared or written down, but could hurt a user. The worst come first, and \0 is a zero byte.

1. **Text that fills its buffer is lost** (NOTES.md's first question). With `[gets_terminator(output(:argument(1), :by_result)), :value]` and a length of 8, the function writes 8 bytes and returns 8. `finish` fails with `Overrun`, and neither the text nor the result arrives. That's routine for a socket, which can't be read again.
2. **The advice for that case gives up the check on the size.** README.md says to declare `:fixed(256)` and pass 255. Nothing ties those together, so a forged request told the function 4000 for its buffer of 256 bytes. A length of "this argument, and one more" would settle both.
3. **A failed call can wipe a buffer.** Declare `[output(:stored_at(1), :stored_at(1)), integer(:both, 4)]`, as for `uncompress`, with or without an added terminator. The buffer holds "precious" and the integer 8. The function touches nothing and returns -1, and the buffer comes back as eight zeros. Filled `:through_terminator`, it comes back as "\0recious". Only a buffer that's filled whole or by the result can be spared.
4. **`strtok`, which README.md shows, only works for its first word.** Given "ab cd" and the separators " ,;:!?", it keeps a pointer to "cd". That frame is freed and the next gets its address, so a second call, with null, finds ":!?" there, with no fault. Its result is also an address in the callee. A function that keeps a pointer can't be marshalled, and nothing detects one.
5. **A forged request can make buffers overlap.** With `[output(:fixed(4)), input(:terminated)]`, it put both at one position, so writing the output removed the string's terminator. Another put an output over a stored length, which went from 8 to 4000 while the function ran. `exclusive` refuses that, but isn't the default.
6. **A mix-up gives a wrong answer with no warning.** Two replies that were swapped were both accepted, each into the other's buffer. `finish` with another space wrote into that space's block, which turned "precious" into "onecious". A request was served under another signature with the same id.
7. **Some lengths come back larger than their buffers.** 4000 came back for a buffer of 8 that's filled `:by_result`, is only input, is declared `stores_needed_size`, or is filled `:all_unless_negative` by a call that failed. It also did in an `integer(:input, 4)` that an output overlaps. And a null buffer reached the function with a length of 4000.
8. **A function's own error can be lost.** One that stores the size that it needs, 20, as its count for a buffer of 8, and returns -34, gets no reply. Nor does a `gethostname` that cuts the name short and returns -1. Both fail in `serve` with `Overrun`.
9. **A failed call's text may have no terminator,** as the ticket asks. With a stored count of 3 and a result of -2, "precious" became "heycious".
10. **An overlapping buffer can refuse every string** (NOTES.md's second question). With a `both(:fixed(8))` over the same "........", the text "abc" fails with `Overrun`, since the untouched dot after it counts as filled.
11. **A request of 20 bytes can stop the callee,** if its `capacity` is more than the machine has. With a capacity of 2^50, an output of 10^15 bytes ended the process.
12. **A function can write past one buffer into the next,** with no fault. Seven bytes that it wrote to the first of two outputs of 4, which touch, all came back.

Stored counts take quadratic time: one call with 1,000 of them took 9 ms, and one with 50,000 took 51 s. No real function has that many parameters, so I don't count it as a bug.

## 2027-01-07, of b809534
**One bug found, which takes a long run or an unusual space to reach.** I used the package from another project, and looked where the review above didn't:
- A callee that lives long and keeps state, and 200 nested calls in which each side calls back into the other.
- 100,000 generated calls of up to 5,000 buffers, with many at the same address, against a model of my own. Their spaces were at the lowest addresses, near 2^32 and near 2^56. Nothing disagreed or leaked a frame.
- A million requests appended to one list, and their replies to another (0.6 s in all). Small calls in spaces of 256 MiB and of a million blocks, and 5 bytes read into buffers of up to 4 GiB. None took over 3 ms a call.
- One space as both sides, two calls on one buffer, and requests served by tasks, of which one panicked.
- `stet release` of the package, `stet prove deps` in the importer, and `stet test --for 3m`, which all passed.

### Bug: a callee with nearly all of its capacity free ends up refusing calls
**Input.** Declare README.md's `read`. The callee holds one record of 16 bytes, and the function replaces it on each call:

```stet
next = memory.allocate(16)
memory.free(kept)
kept = next
0
```

Then make the same call over and over:

| The callee | The buffer's length | The first call that fails |
|-|-|-|
| `Space.new(capacity: 8192, lowest: (1 << 56) - (1 << 20))` | 4096 | The 245th, at once |
| `Space.new(capacity: 1 << 31)` | `1 << 30` | The 67,108,852nd, after 18 minutes |

**The right answer.** Every call returns 0, as the first does. Between calls the callee only ever holds 16 bytes. README.md says that a call needs its buffers' bytes and up to 64 more for each, and that the `capacity` "is the only limit on a request".

**What it did.** `serve` failed with `OutOfMemory`: "can't allocate 1073741888 bytes in a space with 2147483632 bytes of its capacity left". I halved the length after each failure, and within 50 more calls a buffer of one byte was refused too. Calls worked again once I freed the record from outside any call. The caller picks the length, so one that isn't trusted can bring this about with requests of 28 bytes. The proofs allow it, since they go by `largest_allocation` and not by the capacity.

### For the owner to decide
I saw each of these. They're numbered on from the list above, and the worst come first.

13. **A pointer inside a buffer can reach the other side's private data.** NOTES.md says that it means nothing there, but by default both spaces hand out the same addresses. A `writev` of the caller's "hello!" wrote the callee's "SECRET". The end pointer that `strtol` stored for "12ab" pointed into another of the caller's blocks, which held "password". Neither faulted.
14. **README.md's example panics on a request that `pack` accepts.** With the arguments `[3, 0, -1]`, the length isn't checked, since the buffer is null, and `first_items(-1)` ends the callee. README.md says further down to test for null, but the example, which people will copy, doesn't.
15. **A write that's made while a call is under way is undone, with no warning.** With `[both(:fixed(8))]` and "aaaaaaaa", the function changed the first byte to "F", while the caller wrote "mine" over the last four. It ended as "Faaaaaaa". Two calls under way together each added 1 to a byte, which went from 0 to 1, even though it was `exclusive`. README.md only warns of freeing a buffer.
16. **Only a negative result spares an output.** An `:all_unless_negative` buffer that the function didn't touch went from "precious" to zeros when it returned 34, as `getpwnam_r` does for an error. So it did for 0, as a failed `getcwd` returns, and for an `int` of -1 that was passed on as 0xffffffff.
17. **A pointer to a buffer's end isn't checked.** NOTES.md suggests declaring it as an empty buffer. With `[input(:fixed(8)), input(:fixed(0))]`, forged requests made `end - begin` 72 and -63. And an honest end that was 1000 bytes on from a buffer declared as 4 arrived 40 bytes on.
18. **A failure doesn't say whether the function ran.** `serve` fails with `OutOfMemory` both when there's no room for the buffers and when the function's own `allocate` fails. A caller that tries again may do the work twice.
19. **A request that's echoed back can pass as its reply.** With `[output(:fixed(4))]` and the id 7, `finish` returned 274877906951, and "precious" became "\0\0\0\0ious".
20. **An importer can't carry the proof of no panics into its own code.** Under `must not panic`, `stet prove` refused its calls of `place`, `write`, `pack`, `serve` and `finish`. Nor could it prove `claim never panics` on a function that only calls `finish`, even with `--thorough`. That may be the toolchain's doing.
21. **A bad `free` has a puzzling message.** Freeing a block twice, or by an address inside it, says "no block has 0 bytes at address 4160", or whatever the address is.
