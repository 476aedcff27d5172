# Reviews

## 2027-01-07, of 95459bc
**No bug found.** I used the package from another project, by `stet add`, and tried:
- README.md's example, as a build and as a release, and the demo and the benchmark.
- Two million generated calls against a byte-by-byte model of my own. They mixed overlaps, directions, item sizes, strings, each way of being filled and added terminators. Each request and reply was then damaged in one byte. Nothing disagreed, panicked or leaked a frame.
- The least and greatest results, null and empty buffers, and text that's replaced in place.
- A million calls under way at once (0.9 s in all), outputs of 1 GiB, and three million allocations that come and go (0.4 s).
- The gaps that README.md and NOTES.md name, as below.

### For the owner to decide
I saw each of these. They follow from what's declared or written down, but could hurt a user. The worst come first, and \0 is a zero byte.

1. **Text that fills its buffer is lost** (NOTES.md's first question). With `[gets_terminator(output(:argument(1), :by_result)), :value]` and a length of 8, the function writes 8 bytes and returns 8. `finish` fails with `Overrun`, and neither the text nor the result arrives. That's routine for a socket, which can't be read again.
2. **The advice for that case gives up the check on the size.** README.md says to declare `:fixed(256)` and pass 255. Nothing ties those together, so a forged request told the function 4000 for its buffer of 256 bytes. A length of "this argument, and one more" would settle both.
3. **A failed call can wipe a buffer.** Declare `[output(:stored_at(1), :stored_at(1)), integer(:both, 4)]`, as for `uncompress`, with or without an added terminator. The buffer holds "precious" and the integer 8. The function touches nothing and returns -1, and the buffer comes back as eight zeros. Filled `:through_terminator`, it comes back as "\0recious". Only a buffer that's filled whole or by the result can be spared.
4. **`strtok`, which README.md shows, only works for its first word.** Given "ab cd" and the separators " ,;:!?", it keeps a pointer to "cd". That frame is freed and the next gets its address, so a second call, with null, finds ":!?" there, with no fault. Its result is also an address in the callee. A function that keeps a pointer can't be marshalled, and nothing detects one.
5. **A forged request can make buffers overlap.** With `[output(:fixed(4)), input(:terminated)]`, it put both at one position, so writing the output removed the string's terminator. Another put an output over a stored length, which went from 8 to 4000 while the function ran. `exclusive` refuses that, but isn't the default.
6. **A mix-up gives a wrong answer with no warning.** Two replies that were swapped were both accepted, each into the other's buffer. `finish` with another space wrote into that space's block, which turned "precious" into "onecious". A request was served under another signature with the same id.
7. **Some lengths come back larger than their buffers.** 4000 came back for a buffer of 8 that's filled `:by_result`, is only input, is declared `stores_needed_size`, or is filled `:all_unless_negative` by a call that failed. It also did in an `integer(:input, 4)` that an output overlaps. And a null buffer reached the function with a length of 4000.
8. **A function's own error can be lost.** One that stores the size that it needs, 20, as its count for a buffer of 8, and returns -34, gets no reply. Nor does a `gethostname` that cuts the name short and returns -1. Both fail in `serve` with `Overrun`.
9. **A failed call's text may have no terminator,** as the ticket asks. With a stored count of 3 and a result of -2, "precious" became "heycious".
10. **An overlapping buffer can refuse every string** (NOTES.md's second question). With a `both(:fixed(8))` over the same "........", the text "abc" fails with `Overrun`, since the untouched dot after it counts as filled.
11. **A request of 20 bytes can stop the callee,** if its `capacity` is more than the machine has. With a capacity of 2^50, an output of 10^15 bytes ended the process.
12. **A function can write past one buffer into the next,** with no fault. Seven bytes that it wrote to the first of two outputs of 4, which touch, all came back.

Stored counts take quadratic time: one call with 1,000 of them took 9 ms, and one with 50,000 took 51 s. No real function has that many parameters, so I don't count it as a bug.
