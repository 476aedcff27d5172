# Notes

## Open questions about the spec
- **Is aliasing declared, or found?** The spec's first line lists it among the things declared, but its programmer only marks directions and lengths. Here overlaps are found from the addresses in each call, and a pointer may also be declared exclusive, which refuses them.
- **How does a reply claim an amount of data?** The spec doesn't say. Here it's the number that the caller will go by: the function's result, or a count stored through another pointer, as the signature declares.
- **Does a null output have no room, or take no part?** Here it takes no part, so no count is held against it. Otherwise a call that passes null to ask how much room it needs would always be refused.
- **Should a request's size be limited by more than the callee's capacity?** The spec gives no limit, and here there's no other. So rule 6 relies on a machine that can supply twice the capacity, for a frame and its reply. The alternative is a limit on each declared length.
- **Should a null pointer with a length above 0 be refused?** Here it arrives as null, as in C, so a function that doesn't test for it faults. The alternative is to declare which pointers may be null.
- **Should a stored length be checked on the way back, if the buffer is filled `:all`?** Here it isn't, so a reply can leave 1000 in the length of a 4-byte buffer, as `getsockname` does to report a cut. A caller that reads that far is outside rule 4. The alternative is to refuse such a reply, or such a declaration.
- **Should a failed function's outputs be copied back?** Here those filled `:all` are, so a `stat` that returns -1 leaves zeros where a direct call would have left my bytes. The alternative is to declare which results mean failure.
- **Should a reply name its request, and a request its whole signature?** Here that's left to the transport. Two replies that are swapped are accepted if they fit, and so is a request packed with another declaration that has the same id. The alternative is a call number and a hash in the headers.
- **Should the callee's buffers be kept apart by unmapped gaps?** Here they share one block, so a function that runs off one can write into the next, and I get those bytes if that's an output. The alternative is a block for each group that overlaps, which costs more allocations.

## Rules that must always hold
1. Bytes that are only output are never sent to the callee, and nor is any byte outside my buffers.
2. Bytes that are only input are never copied back, and no reply changes a byte outside my output buffers.
3. Overlapping arguments keep their exact relative positions, and the bytes that they share travel once.
4. A reply that claims more data than I have room for changes nothing, and nor does any other reply that's refused.
5. The callee sees the input that I passed, and I get the output that it wrote.
6. No message can crash the side that reads it, give the callee a buffer that's shorter than its length says, or take more of its space than the buffers need.

## Other rules
- A byte that one argument has as input and another as output goes both ways.
- A null pointer arrives as null whatever its length says. An empty buffer needn't be mapped, and doesn't arrive as null.
- Buffers that only touch keep their distance too, so a pointer to a buffer's end can be declared as an empty buffer.
- Any other buffer, even an output, has to lie within one block of the caller's space, or nothing is sent.
- A buffer that isn't null is refused if the pointer to its stored length or count is null.
- A buffer's room is fixed when the call is packed. If the caller frees it before a reply that would write to it, the reply is refused, even if a new block has its address.
- A function that reports more than there's room for, as `snprintf` does by design, gets no reply if it's declared `:by_result`. Declare its buffer as `:all`.
- Pointers inside buffers, and a result that's a pointer, are passed as plain numbers, and mean nothing on the other side.
- Addresses run from 1 to 2^56. A pointer outside that range is refused, even to an empty buffer.
- Passing the wrong number of arguments to `pack`, or `:value` to `exclusive`, is a bug in the caller, and panics.
