# Notes

## Open questions about the spec
None.

## Rules that must always hold
1. Bytes that are only output are never sent to the callee. Nor is a byte outside the caller's buffers, or one beyond a measured string, unless another argument calls for it.
2. Bytes that are only input are never copied back. Nor is a byte beyond the terminator that a buffer is filled through, unless another argument calls for it. No reply changes a byte outside the caller's output buffers, or in a block that was allocated after `pack`, wherever that lies.
3. Overlapping arguments keep their exact relative positions, and the bytes that they share travel once.
4. The callee sees the input that the caller passed, and the caller gets the output that it wrote, in the bytes that count as filled.
5. A reply that claims more than the caller has room for fails with `Overrun`, and no refused reply changes anything. As the signature declares, a reply claims by:
   - its result, a stored count or a string's end
   - the length that it leaves in a `:both` integer, for a buffer that comes back whole or through its terminator
   - an added terminator, which is one item more than the text. If another argument fills that place with anything but zeros, the buffer's room ends with its text.
6. No message can crash the side that reads it, give the callee a buffer that's shorter than its length says, or take more of its space than the buffers need. A buffer whose length is `:argument_plus_one` has room for one item more than the function is told, so unless it's null, both sides refuse a negative argument, even -1.
7. A negative result claims nothing about a buffer that's declared `spared_by_failure` or filled `:all_unless_negative`. None of its bytes is in the reply or changes, except those that another argument fills, and its count, its stored length and its terminator aren't checked. Other buffers still are, even those that use the same integer. Sparing never changes a request, and makes no difference after any other result.
8. Whatever a message says, a string that it delivers has a terminator inside its buffer, unless it reaches its limit or has no room.
9. Finding a string's end takes time for the string, and not for the rest of its block. A string adds at most 8 bytes to each message besides its own.
10. If a call finishes with a result that isn't negative, each buffer that's declared `gets_terminator` and isn't null has a whole item of zeros just after its filled items. That item isn't counted, and no other byte changes on its account. Nor does it travel, so both messages are the same, byte for byte, as without the declaration.
11. However long a space has been in use, a block that fits the capacity that's left is only refused if no unused stretch of the space's addresses can hold it, aligned and touching no other.

## Other rules
- Overlaps are found from the addresses in each call. Only their absence is declared, with `exclusive`.
- A byte that one argument has as input and another as output goes both ways.
- A buffer's room is fixed when the call is packed. If the caller frees it before a reply that would write to it, the reply is refused with `Fault`, even if a new block has its address. Adding a terminator is such a write, even with a count of 0.
- A function that reports more than there's room for, as `snprintf` does by design, gets no reply if it's declared `:by_result`. Declare its buffer as `:all`.
- `stores_needed_size` only turns off the check of that buffer's stored length. A count of filled items is still checked, and so is another buffer whose length is in the same integer. Where there's no such check, it's accepted and does nothing.
- An integer that holds a length or a count can't be filled `:all_unless_negative` or through a terminator. The refusal names the buffer that uses it.
- A failure's reply that has a count for a spared buffer is refused with `BadMessage`.
- A string whose first byte is in no block is refused as `unmapped`, unless its limit is 0. One that runs to its block's end, even in the middle of an item, is refused as `unterminated`.
- A reply whose string doesn't end at its first terminator is refused with `BadMessage`.
- A buffer that's filled through its terminator and has no room still fails with `Overrun` if the function leaves a larger number in its `:both` length. To ask a function what size it needs, declare `stores_needed_size` or pass null.
- A new block goes above the highest one if there's room. If not, it goes in some unused stretch below, so its address says nothing of its age.
- A pointer that's negative or above 2^56 is refused, even to an empty buffer.
- Passing the wrong number of arguments to `pack`, or `:value` to `exclusive`, `stores_needed_size`, `gets_terminator` or `spared_by_failure`, is a bug in the caller, and panics.
