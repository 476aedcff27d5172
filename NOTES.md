# Notes

## Open questions about the spec
None.

## Rules that must always hold
1. Bytes that are only output are never sent to the callee, and nor is any byte outside my buffers.
2. Bytes that are only input are never copied back, and no reply changes a byte outside my output buffers.
3. Overlapping arguments keep their exact relative positions, and the bytes that they share travel once.
4. A reply that claims more data than I have room for changes nothing, and nor does any other reply that's refused. It claims by its result, a stored count, a string's end or a terminator that's added, as the signature declares, or by the length that it leaves in a `:both` integer for a buffer that comes back whole or through its terminator.
5. The callee sees the input that I passed, and I get the output that it wrote, in the bytes that count as filled.
6. No message can crash the side that reads it, give the callee a buffer that's shorter than its length says, or take more of its space than the buffers need.
7. After a negative result, a buffer that's declared `spared_by_failure` or filled `:all_unless_negative` has the bytes that it had before, and none of its bytes is in the reply, except those that another argument fills.
8. Whatever a message says, a string that it delivers has a terminator inside its buffer, unless it reaches its limit or has no room. A failure delivers none to a spared buffer.
9. No byte beyond a measured string is sent, and none beyond the terminator that a buffer is filled through is copied back, unless another argument calls for it.
10. Finding a string's end takes time for the string, and not for the rest of its block. A string adds at most 8 bytes to each message besides its own, and a signature with no strings keeps its messages and its speed.
11. If a call finishes with a result that isn't negative, each buffer that's declared `gets_terminator` and isn't null has a whole item of zeros just after its filled items. It isn't counted, and no other byte changes on its account.
12. An added terminator doesn't travel. A request or a reply is the same, byte for byte, as without that declaration, and a signature that doesn't ask for one keeps its behavior and its speed.
13. An added terminator that has no room in its buffer fails the call with `Overrun`, which claims one item more than the room.
14. So does one whose place another argument fills with anything but zeros, as if the buffer's room ended with its text.
15. A negative result claims nothing about a `spared_by_failure` buffer, so its count, its stored length and its terminator aren't checked. Other buffers still are, even those that use the same integer.
16. `spared_by_failure` never changes a request, and makes no difference after a result that isn't negative.
17. A buffer whose length is `:argument_plus_one` has room for one item more than the function is told. Unless the buffer is null, both sides refuse a negative argument, even -1.
18. However long a space has been in use, a block that fits the capacity that's left is only refused if no unused stretch of the space's addresses can hold it, aligned and touching no other.
19. No reply writes into a block that I allocated after packing, wherever that lies.

## Other rules
- Overlaps are found from the addresses in each call. Only their absence is declared, with `exclusive`.
- A byte that one argument has as input and another as output goes both ways.
- An empty buffer needn't be mapped, and doesn't arrive as null.
- Buffers that only touch keep their distance too, so a pointer to a buffer's end can be declared as an empty buffer.
- Any other buffer, even an output, has to lie within one block of the caller's space, or nothing is sent.
- A buffer that isn't null is refused if the pointer to its stored length or count is null.
- A buffer's room is fixed when the call is packed. If the caller frees it before a reply that would write to it, the reply is refused, even if a new block has its address.
- A function that reports more than there's room for, as `snprintf` does by design, gets no reply if it's declared `:by_result`. Declare its buffer as `:all`.
- `stores_needed_size` only turns off the check of that buffer's stored length. A count of filled items is still checked, and so is another buffer whose length is in the same integer. Where there's no such check, it's accepted and does nothing.
- An integer that holds a length or a count can't itself be spared, or filled `:all_unless_negative` or through a terminator. The refusal names the buffer that uses it.
- A spared buffer's count has no place in a failure's reply, so one that has it is refused with `BadMessage`. The integer that holds it still comes back.
- A string whose first byte is in no block is refused as `unmapped`, unless its limit is 0. One that runs to its block's end, even in the middle of an item, is refused as `unterminated`.
- A reply whose string doesn't end at its first terminator is refused with `BadMessage`, and one whose string doesn't fit with `Overrun`.
- A buffer that's filled through its terminator but has another kind of length is sent like any other, so the function may find no terminator in it.
- A buffer that's filled through its terminator and has no room still fails with `Overrun` if the function leaves a larger number in its `:both` length. To ask a function what size it needs, declare `stores_needed_size` or pass null.
- Adding a terminator is a write to its buffer, so the reply is refused if that buffer was freed, even with a count of 0.
- An `input` string isn't checked on the way back, so an output that overlaps it may write over its terminator.
- Pointers inside buffers, and a result that's a pointer, are passed as plain numbers, and mean nothing on the other side.
- A new block goes above the highest one if there's room. If not, it goes in some unused stretch below, so its address says nothing of its age.
- Addresses run from 1 to 2^56. A pointer outside that range is refused, even to an empty buffer.
- Passing the wrong number of arguments to `pack`, or `:value` to `exclusive`, `stores_needed_size`, `gets_terminator` or `spared_by_failure`, is a bug in the caller, and panics.
