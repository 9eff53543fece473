# Notes

## Rules that must always hold
1. Looking up a handle's position and then reading that position gives the same item.
2. Reversing a range turns its order and each of its facings around, so doing it twice restores both.
3. A move whose destination is strictly inside the moved range is refused.
4. A rearrangement loses no item, repeats none, and disturbs only what it was asked to. A question or a refused call disturbs nothing.
5. A handle means the same item until that item is removed, and means nothing afterward.
6. Every edit and lookup takes amortized logarithmic time, whatever order the calls come in and however large the lengths are. Lengths cost next to nothing in time or memory until they're used.
7. An item's offset is the sum of the lengths before it. Going from an offset to the item and point that are there, or the other way, and then back, ends where it began.
8. A length stays with its item until it's changed, or the item is removed or cut. The pieces of a cut item add up to the length that it had, and none has length 0. No length is negative, and the total is never above 10^18.
9. After an inversion, the base that was at offset x, from the start up to but not including the end, lies at start + end - 1 - x and faces the other way. Every other base stays as it was.

## Other rules
- If a call could be refused for several reasons, it gives the first of `:no_such_item`, `:out_of_range`, `:inside_moved_range`, `:full` and `:bad_length`.
- A move to either edge of its range is accepted and changes nothing, and so is a rotation of an empty range by any count.
- An empty range or a pair of equal offsets is still refused if it's outside the sequence.
- An item that's added with no length has length 1, so it too can be refused as `:bad_length`.
- Nothing is between an item and itself, or on the way from an item to itself.
- The first removal takes linear time.
- Removing items frees their memory for later inserts, but never gives it back to the system. A copy has all that memory too.
