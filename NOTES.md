# Notes

## Open questions about the spec
- Is an item of length 0 part of an inversion if it lies exactly at the start or the end? The ticket's cases only have one strictly inside. For now it isn't, at either edge: it keeps its offset and its facing. That agrees with equal offsets changing nothing, and a second inversion undoes the first.

## Rules that must always hold
1. Looking up a handle's position and then reading that position gives the same item.
2. Reversing a range turns its order and each of its facings around, so doing it twice restores both.
3. A move whose destination is strictly inside the moved range is refused, and a refused call changes nothing.
4. A rearrangement loses no item, repeats none, and disturbs only what it was asked to. Asking a question disturbs nothing.
5. A handle means the same item until that item is removed, and means nothing afterward.
6. Every edit and lookup takes amortized logarithmic time, whatever order the calls come in and however large the lengths are.
7. After any calls, an item's offset is the sum of the lengths before it.
8. Finding what is at an offset, and then asking where that point of that item lies, gives the same offset. Going the other way gives the same item and point.
9. A length stays with its item until it's changed, or the item is cut or removed. No length is negative, and the total is never above 10^18.
10. A sequence that is never given a length, and never asked about one, pays next to nothing for them in time or memory.
11. After an inversion, the base that was at offset x, from the start up to but not including the end, lies at start + end - 1 - x and faces the other way. Every other base stays as it was.
12. The pieces of an item that's cut add up to the length that it had, and none has length 0.

## Other rules
- A move's destination at either edge of the range is accepted, and changes nothing.
- A rotation of an empty range does nothing, whatever the count.
- A move that's both out of range and inside itself is refused as `:out_of_range`.
- `:bad_length` is the reason only when no other applies. An item that's added with no length has length 1, so it can be refused that way too.
- An inversion needs room only for the items that it adds, so a full sequence accepts one that cuts nothing. If there's room for only one of two, neither cut is made.
- Equal offsets that are outside the sequence are refused as `:out_of_range`.
- Asking for a point of a removed item is refused as `:no_such_item`, whatever the point.
- Nothing is between an item and itself, or on the way from an item to itself.
- Removing items frees their memory for later inserts, but never gives it back to the system. A copy has all that memory too.
- The memory of one item is reused about four billion times and then set aside, so that no old handle comes back to life. It still counts toward the limit of 2^31 - 1 items.
- A sequence that has stored lengths goes on storing them, even if they all become 1 again.
- The first removal takes linear time, and from then on each value is stored with a count that tells stale handles apart.
