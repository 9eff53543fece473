# Notes

## Open questions about the spec
- **Is "between" along a line or around a loop?** A sequence has two ends, so `is_between` means strictly between, with the two others in either order. Routes are often closed, so `is_on_the_way` gives the other reading.
- **Is a move's destination counted before or after the range is lifted out?** Before, since only then can it fall inside the range. A destination at either edge of the range is accepted, and changes nothing.
- **Which way does a rotation go?** A positive count goes toward the front, and a negative one toward the back.
- **Can items come and go?** The spec doesn't say. They can, so a handle can outlive its item.
- **Should another sequence's handle be refused?** It isn't, if the two hold the same type: `b.remove(a.handles()[0])` removes an item of `b`. Nor is the handle of an item that was added after a copy was saved, once you go back to that copy and add another. Refusing them takes a tag in every handle, and so either a caller's name for each sequence and copy, or permission to draw random numbers.

## Rules that must always hold
1. Looking up a handle's position and then reading that position gives the same item.
2. Reversing a range turns its order and each of its facings around, so doing it twice restores both.
3. A move whose destination is strictly inside the moved range is refused, and a refused call changes nothing.
4. A rearrangement loses no item, repeats none, and disturbs only what it was asked to. Asking a question disturbs nothing.
5. A handle means the same item until that item is removed, and means nothing afterward.
6. Every edit and lookup takes amortized logarithmic time, whatever order the calls come in.

## Other rules
- A rotation of an empty range does nothing, whatever the count.
- A move that's both out of range and inside itself is refused as `:out_of_range`.
- Nothing is between an item and itself, or on the way from an item to itself.
- Removing items frees their memory for later inserts, but never gives it back to the system. A copy has all that memory too.
- The memory of one item is reused about four billion times and then set aside, so that no old handle comes back to life. It still counts toward the limit of 2^31 - 1 items.
- The first removal takes linear time, and from then on each value is stored with a count that tells stale handles apart.
