# Reviews

## 2027-01-07, at 5215c49 (after `invert`)
No bug was found.

### What was tried
All of it ran in a separate project that imports the package.
- **A plain list as a model,** written afresh, with `Text?` values. It made 20,000 runs of 6,000 steps, from 0 to 5,000 items, with 27 million inversions among inserts, removals, moves, rotations, new lengths and lookups. The edits were scattered, clustered or at the ends. The lengths were all 1, mostly 0, small, or near 10^18 in total. Some runs shrank to nothing, or went back to a copy. Every answer agreed, and nothing panicked.
- **Edges.** The smallest and largest Ints as offsets and counts, a backward item of length 10^18 cut in three, and values that are empty records, `Frozen` or sequences themselves. A value that can't be copied can still be pushed, reversed and removed.
- **The largest size.** A base was followed through 200,000 inversions of 2^31 - 1 items with no lengths. That size with lengths doesn't fit in memory here, so a cut in it wasn't run.
- **Cost.** Sixteen patterns of calls ran at sizes of 20,000 and 4,000,000. They included nested and marching cuts of one long item, millions of items of length 0 inside the stretch, removing each new piece, and a sequence that had shrunk. No step averaged over 10 microseconds.

### For the owner to decide
README.md or NOTES.md names each of these, so none is counted as a bug.
1. **After going back to a copy, an old piece's handle finds an unrelated item.** Build A and B, each of length 100, and save a copy. `invert(40, 100)` gives a piece of A. Go back to the copy, and `invert(100, 130)` gives a piece of B with an equal handle. The first piece's handle now gives "B", and `remove` with it takes out that piece of B, with no warning. A search that tries an inversion and then goes back now meets this without ever calling `insert`. Should such a handle find nothing?
2. **An item of length 0 at the edge of an inversion stays behind.** This is NOTES.md's open question. Build A, m, B, C, n with lengths 10, 0, 10, 10 and 0. `invert(10, 30)` gives A, m, C, B, n, with m and n still facing forward. If m marks B's head, it's now beside C's tail, 20 bases from that head. Should it go with the stretch?
3. **Each piece holds a copy of the whole value,** as the ticket asks. One item whose value is its 1,000,000 bases, inverted 500 times, became 1,001 items that held 1 GB of text. README.md could suggest a `Frozen` value, which the pieces would share.

## 2027-01-07, at f83f187 (a second look at the same code)
No bug was found. There's nothing new for the owner to decide, and the three points above still stand.

### What was tried
These are places where the review above didn't look. All of it ran outside this repository.
- **Other builds.** A new plain-list model agreed with the package as an optimized build, a development build, JavaScript and Wasm. It drew lengths near 2^31, 2^32 and 2^53, and totals near 10^18. The twelve jobs of test/scaling.stet, cut down to a million items, scale in the last three too. As JavaScript or Wasm, 79 of the package's 82 tests pass. The other three need about 2^31 items, and run out of memory there.
- **Other values.** That model ran with twelve types, among them `Int??`, `Bool?`, floats, arrays, variants and Maps. It changed values in place through `get`, stopped `each` early, and edited a sequence and its copy in turn. Neither disturbed the other.
- **Offsets at the largest size.** The tree and its running sums alone held 2^31 - 1 lengths, with a total just under 10^18. They agreed with a list of runs through 600,000 drawn inserts, reversals and exchanges, many at the ends or near 2^30. A cut in a whole sequence of that size still hasn't been run.
- **Memory that's set aside.** In a copy of the package that sets an item's memory aside after two removals, the model agreed for 25 million steps, with lengths and cuts.
- **Memory use.** Ten million items took what README.md says, to within two bytes each, with and without lengths and removals. A million rounds of refused calls, failed `of_entries` and stopped `each`, with large values, leaked nothing.
- **Hidden linear time.** Nested calls, such as `get` of what `at` returns or `invert` from an `offset_of`, don't copy the sequence. After 48 ways of making the tree one long path and shrinking 4,000,000 items to 10, `values` took at most about a microsecond.
- **An importer's release.** A program that edits copies of one sequence in 16 tasks, and keeps `Item`, `Spot` and `Piece` in Sets, was released and ran correctly. Its own claim about reversing twice was proved from the package's, and `stet prove deps` passed.
