# flipseq
flipseq is a Stet package for programs that flip and move long stretches of a sequence millions of times, such as route improvers and genome rearrangement tools. It reverses, rotates or moves any range in amortized logarithmic time.

Each item has a handle that follows it wherever it goes, and a facing that flips whenever it's reversed. So you can always ask where an item is now, and which way it faces. Items can also have lengths, such as a gene's in base pairs. Then you can ask what is at an offset, and invert the stretch between two offsets.

## Getting started
Make a project, and add this package to it.

```sh
stet new route tool empty
cd route
stet add PATH/TO/THIS/FOLDER local/flipseq
```

Replace src/main.stet with this program, which rearranges a route and then asks about it.

```stet
import local/flipseq { Sequence }

fn main() {
  var route = Sequence<Text>.of(["Oslo", "Bern", "Rome", "Riga", "Kyiv"])
  [oslo, bern, rome, _, kyiv] = route.handles() else panic("there are five cities")

  route.reverse(1, 4)  // Oslo Riga Rome Bern Kyiv
  _ = route.move(0, 2, to: 4)  // Rome Bern Oslo Riga Kyiv
  route.rotate(0, 5, 1)  // Bern Oslo Riga Kyiv Rome

  if route.locate(rome) is some(item) {
    Console.print("Rome is at {item.position}, facing {item.facing.name}")  // At 4, facing backward
  }

  Console.print("{route.is_between(oslo, bern, kyiv)}")  // true
  Console.print(route.values().join(" "))
}
```

`stet run` then prints this.

```text
Rome is at 4, facing backward
true
Bern Oslo Riga Kyiv Rome
```

For a longer example, run `stet run demo/main.stet` in this folder. It sorts a genome and shortens a route.

## Lengths and offsets
Every item has a length, which may be 0, and is 1 unless you give one. Its offset is the sum of the lengths before it, and it covers as many offsets as its length. Its points count from 0 at its own head, which is at the lowest of those offsets if it faces forward, and at the highest if it faces backward. So a base inside a gene can be traced through any rearrangement.

```stet
import local/flipseq { Entry, Sequence }

fn main() {
  var genome = Sequence<Text>.of_entries([
    Entry { value: "thrL", length: 100 },
    Entry { value: "thrA", length: 250 },
    Entry { value: "yaaA", length: 50, facing: :backward },
    Entry { value: "talB", length: 600 },
  ])

  base = genome.at_offset(120) else panic("the genome is longer than that")  // Base 20 of thrA

  // Inverts base pairs 110 up to 360, which cuts thrA and yaaA in two.
  pieces = genome.invert(110, 360)
  Console.print(genome.values().join(" "))  // thrL thrA yaaA thrA yaaA talB

  // The base is now in the new piece of its gene that starts nearest below it, if there is one.
  var handle = base.item.handle, point = base.point
  below = pieces.filter(piece => piece.source == handle and piece.point <= point)
  if below.max_by(piece => piece.point) is some(piece) {
    handle = piece.handle
    point -= piece.point
  }

  offset = genome.offset_of_point(handle, point)
  Console.print("Base {base.point} of thrA is now at {offset}")  // Base 20, at 349

  genome.set_length(handle, 270)
  Console.print("{genome.range_length(2, 4)} of {genome.total_length()}")  // 280 of 1030
}
```

`invert` first cuts any item that one of its offsets falls strictly inside, into three pieces if both do. The piece with the item's head keeps its handle, its value and its points' numbers. Each other piece is a new item with a copy of the value, the same facing, and points that count from 0 again. Pieces are never joined again, so each call can add two items.

An item of length 0 that lies exactly at an inversion's start or end stays as it is. To take it along, reverse by positions.

Each piece copies its value, so a large value should be `Frozen`, which the pieces then share. Cutting a text of a million letters into 1,001 pieces took 956 MB as a plain `Text`, and no more than 13 MB as a `Frozen<Text>`.

The answer has a `Piece` for each new item, in the order in which they lay before the reversal. That has its `handle`, the `source` that it was cut from, and the `point` of the source, as numbered before the call, that is now its point 0.

The lengths can add up to 10^18 at most, which is `max_total_length`.

## Calls
Positions count from 0, and a range runs from `start` up to but not including `end`. An `Item` has a `handle`, a `position` and a `facing`, which is `:forward` or `:backward`.

| Call | What it does |
|-|-|
| `Sequence<T>.new()`, `Sequence.of(values)` | Makes an empty sequence, or one whose items all face forward. |
| `Sequence.of_entries(entries)` | Makes one from values that each come with a length and a facing, in linear time. |
| `reverse(start, end)` | Reverses a range, and flips the facing of each item in it. |
| `invert(start, end)` | Does the same between two offsets, cutting the items that they fall inside, and returns the new pieces. Equal offsets change nothing. It needs values that can be copied. |
| `rotate(start, end, count)` | Moves a range's first `count` items to its end. A negative count goes the other way, and a large one wraps around. |
| `move(start, end, to)` | Moves a range to just before what's now at `to`, and returns its new start. A `to` strictly inside the range is refused. |
| `at(position)`, `locate(handle)` | Returns the `Item`, or none. `position_of(handle)` and `facing_of(handle)` return just that part. |
| `is_between(item, a, b)` | Says whether an item lies strictly between two others, given in either order. |
| `is_on_the_way(item, a, b)` | Says whether you pass it going from `a` to `b`, if the sequence is a closed loop. |
| `insert(position, value)`, `push(value)` | Adds an item and returns its handle. A facing and a length may follow the value, as in `push(gene, length: 250)`. |
| `remove(handle)` | Takes an item out and returns its value, or none if it's already gone. |
| `set_length(handle, length)` | Changes an item's length. |
| `offset_of(handle)` | Returns an item's offset, or none if it's been removed. |
| `range_length(start, end)` | Returns the total length of a range. |
| `at_offset(offset)` | Returns a `Spot`, which has the `item` that covers an offset and the `point` that's there, or none. |
| `offset_of_point(handle, point)` | Returns the offset at which a point of an item lies. |
| `length_of(handle)`, `total_length()` | These take constant time. A removed item's length is none. |
| `get(handle)`, `has(handle)`, `size()`, `is_empty()` | These take constant time, and `get`'s value can be changed in place. |
| `each(visit)`, `handles()`, `values()` | These go through all the items in order, in linear time, as does `of`. |

- A refused call fails with a `Refusal`: `:out_of_range` for a position, an offset, a range or a point, `:inside_moved_range`, `:no_such_item` for a removed item's handle, `:full` if its new items would make more than 2^31 - 1, or `:bad_length` for a length that's negative or would take the total above 10^18.
- A lookup may reshape the tree, so `at`, `locate`, `offset_of` and the like need a sequence that you can edit.
- Handles can be compared with `==`, and used as keys.
- Use a handle only with its own sequence, or a copy that was made after you got it. In any other it may find, or remove, an unrelated item, with no warning.
- If you go back to a saved copy, drop the handles of the items that were added since. The pieces that `invert` returns are added items too, so drop their handles as well.

## How it works
The items are in a plain list, as they stood some edits ago. A splay tree (splay/tree.stet) says how runs of that list have been rearranged since, and reverses a range by marking one subtree. Once the tree has done enough work to pay for it, the list is written out again (layout.stet) and the tree starts afresh (order.stet). So the tree stays small enough for the processor's cache, and an item takes about 10 bytes besides its value. From the first removal on it takes more, to tell stale handles apart: about 24 bytes besides an Int.

Lengths aren't stored until one of them isn't 1, since until then an offset is just a position (lengths.stet). That call takes linear time, and from then on an item takes 16 bytes more. They hold its length, and its share of the list's running sums (sums.stet). The tree then also knows the total length below each node (splay/totals.stet).

The calls are in flipseq.stet. slots.stet keeps the values and checks handles, and cutting.stet cuts items for `invert`.

## Speed
One call can take linear time, but any run of calls averages logarithmic time. After many removals, both are in terms of the most items that the sequence has held, and so is the time to copy it. Going through it takes time in proportion to the items that are left, and `each` can take that long even if it stops early.

All the times below were taken together on one machine, and each is the median of seven runs. So you can compare them with each other, though another sitting may be a quarter faster or slower throughout.

This table gives nanoseconds a call, for random ranges and items. To get its last column, run `stet build bench/main.stet -o tmp/bench && tmp/bench 1000000 1000000`. The first argument is the number of items.

| Call | 20 items | 1,000 | 30,000 | 1,000,000 |
|-|-:|-:|-:|-:|
| **With no lengths** | | | | |
| `reverse` | 49 | 370 | 530 | 720 |
| `rotate` | 53 | 480 | 670 | 1,100 |
| `move` | 67 | 510 | 660 | 1,100 |
| `at` | 4 | 4 | 4 | 35 |
| `position_of` | 5 | 5 | 6 | 37 |
| `is_between` | 14 | 13 | 17 | 68 |
| `push` | | 22 | 13 | 17 |
| `insert` at the front | | 190 | 130 | 160 |
| **With lengths** | | | | |
| `of_entries`, for each item | | 31 | 20 | 35 |
| `reverse` | 190 | 500 | 700 | 1,100 |
| `reverse` and then `at_offset` | 400 | 1,100 | 1,600 | 4,000 |
| `reverse` and then `offset_of` | 410 | 970 | 1,600 | 3,100 |
| `reverse` and then `range_length` | 430 | 1,000 | 1,500 | 3,200 |
| `reverse` and then `set_length` | 270 | 580 | 820 | 1,700 |
| `invert`, which nearly always makes two cuts | | 2,300 | 3,400 | 9,500 |

The lookups with no lengths have no edits between them, so they soon read the plain list. One that follows an edit is slower, since it walks the tree. The values are Ints, so copying them adds next to nothing to `invert`.

The package is tuned for two whole jobs. Build one with `stet build bench/route.stet -o tmp/route`, and run it with the arguments here. The figures include the caller's own work and data.

| Job | Arguments | Time | Peak memory |
|-|-|-:|-:|
| bench/route.stet makes eight passes to shorten a route of 200,000 stops | `200000 8` | 3.4 s | 13 MB |
| bench/genome.stet rearranges a million genes two million times | `1000000 2000000` | 3.3 s | 24 MB |

## What's proved, and what's only tested
The rules on single calls are claims in flipseq.stet, and those that take several calls are in proved.stet. `stet prove --thorough` proves them, and `stet test --thorough --scripts` runs the tests.

### Proved
**The spec's three rules**
1. Looking up a handle's position and then reading that position gives the same item.
2. Reversing a range twice restores both order and facing.
3. A move whose destination is strictly inside the moved range is refused.

**Order and facing**
- `reverse`, `rotate`, `move`, `insert`, `push` and `remove` put every item where the table of calls says, facing as it says. None loses or repeats an item, or changes another's value or length.
- `move` returns where the range then starts, and moving it back from there restores everything.
- The lookups and the two "between" questions give the right answers, and change no item. No two items share a position.
- `of` and `of_entries` keep what they're given, in order. `each`, `handles` and `values` give every item once, from first to last, and `each` stops at the first failure.

**Handles**
- A new item gets a handle that wasn't in use.
- `remove` returns the item's value, and its handle never finds anything again, whatever calls follow.

**Lengths and offsets**
- A new item has the length that it was given, and `set_length` changes just that one length.
- An item's offset is the sum of the lengths before it. The total is the sum of them all, and is never above 10^18.
- `range_length`, `at_offset` and `offset_of_point` give the right answers. The last two undo each other, and just the offsets from 0 up to but not including the total find something.

**Inversions**
- A base that was at offset x in the stretch then lies at start + end - 1 - x and faces the other way. Every other base is as it was. Tracing a base as the example does finds it there, in an item with the same value.
- Only the items that an offset falls strictly inside are cut, and the answer lists every new piece, in order. An item's pieces add up to the length that it had, and none has length 0.
- An item of length 0 is mirrored and turned if it's strictly between the offsets. Any other keeps its offset and facing.

**Refusals, and ending**
- A call is refused exactly when one of the reasons under "Calls" applies, and it then changes no item. An item's memory is set aside after about four billion reuses, so that no old handle comes back to life, and it still counts toward `:full`.
- No call goes on forever, unless the closure that you give `each` does.

### Where the proofs stop
- They're about calls that don't panic. Many indexes and sums are checked at run time, so a bug there would panic.
- They can't tell whose handle you pass.
- They're proved for values of type Int, and the rules on single calls also for `Text?`. Other types run the same code. `each` is proved only with this package's own closures.

### Only tested
- **That no call panics.** tests/model.tests compares the calls with a plain list. The scripts in test/ make up to a million edits of a million items, and rearrange the tree alone at the largest size.
- **The amortized logarithmic cost.** Tests count the work done under the worst orders of calls. test/scaling.stet times twelve jobs among 10,000 items and among 10,000,000, and fails if one gets eight times slower. Two small parts are proved: finding an index's run takes under 32 steps, and dividing a run renumbers its shorter part.
- **The order of items of length 0** that share an offset, after an inversion.
- **That the total length can reach 10^18,** and that no lengths are stored while they're all 1.
- **That another package can use this one.** test/importer.sh runs both examples above from a new project, and uses handles there as keys.
- **The limits of size and of reuse.** slow/largest.stet rearranges 2^31 - 1 items in 17 GB, and slow/reuse.stet reuses one item's memory until it's set aside. Each takes a minute or two, so they're built and run by hand. Lengths have been tried with up to 300,000,000 items, and a cut in a sequence of the largest size has never been run.
