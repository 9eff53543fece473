# flipseq
A sequence that reverses, rotates and moves any range in amortized logarithmic time, and can tell where an item is now and which way it faces. Items have lengths, so it can also tell what is at an offset, and invert the stretch between two. It suits route improvers and genome rearrangement tools, which flip long stretches millions of times.

Add it to your project with `stet add PATH/TO/THIS/FOLDER local/flipseq`.

```stet
import local/flipseq { Sequence }

fn main() {
  var route = Sequence<Text>.of(["Oslo", "Bern", "Rome", "Riga", "Kyiv"])
  [oslo, bern, rome, _, kyiv] = route.handles() else panic("there are five cities")

  route.reverse(1, 4)  // Oslo Riga Rome Bern Kyiv
  _ = route.move(0, 2, to: 4)  // Rome Bern Oslo Riga Kyiv
  route.rotate(0, 5, 1)  // Bern Oslo Riga Kyiv Rome

  if route.locate(rome) is some(item) {
    Console.print("Rome is at {item.position}, facing {item.facing.name}")  // At 4, facing backward
  }

  Console.print("{route.is_between(oslo, bern, kyiv)}")  // true
  Console.print(route.values().join(" "))
}
```

demo/main.stet sorts a genome and shortens a route. Build and run it with `stet run demo/main.stet`.

## Lengths and offsets
Every item has a length, which may be 0, and is 1 unless you give one. Its offset is the sum of the lengths before it, and it covers as many offsets as its length. Its points count from 0 at its own head, which is at the lowest of those offsets if it faces forward, and at the highest if it faces backward. So a base inside a gene can be traced through any rearrangement.

```stet
import local/flipseq { Entry, Sequence }

fn main() {
  var genome = Sequence<Text>.of_entries([
    Entry { value: "thrL", length: 100 },
    Entry { value: "thrA", length: 250 },
    Entry { value: "yaaA", length: 50, facing: :backward },
    Entry { value: "talB", length: 600 },
  ])

  base = genome.at_offset(120) else panic("the genome is longer than that")  // Base 20 of thrA

  // Inverts base pairs 110 up to 360, which cuts thrA and yaaA in two.
  pieces = genome.invert(110, 360)
  Console.print(genome.values().join(" "))  // thrL thrA yaaA thrA yaaA talB

  // The base is now in the new piece of its gene that starts nearest below it, if there is one.
  var handle = base.item.handle, point = base.point
  below = pieces.filter(piece => piece.source == handle and piece.point <= point)
  if below.max_by(piece => piece.point) is some(piece) {
    handle = piece.handle
    point -= piece.point
  }

  offset = genome.offset_of_point(handle, point)
  Console.print("Base {base.point} of thrA is now at {offset}")  // Base 20, at 349

  genome.set_length(handle, 270)
  Console.print("{genome.range_length(2, 4)} of {genome.total_length()}")  // 280 of 1030
}
```

`invert` first cuts any item that one of its offsets falls strictly inside, into three pieces if both do. The piece with the item's head keeps its handle, its value and its points' numbers. Each other piece is a new item with a copy of the value, the same facing, and points that count from 0 again. Pieces are never joined again, so each call can add two items.

An item of length 0 that lies exactly at an inversion's start or end stays as it is. To take it along, reverse by positions.

Each piece copies its value, so a large value should be `Frozen`, which the pieces then share. Cutting a text of a million letters into 1,001 pieces took 956 MB as a plain `Text`, and no more than 13 MB as a `Frozen<Text>`.

The answer has a `Piece` for each new item, in the order in which they lay before the reversal. That has its `handle`, the `source` that it was cut from, and the `point` of the source, as numbered before the call, that is now its point 0.

The lengths can add up to 10^18 at most, which is `max_total_length`.

## Calls
Positions count from 0, and a range runs from `start` up to but not including `end`. An `Item` has a `handle`, a `position` and a `facing`, which is `:forward` or `:backward`.

| Call | What it does |
|-|-|
| `Sequence<T>.new()`, `Sequence.of(values)` | Makes an empty sequence, or one whose items all face forward. |
| `Sequence.of_entries(entries)` | Makes one from values that each come with a length and a facing, in linear time. |
| `reverse(start, end)` | Reverses a range, and flips the facing of each item in it. |
| `invert(start, end)` | Does the same between two offsets, cutting the items that they fall inside, and returns the new pieces. Equal offsets change nothing. It needs values that can be copied. |
| `rotate(start, end, count)` | Moves a range's first `count` items to its end. A negative count goes the other way, and a large one wraps around. |
| `move(start, end, to)` | Moves a range to just before what's now at `to`, and returns its new start. A `to` strictly inside the range is refused. |
| `at(position)`, `locate(handle)` | Returns the `Item`, or none. `position_of(handle)` and `facing_of(handle)` return just that part. |
| `is_between(item, a, b)` | Says whether an item lies strictly between two others, given in either order. |
| `is_on_the_way(item, a, b)` | Says whether you pass it going from `a` to `b`, if the sequence is a closed loop. |
| `insert(position, value)`, `push(value)` | Adds an item and returns its handle. A facing and a length may follow the value, as in `push(gene, length: 250)`. |
| `remove(handle)` | Takes an item out and returns its value, or none if it's already gone. |
| `set_length(handle, length)` | Changes an item's length. |
| `offset_of(handle)` | Returns an item's offset, or none if it's been removed. |
| `range_length(start, end)` | Returns the total length of a range. |
| `at_offset(offset)` | Returns a `Spot`, which has the `item` that covers an offset and the `point` that's there, or none. |
| `offset_of_point(handle, point)` | Returns the offset at which a point of an item lies. |
| `length_of(handle)`, `total_length()` | These take constant time. A removed item's length is none. |
| `get(handle)`, `has(handle)`, `size()`, `is_empty()` | These take constant time, and `get`'s value can be changed in place. |
| `each(visit)`, `handles()`, `values()` | These go through all the items in order, in linear time, as does `of`. |

- A refused call fails with a `Refusal`: `:out_of_range` for a position, an offset, a range or a point, `:inside_moved_range`, `:no_such_item` for a removed item's handle, `:full` if its new items would make more than 2^31 - 1, or `:bad_length` for a length that's negative or would take the total above 10^18.
- A lookup may reshape the tree, so `at`, `locate`, `offset_of` and the like need a sequence that you can edit.
- Handles can be compared with `==`, and used as keys.
- Use a handle only with its own sequence, or a copy that was made after you got it. In any other it may find, or remove, an unrelated item, with no warning. So if you go back to a saved copy, drop the handles of the items that were added since. The pieces that `invert` returns are added items too, so drop their handles as well.

## How it works
The items are in a plain list, as they stood some edits ago. A splay tree (splay/tree.stet) says how runs of that list have been rearranged since, and reverses a range by marking one subtree. Once the tree has done enough work to pay for it, the list is written out again (layout.stet) and the tree starts afresh (order.stet). So the tree stays small enough for the processor's cache, and an item takes about 10 bytes besides its value. From the first removal on it takes more, to tell stale handles apart: about 24 bytes besides an Int.

Lengths aren't stored until one of them isn't 1, since until then an offset is just a position. That call takes linear time, and from then on an item takes 16 bytes more. They hold its length, and its share of the list's running sums (sums.stet). The tree then also knows the total length below each node (splay/totals.stet).

## Speed
One call can take linear time, but any run of calls averages logarithmic time. After many removals, both are in terms of the most items that the sequence has held, and so is the time to copy it. Going through it takes time in proportion to the items that are left, and `each` can take that long even if it stops early.

It's tuned for two jobs. Build one with `stet build bench/route.stet -o tmp/route`, and run it with the arguments here. The figures include the caller's own work and data.

| Job | Arguments | Time | Peak memory |
|-|-|-:|-:|
| bench/route.stet makes eight passes to shorten a route of 200,000 stops | `200000 8` | 4.0 s | 18 MB |
| bench/genome.stet rearranges a million genes two million times | `1000000 2000000` | 3.6 s | 24 MB |

These are microseconds a call, for random ranges and items, from `stet build bench/main.stet -o tmp/bench && tmp/bench 1000000 1000000` and smaller sizes.

| Items | `reverse` | `move`, `rotate` | `at` | `position_of` | `is_between` | `push` | `insert` at the front |
|-:|-:|-:|-:|-:|-:|-:|-:|
| 20 | 0.05 | 0.08 | 0.01 | 0.01 | 0.03 | | |
| 1,000 | 0.5 | 0.7 | 0.01 | 0.01 | 0.03 | 0.01 | 0.17 |
| 30,000 | 0.6 | 0.9 | 0.01 | 0.01 | 0.03 | 0.02 | 0.21 |
| 1,000,000 | 1.0 | 1.5 | 0.05 | 0.05 | 0.10 | 0.02 | 0.24 |

Those lookups have no edits between them, so they soon read the plain list. One that follows an edit walks the tree, which takes about 0.4 microseconds among a million items.

With lengths, these are microseconds for a random reversal, and for one together with the call that follows it. `of_entries` takes under 0.05 for each item.

| Items | `reverse` | and `at_offset` | and `offset_of` | and `range_length` | and `set_length` |
|-:|-:|-:|-:|-:|-:|
| 1,000 | 0.4 | 0.9 | 0.8 | 0.9 | 0.6 |
| 30,000 | 0.6 | 1.5 | 1.4 | 1.5 | 0.7 |
| 1,000,000 | 1.0 | 3.5 | 2.7 | 3.0 | 1.4 |

In the same runs, a reversal among a million items with no lengths took 0.6. test/reverse_by_offset.stet finds two genes by offset among a million, reverses the range between them and swaps their lengths. Doing that a million times takes 4.7 s.

An `invert` that makes two cuts takes about 10 microseconds among a million items, besides copying two values. test/invert.stet makes 200,000 of them in about 2 s.

## What's proved, and what's tested
### Proved
The claims are on the calls in flipseq.stet, and those that take several calls are in proved.stet.
- Looking up a handle's position and then reading that position gives the same item, and so does going the other way. No two items share a position.
- `reverse`, `rotate`, `move`, `insert`, `push` and `remove` leave every item at the position and with the facing that the table of calls says. None loses or repeats an item, or changes another's value or length.
- Reversing a range twice restores both order and facing. `move` returns where the range then starts, and moving it back from there restores everything.
- `move` is refused exactly when its destination is strictly inside the range or a position is out of range. `reverse` and `rotate` are refused exactly when their range is bad, and `insert` when its position or its length is bad or the sequence has no room. A refused edit changes nothing.
- `at`, `locate`, `position_of`, `facing_of` and the two "between" questions give the right answers, and change no item's position, facing, value or length.
- A new item has the length that it was given, and `set_length` changes that one length and nothing else. The total is the sum of the items' lengths, and is never above 10^18.
- After any calls, an item's offset is the sum of the lengths before it. `range_length`, `at_offset` and `offset_of_point` give the right answers too, and none of the four changes an item.
- Finding what is at an offset and then asking where that point lies gives the same offset. Going the other way gives the same item and point. Every offset from 0 up to but not including the total finds something, and no other does.
- After `invert`, a base that was at offset x in the stretch lies at start + end - 1 - x and faces the other way, and every other base is as it was. Tracing a base by the answer, as the example does, finds it there, in an item with the same value.
- An item's pieces add up to the length that it had, and none has length 0. `invert` cuts only the items that an offset falls strictly inside, and its answer lists every new piece, in order. No value changes, and an item that isn't cut keeps its length.
- `invert` mirrors and turns an item of length 0 that's strictly between its offsets, and any other keeps its offset and facing. Where several of them share an offset, their order afterward is only tested.
- `invert` is refused exactly when its offsets are bad, or else when there's no room for its new items. If it's refused or its offsets are equal, it changes no item.
- A length is bad exactly when it's negative or would take the total above `max_total_length`, and `:bad_length` is the reason only if there's no other. `set_length` and `offset_of_point` are refused exactly when the item has been removed, the length is bad or the point is outside the item, and `range_length` when its range is bad.
- `of` keeps the order of its values, and `of_entries` keeps their lengths and facings too. `each`, `handles` and `values` give every item once, from first to last. `each` stops at the first failure, and passes it on.
- A new item gets a handle that wasn't in use. `remove` returns the item's value, and its handle never finds anything again, whatever calls follow.
- No call goes on forever, unless the closure that you give `each` does.

Those rest on claims about the parts, which are proved too. The list and its indexes are each other's inverse, a remembered run is still true, each running sum and each total that the tree knows is right, and no item moves when the tree is splayed, a waiting edit is carried out or the list is written out. The lemmas are in proofs/ and splay/proofs/.

### Where the proofs stop
- They're about calls that don't panic. Many indexes and sums, and some of the ranges that one part hands to another, are checked at run time, so a bug there would panic.
- They can't tell whose handle you pass. One from another sequence, or from a copy that you've dropped, may find an unrelated item.
- They're proved for values of type Int, and the rules on single calls also for `Text?`. Other types run the same code. `each` is proved only with this package's own closures, such as one that lists the items.
- The total is proved never to pass 10^18, but that it can get that high is only tested.
- Of the cost, only two parts are proved: finding the run that an index is in takes under 32 steps, and dividing a run gives the new number to its shorter part.

### Only tested
- **That no call panics.** tests/model.tests compares the calls with a plain list, and test/large.stet makes and undoes a million edits of a million items. test/reverse_by_offset.stet makes a million reversals of genes that it finds by offset, and test/invert.stet follows a base through 200,000 inversions that cut them. test/limits.stet rearranges the tree alone at the largest size. Two programs take a minute or two each, so they're built and run by hand: slow/largest.stet fills and rearranges a whole sequence of that size, in 17 GB, and slow/reuse.stet reuses one item's memory until it's set aside. Lengths have been tried by hand with up to 300,000,000 items.
- **The amortized logarithmic cost.** Tests count the tree's depths under the worst orders of calls, the renumbering that dividing runs causes, the totals that an edit leaves to be counted, and the items that writing the list out moves. test/scaling.stet times twelve jobs among 10,000 items and among 10,000,000, and fails if one gets eight times slower. One of them reads out a sequence that has shrunk, and five use lengths.
- **That no lengths are stored while they're all 1.** order.tests checks that.
- **That other packages can compare handles and use them as keys.** test/importer.sh tries that from a new project, along with the two examples above.
