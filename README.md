# flipseq
A sequence that reverses, rotates and moves any range in amortized logarithmic time, and can tell where an item is now and which way it faces. It suits route improvers and genome rearrangement tools, which flip long stretches millions of times.

Add it to your project with `stet add PATH/TO/THIS/FOLDER local/flipseq`.

```stet
import local/flipseq { Sequence }

fn main() {
  var route = Sequence<Text>.of(["Oslo", "Bern", "Rome", "Riga", "Kyiv"])
  [oslo, bern, rome, _, kyiv] = route.handles() else panic("there are five cities")

  route.reverse(1, 4)  // Oslo Riga Rome Bern Kyiv
  _ = route.move(0, 2, to: 4)  // Rome Bern Oslo Riga Kyiv
  route.rotate(0, 5, 1)  // Bern Oslo Riga Kyiv Rome

  if route.locate(rome) is some(item) {
    Console.print("Rome is at {item.position}, facing {item.facing.name}")  // At 4, facing backward
  }

  Console.print("{route.is_between(oslo, bern, kyiv)}")  // true
  Console.print(route.values().join(" "))
}
```

demo/main.stet sorts a genome and shortens a route. Build and run it with `stet run demo/main.stet`.

## Calls
Positions count from 0, and a range runs from `start` up to but not including `end`. An `Item` has a `handle`, a `position` and a `facing`, which is `:forward` or `:backward`.

| Call | What it does |
|-|-|
| `Sequence<T>.new()`, `Sequence.of(values)` | Makes an empty sequence, or one whose items all face forward. |
| `reverse(start, end)` | Reverses a range, and flips the facing of each item in it. |
| `rotate(start, end, count)` | Moves a range's first `count` items to its end. A negative count goes the other way, and a large one wraps around. |
| `move(start, end, to)` | Moves a range to just before what's now at `to`, and returns its new start. A `to` strictly inside the range is refused. |
| `at(position)`, `locate(handle)` | Returns the `Item`, or none. `position_of(handle)` and `facing_of(handle)` return just that part. |
| `is_between(item, a, b)` | Says whether an item lies strictly between two others, given in either order. |
| `is_on_the_way(item, a, b)` | Says whether you pass it going from `a` to `b`, if the sequence is a closed loop. |
| `insert(position, value)`, `push(value)` | Adds an item and returns its handle. A facing may follow the value. |
| `remove(handle)` | Takes an item out and returns its value, or none if it's already gone. |
| `get(handle)`, `has(handle)`, `size()`, `is_empty()` | These take constant time, and `get`'s value can be changed in place. |
| `each(visit)`, `handles()`, `values()` | These go through all the items in order, in linear time, as does `of`. |

- A refused call fails with a `Refusal`: `:out_of_range`, `:inside_moved_range`, `:no_such_item` for a removed item's handle, or `:full` at 2^31 - 1 items.
- A lookup may reshape the tree, so `at`, `locate` and the like need a sequence that you can edit.
- Handles can be compared with `==`, and used as keys.
- Use a handle only with its own sequence, or a copy that was made after you got it. In any other it may find, or remove, an unrelated item, with no warning. So if you go back to a saved copy, drop the handles of the items that were added since.

## How it works
The items are in a plain list, as they stood some edits ago. A splay tree (splay/tree.stet) says how runs of that list have been rearranged since, and reverses a range by marking one subtree. Once the tree has done enough work to pay for it, the list is written out again (layout.stet) and the tree starts afresh (order.stet). So the tree stays small enough for the processor's cache, and an item takes about 10 bytes besides its value. From the first removal on it takes more, to tell stale handles apart: about 24 bytes besides an Int.

## Speed
One call can take linear time, but any run of calls averages logarithmic time. After many removals, both are in terms of the most items that the sequence has held, and so is the time to copy it. Going through it takes time in proportion to the items that are left, and `each` can take that long even if it stops early.

It's tuned for two jobs. Build one with `stet build bench/route.stet -o tmp/route`, and run it with the arguments here. The figures include the caller's own work and data.

| Job | Arguments | Time | Peak memory |
|-|-|-:|-:|
| bench/route.stet makes eight passes to shorten a route of 200,000 stops | `200000 8` | 4.0 s | 18 MB |
| bench/genome.stet rearranges a million genes two million times | `1000000 2000000` | 3.6 s | 24 MB |

These are microseconds a call, for random ranges and items, from `stet build bench/main.stet -o tmp/bench && tmp/bench 1000000 1000000` and smaller sizes.

| Items | `reverse` | `move`, `rotate` | `at` | `position_of` | `is_between` | `push` | `insert` at the front |
|-:|-:|-:|-:|-:|-:|-:|-:|
| 20 | 0.05 | 0.08 | 0.01 | 0.01 | 0.03 | | |
| 1,000 | 0.5 | 0.7 | 0.01 | 0.01 | 0.03 | 0.01 | 0.17 |
| 30,000 | 0.6 | 0.9 | 0.01 | 0.01 | 0.03 | 0.02 | 0.21 |
| 1,000,000 | 1.0 | 1.5 | 0.05 | 0.05 | 0.10 | 0.02 | 0.24 |

Those lookups have no edits between them, so they soon read the plain list. One that follows an edit walks the tree, which takes about 0.4 microseconds among a million items.

## What's proved, and what's tested
### Proved
The claims are on the calls in flipseq.stet, and those that take several calls are in proved.stet.
- Looking up a handle's position and then reading that position gives the same item, and so does going the other way. No two items share a position.
- `reverse`, `rotate`, `move`, `insert`, `push` and `remove` leave every item at the position and with the facing that the table of calls says. None loses or repeats an item, or changes another's value.
- Reversing a range twice restores both order and facing. `move` returns where the range then starts, and moving it back from there restores everything.
- `move` is refused exactly when its destination is strictly inside the range or a position is out of range. `reverse` and `rotate` are refused exactly when their range is bad, and `insert` when its position is bad or the sequence has no room. A refused edit changes nothing.
- `at`, `locate`, `position_of`, `facing_of` and the two "between" questions give the right answers, and change no item's position, facing or value.
- `of` keeps the order of its values, and `each`, `handles` and `values` give every item once, from first to last. `each` stops at the first failure, and passes it on.
- A new item gets a handle that wasn't in use. `remove` returns the item's value, and its handle never finds anything again, whatever calls follow.
- No call goes on forever, unless the closure that you give `each` does.

Those rest on claims about the parts, which are proved too. The list and its indexes are each other's inverse, a remembered run is still true, and no item moves when the tree is splayed, a waiting edit is carried out or the list is written out. The lemmas are in proofs/ and splay/proofs/.

### Where the proofs stop
- They're about calls that don't panic. Many indexes and sums, and some of the ranges that one part hands to another, are checked at run time, so a bug there would panic.
- They're checked for sequences of Int, and the claims on single calls also for `Text?`. `each` is checked for the closures that this package passes to it.
- Of the cost, only two parts are proved: finding the run that an index is in takes under 32 steps, and dividing a run gives the new number to its shorter part.

### Only tested
- **That no call panics.** tests/model.tests compares the calls with a plain list, and test/large.stet makes and undoes a million edits of a million items. test/limits.stet rearranges the tree alone at the largest size. Two programs take a minute or two each, so they're built and run by hand: slow/largest.stet fills and rearranges a whole sequence of that size, in 17 GB, and slow/reuse.stet reuses one item's memory until it's set aside.
- **The amortized logarithmic cost.** Tests count the tree's depths under the worst orders of calls, the renumbering that dividing runs causes, and the items that writing the list out moves. test/scaling.stet times seven jobs among 10,000 items and among 10,000,000, and fails if one gets eight times slower. One of them reads out a sequence that has shrunk.
- **That other packages can compare handles and use them as keys.** test/importer.sh tries that from a new project, along with the example above.
