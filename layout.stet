// Carries out a tree's rearrangement on the lists themselves. They can be far larger than the
// cache, so each loop starts its reads well before it needs them.
import ./splay/frame { Flip, Signed, turned }
import ./splay/offsets { are_lengths }
import ./splay/places { Place, is_arrangement }
import ./splay/tree { Run, Tree }
import ./sums { Sums }

const runs_ahead = 8
const items_ahead = 32

// The first few cache lines of a run are prefetched, and the processor sees to the rest.
const lines_to_prefetch = 6
const items_per_line = 16

// A run in 8 bytes: its size, and the index of its first item in the sequence, which is flipped if
// the rest come before that.
type PackedRun { first: Signed, size: i32, run: ProofOnly<Run>, position: ProofOnly<Int> }

fn PackedRun.start(self) -> Int {
  claim result == @first.number() - if @first.flip() == 0 { 0 } else { @size - 1 }

  @first.number() - ((@size - 1) & @first.flip())
}

spec fn end_of(runs: [PackedRun]) -> Int {
  if runs.last() is some(last) { last.position + last.size } else { 0 }
}

// The runs are right about their places, and each begins where the one before it ended.
spec fn are_in_turn(runs: [PackedRun], places: [Place]) -> Bool {
  every k, packed in runs {
    packed.position == end_of(runs[..k])
      and packed.run.agrees_with(places)
      and packed.run.begins_at(packed.position)
      and packed.size == packed.run.end - packed.run.start
      and packed.first.flip() == packed.run.flip
      and packed.first.number()
        == if packed.run.flip == 0 { packed.run.start } else { packed.run.end - 1 }
  }
}

fn packed_runs_of(tree: Tree) -> List<PackedRun> {
  proved require tree.is_sound()
  claim are_in_turn(result, tree.places) and end_of(result) == tree.size

  var runs = List<PackedRun>(), cursor = tree.cursor(), position = 0
  runs.reserve_exact(tree.run_count())
  while tree.next_run(edit cursor, proof_only(position)) is some(run) {
    invariant are_in_turn(runs, tree.places) and end_of(runs) == position
    decreases tree.size - position

    first = Signed.new(i32(run.index_at(position)), run.flip)
    runs.push(PackedRun {
      first,
      size: i32(run.size()),
      run: proof_only(run),
      position: proof_only(position),
    })

    position += run.size()
  }

  runs
}

// Each index below `end` of the second list has the item that was to go there, and each item that
// was to go below `end` is there.
pub spec fn were_moved(from: [Signed], to: [Signed], places: [Place], end: Int) -> Bool {
  from.size == to.size == places.size
    and end <= to.size
    and (every index, place in places {
      if 0 <= place.position < end { to[place.position] == from[index].flipped(place.flip) }
    })
    and every position in 0..end { is_taken(places, position) }
}

spec fn is_taken(places: [Place], position: Int) -> Bool {
  any index in 0..places.size { places[index].position == position }
}

// Copies each item to the position that the tree gives it.
pub simd fn move_items(tree: Tree, from: [Signed], edit to: [Signed]) {
  proved require tree.is_sound() and from.size == to.size == tree.size
  claim were_moved(from, to, tree.places, to.size)

  runs = packed_runs_of(tree)
  var position = 0
  for k, packed in runs {
    invariant position == end_of(runs[..k]) and were_moved(from, to, tree.places, position)

    if runs.get(k + runs_ahead) is some(later) {
      for line in 0..lines_to_prefetch {
        from.prefetch(later.start() + min(line * items_per_line, later.size - 1))
      }
    }

    spec before = to
    source = from[packed.start()..packed.start() + packed.size]
    copy_run(source, packed.first.flip(), edit to[position..position + packed.size])
    proof one_more_run(from, before, to, tree.places, packed.run, position)
    position += packed.size
  }
}

proof fn one_more_run(
  from: [Signed],
  before: [Signed],
  to: [Signed],
  places: [Place],
  run: Run,
  start: Int,
) {
  spec end = start + run.end - run.start

  require is_arrangement(places),
    were_moved(from, before, places, start),
    run.agrees_with(places),
    run.begins_at(start)
  require to.size == before.size,
    0 <= start,
    end <= to.size,
    every position in 0..start { to[position] == before[position] }
  require every position in start..end {
    to[position] == from[turned(position - run.shift, run.flip)].flipped(run.flip)
  }

  claim were_moved(from, to, places, end)
}

inline fn copy_run(from: [Signed], flip: Flip, edit to: [Signed]) {
  require from.size == to.size
  claim every i in 0..to.size {
    to[i] == from[if flip == 0 { i } else { from.size - 1 - i }].flipped(flip)
  }

  if flip == 0 { return to.copy_from(from) }
  for i in 0..to.size { to[i] = from[from.size - 1 - i].flipped(-1) }
}

// The entry at `at` in one list names an entry of the other, which names it back and has the same
// flip.
pub spec fn leads_back(list: [Signed], other: [Signed], at: Int) -> Bool {
  require 0 <= at < list.size

  number = list[at].number()
  0 <= number < other.size
    and other[number].number() == at
    and other[number].flip() == list[at].flip()
}

pub spec fn has_no_repeats(items: [Signed]) -> Bool {
  every i in 0..items.size {
    every j in 0..items.size { i == j or items[i].number() != items[j].number() }
  }
}

// Notes each item's index, with its facing.
pub fn index_items(items: [Signed], edit indexes: [Signed]) {
  require items.size <= i32.max_value()
  claim if has_no_repeats(items) {
    every index in 0..items.size { leads_back(items, indexes, index) }
  }

  for index, item in items {
    if items.get(index + items_ahead) is some(later) { indexes.prefetch(later.number()) }
    indexes[item.number()] = Signed.new(i32(index), item.flip())
  }
}

// The second list has the first one's lengths by index, where that has them by number.
pub spec fn are_listed(lengths: [Int], listed: [Int], items: [Signed]) -> Bool {
  listed.size == items.size and every index, item in items {
    item.number() < lengths.size and listed[index] == lengths[item.number()]
  }
}

// Makes the running sums of the items' lengths, which are listed by number.
pub fn sum_lengths(items: [Signed], lengths: [Int], edit sums: Sums) {
  proved require are_lengths(lengths)
  claim are_listed(lengths, sums.numbers, items)

  sums.clear()
  for index, item in items {
    if items.get(index + items_ahead) is some(later) { lengths.prefetch(later.number()) }
    sums.push(lengths[item.number()])
  }
}
