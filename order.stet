// Keeps numbered items in order, each with a facing. It knows nothing of values or handles, and
// trusts its caller to pass positions and items that exist.
//
// The items are in a plain list, as they stood some edits ago, and a splay tree says how runs of
// that list have been rearranged since. Once there's a run for every few dozen items, the list is
// written out again and the tree starts afresh. That adds a constant to each edit's amortized cost,
// and keeps the tree small enough to stay in the processor's cache.
import hint
import ./splay/frame { Flip, View }
import ./splay/tree { Run, Tree }

// Items are numbered from 1.
pub type Id = u32

// An entry has 31 bits for its number, and the tree has an i32 for a position.
pub const max_size = (1 << 31) - 1

// An item's number, with its bits inverted if it faces backward.
pub type Entry { bits: i32 }

pub fn Entry.flip(self) -> Flip { @bits >> 31 }

pub fn Entry.id(self) -> Id { Id(@bits ^ @flip()) }

fn Entry.flipped(self, flip: Flip) -> Entry { Entry { bits: @bits ^ flip } }

const no_run = Run { start: 0, end: 0, offset: 0, flip: 0 }

const items_per_run = 32
const min_run_limit = 16

pub type Order {
  entries: List<Entry>,

  // Item n's index in `entries` is at n - 1.
  indexes: List<u32>,
  tree: Tree,

  // The next `entries` is written here.
  scratch: List<Entry> = [],

  // The runs that the last few lookups found, if there's been no edit since. Questions tend to come
  // in clusters, such as where an item is and then what follows it.
  recent: [Run; 2] = [no_run; 2],
  latest: Int = 0,
  pub readonly size: Size,
}

// Returns the items 1 to size, in that order and facing forward.
pub fn Order.new(size: Size) -> Order {
  require size <= max_size
  tested claim result.size == size

  Order {
    entries: List.filled_by(size, index => Entry { bits: i32(index + 1) }),
    indexes: List.filled_by(size, index => u32(index)),
    tree: Tree.new(size),
    size,
  }
}

pub fn Order.at(edit self, position: Int) -> Entry {
  require 0 <= position < @size
  tested claim @size == old @size

  run = @run_at(position)
  @entries[run.index_at(position)].flipped(run.flip)
}

// Returns an item's position, and whether it faces backward.
pub fn Order.locate(edit self, id: Id) -> View {
  tested claim @size == old @size

  index = Int(@indexes[id - 1])
  entry = @entries[index]
  run = @run_of(index)
  View { position: i32(run.position_of(index)), flip: entry.flip() ^ run.flip }
}

pub fn Order.position_of(edit self, id: Id) -> Int {
  tested claim @size == old @size

  index = Int(@indexes[id - 1])
  @entries.prefetch(index)
  @run_of(index).position_of(index)
}

inline fn Order.run_at(edit self, position: Int) -> Run {
  for run in @recent {
    if run.has(run.index_at(position)) { return run }
  }

  @remember(@tree.run_at(position))
}

inline fn Order.run_of(edit self, index: Int) -> Run {
  for k, run in @recent {
    if run.has(index) {
      @latest = k
      return run
    }
  }

  @remember(@tree.run_of(index))
}

inline fn Order.remember(edit self, run: Run) -> Run {
  @latest = 1 - @latest
  @recent[@latest] = run
  run
}

pub fn Order.reverse(edit self, start: Int, end: Int) {
  require 0 <= start <= end <= @size
  tested claim @size == old @size

  if start == end { return }
  @tree.reverse(start, end)
  @finish_edit()
}

// Exchanges start..middle and middle..end.
pub fn Order.exchange(edit self, start: Int, middle: Int, end: Int) {
  require 0 <= start <= middle <= end <= @size
  tested claim @size == old @size

  if start == middle or middle == end { return }
  @tree.exchange(start, middle, end)
  @finish_edit()
}

// Puts an item at a position. Its number is one that was removed, or the lowest that's never been
// used.
pub fn Order.insert(edit self, position: Int, id: Id, is_flipped: Bool) {
  require 0 <= position <= @size, @size < max_size
  tested claim @size == old @size + 1

  if id > @indexes.size { @indexes.push(0) }
  @indexes[id - 1] = u32(@entries.size)
  @entries.push(Entry { bits: i32(id) }.flipped(-i32(is_flipped)))
  @tree.insert(position, 1)
  @size += 1
  @finish_edit()
}

pub fn Order.remove(edit self, id: Id) {
  tested claim @size == old @size - 1

  @tree.remove(@position_of(id))
  @size -= 1
  @finish_edit()
}

// Calls visit with each position and its entry, from first to last.
pub fn Order.each<E>(self, visit: fn(Int, Entry) fails E) fails E {
  var position = 0
  @tree.each_run(run => {
    for _ in run.start..run.end {
      visit(position, @entries[run.index_at(position)].flipped(run.flip))
      position += 1
    }
  })
}

inline fn Order.finish_edit(edit self) {
  @recent = [no_run; 2]
  if @tree.run_count() > min_run_limit + @size / items_per_run { @flatten() }
}

// Writes the list out in its present order, so that it's one run again.
fn Order.flatten(edit self) {
  tested claim @size == old @size

  hint.no_inline()
  @scratch.truncate(@size)
  @scratch.grow_to(@size, Entry { bits: 0 })
  var position = 0
  @tree.each_run(run => {
    end = position + run.end - run.start
    copy_run(@entries[run.start..run.end], run.flip, edit @scratch[position..end])
    position = end
  })

  swap(edit @entries, edit @scratch)
  index_entries(@entries, edit @indexes)
  @tree.reset(@size)
}

inline fn copy_run(from: [Entry], flip: Flip, edit to: [Entry]) {
  require from.size == to.size

  if flip == 0 { return to.copy_from(from) }
  for i in 0..to.size { to[i] = from[from.size - 1 - i].flipped(-1) }
}

fn index_entries(entries: [Entry], edit indexes: [u32]) {
  for index, entry in entries {
    if entries.get(index + 32) is some(later) { indexes.prefetch(Int(later.id()) - 1) }
    indexes[entry.id() - 1] = u32(index)
  }
}
