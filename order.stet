// Keeps numbered items in order, each with a facing. It knows nothing of values or handles, and
// trusts its caller to pass positions and items that exist.
//
// The items are in a plain list, as they stood some edits ago, and a splay tree says how runs of
// that list have been rearranged since. Once there's been an edit or a walk through the tree for
// every few dozen items, the list is written out again and the tree starts afresh. That adds a
// constant to each call's amortized cost, and keeps the tree small enough to stay in the cache.
//
// A removed item is parked after the last real one, until its number is used again.
import ./layout
import ./splay/frame { Flip, Signed }
import ./splay/tree { Run, Tree }

// Items are numbered from 0.
pub type Id = u32

// Numbers, indexes and positions all have to fit in an i32.
pub const max_size = (1 << 31) - 1

fn whole_list(size: Size) -> Run { Run { start: 0, end: size, offset: 0, flip: 0 } }

const no_run = whole_list(0)

// While questions come in clusters, a lookup in a new run prefetches this many items on each side.
const reach = 4
const max_patience = 4

const max_short_range = 64

const items_per_run = 32
const min_run_limit = 16

// This many walks through the tree count as one more run. So the more lookups there are, the
// smaller the tree is kept, and once the edits stop, the lookups soon have a plain list.
const walks_per_run = 2

type Edit = nothing | flatten | reverse(Int, Int) | exchange(Int, Int, Int) | insert(Int, Int)

pub type Order {
  // The item at each index of the list, and the index of each item. Both have the item's facing in
  // the list, so that a lookup reads only one of them.
  items: List<Signed>,
  indexes: List<Signed>,
  tree: Tree,

  // How many lookups have walked through the tree since it started afresh.
  walks: Size = 0,

  // The latest edit waits here for the next call. If that's a lookup by number, it starts a read
  // that's likely to miss the cache, and makes the edit while it would otherwise be idle.
  pending: Edit = :nothing,

  // The runs that the last few lookups found, if there's been no edit since. Questions tend to come
  // in clusters, such as where an item is and then what follows it.
  recent: [Run; 2],
  latest: Int where 0 <= it <= 1 = 0,

  // How many more lookups can miss those runs before we stop expecting clusters.
  patience: Int = 0,
  pub readonly size: Size,
}

// Returns the first `size` items, in order and facing forward.
pub fn Order.new(size: Size) -> Order {
  require size <= max_size
  claim result.size == size

  Order {
    items: List.filled_by(size, id => Signed.new(i32(id), 0)),
    indexes: List.filled_by(size, index => Signed.new(i32(index), 0)),
    tree: Tree.new(size),
    recent: [whole_list(size), no_run],
    size,
  }
}

// Returns the number of the item at a position, flipped if it faces backward.
pub inline fn Order.at(edit self, position: Int) -> Signed {
  require 0 <= position < @size
  claim @size == old @size

  if @pending is not :nothing { @catch_up() }
  for run in @recent {
    index = run.index_at(position)
    if run.has(index) {
      @patience = max_patience
      return @items[index].flipped(run.flip)
    }
  }

  run = @walk_to_position(position)
  @items[run.index_at(position)].flipped(run.flip)
}

// Returns an item's position, flipped if it faces backward. It calls `prefetch` with the numbers of
// items that are likely to be asked about next.
pub inline fn Order.locate(edit self, id: Id, prefetch: fn(Int)) -> Signed {
  claim @size == old @size

  @catch_up_for(id)
  index = @indexes[id]
  for k, run in @recent {
    if run.has(index.number()) {
      @latest = k
      @patience = max_patience
      return run.place_of(index)
    }
  }

  if @patience > 0 {
    @patience -= 1
    if @items.slice(index.number() - reach, Int(index.number()) + reach + 1) is some(neighbors) {
      for k in 0..=2 * reach {
        @indexes.prefetch(neighbors[k].number())
        prefetch(neighbors[k].number())
      }
    }
  }

  @walk_to_index(index.number()).place_of(index)
}

fn Order.walk_to_position(edit self, position: Int) -> Run { @remember(@tree.run_at(position)) }

fn Order.walk_to_index(edit self, index: Int) -> Run { @remember(@tree.run_of(index)) }

// The caller still needs the run's indexes, so the list can't be written out until the next call.
inline fn Order.remember(edit self, run: Run) -> Run {
  @walks += 1
  if @is_due_to_flatten() { @pending = :flatten }
  @latest = 1 - @latest
  @recent[@latest] = run
  run
}

pub fn Order.reverse(edit self, start: Int, end: Int) {
  require 0 <= start <= end <= @size
  claim @size == old @size

  if start == end { return }
  if @pending is not :nothing { @catch_up() }
  if @short_stretch(start, end) is some(stretch) {
    edit items = @items[stretch.start..stretch.end]
    items.reverse()
    for edit item in items { item = item.flipped(-1) }
    @reindex(stretch)
  } else {
    @postpone(:reverse(start, end))
  }
}

// Exchanges start..middle and middle..end.
pub fn Order.exchange(edit self, start: Int, middle: Int, end: Int) {
  require 0 <= start <= middle <= end
  claim @size == old @size

  if start == middle or middle == end { return }
  if @pending is not :nothing { @catch_up() }
  if @short_stretch(start, end) is some(stretch) {
    count = if stretch.flip == 0 { middle - start } else { end - middle }
    @items[stretch.start..stretch.end].rotate_left(count)
    @reindex(stretch)
  } else {
    @postpone(:exchange(start, middle, end))
  }
}

// `each` copies the tree to see past an edit that's waiting. The tree is in proportion to the list,
// so once nearly all of that is parked, the copy would take far longer than reading the items.
inline fn Order.postpone(edit self, change: Edit) {
  @pending = change
  if @size < @items.size / items_per_run { @catch_up() }
}

// Returns the part of the list that a range is, if it's short and inside a run that's remembered.
// It's quicker to rearrange that than to divide the run.
inline fn Order.short_stretch(self, start: Int, end: Int) -> Run? {
  if end - start > max_short_range { return none }
  for run in @recent {
    (first, last) = (run.index_at(start), run.index_at(end - 1))
    if run.has(first) and run.has(last) {
      return Run { ..run, start: min(first, last), end: max(first, last) + 1 }
    }
  }

  none
}

fn Order.reindex(edit self, stretch: Run) {
  for index in stretch.start..stretch.end {
    @indexes[@items[index].number()] = Signed.new(i32(index), @items[index].flip())
  }
}

// Puts an item at a position. Its number is one that was removed, or the lowest that's never been
// used.
pub fn Order.insert(edit self, position: Int, id: Id, flip: Flip) {
  require 0 <= position <= @size, @size < max_size
  claim @size == old @size + 1

  if id == @items.size {
    // Items that are added one after another become one run.
    if @pending is :insert(start, end) and end == position {
      @pending = :insert(start, end + 1)
    } else {
      if @pending is not :nothing { @catch_up() }
      @pending = :insert(position, position + 1)
    }

    @items.push(Signed.new(i32(id), flip))
    @indexes.push(Signed.new(i32(id), flip))
  } else {
    parked = @locate(id, _ => {})
    index = @indexes[id].number()
    @items[index] = @items[index].flipped(parked.flip() ^ flip)
    @indexes[id] = @indexes[id].flipped(parked.flip() ^ flip)
    @exchange(position, parked.number(), parked.number() + 1)
  }

  @size += 1
}

pub fn Order.remove(edit self, id: Id) {
  claim @size == old @size - 1

  position = @locate(id, _ => {}).number()
  @exchange(position, position + 1, @size)
  @size -= 1
}

// Calls visit with each position and what `at` would return for it, from first to last.
pub fn Order.each<E>(self, visit: fn(Int, Signed) fails E) fails E {
  if @pending is :nothing | :flatten { return @each_in(@tree, visit) }
  var tree = copy @tree
  apply(@pending, edit tree)
  @each_in(tree, visit)
}

fn Order.each_in<E>(self, tree: Tree, visit: fn(Int, Signed) fails E) fails E {
  tree.each_run(@size, run => {
    for position in run.first_position()..min(run.first_position() + run.size(), @size) {
      visit(position, @items[run.index_at(position)].flipped(run.flip))
    }
  })
}

inline fn Order.catch_up_for(edit self, id: Id) {
  if @pending is :nothing { return }
  @indexes.prefetch(id)
  @catch_up()
}

fn Order.catch_up(edit self) {
  apply(@pending, edit @tree)
  @pending = :nothing
  @finish_edit()
}

inline fn apply(change: Edit, edit tree: Tree) {
  match change {
    :nothing | :flatten => {}
    :reverse(start, end) => tree.reverse(start, end)
    :exchange(start, middle, end) => tree.exchange(start, middle, end)
    :insert(start, end) => tree.insert(start, end - start)
  }
}

inline fn Order.finish_edit(edit self) {
  @recent = [no_run; 2]
  if @is_due_to_flatten() { @flatten() }
}

inline fn Order.is_due_to_flatten(self) -> Bool {
  @tree.run_count() + @walks / walks_per_run > min_run_limit + @items.size / items_per_run
}

// Writes the list out in its present order, so that it's one run again. It's written over the
// indexes, which have to be worked out again anyway, so no third list is needed.
fn Order.flatten(edit self) {
  claim @size == old @size

  layout.move_items(@tree, @items, edit @indexes)
  swap(edit @items, edit @indexes)
  layout.index_items(@items, edit @indexes)
  @tree.reset(@items.size)
  @walks = 0
  @recent[@latest] = whole_list(@items.size)
}
