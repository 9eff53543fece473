// Keeps numbered items in order, each with a facing and a length. It knows nothing of values or
// handles, and trusts its caller to pass positions and items that exist.
//
// The items are in a plain list, as they stood some edits ago, and a splay tree says how runs of
// that list have been rearranged since. Once there's been an edit or a walk through the tree for
// every few dozen items, the list is written out again and the tree starts afresh. That adds a
// constant to each call's amortized cost, and keeps the tree small enough to stay in the cache.
//
// A removed item is parked after the last real one, until its number is used again.
//
// Every item's length is 1 until one is given another, and until then no lengths are stored. From
// then on they're stored by number, with their running sums in the list's order, and the tree adds
// those up to find an offset. That code is all in lengths.stet. This file only has to tell it when
// an item comes or goes, and when the list is written out.
import ./layout { are_listed, has_no_repeats, leads_back, were_moved }
import ./splay/frame { Flip, Signed, both, turned }
import ./splay/offsets {
  are_lengths, offset_in, offsets_end_at_total, offsets_rise, ones_count_positions, passes_index,
  passes_nothing,
}
import ./splay/places {
  Place, after_exchange, after_insert, after_reversal, in_order, is_arrangement, is_in_order,
}
import ./splay/tree { Cursor, Run, Tree, is_found, no_totals_are_wrong, pushing_keeps_totals }
import ./sums { Sums, changing_shifts_sums, pushing_keeps_sums, sum_before }

part lengths, proofs/order, proofs/lengths

// Items are numbered from 0.
pub type Id = u32

// Numbers, indexes and positions all have to fit in an i32.
pub const max_size = (1 << 31) - 1

fn whole_list(size: Size) -> Run { Run { start: 0, end: size, shift: 0, flip: 0 } }

const no_run = whole_list(0)

// While questions come in clusters, a lookup in a new run prefetches this many items on each side.
const reach = 4
const max_patience = 4

const max_short_range = 64

const items_per_run = 32
const min_run_limit = 16

// This many walks through the tree count as one more run. So the more lookups there are, the
// smaller the tree is kept, and once the edits stop, the lookups soon have a plain list.
const walks_per_run = 2

type Edit = reverse(Int, Int) | exchange(Int, Int, Int) | insert(Int, Int)

// What one call leaves for the next to do: write the list out, or make an edit in the tree.
type Chore = nothing | flatten | apply(Edit)

pub type Order {
  // The item at each index of the list, and the index of each item. Both have the item's facing in
  // the list, so that a lookup reads only one of them.
  items: List<Signed>,
  indexes: List<Signed>,
  tree: Tree,

  // How many lookups have walked through the tree since it started afresh.
  walks: Size = 0,

  // The latest edit waits here for the next call. If that's a lookup by number, it starts a read
  // that's likely to miss the cache, and makes the edit while it would otherwise be idle.
  pending: Chore = :nothing,

  // The runs that the last few lookups found, if there's been no edit since. Questions tend to come
  // in clusters, such as where an item is and then what follows it.
  recent: [Run; 2],
  latest: Int where 0 <= it <= 1 = 0,

  // How many more lookups can miss those runs before we stop expecting clusters.
  patience: Int = 0,
  pub readonly size: Size,

  // This is none for as long as every item's length has been 1.
  ruler: Ruler? = none,

  // Only the proofs have these: the position, facing and length of each number, parked or not.
  pub readonly places: ProofOnly<List<Place>>,
  pub readonly lengths: ProofOnly<List<Int>>,
}

// The list and its indexes are each other's inverse. With the tree and any edit that's waiting,
// they put every item where `places` says that it is. A remembered run is true until there's an
// edit.
pub spec fn Order.is_valid(self) -> Bool {
  @has_right_lists()
    and @has_right_lengths()
    and if not @has_edit_waiting() {
      @recent[0].agrees_with(@tree.places) and @recent[1].agrees_with(@tree.places)
    }
}

spec fn Order.has_edit_waiting(self) -> Bool { @pending is :apply(_) }

// At most the items' places have changed.
pub spec fn Order.has_same_items_as(self, before: Order) -> Bool {
  @size == before.size and @lengths == before.lengths and @has_added_to_total(before, 0)
}

// The item with this number and facing is at a position.
pub spec fn Order.has_at(self, position: Int, id: Signed) -> Bool {
  0 <= id.number() < @places.size and @places[id.number()] == Place { position, flip: id.flip() }
}

// Returns the first `size` items, in order and facing forward.
pub fn Order.new(size: Size) -> Order {
  require size <= max_size
  claim result.size == size and result.is_valid()
  claim result.places.size == size and is_in_order(result.places)
  claim result.has_settled_lengths() and result.ruler is none

  Order {
    items: List.filled_by(size, id => Signed.new(i32(id), 0)),
    indexes: List.filled_by(size, index => Signed.new(i32(index), 0)),
    tree: Tree.new(size),
    recent: [whole_list(size), no_run],
    size,
    places: proof_only(in_order(size)),
    lengths: proof_only(range_list(0, size).map(_ => 1)),
  }
}

// Returns the number of the item at a position, flipped if it faces backward.
pub inline fn Order.at(edit self, position: Int) -> Signed {
  require 0 <= position < @size
  proved require @is_valid()
  claim @is_valid() and @has_same_items_as(old self) and @places == old @places
  claim @has_at(position, result)

  if @pending is not :nothing { @catch_up() }
  for run in @recent {
    index = run.index_at(position)
    if run.has(index) {
      @patience = max_patience
      return @items[index].flipped(run.flip)
    }
  }

  run = @walk_to_position(position)
  @items[run.index_at(position)].flipped(run.flip)
}

// Returns an item's position, flipped if it faces backward. It calls `prefetch` with the numbers of
// items that are likely to be asked about next.
pub inline fn Order.locate(edit self, id: Id, prefetch: fn(Int)) -> Signed {
  proved require @is_valid() and id < @places.size
  claim @is_valid() and @has_same_items_as(old self) and @places == old @places
  claim @places[id] == Place { position: result.number(), flip: result.flip() }
  claim not @has_edit_waiting()

  @catch_up_for(id)
  index = @indexes[id]
  prove leads_back(@indexes, @items, id)
  for k, run in @recent {
    if run.has(index.number()) {
      @latest = k
      @patience = max_patience
      return run.place_of(index)
    }
  }

  if @patience > 0 {
    @patience -= 1
    if @items.slice(index.number() - reach, Int(index.number()) + reach + 1) is some(neighbors) {
      for k in 0..=2 * reach {
        @indexes.prefetch(neighbors[k].number())
        prefetch(neighbors[k].number())
      }
    }
  }

  @walk_to_index(index.number()).place_of(index)
}

fn Order.walk_to_position(edit self, position: Int) -> Run {
  proved require @is_caught_up()
  claim @has_only_looked(old self)
    and result.agrees_with(@tree.places)
    and result.has(result.index_at(position))

  @remember(@tree.run_at(position))
}

fn Order.walk_to_index(edit self, index: Int) -> Run {
  proved require @is_caught_up()
  claim @has_only_looked(old self) and result.agrees_with(@tree.places) and result.has(index)

  @remember(@tree.run_of(index))
}

// The caller still needs the run's indexes, so the list can't be written out until the next call.
inline fn Order.remember(edit self, run: Run) -> Run {
  @walks += 1
  if @is_due_to_flatten() { @pending = :flatten }
  @latest = 1 - @latest
  @recent[@latest] = run
  run
}

pub fn Order.reverse(edit self, start: Int, end: Int) {
  require 0 <= start <= end <= @size
  proved require @is_valid()
  claim @is_valid()
    and @has_same_items_as(old self)
    and @places == after_reversal(old @places, start, end)

  if start == end { return }
  if @pending is not :nothing { @catch_up() }
  if @short_stretch(start, end) is some(stretch) {
    spec before = self
    turn_around(edit @items[stretch.start..stretch.end])
    prove Edit.reverse(stretch.start, stretch.end).was_made(before.items, @items)
    @reindex(stretch)
    proof editing_in_place(before, self, :reverse(start, end), stretch, start, end)
    @places = proof_only(after_reversal(@places, start, end))
  } else {
    @postpone(:reverse(start, end))
  }
}

inline fn turn_around(edit items: [Signed]) {
  claim every k, item in items { item == (old items)[items.size - 1 - k].flipped(-1) }

  items.reverse()
  for edit item in items { item = item.flipped(-1) }
}

// Exchanges start..middle and middle..end.
pub fn Order.exchange(edit self, start: Int, middle: Int, end: Int) {
  require 0 <= start <= middle <= end
  proved require @is_valid() and end <= @places.size
  claim @is_valid() and @has_same_items_as(old self)
  claim @places == after_exchange(old @places, start, middle, end)

  if start == middle or middle == end { return }
  if @pending is not :nothing { @catch_up() }
  if @short_stretch(start, end) is some(stretch) {
    count = if stretch.flip == 0 { middle - start } else { end - middle }
    spec before = self
    @items[stretch.start..stretch.end].rotate_left(count)
    prove Edit.exchange(stretch.start, stretch.start + count, stretch.end)
      .was_made(before.items, @items)
    @reindex(stretch)
    proof editing_in_place(before, self, :exchange(start, middle, end), stretch, start, end)
    @places = proof_only(after_exchange(@places, start, middle, end))
  } else {
    @postpone(:exchange(start, middle, end))
  }
}

// `each` copies the tree to see past an edit that's waiting. The tree is in proportion to the list,
// so once nearly all of that is parked, the copy would take far longer than reading the items.
inline fn Order.postpone(edit self, change: Edit) {
  proved require @is_caught_up()
    and change.suits(@tree.size)
    and change is :reverse(_, _) | :exchange(_, _, _)
  claim @is_valid() and @has_same_items_as(old self) and @places == change.applied_to(old @places)

  @pending = :apply(change)
  @places = proof_only(change.applied_to(@places))
  if @size < @items.size / items_per_run { @catch_up() }
}

// Returns the part of the list that a range is, if it's short and inside a run that's remembered.
// It's quicker to rearrange that than to divide the run, unless there are running sums to mend.
inline fn Order.short_stretch(self, start: Int, end: Int) -> Run? {
  proved require @is_caught_up() and start < end
  claim if result is some(stretch) {
    is_stretch(stretch, @tree.places, start, end) and @ruler is none
  }

  if end - start > max_short_range or @ruler is not none { return none }
  for run in @recent {
    (first, last) = (run.index_at(start), run.index_at(end - 1))
    if run.has(first) and run.has(last) {
      return Run { ..run, start: min(first, last), end: max(first, last) + 1 }
    }
  }

  none
}

fn Order.reindex(edit self, stretch: Run) {
  claim was_reindexed(@items, old @indexes, @indexes, stretch)

  for index in stretch.start..stretch.end {
    @indexes[@items[index].number()] = Signed.new(i32(index), @items[index].flip())
  }
}

// Puts an item at a position. Its number is one that was removed, or the lowest that's never been
// used.
pub fn Order.insert(edit self, position: Int, id: Id, flip: Flip, length: Int = 1) {
  require 0 <= position <= @size, @size < max_size
  proved require @is_valid() and (id == @places.size or @is_parked(id))
  proved require @has_settled_lengths() and length >= 0
  claim @has_settled_lengths() and @lengths == with_length(old @lengths, id, length)
  claim @total_length() == old @total_length() + length
  claim @is_valid() and @size == old @size + 1 and @places.size == max(old @places.size, id + 1)
  claim @places[id] == Place { position, flip }
  claim every other, place in old @places {
    other == id
      or if place.position < old @size {
        @places[other] == place.displaced(position, 1)
      } else {
        @is_parked(other)
      }
  }

  proof no_position_is_shared(self)
  @prepare_for(length)
  if id == @items.size {
    @add_number(position, id, flip, length)
  } else {
    @store_length(id, length)
    @reuse_number(position, id, flip)
  }

  @size += 1
}

inline fn Order.add_number(edit self, position: Int, id: Id, flip: Flip, length: Int) {
  proved require @is_valid() and id == @places.size and 0 <= position <= @size and length >= 0
  claim @is_valid() and @size == old @size
  claim @lengths == old @lengths + [length] and @has_added_to_total(old self, length)
  claim @places == after_insert(old @places, position, 1).with_item_at(id, Place { position, flip })

  // Items that are added one after another become one run.
  if @pending is :apply(:insert(start, end)) and end == position {
    @pending = :apply(:insert(start, end + 1))
  } else {
    if @pending is not :nothing { @catch_up() }
    @pending = :apply(:insert(position, position + 1))
  }

  @items.push(Signed.new(i32(id), flip))
  @indexes.push(Signed.new(i32(id), flip))
  @push_length(length)
  @places =
    proof_only(after_insert(@places, position, 1).with_item_at(id, Place { position, flip }))
}

inline fn Order.reuse_number(edit self, position: Int, id: Id, flip: Flip) {
  spec parked_at = old @places[id].position
  proved require @is_valid() and @is_parked(id) and 0 <= position <= @size
  claim @is_valid() and @has_same_items_as(old self)
  claim @places == after_exchange(
    (old @places).with_item_at(id, Place { position: parked_at, flip }),
    position,
    parked_at,
    parked_at + 1,
  )

  proof no_position_is_shared(self)
  parked = @locate(id, _ => {})
  index = @indexes[id].number()
  prove leads_back(@indexes, @items, id)
  @items[index] = @items[index].flipped(parked.flip() ^ flip)
  @indexes[id] = @indexes[id].flipped(parked.flip() ^ flip)
  @places = proof_only(@places.with_item_at(id, Place { position: parked_at, flip }))
  @exchange(position, parked.number(), parked.number() + 1)
}

pub spec fn Order.is_parked(self, id: Int) -> Bool {
  0 <= id < @places.size and @places[id].position >= @size
}

pub fn Order.remove(edit self, id: Id) {
  spec from = old @places[id].position
  proved require @is_valid() and id < @places.size and not @is_parked(id)
  proved require @has_settled_lengths()
  claim @is_valid() and @size == old @size - 1
  claim @places == after_exchange(old @places, from, from + 1, old @size)
  claim @has_settled_lengths() and @lengths == with_length(old @lengths, id, 0)
  claim @total_length() == old @total_length() - old @lengths[id]

  proof no_position_is_shared(self)
  @store_length(id, 0)
  position = @locate(id, _ => {}).number()
  @exchange(position, position + 1, @size)
  @size -= 1
}

// Calls visit with each position and what `at` would return for it, from first to last. This
// and `each_in` are inline so that the proofs can follow a caller's closure into the loop.
pub inline fn Order.each<E>(self, visit: fn(Int, Signed) fails E) fails E {
  proved require @is_valid()

  :apply(change) = @pending else return @each_in(@tree, visit)
  var tree = copy @tree
  apply(change, edit tree)
  @each_in(tree, visit)
}

inline fn Order.each_in<E>(self, tree: Tree, visit: fn(Int, Signed) fails E) fails E {
  proved require tree.is_sound() and follow_indexes(@places, @items, tree.places)

  var reader = Reader { cursor: tree.cursor(), run: no_run, end: 0 }
  for position in 0..@size { visit(position, @read_next(tree, edit reader, position)) }
}

// The run that's being read, and the position where it ends.
type Reader { cursor: Cursor, run: Run, end: Int }

spec fn Reader.is_at(self, position: Int, tree: Tree) -> Bool {
  start = @end - (@run.end - @run.start)
  tree.has_cursor_at(@cursor, @end)
    and @run.agrees_with(tree.places)
    and (position == @end or (@run.begins_at(start) and start <= position < @end))
}

inline fn Order.read_next(self, tree: Tree, edit reader: Reader, position: Int) -> Signed {
  proved require tree.is_sound() and follow_indexes(@places, @items, tree.places)
  proved require reader.is_at(position, tree)
  claim reader.is_at(position + 1, tree) and @has_at(position, result)

  if position == reader.end {
    reader.run = tree.next_run(edit reader.cursor, proof_only(position))
      else panic("every position is in a run")
    reader.end += reader.run.size()
  }

  @items[reader.run.index_at(position)].flipped(reader.run.flip)
}

inline fn Order.catch_up_for(edit self, id: Id) {
  if @pending is :nothing { return }
  @indexes.prefetch(id)
  @catch_up()
}

fn Order.catch_up(edit self) {
  proved require @has_right_lists() and @has_right_lengths()
  claim @is_caught_up() and @has_same_items_as(old self) and @places == old @places

  if @pending is :apply(change) { apply(change, edit @tree) }
  @pending = :nothing
  @finish_edit()
}

inline fn apply(change: Edit, edit tree: Tree) {
  proved require tree.is_sound() and change.suits(tree.size)
  claim tree.is_sound() and tree.places == change.applied_to(old tree.places)
  claim tree.keeps_totals_of(old tree)

  match change {
    :reverse(start, end) => tree.reverse(start, end)
    :exchange(start, middle, end) => tree.exchange(start, middle, end)
    :insert(start, end) => tree.insert(start, end - start)
  }
}

inline fn Order.finish_edit(edit self) {
  @recent = [no_run; 2]
  if @is_due_to_flatten() { @flatten() }
}

inline fn Order.is_due_to_flatten(self) -> Bool {
  @tree.run_count() + @walks / walks_per_run > min_run_limit + @items.size / items_per_run
}

// Writes the list out in its present order, so that it's one run again. It's written over the
// indexes, which have to be worked out again anyway, so no third list is needed.
fn Order.flatten(edit self) {
  proved require @is_caught_up() and @recent == [no_run; 2]
  claim @is_caught_up() and @has_same_items_as(old self) and @places == old @places

  layout.move_items(@tree, @items, edit @indexes)
  swap(edit @items, edit @indexes)
  layout.index_items(@items, edit @indexes)
  if edit @ruler is some(ruler) { ruler.follow(@items) }
  @tree.reset(@items.size)
  proof {
    // The tree has no totals now, so none disagrees with the new running sums.
    if @ruler is some(ruler) { no_totals_are_wrong(@tree, ruler.sums.numbers) }
    moving_repeats_none(old @items, old @indexes, @items, old @tree.places)
    moving_loses_none(old @items, old @indexes, @items, @indexes, old @tree.places)
    flattening_keeps_places(
      @places,
      old @items,
      old @indexes,
      @items,
      old @tree.places,
      @tree.places,
    )
  }

  @walks = 0
  @recent[@latest] = whole_list(@items.size)
}
