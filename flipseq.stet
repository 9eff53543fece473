// A sequence that reverses, rotates and moves any range in amortized logarithmic time, and can tell
// where an item is now and which way it faces.
//
// Positions count from 0, and a range runs from start up to but not including end. A lookup may
// reshape the tree behind the sequence, so it takes `edit self`, but it changes nothing you can
// see.
//
// Each item has a length, and its offset is the sum of the lengths before it. It covers as many
// offsets as its length, starting there.
//
// Each call begins with its claims, which are proved. vocabulary.stet defines their words. If you
// add a call, add it to every_call.stet too, so that the rules about all calls cover it.
pub module

import ./order { Order, no_position_is_shared }
import ./slots { Slots }
import ./splay/frame { Flip, Signed }
import ./splay/offsets { Span, passes_nothing, same_shares_same_length }

part cutting, vocabulary, proofs/sequence, proofs/inverting

// The most items that a sequence can hold, which is 2^31 - 1.
pub const max_size = order.max_size

// The most that the items' lengths can add up to, which is 10^18.
pub const max_total_length = 1_000_000_000_000_000_000

pub type Facing = forward | backward

// Refers to an item, wherever it goes, and to nothing once it's removed. It's good for the sequence
// that it came from and for later copies of that. Nothing ties it to them, so in any other sequence
// it may find an unrelated item.
pub type Handle<T> = slots.Handle<T>

// An item, and where it was when you asked.
pub data Item<T> { handle: Handle<T>, position: Int, facing: Facing }

// A point of an item. Points count from 0 at the item's own head, which is at the lowest offset
// that it covers if it faces forward, and at the highest if it faces backward.
pub data Spot<T> { item: Item<T>, point: Int }

// What an item is built from.
pub data Entry<T: Owned> { value: T, length: Int = 1, facing: Facing = :forward }

// A new item that was cut from `source`. Its point 0 is what was `point` of that before the call.
pub data Piece<T> { handle: Handle<T>, source: Handle<T>, point: Int }

// Why a call was refused. A refused call changes nothing.
pub type Refusal = out_of_range | inside_moved_range | no_such_item | full | bad_length

Refusal is Shown {
  fn text(self) -> Text {
    match self {
      :out_of_range => "a position or an offset is outside the sequence"
        + ", or a range ends before it starts, or a point is outside its item"
      :inside_moved_range => "a range can't be moved to a place inside itself"
      :no_such_item => "a handle's item isn't in the sequence"
      :full => "a sequence can't hold more than {max_size} items"
      :bad_length => "a length is negative, or would take the total above {max_total_length}"
    }
  }
}

pub type Sequence<T: Owned> { order: Order, store: Slots<T> }
  claim @order.is_valid() and @order.places.size == @store.numbers_given() <= max_size

  // The items in the order are just those that have a value.
  claim every id in 0..@store.numbers_given() { @store.has_value(id) != @order.is_parked(id) }

  // A removed item's length leaves with it, and the others never add up to more than the limit.
  claim @order.has_settled_lengths() and @order.total_length() <= max_total_length

  // No call brings a removed item's handle back to life. proved.stet covers `get`.
  claim every pub method except [get] { @revives_nothing_of(old self) }

pub fn Sequence.new() -> Sequence<T> {
  claim result.size() == 0 and every handle: Handle<T> { not result.has(handle) }
  claim result.total_length() == 0

  Sequence { order: Order.new(0), store: Slots.of([]) }
}

// Returns a sequence of these values, all facing forward and of length 1. It takes linear time.
pub fn Sequence.of(take values: List<T>) -> Sequence<T> fails Refusal {
  claim fails == (old values.size > max_size)
  claim if succeeds { result.size() == result.total_length() == old values.size }
  claim if succeeds {
    every handle: Handle<T> {
      if result.place_of(handle) is some(place) {
        place.facing == :forward
          and identical(result.get(handle), some(values[place.position]))
          and result.length_of(handle) == 1
      }
    }
  }

  if values.size > max_size { fail :full }
  Sequence { order: Order.new(values.size), store: Slots.of(values) }
}

// Returns a sequence of values that each have their own length and facing. It takes linear time.
pub fn Sequence.of_entries(take entries: List<Entry<T>>) -> Sequence<T> fails Refusal {
  spec given = old entries
  claim if given.size > max_size {
    fails :full
  } else if given.any(entry => entry.length < 0)
      or given.sum(entry => entry.length) > max_total_length {
    fails :bad_length
  } else {
    succeeds
  }

  claim if succeeds { result.is_made_of(given) }

  if entries.size > max_size { fail :full }
  var sequence = Sequence<T>.new()
  for done, entry in take entries {
    invariant sequence.is_made_of(given[..done]) and sequence.store.numbers_given() <= done

    proof each_item_has_its_own_position(sequence)
    _ = sequence.push(take entry.value, entry.facing, entry.length)
  }

  sequence
}

pub fn Sequence.size(self) -> Size { @order.size }

pub fn Sequence.is_empty(self) -> Bool {
  claim result == (@size() == 0)

  // A caller who's told that it's empty overlooks no item.
  claim if result {
    every handle: Handle<T> { not @has(handle) }
  }

  proof each_item_has_its_own_position(self)
  @size() == 0
}

// Returns an item's value, which you can change in place. It takes constant time.
pub inline fn Sequence.get(self, handle: Handle<T>) -> edit T? { @store.get(handle) }

pub inline fn Sequence.has(self, handle: Handle<T>) -> Bool { @get(handle) is not none }

// Returns the item at a position, or none if that's outside the sequence.
pub inline fn Sequence.at(edit self, position: Int) -> Item<T>? {
  claim (result is not none) == (0 <= position < old @size())
  claim if result is some(item) { item.position == position and @is_true(item) }
  claim @looks_the_same_as(old self)

  if not 0 <= position < @size() { return none }
  @item_for(position, @order.at(position))
}

inline fn Sequence.item_for(self, position: Int, id: Signed) -> Item<T> {
  Item { handle: @store.handle_of(u32(id.number())), position, facing: facing_of_flip(id.flip()) }
}

// Returns an item's position and facing, or none if it has been removed.
pub inline fn Sequence.locate(edit self, handle: Handle<T>) -> Item<T>? {
  claim (result is not none) == (old self).has(handle)
  claim if result is some(item) { item.handle == handle and @is_true(item) }
  claim @looks_the_same_as(old self)

  if not @has(handle) { return none }
  found = @find(handle)
  Item { handle, position: found.number(), facing: facing_of_flip(found.flip()) }
}

inline fn Sequence.find(edit self, handle: Handle<T>) -> Signed {
  proved require @has(handle)
  claim @place_of(handle)
    == Place { position: result.number(), facing: facing_of_flip(result.flip()) }
  claim @looks_the_same_as(old self)

  @order.locate(handle.id, id => @store.prefetch(id))
}

pub inline fn Sequence.position_of(edit self, handle: Handle<T>) -> Int? {
  claim result == @place_of(handle)?.position
  claim @looks_the_same_as(old self)

  if @has(handle) { @find(handle).number() } else { none }
}

pub fn Sequence.facing_of(edit self, handle: Handle<T>) -> Facing? {
  claim result == @place_of(handle)?.facing
  claim @looks_the_same_as(old self)

  @locate(handle)?.facing
}

// Whether an item lies strictly between two others, which may be given in either order.
pub fn Sequence.is_between(edit self, item: Handle<T>, a: Handle<T>, b: Handle<T>) -> Bool
    fails Refusal {
  claim if [item, a, b].all(each => (old self).has(each)) { succeeds } else { fails :no_such_item }
  claim if succeeds {
    result == (@are_in_order(a, item, b) or @are_in_order(b, item, a))
  }

  claim @looks_the_same_as(old self)

  (at, from, to) = @positions_of(item, a, b)
  min(from, to) < at < max(from, to)
}

// Whether you pass an item on the way from a to b, going toward the end and then around from the
// front, as on a closed route. You pass neither a nor b, and nothing at all if they're the same.
pub fn Sequence.is_on_the_way(edit self, item: Handle<T>, a: Handle<T>, b: Handle<T>) -> Bool
    fails Refusal {
  claim if [item, a, b].all(each => (old self).has(each)) { succeeds } else { fails :no_such_item }
  claim if succeeds {
    result == (@are_in_order(a, item, b) or @are_in_order(item, b, a) or @are_in_order(b, a, item))
  }

  claim @looks_the_same_as(old self)

  (at, from, to) = @positions_of(item, a, b)
  if from <= to { from < at < to } else { from < at or at < to }
}

fn Sequence.positions_of(edit self, a: Handle<T>, b: Handle<T>, c: Handle<T>) -> (Int, Int, Int) {
  if not (@has(a) and @has(b) and @has(c)) { fail Refusal.no_such_item }
  (@find(a).number(), @find(b).number(), @find(c).number())
}

// Returns an item's length, or none if it has been removed. It takes constant time.
pub inline fn Sequence.length_of(self, handle: Handle<T>) -> Int? {
  claim (result is not none) == @has(handle)

  if @has(handle) { @order.length_of(handle.id) } else { none }
}

pub inline fn Sequence.total_length(self) -> Int { @order.total_length() }

pub fn Sequence.set_length(edit self, handle: Handle<T>, length: Int) fails Refusal {
  spec total = old @total_length() - ((old self).length_of(handle) else 0) + length
  claim if not (old self).has(handle) {
    fails :no_such_item
  } else if length < 0 or total > max_total_length {
    fails :bad_length
  } else {
    succeeds
  }

  claim if fails {
    identical(self, old self)
  } else {
    @length_of(handle) == length and @total_length() == total
  }

  claim @size() == old @size() and @has_other_lengths_of(old self, except: handle)
  claim every each: Handle<T> {
    identical(@get(each), (old self).get(each)) and @place_of(each) == (old self).place_of(each)
  }

  replaced = @length_of(handle) else fail :no_such_item
  @check_length(length, replaced)
  @order.set_length(handle.id, length)
}

inline fn Sequence.check_length(self, length: Int, replaced: Int) {
  if not 0 <= length <= max_total_length - (@total_length() - replaced) { fail Refusal.bad_length }
}

// Returns the total length of the items in a range.
pub fn Sequence.range_length(edit self, start: Int, end: Int) -> Int fails Refusal {
  claim if 0 <= start <= end <= old @size() { succeeds } else { fails :out_of_range }
  claim if succeeds { result == @length_before(end) - @length_before(start) }
  claim @looks_the_same_as(old self)

  @check_range(start, end)
  @order.offset_at(end) - @order.offset_at(start)
}

// Returns the sum of the lengths before an item, or none if it has been removed.
pub fn Sequence.offset_of(edit self, handle: Handle<T>) -> Int? {
  claim if @place_of(handle) is some(place) {
    result is some(offset) and offset == @length_before(place.position)
  } else {
    result is none
  }

  claim @looks_the_same_as(old self)

  position = try @position_of(handle)
  @order.offset_at(position)
}

// Returns the item and the point that are at an offset, or none if no item covers it.
pub fn Sequence.at_offset(edit self, offset: Int) -> Spot<T>? {
  claim (result is not none) == (0 <= offset < old @total_length())
  claim if result is some(spot) {
    @is_true(spot.item) and @has_point_at(offset, spot.item.handle, spot.point)
  }

  claim @looks_the_same_as(old self)

  if not 0 <= offset < @total_length() { return none }
  (position, distance) = @order.position_at(offset)
  item = @item_for(position, @order.at(position))
  proof order.offsets_add_up(@order)
  Spot { item, point: from_head(distance, item.facing, @order.length_of(item.handle.id)) }
}

// Returns the offset at which a point of an item lies.
pub fn Sequence.offset_of_point(edit self, handle: Handle<T>, point: Int) -> Int fails Refusal {
  claim match (old self).length_of(handle) {
    none => fails :no_such_item
    some(length) => if 0 <= point < length { succeeds } else { fails :out_of_range }
  }

  claim if succeeds { @has_point_at(result, handle, point) }
  claim @looks_the_same_as(old self)

  length = @length_of(handle) else fail :no_such_item
  if not 0 <= point < length { fail :out_of_range }
  found = @find(handle)
  proof order.offsets_add_up(@order)
  @order.offset_at(found.number()) + from_head(point, facing_of_flip(found.flip()), length)
}

// Turns a distance from an item's offset into a point, or a point into that distance.
fn from_head(distance: Int, facing: Facing, length: Int) -> Int {
  if facing == :forward { distance } else { length - 1 - distance }
}

// Adds an item just before the one that's now at a position, or at the end if that's the size.
pub fn Sequence.insert(
  edit self,
  position: Int,
  take value: T,
  facing: Facing = :forward,
  length: Int = 1,
) -> Handle<T> fails Refusal {
  claim if not 0 <= position <= old @size() {
    fails :out_of_range
  } else if old @store.is_full() {
    fails :full
  } else if length < 0 or old @total_length() + length > max_total_length {
    fails :bad_length
  } else {
    succeeds
  }

  claim if fails { identical(self, old self) } else { @size() == old @size() + 1 }
  claim if succeeds {
    identical(@get(result), some(old value)) and not (old self).has(result)
  }

  claim if succeeds {
    every other: Handle<T> {
      other == result or identical(@get(other), (old self).get(other))
    }
  }

  claim if succeeds { @has_added_length(old self, result, length) }
  claim if succeeds { @place_of(result) == Place { position, facing } }
  claim if succeeds {
    every other: Handle<T> {
      if (old self).place_of(other) is some(was) {
        @place_of(other) == was.shifted(Int(was.position >= position))
      }
    }
  }

  @check_range(position, position)
  if @store.is_full() { fail :full }
  @check_length(length, replaced: 0)
  handle = @store.add(value)
  @order.insert(position, handle.id, flip: if facing == :backward { -1 } else { 0 }, length)
  handle
}

// Adds an item at the end.
pub fn Sequence.push(
  edit self,
  take value: T,
  facing: Facing = :forward,
  length: Int = 1,
) -> Handle<T> fails Refusal {
  claim if old @store.is_full() {
    fails :full
  } else if length < 0 or old @total_length() + length > max_total_length {
    fails :bad_length
  } else {
    succeeds
  }

  claim if fails { identical(self, old self) } else { @has_added_length(old self, result, length) }
  claim if succeeds {
    @place_of(result) == Place { position: old @size(), facing }
      and identical(@get(result), some(old value))
      and not (old self).has(result)
      and @size() == old @size() + 1
  }

  claim if succeeds {
    every other: Handle<T> {
      other == result
        or (identical(@get(other), (old self).get(other))
          and @place_of(other) == (old self).place_of(other))
    }
  }

  @insert(@size(), value, facing, length)
}

// Takes an item out and returns its value, or returns none if it had already been removed.
pub fn Sequence.remove(edit self, handle: Handle<T>) -> T? {
  claim identical(result, (old self).get(handle)) and not @has(handle)
  claim @size() == old @size() - Int(result is not none)
  claim every other: Handle<T> {
    other == handle or identical(@get(other), (old self).get(other))
  }

  claim @has_other_lengths_of(old self, except: handle)
  claim @total_length() == old @total_length() - ((old self).length_of(handle) else 0)
  claim if result is none { identical(self, old self) } else { @has_expired(handle) }
  claim every other: Handle<T> {
    if (old self).place_of(handle) is some(gap)
        and (old self).place_of(other) is some(was)
        and other != handle {
      @place_of(other) == was.shifted(-Int(was.position > gap.position))
    }
  }

  proof no_position_is_shared(@order)
  value = try @store.remove(handle)
  @order.remove(handle.id)
  value
}

// Reverses the order of a range, and turns each of its items to face the other way.
pub fn Sequence.reverse(edit self, start: Int, end: Int) fails Refusal {
  claim if 0 <= start <= end <= old @size() { succeeds } else { fails :out_of_range }
  claim if fails { identical(self, old self) }
  claim @has_same_items_as(old self)
  claim if succeeds {
    every handle: Handle<T> {
      if (old self).place_of(handle) is some(was) {
        @place_of(handle)
          == if start <= was.position < end {
            Place { position: end - 1 - (was.position - start), facing: opposite(was.facing) }
          } else {
            was
          }
      }
    }
  }

  @check_range(start, end)
  @order.reverse(start, end)
}

// Reverses the stretch between two offsets, after cutting any item that either is strictly inside.
// The piece with an item's head is still that item. The others are new, and are returned in the
// order in which they lay before the reversal. An item of length 0 at either offset stays as it is.
pub fn Sequence.invert<T: Owned + Copy>(edit self, start: Int, end: Int) -> List<Piece<T>>
    fails Refusal {
  spec cuts_start = start < end and (old self).has_item_across(start)
  spec cuts_end = start < end and (old self).has_item_across(end)
  claim if not 0 <= start <= end <= old @total_length() {
    fails :out_of_range
  } else if Int(cuts_start) + Int(cuts_end) > old @store.room() {
    fails :full
  } else {
    succeeds and result.size == Int(cuts_start) + Int(cuts_end)
  }

  claim if fails or start == end { @looks_the_same_as(old self) }
  claim if succeeds and cuts_start {
    result.first() is some(piece) and (old self).is_cut_at(start, piece.source, piece.point)
  }

  claim if succeeds and cuts_end {
    result.last() is some(piece) and (old self).is_cut_at(end, piece.source, piece.point)
  }

  claim if succeeds { @has_added(result, old self) }
  claim if succeeds and start < end {
    every handle: Handle<T> {
      if (old self).cover_of(handle) is some(was) {
        @cover_of(handle) == was.piece_from(0, start, end).inverted(start, end)
      }
    }
  }

  claim if succeeds {
    every piece in result {
      (old self).cover_of(piece.source) is some(was)
        and @cover_of(piece.handle) == was.piece_from(piece.point, start, end).inverted(start, end)
    }
  }

  if not 0 <= start <= end <= @total_length() { fail :out_of_range }
  if start == end { return [] }
  stretch = @cut_out(start, end)
  spec cut_up = self
  @reverse(stretch.start, stretch.end)
  proof reversal_inverts_covers(cut_up, self, stretch.start, stretch.end, start, end)
  stretch.pieces
}

// Moves a range to just before the item that's now at `to`, or to the end if `to` is the size.
// Returns the position where the range then starts. Facings don't change.
pub fn Sequence.move(edit self, start: Int, end: Int, to: Int) -> Int fails Refusal {
  claim if not (0 <= start <= end <= old @size() and 0 <= to <= old @size()) {
    fails :out_of_range
  } else if start < to < end {
    fails :inside_moved_range
  } else {
    succeeds
  }

  claim if fails { identical(self, old self) }
  claim @has_same_items_as(old self)

  // The range comes after those of the other items that were before `to`.
  claim if succeeds { result == min(to, start) + max(to - end, 0) }

  // The range keeps its order, and so do the other items, which close up and then make room for it.
  claim if succeeds {
    every handle: Handle<T> {
      if (old self).place_of(handle) is some(was) {
        closed_up = was.shifted(if was.position >= end { start - end } else { 0 })
        @place_of(handle)
          == if start <= was.position < end {
            was.shifted(result - start)
          } else {
            closed_up.shifted(if was.position >= to { end - start } else { 0 })
          }
      }
    }
  }

  @check_range(start, end)
  @check_range(to, to)
  if start < to < end { fail :inside_moved_range }
  if to <= start {
    @order.exchange(to, start, end)
    to
  } else {
    @order.exchange(start, end, to)
    to - (end - start)
  }
}

// Moves the first `count` items of a range to its end. A negative count goes the other way, and
// one that's larger than the range wraps around. Facings don't change.
pub fn Sequence.rotate(edit self, start: Int, end: Int, count: Int) fails Refusal {
  claim if 0 <= start <= end <= old @size() { succeeds } else { fails :out_of_range }
  claim if fails { identical(self, old self) }
  claim @has_same_items_as(old self)
  claim if succeeds {
    every handle: Handle<T> {
      if (old self).place_of(handle) is some(was) {
        @place_of(handle)
          == if start <= was.position < end {
            Place { ..was, position: start + (was.position - start - count).floor_mod(end - start) }
          } else {
            was
          }
      }
    }
  }

  @check_range(start, end)
  if start == end { return }
  proof rotation_wraps_once(count, end - start)
  @order.exchange(start, start + count.floor_mod(end - start), end)
}

fn Sequence.check_range(self, start: Int, end: Int) {
  if not 0 <= start <= end <= @size() { fail Refusal.out_of_range }
}

// Calls visit with each item and its value, from first to last, in linear time. It stops at the
// first call that fails. It's inline so that a proof can follow visit into the loop.
pub inline fn Sequence.each<T: Owned, E>(self, visit: fn(Item<T>, T) fails E) fails E {
  @order.each((position, id) => {
    item = @item_for(position, id)
    visit(item, @value_of(item.handle))
  })
}

inline fn Sequence.value_of(self, handle: Handle<T>) -> read T {
  @get(handle) else panic("every item in the order has a value")
}

// Returns the handles, from first to last.
pub fn Sequence.handles(self) -> List<Handle<T>> {
  claim result.size == @size() and @starts_with(result)

  var handles = List<Handle<T>>()
  handles.reserve_exact(@size())
  @order.each((position, id) => {
    invariant handles.size == position and @starts_with(handles)

    handles.push(@item_for(position, id).handle)
  })

  handles
}

// Returns copies of the values, from first to last.
pub fn Sequence.values<T: Owned + Copy>(self) -> List<T> {
  claim result.size == @size() and @starts_with_values(result)

  proof each_item_has_its_own_position(self)
  var values = List<T>()
  values.reserve_exact(@size())
  @order.each((position, id) => {
    invariant values.size == position and @starts_with_values(values)

    values.push(@value_of(@item_for(position, id).handle))
  })

  values
}

fn facing_of_flip(flip: Flip) -> Facing {
  if flip != 0 { :backward } else { :forward }
}
