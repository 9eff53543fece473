// Cuts the items that an inversion's offsets fall inside, so that what's left to do is a reversal.
part of flipseq

// The range of positions that covers a stretch of offsets, and the pieces that were cut to make it.
data Stretch<T> { start: Int, end: Int, pieces: List<Piece<T>> }

// Makes any cuts that two offsets need, or none at all if there isn't room for them.
inline fn Sequence.cut_out<T: Owned + Copy>(edit self, start: Int, end: Int) -> Stretch<T>
    fails Refusal {
  spec needed = Int((old self).has_item_across(start)) + Int((old self).has_item_across(end))
  proved require 0 <= start < end <= @total_length()
  claim if needed > old @store.room() { fails :full } else { succeeds }
  claim if fails { @looks_the_same_as(old self) }
  claim if succeeds {
    (old self).is_cut_into(result.pieces, start, end)
      and @is_cut_up(old self, result.pieces, start, end)
      and @has_range_over(result.start, result.end, start, end)
  }

  (first, to_start) = @order.position_at(start)
  (last, to_last_base) = @order.position_at(end - 1)
  back = @plan_cut(last, to_last_base + 1)
  front_cuts = Int(to_start > 0)
  proof finding_the_ends(old self, start, end, first, last)
  if front_cuts + Int(back is not none) > @store.room() { fail :full }

  // A cut moves no position before it, so the one at the back is made first.
  var pieces = List<Piece<T>>()
  spec uncut = self
  if back is some(cut) { pieces.push(@make_cut(cut)) }
  proof cutting_at_end(old self, uncut, self, pieces, end)

  // The front cut is planned only now, since the back one may have changed its item.
  spec (half_cut, back_pieces) = (self, pieces)
  front = @plan_cut(first, to_start)
  spec planned = self
  if front is some(cut) { pieces.insert(0, @make_cut(cut).as_before(pieces)) }
  proof cutting_at_start(old self, half_cut, planned, self, back_pieces, front, pieces, start, end)

  // The range takes in `last`. A cut at the front puts one more item before the stretch, so it
  // moves both ends along by one. A cut at the back only puts one more after it.
  Stretch { start: first + front_cuts, end: last + 1 + front_cuts, pieces }
}

// A cut just before one of an item's points. The tail is what lies from there on.
data Cut<T> { item: Item<T>, point: Int, tail_length: Int }

// Returns the cut that's this far past the offset of the item at a position, or none if that's at
// one of the item's edges.
fn Sequence.plan_cut(edit self, position: Int, distance: Int) -> Cut<T>? {
  proved require 0 <= position < @size()
  claim @measures_the_same_as(old self) and @store.room() == old @store.room()
  claim (result is not none) == @is_inside(position, distance)
  claim if result is some(cut) {
    cut.item.position == position
      and @can_make(cut)
      and @offset_of_cut(cut) == @length_before(position) + distance
  }

  item = @item_for(position, @order.at(position))
  proof offsets_add_up(self)
  length = @order.length_of(item.handle.id)
  if not 0 < distance < length { return none }
  point = if item.facing == :forward { distance } else { length - distance }
  Cut { item, point, tail_length: length - point }
}

// Shortens an item to its head, and puts its tail beside it as a new item, so that no base moves.
fn Sequence.make_cut<T: Owned + Copy>(edit self, cut: Cut<T>) -> Piece<T> fails Refusal {
  spec offset = (old self).offset_of_cut(cut)
  proved require @can_make(cut) and @store.room() > 0
  claim succeeds and result.source == cut.item.handle and result.point == cut.point
  claim @store.room() == old @store.room() - 1
  claim if succeeds { @has_cut(old self, offset, result.handle) }
  claim @has_new_gap(old self, cut.item.position, offset)

  item = cut.item
  tail_position = item.position + Int(item.facing == :forward)

  // Shortening it first keeps the total within its limit.
  @set_length(item.handle, cut.point)

  // The item is in the sequence, so the tail's position is too. Without this, the search is long.
  proof each_item_has_its_own_position(old self)
  handle = @insert(tail_position, @value_of(item.handle), item.facing, cut.tail_length)
  proof cutting_keeps_offsets(old self, self, cut, handle)
  Piece { handle, source: item.handle, point: cut.point }
}

// If both offsets are in one item that faces backward, the second cut goes through the first one's
// piece. This gives the second piece its source and point as they were before either cut.
fn Piece.as_before(self, earlier: [Piece<T>]) -> Piece<T> {
  if earlier.first() is some(parent) and parent.handle == @source {
    Piece { handle: @handle, source: parent.source, point: parent.point + @point }
  } else {
    self
  }
}
