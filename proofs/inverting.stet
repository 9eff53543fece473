// Why a cut moves no base, and a reversal mirrors the offsets in its range.
part of flipseq

// How much an item adds to the length of a range.
spec fn Sequence.share_of(self, handle: Handle<T>, start: Int, end: Int) -> Int {
  if @place_of(handle) is some(place) and start <= place.position < end {
    @length_of(handle) else 0
  } else {
    0
  }
}

spec fn Sequence.span(self, start: Int, end: Int) -> Span {
  Span { places: @order.places, lengths: @order.lengths, start, end }
}

// Two ranges that have the same items are equally long, whatever order those are in.
proof fn same_items_same_length<T: Owned>(
  before: Sequence<T>,
  from: Int,
  to: Int,
  after: Sequence<T>,
  start: Int,
  end: Int,
) {
  require from <= to <= before.size(), start <= end <= after.size()
  require every handle: Handle<T> {
    before.share_of(handle, from, to) == after.share_of(handle, start, end)
  }

  claim after.length_before(end) - after.length_before(start)
    == before.length_before(to) - before.length_before(from)

  (a, b) = (before.span(from, to), after.span(start, end))
  prove every id in 0..max(a.places.size, b.places.size) { a.share_of(id) == b.share_of(id) } by {
    if a.share_of(id) != 0 {
      handle = before.store.handle_of(u32(id))
      prove before.share_of(handle, from, to) == a.share_of(id)
    } else if b.share_of(id) != 0 {
      handle = after.store.handle_of(u32(id))
      prove after.share_of(handle, start, end) == b.share_of(id)
    }
  }

  if a.places.size <= b.places.size {
    same_shares_same_length(a, b)
  } else {
    same_shares_same_length(b, a)
  }
}

// ## Cutting

// This far past the offset of the item at a position is strictly inside it.
spec fn Sequence.is_inside(self, position: Int, distance: Int) -> Bool {
  0 < distance < @length_before(position + 1) - @length_before(position)
}

// The two look the same, and so each position has the same offset in both.
spec fn Sequence.measures_the_same_as(self, other: Sequence<T>) -> Bool {
  @looks_the_same_as(other) and every gap: Int { @length_before(gap) == other.length_before(gap) }
}

// The cut is right about its item, and leaves some of it on each side.
spec fn Sequence.can_make(self, cut: Cut<T>) -> Bool {
  @is_true(cut.item)
    and cut.point > 0
    and cut.tail_length > 0
    and @length_of(cut.item.handle) is some(length)
    and length == cut.point + cut.tail_length
}

spec fn Sequence.offset_of_cut(self, cut: Cut<T>) -> Int {
  @length_before(cut.item.position)
    + if cut.item.facing == :forward { cut.point } else { cut.tail_length }
}

// There's a piece for each of the two offsets that's inside an item, in that order.
spec fn Sequence.is_cut_into(self, pieces: [Piece<T>], start: Int, end: Int) -> Bool {
  pieces.size == Int(@has_item_across(start)) + Int(@has_item_across(end))
    and (if @has_item_across(start) {
      pieces.first() is some(piece) and @is_cut_at(start, piece.source, piece.point)
    })
    and if @has_item_across(end) {
      pieces.last() is some(piece) and @is_cut_at(end, piece.source, piece.point)
    }
}

// The range from `first` up to `last` covers just the offsets from start to end, and the items at
// its edges aren't of length 0.
spec fn Sequence.has_range_over(self, first: Int, last: Int, start: Int, end: Int) -> Bool {
  0 <= first < last <= @size()
    and @length_before(first) == start < @length_before(first + 1)
    and @length_before(last - 1) < end == @length_before(last)
}

// An offset that's in or at the edge of the item at a position is inside no other.
proof fn only_one_item_is_across<T: Owned>(row: Sequence<T>, offset: Int, position: Int) {
  require row.length_before(position) <= offset <= row.length_before(position + 1)
  claim every handle: Handle<T> {
    if row.cover_of(handle) is some(cover) and cover.is_across(offset) {
      row.place_of(handle)?.position == position
        and row.is_inside(position, offset - row.length_before(position))
    }
  } by {
    own = row.place_of(handle)?.position else 0

    // An earlier item ends at or before the offset.
    offsets_never_fall(row, own + 1, position)

    // A later one starts at or after it.
    offsets_never_fall(row, position + 1, own)
  }
}

// The items with a stretch's first and last bases are in order, and no other can need a cut.
proof fn finding_the_ends<T: Owned>(row: Sequence<T>, start: Int, end: Int, first: Int, last: Int) {
  require start < end, 0 <= first < row.size(), 0 <= last < row.size()
  require row.length_before(first) <= start < row.length_before(first + 1)
  require row.length_before(last) < end <= row.length_before(last + 1)
  claim first <= last
  claim row.has_item_across(start) == (row.length_before(first) < start)
  claim row.has_item_across(end) == (end < row.length_before(last + 1))

  // If `last` came before `first`, the stretch would end before it starts.
  offsets_never_fall(row, last + 1, first)

  // Only the item at `first` can be across the start.
  only_one_item_is_across(row, start, first)
  some_item_is_across(row, start, first)

  // Only the one at `last` can be across the end.
  only_one_item_is_across(row, end, last)
  some_item_is_across(row, end, last)
}

// A position that takes up any offsets has an item.
proof fn some_item_is_across<T: Owned>(row: Sequence<T>, offset: Int, position: Int) {
  require 0 <= position < row.size()
  claim if row.length_before(position) < offset < row.length_before(position + 1) {
    row.has_item_across(offset)
  }

  offsets_add_up(row)
  if row.order.places.find_where(place => place.position == position) is some(id) {
    handle = row.store.handle_of(u32(id))
    prove row.cover_of(handle) is some(cover)
      and cover.low == row.length_before(position)
      and cover.high == row.length_before(position + 1)
  } else {
    passes_nothing(row.order.places, row.order.lengths, position)
  }
}

// The item that was across the offset is now two, and nothing else has changed.
spec fn Sequence.has_cut(self, earlier: Sequence<T>, offset: Int, new: Handle<T>) -> Bool {
  opaque
  @size() == earlier.size() + 1
    and @total_length() == earlier.total_length()
    and not earlier.has(new)
    and (every handle: Handle<T> {
      handle == new or identical(@get(handle), earlier.get(handle))
    })
    and every handle: Handle<T> {
      if earlier.cover_of(handle) is some(was) {
        @cover_of(handle) == was.piece_from(0, offset, offset)
          and if was.is_across(offset) {
            @cover_of(new) == was.piece_from(was.point_beyond(offset), offset, offset)
              and identical(@get(new), earlier.get(handle))
          }
      }
    }
}

// The positions have the offsets that they had, with one more just after `position`.
spec fn Sequence.has_new_gap(self, earlier: Sequence<T>, position: Int, offset: Int) -> Bool {
  @length_before(position + 1) == offset
    and (every gap in 0..=position { @length_before(gap) == earlier.length_before(gap) })
    and every gap in position + 2..=@size() {
      @length_before(gap) == earlier.length_before(gap - 1)
    }
}

proof fn cutting_keeps_offsets<T: Owned>(
  before: Sequence<T>,
  after: Sequence<T>,
  cut: Cut<T>,
  new: Handle<T>,
) {
  spec (item, offset) = (cut.item, before.offset_of_cut(cut))
  spec position = item.position + Int(item.facing == :forward)

  require before.can_make(cut), not before.has(new)
  require after.size() == before.size() + 1, after.total_length() == before.total_length()
  require after.place_of(new) == Place { position, facing: item.facing }
  require after.length_of(item.handle) == cut.point, after.length_of(new) == cut.tail_length
  require identical(after.get(new), before.get(item.handle))
  require every other: Handle<T> {
    other == new
      or (identical(after.get(other), before.get(other))
        and (other == item.handle or after.length_of(other) == before.length_of(other)))
  }

  require every other: Handle<T> {
    if before.place_of(other) is some(was) {
      after.place_of(other) == was.shifted(Int(was.position >= position))
    }
  }

  claim after.has_new_gap(before, item.position, offset) and after.has_cut(before, offset, new)

  offsets_add_up(before)
  offsets_add_up(after)
  each_item_has_its_own_position(before)
  prove every gap in 0..=item.position {
    after.length_before(gap) == before.length_before(gap)
  } by {
    same_items_same_length(before, 0, gap, after, 0, gap)
  }

  prove every gap in item.position + 2..=after.size() {
    after.length_before(gap) == before.length_before(gap - 1)
  } by {
    same_items_same_length(before, gap - 1, before.size(), after, gap, after.size())
  }

  only_one_item_is_across(before, offset, item.position)
}

// The items of `earlier` have been cut at start and end, into themselves and these pieces.
spec fn Sequence.is_cut_up(
  self,
  earlier: Sequence<T>,
  pieces: [Piece<T>],
  start: Int,
  end: Int,
) -> Bool {
  opaque
  @has_added(pieces, earlier)
    and (every handle: Handle<T> {
      if earlier.cover_of(handle) is some(was) {
        @cover_of(handle) == was.piece_from(0, start, end)
      }
    })
    and every piece in pieces {
      earlier.cover_of(piece.source) is some(was)
        and @cover_of(piece.handle) == was.piece_from(piece.point, start, end)
    }
}

// `before` is the original, after some lookups.
proof fn cutting_at_end<T: Owned>(
  original: Sequence<T>,
  before: Sequence<T>,
  after: Sequence<T>,
  pieces: [Piece<T>],
  end: Int,
) {
  require before.measures_the_same_as(original)
  require if pieces.first() is some(piece) {
    pieces.size == 1
      and original.is_cut_at(end, piece.source, piece.point)
      and after.has_cut(before, end, piece.handle)
  } else {
    identical(after, before) and not original.has_item_across(end)
  }

  claim after.is_cut_up(original, pieces, end, end)

  each_item_has_its_own_position(original)
  prove every handle: Handle<T> { before.cover_of(handle) == original.cover_of(handle) }
}

proof fn looking_keeps_cuts<T: Owned>(
  original: Sequence<T>,
  before: Sequence<T>,
  after: Sequence<T>,
  pieces: [Piece<T>],
  end: Int,
) {
  require before.is_cut_up(original, pieces, end, end), after.measures_the_same_as(before)
  claim after.is_cut_up(original, pieces, end, end)

  each_item_has_its_own_position(before)
}

// If both offsets are in one item that faces backward, this cut goes through the last one's piece.
// `before` is `half_cut`, after a lookup.
proof fn cutting_at_start<T: Owned>(
  original: Sequence<T>,
  half_cut: Sequence<T>,
  before: Sequence<T>,
  after: Sequence<T>,
  earlier: [Piece<T>],
  front: Cut<T>?,
  pieces: [Piece<T>],
  start: Int,
  end: Int,
) {
  require start < end, earlier.size <= 1, half_cut.is_cut_up(original, earlier, end, end)
  require before.measures_the_same_as(half_cut)
  require if earlier.first() is some(piece) {
    original.is_cut_at(end, piece.source, piece.point)
  } else {
    not original.has_item_across(end)
  }

  require if front is some(cut) {
    before.is_cut_at(start, cut.item.handle, cut.point)
      and pieces.first() is some(piece)
      and pieces == [piece] + earlier
      and piece
        == Piece { handle: piece.handle, source: cut.item.handle, point: cut.point }.as_before(
          earlier
        )
      and after.has_cut(before, start, piece.handle)
  } else {
    pieces == earlier and identical(after, before) and not original.has_item_across(start)
  }

  claim after.is_cut_up(original, pieces, start, end) and original.is_cut_into(pieces, start, end)

  looking_keeps_cuts(original, half_cut, before, earlier, end)
  if front is none { return }
  each_item_has_its_own_position(before)
  piece = pieces[0]
  prove original.is_cut_at(start, piece.source, piece.point)
  if earlier.first() is some(other) {
    no_offset_is_shared(original, end, other.source)
    prove before.cover_of(piece.source) is some(a)
      and before.cover_of(other.handle) is some(b)
      and (a.is_across(start) or (b.is_across(start) and other.source == piece.source))
  } else {
    prove before.cover_of(piece.source) is some(a) and a.is_across(start)
  }

  prove after.has_added(pieces, original)
}

// ## Reversing

proof fn reversal_inverts_covers<T: Owned>(
  before: Sequence<T>,
  after: Sequence<T>,
  first: Int,
  last: Int,
  start: Int,
  end: Int,
) {
  require before.has_range_over(first, last, start, end), after.has_same_items_as(before)
  require every handle: Handle<T> {
    if before.place_of(handle) is some(was) {
      after.place_of(handle)
        == if first <= was.position < last {
          Place { position: last - 1 - (was.position - first), facing: opposite(was.facing) }
        } else {
          was
        }
    }
  }

  claim every handle: Handle<T> {
    if before.cover_of(handle) is some(was) { after.cover_of(handle) == was.inverted(start, end) }
  } by {
    offsets_add_up(before)
    offsets_add_up(after)
    each_item_has_its_own_position(before)
    position = before.place_of(handle)?.position else 0
    if first <= position < last {
      same_items_same_length(before, 0, first, after, 0, first)
      same_items_same_length(before, position + 1, last, after, first, first + last - 1 - position)

      // It ends after the start and begins before the end, so it counts as inside.
      offsets_never_fall(before, first + 1, position + 1)
      offsets_never_fall(before, position, last - 1)
    } else {
      same_items_same_length(before, 0, position, after, 0, position)
    }
  }
}
