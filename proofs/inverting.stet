// Why a cut moves no base, and a reversal mirrors the offsets in its range.
part of flipseq

// How much an item adds to the length of a range.
spec fn Sequence.share_of(self, handle: Handle<T>, start: Int, end: Int) -> Int {
  if @place_of(handle) is some(place) and start <= place.position < end {
    @length_of(handle) else 0
  } else {
    0
  }
}

spec fn Sequence.span(self, start: Int, end: Int) -> Span {
  Span { places: @order.places, lengths: @order.lengths, start, end }
}

// Two ranges that have the same items are equally long, whatever order those are in.
proof fn same_items_same_length<T: Owned>(
  before: Sequence<T>,
  from: Int,
  to: Int,
  after: Sequence<T>,
  start: Int,
  end: Int,
) {
  require from <= to <= before.size(), start <= end <= after.size()
  require every handle: Handle<T> {
    before.share_of(handle, from, to) == after.share_of(handle, start, end)
  }

  claim after.length_before(end) - after.length_before(start)
    == before.length_before(to) - before.length_before(from)

  (a, b) = (before.span(from, to), after.span(start, end))
  prove every id in 0..max(a.places.size, b.places.size) { a.share_of(id) == b.share_of(id) } by {
    if a.share_of(id) != 0 {
      handle = before.store.handle_of(u32(id))
      prove before.share_of(handle, from, to) == a.share_of(id)
    } else if b.share_of(id) != 0 {
      handle = after.store.handle_of(u32(id))
      prove after.share_of(handle, start, end) == b.share_of(id)
    }
  }

  if a.places.size <= b.places.size {
    same_shares_same_length(a, b)
  } else {
    same_shares_same_length(b, a)
  }
}

// ## Cutting

// This far past the offset of the item at a position is strictly inside it.
spec fn Sequence.is_inside(self, position: Int, distance: Int) -> Bool {
  0 < distance < @length_before(position + 1) - @length_before(position)
}

// An offset that's in or at the edge of the item at a position is inside no other.
proof fn only_one_item_is_across<T: Owned>(row: Sequence<T>, offset: Int, position: Int) {
  require row.length_before(position) <= offset <= row.length_before(position + 1)
  claim every handle: Handle<T> {
    if row.cover_of(handle) is some(cover) and cover.is_across(offset) {
      row.place_of(handle)?.position == position
        and row.is_inside(position, offset - row.length_before(position))
    }
  } by {
    own = row.place_of(handle)?.position else 0

    // An earlier item ends at or before the offset.
    offsets_never_fall(row, own + 1, position)

    // A later one starts at or after it.
    offsets_never_fall(row, position + 1, own)
  }
}

// The item that was across the offset is now two, and nothing else has changed.
spec fn Sequence.has_cut(self, earlier: Sequence<T>, offset: Int, new: Handle<T>) -> Bool {
  opaque
  @size() == earlier.size() + 1
    and @total_length() == earlier.total_length()
    and not earlier.has(new)
    and (every handle: Handle<T> {
      handle == new or identical(@get(handle), earlier.get(handle))
    })
    and every handle: Handle<T> {
      if earlier.cover_of(handle) is some(was) {
        @cover_of(handle) == was.piece_from(0, offset, offset)
          and if was.is_across(offset) {
            @cover_of(new) == was.piece_from(was.point_beyond(offset), offset, offset)
              and identical(@get(new), earlier.get(handle))
          }
      }
    }
}

// The positions have the offsets that they had, with one more just after `position`.
spec fn Sequence.has_new_gap(self, earlier: Sequence<T>, position: Int, offset: Int) -> Bool {
  @length_before(position + 1) == offset
    and (every gap in 0..=position { @length_before(gap) == earlier.length_before(gap) })
    and every gap in position + 2..=@size() {
      @length_before(gap) == earlier.length_before(gap - 1)
    }
}

proof fn cutting_keeps_offsets<T: Owned>(
  before: Sequence<T>,
  after: Sequence<T>,
  item: Item<T>,
  new: Handle<T>,
  distance: Int,
) {
  spec offset = before.length_before(item.position) + distance
  spec length = before.length_of(item.handle) else 0
  spec kept = if item.facing == :forward { distance } else { length - distance }
  spec position = item.position + Int(item.facing == :forward)

  require before.is_true(item), 0 < distance < length, not before.has(new)
  require after.size() == before.size() + 1, after.total_length() == before.total_length()
  require after.place_of(new) == Place { position, facing: item.facing }
  require after.length_of(item.handle) == kept, after.length_of(new) == length - kept
  require identical(after.get(new), before.get(item.handle))
  require every other: Handle<T> {
    other == new
      or (identical(after.get(other), before.get(other))
        and (other == item.handle or after.length_of(other) == before.length_of(other)))
  }

  require every other: Handle<T> {
    if before.place_of(other) is some(was) {
      after.place_of(other) == was.shifted(Int(was.position >= position))
    }
  }

  claim after.has_new_gap(before, item.position, offset) and after.has_cut(before, offset, new)

  offsets_add_up(before)
  offsets_add_up(after)
  each_item_has_its_own_position(before)
  prove every gap in 0..=item.position {
    after.length_before(gap) == before.length_before(gap)
  } by {
    same_items_same_length(before, 0, gap, after, 0, gap)
  }

  prove every gap in item.position + 2..=after.size() {
    after.length_before(gap) == before.length_before(gap - 1)
  } by {
    same_items_same_length(before, gap - 1, before.size(), after, gap, after.size())
  }

  only_one_item_is_across(before, offset, item.position)
}

// The items of `earlier` have been cut at start and end, into themselves and these pieces.
spec fn Sequence.is_cut_up(
  self,
  earlier: Sequence<T>,
  pieces: [Piece<T>],
  start: Int,
  end: Int,
) -> Bool {
  opaque
  @has_added(pieces, earlier)
    and (every handle: Handle<T> {
      if earlier.cover_of(handle) is some(was) {
        @cover_of(handle) == was.piece_from(0, start, end)
      }
    })
    and every piece in pieces {
      earlier.cover_of(piece.source) is some(was)
        and @cover_of(piece.handle) == was.piece_from(piece.point, start, end)
    }
}

// `before` is the original, after some lookups.
proof fn cutting_at_end<T: Owned>(
  original: Sequence<T>,
  before: Sequence<T>,
  after: Sequence<T>,
  pieces: [Piece<T>],
  end: Int,
) {
  require before.looks_the_same_as(original)
  require every gap: Int { before.length_before(gap) == original.length_before(gap) }
  require if pieces.first() is some(piece) {
    pieces.size == 1
      and original.is_cut_at(end, piece.source, piece.point)
      and after.has_cut(before, end, piece.handle)
  } else {
    identical(after, before) and not original.has_item_across(end)
  }

  claim after.is_cut_up(original, pieces, end, end)

  each_item_has_its_own_position(original)
  prove every handle: Handle<T> { before.cover_of(handle) == original.cover_of(handle) }
}

// If both offsets are in one item that faces backward, this cut goes through the last one's piece.
proof fn cutting_at_start<T: Owned>(
  original: Sequence<T>,
  before: Sequence<T>,
  after: Sequence<T>,
  earlier: [Piece<T>],
  pieces: [Piece<T>],
  start: Int,
  end: Int,
) {
  require start < end, earlier.size <= 1, before.is_cut_up(original, earlier, end, end)
  require if earlier.first() is some(piece) {
    original.is_cut_at(end, piece.source, piece.point)
  } else {
    not original.has_item_across(end)
  }

  require if pieces.size == earlier.size {
    pieces == earlier and identical(after, before) and not original.has_item_across(start)
  } else {
    pieces.first() is some(piece)
      and pieces == [piece] + earlier
      and original.is_cut_at(start, piece.source, piece.point)
      and after.has_cut(before, start, piece.handle)
  }

  claim after.is_cut_up(original, pieces, start, end)

  if pieces.size == earlier.size { return }
  each_item_has_its_own_position(before)
  piece = pieces[0]
  if earlier.first() is some(other) {
    no_offset_is_shared(original, end, other.source)
    prove before.cover_of(piece.source) is some(a)
      and before.cover_of(other.handle) is some(b)
      and (a.is_across(start) or (b.is_across(start) and other.source == piece.source))
  } else {
    prove before.cover_of(piece.source) is some(a) and a.is_across(start)
  }

  prove after.has_added(pieces, original)
}

// ## Reversing

// The range from `first` up to `last` covers just the offsets from start to end, and the items at
// its edges aren't of length 0.
proof fn reversal_inverts_covers<T: Owned>(
  before: Sequence<T>,
  after: Sequence<T>,
  first: Int,
  last: Int,
  start: Int,
  end: Int,
) {
  require 0 <= first < last <= before.size(), after.has_same_items_as(before)
  require before.length_before(first) == start < before.length_before(first + 1)
  require before.length_before(last - 1) < end == before.length_before(last)
  require every handle: Handle<T> {
    if before.place_of(handle) is some(was) {
      after.place_of(handle)
        == if first <= was.position < last {
          Place { position: last - 1 - (was.position - first), facing: opposite(was.facing) }
        } else {
          was
        }
    }
  }

  claim every handle: Handle<T> {
    if before.cover_of(handle) is some(was) { after.cover_of(handle) == was.inverted(start, end) }
  } by {
    offsets_add_up(before)
    offsets_add_up(after)
    each_item_has_its_own_position(before)
    position = before.place_of(handle)?.position else 0
    if first <= position < last {
      same_items_same_length(before, 0, first, after, 0, first)
      same_items_same_length(before, position + 1, last, after, first, first + last - 1 - position)
      offsets_never_fall(before, first + 1, position + 1)
      offsets_never_fall(before, position, last - 1)
    } else {
      same_items_same_length(before, 0, position, after, 0, position)
    }
  }
}
