// The words that the claims in flipseq.stet and proved.stet are written in. None is ever compiled.
part of flipseq

// ## Places and handles

// Where an item is, and which way it faces.
pub spec data Place { position: Int, facing: Facing }

pub spec fn Place.shifted(self, distance: Int) -> Place {
  Place { ..self, position: @position + distance }
}

pub spec fn opposite(facing: Facing) -> Facing {
  if facing == :forward { :backward } else { :forward }
}

// Where a handle's item is, or none if it has none. This is what `locate` finds.
pub spec fn Sequence.place_of(self, handle: Handle<T>) -> Place? {
  if not @has(handle) { return none }
  place = try @order.places.get(handle.id)
  Place { position: place.position, facing: if place.flip == 0 { :forward } else { :backward } }
}

// The handle's item has been removed.
pub spec fn Sequence.has_expired(self, handle: Handle<T>) -> Bool {
  claim if result { not @has(handle) }

  @store.has_expired(handle)
}

pub spec fn Sequence.revives_nothing_of(self, earlier: Sequence<T>) -> Bool {
  every handle: Handle<T> {
    if earlier.has_expired(handle) { @has_expired(handle) }
  }
}

pub spec fn Sequence.is_true(self, item: Item<T>) -> Bool {
  @place_of(item.handle) == Place { position: item.position, facing: item.facing }
}

// These are the handles of the first items, in order.
pub spec fn Sequence.starts_with(self, handles: [Handle<T>]) -> Bool {
  every position, handle in handles { @place_of(handle)?.position == position }
}

// These are the values of the first items, in order.
pub spec fn Sequence.starts_with_values(self, values: [T]) -> Bool {
  every handle: Handle<T> {
    if @place_of(handle) is some(place) and 0 <= place.position < values.size {
      identical(@get(handle), some(values[place.position]))
    }
  }
}

// The three items come in this order, though not necessarily side by side.
pub spec fn Sequence.are_in_order(self, a: Handle<T>, b: Handle<T>, c: Handle<T>) -> Bool {
  @place_of(a) is some(first)
    and @place_of(b) is some(second)
    and @place_of(c) is some(third)
    and first.position < second.position < third.position
}

// The two have the same items, in the same order and facing the same ways.
pub spec fn Sequence.looks_the_same_as(self, other: Sequence<T>) -> Bool {
  @has_same_items_as(other)
    and every handle: Handle<T> { @place_of(handle) == other.place_of(handle) }
}

// The two have the same size and total length, and each handle finds the same value and length in
// both, or nothing in either.
pub spec fn Sequence.has_same_items_as(self, other: Sequence<T>) -> Bool {
  @size() == other.size() and @total_length() == other.total_length() and every handle: Handle<T> {
    identical(@get(handle), other.get(handle)) and @length_of(handle) == other.length_of(handle)
  }
}

// ## Lengths and offsets

pub spec fn Sequence.has_other_lengths_of(self, earlier: Sequence<T>, except: Handle<T>) -> Bool {
  every other: Handle<T> {
    other == except or @length_of(other) == earlier.length_of(other)
  }
}

pub spec fn Sequence.has_added_length(
  self,
  earlier: Sequence<T>,
  added: Handle<T>,
  length: Int,
) -> Bool {
  @length_of(added) == length
    and @total_length() == earlier.total_length() + length
    and @has_other_lengths_of(earlier, except: added)
}

// Each item has the value, length and facing of the entry at its position.
pub spec fn Sequence.is_made_of(self, entries: [Entry<T>]) -> Bool {
  @size() == entries.size
    and @total_length() == entries.sum(entry => entry.length)
    and (every entry in entries { entry.length >= 0 })
    and every handle: Handle<T> {
      if @place_of(handle) is some(place) {
        entries.get(place.position) is some(entry)
          and place.facing == entry.facing
          and @length_of(handle) == entry.length
          and identical(@get(handle), some(entry.value))
      }
    }
}

// The sum of the lengths of the items before a position. `offsets_add_up` says just what that is.
pub spec fn Sequence.length_before(self, position: Int) -> Int { @order.length_before(position) }

// The item has this point, and it lies at this offset.
pub spec fn Sequence.has_point_at(self, offset: Int, handle: Handle<T>, point: Int) -> Bool {
  @place_of(handle) is some(place)
    and @length_of(handle) is some(length)
    and 0 <= point < length
    and if place.facing == :forward {
      offset == @length_before(place.position) + point
    } else {
      offset == @length_before(place.position + 1) - 1 - point
    }
}

// ## Cuts and inversions

// The offsets that an item covers, from `low` up to but not including `high`, and how it faces.
pub spec data Cover { low: Int, high: Int, facing: Facing }

pub spec fn Sequence.cover_of(self, handle: Handle<T>) -> Cover? {
  place = try @place_of(handle)
  low = @length_before(place.position)
  Cover { low, high: low + try @length_of(handle), facing: place.facing }
}

pub spec fn Cover.is_across(self, offset: Int) -> Bool { @low < offset < @high }

// The first point that a cut at an offset takes from the item.
pub spec fn Cover.point_beyond(self, offset: Int) -> Int {
  if @facing == :forward { offset - @low } else { @high - offset }
}

// The piece that runs from a point to the next cut, at start or end, or else to the item's tail.
pub spec fn Cover.piece_from(self, point: Int, start: Int, end: Int) -> Cover {
  if @facing == :forward {
    low = @low + point
    high = if low < start < @high { start } else if low < end < @high { end } else { @high }
    Cover { ..self, low, high }
  } else {
    high = @high - point
    low = if @low < end < high { end } else if @low < start < high { start } else { @low }
    Cover { ..self, low, high }
  }
}

// Where an inversion puts an item that's across neither of its offsets.
pub spec fn Cover.inverted(self, start: Int, end: Int) -> Cover {
  if @high <= start or end <= @low { return self }
  Cover { low: start + end - @high, high: start + end - @low, facing: opposite(@facing) }
}

// The offset falls strictly inside some item.
pub spec fn Sequence.has_item_across(self, offset: Int) -> Bool {
  any handle: Handle<T> { @cover_of(handle) is some(cover) and cover.is_across(offset) }
}

// A cut at the offset goes through this item, just before this point.
pub spec fn Sequence.is_cut_at(self, offset: Int, handle: Handle<T>, point: Int) -> Bool {
  @cover_of(handle) is some(cover)
    and cover.is_across(offset)
    and point == cover.point_beyond(offset)
}

// Each piece has a new handle and its source's value. No other handle finds anything different.
pub spec fn Sequence.has_added(self, pieces: [Piece<T>], earlier: Sequence<T>) -> Bool {
  @size() == earlier.size() + pieces.size
    and @total_length() == earlier.total_length()
    and (every piece in pieces {
      not earlier.has(piece.handle) and identical(@get(piece.handle), earlier.get(piece.source))
    })
    and every handle: Handle<T> {
      if every piece in pieces { piece.handle != handle } {
        identical(@get(handle), earlier.get(handle))
      }
    }
}
