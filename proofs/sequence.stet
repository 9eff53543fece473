// What's true of every sequence, as lemmas that the calls' proofs and an importer's can cite.
part of flipseq

// The offsets start at 0, each item adds its own length, and they end at the total.
pub proof fn offsets_add_up<T: Owned>(row: Sequence<T>) {
  claim row.length_before(0) == 0 and row.length_before(row.size()) == row.total_length()
  claim every handle: Handle<T> {
    if row.place_of(handle) is some(place) and row.length_of(handle) is some(length) {
      length >= 0
        and row.length_before(place.position + 1) == row.length_before(place.position) + length
    }
  }

  order.offsets_add_up(row.order)
}

pub proof fn offsets_never_fall<T: Owned>(row: Sequence<T>, start: Int, end: Int) {
  claim if start <= end { row.length_before(start) <= row.length_before(end) }

  if start <= end { order.offsets_never_fall(row.order, start, end) }
}

// An offset that's strictly inside one item is inside no other.
pub proof fn no_offset_is_shared<T: Owned>(row: Sequence<T>, offset: Int, handle: Handle<T>) {
  claim if row.cover_of(handle) is some(own) and own.is_across(offset) {
    every other: Handle<T> {
      if row.cover_of(other) is some(cover) and cover.is_across(offset) { other == handle }
    }
  }

  if row.cover_of(handle) is some(own) and own.is_across(offset) {
    each_item_has_its_own_position(row)
    only_one_item_is_across(row, offset, row.place_of(handle)?.position else 0)
  }
}

// No item is ever outside the sequence, and no two are ever in one position.
pub proof fn each_item_has_its_own_position<T: Owned>(row: Sequence<T>) {
  claim every handle: Handle<T> {
    if row.has(handle) {
      row.place_of(handle) is some(place) and 0 <= place.position < row.size()
    }
  }

  claim every a: Handle<T>, b: Handle<T> {
    if row.has(a) and row.place_of(a)?.position == row.place_of(b)?.position { a == b }
  }

  no_position_is_shared(row.order)
}

// Rotating by a count is rotating by its remainder, which wraps around at most once.
proof fn rotation_wraps_once(count: Int, length: Int) {
  require length > 0
  claim every position in 0..length {
    moved = position - count.floor_mod(length)
    (position - count).floor_mod(length) == if moved < 0 { moved + length } else { moved }
  }
}
