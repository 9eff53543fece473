// The rules that take several calls to state. Each function here makes the real calls, and is only
// here to be proved. There's no `pub module` line, so the package's users can't import it.
import ./flipseq { Entry, Facing, Handle, Item, Piece, Sequence }

// Looking up a handle's position and then reading that position returns the same item.
pub fn position_leads_back(edit row: Sequence<Int>, handle: Handle<Int>) -> Bool {
  claim result == (old row).has(handle)

  proof flipseq.each_item_has_its_own_position(row)
  item = row.locate(handle) else return false
  position = row.position_of(handle) else return false
  row.at(position) == item and item.handle == handle
}

// The item at a position is found there again by its handle.
pub fn handle_leads_back(edit row: Sequence<Int>, position: Int) -> Bool {
  claim result == (0 <= position < old row.size())

  item = row.at(position) else return false
  row.locate(item.handle) == item
}

// The lists of handles and values agree with each other, and with what's found at a position.
pub fn lists_agree(edit row: Sequence<Int>, position: Int) -> Bool {
  claim result == (0 <= position < old row.size())

  proof flipseq.each_item_has_its_own_position(row)
  (handles, values) = (row.handles(), row.values())
  item = row.at(position) else return false
  handles[position] == item.handle and row.get(item.handle) == values[position]
}

// `each` gives every item in its turn, with its own value.
pub fn visit_all(row: Sequence<Int>) -> List<(Item<Int>, Int)> {
  claim result.size == row.size() and are_the_first(result, row)

  var visits = List<(Item<Int>, Int)>()
  row.each((item, value) => visits.push((item, value)))
  visits
}

spec fn are_the_first(visits: [(Item<Int>, Int)], row: Sequence<Int>) -> Bool {
  every turn, visit in visits {
    visit.0.position == turn and row.is_true(visit.0) and row.get(visit.0.handle) == visit.1
  }
}

pub data Stopped {}

// `each` stops at the first visit that fails, and passes the failure on.
pub fn visit_until(row: Sequence<Int>, last: Size, edit visited: List<Int>) fails Stopped {
  require visited.is_empty()
  claim fails == (last < row.size())
  claim visited.size == min(last + 1, row.size())

  row.each((item, value) => {
    visited.push(value)
    if item.position == last { fail Stopped {} }
  })
}

// Reversing a range twice restores both order and facing.
pub fn reverse_twice(edit row: Sequence<Int>, start: Int, end: Int) {
  claim fails == not (0 <= start <= end <= old row.size())
  claim row.looks_the_same_as(old row)

  row.reverse(start, end)
  row.reverse(start, end)
}

// The position that a move returns is all that's needed to undo it.
pub fn move_and_move_back(edit row: Sequence<Int>, start: Int, end: Int, to: Int) {
  claim if 0 <= start <= end <= old row.size() and 0 <= to <= old row.size() {
    fails == (start < to < end)
  }

  claim row.looks_the_same_as(old row)

  new_start = row.move(start, end, to)
  _ = row.move(new_start, new_start + (end - start), if to <= start { end } else { start })
}

// An item's offset is what a user gets by adding up the lengths of the items before it.
pub fn offset_is_the_sum(edit row: Sequence<Int>, handle: Handle<Int>) -> Bool {
  claim result == (old row).has(handle)

  offset = row.offset_of(handle) else return false
  proof flipseq.each_item_has_its_own_position(row)
  proof flipseq.offsets_add_up(row)
  spec target = row.place_of(handle)?.position else 0
  var sum = 0
  for position, other in row.handles() {
    invariant sum == row.length_before(position)
    invariant every earlier in 0..position { earlier != target }

    if other == handle { return sum == offset }
    sum += (row.length_of(other) else return false)
  }

  false
}

// The total is the sum of all the lengths, and never more than 10^18.
pub fn add_up_lengths(row: Sequence<Int>) -> Int {
  claim result == row.total_length() and 0 <= result <= 1_000_000_000_000_000_000

  proof flipseq.offsets_add_up(row)
  var sum = 0
  for position, handle in row.handles() {
    invariant sum == row.length_before(position) and sum >= 0

    sum += (row.length_of(handle) else return -1)
  }

  sum
}

// Finding what is at an offset, and then asking where that point lies, gives the same offset.
pub fn offset_leads_back(edit row: Sequence<Int>, offset: Int) -> Bool {
  claim succeeds and result == (0 <= offset < old row.total_length())

  spot = row.at_offset(offset) else return false
  row.offset_of_point(spot.item.handle, spot.point) == offset
}

// Asking where a point lies, and then what is there, gives the same item and point. So no two
// points share an offset, and none is outside the sequence.
pub fn point_leads_back(edit row: Sequence<Int>, handle: Handle<Int>, point: Int) -> Bool {
  claim result == ((old row).length_of(handle) is some(length) and 0 <= point < length)

  offset = row.offset_of_point(handle, point) catch _ { return false }
  proof point_is_inside(row, offset, handle, point)
  spot = row.at_offset(offset) else return false
  proof offset_has_one_point(row, offset, handle, point, spot.item.handle, spot.point)
  spot.item.handle == handle and spot.point == point
}

proof fn point_is_inside(row: Sequence<Int>, offset: Int, handle: Handle<Int>, point: Int) {
  require row.has_point_at(offset, handle, point)
  claim 0 <= offset < row.total_length()

  flipseq.offsets_add_up(row)
}

proof fn offset_has_one_point(
  row: Sequence<Int>,
  offset: Int,
  a: Handle<Int>,
  a_point: Int,
  b: Handle<Int>,
  b_point: Int,
) {
  require row.has_point_at(offset, a, a_point), row.has_point_at(offset, b, b_point)
  claim a == b and a_point == b_point

  flipseq.each_item_has_its_own_position(row)
  flipseq.offsets_add_up(row)
  (first, second) = (row.place_of(a)?.position else 0, row.place_of(b)?.position else 0)
  flipseq.offsets_never_fall(row, second + 1, first)
}

// Follows the base at an offset through an inversion, by the answer alone. If it was in the stretch
// it then lies at start + end - 1 - offset and faces the other way, and if not it's as it was.
pub fn base_is_mirrored(edit row: Sequence<Int>, start: Int, end: Int, offset: Int) -> Bool {
  claim if succeeds { result == (0 <= offset < old row.total_length()) }

  was = row.at_offset(offset) else return false
  value = row.get(was.item.handle) else return false
  spec before = row
  pieces = row.invert(start, end)
  proof {
    flipseq.offsets_add_up(before)
    flipseq.offsets_add_up(row)
    flipseq.no_offset_is_shared(before, start, was.item.handle)
    flipseq.no_offset_is_shared(before, end, was.item.handle)
  }

  prove before.cover_of(was.item.handle) is some(cover)
    and cover.low <= offset < cover.high
    and was.point == cover.point_beyond(offset) - Int(cover.facing == :backward)
    and cover.facing == was.item.facing
  (handle, point) = traced(was.item.handle, was.point, pieces)
  is_inside = start <= offset < end
  mirrored = if is_inside { start + end - 1 - offset } else { offset }
  prove if start < end {
    before.cover_of(was.item.handle) is some(cover)
      and row.cover_of(handle)
        == cover.piece_from(was.point - point, start, end).inverted(start, end)
  }

  prove if start < end {
    row.cover_of(handle) is some(cover)
      and cover.low <= mirrored < cover.high
      and point == cover.point_beyond(mirrored) - Int(cover.facing == :backward)
      and (cover.facing != was.item.facing) == is_inside
  }

  prove row.has_point_at(mirrored, handle, point)
  found = row.offset_of_point(handle, point) catch _ { return false }
  found == mirrored
    and (row.facing_of(handle) != was.item.facing) == is_inside
    and row.get(handle) == value
}

// A point goes to the piece of its item that starts nearest below it, if there is one.
fn traced(handle: Handle<Int>, point: Int, pieces: [Piece<Int>]) -> (Handle<Int>, Int) {
  claim result == (handle, point) or any piece in pieces {
    piece.source == handle
      and result.0 == piece.handle
      and result.1 == point - piece.point
      and result.1 >= 0
  }

  claim every piece in pieces {
    if piece.source == handle and piece.point <= point { result.1 <= point - piece.point }
  }

  piece = pieces
      .filter(each => each.source == handle and each.point <= point)
      .max_by(each => each.point)
    else return (handle, point)
  (piece.handle, point - piece.point)
}

// The answer has a piece of this item for each offset that's inside it, and no other.
spec fn are_its_pieces(
  pieces: [Piece<Int>],
  handle: Handle<Int>,
  cover: flipseq.Cover,
  start: Int,
  end: Int,
) -> Bool {
  (if start < end and cover.is_across(start) {
    pieces.first() is some(piece)
      and piece.source == handle
      and piece.point == cover.point_beyond(start)
  })
    and (if start < end and cover.is_across(end) {
      pieces.last() is some(piece)
        and piece.source == handle
        and piece.point == cover.point_beyond(end)
    })
    and every piece in pieces {
      if piece.source == handle {
        (cover.is_across(start) and piece.point == cover.point_beyond(start))
          or (cover.is_across(end) and piece.point == cover.point_beyond(end))
      }
    }
}

// An item's pieces add up to the length that it had, and no piece has length 0.
pub fn pieces_add_up(
  edit row: Sequence<Int>,
  start: Int,
  end: Int,
  handle: Handle<Int>,
) -> List<Piece<Int>> {
  claim if succeeds and (old row).has(handle) {
    length_in(row, handle)
        + result.sum(piece => if piece.source == handle { length_in(row, piece.handle) } else { 0 })
      == length_in(old row, handle)
  }

  claim if succeeds {
    every piece in result {
      length_in(row, piece.handle) > 0 and length_in(row, piece.source) > 0
    }
  }

  spec before = row
  pieces = row.invert(start, end)

  // If either offset is inside this item, then the piece that's cut there is this item's.
  proof {
    flipseq.each_item_has_its_own_position(before)
    flipseq.no_offset_is_shared(before, start, handle)
    flipseq.no_offset_is_shared(before, end, handle)
  }

  prove if before.cover_of(handle) is some(cover) {
    are_its_pieces(pieces, handle, cover, start, end)
  }

  prove pieces == [] or pieces == [pieces[0]] or pieces == [pieces[0], pieces[1]]
  pieces
}

spec fn length_in(row: Sequence<Int>, handle: Handle<Int>) -> Int { row.length_of(handle) else 0 }

// Changing a value in place changes nothing else.
pub fn set_value(edit row: Sequence<Int>, handle: Handle<Int>, value: Int) {
  claim row.revives_nothing_of(old row)
  claim every other: Handle<Int> {
    row.place_of(other) == (old row).place_of(other)
      and row.length_of(other) == (old row).length_of(other)
      and row.get(other)
        == if other == handle and (old row).has(handle) { value } else { (old row).get(other) }
  }

  if edit row.get(handle) is some(stored) { stored = value }
}

pub type Call =
  | at(Int)
  | locate(Handle<Int>)
  | position_of(Handle<Int>)
  | facing_of(Handle<Int>)
  | is_between(Handle<Int>, Handle<Int>, Handle<Int>)
  | is_on_the_way(Handle<Int>, Handle<Int>, Handle<Int>)
  | reverse(Int, Int)
  | invert(Int, Int)
  | move(Int, Int, Int)
  | rotate(Int, Int, Int)
  | insert(Int, Int, Facing, Int)
  | push(Int, Facing, Int)
  | length_of(Handle<Int>)
  | set_length(Handle<Int>, Int)
  | total_length
  | range_length(Int, Int)
  | offset_of(Handle<Int>)
  | at_offset(Int)
  | offset_of_point(Handle<Int>, Int)
  | remove(Handle<Int>)
  | set_value(Handle<Int>, Int)
  | is_empty
  | each
  | handles
  | values
  | make_another(List<Int>)
  | make_of_entries(List<Entry<Int>>)

// No call goes on forever.
fn make(call: Call, edit row: Sequence<Int>) {
  claim terminates

  match call {
    :at(position) => _ = row.at(position)
    :locate(handle) => _ = row.locate(handle)
    :position_of(handle) => _ = row.position_of(handle)
    :facing_of(handle) => _ = row.facing_of(handle)
    :is_between(item, a, b) => _ = row.is_between(item, a, b)
    :is_on_the_way(item, a, b) => _ = row.is_on_the_way(item, a, b)
    :reverse(start, end) => row.reverse(start, end)
    :invert(start, end) => _ = row.invert(start, end)
    :move(start, end, to) => _ = row.move(start, end, to)
    :rotate(start, end, count) => row.rotate(start, end, count)
    :insert(position, value, facing, length) => _ = row.insert(position, value, facing, length)
    :push(value, facing, length) => _ = row.push(value, facing, length)
    :length_of(handle) => _ = row.length_of(handle)
    :set_length(handle, length) => row.set_length(handle, length)
    :total_length => _ = row.total_length()
    :range_length(start, end) => _ = row.range_length(start, end)
    :offset_of(handle) => _ = row.offset_of(handle)
    :at_offset(offset) => _ = row.at_offset(offset)
    :offset_of_point(handle, point) => _ = row.offset_of_point(handle, point)
    :remove(handle) => _ = row.remove(handle)
    :set_value(handle, value) => set_value(edit row, handle, value)
    :is_empty => _ = row.is_empty()
    :each => row.each((_, _) => {})
    :handles => _ = row.handles()
    :values => _ = row.values()
    :make_another(values) => _ = Sequence.of(values)
    :make_of_entries(entries) => _ = Sequence.of_entries(entries)
  }
}

// A removed item's handle never finds anything again, whatever calls follow.
pub fn remove_and_carry_on(edit row: Sequence<Int>, handle: Handle<Int>, calls: [Call]) {
  claim if (old row).has(handle) { not row.has(handle) }

  if row.remove(handle) is none { return }
  for call in calls {
    invariant row.has_expired(handle)

    make(call, edit row) catch _ {}
  }
}

// Generic code is proved only for the types that it's given. This gives it values that own memory
// and may be none, which the store mustn't mistake for an empty slot.
pub fn make_every_call(take values: List<Text?>, value: Text?, start: Int, end: Int, to: Int) {
  var row = Sequence.of(values), other = Sequence<Text?>.new()
  handle = row.insert(start, value)
  _ = other.push(value)
  row.reverse(start, end)
  _ = row.invert(start, end)
  row.rotate(start, end, to)
  _ = row.move(start, end, to)
  _ = (row.at(start), row.locate(handle), row.position_of(handle), row.facing_of(handle))
  _ = (row.is_between(handle, handle, handle), row.is_on_the_way(handle, handle, handle))
  _ = (row.is_empty(), row.handles(), row.values())
  row.set_length(handle, to)
  _ = (row.length_of(handle), row.total_length(), row.range_length(start, end))
  _ = (row.offset_of(handle), row.at_offset(to), row.offset_of_point(handle, to))
  _ = Sequence<Text?>.of_entries([Entry { value }])
  _ = row.remove(handle)
}
