// The rules that take several calls to state. Each function here makes the real calls, and is only
// here to be proved. There's no `pub module` line, so the package's users can't import it.
//
// To check a rule, read a function's claims and its calls. A `proof` or a `prove` only helps the
// prover along, and the lemmas that those cite are in proofs/.
import ./flipseq { Cover, Entry, Facing, Handle, Item, Piece, Sequence }
import ./tracing { Base }

part every_call, proofs/rules

// ## The spec's three rules

// Looking up a handle's position and then reading that position returns the same item.
pub fn position_leads_back(edit row: Sequence<Int>, handle: Handle<Int>) -> Bool {
  claim result == (old row).has(handle)

  proof flipseq.each_item_has_its_own_position(row)
  item = row.locate(handle) else return false
  position = row.position_of(handle) else return false
  row.at(position) == item and item.handle == handle
}

// Reversing a range twice restores both order and facing.
pub fn reverse_twice(edit row: Sequence<Int>, start: Int, end: Int) {
  claim fails == not (0 <= start <= end <= old row.size())
  claim row.looks_the_same_as(old row)

  row.reverse(start, end)
  row.reverse(start, end)
}

// A move is refused just when its destination is strictly inside the range, and the position that
// it returns is all that's needed to undo it.
pub fn move_and_move_back(edit row: Sequence<Int>, start: Int, end: Int, to: Int) {
  claim if 0 <= start <= end <= old row.size() and 0 <= to <= old row.size() {
    fails == (start < to < end)
  }

  claim row.looks_the_same_as(old row)

  new_start = row.move(start, end, to)
  _ = row.move(new_start, new_start + (end - start), if to <= start { end } else { start })
}

// ## Handles and values

// The item at a position is found there again by its handle.
pub fn handle_leads_back(edit row: Sequence<Int>, position: Int) -> Bool {
  claim result == (0 <= position < old row.size())

  item = row.at(position) else return false
  row.locate(item.handle) == item
}

// A removed item's handle never finds anything again, whatever calls follow.
pub fn remove_and_carry_on(edit row: Sequence<Int>, handle: Handle<Int>, calls: [Call<Int>]) {
  claim if (old row).has(handle) { not row.has(handle) }

  if row.remove(handle) is none { return }
  for call in calls {
    invariant row.has_expired(handle)

    make(call, edit row) catch _ {}
  }
}

// Changing a value in place changes nothing else.
pub fn set_value<T: Owned + Copy>(edit row: Sequence<T>, handle: Handle<T>, value: T) {
  claim row.revives_nothing_of(old row)
  claim every other: Handle<T> {
    row.place_of(other) == (old row).place_of(other)
      and row.length_of(other) == (old row).length_of(other)
      and if other == handle and (old row).has(handle) {
        identical(row.get(other), some(value))
      } else {
        identical(row.get(other), (old row).get(other))
      }
  }

  if edit row.get(handle) is some(stored) { stored = value }
}

// ## Going through the items

// The lists of handles and values agree with each other, and with what's found at a position.
pub fn lists_agree(edit row: Sequence<Int>, position: Int) -> Bool {
  claim result == (0 <= position < old row.size())

  proof flipseq.each_item_has_its_own_position(row)
  (handles, values) = (row.handles(), row.values())
  item = row.at(position) else return false
  handles[position] == item.handle and row.get(item.handle) == values[position]
}

// `each` gives every item in its turn, with its own value.
pub fn visit_all(row: Sequence<Int>) -> List<(Item<Int>, Int)> {
  claim result.size == row.size() and are_the_first(result, row)

  var visits = List<(Item<Int>, Int)>()
  row.each((item, value) => visits.push((item, value)))
  visits
}

pub data Stopped {}

// `each` stops at the first visit that fails, and passes the failure on.
pub fn visit_until(row: Sequence<Int>, last: Size, edit visited: List<Int>) fails Stopped {
  require visited.is_empty()
  claim fails == (last < row.size())
  claim visited.size == min(last + 1, row.size())

  row.each((item, value) => {
    visited.push(value)
    if item.position == last { fail Stopped {} }
  })
}

// ## Lengths and offsets

// An item's offset is what a user gets by adding up the lengths of the items before it.
pub fn offset_is_the_sum(edit row: Sequence<Int>, handle: Handle<Int>) -> Bool {
  claim result == (old row).has(handle)

  offset = row.offset_of(handle) else return false
  proof flipseq.each_item_has_its_own_position(row)
  proof flipseq.offsets_add_up(row)
  spec target = row.place_of(handle)?.position else 0
  var sum = 0
  for position, other in row.handles() {
    invariant sum == row.length_before(position)
    invariant every earlier in 0..position { earlier != target }

    if other == handle { return sum == offset }
    sum += (row.length_of(other) else return false)
  }

  false
}

// The total is the sum of all the lengths, and never more than 10^18.
pub fn add_up_lengths(row: Sequence<Int>) -> Int {
  claim result == row.total_length() and 0 <= result <= 1_000_000_000_000_000_000

  proof flipseq.offsets_add_up(row)
  var sum = 0
  for position, handle in row.handles() {
    invariant sum == row.length_before(position) and sum >= 0

    sum += (row.length_of(handle) else return -1)
  }

  sum
}

// Finding what is at an offset, and then asking where that point lies, gives the same offset.
pub fn offset_leads_back(edit row: Sequence<Int>, offset: Int) -> Bool {
  claim succeeds and result == (0 <= offset < old row.total_length())

  spot = row.at_offset(offset) else return false
  row.offset_of_point(spot.item.handle, spot.point) == offset
}

// Asking where a point lies, and then what is there, gives the same item and point. So no two
// points share an offset, and none is outside the sequence.
pub fn point_leads_back(edit row: Sequence<Int>, handle: Handle<Int>, point: Int) -> Bool {
  claim result == ((old row).length_of(handle) is some(length) and 0 <= point < length)

  offset = row.offset_of_point(handle, point) catch _ { return false }
  proof point_is_inside(row, offset, handle, point)
  spot = row.at_offset(offset) else return false
  proof offset_has_one_point(row, offset, handle, point, spot.item.handle, spot.point)
  spot.item.handle == handle and spot.point == point
}

// ## Inversions

// Follows the base at an offset through an inversion, by the answer alone. If it was in the stretch
// it then lies at start + end - 1 - offset and faces the other way, and if not it's as it was.
pub fn base_is_mirrored(edit row: Sequence<Int>, start: Int, end: Int, offset: Int) -> Bool {
  claim if succeeds { result == (0 <= offset < old row.total_length()) }

  was = row.at_offset(offset) else return false
  value = row.get(was.item.handle) else return false
  spec before = row
  pieces = row.invert(start, end)
  base = Base { handle: was.item.handle, point: was.point }.traced(pieces)
  is_inside = start <= offset < end
  mirrored = if is_inside { start + end - 1 - offset } else { offset }

  // The claims on `invert` say which offsets each item covers. These steps get to one base.
  proof {
    flipseq.offsets_add_up(before)
    flipseq.offsets_add_up(row)

    // If either offset is inside the base's item, then the piece that's cut there is that item's.
    flipseq.no_offset_is_shared(before, start, was.item.handle)
    flipseq.no_offset_is_shared(before, end, was.item.handle)

    // The base was in what its item covered.
    prove before.cover_of(was.item.handle) is some(cover)
      and covers_base(cover, offset, was.point)
      and cover.facing == was.item.facing

    // Tracing picks one piece of that, and the inversion has moved that piece whole.
    prove if start < end {
      before.cover_of(was.item.handle) is some(cover)
        and row.cover_of(base.handle)
          == cover.piece_from(was.point - base.point, start, end).inverted(start, end)
    }

    // That piece has the base, so it covers the mirrored offset, and has turned if it's inside.
    prove if start < end {
      row.cover_of(base.handle) is some(cover)
        and covers_base(cover, mirrored, base.point)
        and (cover.facing != was.item.facing) == is_inside
    }

    // That's the same fact, in the words that `offset_of_point` uses.
    prove row.has_point_at(mirrored, base.handle, base.point)
  }

  found = row.offset_of_point(base.handle, base.point) catch _ { return false }
  found == mirrored
    and (row.facing_of(base.handle) != was.item.facing) == is_inside
    and row.get(base.handle) == value
}

// An item's pieces add up to the length that it had, and no piece has length 0.
pub fn pieces_add_up(
  edit row: Sequence<Int>,
  start: Int,
  end: Int,
  handle: Handle<Int>,
) -> List<Piece<Int>> {
  claim if succeeds and (old row).has(handle) {
    length_in(row, handle)
        + result.sum(piece => if piece.source == handle { length_in(row, piece.handle) } else { 0 })
      == length_in(old row, handle)
  }

  claim if succeeds {
    every piece in result {
      length_in(row, piece.handle) > 0 and length_in(row, piece.source) > 0
    }
  }

  spec before = row
  pieces = row.invert(start, end)

  // If either offset is inside this item, then the piece that's cut there is this item's.
  proof {
    flipseq.each_item_has_its_own_position(before)
    flipseq.no_offset_is_shared(before, start, handle)
    flipseq.no_offset_is_shared(before, end, handle)
  }

  // So its pieces are just those that the two offsets cut from it.
  prove if before.cover_of(handle) is some(cover) {
    are_its_pieces(pieces, handle, cover, start, end)
  }

  // There are at most two, so the sum can be written out.
  prove pieces == [] or pieces == [pieces[0]] or pieces == [pieces[0], pieces[1]]
  pieces
}

// ## Words for the claims above

// Each visit was to the item at that position, and had its value.
spec fn are_the_first(visits: [(Item<Int>, Int)], row: Sequence<Int>) -> Bool {
  every turn, visit in visits {
    visit.0.position == turn and row.is_true(visit.0) and row.get(visit.0.handle) == visit.1
  }
}

spec fn length_in(row: Sequence<Int>, handle: Handle<Int>) -> Int { row.length_of(handle) else 0 }
