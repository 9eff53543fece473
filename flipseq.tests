fn letters(text: Str) -> Sequence<Char> { Sequence.of(text.char_list()) }

// Spells out a sequence, with a minus sign before each backward item.
fn spelled(row: Sequence<Char>) -> Text {
  var text = ""
  row.each((item, letter) => text.add("{if item.facing == :backward { "-" } else { "" }}{letter}"))
  text
}

// ## Finding items

test "an empty sequence has nothing to find" {
  var empty = Sequence<Text>.new()
  expect empty.is_empty() and empty.handles().is_empty() and empty.at(0) is none
}

test "a sequence is empty only once its last item is removed" {
  var row = letters("ab")
  for handle in row.handles() {
    expect not row.is_empty()
    _ = row.remove(handle)
  }

  expect row.is_empty()
}

test "a position and a handle lead to each other" {
  var row = letters("abcde")
  for position, handle in row.handles() {
    item = Item { handle, position, facing: :forward }
    expect row.at(position) == item and row.locate(handle) == item
    expect row.position_of(handle) == position and row.facing_of(handle) == :forward
  }

  expect row.values() == "abcde".char_list()
}

test "there's no item outside the sequence" {
  var row = letters("abc")
  expect row.at(each(Int.min_value(), -1, 3, Int.max_value())) is none
}

test "a value can be changed in place" {
  var names = Sequence<Text>.of(["Oslo", "Rome"])
  rome = names.handles()[1]
  if edit names.get(rome) is some(name) { name.add("!") }
  expect names.values() == ["Oslo", "Rome!"]
}

test "between is strict and has no direction, but the way around a loop has one" {
  var row = letters("abcd")
  [a, b, c, d] = row.handles() else panic("there are four letters")
  expect row.is_between(b, a, c) and row.is_between(b, c, a)
  expect not row.is_between(d, a, c) and not row.is_between(a, a, c) and not row.is_between(b, a, a)
  expect row.is_on_the_way(b, a, c) and not row.is_on_the_way(b, c, a)
  expect row.is_on_the_way(d, c, a) and not row.is_on_the_way(b, a, a)

  row.reverse(1, 4)
  expect row.is_between(d, a, c) and not row.is_between(b, a, c)

  _ = row.remove(d)
  expect row.is_between(d, a, c) fails :no_such_item
  expect row.is_on_the_way(a, c, d) fails :no_such_item
}

// ## Going through the items

data Found { position: Int }

test "each stops at the first failure" {
  row = letters("abab")
  expect row.each((item, letter) => if letter == 'b' {
    fail Found { position: item.position }
  }) fails Found { position: 1 }
}

test "each stops at the first failure when an edit is waiting" {
  var row = letters("b" + "a".repeat(98) + "b")
  row.reverse(1, 100)  // This is too long to be done in place.
  expect row.each((item, letter) => if letter == 'a' {
    fail Found { position: item.position }
  }) fails Found { position: 2 }
}

// ## Reversing, moving and rotating

test "a reversal flips order and facing, and a second one restores both" {
  var row = letters("abcdef")
  row.reverse(1, 4)
  expect spelled(row) == "a-d-c-bef"
  row.reverse(2, 6)
  expect spelled(row) == "a-d-f-ebc"
  row.reverse(2, 6)
  row.reverse(1, 4)
  expect spelled(row) == "abcdef"
}

test "reversing one item turns it around, and reversing none does nothing" {
  var row = letters("abc")
  row.reverse(1, 2)
  row.reverse(3, 3)
  expect spelled(row) == "a-bc"
}

test "a range has to be inside the sequence" {
  (start, end) = each((-1, 2), (0, 4), (2, 1), (4, 4), (Int.min_value(), Int.max_value()))
  var row = letters("abc")
  expect row.reverse(start, end) fails :out_of_range
  expect row.rotate(start, end, 1) fails :out_of_range
  expect row.range_length(start, end) fails :out_of_range
  expect row.move(start, end, 0) fails :out_of_range
  expect spelled(row) == "abc"
}

test "a move's destination is counted before the range is lifted out" {
  var row = letters("abcdef")
  row.reverse(1, 3)
  expect row.move(1, 3, to: 5) == 3 and spelled(row) == "ade-c-bf"
  expect row.move(3, 6, to: 0) == 0 and spelled(row) == "-c-bfade"
  expect row.move(0, 1, to: 6) == 5 and spelled(row) == "-bfade-c"
}

test "a range can be moved to its own edges, but not inside itself or off the ends" {
  var row = letters("abcdef")
  expect row.move(1, 4, to: each(1, 4)) == 1
  expect row.move(1, 4, to: each(2, 3)) fails :inside_moved_range
  expect row.move(1, 4, to: each(-1, 7)) fails :out_of_range
  expect spelled(row) == "abcdef"
}

fn rotated(count: Int) -> Text {
  var row = letters("<abcde>")
  row.rotate(1, 6, count)
  spelled(row)
}

test rotated {
  0               => "<abcde>"
  2               => "<cdeab>"
  -1              => "<eabcd>"
  5               => "<abcde>"
  11              => "<bcdea>"
  Int.max_value() => "<cdeab>"
  Int.min_value() => "<cdeab>"
}

// ## Adding, removing and copying

test "items can be added anywhere, facing either way" {
  var row = Sequence<Char>.new()
  _ = row.push('b')
  _ = row.insert(0, 'a', :backward)
  _ = row.push('d', :backward)
  row.reverse(0, 3)
  c = row.insert(1, 'c')
  expect spelled(row) == "dc-ba" and row.position_of(c) == 1
  expect row.insert(each(-1, 5), 'x') fails :out_of_range
  expect spelled(row) == "dc-ba"
}

test "a removed item's handle finds nothing, even once its memory is reused" {
  var row = letters("abc")
  b = row.handles()[1]
  expect row.remove(b) == 'b'
  _ = row.insert(1, 'x')
  expect not row.has(b) and row.locate(b) is none and row.remove(b) is none
  expect spelled(row) == "axc"
}

test "a value that's none is still an item" {
  var row = Sequence<Text?>.of(["a", none])
  [a, blank] = row.handles() else panic("there are two values")
  _ = row.remove(a)
  added = row.push(none)
  expect row.position_of(blank) == 0 and row.position_of(added) == 1
  expect row.remove(blank) is some(none) and row.handles() == [added]
}

test "a copy takes the same handles, and then goes its own way" {
  var row = letters("abc")
  a = row.handles()[0]
  var saved = copy row
  row.reverse(0, 3)
  expect row.position_of(a) == 2 and saved.position_of(a) == 0
}

// ## The largest size

// These take no memory, so a test can have as many as a sequence holds.
type Blank {}

test "a list that's too long is refused" {
  expect Sequence.of(List.filled(max_size + 1, Blank {})) fails :full
}

test "an insert is refused once every number is in use, and not before" {
  var store = Slots.of(List.filled(max_size - 1, Blank {}))
  expect not store.is_full()
  expect store.add(Blank {}).id == max_size - 1

  // An order of that many items would take 16 GB, and the refusal comes before it's touched.
  var row = Sequence { order: Order.new(0), store }
  expect row.push(Blank {}) fails :full
  expect row.push(Blank {}, length: -1) fails :full
  expect row.insert(1, Blank {}) fails :out_of_range
  expect row.is_empty()
}

// ## Lengths and offsets

// Returns A, B, M, C and D, and their handles. M has length 0, and C faces backward.
fn genome() -> (Sequence<Char>, [Handle<Char>; 5]) {
  row = Sequence<Char>.of_entries([
    Entry { value: 'A', length: 100 },
    Entry { value: 'B', length: 250 },
    Entry { value: 'M', length: 0 },
    Entry { value: 'C', length: 50, facing: :backward },
    Entry { value: 'D', length: 600 },
  ])
  [a, b, m, c, d] = row.handles() else panic("there are five letters")
  (row, [a, b, m, c, d])
}

fn lengths(row: Sequence<Char>) -> List<Int> {
  row.handles().map(handle => row.length_of(handle) else panic("it was just listed"))
}

fn offsets(edit row: Sequence<Char>) -> List<Int> {
  row.handles().map(handle => row.offset_of(handle) else panic("it was just listed"))
}

// Returns the letter at an offset, and its point.
fn point_at(edit row: Sequence<Char>, offset: Int) -> (Char, Int)? {
  spot = try row.at_offset(offset)
  expect row.offset_of_point(spot.item.handle, spot.point) == offset
  (try row.get(spot.item.handle), spot.point)
}

// The row is as `genome` made it.
fn expect_untouched(edit row: Sequence<Char>) {
  expect spelled(row) == "ABM-CD" and lengths(row) == [100, 250, 0, 50, 600]
  expect offsets(edit row) == [0, 100, 350, 350, 400] and row.total_length() == 1000
  expect row.range_length(1, 4) == 300 and row.range_length(2, 2) == 0
  expect row.range_length(3, 6) fails :out_of_range
  expect point_at(edit row, 99) == ('A', 99) and point_at(edit row, 100) == ('B', 0)
  expect point_at(edit row, 349) == ('B', 249) and point_at(edit row, 350) == ('C', 49)
  expect point_at(edit row, 999) == ('D', 599)
  expect row.at_offset(-1) is none and row.at_offset(1000) is none
  expect row.offset_of_point(row.handles()[1], 10) == 110
}

test "entries keep their order, lengths and facings" {
  row = Sequence<Char>.of_entries([
    Entry { value: 'a' },
    Entry { value: 'b', length: 0, facing: :backward },
    Entry { value: 'c', length: 7 },
  ])
  expect spelled(row) == "a-bc" and lengths(row) == [1, 0, 7] and row.total_length() == 8
  expect Sequence<Char>.of_entries([]).total_length() == 0
}

test "entries are refused if a length is negative or their total is too large" {
  first = Entry { value: 'a', length: max_total_length - 1 }
  expect Sequence<Char>.of_entries([first, Entry { value: 'b' }]).total_length() == max_total_length
  bad = Entry { value: 'b', length: each(Int.min_value(), -1, 2, Int.max_value()) }
  expect Sequence<Char>.of_entries([first, bad]) fails :bad_length
}

test "a length goes with its item, and leaves with it" {
  var (row, [a, b, m, _, _]) = genome()
  row.reverse(1, 4)
  row.rotate(0, 5, 1)
  row.set_length(m, 30)
  expect spelled(row) == "C-M-BDA" and lengths(row) == [50, 30, 250, 600, 100]

  _ = row.remove(b)
  expect row.length_of(b) is none and row.total_length() == 780
  expect row.set_length(b, each(-1, 5)) fails :no_such_item

  // These take the memory that the removed items had.
  _ = row.remove(a)
  _ = (row.push('F'), row.insert(0, 'G', length: 20))
  expect lengths(row) == [20, 50, 30, 600, 1] and row.total_length() == 701
}

test "offsets add up the lengths, and pass over an item of length 0" {
  var (row, _) = genome()
  expect_untouched(edit row)
}

test "a reversal turns an item's points around, and a second one restores them" {
  var (row, [_, b, _, _, _]) = genome()
  row.reverse(1, 4)
  expect spelled(row) == "AC-M-BD" and offsets(edit row) == [0, 100, 150, 150, 400]
  expect point_at(edit row, 100) == ('C', 0)
  expect row.at_offset(150)
    == Spot { item: Item { handle: b, position: 3, facing: :backward }, point: 249 }
  expect point_at(edit row, 160) == ('B', 239) and point_at(edit row, 399) == ('B', 0)
  expect point_at(edit row, 400) == ('D', 0) and row.offset_of_point(b, 10) == 389
  row.reverse(1, 4)
  expect_untouched(edit row)
}

test "offsets follow a move and a rotation" {
  var (row, _) = genome()
  _ = row.move(0, 3, to: 5)
  expect spelled(row) == "-CDABM" and offsets(edit row) == [0, 50, 650, 750, 1000]
  expect row.at_offset(1000) is none
  row.rotate(0, 5, 3)
  expect spelled(row) == "BM-CDA" and offsets(edit row) == [0, 250, 250, 300, 900]
  expect point_at(edit row, 250) == ('C', 49)
}

test "offsets follow a new length, an insert and a removal" {
  var (row, [_, b, m, _, _]) = genome()
  row.set_length(m, 30)
  _ = row.insert(1, 'F', :backward, length: 20)
  _ = row.remove(b)
  expect spelled(row) == "A-FM-CD" and offsets(edit row) == [0, 100, 120, 150, 200]
  expect row.total_length() == 800 and point_at(edit row, 100) == ('F', 19)
  g = row.push('G')
  expect row.length_of(g) == 1 and row.offset_of(g) == 800
  expect row.length_of(b) is none and row.offset_of(b) is none
  expect row.set_length(b, -1) fails :no_such_item
  expect row.offset_of_point(b, each(-1, 0)) fails :no_such_item
}

test "a bad length is refused, unless there's another reason, and changes nothing" {
  var (row, [a, _, _, _, _]) = genome()
  length = each(Int.min_value(), -1, max_total_length - 899, Int.max_value())
  expect row.set_length(a, length) fails :bad_length
  expect row.insert(2, 'F', length: length) fails :bad_length
  expect row.push('F', length: length) fails :bad_length
  expect row.insert(9, 'F', length: length) fails :out_of_range
  expect_untouched(edit row)
}

test "there's no point outside its item, and no offset outside the sequence" {
  var (row, [a, _, m, _, _]) = genome()
  expect row.offset_of_point(a, each(100, -1, Int.min_value(), Int.max_value())) fails :out_of_range
  expect row.offset_of_point(m, 0) fails :out_of_range
  expect row.at_offset(Int.min_value()) is none and row.at_offset(Int.max_value()) is none
  expect_untouched(edit row)
}

test "the total length can be 10^18, and no more" {
  limit = Int(10).pow(18)
  var (row, [a, _, m, _, d]) = genome()
  row.set_length(d, limit - 400)
  row.set_length(d, limit - 400)
  expect row.total_length() == limit and point_at(edit row, limit - 1) == ('D', limit - 401)
  expect row.set_length(m, 1) fails :bad_length
  expect row.set_length(a, Int.max_value()) fails :bad_length
  expect row.push('F') fails :bad_length
  f = row.push('F', length: 0)
  expect row.offset_of(f) == limit and row.size() == 6
}

test "the lengths of removed items don't add up" {
  var row = letters("a".repeat(20))
  for handle in row.handles() {
    row.set_length(handle, max_total_length - (row.size() - 1))
    row.reverse(0, row.size())
    expect row.range_length(0, row.size()) == max_total_length
    expect row.at_offset(max_total_length / 2)?.item.handle == handle
    _ = row.remove(handle)
  }

  expect row.total_length() == 0 and row.range_length(0, 0) == 0 and row.at_offset(0) is none
}

test "items have length 1 until they're given another, and a copy's lengths are its own" {
  var row = letters("xyz")
  [_, y, z] = row.handles() else panic("there are three letters")
  expect offsets(edit row) == [0, 1, 2]
  row.reverse(0, 3)
  _ = row.remove(y)
  var saved = copy row
  row.set_length(z, 5)
  expect spelled(row) == "-z-x" and offsets(edit row) == [0, 5] and row.total_length() == 6
  expect point_at(edit row, 1) == ('z', 3)
  expect saved.total_length() == 2 and point_at(edit saved, 1) == ('x', 0)

  saved = copy row
  row.set_length(z, 0)
  expect offsets(edit row) == [0, 0] and offsets(edit saved) == [0, 5]
}

// ## Inverting between offsets

fn sources(pieces: [Piece<Char>]) -> List<(Handle<Char>, Int)> {
  pieces.map(piece => (piece.source, piece.point))
}

test "an inversion between items cuts nothing" {
  var (row, _) = genome()
  expect row.invert(100, 400).is_empty()
  expect spelled(row) == "AC-M-BD" and offsets(edit row) == [0, 100, 150, 150, 400]
}

test "the whole sequence can be inverted" {
  var (row, _) = genome()
  expect row.invert(0, 1000).is_empty()
  expect spelled(row) == "-DC-M-B-A" and offsets(edit row) == [0, 600, 650, 650, 900]
}

test "an inversion cuts the two items that its offsets are inside" {
  var (row, [a, b, m, c, d]) = genome()
  pieces = row.invert(110, 360)
  expect sources(pieces) == [(b, 10), (c, 40)]
  (b2, c2) = (pieces[0].handle, pieces[1].handle)
  expect row.handles() == [a, b, c2, m, b2, c, d] and spelled(row) == "ABC-M-B-CD"
  expect lengths(row) == [100, 10, 10, 0, 240, 40, 600]
  expect row.offset_of_point(b2, 0) == 359 and row.offset_of_point(c2, 0) == 110
  expect row.offset_of_point(c, 0) == 399
  expect row.offset_of_point(b, 10) fails :out_of_range

  if edit row.get(b2) is some(letter) { letter = 'b' }
  expect row.get(b) == 'B' and row.get(b2) == 'b'
}

test "an inversion inside a forward item cuts it in three" {
  var (row, [a, b, m, c, d]) = genome()
  pieces = row.invert(500, 700)
  expect sources(pieces) == [(d, 100), (d, 300)]
  (d2, d3) = (pieces[0].handle, pieces[1].handle)
  expect row.handles() == [a, b, m, c, d, d2, d3] and spelled(row) == "ABM-CD-DD"
  expect lengths(row) == [100, 250, 0, 50, 100, 200, 300]
  expect row.offset_of_point(d2, 0) == 699 and row.total_length() == 1000
}

test "an inversion inside a backward item cuts it in three" {
  var (row, [a, b, m, c, d]) = genome()
  pieces = row.invert(360, 390)
  expect sources(pieces) == [(c, 40), (c, 10)]
  (c3, c2) = (pieces[0].handle, pieces[1].handle)
  expect row.handles() == [a, b, m, c3, c2, c, d] and spelled(row) == "ABM-CC-CD"
  expect offsets(edit row) == [0, 100, 350, 350, 360, 390, 400]
  expect row.offset_of_point(c2, 0) == 360 and point_at(edit row, 360) == ('C', 0)
  expect row.offset_of_point(c3, 9) == 350 and point_at(edit row, 350) == ('C', 9)
}

test "an empty or a refused inversion cuts nothing" {
  var (row, [a, b, m, c, d]) = genome()
  for offset in [0, 200, 350, 1000] { expect row.invert(offset, offset).is_empty() }
  for (start, end) in [(-1, 100), (400, 1001), (400, 100), (110, 1001), (-1, -1), (1001, 1001)] {
    expect row.invert(start, end) fails :out_of_range
  }

  expect row.invert(Int.min_value(), Int.max_value()) fails :out_of_range
  expect row.handles() == [a, b, m, c, d]
  expect_untouched(edit row)

  pieces = row.invert(40, 100)
  expect sources(pieces) == [(a, 40)] and row.handles() == [a, pieces[0].handle, b, m, c, d]
  expect spelled(row) == "A-ABM-CD" and lengths(row) == [40, 60, 250, 0, 50, 600]
}

test "with no lengths, an inversion is a reversal" {
  var row = letters("xyz"), empty = letters("")
  expect row.invert(1, 3).is_empty() and spelled(row) == "x-z-y"
  expect empty.invert(0, 0).is_empty()
  expect empty.invert(0, 1) fails :out_of_range
}

test "an item of length 0 at either edge of an inversion stays as it is" {
  var (row, _) = genome()
  expect row.invert(100, 350).is_empty() and spelled(row) == "A-BM-CD"
  expect row.invert(350, 400).is_empty() and spelled(row) == "A-BMCD"
}

test "each piece has its own copy of the value" {
  var row = Sequence<Text>.of_entries([Entry { value: "thrA", length: 9, facing: :backward }])
  for piece in row.invert(3, 6) {
    if edit row.get(piece.handle) is some(name) { name.add(" from {piece.point}") }
  }

  expect row.values() == ["thrA from 6", "thrA from 3", "thrA"]
}

test "an item can be cut when the total length is 10^18" {
  var row = Sequence<Char>.of_entries([Entry { value: 'a', length: max_total_length }])
  expect row.invert(1, max_total_length - 1).map(piece => piece.point) == [1, max_total_length - 1]
  expect spelled(row) == "a-aa" and lengths(row) == [1, max_total_length - 2, 1]
}

test "an inversion is refused as full only if its new items don't fit, and then cuts nothing" {
  room = each(0, 1)

  // As above, only the store is that large. The order has two of its items.
  store = Slots.of(List.filled(max_size - room, Blank {}))
  var row = Sequence { order: Order.new(2), store }
  [a, b] = row.handles() else panic("the order has two items")
  row.set_length(a, 10)
  row.set_length(b, 10)
  expect row.invert(3, 6) fails :full
  expect row.invert(3, 16) fails :full
  expect row.invert(3, 21) fails :out_of_range
  if room == 0 {
    expect row.invert(3, 10) fails :full
    expect row.invert(10, 16) fails :full
  }

  expect row.invert(3, 3).is_empty() and row.handles() == [a, b]
  expect row.length_of(a) == 10 and row.length_of(b) == 10
  expect row.invert(0, 20).is_empty() and row.handles() == [b, a]
}
