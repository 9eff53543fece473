// Worked examples that take several kinds of call, each with its exact answers.
import flipseq { Entry, Handle, Piece, Sequence }

// Each item's value is its name.
type Row = Sequence<Text>

fn row_of(items: [(Str, Int)]) -> Row {
  Sequence.of_entries(items.map(((name, length)) => Entry<Text> { value: name, length }))
}

fn name_of(row: Row, handle: Handle<Text>) -> Text { row.get(handle) else panic("it's in the row") }

// Lists the names, with a minus sign before each backward item.
fn spelled(row: Row) -> Text {
  var names = List<Text>()
  row.each((item, name) => names.push("{if item.facing == :backward { "-" } else { "" }}{name}"))
  names.join(" ")
}

// Gives the new pieces these names, and says where each was cut from.
fn named(edit row: Row, pieces: [Piece<Text>], names: [Str]) -> List<Text> {
  expect pieces.size == names.size
  List.filled_by(pieces.size, k => {
    source = name_of(row, pieces[k].source)
    expect row.get(pieces[k].handle) == source
    if edit row.get(pieces[k].handle) is some(name) { name = names[k] }
    "{source} at {pieces[k].point}"
  })
}

fn point_at(edit row: Row, offset: Int) -> Text? {
  spot = try row.at_offset(offset)
  "{spot.point} of {name_of(row, spot.item.handle)}"
}

test "an inversion leaves the items of length 0 at its edges, and a reversal takes them along" {
  var inverted = row_of([("A", 10), ("m", 0), ("B", 10), ("C", 10), ("n", 0)])
  var reversed = copy inverted
  expect inverted.invert(10, 30).is_empty() and spelled(inverted) == "A m -C -B n"
  reversed.reverse(1, 5)
  expect spelled(reversed) == "A -n -C -B -m"
}

test "items of length 0 inside an inversion are mirrored, and a second one puts them back" {
  var row = row_of([("A", 10), ("m", 0), ("n", 0), ("B", 10)])
  row.reverse(2, 3)
  pieces = row.invert(5, 15)
  expect named(edit row, pieces, ["A2", "B2"]) == ["A at 5", "B at 5"]
  expect spelled(row) == "A -B n -m -A2 B2"
  expect row.handles().filter_map(handle => row.offset_of(handle)) == [0, 5, 10, 10, 10, 15]
  expect row.invert(5, 15).is_empty() and spelled(row) == "A A2 m -n B B2"
}

// Returns A and B once an inversion has cut both, and the handles of A, B, A2 and B2.
fn two_cut_items() -> (Row, [Handle<Text>; 4]) {
  var row = row_of([("A", 100), ("B", 100)])
  pieces = row.invert(40, 130)
  expect named(edit row, pieces, ["A2", "B2"]) == ["A at 40", "B at 30"]
  expect spelled(row) == "A -B -A2 B2"
  [a, b, a2, b2] = row.handles() else panic("there are four items")
  (row, [a, b, a2, b2])
}

test "a piece outlives its source, and a later piece doesn't revive the source's handle" {
  var (row, [a, _, a2, _]) = two_cut_items()
  _ = row.remove(a)
  expect spelled(row) == "-B -A2 B2" and row.total_length() == 160
  expect row.offset_of_point(a2, 0) == 89

  pieces = row.invert(10, 30)
  expect named(edit row, pieces, ["B3"]) == ["B at 20"] and spelled(row) == "-B3 B -A2 B2"
  expect row.handles().filter_map(handle => row.length_of(handle)) == [10, 20, 60, 70]
  expect not row.has(a) and row.locate(a) is none
}

test "pieces are compared, moved and rotated like any other items" {
  var (row, [a, b, a2, b2]) = two_cut_items()
  expect row.is_between(a2, a, b2)
  expect row.is_on_the_way(a, b2, b) and not row.is_on_the_way(a2, b2, b)
  expect row.move(1, 3, to: 4) == 2 and spelled(row) == "A B2 -B -A2"
  expect point_at(edit row, 110) == "29 of B"
  row.rotate(0, 4, -1)
  expect spelled(row) == "-A2 A B2 -B" and point_at(edit row, 0) == "59 of A2"
}

test "a sequence whose items all have length 0 can be reversed, and later inverted" {
  var row = row_of([("x", 0), ("y", 0), ("z", 0)])
  expect row.total_length() == 0 and row.at_offset(0) is none
  expect row.invert(0, 0).is_empty()
  expect row.invert(0, 1) fails :out_of_range

  row.reverse(0, 3)
  row.set_length(row.handles()[1], 4)
  expect row.invert(0, 4).is_empty() and spelled(row) == "-z y -x"
}

test "each of a thousand pieces has the whole of a frozen value" {
  size = 1_000_000
  text = Frozen.of("acgt".repeat(size / 4))
  var row = Sequence.of_entries([Entry { value: text, length: size }])
  for i in 1..=500 { _ = row.invert(900 * i, size - 901 * i) }
  expect row.size() == 1001 and row.total_length() == size
  expect row.values().all(value => value == text)
}
