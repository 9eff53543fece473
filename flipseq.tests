fn letters(text: Str) -> Sequence<Char> { Sequence.of(text.char_list()) }

test "an empty sequence has nothing to find" {
  var empty = Sequence<Text>.new()
  expect empty.is_empty() and empty.handles().is_empty() and empty.at(0) is none
}

test "a position and a handle lead to each other" {
  var row = letters("abcde")
  for position, handle in row.handles() {
    item = Item { handle, position, facing: :forward }
    expect row.at(position) == item and row.locate(handle) == item
    expect row.position_of(handle) == position and row.facing_of(handle) == :forward
  }

  expect row.values() == "abcde".char_list()
}

test "there's no item outside the sequence" {
  var row = letters("abc")
  expect row.at(each(Int.min_value(), -1, 3, Int.max_value())) is none
}

test "a value can be changed in place" {
  var names = Sequence<Text>.of(["Oslo", "Rome"])
  rome = names.handles()[1]
  if edit names.get(rome) is some(name) { name.add("!") }
  expect names.values() == ["Oslo", "Rome!"]
}

data Found { position: Int }

test "each stops at the first failure" {
  row = letters("abab")
  expect row.each((item, letter) => if letter == 'b' {
    fail Found { position: item.position }
  }) fails Found { position: 1 }
}
