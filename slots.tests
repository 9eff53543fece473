test "a slot is reused, but its old handle stays dead" {
  var store = Slots<Text>.of([])
  first = store.add("first")
  expect store.remove(first) == "first"
  second = store.add("second")
  expect second.id == first.id and store.get(second) == "second"
  expect store.get(first) is none and store.remove(first) is none
}

test "a slot is retired before its count can wrap around" {
  var store = Slots<Int> { slots: [Slot { reuses: u32.max_value() - 1, value: 7 }], free: [] }
  expect store.remove(store.handle_of(1)) == 7
  expect store.add(8).id == 2
}
