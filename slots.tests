test "a slot is reused, but its old handle stays dead" {
  var store = Slots<Text>.of([])
  first = store.add("first")
  expect store.remove(first) == "first"
  second = store.add("second")
  expect second.id == first.id and store.get(second) == "second"
  expect store.get(first) is none and store.remove(first) is none
}

test "a slot is retired before its count can wrap around" {
  var store = Slots<Int> {
    packed: [],
    slots: [Slot { reuses: u32.max_value() - 1, value: 7 }],
    free: [],
  }

  expect store.remove(store.handle_of(0)) == 7
  expect store.add(8).id == 1
}

test "the first removal leaves the other handles good" {
  var store = Slots<Text>.of(["a", "b"])
  (a, b, c) = (store.handle_of(0), store.handle_of(1), store.add("c"))
  expect store.remove(b) == "b"
  expect store.get(a) == "a" and store.get(b) is none and store.get(c) == "c"
  expect store.handle_of(2) == c and store.add("d").id == 1 and store.add("e").id == 3
}

test "a handle from a later copy, whose slot was reused, finds nothing in the original" {
  store = Slots<Text>.of(["a"])
  var later = copy store
  _ = later.remove(later.handle_of(0))
  expect store.get(later.add("b")) is none
}

test "a slot that's emptied is room for another value, unless it's retired" {
  var store = Slots<Int> {
    packed: [],
    slots: [Slot { reuses: 0, value: 6 }, Slot { reuses: u32.max_value() - 1, value: 7 }],
    free: [],
  }

  expect store.room() == max_size - 2
  expect store.remove(store.handle_of(0)) == 6 and store.room() == max_size - 1
  expect store.remove(store.handle_of(1)) == 7 and store.room() == max_size - 1
  _ = (store.add(8), store.add(9))
  expect store.room() == max_size - 3 and Slots<Int>.of([1, 2]).room() == max_size - 2
}
