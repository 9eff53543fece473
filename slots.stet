// Keeps each item's value under its number, and tells live handles from stale ones.
import ./order { Id, max_size }

pub type Handle<T> { internal readonly id: Id, reuses: u32 }

// Without this, other packages couldn't compare handles or use them as keys. Tests in this package
// can do both either way.
pub Handle is Equal

// `reuses` counts the values that have left the slot. A slot whose count is full stays empty for
// good, as starting again at 0 would bring its first handle back to life.
type Slot<T: Owned> { reuses: u32, value: T? }

// Until a value is removed there are no gaps and no reuses to count, so the values are kept bare,
// in `packed`. The first removal moves them all to `slots`.
pub type Slots<T: Owned> { packed: List<T>, slots: List<Slot<T>>, free: List<Id> }
  claim @packed.is_empty() or @slots.is_empty()
  claim every id in @free { id < @slots.size and @slots[id].value is none }
  claim every i in 0..@free.size {
    every j in 0..i { @free[i] != @free[j] }
  }

  // An empty slot can be used again, unless its count is full.
  claim every id, slot in @slots {
    if slot.reuses == u32.max_value() {
      slot.value is none and not @free.has(id)
    } else {
      slot.value is not none or @free.has(id)
    }
  }

// How many numbers have ever been used. They're given out from 0 up.
pub spec fn Slots.numbers_given(self) -> Int { @packed.size + @slots.size }

pub spec fn Slots.has_value(self, id: Int) -> Bool {
  0 <= id < @packed.size or (0 <= id < @slots.size and @slots[id].value is not none)
}

// So many values have left the slot that it stays empty.
pub spec fn Slots.is_retired(self, id: Int) -> Bool {
  0 <= id < @slots.size and @slots[id].reuses == u32.max_value()
}

// The handle's slot has been emptied since the handle was given out.
pub spec fn Slots.has_expired(self, handle: Handle<T>) -> Bool {
  handle.id < @slots.size and handle.reuses < @slots[handle.id].reuses
}

// Stores the values under the numbers 0, 1, 2 and so on.
pub fn Slots.of(take values: List<T>) -> Slots<T> { Slots { packed: values, slots: [], free: [] } }

pub inline fn Slots.get(self, handle: Handle<T>) -> edit T? {
  if handle.id < @packed.size and handle.reuses == 0 { return @packed[handle.id] }
  edit slot = try @slots.get(handle.id)
  if slot.reuses != handle.reuses { return none }
  try slot.value
}

pub inline fn Slots.handle_of(self, id: Id) -> Handle<T> {
  Handle { id, reuses: if id < @packed.size { 0 } else { @slots[id].reuses } }
}

pub inline fn Slots.prefetch(self, id: Int) {
  if @slots.is_empty() { @packed.prefetch(id) } else { @slots.prefetch(id) }
}

pub fn Slots.is_full(self) -> Bool {
  claim result
    == (@numbers_given() >= (1 << 31) - 1
      and every id in 0..@numbers_given() { @has_value(id) or @is_retired(id) })

  @free.is_empty() and @packed.size + @slots.size >= max_size
}

// Returns how many more values can be added.
pub fn Slots.room(self) -> Int {
  claim if @numbers_given() <= max_size { result >= 0 and (result == 0) == @is_full() }

  @free.size + max_size - (@packed.size + @slots.size)
}

pub fn Slots.add(edit self, take value: T) -> Handle<T> {
  require not @is_full()
  claim @room() == old @room() - 1

  if @free.pop() is some(id) {
    @slots[id].value = value
    return @handle_of(id)
  }

  if @slots.is_empty() { @packed.push(value) } else { @slots.push(Slot { reuses: 0, value }) }
  Handle { id: Id(@packed.size + @slots.size - 1), reuses: 0 }
}

pub fn Slots.remove(edit self, handle: Handle<T>) -> T? {
  if @get(handle) is none { return none }
  if @slots.is_empty() { @slots = unpacked(@packed.take()) }
  edit slot = @slots[handle.id]
  slot.reuses += 1
  if slot.reuses < u32.max_value() { @free.push(handle.id) }
  slot.value.take()
}

fn unpacked<T: Owned>(take values: List<T>) -> List<Slot<T>> {
  var slots = List<Slot<T>>()
  slots.reserve(values.size)
  for value in take values { slots.push(Slot { reuses: 0, value }) }
  slots
}
