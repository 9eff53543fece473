// Makes every call that a sequence has, for the rules that have to hold whichever is made.
//
// If you add a call to Sequence, add a case of the same name to `Call`, and an arm to `make`.
// Otherwise those rules leave it out. test/every_call.sh fails until you do.
part of proved

pub type Call<T: Owned> =
  | new
  | of(List<T>)
  | of_entries(List<Entry<T>>)
  | size
  | is_empty
  | get(Handle<T>)
  | has(Handle<T>)
  | at(Int)
  | locate(Handle<T>)
  | position_of(Handle<T>)
  | facing_of(Handle<T>)
  | is_between(Handle<T>, Handle<T>, Handle<T>)
  | is_on_the_way(Handle<T>, Handle<T>, Handle<T>)
  | reverse(Int, Int)
  | invert(Int, Int)
  | move(Int, Int, Int)
  | rotate(Int, Int, Int)
  | insert(Int, T, Facing, Int)
  | push(T, Facing, Int)
  | length_of(Handle<T>)
  | set_length(Handle<T>, Int)
  | total_length
  | range_length(Int, Int)
  | offset_of(Handle<T>)
  | at_offset(Int)
  | offset_of_point(Handle<T>, Int)
  | remove(Handle<T>)
  | set_value(Handle<T>, T)
  | each
  | handles
  | values

// No call goes on forever.
fn make<T: Owned + Copy>(call: Call<T>, edit row: Sequence<T>) {
  claim terminates

  match call {
    :new => _ = Sequence<T>.new()
    :of(values) => _ = Sequence.of(values)
    :of_entries(entries) => _ = Sequence.of_entries(entries)
    :size => _ = row.size()
    :is_empty => _ = row.is_empty()
    :get(handle) => _ = row.get(handle)
    :has(handle) => _ = row.has(handle)
    :at(position) => _ = row.at(position)
    :locate(handle) => _ = row.locate(handle)
    :position_of(handle) => _ = row.position_of(handle)
    :facing_of(handle) => _ = row.facing_of(handle)
    :is_between(item, a, b) => _ = row.is_between(item, a, b)
    :is_on_the_way(item, a, b) => _ = row.is_on_the_way(item, a, b)
    :reverse(start, end) => row.reverse(start, end)
    :invert(start, end) => _ = row.invert(start, end)
    :move(start, end, to) => _ = row.move(start, end, to)
    :rotate(start, end, count) => row.rotate(start, end, count)
    :insert(position, value, facing, length) => _ = row.insert(position, value, facing, length)
    :push(value, facing, length) => _ = row.push(value, facing, length)
    :length_of(handle) => _ = row.length_of(handle)
    :set_length(handle, length) => row.set_length(handle, length)
    :total_length => _ = row.total_length()
    :range_length(start, end) => _ = row.range_length(start, end)
    :offset_of(handle) => _ = row.offset_of(handle)
    :at_offset(offset) => _ = row.at_offset(offset)
    :offset_of_point(handle, point) => _ = row.offset_of_point(handle, point)
    :remove(handle) => _ = row.remove(handle)
    :set_value(handle, value) => set_value(edit row, handle, value)
    :each => row.each((_, _) => {})
    :handles => _ = row.handles()
    :values => _ = row.values()
  }
}

// Generic code is proved only for the types that it's given. This gives it values that own memory
// and may be none, which the store mustn't mistake for an empty slot.
pub fn make_with_optional_text(call: Call<Text?>, edit row: Sequence<Text?>) {
  make(call, edit row)
}
