// Makes every call that a sequence has, for the rules that have to hold whichever is made.
part of proved

pub type Call =
  | at(Int)
  | locate(Handle<Int>)
  | position_of(Handle<Int>)
  | facing_of(Handle<Int>)
  | is_between(Handle<Int>, Handle<Int>, Handle<Int>)
  | is_on_the_way(Handle<Int>, Handle<Int>, Handle<Int>)
  | reverse(Int, Int)
  | invert(Int, Int)
  | move(Int, Int, Int)
  | rotate(Int, Int, Int)
  | insert(Int, Int, Facing, Int)
  | push(Int, Facing, Int)
  | length_of(Handle<Int>)
  | set_length(Handle<Int>, Int)
  | total_length
  | range_length(Int, Int)
  | offset_of(Handle<Int>)
  | at_offset(Int)
  | offset_of_point(Handle<Int>, Int)
  | remove(Handle<Int>)
  | set_value(Handle<Int>, Int)
  | is_empty
  | each
  | handles
  | values
  | make_another(List<Int>)
  | make_of_entries(List<Entry<Int>>)

// No call goes on forever.
fn make(call: Call, edit row: Sequence<Int>) {
  claim terminates

  match call {
    :at(position) => _ = row.at(position)
    :locate(handle) => _ = row.locate(handle)
    :position_of(handle) => _ = row.position_of(handle)
    :facing_of(handle) => _ = row.facing_of(handle)
    :is_between(item, a, b) => _ = row.is_between(item, a, b)
    :is_on_the_way(item, a, b) => _ = row.is_on_the_way(item, a, b)
    :reverse(start, end) => row.reverse(start, end)
    :invert(start, end) => _ = row.invert(start, end)
    :move(start, end, to) => _ = row.move(start, end, to)
    :rotate(start, end, count) => row.rotate(start, end, count)
    :insert(position, value, facing, length) => _ = row.insert(position, value, facing, length)
    :push(value, facing, length) => _ = row.push(value, facing, length)
    :length_of(handle) => _ = row.length_of(handle)
    :set_length(handle, length) => row.set_length(handle, length)
    :total_length => _ = row.total_length()
    :range_length(start, end) => _ = row.range_length(start, end)
    :offset_of(handle) => _ = row.offset_of(handle)
    :at_offset(offset) => _ = row.at_offset(offset)
    :offset_of_point(handle, point) => _ = row.offset_of_point(handle, point)
    :remove(handle) => _ = row.remove(handle)
    :set_value(handle, value) => set_value(edit row, handle, value)
    :is_empty => _ = row.is_empty()
    :each => row.each((_, _) => {})
    :handles => _ = row.handles()
    :values => _ = row.values()
    :make_another(values) => _ = Sequence.of(values)
    :make_of_entries(entries) => _ = Sequence.of_entries(entries)
  }
}

// Generic code is proved only for the types that it's given. This gives it values that own memory
// and may be none, which the store mustn't mistake for an empty slot.
pub fn make_every_call(take values: List<Text?>, value: Text?, start: Int, end: Int, to: Int) {
  var row = Sequence.of(values), other = Sequence<Text?>.new()
  handle = row.insert(start, value)
  _ = other.push(value)
  row.reverse(start, end)
  _ = row.invert(start, end)
  row.rotate(start, end, to)
  _ = row.move(start, end, to)
  _ = (row.at(start), row.locate(handle), row.position_of(handle), row.facing_of(handle))
  _ = (row.is_between(handle, handle, handle), row.is_on_the_way(handle, handle, handle))
  _ = (row.is_empty(), row.handles(), row.values())
  row.set_length(handle, to)
  _ = (row.length_of(handle), row.total_length(), row.range_length(start, end))
  _ = (row.offset_of(handle), row.at_offset(to), row.offset_of_point(handle, to))
  _ = Sequence<Text?>.of_entries([Entry { value }])
  _ = row.remove(handle)
}
