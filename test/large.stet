// Makes a million edits of a million items, and then undoes them. It starts from the worst shape,
// the single path that inserting at the front builds.
import flipseq { Handle, Item, Sequence }
import random

const size = 1_000_000
const edit_count = 1_000_000

type Edit = reverse(Int, Int) | rotate(Int, Int, Int) | move(Int, Int, Int)

fn random_edit(edit rng: random.Rng) -> Edit {
  (a, b) = (rng.below(size + 1), rng.below(size + 1))
  (start, end) = (min(a, b), max(a, b))
  match rng.below(3) {
    0 => :reverse(start, end)
    1 => :rotate(start, end, rng.below(size))
    else =>
      :move(start, end, if a < b { rng.below(start + 1) } else { end + rng.below(size - end + 1) })
  }
}

// Returns the edit that undoes this one.
fn apply(edit row: Sequence<Int>, change: Edit) -> Edit {
  match change {
    :reverse(start, end) => {
      row.reverse(start, end)
      change
    }
    :rotate(start, end, count) => {
      row.rotate(start, end, count)
      :rotate(start, end, -count)
    }
    :move(start, end, to) => {
      new_start = row.move(start, end, to)
      :move(new_start, new_start + end - start, if to <= start { end } else { start })
    }
  }
}

fn main() {
  var row = Sequence<Int>.new(), handles = List<Handle<Int>>(), rng = random.new(1)
  for number in reverse 0..size { handles.push(row.insert(0, number)) }
  handles.reverse()
  if row.handles() != handles { panic("the items aren't in the order they were put in") }

  var undo = List<Edit>()
  for _ in 0..edit_count { undo.push(apply(edit row, random_edit(edit rng))) }

  var unmoved = 0
  for number, handle in handles {
    item = row.locate(handle) else panic("item {number} was lost")
    if row.at(item.position) != item { panic("item {number} isn't where it says it is") }
    unmoved += Int(item.position == number)
  }

  if unmoved > size / 100 { panic("the edits left {unmoved} items in place") }
  for change in reverse undo { _ = apply(edit row, change) }
  for position, handle in handles {
    if row.at(position) != (Item { handle, position, facing: :forward }) {
      panic("item {position} wasn't restored")
    }
  }
}
