// Rearranges a tree over the longest list that a sequence allows, where its i32 arithmetic has no
// room to spare. The list itself would take 16 GB, but the tree never touches it.
import random
import ../order { max_size }
import ../splay/tree { Tree }

// The ends are where a sum would overflow, so half of the positions are next to one.
fn random_gap(edit rng: random.Rng) -> Int {
  match rng.below(4) {
    0 => rng.below(3)
    1 => max_size - rng.below(3)
    else => rng.below(max_size + 1)
  }
}

fn main() {
  var tree = Tree.new(max_size - 1), rng = random.new(1)
  tree.insert(max_size - 1, 1)

  // A few indexes are followed through each edit by plain arithmetic.
  indexes = [0, 1, 12_345, max_size / 2, max_size - 2, max_size - 1]
  var positions = copy indexes
  for _ in 0..2000 {
    var edges = [random_gap(edit rng), random_gap(edit rng), random_gap(edit rng)]
    edges.sort()
    [start, middle, end] = edges
    is_reversal = start == middle or middle == end
    if start == end { continue }
    if is_reversal { tree.reverse(start, end) } else { tree.exchange(start, middle, end) }

    for k, index in indexes {
      edit position = positions[k]
      if start <= position < end {
        position = if is_reversal {
          start + end - 1 - position
        } else {
          start + (position - middle).floor_mod(end - start)
        }
      }

      if tree.run_of(index).position_of(index) != position { panic("index {index} was lost") }
      if tree.run_at(position).index_at(position) != index { panic("{position} has another index") }
    }
  }

  var covered = 0, cursor = tree.cursor()
  while tree.next_run(edit cursor, proof_only(covered)) is some(run) { covered += run.size() }
  if covered != max_size { panic("the runs cover {covered} indexes") }
}
