// Lists the indexes in order with their flips, from the links and the flips alone. On the way, it
// checks each parent link, and that the shifts add up to each node's place in that list.
fn Tree.checked_order(self) -> List<(Int, Flip)> {
  var order = List<(Int, Flip)>()
  @list_child(anchor, ahead, 0, 0, edit order)
  order
}

fn Tree.list_child(
  self,
  parent: Id,
  side: Side,
  parent_position: Int,
  parent_flip: Flip,
  edit order: List<(Int, Flip)>,
) {
  id = @nodes[parent].links[side]
  node = @nodes[id]
  expect node.parent() == parent and id != @spare_fork

  flip = parent_flip ^ node.frame().flip
  position = parent_position + Int(node.shift) * if parent_flip == 0 { 1 } else { -1 }
  if not is_run(id) {
    @list_child(id, if flip == 0 { behind } else { ahead }, position, flip, edit order)
    expect position == order.size
    @list_child(id, if flip == 0 { ahead } else { behind }, position, flip, edit order)
  } else if flip == 0 {
    expect position == order.size
    for index in node.start()..node.end() { order.push((index, flip)) }
  } else {
    for index in reverse node.start()..node.end() { order.push((index, flip)) }
    expect position == order.size
  }
}

fn Tree.check_lookups(edit self, order: [(Int, Flip)]) {
  var listed = List<(Int, Flip)>(), cursor = @cursor()
  while @next_run(edit cursor, proof_only(listed.size)) is some(run) {
    for _ in run.start..run.end { listed.push((run.index_at(listed.size), run.flip)) }
  }

  expect listed == order
  for position, (index, flip) in order {
    run = @run_at(position)
    expect run.has(index) and run.index_at(position) == index and run.flip == flip
    expect @run_of(index) == run and run.position_of(index) == position
  }
}

test "a new tree leaves every index in its place" {
  size = each(0..70)
  var tree = Tree.new(size)
  order = List.filled_by(size, index => (index, Flip(0)))
  expect tree.checked_order() == order
  tree.check_lookups(order)
}

type Edit = reverse(u8, u8) | exchange(u8, u8, u8) | insert(u8, u8)

// Makes an edit to a tree and to a plain list, unless the tree doesn't take it.
fn apply(change: Edit, edit tree: Tree, edit plain: List<(Int, Flip)>) {
  gaps = plain.size + 1
  match change {
    :reverse(a, b) => {
      (start, end) = (min(Int(a) % gaps, Int(b) % gaps), max(Int(a) % gaps, Int(b) % gaps))
      if start == end { return }
      tree.reverse(start, end)
      plain[start..end].reverse()
      for edit item in plain[start..end] { item.1 = ~item.1 }
    }
    :exchange(a, b, c) => {
      var edges = [Int(a) % gaps, Int(b) % gaps, Int(c) % gaps]
      edges.sort()
      [start, middle, end] = edges
      if start == middle or middle == end { return }
      tree.exchange(start, middle, end)
      plain[start..end].rotate_left(middle - start)
    }
    :insert(pick, extra) => {
      (position, count) = (Int(pick) % gaps, 1 + Int(extra) % 40)
      for k in 0..count { plain.insert(position + k, (tree.size + k, 0)) }
      tree.insert(position, count)
    }
  }
}

test "edits keep the links and shifts sound, and lookups keep the order" (edits: List<Edit>) {
  size = each(0, 12, 100)
  var tree = Tree.new(size), plain = List.filled_by(size, index => (index, Flip(0)))
  for change in edits {
    apply(change, edit tree, edit plain)
    expect tree.checked_order() == plain
  }

  tree.check_lookups(plain)
  expect tree.checked_order() == plain
}

type Length = Int where 0 <= it <= 3

// An edit, then a new length for one index, and then a look at one position.
type Turn { change: Edit, resized: u8, length: Length, look: u8 }

fn Tree.check_offset(edit self, position: Int, in_order: [Int], sums: Sums) {
  offset = in_order[..position].sum()
  for distance in 0..in_order[position] {
    expect @position_at(offset + distance, sums) == (position, distance)
  }

  expect @offset_at(position, sums) == offset
}

test "offsets follow edits and changes of length" (turns: List<Turn>) {
  size = each(1, 12, 100)
  var tree = Tree.new(size), plain = List.filled_by(size, index => (index, Flip(0)))
  var sums = Sums.new(), lengths = List<Int>()
  for turn in turns {
    apply(turn.change, edit tree, edit plain)
    for index in lengths.size..tree.size {
      lengths.push(index % 4)
      sums.push(index % 4)
    }

    index = Int(turn.resized) % tree.size
    tree.forget_length(index)
    sums.add(index, turn.length - lengths[index])
    lengths[index] = turn.length
    tree.check_offset(Int(turn.look) % tree.size, plain.map(item => lengths[item.0]), sums)
  }

  in_order = plain.filter_map(item => lengths.get(item.0))
  for position in 0..in_order.size { tree.check_offset(position, in_order, sums) }
  expect tree.checked_order() == plain
}

// Returns the index at a position and the depth of its run, and leaves the tree's shape alone.
fn Tree.probe(self, position: Int) -> (Int, Int) {
  var viewer = viewer_of(anchor, position), depth = 0
  while not is_run(viewer.id) {
    viewer = child_on(@nodes, hook_toward(viewer))
    depth += 1
  }

  (@nodes[viewer.id].start() + viewer.view.position, depth)
}

// Returns the depth of the fork at a position, or of the run that would be divided to make one.
fn Tree.fork_depth(self, position: Int) -> Int {
  var viewer = child_on(@nodes, hook_toward(viewer_of(anchor, position))), depth = 1
  while not is_end(viewer) {
    viewer = child_on(@nodes, hook_toward(viewer))
    depth += 1
  }

  depth
}

type Order = rising | falling | alternating | scattered
type Call = at | locate | offset_at | position_at | forget_length | reverse | move | replace

// Goes through 0..size as step does, if size is a power of two.
fn Order.position(self, step: Int, size: Int) -> Int {
  match self {
    :rising => step
    :falling => size - 1 - step
    :alternating => if step % 2 == 0 { step / 2 } else { size - 1 - step / 2 }
    :scattered => step * 397 % size
  }
}

// A call's work is proportional to the depth of the nodes that it goes to.
test "calls go logarithmically deep on average, even from one long path" {
  size = 1024
  var tree = Tree.new(0), depths = List<Int>(), sums = Sums.new()
  for position in 0..size {
    tree.insert(position, 1)
    sums.push(2)
  }

  expect tree.probe(0).1 >= size - 1

  (order, call) = (each(Order.all), each(Call.all))
  for turn in 0..2 * size {
    position = order.position(turn % size, size)

    // A lookup goes to its run, and an edit goes to the forks at the ends of its range.
    (index, depth) = tree.probe(position)
    end = if call == :reverse { min(position + 100, size) } else { position + 1 }
    if call is not (:reverse | :move | :replace) {
      depths.push(depth)
    } else {
      depths.extend([tree.fork_depth(position), tree.fork_depth(end)])
    }

    match call {
      :at => _ = tree.run_at(position)
      :locate => _ = tree.run_of(index)
      :offset_at => expect tree.offset_at(position, sums) == 2 * position
      :position_at => expect tree.position_at(2 * position + 1, sums) == (position, 1)
      :forget_length => tree.forget_length(index)
      :reverse => tree.reverse(position, end)
      :move => if position > size / 2 {
        tree.exchange(size / 2, position, end)
      } else if end < size / 2 {
        tree.exchange(position, end, size / 2)
      }
      :replace => if end < size {
        tree.exchange(position, end, size)
        tree.exchange(position, size - 1, size)
      }
    }
  }

  // A splay tree promises 3 * log2(size) + 1. One that didn't fold its paths would average 500.
  expect depths.sum() <= depths.size * 31
}

test "a reversal or a new length leaves only a logarithmic number of totals to count" {
  size = 1024
  var tree = Tree.new(size), sums = Sums.new(), counted = 0
  for _ in 0..size { sums.push(2) }
  order = each(Order.all)
  for step in 0..size {
    position = order.position(step, size)
    tree.reverse(position, min(position + 100, size))
    tree.forget_length(position)
    known = tree.totals.count(total => total != unknown)
    expect tree.offset_at(size - 1, sums) == 2 * (size - 1)
    counted += max(tree.totals.count(total => total != unknown) - known, 0)
  }

  // Those are three walks. Counting the whole tree each time would average hundreds.
  expect 0 < counted <= size * 3 * 31
}

test "dividing runs renumbers a block only a logarithmic number of times" {
  blocks = 256
  order = each(Order.all)
  var tree = Tree.new(blocks * block_size), renumberings = List.filled(blocks, 0)
  for step in 0..blocks {
    before = copy tree.first_runs
    start = order.position(step, blocks) * block_size
    tree.reverse(start, start + block_size)
    for block, run in tree.first_runs { renumberings[block] += Int(run != before[block]) }
  }

  expect renumberings.all(count => count <= 8)
}

test "a node can hold the largest parent and shifts" {
  largest = i32.max_value()
  var node = Node {}
  frame = Frame { shift: each(-largest, largest), flip: each(0, -1) }
  node.set_parent(largest, frame)
  expect node.parent() == largest and node.frame() == frame
}
