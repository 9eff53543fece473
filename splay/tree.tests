// Lists the nodes in order with their facings, from the links and the flips alone. On the way, it
// checks each parent link, and that the offsets add up to each node's place in that list.
fn Tree.checked_order(self) -> List<(Id, Bool)> {
  var order = List<(Id, Bool)>()
  expect @nodes[anchor].children[behind] == missing
  @list_child(anchor, ahead, -1, false, edit order)
  expect order.size == @size
  order
}

fn Tree.list_child(
  self,
  parent: Id,
  side: Side,
  parent_position: Int,
  is_parent_backward: Bool,
  edit order: List<(Id, Bool)>,
) {
  id = @nodes[parent].children[side]
  if id == missing { return }
  node = @nodes[id]
  expect node.parent() == parent

  is_backward = is_parent_backward != node.frame().is_flipped
  position = parent_position + Int(node.offset) * if is_parent_backward { -1 } else { 1 }
  @list_child(id, if is_backward { ahead } else { behind }, position, is_backward, edit order)
  expect position == order.size
  order.push((id, is_backward))
  @list_child(id, if is_backward { behind } else { ahead }, position, is_backward, edit order)
}

fn Tree.depth_of(self, id: Id) -> Int {
  var depth = 0, current = id
  while current != anchor {
    current = @nodes[current].parent()
    depth += 1
  }

  depth
}

test "a new tree is in order and balanced" {
  size = each(0..40)
  tree = Tree.new(size)
  expect tree.checked_order() == List.filled_by(size, i => (Id(i + 1), false))
  for id in 1..=size { expect 1 << (tree.depth_of(Id(id)) - 1) <= size }
}

test "lookups find their nodes and keep the order" (picks: List<(u8, u8)>) {
  var tree = Tree.new(256)
  order = tree.checked_order()
  for (position, other) in picks {
    expect tree.at(position).id == Id(position) + 1
    expect tree.locate(Id(other) + 1) == Frame { offset: other, is_flipped: false }
  }

  expect tree.checked_order() == order
}

test "reversals and moves keep the links and offsets sound" (edits: List<(u8, u8, u8?)>) {
  var tree = Tree.new(12)
  for (a, b, destination) in edits {
    start = Int(min(a % 13, b % 13))
    end = Int(max(a % 13, b % 13))
    if destination is some(pick) {
      tree.move(start, end, Int(pick) % (13 - (end - start)))
    } else {
      tree.reverse(start, end)
    }

    _ = tree.checked_order()
  }
}

// A call's work is proportional to the depth of the nodes that it goes to.
fn Tree.depth_at(self, position: Int) -> Int {
  @depth_of(descend(@nodes, anchor_spot, position).id)
}

type Order = rising | falling | alternating | scattered
type Call = at | locate | reverse | move | replace

test "calls go logarithmically deep on average, even from one long path" {
  size = 1024
  var tree = Tree.new(0), depths = List<Int>()
  for position in 0..size {
    tree.insert(position, Id(position + 1), is_flipped: position % 3 == 0)
  }

  expect tree.depth_at(0) >= size - 1

  (order, call) = (each(Order.all), each(Call.all))
  for turn in 0..2 * size {
    step = turn % size
    position = match order {
      :rising => step
      :falling => size - 1 - step
      :alternating => if step % 2 == 0 { step / 2 } else { size - 1 - step / 2 }
      :scattered => step * 397 % size
    }

    // A lookup goes to its node, and an edit goes to the neighbors of its range.
    end = if call == :reverse { min(position + 100, size) } else { position + 1 }
    visited: List<Int> = if call is :at | :locate { [position] } else { [position - 1, end] }
    for each_position in visited {
      if 0 <= each_position < size { depths.push(tree.depth_at(each_position)) }
    }

    id = descend(tree.nodes, anchor_spot, position).id
    match call {
      :at => _ = tree.at(position)
      :locate => _ = tree.locate(id)
      :reverse => tree.reverse(position, end)
      :move => tree.move(position, end, size / 2)
      :replace => {
        tree.remove(id)
        tree.insert(position, id, is_flipped: false)
      }
    }
  }

  // A splay tree promises 3 * log2(size) + 1. One that didn't fold its paths would average 500.
  expect depths.sum() <= depths.size * 31
}

test "a node can hold the largest parent and offsets" {
  var node = Node {}
  frame = Frame { offset: each(-max_size, max_size), is_flipped: each(false, true) }
  node.set_parent(max_size, frame)
  expect node.parent() == max_size and node.frame() == frame
}
