// Lists the nodes in order with their facings, from the links and the flips alone. On the way, it
// checks each parent link, and that the offsets add up to each node's place in that list.
fn Tree.checked_order(self) -> List<(Id, Bool)> {
  var order = List<(Id, Bool)>()
  expect @nodes[anchor].children[behind] == missing
  @list_child(anchor, ahead, -1, false, edit order)
  expect order.size == @size
  order
}

fn Tree.list_child(
  self,
  parent: Id,
  side: Side,
  parent_position: Int,
  is_parent_backward: Bool,
  edit order: List<(Id, Bool)>,
) {
  id = @nodes[parent].children[side]
  if id == missing { return }
  node = @nodes[id]
  expect node.parent == parent

  is_backward = is_parent_backward != node.is_flipped
  position = parent_position + Int(node.offset) * if is_parent_backward { -1 } else { 1 }
  @list_child(id, if is_backward { ahead } else { behind }, position, is_backward, edit order)
  expect position == order.size
  order.push((id, is_backward))
  @list_child(id, if is_backward { behind } else { ahead }, position, is_backward, edit order)
}

fn Tree.depth_of(self, id: Id) -> Int {
  var depth = 0, current = id
  while current != anchor {
    current = @nodes[current].parent
    depth += 1
  }

  depth
}

test "a new tree is in order and balanced" {
  size = each(0..40)
  tree = Tree.new(size)
  expect tree.checked_order() == List.filled_by(size, i => (Id(i + 1), false))
  for id in 1..=size { expect 1 << (tree.depth_of(Id(id)) - 1) <= size }
}

test "lookups find their nodes and keep the order" (picks: List<(u8, u8)>) {
  var tree = Tree.new(256)
  order = tree.checked_order()
  for (position, other) in picks {
    expect tree.at(position).id == Id(position) + 1
    expect tree.locate(Id(other) + 1) == Frame { offset: other, is_flipped: false }
  }

  expect tree.checked_order() == order
}

test "reversals and moves keep the links and offsets sound" (edits: List<(u8, u8, u8?)>) {
  var tree = Tree.new(12)
  for (a, b, destination) in edits {
    start = Int(min(a % 13, b % 13))
    end = Int(max(a % 13, b % 13))
    if destination is some(pick) {
      tree.move(start, end, Int(pick) % (13 - (end - start)))
    } else {
      tree.reverse(start, end)
    }

    _ = tree.checked_order()
  }
}
