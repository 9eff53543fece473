// Why each step of a splay keeps the tree's links right.
part of tree

// What stays the same all through a splay: the stances, and the new fork with its place in the
// tree.
spec data Goal { stances: List<Stance>, fork: Int, gap: Int, top: Int, extent: Extent, size: Int }

// Top is an unflipped fork, and the gap that it sees at a position is inside one of its subtrees.
spec fn Shape.can_splay(self, top: Int, position: Int) -> Bool {
  @has_sizes()
    and @is_filled(top, Int(position >= 0))
    and @stances[top].flip == 0
    and @extent_at(top, Int(position >= 0)).surrounds(@stances[top].gap + position)
}

// The goal of a splay that starts from this shape.
spec fn Shape.goal(self, top: Int, position: Int) -> Goal {
  require @has_sizes(), @is_fork(top), @is_fork(@loose)

  gap = @stances[top].gap + position
  Goal {
    stances: @stances.with_item_at(@loose, Stance { gap, flip: 0 }),
    fork: @loose,
    gap,
    top,
    extent: @extent_at(top, Int(position >= 0)),
    size: @extents[anchor].high - 1,
  }
}

// Partway through a splay, the current node is loose. The two chains' tails are waiting for its
// positions, one for those on each side of the new fork.
spec fn Goal.shape(
  self,
  nodes: [Node],
  extents: [Extent],
  tails: [Hook; 2],
  current: Viewer,
) -> Shape {
  Shape {
    nodes,
    stances: @stances,
    extents,
    loose: current.id,
    front_hole: link_of(tails[behind]),
    back_hole: link_of(tails[ahead]),
  }
}

spec fn Goal.is_underway(
  self,
  nodes: [Node],
  extents: [Extent],
  tails: [Hook; 2],
  current: Viewer,
) -> Bool {
  shape = @shape(nodes, extents, tails, current)
  (front, back) = (tails[behind], tails[ahead])
  shape.is_linked()
    and shape.is_used(current.id)
    and current.id != anchor
    and sees(current, @stances, @gap)
    and extents[current.id].surrounds(@gap)
    and extents[anchor].high == @size + 1
    and shape.is_hung(@fork)
    and @stances[@fork].gap == @gap
    and nodes[@fork].parent() == @top
    and extents[@fork] == @extent
    and extents[current.id].is_within(@extent)
    and shape.is_fork(front.viewer.id)
    and shape.is_hung(front.viewer.id)
    and sees(front.viewer, @stances, @gap)
    and (front.viewer.id == @fork or @stances[front.viewer.id].gap < @gap)
    and shape.extent_at(front.viewer.id, front.side) == Extent { ..extents[current.id], high: @gap }
    and shape.is_fork(back.viewer.id)
    and shape.is_hung(back.viewer.id)
    and sees(back.viewer, @stances, @gap)
    and (back.viewer.id == @fork or @stances[back.viewer.id].gap > @gap)
    and shape.extent_at(back.viewer.id, back.side) == Extent { ..extents[current.id], low: @gap }
}

// Stringing a fork leaves it only the positions on its own side of the new fork.
spec fn Goal.strung(self, extents: [Extent], id: Int) -> List<Extent> {
  require 0 <= id < extents.size, id < @stances.size

  extent = extents[id]
  extents.with_item_at(
    id,
    if @stances[id].gap < @gap {
      Extent { ..extent, high: @gap }
    } else {
      Extent { ..extent, low: @gap }
    },
  )
}

// A rotation gives a fork's positions to its child, and leaves it those on its own side of the
// child.
spec fn Goal.rotated(self, extents: [Extent], id: Int, child: Int) -> List<Extent> {
  require 0 <= id < extents.size, 0 <= child < extents.size, extents.size == @stances.size

  (extent, gap) = (extents[id], @stances[child].gap)
  extents
    .with_item_at(child, extent)
    .with_item_at(
      id,
      if @stances[id].gap < gap {
        Extent { ..extent, high: gap }
      } else {
        Extent { ..extent, low: gap }
      },
    )
}

proof fn stringing_keeps_links(
  goal: Goal,
  old_nodes: [Node],
  nodes: [Node],
  extents: [Extent],
  old_tails: [Hook; 2],
  tails: [Hook; 2],
  fork: Viewer,
  next: Viewer,
) {
  spec chain = chain_of(fork.view)

  require goal.is_underway(old_nodes, extents, old_tails, fork), not is_end(fork)
  require was_hung(old_nodes, nodes, old_tails[chain], fork),
    is_child_on(nodes, hook_toward(fork), next)
  require tails[chain] == hook_toward(fork), tails[1 - chain] == old_tails[1 - chain]

  claim goal.is_underway(nodes, goal.strung(extents, fork.id), tails, next)

  before = goal.shape(old_nodes, extents, old_tails, fork)
  after = goal.shape(nodes, goal.strung(extents, fork.id), tails, next)
  passes_fork(fork, goal.stances, goal.gap)
  prove before.is_filled(fork.id, side_of(fork.view))
    and before.leads_down(fork.id, side_of(fork.view))
  steps_down(before, hook_toward(fork), next, goal.gap)
  prove every id in 0..nodes.size {
    if after.is_used(id) { after.fits_extent(id) }
  }

  prove every id in 0..nodes.size {
    if after.is_hung(id) { after.leads_up(id) }
  } by {
    prove if id != fork.id { before.leads_up(id) }
  }

  prove every id in 0..nodes.size {
    if after.is_filled(id, behind) { after.leads_down(id, behind) }
  } by {
    prove if before.is_filled(id, behind) { before.leads_down(id, behind) }
  }

  prove every id in 0..nodes.size {
    if after.is_filled(id, ahead) { after.leads_down(id, ahead) }
  } by {
    prove if before.is_filled(id, ahead) { before.leads_down(id, ahead) }
  }
}

proof fn rotating_keeps_links(
  goal: Goal,
  old_nodes: [Node],
  halfway: [Node],
  nodes: [Node],
  extents: [Extent],
  tails: [Hook; 2],
  fork: Viewer,
  next: Viewer,
  inner: Viewer,
) {
  require goal.is_underway(old_nodes, extents, tails, fork), not is_end(fork), not is_end(next)
  require is_child_on(old_nodes, hook_toward(fork), next),
    chain_of(next.view) == chain_of(fork.view)
  require is_child_on(old_nodes, hook_away(next), inner)
  require was_hung(old_nodes, halfway, hook_toward(fork), inner),
    was_hung(halfway, nodes, hook_away(next), fork)
  claim goal.is_underway(nodes, goal.rotated(extents, fork.id, next.id), tails, next)

  before = goal.shape(old_nodes, extents, tails, fork)
  after = goal.shape(nodes, goal.rotated(extents, fork.id, next.id), tails, next)
  passes_fork(fork, goal.stances, goal.gap)
  steps_down(before, hook_toward(fork), next, goal.gap)
  passes_fork(next, goal.stances, goal.gap)
  prove goal.stances[fork.id].gap < goal.stances[next.id].gap < goal.gap
    or goal.stances[fork.id].gap > goal.stances[next.id].gap > goal.gap
  steps_down(before, hook_away(next), inner, goal.gap)
  prove after.leads_down(fork.id, side_of(fork.view))
    and after.leads_down(next.id, 1 - side_of(next.view))
  prove every id in 0..nodes.size {
    if after.is_used(id) { after.fits_extent(id) }
  } by {
    prove before.fits_extent(id)
  }

  prove every id in 0..nodes.size {
    if after.is_hung(id) { after.leads_up(id) }
  } by {
    prove if id != fork.id { before.leads_up(id) }
  }

  prove every id in 0..nodes.size {
    if after.is_filled(id, behind) { after.leads_down(id, behind) }
  } by {
    prove before.leads_down(id, behind)
  }

  prove every id in 0..nodes.size {
    if after.is_filled(id, ahead) { after.leads_down(id, ahead) }
  } by {
    prove before.leads_down(id, ahead)
  }
}

// The splay is over, and the new fork is where it was meant to be.
spec fn Goal.is_reached(self, shape: Shape) -> Bool {
  shape.is_linked()
    and shape.is_at_rest()
    and shape.extents[anchor].high == @size + 1
    and shape.is_hung(@fork)
    and shape.nodes[@fork].parent() == @top
    and shape.extents[@fork] == @extent
}

proof fn starting_keeps_links(
  before: Shape,
  nodes: [Node],
  top: Id,
  position: i32,
  first: Viewer,
  fork: Viewer,
) {
  spec holder = hook_toward(viewer_of(top, position))

  require before.is_linked(), before.is_at_rest(), before.can_splay(top, position)
  require fork.id == before.loose, fork.view.position == 0, fork.view.flip == 0
  require is_child_on(before.nodes, holder, first), was_hung(before.nodes, nodes, holder, fork)

  claim before.goal(top, position).is_underway(
    nodes,
    before.extents.with_item_at(fork.id, before.goal(top, position).extent),
    [Hook { viewer: fork, side: behind }, Hook { viewer: fork, side: ahead }],
    first,
  )

  goal = before.goal(top, position)
  after = goal.shape(
    nodes,
    before.extents.with_item_at(fork.id, goal.extent),
    [Hook { viewer: fork, side: behind }, Hook { viewer: fork, side: ahead }],
    first,
  )
  steps_down(before, holder, first, goal.gap)
  prove after.leads_down(top, holder.side) and after.leads_up(fork.id)
  prove every id in 0..nodes.size {
    if after.is_used(id) { after.fits_extent(id) }
  }

  prove every id in 0..nodes.size {
    if after.is_hung(id) { after.leads_up(id) }
  }

  prove every id in 0..nodes.size {
    if after.is_filled(id, behind) { after.leads_down(id, behind) }
  }

  prove every id in 0..nodes.size {
    if after.is_filled(id, ahead) { after.leads_down(id, ahead) }
  }
}

proof fn dismantling_keeps_links(
  goal: Goal,
  old_nodes: [Node],
  halfway: [Node],
  nodes: [Node],
  extents: [Extent],
  tails: [Hook; 2],
  fork: Viewer,
  front: Viewer,
  back: Viewer,
) {
  spec first = -fork.view.flip

  require goal.is_underway(old_nodes, extents, tails, fork), is_end(fork), fork.id % 2 == 0
  require is_child_on(old_nodes, Hook { viewer: fork, side: first }, front)
  require is_child_on(old_nodes, Hook { viewer: fork, side: 1 - first }, back)
  require was_hung(old_nodes, halfway, tails[behind], front),
    was_hung(halfway, nodes, tails[ahead], back)

  claim goal.is_reached(at_rest(nodes, goal.stances, extents, fork.id))

  before = goal.shape(old_nodes, extents, tails, fork)
  after = at_rest(nodes, goal.stances, extents, fork.id)
  prove goal.stances[fork.id].gap == goal.gap
  steps_down(before, Hook { viewer: fork, side: first }, front, goal.gap)
  steps_down(before, Hook { viewer: fork, side: 1 - first }, back, goal.gap)
  prove link_of(tails[behind]) != link_of(tails[ahead]) and front.id != back.id
  prove after.leads_down(tails[behind].viewer.id, tails[behind].side)
    and after.leads_down(tails[ahead].viewer.id, tails[ahead].side)
  prove after.leads_up(front.id) and after.leads_up(back.id)
  prove every id in 0..nodes.size {
    if after.is_used(id) { after.fits_extent(id) }
  } by {
    prove before.fits_extent(id)
  }

  prove every id in 0..nodes.size {
    if after.is_hung(id) { after.leads_up(id) }
  } by {
    prove before.leads_up(id)
  }

  prove every id in 0..nodes.size {
    if after.is_filled(id, behind) { after.leads_down(id, behind) }
  } by {
    prove if before.is_filled(id, behind) { before.leads_down(id, behind) }
  }

  prove every id in 0..nodes.size {
    if after.is_filled(id, ahead) { after.leads_down(id, ahead) }
  } by {
    prove if before.is_filled(id, ahead) { before.leads_down(id, ahead) }
  }
}

// All that `divide` does to the nodes. The parts are in the list's order.
spec fn was_divided(before: [Node], after: [Node], run: Viewer, parts: [Viewer; 2]) -> Bool {
  (front, back, new) = (parts[0], parts[1], before.size + 1)
  0 <= run.id < before.size
    and after.size == before.size + 2
    and ((front.id == new and back.id == run.id) or (front.id == run.id and back.id == new))
    and front.view == run.view
    and back.view.flip == run.view.flip
    and back.view.position == run.view.flip
    and after[front.id].links[0] == before[run.id].links[0]
    and after[front.id].links[1] == before[run.id].links[0] + run.view.position - run.view.flip
    and after[back.id].links[0] == after[front.id].links[1]
    and after[back.id].links[1] == before[run.id].links[1]
    and every id in 0..before.size { id == run.id or after[id] == before[id] }
}

// A divided run's positions go to its parts, here in the user's order.
spec fn Goal.parted(self, extents: [Extent], run: Int, front: Int, back: Int) -> List<Extent> {
  require 0 <= run < extents.size, 0 <= front < extents.size + 2, 0 <= back < extents.size + 2

  (extents + [spare_extent(), spare_extent()])
    .with_item_at(front, Extent { ..extents[run], high: @gap })
    .with_item_at(back, Extent { ..extents[run], low: @gap })
}

proof fn dividing_keeps_links(
  goal: Goal,
  old_nodes: [Node],
  longer: [Node],
  halfway: [Node],
  nodes: [Node],
  stances: [Stance],
  extents: [Extent],
  tails: [Hook; 2],
  run: Viewer,
  parts: [Viewer; 2],
) {
  spec front = parts[front_side(run.view)]
  spec back = parts[back_side(run.view)]

  require goal.is_underway(old_nodes, extents, tails, run), run.id % 2 == 1
  require was_divided(old_nodes, longer, run, parts)
  require stances == divided(
    goal.stances,
    run.id,
    goal.stances[run.id].start + run.view.position - run.view.flip,
    parts[0].id,
    parts[1].id,
  )
  require was_hung(longer, halfway, tails[behind], front),
    was_hung(halfway, nodes, tails[ahead], back)

  claim goal.is_reached(
    at_rest(nodes, stances, goal.parted(extents, run.id, front.id, back.id), old_nodes.size)
  )

  before = goal.shape(old_nodes, extents, tails, run)
  after = at_rest(nodes, stances, goal.parted(extents, run.id, front.id, back.id), old_nodes.size)
  prove before.fits_extent(run.id)
  prove every id in 0..old_nodes.size {
    id == run.id or (stances[id] == goal.stances[id] and after.extents[id] == extents[id])
  }

  prove link_of(tails[behind]) != link_of(tails[ahead]) and front.id != back.id
  prove after.fits_extent(front.id)
    and after.fits_extent(back.id)
    and after.fits_extent(old_nodes.size)

  prove after.leads_down(tails[behind].viewer.id, tails[behind].side)
  prove after.leads_down(tails[ahead].viewer.id, tails[ahead].side)
  prove after.leads_up(front.id) and after.leads_up(back.id)
  prove every id in 0..nodes.size {
    if after.is_used(id) { after.fits_extent(id) }
  } by {
    prove if before.is_used(id) { before.fits_extent(id) }
  }

  prove every id in 0..nodes.size {
    if after.is_hung(id) { after.leads_up(id) }
  } by {
    prove if before.is_hung(id) { before.leads_up(id) }
  }

  prove every id in 0..nodes.size {
    if after.is_filled(id, behind) { after.leads_down(id, behind) }
  } by {
    prove if before.is_filled(id, behind) { before.leads_down(id, behind) }
  }

  prove every id in 0..nodes.size {
    if after.is_filled(id, ahead) { after.leads_down(id, ahead) }
  } by {
    prove if before.is_filled(id, ahead) { before.leads_down(id, ahead) }
  }
}
