// Why each step of a splay keeps the tree's links right.
part of tree

// What stays the same all through a splay: the stances, and the new cut with its place in the tree.
spec data Goal { stances: List<Stance>, cut: Int, gap: Int, top: Int, extent: Extent, size: Int }

// The goal of a splay that starts from this shape.
spec fn Shape.goal(self, top: Int, position: Int) -> Goal {
  require @has_sizes(), @is_cut(top), @is_cut(@loose)

  gap = @stances[top].gap + position
  Goal {
    stances: @stances.with_item_at(@loose, Stance { gap, flip: 0 }),
    cut: @loose,
    gap,
    top,
    extent: @extent_at(top, Int(position >= 0)),
    size: @extents[anchor].high - 1,
  }
}

// Partway through a splay, the current node is loose. The two chains' tails are waiting for its
// positions, one for those on each side of the new cut.
spec fn Goal.shape(
  self,
  nodes: [Node],
  extents: [Extent],
  tails: [Hook; 2],
  current: Spot,
) -> Shape {
  Shape {
    nodes,
    stances: @stances,
    extents,
    loose: current.id,
    front_hole: link_of(tails[behind]),
    back_hole: link_of(tails[ahead]),
  }
}

spec fn Goal.is_underway(
  self,
  nodes: [Node],
  extents: [Extent],
  tails: [Hook; 2],
  current: Spot,
) -> Bool {
  shape = @shape(nodes, extents, tails, current)
  (front, back) = (tails[behind], tails[ahead])
  shape.is_linked()
    and shape.is_used(current.id)
    and current.id != anchor
    and sees(current, @stances, @gap)
    and extents[current.id].low < @gap < extents[current.id].high
    and extents[anchor].high == @size + 1
    and shape.is_hung(@cut)
    and @stances[@cut].gap == @gap
    and nodes[@cut].parent() == @top
    and extents[@cut] == @extent
    and extents[current.id].is_within(@extent)
    and shape.is_cut(front.spot.id)
    and shape.is_hung(front.spot.id)
    and sees(front.spot, @stances, @gap)
    and (front.spot.id == @cut or @stances[front.spot.id].gap < @gap)
    and shape.extent_at(front.spot.id, front.side) == Extent { ..extents[current.id], high: @gap }
    and shape.is_cut(back.spot.id)
    and shape.is_hung(back.spot.id)
    and sees(back.spot, @stances, @gap)
    and (back.spot.id == @cut or @stances[back.spot.id].gap > @gap)
    and shape.extent_at(back.spot.id, back.side) == Extent { ..extents[current.id], low: @gap }
}

// Stringing a cut leaves it only the positions on its own side of the new cut.
spec fn Goal.strung(self, extents: [Extent], id: Int) -> List<Extent> {
  require 0 <= id < extents.size, id < @stances.size

  extent = extents[id]
  extents.with_item_at(
    id,
    if @stances[id].gap < @gap {
      Extent { ..extent, high: @gap }
    } else {
      Extent { ..extent, low: @gap }
    },
  )
}

// A rotation gives a cut's positions to its child, and leaves it those on its own side of the
// child.
spec fn Goal.rotated(self, extents: [Extent], id: Int, child: Int) -> List<Extent> {
  require 0 <= id < extents.size, 0 <= child < extents.size, extents.size == @stances.size

  (extent, gap) = (extents[id], @stances[child].gap)
  extents
    .with_item_at(child, extent)
    .with_item_at(
      id,
      if @stances[id].gap < gap {
        Extent { ..extent, high: gap }
      } else {
        Extent { ..extent, low: gap }
      },
    )
}

proof fn stringing_keeps_links(
  goal: Goal,
  old_nodes: [Node],
  nodes: [Node],
  extents: [Extent],
  old_tails: [Hook; 2],
  tails: [Hook; 2],
  cut: Spot,
  next: Spot,
) {
  spec chain = chain_of(cut.view)

  require goal.is_underway(old_nodes, extents, old_tails, cut), not is_end(cut)
  require was_hung(old_nodes, nodes, old_tails[chain], cut),
    is_child_on(nodes, hook_toward(cut), next)
  require tails[chain] == hook_toward(cut), tails[1 - chain] == old_tails[1 - chain]

  claim goal.is_underway(nodes, goal.strung(extents, cut.id), tails, next)

  before = goal.shape(old_nodes, extents, old_tails, cut)
  after = goal.shape(nodes, goal.strung(extents, cut.id), tails, next)
  passes_cut(cut, goal.stances, goal.gap)
  prove before.is_filled(cut.id, side_of(cut.view)) and before.leads_down(cut.id, side_of(cut.view))
  steps_down(before, hook_toward(cut), next, goal.gap)
  prove every id in 0..nodes.size {
    if after.is_used(id) { after.fits_extent(id) }
  } by {
    prove before.fits_extent(id)
  }

  prove every id in 0..nodes.size {
    if after.is_hung(id) { after.leads_up(id) }
  } by {
    prove if id != cut.id { before.leads_up(id) }
  }

  prove every id in 0..nodes.size {
    if after.is_filled(id, behind) { after.leads_down(id, behind) }
  } by {
    prove if before.is_filled(id, behind) { before.leads_down(id, behind) }
  }

  prove every id in 0..nodes.size {
    if after.is_filled(id, ahead) { after.leads_down(id, ahead) }
  } by {
    prove if before.is_filled(id, ahead) { before.leads_down(id, ahead) }
  }
}

proof fn rotating_keeps_links(
  goal: Goal,
  old_nodes: [Node],
  halfway: [Node],
  nodes: [Node],
  extents: [Extent],
  tails: [Hook; 2],
  cut: Spot,
  next: Spot,
  inner: Spot,
) {
  require goal.is_underway(old_nodes, extents, tails, cut), not is_end(cut), not is_end(next)
  require is_child_on(old_nodes, hook_toward(cut), next), chain_of(next.view) == chain_of(cut.view)
  require is_child_on(old_nodes, hook_away(next), inner)
  require was_hung(old_nodes, halfway, hook_toward(cut), inner),
    was_hung(halfway, nodes, hook_away(next), cut)
  claim goal.is_underway(nodes, goal.rotated(extents, cut.id, next.id), tails, next)

  before = goal.shape(old_nodes, extents, tails, cut)
  after = goal.shape(nodes, goal.rotated(extents, cut.id, next.id), tails, next)
  passes_cut(cut, goal.stances, goal.gap)
  steps_down(before, hook_toward(cut), next, goal.gap)
  passes_cut(next, goal.stances, goal.gap)
  prove goal.stances[cut.id].gap < goal.stances[next.id].gap < goal.gap
    or goal.stances[cut.id].gap > goal.stances[next.id].gap > goal.gap
  steps_down(before, hook_away(next), inner, goal.gap)
  prove after.leads_down(cut.id, side_of(cut.view))
    and after.leads_down(next.id, 1 - side_of(next.view))
  prove every id in 0..nodes.size {
    if after.is_used(id) { after.fits_extent(id) }
  } by {
    prove before.fits_extent(id)
  }

  prove every id in 0..nodes.size {
    if after.is_hung(id) { after.leads_up(id) }
  } by {
    prove if id != cut.id { before.leads_up(id) }
  }

  prove every id in 0..nodes.size {
    if after.is_filled(id, behind) { after.leads_down(id, behind) }
  } by {
    prove before.leads_down(id, behind)
    cases id == cut.id, id == next.id
  }

  prove every id in 0..nodes.size {
    if after.is_filled(id, ahead) { after.leads_down(id, ahead) }
  } by {
    prove before.leads_down(id, ahead)
    cases id == cut.id, id == next.id
  }
}
