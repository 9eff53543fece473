// Why a change to a few nodes moves just the items that it should, and keeps the tree sound.
part of tree

spec fn Extent.is_apart_from(self, other: Extent) -> Bool {
  @high <= other.low or other.high <= @low
}

spec fn Shape.is_below(self, id: Int, other: Int) -> Bool {
  require @has_sizes(), 0 <= id < @nodes.size, 0 <= other < @nodes.size

  @nodes[id].parent() < @nodes.size and @extents[@nodes[id].parent()].is_within(@extents[other])
}

// Two nodes share a position only if one is below the other.
proof fn extents_nest(shape: Shape, a: Int, b: Int) {
  require shape.is_linked(), shape.is_at_rest(), shape.is_hung(a), shape.is_hung(b)
  decreases 2 * shape.width(anchor) - shape.width(a) - shape.width(b)
  claim a == b
    or shape.extents[a].is_apart_from(shape.extents[b])
    or shape.is_below(a, b)
    or shape.is_below(b, a)

  steps_up(shape, a)
  steps_up(shape, b)
  (above_a, above_b) = (shape.nodes[a].parent(), shape.nodes[b].parent())
  if above_a == above_b { return }
  if above_a != anchor and above_b != anchor {
    steps_up(shape, above_a)
    steps_up(shape, above_b)
    extents_nest(shape, above_a, above_b)
  }

  if shape.width(above_a) <= shape.width(above_b) {
    steps_up(shape, above_a)
    extents_nest(shape, above_a, b)
  } else {
    steps_up(shape, above_b)
    extents_nest(shape, a, above_b)
  }
}

spec fn Shape.width(self, id: Int) -> Int {
  require 0 <= id < @extents.size

  @extents[id].high - @extents[id].low
}

// Only the link to the root joins a node inside the root's extent to one outside it, and no run is
// partly inside.
spec fn Shape.respects(self, root: Int, id: Int) -> Bool {
  require @has_sizes(), 0 <= id < @nodes.size, 0 <= root < @nodes.size

  is_inside = @extents[id].is_within(@extents[root])
  @is_below(id, root) == (is_inside and id != root)
    and (id % 2 == 0 or is_inside or @extents[id].is_apart_from(@extents[root]))
}

proof fn subtree_is_whole(shape: Shape, root: Int, id: Int) {
  require shape.is_linked(), shape.is_at_rest(), shape.is_hung(root), shape.is_hung(id)
  claim shape.respects(root, id)

  steps_up(shape, id)
  steps_up(shape, root)
  extents_nest(shape, id, root)
  above = shape.nodes[root].parent()
  if above != anchor and above != id {
    steps_up(shape, above)
    extents_nest(shape, id, above)
    if id % 2 == 1 { run_is_a_leaf(shape, id, root) }
  }
}

// A run's extent holds no other node's.
proof fn run_is_a_leaf(shape: Shape, run: Int, id: Int) {
  require shape.is_linked(), shape.is_at_rest(), shape.is_hung(run), shape.is_hung(id), run % 2 == 1
  decreases shape.width(anchor) - shape.width(id)
  claim not shape.is_below(id, run)

  steps_up(shape, id)
  steps_up(shape, run)
  above = shape.nodes[id].parent()
  if above != anchor {
    steps_up(shape, above)
    extents_nest(shape, above, run)
    run_is_a_leaf(shape, run, above)
  }
}

// Only the stances' gaps and flips differ, so each run has the indexes that it had.
proof fn moving_keeps_catalog(before: Catalog, stances: [Stance]) {
  require before.is_right(), stances.size == before.stances.size
  require every id in 0..stances.size {
    stances[id].start == before.stances[id].start and stances[id].end == before.stances[id].end
  }

  claim Catalog { ..before, stances }.is_right()
}

// ## Reversing

spec fn Shape.mirrored(self, nodes: [Node], range: Extent) -> Shape {
  require @has_sizes()

  sum = range.low + range.high
  stances = range_list(0, @stances.size).map(id => if @extents[id].is_within(range) {
    Stance { ..@stances[id], gap: sum - @stances[id].gap, flip: both(@stances[id].flip, -1) }
  } else {
    @stances[id]
  })

  extents = @extents.map(extent => if extent.is_within(range) {
    Extent { low: sum - extent.high, high: sum - extent.low }
  } else {
    extent
  })

  Shape { ..self, nodes, stances, extents }
}

proof fn mirroring_keeps_links(before: Shape, nodes: [Node], cut: Int, root: Int, range: Extent) {
  require before.is_linked(),
    before.is_at_rest(),
    before.is_filled(cut, behind),
    before.stances[cut].flip == 0
  require before.nodes[cut].links[behind] == root, before.extent_at(cut, behind) == range
  require 0 <= range.low, range.high < before.extents[anchor].high
  require nodes.size == before.nodes.size, 0 <= root < nodes.size
  require every id in 0..nodes.size { id == root or nodes[id] == before.nodes[id] }
  require nodes[root].links == before.nodes[root].links, nodes[root].parent() == cut
  require nodes[root].parent_and_flip.flip() != before.nodes[root].parent_and_flip.flip()
  require nodes[root].offset == range.low - range.high - before.nodes[root].offset
  claim before.mirrored(nodes, range).is_linked()

  after = before.mirrored(nodes, range)
  prove before.leads_down(cut, behind) and before.fits_extent(anchor)
  prove every id in 0..nodes.size {
    if after.is_used(id) { after.fits_extent(id) }
  } by {
    prove before.fits_extent(id)
  }

  prove every id in 0..nodes.size {
    if after.is_hung(id) { after.leads_up(id) }
  } by {
    prove before.leads_up(id)
  }

  prove every id in 0..nodes.size {
    every side in behind..=ahead {
      if after.is_filled(id, side) { after.leads_down(id, side) }
    }
  } by {
    if after.is_filled(id, side) {
      prove before.leads_down(id, side) and before.fits_extent(id)
      subtree_is_whole(before, root, before.nodes[id].links[side])
      cases before.nodes[id].links[side] == root, before.extents[id].is_within(range)
    }
  }
}

proof fn mirroring_reverses_places(tree: Tree, nodes: [Node], root: Int, start: Int, end: Int) {
  spec range = Extent { low: start, high: end }

  require tree.is_sound(), tree.shape().is_hung(root), tree.extents[root] == range

  claim puts_in_places(
    tree.shape().mirrored(nodes, range).stances,
    after_reversal(tree.places, start, end),
  )

  (stances, places) =
    (tree.shape().mirrored(nodes, range).stances, after_reversal(tree.places, start, end))
  prove every id in 0..stances.size {
    every index in 0..places.size {
      if stances[id].has(id, index) { places[index] == stances[id].place_of(index) }
    }
  } by {
    if stances[id].has(id, index) {
      index_is_in_extent(tree, id, index)
      subtree_is_whole(tree.shape(), root, id)
    }
  }
}

spec fn Stance.has(self, id: Int, index: Int) -> Bool { id % 2 == 1 and @start <= index < @end }

proof fn index_is_in_extent(tree: Tree, id: Int, index: Int) {
  require tree.is_sound(), tree.catalog().holds(id, index)
  claim tree.shape().is_hung(id) and 0 <= index < tree.size
  claim tree.places[index] == tree.stances[id].place_of(index)
  claim tree.extents[id].low <= tree.places[index].position < tree.extents[id].high

  prove tree.catalog().has_next(id)
  prove tree.shape().fits_extent(id)
}
