// Why a change to a few nodes moves just the items that it should, and keeps the tree sound.
part of tree

spec fn Extent.is_apart_from(self, other: Extent) -> Bool {
  @high <= other.low or other.high <= @low
}

spec fn Shape.is_below(self, id: Int, other: Int) -> Bool {
  require @has_sizes(), 0 <= id < @nodes.size, 0 <= other < @nodes.size

  @nodes[id].parent() < @nodes.size and @extents[@nodes[id].parent()].is_within(@extents[other])
}

// Two nodes share a position only if one is below the other.
proof fn extents_nest(shape: Shape, a: Int, b: Int) {
  require shape.is_linked(), shape.is_at_rest(), shape.is_hung(a), shape.is_hung(b)
  decreases 2 * shape.width(anchor) - shape.width(a) - shape.width(b)
  claim a == b
    or shape.extents[a].is_apart_from(shape.extents[b])
    or shape.is_below(a, b)
    or shape.is_below(b, a)

  steps_up(shape, a)
  steps_up(shape, b)
  (above_a, above_b) = (shape.nodes[a].parent(), shape.nodes[b].parent())
  if above_a == above_b { return }
  if above_a != anchor and above_b != anchor {
    steps_up(shape, above_a)
    steps_up(shape, above_b)
    extents_nest(shape, above_a, above_b)
  }

  if shape.width(above_a) <= shape.width(above_b) {
    extents_nest(shape, above_a, b)
  } else {
    extents_nest(shape, a, above_b)
  }
}

spec fn Shape.width(self, id: Int) -> Int {
  require 0 <= id < @extents.size

  @extents[id].high - @extents[id].low
}

// Only the link to the root joins a node inside the root's extent to one outside it, and no run is
// partly inside.
spec fn Shape.respects(self, root: Int, id: Int) -> Bool {
  require @has_sizes(), 0 <= id < @nodes.size, 0 <= root < @nodes.size

  is_inside = @extents[id].is_within(@extents[root])
  @is_below(id, root) == (is_inside and id != root)
    and (id % 2 == 0 or is_inside or @extents[id].is_apart_from(@extents[root]))
}

proof fn subtree_is_whole(shape: Shape, root: Int, id: Int) {
  require shape.is_linked(), shape.is_at_rest(), shape.is_hung(root), shape.is_hung(id)
  claim shape.respects(root, id)

  steps_up(shape, id)
  extents_nest(shape, id, root)
  above = shape.nodes[root].parent()
  if above != anchor and above != id {
    if id % 2 == 1 { run_is_a_leaf(shape, id, root) }
  }
}

// A run's extent holds no other node's.
proof fn run_is_a_leaf(shape: Shape, run: Int, id: Int) {
  require shape.is_linked(), shape.is_at_rest(), shape.is_hung(run), shape.is_hung(id), run % 2 == 1
  decreases shape.width(anchor) - shape.width(id)
  claim not shape.is_below(id, run)

  steps_up(shape, id)
  above = shape.nodes[id].parent()
  if above != anchor {
    extents_nest(shape, above, run)
    run_is_a_leaf(shape, run, above)
  }
}

// Only the stances' gaps and flips differ, so each run has the indexes that it had.
proof fn moving_keeps_catalog(before: Catalog, stances: [Stance]) {
  require before.is_right(), stances.size == before.stances.size
  require every id in 0..stances.size {
    stances[id].start == before.stances[id].start and stances[id].end == before.stances[id].end
  }

  claim Catalog { ..before, stances }.is_right()
}

// ## Reversing

spec fn Shape.mirrored(self, nodes: [Node], range: Extent) -> Shape {
  require @has_sizes()

  sum = range.low + range.high
  stances = range_list(0, @stances.size).map(id => if @extents[id].is_within(range) {
    Stance { ..@stances[id], gap: sum - @stances[id].gap, flip: both(@stances[id].flip, -1) }
  } else {
    @stances[id]
  })

  extents = @extents.map(extent => if extent.is_within(range) {
    Extent { low: sum - extent.high, high: sum - extent.low }
  } else {
    extent
  })

  Shape { ..self, nodes, stances, extents }
}

proof fn mirroring_keeps_links(before: Shape, nodes: [Node], fork: Int, root: Int, range: Extent) {
  require before.is_linked(),
    before.is_at_rest(),
    before.is_filled(fork, behind),
    before.stances[fork].flip == 0
  require before.nodes[fork].links[behind] == root, before.extent_at(fork, behind) == range
  require 0 <= range.low, range.high < before.extents[anchor].high
  require nodes.size == before.nodes.size, 0 <= root < nodes.size
  require every id in 0..nodes.size { id == root or nodes[id] == before.nodes[id] }
  require nodes[root].links == before.nodes[root].links, nodes[root].parent() == fork
  require nodes[root].parent_and_flip.flip() != before.nodes[root].parent_and_flip.flip()
  require nodes[root].shift == range.low - range.high - before.nodes[root].shift
  claim before.mirrored(nodes, range).is_linked()

  after = before.mirrored(nodes, range)
  prove before.leads_down(fork, behind) and before.fits_extent(anchor)
  prove every id in 0..nodes.size {
    if after.is_used(id) { after.fits_extent(id) }
  } by {
    prove before.fits_extent(id)
  }

  prove every id in 0..nodes.size {
    if after.is_hung(id) { after.leads_up(id) }
  } by {
    prove before.leads_up(id)
  }

  prove every id in 0..nodes.size {
    every side in behind..=ahead {
      if after.is_filled(id, side) { after.leads_down(id, side) }
    }
  } by {
    if after.is_filled(id, side) {
      prove before.leads_down(id, side) and before.fits_extent(id)
      subtree_is_whole(before, root, before.nodes[id].links[side])
    }
  }
}

proof fn mirroring_reverses_places(tree: Tree, nodes: [Node], root: Int, start: Int, end: Int) {
  spec range = Extent { low: start, high: end }

  require tree.is_sound(), tree.shape().is_hung(root), tree.extents[root] == range

  claim puts_in_places(
    tree.shape().mirrored(nodes, range).stances,
    after_reversal(tree.places, start, end),
  )

  (stances, places) =
    (tree.shape().mirrored(nodes, range).stances, after_reversal(tree.places, start, end))
  prove every id in 0..stances.size {
    every index in 0..places.size {
      if stances[id].has(id, index) { places[index] == stances[id].place_of(index) }
    }
  } by {
    if stances[id].has(id, index) {
      index_is_in_extent(tree, id, index)
      subtree_is_whole(tree.shape(), root, id)
    }
  }
}

spec fn Stance.has(self, id: Int, index: Int) -> Bool { id % 2 == 1 and @start <= index < @end }

proof fn index_is_in_extent(tree: Tree, id: Int, index: Int) {
  require tree.is_sound(), tree.catalog().holds(id, index)
  claim tree.shape().is_hung(id) and 0 <= index < tree.size
  claim tree.places[index] == tree.stances[id].place_of(index)
  claim tree.extents[id].low <= tree.places[index].position < tree.extents[id].high
}

// ## Exchanging and inserting

spec fn Stance.shifted(self, distance: Int) -> Stance { Stance { ..self, gap: @gap + distance } }

spec fn Extent.shifted(self, distance: Int) -> Extent {
  Extent { low: @low + distance, high: @high + distance }
}

// How far an exchange moves a node with this extent.
spec fn Extent.distance_moved(self, start: Int, middle: Int, end: Int) -> Int {
  if start <= @low and @high <= middle {
    end - middle
  } else if middle <= @low and @high <= end {
    start - middle
  } else {
    0
  }
}

spec fn Shape.exchanged(
  self,
  nodes: [Node],
  fork: Int,
  start: Int,
  middle: Int,
  end: Int,
) -> Shape {
  require @has_sizes()

  stances = range_list(0, @stances.size).map(
    id => @stances[id].shifted(
      if id == fork {
        (end - middle) - (middle - start)
      } else {
        @extents[id].distance_moved(start, middle, end)
      }
    )
  )

  extents = @extents.map(extent => extent.shifted(extent.distance_moved(start, middle, end)))
  Shape { ..self, nodes, stances, extents }
}

// A fork in the middle of the range has just that range below it, and is the way up that the user
// is.
spec fn Shape.can_exchange(self, fork: Int, start: Int, middle: Int, end: Int) -> Bool {
  @has_sizes()
    and @is_fork(fork)
    and @is_hung(fork)
    and @stances[fork] == Stance { gap: middle, flip: 0 }
    and @extents[fork] == Extent { low: start, high: end }
    and @is_fork(@nodes[fork].parent())
    and @stances[@nodes[fork].parent()].flip == 0
    and 0 <= start
    and end < @extents[anchor].high
}

proof fn exchanging_keeps_links(
  before: Shape,
  nodes: [Node],
  fork: Int,
  start: Int,
  middle: Int,
  end: Int,
) {
  spec front = before.nodes[fork].links[behind]
  spec back = before.nodes[fork].links[ahead]

  require before.is_linked(), before.is_at_rest(), before.can_exchange(fork, start, middle, end)
  require nodes.size == before.nodes.size,
    nodes[fork].links[behind] == back,
    nodes[fork].links[ahead] == front
  require every id in 0..nodes.size {
    (id == fork or nodes[id].links == before.nodes[id].links)
      and nodes[id].parent_and_flip == before.nodes[id].parent_and_flip
      and nodes[id].shift - before.nodes[id].shift
        == if id == fork {
          (end - middle) - (middle - start)
        } else if id == front {
          middle - start
        } else if id == back {
          middle - end
        } else {
          0
        }
  }

  claim before.exchanged(nodes, fork, start, middle, end).is_linked()

  after = before.exchanged(nodes, fork, start, middle, end)
  prove before.leads_down(fork, behind)
    and before.leads_down(fork, ahead)
    and before.fits_extent(fork)
    and before.fits_extent(anchor)
  prove after.leads_down(fork, behind) and after.leads_down(fork, ahead)
  prove every id in 0..nodes.size {
    if after.is_used(id) { after.fits_extent(id) }
  } by {
    prove before.fits_extent(id)
  }

  prove every id in 0..nodes.size {
    if after.is_hung(id) { after.leads_up(id) }
  }

  prove every id in 0..nodes.size {
    every side in behind..=ahead {
      if id != fork and after.is_filled(id, side) { after.leads_down(id, side) }
    }
  } by {
    if id != fork and after.is_filled(id, side) {
      child = before.nodes[id].links[side]
      prove before.leads_down(id, side) and before.fits_extent(id) and before.fits_extent(child)
      subtree_is_whole(before, front, child)
      subtree_is_whole(before, back, child)
      prove before.extents[child].distance_moved(start, middle, end)
        == before.extents[id].distance_moved(start, middle, end)
    }
  }
}

proof fn exchanging_moves_places(
  tree: Tree,
  nodes: [Node],
  fork: Int,
  start: Int,
  middle: Int,
  end: Int,
) {
  spec stances = tree.shape().exchanged(nodes, fork, start, middle, end).stances
  spec places = after_exchange(tree.places, start, middle, end)

  require tree.is_sound(), tree.shape().can_exchange(fork, start, middle, end)

  claim puts_in_places(stances, places)

  prove tree.shape().leads_down(fork, behind) and tree.shape().leads_down(fork, ahead)
  prove every id in 0..stances.size {
    every index in 0..places.size {
      if stances[id].has(id, index) { places[index] == stances[id].place_of(index) }
    }
  } by {
    if stances[id].has(id, index) {
      index_is_in_extent(tree, id, index)
      subtree_is_whole(tree.shape(), tree.nodes[fork].links[behind], id)
      subtree_is_whole(tree.shape(), tree.nodes[fork].links[ahead], id)
    }
  }
}

// The root is at the gap where the new run goes. A new fork and that run come last.
spec fn Shape.inserted(self, nodes: [Node], root: Int, position: Int, count: Int) -> Shape {
  require @has_sizes()

  size = @extents[anchor].high - 1
  stances = range_list(0, @stances.size)
    .map(id => @stances[id].shifted(if @extents[id].low >= position { count } else { 0 }))
  extents = range_list(0, @stances.size).map(id => if id == anchor or id == root {
    Extent { ..@extents[id], high: size + 1 + count }
  } else {
    @extents[id].shifted(if @extents[id].low >= position { count } else { 0 })
  })

  Shape {
    ..self,
    nodes,
    stances: stances + [
      Stance { gap: position + count, flip: 0 },
      Stance { gap: position, flip: 0, start: size, end: size + count },
    ],
    extents: extents + [
      Extent { low: position, high: size + 1 + count },
      Extent { low: position, high: position + count },
    ],
  }
}

spec fn Shape.has_root_at(self, root: Int, position: Int) -> Bool {
  @has_sizes()
    and @is_fork(root)
    and @is_hung(root)
    and @nodes[root].parent() == anchor
    and @stances[root] == Stance { gap: position, flip: 0 }
    and @extents[root] == @extent_at(anchor, ahead)
}

spec fn Node.hangs(self, parent: Int, shift: Int, flip: Flip) -> Bool {
  @parent() == parent and @shift == shift and @parent_and_flip.flip() == flip
}

proof fn inserting_keeps_links(before: Shape, nodes: [Node], root: Int, position: Int, count: Int) {
  spec fork = before.nodes.size
  spec rest = before.nodes[root].links[ahead]
  spec size = before.extents[anchor].high - 1

  require before.is_linked(), before.is_at_rest(), before.has_root_at(root, position), count > 0
  require nodes.size == fork + 2, 0 <= rest < fork
  require nodes[root].links[behind] == before.nodes[root].links[behind],
    nodes[root].links[ahead] == fork
  require nodes[fork].links[behind] == fork + 1,
    nodes[fork].links[ahead] == rest,
    nodes[fork].hangs(root, count, 0)
  require nodes[fork + 1].links[0] == size,
    nodes[fork + 1].links[1] == size + count,
    nodes[fork + 1].hangs(fork, -count, 0)
  require nodes[rest].hangs(
    fork,
    before.nodes[rest].shift,
    before.nodes[rest].parent_and_flip.flip(),
  )
  require every id in 0..fork {
    (id == root or nodes[id].links == before.nodes[id].links)
      and (id == rest
        or (nodes[id].parent_and_flip == before.nodes[id].parent_and_flip
          and nodes[id].shift == before.nodes[id].shift))
  }

  claim before.inserted(nodes, root, position, count).is_linked()

  after = before.inserted(nodes, root, position, count)
  steps_up(before, root)
  prove before.leads_down(root, behind)
    and before.leads_down(root, ahead)
    and before.fits_extent(rest)
  prove after.leads_down(root, behind)
    and after.leads_down(root, ahead)
    and after.leads_down(anchor, ahead)
  prove after.leads_down(fork, behind) and after.leads_down(fork, ahead)
  prove after.fits_extent(fork)
    and after.fits_extent(fork + 1)
    and after.leads_up(fork)
    and after.leads_up(fork + 1)
    and after.leads_up(rest)
  prove every id in 0..fork {
    if after.is_used(id) { after.fits_extent(id) }
  } by {
    prove before.fits_extent(id)
  }

  prove every id in 0..fork {
    if after.is_hung(id) { after.leads_up(id) }
  }

  prove every id in 0..fork {
    every side in behind..=ahead {
      if id != root and id != anchor and after.is_filled(id, side) { after.leads_down(id, side) }
    }
  } by {
    if id != root and id != anchor and after.is_filled(id, side) {
      child = before.nodes[id].links[side]
      prove before.leads_down(id, side) and before.fits_extent(id) and before.fits_extent(child)
      subtree_is_whole(before, rest, child)
      prove (before.extents[child].low >= position) == (before.extents[id].low >= position)
    }
  }
}

proof fn inserting_moves_places(tree: Tree, nodes: [Node], root: Int, position: Int, count: Int) {
  spec stances = tree.shape().inserted(nodes, root, position, count).stances
  spec places = after_insert(tree.places, position, count)

  require tree.is_sound(), tree.shape().has_root_at(root, position), count > 0

  claim puts_in_places(stances, places)

  prove tree.shape().leads_down(root, ahead)
  prove every id in 0..tree.stances.size {
    every index in 0..places.size {
      if stances[id].has(id, index) { places[index] == stances[id].place_of(index) }
    }
  } by {
    if stances[id].has(id, index) {
      index_is_in_extent(tree, id, index)
      subtree_is_whole(tree.shape(), tree.nodes[root].links[ahead], id)
    }
  }
}

proof fn inserting_keeps_catalog(before: Catalog, after: Catalog, previous: Id?) {
  spec new = before.stances.size + 1

  require before.is_right(), after.size > before.size >= 0, after.stances.size == new + 1
  require every id in 0..before.stances.size {
    after.stances[id].start == before.stances[id].start
      and after.stances[id].end == before.stances[id].end
  }

  require after.stances[new].start == before.size, after.stances[new].end == after.size
  require if previous is some(id) { before.holds(id, before.size - 1) } else { before.size == 0 }
  require after.first_runs.size == (after.size + block_size - 1) / block_size
  require every block, run in after.first_runs {
    run == if block < before.first_runs.size { before.first_runs[block] } else { new }
  }

  require after.next_runs.size == before.next_runs.size + 1
  require every k in 0..before.next_runs.size {
    after.next_runs[k]
      == if previous is some(id) and k == id / 2 { new } else { before.next_runs[k] }
  }

  claim after.is_right()
}

// An empty tree's nodes: the anchor, an empty run, the root, another empty run, and two spares.
spec fn first_extents() -> List<Extent> {
  [
    Extent { low: -2, high: 1 },
    Extent { low: -1, high: 0 },
    Extent { low: -1, high: 1 },
    Extent { low: 0, high: 1 },
    spare_extent(),
    spare_extent(),
  ]
}

spec fn first_stances() -> List<Stance> { range_list(0, 6).map(_ => spare_stance()) }
