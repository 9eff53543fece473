// What it means for the links of a tree to be right.
//
// A node stores only how it stands to its parent. The proofs also keep where it stands in the whole
// sequence, and which positions are below it, so that each link can be judged by its two ends.
part of tree

// The gap that a node stands in and the way that it looks, as the user sees them. A run has its
// indexes here too.
spec data Stance { gap: Int, flip: Flip, start: Int = 0, end: Int = 0 }

// The positions below a node. The two empty runs count as having positions -1 and `size`, so that
// no extent is empty, and each is narrower than its parent's.
spec data Extent { low: Int, high: Int }

spec fn Extent.width(self) -> Int { @high - @low }

spec fn Extent.is_within(self, other: Extent) -> Bool { other.low <= @low and @high <= other.high }

spec fn Extent.surrounds(self, gap: Int) -> Bool { @low < gap < @high }

// A new tree makes this run only to get a spare fork.
const unused_run = 5

// A fork's number and one of its sides.
spec data Link { fork: Int, side: Int }

spec fn link_of(hook: Hook) -> Link { Link { fork: hook.viewer.id, side: hook.side } }

// The parts of a tree that its links depend on. There's always one node that hangs from nothing,
// and two links that lead nowhere. Between splays, they're the spare fork and its own two.
spec data Shape {
  nodes: List<Node>,
  stances: List<Stance>,
  extents: List<Extent>,
  loose: Int,
  front_hole: Link,
  back_hole: Link,
}

spec fn Tree.shape(self) -> Shape { at_rest(@nodes, @stances, @extents, @spare_fork) }

spec fn at_rest(nodes: [Node], stances: [Stance], extents: [Extent], spare_fork: Int) -> Shape {
  (front_hole, back_hole) =
    (Link { fork: spare_fork, side: behind }, Link { fork: spare_fork, side: ahead })
  Shape { nodes, stances, extents, loose: spare_fork, front_hole, back_hole }
}

spec fn Shape.is_at_rest(self) -> Bool {
  @is_fork(@loose)
    and @loose != anchor
    and @front_hole == Link { fork: @loose, side: behind }
    and @back_hole == Link { fork: @loose, side: ahead }
}

spec fn Shape.has_sizes(self) -> Bool {
  @nodes.size == @stances.size == @extents.size
    and @nodes.size > unused_run
    and @nodes.size % 2 == 0
}

spec fn Shape.is_used(self, id: Int) -> Bool { 0 <= id < @nodes.size and id != unused_run }

spec fn Shape.is_fork(self, id: Int) -> Bool { 0 <= id < @nodes.size and id % 2 == 0 }

spec fn Shape.is_hung(self, id: Int) -> Bool { @is_used(id) and id != anchor and id != @loose }

spec fn Shape.is_filled(self, fork: Int, side: Int) -> Bool {
  @is_fork(fork)
    and not (fork == anchor and side == behind)
    and not (fork == @front_hole.fork and side == @front_hole.side)
    and not (fork == @back_hole.fork and side == @back_hole.side)
}

// The positions on one side of a fork.
spec fn Shape.extent_at(self, fork: Int, side: Int) -> Extent {
  require @has_sizes(), 0 <= fork < @nodes.size

  (stance, extent) = (@stances[fork], @extents[fork])
  if fork == anchor {
    Extent { low: -1, high: extent.high }
  } else if (side == ahead) == (stance.flip == 0) {
    Extent { low: stance.gap, high: extent.high }
  } else {
    Extent { low: extent.low, high: stance.gap }
  }
}

// A link leads to a node that has the positions on that side, and whose frame says where it stands.
spec fn Shape.leads_down(self, fork: Int, side: Int) -> Bool {
  require @has_sizes(), 0 <= fork < @nodes.size, behind <= side <= ahead

  child = @nodes[fork].links[side]
  @is_hung(child)
    and @nodes[child].parent() == fork
    and @extents[child] == @extent_at(fork, side)
    and @nodes[child].parent_and_flip.flip() == both(@stances[fork].flip, @stances[child].flip)
    and @nodes[child].shift
      == if @stances[fork].flip == 0 {
        @stances[child].gap - @stances[fork].gap
      } else {
        @stances[fork].gap - @stances[child].gap
      }
}

spec fn Shape.leads_up(self, id: Int) -> Bool {
  require 0 <= id < @nodes.size

  fork = @nodes[id].parent()
  (@is_filled(fork, behind) and @nodes[fork].links[behind] == id)
    or (@is_filled(fork, ahead) and @nodes[fork].links[ahead] == id)
}

// A fork is inside its extent, and a run fills its own.
spec fn Shape.fits_extent(self, id: Int) -> Bool {
  require @has_sizes(), 0 <= id < @nodes.size

  (stance, extent) = (@stances[id], @extents[id])
  size = max(stance.end - stance.start, 1)
  if id != anchor and not extent.is_within(@extent_at(anchor, ahead)) { return false }
  if id % 2 == 0 {
    extent.surrounds(stance.gap)
  } else {
    @nodes[id].links[0] == stance.start
      and @nodes[id].links[1] == stance.end
      and extent.high == extent.low + size
      and if stance.start == stance.end {
        extent.high == 0 or extent.high == @extents[anchor].high
      } else {
        stance.gap == if stance.flip == 0 { extent.low } else { extent.high }
      }
  }
}

spec fn Shape.is_linked(self) -> Bool {
  @has_sizes()
    and @stances[anchor].gap == 0
    and @stances[anchor].flip == 0
    and @extents[anchor].low == -2
    and (every id in 0..@nodes.size {
      if @is_used(id) { @fits_extent(id) }
    })
    and (every id in 0..@nodes.size {
      if @is_hung(id) { @leads_up(id) }
    })
    and (every id in 0..@nodes.size {
      if @is_filled(id, behind) { @leads_down(id, behind) }
    })
    and (every id in 0..@nodes.size {
      if @is_filled(id, ahead) { @leads_down(id, ahead) }
    })
}

// A viewer is right about where the item at a position is.
spec fn sees(viewer: Viewer, stances: [Stance], position: Int) -> Bool {
  0 <= viewer.id < stances.size
    and viewer.view.flip == stances[viewer.id].flip
    and viewer.view.position == turned(position - stances[viewer.id].gap, viewer.view.flip)
}

// All that `child_on` does.
spec fn is_child_on(nodes: [Node], hook: Hook, child: Viewer) -> Bool {
  outer = hook.viewer.view
  0 <= hook.viewer.id < nodes.size
    and child.id == nodes[hook.viewer.id].links[hook.side]
    and 0 <= child.id < nodes.size
    and child.view.flip == both(outer.flip, nodes[child.id].parent_and_flip.flip())
    and child.view.position
      == turned(outer.position - nodes[child.id].shift, nodes[child.id].parent_and_flip.flip())
}

// All that `hang` does.
spec fn was_hung(before: [Node], after: [Node], hook: Hook, child: Viewer) -> Bool {
  (fork, outer, inner) = (hook.viewer.id, hook.viewer.view, child.view)
  flip = both(outer.flip, inner.flip)
  after.size == before.size
    and 0 <= fork < after.size
    and 0 <= child.id < after.size
    and after[fork].links[hook.side] == child.id
    and after[fork].links[1 - hook.side] == before[fork].links[1 - hook.side]
    and after[child.id].parent() == fork
    and after[child.id].parent_and_flip.flip() == flip
    and after[child.id].shift == outer.position - turned(inner.position, flip)
    and (every id in 0..after.size { id == fork or after[id].links == before[id].links })
    and every id in 0..after.size {
      id == child.id
        or (after[id].parent_and_flip == before[id].parent_and_flip
          and after[id].shift == before[id].shift)
    }
}

// A step down the tree keeps sight of an item.
proof fn steps_down(shape: Shape, hook: Hook, child: Viewer, position: Int) {
  require shape.is_linked(), shape.is_filled(hook.viewer.id, hook.side)
  require sees(hook.viewer, shape.stances, position), is_child_on(shape.nodes, hook, child)
  claim shape.leads_down(hook.viewer.id, hook.side) and sees(child, shape.stances, position)
  claim shape.fits_extent(hook.viewer.id) and shape.fits_extent(child.id)
}

// The viewer is on the path to the item at a position.
spec fn Shape.is_above(self, viewer: Viewer, position: Int) -> Bool {
  @has_sizes()
    and (viewer.id == anchor or @is_hung(viewer.id))
    and sees(viewer, @stances, position)
    and @extents[viewer.id].low <= position < @extents[viewer.id].high
}

// A node's parent is in the tree too, and links back to it.
proof fn steps_up(shape: Shape, id: Int) {
  spec fork = shape.nodes[id].parent()
  spec side = Int(shape.is_filled(fork, ahead) and shape.nodes[fork].links[ahead] == id)

  require shape.is_linked(), shape.is_at_rest(), shape.is_hung(id)

  claim shape.is_filled(fork, side) and (fork == anchor or shape.is_hung(fork))
  claim shape.nodes[fork].links[side] == id and shape.leads_down(fork, side)
  claim shape.fits_extent(fork) and shape.fits_extent(id)
}

// A fork that isn't the end of a path has the wanted gap on one side of it.
proof fn passes_fork(fork: Viewer, stances: [Stance], gap: Int) {
  require sees(fork, stances, gap), not is_end(fork)
  claim fork.id % 2 == 0 and stances[fork.id].gap != gap
  claim (chain_of(fork.view) == behind) == (stances[fork.id].gap < gap)
  claim ((side_of(fork.view) == ahead) == (stances[fork.id].flip == 0))
    == (stances[fork.id].gap < gap)
}

// What the proofs say of a fork that's not in use yet.
spec fn spare_stance() -> Stance { Stance { gap: 0, flip: 0 } }

spec fn spare_extent() -> Extent { Extent { low: -1, high: 1 } }

// Each run's node has the indexes that its stance does.
spec fn has_runs(nodes: [Node], stances: [Stance]) -> Bool {
  nodes.size == stances.size and every id in 0..nodes.size {
    if id % 2 == 1 and id != unused_run {
      nodes[id].links[0] == stances[id].start and nodes[id].links[1] == stances[id].end
    }
  }
}

// Where the first of a stack of subtrees begins, or the tree's end if there are none.
spec fn Shape.start_of(self, stack: [Viewer]) -> Int {
  require @has_sizes()

  top = stack.last() else return @extents[anchor].high
  if @is_hung(top.id) { @extents[top.id].low } else { 0 }
}

// Each subtree ends where the one under it on the stack begins.
spec fn Shape.is_tiled_by(self, stack: [Viewer]) -> Bool {
  @has_sizes() and every k, viewer in stack {
    @is_hung(viewer.id)
      and sees(viewer, @stances, 0)
      and @extents[viewer.id].high == @start_of(stack[..k])
  }
}
