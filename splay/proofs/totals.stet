// Why a total that's known is still right, whatever has happened to the tree since it was counted.
part of tree

spec fn Extent.has(self, position: Int) -> Bool { @low <= position < @high }

spec fn Tree.span_of(self, id: Int, lengths: [Int]) -> Span {
  require 0 <= id < @extents.size

  Span { places: @places, lengths, start: @extents[id].low, end: @extents[id].high }
}

// ## Splaying

// A node's total is unknown, or else neither that nor its extent has changed.
spec fn were_forgotten(
  before: [Int],
  totals: [Int],
  old_extents: [Extent],
  extents: [Extent],
) -> Bool {
  totals.size == before.size and extents.size == old_extents.size and every id, total in totals {
    total == unknown
      or (total == before[id] and (id >= extents.size or extents[id] == old_extents[id]))
  }
}

// The same for a whole splay, which may add nodes and changes which one is the spare.
spec fn Tree.has_only_forgotten(self, before: Tree) -> Bool {
  @totals.size == before.totals.size
    and @nodes.size == @extents.size
    and @nodes.size >= before.nodes.size == before.extents.size
    and every id, total in @totals {
      total == unknown
        or (total == before.totals[id]
          and if before.shape().is_hung(id) {
            @shape().is_hung(id) and @extents[id] == before.extents[id]
          })
    }
}

proof fn forgetting_keeps_totals(before: Tree, after: Tree) {
  require after.has_only_forgotten(before), after.places == before.places
  claim after.keeps_totals_of(before)
}

// ## Editing

// A node has the same indexes below it in both trees.
spec fn Tree.has_same_indexes(self, id: Int, before: Tree) -> Bool {
  before.shape().is_hung(id)
    and @shape().is_hung(id)
    and id < before.extents.size
    and id < @extents.size
    and every index, place in @places {
      @extents[id].has(place.position)
        == (index < before.places.size and before.extents[id].has(before.places[index].position))
    }
}

proof fn moving_keeps_totals(before: Tree, after: Tree) {
  require before.is_sound(), after.is_sound(), after.totals == before.totals
  require before.size <= after.size, before.nodes.size <= after.nodes.size
  require every id, total in before.totals {
    if total != unknown and before.shape().is_hung(id) { after.has_same_indexes(id, before) }
  }

  claim after.keeps_totals_of(before)

  prove every lengths: List<Int> {
    if before.has_totals_of(lengths) { after.has_totals_of(lengths) }
  } by {
    if before.has_totals_of(lengths) { moving_keeps_totals_of(before, after, lengths) }
  }
}

proof fn moving_keeps_totals_of(before: Tree, after: Tree, lengths: [Int]) {
  require before.is_sound(), after.is_sound(), after.totals == before.totals
  require before.size <= after.size, before.nodes.size <= after.nodes.size
  require every id, total in before.totals {
    if total != unknown and before.shape().is_hung(id) { after.has_same_indexes(id, before) }
  }

  require before.has_totals_of(lengths)
  claim after.has_totals_of(lengths)

  prove every id, total in after.totals {
    total == unknown or (after.shape().is_hung(id) and total == after.span_of(id, lengths).length())
  } by {
    if total != unknown {
      same_shares_same_length(before.span_of(id, lengths), after.span_of(id, lengths))
    }
  }
}

// Each node is below another, above it or apart from it.
proof fn is_in_line_or_apart(shape: Shape, a: Int, b: Int) {
  require shape.is_linked(), shape.is_at_rest(), shape.is_hung(a), shape.is_hung(b)
  claim shape.extents[a].is_within(shape.extents[b])
    or shape.extents[b].is_within(shape.extents[a])
    or shape.extents[a].is_apart_from(shape.extents[b])

  extents_nest(shape, a, b)
  steps_up(shape, a)
}

proof fn mirroring_keeps_totals(before: Tree, after: Tree, root: Int, start: Int, end: Int) {
  spec range = Extent { low: start, high: end }

  require before.is_sound(),
    after.is_sound(),
    before.shape().is_hung(root),
    before.extents[root] == range
  require after.totals == before.totals, after.spare_fork == before.spare_fork
  require after.extents == before.shape().mirrored(after.nodes, range).extents
  require after.places == after_reversal(before.places, start, end)

  claim after.keeps_totals_of(before)

  prove every id in 0..before.nodes.size {
    if before.shape().is_hung(id) { after.has_same_indexes(id, before) }
  } by {
    if before.shape().is_hung(id) { is_in_line_or_apart(before.shape(), id, root) }
  }

  moving_keeps_totals(before, after)
}

proof fn exchanging_keeps_totals(
  before: Tree,
  after: Tree,
  fork: Int,
  start: Int,
  middle: Int,
  end: Int,
) {
  require before.is_sound(), after.is_sound(), before.shape().can_exchange(fork, start, middle, end)
  require after.totals == before.totals, after.spare_fork == before.spare_fork
  require after.extents == before.shape().exchanged(after.nodes, fork, start, middle, end).extents
  require after.places == after_exchange(before.places, start, middle, end)
  claim after.keeps_totals_of(before)

  prove before.shape().leads_down(fork, behind)
    and before.shape().leads_down(fork, ahead)
    and before.shape().fits_extent(fork)
  prove every id in 0..before.nodes.size {
    if before.shape().is_hung(id) { after.has_same_indexes(id, before) }
  } by {
    if before.shape().is_hung(id) {
      is_in_line_or_apart(before.shape(), id, before.nodes[fork].links[behind])
      is_in_line_or_apart(before.shape(), id, before.nodes[fork].links[ahead])
      is_in_line_or_apart(before.shape(), id, fork)
    }
  }

  moving_keeps_totals(before, after)
}

// Only the root gains indexes, and it was the spare until the splay, so it has no total.
proof fn inserting_keeps_totals(
  first: Tree,
  before: Tree,
  after: Tree,
  root: Int,
  position: Int,
  count: Int,
) {
  require before.has_only_forgotten(first), before.places == first.places, root == first.spare_fork
  require before.is_sound(), after.is_sound(), before.shape().has_root_at(root, position), count > 0
  require after.totals == before.totals, after.spare_fork == before.spare_fork
  require after.extents == before.shape().inserted(after.nodes, root, position, count).extents
  require after.places == after_insert(before.places, position, count)
  claim after.keeps_totals_of(first)

  forgetting_keeps_totals(first, before)
  prove before.shape().leads_down(root, behind)
    and before.shape().leads_down(root, ahead)
    and before.shape().fits_extent(root)
  prove every id in 0..before.nodes.size {
    if before.shape().is_hung(id) and id != root { after.has_same_indexes(id, before) }
  } by {
    if before.shape().is_hung(id) and id != root {
      steps_up(before.shape(), id)
      subtree_is_whole(before.shape(), root, id)
      is_in_line_or_apart(before.shape(), id, before.nodes[root].links[behind])
      is_in_line_or_apart(before.shape(), id, before.nodes[root].links[ahead])
    }
  }

  if root < before.totals.size and before.totals[root] != unknown { return }
  moving_keeps_totals(before, after)
}

// ## Changing a length

proof fn run_is_the_lowest(shape: Shape, run: Int, position: Int) {
  require shape.is_linked(), shape.is_at_rest(), shape.is_hung(run), run % 2 == 1
  require shape.extents[run].has(position)
  claim every other in 0..shape.nodes.size {
    if shape.is_hung(other) and shape.extents[other].has(position) {
      shape.extents[run].is_within(shape.extents[other])
    }
  } by {
    if shape.is_hung(other) { subtree_is_whole(shape, other, run) }
  }
}

// Any other node that's above this one is its parent, or above that.
proof fn parent_is_next(shape: Shape, id: Int) {
  require shape.is_linked(), shape.is_at_rest(), shape.is_hung(id)
  claim every other in 0..shape.nodes.size {
    if shape.is_hung(other) and other != id and shape.extents[id].is_within(shape.extents[other]) {
      shape.is_below(id, other) and shape.width(id) < shape.width(other)
    }
  } by {
    if shape.is_hung(other) { subtree_is_whole(shape, other, id) }
  }
}

// A total that doesn't include an index is right whatever its length is.
proof fn forgetting_frees_length(before: Tree, after: Tree, index: Int) {
  require before.is_sound(), 0 <= index < before.size
  require after.places == before.places, after.extents == before.extents
  require after.nodes.size == before.nodes.size, after.spare_fork == before.spare_fork
  require were_forgotten(before.totals, after.totals, before.extents, after.extents)
  require every id, total in after.totals {
    if after.shape().is_hung(id) and after.extents[id].has(after.places[index].position) {
      total == unknown
    }
  }

  claim every lengths: List<Int>, length: Int {
    if before.has_totals_of(lengths) and index < lengths.size {
      after.has_totals_of(lengths.with_item_at(index, length))
    }
  }
}

// A length can be added for an index that the tree doesn't have yet.
pub proof fn pushing_keeps_totals(tree: Tree, lengths: [Int], length: Int) {
  require tree.is_sound(), tree.has_totals_of(lengths), lengths.size >= tree.size
  claim tree.has_totals_of(lengths + [length])
}

pub proof fn no_totals_are_wrong(tree: Tree, lengths: [Int]) {
  require tree.is_sound(), tree.has_no_totals()
  claim tree.has_totals_of(lengths)
}

// ## Counting

proof fn total_of_run(tree: Tree, id: Int, lengths: [Int]) {
  spec stance = tree.stances[id]

  require tree.is_sound(), tree.shape().is_hung(id), id % 2 == 1, lengths.size == tree.size

  claim 0 <= stance.start <= stance.end <= tree.size
  claim tree.nodes[id].links[0] == stance.start and tree.nodes[id].links[1] == stance.end
  claim tree.span_of(id, lengths).length()
    == sum_before(lengths, stance.end) - sum_before(lengths, stance.start)

  if stance.start < stance.end {
    passes_run(tree.places, lengths, stance.start, stance.end, stance.gap, stance.flip)
  }
}

// The total length of a run's items that come before an index in the sequence.
spec fn Run.length_before(self, index: Int, lengths: [Int]) -> Int {
  if @flip == 0 {
    sum_before(lengths, index) - sum_before(lengths, @start)
  } else {
    sum_before(lengths, @end) - sum_before(lengths, index + 1)
  }
}

// A Run that's read from a node says where each of its indexes begins and ends.
proof fn run_is_measured(tree: Tree, id: Int, run: Run, lengths: [Int]) {
  spec (stance, first) = (tree.stances[id], offset_in(tree.places, lengths, tree.extents[id].low))

  require tree.is_sound(), tree.shape().is_hung(id), id % 2 == 1, lengths.size == tree.size
  require run.start == stance.start, run.end == stance.end, run.flip == stance.flip
  require run.shift + turned(run.start, run.flip) == stance.gap + run.flip

  claim run.agrees_with(tree.places)
  claim every index in run.start..run.end {
    position = turned(index, run.flip) + run.shift
    offset_in(tree.places, lengths, position) == first + run.length_before(index, lengths)
      and offset_in(tree.places, lengths, position + 1)
        == first + run.length_before(index, lengths) + lengths[index]
  } by {
    passes_run(tree.places, lengths, run.start, index + 1, stance.gap, run.flip)
    passes_run(tree.places, lengths, run.start, run.end, stance.gap, run.flip)
  }
}

// A node is below top or is top, and no total is known from the one up to the other.
spec fn Tree.is_unknown_from(self, id: Int, top: Int) -> Bool {
  @totals.size == @nodes.size == @extents.size
    and @shape().is_hung(id)
    and @shape().is_hung(top)
    and @extents[id].is_within(@extents[top])
    and every other, total in @totals {
      if @shape().is_hung(other)
          and @extents[id].is_within(@extents[other])
          and @extents[other].is_within(@extents[top]) {
        total == unknown
      }
    }
}

// All that one step of counting needs to know about a node and its neighbors.
proof fn counting_steps(tree: Tree, id: Int, top: Int, lengths: [Int]) {
  spec shape = tree.shape()

  require tree.is_sound(),
    lengths.size == tree.size,
    are_lengths(lengths),
    tree.is_unknown_from(id, top)

  claim tree.totals[id] == unknown
    and tree.span_of(id, lengths).length() >= 0
    and shape.width(id) > 0
  claim 0 <= tree.nodes[id].parent() < tree.nodes.size
  claim id == top
    or (tree.is_unknown_from(tree.nodes[id].parent(), top)
      and shape.width(id) < shape.width(tree.nodes[id].parent()))
  claim if id % 2 == 1 {
    tree.span_of(id, lengths).length()
      == sum_before(lengths, tree.nodes[id].links[1]) - sum_before(lengths, tree.nodes[id].links[0])
  } else {
    [first, second] = tree.nodes[id].links
    shape.is_hung(first)
      and shape.is_hung(second)
      and tree.span_of(id, lengths).length()
        == tree.span_of(first, lengths).length() + tree.span_of(second, lengths).length()
      and shape.width(first) < shape.width(id)
      and shape.width(second) < shape.width(id)
      and (tree.totals[first] != unknown or tree.is_unknown_from(first, top))
      and (tree.totals[second] != unknown or tree.is_unknown_from(second, top))
  }

  steps_up(shape, id)
  parent_is_next(shape, id)
  if id % 2 == 1 {
    total_of_run(tree, id, lengths)
  } else {
    prove shape.leads_down(id, behind) and shape.leads_down(id, ahead)
    parent_is_next(shape, tree.nodes[id].links[behind])
    parent_is_next(shape, tree.nodes[id].links[ahead])
  }
}
