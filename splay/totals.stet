// Turns a position into an offset and back, given the running sums of the list's lengths.
//
// That takes the total length below each node that a walk passes by. A reversal or an exchange
// moves whole subtrees, so only a splay changes a total, and it just forgets those on its path. A
// total is counted when it's next needed, which adds a constant to the step that forgot it, or two
// running sums for a run.
part of tree

const unknown = -1

// Each total that's known is right, if the list's indexes have these lengths.
pub spec fn Tree.has_totals_of(self, lengths: [Int]) -> Bool {
  opaque

  @totals.size <= @nodes.size == @extents.size and every id, total in @totals {
    total == unknown or (@shape().is_hung(id) and total == @span_of(id, lengths).length())
  }
}

pub spec fn Tree.has_no_totals(self) -> Bool { @totals.is_empty() }

// Whatever the lengths are, the totals are still right if they were before.
pub spec fn Tree.keeps_totals_of(self, before: Tree) -> Bool {
  @totals.size == before.totals.size and every lengths: List<Int> {
    if before.has_totals_of(lengths) { @has_totals_of(lengths) }
  }
}

// The tree is ready to be asked about offsets.
pub spec fn Tree.can_measure(self, lengths: [Int]) -> Bool {
  @is_sound() and @has_totals_of(lengths) and lengths.size == @size and are_lengths(lengths)
}

inline fn forget(edit totals: [Int], id: Id) {
  if id < totals.size { totals[id] = unknown }
}

// Returns the total length of the items before a position.
pub fn Tree.offset_at(edit self, position: Int, sums: Sums) -> Int {
  require 0 <= position < @size
  proved require @can_measure(sums.numbers)
  claim @can_measure(sums.numbers) and @places == old @places
  claim result == offset_in(@places, sums.numbers, position)

  @totals.grow_to(@nodes.size, unknown)
  var viewer = child_on(@nodes, hook_toward(viewer_of(anchor, position))), offset = 0, depth = 1
  while not is_run(viewer.id) {
    invariant @shape().is_above(viewer, position) and @shape().is_hung(viewer.id)
    invariant offset == offset_in(@places, sums.numbers, @extents[viewer.id].low)
    decreases @extents[viewer.id].width()

    prove @shape().leads_down(viewer.id, behind)
      and @shape().leads_down(viewer.id, ahead)
      and @shape().fits_extent(viewer.id)
    prefetch_children(@nodes, viewer.id)
    if chain_of(viewer.view) == behind {
      offset += @total_of(child_on(@nodes, hook_away(viewer)).id, sums)
    }

    viewer = child_on(@nodes, hook_toward(viewer))
    depth += 1
  }

  run = run_seen(@nodes[viewer.id], viewer.view, position)
  index = run.index_at(position)
  proof run_is_measured(self, viewer.id, run, sums.numbers)
  offset += if run.flip == 0 {
    sums.between(run.start, index)
  } else {
    sums.between(index + 1, run.end)
  }

  if depth > @max_depth() { @splay_above(viewer.id) }
  offset
}

// Returns the position of the item that covers an offset, and how far past that item's own offset
// it is.
pub fn Tree.position_at(edit self, offset: Int, sums: Sums) -> (Int, Int) {
  proved require @can_measure(sums.numbers) and 0 <= offset < sum_before(sums.numbers, @size)
  claim @can_measure(sums.numbers) and @places == old @places
  claim is_found(@places, sums.numbers, offset, result)

  @totals.grow_to(@nodes.size, unknown)
  proof offsets_start_at_zero(@places, sums.numbers, -1)
  var viewer = child_on(@nodes, hook_toward(viewer_of(anchor, 0))), rest = offset, depth = 1
  while not is_run(viewer.id) {
    invariant @shape().is_hung(viewer.id) and sees(viewer, @stances, 0)
    invariant rest == offset - offset_in(@places, sums.numbers, @extents[viewer.id].low)
    invariant 0 <= rest < @span_of(viewer.id, sums.numbers).length()
    decreases @extents[viewer.id].width()

    prove @shape().leads_down(viewer.id, behind)
      and @shape().leads_down(viewer.id, ahead)
      and @shape().fits_extent(viewer.id)
    prefetch_children(@nodes, viewer.id)
    front = child_on(@nodes, Hook { viewer, side: front_side(viewer.view) })
    total = @total_of(front.id, sums)
    if rest < total {
      viewer = front
    } else {
      viewer = child_on(@nodes, Hook { viewer, side: back_side(viewer.view) })
      rest -= total
    }

    depth += 1
  }

  run = run_seen(@nodes[viewer.id], viewer.view, 0)
  proof run_is_measured(self, viewer.id, run, sums.numbers)
  proof total_of_run(self, viewer.id, sums.numbers)
  found = run.position_at(rest, sums)
  if depth > @max_depth() { @splay_above(viewer.id) }
  found
}

// The item at a position covers an offset, which is this distance past its own.
pub spec fn is_found(places: [Place], lengths: [Int], offset: Int, found: (Int, Int)) -> Bool {
  (position, distance) = found
  0 <= position < places.size
    and 0 <= distance
    and offset == offset_in(places, lengths, position) + distance
    and offset < offset_in(places, lengths, position + 1)
}

// Does the same for an offset that's counted from the run's first item in the sequence.
fn Run.position_at(self, offset: Int, sums: Sums) -> (Int, Int) {
  proved require 0 <= @start <= @end <= sums.numbers.size
    and 0 <= offset < sum_before(sums.numbers, @end) - sum_before(sums.numbers, @start)
  claim @start <= turned(result.0 - @shift, @flip) < @end and result.1 >= 0
  claim @length_before(turned(result.0 - @shift, @flip), sums.numbers) + result.1 == offset
  claim result.1 < sums.numbers[turned(result.0 - @shift, @flip)]

  proof sums_rise(sums.numbers)
  target = if @flip == 0 { sums.before(@start) + offset } else { sums.before(@end) - 1 - offset }
  index = sums.search(target)
  distance = if @flip == 0 {
    target - sums.before(index)
  } else {
    sums.before(index + 1) - 1 - target
  }

  (@position_of(index), distance)
}

// Forgets the totals that include an index, so that its length can be changed.
pub fn Tree.forget_length(edit self, index: Int) {
  require 0 <= index < @size
  proved require @is_sound()
  claim @is_sound() and @places == old @places
  claim every lengths: List<Int>, length: Int {
    if (old self).has_totals_of(lengths) and index < lengths.size {
      @has_totals_of(lengths.with_item_at(index, length))
    }
  }

  run = @find_run(index)
  spec position = @places[index].position
  var id = run, depth = 0
  proof run_is_the_lowest(@shape(), run, position)
  while id != anchor {
    invariant id == anchor or @shape().is_hung(id)

    // Any total that includes the index, and is still known, is this node's or one above it.
    invariant every other, total in @totals {
      if @shape().is_hung(other) and @extents[other].has(position) and total != unknown {
        @extents[id].is_within(@extents[other])
      }
    }

    decreases @extents[anchor].width() - @extents[id].width()

    proof steps_up(@shape(), id)
    proof parent_is_next(@shape(), id)
    forget(edit @totals, id)
    id = @nodes[id].parent()
    depth += 1
  }

  proof forgetting_frees_length(old self, self, index)
  if depth > @max_depth() { @splay_above(run) }
}

inline fn Tree.total_of(edit self, id: Id, sums: Sums) -> Int {
  proved require @can_measure(sums.numbers) and @totals.size == @nodes.size and @shape().is_hung(id)
  claim @has_totals_of(sums.numbers) and @totals.size == @nodes.size
  claim result == @span_of(id, sums.numbers).length()

  if @totals[id] == unknown { @count(id, sums) }
  @totals[id]
}

// Counts a node's total, after those that it needs from below it.
fn Tree.count(edit self, top: Id, sums: Sums) {
  proved require @can_measure(sums.numbers)
    and @totals.size == @nodes.size
    and @shape().is_hung(top)
  claim @has_totals_of(sums.numbers) and @totals.size == @nodes.size and @totals[top] != unknown

  var id = top
  proof parent_is_next(@shape(), top)
  while @totals[top] == unknown {
    invariant @has_totals_of(sums.numbers) and @totals.size == @nodes.size
    invariant if @totals[top] == unknown { @is_unknown_from(id, top) }
    decreases (@totals.count(total => total == unknown), max(@extents[id].width(), 0))

    proof counting_steps(self, id, top, sums.numbers)
    [first, second] = @nodes[id].links
    if is_run(id) {
      @totals[id] = sums.between(first, second)
      id = @nodes[id].parent()
    } else if @totals[first] == unknown {
      id = first
    } else if @totals[second] == unknown {
      id = second
    } else {
      @totals[id] = @totals[first] + @totals[second]
      id = @nodes[id].parent()
    }
  }
}
