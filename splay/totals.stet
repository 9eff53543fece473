// Turns a position into an offset and back, given the running sums of the list's lengths.
//
// That takes the total length below each node that a walk passes by. A reversal or an exchange
// moves whole subtrees, so only a splay changes a total, and it just forgets those on its path. A
// total is counted when it's next needed, which adds a constant to the step that forgot it, or two
// running sums for a run.
part of tree

const unknown = -1

inline fn forget(edit totals: [Int], id: Id) {
  if id < totals.size { totals[id] = unknown }
}

// Returns the total length of the items before a position.
pub fn Tree.offset_at(edit self, position: Int, sums: Sums) -> Int {
  require 0 <= position < @size
  proved require @is_sound()

  @totals.grow_to(@nodes.size, unknown)
  var spot = child_on(@nodes, hook_toward(spot_of(anchor, position))), offset = 0, depth = 1
  while not is_run(spot.id) {
    prefetch_children(@nodes, spot.id)
    if chain_of(spot.view) == behind {
      offset += @total_of(child_on(@nodes, hook_away(spot)).id, sums)
    }

    spot = child_on(@nodes, hook_toward(spot))
    depth += 1
  }

  run = run_seen(@nodes[spot.id], spot.view, position)
  index = run.index_at(position)
  offset += if run.flip == 0 {
    sums.between(run.start, index)
  } else {
    sums.between(index + 1, run.end)
  }

  if depth > @max_depth() { @splay_above(spot.id) }
  offset
}

// Returns the position of the item that covers an offset, and how far past that item's own offset
// it is.
pub fn Tree.position_at(edit self, offset: Int, sums: Sums) -> (Int, Int) {
  proved require @is_sound()

  @totals.grow_to(@nodes.size, unknown)
  var spot = child_on(@nodes, hook_toward(spot_of(anchor, 0))), rest = offset, depth = 1
  while not is_run(spot.id) {
    prefetch_children(@nodes, spot.id)
    front = child_on(@nodes, Hook { spot, side: -spot.view.flip })
    total = @total_of(front.id, sums)
    if rest < total {
      spot = front
    } else {
      spot = child_on(@nodes, Hook { spot, side: 1 + spot.view.flip })
      rest -= total
    }

    depth += 1
  }

  run = run_seen(@nodes[spot.id], spot.view, 0)
  if depth > @max_depth() { @splay_above(spot.id) }
  run.position_at(rest, sums)
}

// Does the same for an offset that's counted from the run's first item in the sequence.
fn Run.position_at(self, offset: Int, sums: Sums) -> (Int, Int) {
  target = if @flip == 0 { sums.before(@start) + offset } else { sums.before(@end) - 1 - offset }
  index = sums.search(target)
  distance = if @flip == 0 {
    target - sums.before(index)
  } else {
    sums.before(index + 1) - 1 - target
  }

  (@position_of(index), distance)
}

// Forgets the totals that include an index, so that its length can be changed.
pub fn Tree.forget_length(edit self, index: Int) {
  require 0 <= index < @size
  proved require @is_sound()

  run = @find_run(index)
  var id = run, depth = 0
  while id != anchor {
    forget(edit @totals, id)
    id = @nodes[id].parent()
    depth += 1
  }

  if depth > @max_depth() { @splay_above(run) }
}

inline fn Tree.total_of(edit self, id: Id, sums: Sums) -> Int {
  if @totals[id] == unknown { @count(id, sums) }
  @totals[id]
}

// Counts a node's total, after those that it needs from below it.
fn Tree.count(edit self, top: Id, sums: Sums) {
  var id = top
  while @totals[top] == unknown {
    [first, second] = @nodes[id].links
    if is_run(id) {
      @totals[id] = sums.between(first, second)
      id = @nodes[id].parent()
    } else if @totals[first] == unknown {
      id = first
    } else if @totals[second] == unknown {
      id = second
    } else {
      @totals[id] = @totals[first] + @totals[second]
      id = @nodes[id].parent()
    }
  }
}
