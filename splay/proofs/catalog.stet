// What it means for the runs to be right, and for the lists that find them.
part of tree

spec data Catalog { stances: List<Stance>, first_runs: List<Id>, next_runs: List<Id>, size: Int }

spec fn Tree.catalog(self) -> Catalog {
  Catalog { stances: @stances, first_runs: @first_runs, next_runs: @next_runs, size: @size }
}

spec fn Catalog.is_run(self, id: Int) -> Bool { 0 <= id < @stances.size and id % 2 == 1 }

spec fn Catalog.holds(self, id: Int, index: Int) -> Bool {
  @is_run(id) and @stances[id].start <= index < @stances[id].end
}

spec fn Catalog.has_next(self, id: Int) -> Bool {
  require @is_run(id), @stances.size == 2 * @next_runs.size

  (start, end, next) = (@stances[id].start, @stances[id].end, @next_runs[id / 2])
  if start == end { return start == 0 }
  0 <= start < end <= @size
    and id != unused_run
    and (end == @size or (@holds(next, end) and @stances[next].start == end))
}

spec fn Catalog.are_apart(self, a: Int, b: Int) -> Bool {
  require @is_run(a), @is_run(b)

  @stances[a].end <= @stances[b].start or @stances[b].end <= @stances[a].start
}

// No index is in two runs, each block knows its first, and each run knows the next.
spec fn Catalog.is_right(self) -> Bool {
  @stances.size == 2 * @next_runs.size
    and @stances.size > unused_run
    and @first_runs.size == (@size + block_size - 1) / block_size
    and (every block in 0..@first_runs.size { @holds(@first_runs[block], block * block_size) })
    and (every id in 0..@stances.size {
      if @is_run(id) { @has_next(id) }
    })
    and every a in 0..@stances.size {
      every b in 0..@stances.size {
        if @is_run(a) and @is_run(b) and a != b { @are_apart(a, b) }
      }
    }
}

spec fn Stance.place_of(self, index: Int) -> Place {
  Place { position: @gap + turned(index - @start, @flip), flip: @flip }
}

// Each run puts its indexes in these places.
spec fn puts_in_places(stances: [Stance], places: [Place]) -> Bool {
  every id in 0..stances.size {
    every index in 0..places.size {
      if id % 2 == 1 and stances[id].start <= index < stances[id].end {
        places[index] == stances[id].place_of(index)
      }
    }
  }
}

// A Run that's read from a node, and stands where that does, is right about its indexes.
proof fn run_is_true(tree: Tree, id: Int, run: Run) {
  spec stance = tree.stances[id]

  require tree.is_sound(), tree.shape().is_hung(id), id % 2 == 1
  require run.start == stance.start, run.end == stance.end, run.flip == stance.flip
  require run.shift + turned(run.start, run.flip) == stance.gap + run.flip

  claim run.agrees_with(tree.places)
}

// A run fills the part of its extent that's inside the sequence.
proof fn run_comes_next(tree: Tree, id: Int, run: Run, position: Int) {
  spec (stance, extent) = (tree.stances[id], tree.extents[id])

  require tree.is_sound(), tree.shape().is_hung(id), id % 2 == 1
  require run.start == stance.start, run.end == stance.end, run.flip == stance.flip
  require run.shift + turned(run.start, run.flip) == stance.gap + run.flip
  require position == min(max(extent.low, 0), tree.size)

  claim run.agrees_with(tree.places) and extent.low < extent.high <= tree.size + 1
  claim position + run.end - run.start == min(max(extent.high, 0), tree.size)
  claim run.start == run.end or run.begins_at(position)

  // These are the two facts about the run that the tree's soundness gives.
  prove tree.shape().fits_extent(id) and tree.catalog().has_next(id)

  // This gives the first claim, so that the prover needn't search for it.
  run_is_true(tree, id, run)
}

// The stances once a run has been divided before an index, and its parts have these numbers.
spec fn divided(stances: [Stance], run: Int, middle: Int, front: Int, back: Int) -> List<Stance> {
  require 0 <= run < stances.size, 0 <= front < stances.size + 2, 0 <= back < stances.size + 2

  whole = stances[run]
  gap = if whole.flip == 0 {
    whole.gap + (middle - whole.start)
  } else {
    whole.gap - (middle - whole.start)
  }

  (stances + [spare_stance(), spare_stance()])
    .with_item_at(front, Stance { ..whole, end: middle })
    .with_item_at(back, Stance { ..whole, gap, start: middle })
}

proof fn dividing_keeps_catalog(
  before: Catalog,
  after: Catalog,
  run: Int,
  middle: Int,
  front: Int,
  back: Int,
  previous: Id?,
) {
  spec new = before.stances.size + 1

  require before.is_right(), before.is_run(run)
  require before.stances[run].start < middle < before.stances[run].end
  require (front == new and back == run) or (front == run and back == new)
  require after.stances == divided(before.stances, run, middle, front, back),
    after.size == before.size
  require if previous is some(id) {
    front == new and before.holds(id, before.stances[run].start - 1)
  } else {
    front == run or before.stances[run].start == 0
  }

  require after.first_runs.size == before.first_runs.size
  require every block in 0..after.first_runs.size {
    after.first_runs[block]
      == if after.holds(new, block * block_size) { new } else { before.first_runs[block] }
  }

  require after.next_runs.size == before.next_runs.size + 1
  require after.next_runs[front / 2] == back, after.next_runs[back / 2] == before.next_runs[run / 2]
  require every k in 0..before.next_runs.size {
    k == run / 2
      or after.next_runs[k]
        == if previous is some(id) and k == id / 2 { new } else { before.next_runs[k] }
  }

  claim after.is_right()
}
