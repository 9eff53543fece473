// Carries out a tree's rearrangement on the lists themselves. They can be far larger than the
// cache, so they're read from start to end, and only tables the size of the tree are read at
// random.
import cpu/simd
import ./splay/frame { Flip, Signed }
import ./splay/tree { Run, Tree }

const block_bits = 5
const block_size = 1 << block_bits

// Where each run goes. Runs are ranked from 1, in the list's order.
pub type Layout {
  // Each run's start, and its offset doubled with its flip in the lowest bit.
  starts: List<i32>,
  shifts: List<Int>,

  // For each block of indexes, the low half has a bit for each index where a run starts, and the
  // high half counts the runs that start before the block. Together they give an index's rank.
  blocks: List<u64>,
}

// Takes the rearrangement out of a tree, which then starts afresh.
pub simd fn Layout.take_from(edit tree: Tree) -> Layout {
  var starts = List<i32>(), shifts = List<Int>()
  var blocks = List.filled(tree.size.ceil_div(block_size), u64(0))
  starts.reserve_exact(tree.run_count() + 2)
  shifts.reserve_exact(tree.run_count() + 1)
  starts.push(0)
  shifts.push(0)
  tree.drain(run => {
    blocks[run.start >> block_bits] |= u64(1) << (run.start & (block_size - 1))
    starts.push(i32(run.start))
    shifts.push(run.offset * 2 - run.flip)
  })

  starts.push(i32(tree.size))
  var runs_before: u64 = 0
  for edit block in blocks {
    runs_here = u64(block.count_ones())
    block |= runs_before << 32
    runs_before += runs_here
  }

  Layout { starts, shifts, blocks }
}

inline fn Layout.run(self, rank: Int) -> Run {
  shift = @shifts[rank]
  Run { start: @starts[rank], end: @starts[rank + 1], offset: shift >> 1, flip: -i32(shift & 1) }
}

// Copies each item to its position.
pub simd fn Layout.move_items(self, from: [Signed], edit to: [Signed]) {
  for rank in 1..@shifts.size {
    if rank + 8 < @shifts.size {
      later = @run(rank + 8)
      to.prefetch(later.position_of(later.start))
      to.prefetch(later.position_of((later.start + later.end) >> 1))
      to.prefetch(later.position_of(later.end - 1))
    }

    run = @run(rank)
    position = run.first_position()
    copy_run(from[run.start..run.end], run.flip, edit to[position..position + run.size()])
  }
}

inline fn copy_run(from: [Signed], flip: Flip, edit to: [Signed]) {
  require from.size == to.size

  if flip == 0 { return to.copy_from(from) }
  for i in 0..to.size { to[i] = from[from.size - 1 - i].flipped(-1) }
}

// Replaces each index with its position.
pub simd fn Layout.update_indexes(self, edit indexes: [Signed]) {
  simd.enable_gathers()
  in_rows = indexes.size.round_down(16)
  for at in 0..in_rows by 16 {
    indexes.prefetch(at + 1024)
    update_row<16>(@blocks, @shifts, edit indexes[at..at + 16])
  }

  for at in in_rows..indexes.size { update_row<1>(@blocks, @shifts, edit indexes[at..at + 1]) }
}

// Each loop is a few vector instructions.
inline fn update_row<n>(blocks: [u64], shifts: [Int], edit row: [Signed]) {
  require row.size == n

  var index = [u32(0); n], flip = [Flip(0); n], block = [u64(0); n], rank = [u32(0); n]
  var shift = [0; n], position = [i32(0); n]
  for k in 0..n { index[k] = u32(row[k].number()) }
  for k in 0..n { flip[k] = row[k].flip() }
  for k in 0..n { block[k] = blocks[Int(index[k] >> block_bits)] }
  for k in 0..n {
    starts_so_far = u32(block[k] & 0xffff_ffff) <<% Int(~index[k] & (block_size - 1))
    rank[k] = u32(block[k] >> 32) + u32(starts_so_far.count_ones())
  }

  for k in 0..n { shift[k] = shifts[Int(rank[k])] }
  for k in 0..n {
    position[k] = i32((Int(index[k]) ^ -(shift[k] & 1)) + (shift[k] >> 1))
  }

  for k in 0..n { flip[k] ^= -i32(shift[k] & 1) }
  for k in 0..n { row[k] = Signed.new(position[k], flip[k]) }
}
