// Carries out a tree's rearrangement on the lists themselves. They can be far larger than the
// cache, so each loop starts its reads well before it needs them.
import ./splay/frame { Flip, Signed }
import ./splay/tree { Tree }

const runs_ahead = 8
const items_ahead = 32

// The first few cache lines of a run are prefetched, and the processor sees to the rest.
const lines_to_prefetch = 6
const items_per_line = 16

// A run, by the index of its first item in the sequence, flipped if the rest come before that.
type Piece { first: Signed, size: i32 }

fn Piece.start(self) -> Int { @first.number() - ((@size - 1) & @first.flip()) }

fn pieces_of(tree: Tree) -> List<Piece> {
  var pieces = List<Piece>()
  pieces.reserve_exact(tree.run_count())
  tree.each_run(tree.size, run => {
    first = Signed.new(i32(run.index_at(run.first_position())), run.flip)
    pieces.push(Piece { first, size: i32(run.size()) })
  })

  pieces
}

// Copies each item to the position that the tree gives it.
pub simd fn move_items(tree: Tree, from: [Signed], edit to: [Signed]) {
  pieces = pieces_of(tree)
  var position = 0
  for k, piece in pieces {
    if pieces.get(k + runs_ahead) is some(later) {
      for line in 0..lines_to_prefetch {
        from.prefetch(later.start() + min(line * items_per_line, later.size - 1))
      }
    }

    source = from[piece.start()..piece.start() + piece.size]
    copy_run(source, piece.first.flip(), edit to[position..position + piece.size])
    position += piece.size
  }
}

inline fn copy_run(from: [Signed], flip: Flip, edit to: [Signed]) {
  require from.size == to.size

  if flip == 0 { return to.copy_from(from) }
  for i in 0..to.size { to[i] = from[from.size - 1 - i].flipped(-1) }
}

// Notes each item's index, with its facing.
pub fn index_items(items: [Signed], edit indexes: [Signed]) {
  require items.size <= i32.max_value()

  for index, item in items {
    if items.get(index + items_ahead) is some(later) { indexes.prefetch(later.number()) }
    indexes[item.number()] = Signed.new(i32(index), item.flip())
  }
}
