// Fills a real sequence to its limit, and follows a few items through edits at both of its ends.
// It takes a minute or two, and 17 GB of memory.
import flipseq { Facing, Item, Sequence, max_size }
import random

// These take no memory.
type Blank {}

const edits = 20_000

// This is enough walks through the tree for the list to be written out.
const lookups = 140_000_000

// The ends are where a sum would overflow, so half of the positions are near one.
fn random_gap(edit rng: random.Rng) -> Int {
  match rng.below(4) {
    0 => rng.below(70)
    1 => max_size - rng.below(70)
    else => rng.below(max_size + 1)
  }
}

fn turned(facing: Facing) -> Facing {
  if facing == :forward { :backward } else { :forward }
}

// Makes one edit, and works out by plain arithmetic where it puts the items that are followed.
fn rearrange(edit row: Sequence<Blank>, edit followed: [Item<Blank>], edit rng: random.Rng) {
  var edges = [random_gap(edit rng), random_gap(edit rng), random_gap(edit rng)]
  edges.sort()
  [start, middle, end] = edges
  is_reversal = rng.below(3) == 0
  if is_reversal and rng.below(2) == 0 {
    row.reverse(start, end)
  } else if is_reversal {
    // Every length is 1, so this cuts nothing and needs no room.
    if not row.invert(start, end).is_empty() { panic("an item of length 1 was cut") }
  } else if rng.below(2) == 0 {
    row.rotate(start, end, middle - start)
  } else {
    _ = row.move(start, middle, to: end)
  }

  for edit item in followed {
    if not start <= item.position < end { continue }
    if is_reversal {
      item = Item { ..item, position: start + end - 1 - item.position, facing: turned(item.facing) }
    } else {
      item.position = start + (item.position - middle).floor_mod(end - start)
    }
  }
}

fn rearrange_and_check(edit row: Sequence<Blank>, edit followed: [Item<Blank>], seed: Int) {
  var rng = random.new(seed)
  for _ in 0..edits {
    rearrange(edit row, edit followed, edit rng)
    for item in followed {
      if row.locate(item.handle) != item or row.at(item.position) != item {
        panic("the item that should be at {item.position} isn't")
      }
    }
  }
}

fn main() {
  var row = Sequence<Blank>.new(), followed = List<Item<Blank>>()
  for position in 0..max_size {
    handle = row.push(Blank {})
    if position < 3 or position == max_size / 2 or position >= max_size - 3 {
      followed.push(Item { handle, position, facing: :forward })
    }
  }

  _ = row.push(Blank {}) catch :full { followed[0].handle }
  if row.size() != max_size { panic("a full sequence took another item") }

  rearrange_and_check(edit row, edit followed, 1)
  var rng = random.new(2)
  for _ in 0..lookups { _ = row.at(rng.below(max_size)) }
  rearrange_and_check(edit row, edit followed, 3)

  var visited = 0
  row.each((_, _) => { visited += 1 })
  if visited != max_size { panic("each visited {visited} items") }
}
