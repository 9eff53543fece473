// Inverts a million genes 200,000 times, between offsets that are drawn in base pairs, and follows
// one base throughout by the answers alone.
import random
import ../flipseq { Entry, Sequence }
import ../tracing { Base }

const size = 1_000_000
const inversions = 200_000
const total_length = 2_599_500_000

fn main() {
  var rng = random.new(1)
  var genome = Sequence.of_entries(List.filled_by(size, gene => Entry {
    value: gene,
    length: 100 + gene % 5000,
  }))

  // The base is the last of a long gene, so any cut of that gene moves it to a new piece.
  gene = 504_999
  first = Base { handle: genome.handles()[gene], point: 5098 }
  var base = first, offset = genome.offset_of_point(first.handle, first.point)
  var is_forward = true, added = 0

  began = Clock.monotonic()
  for turn in 0..inversions {
    // Few offsets would fall near the base by chance, so now and then one is drawn from there.
    a = rng.below(total_length + 1)
    b = if turn % 1000 == 0 {
      (offset - 2000 + rng.below(4000)).clamp(0, total_length)
    } else {
      rng.below(total_length + 1)
    }

    (start, end) = (min(a, b), max(a, b))
    pieces = genome.invert(start, end)
    added += pieces.size
    base = base.traced(pieces)
    if start <= offset < end {
      offset = start + end - 1 - offset
      is_forward = not is_forward
    }
  }

  Console.print("the inversions took {Clock.monotonic() - began}, and added {added} items")
  if genome.total_length() != total_length { panic("the total ends at {genome.total_length()}") }
  if genome.size() != size + added { panic("the size ends at {genome.size()}") }
  if base.handle == first.handle { panic("the base's gene was never cut") }
  if genome.offset_of_point(base.handle, base.point) != offset { panic("the base was lost") }
  if (genome.facing_of(base.handle) == :forward) != is_forward { panic("the base was turned") }
  if genome.get(base.handle) != gene { panic("the base is in another gene") }

  var lengths = List.filled(size, 0)
  genome.each((item, value) => {
    length = genome.length_of(item.handle) else panic("it was just listed")
    if length == 0 { panic("a piece of gene {value} is empty") }
    lengths[value] += length
  })

  for value, length in lengths {
    if length != 100 + value % 5000 { panic("the pieces of gene {value} add up to {length}") }
  }
}
