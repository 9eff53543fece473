// A genome tool's job. It rearranges the genes, asks two questions after each rearrangement, and
// reads out the order at the end. The arguments are how many genes and rearrangements there are.
import flipseq { Facing, Sequence }
import random

const max_short_range = 1000

// Half of the ranges are short, and half lie between any two positions.
fn random_range(edit rng: random.Rng, size: Int) -> (Int, Int) {
  if rng.below(2) == 0 {
    length = 1 + rng.below(min(max_short_range, size))
    start = rng.below(size - length + 1)
    return (start, start + length)
  }

  (a, b) = (rng.below(size + 1), rng.below(size + 1))
  (min(a, b), max(a, b))
}

fn rearrange(edit genome: Sequence<Int>, edit rng: random.Rng) {
  (start, end) = random_range(edit rng, genome.size())
  length = end - start
  match rng.below(10) {
    0..=6 => genome.reverse(start, end)
    7 | 8 => {
      to = rng.below(genome.size() - length + 1)
      _ = genome.move(start, end, if to <= start { to } else { to + length })
    }
    else => genome.rotate(start, end, rng.below(length + 1))
  }
}

// Folds an answer into a checksum, so that two builds can be compared.
fn mixed(checksum: Int, number: Int, facing: Facing) -> Int {
  checksum *% 31 +% (2 * number + Int(facing == :backward))
}

fn run(size: Size, rearrangements: Int) -> Int {
  var genome = Sequence.of(List.filled_by(size, gene => gene)), rng = random.new(1), checksum = 0
  genes = genome.handles()
  for _ in 0..rearrangements {
    rearrange(edit genome, edit rng)
    located = genome.locate(genes[rng.below(size)]) else panic("no gene is removed")
    checksum = mixed(checksum, located.position, located.facing)
    found = genome.at(rng.below(size)) else panic("the position is in range")
    gene = genome.get(found.handle) else panic("the gene was just found")
    checksum = mixed(checksum, gene, found.facing)
  }

  genome.each((item, gene) => { checksum = mixed(checksum, gene, item.facing) })
  checksum
}

fn main() -> u8 {
  numbers = Env.args().map(arg => arg.to_int() else 0)
  if numbers is not [_, _] or numbers.any(n => not 1 <= n <= flipseq.max_size) {
    Log.line("usage: genome GENES REARRANGEMENTS")
    return 2
  }

  start = Clock.monotonic()
  Console.print("checksum {run(numbers[0], numbers[1])}")
  Log.line("took {Clock.monotonic() - start}")
  0
}
