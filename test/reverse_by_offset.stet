// Makes a million reversals of a million genes, each between two genes that it finds by offset, and
// swaps those two genes' lengths. Then it checks every offset by adding up the lengths.
import flipseq { Entry, Item, Sequence }
import random

const size = 1_000_000
const reversals = 1_000_000
const total_length = 2_599_500_000

fn item_at_random_offset(edit genome: Sequence<Int>, edit rng: random.Rng) -> Item<Int> {
  spot = genome.at_offset(rng.below(total_length)) else panic("an offset found nothing")
  spot.item
}

fn main() {
  var lengths = List.filled_by(size, gene => 100 + gene % 5000), rng = random.new(1)
  var genome =
    Sequence.of_entries(List.filled_by(size, gene => Entry { value: gene, length: lengths[gene] }))
  if genome.total_length() != total_length { panic("the total starts at {genome.total_length()}") }

  start = Clock.monotonic()
  for _ in 0..reversals {
    a = item_at_random_offset(edit genome, edit rng)
    b = item_at_random_offset(edit genome, edit rng)
    genome.reverse(min(a.position, b.position), max(a.position, b.position) + 1)

    gene_a = genome.get(a.handle) else panic("no gene is removed")
    gene_b = genome.get(b.handle) else panic("no gene is removed")
    lengths.swap(gene_a, gene_b)
    genome.set_length(a.handle, lengths[gene_a])
    genome.set_length(b.handle, lengths[gene_b])
  }

  Console.print("the reversals took {Clock.monotonic() - start}")
  if genome.total_length() != total_length { panic("the total ends at {genome.total_length()}") }

  var offset = 0
  for handle in genome.handles() {
    gene = genome.get(handle) else panic("no gene is removed")
    if genome.offset_of(handle) != offset { panic("gene {gene} isn't at {offset}") }

    point = rng.below(lengths[gene])
    spot = genome.at_offset(genome.offset_of_point(handle, point))
    if spot?.item.handle != handle or spot?.point != point { panic("a base of {gene} was lost") }
    offset += lengths[gene]
  }
}
