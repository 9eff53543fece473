// Two small programs that use the package: one sorts a genome by reversals, and the other shortens
// a delivery route.
import flipseq { Handle, Sequence }
import random

fn spelled(genome: Sequence<Int>) -> Text {
  var genes = List<Text>()
  genome.each(
    (item, gene) => genes.push(if item.facing == :forward { "+{gene}" } else { "-{gene}" })
  )
  genes.join(" ")
}

// Brings each gene home with one reversal, and turns it around with another if it needs that.
fn sort_genome() {
  var genome = Sequence<Int>.of([1, 2, 3, 4, 5, 6])
  genes = genome.handles()
  genome.reverse(1, 5)
  _ = genome.move(0, 2, to: 6)
  Console.print("scrambled    {spelled(genome)}")

  for home, gene in genes {
    position = genome.position_of(gene) else panic("no gene is removed")
    if position > home { reverse_and_show(edit genome, home, position + 1) }
    if genome.facing_of(gene) == :backward { reverse_and_show(edit genome, home, home + 1) }
  }
}

fn reverse_and_show(edit genome: Sequence<Int>, start: Int, end: Int) {
  genome.reverse(start, end)
  Console.print("reverse {start}..{end} {spelled(genome)}")
}

data Stop { x: F64, y: F64 }

fn distance(a: Stop, b: Stop) -> F64 { ((a.x - b.x).powi(2) + (a.y - b.y).powi(2)).sqrt() }

// The route is closed, so its first stop comes again after its last.
fn stop_at(edit route: Sequence<Stop>, position: Int) -> Stop {
  item = route.at(position % route.size()) else panic("the position was wrapped into range")
  route.get(item.handle) else panic("the item was just found")
}

fn length(route: Sequence<Stop>) -> F64 {
  stops = route.values()
  var total = 0.0
  for i, stop in stops { total += distance(stop, stops[(i + 1) % stops.size]) }
  total
}

// A 2-opt move: makes two stops neighbors by reversing what lies between, if that's shorter.
fn join_if_shorter(edit route: Sequence<Stop>, one: Handle<Stop>, other: Handle<Stop>) {
  i = route.position_of(one) else panic("no stop is removed")
  j = route.position_of(other) else panic("no stop is removed")
  (a, after_a) = (stop_at(edit route, i), stop_at(edit route, i + 1))
  (b, after_b) = (stop_at(edit route, j), stop_at(edit route, j + 1))
  if distance(a, b) + distance(after_a, after_b) < distance(a, after_a) + distance(b, after_b) {
    route.reverse(min(i, j) + 1, max(i, j) + 1)
  }
}

fn shorten_route() {
  var rng = random.new(7)
  var route =
    Sequence.of(List.filled_by(100, _ => Stop { x: rng.float() * 10.0, y: rng.float() * 10.0 }))
  stops = route.handles()
  Console.print("a random route through {route.size()} stops is {length(route).to_fixed(1)} km")

  for pass in 1..=3 {
    for i, one in stops {
      for other in stops[..i] { join_if_shorter(edit route, one, other) }
    }

    Console.print("after pass {pass} it's {length(route).to_fixed(1)} km")
  }
}

fn main() {
  sort_genome()
  Console.print("")
  shorten_route()
}
