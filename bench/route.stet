// A route improver's job. It shortens a closed route through stops that are scattered over a
// square, by 2-opt and Or-opt moves. The arguments are how many stops and passes there are.
import flipseq { Handle, Sequence }
import random

const nearby_count = 8

data Stop { x: F64, y: F64 }

fn distance(a: Stop, b: Stop) -> F64 { ((a.x - b.x).powi(2) + (a.y - b.y).powi(2)).sqrt() }

// Returns the numbers of each stop's nearest stops, from among those in the cells around its own.
fn find_nearby(stops: [Stop]) -> List<[u32; nearby_count]> {
  side = max(1, (stops.size / 4).isqrt())
  var cells = List.filled(side * side, List<u32>())
  for number, stop in stops {
    cells[cell_of(stop.y, side) * side + cell_of(stop.x, side)].push(u32(number))
  }

  var nearby = List.filled(stops.size, [u32(0); nearby_count])
  for index, cell in cells {
    (row, column) = (index / side, index % side)
    for number in cell {
      var distances = [F64.infinity(); nearby_count], reach = 0
      while distances[nearby_count - 1] == F64.infinity() {
        distances.fill(F64.infinity())
        reach += 1
        for y in max(row - reach, 0)..min(row + reach + 1, side) {
          for x in max(column - reach, 0)..min(column + reach + 1, side) {
            for other in cells[y * side + x] {
              if other == number { continue }
              keep_if_near(
                edit nearby[number],
                edit distances,
                other,
                distance(stops[number], stops[other]),
              )
            }
          }
        }
      }
    }
  }

  nearby
}

fn cell_of(coordinate: F64, side: Int) -> Int {
  (coordinate * F64(side)).to_int_clamped(0, side - 1)
}

fn keep_if_near(edit numbers: [u32], edit distances: [F64], number: u32, how_far: F64) {
  var rank = nearby_count - 1
  if how_far >= distances[rank] { return }
  while rank > 0 and distances[rank - 1] > how_far {
    (numbers[rank], distances[rank]) = (numbers[rank - 1], distances[rank - 1])
    rank -= 1
  }

  (numbers[rank], distances[rank]) = (number, how_far)
}

// The route is closed, so its first stop comes again after its last.
fn stop_at(edit route: Sequence<Stop>, position: Int) -> Stop {
  item = route.at(if position == route.size() { 0 } else { position }) else panic("it's in range")
  route.get(item.handle) else panic("the item was just found")
}

// Moves the `count` stops from position i to just after position j, if that's shorter.
fn move_if_shorter(edit route: Sequence<Stop>, i: Int, count: Int, j: Int) -> Bool {
  if i == 0 or i + count > route.size() or i - 1 <= j < i + count { return false }
  (before, first) = (stop_at(edit route, i - 1), stop_at(edit route, i))
  (last, after) = (stop_at(edit route, i + count - 1), stop_at(edit route, i + count))
  (b, after_b) = (stop_at(edit route, j), stop_at(edit route, j + 1))
  added = distance(before, after) + distance(b, first) + distance(last, after_b)
  if added >= distance(before, first) + distance(last, after) + distance(b, after_b) {
    return false
  }

  _ = route.move(i, i + count, to: j + 1)
  true
}

data Counts { pairs: Int = 0, reversals: Int = 0, moves: Int = 0, between: Int = 0 }

fn improve(
  edit route: Sequence<Stop>,
  handles: [Handle<Stop>],
  nearby: [[u32; nearby_count]],
  edit counts: Counts,
) {
  for number, one in handles {
    for rank, other_number in nearby[number] {
      other = handles[other_number]
      i = route.position_of(one) else panic("no stop is removed")
      j = route.position_of(other) else panic("no stop is removed")
      a = route.get(one) else panic("no stop is removed")
      b = route.get(other) else panic("no stop is removed")
      (after_a, after_b) = (stop_at(edit route, i + 1), stop_at(edit route, j + 1))
      counts.pairs += 1
      if distance(a, b) + distance(after_a, after_b) < distance(a, after_a) + distance(b, after_b) {
        route.reverse(min(i, j) + 1, max(i, j) + 1)
        counts.reversals += 1
      } else if counts.pairs % 10 == 0 {
        third = handles[nearby[number][(rank + 1) % nearby_count]]
        counts.between += Int(route.is_between(third, one, other))
        counts.moves += Int(move_if_shorter(edit route, i, 1 + counts.pairs % 3, j))
      }
    }
  }
}

fn length(route: Sequence<Stop>) -> F64 {
  var total = 0.0, first: Stop? = none, last: Stop? = none
  route.each((_, stop) => {
    if last is some(previous) { total += distance(previous, stop) } else { first = stop }
    last = stop
  })

  if first is some(a) and last is some(b) { total + distance(a, b) } else { total }
}

fn run(size: Size, passes: Int) {
  var rng = random.new(1), counts = Counts {}
  stops = List.filled_by(size, _ => Stop { x: rng.float(), y: rng.float() })
  nearby = find_nearby(stops)

  start = Clock.monotonic()
  var route = Sequence.of(stops)
  handles = route.handles()
  for pass in 1..=passes {
    improve(edit route, handles, nearby, edit counts)
    Console.print("pass {pass}: {counts}")
    Log.line("pass {pass} ended at {Clock.monotonic() - start}")
  }

  Console.print("length {length(route).to_fixed(6)}")
  Log.line("took {Clock.monotonic() - start}, after finding the nearby stops")
}

fn main() -> u8 {
  numbers = Env.args().map(arg => arg.to_int() else 0)
  if numbers is not [_, _] or not nearby_count < numbers[0] <= flipseq.max_size {
    Log.line("usage: route STOPS PASSES, with more than {nearby_count} stops")
    return 2
  }

  run(numbers[0], numbers[1])
  0
}
