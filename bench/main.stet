// Times each kind of call, on a sequence of as many items as the first argument says. The second
// says how many calls to make. Some of the workloads are those that hurt an unbalanced tree most.
import flipseq { Entry, Sequence }
import random

// Each workload returns a sum of its answers, so that two builds can be compared.
fn report(name: Str, calls: Int, work: fn() -> Int fails flipseq.Refusal) {
  start = Clock.monotonic()
  checksum = work()
  nanoseconds = (Clock.monotonic() - start).micros() * 1000 / calls
  Console.print("{name.pad_end(26)}{"{nanoseconds}".pad_start(6)} ns a call, checksum {checksum}")
}

fn repeat(calls: Int, call: fn(Int) -> Int fails flipseq.Refusal) -> Int {
  var total = 0
  for index in 0..calls { total += call(index) }
  total
}

fn random_range(edit rng: random.Rng, size: Int) -> (Int, Int) {
  (a, b) = (rng.below(size + 1), rng.below(size + 1))
  (min(a, b), max(a, b))
}

fn position_of(edit row: Sequence<Int>, handle: flipseq.Handle<Int>) -> Int {
  row.position_of(handle) else panic("nothing is removed")
}

fn value_at(edit row: Sequence<Int>, position: Int) -> Int {
  item = row.at(position) else panic("the position is in range")
  row.get(item.handle) else panic("the item was just found")
}

fn time_random_calls(size: Size, calls: Int) {
  var row = Sequence.of(List.filled_by(size, i => i)), rng = random.new(1)
  handles = row.handles()

  report("reverse", calls, () => repeat(calls, _ => {
    (start, end) = random_range(edit rng, size)
    row.reverse(start, end)
    end - start
  }))

  report("rotate", calls, () => repeat(calls, _ => {
    (start, end) = random_range(edit rng, size)
    row.rotate(start, end, rng.below(size))
    end - start
  }))

  report("move", calls, () => repeat(calls, _ => {
    (start, end) = random_range(edit rng, size)
    to = rng.below(size - (end - start) + 1)
    row.move(start, end, if to <= start { to } else { to + end - start })
  }))

  report("at", calls, () => repeat(calls, _ => value_at(edit row, rng.below(size))))
  report(
    "position_of",
    calls,
    () => repeat(calls, _ => position_of(edit row, handles[rng.below(size)])),
  )
  report("is_between", calls, () => repeat(calls, _ => {
    (item, a, b) = (handles[rng.below(size)], handles[rng.below(size)], handles[rng.below(size)])
    Int(row.is_between(item, a, b))
  }))

  report("at, in order", calls, () => repeat(calls, i => value_at(edit row, i % size)))
}

// Inserting at the front builds one long path, and the first lookups are at the bottom of it.
fn time_worst_orders(size: Size, calls: Int) {
  var row = Sequence<Int>.new(), handles = List<flipseq.Handle<Int>>()
  var pushed = Sequence<Int>.new()
  report("push", size, () => repeat(size, i => {
    _ = pushed.push(i)
    i
  }))

  report("insert at the front", size, () => repeat(size, i => {
    handles.push(row.insert(0, i))
    i
  }))

  var twin = copy row
  report(
    "position_of, along a path",
    calls,
    () => repeat(calls, i => position_of(edit row, handles[i % size])),
  )
  report("at, from end to end", calls, () => repeat(calls, i => {
    step = i / 2 % size
    value_at(edit twin, if i % 2 == 0 { step } else { size - 1 - step })
  }))

  report(
    "remove",
    size,
    () => repeat(size, i => row.remove(handles[i]) else panic("it's still there")),
  )
}

type LengthCall = at_offset | offset_of | range_length | set_length

fn make(
  call: LengthCall,
  edit row: Sequence<Int>,
  handle: flipseq.Handle<Int>,
  edit rng: random.Rng,
) -> Int {
  match call {
    :at_offset => row.at_offset(rng.below(row.total_length()))?.point else panic("it's in range")
    :offset_of => row.offset_of(handle) else panic("nothing is removed")
    :range_length => {
      (start, end) = random_range(edit rng, row.size())
      row.range_length(start, end)
    }
    :set_length => {
      row.set_length(handle, 100 + rng.below(5000))
      row.total_length()
    }
  }
}

fn time_lengths(size: Size, calls: Int) {
  var row = Sequence<Int>.new(), rng = random.new(1)
  report("of_entries, for each item", size, () => {
    row = Sequence.of_entries(List.filled_by(size, i => Entry { value: i, length: 100 + i % 5000 }))
    row.total_length()
  })

  handles = row.handles()
  report("reverse, with lengths", calls, () => repeat(calls, _ => {
    (start, end) = random_range(edit rng, size)
    row.reverse(start, end)
    end - start
  }))

  // Each call follows a reversal, so take the time above from these.
  for call in LengthCall.all {
    report("reverse and {call.name}", calls, () => repeat(calls, _ => {
      (start, end) = random_range(edit rng, size)
      row.reverse(start, end)
      make(call, edit row, handles[rng.below(size)], edit rng)
    }))
  }

  // Nearly every inversion adds two items, so there are few enough to leave the size much as it is.
  inversions = min(calls, size.ceil_div(5))
  report("invert", inversions, () => repeat(inversions, _ => {
    (start, end) = random_range(edit rng, row.total_length())
    row.invert(start, end).size
  }))
}

fn main() -> u8 {
  numbers = Env.args().map(arg => arg.to_int() else 0)
  if numbers is not [_, _] or numbers.any(n => not 1 <= n <= flipseq.max_size) {
    Log.line("usage: bench ITEMS CALLS")
    return 2
  }

  time_random_calls(numbers[0], numbers[1])
  time_worst_orders(numbers[0], numbers[1])
  time_lengths(numbers[0], numbers[1])
  0
}
