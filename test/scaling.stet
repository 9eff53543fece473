// Times each job on a short sequence and on a long one, and fails if a call's time grows with the
// length. Logarithmic time makes a call about twice as slow at most, where linear time makes it
// tens or hundreds of times slower, so the limit between them needs no quiet machine.
import flipseq { Sequence, max_total_length }

const short_size = 10_000
const long_size = 10_000_000
const max_slowdown = 8

// A shorter range could be rearranged in place, and never reach the tree.
const long_range = 70

const max_calls = 100_000
const tries = 3

type Job =
  | reverse_from_the_front
  | reverse_from_the_back
  | locate_after_each_reversal
  | look_at_both_ends
  | insert_at_the_front
  | remove_from_the_front
  | read_what_is_left
  | find_offsets_after_each_reversal
  | set_a_length_after_each_reversal
  | look_past_items_of_length_0
  | replace_items_with_lengths
  | cut_and_invert_nearly_everything

// Returns the time that a call takes, in nanoseconds. It gives up early on calls that are slow.
fn time_calls(calls: Int, call: fn(Int) fails flipseq.Refusal) -> Int {
  start = Clock.monotonic()
  var turn = 0
  while turn < calls and (turn % 100 != 0 or Clock.monotonic() - start < 1s) {
    call(turn)
    turn += 1
  }

  (Clock.monotonic() - start).micros() * 1000 / turn
}

fn time_job(job: Job, size: Size) -> Int {
  var row = Sequence.of(List.filled(size, u8(0))), handles = row.handles()
  ranges = size / long_range
  match job {
    :reverse_from_the_front => time_calls(max_calls, turn => {
      start = turn % ranges * long_range
      row.reverse(start, start + long_range)
    })
    :reverse_from_the_back => time_calls(max_calls, turn => {
      end = size - turn % ranges * long_range
      row.reverse(end - long_range, end)
    })
    :locate_after_each_reversal => time_calls(max_calls, turn => {
      start = turn % ranges * long_range
      row.reverse(start, start + long_range)
      if row.position_of(handles[start]) is none { panic("an item was lost") }
    })
    :look_at_both_ends => time_calls(max_calls, turn => {
      row.reverse(turn % long_range, size - turn % long_range)
      if row.at(0) is none or row.at(size - 1) is none { panic("an item was lost") }
    })
    :insert_at_the_front => {
      _ = row.push(0)  // This one may have to make the lists longer.
      time_calls(min(size, max_calls), _ => _ = row.insert(0, 0))
    }
    :remove_from_the_front => {
      _ = row.remove(handles[size - 1])  // The first removal takes linear time.
      time_calls(min(size / 2, max_calls), turn => _ = row.remove(handles[turn]))
    }
    :read_what_is_left => {
      for handle in reverse handles.split_off(long_range) { _ = row.remove(handle) }
      time_calls(max_calls, turn => {
        _ = row.remove(handles[turn % long_range])
        handles[turn % long_range] = row.insert(turn % 7, 0)
        row.reverse(0, long_range)
        if row.values().size != long_range { panic("an item was lost") }
      })
    }
    :find_offsets_after_each_reversal => {
      row.set_length(handles[0], max_total_length - size)  // The first length takes linear time.
      time_calls(max_calls, turn => {
        start = turn % ranges * long_range
        row.reverse(start, start + long_range)
        offset = row.offset_of_point(handles[start], 0)
        if row.at_offset(offset) is none { panic("an item was lost") }
        _ = row.range_length(start, size - 1)
      })
    }
    :set_a_length_after_each_reversal => {
      row.set_length(handles[0], 2)
      time_calls(max_calls, turn => {
        row.reverse(turn % long_range, size - turn % long_range)
        row.set_length(handles[turn % ranges * long_range], turn)
        _ = row.range_length(1, size - 1)
      })
    }
    :look_past_items_of_length_0 => {
      for handle in handles[1..size - 1] { row.set_length(handle, 0) }
      time_calls(max_calls, turn => {
        start = 1 + turn % (ranges - 1) * long_range
        row.reverse(start, start + long_range)
        if row.at_offset(1)?.item.position != size - 1 { panic("an item was lost") }
      })
    }
    :replace_items_with_lengths => {
      _ = row.remove(handles[size - 1])
      row.set_length(handles[0], 2)
      time_calls(min(size / 2, max_calls), turn => {
        _ = row.remove(handles[turn])
        _ = row.insert(0, 0, length: turn)
        _ = row.offset_of(handles[turn + 1])
      })
    }
    :cut_and_invert_nearly_everything => {
      // Each call cuts the long item that's at each end.
      row.set_length(handles[0], 2 * max_calls)
      _ = row.push(0, length: 2 * max_calls)
      time_calls(min(size / 2, max_calls), turn => {
        if row.invert(turn + 1, row.total_length() - turn - 1).size != 2 {
          panic("a cut was missed")
        }
      })
    }
  }
}

// Another program can only slow a try down, so the fastest is the truest.
fn best_time(job: Job, size: Size) -> Int {
  var best = Int.max_value()
  for _ in 0..tries { best = min(best, time_job(job, size)) }
  best
}

fn main() -> u8 {
  var status: u8 = 0
  for job in Job.all {
    (short, long) = (best_time(job, short_size), best_time(job, long_size))
    Console.print("{job.name}: {short} ns among {short_size} items, {long} ns among {long_size}")
    if long > max_slowdown * short {
      Log.line("{job.name} doesn't scale")
      status = 1
    }
  }

  status
}
