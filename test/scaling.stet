// Times each job on a short sequence and on a long one, and fails if a call's time grows with the
// length. Logarithmic time makes a call about twice as slow at most, where linear time makes it
// tens or hundreds of times slower, so the limit between them needs no quiet machine.
import flipseq { Handle, Sequence }

const short_size = 10_000
const long_size = 10_000_000
const max_slowdown = 8

// A shorter range could be rearranged in place, and never reach the tree.
const long_range = 70

const calls = 20_000
const tries = 3

type Job = read_what_is_left

// Returns the time that a call takes, in nanoseconds.
fn time_calls(call: fn(Int) fails flipseq.Refusal) -> Int {
  start = Clock.monotonic()
  for turn in 0..calls { call(turn) }
  (Clock.monotonic() - start).micros() * 1000 / calls
}

fn time_job(job: Job, size: Size) -> Int {
  var row = Sequence.of(List.filled(size, u8(0)))
  match job {
    :read_what_is_left => {
      var handles = row.handles()
      for handle in reverse handles.split_off(long_range) { _ = row.remove(handle) }
      time_calls(turn => {
        _ = row.remove(handles[turn % long_range])
        handles[turn % long_range] = row.insert(turn % 7, 0)
        row.reverse(0, long_range)
        if row.values().size != long_range { panic("an item was lost") }
      })
    }
  }
}

// Another program can only slow a try down, so the fastest is the truest.
fn best_time(job: Job, size: Size) -> Int {
  var best = Int.max_value()
  for _ in 0..tries { best = min(best, time_job(job, size)) }
  best
}

fn main() -> u8 {
  var status: u8 = 0
  for job in Job.all {
    (short, long) = (best_time(job, short_size), best_time(job, long_size))
    Console.print("{job.name}: {short} ns among {short_size} items, {long} ns among {long_size}")
    if long > max_slowdown * short {
      Log.line("{job.name} doesn't scale")
      status = 1
    }
  }

  status
}
