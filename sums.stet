// The running sums of a list of numbers that aren't negative, as a Fenwick tree. Reading a sum,
// changing a number and searching by a sum each take logarithmic time.

// Each entry is the sum of the numbers from `start_of` its index up to and including its own. Only
// the proofs have the numbers themselves.
pub type Sums { entries: List<Int>, pub readonly numbers: ProofOnly<List<Int>> }
  claim @entries.size == @numbers.size and every number in @numbers { number >= 0 }
  claim every index, entry in @entries { entry == entry_for(@numbers, index) }

pub spec fn sum_before(numbers: [Int], index: Int) -> Int {
  if 0 < index <= numbers.size { sum_before(numbers, index - 1) + numbers[index - 1] } else { 0 }
}

spec fn entry_for(numbers: [Int], index: Int) -> Int {
  require 0 <= index < 1 << 48

  sum_before(numbers, index + 1) - sum_before(numbers, start_of(index))
}

pub fn Sums.new() -> Sums {
  claim result.numbers.is_empty()

  Sums { entries: [], numbers: proof_only([]) }
}

// Clears the ones at the low end of an index.
fn start_of(index: Size) -> Size {
  claim result <= index

  index & (index + 1)
}

// Returns the next entry that includes all that this one does.
fn next_above(index: Size) -> Size { index | (index + 1) }

// Adds a number at the end, in amortized constant time.
pub inline fn Sums.push(edit self, number: Int) {
  proved require number >= 0
  claim @numbers == old @numbers + [number]

  start = start_of(@entries.size)
  var entry = number, end = @entries.size
  while end > start {
    invariant start <= end <= @entries.size
    invariant entry == number + sum_before(@numbers, @numbers.size) - sum_before(@numbers, end)
    decreases end

    entry += @entries[end - 1]
    end = start_of(end - 1)
  }

  proof pushing_keeps_sums(@numbers, number)
  @entries.push(entry)
  @numbers = proof_only(@numbers + [number])
}

// Takes all the numbers out, and keeps their memory.
pub fn Sums.clear(edit self) {
  claim @numbers.is_empty()

  @entries.clear()
  @numbers = proof_only([])
}

// Adds to the number at an index.
pub fn Sums.add(edit self, index: Size, change: Int) {
  proved require index < @numbers.size and 0 <= @numbers[index] + change <= Int.max_value()
  claim @numbers == (old @numbers).with_item_at(index, old @numbers[index] + change)

  var at = index
  while at < @entries.size {
    invariant start_of(at) <= index <= at and @entries.size == @numbers.size
    invariant every k, entry in @entries {
      entry == (old @entries)[k] + if k < at and start_of(k) <= index <= k { change } else { 0 }
    }

    decreases max(@entries.size - at, 0)

    proof no_entry_is_skipped(at, @entries.size)
    @entries[at] += change
    at = next_above(at)
  }

  proof changing_shifts_sums(@numbers, index, @numbers[index] + change)
  @numbers = proof_only(@numbers.with_item_at(index, @numbers[index] + change))
}

// Returns the sum of the numbers before an index.
pub fn Sums.before(self, index: Size) -> Int {
  claim result == sum_before(@numbers, index) and index <= @numbers.size

  var sum = 0, end = index
  while end > 0 {
    // The numbers from `end` up to the index have been added.
    invariant sum == sum_before(@numbers, index) - sum_before(@numbers, end)
    invariant end <= index and (end == index or index <= @numbers.size)
    decreases end

    sum += @entries[end - 1]
    end = start_of(end - 1)
  }

  sum
}

pub fn Sums.between(self, start: Size, end: Size) -> Int { @before(end) - @before(start) }

// Returns the index of the number that takes the running sum above a target. So it's never a zero.
pub fn Sums.search(self, target: Int) -> Size {
  proved require 0 <= target < sum_before(@numbers, @numbers.size)
  claim result < @numbers.size
  claim sum_before(@numbers, result) <= target < sum_before(@numbers, result + 1)

  var index = 0, rest = target
  for level in reverse 0..@entries.size.bit_width() {
    // The index is a multiple of twice the step, so one entry has just the step's numbers.
    invariant (index & ((1 << level) - 1)) == 0
    invariant rest == target - sum_before(@numbers, index) and rest >= 0
    invariant target < sum_before(@numbers, min(index + (1 << level), @numbers.size))

    proof halving_finds_an_entry(index, level)
    end = index + (1 << level)
    if end <= @entries.size and @entries[end - 1] <= rest {
      rest -= @entries[end - 1]
      index = end
    }
  }

  index
}

proof fn no_entry_is_skipped(at: Size, size: Size) {
  require at < size < 1 << 50
  claim next_above(at) > at and start_of(next_above(at)) <= start_of(at)
  claim every k in at + 1..next_above(at) { start_of(k) > at }
}

proof fn halving_finds_an_entry(index: Size, level: Int) {
  require 0 <= level < 50, index < 1 << 50, (index & ((1 << (level + 1)) - 1)) == 0
  claim start_of(index + (1 << level) - 1) == index
  claim (index & ((1 << level) - 1)) == 0 and ((index + (1 << level)) & ((1 << level) - 1)) == 0
}

pub proof fn pushing_keeps_sums(numbers: [Int], number: Int) {
  claim every index in 0..=numbers.size {
    sum_before(numbers + [number], index) == sum_before(numbers, index)
  }
}

pub proof fn changing_shifts_sums(numbers: [Int], at: Int, number: Int) {
  require 0 <= at < numbers.size
  claim every index in 0..=numbers.size {
    sum_before(numbers.with_item_at(at, number), index)
      == sum_before(numbers, index) + if at < index { number - numbers[at] } else { 0 }
  }
}

pub proof fn sums_rise(numbers: [Int]) {
  require every number in numbers { number >= 0 }
  claim every end in 0..=numbers.size {
    every start in 0..=end { sum_before(numbers, start) <= sum_before(numbers, end) }
  }
}
