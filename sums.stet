// The running sums of a list of numbers that aren't negative, as a Fenwick tree. Reading a sum,
// changing a number and searching by a sum each take logarithmic time.

// Each entry is the sum of the numbers from `start_of` its index up to and including its own.
pub type Sums { entries: List<Int> }

pub fn Sums.new() -> Sums { Sums { entries: [] } }

// Clears the ones at the low end of an index.
fn start_of(index: Size) -> Size { index & (index + 1) }

// Returns the next entry that includes all that this one does.
fn next_above(index: Size) -> Size { index | (index + 1) }

// Adds a number at the end, in amortized constant time.
pub inline fn Sums.push(edit self, number: Int) {
  start = start_of(@entries.size)
  var entry = number, end = @entries.size
  while end > start {
    entry += @entries[end - 1]
    end = start_of(end - 1)
  }

  @entries.push(entry)
}

// Takes all the numbers out, and keeps their memory.
pub fn Sums.clear(edit self) { @entries.clear() }

// Adds to the number at an index.
pub fn Sums.add(edit self, index: Size, change: Int) {
  var at = index
  while at < @entries.size {
    @entries[at] += change
    at = next_above(at)
  }
}

// Returns the sum of the numbers before an index.
pub fn Sums.before(self, index: Size) -> Int {
  var sum = 0, end = index
  while end > 0 {
    sum += @entries[end - 1]
    end = start_of(end - 1)
  }

  sum
}

pub fn Sums.between(self, start: Size, end: Size) -> Int { @before(end) - @before(start) }

// Returns the index of the number that takes the running sum above a target. So it's never a zero.
pub fn Sums.search(self, target: Int) -> Size {
  var index = 0, rest = target
  for level in reverse 0..@entries.size.bit_width() {
    end = index + (1 << level)
    if end <= @entries.size and @entries[end - 1] <= rest {
      rest -= @entries[end - 1]
      index = end
    }
  }

  index
}
