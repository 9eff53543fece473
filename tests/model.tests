// Compares a Sequence with a plain list, which is written from the spec's words alone.
import flipseq { Facing, Handle, Item, Piece, Sequence, Spot }
import random

const limit = 1_000_000_000_000_000_000

// Each item's value is its number: how many items were added before it.
data Entry { number: Int, facing: Facing, length: Int = 1 }

type Pair {
  real: Sequence<Int>,
  plain: List<Entry>,

  // These are listed by item number.
  handles: List<Handle<Int>>,

  // If not, a step's length is always 1. A sequence that has other lengths makes no edit in place,
  // so the tests need both kinds of run.
  varies_lengths: Bool,
}

fn Pair.new(size: Size, varies_lengths: Bool = false) -> Pair {
  real = Sequence.of(List.filled_by(size, number => number))
  plain = List.filled_by(size, number => Entry { number, facing: :forward })
  Pair { handles: real.handles(), real, plain, varies_lengths }
}

// ## Steps

// A pick is reduced to a position, an item or an offset that suits the sequence as it is by then.
type Step =
  | at(u16)
  | locate(u16)
  | compare(u16, u16, u16)
  | reverse(u16, u16)
  | move(u16, u16, u16)
  | rotate(u16, u16, i8)
  | insert(u16, Facing, Length)
  | remove(u16)
  | set_length(u16, Length)
  | range_length(u16, u16)
  | at_offset(u64)
  | find_point(u16, u64)
  | invert(u64, u64)

// A small length is from -1 to 5, and often 0. The others are within a little of all the room left.
type Length = small(u8) | near_the_limit(u8)

fn Pair.run(edit self, step: Step) {
  match step {
    :at(pick) => @check_at(@gap(pick))
    :locate(pick) => if @number(pick) is some(number) { @check_locate(number) }
    :compare(item, a, b) => if (@number(item), @number(a), @number(b))
        is (some(x), some(y), some(z)) {
      @check_between(x, y, z)
    }
    :reverse(a, b) => @reverse(min(@gap(a), @gap(b)), max(@gap(a), @gap(b)))
    :move(a, b, to) => @move(min(@gap(a), @gap(b)), max(@gap(a), @gap(b)), @gap(to))
    :rotate(a, b, count) => @rotate(min(@gap(a), @gap(b)), max(@gap(a), @gap(b)), count)
    :insert(pick, facing, length) => @insert(@gap(pick), facing, @length(length, @plain_total()))
    :remove(pick) => if @number(pick) is some(number) { @remove(number) }
    :set_length(pick, length) => if @number(pick) is some(number) {
      @set_length(number, @length(length, @plain_total_without(number)))
    }
    :range_length(a, b) => @check_range_length(min(@gap(a), @gap(b)), max(@gap(a), @gap(b)))
    :at_offset(pick) => @check_offset(@offset(pick))
    :find_point(pick, point) => if @number(pick) is some(number) { @check_point(number, point) }
    :invert(a, b) => @invert(min(@offset(a), @offset(b)), max(@offset(a), @offset(b)))
  }
}

fn Pair.gap(self, pick: u16) -> Int { Int(pick) % (@plain.size + 1) }

// Returns an item that may have been removed, or none if there has never been one.
fn Pair.number(self, pick: u16) -> Int? {
  if @handles.is_empty() { none } else { Int(pick) % @handles.size }
}

// Returns an offset from just before the start to just after the end.
fn Pair.offset(self, pick: u64) -> Int { Int(pick % u64(@plain_total() + 3)) - 1 }

// Returns a length for an item, if the other items' lengths add up to `others`.
fn Pair.length(self, length: Length, others: Int) -> Int {
  if not @varies_lengths { return 1 }
  match length {
    :small(pick) => if pick % 32 == 1 { -1 } else { max(Int(pick % 8) - 2, 0) }
    :near_the_limit(pick) => limit - others + 1 - Int(pick % 32)
  }
}

// While every length is 1, this draws only the first eight kinds of step.
fn Pair.random_step(self, edit rng: random.Rng) -> Step {
  (a, b, c) = (u16.wrap(rng.next()), u16.wrap(rng.next()), u16.wrap(rng.next()))
  length: Length = if rng.below(50) == 0 { :near_the_limit(u8.wrap(c)) } else { :small(u8.wrap(c)) }
  match rng.below(if @varies_lengths { 15 } else { 8 }) {
    0 => :at(a)
    1 => :locate(a)
    2 => :compare(a, b, c)
    3 => :reverse(a, b)
    4 => :move(a, b, c)
    5 => :rotate(a, b, i8.wrap(c))
    6 => :remove(a)
    7 | 8 => :insert(a, if b % 2 == 0 { :forward } else { :backward }, length)
    9 | 10 => :set_length(a, length)
    11 => :range_length(a, b)
    12 => :at_offset(rng.next())
    13 => :find_point(a, rng.next())
    else => :invert(rng.next(), rng.next())
  }
}

fn Pair.run_random(edit self, edit rng: random.Rng, steps: Int) {
  for _ in 0..steps { @run(@random_step(edit rng)) }
}

// ## What the plain list says

fn Pair.plain_item(self, position: Int) -> Item<Int>? {
  entry = try @plain.get(position)
  Item { handle: @handles[entry.number], position, facing: entry.facing }
}

fn Pair.plain_position(self, number: Int) -> Int? {
  @plain.find_where(entry => entry.number == number)
}

fn Pair.plain_offset(self, position: Int) -> Int { @plain[..position].sum(entry => entry.length) }

fn Pair.plain_total(self) -> Int { @plain_offset(@plain.size) }

fn Pair.plain_total_without(self, number: Int) -> Int {
  @plain.sum(entry => if entry.number == number { 0 } else { entry.length })
}

fn Pair.plain_spot(self, offset: Int) -> Spot<Int>? {
  var low = 0
  for position, entry in @plain {
    high = low + entry.length - 1
    if low <= offset <= high {
      point = if entry.facing == :forward { offset - low } else { high - offset }
      return Spot { item: try @plain_item(position), point }
    }

    low += entry.length
  }

  none
}

// ## Questions, which both are asked

fn Pair.check_at(edit self, position: Int) { expect @real.at(position) == @plain_item(position) }

fn Pair.check_locate(edit self, number: Int) {
  handle = @handles[number]
  found = @real.locate(handle)
  if @plain_position(number) is some(position) {
    expect found == @plain_item(position)
    expect @real.at(position) == found and @real.get(handle) == number
  } else {
    expect found is none and not @real.has(handle)
  }
}

fn Pair.check_between(edit self, item: Int, a: Int, b: Int) {
  (x, y, z) = (@handles[item], @handles[a], @handles[b])
  if [item, a, b].any(number => @plain_position(number) is none) {
    expect @real.is_between(x, y, z) fails :no_such_item
    expect @real.is_on_the_way(x, y, z) fails :no_such_item
    return
  }

  met = @plain.map(entry => entry.number).filter(number => [item, a, b].has(number))
  expect @real.is_between(x, y, z) == (met.size == 3 and met[1] == item)

  var passed = List<Int>(), position = @plain_position(a) else panic("it was just found")
  while @plain[position].number != b {
    passed.push(@plain[position].number)
    position = (position + 1) % @plain.size
  }

  expect @real.is_on_the_way(x, y, z) == (item != a and passed.has(item))
}

fn Pair.check_range_length(edit self, start: Int, end: Int) {
  expect @real.range_length(start, end) == @plain[start..end].sum(entry => entry.length)
}

fn Pair.check_offset(edit self, offset: Int) {
  found = @real.at_offset(offset)
  expect found == @plain_spot(offset)
  if found is some(spot) {
    expect @real.offset_of_point(spot.item.handle, spot.point) == offset
  }
}

fn Pair.check_point(edit self, number: Int, pick: u64) {
  handle = @handles[number]
  position = @plain_position(number) else {
    expect @real.offset_of(handle) is none and @real.length_of(handle) is none
    expect @real.offset_of_point(handle, 0) fails :no_such_item
    return
  }

  length = @plain[position].length
  point = Int(pick % u64(length + 2)) - 1
  if 0 <= point < length {
    spot = @real.at_offset(@real.offset_of_point(handle, point))
    expect spot?.item == @plain_item(position) and spot?.point == point
  } else {
    expect @real.offset_of_point(handle, point) fails :out_of_range
  }

  expect @real.offset_of(handle) == @plain_offset(position)
}

// This doesn't reshape the tree, so it can't tidy away a state that the next step would trip on.
fn Pair.check_items(self) {
  var seen = 0
  @real.each((item, number) => {
    expect item == @plain_item(seen) and number == @plain[seen].number
    expect @real.length_of(item.handle) == @plain[seen].length
    seen += 1
  })

  expect seen == @plain.size and @real.size() == seen and @real.total_length() == @plain_total()
}

// This asks a copy, so it can't count a total that the next step would trip on.
fn Pair.check_offsets(self) {
  var twin = copy self, offset = 0
  for entry in @plain {
    expect twin.real.offset_of(@handles[entry.number]) == offset
    twin.check_offset(offset - 1)
    twin.check_offset(offset)
    offset += entry.length
  }
}

fn Pair.check_all(self) {
  @check_items()
  if @varies_lengths { @check_offsets() }
}

// ## Edits, which are made to both

fn Pair.reverse(edit self, start: Int, end: Int) {
  @real.reverse(start, end)
  @plain_reverse(start, end)
}

fn Pair.plain_reverse(edit self, start: Int, end: Int) {
  @plain[start..end].reverse()
  for edit entry in @plain[start..end] {
    entry.facing = if entry.facing == :forward { :backward } else { :forward }
  }
}

fn Pair.move(edit self, start: Int, end: Int, to: Int) {
  if start < to < end {
    expect @real.move(start, end, to) fails :inside_moved_range
    return
  }

  var before = List<Entry>(), after = List<Entry>()
  for position, entry in @plain {
    if start <= position < end { continue }
    if position < to { before.push(entry) } else { after.push(entry) }
  }

  expect @real.move(start, end, to) == before.size
  @plain = before + @plain[start..end] + after
}

fn Pair.rotate(edit self, start: Int, end: Int, count: Int) {
  @real.rotate(start, end, count)
  if start == end { return }
  for _ in 0..count.abs() {
    (from, to) = if count > 0 { (start, end - 1) } else { (end - 1, start) }
    entry = @plain.remove(from)
    @plain.insert(to, entry)
  }
}

fn Pair.insert(edit self, position: Int, facing: Facing, length: Int) {
  number = @handles.size
  if length < 0 or @plain_total() + length > limit {
    expect @real.insert(position, number, facing, length) fails :bad_length
    return
  }

  handle = @real.insert(position, number, facing, length)
  expect not @handles.has(handle)
  @handles.push(handle)
  @plain.insert(position, Entry { number, facing, length })
}

fn Pair.remove(edit self, number: Int) {
  expect @real.remove(@handles[number]) == @plain_position(number).map(_ => number)
  @plain.retain(entry => entry.number != number)
}

fn Pair.set_length(edit self, number: Int, length: Int) {
  handle = @handles[number]
  position = @plain_position(number) else {
    expect @real.set_length(handle, length) fails :no_such_item
    return
  }

  if length < 0 or @plain_total_without(number) + length > limit {
    expect @real.set_length(handle, length) fails :bad_length
  } else {
    @real.set_length(handle, length)
    @plain[position].length = length
  }
}

fn Pair.invert(edit self, start: Int, end: Int) {
  if start < 0 or end > @plain_total() or end < start {
    expect @real.invert(start, end) fails :out_of_range
    return
  }

  answer = @real.invert(start, end)
  if start == end {
    expect answer.is_empty()
    return
  }

  var entries = List<Entry>(), inside = List<Int>(), unseen = copy answer, low = 0
  for entry in copy @plain {
    high = low + entry.length
    edges = [low] + [start, end].filter(offset => low < offset < high) + [high]
    for k in 1..edges.size {
      (from, to) = (edges[k - 1], edges[k])
      point = if entry.facing == :forward { from - low } else { high - to }
      number = if point == 0 { entry.number } else { @adopt(unseen.remove(0), entry.number, point) }
      if start < to and from < end { inside.push(entries.size) }
      entries.push(Entry { number, facing: entry.facing, length: to - from })
    }

    low = high
  }

  expect unseen.is_empty()
  @plain = entries
  @plain_reverse(inside[0], inside[0] + inside.size)
}

// Checks a new piece, and returns its number. That replaces the value that it was given.
fn Pair.adopt(edit self, piece: Piece<Int>, source: Int, point: Int) -> Int {
  expect piece.source == @handles[source] and piece.point == point
  expect @real.get(piece.handle) == source and not @handles.has(piece.handle)
  number = @handles.size
  @handles.push(piece.handle)
  if edit @real.get(piece.handle) is some(value) { value = number }
  number
}

// ## Generated steps

type SmallSize = Int where 0 <= it <= 12

// There are many kinds of step, so they come two at a time to make the runs long enough.
type Steps = List<[Step; 2]>

fn Pair.run_all(edit self, steps: Steps) {
  for two in steps {
    for step in two {
      @run(step)
      @check_all()
    }
  }
}

test "a sequence agrees with a plain list" (size: SmallSize, steps: Steps) {
  var pair = Pair.new(size)
  pair.run_all(steps)
}

test "it agrees when the items have lengths" (size: SmallSize, steps: Steps) {
  var pair = Pair.new(size, varies_lengths: true)
  pair.run_all(steps)
}

// A short range in a run that was just looked at is rearranged in place, so small sequences
// seldom reach the tree. This one is large enough to need both ways.
test "it agrees when there are a few hundred items" (steps: Steps) {
  var pair = Pair.new(200)
  pair.run_all(steps)
}

test "reversing any range twice restores order and facing" (size: SmallSize, steps: Steps) {
  var pair = Pair.new(size)
  pair.run_all(steps)
  for end in 0..=pair.plain.size {
    for start in 0..=end {
      pair.real.reverse(start, end)
      pair.real.reverse(start, end)
      pair.check_all()
    }
  }
}

// ## Long runs

test "it still agrees after a long run on a deep tree" {
  var rng = random.new(each(0..4)), pair = Pair.new(each(5, 60, 700))
  for _ in 0..40 {
    pair.run_random(edit rng, 100)
    pair.check_all()
  }
}

test "it agrees when the first length comes in the middle of a long run" {
  var rng = random.new(each(0..3)), pair = Pair.new(each(5, 60, 700))
  pair.run_random(edit rng, 200)
  pair.varies_lengths = true
  pair.check_all()
  for _ in 0..10 {
    pair.run_random(edit rng, 400)
    pair.check_all()
  }
}

test "it agrees when short edits near a lookup are mixed with long ones" {
  var rng = random.new(each(0..3)), pair = Pair.new(each(150, 900))
  longest = each(6, 70)
  for _ in 0..300 {
    pair.run_random(edit rng, 1)
    start = rng.below(pair.plain.size)
    end = min(start + rng.below(longest), pair.plain.size)
    pair.check_locate(pair.plain[start].number)
    if rng.below(2) == 0 { pair.reverse(start, end) } else { pair.rotate(start, end, 2) }
    for position in start..=end { pair.check_at(position) }
    pair.check_locate(pair.plain[start].number)
  }

  pair.check_all()
  for number in 0..pair.handles.size { pair.check_locate(number) }
}

// Random steps never empty a sequence, but one that's lost nearly all its items makes its edits
// another way. It has to start large for what's left to be too long to rearrange in place.
test "it agrees while it shrinks to nothing and grows past its first size" {
  (varies_lengths, size, few) = each((false, 4000, 150), (true, 2000, 80))
  var rng = random.new(each(0..2)), pair = Pair.new(size, varies_lengths)
  for number in 0..size {
    pair.set_length(number, pair.length(:small(u8.wrap(number)), 0))
  }

  // It stays at each of the last few sizes for three turns.
  for turn in reverse 0..3 * few {
    pair.shrink_to(turn / 3, edit rng)
    pair.run_random(edit rng, 4)
    pair.check_all()
  }

  pair.shrink_to(0, edit rng)
  pair.check_all()
  while pair.plain.size < size + 100 {
    length = if varies_lengths { rng.below(3) } else { 1 }
    pair.insert(rng.below(pair.plain.size + 1), :backward, length)
    if varies_lengths { pair.check_offset(rng.below(2 * pair.plain.size + 1)) }
    if pair.plain.size < few or pair.plain.size > size { pair.run_random(edit rng, 1) }
  }

  pair.check_all()
}

fn Pair.shrink_to(edit self, size: Int, edit rng: random.Rng) {
  while @plain.size > size { @remove(@plain[rng.below(@plain.size)].number) }
}

// Where items were removed first, the pieces take their memory.
test "it agrees in a long run that's largely inversions" {
  (size, kept) = each((5, 5), (700, 700), (2000, 20))
  var rng = random.new(each(0..2)), pair = Pair.new(size, varies_lengths: true)
  for number in kept..size { pair.remove(number) }
  for number in 0..kept { pair.set_length(number, number % 50) }
  for _ in 0..5 {
    for _ in 0..100 {
      pair.run(:invert(rng.next(), rng.next()))
      pair.run_random(edit rng, rng.below(4))
    }

    pair.check_all()
  }
}

// ## Every small inversion

// The values of the bases from first to last, and which way each faces.
fn bases(edit row: Sequence<Int>) -> List<(Int?, Facing)> {
  List.filled_by(row.total_length(), offset => {
    spot = row.at_offset(offset) else panic("it's below the total")
    (row.get(spot.item.handle), spot.item.facing)
  })
}

test "every inversion of three short items agrees, and a second one puts each base back" {
  var first = Pair.new(0, varies_lengths: true)
  for position in 0..3 { first.insert(position, each(Facing.all), each(0, 1, 3)) }

  total = first.plain_total()
  for start in -1..=total + 1 {
    for end in -1..=total + 1 {
      var pair = copy first
      pair.invert(start, end)
      pair.check_all()
      if not 0 <= start <= end <= total { continue }

      var twice = copy first.real
      _ = twice.invert(start, end)
      expect twice.invert(start, end).is_empty() and bases(edit twice) == bases(edit first.real)
    }
  }
}
