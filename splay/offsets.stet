// What an offset is, in the words that the claims are written in.
import ../sums { sum_before }
import ./frame { Flip, turned }
import ./places { Place, is_arrangement }

// The sum of the lengths of those indexes whose positions are before this one.
pub spec fn offset_in(places: [Place], lengths: [Int], position: Int) -> Int {
  offset_among(places.size, places, lengths, position)
}

// The same, for just the first `count` indexes.
spec fn offset_among(count: Int, places: [Place], lengths: [Int], position: Int) -> Int {
  if not 0 < count <= places.size { return 0 }
  offset_among(count - 1, places, lengths, position)
    + if places[count - 1].position < position and count <= lengths.size {
      lengths[count - 1]
    } else {
      0
    }
}

pub spec fn are_lengths(lengths: [Int]) -> Bool {
  every length in lengths { length >= 0 }
}

// Passing an index adds its length.
pub proof fn passes_index(places: [Place], lengths: [Int], index: Int) {
  spec position = places[index].position

  require is_arrangement(places), 0 <= index < places.size <= lengths.size

  claim offset_in(places, lengths, position + 1)
    == offset_in(places, lengths, position) + lengths[index]
}

pub proof fn passes_nothing(places: [Place], lengths: [Int], position: Int) {
  require every place in places { place.position != position }
  claim offset_in(places, lengths, position + 1) == offset_in(places, lengths, position)
}

pub proof fn offsets_rise(places: [Place], lengths: [Int], start: Int, end: Int) {
  require are_lengths(lengths), start <= end
  claim offset_in(places, lengths, start) <= offset_in(places, lengths, end)
}

pub proof fn offsets_start_at_zero(places: [Place], lengths: [Int], position: Int) {
  require every place in places { place.position >= position }
  claim offset_in(places, lengths, position) == 0
}

pub proof fn offsets_end_at_total(places: [Place], lengths: [Int], position: Int) {
  require places.size <= lengths.size
  require every index, place in places { place.position < position or lengths[index] == 0 }
  claim offset_in(places, lengths, position) == sum_before(lengths, places.size)
}

// Indexes that lie side by side from a gap, in either direction, take up their running sum.
pub proof fn passes_run(
  places: [Place],
  lengths: [Int],
  start: Int,
  end: Int,
  gap: Int,
  flip: Flip,
) {
  require is_arrangement(places), 0 <= start <= end <= places.size <= lengths.size
  require every index in start..end { places[index].position == gap + turned(index - start, flip) }
  decreases end
  claim sum_before(lengths, end) - sum_before(lengths, start)
    == if flip == 0 {
      offset_in(places, lengths, gap + (end - start)) - offset_in(places, lengths, gap)
    } else {
      offset_in(places, lengths, gap) - offset_in(places, lengths, gap - (end - start))
    }

  if start == end { return }
  passes_run(places, lengths, start, end - 1, gap, flip)
  passes_index(places, lengths, end - 1)
}

// A range of positions, with all that's needed to say how long it is.
pub spec data Span { places: List<Place>, lengths: List<Int>, start: Int, end: Int }

pub spec fn Span.length(self) -> Int {
  offset_in(@places, @lengths, @end) - offset_in(@places, @lengths, @start)
}

// How much an index adds to that.
pub spec fn Span.share_of(self, index: Int) -> Int {
  if 0 <= index < min(@places.size, @lengths.size) and @start <= @places[index].position < @end {
    @lengths[index]
  } else {
    0
  }
}

pub proof fn same_shares_same_length(before: Span, after: Span) {
  require before.start <= before.end,
    after.start <= after.end,
    before.places.size <= after.places.size
  require every index in 0..after.places.size { after.share_of(index) == before.share_of(index) }
  claim after.length() == before.length()
}

// If every length is 1, an offset is a position.
pub proof fn ones_count_positions(places: [Place], ones: [Int], position: Int) {
  require is_arrangement(places), 0 <= position <= places.size == ones.size
  require every length in ones { length == 1 }
  claim offset_in(places, ones, position) == position

  prove every count in 0..=ones.size { sum_before(ones, count) == count }

  ones_are_no_longer(places, ones, 0, position)
  ones_are_no_longer(places, ones, position, places.size)
}

proof fn ones_are_no_longer(places: [Place], ones: [Int], start: Int, end: Int) {
  require is_arrangement(places), start <= end, places.size == ones.size
  require every length in ones { length == 1 }
  decreases end - start
  claim offset_in(places, ones, end) - offset_in(places, ones, start) <= end - start

  if start == end { return }
  ones_are_no_longer(places, ones, start, end - 1)
  if places.find_where(place => place.position == end - 1) is some(index) {
    passes_index(places, ones, index)
  } else {
    passes_nothing(places, ones, end - 1)
  }
}
