// Why the lengths, their running sums and the tree's totals go on agreeing.
part of order

spec fn Order.has_right_lengths(self) -> Bool {
  @lengths.size == @items.size
    and are_lengths(@lengths)
    and if @ruler is some(ruler) {
      ruler.lengths == @lengths
        and are_listed(@lengths, ruler.sums.numbers, @items)
        and @tree.has_totals_of(ruler.sums.numbers)
        and ruler.total == sum_before(@lengths, @lengths.size)
    } else {
      @tree.has_no_totals()
    }
}

// The two both have a ruler or both have none, and any total has gone up by this much.
spec fn Order.has_added_to_total(self, before: Order, change: Int) -> Bool {
  if before.ruler is some(was) {
    @ruler is some(ruler) and ruler.total == was.total + change
  } else {
    @ruler is none
  }
}

// The items before a position have length 1, and the others 0.
spec fn are_ones_before(position: Int, lengths: [Int], places: [Place]) -> Bool {
  lengths.size == places.size
    and every id, length in lengths { length == Int(places[id].position < position) }
}

proof fn ones_add_up_to_size(places: [Place], lengths: [Int], size: Int) {
  require is_arrangement(places), 0 <= size <= places.size, are_ones_before(size, lengths, places)
  claim sum_before(lengths, lengths.size) == size

  ones_before_count_positions(places, lengths, size, size)
}

// What lies beyond a position makes no difference to its offset.
proof fn ones_before_count_positions(places: [Place], lengths: [Int], size: Int, position: Int) {
  require is_arrangement(places), 0 <= position <= size <= places.size
  require are_ones_before(size, lengths, places)
  claim offset_in(places, lengths, position) == position

  ones = range_list(0, places.size).map(_ => 1)
  ones_count_positions(places, ones, position)
}

// Adding up the lengths by index gives the same offset as adding them up by number.
proof fn listing_keeps_offset(order: Order, ruler: Ruler, position: Int) {
  require order.is_valid(),
    order.pending is :nothing,
    identical(order.ruler, some(ruler)),
    position >= 0
  decreases position
  claim offset_in(order.tree.places, ruler.sums.numbers, position)
    == offset_in(order.places, order.lengths, position)

  no_position_is_shared(order)
  if position == 0 { return }

  listing_keeps_offset(order, ruler, position - 1)
  if order.tree.places.find_where(place => place.position == position - 1) is some(index) {
    passes_index(order.tree.places, ruler.sums.numbers, index)
    passes_index(order.places, order.lengths, order.items[index].number())
  } else {
    prove every id, place in order.places { place.position != position - 1 } by {
      prove leads_back(order.indexes, order.items, id)
    }

    passes_nothing(order.tree.places, ruler.sums.numbers, position - 1)
    passes_nothing(order.places, order.lengths, position - 1)
  }
}

proof fn listing_keeps_total(order: Order, ruler: Ruler) {
  require order.is_valid(), order.pending is :nothing, identical(order.ruler, some(ruler))
  claim sum_before(ruler.sums.numbers, order.tree.size) == ruler.total

  no_position_is_shared(order)
  listing_keeps_offset(order, ruler, order.tree.size)
  offsets_end_at_total(order.tree.places, ruler.sums.numbers, order.tree.size)
  offsets_end_at_total(order.places, order.lengths, order.tree.size)
}

// The offsets start at 0, each item adds its length, and they end at the total.
pub proof fn offsets_add_up(order: Order) {
  require order.is_valid(), order.has_settled_lengths()
  claim order.length_before(0) == 0 and order.length_before(order.size) == order.total_length()
  claim every id, place in order.places {
    order.lengths[id] >= 0
      and order.length_before(place.position + 1)
        == order.length_before(place.position) + order.lengths[id]
  } by {
    passes_index(order.places, order.lengths, id)
  }

  claim if order.ruler is none {
    every position in 0..=order.size { order.length_before(position) == position }
  }

  no_position_is_shared(order)
  if order.ruler is none {
    prove every position in 0..=order.size { order.length_before(position) == position } by {
      ones_before_count_positions(order.places, order.lengths, order.size, position)
    }
  }
}

pub proof fn offsets_never_fall(order: Order, start: Int, end: Int) {
  require order.is_valid(), start <= end
  claim order.length_before(start) <= order.length_before(end)
}
