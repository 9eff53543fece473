// Why the lengths, their running sums and the tree's totals go on agreeing.
part of order

spec fn Order.has_right_lengths(self) -> Bool {
  if not @keeps_lengths {
    return @lengths.is_empty() and @sums.numbers.is_empty() and @tree.has_no_totals()
  }

  @lengths.size == @items.size
    and are_lengths(@lengths)
    and are_listed(@lengths, @sums.numbers, @items)
    and @tree.has_totals_of(@sums.numbers)
    and @total == sum_before(@lengths, @lengths.size)
}

// The items before a position have length 1, and the others 0.
spec fn are_ones_before(position: Int, lengths: [Int], places: [Place]) -> Bool {
  lengths.size == places.size
    and every id, length in lengths { length == Int(places[id].position < position) }
}

proof fn ones_add_up_to_size(places: [Place], lengths: [Int], size: Int) {
  require is_arrangement(places), 0 <= size <= places.size, are_ones_before(size, lengths, places)
  claim sum_before(lengths, lengths.size) == size

  ones = range_list(0, places.size).map(_ => 1)
  ones_count_positions(places, ones, size)
}

// Adding up the lengths by index gives the same offset as adding them up by number.
proof fn listing_keeps_offset(order: Order, position: Int) {
  require order.is_valid(), order.pending is :nothing, order.keeps_lengths, position >= 0
  decreases position
  claim offset_in(order.tree.places, order.sums.numbers, position)
    == offset_in(order.places, order.lengths, position)

  no_position_is_shared(order)
  if position == 0 { return }

  listing_keeps_offset(order, position - 1)
  if order.tree.places.find_where(place => place.position == position - 1) is some(index) {
    passes_index(order.tree.places, order.sums.numbers, index)
    passes_index(order.places, order.lengths, order.items[index].number())
  } else {
    prove every id, place in order.places { place.position != position - 1 } by {
      prove leads_back(order.indexes, order.items, id)
    }

    passes_nothing(order.tree.places, order.sums.numbers, position - 1)
    passes_nothing(order.places, order.lengths, position - 1)
  }
}

proof fn listing_keeps_total(order: Order) {
  require order.is_valid(), order.pending is :nothing, order.keeps_lengths
  claim sum_before(order.sums.numbers, order.tree.size) == order.total

  no_position_is_shared(order)
  listing_keeps_offset(order, order.tree.size)
  offsets_end_at_total(order.tree.places, order.sums.numbers, order.tree.size)
  offsets_end_at_total(order.places, order.lengths, order.tree.size)
}

// The offsets start at 0, each item adds its length, and they end at the total.
pub proof fn offsets_add_up(order: Order) {
  require order.is_valid(), order.has_no_parked_lengths()
  claim order.length_before(0) == 0 and order.length_before(order.size) == order.total_length()
  claim every id, place in order.places {
    order.length_at(id) >= 0
      and order.length_before(place.position + 1)
        == order.length_before(place.position) + order.length_at(id)
  } by {
    passes_index(order.places, order.all_lengths(), id)
  }

  claim if not order.keeps_lengths {
    every position in 0..=order.size { order.length_before(position) == position }
  }

  no_position_is_shared(order)
  if not order.keeps_lengths {
    prove every position in 0..=order.size { order.length_before(position) == position } by {
      ones_count_positions(order.places, order.all_lengths(), position)
    }
  }
}

pub proof fn offsets_never_fall(order: Order, start: Int, end: Int) {
  require order.is_valid(), start <= end
  claim order.length_before(start) <= order.length_before(end)
}
