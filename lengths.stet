// Gives an order's items their lengths, and turns positions into offsets and back.
//
// While every length is 1, an offset is just a position, so nothing is stored. The first length
// that isn't 1 makes a Ruler, and the order keeps that for good.
part of order

// The stored lengths: that of each number, their running sums in the list's order, and their total.
type Ruler { lengths: List<Int>, sums: Sums, total: Int }

// Works the running sums out afresh, for a list that's in a new order.
inline fn Ruler.follow(edit self, items: [Signed]) {
  layout.sum_lengths(items, @lengths, edit @sums)
}

// A parked number's length is 0, and with no ruler every other is 1. That isn't so partway through
// an insert or a removal.
pub spec fn Order.has_settled_lengths(self) -> Bool {
  @lengths.size == @places.size and every id, length in @lengths {
    if @is_parked(id) { length == 0 } else { @ruler is not none or length == 1 }
  }
}

// The lengths once a number has this one. It's added if it's the next number.
pub spec fn with_length(lengths: [Int], id: Int, length: Int) -> List<Int> {
  if 0 <= id < lengths.size { lengths.with_item_at(id, length) } else { lengths + [length] }
}

// The sum of the lengths of the items before a position.
pub spec fn Order.length_before(self, position: Int) -> Int {
  offset_in(@places, @lengths, position)
}

pub inline fn Order.length_of(self, id: Id) -> Int {
  proved require @is_valid() and @has_settled_lengths() and id < @places.size and not @is_parked(id)
  claim result == @lengths[id]

  if @ruler is some(ruler) { ruler.lengths[id] } else { 1 }
}

pub inline fn Order.total_length(self) -> Int {
  if @ruler is some(ruler) { ruler.total } else { @size }
}

pub fn Order.set_length(edit self, id: Id, length: Int) {
  proved require @is_valid() and id < @places.size and not @is_parked(id)
  proved require @has_settled_lengths() and length >= 0
  claim @is_valid() and @size == old @size and @places == old @places
  claim @has_settled_lengths() and @lengths == with_length(old @lengths, id, length)
  claim @total_length() == old @total_length() - old @lengths[id] + length

  if length == @length_of(id) { return }
  @prepare_for(length)
  @store_length(id, length)
}

// Makes the ruler, if an item is about to have a length that needs one.
inline fn Order.prepare_for(edit self, length: Int) {
  if length != 1 and @ruler is none { @make_ruler() }
}

// This takes linear time, but only once.
fn Order.make_ruler(edit self) {
  proved require @is_valid() and @has_settled_lengths() and @ruler is none
  claim @is_valid() and @ruler is not none and @total_length() == @size

  proof no_position_is_shared(self)
  var lengths = List.filled(@items.size, 0)
  @each((position, id) => {
    invariant are_ones_before(position, lengths, @places)

    lengths[id.number()] = 1
  })

  proof ones_add_up_to_size(@places, lengths, @size)
  var ruler = Ruler { lengths, sums: Sums.new(), total: @size }
  ruler.follow(@items)
  @ruler = ruler
}

// Gives a length to the number that's just been put at the end of the list.
inline fn Order.push_length(edit self, length: Int) {
  proved require @tree.is_sound() and length >= 0
  proved require if @ruler is some(ruler) {
    @tree.has_totals_of(ruler.sums.numbers) and ruler.sums.numbers.size >= @tree.size
  }

  if edit @ruler is some(ruler) {
    proof {
      pushing_keeps_totals(@tree, ruler.sums.numbers, length)
      pushing_keeps_sums(ruler.lengths, length)
    }

    ruler.lengths.push(length)
    ruler.sums.push(length)
    ruler.total += length
  }

  @lengths = proof_only(@lengths + [length])
}

// Changes a number's length. With no ruler, that's only from 0 to 1 or back, as it comes or goes.
inline fn Order.store_length(edit self, id: Id, length: Int) {
  proved require @is_valid() and id < @places.size and length >= 0
  claim @is_valid() and @size == old @size and @places == old @places
  claim @lengths == with_length(old @lengths, id, length)
  claim @has_added_to_total(old self, length - old @lengths[id])

  if @ruler is none {
    @lengths = proof_only(with_length(@lengths, id, length))
  } else {
    @store_in_ruler(id, length)
  }
}

// This is apart from `store_length` so that it isn't copied into every insert and removal.
fn Order.store_in_ruler(edit self, id: Id, length: Int) {
  proved require @is_valid() and @ruler is not none and id < @places.size and length >= 0
  claim @is_valid() and @size == old @size and @places == old @places
  claim @lengths == with_length(old @lengths, id, length)
  claim @has_added_to_total(old self, length - old @lengths[id])

  @catch_up_for(id)
  prove leads_back(@indexes, @items, id)
  proof changing_shifts_sums(@lengths, id, length)
  index = @indexes[id].number()
  @tree.forget_length(index)
  if edit @ruler is some(ruler) { ruler.set(id, index, length) }
  @lengths = proof_only(with_length(@lengths, id, length))
}

// Changes the length of a number, which is at this index of the list.
inline fn Ruler.set(edit self, id: Id, index: Size, length: Int) {
  change = length - @lengths[id]
  @sums.add(index, change)
  @lengths[id] = length
  @total += change
}

// Returns the total length of the items before a position, which may be the size.
pub fn Order.offset_at(edit self, position: Int) -> Int {
  require 0 <= position <= @size
  proved require @is_valid() and @has_settled_lengths()
  claim @is_valid() and @has_same_items_as(old self) and @places == old @places
  claim result == @length_before(position)

  proof offsets_add_up(self)
  if position == @size { return @total_length() }
  @catch_up_to_measure()
  ruler = @ruler else return position
  proof listing_keeps_offset(self, ruler, position)
  @tree.offset_at(position, ruler.sums)
}

// Returns the position of the item that covers an offset, and how far past that item's own offset
// it is.
pub fn Order.position_at(edit self, offset: Int) -> (Int, Int) {
  require 0 <= offset < @total_length()
  proved require @is_valid() and @has_settled_lengths()
  claim @is_valid() and @has_same_items_as(old self) and @places == old @places
  claim is_found(@places, @lengths, offset, result) and result.0 < @size

  proof offsets_add_up(self)
  @catch_up_to_measure()
  ruler = @ruler else return (offset, 0)
  proof listing_keeps_total(self, ruler)
  found = @tree.position_at(offset, ruler.sums)
  proof {
    listing_keeps_offset(self, ruler, found.0)
    listing_keeps_offset(self, ruler, found.0 + 1)

    // The parked items begin at the total, so the one that's found isn't among them.
    if found.0 >= @size { offsets_rise(@places, @lengths, @size, found.0) }
  }

  found
}

// With no ruler the tree isn't asked about offsets, so an edit can go on waiting.
inline fn Order.catch_up_to_measure(edit self) {
  if @ruler is not none and @pending is not :nothing { @catch_up() }
}
