// Why the list, its indexes and the tree go on agreeing.
part of order

// Where each index would be once an edit was made.
spec fn Edit.applied_to(self, places: [Place]) -> List<Place> {
  match self {
    :reverse(start, end) => after_reversal(places, start, end)
    :exchange(start, middle, end) => after_exchange(places, start, middle, end)
    :insert(start, end) => after_insert(places, start, max(end - start, 0))
  }
}

spec fn Edit.suits(self, size: Int) -> Bool {
  match self {
    :reverse(start, end) => 0 <= start < end <= size
    :exchange(start, middle, end) => 0 <= start < middle < end <= size
    :insert(start, end) => 0 <= start <= size and start < end
  }
}

// Where each index will be once any edit that's waiting has been made.
spec fn Order.index_places(self) -> List<Place> {
  if @pending is :apply(change) { change.applied_to(@tree.places) } else { @tree.places }
}

spec fn are_inverse(items: [Signed], indexes: [Signed]) -> Bool {
  items.size == indexes.size
    and (every index in 0..items.size { leads_back(items, indexes, index) })
    and every id in 0..indexes.size { leads_back(indexes, items, id) }
}

// Each item is where its index is, and faces as the list and the tree say between them.
spec fn follow_indexes(places: [Place], items: [Signed], index_places: [Place]) -> Bool {
  places.size == items.size == index_places.size and every index, item in items {
    0 <= item.number() < places.size
      and places[item.number()].position == index_places[index].position
      and places[item.number()].flip == both(index_places[index].flip, item.flip())
  }
}

// All that `is_valid` says, except about the runs that are remembered.
spec fn Order.has_right_lists(self) -> Bool {
  @tree.is_sound()
    and (if @pending is :apply(change) { change.suits(@tree.size) })
    and @size <= @items.size
    and are_inverse(@items, @indexes)
    and follow_indexes(@places, @items, @index_places())
}

spec fn Order.is_caught_up(self) -> Bool { @is_valid() and @pending is :nothing }

// A walk leaves the lists alone, so its caller can still use an index that it read before.
spec fn Order.has_only_looked(self, before: Order) -> Bool {
  @is_valid()
    and not @has_edit_waiting()
    and @has_same_items_as(before)
    and @places == before.places
    and @items == before.items
    and @indexes == before.indexes
    and @tree.places == before.tree.places
}

pub proof fn no_position_is_shared(order: Order) {
  require order.is_valid()
  claim is_arrangement(order.places)

  items_are_arranged(order.places, order.items, order.indexes, order.index_places())
}

proof fn items_are_arranged(
  places: [Place],
  items: [Signed],
  indexes: [Signed],
  index_places: [Place],
) {
  require are_inverse(items, indexes),
    follow_indexes(places, items, index_places),
    is_arrangement(index_places)
  claim is_arrangement(places)
}

// ## Moving the list's items

proof fn moving_repeats_none(from: [Signed], indexes: [Signed], to: [Signed], moves: [Place]) {
  require are_inverse(from, indexes), is_arrangement(moves), were_moved(from, to, moves, to.size)
  claim has_no_repeats(to)
  claim every index, item in to {
    0 <= item.number() < to.size and moves[indexes[item.number()].number()].position == index
  }

  prove every index, item in to {
    0 <= item.number() < to.size and moves[indexes[item.number()].number()].position == index
  }
}

proof fn moving_loses_none(
  from: [Signed],
  old_indexes: [Signed],
  to: [Signed],
  indexes: [Signed],
  moves: [Place],
) {
  require are_inverse(from, old_indexes),
    is_arrangement(moves),
    were_moved(from, to, moves, to.size)
  require indexes.size == to.size, every index in 0..to.size { leads_back(to, indexes, index) }
  claim are_inverse(to, indexes)

  prove every id in 0..indexes.size { leads_back(indexes, to, id) }
}

proof fn flattening_keeps_places(
  places: [Place],
  from: [Signed],
  indexes: [Signed],
  to: [Signed],
  moves: [Place],
  fresh: [Place],
) {
  require are_inverse(from, indexes), is_arrangement(moves), were_moved(from, to, moves, to.size)
  require follow_indexes(places, from, moves), is_in_order(fresh), fresh.size == to.size
  claim follow_indexes(places, to, fresh)
}

// ## Edits in place

// The stretch is the part of a run that has just the positions from start to end.
spec fn is_stretch(stretch: Run, places: [Place], start: Int, end: Int) -> Bool {
  stretch.agrees_with(places)
    and stretch.begins_at(start)
    and stretch.end - stretch.start == end - start
}

// An index outside a stretch has no position in it.
proof fn stretch_has_its_range(stretch: Run, places: [Place], start: Int, end: Int) {
  require is_arrangement(places), is_stretch(stretch, places, start, end)
  claim every index, place in places {
    (start <= place.position < end) == (stretch.start <= index < stretch.end)
  }

  prove every index, place in places {
    (start <= place.position < end) == (stretch.start <= index < stretch.end)
  } by {
    prove if start <= place.position < end {
      places[turned(place.position - stretch.shift, stretch.flip)].position == place.position
    }
  }
}

// The edit of the list that has the same effect as an edit of a stretch's positions.
spec fn Edit.within(self, stretch: Run) -> Edit {
  if self is :exchange(start, middle, end)
      and 0 <= start <= middle <= end
      and 0 <= stretch.start
      and stretch.end - stretch.start == end - start {
    :exchange(
      stretch.start,
      stretch.start + if stretch.flip == 0 { middle - start } else { end - middle },
      stretch.end,
    )
  } else {
    :reverse(stretch.start, stretch.end)
  }
}

spec fn Edit.covers(self, start: Int, end: Int) -> Bool {
  match self {
    :reverse(from, to) | :exchange(from, _, to) => from == start and to == end
    else => false
  }
}

spec fn Edit.moved(self, place: Place) -> Place {
  match self {
    :reverse(start, end) => place.reversed(start, end)
    :exchange(start, middle, end) => place.exchanged(start, middle, end)
    else => place
  }
}

// Where the item at an index came from, and whether it was turned around on the way.
spec fn Edit.source_of(self, index: Int) -> Place {
  place = Place { position: index, flip: 0 }
  match self {
    :reverse(start, end) => place.reversed(start, end)
    :exchange(start, middle, end) => place.exchanged(start, start + (end - middle), end)
    else => place
  }
}

spec fn Edit.was_made(self, from: [Signed], to: [Signed]) -> Bool {
  from.size == to.size and every index, item in to {
    0 <= @source_of(index).position < from.size
      and item == from[@source_of(index).position].flipped(@source_of(index).flip)
  }
}

// Once the stretch has been indexed again, the order is valid and the edit has been made.
proof fn editing_in_place(
  before: Order,
  after: Order,
  change: Edit,
  stretch: Run,
  start: Int,
  end: Int,
) {
  require before.is_caught_up(), change.covers(start, end), change.suits(before.tree.size)
  require is_stretch(stretch, before.tree.places, start, end),
    change.within(stretch).was_made(before.items, after.items)
  require after.indexes.size == before.indexes.size,
    was_reindexed(after.items, before.indexes, after.indexes, stretch)
  claim are_inverse(after.items, after.indexes)
  claim follow_indexes(change.applied_to(before.places), after.items, before.tree.places)

  own = change.within(stretch)
  edit_in_place_is_indexed(before.items, before.indexes, after.items, after.indexes, own, stretch)
  stretch_has_its_range(stretch, before.tree.places, start, end)
  places = change.applied_to(before.places)
  prove every index, item in after.items {
    0 <= item.number() < places.size
      and places[item.number()].position == before.tree.places[index].position
      and places[item.number()].flip == both(before.tree.places[index].flip, item.flip())
  } by {
    // Each item came from an index of the old list, which had the right position for it.
    source = own.source_of(index).position
    prove item.number() == before.items[source].number()
      and before.places[item.number()].position == before.tree.places[source].position
  }
}

proof fn edit_in_place_is_indexed(
  from: [Signed],
  old_indexes: [Signed],
  to: [Signed],
  indexes: [Signed],
  change: Edit,
  stretch: Run,
) {
  require are_inverse(from, old_indexes),
    change.covers(stretch.start, stretch.end),
    change.suits(from.size),
    change.was_made(from, to)
  require indexes.size == old_indexes.size, was_reindexed(to, old_indexes, indexes, stretch)
  claim are_inverse(to, indexes)

  prove has_no_repeats(to)

  prove every id in 0..indexes.size { leads_back(indexes, to, id) } by {
    index = change.moved(Place { position: old_indexes[id].number(), flip: 0 }).position
    prove 0 <= index < to.size and change.source_of(index).position == old_indexes[id].number()
  }
}

// Each item in the stretch has been indexed, and no other has lost its index.
spec fn was_reindexed(items: [Signed], before: [Signed], after: [Signed], stretch: Run) -> Bool {
  if has_no_repeats(items) {
    every index in 0..items.size {
      if stretch.start <= index < stretch.end or leads_back(items, before, index) {
        leads_back(items, after, index)
      }
    }
  }
}
