// The words that the tree's claims are written in.
import ./frame { Flip, both }

// Where an index of the list is in the sequence, and whether it has been turned around.
pub spec data Place { position: Int, flip: Flip }

// Each index has a position of its own, and there are as many positions as indexes.
pub spec fn is_arrangement(places: [Place]) -> Bool {
  (every place in places { 0 <= place.position < places.size }) and every i in 0..places.size {
    every j in 0..places.size { i == j or places[i].position != places[j].position }
  }
}

// What each of the tree's edits does to an index that's already there.

pub spec fn Place.reversed(self, start: Int, end: Int) -> Place {
  if not start <= @position < end { return self }
  Place { position: start + end - 1 - @position, flip: both(@flip, -1) }
}

pub spec fn Place.exchanged(self, start: Int, middle: Int, end: Int) -> Place {
  if not start <= @position < end { return self }
  Place {
    ..self,
    position: @position + if @position < middle { end - middle } else { start - middle },
  }
}

pub spec fn Place.displaced(self, start: Int, count: Int) -> Place {
  if @position < start { self } else { Place { ..self, position: @position + count } }
}

pub spec fn after_reversal(places: [Place], start: Int, end: Int) -> List<Place> {
  places.map(place => place.reversed(start, end))
}

pub spec fn after_exchange(places: [Place], start: Int, middle: Int, end: Int) -> List<Place> {
  places.map(place => place.exchanged(start, middle, end))
}

// The new indexes come last in the list.
pub spec fn after_insert(places: [Place], start: Int, count: Int) -> List<Place> {
  range_list(0, places.size + count).map(index => if index < places.size {
    places[index].displaced(start, count)
  } else {
    Place { position: start + (index - places.size), flip: 0 }
  })
}

// Every index is at the position of the same number.
pub spec fn is_in_order(places: [Place]) -> Bool {
  every index, place in places { place == Place { position: index, flip: 0 } }
}

pub spec fn in_order(size: Int) -> List<Place> {
  range_list(0, size).map(position => Place { position, flip: 0 })
}

pub proof fn reversal_arranges(places: [Place], start: Int, end: Int) {
  require is_arrangement(places), 0 <= start <= end <= places.size
  claim is_arrangement(after_reversal(places, start, end))
}

pub proof fn exchange_arranges(places: [Place], start: Int, middle: Int, end: Int) {
  require is_arrangement(places), 0 <= start <= middle <= end <= places.size
  claim is_arrangement(after_exchange(places, start, middle, end))
}

pub proof fn insert_arranges(places: [Place], start: Int, count: Int) {
  require is_arrangement(places), 0 <= start <= places.size, count >= 0
  claim is_arrangement(after_insert(places, start, count))
}
