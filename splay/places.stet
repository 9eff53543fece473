// The words that the tree's claims are written in.
import ./frame { Flip }

// Where an index of the list is in the sequence, and whether it has been turned around.
pub spec data Place { position: Int, flip: Flip }

// Each index has a position of its own, and there are as many positions as indexes.
pub spec fn is_arrangement(places: [Place]) -> Bool {
  (every place in places { 0 <= place.position < places.size }) and every i in 0..places.size {
    every j in 0..places.size { i == j or places[i].position != places[j].position }
  }
}
