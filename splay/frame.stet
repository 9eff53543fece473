// The arithmetic of positions and facings.
//
// A Frame is a point of view: where it stands, and which way it looks. A tree node stores its frame
// as its parent sees it, so changing that one frame shifts or reverses everything below the node.

pub data Frame { offset: Int, is_flipped: Bool }

// Any frame, as it sees itself.
pub const origin = Frame { offset: 0, is_flipped: false }

// Takes a frame as this one sees it, and returns it as whoever sees this one does.
pub fn Frame.resolve(self, inner: Frame) -> Frame {
  Frame {
    offset: @offset + if @is_flipped { -inner.offset } else { inner.offset },
    is_flipped: @is_flipped != inner.is_flipped,
  }
}

// Returns the other frame as this one sees it.
pub fn Frame.view_of(self, other: Frame) -> Frame {
  claim @resolve(result) == other

  distance = other.offset - @offset
  Frame {
    offset: if @is_flipped { -distance } else { distance },
    is_flipped: @is_flipped != other.is_flipped,
  }
}

pub fn Frame.shifted(self, distance: Int) -> Frame { Frame { ..self, offset: @offset + distance } }

// Given a child as its parent sees it, returns the parent as the child sees it.
pub fn Frame.inverse(self) -> Frame { @view_of(origin) }

// A path gives the same frame whether it's resolved from the top down or from the bottom up.
pub proof fn resolving_is_associative(a: Frame, b: Frame, c: Frame) {
  claim a.resolve(b.resolve(c)) == a.resolve(b).resolve(c)
}

// The frame that, resolved against any other in start..end, gives its place once that's reversed.
pub fn mirror(start: Int, end: Int) -> Frame { Frame { offset: start + end - 1, is_flipped: true } }

pub proof fn mirroring_reverses(start: Int, end: Int, item: Frame) {
  claim mirror(start, end).resolve(item).offset - start == end - 1 - item.offset
  claim mirror(start, end).resolve(item).is_flipped != item.is_flipped
  claim mirror(start, end).resolve(mirror(start, end).resolve(item)) == item
}
