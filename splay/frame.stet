// The arithmetic of positions and facings.
//
// Every node of the tree has its own point of view. It stands in a gap between two items, and looks
// one way. The items in front of it are at 0, 1, 2 and so on, and those behind it at -1, -2, -3.

// 0 leaves things as they are, and -1 turns them around. So `position ^ flip` is where an item is
// after the flip, and `a ^ b` is one flip after another, with no branch for either.
pub type Flip = i32 where -1 <= it <= 0

// What `number ^ flip` is, in plain arithmetic.
pub spec fn turned(number: Int, flip: Flip) -> Int {
  if flip == 0 { number } else { -1 - number }
}

// What `first ^ second` is.
pub spec fn both(first: Flip, second: Flip) -> Flip {
  if first == second { 0 } else { -1 }
}

// A number that isn't negative, and a flip, in one word. A flip inverts its bits.
pub type Signed = distinct i32

pub fn Signed.new(number: i32, flip: Flip) -> Signed {
  claim if number >= 0 { result.number() == number and result.flip() == flip }

  Signed(number ^ flip)
}

pub fn Signed.flip(self) -> Flip { i32(self) >> 31 }

pub fn Signed.number(self) -> i32 {
  claim result >= 0

  i32(self) ^ @flip()
}

pub fn Signed.flipped(self, flip: Flip) -> Signed {
  claim result.number() == @number() and result.flip() == both(@flip(), flip)

  Signed(i32(self) ^ flip)
}

// An item as one node sees it. The flip says whether that node looks toward the sequence's front.
pub data View { position: i32, flip: Flip }

// A node as its parent sees it: how many positions ahead it stands, and whether it looks the other
// way. A node stores only this, so changing one frame shifts or reverses everything below it.
pub data Frame { shift: i32, flip: Flip }

// Takes the parent's view of an item, and returns the child's.
pub fn Frame.inward(self, outer: View) -> View {
  claim result.position == turned(outer.position - @shift, @flip)
  claim result.flip == both(outer.flip, @flip)

  View { position: (outer.position - @shift) ^ @flip, flip: outer.flip ^ @flip }
}

// Takes the child's view of an item, and returns the parent's.
pub fn Frame.outward(self, inner: View) -> View {
  claim @inward(result) == inner
  claim result.position == turned(inner.position, @flip) + @shift
  claim result.flip == both(inner.flip, @flip)

  View { position: (inner.position ^ @flip) + @shift, flip: inner.flip ^ @flip }
}

// Returns the frame that a child must have, if it and its parent see the same item in these ways.
pub fn Frame.between(outer: View, inner: View) -> Frame {
  claim result.inward(outer) == inner
  claim result.flip == both(outer.flip, inner.flip)
  claim result.shift == outer.position - turned(inner.position, result.flip)

  flip = outer.flip ^ inner.flip
  Frame { shift: outer.position - (inner.position ^ flip), flip }
}

// Returns the frame that reverses a child which holds the `size` items just behind its parent.
pub fn Frame.mirrored(self, size: i32) -> Frame {
  proved require size >= 0 and -size <= @shift <= 0
  claim result.shift == -size - @shift and result.flip != @flip

  Frame { shift: -size - @shift, flip: ~@flip }
}
