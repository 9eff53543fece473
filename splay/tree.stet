// A splay tree that keeps numbered nodes in order, each with a facing. It knows nothing of values
// or handles, and trusts its caller to pass positions and nodes that exist.
//
// A node stores only its frame as its parent sees it. Its position and facing come from resolving
// the frames on the path down to it, so no walk looks at a sibling or pushes a mark down first.
// Nothing recurses on the tree's shape, since a splay tree can be one long path.
import ./frame { Frame, mirror, origin }

// Nodes are numbered from 1.
pub type Id = u32

// A node has 31 bits for its parent's number, and an i32 for its offset.
pub const max_size = (1 << 31) - 1

// Node 0 isn't an item. It stands just before position 0 and has the root as its child, so the root
// needs no special case. As it's nobody's child, its number also stands for a missing one.
const anchor: Id = 0
const missing: Id = 0
const anchor_frame = Frame { offset: -1, is_flipped: false }

// The sides of a node as it sees them, so "ahead" of a backward node is toward position 0.
const behind = 0
const ahead = 1

type Side = Int where behind <= it <= ahead

// The flip shares a word with the parent, which keeps a node to 16 bytes and to one cache line.
type Node { children: [Id; 2] = [missing, missing], parent_and_flip: u32 = 0, offset: i32 = 0 }

fn Node.parent(self) -> Id { @parent_and_flip >> 1 }

fn Node.frame(self) -> Frame {
  Frame { offset: @offset, is_flipped: (@parent_and_flip & 1) == 1 }
}

fn Node.set_parent(edit self, parent: Id, frame: Frame) {
  claim @parent() == parent and @frame() == frame

  @parent_and_flip = parent * 2 + u32(frame.is_flipped)
  @offset = i32(frame.offset)
}

// Moves a node, and all below it, further from its parent, or nearer if the distance is negative.
fn Node.stretch(edit self, distance: Int) {
  @offset = i32(Int(@offset) + if @offset > 0 { distance } else { -distance })
}

// A node, and its frame as the user sees it: the offset is its position.
pub data Spot { id: Id, frame: Frame }

const anchor_spot = Spot { id: anchor, frame: anchor_frame }

// One of the two places where a node can have a child.
data Hook { spot: Spot, side: Side }

// The side of a node on which some other position lies.
fn side_toward(spot: Spot, position: Int) -> Side {
  Int((position > spot.frame.offset) != spot.frame.is_flipped)
}

fn hook_toward(spot: Spot, position: Int) -> Hook {
  Hook { spot, side: side_toward(spot, position) }
}

// The child may be missing, and then its frame means nothing.
inline fn child_on(nodes: [Node], hook: Hook) -> Spot {
  id = nodes[hook.spot.id].children[hook.side]
  Spot { id, frame: hook.spot.frame.resolve(nodes[id].frame()) }
}

// Takes one step down toward a position that's somewhere below the spot.
inline fn child_toward(nodes: [Node], spot: Spot, position: Int) -> Spot {
  child = child_on(nodes, hook_toward(spot, position))
  if child.id == missing { panic("every position below the size has a node") }
  child
}

// Links a child, which may be missing, so that it has the position and facing that its spot says.
inline fn hang(edit nodes: [Node], hook: Hook, child: Spot) {
  nodes[hook.spot.id].children[hook.side] = child.id
  if child.id == missing { return }
  nodes[child.id].set_parent(hook.spot.id, hook.spot.frame.view_of(child.frame))
}

pub type Tree { nodes: List<Node>, pub readonly size: Size }

// Returns a balanced tree of the nodes 1 to size, in that order and facing forward.
pub fn Tree.new(size: Size) -> Tree {
  require size <= max_size
  claim result.size == size

  var nodes = List.filled(size + 1, Node {})
  hang_balanced(edit nodes, anchor_spot, 0, size)
  Tree { nodes, size }
}

// Hangs the nodes for a range of positions below a parent.
fn hang_balanced(edit nodes: [Node], parent: Spot, low: Size, high: Size) {
  claim terminates
  decreases high - low

  if low >= high { return }
  middle = (low + high) / 2
  spot = Spot { id: Id(middle + 1), frame: origin.shifted(middle) }
  hang(edit nodes, hook_toward(parent, middle), spot)

  // allow(deep-input): each call halves the range, so it goes 32 deep at most.
  hang_balanced(edit nodes, spot, low, middle)
  hang_balanced(edit nodes, spot, middle + 1, high)
}

// Returns the node at a position.
pub fn Tree.at(edit self, position: Int) -> Spot {
  require 0 <= position < @size

  var spot = anchor_spot, depth = 0
  while spot.frame.offset != position {
    spot = child_toward(@nodes, spot, position)
    depth += 1
  }

  @splay_if_deep(position, depth)
  spot
}

// Returns a node's position and facing.
pub fn Tree.locate(edit self, id: Id) -> Frame {
  var seen = origin, current = id, depth = 0
  while current != anchor {
    seen = @nodes[current].frame().resolve(seen)
    current = @nodes[current].parent()
    depth += 1
  }

  found = anchor_frame.resolve(seen)
  @splay_if_deep(found.offset, depth)
  found
}

// A shallow lookup has cost only logarithmic time, so it needn't pay for itself with a splay, which
// takes several times as long as the lookup did.
fn Tree.splay_if_deep(edit self, position: Int, depth: Int) {
  if depth > 2 * Int(u64(@size).bit_width()) { _ = splay(edit @nodes, anchor_spot, position) }
}

// Reverses a range by gathering it into one subtree, and turning that subtree's root around.
pub fn Tree.reverse(edit self, start: Int, end: Int) {
  require 0 <= start <= end <= @size
  claim @size == old @size

  if start == end { return }
  holder = @gather(start, end)
  root = child_toward(@nodes, holder, start)
  turned = Spot { ..root, frame: mirror(start, end).resolve(root.frame) }
  hang(edit @nodes, hook_toward(holder, start), turned)
}

// Moves a range so that it begins at new_start.
pub fn Tree.move(edit self, start: Int, end: Int, new_start: Int) {
  require 0 <= start <= end <= @size, 0 <= new_start <= @size - (end - start)
  claim @size == old @size

  if start == end or start == new_start { return }
  piece = @cut(start, end)
  @paste(new_start, piece)
}

// Puts a node at a position. Its number is one that was removed, or the lowest that's never been
// used.
pub fn Tree.insert(edit self, position: Int, id: Id, is_flipped: Bool) {
  require 0 <= position <= @size, @size < max_size
  claim @size == old @size + 1

  if id == @nodes.size { @nodes.push(Node {}) } else { @nodes[id] = Node {} }
  @paste(position, Piece { root: Spot { id, frame: Frame { offset: 0, is_flipped } }, size: 1 })
}

pub fn Tree.remove(edit self, id: Id) {
  claim @size == old @size - 1

  position = @locate(id).offset
  _ = @cut(position, position + 1)
}

// A subtree that's out of the tree. Its root's offset counts from its own first node.
type Piece { root: Spot, size: Size }

fn Tree.cut(edit self, start: Int, end: Int) -> Piece {
  claim result.size == end - start and @size == old @size - result.size

  holder = @gather(start, end)
  root = child_toward(@nodes, holder, start)
  @nodes[holder.id].children[side_toward(holder, start)] = missing
  if end < @size { @nodes[holder.id].stretch(start - end) }
  @size -= end - start
  Piece { root: Spot { ..root, frame: root.frame.shifted(-start) }, size: end - start }
}

fn Tree.paste(edit self, position: Int, piece: Piece) {
  claim @size == old @size + piece.size

  var holder = @gather(position, position)
  if position < @size {
    @nodes[holder.id].stretch(piece.size)
    holder.frame = holder.frame.shifted(piece.size)
  }

  root = Spot { ..piece.root, frame: piece.root.frame.shifted(position) }
  hang(edit @nodes, hook_toward(holder, position), root)
  @size += piece.size
}

// Splays the range's neighbors to the top, so that the range is exactly one subtree. Returns the
// node that holds that subtree: the one after the range, or failing that the one before it.
fn Tree.gather(edit self, start: Int, end: Int) -> Spot {
  before = if start == 0 { anchor_spot } else { splay(edit @nodes, anchor_spot, start - 1) }
  if end == @size { before } else { splay(edit @nodes, before, end) }
}

// Starts a walk in order, which takes linear time in all and leaves the tree's shape alone.
pub fn Tree.first(self) -> Spot? { @after(anchor_spot) }

// Returns the next node in order. The tree mustn't have changed since the spot was found.
pub fn Tree.after(self, spot: Spot) -> Spot? {
  position = spot.frame.offset + 1
  if position == @size { return none }
  if @nodes[spot.id].children[side_toward(spot, position)] != missing {
    return descend(@nodes, spot, position)
  }

  var above = spot
  while above.frame.offset != position {
    if above.id == anchor { panic("the next node is below this one or above it") }
    node = @nodes[above.id]
    above = Spot { id: node.parent(), frame: above.frame.resolve(node.frame().inverse()) }
  }

  above
}

// Finds a position that's somewhere below top.
fn descend(nodes: [Node], top: Spot, position: Int) -> Spot {
  var spot = top
  while spot.frame.offset != position { spot = child_toward(nodes, spot, position) }
  spot
}

// Makes the node at a position a child of top, which it's somewhere below. No position or facing
// changes, and the nodes on the way end up about half as deep.
//
// This is the top-down splay, which takes one pass. The nodes that it passes are strung onto two
// chains, one on each side of the position, and those become the found node's subtrees.
fn splay(edit nodes: [Node], top: Spot, position: Int) -> Spot {
  var current = child_toward(nodes, top, position)
  if current.frame.offset == position { return current }

  // Until the node is found, the anchor stands in for it and holds the two chains.
  root = nodes[anchor].children[ahead]
  stand_in = Spot { id: anchor, frame: origin.shifted(position) }
  var tails = [Hook { spot: stand_in, side: behind }, Hook { spot: stand_in, side: ahead }]
  while current.frame.offset != position {
    chain = side_toward(stand_in, current.frame.offset)
    var next = child_toward(nodes, current, position)
    if next.frame.offset != position and side_toward(stand_in, next.frame.offset) == chain {
      // Two steps the same way are folded by a rotation, which keeps the cost logarithmic.
      outer = hook_toward(next, current.frame.offset)
      hang(edit nodes, hook_toward(current, position), child_on(nodes, outer))
      hang(edit nodes, outer, current)
      current = next
      next = child_toward(nodes, current, position)
    }

    hang(edit nodes, tails[chain], current)
    tails[chain] = hook_toward(current, position)
    current = next
  }

  for chain in behind..=ahead {
    hook = hook_toward(current, if chain == ahead { position + 1 } else { position - 1 })
    hang(edit nodes, tails[chain], child_on(nodes, hook))
    hang(edit nodes, hook, child_on(nodes, Hook { spot: stand_in, side: chain }))
  }

  nodes[anchor].children = [missing, root]
  hang(edit nodes, hook_toward(top, position), current)
  current
}
