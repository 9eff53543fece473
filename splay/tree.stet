// A splay tree that says how a list has been rearranged, without touching the list. It turns a
// position in the sequence into an index in the list, and back.
//
// Each leaf is a run: a stretch of the list that no edit has divided yet. Each other node is a
// fork, which stands in the gap between two runs. A node stores only its frame as its parent sees
// it, so no walk looks at a sibling or pushes a mark down first. Nothing recurses, since a splay
// tree can be one long path.
import ../sums { Sums, sum_before, sums_rise }
import ./frame { Flip, Frame, Signed, View, both, turned }
import ./offsets {
  Span, are_lengths, offset_in, offsets_start_at_zero, passes_run, same_shares_same_length,
}
import ./places {
  Place, after_exchange, after_insert, after_reversal, exchange_arranges, insert_arranges,
  is_arrangement, is_in_order, reversal_arranges,
}

part totals, proofs/shape, proofs/catalog, proofs/splaying, proofs/editing, proofs/totals

// Forks have even numbers, and runs have odd ones.
type Id = i32

fn is_run(id: Id) -> Bool {
  claim if id >= 0 { result == (id % 2 == 1) }

  (id & 1) == 1
}

// The anchor sees positions as the user does. It has the root ahead of it, so the root needs no
// special case.
const anchor: Id = 0

// The sides of a node as it sees them, so "ahead" of a flipped node is toward position 0.
const behind = 0
const ahead = 1

type Side = Int where behind <= it <= ahead

fn side_of(view: View) -> Side { Int(view.position >= 0) }

// The sides of a node that are toward the sequence's front and its back. A flip is 0 or -1, so
// arithmetic picks them, with no branch to mispredict.
fn front_side(view: View) -> Side {
  claim result == if view.flip == 0 { behind } else { ahead }

  -view.flip
}

fn back_side(view: View) -> Side {
  claim result == if view.flip == 0 { ahead } else { behind }

  1 + view.flip
}

// A fork's links are its children. A run has none, so it keeps its start and end in the list there.
// With the flip sharing a word with the parent, a node is 16 bytes, and in one cache line.
type Node { links: [i32; 2] = [0, 0], parent_and_flip: Signed = Signed.new(0, 0), shift: i32 = 0 }

fn Node.start(self) -> Int { @links[0] }

fn Node.end(self) -> Int { @links[1] }

fn Node.frame(self) -> Frame { Frame { shift: @shift, flip: @parent_and_flip.flip() } }

fn Node.parent(self) -> Id { @parent_and_flip.number() }

inline fn Node.set_parent(edit self, parent: Id, frame: Frame) {
  claim if parent >= 0 { @parent() == parent and @frame() == frame }
  claim @links == old @links

  @parent_and_flip = Signed.new(parent, frame.flip)
  @shift = frame.shift
}

// A node, and its view of the item that a walk is about.
data Viewer { id: Id, view: View }

fn viewer_of(id: Id, position: Int) -> Viewer {
  Viewer { id, view: View { position: i32(position), flip: 0 } }
}

// One of the two places where a fork has a child.
data Hook { viewer: Viewer, side: Side }

fn hook_toward(viewer: Viewer) -> Hook { Hook { viewer, side: side_of(viewer.view) } }

fn hook_away(viewer: Viewer) -> Hook { Hook { viewer, side: 1 - side_of(viewer.view) } }

inline fn child_on(nodes: [Node], hook: Hook) -> Viewer {
  claim is_child_on(nodes, hook, result)

  id = nodes[hook.viewer.id].links[hook.side]
  Viewer { id, view: nodes[id].frame().inward(hook.viewer.view) }
}

// Starts to read both children before it's known which is wanted.
inline fn prefetch_children(nodes: [Node], fork: Id) {
  for child in nodes[fork].links { nodes.prefetch(child) }
}

// Links a child so that it keeps its view.
inline fn hang(edit nodes: [Node], hook: Hook, child: Viewer) {
  claim was_hung(old nodes, nodes, hook, child)

  nodes[hook.viewer.id].links[hook.side] = child.id
  nodes[child.id].set_parent(hook.viewer.id, Frame.between(hook.viewer.view, child.view))
}

// A run's indexes, and the frame that takes them to their positions.
pub data Run { start: Int, end: Int, shift: Int, flip: Flip }

pub fn Run.size(self) -> Int { @end - @start }

pub fn Run.has(self, index: Int) -> Bool { @start <= index < @end }

pub fn Run.index_at(self, position: Int) -> Int {
  claim result == turned(position - @shift, @flip)

  (position - @shift) ^ @flip
}

pub fn Run.position_of(self, index: Int) -> Int {
  claim result == turned(index, @flip) + @shift

  (index ^ @flip) + @shift
}

// The run isn't empty, and its first item in the sequence is at this position.
pub spec fn Run.begins_at(self, position: Int) -> Bool {
  @start < @end and position == if @flip == 0 { @shift + @start } else { @shift - @end }
}

// The run is right about the place of each index that it has.
pub spec fn Run.agrees_with(self, places: [Place]) -> Bool {
  0 <= @start <= @end <= places.size and every index in @start..@end {
    places[index] == Place { position: turned(index, @flip) + @shift, flip: @flip }
  }
}

// Returns an index's position, and its flip once the run's is added.
pub fn Run.place_of(self, index: Signed) -> Signed {
  spec position = turned(index.number(), @flip) + @shift
  claim if position >= 0 {
    result.number() == position and result.flip() == both(index.flip(), @flip)
  }

  Signed.new(i32(@position_of(index.number())), index.flip() ^ @flip)
}

// Takes a run's node and its view of the item at a position.
inline fn run_seen(node: Node, view: View, position: Int) -> Run {
  claim result.start == node.links[0] and result.end == node.links[1] and result.flip == view.flip
  claim result.shift == position - turned(node.links[0] + view.position, view.flip)

  shift = position - ((node.start() + view.position) ^ view.flip)
  Run { start: node.start(), end: node.end(), shift, flip: view.flip }
}

const block_bits = 5
const block_size = 1 << block_bits

fn blocks_for(indexes: Int) -> Int { (indexes + block_size - 1) >> block_bits }

pub type Tree {
  nodes: List<Node> = [],

  // A splay always builds a new fork on this node. If the fork was there already, that's the next.
  spare_fork: Id = 0,

  // These two find the run of an index: the run of each block's first index, and for each run (at
  // half its number), the one that follows it in the list.
  first_runs: List<Id> = [],
  next_runs: List<Id> = [],

  // The total length below each node, if it's known. It's empty until an offset is asked for.
  totals: List<Int> = [],

  pub readonly size: Size = 0,

  // Only the proofs have these: the place of each index, and the stance and extent of each node.
  pub readonly places: ProofOnly<List<Place>> = proof_only([]),
  stances: ProofOnly<List<Stance>> = proof_only([]),
  extents: ProofOnly<List<Extent>> = proof_only([]),
}

// The nodes and the lists of runs put every index where `places` says that it is.
pub spec fn Tree.is_sound(self) -> Bool {
  @places.size == @size
    and is_arrangement(@places)
    and @shape().is_linked()
    and @shape().is_at_rest()
    and @extents[anchor].high == @size + 1
    and @catalog().is_right()
    and puts_in_places(@stances, @places)
}

pub fn Tree.new(size: Size) -> Tree {
  claim result.size == size and result.is_sound() and is_in_order(result.places)
  claim result.has_no_totals()

  var tree = Tree {}
  tree.reset(size)
  tree
}

// Starts again, with every position equal to its index.
pub fn Tree.reset(edit self, size: Size) {
  claim @size == size and @is_sound() and is_in_order(@places) and @has_no_totals()

  @nodes.clear()
  @first_runs.clear()
  @next_runs.clear()
  @totals.clear()
  @size = 0

  // An empty run stands before the first fork and after the last, so the ends aren't special cases.
  (first, last) = (@add_run(0, 0), @add_run(0, 0))
  root = viewer_of(last - 1, 0)
  hang(edit @nodes, hook_toward(viewer_of(anchor, 0)), root)
  hang(edit @nodes, hook_away(root), viewer_of(first, 0))
  hang(edit @nodes, hook_toward(root), viewer_of(last, 0))
  @spare_fork = @add_run(0, 0) - 1
  @stances = proof_only(first_stances())
  @extents = proof_only(first_extents())
  @places = proof_only([])
  if size > 0 { @insert(0, size) }
}

// Counts the runs that have been made since the tree was reset.
pub fn Tree.run_count(self) -> Int { @next_runs.size }

// Makes a run, and an unused fork whose number is one less.
inline fn Tree.add_run(edit self, start: Int, end: Int) -> Id {
  @nodes.push(Node {})
  @nodes.push(Node { links: [i32(start), i32(end)] })
  @next_runs.push(0)
  Id(@nodes.size - 1)
}

// Returns the run that a position is in.
pub fn Tree.run_at(edit self, position: Int) -> Run {
  require 0 <= position < @size
  proved require @is_sound()
  claim @is_sound() and @places == old @places and @keeps_totals_of(old self)
  claim result.agrees_with(@places) and result.has(result.index_at(position))

  var viewer = viewer_of(anchor, position), depth = 0
  while not is_run(viewer.id) {
    invariant @shape().is_above(viewer, position)
    decreases @extents[viewer.id].width()

    prefetch_children(@nodes, viewer.id)
    child = child_on(@nodes, hook_toward(viewer))
    viewer = child
    depth += 1
  }

  run = run_seen(@nodes[viewer.id], viewer.view, position)
  if depth > @max_depth() { @splay_above(viewer.id) }
  run
}

// Returns the run that an index is in.
pub fn Tree.run_of(edit self, index: Int) -> Run {
  require 0 <= index < @size
  proved require @is_sound()
  claim @is_sound() and @places == old @places and @keeps_totals_of(old self)
  claim result.agrees_with(@places) and result.has(index)

  id = @find_run(index)
  (view, depth) = @climb(id)
  run = run_seen(@nodes[id], View { position: 0, flip: view.flip }, view.position)
  if depth > @max_depth() { @splay_above(id) }
  run
}

inline fn Tree.find_run(self, index: Int) -> Id {
  proved require @catalog().is_right() and has_runs(@nodes, @stances) and 0 <= index < @size
  claim @catalog().holds(result, index)

  var id = @first_runs[index >> block_bits]
  spec var steps = 0
  while @nodes[id].end() <= index {
    // The search never passes the run that it wants.
    invariant @catalog().is_run(id)
      and @stances[id].start < @stances[id].end
      and @stances[id].start <= index

    // Each step passes at least one of the block's indexes.
    invariant steps < @stances[id].end - index / block_size * block_size
    decreases @size - @stances[id].start

    id = @next_runs[id >> 1]
    spec steps += 1
  }

  // However many runs there are, finding one takes constant time.
  prove steps < 32
  id
}

// Returns the user's view of the item that's just ahead of a node, and the node's depth.
inline fn Tree.climb(self, id: Id) -> (View, Int) {
  spec start = @stances[id]
  proved require @is_sound() and @shape().is_hung(id)
  claim result.0.flip == start.flip and result.0.position == start.gap + start.flip

  var view = View { position: 0, flip: 0 }, current = id, depth = 0
  while current != anchor {
    invariant current == anchor or @shape().is_hung(current)
    invariant both(view.flip, @stances[current].flip) == start.flip
    invariant @stances[current].gap + turned(view.position, @stances[current].flip)
      == start.gap + start.flip
    decreases @extents[anchor].width() - @extents[current].width()

    proof steps_up(@shape(), current)
    view = @nodes[current].frame().outward(view)
    current = @nodes[current].parent()
    depth += 1
  }

  (view, depth)
}

fn Tree.balanced_depth(self) -> Int { @nodes.size.bit_width() }

// Few paths are longer than this in a tree that random edits have shaped.
fn Tree.usual_depth(self) -> Int { @balanced_depth() * 3 / 2 }

// A lookup that's no deeper than this has cost only logarithmic time, so it needn't pay for itself
// with a splay, which takes several times as long as the lookup did.
fn Tree.max_depth(self) -> Int { 2 * @balanced_depth() }

// Splays the fork that holds a run.
fn Tree.splay_above(edit self, run: Id) {
  proved require @is_sound() and @shape().is_hung(run) and is_run(run)
  claim @is_sound() and @places == old @places and @keeps_totals_of(old self)
  claim @has_only_forgotten(old self)

  (view, _) = @climb(@nodes[run].parent())
  _ = @splay(anchor, view.position - view.flip)
}

// Goes through a tree's runs from first to last, and leaves its shape alone. It has the subtrees
// that are still to come, with the next one on top.
pub type Cursor { pending: List<Viewer> }

// The cursor is this tree's, and has passed just the items before a position.
pub spec fn Tree.has_cursor_at(self, cursor: Cursor, position: Int) -> Bool {
  @shape().is_tiled_by(cursor.pending)
    and position == min(max(@shape().start_of(cursor.pending), 0), @size)
}

pub fn Tree.cursor(self) -> Cursor {
  proved require @is_sound()
  claim @has_cursor_at(result, 0)

  hook = hook_toward(viewer_of(anchor, 0))
  root = child_on(@nodes, hook)
  Cursor { pending: [root] }
}

// Returns the run that begins at `position`, which is where the cursor is, or none at the end.
pub inline fn Tree.next_run(self, edit cursor: Cursor, position: ProofOnly<Int>) -> Run? {
  proved require @is_sound() and @has_cursor_at(cursor, position)
  claim (result is none) == (position == @size)
  claim if result is some(run) {
    run.agrees_with(@places)
      and run.begins_at(position)
      and @has_cursor_at(cursor, position + run.end - run.start)
  }

  while cursor.pending.pop() is some(top) {
    // Passing an empty run leaves the cursor where it was.
    invariant @has_cursor_at(cursor, position)
    decreases @size + 1 - @shape().start_of(cursor.pending)

    var viewer = top
    while not is_run(viewer.id) {
      invariant @shape().is_tiled_by(cursor.pending)
        and @shape().is_hung(viewer.id)
        and sees(viewer, @stances, 0)
      invariant @extents[viewer.id].high == @shape().start_of(cursor.pending)

      // Going down the front side passes no item.
      invariant position == min(max(@extents[viewer.id].low, 0), @size)
      invariant @extents[viewer.id].low == @extents[top.id].low
      decreases @extents[viewer.id].width()

      (front, back) = (
        Hook { viewer, side: front_side(viewer.view) },
        Hook { viewer, side: back_side(viewer.view) },
      )
      (next, later) = (child_on(@nodes, front), child_on(@nodes, back))
      proof steps_down(@shape(), front, next, 0)
      proof steps_down(@shape(), back, later, 0)
      cursor.pending.push(later)
      viewer = next
    }

    run = run_seen(@nodes[viewer.id], viewer.view, 0)

    // The cursor has now passed just this run's items.
    proof run_comes_next(self, viewer.id, run, position)
    if run.size() > 0 { return run }
  }

  none
}

// Splays the forks at the ends of a range, so that the range is one subtree. That's then behind the
// second fork, which it returns.
inline fn Tree.gather(edit self, start: Int, end: Int) -> Id {
  proved require @is_sound() and 0 <= start < end <= @size
  claim @is_sound() and @places == old @places and @size == old @size
  claim @shape().is_fork(result) and @shape().is_hung(result)
  claim @stances[result] == Stance { gap: end, flip: 0 } and @extents[result].low == start
  claim @has_only_forgotten(old self)

  @splay(@splay(anchor, start), end - start)
}

// Reverses a range that isn't empty, by turning its subtree's root around.
pub fn Tree.reverse(edit self, start: Int, end: Int) {
  require 0 <= start < end <= @size
  proved require @is_sound()
  claim @is_sound() and @places == after_reversal(old @places, start, end)
  claim @size == old @size and @keeps_totals_of(old self)

  last = @gather(start, end)
  spec before = self
  root = @nodes[last].links[behind]
  @nodes[root].set_parent(last, @nodes[root].frame().mirrored(i32(end - start)))

  spec range = Extent { low: start, high: end }
  spec after = before.shape().mirrored(@nodes, range)
  proof {
    mirroring_keeps_links(before.shape(), @nodes, last, root, range)
    mirroring_reverses_places(before, @nodes, root, start, end)
    moving_keeps_catalog(before.catalog(), after.stances)
    reversal_arranges(@places, start, end)
  }

  @stances = proof_only(after.stances)
  @extents = proof_only(after.extents)
  @places = proof_only(after_reversal(@places, start, end))
  proof mirroring_keeps_totals(before, self, root, start, end)
}

// Exchanges start..middle and middle..end, neither of which is empty.
pub fn Tree.exchange(edit self, start: Int, middle: Int, end: Int) {
  require 0 <= start < middle < end <= @size
  proved require @is_sound()
  claim @is_sound() and @places == after_exchange(old @places, start, middle, end)
  claim @size == old @size and @keeps_totals_of(old self)

  last = @gather(start, end)
  fork = @splay(last, middle - end)
  spec before = self
  [front, back] = @nodes[fork].links
  @nodes[fork].links = [back, front]
  @shift(fork, (end - middle) - (middle - start))
  @shift(front, middle - start)
  @shift(back, middle - end)

  spec after = before.shape().exchanged(@nodes, fork, start, middle, end)
  proof {
    exchanging_keeps_links(before.shape(), @nodes, fork, start, middle, end)
    exchanging_moves_places(before, @nodes, fork, start, middle, end)
    moving_keeps_catalog(before.catalog(), after.stances)
    exchange_arranges(@places, start, middle, end)
  }

  @stances = proof_only(after.stances)
  @extents = proof_only(after.extents)
  @places = proof_only(after_exchange(@places, start, middle, end))
  proof {
    forgetting_keeps_totals(old self, before)
    exchanging_keeps_totals(before, self, fork, start, middle, end)
  }
}

// Moves a node, and all below it, in the direction that its parent looks.
inline fn Tree.shift(edit self, id: Id, distance: Int) {
  @nodes[id].shift = i32(Int(@nodes[id].shift) + distance)
}

// Puts `count` new indexes, from the end of the list, at a position.
pub fn Tree.insert(edit self, position: Int, count: Int) {
  require 0 <= position <= @size, count > 0
  proved require @is_sound()
  claim @is_sound() and @places == after_insert(old @places, position, count)
  claim @size == old @size + count and @keeps_totals_of(old self)

  root = viewer_of(@splay(anchor, position), 0)
  spec before = self
  prove before.shape().leads_down(root.id, ahead) and before.shape().fits_extent(root.id)
  previous: Id? = if @size > 0 { @find_run(@size - 1) } else { none }
  run = @add_run(@size, @size + count)
  if previous is some(id) { @next_runs[id >> 1] = run }
  @size += count
  @first_runs.grow_to(blocks_for(@size), run)

  // The new fork takes over all that was ahead.
  fork = run - 1
  hang(edit @nodes, hook_toward(viewer_of(fork, 0)), child_on(@nodes, hook_toward(root)))
  hang(edit @nodes, hook_toward(root), viewer_of(fork, -count))
  hang(edit @nodes, hook_toward(viewer_of(fork, -count)), viewer_of(run, 0))

  spec after = before.shape().inserted(@nodes, root.id, position, count)
  @stances = proof_only(after.stances)
  @extents = proof_only(after.extents)
  proof {
    inserting_keeps_links(before.shape(), @nodes, root.id, position, count)
    inserting_moves_places(before, @nodes, root.id, position, count)
    inserting_keeps_catalog(before.catalog(), @catalog(), previous)
    insert_arranges(@places, position, count)
  }

  @places = proof_only(after_insert(@places, position, count))
  proof inserting_keeps_totals(old self, before, self, root.id, position, count)
}

// Makes a fork a child of top, and returns it. It's the fork before the item that top sees at
// `position`, and a run is divided if there's none there yet. Top has to be unflipped, and so is
// the result. No item's position or facing changes.
//
// This is the top-down splay, which takes one pass. The nodes that it passes are strung onto two
// chains, one on each side of the fork, and those become its subtrees.
fn Tree.splay(edit self, top: Id, position: Int) -> Id {
  proved require @is_sound() and @shape().can_splay(top, position)
  claim @is_sound() and @places == old @places and @size == old @size
  claim @shape().is_fork(result) and @shape().is_hung(result) and @nodes[result].parent() == top
  claim @stances[result] == Stance { gap: old @stances[top].gap + position, flip: 0 }
  claim @stances[top] == old @stances[top]
  claim @extents[result] == (old self).shape().extent_at(top, Int(position >= 0))
  claim @has_only_forgotten(old self) and result == old @spare_fork

  holder = hook_toward(viewer_of(top, position))
  fork = viewer_of(@spare_fork, 0)
  var found = child_on(@nodes, holder)
  goal: ProofOnly<Goal> = proof_only(@shape().goal(top, position))
  hang(edit @nodes, holder, fork)
  proof starting_keeps_links((old self).shape(), @nodes, top, i32(position), found, fork)
  @stances = proof_only(goal.stances)
  @extents = proof_only(@extents.with_item_at(fork.id, goal.extent))

  prove @catalog().is_right() and puts_in_places(@stances, @places)
  var tails = [Hook { viewer: fork, side: behind }, Hook { viewer: fork, side: ahead }]
  found =
    string_path(edit @nodes, edit @totals, edit tails, found, @usual_depth(), goal, edit @extents)
  if not is_end(found) {
    found = fold_path(edit @nodes, edit @totals, edit tails, found, goal, edit @extents)
  }

  forget(edit @totals, found.id)
  spec strung = @nodes
  parts = if is_run(found.id) { @divide(found) } else { @dismantle(found) }
  (front, back) = (parts[front_side(found.view)], parts[back_side(found.view)])
  spec parted = @nodes
  hang(edit @nodes, tails[behind], front)
  spec halfway = @nodes
  hang(edit @nodes, tails[ahead], back)
  proof if is_run(found.id) {
    dividing_keeps_links(
      goal, strung, parted, halfway, @nodes, @stances, @extents, tails, found, parts,
    )
  } else {
    dismantling_keeps_links(goal, strung, halfway, @nodes, @extents, tails, found, front, back)
  }

  @extents = proof_only(
    if is_run(found.id) { goal.parted(@extents, found.id, front.id, back.id) } else { @extents }
  )
  fork.id
}

// Strings up the first steps of a path, with no rotations and so no branch to mispredict. Only a
// path that's longer than usual has to be folded to keep the cost logarithmic: these
// steps are few, and stringing a node never adds to its subtree, so it adds nothing to the
// potential.
fn string_path(
  edit nodes: [Node],
  edit totals: [Int],
  edit tails: [Hook; 2],
  first: Viewer,
  steps: Int,
  goal: ProofOnly<Goal>,
  edit extents: ProofOnly<List<Extent>>,
) -> Viewer {
  proved require goal.is_underway(nodes, extents, tails, first)
  claim goal.is_underway(nodes, extents, tails, result)
  claim were_forgotten(old totals, totals, old extents, extents)

  var current = first
  for _ in 0..steps {
    // Each step leaves one node loose, and two tails waiting for its positions.
    invariant goal.is_underway(nodes, extents, tails, current)

    if is_end(current) { break }
    prefetch_children(nodes, current.id)
    current = string(edit nodes, edit totals, edit tails, current, goal, edit extents)
  }

  current
}

// Strings up the rest of a path. Two steps the same way are folded by a rotation, so the nodes end
// up about half as deep.
fn fold_path(
  edit nodes: [Node],
  edit totals: [Int],
  edit tails: [Hook; 2],
  first: Viewer,
  goal: ProofOnly<Goal>,
  edit extents: ProofOnly<List<Extent>>,
) -> Viewer {
  proved require goal.is_underway(nodes, extents, tails, first)
  claim goal.is_underway(nodes, extents, tails, result) and is_end(result)
  claim were_forgotten(old totals, totals, old extents, extents)

  var current = first
  while not is_end(current) {
    decreases extents[current.id].width()

    current = fold(edit nodes, edit totals, current, tails, goal, edit extents)
    current = string(edit nodes, edit totals, edit tails, current, goal, edit extents)
  }

  current
}

// Rotates a fork with the next one on the path, if they're on the same side of the wanted fork, and
// returns the one that's then on top.
inline fn fold(
  edit nodes: [Node],
  edit totals: [Int],
  fork: Viewer,
  tails: [Hook; 2],
  goal: ProofOnly<Goal>,
  edit extents: ProofOnly<List<Extent>>,
) -> Viewer {
  proved require goal.is_underway(nodes, extents, tails, fork) and not is_end(fork)
  claim goal.is_underway(nodes, extents, tails, result) and not is_end(result)
  claim extents[result.id] == old extents[fork.id]
  claim were_forgotten(old totals, totals, old extents, extents)

  next = child_on(nodes, hook_toward(fork))
  if is_end(next) or chain_of(next.view) != chain_of(fork.view) { return fork }

  spec before = nodes
  inner = child_on(nodes, hook_away(next))
  hang(edit nodes, hook_toward(fork), inner)
  spec halfway = nodes
  hang(edit nodes, hook_away(next), fork)
  forget(edit totals, fork.id)
  forget(edit totals, next.id)
  proof rotating_keeps_links(goal, before, halfway, nodes, extents, tails, fork, next, inner)
  extents = proof_only(goal.rotated(extents, fork.id, next.id))
  next
}

// Adds a fork to the end of its chain, and returns the next node on the path.
inline fn string(
  edit nodes: [Node],
  edit totals: [Int],
  edit tails: [Hook; 2],
  fork: Viewer,
  goal: ProofOnly<Goal>,
  edit extents: ProofOnly<List<Extent>>,
) -> Viewer {
  proved require goal.is_underway(nodes, extents, tails, fork) and not is_end(fork)
  claim goal.is_underway(nodes, extents, tails, result)
  claim extents[result.id].width() < old extents[fork.id].width()
  claim were_forgotten(old totals, totals, old extents, extents)

  spec (before, old_tails) = (nodes, tails)
  chain = chain_of(fork.view)
  hang(edit nodes, tails[chain], fork)
  forget(edit totals, fork.id)
  hook = hook_toward(fork)
  tails[chain] = hook
  next = child_on(nodes, hook)
  proof stringing_keeps_links(goal, before, nodes, extents, old_tails, tails, fork, next)
  extents = proof_only(goal.strung(extents, fork.id))
  next
}

// Frees a fork to be the spare, and returns its children.
inline fn Tree.dismantle(edit self, fork: Viewer) -> [Viewer; 2] {
  @spare_fork = fork.id
  [
    child_on(@nodes, Hook { viewer: fork, side: behind }),
    child_on(@nodes, Hook { viewer: fork, side: ahead }),
  ]
}

fn is_end(viewer: Viewer) -> Bool {
  is_run(viewer.id) or viewer.view.position == viewer.view.flip
}

// The side of the wanted fork that a node is on, as the user sees it.
fn chain_of(view: View) -> Side {
  claim result == Int(turned(view.position, view.flip) < 0)

  Int((view.position ^ view.flip) < 0)
}

// Divides a run before the item that it's looking at, and returns the parts in the list's order.
// The shorter part gets the new number, so an index changes runs only a logarithmic number of
// times.
inline fn Tree.divide(edit self, run: Viewer) -> [Viewer; 2] {
  spec whole = old @stances[run.id]
  spec first_of_back = whole.start + run.view.position - run.view.flip
  proved require @catalog().is_right()
    and has_runs(@nodes, @stances)
    and puts_in_places(@stances, @places)
  proved require @catalog().is_run(run.id) and whole.start < first_of_back < whole.end
  claim was_divided(old @nodes, @nodes, run, result) and @spare_fork == old @nodes.size
  claim @stances == divided(old @stances, run.id, first_of_back, result[0].id, result[1].id)
  claim @catalog().is_right() and puts_in_places(@stances, @places)
  claim 2 * (@stances[@spare_fork + 1].end - @stances[@spare_fork + 1].start)
    <= whole.end - whole.start

  (start, end) = (@nodes[run.id].start(), @nodes[run.id].end())
  middle = start + run.view.position - run.view.flip
  is_front_new = middle - start < end - middle
  previous: Id? = if is_front_new and start > 0 { @find_run(start - 1) } else { none }
  (low, high) = if is_front_new { (start, middle) } else { (middle, end) }
  new = @add_run(low, high)
  @spare_fork = new - 1
  @first_runs[blocks_for(low)..blocks_for(high)].fill(new)
  (front, back) = if is_front_new { (new, run.id) } else { (run.id, new) }
  if previous is some(id) { @next_runs[id >> 1] = new }
  @nodes[run.id].links[Int(not is_front_new)] = i32(middle)
  @next_runs[back >> 1] = @next_runs[run.id >> 1]
  @next_runs[front >> 1] = back
  @stances = proof_only(divided(@stances, run.id, middle, front, back))
  proof dividing_keeps_catalog(
    (old self).catalog(),
    @catalog(),
    run.id,
    middle,
    front,
    back,
    previous,
  )
  behind_back = View { ..run.view, position: run.view.flip }
  [Viewer { id: front, view: run.view }, Viewer { id: back, view: behind_back }]
}
