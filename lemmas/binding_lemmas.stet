// Why one root can't stand for two stories, short of a collision.

import ../heads { Head }
import ../terms/collisions { climb_inputs, collide, paths_collide }
import ../terms/model { Located, climb, is_divided_at, is_in_order, is_under, leaf, step }
import ../tree { Node }

// Under one head, an index has only one entry, with only one path. An entry that's in order divides
// the others by time.
pub proof fn entries_agree(ours: Located, theirs: Located, head: Head) {
  require is_under(ours, head), is_under(theirs, head), not paths_collide(ours, theirs, head)
  claim if theirs.index == ours.index { theirs == ours }
  claim if theirs.index < ours.index and is_in_order(ours, head) {
    theirs.entry.time <= ours.entry.time
  }

  claim if theirs.index > ours.index and is_in_order(ours, head) {
    theirs.entry.time >= ours.entry.time
  }

  (a, b, time) = (leaf(ours.entry), leaf(theirs.entry), ours.entry.time)
  climbs_agree(a, ours.index, ours.path, b, theirs.index, theirs.path, head.size)
  climbs_keep_order(a, ours.index, ours.path, b, theirs.index, theirs.path, head.size, time)
}

// `a` and `b` climb from `i` and `j` to the same root, with no collision on the way.
spec fn climbs_meet(
  a: Node,
  i: Int,
  a_path: [Node],
  b: Node,
  j: Int,
  b_path: [Node],
  width: Int,
) -> Bool {
  0 <= i < width
    and 0 <= j < width
    and climb(a, i, width, a_path) is not none
    and climb(a, i, width, a_path) == climb(b, j, width, b_path)
    and not collide(climb_inputs(a, i, width, a_path), climb_inputs(b, j, width, b_path))
}

// A node's hash fixes both of its children. So two climbs from one place are the same, and where
// two others meet, each one's node is the other's sibling.
pub proof fn climbs_agree(
  a: Node,
  i: Int,
  a_path: [Node],
  b: Node,
  j: Int,
  b_path: [Node],
  width: Int,
) {
  require climbs_meet(a, i, a_path, b, j, b_path, width)
  decreases width
  claim if j == i { b == a and b_path == a_path }
  claim if j != i and j / 2 == i / 2 { a == b_path[0] and b == a_path[0] }

  if width <= 1 { return }
  ours = step(a, i, width, a_path)
  theirs = step(b, j, width, b_path)
  climbs_agree(ours.node, i / 2, ours.path, theirs.node, j / 2, theirs.path, (width + 1) / 2)
  if i / 2 == j / 2 and not (i % 2 == 0 and i + 1 == width) {
    (a_left, a_right) = if i % 2 == 0 { (a, a_path[0]) } else { (a_path[0], a) }
    (b_left, b_right) = if j % 2 == 0 { (b, b_path[0]) } else { (b_path[0], b) }

    // Both pairs have the same hash, and there's no collision.
    prove model.pair_input(a_left, a_right) == model.pair_input(b_left, b_right)
    pair_input_is_unique(a_left, a_right, b_left, b_right)
  }
}

// A node's span covers all that's below it, and `b` is below one of the siblings on a's path. So
// what that path shows about `time` holds of `b`.
pub proof fn climbs_keep_order(
  a: Node,
  i: Int,
  a_path: [Node],
  b: Node,
  j: Int,
  b_path: [Node],
  width: Int,
  time: Moment,
) {
  require climbs_meet(a, i, a_path, b, j, b_path, width)
  decreases width
  claim if j < i and is_divided_at(time, i, width, a_path) { b.latest <= time }
  claim if j > i and is_divided_at(time, i, width, a_path) { b.earliest >= time }
  claim if j > i and model.is_followed_from(time, i, width, a_path) { b.earliest >= time }

  if i / 2 == j / 2 {
    climbs_agree(a, i, a_path, b, j, b_path, width)
    return
  }

  ours = step(a, i, width, a_path)
  theirs = step(b, j, width, b_path)
  half = (width + 1) / 2
  climbs_keep_order(ours.node, i / 2, ours.path, theirs.node, j / 2, theirs.path, half, time)
}

proof fn pair_input_is_unique(a_left: Node, a_right: Node, b_left: Node, b_right: Node) {
  require model.pair_input(a_left, a_right) == model.pair_input(b_left, b_right)
  claim a_left == b_left and a_right == b_right

  prove model.pair_input(a_left, a_right)[1..49] == model.node_bytes(a_left)
  prove model.pair_input(b_left, b_right)[1..49] == model.node_bytes(b_left)
}
