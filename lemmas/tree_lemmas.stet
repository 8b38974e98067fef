// Why a tree's roots and paths are those of its leaves, and why those paths are accepted.

import ../terms/model {
  climb, is_divided_at, is_followed_from, is_sorted, is_tree, left_siblings, level_above, path_of,
  root_of,
}
import ../tree { Node }

pub proof fn next_level_is_above(levels: [List<Node>], height: Int) {
  require is_tree(levels), 0 <= height < levels.size - 1
  claim levels[height].size > 1 and levels[height + 1] == level_above(levels[height])
}

pub proof fn top_is_root(levels: [List<Node>], height: Int) {
  require is_tree(levels), 0 <= height < levels.size
  decreases levels.size - height
  claim root_of(levels[height]) == root_of(levels[levels.size - 1])

  if height + 1 < levels.size { top_is_root(levels, height + 1) }
}

// `past` could be this level as it was at an earlier size, since only its last node differs. Above
// the top, there's just the root.
pub spec fn is_past_level(past: [Node], levels: [List<Node>], height: Int) -> Bool {
  if not (0 <= height < levels.size) { return past.size == 1 }
  1 <= past.size <= levels[height].size
    and every i in 0..past.size - 1 { past[i] == levels[height][i] }
}

pub proof fn past_level_rises(past: [Node], levels: [List<Node>], height: Int) {
  require is_tree(levels), 0 <= height < levels.size, is_past_level(past, levels, height)
  claim is_past_level(level_above(past), levels, height + 1)
  claim if past.size == 1 { level_above(past) == past }
}

pub proof fn path_reaches_root(level: [Node], index: Int) {
  require 0 <= index < level.size
  decreases level.size
  claim climb(level[index], index, level.size, path_of(level, index)) == root_of(level)

  if level.size > 1 { path_reaches_root(level_above(level), index / 2) }
}

pub proof fn path_is_in_order(level: [Node], index: Int, time: Moment) {
  require 0 <= index < level.size, is_sorted(level)
  require level[index].earliest <= time <= level[index].latest
  decreases level.size
  claim is_divided_at(time, index, level.size, path_of(level, index))

  if level.size > 1 { path_is_in_order(level_above(level), index / 2, time) }
}

// The nodes to the left of a past level's last one are complete, so they haven't changed since.
pub proof fn left_siblings_are_old_path(past: [Node], level: [Node]) {
  spec last = past.size - 1

  require 1 <= past.size <= level.size, every i in 0..last { past[i] == level[i] }
  decreases level.size

  claim left_siblings(last, level.size, path_of(level, last)) == path_of(past, last)

  if past.size > 1 {
    left_siblings_are_old_path(level_above(past), level_above(level))
  }
}

pub proof fn root_ends_with_last(level: [Node]) {
  require level.size > 0, is_sorted(level)
  decreases level.size
  claim root_of(level)?.latest == level[level.size - 1].latest

  if level.size > 1 { root_ends_with_last(level_above(level)) }
}

pub proof fn path_is_followed(level: [Node], index: Int, time: Moment) {
  require 0 <= index < level.size, is_sorted(level), time <= level[index].latest
  decreases level.size
  claim is_followed_from(time, index, level.size, path_of(level, index))

  if level.size > 1 { path_is_followed(level_above(level), index / 2, time) }
}
