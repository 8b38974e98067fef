// Why the paths that a tree gives out are accepted.

import ./model { climb, is_divided_at, is_sorted, is_tree, pairs_up, path_from }
import ./tree { Node }

pub proof fn path_reaches_root(levels: [List<Node>], height: Int, index: Int) {
  require is_tree(levels), 0 <= height < levels.size, 0 <= index < levels[height].size
  decreases levels.size - height
  claim levels[levels.size - 1].size == 1
  claim climb(levels[height][index], index, levels[height].size, path_from(levels, height, index))
    == levels[levels.size - 1][0]

  if height + 1 < levels.size { path_reaches_root(levels, height + 1, index / 2) }
}

pub proof fn path_is_in_order(levels: [List<Node>], height: Int, index: Int, time: Moment) {
  require is_tree(levels), 0 <= height < levels.size, 0 <= index < levels[height].size
  require is_sorted(levels[height])
  require levels[height][index].earliest <= time <= levels[height][index].latest
  decreases levels.size - height
  claim is_divided_at(time, index, levels[height].size, path_from(levels, height, index))

  if height + 1 < levels.size { path_is_in_order(levels, height + 1, index / 2, time) }
}
