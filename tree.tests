import codec

fn entry_at(seconds: Int, payload: Str = "") -> Entry {
  Entry { time: Moment.from_seconds(seconds), payload: copy payload.bytes }
}

fn tree_of(entries: [Entry]) -> Tree {
  var tree = Tree.new()
  for entry in entries { tree.push(leaf(entry)) }
  tree
}

// RFC 9162's definition, which splits at the largest power of two that's less than the size.
fn plain_root(entries: [Entry]) -> Node {
  if entries.size == 1 { return leaf(entries[0]) }
  var split = 1
  while split * 2 < entries.size { split *= 2 }
  join(plain_root(entries[..split]), plain_root(entries[split..]))
}

expect Tree.new().root() is none

// These were worked out separately, with Python's hashlib.
test "the hashes are the known ones" {
  entries = [entry_at(-1, "a"), entry_at(0), entry_at(5, "c")]
  expect codec.hex(leaf(entries[0]).hash)
    == "992bd168e91daabab977ae0ad39ad95925f966906893f2661846768a11297757"
  expect tree_of(entries).root() is some(root)
    and codec.hex(root.hash) == "f305f1f936bd9b06f90f468593855f0f9db3b028951d22d61a7b4f15071c713c"
}

test "the tree has RFC 9162's shape at every size" {
  entries = List.filled_by(each(1..70), i => entry_at(i))
  expect tree_of(entries).root() == plain_root(entries)
}

test "the root spans all the entries, in whatever order they come" (entries: List<Entry>) {
  root = tree_of(entries).root()
  expect root?.earliest == entries.map(entry => entry.time).min()
  expect root?.latest == entries.map(entry => entry.time).max()
}
