import codec
import ./samples { AnyLog, FewStamps, at, entry_at }

// RFC 9162's definition, which splits at the largest power of two that's less than the size.
fn plain_root(entries: [Entry]) -> Node {
  if entries.size == 1 { return leaf(entries[0]) }
  var split = 1
  while split * 2 < entries.size { split *= 2 }
  join(plain_root(entries[..split]), plain_root(entries[split..]))
}

expect Tree.new().root() is none

// These were worked out separately, with Python's hashlib.
test "the hashes are the known ones" {
  entries = [
    Entry { time: at(-1), payload: ['a'] },
    Entry { time: at(0), payload: [] },
    Entry { time: at(5), payload: ['c'] },
  ]

  expect codec.hex(leaf(entries[0]).hash)
    == "992bd168e91daabab977ae0ad39ad95925f966906893f2661846768a11297757"
  expect AnyLog.new(entries).tree.root() is some(root)
    and codec.hex(root.hash) == "f305f1f936bd9b06f90f468593855f0f9db3b028951d22d61a7b4f15071c713c"
}

test "the tree has RFC 9162's shape at every size" {
  entries = List.filled_by(each(1..70), i => entry_at(i))
  expect AnyLog.new(entries).tree.root() == plain_root(entries)
}

test "the root at an earlier size is that of the entries so far" {
  entries = List.filled_by(each(0..35), i => entry_at(i))
  grown = AnyLog.new(entries).tree
  expect grown.root_at(0) is none
  for size in 1..=entries.size { expect grown.root_at(size) == plain_root(entries[..size]) }
}

test "the root spans all the entries, in whatever order they come" (entries: List<Entry>) {
  root = AnyLog.new(entries).tree.root()
  expect root?.earliest == entries.map(entry => entry.time).min()
  expect root?.latest == entries.map(entry => entry.time).max()
}

test "each entry's path places it at its own index and at no other" {
  size = each(1..20)
  log = AnyLog.new(List.filled_by(size, i => entry_at(i)))
  for index in 0..size {
    honest = log.inclusion(index)
    for claimed in 0..size + 2 {
      expect placement(Inclusion { ..honest, index: claimed }, log.head())
        == if claimed == index { Placement.in_order } else { Placement.not_included }
    }
  }
}

test "a path at an earlier size is the one that the tree gave then" {
  entries = List.filled_by(each(0..35), i => entry_at(i))
  grown = AnyLog.new(entries).tree
  for size in 0..=entries.size {
    then = AnyLog.new(entries[..size]).tree
    for index in 0..size { expect grown.path_at(index, size) == then.path(index) }
  }
}

type Damage = time | payload | hash | earliest | latest | too_short | too_long

test "a changed entry or path isn't included" {
  log = AnyLog.new(List.filled_by(7, i => entry_at(i)))
  var inclusion = log.inclusion(each(0..7))
  step = each(0..inclusion.path.size)
  match each(Damage.all) {
    :time => inclusion.entry.time += 1us
    :payload => inclusion.entry.payload.push(0)
    :hash => inclusion.path[step].hash[31] ^= 1
    :earliest => inclusion.path[step].earliest += 1us
    :latest => inclusion.path[step].latest -= 1us
    :too_short => _ = inclusion.path.remove(step)
    :too_long => inclusion.path.push(inclusion.path[step])
  }

  expect placement(inclusion, log.head()) == :not_included
}

test "an entry is out of order if any other is on the wrong side of it" (stamps: FewStamps<20>) {
  entries = stamps.map(stamp => entry_at(stamp % 8))
  log = AnyLog.new(entries)
  for index, entry in entries {
    is_in_order = entries[..index].all(other => other.time <= entry.time)
      and entries[index..].all(other => other.time >= entry.time)
    expect placement(log.inclusion(index), log.head())
      == if is_in_order { Placement.in_order } else { Placement.out_of_order }
  }
}
