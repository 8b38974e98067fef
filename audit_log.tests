import ./samples { at, entry_at, log_of }

expect AuditLog.new().head() == Head { size: 0, root: none }

test "the head covers every entry so far" {
  root = tree.join(tree.leaf(entry_at(10)), tree.leaf(entry_at(20)))
  expect log_of([10, 20]).head() == Head { size: 2, root }
}

test "a backdated entry is refused, and changes nothing" {
  var log = log_of([10, 20])
  expect log.append(entry_at(19)) fails Backdated { latest: at(20) }
  expect log.entries == [entry_at(10), entry_at(20)]
  expect log.head() == log_of([10, 20]).head()
}

test "entries that share a stamp keep their order" {
  var log = log_of([10])
  second = Entry { time: at(10), payload: [] }
  log.append(second)
  expect log.entries == [entry_at(10), second]
}
