import ./absence { Verdict }
import ./samples {
  FewStamps, at, between, day, entry_at, event, failure_text, first_moment, last_moment, log_of,
  log_with, window,
}

// Checks the log's own proof against its newest head, or against the one of an earlier size.
fn audit(log: AuditLog, asked: Window, earlier_size: Size? = none) -> Verdict {
  (head, proof) = if earlier_size is some(size) {
    (log.head_at(size), log.prove_empty_at(asked, size))
  } else {
    (log.head(), log.prove_empty(asked))
  }

  absence.check_proof(heads.skip_signature_check(head), asked, proof)
}

expect AuditLog.new().head() == Head { size: 0, root: none }

test "the head covers every entry so far" {
  root = tree.join(tree.leaf(entry_at(10)), tree.leaf(entry_at(20)))
  expect log_of([10, 20]).head() == Head { size: 2, root }
}

test "a backdated entry is refused, and changes nothing" {
  var log = log_of([10, 20])
  expect log.append(entry_at(19)) fails Backdated { latest: at(20) }
  expect log.entries == [entry_at(10), entry_at(20)]
  expect log.head() == log_of([10, 20]).head()
}

test "entries that share a stamp keep their order" {
  var log = log_of([10])
  second = Entry { time: at(10), payload: [] }
  log.append(second)
  expect log.entries == [entry_at(10), second]
}

test "the neighbors are the nearest entries, even among ties" {
  proof = log_of([10, 10, 20, 20]).prove_empty(window(11, 19))
  expect proof.earlier is :neighbor(earlier) and earlier.index == 1
  expect proof.later is :neighbor(later) and later.index == 2
}

test "a window at either end gets a boundary marker" {
  expect log_of([10]).prove_empty(window(0, 9)).earlier == :log_start
  expect log_of([10]).prove_empty(window(11, 19)).later == :log_end
  expect log_of([]).prove_empty(window(0, 9)) == Proof { earlier: :log_start, later: :log_end }
}

test "every gap in a log of any shape gets an accepted proof" {
  size = each(0..35)
  log = log_of(List.filled_by(size, i => 2 * i + 1))
  for gap in 0..size { expect audit(log, window(2 * gap, 2 * gap)) == :empty }
  expect audit(log, window(2 * size, 2 * size)) == :empty_so_far
}

test "a proof still holds against its own head after the log grows" {
  var log = log_of([10, 20, 30])
  head = heads.skip_signature_check(log.head())
  proof = log.prove_empty(window(11, 19))
  log.append(entry_at(40))
  expect absence.check_proof(head, window(11, 19), proof) == :empty
}

test "an old head can't give the verdict :empty for a window that has filled since" {
  var log = log_of([10, 20].first_items(each(0..=2)))
  old_head = heads.skip_signature_check(log.head())
  old_proof = log.prove_empty(window(21, 29))
  for stamp in [25, 30] { log.append(entry_at(stamp)) }
  expect absence.check_proof(old_head, window(21, 29), old_proof) == :empty_so_far

  later = log.prove_empty(window(26, 29)).later
  expect absence.check_proof(old_head, window(21, 29), Proof { ..old_proof, later }) fails _
}

test "an entry from far in the future closes the log until then" {
  var log = log_of([10])
  log.append(Entry { time: last_moment(), payload: [] })
  expect log.append(entry_at(20)) fails Backdated { latest: last_moment() }
  expect audit(log, window(11, 29)) == :empty
}

test "windows are proved at the first and last moments as at any others" {
  (first, last) = (first_moment(), last_moment())
  var log = AuditLog.new()
  for time in [first, last] { log.append(Entry { time, payload: [] }) }
  expect audit(log, Window.new(first + 1us, last - 1us)) == :empty
  expect log.prove_empty(Window.new(first, last)) fails NotEmpty { index: 0 }
  expect log.prove_empty(Window.new(last, last)) fails NotEmpty { index: 1 }
}

test "an audit agrees with reading the whole log" (drawn: FewStamps<40>, start: u8, length: u8) {
  stamps = drawn.map(stamp => Int(stamp % 64)).sorted()
  opens = Int(start % 64)
  closes = opens + length % 8
  log = log_of(stamps)
  if stamps.find_where(stamp => opens <= stamp <= closes) is some(inside) {
    expect log.prove_empty(window(opens, closes)) fails NotEmpty { index: inside }
  } else {
    expect audit(log, window(opens, closes))
      == if stamps.any(stamp => stamp > closes) { Verdict.empty } else { Verdict.empty_so_far }
  }
}

test "the head at an earlier size is the one that the log gave then" {
  size = each(0..=7)
  expect log_with(day()).head_at(size) == log_with(day()[..size]).head()
}

expect log_with(day()).head_at(8) fails BeyondLog { size: 7 }
expect AuditLog.new().head_at(1 << 56) fails BeyondLog { size: 0 }

test "entries that were appended since an earlier size don't count" {
  log = log_with(day())
  expect audit(log, between("14:00", "14:30"), each(0, 4)) == :empty_so_far
  expect audit(log, between("14:00", "14:30"), 5) == :empty
  expect audit(log, between("14:30", "15:30"), 4) == :empty_so_far
  expect log.prove_empty_at(between("14:30", "15:30"), 5) fails NotEmpty { index: 4 }
}

test "there's no proof beyond the log's size, whether or not the window is empty" {
  asked = between("14:00", each("14:30", "15:30"))
  expect log_with(day()).prove_empty_at(asked, 8) fails BeyondLog { size: 7 }
}

test "the answer at an earlier size is the one that the log gave then" (
  drawn: FewStamps<40>,
  start: u8,
  length: u8,
) {
  stamps = drawn.map(stamp => Int(stamp % 64)).sorted()
  asked = window(start % 64, start % 64 + length % 8)
  log = log_of(stamps)
  for size in 0..=stamps.size {
    young = log_of(stamps[..size])
    proof = young.prove_empty(asked) catch e {
      expect log.prove_empty_at(asked, size) fails NotEmpty { index: e.index }
      continue
    }

    expect log.prove_empty_at(asked, size) == proof
  }
}

test "growth beyond the log's size fails with that size, even if it's also to a smaller one" {
  (from, to) = each((4, 8), (8, 8), (8, 3), (9, 8))
  expect log_with(day()).prove_growth(from, to) fails BeyondLog { size: 7 }
}

expect log_with(day()).prove_growth(5, 3) fails Shrinks {}

test "the log's failures are shown in plain words" {
  var log = log_with(day())
  expect failure_text(() => log.append(event("x", "17:00")))
    == "the entry is stamped before the log's last one, at 2027-01-07T18:00:00.000Z"
  expect failure_text(() => { _ = log.head_at(8) }) == "the log's size is only 7"
  expect failure_text(() => { _ = log.prove_growth(5, 3) }) == "a log can't grow to a smaller size"
}

test "four window proofs show every payload in a log of seven entries" {
  log = log_with(day())
  shown = ["10:30", "12:00", "15:30", "17:00"].map(moment => {
    proof = log.prove_empty(between(moment, moment))
    :neighbor(earlier) = proof.earlier else panic("no earlier neighbor")
    :neighbor(later) = proof.later else panic("no later neighbor")
    (earlier.entry.payload + later.entry.payload).utf8_lossy()
  })

  expect shown == ["ab", "cd", "ef", "fg"]
}
