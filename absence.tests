import ./samples {
  AnyLog, FewStamps, at, between, day, entry_at, failure_text, first_moment, last_moment, log_with,
  window,
}

fn check(head: Head, asked: Window, proof: Proof) -> Verdict {
  check_proof(heads.skip_signature_check(head), asked, proof)
}

// The log offers the entries at these two indexes as the window's neighbors.
fn answer(log: AnyLog, asked: Window, earlier: Int, later: Int) -> Verdict {
  check(log.head(), asked, log.proof(earlier, later))
}

expect Window.new(at(2), at(1)) fails Reversed {}
expect failure_text(() => { _ = between("12:00", "11:00") }) == "the window closes before it opens"

test "adjacent neighbors prove a window empty, and so do a neighbor and a marker" {
  log = AnyLog.of([10, 20, 30])
  expect answer(log, window(11, 19), 0, 1) == :empty
  expect answer(log, window(0, 9), -1, 0) == :empty
  expect answer(log, window(31, 99), 2, 3) == :empty_so_far
  expect answer(AnyLog.of([]), window(0, 99), -1, 0) == :empty_so_far
}

test "neither a neighbor nor a marker can skip an entry" {
  log = AnyLog.of([10, 20, 30])
  expect answer(log, window(11, 29), 0, 2) fails :not_adjacent
  expect answer(log, window(0, 19), -1, 1) fails :not_adjacent
  expect answer(log, window(21, 99), 1, 3) fails :not_adjacent
  expect answer(log, window(0, 99), -1, 3) fails :not_adjacent
}

test "an entry on the window's edge is inside it" {
  log = AnyLog.of([10, 20])
  expect answer(log, window(10, 19), 0, 1) fails :not_before
  expect answer(log, window(11, 20), 0, 1) fails :not_after
  expect answer(log, Window.new(at(10) + 1us, at(20) - 1us), 0, 1) == :empty
}

test "a neighbor can't be renumbered to look adjacent" {
  log = AnyLog.of([10, 20, 30, 40])
  moved = Inclusion { ..log.inclusion(2), index: 1 }
  proof = Proof { ..log.proof(0, 1), later: :neighbor(moved) }
  expect check(log.head(), window(11, 29), proof) fails :not_included
}

test "a proof from before an entry was appended is refused by the new head" {
  stale = AnyLog.of([10, 20]).proof(1, 2)
  expect check(AnyLog.of([10, 20, 30]).head(), window(21, 99), stale) fails :not_adjacent
}

test "a proof from another log is refused" {
  foreign = AnyLog.of([10, 40, 50]).proof(0, 1)
  expect check(AnyLog.of([10, 20, 50]).head(), window(11, 39), foreign) fails :not_included
}

test "an entry can't be hidden by filing it out of order" {
  expect answer(AnyLog.of([10, 30, 40, 20]), window(11, 29), 0, 1) fails :log_unordered
  expect answer(AnyLog.of([20, 5, 10, 30]), window(11, 29), 2, 3) fails :log_unordered
}

test "an entry can't be hidden by lying about the span of the subtree that holds it" {
  log = AnyLog.of([10, 30, 40, 20])
  var earlier = log.inclusion(0), later = log.inclusion(1)
  earlier.path[1].earliest = at(40)
  later.path[1].earliest = at(40)
  proof = Proof { earlier: :neighbor(earlier), later: :neighbor(later) }
  expect check(log.head(), window(11, 29), proof) fails :not_included
}

test "a proof with two things wrong gets the first reason" {
  log = log_with(day())
  (c, d) = (log.inclusion(2, 7), log.inclusion(3, 7))
  step = each(0..3)
  var damaged_c = c, damaged_d = d
  damaged_c.path[step].hash[0] ^= 1
  damaged_d.path[step].hash[0] ^= 1

  (opens, earlier, later, reason) = each(
    ("10:30", c, d, "the earlier neighbor isn't stamped before the window opens"),
    ("10:30", damaged_c, d, "the earlier neighbor isn't stamped before the window opens"),
    ("11:30", damaged_c, d, "a neighbor's path doesn't lead to the head"),
    ("11:30", c, damaged_d, "the later neighbor isn't stamped after the window closes"),
  )

  proof = Proof { earlier: :neighbor(earlier), later: :neighbor(later) }
  expect failure_text(() => { _ = check(log.head(), between(opens, "13:30"), proof) }) == reason
}

test "the largest index and size are refused without overflow" {
  largest = 1 << 56
  head = Head { size: largest, root: tree.leaf(entry_at(10)) }
  neighbor = Inclusion { index: largest, entry: entry_at(10), path: [] }
  last = Inclusion { ..neighbor, index: largest - 1 }
  expect check(head, window(11, 19), Proof {
    earlier: :neighbor(neighbor),
    later: :log_end,
  }) fails :not_adjacent

  expect check(head, window(11, 19), Proof {
    earlier: :neighbor(last),
    later: :log_end,
  }) fails :not_included
}

test "no two entries of any tree prove an occupied window empty" (
  drawn: FewStamps<9>,
  a: u8,
  b: u8,
) {
  stamps = drawn.map(stamp => Int(stamp % 16))
  (opens, closes) = (Int(min(a % 16, b % 16)), Int(max(a % 16, b % 16)))
  if not stamps.any(stamp => opens <= stamp <= closes) { return }

  log = AnyLog.of(if each(true, false) { stamps.sorted() } else { stamps })
  for earlier in -1..stamps.size {
    for later in 0..=stamps.size {
      expect answer(log, window(opens, closes), earlier, later) fails _
    }
  }
}

test "a proof reads back from JSON" (proof: Proof) {
  expect json.decode<Proof>(json.encode(proof)) == proof
}

test "a proof with the most distant stamps reads back from JSON" {
  entry = Entry { time: each(first_moment(), last_moment()), payload: [] }
  proof = Proof { earlier: :neighbor(Inclusion { index: 0, entry, path: [] }), later: :log_end }
  expect json.decode<Proof>(json.encode(proof)) == proof
}

test "a proof's JSON keeps its layout" {
  expect json.encode(AnyLog.of([10, 20]).proof(1, 2))
    == `{"earlier":{"neighbor":{"index":1,`
      + `"entry":{"time":"1970-01-01T00:00:20.000Z","payload":"YXQgMjA="},`
      + `"path":[{"earliest":"1970-01-01T00:00:10.000Z","latest":"1970-01-01T00:00:10.000Z",`
      + `"hash":"5n4AdH/SqeRYCl3hgCR3rNk7EvBVQsbBpn535NCoZkQ="}]}},"later":"log_end"}`
}
