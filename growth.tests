import ./absence { Entry }
import ./samples {
  AnyLog, FewStamps, clock, day, entry_at, event, first_moment, last_moment, log_of, log_with,
}

fn check(earlier: Head, later: Head, proof: GrowthProof) fails GrowthRefusal {
  check_growth(heads.skip_signature_check(earlier), heads.skip_signature_check(later), proof)
}

// A log that signed `before` signs `after`, and offers the proof that it works out over those.
fn offer(before: [Entry], after: [Entry]) fails GrowthRefusal {
  later = AnyLog.new(after)
  check(AnyLog.new(before).head(), later.head(), later.growth_from(before.size))
}

test "a log's growth is accepted between any two sizes, after a trip through JSON" {
  log = each(log_with(day()), log_of(List.filled_by(35, i => i / 3)))
  for to in 0..=log.entries.size {
    for from in 0..=to {
      proof = json.decode<GrowthProof>(json.encode(log.prove_growth(from, to)))
      expect check(log.head_at(from), log.head_at(to), proof) returns _
    }
  }
}

test "growth is checked at the first and last moments as at any others" {
  (first, last) = (first_moment(), last_moment())
  entries = [first, first, last, last].map(time => Entry { time, payload: [] })
  expect offer(entries[..each(0..=4)], entries) returns _
  expect offer(entries[1..3], entries[1..3] + entries[..1]) fails :out_of_order
}

test "a smaller head is older, and another of the same size is a fork" (proof: GrowthProof) {
  log = log_with(day())
  forked = log_with(day()[..3] + [event("z", "13:00")])
  offered = each(proof, log.prove_growth(3, 4), log.prove_growth(4, 4))
  expect check(log.head_at(4), log.head_at(each(0, 3)), offered) fails :older
  expect check(log.head_at(4), forked.head(), offered) fails :fork
}

test "an earlier entry can't be dropped, changed or moved" {
  size = each(1..=5)
  index = each(0..size)
  var dropped = day(), changed = day(), moved = day()
  _ = dropped.remove(index)
  changed[index].payload.push(0)
  moved.swap(index, index + 1)
  expect offer(day()[..size], each(dropped, changed, moved)) fails :not_linked
}

test "an added entry can't be stamped before the earlier head's latest" {
  five = day()[..5]
  expect offer(five, five + [event("x", "14:15")]) fails :out_of_order
  expect offer(five, day() + [event("x", "14:15")]) fails :out_of_order
  expect offer(five, five + [Entry { time: clock("15:00") - 1us, payload: [] }]) fails :out_of_order
  expect offer(five, five + [event("x", "15:00")]) returns _
}

test "added entries are compared with the latest stamp, which needn't be the last entry's" {
  before = [30, 10].map(entry_at)[..]
  expect offer(before, before + [entry_at(20)]) fails :out_of_order
  expect offer(before, before + [entry_at(30)]) returns _
}

test "added entries aren't compared with each other, which is left to window proofs" {
  entries = [10, 30, 20].map(entry_at)
  expect offer(entries[..each(0, 1, 3)], entries) returns _
}

type Damage = hash | earliest | latest | missing | repeated

test "a proof with anything changed, missing or extra isn't linked, and accuses nobody" {
  log = log_with(day())
  to = each(2..=7)
  from = each(1..to)
  var proof = log.prove_growth(from, to)
  step = each(0..proof.nodes.size)
  match each(Damage.all) {
    :hash => proof.nodes[step].hash[each(0, 31)] ^= 1
    :earliest => proof.nodes[step].earliest = clock("09:00")
    :latest => proof.nodes[step].latest = clock("09:00")
    :missing => _ = proof.nodes.remove(step)
    :repeated => proof.nodes.insert(step, proof.nodes[step])
  }

  expect check(log.head_at(from), log.head_at(to), proof) fails :not_linked
}

test "nodes are refused where none are needed, and the reverse" {
  log = log_with(day())
  (from, to) = each((0, 0), (0, 7), (4, 4))
  extra = GrowthProof { nodes: [tree.leaf(day()[3])] }
  expect check(log.head_at(from), log.head_at(to), extra) fails :not_linked
  expect check(log.head_at(4), log.head(), GrowthProof { nodes: [] }) fails :not_linked
}

test "a log can't hide an added entry's stamp by lying about a span" {
  later = AnyLog.new(day() + [event("x", "14:15")])
  var proof = later.growth_from(5)
  for edit node in proof.nodes {
    if node.earliest == clock("14:15") { node.earliest = clock("18:00") }
  }

  expect check(log_with(day()).head_at(5), later.head(), proof) fails :not_linked
}

test "the largest sizes are refused without overflow" {
  root = tree.leaf(entry_at(10))
  earlier = Head { size: each(1, (1 << 56) - 1), root }
  proof = GrowthProof { nodes: List.filled(each(1, 57, 58), root) }
  expect check(earlier, Head { size: 1 << 56, root }, proof) fails :not_linked
}

// The rule, for someone who can read both logs whole.
fn plain_refusal(before: [Entry], after: [Entry]) -> GrowthRefusal? {
  if after.size < before.size { return :older }
  if after.size == before.size and after != before { return :fork }
  if after[..before.size] != before { return :not_linked }
  if after[before.size..].any(added => before.any(kept => added.time < kept.time)) {
    return :out_of_order
  }

  none
}

test "the check agrees with reading both logs" (ours: FewStamps<12>, theirs: FewStamps<12>) {
  var stamps = ours.map(stamp => Int(stamp % 8))
  if each(true, false) { stamps.sort() }
  entries = stamps.map(entry_at)
  for size in 0..=entries.size {
    before = entries[..size]
    added = theirs.map(stamp => entry_at(stamp % 10))
    for after in [entries, before + added, added] {
      var refusal: GrowthRefusal? = none
      offer(before, after) catch e { refusal = e }
      expect refusal == plain_refusal(before, after)
    }
  }
}

test "a proof's JSON keeps its layout" {
  expect json.encode(log_of([10, 20]).prove_growth(0, 2)) == `{"nodes":[]}`
  expect json.encode(log_of([10, 20]).prove_growth(1, 2))
    == `{"nodes":[{"earliest":"1970-01-01T00:00:10.000Z","latest":"1970-01-01T00:00:10.000Z",`
      + `"hash":"5n4AdH/SqeRYCl3hgCR3rNk7EvBVQsbBpn535NCoZkQ="},`
      + `{"earliest":"1970-01-01T00:00:20.000Z","latest":"1970-01-01T00:00:20.000Z",`
      + `"hash":"FMRtb2oQqFU2tqLxF038UU27X9QIM7Gmq+FZQouu1jY="}]}`
}
