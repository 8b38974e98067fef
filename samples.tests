// Sample logs, for the other tests to share.
import time
import ./absence { Entry, Inclusion, Window }
import ./audit_log { AuditLog }
import ./growth { GrowthProof }
import ./heads { Head }
import ./tree { Tree }

pub fn at(seconds: Int) -> Moment { Moment.from_seconds(seconds) }

pub fn first_moment() -> Moment {
  Moment.checked_from_micros(-(1 << 59)) else panic("in range")
}

pub fn last_moment() -> Moment { Moment.checked_from_micros(1 << 59) else panic("in range") }

pub fn entry_at(seconds: Int) -> Entry {
  Entry { time: at(seconds), payload: "at {seconds}".into_bytes() }
}

pub fn log_of(stamps: [Int]) -> AuditLog {
  var log = AuditLog.new()
  for stamp in stamps { log.append(entry_at(stamp)) }
  log
}

pub fn window(opens: Int, closes: Int) -> Window { Window.new(at(opens), at(closes)) }

pub fn clock(text: Str) -> Moment { time.parse("2027-01-07T{text}:00Z") else panic("not a time") }

pub fn event(payload: Str, stamp: Str) -> Entry {
  Entry { time: clock(stamp), payload: copy payload.bytes }
}

// Seven entries on one day, two of which share a stamp.
pub fn day() -> List<Entry> {
  [
    event("a", "10:00"),
    event("b", "11:00"),
    event("c", "11:00"),
    event("d", "13:00"),
    event("e", "15:00"),
    event("f", "16:00"),
    event("g", "18:00"),
  ]
}

pub fn log_with(entries: [Entry]) -> AuditLog {
  var log = AuditLog.new()
  for entry in entries { log.append(entry) }
  log
}

// The words that a call's failure is shown in, or none if it succeeds.
pub fn failure_text<E: Shown>(call: fn() fails E) -> Text? {
  call() catch e { return "{e}" }
  none
}

pub fn between(opens: Str, closes: Str) -> Window { Window.new(clock(opens), clock(closes)) }

// A dishonest log. It makes its hashes and proofs correctly, over any entries in any order.
pub type AnyLog { entries: List<Entry>, tree: Tree }

pub fn AnyLog.new(entries: [Entry]) -> AnyLog {
  var log = AnyLog { entries, tree: Tree.new() }
  for entry in entries { log.tree.push(tree.leaf(entry)) }
  log
}

pub fn AnyLog.head(self) -> Head { Head { size: @entries.size, root: @tree.root() } }

pub fn AnyLog.inclusion(self, index: Size) -> Inclusion {
  Inclusion { index, entry: @entries[index], path: @tree.path(index) }
}

// It has no nodes to offer if it has shrunk.
pub fn AnyLog.growth_from(self, size: Size) -> GrowthProof {
  GrowthProof { nodes: if size > @entries.size { [] } else { @tree.link(size, @entries.size) } }
}
