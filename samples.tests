// Sample logs, for the other tests to share.
import time
import ./absence { Entry, Inclusion, Proof, Window }
import ./audit_log { AuditLog }
import ./growth { GrowthProof }
import ./heads { Head }
import ./tree { Tree }

pub fn at(seconds: Int) -> Moment { Moment.from_seconds(seconds) }

pub fn first_moment() -> Moment {
  Moment.checked_from_micros(-(1 << 59)) else panic("in range")
}

pub fn last_moment() -> Moment { Moment.checked_from_micros(1 << 59) else panic("in range") }

pub fn entry_at(seconds: Int) -> Entry {
  Entry { time: at(seconds), payload: "at {seconds}".into_bytes() }
}

pub fn window(opens: Int, closes: Int) -> Window { Window.new(at(opens), at(closes)) }

pub fn clock(text: Str) -> Moment { time.parse("2027-01-07T{text}:00Z") else panic("not a time") }

pub fn event(payload: Str, stamp: Str) -> Entry {
  Entry { time: clock(stamp), payload: copy payload.bytes }
}

// Seven entries on one day, two of which share a stamp.
pub fn day() -> List<Entry> {
  [
    event("a", "10:00"),
    event("b", "11:00"),
    event("c", "11:00"),
    event("d", "13:00"),
    event("e", "15:00"),
    event("f", "16:00"),
    event("g", "18:00"),
  ]
}

pub fn log_with(entries: [Entry]) -> AuditLog {
  var log = AuditLog.new()
  for entry in entries { log.append(entry) }
  log
}

pub fn log_of(stamps: [Int]) -> AuditLog { log_with(stamps.map(entry_at)) }

// The words that a call's failure is shown in, or none if it succeeds.
pub fn failure_text<E: Shown>(call: fn() fails E) -> Text? {
  call() catch e { return "{e}" }
  none
}

pub fn between(opens: Str, closes: Str) -> Window { Window.new(clock(opens), clock(closes)) }

// A log that may be dishonest. It makes its hashes and paths correctly, but takes any entries in
// any order, and offers any two of them as neighbors.
pub type AnyLog { entries: List<Entry>, pub readonly tree: Tree }

pub fn AnyLog.new(entries: [Entry]) -> AnyLog {
  var log = AnyLog { entries, tree: Tree.new() }
  for entry in entries { log.tree.push(tree.leaf(entry)) }
  log
}

pub fn AnyLog.of(stamps: [Int]) -> AnyLog { AnyLog.new(stamps.map(entry_at)) }

pub fn AnyLog.head(self) -> Head { Head { size: @entries.size, root: @tree.root() } }

pub fn AnyLog.inclusion(self, index: Size) -> Inclusion {
  Inclusion { index, entry: @entries[index], path: @tree.path(index) }
}

// An index just outside the log stands for the marker at that end.
pub fn AnyLog.proof(self, earlier: Int, later: Int) -> Proof {
  Proof {
    earlier: if earlier < 0 { :log_start } else { :neighbor(@inclusion(earlier)) },
    later: if later == @entries.size { :log_end } else { :neighbor(@inclusion(later)) },
  }
}

// It has no nodes to offer if it has shrunk.
pub fn AnyLog.growth_from(self, size: Size) -> GrowthProof {
  GrowthProof { nodes: if size > @entries.size { [] } else { @tree.link(size, @entries.size) } }
}

// Stamps for a test to draw. Each test gives the most that it can afford.
pub type FewStamps<most> = List<u8> where it.size <= most
