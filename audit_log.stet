// The log's side, which keeps the entries and makes heads and proofs from them.

pub module

must only panic explicitly

import ./absence { Entry, Inclusion, Proof, Window }
import ./growth { GrowthProof }
import ./heads { Head, Node }
import ./terms/model
import ./tree { Tree }

pub type AuditLog { pub readonly entries: List<Entry>, tree: Tree }
  claim every i in 1..@entries.size { @entries[i - 1].time <= @entries[i].time }
  claim @tree.leaves().size == @entries.size
    and every i, entry in @entries { @tree.leaves()[i] == model.leaf(entry) }
  claim every method { (old @entries).is_prefix_of(@entries) }

pub spec fn AuditLog.leaves(self) -> [Node] { @tree.leaves() }

pub fn AuditLog.new() -> AuditLog uses nothing {
  claim result.entries.is_empty()

  AuditLog { entries: [], tree: Tree.new() }
}

// The entry was stamped before the log's last one, whose time is `latest`.
pub data Backdated { latest: Moment }

Backdated is Shown {
  fn text(self) -> Text {
    "the entry is stamped before the log's last one, at {@latest}"
  }
}

// Entries may share a stamp, and then keep the order that they came in.
pub fn AuditLog.append(edit self, take entry: Entry) fails Backdated uses nothing {
  claim never panics
  claim terminates
  claim fails == ((old @entries).last() is some(last) and (old entry).time < last.time)
  claim if fails Backdated { latest } { (old @entries).last()?.time == latest }
  claim if succeeds { @entries == old @entries + [old entry] } else { identical(self, old self) }

  if @entries.last() is some(last) and entry.time < last.time {
    fail Backdated { latest: last.time }
  }

  @tree.push(tree.leaf(entry))
  @entries.push(entry)
}

// Returns the head over all the entries so far, for the caller to sign.
pub fn AuditLog.head(self) -> Head uses nothing {
  claim never panics
  claim terminates

  Head { size: @entries.size, root: @tree.root() }
}

// The size that was asked for is more than the log's, which is `size`.
pub data BeyondLog { size: Size }

BeyondLog is Shown {
  fn text(self) -> Text { "the log's size is only {@size}" }
}

// Returns the head that the log had at this size.
pub fn AuditLog.head_at(self, size: Size) -> Head fails BeyondLog uses nothing {
  claim never panics
  claim terminates
  claim fails == (size > @entries.size)
  claim if fails BeyondLog { size: actual } { actual == @entries.size }
  claim if succeeds {
    result.size == size and result.root == model.root_of(@leaves()[..size])
  }

  claim if succeeds and size == @entries.size { result == @head() }

  if size > @entries.size { fail BeyondLog { size: @entries.size } }

  Head { size, root: @tree.root_at(size) }
}

// There's no proof, since the window holds an entry. `index` is that of its first.
pub data NotEmpty { index: Size }

NotEmpty is Shown {
  fn text(self) -> Text { "entry {@index} is inside the window" }
}

// Builds a proof against the head that `head` returns now.
pub fn AuditLog.prove_empty(self, window: Window) -> Proof fails NotEmpty uses nothing {
  claim never panics
  claim terminates
  claim fails == @entries.any(entry => window.opens <= entry.time <= window.closes)
  claim if fails NotEmpty { index } {
    @entries.find_where(entry => window.opens <= entry.time <= window.closes) == index
  }

  claim if succeeds { absence.is_valid(result, @head(), window) }

  @bracket(window, @entries.size)
}

// Answers as `prove_empty` did when the log had this size, so later entries don't count.
pub fn AuditLog.prove_empty_at(self, window: Window, size: Size) -> Proof fails BeyondLog | NotEmpty
    uses nothing {
  claim never panics
  claim terminates
  claim (fails BeyondLog) == (size > @entries.size)
  claim if fails BeyondLog { size: actual } { actual == @entries.size }
  claim if size <= @entries.size {
    fails == @entries[..size].any(entry => window.opens <= entry.time <= window.closes)
  }

  claim if succeeds { absence.is_valid(result, @head_at(size), window) }

  if size > @entries.size { fail BeyondLog { size: @entries.size } }

  @bracket(window, size)
}

// Finds the window's neighbors among the first `size` entries.
fn AuditLog.bracket(self, window: Window, size: Size) -> Proof fails NotEmpty {
  require size <= @entries.size

  gap = @entries[..size].partition_point(entry => entry.time < window.opens)
  if gap < size and @entries[gap].time <= window.closes { fail NotEmpty { index: gap } }

  Proof {
    earlier: if gap == 0 { :log_start } else { :neighbor(@inclusion(gap - 1, size)) },
    later: if gap == size { :log_end } else { :neighbor(@inclusion(gap, size)) },
  }
}

internal fn AuditLog.inclusion(self, index: Size, size: Size) -> Inclusion {
  require index < size <= @entries.size
  claim never panics
  claim terminates
  claim result.index == index and result.entry == @entries[index]
  claim result.path == model.path_of(@leaves()[..size], index)
  claim absence.is_authentic(result, @head_at(size))

  Inclusion { index, entry: @entries[index], path: @tree.path_at(index, size) }
}

pub data Shrinks {}

Shrinks is Shown {
  fn text(self) -> Text { "a log can't grow to a smaller size" }
}

// Proves that the head at size `to` extends the one at size `from`.
pub fn AuditLog.prove_growth(self, from: Size, to: Size) -> GrowthProof fails BeyondLog | Shrinks
    uses nothing {
  claim never panics
  claim terminates
  claim succeeds == (from <= to <= @entries.size)
  claim (fails BeyondLog) == (from > @entries.size or to > @entries.size)
  claim if fails BeyondLog { size } { size == @entries.size }
  claim if succeeds { growth.is_valid(result, @head_at(from), @head_at(to)) }

  if max(from, to) > @entries.size { fail BeyondLog { size: @entries.size } }
  if to < from { fail Shrinks {} }

  GrowthProof { nodes: @tree.link(from, to) }
}
