// Proves that an append-only audit log has no entry inside a time window.

pub module

import ./tree

pub type Entry = tree.Entry
