// Laws that span the log and the auditor. This file is only here for its proofs.

import ./absence { Window }
import ./audit_log { AuditLog }
import ./heads { Checked, Head }

// The builder makes a proof for every empty window, and the checker accepts it.
pub fn empty_window_is_accepted(log: AuditLog, checked: Checked<Head>, window: Window) {
  require heads.head_of(checked) == log.head()
  claim succeeds
    == log.entries.all(entry => entry.time < window.opens or entry.time > window.closes)

  _ = absence.check_proof(checked, window, log.prove_empty(window))
}
