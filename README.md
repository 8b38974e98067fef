# absence

Proves that an append-only audit log has no entry inside a time window.
