#!/bin/sh
# Tests test/speed.sh itself. It has to fail on a copy of the package whose growth proofs
# also read a tenth of the entries under their later head, and give the same answers.
set -e

. test/support/scratch.sh

cp -R ./*.stet laws lemmas terms bench test "$work"
cd "$work"

sed -i '/^  GrowthProof { nodes: @tree.link(from, to) }$/i\
  for entry in @entries[..to / 10] {\
    if entry.time > @entries[to - 1].time { panic("out of order") }\
  }' audit_log.stet
grep -q 'to / 10' audit_log.stet || { echo "found no place to slow prove_growth"; exit 1; }

fails_with 'too slow' test/speed.sh
