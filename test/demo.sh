#!/bin/sh
# Runs the demo with a fresh key, so that a real signature goes from the log to the auditor.
set -e

. test/support/scratch.sh

stet build demo/main.stet -o "$work/demo"
LOG_KEY=$(new_key) "$work/demo" > "$work/output"

diff - "$work/output" <<END
06:00 to 08:00: nothing was recorded
10:00 to 12:00: nothing was recorded
12:00 to 13:00: no proof: entry 1 is inside the window
18:00 to 23:00: nothing was recorded as of this head
a spliced proof: refused: the proof's two sides aren't next to each other in the log
a forged head: refused: the tree head isn't signed by the log's key
a dropped entry, by one head alone: nothing was recorded
a dropped entry, by following: refused: the proof doesn't show that the later head extends the earlier one
the true log: moved to the head of size 5
END
