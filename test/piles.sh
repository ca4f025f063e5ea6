#!/bin/sh
# Runs traces in which unfinished requests pile up on the same blocks. Each takes seconds, but would
# take minutes if an event had to look at all that it overlaps.
set -eu
. "$(dirname "$0")/long_traces.sh"

# Reads of 4 KB to 1 MB within 1 GB, traced on both a volume and its drive.
analyze 'for (i = 0; i < 500000; i++) {
  read = " R " int(rand() * 262144) * 8 " + " (1 + int(rand() * 256)) * 8
  event_on("253,0", "Q" read); event("Q" read); event("D" read); now += 200
  event("C" read); event_on("253,0", "C" read)
}'
expect_text 'Device 253,0: 0 requests finished, 0 slow (10ms or more), 500,000 unfinished'
expect_text 'Device 8,0: 500,000 requests finished, 0 slow (10ms or more), 0 unfinished'
