#!/bin/sh
# Runs traces in which unfinished requests pile up on the same blocks. Each takes seconds, but would
# take minutes if an event had to look at all that it overlaps.
set -eu
. "$(dirname "$0")/long_traces.sh"

# Reads of 4 KB to 1 MB within 1 GB, traced on both a volume and its drive.
analyze 'for (i = 0; i < 500000; i++) {
  read = " R " int(rand() * 262144) * 8 " + " (1 + int(rand() * 256)) * 8
  event_on("253,0", "Q" read); event("Q" read); event("D" read); now += 200
  event("C" read); event_on("253,0", "C" read)
}'
expect_text 'Device 253,0: 0 requests finished, 0 slow (10ms or more), 500,000 unfinished'
expect_text 'Device 8,0: 500,000 requests finished, 0 slow (10ms or more), 0 unfinished'

# Queues 120,000 such reads within 32 MB, and does what the argument says with each.
pile_up() {
  analyze 'for (i = 0; i < 120000; i++) {
    now++; at = int(rand() * 8192) * 8; size = (1 + int(rand() * 256)) * 8
    read = " R " at " + " size; event("Q" read); '"$1"'
  }'
}

# A volume that traces no completions, or only some.
pile_up ''
expect_text '0 requests finished, 0 slow (10ms or more), 120,000 unfinished'
pile_up 'if (i % 2) event("C" read)'
expect_text 'Events that match no request: 60,000'

# One that fails a third of its reads.
pile_up 'error = i % 3 ? 0 : -5; event("C" read)'
expect_text '40,000 requests finished'

# One that splits them into stripes, with and without completions.
stripes='for (cut = at - at % 1024 + 1024; cut < at + size; cut += 1024) {
  event("X R " (cut - 1024 > at ? cut - 1024 : at) " / " cut)
}'
pile_up "$stripes"'; event("C" read)'
expect_text '0 requests finished, 0 slow (10ms or more), 120,000 unfinished'
pile_up "$stripes"
expect_text '0 requests finished, 0 slow (10ms or more), 120,000 unfinished'

# A drive whose trace has lost half of the completions, some of which were errors.
pile_up 'event("D" read); error = i % 3 ? 0 : -5; if (i % 2) event("C" read)'
expect_text '60,000 requests finished'
