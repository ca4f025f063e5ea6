#!/bin/sh
# Runs traces in which each of very many slow requests waits behind thousands of things. Each takes
# seconds, but would take minutes if every request had to look at each of those.
set -eu
. "$(dirname "$0")/long_traces.sh"

# Small writes that are merged into sends of 1 MB, of which 256 wait in the host, and many flushes.
analyze 'for (i = 0; i < 2256; i++) {
  if (i < 2000) for (j = 0; j < 256; j++) event("Q W " i * 2048 + j * 8 " + 8")
  if (i >= 256) {
    send = " W " (i - 256) * 2048 " + 2048"; event("D" send); now += 4000; event("C" send)
  }
  for (j = 0; j < 32; j++) {
    event("Q FWS"); event("D FN"); now += 500; event("C FN 0"); event("C WS 0")
  }
}'
expect_text 'Cause: a flush (512,000 requests)'
expect_text 'and 72,150 more (see --rows)'

# Queues 300,000 writes, no two of which have the same times, and finishes each 150,000 later.
# The arguments are what's done with a new write, what's done with an old one, and what comes
# between writes.
backlog() {
  analyze 'for (i = 0; i < 450000; i++) {
    write = " W " i * 8 " + 8"; if (i < 300000) { '"$1"' }
    write = " W " (i - 150000) * 8 " + 8"; if (i >= 150000) { '"$2"' }
    now += 100; '"$3"'
  }'
}

queue='event("Q" write)'
send='event("D" write)'
complete='event("C" write)'
flush='event("Q FWS"); event("D FN"); now += 400; event("C FN 0"); event("C WS 0")'

# They wait behind flushes in the host, or in the drive, or after their blocks.
backlog "$queue" "$send; $complete" "$flush"
expect_text 'Cause: a flush (300,000 requests)'
backlog "$queue; $send" "$complete" "$flush"
expect_text 'Cause: the drive (300,000 requests)'
backlog 'event("Q WF " i * 8 + 8 " + 8"); write = " W " i * 8 + 8 " + 8"; '"$send; $complete" \
  'event("C W " (i - 150000) * 8 + 8)' "$flush"
expect_text 'Cause: a flush (300,000 requests)'

# The flushes overlap more and more, since some completions are lost, and they're often requeued.
backlog "$queue" "$send; $complete" \
  'if (i % 2000 == 0) event("D FN"); event("D FN"); now += 50; event("R FN 0"); '"$flush"
expect_text 'Cause: a flush ('

# They wait behind reads that are slow in the drive. The last read is in a stall of its own.
backlog "$queue" "$send; $complete" \
  'event("Q R 0 + 8"); event("D R 0 + 8"); now += 10000; event("C R 0 + 8")'
expect_text 'Cause: the drive (449,999 requests), with 300,000 more waiting in the host meanwhile'
