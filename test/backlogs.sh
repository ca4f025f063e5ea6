#!/bin/sh
# Runs traces in which each of very many slow requests waits behind thousands of things. Each takes
# seconds, but would take minutes if every request had to look at each of those.
set -eu
. "$(dirname "$0")/long_traces.sh"

# Small writes that are merged into sends of 1 MB, of which 256 wait in the host, and many flushes.
analyze 'for (i = 0; i < 2256; i++) {
  if (i < 2000) for (j = 0; j < 256; j++) event("Q W " i * 2048 + j * 8 " + 8")
  if (i >= 256) {
    send = " W " (i - 256) * 2048 " + 2048"; event("D" send); now += 4000; event("C" send)
  }
  for (j = 0; j < 32; j++) {
    event("Q FWS"); event("D FN"); now += 500; event("C FN 0"); event("C WS 0")
  }
}'
expect_text 'Cause: a flush (512,000 requests)'
expect_text 'and 72,150 more (see --rows)'
