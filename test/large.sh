#!/bin/sh
# Runs long traces through the built program, $PROGRAM, in the shapes that could make it slow.
set -eu
. "$(dirname "$0")/long_traces.sh"

# A long test of split reads, in which the drive holds one of them.
analyze 'for (i = 0; i < 300000; i++) {
  at = i * 7919 % 1000003 * 16
  event("Q R " at " + 16"); event("X R " at " / " at + 8); event("G R " at " + 8")
  now += 5; event("D R " at " + 8"); event("D R " at + 8 " + 8")
  now += 20; event("C R " at + 8 " + 8")
  now += i == 123456 ? 70000 : 1; event("C R " at " + 8")
}'
expect_text '300,000 requests finished, 1 slow (10ms or more), 0 unfinished'
expect_text 'Cause: the drive (1 request)'

# The same blocks again and again, with no sends, so that they pile up.
analyze 'for (i = 0; i < 100000; i++) { now++; event("Q W 0 + 8"); event("C W 0 + 8") }'
expect_text '0 requests finished, 0 slow (10ms or more), 100,000 unfinished'

# One request in very many pieces.
analyze 'event("Q W 0 + 800000")
  for (i = 1; i < 100000; i++) event("X W " (i - 1) * 8 " / " i * 8)
  for (i = 0; i < 100000; i++) { now++; event("D W " i * 8 " + 8"); event("C W " i * 8 " + 8") }'
expect_text '100000 pieces, last 799992 + 8'

# Very many requests in one send.
analyze 'for (i = 0; i < 100000; i++) event("Q W " i * 8 " + 8")
  event("D W 0 + 800000"); now = 50000; event("C W 0 + 800000")'
expect_text 'Cause: the drive (100,000 requests)'

# Likewise, if it completes one request at a time, in any order.
analyze 'for (i = 0; i < 500000; i++) event("Q W " i * 8 " + 8")
  event("D W 0 + 4000000"); for (i = 0; i < 500000; i++) event("C W " i * 7919 % 500000 * 8 " + 8")'
expect_text '500,000 requests finished, 0 slow (10ms or more), 0 unfinished'

# Very many stalls, each behind a flush.
analyze 'for (i = 0; i < 50000; i++) {
  now += 100; event("Q FWS"); event("D FN"); now += 11000; event("C FN 0")
}'
expect_text 'and 49,990 more stalls'

# One forced write in very many pieces, whose ends come in the opposite order.
analyze 'event("Q WF 0 + 800000")
  for (i = 0; i < 100000; i++) { event("D W " i * 8 " + 8"); event("C W " i * 8 " + 8") }
  event("D FN"); now = 200000; event("C FN 0")
  for (i = 99999; i >= 0; i--) { now++; event("C W " i * 8) }'
expect_text 'Slowest: 300.000 ms'
expect_text 'Cause: a flush (1 request)'

# Very many ends that are never traced, and then very many flushes.
analyze 'for (i = 0; i < 200000; i++) {
    event("Q FW " i * 8 " + 8"); event("D W " i * 8 " + 8"); event("C W " i * 8 " + 8")
  }
  for (i = 0; i < 200000; i++) { event("Q FWS"); event("D FN"); now++; event("C FN 0") }'
expect_text '400,000 requests finished, 0 slow (10ms or more), 0 unfinished'

# One request that's requeued very many times, and then in very many pieces, while another waits.
analyze 'event("Q W 0 + 800000"); event("Q R 0 + 8")
  for (i = 0; i < 200000; i++) { event("D W 0 + 800000"); now++; event("R W 0 + 800000") }
  for (i = 0; i < 100000; i++) { event("D W " i * 8 " + 8"); event("R W " i * 8 " + 8") }
  event("D W 0 + 800000"); event("C W 0 + 800000"); event("D R 0 + 8"); event("C R 0 + 8")'
expect_text 'Cause: sends that were requeued (1 request), with 1 more waiting in the host meanwhile'

# A drive that dies with very many requests in it, and more behind them.
analyze 'for (i = 0; i < 200000; i++) event("Q R " i * 8 " + 8")
  event("D R 0 + 400000"); now = 30000000; event("R R 0 + 400000"); error = -5
  for (i = 0; i < 100000; i++) event("C R " i * 8 " + 8")
  event("C R 800000 + 800000")'
expect_text 'requeued (50,000 requests), with 150,000 more waiting in the host meanwhile'

# 128 reads outstanding on a drive of 32 slots, which pauses twice.
analyze 'for (i = 0; i < 128; i++) event("Q R " i * 8 " + 8")
  for (i = 0; i < 32; i++) event("D R " i * 8 " + 8")
  for (i = 0; i < 200000; i++) {
    now += i == 50000 || i == 120000 ? 80150 : 150; event("C R " i * 8 " + 8")
    event("D R " (i + 32) * 8 " + 8"); event("Q R " (i + 128) * 8 " + 8")
  }' --depth 32
expect_text 'Cause: a full drive queue (199,678 requests), then the drive (64 requests)'
expect_text 'Pause: 80.150 ms from 7.500000000 s'
expect_text 'Pause: 80.150 ms from 18.080000000 s'

# Very many sends that never come back, and a slow one, while fast reads fill the queue very often.
analyze 'for (i = 1; i < 100000; i++) event("D W " i * 8 " + 8")
  event("Q W 0 + 8"); event("D W 0 + 8")
  for (i = 0; i < 300000; i++) {
    now += 99; event("Q R 0 + 8"); event("D R 0 + 8"); now++; event("C R 0 + 8")
  }
  event("C W 0 + 8")' --depth 100001 --slow 100us
expect_text 'at most 100,001 of 100,001 taken, full for 300.000 ms'
expect_text 'and 299,990 more (see --rows)'

# A minute of slow writes, and then fast reads, of which the drive holds three.
analyze 'for (i = 0; i < 200000; i++) {
    now += 300; event("Q W " i * 8 " + 8"); event("D W " i * 8 " + 8")
    if (i >= 63) event("C W " (i - 63) * 8 " + 8")
  }
  event("C W " (i - 63) * 8 " + 504"); now = 61000000
  for (i = 1; i <= 150000; i++) {
    event("Q R 0 + 8"); event("D R 0 + 8"); now += i % 50000 ? 80 : 15000; event("C R 0 + 8")
  }' --from 61s --depth 64
expect_text 'from 61.000000000 s: 150,000 requests finished, 3 slow (10ms or more), 0 unfinished'
expect_text '0.080 ms in the drive'
expect_text 'at most 1 of 64 taken'
expect_text 'Stall 3 of 3'
