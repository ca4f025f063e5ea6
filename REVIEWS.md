# Reviews

## 2027-01-08, at 41c21c3

Two bugs. What was tried, through the built program:

- 40,000 traces from a separately written model of the kernel's splits, merges, requeues and flushes,
  with `--depth` and `--from`. Every unflagged row had its true total, host, requeued and drive times.
  Holds and pauses were right in every trace with no flag. The queue's figures were wrong in 544 traces,
  all of which had requests that share blocks (bug 1).
- 40,000 senseless traces. None panicked, `--from 0s` changed only the heading, and any other TIME kept
  just the measured requests' rows, unchanged.
- 31 ways to write TIME, odd process names, CRLF, a byte order mark, UTF-16, a 50 MB line, a cut file, a
  trace twice, the report as input, a folder, a full disk, and traces of up to 4 million requests.

### Bug 1: a send that has completed keeps its slot, if a larger send has the same blocks

    8,0 0 1 0.000 7 Q R 0 + 8 [fio]
    8,0 0 2 0.000 7 Q R 8 + 8 [fio]
    8,0 0 3 0.000 7 D R 0 + 16 [fio]
    8,0 0 4 0.001 7 Q R 8 + 8 [fio]
    8,0 0 5 0.001 7 D R 8 + 8 [fio]
    8,0 0 6 0.002 7 C R 8 + 8 [0]
    8,0 0 7 0.003 7 Q R 96 + 8 [fio]
    8,0 0 8 0.020 7 C R 0 + 16 [0]
    8,0 0 9 0.023 7 D R 96 + 8 [fio]
    8,0 0 10 0.024 7 C R 96 + 8 [0]

Run it with `--depth 2 --from 3ms`.

**Right:** line 7 has no "queue full", and its cause is the host. No event is lost, and each send has a
completion for exactly its blocks, so the drive held one send from 2 ms to 20 ms. NOTES.md's rule 8
counts only moments when it held two.

**Seen:** "full for 17.000 ms", a "queue full" of 17.000 and "Cause: a full drive queue", with no flag,
no UNCERTAIN and nothing on standard error.

It doesn't take `--from`. Move line 8 to the end, at 0.030, and `--depth 2` prints "at most 3 of 2 taken"
and a send beyond the depth, which README.md says means a wrong depth or a lost completion. There's
neither. NOTES.md does say that a slot follows a guess, but the request that's misjudged has no flag.

### Bug 2: minutes for a long backlog of writes with frequent flushes

This is a run of 97 s, in which 4 KB writes are merged into sends of 1 MB, 256 of those wait in the
host, and there's a flush every 1.5 ms on average. It's 175 MB, with 4.2 million requests.

    awk -v K=4 'function e(x) { printf "8,0 0 0 %.6f 7 %s [0]\n", t / 1e6, x }
      BEGIN { for (i = 0; i < 16256; i++) {
        if (i < 16000) for (j = 0; j < 256; j++) e("Q W " i * 2048 + j * 8 " + 8")
        if (i >= 256) { w = " W " (i - 256) * 2048 " + 2048"; e("D" w); t += 4000; e("C" w) }
        for (j = 0; j < K; j++) { e("Q FWS"); e("D FN"); t += 500; e("C FN 0"); e("C WS 0") } } }'

**Right:** about 10 s. README.md gives 8 s for 4 million requests. These writes take 9 s with no flushes
(K=0), and this very trace takes 10 s with `--stalls 0`.

**Seen:** 152 s with no options, and 41 s with K=1.

### For the owner to decide

README.md or NOTES.md names each of these gaps. Each was tried, and could mislead a user.

The host is named, with no UNCERTAIN, for a wait that the drive caused:

- A measured read waits 500 ms behind a slow warm-up write. Nothing mentions the write, even on standard
  error. The ticket asks for this.
- A read waits 499 ms behind a send that never completes, or 500 ms behind one from before the trace.
  The only hint is an unfinished request or an unmatched event.
- A read's first piece is 500 ms in the drive, and its second is sent afterward. Its row notes the slow
  piece, but the cause and the means give the time to the host.
- A read waits 30 s behind a hung flush, and fails in the host 1 ms before the flush does. It's the host's,
  and "held by flush" is 0.000. With the two failures swapped, it's the flush's.
- One hardware queue is full while the device has fewer than `--depth` sends.

A slow request is in no stall, or looks faster than it was:

- A 90 ms read takes the completion of a send from before the trace, and counts as 0.1 ms with no flag.
- A 90 ms flush request that just missed a flush counts as 1 ms. The summary says "0 slow", and counts it
  as ambiguous.
- Of two merged discards that aren't neighbors, the second stays unfinished. So does a forced write whose
  end isn't traced, or names a piece that failed in the host.
- The host fails a flush while another is in the drive. The one that succeeded after 90 ms is shown as
  FAILED after 20 ms, with no flag.
- The host fails a write whose flush is then requeued and sent. A later flush request of 87 ms is shown
  as 17 ms, with no flag.

The drive is named because the trace lost events:

- A read's completion is lost, with the Q and D of a later read of its blocks. It's shown as 5 s in the
  drive, with no warning at all.
- One lost flush completion makes later flushes of 0.1 ms look a second long. That's flagged.
- A completion that's lost in the warm-up holds a slot, and a measured stall is put down to a full drive
  queue. The only warning is on standard error, so a saved report has none (NOTES.md's open question).
