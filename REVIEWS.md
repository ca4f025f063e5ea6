# Reviews

## 2027-01-08, at 41c21c3

Two bugs. What was tried, through the built program:

- 40,000 traces from a separately written model of the kernel's splits, merges, requeues and flushes,
  with `--depth` and `--from`. Every unflagged row had its true total, host, requeued and drive times.
  Holds and pauses were right in every trace with no flag. The queue's figures were wrong in 544 traces,
  all of which had requests that share blocks (bug 1).
- 40,000 senseless traces. None panicked, `--from 0s` changed only the heading, and any other TIME kept
  just the measured requests' rows, unchanged.
- 31 ways to write TIME, odd process names, CRLF, a byte order mark, UTF-16, a 50 MB line, a cut file, a
  trace twice, the report as input, a folder, a full disk, and traces of up to 4 million requests.

### Bug 1: a send that has completed keeps its slot, if a larger send has the same blocks

    8,0 0 1 0.000 7 Q R 0 + 8 [fio]
    8,0 0 2 0.000 7 Q R 8 + 8 [fio]
    8,0 0 3 0.000 7 D R 0 + 16 [fio]
    8,0 0 4 0.001 7 Q R 8 + 8 [fio]
    8,0 0 5 0.001 7 D R 8 + 8 [fio]
    8,0 0 6 0.002 7 C R 8 + 8 [0]
    8,0 0 7 0.003 7 Q R 96 + 8 [fio]
    8,0 0 8 0.020 7 C R 0 + 16 [0]
    8,0 0 9 0.023 7 D R 96 + 8 [fio]
    8,0 0 10 0.024 7 C R 96 + 8 [0]

Run it with `--depth 2 --from 3ms`.

**Right:** line 7 has no "queue full", and its cause is the host. No event is lost, and each send has a
completion for exactly its blocks, so the drive held one send from 2 ms to 20 ms. NOTES.md's rule 8
counts only moments when it held two.

**Seen:** "full for 17.000 ms", a "queue full" of 17.000 and "Cause: a full drive queue", with no flag,
no UNCERTAIN and nothing on standard error.

It doesn't take `--from`. Move line 8 to the end, at 0.030, and `--depth 2` prints "at most 3 of 2 taken"
and a send beyond the depth, which README.md says means a wrong depth or a lost completion. There's
neither. NOTES.md does say that a slot follows a guess, but the request that's misjudged has no flag.

### Bug 2: minutes for a long backlog of writes with frequent flushes

This is a run of 97 s, in which 4 KB writes are merged into sends of 1 MB, 256 of those wait in the
host, and there's a flush every 1.5 ms on average. It's 175 MB, with 4.2 million requests.

    awk -v K=4 'function e(x) { printf "8,0 0 0 %.6f 7 %s [0]\n", t / 1e6, x }
      BEGIN { for (i = 0; i < 16256; i++) {
        if (i < 16000) for (j = 0; j < 256; j++) e("Q W " i * 2048 + j * 8 " + 8")
        if (i >= 256) { w = " W " (i - 256) * 2048 " + 2048"; e("D" w); t += 4000; e("C" w) }
        for (j = 0; j < K; j++) { e("Q FWS"); e("D FN"); t += 500; e("C FN 0"); e("C WS 0") } } }'

**Right:** about 10 s. README.md gives 8 s for 4 million requests. These writes take 9 s with no flushes
(K=0), and this very trace takes 10 s with `--stalls 0`.

**Seen:** 152 s with no options, and 41 s with K=1.

### For the owner to decide

README.md or NOTES.md names each of these gaps. Each was tried, and could mislead a user.

The host is named, with no UNCERTAIN, for a wait that the drive caused:

- A measured read waits 500 ms behind a slow warm-up write. Nothing mentions the write, even on standard
  error. The ticket asks for this.
- A read waits 499 ms behind a send that never completes, or 500 ms behind one from before the trace.
  The only hint is an unfinished request or an unmatched event.
- A read's first piece is 500 ms in the drive, and its second is sent afterward. Its row notes the slow
  piece, but the cause and the means give the time to the host.
- A read waits 30 s behind a hung flush, and fails in the host 1 ms before the flush does. It's the host's,
  and "held by flush" is 0.000. With the two failures swapped, it's the flush's.
- One hardware queue is full while the device has fewer than `--depth` sends.

A slow request is in no stall, or looks faster than it was:

- A 90 ms read takes the completion of a send from before the trace, and counts as 0.1 ms with no flag.
- A 90 ms flush request that just missed a flush counts as 1 ms. The summary says "0 slow", and counts it
  as ambiguous.
- Of two merged discards that aren't neighbors, the second stays unfinished. So does a forced write whose
  end isn't traced, or names a piece that failed in the host.
- The host fails a flush while another is in the drive. The one that succeeded after 90 ms is shown as
  FAILED after 20 ms, with no flag.
- The host fails a write whose flush is then requeued and sent. A later flush request of 87 ms is shown
  as 17 ms, with no flag.

The drive is named because the trace lost events:

- A read's completion is lost, with the Q and D of a later read of its blocks. It's shown as 5 s in the
  drive, with no warning at all.
- One lost flush completion makes later flushes of 0.1 ms look a second long. That's flagged.
- A completion that's lost in the warm-up holds a slot, and a measured stall is put down to a full drive
  queue. The only warning is on standard error, so a saved report has none (NOTES.md's open question).

## 2027-01-08, at 4a3eb35

Four more bugs, in the same code. What was tried, through the built program:

- 100,000 traces from another separately written model, with errors in the drive and in the host, forced
  writes, partial completions, remainders that are queued again and two flush queues. They were run as
  1,000 devices to a file. No request was lost or invented. Of 308,204 unflagged rows, 17 had wrong times
  or a wrong error (bug 3). None did once the writes that fail in the host had no end.
- Links, a named pipe, odd file names, a gzipped trace, a file that's replaced or emptied while it's read,
  a report appended to its trace, and extreme `--slow`, `--depth`, `--rows` and `--stalls`. All were fine.
- A stall of a million requests among 20,000 small ones, 200,000 stalls printed in full, 3 million
  requeues, 10,000 reads behind a million requeues, and 256 overlapping reads at a time. None took 10 s.

The inputs are written by hand or generated. None was checked against a real kernel or blkparse.

### Bug 3: a forced write takes the end and the error of another write that failed in the host

    8,0 0 1 0.000 7 Q WF 16 + 8 [db]
    8,0 0 2 0.000 7 D W 16 + 8 [db]
    8,0 0 3 0.001 0 C W 16 + 8 [0]
    8,0 0 4 0.001 7 D FN [db]
    8,0 0 5 0.002 8 Q WF 16 + 8 [fio]
    8,0 0 6 0.003 0 C W 16 + 8 [-5]
    8,0 0 7 0.003 0 C W 16 [-5]
    8,0 0 8 0.090 0 C FN 0 [0]
    8,0 0 9 0.090 0 C W 16 [0]

**Right:** line 1 succeeds after 90 ms, held by the flush, or else it's flagged, since two ends name its
block. SPEC.md says that ambiguous matches are flagged, and NOTES.md's rule 4 that a request with no flag
has its own times and its own error. Both writes are flagged if the second is sent before it fails.

**Seen:** "0 slow", no stall, and one unmatched event. With `--slow 0s`, line 1 is shown as 3 ms and
"FAILED with error -5", with no flag. It's the same with `FW` on line 5. README.md's nearest limit says
only that such an end is unmatched and that its own write stays unfinished.

### Bug 4: minutes for a trace that has a volume beside its drive

This is a million reads of 4 KB to 1 MB within 1 GB, one at a time, traced on a volume and on the drive
under it. It's 206 MB.

    awk -v N=1000000 -v V=1 'function e(d, x) { printf "%s 0 0 %.4f 7 %s [0]\n", d, t / 1e4, x }
      BEGIN { for (i = 0; i < N; i++) {
        w = " R " int(rand() * 262144) * 8 " + " (1 + int(rand() * 256)) * 8
        if (V) e("253,0", "Q" w); e("8,0", "Q" w); e("8,0", "D" w); t += 2
        e("8,0", "C" w); if (V) e("253,0", "C" w) } }'

**Right:** a few seconds. README.md gives 8 s for 1 GB. It does advise against tracing a volume, but only
because its requests stay unfinished.

**Seen:** 196 s with no options. Half as many reads take 47 s, and a quarter 12 s. The drive alone (V=0)
takes 1.3 s.

### Bug 5: a forced flush request finishes at the first of its two flushes

The request has no blocks, and asks both for a flush and to be forced, on a drive that can't force.

    8,0 0 1 0.000 7 Q FWFS [sync]
    8,0 0 2 0.000 7 D FN [sync]
    8,0 0 3 0.001 0 C FN 0 [0]
    8,0 0 4 0.001 7 D FN [sync]
    8,0 0 5 0.091 0 C FN 0 [-5]
    8,0 0 6 0.091 0 C WS 0 [-5]

**Right:** it fails after 91 ms, or else it's flagged (rule 4). NOTES.md says that a flush request
finishes with its flush, but also that a forced write finishes after the flush that follows it, and
nothing else here could have asked for the second.

**Seen:** it finishes in 1 ms with no error and no flag. There's "0 slow", and two unmatched events.

### Bug 6: an event is dropped when one of blkparse's own lines is cut short and runs into it

    Input file sda.blktrace.127 ad  8,0 0 1 0.000 7 Q R 0 + 8 [fio]
    8,0 0 2 0.000 7 D R 0 + 8 [fio]
    8,0 0 3 0.090 0 C R 0 + 8 [0]

**Right:** line 1 is reported as unreadable, and the exit code is 1, as when an event's line runs into
the next. NOTES.md's rule 7 lets nothing be dropped silently.

**Seen:** exit code 0, and nothing about line 1. The 90 ms read is in no stall, and the only hint is two
unmatched events.

### For the owner to decide

These follow the rules in NOTES.md or README.md, and aren't in the earlier list. Each was tried.

The cause could mislead, and there's no UNCERTAIN:

- A read waits 499 ms while a SMART query is in the drive. It's the host's, even with `--depth`, and nothing
  mentions the query.
- A drive stalls twice running. One read is in it for 100 ms, and a second waits for that and is then in it
  for 90 ms. A third that waits only for the second is the host's fault, since the second lets nobody off.
- The host holds a write for 16 ms, and another process's flush is out for 9 of them. The cause is the
  flush, though another write was sent and completed meanwhile.

A slow request is in no stall, or a request is invented:

- Two discards that aren't neighbors are merged, and the range that's sent covers a third that's waiting.
  The third takes 93 ms, but counts as 2 ms with no flag. README.md's limit doesn't mention it.
- A write whose completion names other blocks, as a zoned drive's append may, stays unfinished. A 50 ms
  write command without blocks, such as a zone's reset, is only an unmatched event.
- A trace's first request is split and its remainder is queued again, but another process's line comes
  before the first G. The remainder becomes a second request, which is flagged and never finishes.
