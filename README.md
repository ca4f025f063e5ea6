# blkstall

Says whether the drive or the host made a storage request slow. It reads a Linux block trace,
rebuilds each original request from the ranges that were queued, split, merged, sent, requeued and
completed, and groups the slow ones into stalls.

    stet build -o tmp/blkstall
    tmp/blkstall examples/trace.txt
    tmp/blkstall --slow 500us --stalls 1 --rows 50 < examples/trace.txt

The input is the text that `blkparse` prints by default, from a file or standard input. Trace the
drive itself and not a volume on top of it, whose requests are never sent and so never finish. A
request is slow if it takes 10 ms, or what `--slow` says. This is one of the sample's stalls:

    Stall 2 of 3: 45.230 ms from 1.000000000 s, 2 requests
      Cause: a flush (2 requests)
      Mean: 21.520 ms in the host, 0.000 ms requeued, 22.600 ms in the drive
      Flush on line 19: 45.000 ms in the drive, held 2 requests
      line  request        process  total ms    host  requeued   drive  held by flush  notes
        17  flush          sync       45.010   0.010     0.000  45.000         45.000
        20  read 2000 + 8  fio        43.230  43.030     0.000   0.200         43.010

A request's times are those of its piece that completed last.

| Column | Meaning |
|-|-|
| line | The line of the trace that queued the request |
| drive | From the last send to the completion |
| requeued | From each earlier send to its requeue, which is blamed on neither side |
| host | The rest of the total |
| held by flush | How much of the total passed while a flush that held it was in the drive |
| notes | Splits, merges, requeues and errors, and `AMBIGUOUS` if the match is a guess |

The report also lists requests that never finished, and counts events that match no request.

It exits with 0 after a report, whether or not there were stalls. It exits with 1 for a trace that
has no events, is out of order or has unreadable lines (which are skipped, and the report is still
printed), with 2 for a wrong option or a file that can't be read, and with 3 if the report can't be
written.

A trace of 1 GB with 4 million requests took 8 seconds and 14 MB. Memory grows with the slow
requests, the unfinished ones and the flushes.

## What's proved

- However a request is cut, its pieces hold each of its blocks exactly once, and no others.
- An event's range, merged or not, is divided into parts that hold each of its blocks exactly once,
  and no piece is given a block that it doesn't have.
- A request has a last piece, and so a timing, exactly when every one of its blocks is in a piece
  that has completed.
- A piece's drive time is the time since its last send. The drive is never named as the cause for a
  request that spent half its time or more before that send.
- Host, requeued and drive time add up to the total, before they're cut to microseconds to print.
- Grouping puts each slow request in exactly one stall.

It's checked on every step that a piece completes only from the drive, and that its time never goes
backward.

## What's only tested

- Finding the pieces that an event means, applying it to them, and flagging ambiguous matches. These
  are compared with a pretend host and drive that know whose each block is: every request without a
  flag has to have its true times.
- Reading the trace, following flushes and what they held, where stalls begin and end, a stall's
  causes, and the report's text.

The test traces are written by hand or generated. None was captured from a real kernel.
