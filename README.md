# blkstall

blkstall tells a drive's test engineers whether the drive or the host made a storage request slow. It
reads a Linux block trace, which knows work only by its blocks, and rebuilds each original request from
the ranges that were queued, split, merged, sent, requeued and completed. It then says where the slow
requests spent their time.

## Words that it uses

- A **request** is one read, write, discard or flush, as a process queued it. It's **slow** if it takes
  10 ms or more, or what `--slow` says.
- A **send** is one command that the host hands to the drive, which is a D line in the trace. It may
  carry a part of a request, or several requests that were merged. It either completes or is
  **requeued**, which means that it's handed back to the host.
- A **piece** is a range of one request's blocks that travel together. A request starts as one piece, and
  is cut whenever an event names only some of a piece's blocks.
- A **stall** is a group of one device's slow requests whose lives overlap or touch.
- A **flush** makes the drive write out its cache, and it can **hold** other requests meanwhile. A
  **forced** (FUA) request has to reach the medium and not just the cache, so it may need one more flush.
- An **end** is a completion that names a block but no length, as in `C W 64`. It says that work which
  involved a flush is over. A flush request's end names block 0.
- A request is **flagged** `AMBIGUOUS` if it's a guess which events were its own.

## Finding out why requests were slow

Build the command, and give it a trace. This shows the two worst stalls of the sample:

    stet build -o tmp/blkstall
    tmp/blkstall --stalls 2 examples/trace.txt

It prints:

    Device 8,0: 6 requests finished, 5 slow (10ms or more), 0 unfinished
      Mean: 10.312 ms in the host, 0.001 ms requeued, 47.577 ms in the drive
      Slowest: 120.420 ms

    Stall 1 of 3: 120.420 ms from 0.500000000 s, 2 requests
      Cause: the drive (2 requests)
      Mean: 0.414 ms in the host, 0.003 ms requeued, 120.000 ms in the drive
      line  request          process  total ms   host  requeued    drive  held by flush  notes
         5  read 8192 + 512  fio       120.420  0.417     0.003  120.000          0.000  2 pieces, last 8448 + 256; merged; 1 requeue
         9  read 8704 + 8    fio       120.415  0.412     0.003  120.000          0.000  merged; 1 requeue

    Stall 2 of 3: 45.230 ms from 1.000000000 s, 2 requests
      Cause: a flush (2 requests)
      Mean: 21.520 ms in the host, 0.000 ms requeued, 22.600 ms in the drive
      Flush on line 19: 45.000 ms in the drive, held 2 requests
      line  request        process  total ms    host  requeued   drive  held by flush  notes
        17  flush          sync       45.010   0.010     0.000  45.000         45.000
        20  read 2000 + 8  fio        43.230  43.030     0.000   0.200         43.010

    and 1 more stall (see --stalls)

The report begins with a summary of the device, and the stall with the slowest request comes next. Here
the drive took 120 ms over one send that two reads shared. In the second stall, a flush took 45 ms, and
a read waited in the host behind it.

It's [proved](#whats-proved) that cutting a request loses and invents no block, that a request is followed
until its last block completes, and that a piece's drive time starts at its last send. Reading the trace,
matching flushes and ends, and wording the report are [only tested](#whats-only-tested).

A trace is the text that `blkparse` prints by default, and it comes from a file or standard input. Trace
the drive itself and not a volume on top of it, whose requests are never sent and so finish only if they
fail.

| Option | What it does |
|-|-|
| `--slow TIME` | It sets how long a request has to take to be slow, as in `500us`. The default is `10ms`. |
| `--stalls N` | It shows only each device's N worst stalls. The default is 10. |
| `--rows N` | It shows only the first N lines of each list: a stall's slowest requests, its longest flushes and pauses, and the oldest unfinished requests. The default is 10. |
| `--depth N` | It says how many sends each device can hold, so that a full drive isn't taken for a slow host. |
| `--from TIME` | It leaves out the warm-up, which is everything before TIME. |

`--stalls` and `--rows` change no count or mean, and the report says how many more there are.

## Reading the report

Each row of a stall is a request, and its times are those of its piece that completed last.

| Column | Meaning |
|-|-|
| line | This is the line of the trace that queued the request. |
| drive | This runs from the last send to the completion. It's 0 for a piece that the host failed. |
| requeued | This runs from each earlier send to its requeue. It's blamed on neither side, since it may be a busy driver or a drive that hung. |
| host | This is the rest of the total. |
| held by flush | This much of the total passed while a flush that held it was out, until that completed or was requeued. |
| queue full | With `--depth`, this much of the host time passed while the drive's queue was full. It may overlap "held by flush". |
| notes | These give its splits, merges, requeues and errors, and its flag. |

When a drive hangs until a reset, the cause is "sends that were requeued". Requests that spent most of
their wait behind those sends, or behind a slow drive, are counted as "waiting in the host meanwhile"
and not as the host's fault. If the host gives up on a request without another send, the request
finishes there, with the note "FAILED in the host".

A forced flush request finishes at its end, and so does a forced write that the drive doesn't force by
itself. The wait for that end is host time.

The report also lists requests that never finished, and counts events that match no request.

The command exits with 0 after a report, whether or not there were stalls. It exits with 1 for a trace
that has no events, is out of order or has unreadable lines (which are skipped, and the report is still
printed), with 2 for a wrong option or a file that can't be read, and with 3 if the report can't be
written.

## A saturated drive or a slow host

A test that keeps more requests outstanding than the drive can hold makes the rest wait in the host,
and by default the host is blamed. `--depth N` says how many sends each device can hold:

    tmp/blkstall --depth 2 examples/trace.txt

For a SATA, SAS or USB drive, that's in `/sys/block/sdX/device/queue_depth`. For NVMe, each hardware
queue's is in `/sys/block/nvmeXnY/mq/*/nr_tags`. It isn't `queue/nr_requests`, which can include what
a scheduler holds in the host.

A send takes a slot until all of its blocks have completed or been requeued, and so does a flush. The
queue is full while N or more are taken. The report then has more in it:

- Each device's summary gives the most slots ever taken and the total time full.
- Each request has a "queue full" time. If that's more than half of its host time, its cause is "a full
  drive queue" in place of the host.
- Each stall lists its pauses, with the longest first. A pause is a stretch of `--slow` or longer in which
  the drive had one of the stall's requests and completed nothing.
- The summary counts the sends that made more than N taken, which mean a wrong depth or a lost
  completion. If a device has any, its stalls that name a full drive queue are marked UNCERTAIN.

Here's the start of a stall from another trace, of 128 outstanding reads, on a drive of 32 slots that paused twice:

    Stall 1 of 1: 30160.000 ms from 0.000000000 s, 199,934 requests
      Cause: a full drive queue (199,678 requests), then the drive (64 requests), with 192 more waiting in the host meanwhile
      Mean: 14.475 ms in the host, 0.000 ms requeued, 4.825 ms in the drive
      Pause: 80.150 ms from 7.500000000 s with no completion
      Pause: 80.150 ms from 18.080000000 s with no completion

## Leaving out the warm-up

`--from TIME` leaves everything before TIME out of the report, such as a run's preconditioning writes.
TIME is on the trace's clock, and is written as for `--slow` (`61s`, `1.5s`, `2m`), so to a microsecond
at the finest. Line numbers and times stay the trace's own.

    tmp/blkstall --from 1s examples/trace.txt

- A request is measured if it was queued at TIME or later. Any other is the warm-up's, whatever happens
  to it afterward.
- Each summary begins as in "Device 8,0 from 1.000000000 s:". Its counts, "Mean" and "Slowest", the
  stalls and the list of unfinished requests are of the measured requests alone.
- A measured request has the times and notes that it has without `--from`. So it can still be merged with
  the warm-up's work, or wait behind its flushes and sends.
- With `--depth`, the "Drive queue" line covers the time from TIME on, and counts the slots that the
  warm-up's sends still have. Sends beyond the depth are counted over the whole trace.

If the warm-up has unfinished requests, unmatched events or flushes that never completed, they're counted
on standard error, since they can spoil what's measured. That doesn't change the exit code. The
warning looks like this:

    blkstall: left out with the warm-up of device 8,0:
      Unfinished requests: 1, the first on line 2

## Time and memory

A trace of 1 GB with 4 million requests took 8 seconds and 14 MB. Memory grows with the slow
requests, the unfinished ones, the requeues of both, the flushes, the flagged writes and the ends that
aren't traced. With `--depth` it also grows with the unmatched sends that are slow or never come back,
but not with the fast requests, however often the queue fills: 4 million of them that each filled the
queue, behind one stuck send, took 13 MB.

A backlog of 4 million slow writes that each waited behind a thousand flushes took 12 seconds and 3 GB.
A million reads traced on both a volume and its drive took 14 seconds and 500 MB. All of this was
measured by hand.

## Limits

- If the trace lost events, or began while the drive was under load, a request can have wrong times
  and no flag.
- An event is lost, with exit code 0, if one of blkparse's own lines is cut short and runs into it.
- The host can be named for a wait behind a SMART query, an unfinished send, the request's own slow first
  piece, a flush that fails after the request does, or a send whose own cause was the host.
- A stall's causes are listed as they first appear, and not by size.
- One lost flush completion spoils the later flushes: they all look long, and are flagged. Thousands of
  them also make the report slower.
- A flagged flush request may have been slower than is shown, and so may not be listed as slow.
- Discards that were merged without being neighbors stay unfinished, apart from the first. They can
  also take a third discard's blocks, with no flag.
- A zoned drive's appends and resets aren't followed.
- If the host fails a flush while another is in the drive, the error goes to the one in the drive, with
  no flag.
- If the host fails a write whose own flush is then requeued and sent again, a later flush request can
  get that flush's times, with no flag.
- If a forced write's end names a piece that failed in the host, the end is unmatched and the write
  stays unfinished.
- When a write that's forced or has a flush before it fails in the host, the next end with an error at
  its first failed block is taken as that write's. If that end isn't traced, a later forced write that
  fails there can stay unfinished.
- A completion or requeue that names exactly the blocks that one send still has in the drive is taken as
  that send's. That remains a guess, since it may be a part of a larger send. Requests that share blocks
  are flagged, but a wrong guess frees a slot early, and that has no flag.
- With `--depth`, a lost completion holds a slot for good, so the queue looks fuller than it was.
- Sends from before the trace aren't counted, so at first it can look emptier than it was.
- Several hardware queues count as one, so one of them can be full while the device's isn't.
- With `--from`, a warm-up request joins no two stalls and lets nobody off. So a measured request that
  waited behind a slow send of the warm-up's can be counted as the host's fault.

## What's proved

`stet prove` checks the proofs. The first of these are about one device's reads, writes and discards, and
they hold for any events at all once those have been read:

- However a request is cut, its pieces hold each of its blocks exactly once, and no others.
- An event's range, merged or not, is divided into parts that hold each of its blocks exactly once.
  No piece is given a block that it doesn't have, and a block goes to nobody only if nobody has it.
- A block moves only when a send, a requeue or a completion of its kind names it where it is. Then
  it does move, at that event's time, unless its request is flagged.
- Only a completion with an error completes a block that's in the host. A piece that fails there has
  no drive time, and keeps its requeued time.
- Two requests of one kind that have the same block in the host at once, or in the drive, are both
  flagged `AMBIGUOUS`, and still are when their blocks complete. If one has it in the host and the other
  in the drive, an error for that block flags both.
- A request is followed until the last of its blocks completes, and no longer. It then gets the times
  of one of its own blocks that completed last.
- A Q line starts a new request, unless work of its kind already has its first block in the host. One
  case is only tested: before the first G line, a Q that directly follows one for what a split left.

These are about a finished request's times:

- A piece's drive time runs from its last send to its completion.
- A forced request's wait for its end adds no drive or requeued time, and clears no flag.
- Host, requeued and drive time add up to the total, before they're cut to microseconds to print.
- The flushes that held it are those that came back during its life, apart from any that came and went
  while it was in the drive. This relies on the flushes being in order, which is checked as it runs.
- "Held by flush" is the time that it shared with those flushes, with no moment counted twice. While
  it's in the drive, a flush counts only if it went in no later and came out no later.
- Its cause follows the rule in NOTES.md, but whether it's counted as "waiting in the host meanwhile"
  instead is only tested. The drive is named only if the request spent more than half its time there.
  A flush, requeued sends or the host must have had at least a quarter of its time, and a full drive
  queue more than an eighth.
- Grouping puts each slow request in exactly one stall, and never parts two whose lives meet.

These hold with `--depth`:

- Each send takes a slot, and keeps it while none of it comes back. That the slot is then freed at the
  right time is only tested.
- The time full is exactly the time with N or more slots taken. A device has sends beyond the depth just
  when it had more than N taken at some point in the whole trace.
- A read's, write's or discard's "queue full" is the time full while its last piece was in the host, and
  while a forced write waited for its flush. It's never more than the host time.
- The drive completes no block of any request during a pause. A pause lasts `--slow` or longer, isn't
  empty, and at each of its moments one of the stall's requests was in the drive.

These hold with `--from`:

- No warm-up request is kept for the stalls, whatever happens to it later.
- A finished request is counted just when it was queued at TIME or later, and is kept for the stalls just
  when it's also slow.
- The summary's time full is exactly the time from TIME on with N or more slots taken.

Each proof covers one stage, such as following blocks, counting slots or grouping. Passing the results
from one stage to the next is only tested, so it isn't proved that every finished request reaches the
report. The proofs are about where the trace puts each block. That this is where the block really was is
only tested too, and supposes a trace with every event. They don't rule out a panic.

## What's checked as it runs

A piece's time never goes backward, a line queues only one request, and a piece is taken out of the
host or the drive only if it's there. A send that an event is matched with whole has all of its blocks.
Only a send that has a slot comes back, and the time full never grows faster than the trace's clock.
Flushes are kept in the order that they came back. A failure of one of these stops the command.

## What's only tested

`stet test --scripts` runs the tests. Their traces are written by hand or generated, and none was
captured from a real kernel.

- A pretend machine writes traces and knows what really happened. It tests that a request with no flag
  has its true times and notes, that none is flagged without a reason, and that each is reported once. It
  has two drives, several processes, steps at the same time, errors in the drive and in the host, busy
  drivers, flushes, forced flush requests, forced writes that are split, merged or completed in parts,
  remainders that are queued again, and traces that are cut short. Its flushes and ends come in any
  order, and a write that fails in the host may have an end or not. It loses no other events, and has
  none of the first three failures in the host that are among the limits.
- There's no proof for reading the trace, keeping devices apart, telling a split's remainder from a new
  request, following flushes or matching ends. Nor is it proved that an error goes to the drive's block
  and not the host's, or which error a request is noted with.
- What's printed for that machine's traces is compared with a plain model's report, which takes the
  command's own guess for whatever is flagged or unmatched. That tests picking out the slow requests,
  that a stall has no gap, a stall's causes and who is let off, how many requests each flush held, the
  list of unfinished requests and the report's text.
- Tests show which work an event is guessed to mean when several have its blocks, and so that one which
  names exactly what a send has left is that send's.
- With `--depth`, tests show which slot each completion or requeue frees and when, that each event is
  given its own device's time full, and that flushes and unmatched completions cut pauses. The slots and
  the cuts are compared with what that machine's drives really did, where the trace leaves no doubt. They
  also show that `--depth` changes no other time, flag or stall, and that no pause is missed, miscounted
  or out of order.
- With `--from`, tests show that each device is given TIME, the most slots taken since then, and which
  unfinished requests, unmatched events and flushes are the warm-up's. They also show that a measured
  request keeps its times and notes, and that `--from 0s` changes only how each summary begins.
