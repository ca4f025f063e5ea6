# Notes

## Open questions about the spec
None.

## Rules that must always hold
1. A request finishes only when a completion has named every one of its blocks, and only one with an
   error can complete a block that's in the host.
2. Splitting and merging never lose or invent a block.
3. Time before a piece was sent is never blamed on the drive.
4. An ambiguous match is flagged: a request with no flag has its own times and its own error.
5. A request's host, requeued and drive times add up to the time that it took. A piece that failed in
   the host has no drive time.
6. Every slow measured request that finished is in exactly one stall, and no warm-up request is in any.
   Without `--from`, every request is measured.
7. Nothing is dropped silently: unfinished requests, unmatched events and unreadable lines are
   all reported.
8. A request's "queue full" counts only moments of its own host time when its device held `--depth`
   sends or more, and counts every such moment once.
9. `--depth` changes no request's other times or flags, and no stall's members.
10. No completion from the drive falls inside a pause.
11. `--from 0s` changes nothing but how each summary begins.
12. A completion or requeue that names exactly what a send still has in the drive frees a slot.

## Other rules that a user would notice
- Blocks are the trace's 512-byte sectors. Devices are followed apart, and so are reads, writes and
  discards. Remaps and commands without blocks, such as SMART queries, are passed over.
- A request is noted as merged if it shared a send with another. That takes no M or F line.
- A requeued send may be a busy driver or a drive that hung, so its time is neither side's.
- Sequence numbers aren't used, and flushes aren't supposed to share one queue.
- Two requests that have a block in common, and are in the host or in the drive at once, are both
  flagged. The guess is an exact fit, then a piece that needn't be cut, then the oldest. If there are
  several that it shares blocks with, a request's flag may name any one.
- But a completion or requeue that names exactly what a send still has in the drive takes all of that
  send and nothing else. Among several such sends, the guess is one that's in a single piece, and then
  the oldest.
- Rule 4 supposes that the trace has every event, and none of the failures in README.md's limits. A
  lost completion leaves a request unfinished, or makes later ones for those blocks look slow, and
  they're flagged. A request that shares blocks with work from before the trace can get that work's
  times with no flag. The events that are then left over are counted as unmatched.
- A completion with no error doesn't finish blocks that are in the host, and flags their request.
- A requeue means blocks in the drive if it can, and otherwise blocks that a busy driver handed back
  unsent. If both are there they're flagged, and a wrong guess leaves blocks waiting in the host.
- A completion with an error completes its blocks in the drive, and the rest in the host, whether never
  sent or requeued. That alone flags nothing, notes nothing as merged and isn't unmatched. If a block
  is in both places, it completes the one in the drive, and both requests are flagged.
- A piece that fails in the host keeps its requeued time, and the rest is the host's. Its failure takes
  the place of its last send, for causes, for holds and among pieces that complete together. It waits
  for no flush and no end, but its request still waits for its other pieces.
- A failed request is noted with its latest error, as "FAILED in the host" if that completed any of its
  blocks there. But an error at a forced write's end is shown in place of a later one from the drive.
- A Q line for just what a split left in the host, as that process's next Q, X, G, M or F line, is the
  same request, as some kernels trace it. If the device has had no G line, and none comes next, it's
  a new request. If the split has a block of a flagged request, what it left is any range that starts
  at the cut.
- A flush that's sent is taken for the resend of a requeued one, or else to serve all the flush
  requests that are waiting. Every request that waits is flagged if more than one piece of work may
  be waiting. That includes work that may have just missed an earlier flush, until the ends show that
  it's over. They can't show that once a forced flush request, or a write that involves a flush, has
  been flagged.
- A flush's completion with an error, when no flush is in the drive, fails in the host the flush
  requests that a send would have served, with the flags that it would have given. It has no Flush line.
- A write that fails in the host ahead of its flush still counts as work that may be waiting, until no
  write that involves a flush is left, and no flush that may have been sent for it is out.
- A flush's own time is flagged if another may have been in the drive with it. A requeue while other
  work may be waiting may be of a flush that was never sent, so it leaves that doubt until a flush is
  sent with only one thing waiting.
- A flush request that isn't forced finishes with its flush, and a write that only has a flush before it
  finishes with its blocks. Their ends add no time and no error.
- After its first flush, a forced flush request waits for an end of its own, which names block 0. The
  rules for a forced write's wait after its blocks are its rules too, so it waits for nothing if that
  flush failed in the host. The flags FF are a flush that isn't forced.
- A forced (FUA) write that the drive doesn't force itself finishes after the flush that follows it.
  That wait is host time, held by the flush. Each of its sends has one end, a C line that names just
  the start of the send or of a part of it that completed, and the write finishes at the last end.
  A send that's requeued when partly done still has only one. If an end isn't traced, the write
  is unfinished.
- A forced write is flagged if other work is waiting for an end that names the same block: another
  forced write, a write with a flush before it, or at block 0 a flush request. The guess is one of
  those last two, unless a whole flush has passed since it was due, and then the oldest send.
- When a write that's forced or has a flush before it fails in the host, the next end with an error that
  names the first failed block is that write's, ahead of any other guess. It finishes nothing, and is
  unmatched. A forced write that's waiting there is flagged, and goes on waiting. An end with no error is
  never the failed write's. A completion that fails several such writes leaves one end to come for each.
- A forced write is flagged too if any earlier completion or flush that was a guess may have such an end to come,
  or if it was merged and lacks an end.
- A flush held a request if it came back, completed or requeued, in the request's life, and was either
  sent no later than the request or came back after its blocks did. In the drive, a request is held
  only by a flush that was sent no later and came back no later. Each send of a flush is listed apart.
- A stall is a device's slow requests whose lives overlap or touch. The one with the slowest request
  is shown first. Unfinished requests are listed apart, oldest first, and are in no stall.
- A request's cause is the drive if most of its time was there, and otherwise the larger of host and
  requeued time. It's a flush instead if one held it for most of its time in the drive, or in the
  second case outside it.
- A request whose cause is the host is counted as "waiting in the host meanwhile" instead, if sends
  that made others in its stall slow cover more than half of its wait. Those are the last send of a
  request whose cause is the drive, and the sends in the requeued column of one whose cause is those.
  No moment counts twice. Its time is still the host's. Its wait is all but its drive time, and so
  includes a forced write's wait after its blocks. An unfinished request lets nobody off.
- A trace whose time goes backward is refused, with a command that sorts it.

With `--depth N`:
- A send takes one slot from its D line until all its blocks have completed or been requeued, and a
  flush until it completes or is requeued. So does one that matches no request. All kinds of work share
  a device's slots. Where a match is a guess, the slot follows that guess.
- The queue is full while N or more slots are taken, up to the last event of any device. The most taken
  goes by the order of lines, and each send that makes more than N taken is counted as beyond the depth.
- "Queue full" includes a forced write's wait after its blocks, and never requeued time. It may overlap
  "held by flush".
- A request that would be counted under the host, and so isn't "waiting in the host meanwhile", is
  counted under a full drive queue if "queue full" is more than half of its host time. It lets nobody
  off. A stall that names that cause is UNCERTAIN if its device ever had a send beyond the depth.
- A stall's pauses are the time that its requests' drive columns cover, cut at each of the device's
  completions of blocks or of a flush, even a partial, failed or unmatched one. A stretch is a pause if
  it lasts `--slow` or longer and isn't empty. Of two that are as long, the earlier is listed first.
- A requeue, a write's end and an error that only fails work in the host make no cut. That's so even if
  the work was requeued and has no request. An error for anything that's in neither place does cut.

With `--from TIME`:
- A request is the warm-up's if it was queued before TIME, even if a split's remainder is queued again
  later. The whole trace is still followed, so a measured request has the times and notes that it has
  without the option, and its flag may name a line of the warm-up.
- An unmatched event is the warm-up's if its own time is before TIME, and a flush that never completed
  if its latest send is. Unreadable lines and time that goes backward count wherever they are.
- A warm-up send keeps its slot, and its completion cuts a pause. The most taken starts from the slots
  that the warm-up's last line left taken, even if one is freed exactly at TIME. It's 0 if TIME is after
  the last event of any device.
- A send beyond the depth in the warm-up still makes a stall that names a full drive queue UNCERTAIN.
