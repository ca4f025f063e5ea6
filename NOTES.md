# Notes

README.md explains the words that are used here, such as send, piece, stall and end.

## Rules that must always hold
1. A request finishes only when a completion has named every one of its blocks, and only one with an
   error can complete a block that's in the host.
2. Splitting and merging never lose or invent a block.
3. Time before a piece was sent is never blamed on the drive.
4. An ambiguous match is flagged: a request with no flag has its own times and its own error. This
   supposes that the trace has every event, and none of the cases in README.md's limits.
5. A request's host, requeued and drive times add up to the time that it took. A piece that failed in
   the host has no drive time.
6. Every slow measured request that finished is in exactly one stall, and no warm-up request is in any.
   Without `--from`, every request is measured.
7. Nothing is dropped silently: unfinished requests, unmatched events and unreadable lines are all
   reported. The one exception is in README.md's limits: an event that a line of blkparse's runs into.
8. A request's "queue full" counts only moments of its own host time when its device held `--depth`
   sends or more, and counts every such moment once.
9. `--depth` changes no request's other times or flags, and no stall's members.
10. No completion from the drive falls inside a pause.
11. `--from 0s` changes nothing but how each summary begins.
12. A completion or requeue that names exactly what a send still has in the drive frees a slot.

## Other rules that a user would notice

### Reading the trace
- Blocks are the trace's 512-byte sectors. Devices are followed apart, and so are reads, writes and
  discards. Remaps, sequence numbers and commands without blocks, such as SMART queries, are passed over.
- The flags FF are a flush that isn't forced.
- When a trace is refused because its time goes backward, the message has a command that sorts it.
- A Q line for just what a split left in the host, as that process's next Q, X, G, M or F line, is the
  same request, as some kernels trace it. If the device has had no G line, and none comes next, it's
  a new request. If the split has a block of a flagged request, what it left is any range that starts
  at the cut.

### Matching blocks
- A request is noted as merged if it shared a send with another. That takes no M or F line.
- Two requests that have a block in common, and are in the host or in the drive at once, are both
  flagged. If a request shares blocks with several, its flag may name any one.
- A completion or requeue that names exactly what a send still has in the drive takes all of that send
  and nothing else. Among several such sends, the guess is one that's in a single piece, and then the
  oldest. For any other event, it's an exact fit, then a piece that needn't be cut, and then the oldest.
- A requeue means blocks in the drive if it can, and otherwise blocks that a busy driver handed back
  unsent. If both are there they're flagged, and a wrong guess leaves blocks waiting in the host.
- A completion with no error flags a request whose blocks it names in the host, and those go on waiting.
- A lost completion leaves a request unfinished, or makes later ones for those blocks look slow, and
  they're flagged. When a request takes the events of work from before the trace, those that are left
  over are counted as unmatched.

### Errors
- A completion with an error completes its blocks in the drive, and the rest in the host, whether never
  sent or requeued. That alone flags nothing, notes nothing as merged and isn't unmatched. If a block
  is in both places, it completes the one in the drive, and both requests are flagged.
- A piece that fails in the host keeps its requeued time, and the rest is the host's. Its failure takes
  the place of its last send, for causes, for holds and among pieces that complete together. It waits
  for no flush and no end, but its request still waits for its other pieces.
- A flush's completion with an error, when no flush is in the drive, fails in the host the flush
  requests that a send would have served, with the flags that it would have given. They wait for no end,
  even if they're forced, and the flush has no Flush line.
- A failed request is noted with its latest error, as "FAILED in the host" if that completed any of its
  blocks there. But an error at a forced request's end is shown in place of a later one from the drive.

### Matching flushes
- A flush that's sent is taken for the resend of a requeued one, or else to serve all the flush requests
  that are waiting. Every request that waits is flagged if more than one piece of work may be waiting.
- Work that may have just missed an earlier flush may still be waiting, until the ends show that it's
  over. They can't show that once a forced flush request, or a write that involves a flush, has been
  flagged. A write that fails in the host ahead of its flush counts too, until no write that involves a
  flush is left, and no flush that may have been sent for it is out.
- Flushes needn't share one queue, so a flush's own time is flagged if another may have been in the
  drive with it. A requeue while other work may be waiting may be of a flush that was never sent, so it
  leaves that doubt until a flush is sent with only one thing waiting.

### Ends
- A forced write that the drive doesn't force itself has one end for each of its sends, even one that's
  requeued when partly done. That names the start of the send, or of a part of it that completed. A
  forced flush request has one of its own, after its first flush. Either finishes at its last end, is
  held by the flush that it waits for, and stays unfinished if an end isn't traced. But a flush request
  that isn't forced finishes with its flush, and a write that only has a flush before it with its
  blocks. Their ends add no time and no error.
- When several ends are to come at one block, an end is taken for the first of these that fits:
  1. If it has an error, a write that's forced or has a flush before it, and whose first block to fail
     in the host was that one. Each such write takes one end, even if one completion failed several. The
     end finishes nothing, and is unmatched.
  2. A flush request that isn't forced, or a write that only has a flush before it, unless a whole flush
     has passed since that end was due.
  3. The forced request whose send is the oldest.
- A forced request is flagged if an end that it waits for could be other work's. That's so if other work
  is waiting for an end at the same block, if a failed write takes one there, or if any earlier
  completion or flush that was a guess may have one to come there. It's flagged too if it was merged and
  lacks an end.

### Stalls and their causes
- The stall with the slowest request is shown first. Unfinished requests are listed oldest first, and are
  in no stall.
- A flush held a request if it came back, completed or requeued, in the request's life, and was either
  sent no later than the request or came back after its blocks did. Each send of a flush is listed apart.
- A request's cause is the drive if most of its time was there, and otherwise the larger of host and
  requeued time. It's a flush instead if one held it for most of its time in the drive, or in the
  second case outside it.
- A request whose cause is the host is counted as "waiting in the host meanwhile" instead, if sends
  that made others in its stall slow cover more than half of its wait. Those are the last send of a
  request whose cause is the drive, and the sends in the requeued column of one whose cause is those.
  No other request lets anybody off, and no moment counts twice. Its wait is all but its drive time, and
  so includes a forced request's wait for its end. Its time is still the host's.

### With `--depth N`
- All kinds of work share a device's slots, and so does a send that matches no request. Where a match is
  a guess, the slot follows that guess.
- The time full is counted up to the last event of any device. The most taken goes by the order of lines.
- "Waiting in the host meanwhile" comes ahead of the cause "a full drive queue".
- A stall's pauses are the time that its requests' drive columns cover, cut at each of the device's
  completions of blocks or of a flush, even a partial, failed or unmatched one. A requeue, an end and an
  error that only fails work in the host make no cut, even if that work was requeued and has no request.
  An error for anything that's in neither place does. Of two pauses that are as long, the earlier is
  listed first.

### With `--from TIME`
- A request that was queued before TIME is the warm-up's even if a split's remainder is queued again
  later. An unmatched event is the warm-up's if its own time is before TIME, and a flush that never
  completed if its latest send is.
- The whole trace is followed, so unreadable lines and time that goes backward count wherever they are,
  a warm-up send's completion cuts a pause, and a measured request's flag may name a line of the warm-up.
- The most taken starts from the slots that the warm-up's last line left taken, even if one is freed
  exactly at TIME. It's 0 if TIME is after the last event of any device.
