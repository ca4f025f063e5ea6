# Notes

## Open questions about the spec
- **Which trace format?** The spec names none. Its events are those of Linux's blktrace, so the
  command reads the text that `blkparse` prints by default. No captured trace was at hand: the
  samples are written from knowledge of that format, so try a real one first.
- **What is slow?** The spec gives no limit. It's 10 ms or more, unless `--slow` says otherwise.
- **Whose time is it when a request's pieces are in different places?** The piece that completed
  last speaks for the request, since that's the one that the caller was waiting for.
- **Whose time is a send that was requeued?** It may be a driver that was busy, or a drive that hung
  until it was reset. The trace can't tell, so that time is shown apart and blamed on neither.

## Rules that must always hold
1. A request finishes only when every one of its blocks has completed.
2. Splitting and merging never lose or invent a block.
3. Time before a piece was sent is never blamed on the drive.
4. An ambiguous match is flagged: a request with no flag has its own times, and not another's.
5. A request's host, requeued and drive times add up to the time that it took.
6. Every slow request that finished is in exactly one stall.
7. Nothing is dropped silently: unfinished requests, unmatched events and unreadable lines are
   all reported.
