// Works out which flushes held a request, and for how long.
import ./flushes { Flush }
import ./journey { Timing }
import ./spans { Cover, Span }
import ./nanos { Nanos }

// The times are parts of the request's own, and aren't added to them.
pub data Hold { flushes: List<Flush>, in_drive: Nanos, outside_drive: Nanos }

pub fn Hold.total(self) -> Nanos { @in_drive + @outside_drive }

// A flush that completed in a request's life held it if it was sent ahead of the request, or if the
// request's blocks had completed and it was waiting for nothing else. One that came and went
// while the request was in the drive didn't hold it.
fn did_hold(flush: Span, timing: Timing) -> Bool {
  flush.start <= timing.sent or flush.end > timing.completed
}

// `flushes` are in the order of their ends.
pub fn hold_on(timing: Timing, flushes: [Flush]) -> Hold {
  first = flushes.partition_point(flush => flush.span.end <= timing.queued)
  last = flushes.partition_point(flush => flush.span.end <= timing.finished)
  holders = flushes[first..last].filter(flush => did_hold(flush.span, timing))
  cover = Cover.of(holders.map(flush => flush.span))
  in_drive = cover.within(Span { start: timing.sent, end: timing.completed })
  in_all = cover.within(Span { start: timing.queued, end: timing.finished })
  Hold { flushes: holders, in_drive, outside_drive: in_all - in_drive }
}
