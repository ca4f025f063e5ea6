// Works out which flushes held a request, and for how long.
import ./flushes { Flush }
import ./journey { Timing }
import ./spans { Cover, Span }
import ./nanos { Nanos }

// The times are parts of the request's own, and aren't added to them.
pub data Hold { flushes: List<Flush>, in_drive: Nanos, outside_drive: Nanos }

pub fn Hold.total(self) -> Nanos { @in_drive + @outside_drive }

// A flush that completed in a request's life held it if it was sent ahead of the request, or if the
// request's blocks had completed and it was waiting for nothing else. One that came and went
// while the request was in the drive didn't hold it.
fn did_hold(flush: Span, timing: Timing) -> Bool {
  flush.start <= timing.sent or flush.end > timing.completed
}

// Only a flush that stayed ahead of a request can have held it in the drive.
fn was_ahead(flush: Span, timing: Timing) -> Bool {
  flush.start <= timing.sent and flush.end <= timing.completed
}

// The nanoseconds from `start` to `end` in which any of the flushes was in the drive.
spec fn time_under(flushes: [Flush], start: Int, end: Int) -> Int {
  range_list(start, end).count(moment => flushes.any(flush => flush.span.has(moment)))
}

spec fn is_in_order(flushes: [Flush]) -> Bool {
  every j in 0..flushes.size {
    every i in 0..j { flushes[i].span.end <= flushes[j].span.end }
  }
}

// `flushes` are in the order of their ends.
pub fn hold_on(timing: Timing, flushes: [Flush]) -> Hold {
  // A request is never held for longer than it took, in the drive or outside it.
  claim result.in_drive <= timing.drive()
  claim result.outside_drive <= timing.host() + timing.requeued

  // The drive's time is put down only to a flush that went in no later, and came out no later.
  claim result.in_drive == 0 or any flush in flushes {
    flush.span.start <= timing.sent and timing.sent < flush.span.end <= timing.completed
  }

  // It's held for just the time that it shared with those flushes, and no moment counts twice.
  claim result.in_drive == time_under(
    result.flushes.filter(
      flush => flush.span.start <= timing.sent and flush.span.end <= timing.completed
    ),
    timing.sent,
    timing.completed,
  )
  claim result.outside_drive
    == time_under(result.flushes, timing.queued, timing.sent)
      + time_under(result.flushes, timing.completed, timing.finished)

  claim if is_in_order(flushes) {
    every flush: Flush {
      result.flushes.has(flush)
        == (flushes.has(flush)
          and timing.queued < flush.span.end <= timing.finished
          and not (timing.sent < flush.span.start and flush.span.end <= timing.completed))
    }
  }

  first = flushes.partition_point(flush => flush.span.end <= timing.queued)
  last = flushes.partition_point(flush => flush.span.end <= timing.finished)
  holders = flushes[first..last].filter(flush => did_hold(flush.span, timing))
  cover = Cover.of(holders.map(flush => flush.span))
  before = cover.within(Span { start: timing.queued, end: timing.sent })
  after = cover.within(Span { start: timing.completed, end: timing.finished })

  ahead = holders.filter(flush => was_ahead(flush.span, timing))
  in_drive = Cover.of(ahead.map(flush => flush.span))
    .within(Span { start: timing.sent, end: timing.completed })
  Hold { flushes: holders, in_drive, outside_drive: before + after }
}
