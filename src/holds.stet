// Works out which flushes held a request, and for how long.
import ./flushes { Flush }
import ./journey { Timing }
import ./spans { Cover, Span }
import ./nanos { Nanos }

// The times are parts of the request's own, and aren't added to them.
pub data Hold { flushes: List<Flush>, in_drive: Nanos, outside_drive: Nanos }

pub fn Hold.total(self) -> Nanos { @in_drive + @outside_drive }

// A flush held a request if it was sent ahead of it, and completed while the request was waiting.
// One that the request overtook didn't hold it, and nor did one that was sent behind it.
fn was_ahead(flush: Span, timing: Timing) -> Bool { flush.start <= timing.sent }

// `flushes` are in the order of their ends.
pub fn hold_on(timing: Timing, flushes: [Flush]) -> Hold {
  first = flushes.partition_point(flush => flush.span.end <= timing.queued)
  last = flushes.partition_point(flush => flush.span.end <= timing.completed)
  holders = flushes[first..last].filter(flush => was_ahead(flush.span, timing))
  cover = Cover.of(holders.map(flush => flush.span))
  Hold {
    flushes: holders,
    in_drive: cover.within(Span { start: timing.sent, end: timing.completed }),
    outside_drive: cover.within(Span { start: timing.queued, end: timing.sent }),
  }
}
