// Works out which flushes held a request, and for how long. A request may wait behind thousands, so
// they're taken a run at a time.
import sorted { SortedSet }
import ./flushes { Flush }
import ./journey { Timing }
import ./nanos { Nanos }
import ./spans { Span }
import ./timeline { Timeline, is_covered, moments }

// A device's flushes that have come back, in the order that they did.
pub type FlushLog {
  pub readonly flushes: List<Flush>,
  times: Timeline,
  ambiguous: List<Size>,  // The indexes of those that are.
}
  claim @times.spans.size == @flushes.size
  claim every index, flush in @flushes { @times.spans[index] == flush.span }

pub fn FlushLog.of(take flushes: List<Flush>) -> FlushLog {
  claim result.flushes == old flushes

  var ambiguous = List<Size>()
  for index, flush in flushes {
    if flush.is_ambiguous { ambiguous.push(index) }
  }

  times = Timeline.of(flushes.map(flush => flush.span))
  FlushLog { flushes, times, ambiguous }
}

// The flushes in a log from `start` up to, but not including, `end`.
pub data FlushRun { start: Size, end: Size }

// The times are parts of the request's own, and aren't added to them.
pub data Hold { flushes: List<FlushRun>, in_drive: Nanos, outside_drive: Nanos }

pub fn Hold.total(self) -> Nanos { @in_drive + @outside_drive }

spec fn has_index(runs: [FlushRun], index: Int) -> Bool {
  any run in runs { run.start <= index < run.end }
}

// A flush held a request if it came back in the request's life, unless it came and went while the
// request was in the drive.
spec fn did_hold(flush: Span, timing: Timing) -> Bool {
  timing.queued < flush.end <= timing.finished
    and not (timing.sent < flush.start and flush.end <= timing.completed)
}

// The nanoseconds from `start` to `end` in which any flush that held the request was in the drive.
spec fn time_under(flushes: [Flush], timing: Timing, start: Int, end: Int) -> Int {
  range_list(start, end).count(moment => is_under(flushes, timing, moment))
}

spec fn is_under(flushes: [Flush], timing: Timing, moment: Int) -> Bool {
  any flush in flushes { did_hold(flush.span, timing) and flush.span.has(moment) }
}

// Likewise for those that stayed ahead of it, which alone can have held it in the drive.
spec fn time_behind(flushes: [Flush], timing: Timing, start: Int, end: Int) -> Int {
  range_list(start, end).count(moment => is_behind(flushes, timing, moment))
}

spec fn is_behind(flushes: [Flush], timing: Timing, moment: Int) -> Bool {
  any flush in flushes {
    flush.span.start <= timing.sent
      and flush.span.end <= timing.completed
      and flush.span.has(moment)
  }
}

// The flushes that came back after the span's start, and no later than its end.
fn FlushLog.returned_in(self, span: Span) -> FlushRun {
  FlushRun { start: @times.ended_by(span.start), end: @times.ended_by(span.end) }
}

pub fn FlushLog.hold_on(self, timing: Timing) -> Hold {
  // A request is never held for longer than it took, in the drive or outside it.
  claim result.in_drive <= timing.drive()
  claim result.outside_drive <= timing.host() + timing.requeued

  // The drive's time is put down only to a flush that went in no later, and came out no later.
  claim result.in_drive == 0 or any flush in @flushes {
    flush.span.start <= timing.sent and timing.sent < flush.span.end <= timing.completed
  }

  // It's held for just the time that it shared with those flushes, and no moment counts twice.
  claim result.in_drive == time_behind(@flushes, timing, timing.sent, timing.completed)
  claim result.outside_drive
    == time_under(@flushes, timing, timing.queued, timing.sent)
      + time_under(@flushes, timing, timing.completed, timing.finished)
  claim every index: Int {
    has_index(result.flushes, index)
      == (0 <= index < @flushes.size and did_hold(@flushes[index].span, timing))
  }

  (before, after) = (@returned_in(timing.wait_before()), @returned_in(timing.wait_after()))

  // Of those that came back in between, only the ones that were sent ahead of it held it.
  var runs: List<FlushRun> = [before], next = before.end, held_until = timing.sent
  while @times.first_started_by(timing.sent, next, after.start) is some(ahead) {
    invariant before.end <= next <= after.start and timing.sent <= held_until <= timing.completed
    invariant every index: Int {
      has_index(runs, index) == (0 <= index < next and did_hold(@flushes[index].span, timing))
    }

    invariant held_until == timing.sent
      or (next > 0
        and @flushes[next - 1].span.start <= timing.sent
        and @flushes[next - 1].span.end == held_until)
    invariant every i in 0..next {
      timing.sent < @flushes[i].span.start or @flushes[i].span.end <= held_until
    }

    next = ahead + 1
    runs.push(FlushRun { start: ahead, end: next })
    held_until = @flushes[ahead].span.end
  }

  runs.push(after)
  prove every moment in timing.sent..timing.completed {
    is_behind(@flushes, timing, moment) == (moment < held_until)
  }

  prove time_behind(@flushes, timing, held_until, timing.completed) == 0
  prove every moment in timing.queued..timing.sent {
    is_under(@flushes, timing, moment) == is_covered(@times.spans, after.end, moment)
  }

  prove every moment in timing.completed..timing.finished {
    is_under(@flushes, timing, moment) == is_covered(@times.spans, after.end, moment)
  }

  outside_drive = @times.within_first(timing.wait_before(), after.end)
    + @times.within_first(timing.wait_after(), after.end)
  Hold { flushes: runs, in_drive: held_until - timing.sent, outside_drive }
}

// Whether any of a hold's flushes has times that are a guess.
pub fn FlushLog.is_guess(self, hold: Hold) -> Bool {
  hold.flushes.any(run => {
    @ambiguous.get(@ambiguous.partition_point(index => index < run.start)) is some(next)
      and next < run.end
  })
}

// Counts the requests that each flush held.
pub type HeldCounts {
  start: Size,              // The first flush that could have held any.
  changes: List<Int>,       // From there on, how many more each one held than the one before it.
  unseen: SortedSet<Size>,  // Those that have held none so far,
  seen: List<Size> = [],    // and the rest, in the order that they first did.
}

// The requests' lives have to be within `span`.
pub fn HeldCounts.new(log: FlushLog, span: Span) -> HeldCounts {
  FlushRun { start, end } = log.returned_in(span)
  var unseen = SortedSet<Size>.new()
  for index in start..end { _ = unseen.add(index) }
  HeldCounts { start, changes: List.filled(end - start + 1, 0), unseen }
}

pub fn HeldCounts.add(edit self, hold: Hold) {
  for run in hold.flushes {
    if run.start == run.end { continue }

    @changes[run.start - @start] += 1
    @changes[run.end - @start] -= 1
    while @unseen.iter().at_least(run.start).first() is some(index) and index < run.end {
      @seen.push(index)
      _ = @unseen.remove(index)
    }
  }
}

// The flushes come in the order that they first held a request.
pub fn HeldCounts.by_flush(self, log: FlushLog) -> Map<Flush, Int> {
  var counts = @changes
  for index in 1..counts.size { counts[index] += counts[index - 1] }
  Map.of(@seen, index => (log.flushes[index], counts[index - @start]))
}
