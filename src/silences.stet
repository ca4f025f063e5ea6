// Keeps the stretches in which a drive completed nothing, and finds a stall's pauses in them.
//
// Time in the drive ends with a completion, so a pause lies within a single send, and that send is
// slow. A silence with no such send is dropped. But one that never comes back would keep every
// later silence, so those that have the same slow sends throughout are kept as a run. A stall then
// has all of a run's silences or none, and needs only the longest of them and their count.
import ./journey { Timing }
import ./nanos { Nanos, is_slow }
import ./spans { Cover, Span }

// Some stretches with no completion. The longest are listed, and any others are only counted.
pub data Pauses { listed: List<Span> = [], unlisted: Int = 0 }

pub fn Pauses.count(self) -> Int { @listed.size + @unlisted }

// Lists just the `rows` longest, in that order, and the earlier on a tie.
fn Pauses.trim(edit self, rows: Size) {
  claim @count() == (old self).count() and @listed.size == min(rows, (old @listed).size)
  claim every pause in @listed { (old @listed).has(pause) }

  count = @count()
  @listed.sort_by(pause => (-pause.length(), pause.start))
  @listed.truncate(rows)
  @unlisted = count - @listed.size
}

// The span is from the start of its first silence to the end of its last.
data SilenceRun { span: Span, silences: Pauses }

pub type Silences {
  pub readonly threshold: Duration,
  rows: Size,
  pub readonly latest: Nanos = 0,  // The time of the latest completion.
  runs: List<SilenceRun> = [],
  is_run_open: Bool = false,  // No slow send has come back since the last run began.
  pub readonly cuts: ProofOnly<List<Nanos>> = proof_only([]),  // The time of every completion.
}
  claim every cut in @cuts { cut <= @latest }
  claim every run in @runs {
    every silence in run.silences.listed { silence.end <= @latest and is_unbroken(silence, @cuts) }
  }

spec fn is_unbroken(span: Span, cuts: [Nanos]) -> Bool {
  every cut in cuts { not (span.start < cut < span.end) }
}

pub fn Silences.new(threshold: Duration, rows: Size) -> Silences { Silences { threshold, rows } }

// Whether it's long enough for a pause, or for a send that has one.
fn Silences.is_long(self, span: Span) -> Bool {
  span.length() > 0 and is_slow(span.length(), @threshold)
}

// Notes a completion from the drive. If that ends a long silence, `last_slow_send` is asked for the
// time of the latest send that's still in the drive and is slow by now.
pub fn Silences.cut(edit self, now: Nanos, last_slow_send: fn() -> Nanos?) {
  claim @cuts == old @cuts + [now]

  silence = Span { start: @latest, end: now }
  @cuts = proof_only(@cuts + [now])
  @latest = now
  if not @is_long(silence) { return }

  sent = last_slow_send() else return
  if @is_run_open and edit @runs.last() is some(run) and sent <= run.span.start {
    run.span = Span { start: run.span.start, end: now }
    run.silences.listed.push(silence)

    // Letting the list grow to twice what's needed keeps sorts rare.
    if run.silences.listed.size / 2 > @rows { run.silences.trim(@rows) }
  } else {
    @runs.push(SilenceRun { span: silence, silences: Pauses { listed: [silence] } })
    @is_run_open = true
  }
}

// Call this when any of a slow send has come back, after the cut if that makes one.
pub fn Silences.close_run(edit self) { @is_run_open = false }

spec fn Silences.is_pause(self, span: Span, in_drive: Cover) -> Bool {
  is_unbroken(span, @cuts) and @is_long(span) and in_drive.has_all_of(span)
}

// Returns the pauses of a stall whose requests have these times.
pub fn Silences.pauses(self, timings: [Timing]) -> Pauses {
  // No completion from the drive falls inside a pause.
  claim every pause in result.listed { is_unbroken(pause, @cuts) }

  // It's long enough, and at each of its moments one of the requests was in the drive.
  claim every pause in result.listed {
    pause.length() > 0 and pause.length() >= @threshold.micros() * 1000
  }

  claim every pause in result.listed {
    every moment in pause.start..pause.end {
      any timing in timings { timing.sent <= moment < timing.completed }
    }
  }

  sends = timings.map(timing => timing.in_drive())

  // The short ones have no pause, and each would cost a look through a run.
  in_drive = Cover.of(sends.filter(send => @is_long(send)))
  var found = Pauses {}
  for stretch in in_drive.apart {
    invariant every pause in found.listed { @is_pause(pause, in_drive) }

    first = @runs.partition_point(run => run.span.end <= stretch.start)
    for run in @runs[first..] {
      if run.span.start >= stretch.end { break }

      // A send that began later can only have a run's last moments, which are too few for a pause.
      if stretch.start <= run.span.start { found.unlisted += run.silences.unlisted }
      for silence in run.silences.listed {
        if silence.shared_with(stretch) is some(pause) and @is_long(pause) {
          found.listed.push(pause)
        }
      }
    }
  }

  found.trim(@rows)
  found
}
