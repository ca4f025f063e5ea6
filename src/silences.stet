// Keeps the stretches in which a drive completed nothing, and finds a stall's pauses in them.
import ./journey { Timing }
import ./nanos { Nanos, is_slow }
import ./spans { Cover, Span }

pub type Silences {
  threshold: Duration,
  pub readonly latest: Nanos = 0,  // The time of the latest completion.
  long: List<Span> = [],           // Each runs from one completion to the next.
}

pub fn Silences.new(threshold: Duration) -> Silences { Silences { threshold } }

fn is_long(span: Span, threshold: Duration) -> Bool {
  span.length() > 0 and is_slow(span.length(), threshold)
}

// Notes a completion from the drive.
pub fn Silences.cut(edit self, now: Nanos) {
  silence = Span { start: @latest, end: now }
  @latest = now
  if is_long(silence, @threshold) { @long.push(silence) }
}

// Returns the pauses of a stall whose requests have these times, the longest first.
pub fn Silences.pauses(self, timings: [Timing]) -> List<Span> {
  in_drive = Cover.of(timings.map(timing => Span { start: timing.sent, end: timing.completed }))
  var found = List<Span>()
  for stretch in in_drive.apart {
    first = @long.partition_point(silence => silence.end <= stretch.start)
    for silence in @long[first..] {
      pause = silence.shared_with(stretch) else break
      if is_long(pause, @threshold) { found.push(pause) }
    }
  }

  found.sorted_by(pause => (-pause.length(), pause.start))
}
