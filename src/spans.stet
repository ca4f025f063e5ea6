// Stretches of time.
import ./nanos { Nanos }

pub data Span { start: Nanos, end: Nanos } where start <= end

pub fn Span.length(self) -> Nanos { @end - @start }

// The time that some spans cover, in which a moment counts once however many of them have it.
pub type Cover { apart: List<Span> }

pub fn Cover.of(spans: [Span]) -> Cover {
  var apart = List<Span>()
  for span in spans.sorted_by(each => each.start) {
    if apart.last() is some(last) and span.start <= last.end {
      apart[apart.size - 1] = Span { start: last.start, end: max(last.end, span.end) }
    } else {
      apart.push(span)
    }
  }

  Cover { apart }
}

// Returns how much of `window` is covered.
pub fn Cover.within(self, window: Span) -> Nanos {
  var covered = 0
  for span in @apart[@apart.partition_point(each => each.end <= window.start)..] {
    if span.start >= window.end { break }
    covered += min(span.end, window.end) - max(span.start, window.start)
  }

  covered
}

type Small = Int where 0 <= it <= 30

test "a cover agrees with counting moments" (
  pairs: List<(Small, Small)>,
  start: Small,
  length: Small,
) {
  spans = pairs.map(((from, size)) => Span { start: from, end: from + size / 3 })
  var expected = 0
  for moment in start..start + length {
    if spans.any(span => span.start <= moment < span.end) { expected += 1 }
  }

  expect Cover.of(spans).within(Span { start, end: start + length }) == expected
}
