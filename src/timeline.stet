// Spans in the order of their ends, which may overlap. It says how much of a window they cover
// without looking at each span in the window.
import ./nanos { Nanos }
import ./spans { Cover, Span }

pub type Timeline {
  pub readonly spans: List<Span>,
  next_earlier: List<Size>,  // For each span, the next that started before it, or else their count.
  covered_ahead: List<Nanos>,  // For each, how much the spans ahead of it cover before it starts.
}
  claim is_in_order(@spans) and are_links(@next_earlier, @spans, 0)
  claim @covered_ahead.size == @spans.size and are_totals(@covered_ahead, @spans)

pub spec fn is_in_order(spans: [Span]) -> Bool {
  every j in 0..spans.size {
    every i in 0..j { spans[i].end <= spans[j].end }
  }
}

// Whether any of the first `count` spans has the moment.
pub spec fn is_covered(spans: [Span], count: Int, moment: Int) -> Bool {
  any i in 0..min(count, spans.size) { spans[i].has(moment) }
}

// Counts the covered nanoseconds one by one.
pub spec fn moments(spans: [Span], count: Int, start: Int, end: Int) -> Int {
  range_list(start, end).count(moment => is_covered(spans, count, moment))
}

spec fn are_links(next_earlier: [Size], spans: [Span], from: Size) -> Bool {
  next_earlier.size == spans.size and every i in from..spans.size {
    next = next_earlier[i]
    i < next <= spans.size
      and (next == spans.size or spans[next].start < spans[i].start)
      and every j in i..next { spans[i].start <= spans[j].start }
  }
}

spec fn are_totals(covered_ahead: [Nanos], spans: [Span]) -> Bool {
  covered_ahead.size <= spans.size
    and every i, covered in covered_ahead { covered == moments(spans, i, 0, spans[i].start) }
}

pub fn Timeline.of(take spans: List<Span>) -> Timeline {
  claim result.spans == old spans

  if not spans.map(span => span.end).is_sorted() { panic("spans come in the order of their ends") }

  next_earlier = links_of(spans)
  var covered_ahead = List<Nanos>()
  for index, span in spans {
    invariant covered_ahead.size == index and are_totals(covered_ahead, spans)

    covered_ahead.push(covered_until(span.start, spans, index, next_earlier, covered_ahead))
  }

  Timeline { spans, next_earlier, covered_ahead }
}

// Takes spans in any order, for when only the time that they cover matters. Joining those that meet
// puts them in the order of their ends, and leaves a search fewer to look through.
pub fn Timeline.covering(spans: [Span]) -> Timeline { Timeline.of(Cover.of(spans).apart) }

fn links_of(spans: [Span]) -> List<Size> {
  claim are_links(result, spans, 0)

  var links = List<Size>.filled(spans.size, 0)
  for index, span in reverse spans {
    invariant are_links(links, spans, index)

    var next: Size = index + 1
    while next < spans.size and span.start <= spans[next].start {
      invariant index < next <= spans.size
      invariant every j in index..next { span.start <= spans[j].start }

      next = links[next]
    }

    links[index] = next
  }

  links
}

// Returns how many of the spans have ended by `time`.
pub fn Timeline.ended_by(self, time: Nanos) -> Size {
  claim result <= @spans.size
  claim every index, span in @spans { (index < result) == (span.end <= time) }

  @spans.partition_point(span => span.end <= time)
}

// Returns the first of the spans in `from..to` that had started by `time`.
pub fn Timeline.first_started_by(self, time: Nanos, from: Size, to: Size) -> Size? {
  require to <= @spans.size
  claim if result is some(first) { from <= first < to and @spans[first].start <= time }
  claim every i in from..(result else to) { time < @spans[i].start }

  var index = from
  while index < to {
    if @spans[index].start <= time { return index }
    index = @next_earlier[index]
  }

  none
}

// Returns how much of `window` the spans cover.
pub fn Timeline.within(self, window: Span) -> Nanos {
  claim result == moments(@spans, @spans.size, window.start, window.end)

  @within_first(window, @spans.size)
}

// Likewise for just the first `count` spans.
pub fn Timeline.within_first(self, window: Span, count: Size) -> Nanos {
  require count <= @spans.size
  claim result == moments(@spans, count, window.start, window.end)

  if window.length() == 0 { return 0 }

  covered_until(window.end, @spans, count, @next_earlier, @covered_ahead)
    - covered_until(window.start, @spans, count, @next_earlier, @covered_ahead)
}

// Returns how much the first `count` spans cover before `time`.
fn covered_until(
  time: Nanos,
  spans: [Span],
  count: Size,
  next_earlier: [Size],
  covered_ahead: [Nanos],
) -> Nanos {
  proved require is_in_order(spans) and are_links(next_earlier, spans, 0)
  proved require are_totals(covered_ahead, spans) and count <= covered_ahead.size
  claim result == moments(spans, count, 0, time)

  if count == 0 { return 0 }

  // Of the spans that haven't ended, the first to start has all that the others have before `time`.
  // If they have all ended, the last will do.
  unended = spans[..count - 1].partition_point(span => span.end <= time)
  var index: Size = unended
  while next_earlier[index] < count {
    invariant every i in unended..index { spans[index].start <= spans[i].start }

    index = next_earlier[index]
  }

  Span { start, end } = spans[index]
  prove every moment in 0..start {
    is_covered(spans, count, moment) == is_covered(spans, index, moment)
  }

  prove moments(spans, count, 0, start) == covered_ahead[index]
  if time <= start {
    prove every moment in time..start { not is_covered(spans, count, moment) }
    return covered_ahead[index]
  }

  until = min(time, end)
  prove moments(spans, count, start, until) == until - start
  prove moments(spans, count, until, time) == 0
  covered_ahead[index] + (until - start)
}
