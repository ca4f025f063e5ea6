type Small = Int where 0 <= it <= 30

test "a timeline agrees with counting moments" (
  pairs: List<(Small, Small)>,
  start: Small,
  length: Small,
) {
  drawn = pairs.map(((from, size)) => Span { start: from, end: from + size / 3 })
  times = each(Timeline.of(drawn.sorted_by(span => span.end)), Timeline.covering(drawn))
  in_order = times.spans
  for count in 0..=in_order.size {
    var expected = 0
    for moment in start..start + length {
      if in_order[..count].any(span => span.start <= moment < span.end) { expected += 1 }
    }

    expect times.within_first(Span { start, end: start + length }, count) == expected
  }
}
