// Returns how long flushes with these spans held a request, outside the drive and in it.
fn held_by(spans: [(Int, Int)]) -> (Int, Int) {
  flushes =
    spans.map(((start, end)) => Flush { line: 1, span: Span { start, end }, is_ambiguous: false })
  hold = FlushLog.of(flushes)
    .hold_on(Timing { queued: 100, sent: 200, completed: 300, finished: 300, requeued: 0 })
  (hold.outside_drive, hold.in_drive)
}

test "a flush holds a request only while both are there" {
  expect held_by([(50, 180)]) == (80, 0)
  expect held_by([(190, 300)]) == (10, 100)
}

test "a flush that was over, was overtaken or was sent later held nothing" {
  expect held_by([each((50, 100), (150, 301), (201, 250))]) == (0, 0)
}

test "time under two flushes counts once" { expect held_by([(110, 150), (120, 160)]) == (50, 0) }

test "a flush that a forced write went ahead of, or overtook, didn't hold it in the drive" {
  flush = Flush { line: 1, span: Span { start: each(201, 200), end: 310 }, is_ambiguous: false }
  hold = FlushLog.of([flush])
    .hold_on(Timing { queued: 100, sent: 200, completed: 300, finished: 320, requeued: 0 })
  expect (hold.outside_drive, hold.in_drive) == (10, 0)
}

type Small = Int where 0 <= it <= 40

test "however flushes overlap, each is counted for the requests that it held" (
  pairs: List<(Small, Small, Bool)>,
  lives: List<[Small; 4]>,
) {
  flushes = List
    .filled_by(pairs.size, line => {
      (a, b, is_ambiguous) = pairs[line]
      Flush { line, span: Span { start: min(a, b), end: max(a, b) }, is_ambiguous }
    })
    .sorted_by(flush => flush.span.end)
  log = FlushLog.of(flushes)
  var counts = HeldCounts.new(log, Span { start: 0, end: 40 }), expected = Map<Flush, Int>()
  for life in lives {
    [queued, sent, completed, finished] = life.sorted() else panic("there are four")
    holders = flushes
      .filter(flush => queued < flush.span.end <= finished)
      .filter(flush => flush.span.start <= sent or flush.span.end > completed)
    for flush in holders { expected.increment(flush) }

    hold = log.hold_on(Timing { queued, sent, completed, finished, requeued: 0 })
    counts.add(hold)
    expect log.is_guess(hold) == holders.any(flush => flush.is_ambiguous)
  }

  expect counts.by_flush(log).entry_list() == expected.entry_list()
}
