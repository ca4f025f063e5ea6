// Returns how long flushes with these spans held a request, outside the drive and in it.
fn held_by(spans: [(Int, Int)]) -> (Int, Int) {
  flushes =
    spans.map(((start, end)) => Flush { line: 1, span: Span { start, end }, is_ambiguous: false })
  hold =
    hold_on(Timing { queued: 100, sent: 200, completed: 300, finished: 300, requeued: 0 }, flushes)
  (hold.outside_drive, hold.in_drive)
}

test "a flush holds a request only while both are there" {
  expect held_by([(50, 180)]) == (80, 0)
  expect held_by([(190, 300)]) == (10, 100)
}

test "a flush that was over, was overtaken or was sent later held nothing" {
  expect held_by([each((50, 100), (150, 301), (201, 250))]) == (0, 0)
}

test "time under two flushes counts once" { expect held_by([(110, 150), (120, 160)]) == (50, 0) }

test "a flush that a forced write went ahead of, or overtook, didn't hold it in the drive" {
  flush = Flush { line: 1, span: Span { start: each(201, 200), end: 310 }, is_ambiguous: false }
  hold =
    hold_on(Timing { queued: 100, sent: 200, completed: 300, finished: 320, requeued: 0 }, [flush])
  expect (hold.outside_drive, hold.in_drive) == (10, 0)
}
