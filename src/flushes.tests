import ./outcome { Ambiguity, Tally }
import ./traces { device_after }

data FollowedFlushes { flushes: Flushes, finished: List<Finished>, unmatched: Tally }

// Keeps just the flush requests, of those that finish.
fn follow(events: [Str]) -> FollowedFlushes {
  device = device_after(events)
  finished = device.slow.filter(each => each.facts.work is :flush)
  FollowedFlushes { flushes: device.durability.flushes, finished, unmatched: device.unmatched() }
}

// Returns the lines on which each finished request was queued, sent and completed, and its flag.
fn FollowedFlushes.results(self) -> List<(Int, Int, Int, Ambiguity?)> {
  @finished.map(
    each => (
      each.facts.line,
      Int(each.timing.sent),
      Int(each.timing.completed),
      each.facts.ambiguity,
    )
  )
}

test "a flush doesn't serve a request that came after it was sent" {
  run = follow(["Q FWS", "D FN", "Q FWS", "C FN 0", "C WS 0", "D FN", "C FN 0", "C WS 0"])
  expect run.results() == [(1, 2, 4, none), (3, 6, 7, none)]
  expect run.flushes.returned.map(flush => flush.span)
    == [Span { start: 2, end: 4 }, Span { start: 6, end: 7 }]
}

test "a flush that's requeued and sent again doesn't serve a request that came between" {
  run = follow(["Q FWS", "D FN", "R FN 0", "Q FWS", "D FN", "C FN 0"])
  expect run.results() == [(1, 5, 6, :which_flush)] and run.finished[0].timing.requeued == 1
  expect run.flushes.unfinished().map(each => each.facts.line) == [4]
}

test "a flush that may be for someone else is a guess" {
  run = follow([each("Q FWS", "Q FWS 8 + 8"), "Q FWS", "D FN", "C FN 0"])
  expect run.results().last() == (2, 3, 4, :which_flush)
}

test "two flushes in the drive can't be told apart" {
  run = follow(["Q FWS", "D FN", "Q FWS", "D FN", "C FN 0", "C FN 0"])
  expect run.results() == [(1, 2, 5, :which_flush), (3, 4, 6, :which_flush)]
  expect run.flushes.returned.all(flush => flush.is_ambiguous)
}

test "a flush from before the trace is unmatched, and one that outlasts it is outstanding" {
  run = follow(["Q FWS", "C FN 0", "D FN"])
  expect run.finished == [] and run.flushes.unfinished().size == 1
  expect run.unmatched.first_line == 2
  expect run.flushes.outstanding().map(send => send.line) == [3]
}

test "a requeue may be of the flush in the drive, or of the next one before it's sent" {
  run = follow(["Q FWS", "D FN", "Q FWS", "R FN 0", "D FN", "C FN 0", "C FN 0"])
  expect run.results() == [(1, 5, 6, :which_flush)]
  expect run.flushes.unfinished().map(each => each.facts.ambiguity) == [:which_flush]
}

test "the doubt about which flush was requeued is over once both have been sent" {
  run = follow([
    "Q FWS", "D FN", "Q FWS", "R FN 0", "D FN", "C FN 0", "D FN", "C FN 0",
    "Q FWS", "D FN", "C FN 0",
  ])
  expect run.results() == [(1, 5, 6, :which_flush), (3, 7, 8, :which_flush), (9, 10, 11, none)]
}

test "a request that missed a flush may be the one that the next is for" {
  run = follow(["Q FWS", "Q FWS", "D FN", "C FN 0", "C WS 0", "Q FWS", "D FN", "C FN 0"])
  expect run.results().last() == (6, 7, 8, :which_flush)
}

test "a new flush may be sent ahead of one that was requeued" {
  run = follow(["Q FWS", "D FN", "R FN 0", "Q FWS", "D FN", "C FN 0", "D FN", "C FN 0"])
  expect run.results() == [(1, 5, 6, :which_flush), (4, 7, 8, :which_flush)]
}

test "a flush that only seemed to be requeued may outlast later ones" {
  run = follow([
    "Q FWS", "D FN", "Q FWS", "R FN 0", "D FN", "C FN 0", "C WS 0",
    "Q FWS", "D FN", "C FN 0", "C WS 0", "Q FWS", "D FN", "C FN 0",
  ])
  expect run.results().last() == (12, 13, 14, :which_flush)
  expect run.flushes.returned.all(flush => flush.is_ambiguous)
}

test "a shared flush leaves no doubt once the ends show that it served them all" {
  run = follow(["Q FWS", "Q FWS", "D FN", "Q FWS", "C FN 0", "C WS 0", "C WS 0", "D FN", "C FN 0"])
  expect run.results().last() == (4, 8, 9, none)
}

test "a write may have missed a flush, and so leaves the next in doubt until it's over" {
  var events: List<Str> = each(["Q FW 8 + 8"], ["Q WF 8 + 8", "D W 8 + 8", "C W 8 + 8"])
  rest: List<Str> = if events.size == 1 { ["D W 8 + 8", "C W 8 + 8"] } else { ["C W 8"] }
  events += ["Q FWS", "D FN", "C FN 0", "C WS 0"]
  is_over = each(false, true)
  if is_over { events += rest }
  expect (follow(events + ["Q FWS", "D FN", "C FN 0"]).results()[1].3 is none) == is_over
}

test "each piece of a split write asks for its own flush" {
  run = follow(["Q FW 8 + 8", "X FW 8 / 12", "D FN", "C FN 0", "Q FWS", "D FN", "C FN 0"])
  expect run.results() == [(5, 6, 7, :which_flush)]
}

test "a flush that nothing asked for is counted as unmatched, and so is an end" {
  expect follow(["D FN", "R FN 0", "D FN", "C FN 0"]).unmatched.count == 4
  expect follow([each("C W 64", "C WS 0", "R FN 0")]).unmatched.count == 1
}

test "a flush that fails in the host fails all that wait, which is a guess" {
  run = follow(["Q FWS", "Q FWS", "C FN 0 [-5]"])
  expect run.results() == [(1, 3, 3, :which_flush), (2, 3, 3, :which_flush)]
  expect run.flushes.returned == [] and run.unmatched.count == 0
}

test "a requeued flush fails in the host ahead of one that was never sent" {
  run = follow(["Q FWS", "D FN", "R FN 0", "Q FWS", "C FN 0 [-5]"])
  expect run.results() == [(1, 5, 5, :which_flush)] and run.flushes.outstanding() == []
  expect run.flushes.unfinished().map(each => each.facts.ambiguity) == [:which_flush]
}

test "a flush's error is for the one in the drive, if there is one" {
  run = follow(["Q FWS", "D FN", "Q FWS", "C FN 0 [-5]", "C FN 0 [-5]"])
  expect run.results() == [(1, 2, 4, none), (3, 5, 5, none)]
  expect run.finished.map(each => each.facts.error?.is_in_host) == [false, true]
}

test "a flush that fails in the host is unmatched only if nothing asked for it" {
  expect follow(["C FN 0 [-5]"]).unmatched.count == 1
  expect follow(["Q FW 8 + 8", "C FN 0 [-5]"]).unmatched.count == 0
}

// Returns the line on which each flush request finished, and its flag.
fn FollowedFlushes.finishes(self) -> List<(Int, Ambiguity?)> {
  @finished.map(each => (Int(each.timing.finished), each.facts.ambiguity))
}

test "a flush request waits for its end only if it's forced" {
  (queue, line) = each(("Q FWS", 3), ("Q FF", 3), ("Q FWFS", 4), ("Q FNF", 4))
  expect follow([queue, "D FN", "C FN 0", "C WS 0"]).finishes() == [(line, none)]
}

test "a forced flush request waits for its end after an error from the drive, but not the host" {
  expect follow(["Q FWFS", "D FN", "C FN 0 [-5]", "C WS 0 [-5]"]).finishes() == [(4, none)]

  run = follow(["Q FWFS", "C FN 0 [-5]", "C WS 0 [-5]"])
  expect run.finishes() == [(2, none)] and run.unmatched.count == 0
}

test "forced requests that share a flush each have an end" {
  run = follow(["Q FWFS", "Q FWFS", "D FN", "C FN 0", "C WS 0", "C WS 0"])
  expect run.finishes() == [(5, :which_flush), (6, :which_flush)]
}

test "a forced request's second flush may be taken for another's, until it has ended" {
  first: List<Str> = ["Q FWFS", "D FN", "C FN 0"]
  second: List<Str> = ["Q FWS", "D FN", "C FN 0"]
  expect follow(first + second).finishes() == [(6, :which_flush)]
  expect follow(first + ["C WS 0"] + second).finishes() == [(4, none), (7, none)]
}

test "a forced request that only seemed to fail in the host may still ask for a second flush" {
  run = follow([
    "Q FWFS", "Q FW 8 + 8", "C FN 0 [-5]", "C W 8 + 8 [-5]", "D FN", "C FN 0",
    "Q FWS", "D FN", "C FN 0",
  ])
  expect run.finishes() == [(3, :which_flush), (9, :which_flush)]
}

test "a requeue may be of a forced request's second flush, if its first was taken for another's" {
  run = follow(["Q FWS", "D FN", "R FN 0", "Q FWFS", "D FN", "C FN 0", "D FN", "R FN 0"])
  expect run.flushes.returned.last()?.is_ambiguous == true
}

test "a write that has failed in the host waits for no flush" {
  failed: List<Str> = ["Q FWF 8 + 8", "C W 8 + 8 [-5]"]
  expect follow(failed + ["Q FWS", "D FN", "C FN 0"]).results() == [(3, 4, 5, none)]

  sent: List<Str> = ["Q FWS", "D FN"]
  expect follow(sent + failed + ["R FN 0", "D FN", "C FN 0"]).results() == [(1, 6, 7, none)]
}

test "a flush that's out when a write fails in the host may be that write's, and serve nobody" {
  run = follow([
    "Q FW 8 + 8", "Q FWS", "D FN", "C W 8 + 8 [-5]", "C FN 0", "Q FWS", "D FN", "C FN 0",
  ])
  expect run.results() == [(2, 3, 5, :which_flush), (6, 7, 8, :which_flush)]
}

test "a write that fails while a flush hangs leaves no doubt once the drive is back" {
  run = follow([
    "Q FWS", "Q FW 8 + 8", "D FN", "C W 8 + 8 [-5]", "R FN 0", "D FN", "C FN 0", "C WS 0",
    "Q FWS", "D FN", "C FN 0",
  ])
  expect run.results() == [(1, 6, 7, :which_flush), (9, 10, 11, none)]
}
