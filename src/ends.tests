import ./durability { ends_of }
import ./outcome { Ambiguity }
import ./traces { device_after }

// Returns the writes that finished, in the order that they were queued.
fn writes_of(events: [Str]) -> List<Finished> {
  device_after(events).slow
    .filter(request => request.facts.work is not :flush)
    .sorted_by(request => request.facts.line)
}

// Returns the lines on which each write was sent, completed and finished, and its flag.
fn times_of(events: [Str]) -> List<(Int, Int, Int, Ambiguity?)> {
  writes_of(events).map(write => {
    Timing { sent, completed, finished, .. } = write.timing
    (Int(sent), Int(completed), Int(finished), write.facts.ambiguity)
  })
}

// Returns each unfinished request's line and flag.
fn unfinished_of(events: [Str]) -> List<(Int, Ambiguity?)> {
  device_after(events).unfinished().map(each => (each.facts.line, each.facts.ambiguity))
}

test "a split forced write waits for the flush after each piece" {
  expect times_of([
    "Q WF 64 + 16", "X WF 64 / 72", "D W 64 + 8", "D W 72 + 8", "C W 64 + 8", "D FN",
    "C W 72 + 8", "C FN 0", "C W 64", "D FN", "C FN 0", "C W 72",
  ]) == [(4, 7, 12, none)]
}

test "a split forced write finishes at its last end, whichever piece that's for" {
  (first, second) = each((64, 72), (72, 64))
  expect times_of([
    "Q WF 64 + 16",
    "X WF 64 / 72",
    "D W 64 + 8",
    "D W 72 + 8",
    "C W 72 + 8",
    "C W 64 + 8",
    "D FN",
    "C FN 0",
    "C W {first}",
    "C W {second}",
  ]) == [(3, 6, 10, none)]
}

test "a split forced write is unfinished while either end is missing" {
  expect unfinished_of([
    "Q WF 64 + 16",
    "X WF 64 / 72",
    "D W 64 + 8",
    "D W 72 + 8",
    "C W 64 + 8",
    "C W 72 + 8",
    "D FN",
    "C FN 0",
    each("C W 64", "C W 72"),
  ]) == [(1, none)]
}

test "one piece's end doesn't finish the others, and its error is kept" {
  events: List<Str> = [
    "Q WF 64 + 16", "D W 64 + 8", "C W 64 + 8", "D FN", "C FN 0 [-5]", "C W 64 [-5]",
    "D W 72 + 8", "C W 72 + 8", "D FN", "C FN 0", "C W 72",
  ]
  expect times_of(events[..7]) == []
  expect unfinished_of(events[..10]) == [(1, none)]
  expect times_of(events) == [(7, 8, 11, none)] and writes_of(events)[0].facts.error?.code == -5
}

test "a forced write that completes in parts has one end, which may name any of them" {
  (named, other) = each((64, 68), (68, 64))
  expect times_of([
    "Q WF 64 + 8",
    "D W 64 + 8",
    "C W 64 + 4",
    "C W 68 + 4",
    "D FN",
    "C FN 0",
    "C W {named}",
    "Q WF {other} + 4",
    "D W {other} + 4",
    "C W {other} + 4",
    "D FN",
    "C FN 0",
    "C W {other}",
  ]) == [(2, 4, 7, none), (9, 10, 13, none)]
}

test "forced writes that were sent together end together" {
  expect times_of([
    "Q WF 64 + 8", "Q WF 72 + 8", "D W 64 + 16", "C W 64 + 16", "D FN", "C FN 0", "C W 64",
  ]) == [(3, 4, 7, none), (3, 4, 7, none)]
}

test "two forced writes that wait for the same end are both flagged" {
  expect times_of([
    "Q WF 64 + 8", "D W 64 + 8", "C W 64 + 8", "Q WF 64 + 8", "D W 64 + 8", "C W 64 + 8",
    "D FN", "C FN 0", "C W 64", "C W 64",
  ]) == [(2, 3, 9, :which_flush), (5, 6, 10, :which_flush)]
}

test "after an end that's a guess, an end for another part of the send may still come" {
  events: List<Str> = [
    "Q WF 64 + 8", "D W 64 + 8", "C W 64 + 4", "Q WF 64 + 4", "D W 64 + 4", "C W 64 + 4",
    "D FN", "C W 68 + 4", "C FN 0", "C W 64", "D FN",
    "Q WF 68 + 4", "D W 68 + 4", "C W 68 + 4", "C FN 0", "C W 68",
  ]
  expect times_of(events).map(each => each.3) == [:which_flush, :which_flush]
  expect unfinished_of(events) == [(4, :which_flush)]
}

test "the end of a flush request doesn't finish a forced write of block 0" {
  expect times_of([
    "Q FWS", "D FN", "Q WF 0 + 8", "D W 0 + 8", "C W 0 + 8", "C FN 0", "C WS 0",
    "D FN", "C FN 0", "C W 0",
  ]) == [(4, 5, 10, :which_flush)]
}

test "the end of a write that only had a flush before it doesn't finish a forced write" {
  expect times_of([
    "Q WF 64 + 8", "D W 64 + 8", "Q FW 64 + 8", "D FN", "C FN 0", "C W 64 + 8",
    "D W 64 + 8", "C W 64 + 8", "C W 64", "D FN", "C FN 0", "C W 64",
  ]) == [(2, 6, 12, :which_flush), (7, 8, 8, none)]
}

test "a flush request whose end isn't traced doesn't take a later write's" {
  expect times_of([
    "Q FWS", "D FN", "C FN 0", "Q WF 0 + 8", "D W 0 + 8", "C W 0 + 8", "D FN", "C FN 0", "C W 0",
  ]) == [(5, 6, 9, :which_flush)]
}

test "a forced write of block 0 is flagged if a flush request's end may only be late" {
  expect times_of([
    "Q FWS", "D FN", "C FN 0", "Q WF 0 + 8", "D W 0 + 8", "C W 0 + 8", "D FN", "C FN 0", "C W 0",
    "C W 0",
  ]) == [(5, 6, 9, :which_flush)]
}

test "a write that the drive forced has no end to come" {
  expect times_of([
    "Q WF 64 + 8", "D W 64 + 8", "C W 64 + 8", "D FN",
    "Q WF 64 + 8", "D WF 64 + 8", "C WF 64 + 8", "C FN 0", "C W 64",
  ]) == [(2, 3, 9, none), (6, 7, 7, none)]
}

test "a completion that's a guess may have an end to come, however many flushes pass" {
  // The forced write may have been the one that completed in parts, so its end may name block 64.
  var events: List<Str> = [
    "Q W 60 + 8", "Q WF 64 + 8", "D W 60 + 8", "D W 64 + 8",
    "C W 64 + 4", "C W 68 + 4", "C W 60 + 8",
  ]
  flush_count = each(0..=5)
  for _ in 0..flush_count { events += ["D FN", "C FN 0"] }
  events += ["Q WF 64 + 2", "D W 64 + 2", "C W 64 + 2", "D FN", "C FN 0", "C W 64"]
  expect times_of(events)[1].3 == :which_flush
  expect unfinished_of(events) == [(2, :same_blocks(1))]
}

test "a send that's requeued after a part has completed still has one end" {
  (named, other) = each((64, 68), (68, 64))
  expect times_of([
    "Q WF 64 + 8",
    "D W 64 + 8",
    "C W 64 + 4",
    "R W 68 + 4",
    "D W 68 + 4",
    "C W 68 + 4",
    "D FN",
    "C FN 0",
    "C W {named}",
    "Q WF {other} + 4",
    "D W {other} + 4",
    "C W {other} + 4",
    "D FN",
    "C FN 0",
    "C W {other}",
  ]) == [(5, 6, 9, none), (11, 12, 15, none)]
}

test "a piece that fails in the host waits for no end, though the others do" {
  expect times_of([each("Q WF 64 + 8", "Q FWF 64 + 8"), "C W 64 + 8 [-5]"]) == [(2, 2, 2, none)]
  expect times_of([
    "Q WF 64 + 16", "D W 64 + 8", "C W 64 + 8", "C W 72 + 8 [-5]", "D FN", "C FN 0", "C W 64",
  ]) == [(4, 4, 7, none)]
}

test "a write failed in the host only if its latest error did" {
  (in_host, in_drive, at_end) = ("C W 80 + 8 [-1]", "C W 72 + 8 [-2]", "C W 64 [-3]")
  (first, second, code) = each(
    (in_host, in_drive, -2),
    (in_host, at_end, -3),
    (in_drive, in_host, -1),
    (at_end, in_host, -1),
    (at_end, "C W 72 + 16 [-1]", -1),
  )
  device = device_after(["Q WF 64 + 32", "D W 64 + 8", "D W 72 + 8", "C W 64 + 8", first, second])
  expect device.unfinished()[0].facts.error == Failure { code, line: 6, is_in_host: code == -1 }
}

test "a write that failed in the host doesn't take a later write's end that has no error" {
  expect times_of([
    "Q FW 64 + 8", "C W 64 + 8 [-5]",
    "Q WF 64 + 8", "D W 64 + 8", "C W 64 + 8", "D FN", "C FN 0", "C W 64",
  ]) == [(2, 2, 2, none), (4, 5, 8, none)]
}

test "a write that failed in the host takes one end with an error, at its first failed block" {
  events: List<Str> = [
    "Q WF 64 + 16", "X WF 64 / 72", "C W 64 + 16 [-5]",
    "Q WF 64 + 8", "D W 64 + 8", "C W 64 + 8", "Q WF 72 + 8", "D W 72 + 8", "C W 72 + 8",
    "C W 72 [-5]", "C W 64 [-5]", "C W 64 [-5]",
  ]
  expect times_of(events) == [(3, 3, 3, none), (5, 6, 12, :which_flush), (8, 9, 10, none)]

  // If its own end isn't traced, that's another write's.
  expect unfinished_of(events[..11]) == [(4, :which_flush)]
}

test "once a failed write's end has come, an error there is a later write's own" {
  expect times_of([
    "Q WF 64 + 8", "C W 64 + 8 [-5]", "C W 64 [-5]",
    "Q WF 64 + 8", "D W 64 + 8", "C W 64 + 8", "C W 64 [-5]",
  ]) == [(2, 2, 2, none), (5, 6, 7, none)]
}

test "a failed write's end is unmatched even while a flush request's is to come" {
  device = device_after(["Q FWS", "Q WF 0 + 8", "C W 0 + 8 [-5]", "C W 0 [-5]"])
  expect device.unmatched().first_line == 4
}

test "a later write isn't taken for the rest of a send that failed in the host" {
  expect times_of([
    "Q WF 64 + 8", "D W 64 + 8", "C W 64 + 4", "R W 68 + 4", "C W 68 + 4 [-5]",
    "Q WF 68 + 4", "D W 68 + 4", "C W 68 + 4", "D FN", "C FN 0", "C W 64", "C W 68",
  ]) == [(5, 5, 11, none), (7, 8, 12, none)]
}

test "a read that fails in the host isn't the rest of a write's send" {
  expect times_of([
    "Q WF 64 + 8", "D W 64 + 8", "C W 64 + 4", "R W 68 + 4", "Q R 68 + 4", "C R 68 + 4 [-5]",
    "D W 68 + 4", "C W 68 + 4", "D FN", "C FN 0", "C W 68",
  ])[0] == (7, 8, 11, none)
}

test "a write that's handed back unsent isn't taken for the rest of another's send" {
  expect times_of([
    "Q WF 8 + 8", "D W 8 + 8", "C W 8 + 4", "Q WF 4 + 4", "Q WF 8 + 8", "R W 4 + 12",
    "D W 4 + 4", "C W 4 + 4", "D FN", "C FN 0", "C W 8", "C W 4",
  ]) == [(7, 8, 12, none)]
}

test "a flush that's a guess may have served a request, whose end names block 0" {
  times =
    times_of(["Q WF 0 + 8", "D W 0 + 8", "C W 0 + 8", "D FN", "Q FWS", "D FN", "C FN 0", "C WS 0"])
  expect times[0].3 == :which_flush
  expect times_of(["Q WF 0 + 8", "D W 0 + 8", "C W 0 + 8", "C FN 0", "C WS 0"])[0].3 == :which_flush
}

test "a merged forced write whose end never comes is flagged" {
  events: List<Str> = ["Q WF 64 + 8", "Q WF 72 + 8", "D W 64 + 16", "C W 64 + 8"]
  expect unfinished_of(events) == [(1, :which_flush), (2, none)]
}

test "a guess about a write with a flush before it leaves an end in doubt too" {
  expect unfinished_of([
    "Q W 64 + 8", "Q FW 64 + 8", "D FN", "C FN 0", "D W 64 + 8", "D W 64 + 8", "C W 64 + 8",
    "C W 64 + 8", "Q WF 64 + 8", "D W 64 + 8", "C W 64 + 8",
  ]) == [(9, :which_flush)]
}

test "a flush request takes only one of the ends that name block 0" {
  expect times_of([
    "Q WF 0 + 8", "D W 0 + 8", "C W 0 + 8", "Q FWS", "D FN", "C FN 0", "C WS 0", "C WS 0",
  ]) == [(2, 3, 8, :which_flush)]
}

test "nothing is kept of a write that has ended" {
  device = device_after([
    "Q WF 64 + 8", "D W 64 + 8", "C W 64 + 4", "R W 68 + 4", "D W 68 + 4", "C W 68 + 4",
    "D FN", "C FN 0", "C W 68",
  ])
  Ends { sends, by_start, requeued, forced, due, failed, has_guessed: _, last_flush: _, doubted } =
    ends_of(device.durability)
  expect device.finished.count == 1
  expect sends.size + by_start.size + requeued.size + forced.size + due.size == 0
  expect failed.size + doubted.size == 0
}
