import ./journey { Timing }
import ./traces { lines_of }

data FollowedBlocks { finished: List<Finished>, unfinished: List<Unfinished>, unmatched: Int }

// Gives the events to a tracker alone.
fn follow(events: [Str]) -> FollowedBlocks {
  var tracker = Tracker.new(), finished = List<Finished>(), unmatched = 0
  for index, text in lines_of(events) {
    :event(event) = trace.parse_line(text) else panic("the test's line is readable")
    progress = tracker.apply(Stamped { line: index + 1, event })
    finished.append(progress.finished)
    if progress.is_unmatched { unmatched += 1 }
  }

  FollowedBlocks { finished, unfinished: tracker.unfinished(), unmatched }
}

// Returns the lines on which each finished request was queued, sent and completed.
fn FollowedBlocks.times(self) -> List<(Int, Int, Int)> {
  @finished.map(each => (each.facts.line, Int(each.timing.sent), Int(each.timing.completed)))
}

fn FollowedBlocks.flags(self) -> List<outcome.Ambiguity?> {
  @finished.map(each => each.facts.ambiguity)
}

test "a request whose half merges with another keeps its own times, and both are noted as merged" {
  run = follow([
    "Q R 0 + 16", "X R 0 / 8", "Q R 16 + 8", "M R 16 + 8",
    "D R 0 + 8", "D R 8 + 16", "C R 8 + 16", "C R 0 + 8",
  ])
  expect run.times() == [(3, 6, 7), (1, 5, 8)] and run.flags() == [none, none]
  expect run.finished.map(each => (Int(each.pieces?.count else 1), each.facts.is_merged))
    == [(1, true), (2, true)]
}

test "a request that's requeued when partly done has the times of the rest" {
  run = follow(["Q W 0 + 16", "D W 0 + 16", "C W 0 + 4", "R W 4 + 12", "D W 4 + 12", "C W 4 + 12"])
  expect run.finished.map(each => each.timing)
    == [Timing { queued: 1, sent: 5, completed: 6, finished: 6, requeued: 2 }]
  expect run.finished[0].facts.requeues == 1
}

test "a requeue before any send invents no blocks" {
  run = follow(["Q W 0 + 8", "R W 0 + 8", "D W 0 + 8", "C W 0 + 8"])
  expect run.times() == [(1, 3, 4)] and run.flags() == [none] and run.unmatched == 0
  expect run.finished[0].facts.requeues == 1
}

test "a block that completes twice doesn't stand in for another" {
  run = follow(["Q R 0 + 24", "D R 0 + 16", "C R 0 + 8", "C R 0 + 8", "C R 0 + 8"])
  expect run.finished == [] and run.unmatched == 2
  expect run.unfinished.map(each => (each.in_host, each.in_drive)) == [(8, 8)]
}

test "a read and a write of the same blocks are told apart" {
  run = follow(["Q R 0 + 8", "Q W 0 + 8", "D W 0 + 8", "D R 0 + 8", "C W 0 + 8", "C R 0 + 8 [-5]"])
  expect run.times() == [(2, 3, 5), (1, 4, 6)] and run.flags() == [none, none]
  expect run.finished.map(each => each.facts.error?.code) == [none, -5]
}

test "two reads of the same blocks are both flagged" {
  run = follow(["Q R 0 + 8", "D R 0 + 8", "Q R 0 + 8", "D R 0 + 8", "C R 0 + 8", "C R 0 + 8"])
  expect run.times() == [(1, 2, 5), (3, 4, 6)]
  expect run.flags() == [:same_blocks(3), :same_blocks(1)]
}

test "work from before the trace is a rival in the drive" {
  run = follow(["D R 0 + 8", "Q R 0 + 8", "D R 0 + 8", "C R 0 + 8", "C R 0 + 8"])
  expect run.times() == [(2, 3, 5)] and run.flags() == [:same_blocks(none)] and run.unmatched == 2
}

test "a completion doesn't finish blocks that were never sent" {
  run = follow(["Q R 0 + 8", "C R 0 + 8", "D R 0 + 8", "C R 0 + 8"])
  expect run.times() == [(1, 3, 4)] and run.flags() == [:completed_unsent(2)]
}

test "one error fails several requests in the host, with no flag and no merge" {
  run = follow(["Q R 0 + 8", "Q R 8 + 8", "Q R 16 + 8", "Q W 0 + 8", "C R 0 + 20 [-5]"])
  expect run.times() == [(1, 5, 5), (2, 5, 5)] and run.flags() == [none, none]
  expect run.unmatched == 0 and not run.finished.any(each => each.facts.is_merged)
  expect run.unfinished.map(each => each.in_host).sorted() == [4, 8]
}

test "an error is still unmatched if it names blocks that are no request's" {
  run = follow(["Q R 0 + 8", "C R 0 + 16 [-5]"])
  expect run.times() == [(1, 2, 2)] and run.flags() == [none] and run.unmatched == 1
}

test "work from before the trace is no rival once it has failed in the host" {
  run = follow(["R R 0 + 8", "C R 0 + 8 [-5]", "Q R 0 + 8", "D R 0 + 8", "C R 0 + 8"])
  expect run.times() == [(3, 4, 5)] and run.flags() == [none] and run.unmatched == 2
}

test "a request in the host is flagged if an error may be for work from before the trace" {
  events: List<Str> = each(
    ["D R 0 + 8", "Q R 0 + 8", "C R 0 + 8 [-5]", "C R 0 + 8 [-5]"],
    ["D R 0 + 4", "Q R 0 + 8", "C R 0 + 8 [-5]", "D R 0 + 4", "C R 0 + 4"],
  )
  expect follow(events).flags() == [:same_blocks(none)]
}

test "a missing send doesn't shift the times of later requests" {
  run = follow(["Q R 0 + 8", "C R 0 + 8", "Q R 0 + 8", "D R 0 + 8", "C R 0 + 8"])
  expect run.times() == [(3, 4, 5)] and run.unfinished.map(each => each.facts.line) == [1]
}

test "a split's remainder that is queued again is still the same request" {
  run = follow([
    "Q R 0 + 24", "X R 0 / 8", "Q R 8 + 16", "G R 0 + 8", "X R 8 / 16", "Q R 16 + 8",
    "D R 0 + 24", "C R 0 + 24",
  ])
  expect run.times() == [(1, 7, 8)] and run.flags() == [none] and run.unfinished == []
}

test "a remainder is the same request even after an interrupt that bears its process's id" {
  run = follow([
    "Q R 90 + 8",
    "G R 90 + 8",
    "Q R 0 + 16",
    "X R 0 / 8",
    each("R R 90 + 8", "D R 90 + 8", "D FN", "C N"),
    "Q R 8 + 8",
    "G R 0 + 8",
  ])
  expect run.unfinished.map(each => each.facts.line) == [1, 3]
}

test "a remainder that has left the host, or whose front was merged, isn't queued again" {
  run = follow([
    "G R 90 + 8",
    "Q R 0 + 16",
    "X R 0 / 8",
    each("D R 0 + 16", "M R 0 + 8"),
    "Q R 8 + 8",
  ])
  expect run.unfinished.map(each => each.facts.line) == [2, 5]
}

test "a remainder's blocks are a new request once the process has moved on" {
  run = follow(["Q R 0 + 16", "X R 0 / 8", "G R 0 + 8", "Q R 8 + 8"])
  expect run.unfinished.map(each => each.facts.line) == [1, 4]
}

test "a remainder's blocks are a new request, and flagged, in a trace with no G lines" {
  events: List<Str> = ["Q R 0 + 16", "X R 0 / 8", "Q R 8 + 8", "D R 0 + 8"]
  run = follow(events[..each(3, 4)])
  expect run.unfinished.map(each => each.facts.ambiguity) == [:same_blocks(3), :same_blocks(1)]
}

test "an error can finish a request that looked like a remainder until that line" {
  run = follow(["Q R 0 + 16", "X R 0 / 8", "C R 8 + 8", "Q R 8 + 8", "C R 8 + 8 [-5]"])
  expect run.times() == [(4, 5, 5)] and run.flags() == [:same_blocks(1)]
}

test "a split that's a guess invents no request, if its remainder is another's" {
  run = follow(["Q R 0 + 16", "Q R 0 + 24", "X R 0 / 8", "Q R 8 + 16", "G R 0 + 8"])
  expect run.unfinished.map(each => (each.facts.line, each.in_host)) == [(1, 16), (2, 24)]
}

test "a flagged request's split is a guess even if work with no request has all of its blocks" {
  run = follow(["R R 0 + 12", "Q R 4 + 12", "X R 4 / 8", "Q R 8 + 2", "G R 4 + 4"])
  expect run.unfinished.map(each => each.facts.line) == [2]
}

test "other work that follows a split isn't taken for its remainder" {
  other = each("Q W 8 + 8", "Q R 8 + 4", "Q R 12 + 4")
  run = follow(["Q R 0 + 16", "X R 0 / 8", other, "G R 0 + 8"])
  expect run.unfinished.map(each => each.facts.line) == [1, 3]
}

test "work from before the trace is a rival in the host once it's requeued" {
  run = follow(["R R 0 + 8", "Q R 0 + 8", "D R 0 + 8", "C R 0 + 8", "D R 0 + 8", "C R 0 + 8"])
  expect run.times() == [(2, 5, 6)] and run.flags() == [:same_blocks(none)] and run.unmatched == 3
}
