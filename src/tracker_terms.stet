// The terms that the tracker's claims are written in. None of this is compiled.
part of tracker

spec fn Tracker.open(self) -> Requests { @ledger.requests }

// The step that an event gives to a request's block, if it names that block where it is.
spec fn step_for(event: Event, open: Requests, line: Int, block: Block) -> Step? {
  if open.kind(line) != event.kind { return none }

  match (event.action, (try open.journey(line, block)).stage) {
    (:send(range), :waiting) if range.has(block) => :send
    (:requeue(range), :in_drive) if range.has(block) => :requeue
    (:complete(range, _), :in_drive) if range.has(block) => :complete
    else => none
  }
}

// A block moves only if the event names it, and then it does move unless its request is flagged.
spec fn has_followed(open: Requests, earlier: Requests, event: Event, line: Int) -> Bool {
  open.work(line) == earlier.work(line)
    and (open.is_flagged(line) or not earlier.is_flagged(line))
    and every block: Block {
      has_stayed = open.journey(line, block) == earlier.journey(line, block)
      if step_for(event, earlier, line, block) is some(step) {
        open.has_stepped(earlier, line, block, step, event.time)
          or (has_stayed and open.is_flagged(line))
      } else {
        has_stayed
      }
    }
}

// Each of a finished request's blocks had completed already, or is in the drive and is completed by
// the event. It keeps its flag, and its times are those of one of its own blocks.
spec fn may_finish(finished: Finished, earlier: Requests, event: Event) -> Bool {
  Facts { line, work, ambiguity, .. } = finished.facts
  timing = finished.timing
  :blocks(_, range) = work else return false
  earlier.work(line) == work
    and timing.finished == timing.completed
    and (ambiguity is not none or not earlier.is_flagged(line))
    and (every block: Block {
      if range.has(block) {
        completed_at(event, earlier, line, block) is some(time) and time <= timing.completed
      }
    })
    and any block: Block {
      earlier.journey(line, block) is some(own)
        and own.queued == timing.queued
        and own.sent == timing.sent
        and own.requeued == timing.requeued
        and completed_at(event, earlier, line, block) == timing.completed
    }
}

spec fn completed_at(event: Event, earlier: Requests, line: Int, block: Block) -> Int? {
  if step_for(event, earlier, line, block) is some(:complete) { return event.time }

  own = try earlier.journey(line, block)
  if own.stage is :completed { own.latest } else { none }
}

// Whether the event queues work whose first block nothing of its kind has in the host.
spec fn is_new_block(places: Pools, event: Event) -> Bool {
  event.action is :queue(range, _) and every entry: pool.Entry {
    not (places.has(PoolId { kind: event.kind, stage: :waiting }, entry)
      and entry.blocks.has(range.start))
  }
}

spec fn has_line(finished: [Finished], line: Int) -> Bool {
  any request in finished { request.facts.line == line }
}

// Whether each is listed once, and is no longer open.
spec fn are_gone(finished: [Finished], open: Requests) -> Bool {
  every j in 0..finished.size {
    open.work(finished[j].facts.line) is none
      and every i in 0..j { finished[i].facts.line != finished[j].facts.line }
  }
}

// The rest are for the helpers' claims.

spec fn Tracker.has_applied(self, earlier: Tracker, event: Event, progress: Progress) -> Bool {
  (every request in progress.finished { may_finish(request, earlier.open(), event) })
    and are_gone(progress.finished, @open())
    and every line: Int {
      if earlier.open().work(line) is not none and not has_line(progress.finished, line) {
        has_followed(@open(), earlier.open(), event, line)
      }
    }
}

spec fn Tracker.has_none_added(self, earlier: Tracker) -> Bool {
  every line: Int {
    if earlier.open().work(line) is none { @open().work(line) is none }
  }
}

spec fn is_all_waiting(open: Requests, line: Int) -> Bool {
  every block: Block {
    if open.journey(line, block) is some(own) { own.stage is :waiting }
  }
}

spec fn has_taken(open: Requests, earlier: Requests, finished: [Finished]) -> Bool {
  (every request in finished {
    earlier.has_completed(request.facts.line) and earlier.is_report_of(request)
  })
    and every line: Int {
      if has_line(finished, line) {
        open.work(line) is none
      } else {
        open.is_as_before(earlier, line)
      }
    }
}
