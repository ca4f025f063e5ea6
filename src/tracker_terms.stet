// The terms that the tracker's claims are written in. None of this is compiled.
part of tracker

spec fn Tracker.open(self) -> Requests { @ledger.requests }

// The step that an event gives to a request's block, if it names that block where it is.
spec fn step_for(event: Event, open: Requests, line: Int, block: Block) -> Step? {
  if open.kind(line) != event.kind { return none }

  match (event.action, (try open.journey(line, block)).stage) {
    (:send(range), :waiting) if range.has(block) => :send
    (:requeue(range), :in_drive) if range.has(block) => :requeue
    (:complete(range, _), :in_drive) if range.has(block) => :complete
    (:complete(range, error), :waiting) if range.has(block) and error != 0 => :fail_in_host
    else => none
  }
}

spec fn completes_in_drive(event: Event, open: Requests) -> Bool {
  any line: Int {
    any block: Block { step_for(event, open, line, block) is some(:complete) }
  }
}

// A block moves only if the event names it, and then it does move unless its request is flagged.
spec fn has_followed(open: Requests, earlier: Requests, current: Stamped, line: Int) -> Bool {
  open.work(line) == earlier.work(line)
    and (open.is_flagged(line) or not earlier.is_flagged(line))
    and every block: Block {
      has_stayed = open.journey(line, block) == earlier.journey(line, block)
      if step_for(current.event, earlier, line, block) is some(step) {
        open.has_stepped(earlier, line, block, step, current.stamp())
          or (has_stayed and open.is_flagged(line))
      } else {
        has_stayed
      }
    }
}

// Each of a finished request's blocks had completed already, or is completed by the event. It keeps
// its flag, and its times are those of one of its own blocks.
spec fn may_finish(finished: Finished, earlier: Requests, current: Stamped) -> Bool {
  event = current.event
  Facts { line, work, ambiguity, .. } = finished.facts
  timing = finished.timing
  :blocks(_, range) = work else return false
  earlier.work(line) == work
    and timing.finished == timing.completed
    and (ambiguity is not none or not earlier.is_flagged(line))
    and (every block: Block {
      if range.has(block) {
        completed_at(event, earlier, line, block) is some(time) and time <= timing.completed
      }
    })
    and any block: Block {
      earlier.journey(line, block) is some(own)
        and own.queued == timing.queued
        and sent_at(event, earlier, line, block) == timing.sent
        and own.requeued == timing.requeued
        and own.queue_full_by(current.stamp()) == timing.queue_full
        and completed_at(event, earlier, line, block) == timing.completed
    }
}

spec fn completed_at(event: Event, earlier: Requests, line: Int, block: Block) -> Int? {
  if step_for(event, earlier, line, block) is some(:complete | :fail_in_host) { return event.time }

  own = try earlier.journey(line, block)
  if own.stage is :completed { own.latest } else { none }
}

// A failure in the host takes the place of the last send, and so leaves no drive time.
spec fn sent_at(event: Event, earlier: Requests, line: Int, block: Block) -> Int? {
  if step_for(event, earlier, line, block) is some(:fail_in_host) { return event.time }

  (try earlier.journey(line, block)).sent
}

// Whether a request is that of a Q line which was held back, and the event fails all of its blocks.
spec fn fails_at_once(finished: Finished, undecided: Stamped?, current: Stamped) -> Bool {
  event = current.event
  timing = finished.timing
  undecided is some(queue)
    and queue.event.action is :queue(range, _)
    and event.action is :complete(named, error)
    and error != 0
    and event.kind == queue.event.kind
    and (every block: Block { not range.has(block) or named.has(block) })
    and finished.facts.line == queue.line
    and finished.facts.work == :blocks(event.kind, range)
    and timing.queued == queue.event.time
    and timing.sent == event.time
    and timing.finished == event.time
    and timing.requeued == 0
    and timing.queue_full == current.full - queue.full
}

// Whether the event queues work whose first block nothing of its kind has in the host.
spec fn is_new_block(places: Pools, event: Event) -> Bool {
  event.action is :queue(range, _) and every entry: pool.Entry {
    not (places.has(PoolId { kind: event.kind, stage: :waiting }, entry)
      and entry.blocks.has(range.start))
  }
}

spec fn has_line(finished: [Finished], line: Int) -> Bool {
  any request in finished { request.facts.line == line }
}

// Whether each is listed once, and is no longer open.
spec fn are_gone(finished: [Finished], open: Requests) -> Bool {
  every j in 0..finished.size {
    open.work(finished[j].facts.line) is none
      and every i in 0..j { finished[i].facts.line != finished[j].facts.line }
  }
}

// The rest are for the helpers' claims.

spec fn Tracker.has_applied(self, earlier: Tracker, current: Stamped, progress: Progress) -> Bool {
  (every request in progress.finished { may_finish(request, earlier.open(), current) })
    and are_gone(progress.finished, @open())
    and every line: Int {
      if earlier.open().work(line) is not none and not has_line(progress.finished, line) {
        has_followed(@open(), earlier.open(), current, line)
      }
    }
}

spec fn Tracker.has_none_added(self, earlier: Tracker) -> Bool {
  every line: Int {
    if earlier.open().work(line) is none { @open().work(line) is none }
  }
}

spec fn has_taken(open: Requests, earlier: Requests, finished: [Finished]) -> Bool {
  (every request in finished {
    earlier.has_completed(request.facts.line) and earlier.is_report_of(request)
  })
    and every line: Int {
      if has_line(finished, line) {
        open.work(line) is none
      } else {
        open.is_as_before(earlier, line)
      }
    }
}

// Only blocks of `moves` that were in the host have failed, and any that haven't are flagged.
spec fn has_failed(book: Ledger, earlier: Ledger, kind: Kind, moves: [Move], now: Stamp) -> Bool {
  every line: Int {
    every block: Block {
      is_named = earlier.is_at(line, block, PoolId { kind, stage: :waiting })
        and any move in moves { move.blocks.has(block) }
      if book.requests.journey(line, block) == earlier.requests.journey(line, block) {
        not is_named or book.requests.is_flagged(line)
      } else {
        is_named and book.requests.has_stepped(earlier.requests, line, block, :fail_in_host, now)
      }
    }
  }
}

spec fn has_moved_only(open: Requests, earlier: Requests, owners: [PieceId?]) -> Bool {
  every line: Int {
    every block: Block {
      open.journey(line, block) == earlier.journey(line, block)
        or any owner in owners { owner?.request == line }
    }
  }
}

// If the move was from the drive, and a request had one of its blocks in the host, both are
// flagged.
spec fn has_flagged_rivals(open: Requests, earlier: Ledger, kind: Kind, move: Move) -> Bool {
  move.entry_line is none or every line: Int {
    every block: Block {
      if move.blocks.has(block) and earlier.is_at(line, block, PoolId { kind, stage: :waiting }) {
        open.is_flagged(line) and ledger.is_flagged_or_stray(open, move.owner)
      }
    }
  }
}

spec fn has_flagged_both(open: Requests, earlier: Ledger, kind: Kind, range: Blocks) -> Bool {
  every sent: Int {
    every waiting: Int {
      every block: Block {
        if range.has(block)
            and earlier.is_at(sent, block, PoolId { kind, stage: :in_drive })
            and earlier.is_at(waiting, block, PoolId { kind, stage: :waiting }) {
          open.is_flagged(sent) and open.is_flagged(waiting)
        }
      }
    }
  }
}
