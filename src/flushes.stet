// Follows one device's cache flushes, and the requests that ask for nothing but a flush.
//
// A flush has no blocks to be known by, so they're matched in order. One that's sent serves all the
// requests that are waiting for one, as it does in the kernel.
import ./ends { Ends }
import ./journey { Journey, Step, Timing }
import ./nanos { Nanos }
import ./outcome { Facts, Finished, Part, Tally, Unfinished }
import ./spans { Span }
import ./trace { Event }

// A flush that completed, with the line that sent it and its time in the drive.
pub data Flush { line: Int, span: Span, is_ambiguous: Bool }

data Waiter { facts: Facts, journey: Journey }

data Command { line: Int, sent: Nanos, waiters: List<Waiter> = [], is_ambiguous: Bool = false }

fn Command.advance(edit self, step: Step, now: Nanos) {
  for edit waiter in @waiters { waiter.journey.advance(step, now) }
}

pub type Flushes {
  waiters: List<Waiter> = [],
  is_write_waiting: Bool = false,  // A write is waiting for the next flush too.
  ends: Ends = Ends.new(),
  in_drive: Deque<Command> = Deque(),
  requeued: Deque<Command> = Deque(),
  pub readonly completed: List<Flush> = [],  // In the order of their ends.
  pub readonly unmatched: Tally = Tally {},
}

pub fn Flushes.new() -> Flushes { Flushes {} }

// Returns the requests that the event finishes. Events have to come in the order of their times.
pub fn Flushes.apply(edit self, line: Int, event: Event) -> List<Finished> {
  match event.action {
    :queue(_, _) => if event.flushes_first { @is_write_waiting = true }
    :queue_flush(process) => @waiters.push(Waiter {
      facts: Facts { line, work: :flush, process },
      journey: Journey.new(event.time),
    })
    :send_flush => @send(line, event.time)
    :requeue_flush => @requeue(event.time)
    :complete_flush(error) => return @complete(line, error, event.time)
    :end_write(start, error) => return @ends.end(start, error, event.time)
    :split(_) | :send(_) | :requeue(_) | :complete(_, _) | :set_up | :other => {}
  }

  []
}

fn Flushes.send(edit self, line: Int, now: Nanos) {
  var command = @requeued.pop_front() else @next_command(line, now)
  command.line = line
  command.sent = now
  command.advance(:send, now)

  // Any before the last were marked when the last was sent.
  if @in_drive.size > 0 { @in_drive[@in_drive.size - 1].is_ambiguous = true }
  if @in_drive.size > 0 or @requeued.size > 0 { command.is_ambiguous = true }
  @in_drive.push_back(command)
}

fn Flushes.next_command(edit self, line: Int, now: Nanos) -> Command {
  var waiters = replace(edit @waiters, [])

  // The flush is for at least one of those that wait, but the rest may have just missed it.
  if waiters.size > 1 or @is_write_waiting {
    for edit waiter in waiters { waiter.facts.flag(:which_flush) }
  }

  @is_write_waiting = false
  Command { line, sent: now, waiters }
}

fn Flushes.requeue(edit self, now: Nanos) {
  // With none in the drive, a busy driver has handed it back before it was sent.
  var command = @in_drive.pop_back() else return
  command.advance(:requeue, now)
  for edit waiter in command.waiters { waiter.facts.requeues += 1 }
  @requeued.push_back(command)
}

fn Flushes.complete(edit self, line: Int, error: Int, now: Nanos) -> List<Finished> {
  var command = @in_drive.pop_front() else {
    @unmatched.add(line)
    return []
  }

  command.advance(:complete, now)
  span = Span { start: command.sent, end: now }
  @completed.push(Flush { line: command.line, span, is_ambiguous: command.is_ambiguous })
  @ends.note_flush(command.line)
  for edit waiter in command.waiters {
    @ends.expect_at_once(0, line)  // It has no blocks, so its end names block 0.
    if command.is_ambiguous { waiter.facts.flag(:which_flush) }
    if error != 0 { waiter.facts.error = error }
  }

  command.waiters.map(waiter => Finished { facts: waiter.facts, timing: waiter.journey.timing() })
}

// Notes what's still to come after a completion for writes that involve a flush.
pub fn Flushes.follow_up(edit self, line: Int, event: Event, parts: [Part]) {
  :complete(range, _) = event.action else return
  var has_other_work = false
  for part in parts {
    if part.is_forced and not event.is_forced {
      @is_write_waiting = true
      @ends.expect_after_flush(range.start, part.send, part.request)
    } else if part.flushes_first {
      has_other_work = true
    }
  }

  if has_other_work { @ends.expect_at_once(range.start, line) }
}

// Takes a request whose blocks have all completed, and returns it unless it waits for a flush.
pub fn Flushes.hold_back(edit self, take request: Finished) -> Finished? {
  @ends.hold_back(request)
}

// Returns the writes with an end that isn't in the trace.
pub fn Flushes.release_writes(edit self) -> List<Finished> { @ends.give_up() }

pub fn Flushes.unfinished(self) -> List<Unfinished> {
  var waiters = copy @waiters
  for command in @in_drive { waiters.extend(command.waiters) }
  for command in @requeued { waiters.extend(command.waiters) }
  waiters.map(waiter => Unfinished {
    facts: waiter.facts,
    queued: waiter.journey.queued,
    in_host: 0,
    in_drive: 0,
  })
}

// The flushes that were sent and haven't completed.
pub fn Flushes.outstanding(self) -> Tally {
  var lines = Tally {}
  for command in @in_drive { lines.add(command.line) }
  for command in @requeued { lines.add(command.line) }
  lines
}
