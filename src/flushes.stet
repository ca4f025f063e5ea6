// Follows one device's cache flushes, and the requests that ask for nothing but a flush.
//
// A flush has no blocks to be known by, so they're matched in order. One that's sent serves all the
// requests that are waiting for one, as it does in the kernel.
import ./ends { Ends, flush_request_start }
import ./journey { Journey, Step, Timing }
import ./nanos { Nanos }
import ./outcome { Facts, Finished, Progress, Tally, Unfinished }
import ./spans { Span }
import ./trace { Event }

// One send of a flush, with its line and the time until it completed or was requeued.
pub data Flush { line: Int, span: Span, is_ambiguous: Bool, is_requeued: Bool = false }

data Waiter { facts: Facts, journey: Journey }

data Command { line: Int, sent: Nanos, waiters: List<Waiter> = [], is_ambiguous: Bool = false }

fn Command.advance(edit self, step: Step, now: Nanos) {
  for edit waiter in @waiters { waiter.journey.advance(step, now) }
}

fn Command.until(self, now: Nanos) -> Flush {
  Flush { line: @line, span: Span { start: @sent, end: now }, is_ambiguous: @is_ambiguous }
}

pub type Flushes {
  waiters: List<Waiter> = [],
  is_write_waiting: Bool = false,  // A write is waiting for the next flush too.
  may_write_be_waiting: Bool = false,  // One is, if a completion was wrongly matched.
  is_next_doubted: Bool = false,  // The next flush may have been taken for one that was requeued.
  has_flushed_writes: Bool = false,
  pub readonly ends: Ends = Ends.new(),
  in_drive: Deque<Command> = Deque(),
  requeued: Deque<Command> = Deque(),
  pub readonly returned: List<Flush> = [],  // In the order of their ends.
  pub readonly unmatched: Tally = Tally {},
}

pub fn Flushes.new() -> Flushes { Flushes {} }

// Returns the requests that the event finishes. Events have to come in the order of their times.
pub fn Flushes.apply(edit self, line: Int, event: Event) -> List<Finished> {
  match event.action {
    :queue(_, _) => {
      if event.flushes_first { @is_write_waiting = true }
      if event.flushes_first or event.is_forced { @has_flushed_writes = true }
    }
    :queue_flush(process) => @waiters.push(Waiter {
      facts: Facts { line, work: :flush, process },
      journey: Journey.new(event.time),
    })
    :send_flush => @send(line, event.time)
    :requeue_flush => @requeue(event.time)
    :complete_flush(error) => return @complete(line, error, event.time)
    :end_write(start, error) => return @ends.end(start, error, event.time)
    :split(_) | :send(_) | :requeue(_) | :complete(_, _) | :set_up | :other => {}
  }

  []
}

fn Flushes.send(edit self, line: Int, now: Nanos) {
  var command = @requeued.pop_front() else @next_command(line, now)
  command.line = line
  command.sent = now
  command.advance(:send, now)

  // Any before the last were marked when the last was sent.
  if @in_drive.size > 0 { @in_drive[@in_drive.size - 1].is_ambiguous = true }
  if @in_drive.size > 0 or @requeued.size > 0 { command.is_ambiguous = true }
  @in_drive.push_back(command)
}

fn Flushes.next_command(edit self, line: Int, now: Nanos) -> Command {
  var waiters = replace(edit @waiters, [])

  // The flush is for at least one of those that wait, but the rest may have just missed it.
  if waiters.size > 1 or @is_write_waiting {
    for edit waiter in waiters { waiter.facts.flag(:which_flush) }
  }

  @is_write_waiting = false
  @may_write_be_waiting = false
  Command { line, sent: now, waiters, is_ambiguous: replace(edit @is_next_doubted, false) }
}

fn Flushes.requeue(edit self, now: Nanos) {
  // With none in the drive, a busy driver has handed it back before it was sent.
  var command = @in_drive.pop_back() else return

  // It may have done that anyway, if there's another flush to send.
  if @waiters.size > 0 or @is_write_waiting or @may_write_be_waiting or @requeued.size > 0 {
    command.is_ambiguous = true
    @is_next_doubted = true
  }

  command.advance(:requeue, now)
  @returned.push(Flush { ..command.until(now), is_requeued: true })
  for edit waiter in command.waiters { waiter.facts.requeues += 1 }
  @requeued.push_back(command)
}

fn Flushes.complete(edit self, line: Int, error: Int, now: Nanos) -> List<Finished> {
  var command = @in_drive.pop_front() else {
    @unmatched.add(line)
    @ends.note_unknown_flush()
    return []
  }

  command.advance(:complete, now)
  @returned.push(command.until(now))
  @ends.note_flush(command.line, command.is_ambiguous)
  for edit waiter in command.waiters {
    @ends.expect_at_once(flush_request_start, line)
    if command.is_ambiguous { waiter.facts.flag(:which_flush) }
    if error != 0 { waiter.facts.error = error }
  }

  command.waiters.map(waiter => Finished { facts: waiter.facts, timing: waiter.journey.timing() })
}

// Notes what's still to come after an event for writes that involve a flush.
pub fn Flushes.follow_up(edit self, line: Int, event: Event, progress: Progress) {
  if event.action is :requeue(rest) {
    for part in progress.flushed { @ends.note_requeue(rest.start, part.send) }
  }

  :complete(range, _) = event.action else return
  if progress.is_guess and event.kind is :write and @has_flushed_writes {
    @may_write_be_waiting = true
    @ends.doubt(range.start)
  }

  var has_other_work = false
  for part in progress.flushed {
    if part.is_forced and not event.is_forced {
      @is_write_waiting = true
      @ends.expect_after_flush(range.start, part.send, part.request)
    } else if part.flushes_first {
      has_other_work = true
    }
  }

  if has_other_work { @ends.expect_at_once(range.start, line) }
}

// Takes a request whose blocks have all completed, and returns it unless it waits for a flush.
pub fn Flushes.hold_back(edit self, take request: Finished) -> Finished? {
  @ends.hold_back(request)
}

pub fn Flushes.unfinished(self) -> List<Unfinished> {
  var all = @waiters.map(waiter => waiter.unfinished(@is_next_doubted))
  for command in @in_drive { all.append(command.unfinished()) }
  for command in @requeued { all.append(command.unfinished()) }
  all
}

fn Command.unfinished(self) -> List<Unfinished> {
  @waiters.map(waiter => waiter.unfinished(@is_ambiguous))
}

fn Waiter.unfinished(self, is_ambiguous: Bool) -> Unfinished {
  var facts = @facts
  if is_ambiguous { facts.flag(:which_flush) }
  Unfinished { facts, queued: @journey.queued, in_host: 0, in_drive: 0 }
}

// The flushes that were sent and haven't completed.
pub fn Flushes.outstanding(self) -> Tally {
  var lines = Tally {}
  for command in @in_drive { lines.add(command.line) }
  for command in @requeued { lines.add(command.line) }
  lines
}
