// Follows one device's cache flushes, and the requests that ask for nothing but a flush.
//
// A flush has no blocks to be known by, so they're matched in order. One that's sent serves all the
// requests that are waiting for one, as it does in the kernel.
import ./blocks { Block }
import ./journey { Journey, Step, Timing }
import ./nanos { Nanos }
import ./outcome { Facts, Finished, Tally, Unfinished }
import ./spans { Span }
import ./trace { Event }

// A flush that completed, with the line that sent it and its time in the drive.
pub data Flush { line: Int, span: Span, is_ambiguous: Bool }

data Waiter { facts: Facts, journey: Journey }

data Command { line: Int, sent: Nanos, waiters: List<Waiter> = [], is_ambiguous: Bool = false }

fn Command.advance(edit self, step: Step, now: Nanos) {
  for edit waiter in @waiters { waiter.journey.advance(step, now) }
}

pub type Flushes {
  waiters: List<Waiter> = [],
  is_write_waiting: Bool = false,                      // A write is waiting for the next flush too.
  forced_writes: Map<Block, Deque<Finished>> = Map(),  // See `hold_back`.
  in_drive: Deque<Command> = Deque(),
  requeued: Deque<Command> = Deque(),
  pub readonly completed: List<Flush> = [],  // In the order of their ends.
  pub readonly unmatched: Tally = Tally {},
}

pub fn Flushes.new() -> Flushes { Flushes {} }

// Returns the requests that the event finishes. Events have to come in the order of their times.
pub fn Flushes.apply(edit self, line: Int, event: Event) -> List<Finished> {
  match event.action {
    :queue(_, _) => if event.flushes_first { @is_write_waiting = true }
    :queue_flush(process) => @waiters.push(Waiter {
      facts: Facts { line, work: :flush, process },
      journey: Journey.new(event.time),
    })
    :send_flush => @send(line, event.time)
    :requeue_flush => @requeue(event.time)
    :complete_flush(error) => return @complete(line, error, event.time)
    :end_write(start, error) => return @end_write(start, error, event.time)
    :split(_) | :send(_) | :requeue(_) | :complete(_, _) | :set_up | :other => {}
  }

  []
}

fn Flushes.send(edit self, line: Int, now: Nanos) {
  var command = @requeued.pop_front() else @next_command(line, now)
  command.line = line
  command.sent = now
  command.advance(:send, now)

  // Any before the last were marked when the last was sent.
  if @in_drive.size > 0 { @in_drive[@in_drive.size - 1].is_ambiguous = true }
  if @in_drive.size > 0 or @requeued.size > 0 { command.is_ambiguous = true }
  @in_drive.push_back(command)
}

fn Flushes.next_command(edit self, line: Int, now: Nanos) -> Command {
  var waiters = replace(edit @waiters, [])

  // The flush is for at least one of those that wait, but the rest may have just missed it.
  if waiters.size > 1 or @is_write_waiting {
    for edit waiter in waiters { waiter.facts.flag(:which_flush) }
  }

  @is_write_waiting = false
  Command { line, sent: now, waiters }
}

fn Flushes.requeue(edit self, now: Nanos) {
  // With none in the drive, a busy driver has handed it back before it was sent.
  var command = @in_drive.pop_back() else return
  command.advance(:requeue, now)
  for edit waiter in command.waiters { waiter.facts.requeues += 1 }
  @requeued.push_back(command)
}

fn Flushes.complete(edit self, line: Int, error: Int, now: Nanos) -> List<Finished> {
  var command = @in_drive.pop_front() else {
    @unmatched.add(line)
    return []
  }

  command.advance(:complete, now)
  span = Span { start: command.sent, end: now }
  @completed.push(Flush { line: command.line, span, is_ambiguous: command.is_ambiguous })
  for edit waiter in command.waiters {
    if command.is_ambiguous { waiter.facts.flag(:which_flush) }
    if error != 0 { waiter.facts.error = error }
  }

  command.waiters.map(waiter => Finished { facts: waiter.facts, timing: waiter.journey.timing() })
}

// Where a drive can't force a write to the medium, the host sends a plain write and then a flush.
// So the request isn't over when its blocks complete, but at a later event that names only `start`.
pub fn Flushes.hold_back(edit self, start: Block, take write: Finished) {
  @is_write_waiting = true
  edit writes = @forced_writes.get_or_insert(start, Deque())
  if writes.size > 0 {
    writes[writes.size - 1].facts.flag(:which_flush)
    write.facts.flag(:which_flush)
  }

  writes.push_back(write)
}

fn Flushes.end_write(edit self, start: Block, error: Int, now: Nanos) -> List<Finished> {
  // Every request that involved a flush ends with such an event, and most have finished already.
  edit writes = @forced_writes.get(start) else return []
  var write = writes.pop_front() else panic("an empty queue is removed")
  if writes.size == 0 { @forced_writes.swap_remove(start) }
  write.timing = Timing { ..write.timing, finished: now }
  if error != 0 { write.facts.error = error }

  [write]
}

// Gives up on the writes whose end isn't in the trace. They finished when their blocks completed.
pub fn Flushes.release_writes(edit self) -> List<Finished> {
  var released = List<Finished>()
  for _, writes in @forced_writes {
    for write in writes { released.push(write) }
  }

  @forced_writes.clear()
  released
}

pub fn Flushes.unfinished(self) -> List<Unfinished> {
  var waiters = copy @waiters
  for command in @in_drive { waiters.extend(command.waiters) }
  for command in @requeued { waiters.extend(command.waiters) }
  waiters.map(waiter => Unfinished {
    facts: waiter.facts,
    queued: waiter.journey.queued,
    in_host: 0,
    in_drive: 0,
  })
}

// The flushes that were sent and haven't completed.
pub fn Flushes.outstanding(self) -> Tally {
  var lines = Tally {}
  for command in @in_drive { lines.add(command.line) }
  for command in @requeued { lines.add(command.line) }
  lines
}
