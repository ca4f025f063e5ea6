// Follows one device's cache flushes, and the requests that ask for nothing but a flush.
//
// A flush has no blocks to be known by, so they're matched in order. One that's sent is taken to
// serve all the requests that are waiting, which is a guess unless only one thing can be waiting.
import ./askers { Askers }
import ./blocks { Block }
import ./ends { Ends, SendId, flush_request_start }
import ./journey { Journey, Step, Timing }
import ./nanos { Nanos, Stamp }
import ./outcome { Facts, Failure, Finished, Part, Progress, Return, Unfinished }
import ./slots { flush_size }
import ./spans { Span }
import ./stamped { Stamped }
import ./trace { Event, Kind }

// One send of a flush, with its line and the time until it completed or was requeued.
pub data Flush { line: Int, span: Span, is_ambiguous: Bool, is_requeued: Bool = false }

pub data Send { line: Int, time: Nanos }

data Waiter { facts: Facts, journey: Journey }

data Command {
  line: Int,
  sent: Nanos,
  waiters: List<Waiter>,
  is_asked_for: Bool,          // By something in the trace.
  is_ambiguous: Bool = false,  // Its own times are a guess.
}

fn Command.advance(edit self, step: Step, now: Stamp) {
  for edit waiter in @waiters { waiter.journey.advance(step, now) }
}

fn Command.note_error(edit self, error: Failure) {
  for edit waiter in @waiters { waiter.facts.error = error }
}

fn Command.until(self, now: Stamp) -> Flush {
  Flush { line: @line, span: Span { start: @sent, end: now.time }, is_ambiguous: @is_ambiguous }
}

fn Command.latest_send(self) -> Send { Send { line: @line, time: @sent } }

fn Command.whole(self) -> Return { Return { send: @line, blocks: flush_size } }

pub type Flushes {
  waiters: List<Waiter> = [],
  askers: Askers = Askers.new(),
  may_hide_one: Bool = false,  // A flush that was taken as requeued may still be in the drive.
  abandoned: Size = 0,         // How many of those that are out may be for writes that failed.
  has_flushed_writes: Bool = false,
  pub readonly ends: Ends = Ends.new(),
  in_drive: Deque<Command> = Deque(),
  requeued: Deque<Command> = Deque(),
  pub readonly returned: List<Flush> = [],  // In the order of their ends.
}

pub fn Flushes.new() -> Flushes { Flushes {} }

// Events have to come in the order of their times.
pub fn Flushes.apply(edit self, current: Stamped) -> Progress {
  Stamped { line, event, .. } = current
  match event.action {
    :queue(_, _) | :split(_) => {
      if event.flushes_first { @askers.add() }
      if event.flushes_first or event.is_forced { @has_flushed_writes = true }
    }
    :queue_flush(process) => {
      @queue(Facts { line, work: :flush, process, is_forced: event.is_forced }, current.stamp())
    }
    :send_flush => return @send(line, current.stamp())
    :requeue_flush => return @requeue(current.stamp())
    :complete_flush(error) => return @complete(line, error, current.stamp())
    :end_write(start, error) => return @end(line, start, error, current.stamp())
    :send(_) | :requeue(_) | :complete(_, _) | :set_up | :merge | :other => {}
  }

  Progress {}
}

fn Flushes.queue(edit self, take facts: Facts, now: Stamp) {
  @waiters.push(Waiter { facts, journey: Journey.new(now) })
  @askers.add()
  @askers.expect_end()
}

fn Flushes.send(edit self, line: Int, now: Stamp) -> Progress {
  var command = @take_from_host(line, now)
  command.advance(:send, now)
  progress = Progress { is_unmatched: not command.is_asked_for }
  @in_drive.push_back(command)
  progress
}

// Returns the flush that a line sends, or fails in the host, and flags whatever that leaves in
// doubt.
fn Flushes.take_from_host(edit self, line: Int, now: Stamp) -> Command {
  var command = @requeued.pop_front() else @next_command(line, now)
  command.line = line
  command.sent = now.time

  // It may be for any of those that are waiting, even if it's taken for a resend.
  is_contested = @askers.at_most > 1
  flag_all(edit @waiters, edit @askers)
  if is_contested { flag_all(edit command.waiters, edit @askers) } else { @may_hide_one = false }

  // Any before the last were marked when the last was sent.
  if @in_drive.size > 0 { @in_drive[@in_drive.size - 1].is_ambiguous = true }
  if @in_drive.size > 0 or @requeued.size > 0 or @may_hide_one { command.is_ambiguous = true }
  command
}

fn Flushes.next_command(edit self, line: Int, now: Stamp) -> Command {
  Command {
    line,
    sent: now.time,
    waiters: replace(edit @waiters, []),
    is_asked_for: @askers.at_most > 0,
  }
}

// Those that are flagged already come first.
fn flag_all(edit waiters: List<Waiter>, edit askers: Askers) {
  for edit waiter in reverse waiters {
    if waiter.facts.ambiguity is not none { return }
    waiter.facts.flag(:which_flush)

    // Any flush may now be its first, so it may ask for its second at any time.
    if waiter.facts.is_forced { askers.add_unseen() }
  }
}

fn Flushes.requeue(edit self, now: Stamp) -> Progress {
  // With none in the drive, a busy driver has handed it back before it was sent.
  var command = @in_drive.pop_back() else return Progress { is_unmatched: @askers.at_most == 0 }

  // It may have done that anyway, if there's another flush to send.
  if @askers.at_most > (if command.is_asked_for { 1 } else { 0 }) or @requeued.size > 0 {
    command.is_ambiguous = true
    @may_hide_one = true
  }

  command.advance(:requeue, now)
  @returned.push(Flush { ..command.until(now), is_requeued: true })
  for edit waiter in command.waiters { waiter.facts.requeues += 1 }
  progress = Progress { returns: [command.whole()], is_unmatched: not command.is_asked_for }
  @requeued.push_back(command)
  progress
}

fn Flushes.complete(edit self, line: Int, error: Int, now: Stamp) -> Progress {
  var command = @in_drive.pop_front() else {
    if error != 0 { return @fail_in_host(line, error, now) }

    @ends.note_unknown_flush()
    return Progress { is_from_drive: true, is_unmatched: true }
  }

  command.advance(:complete, now)
  @returned.push(command.until(now))
  if error != 0 { command.note_error(Failure { code: error, line }) }
  Progress {
    returns: [command.whole()],
    is_unmatched: not command.is_asked_for,
    finished: @finish(command, line),
    is_from_drive: true,
  }
}

// The flush isn't among those that have returned, since this was no send.
fn Flushes.fail_in_host(edit self, line: Int, error: Int, now: Stamp) -> Progress {
  has_work = not @requeued.is_empty() or not @waiters.is_empty() or @askers.at_most > 0
  var command = @take_from_host(line, now)
  command.advance(:fail_in_host, now)
  command.note_error(Failure { code: error, line, is_in_host: true })
  if not command.is_asked_for { @ends.note_unknown_flush() }
  Progress {
    is_unmatched: not command.is_asked_for,
    finished: @finish(command, line),
    is_from_drive: not has_work,
  }
}

// Returns the requests that finish with a flush that `line` has completed.
fn Flushes.finish(edit self, take command: Command, line: Int) -> List<Finished> {
  if command.is_asked_for { @askers.serve_one() }
  @abandoned = min(@abandoned, @out_count())
  may_serve_others = @waiters.first()?.facts.ambiguity is not none
  if command.is_ambiguous or may_serve_others { @ends.note_unknown_flush() }
  @ends.note_flush(command.line)
  if command.is_ambiguous { flag_all(edit command.waiters, edit @askers) }
  for turn, waiter in command.waiters {
    @expect_end(waiter.facts, SendId { line: command.line, turn }, line)
  }

  command.waiters.filter_map(waiter => @ends.hold_back(Finished.of(waiter.facts, waiter.journey)))
}

// Notes what's still to come for a request whose flush has completed on `line`.
fn Flushes.expect_end(edit self, request: Facts, send: SendId, line: Int) {
  if request.is_forced and request.error?.is_in_host != true {
    @ends.expect_after_flush(flush_request_start, send, request.line)
    if request.ambiguity is none { @askers.add() }  // Otherwise it was counted when it was flagged.
  } else {
    @ends.expect_at_once(flush_request_start, line)
  }
}

fn Flushes.end(edit self, line: Int, start: Block, error: Int, now: Stamp) -> Progress {
  failure: Failure? = if error == 0 { none } else { Failure { code: error, line } }
  match @ends.end(start, failure, now) {
    :of_send(finished) => {
      if finished.any(request => request.facts.work is :flush) { _ = @askers.take_end() }
      Progress { finished }
    }
    :of_failed_write => Progress { is_unmatched: true }
    :of_other_work => {
      if start == flush_request_start { _ = @askers.take_end() }
      Progress {}
    }
    :of_nothing => Progress { is_unmatched: start != flush_request_start or not @askers.take_end() }
  }
}

// Notes what's still to come after an event for writes that involve a flush.
pub fn Flushes.follow_up(edit self, line: Int, event: Event, progress: Progress) {
  if event.action is :requeue(rest) {
    for part in progress.parts_from_drive {
      @ends.note_requeue(rest.start, SendId { line: part.entry_line })
    }
  }

  :complete(range, _) = event.action else return
  if not progress.parts_failed_in_host.is_empty() {
    @note_failures(event.kind, progress.parts_failed_in_host)
  }

  if progress.is_guess and event.kind is :write and @has_flushed_writes {
    @askers.add()
    @ends.doubt(range.start)
  }

  var needs_flush = false, has_other_work = false
  for part in progress.parts_from_drive {
    if part.is_forced and not event.is_forced {
      needs_flush = true
      @ends.expect_after_flush(range.start, SendId { line: part.entry_line }, part.request)
    } else if part.flushes_first {
      has_other_work = true
    }
  }

  if needs_flush { @askers.add() }
  if has_other_work {
    @ends.expect_at_once(range.start, line)
    if range.start == flush_request_start { @askers.expect_end() }
  }
}

// `parts` are those that one event has failed in the host, in the order of their blocks.
fn Flushes.note_failures(edit self, kind: Kind, parts: [Part]) {
  var requests = Set<Int>()
  for part in parts {
    if part.is_forced { @ends.note_failure(part.start) }
    if part.flushes_first { @abandon_one() }
    if kind is :write and not requests.has(part.request) { @ends.expect_error(part.start) }
    requests.add(part.request)
  }
}

// How many flushes have been sent and haven't completed.
fn Flushes.out_count(self) -> Size { @in_drive.size + @requeued.size }

// A write has failed in the host, and a flush that's out may have been sent for it.
fn Flushes.abandon_one(edit self) {
  oldest = @in_drive.first() else @requeued.first() else return
  is_spoken_for = oldest.waiters.first() is some(waiter) and waiter.facts.ambiguity is none
  if @abandoned < @out_count() - (if is_spoken_for { 1 } else { 0 }) { @abandoned += 1 }
}

// Call this when no write that involves a flush has blocks still to complete.
pub fn Flushes.recount(edit self) {
  if not @ends.may_need_flush() { @askers.recount(@waiters.size + @out_count(), @abandoned) }
}

// Takes a request whose blocks have all completed, and returns it unless it waits for a flush.
pub fn Flushes.hold_back(edit self, take request: Finished) -> Finished? {
  @ends.hold_back(request)
}

pub fn Flushes.unfinished(self) -> List<Unfinished> {
  var all = @waiters.map(waiter => waiter.unfinished(false))
  for command in @in_drive { all.append(command.unfinished()) }
  for command in @requeued { all.append(command.unfinished()) }
  all
}

fn Command.unfinished(self) -> List<Unfinished> {
  @waiters.map(waiter => waiter.unfinished(@is_ambiguous))
}

fn Waiter.unfinished(self, is_ambiguous: Bool) -> Unfinished {
  var facts = @facts
  if is_ambiguous { facts.flag(:which_flush) }
  Unfinished { facts, queued: @journey.queued, in_host: 0, in_drive: 0 }
}

// The latest send of each flush that hasn't completed.
pub fn Flushes.outstanding(self) -> List<Send> {
  @in_drive.map(command => command.latest_send()) + @requeued.map(command => command.latest_send())
}
