// Follows one device's cache flushes, and the requests that ask for nothing but a flush.
//
// A flush has no blocks to be known by, so they're matched in order. One that's sent is taken to
// serve all the requests that are waiting, which is a guess unless only one thing can be waiting.
import ./askers { Askers }
import ./journey { Journey, Step }
import ./nanos { Nanos, Stamp }
import ./outcome { Facts, Failure, Finished, Progress, Return, Unfinished }
import ./slots { flush_size }
import ./spans { Span }

// One send of a flush, with its line and the time until it completed or was requeued.
pub data Flush { line: Int, span: Span, is_ambiguous: Bool, is_requeued: Bool = false }

// The latest send of a flush that hasn't completed.
pub data Outstanding { line: Int, sent: Nanos }

data Waiter { facts: Facts, journey: Journey }

data Command {
  line: Int,
  sent: Nanos,
  waiters: List<Waiter>,
  is_asked_for: Bool,          // By something in the trace.
  is_ambiguous: Bool = false,  // Its own times are a guess.
}

fn Command.advance(edit self, step: Step, now: Stamp) {
  for edit waiter in @waiters { waiter.journey.advance(step, now) }
}

fn Command.note_error(edit self, error: Failure) {
  for edit waiter in @waiters { waiter.facts.error = error }
}

fn Command.until(self, now: Stamp) -> Flush {
  Flush { line: @line, span: Span { start: @sent, end: now.time }, is_ambiguous: @is_ambiguous }
}

fn Command.outstanding(self) -> Outstanding { Outstanding { line: @line, sent: @sent } }

fn Command.whole(self) -> Return { Return { send: @line, blocks: flush_size } }

// Events have to come in the order of their times.
pub type Flushes {
  waiters: List<Waiter> = [],
  may_hide_one: Bool = false,  // A flush that was taken as requeued may still be in the drive.
  in_drive: Deque<Command> = Deque(),
  requeued: Deque<Command> = Deque(),
  pub readonly returned: List<Flush> = [],  // In the order that they came back.
}

pub fn Flushes.new() -> Flushes { Flushes {} }

pub fn Flushes.queue(edit self, take facts: Facts, now: Stamp) {
  @waiters.push(Waiter { facts, journey: Journey.new(now) })
}

pub fn Flushes.send(edit self, line: Int, now: Stamp, edit askers: Askers) -> Progress {
  var command = @take_from_host(line, now, edit askers)
  command.advance(:send, now)
  progress = Progress { is_unmatched: not command.is_asked_for }
  @in_drive.push_back(command)
  progress
}

// Returns the flush that a line sends, or fails in the host, and flags whatever that leaves in
// doubt.
fn Flushes.take_from_host(edit self, line: Int, now: Stamp, edit askers: Askers) -> Command {
  var command = @requeued.pop_front() else @next_command(line, now, askers)
  command.line = line
  command.sent = now.time

  // It may be for any of those that are waiting, even if it's taken for a resend.
  is_contested = askers.at_most > 1
  askers.add_unseen(unflagged_forced(@waiters))
  flag_all(edit @waiters)
  if is_contested {
    askers.add_unseen(unflagged_forced(command.waiters))
    flag_all(edit command.waiters)
  } else {
    @may_hide_one = false
  }

  // Any before the last were marked when the last was sent.
  if @in_drive.size > 0 { @in_drive[@in_drive.size - 1].is_ambiguous = true }
  if @in_drive.size > 0 or @requeued.size > 0 or @may_hide_one { command.is_ambiguous = true }
  command
}

fn Flushes.next_command(edit self, line: Int, now: Stamp, askers: Askers) -> Command {
  Command {
    line,
    sent: now.time,
    waiters: replace(edit @waiters, []),
    is_asked_for: askers.at_most > 0,
  }
}

// Those that are flagged come first, so this needn't look through a long backlog of them.
fn first_unflagged(waiters: [Waiter]) -> Size {
  last = waiters.find_last_where(waiter => waiter.facts.ambiguity is not none) else return 0
  last + 1
}

// Counts the forced requests that `flag_all` would flag.
fn unflagged_forced(waiters: [Waiter]) -> Size {
  waiters[first_unflagged(waiters)..].count(waiter => waiter.facts.is_forced)
}

fn flag_all(edit waiters: List<Waiter>) {
  for index in first_unflagged(waiters)..waiters.size { waiters[index].facts.flag(:which_flush) }
}

pub fn Flushes.requeue(edit self, now: Stamp, askers: Askers) -> Progress {
  // With none in the drive, a busy driver has handed it back before it was sent.
  var command = @in_drive.pop_back() else return Progress { is_unmatched: askers.at_most == 0 }

  // It may have done that anyway, if there's another flush to send.
  if askers.at_most > (if command.is_asked_for { 1 } else { 0 }) or @requeued.size > 0 {
    command.is_ambiguous = true
    @may_hide_one = true
  }

  command.advance(:requeue, now)
  @returned.push(Flush { ..command.until(now), is_requeued: true })
  for edit waiter in command.waiters { waiter.facts.requeues += 1 }
  progress = Progress { returns: [command.whole()], is_unmatched: not command.is_asked_for }
  @requeued.push_back(command)
  progress
}

// What a flush's completion has done. The requests that it served are in `progress.finished`.
pub data Completion {
  progress: Progress,
  send: Int?,  // The line that sent the flush, or failed it in the host, if there's such a flush.
  may_serve_others: Bool,  // It may have served flush requests besides those.
}

pub fn Flushes.complete(
  edit self,
  line: Int,
  error: Int,
  now: Stamp,
  edit askers: Askers,
) -> Completion {
  var command = @in_drive.pop_front() else {
    if error != 0 { return @fail_in_host(line, error, now, edit askers) }

    progress = Progress { is_from_drive: true, is_unmatched: true }
    return Completion { progress, send: none, may_serve_others: true }
  }

  command.advance(:complete, now)
  @returned.push(command.until(now))
  if error != 0 { command.note_error(Failure { code: error, line }) }
  progress = Progress { returns: [command.whole()], is_from_drive: true }
  @finish(command, progress, edit askers)
}

// The flush isn't among those that have returned, since this was no send.
fn Flushes.fail_in_host(
  edit self,
  line: Int,
  error: Int,
  now: Stamp,
  edit askers: Askers,
) -> Completion {
  has_work = not @requeued.is_empty() or not @waiters.is_empty() or askers.at_most > 0
  var command = @take_from_host(line, now, edit askers)
  command.advance(:fail_in_host, now)
  command.note_error(Failure { code: error, line, is_in_host: true })
  var completion = @finish(command, Progress { is_from_drive: not has_work }, edit askers)
  if completion.progress.is_unmatched { completion.may_serve_others = true }
  completion
}

// Adds the requests that a flush has served to the progress that it has made.
fn Flushes.finish(
  self,
  take command: Command,
  take progress: Progress,
  edit askers: Askers,
) -> Completion {
  if command.is_asked_for { askers.serve_one() } else { progress.is_unmatched = true }
  askers.limit_abandoned(@out_count())
  if command.is_ambiguous {
    askers.add_unseen(unflagged_forced(command.waiters))
    flag_all(edit command.waiters)
  }

  progress.finished = command.waiters.map(waiter => Finished.of(waiter.facts, waiter.journey))
  is_next_in_doubt = @waiters.first()?.facts.ambiguity is not none
  Completion {
    progress,
    send: command.line,
    may_serve_others: command.is_ambiguous or is_next_in_doubt,
  }
}

// How many flush requests have had no flush sent for them.
pub fn Flushes.waiting_count(self) -> Size { @waiters.size }

// How many flushes have been sent and haven't completed.
pub fn Flushes.out_count(self) -> Size { @in_drive.size + @requeued.size }

// How many of those may be for writes. The oldest isn't if it serves a request that has no flag.
pub fn Flushes.unclaimed_count(self) -> Size {
  oldest = @in_drive.first() else @requeued.first() else return 0
  is_claimed = oldest.waiters.first() is some(waiter) and waiter.facts.ambiguity is none
  if is_claimed { @out_count() - 1 } else { @out_count() }
}

pub fn Flushes.unfinished(self) -> List<Unfinished> {
  var all = @waiters.map(waiter => waiter.unfinished(false))
  for command in @in_drive { all.append(command.unfinished()) }
  for command in @requeued { all.append(command.unfinished()) }
  all
}

fn Command.unfinished(self) -> List<Unfinished> {
  @waiters.map(waiter => waiter.unfinished(@is_ambiguous))
}

fn Waiter.unfinished(self, is_ambiguous: Bool) -> Unfinished {
  var facts = @facts
  if is_ambiguous { facts.flag(:which_flush) }
  Unfinished { facts, queued: @journey.queued, in_host: 0, in_drive: 0 }
}

pub fn Flushes.outstanding(self) -> List<Outstanding> {
  @in_drive.map(command => command.outstanding()) + @requeued.map(command => command.outstanding())
}
