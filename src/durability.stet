// Follows all that one device does to make its writes durable, and passes events among three parts:
//
// - Flushes matches each flush with the flush requests that it serves.
// - Askers bounds how much work may be waiting for a flush, and so says when that match is a guess.
// - Ends keeps each forced request open until its ends have come.
import ./askers { Askers }
import ./blocks { Block }
import ./ends { Ends, SendId, flush_request_start }
import ./flushes { Flushes }
import ./nanos { Stamp }
import ./outcome { Facts, Failure, Finished, Part, Progress, Unfinished }
import ./stamped { Stamped }
import ./trace { Kind }

pub type Durability {
  pub readonly flushes: Flushes = Flushes.new(),
  askers: Askers = Askers.new(),
  ends: Ends = Ends.new(),
  has_flushed_writes: Bool = false,  // Some write so far has involved a flush.
}

pub fn Durability.new() -> Durability { Durability {} }

// Takes an event with what the tracker made of it, and brings that up to date. A request that has
// to wait for an end is taken out of those that have finished, and comes back with that end.
// `has_open_writes` is whether any write that involves a flush may still have blocks to complete.
pub fn Durability.apply(
  edit self,
  current: Stamped,
  edit progress: Progress,
  has_open_writes: Bool,
) {
  Stamped { line, event, .. } = current
  match event.action {
    :queue(_, _) | :split(_) => {
      if event.flushes_first { @askers.add() }
      if event.flushes_first or event.is_forced { @has_flushed_writes = true }
    }
    :requeue(rest) => for part in progress.parts_from_drive {
      @ends.note_requeue(rest.start, SendId { line: part.entry_line })
    }
    :complete(range, _) => @complete_blocks(current, range.start, edit progress)

    // The tracker makes nothing of these, since they have no blocks.
    :queue_flush(process) => {
      facts = Facts { line, work: :flush, process, is_forced: event.is_forced }
      @queue_flush(facts, current.stamp())
    }
    :send_flush => progress = @flushes.send(line, current.stamp(), edit @askers)
    :requeue_flush => progress = @flushes.requeue(current.stamp(), @askers)
    :complete_flush(error) => progress = @complete_flush(line, error, current.stamp())
    :end_write(start, error) => progress = @end(line, start, error, current.stamp())
    :send(_) | :set_up | :merge | :other => {}
  }

  // This comes last, since the event may have been the one that left no write to wait for a flush.
  if not has_open_writes and not @ends.may_need_flush() {
    @askers.recount(@flushes.waiting_count() + @flushes.out_count())
  }
}

// Returns the requests whose blocks haven't all completed, which are `in_flight`, along with those
// that are waiting for a flush or an end.
pub fn Durability.unfinished(self, take in_flight: List<Unfinished>) -> List<Unfinished> {
  @ends.unfinished(in_flight) + @flushes.unfinished()
}

// Notes the flush and the ends that are still to come after a completion that begins at `start`.
fn Durability.complete_blocks(edit self, current: Stamped, start: Block, edit progress: Progress) {
  event = current.event
  if not progress.parts_failed_in_host.is_empty() {
    @note_failures(event.kind, progress.parts_failed_in_host)
  }

  if progress.is_guess and event.kind is :write and @has_flushed_writes {
    @askers.add()
    @ends.doubt(start)
  }

  var needs_flush = false, has_other_work = false
  for part in progress.parts_from_drive {
    if part.is_forced and not event.is_forced {
      needs_flush = true
      @ends.expect_after_flush(start, SendId { line: part.entry_line }, part.request)
    } else if part.flushes_first {
      has_other_work = true
    }
  }

  if needs_flush { @askers.add() }
  if has_other_work {
    @ends.expect_at_once(start, current.line)
    if start == flush_request_start { @askers.expect_end() }
  }

  @ends.hold_back(edit progress.finished)
}

// `parts` are those that one event has failed in the host, in the order of their blocks.
fn Durability.note_failures(edit self, kind: Kind, parts: [Part]) {
  var requests = Set<Int>()
  for part in parts {
    if part.is_forced { @ends.note_failure(part.start) }
    if part.flushes_first { @askers.abandon_one(@flushes.unclaimed_count()) }
    if kind is :write and not requests.has(part.request) { @ends.expect_error(part.start) }
    requests.add(part.request)
  }
}

fn Durability.queue_flush(edit self, take facts: Facts, now: Stamp) {
  @flushes.queue(facts, now)
  @askers.add()
  @askers.expect_end()
}

fn Durability.complete_flush(edit self, line: Int, error: Int, now: Stamp) -> Progress {
  var completion = @flushes.complete(line, error, now, edit @askers)
  if completion.may_serve_others { @ends.note_unknown_flush() }
  if completion.send is some(send) {
    @ends.note_flush(send)
    for turn, request in completion.progress.finished {
      @expect_end(request.facts, SendId { line: send, turn }, line)
    }
  }

  @ends.hold_back(edit completion.progress.finished)
  completion.progress
}

// Notes what's still to come for a flush request whose flush has completed on `line`.
fn Durability.expect_end(edit self, request: Facts, send: SendId, line: Int) {
  if request.is_forced and request.error?.is_in_host != true {
    @ends.expect_after_flush(flush_request_start, send, request.line)
    if request.ambiguity is none { @askers.add() }  // Otherwise it was counted when it was flagged.
  } else {
    @ends.expect_at_once(flush_request_start, line)
  }
}

fn Durability.end(edit self, line: Int, start: Block, error: Int, now: Stamp) -> Progress {
  failure: Failure? = if error == 0 { none } else { Failure { code: error, line } }
  match @ends.end(start, failure, now) {
    :of_send(finished) => {
      if finished.any(request => request.facts.work is :flush) { _ = @askers.take_end() }
      Progress { finished }
    }
    :of_failed_write => Progress { is_unmatched: true }
    :of_other_work => {
      if start == flush_request_start { _ = @askers.take_end() }
      Progress {}
    }
    :of_nothing => {
      is_expected = start == flush_request_start and @askers.take_end()
      Progress { is_unmatched: not is_expected }
    }
  }
}
