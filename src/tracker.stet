// Rebuilds one device's requests from events that name only blocks.
part tracker_terms

import ./blocks { Block, Blocks }
import ./journey { Step }
import ./ledger { Instant, Ledger, Move }
import ./nanos { Stamp }
import ./outcome { Facts, Failure, Finished, Part, Progress, Return, Unfinished }
import ./pool { PieceId }
import ./pools { PoolId, Pools }
import ./repeats { Remainder, Repeats }
import ./requests { Requests }
import ./stamped { Stamped }
import ./trace { Event, Kind }

pub type Tracker { ledger: Ledger, repeats: Repeats }
  // A request is reported as soon as its last block has completed.
  claim every line: Int { not @ledger.requests.has_completed(line) }

pub fn Tracker.new() -> Tracker { Tracker { ledger: Ledger.new(), repeats: Repeats.new() } }

// Events have to come in the order of their times.
pub fn Tracker.apply(edit self, current: Stamped) -> Progress {
  // A request finishes only when every one of its blocks has completed, and only once.
  claim every request in result.finished {
    may_finish(request, (old self).open(), current)
      or fails_at_once(request, (old self).repeats.undecided, current)
  }

  claim are_gone(result.finished, @open())

  // A completion of a request's block in the drive is never taken for a failure in the host.
  claim if completes_in_drive(current.event, (old self).open()) { result.is_from_drive }

  // Any other is kept, with all of its blocks.
  claim every other: Int {
    if (old self).open().work(other) is not none and not has_line(result.finished, other) {
      has_followed(@open(), (old self).open(), current, other)
    }
  }

  // A Q line makes a request unless it may repeat a split's remainder, and no other line does.
  claim if current.event.action is :queue(range, _)
      and not (old self).repeats.may_repeat(current.event) {
    @open().is_just_queued(current.line, :blocks(current.event.kind, range), current.stamp())
  }

  // Whatever is remembered of splits, work that isn't in the host already is never dropped.
  claim if current.event.action is :queue(range, _)
      and is_new_block((old self).ledger.pools, current.event)
      and (old self).repeats.undecided is none {
    @open().is_just_queued(current.line, :blocks(current.event.kind, range), current.stamp())
  }

  claim every other: Int {
    if (old self).open().work(other) is none and @open().work(other) is not none {
      (other == current.line and current.event.action is :queue(_, _))
        or (old self).repeats.undecided?.line == other
    }
  }

  event = current.event
  if @repeats.settle(event) is some(earlier) { _ = @follow(earlier) }
  spec settled = @open()
  prove every other: Int {
    settled.is_as_before((old self).open(), other)
      or ((old self).open().work(other) is none
        and (old self).repeats.undecided is some(queue)
        and queue.line == other
        and queue.event.action is :queue(range, _)
        and settled.is_just_queued(other, :blocks(queue.event.kind, range), queue.stamp()))
  }

  if @repeats.has_split(event.pid) and @queues_new_block(event) { @repeats.forget_split(event.pid) }
  if @repeats.swallows(current) { return Progress {} }

  progress = @follow(current)
  prove every request in progress.finished {
    if settled.is_as_before((old self).open(), request.facts.line) {
      may_finish(request, (old self).open(), current)
    } else {
      fails_at_once(request, (old self).repeats.undecided, current)
    }
  }

  progress
}

// Whether the event queues work whose first block isn't waiting in the host, as a remainder's is.
fn Tracker.queues_new_block(self, event: Event) -> Bool {
  claim if is_new_block(@ledger.pools, event) { result }

  :queue(range, _) = event.action else return false
  first = Blocks { start: range.start, end: range.start + 1 }
  @ledger.pools.rivals(PoolId { kind: event.kind, stage: :waiting }, first).is_empty()
}

fn Tracker.follow(edit self, current: Stamped) -> Progress {
  claim @has_applied(old self, current, result)
  claim if completes_in_drive(current.event, (old self).open()) { result.is_from_drive }
  claim current.event.action is :split(_) or identical(@repeats, old @repeats)
  claim if current.event.action is :queue(range, _) {
    @open().is_just_queued(current.line, :blocks(current.event.kind, range), current.stamp())
      and every other: Int {
        other == current.line or @open().is_as_before((old self).open(), other)
      }
  } else {
    @has_none_added(old self)
  }

  event = current.event
  now = Instant.of(current)
  match event.action {
    :queue(range, process) => @queue(event, range, process, now)
    :split(front) => return @split(event.kind, front, event.pid)
    :send(range) => return @send(event.kind, range, now)
    :requeue(range) => return @requeue(event.kind, range, now)
    :complete(range, error) => return @complete(current, range, error)
    :queue_flush(_) | :send_flush | :requeue_flush | :complete_flush(_) | :end_write(_, _) => {}
    :set_up | :merge | :other => {}
  }

  Progress {}
}

// Whether a write that involves a flush may have blocks still to complete.
pub fn Tracker.may_need_flush(self) -> Bool {
  @ledger.requests.with_flushes > 0 or @repeats.undecided is not none
}

pub fn Tracker.unfinished(self) -> List<Unfinished> {
  if @repeats.undecided is some(last) {
    // No line has come to show that it's a repeat, so it's a request.
    var settled = Tracker { ..self, repeats: Repeats.new() }
    _ = settled.follow(last)
    return settled.unfinished()
  }

  @ledger.requests.unfinished()
}

fn Tracker.queue(edit self, event: Event, range: Blocks, process: Str, now: Instant) {
  facts = Facts {
    line: now.line,
    work: :blocks(event.kind, range),
    process,
    flushes_first: event.flushes_first,
    is_forced: event.is_forced,
  }

  @ledger.queue(facts, now.stamp)
}

fn Tracker.split(edit self, kind: Kind, front: Blocks, pid: u32) -> Progress {
  claim @ledger.is_unmoved((old self).ledger)
  claim result.finished.is_empty()

  host = PoolId { kind, stage: :waiting }
  is_guess = @has_flagged_request(host, front)
  if is_guess {
    @repeats.note_split(pid, Remainder { kind, start: front.end, end: none })
  }

  entry = @ledger.pools.entry_to_split(host, front) else return Progress { is_unmatched: true }
  if not is_guess {
    @repeats.note_split(pid, Remainder { kind, start: front.end, end: entry.blocks.end })
  }

  _ = @ledger.isolate(host, entry, front)
  Progress { is_unmatched: entry.owner is none }
}

// Whether a flagged request has any of these blocks in that place.
fn Tracker.has_flagged_request(self, place: PoolId, range: Blocks) -> Bool {
  rivals = @ledger.pools.rivals(place, range)
  if rivals.any(entry => has_flagged_owner(@ledger.requests, entry.owner)) { return true }

  // Work that has no request has no flag either, and may hide some that has.
  rivals.any(entry => entry.owner is none)
    and @ledger.pools.overlapping(place, range)
      .any(entry => has_flagged_owner(@ledger.requests, entry.owner))
}

fn Tracker.send(edit self, kind: Kind, range: Blocks, now: Instant) -> Progress {
  claim @ledger.requests.keeps((old self).ledger.requests)
  claim @ledger.has_advanced((old self).ledger, kind, range, :send, now.stamp)
  claim result.finished.is_empty()

  owners = @ledger.advance(kind, range, :send, now).map(move => move.owner)
  lines = requests_of(owners)
  if lines.size > 1 {
    for line in lines { @ledger.note(line, :merged) }
  }

  Progress { is_unmatched: has_stray(owners) }
}

fn Tracker.requeue(edit self, kind: Kind, range: Blocks, now: Instant) -> Progress {
  claim @ledger.requests.keeps((old self).ledger.requests)
  claim @ledger.has_advanced((old self).ledger, kind, range, :requeue, now.stamp)
  claim result.finished.is_empty()

  host = PoolId { kind, stage: :waiting }
  moves = @ledger.advance(kind, range, :requeue, now)
  spec advanced = @ledger
  var requeued = List<PieceId?>()
  for move in moves {
    invariant @ledger.is_unmoved(advanced)

    if move.entry_line is not none {
      requeued.push(move.owner)
      continue
    }

    // A busy driver can hand work back before it's sent, and that's in the host already. Anything
    // else was sent before the trace began.
    for share in @ledger.pools.share_out(host, move.blocks) {
      if share.entry is none { @ledger.add_stray(host, share.blocks, now.line) }

      requeued.push(share.entry?.owner)
    }
  }

  for line in requests_of(requeued) { @ledger.note(line, :requeued) }

  Progress {
    returns: returns_of(moves),
    is_unmatched: has_stray(requeued),

    // The rest of a send that was partly done starts where the event does.
    parts_from_drive: moves.first_items(1).filter_map(move => part_of(@ledger.requests, move)),
  }
}

fn returns_of(from_drive: [Move]) -> List<Return> {
  from_drive.filter_map(move => Return { send: try move.entry_line, blocks: move.blocks.count() })
}

// Returns none unless the move is of a request that involves a flush.
fn part_of(open: Requests, move: Move) -> Part? {
  request = try move.owner?.request
  Facts { flushes_first, is_forced, .. } = open.facts(request)
  if not flushes_first and not is_forced { return none }

  entry_line = try move.entry_line
  Part { request, start: move.blocks.start, entry_line, flushes_first, is_forced }
}

// It's false for work that has no request.
fn has_flagged_owner(open: Requests, piece: PieceId?) -> Bool {
  piece is some(id) and open.facts(id.request).ambiguity is not none
}

fn Tracker.complete(edit self, current: Stamped, range: Blocks, error: Int) -> Progress {
  proved require current.event.action == :complete(range, error)
  claim @has_applied(old self, current, result) and @has_none_added(old self)
  claim if completes_in_drive(current.event, (old self).open()) { result.is_from_drive }

  (owners, progress) = complete_blocks(edit @ledger, current, range, error)
  lines = requests_of(owners)
  prove every line: Int {
    lines.has(line) or @ledger.requests.is_as_before((old self).ledger.requests, line)
  }

  prove every line: Int {
    every block: Block {
      if @ledger.requests.journey(line, block) is some(own) and own.stage is :completed {
        completed_at(current.event, (old self).ledger.requests, line, block) == own.latest
          and (old self).ledger.requests.journey(line, block) is some(was)
          and was.queued == own.queued
          and sent_at(current.event, (old self).ledger.requests, line, block) == own.sent
          and was.requeued == own.requeued
          and was.queue_full_by(current.stamp()) == own.queue_full
      }
    }
  }

  Progress { ..progress, finished: take_finished(edit @ledger, lines) }
}

// Returns whose pieces a completion was for, and all of its progress but the requests that finish.
fn complete_blocks(
  edit book: Ledger,
  current: Stamped,
  range: Blocks,
  error: Int,
) -> (List<PieceId?>, Progress) {
  proved require current.event.action == :complete(range, error)
  claim book.requests.keeps((old book).requests)
  claim every line: Int {
    has_followed(book.requests, (old book).requests, current, line)
  }

  claim has_moved_only(book.requests, (old book).requests, result.0)
  claim if completes_in_drive(current.event, (old book).requests) { result.1.is_from_drive }

  // An error for a block that's both in the drive and in the host flags both requests.
  claim if error != 0 {
    has_flagged_both(book.requests, old book, current.event.kind, range)
  }

  kind = current.event.kind
  now = Instant.of(current)
  moves = book.advance(kind, range, :complete, now)
  spec advanced = book
  var progress = Progress {
    returns: returns_of(moves),
    is_from_drive: true,
    parts_from_drive: moves.filter_map(move => part_of(book.requests, move)),
  }

  var owners = moves.map(move => move.owner)
  if error == 0 {
    for move in moves {
      invariant book.is_unmoved(advanced)

      if move.entry_line is none and doubt_waiting(edit book, kind, move.blocks, now) {
        progress.is_guess = true
      }
    }
  } else {
    in_drive = moves.filter(move => move.entry_line is not none)
    in_host = fail_waiting(edit book, kind, moves, now)
    prove has_flagged_both(book.requests, old book, kind, range)
    note_error(edit book, in_drive, Failure { code: error, line: now.line })
    note_error(edit book, in_host, Failure { code: error, line: now.line, is_in_host: true })
    progress.parts_failed_in_host = in_host.filter_map(move => part_of(book.requests, move))
    progress.is_from_drive = not in_drive.is_empty() or in_host.any(move => move.entry_line is none)
    owners = in_drive.map(move => move.owner) + in_host.map(move => move.owner)
    prove every move in moves { move.owner is none or owners.has(move.owner) }
  }

  if owners.any(owner => has_flagged_owner(book.requests, owner)) { progress.is_guess = true }
  progress.is_unmatched = has_stray(owners)
  (owners, progress)
}

// Follows up the moves that an error made in the drive. The blocks that weren't there fail in the
// host, and those moves are returned. Any that are in both places could have been meant in either.
fn fail_waiting(edit book: Ledger, kind: Kind, moves: [Move], now: Instant) -> List<Move> {
  proved require ledger.are_apart(moves)
  claim book.requests.keeps((old book).requests)
  claim book.has_made(result, old book, :fail_in_host, now.stamp)
  claim has_failed(book, old book, kind, moves, now.stamp)
  claim every move in moves { has_flagged_rivals(book.requests, old book, kind, move) }

  host = PoolId { kind, stage: :waiting }
  var failed = List<Move>()
  for index, move in moves {
    invariant book.requests.keeps((old book).requests)
    invariant book.has_made(failed, old book, :fail_in_host, now.stamp)
    invariant has_failed(book, old book, kind, moves[..index], now.stamp)
    invariant every i in 0..index { has_flagged_rivals(book.requests, old book, kind, moves[i]) }

    if move.entry_line is none {
      failed.append(book.advance(kind, move.blocks, :fail_in_host, now))
    } else {
      // No earlier move has touched these blocks.
      prove every line: Int {
        every block: Block {
          if move.blocks.has(block) {
            book.requests.journey(line, block) == (old book).requests.journey(line, block)
          }
        }
      }

      book.flag_rivals(host, move)
      prove has_flagged_rivals(book.requests, old book, kind, move)
    }
  }

  failed
}

fn note_error(edit book: Ledger, moves: [Move], error: Failure) {
  claim book.is_unmoved(old book)

  for move in moves {
    if move.owner is some(id) { book.note(id.request, :failed(error)) }
  }
}

// Takes out those of the requests that have finished.
fn take_finished(edit book: Ledger, lines: [Int]) -> List<Finished> {
  claim has_taken(book.requests, (old book).requests, result) and are_gone(result, book.requests)
  claim every line in lines { not book.requests.has_completed(line) }

  var finished = List<Finished>()
  for index, line in lines {
    invariant has_taken(book.requests, (old book).requests, finished)
    invariant are_gone(finished, book.requests)
    invariant every i in 0..index { not book.requests.has_completed(lines[i]) }

    if book.take_finished(line) is some(request) { finished.push(request) }
  }

  finished
}

// Blocks that weren't in the drive completed with no error. If they're waiting in the host, then
// either their send is missing from the trace, or the completion is for work from before it began.
// They go on waiting. Returns false if none is.
fn doubt_waiting(edit book: Ledger, kind: Kind, range: Blocks, now: Instant) -> Bool {
  claim book.is_unmoved(old book)

  host = PoolId { kind, stage: :waiting }
  shares = book.pools.share_out(host, range)
  for share in shares {
    entry = share.entry else continue
    book.doubt(host, entry, now.line)
  }

  shares.any(share => share.entry is not none)
}

// Whether any of an event's pieces belongs to no request.
fn has_stray(owners: [PieceId?]) -> Bool { owners.any(owner => owner is none) }

// Returns the requests that an event's pieces belong to.
fn requests_of(owners: [PieceId?]) -> List<Int> {
  claim every owner in owners {
    if owner is some(id) { result.has(id.request) }
  }

  var lines = owners.filter_map(owner => owner?.request)
  lines.sort()
  lines.dedup()
  lines
}
