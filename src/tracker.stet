// Rebuilds one device's requests from events that name only blocks.
import ./blocks { Blocks }
import ./ledger { Instant, Ledger, Move }
import ./outcome { Facts, Finished, Part, Progress, Tally, Unfinished }
import ./pool { PieceId }
import ./pools { PoolId }
import ./repeats { Remainder, Repeats }
import ./trace { Event, Kind }

pub type Tracker {
  ledger: Ledger,
  repeats: Repeats,
  pub readonly unmatched: Tally,  // Events with blocks that belong to no request.
}

pub fn Tracker.new() -> Tracker {
  Tracker { ledger: Ledger.new(), repeats: Repeats.new(), unmatched: Tally {} }
}

// Events have to come in the order of their times.
pub fn Tracker.apply(edit self, line: Int, event: Event) -> Progress {
  if @repeats.settle(event) is some(earlier) { _ = @follow(earlier.line, earlier.event) }
  if @repeats.swallows(line, event) { return Progress {} }

  @follow(line, event)
}

fn Tracker.follow(edit self, line: Int, event: Event) -> Progress {
  now = Instant { line, time: event.time }
  match event.action {
    :queue(range, process) => @queue(event, range, process, now)
    :split(front) => @split(event.kind, front, event.pid, now)
    :send(range) => @send(event.kind, range, now)
    :requeue(range) => return @requeue(event.kind, range, now)
    :complete(range, error) => return @complete(event.kind, range, error, now)
    :queue_flush(_) | :send_flush | :requeue_flush | :complete_flush(_) | :end_write(_, _) => {}
    :set_up | :other => {}
  }

  Progress {}
}

pub fn Tracker.unfinished(self) -> List<Unfinished> {
  if @repeats.undecided is some(last) {
    // No line has come to show that it's a repeat, so it's a request.
    var settled = Tracker { ..self, repeats: Repeats.new() }
    _ = settled.follow(last.line, last.event)
    return settled.unfinished()
  }

  @ledger.requests.unfinished()
}

fn Tracker.queue(edit self, event: Event, range: Blocks, process: Str, now: Instant) {
  facts = Facts {
    line: now.line,
    work: :blocks(event.kind, range),
    process,
    flushes_first: event.flushes_first,
    is_forced: event.is_forced,
  }

  @ledger.queue(facts, now.time)
}

fn Tracker.split(edit self, kind: Kind, front: Blocks, pid: u32, now: Instant) {
  host = PoolId { kind, stage: :waiting }
  nearby = @ledger.pools.overlapping(host, front)
  is_guess = nearby.any(entry => @is_flagged(entry.owner))
  if is_guess {
    @repeats.note_split(pid, Remainder { kind, start: front.end, end: none })
  }

  candidates =
    nearby.filter(entry => entry.blocks.start <= front.start and front.end < entry.blocks.end)
  entry = candidates.min_by(each => (each.is_doubted, each.blocks.start != front.start, each.line))
    else return @unmatched.add(now.line)
  if not is_guess {
    @repeats.note_split(pid, Remainder { kind, start: front.end, end: entry.blocks.end })
  }

  _ = @ledger.isolate(host, entry, front)
}

fn Tracker.send(edit self, kind: Kind, range: Blocks, now: Instant) {
  moves = @ledger.advance(kind, range, :send, now)
  lines = @requests_of(moves.map(move => move.owner), now)
  if lines.size > 1 {
    for line in lines { @ledger.note(line, :merged) }
  }
}

fn Tracker.requeue(edit self, kind: Kind, range: Blocks, now: Instant) -> Progress {
  host = PoolId { kind, stage: :waiting }
  moves = @ledger.advance(kind, range, :requeue, now)
  var requeued = List<PieceId?>()
  for move in moves {
    if move.entry_line is not none {
      requeued.push(move.owner)
      continue
    }

    // A busy driver can hand work back before it's sent, and that's in the host already. Anything
    // else was sent before the trace began.
    for share in @ledger.pools.share_out(host, move.blocks) {
      if share.entry is none { @ledger.add_stray(host, share.blocks, now.line) }

      requeued.push(share.entry?.owner)
    }
  }

  for line in @requests_of(requeued, now) { @ledger.note(line, :requeued) }

  Progress { flushed: moves.filter_map(move => @flushed_part(move)) }
}

fn Tracker.flushed_part(self, move: Move) -> Part? {
  request = try move.owner?.request
  Facts { flushes_first, is_forced, .. } = @ledger.requests.facts(request)
  if not flushes_first and not is_forced { return none }

  Part { request, send: try move.entry_line, flushes_first, is_forced }
}

fn Tracker.is_flagged(self, piece: PieceId?) -> Bool {
  piece is some(id) and @ledger.requests.facts(id.request).ambiguity is not none
}

fn Tracker.complete(edit self, kind: Kind, range: Blocks, error: Int, now: Instant) -> Progress {
  moves = @ledger.advance(kind, range, :complete, now)
  flushed = moves.filter_map(move => @flushed_part(move))
  var is_guess = moves.any(move => @is_flagged(move.owner))
  for move in moves {
    if move.entry_line is none and @doubt_waiting(kind, move.blocks, now) { is_guess = true }
  }

  var finished = List<Finished>()
  for line in @requests_of(moves.map(move => move.owner), now) {
    if error != 0 { @ledger.note(line, :failed(error)) }
    if @ledger.take_finished(line) is some(request) { finished.push(request) }
  }

  Progress { finished, flushed, is_guess }
}

// Blocks completed that weren't in the drive. If they're waiting in the host, then either their
// send is missing from the trace, or the completion is for work from before it began. They go on
// waiting. Returns false if none is.
fn Tracker.doubt_waiting(edit self, kind: Kind, range: Blocks, now: Instant) -> Bool {
  host = PoolId { kind, stage: :waiting }
  shares = @ledger.pools.share_out(host, range)
  for share in shares {
    entry = share.entry else continue
    @ledger.doubt(host, entry, now.line)
  }

  shares.any(share => share.entry is not none)
}

// Returns the requests that an event's pieces belong to, and counts the event if any has none.
fn Tracker.requests_of(edit self, owners: [PieceId?], now: Instant) -> List<Int> {
  if owners.any(owner => owner is none) { @unmatched.add(now.line) }

  var lines = owners.filter_map(owner => owner?.request)
  lines.sort()
  lines.dedup()
  lines
}
