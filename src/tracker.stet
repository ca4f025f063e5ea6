// Rebuilds one device's requests from events that name only blocks.
//
// Each piece that hasn't completed is in the host's pool or the drive's. An event takes its blocks
// from one pool and puts them in the other. That's a guess only if two pieces in one pool have a
// block in common, so both are flagged as soon as they do.
import ./blocks { Block, Blocks }
import ./journey { Stage, Step }
import ./nanos { Nanos }
import ./outcome { Ambiguity, Facts, Finished, Part, Pieces, Progress, Tally, Unfinished }
import ./pool { Entry, PieceId, Pool, Share }
import ./repeats { Remainder, Repeats }
import ./request { Piece, Request }
import ./trace { Event, Kind }

type Tracked { facts: Facts, request: Request }

data PoolId { kind: Kind, stage: Stage }

// An event's place in the trace.
data Instant { line: Int, time: Nanos }

pub type Tracker {
  requests: Map<Int, Tracked>,  // The unfinished ones, by line.
  pools: Map<PoolId, Pool>,
  repeats: Repeats,
  pub readonly unmatched: Tally,  // Events with blocks that belong to no request.
}

pub fn Tracker.new() -> Tracker {
  Tracker { requests: Map(), pools: Map(), repeats: Repeats.new(), unmatched: Tally {} }
}

// Events have to come in the order of their times.
pub fn Tracker.apply(edit self, line: Int, event: Event) -> Progress {
  if @repeats.settle(event) is some(earlier) { _ = @follow(earlier.line, earlier.event) }
  if @repeats.swallows(line, event) { return Progress {} }

  @follow(line, event)
}

fn Tracker.follow(edit self, line: Int, event: Event) -> Progress {
  now = Instant { line, time: event.time }
  match event.action {
    :queue(range, process) => @queue(event, range, process, now)
    :split(front) => @split(event.kind, front, event.pid, now)
    :send(range) => @send(event.kind, range, now)
    :requeue(range) => return @requeue(event.kind, range, now)
    :complete(range, error) => return @complete(event.kind, range, error, now)
    :queue_flush(_) | :send_flush | :requeue_flush | :complete_flush(_) | :end_write(_, _) => {}
    :set_up | :other => {}
  }

  Progress {}
}

pub fn Tracker.unfinished(self) -> List<Unfinished> {
  if @repeats.undecided is some(last) {
    // No line has come to show that it's a repeat, so it's a request.
    var settled = Tracker { ..self, repeats: Repeats.new() }
    _ = settled.follow(last.line, last.event)
    return settled.unfinished()
  }

  @requests.map((_, tracked) => Unfinished {
    facts: tracked.facts,
    queued: tracked.request.pieces[0].journey.queued,
    in_host: blocks_in(tracked.request, :waiting),
    in_drive: blocks_in(tracked.request, :in_drive),
  })
}

fn blocks_in(request: Request, stage: Stage) -> Int {
  request.pieces.sum(piece => if piece.journey.stage == stage { piece.blocks.count() } else { 0 })
}

fn Tracker.queue(edit self, event: Event, range: Blocks, process: Str, now: Instant) {
  kind = event.kind
  facts = Facts {
    line: now.line,
    work: :blocks(kind, range),
    process,
    flushes_first: event.flushes_first,
    is_forced: event.is_forced,
  }

  @requests[now.line] = Tracked { facts, request: Request.new(range, now.time) }
  owner = PieceId { request: now.line, index: 0 }
  @enter(PoolId { kind, stage: :waiting }, Entry { blocks: range, owner, line: now.line })
}

fn Tracker.split(edit self, kind: Kind, front: Blocks, pid: u32, now: Instant) {
  host = PoolId { kind, stage: :waiting }
  nearby = @overlapping(host, front)
  is_guess = nearby.any(entry => @is_flagged(entry.owner))
  if is_guess {
    @repeats.note_split(pid, Remainder { kind, start: front.end, end: none })
  }

  candidates =
    nearby.filter(entry => entry.blocks.start <= front.start and front.end < entry.blocks.end)
  entry = candidates.min_by(each => (each.is_doubted, each.blocks.start != front.start, each.line))
    else return @unmatched.add(now.line)
  if not is_guess {
    @repeats.note_split(pid, Remainder { kind, start: front.end, end: entry.blocks.end })
  }

  owner = @take_out(host, entry, front)
  @enter(host, Entry { ..entry, blocks: front, owner })
}

fn Tracker.send(edit self, kind: Kind, range: Blocks, now: Instant) {
  moves = @advance(kind, range, :send, now)
  for move in moves {
    @enter(
      PoolId { kind, stage: :in_drive },
      Entry { blocks: move.blocks, owner: move.owner, line: now.line },
    )
  }

  lines = @requests_of(moves.map(move => move.owner), now)
  if lines.size > 1 {
    for line in lines { @requests[line].facts.is_merged = true }
  }
}

fn Tracker.requeue(edit self, kind: Kind, range: Blocks, now: Instant) -> Progress {
  host = PoolId { kind, stage: :waiting }
  moves = @advance(kind, range, :requeue, now)
  var requeued = List<PieceId?>()
  for move in moves {
    if move.entry_line is not none {
      requeued.push(move.owner)
      line = move.owner?.request else now.line
      @enter(host, Entry { blocks: move.blocks, owner: move.owner, line })
      continue
    }

    // A busy driver can hand work back before it's sent, and that's in the host already. Anything
    // else was sent before the trace began.
    for share in @share_out(host, move.blocks) {
      if share.entry is none {
        @enter(host, Entry { blocks: share.blocks, owner: none, line: now.line })
      }

      requeued.push(share.entry?.owner)
    }
  }

  for line in @requests_of(requeued, now) { @requests[line].facts.requeues += 1 }

  Progress { flushed: moves.filter_map(move => @flushed_part(move)) }
}

fn Tracker.flushed_part(self, move: Move) -> Part? {
  request = try move.owner?.request
  Facts { flushes_first, is_forced, .. } = @requests[request].facts
  if not flushes_first and not is_forced { return none }

  Part { request, send: try move.entry_line, flushes_first, is_forced }
}

fn Tracker.is_flagged(self, piece: PieceId?) -> Bool {
  piece is some(id) and @requests[id.request].facts.ambiguity is not none
}

fn Tracker.complete(edit self, kind: Kind, range: Blocks, error: Int, now: Instant) -> Progress {
  moves = @advance(kind, range, :complete, now)
  flushed = moves.filter_map(move => @flushed_part(move))
  var is_guess = moves.any(move => @is_flagged(move.owner))
  for move in moves {
    if move.entry_line is none and @doubt_waiting(kind, move.blocks, now) { is_guess = true }
  }

  var finished = List<Finished>()
  for line in @requests_of(moves.map(move => move.owner), now) {
    edit tracked = @requests[line]
    if error != 0 { tracked.facts.error = error }
    last = tracked.request.last_piece() else continue
    pieces = pieces_of(tracked.request, last)
    finished.push(Finished { facts: tracked.facts, timing: last.journey.timing(), pieces })

    @requests.swap_remove(line)
  }

  Progress { finished, flushed, is_guess }
}

fn pieces_of(finished: Request, last: Piece) -> Pieces? {
  if finished.pieces.size == 1 { return none }

  slowest = finished.pieces.max_by(piece => piece.journey.timing().drive())
    else panic("a request has pieces")
  Pieces {
    count: finished.pieces.size,
    last: last.blocks,
    slowest: slowest.blocks,
    slowest_in_drive: slowest.journey.timing().drive(),
  }
}

// Blocks completed that weren't in the drive. If they're waiting in the host, then either their
// send is missing from the trace, or the completion is for work from before it began. They go on
// waiting. Returns false if none is.
fn Tracker.doubt_waiting(edit self, kind: Kind, range: Blocks, now: Instant) -> Bool {
  host = PoolId { kind, stage: :waiting }
  shares = @share_out(host, range)
  for share in shares {
    entry = share.entry else continue
    @flag(entry.owner, :completed_unsent(now.line))
    @pools[host].remove(entry)
    @pools[host].add(Entry { ..entry, is_doubted: true })
  }

  shares.any(share => share.entry is not none)
}

// Blocks that an event has moved, which are in no pool yet.
data Move { blocks: Blocks, owner: PieceId?, entry_line: Int? }

// Returns the requests that an event's pieces belong to, and counts the event if any has none.
fn Tracker.requests_of(edit self, owners: [PieceId?], now: Instant) -> List<Int> {
  if owners.any(owner => owner is none) { @unmatched.add(now.line) }

  var lines = owners.filter_map(owner => owner?.request)
  lines.sort()
  lines.dedup()
  lines
}

// Takes a step with each piece that `range` covers, and takes it out of the pool that it was in.
fn Tracker.advance(edit self, kind: Kind, range: Blocks, step: Step, now: Instant) -> List<Move> {
  from = PoolId { kind, stage: step.before }
  var moves = List<Move>()
  for share in @share_out(from, range) {
    if share.entry is some(entry) {
      owner = @take_out(from, entry, share.blocks)
      if owner is some(id) {
        @requests[id.request].request.advance(id.index, step, now.time)
      }

      moves.push(Move { blocks: share.blocks, owner, entry_line: entry.line })
    } else {
      moves.push(Move { blocks: share.blocks, owner: none, entry_line: none })
    }
  }

  moves
}

// Takes `wanted` out of an entry, and returns the piece that has just those blocks. The blocks on
// either side stay in the pool.
fn Tracker.take_out(edit self, from: PoolId, entry: Entry, wanted: Blocks) -> PieceId? {
  require entry.blocks.contains(wanted)

  @pools[from].remove(entry)
  var owner = entry.owner
  if entry.blocks.start < wanted.start {
    @pools[from].add(Entry {
      ..entry,
      blocks: Blocks { start: entry.blocks.start, end: wanted.start },
    })

    owner = @cut(owner, wanted.start)
  }

  if wanted.end < entry.blocks.end {
    back = Blocks { start: wanted.end, end: entry.blocks.end }
    back_owner = @cut(owner, wanted.end)
    @pools[from].add(Entry { ..entry, blocks: back, owner: back_owner })
  }

  owner
}

// Returns the piece that begins at `at`.
fn Tracker.cut(edit self, piece: PieceId?, at: Block) -> PieceId? {
  id = try piece
  PieceId { ..id, index: @requests[id.request].request.cut(id.index, at) }
}

fn Tracker.enter(edit self, into: PoolId, entry: Entry) {
  // Pieces that are hidden behind a rival with the same blocks were flagged when they joined it.
  for rival in @overlapping(into, entry.blocks) {
    @flag(entry.owner, :same_blocks(rival.owner?.request))
    @flag(rival.owner, :same_blocks(entry.owner?.request))
  }

  @pools.get_or_insert_by(into, () => Pool.new()).add(entry)
}

fn Tracker.flag(edit self, piece: PieceId?, ambiguity: Ambiguity) {
  if piece is some(id) { @requests[id.request].facts.flag(ambiguity) }
}

fn Tracker.overlapping(self, place: PoolId, range: Blocks) -> List<Entry> {
  if @pools.get(place) is some(entries) { entries.overlapping(range) } else { [] }
}

fn Tracker.share_out(self, place: PoolId, range: Blocks) -> List<Share> {
  pool.share_out(range, @overlapping(place, range))
}
