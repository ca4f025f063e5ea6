// Where each block of one device's unfinished requests is.
//
// Each piece that hasn't completed is in the host's pool or the drive's. An event takes its blocks
// from one pool and puts them in the other. That's a guess only if two pieces in one pool have a
// block in common, so both are flagged as soon as they do. An error alone may be for either pool.
import ./blocks { Block, Blocks }
import ./journey { Step }
import ./nanos { Stamp }
import ./outcome { Ambiguity, Facts, Finished }
import ./pool { Entry, PieceId }
import ./pools { PoolId, Pools }
import ./requests { Note, Requests }
import ./sends { Sends }
import ./stamped { Stamped }
import ./trace { Kind }

// An event's place in the trace.
pub data Instant { line: Int, stamp: Stamp }

pub fn Instant.of(event: Stamped) -> Instant { Instant { line: event.line, stamp: event.stamp() } }

pub type Ledger { pub readonly requests: Requests, pub readonly pools: Pools, sends: Sends }
  // The pools invent no piece, hold none twice and lose none.
  claim has_only_pieces(@pools, @requests)
  claim has_no_piece_twice(@pools)
  claim has_every_piece(@pools, @requests)
  claim has_rivals_flagged(@pools, @requests)

spec fn is_entry_of(open: Requests, id: PieceId, place: PoolId, entry: Entry) -> Bool {
  open.piece(id) is some(piece)
    and piece.blocks == entry.blocks
    and piece.journey.stage == place.stage
    and open.kind(id.request) == place.kind
    and place.stage is not :completed
}

spec fn has_only_pieces(places: Pools, open: Requests) -> Bool {
  every place: PoolId {
    every entry: Entry {
      if places.has(place, entry) and entry.owner is some(id) {
        is_entry_of(open, id, place, entry)
      }
    }
  }
}

spec fn has_no_piece_twice(places: Pools) -> Bool {
  every place: PoolId {
    every a: Entry {
      every b: Entry {
        if places.has(place, a) and places.has(place, b) and a != b {
          a.owner is none or a.owner != b.owner
        }
      }
    }
  }
}

spec fn has_piece(places: Pools, id: PieceId) -> Bool {
  any place: PoolId {
    any entry: Entry { places.has(place, entry) and entry.owner == id }
  }
}

spec fn has_every_piece(places: Pools, open: Requests) -> Bool {
  every id: PieceId {
    if open.piece(id) is some(piece) and piece.journey.stage is not :completed {
      has_piece(places, id)
    }
  }
}

// Work that has no request can have no flag, and so needs none.
pub spec fn is_flagged_or_stray(open: Requests, owner: PieceId?) -> Bool {
  if owner is some(id) { open.is_flagged(id.request) } else { true }
}

spec fn has_rivals_flagged(places: Pools, open: Requests) -> Bool {
  every place: PoolId {
    every a: Entry {
      every b: Entry {
        if places.has(place, a)
            and places.has(place, b)
            and a != b
            and a.blocks.overlaps(b.blocks) {
          is_flagged_or_stray(open, a.owner)
        }
      }
    }
  }
}

// Two requests that have the same block in the host at once, or in the drive, are both flagged.
pub proof fn rivals_are_flagged(ledger: Ledger, a: Int, b: Int, block: Block, place: PoolId) {
  require a != b and place.stage is not :completed
  require ledger.is_at(a, block, place) and ledger.is_at(b, block, place)
  claim ledger.requests.is_flagged(a) and ledger.requests.is_flagged(b)

  block_has_entry(ledger, a, block, place)
  block_has_entry(ledger, b, block, place)
}

proof fn block_has_entry(ledger: Ledger, line: Int, block: Block, place: PoolId) {
  claim if ledger.is_at(line, block, place) and place.stage is not :completed {
    any entry: Entry {
      ledger.pools.has(place, entry) and entry.blocks.has(block) and entry.owner?.request == line
    }
  }

  if ledger.requests.get(line) is some(request) and request.index_of(block) is some(index) {
    id = PieceId { request: line, index }
    prove ledger.requests.piece(id) == request.pieces[index]
    prove request.pieces[index].journey.stage is :completed or has_piece(ledger.pools, id)
  }
}

// Whether the request that `line` queued has `block` in that place.
pub spec fn Ledger.is_at(self, line: Int, block: Block, place: PoolId) -> Bool {
  @requests.kind(line) == place.kind and @requests.journey(line, block)?.stage == place.stage
}

// Whether it has the same requests as `earlier`, and none of their blocks has moved.
pub spec fn Ledger.is_unmoved(self, earlier: Ledger) -> Bool {
  @requests.keeps(earlier.requests) and every line: Int {
    every block: Block {
      @requests.journey(line, block) == earlier.requests.journey(line, block)
    }
  }
}

pub fn Ledger.new() -> Ledger {
  Ledger { requests: Requests.new(), pools: Pools.new(), sends: Sends.new() }
}

pub fn Ledger.queue(edit self, take facts: Facts, now: Stamp) {
  claim (old self).requests.work(old facts.line) is none
  claim @requests.is_just_queued(old facts.line, old facts.work, now)
  claim every other: Int {
    other == old facts.line or @requests.is_as_before((old self).requests, other)
  }

  :blocks(kind, range) = facts.work else panic("flush requests are followed apart")
  entry = Entry {
    blocks: range,
    owner: PieceId { request: facts.line, index: 0 },
    line: facts.line,
  }

  @requests.add(facts, now)
  enter(edit @requests, edit @pools, PoolId { kind, stage: :waiting }, entry)
}

// Adds blocks whose request isn't in the trace.
pub fn Ledger.add_stray(edit self, into: PoolId, range: Blocks, line: Int) {
  claim @is_unmoved(old self)

  enter(edit @requests, edit @pools, into, Entry { blocks: range, owner: none, line })
}

pub fn Ledger.note(edit self, line: Int, note: Note) {
  claim @is_unmoved(old self)

  @requests.note(line, note)
}

// Flags a waiting entry that `line` has completed, and has it take its turn last.
pub fn Ledger.doubt(edit self, host: PoolId, entry: Entry, line: Int) {
  claim is_flagged_or_stray(@requests, entry.owner)
  claim @is_unmoved(old self)

  @pools.remove(host, entry)
  @pools.add(host, Entry { ..entry, is_doubted: true })
  flag(edit @requests, entry.owner, :completed_unsent(line))
}

// Flags the owner of `move` and whatever has its blocks in `place`, if anything does.
pub fn Ledger.flag_rivals(edit self, place: PoolId, move: Move) {
  claim @is_unmoved(old self)
  claim every line: Int {
    every block: Block {
      if move.blocks.has(block)
          and (old self).is_at(line, block, place)
          and place.stage is not :completed {
        @requests.is_flagged(line) and is_flagged_or_stray(@requests, move.owner)
      }
    }
  } by {
    block_has_entry(old self, line, block, place)
  }

  flag_together(edit @requests, move.owner, @pools.rivals(place, move.blocks))
}

// Cuts an entry at each end of `wanted`, and returns the entry that has just those blocks.
pub fn Ledger.isolate(edit self, place: PoolId, entry: Entry, wanted: Blocks) -> Entry {
  require entry.blocks.contains(wanted)
  claim result.blocks == wanted and result.owner?.request == entry.owner?.request
  claim @is_unmoved(old self)

  var part = entry
  if part.blocks.start < wanted.start { part = @cut(place, part, wanted.start).1 }
  if wanted.end < part.blocks.end { part = @cut(place, part, wanted.end).0 }
  part
}

fn Ledger.cut(edit self, place: PoolId, entry: Entry, at: Block) -> (Entry, Entry) {
  claim result.0.blocks.start == entry.blocks.start and result.0.blocks.end == at
  claim result.1.blocks.start == at and result.1.blocks.end == entry.blocks.end
  claim result.0.owner == entry.owner and result.1.owner?.request == entry.owner?.request
  claim @is_unmoved(old self)

  @pools.remove(place, entry)
  front = Entry { ..entry, blocks: Blocks { start: entry.blocks.start, end: at } }
  var back = Entry { ..entry, blocks: Blocks { start: at, end: entry.blocks.end } }
  if entry.owner is some(id) { back.owner = @requests.cut(id, at) }
  @pools.add(place, front)
  @pools.add(place, back)
  (front, back)
}

// A part of an event's range. It has the line of the entry that it was taken from, if any.
pub data Move { blocks: Blocks, owner: PieceId?, entry_line: Int? }

pub spec fn is_moved(moves: [Move], line: Int, block: Block) -> Bool {
  any move in moves { move.owner?.request == line and move.blocks.has(block) }
}

pub spec fn are_apart(moves: [Move]) -> Bool {
  every j in 0..moves.size {
    every i in 0..j { moves[i].blocks.end <= moves[j].blocks.start }
  }
}

// Whether just the blocks of `moves` have taken a step since `earlier`.
pub spec fn Ledger.has_made(self, moves: [Move], earlier: Ledger, step: Step, now: Stamp) -> Bool {
  every line: Int {
    every block: Block {
      if is_moved(moves, line, block) {
        @requests.has_stepped(earlier.requests, line, block, step, now)
      } else {
        @requests.journey(line, block) == earlier.requests.journey(line, block)
      }
    }
  }
}

// Whether this is `earlier` after an event. A block moves only if the event names it, it does move
// then unless its request is flagged, and it moves in only one request.
pub spec fn Ledger.has_advanced(
  self,
  earlier: Ledger,
  kind: Kind,
  range: Blocks,
  step: Step,
  now: Stamp,
) -> Bool {
  every line: Int {
    every block: Block {
      is_named =
        range.has(block) and earlier.is_at(line, block, PoolId { kind, stage: step.before })
      if @requests.journey(line, block) == earlier.requests.journey(line, block) {
        not is_named or earlier.requests.is_flagged(line)
      } else {
        is_named
          and @requests.has_stepped(earlier.requests, line, block, step, now)
          and every other: Int {
            other == line
              or @requests.journey(other, block) == earlier.requests.journey(other, block)
          }
      }
    }
  }
}

// Takes a step with each piece that `range` covers.
pub fn Ledger.advance(
  edit self,
  kind: Kind,
  range: Blocks,
  step: Step,
  now: Instant,
) -> List<Move> {
  claim @requests.keeps((old self).requests)
  claim @has_made(result, old self, step, now.stamp)
  claim @has_advanced(old self, kind, range, step, now.stamp)
  claim every block: Block {
    range.has(block) == any move in result { move.blocks.has(block) }
  }

  claim are_apart(result)
  claim every move in result { move.owner is none or move.entry_line is not none }
  claim every line: Int {
    every block: Block {
      if (old self).is_at(line, block, PoolId { kind, stage: step.before }) {
        every move in result { not move.blocks.has(block) or move.entry_line is not none }
      }
    }
  }

  from = PoolId { kind, stage: step.before }
  named = if step.before is :in_drive { @sends.take_named(kind, range) } else { none }
  shares = @pools.share_out(from, range, named)
  var moves = List<Move>()
  for index, share in shares {
    invariant @requests.keeps((old self).requests) and moves.size == index
    invariant every i in 0..index {
      moves[i].blocks == shares[i].blocks
        and moves[i].owner?.request == shares[i].entry?.owner?.request
        and moves[i].entry_line == shares[i].entry?.line
    }

    invariant @has_made(moves, old self, step, now.stamp)

    if share.entry is some(entry) {
      part = @isolate(from, entry, share.blocks)
      spec isolated = self
      @move(kind, part, step, now)

      // Just this share's blocks have moved. Saying so keeps the loop's proof quick.
      prove every line: Int {
        every block: Block {
          if part.owner?.request == line and share.blocks.has(block) {
            @requests.has_stepped(isolated.requests, line, block, step, now.stamp)
          } else {
            @requests.journey(line, block) == isolated.requests.journey(line, block)
          }
        }
      }

      moves.push(Move { blocks: share.blocks, owner: part.owner, entry_line: entry.line })
    } else {
      if step is :send {
        @add_stray(PoolId { kind, stage: :in_drive }, share.blocks, now.line)
      }

      moves.push(Move { blocks: share.blocks, owner: none, entry_line: none })
    }
  }

  prove every line: Int {
    every block: Block {
      if is_moved(moves, line, block) { range.has(block) and (old self).is_at(line, block, from) }
    }
  }

  prove every line: Int {
    every block: Block {
      if range.has(block)
          and (old self).is_at(line, block, from)
          and not (old self).requests.is_flagged(line) {
        is_moved(moves, line, block)
      }
    }
  } by {
    block_has_entry(old self, line, block, from)
  }

  if step is :send { @sends.add(now.line, kind, moves.map(move => move.blocks)) }
  if step.before is :in_drive and named is none { take_parts(edit @sends, kind, moves) }
  moves
}

fn take_parts(edit sent: Sends, kind: Kind, from_drive: [Move]) {
  for move in from_drive {
    if move.entry_line is some(line) { sent.take_part(line, kind, move.blocks) }
  }
}

fn Ledger.move(edit self, kind: Kind, entry: Entry, step: Step, now: Instant) {
  @pools.remove(PoolId { kind, stage: step.before }, entry)
  if entry.owner is some(id) { @requests.advance(id, step, now.stamp) }
  if step.after is :completed { return }

  // What's requeued gets its old turn back.
  line = if step is :requeue and entry.owner is some(id) { id.request } else { now.line }
  moved = Entry { blocks: entry.blocks, owner: entry.owner, line }
  enter(edit @requests, edit @pools, PoolId { kind, stage: step.after }, moved)
}

pub fn Ledger.take_finished(edit self, line: Int) -> Finished? {
  claim (result is not none) == (old self).requests.has_completed(line)
  claim if result is some(finished) {
    finished.facts.line == line
      and (old self).requests.is_report_of(finished)
      and @requests.work(line) is none
  }

  claim every other: Int {
    (other == line and result is not none) or @requests.is_as_before((old self).requests, other)
  }

  @requests.take_finished(line)
}

fn enter(edit open: Requests, edit places: Pools, into: PoolId, entry: Entry) {
  proved require has_rivals_flagged(places, open)
  claim has_rivals_flagged(places, open)
  claim open.keeps(old open) and every line: Int { open.get(line) == (old open).get(line) }
  claim every place: PoolId {
    every other: Entry {
      places.has(place, other)
        == ((old places).has(place, other) or (place == into and other == entry))
    }
  }

  // Any other rival has a block in common with one of these, and was flagged when they met.
  flag_together(edit open, entry.owner, places.rivals(into, entry.blocks))
  places.add(into, entry)
}

fn flag_together(edit open: Requests, owner: PieceId?, rivals: [Entry]) {
  claim open.keeps(old open) and every line: Int { open.get(line) == (old open).get(line) }
  claim every rival in rivals {
    is_flagged_or_stray(open, rival.owner) and is_flagged_or_stray(open, owner)
  }

  for rival in rivals {
    flag(edit open, owner, :same_blocks(rival.owner?.request))
    flag(edit open, rival.owner, :same_blocks(owner?.request))
  }
}

fn flag(edit open: Requests, piece: PieceId?, ambiguity: Ambiguity) {
  if piece is some(id) { open.note(id.request, :ambiguous(ambiguity)) }
}
