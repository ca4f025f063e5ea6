// Where each block of one device's unfinished requests is.
//
// Each piece that hasn't completed is in the host's pool or the drive's. An event takes its blocks
// from one pool and puts them in the other. That's a guess only if two pieces in one pool have a
// block in common, so both are flagged as soon as they do.
import ./blocks { Block, Blocks }
import ./journey { Step }
import ./nanos { Nanos }
import ./outcome { Ambiguity, Facts, Finished }
import ./pool { Entry, PieceId }
import ./pools { PoolId, Pools }
import ./requests { Note, Requests }
import ./trace { Kind }

// An event's place in the trace.
pub data Instant { line: Int, time: Nanos }

pub type Ledger { pub readonly requests: Requests, pub readonly pools: Pools }

pub fn Ledger.new() -> Ledger { Ledger { requests: Requests.new(), pools: Pools.new() } }

pub fn Ledger.queue(edit self, take facts: Facts, now: Nanos) {
  :blocks(kind, range) = facts.work else panic("flush requests are followed apart")
  entry = Entry {
    blocks: range,
    owner: PieceId { request: facts.line, index: 0 },
    line: facts.line,
  }

  @requests.add(facts, now)
  enter(edit @requests, edit @pools, PoolId { kind, stage: :waiting }, entry)
}

// Adds blocks whose request isn't in the trace.
pub fn Ledger.add_stray(edit self, into: PoolId, range: Blocks, line: Int) {
  enter(edit @requests, edit @pools, into, Entry { blocks: range, owner: none, line })
}

pub fn Ledger.note(edit self, line: Int, note: Note) { @requests.note(line, note) }

// Flags a waiting entry that `line` has completed, and has it take its turn last.
pub fn Ledger.doubt(edit self, host: PoolId, entry: Entry, line: Int) {
  @pools.remove(host, entry)
  @pools.add(host, Entry { ..entry, is_doubted: true })
  flag(edit @requests, entry.owner, :completed_unsent(line))
}

// Cuts an entry at each end of `wanted`, and returns the entry that has just those blocks.
pub fn Ledger.isolate(edit self, place: PoolId, entry: Entry, wanted: Blocks) -> Entry {
  require entry.blocks.contains(wanted)

  var part = entry
  if part.blocks.start < wanted.start { part = @cut(place, part, wanted.start).1 }
  if wanted.end < part.blocks.end { part = @cut(place, part, wanted.end).0 }
  part
}

fn Ledger.cut(edit self, place: PoolId, entry: Entry, at: Block) -> (Entry, Entry) {
  @pools.remove(place, entry)
  front = Entry { ..entry, blocks: Blocks { start: entry.blocks.start, end: at } }
  var back = Entry { ..entry, blocks: Blocks { start: at, end: entry.blocks.end } }
  if entry.owner is some(id) { back.owner = @requests.cut(id, at) }
  @pools.add(place, front)
  @pools.add(place, back)
  (front, back)
}

// A part of an event's range. It has the line of the entry that it was taken from, if any.
pub data Move { blocks: Blocks, owner: PieceId?, entry_line: Int? }

// Takes a step with each piece that `range` covers.
pub fn Ledger.advance(
  edit self,
  kind: Kind,
  range: Blocks,
  step: Step,
  now: Instant,
) -> List<Move> {
  from = PoolId { kind, stage: step.before }
  shares = @pools.share_out(from, range)
  var moves = List<Move>()
  for share in shares {
    if share.entry is some(entry) {
      part = @isolate(from, entry, share.blocks)
      @move(kind, part, step, now)
      moves.push(Move { blocks: share.blocks, owner: part.owner, entry_line: entry.line })
    } else {
      if step is :send {
        @add_stray(PoolId { kind, stage: :in_drive }, share.blocks, now.line)
      }

      moves.push(Move { blocks: share.blocks, owner: none, entry_line: none })
    }
  }

  moves
}

fn Ledger.move(edit self, kind: Kind, entry: Entry, step: Step, now: Instant) {
  @pools.remove(PoolId { kind, stage: step.before }, entry)
  if entry.owner is some(id) { @requests.advance(id, step, now.time) }
  if step is :complete { return }

  // What's requeued gets its old turn back.
  line = if step is :requeue and entry.owner is some(id) { id.request } else { now.line }
  moved = Entry { blocks: entry.blocks, owner: entry.owner, line }
  enter(edit @requests, edit @pools, PoolId { kind, stage: step.after }, moved)
}

pub fn Ledger.take_finished(edit self, line: Int) -> Finished? { @requests.take_finished(line) }

fn enter(edit open: Requests, edit places: Pools, into: PoolId, entry: Entry) {
  // Pieces that are hidden behind a rival with the same blocks were flagged when they joined it.
  rivals = places.overlapping(into, entry.blocks)
  for rival in rivals {
    flag(edit open, entry.owner, :same_blocks(rival.owner?.request))
    flag(edit open, rival.owner, :same_blocks(entry.owner?.request))
  }

  places.add(into, entry)
}

fn flag(edit open: Requests, piece: PieceId?, ambiguity: Ambiguity) {
  if piece is some(id) { open.note(id.request, :ambiguous(ambiguity)) }
}
