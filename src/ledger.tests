import random

// What a send still has in the drive, by the ledger's own account of where each block went.
data Sent { line: Int, kind: Kind, pieces: List<Blocks> }

fn blocks_of(pieces: [Blocks]) -> List<Int> {
  pieces.flat_map(piece => List.filled_by(piece.count(), i => piece.start + i))
}

fn without(piece: Blocks, gone: Blocks) -> List<Blocks> {
  [(piece.start, min(piece.end, gone.start)), (max(piece.start, gone.end), piece.end)]
    .filter(((start, end)) => start < end)
    .map(((start, end)) => Blocks { start, end })
}

// Brings `range` back from the drive, and checks whose it was taken to be.
fn come_back(
  edit book: Ledger,
  edit sends: List<Sent>,
  kind: Kind,
  range: Blocks,
  step: Step,
  now: Instant,
) {
  named = sends.filter(send => send.kind == kind and blocks_of(send.pieces) == blocks_of([range]))
  guess = book.pools.share_out(PoolId { kind, stage: :in_drive }, range)
  moves = book.advance(kind, range, step, now)
  taken = moves.map(move => (move.blocks, move.entry_line))
  if named.min_by(send => (send.pieces != [range], send.line)) is some(send) {
    expect taken == send.pieces.map(piece => (piece, some(send.line)))
  } else {
    expect taken == guess.map(share => (share.blocks, share.entry?.line))
  }

  for move in moves {
    edit send = sends.first_where(each => each.line == move.entry_line) else continue
    send.pieces = send.pieces.flat_map(piece => without(piece, move.blocks))
  }
}

test "whatever came before, an event that names just what a send has left takes all of one" {
  for seed in 0..500 {
    var rng = random.new(seed), book = Ledger.new(), sends = List<Sent>()
    for line in 1..=80 {
      now = Instant { line, stamp: Stamp { time: line } }
      kind = [Kind.read, :write, :write][rng.below(3)]
      start = rng.below(5)
      range = Blocks { start, end: start + 1 + rng.below(4) }
      match rng.below(6) {
        0 | 1 => book.queue(Facts { line, work: :blocks(kind, range), process: "" }, now.stamp)
        2 | 3 => {
          pieces = book.advance(kind, range, :send, now).map(move => move.blocks)
          sends.push(Sent { line, kind, pieces })
        }
        4 => come_back(edit book, edit sends, kind, range, :requeue, now)
        else => come_back(edit book, edit sends, kind, range, :complete, now)
      }
    }
  }
}
