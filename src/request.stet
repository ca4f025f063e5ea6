// An original request, and the pieces that it has been cut into.
import ./blocks { Block, Blocks }
import ./journey { Journey, Step }
import ./nanos { Stamp }

pub data Piece { blocks: Blocks, journey: Journey }

// Pieces are only ever added at the end, so that a piece's index goes on naming it.
pub type Request {
  pub readonly blocks: Blocks,
  pub readonly pieces: List<Piece>,
  open_pieces: Size,
}
  // No block is lost, invented or held twice.
  claim every block in @blocks.start..@blocks.end {
    any piece in @pieces { piece.blocks.has(block) }
  }
  claim every piece in @pieces { @blocks.contains(piece.blocks) }
  claim every i in 0..@pieces.size {
    every j in 0..i { not @pieces[i].blocks.overlaps(@pieces[j].blocks) }
  }
  claim @open_pieces == @pieces.count(piece => piece.journey.stage is not :completed)

pub spec fn Request.index_of(self, block: Block) -> Int? {
  claim (result is not none) == @blocks.has(block)
  claim if result is some(index) {
    0 <= index < @pieces.size and @pieces[index].blocks.has(block)
  }

  claim every index, piece in @pieces {
    if piece.blocks.has(block) { result == index }
  }

  @pieces.find_where(piece => piece.blocks.has(block))
}

// What has happened to one of its blocks, whichever piece that's in.
pub spec fn Request.journey_of(self, block: Block) -> Journey? {
  @pieces[try @index_of(block)].journey
}

pub fn Request.new(blocks: Blocks, queued: Stamp) -> Request {
  claim result.blocks == blocks
  claim result.pieces == [Piece { blocks, journey: Journey.new(queued) }]

  Request { blocks, pieces: [Piece { blocks, journey: Journey.new(queued) }], open_pieces: 1 }
}

// Leaves the blocks ahead of `at` in the piece, and returns the index of a new piece with the rest.
pub fn Request.cut(edit self, index: Size, at: Block) -> Size {
  require index < @pieces.size
  require @pieces[index].blocks.start < at < @pieces[index].blocks.end
  require @pieces[index].journey.stage is not :completed
  claim @blocks == old @blocks and result == (old @pieces).size and @pieces.size == result + 1
  claim @pieces[index].blocks.end == at and @pieces[result].blocks.start == at

  // Both halves keep their history, and no other piece changes.
  claim @pieces[index].journey == (old @pieces)[index].journey
  claim @pieces[result].journey == (old @pieces)[index].journey
  claim every other in 0..result { other == index or @pieces[other] == (old @pieces)[other] }
  claim @pieces[index].blocks.start == (old @pieces)[index].blocks.start
  claim @pieces[result].blocks.end == (old @pieces)[index].blocks.end
  claim every block: Block { @journey_of(block) == (old self).journey_of(block) }

  Piece { blocks, journey } = copy @pieces[index]
  @pieces[index] = Piece { blocks: Blocks { start: blocks.start, end: at }, journey }
  @pieces.push(Piece { blocks: Blocks { start: at, end: blocks.end }, journey })
  @open_pieces += 1
  @pieces.size - 1
}

pub fn Request.advance(edit self, index: Size, step: Step, now: Stamp) {
  require index < @pieces.size
  require @pieces[index].journey.stage == step.before,
    now.may_follow(@pieces[index].journey.stamp())
  claim @blocks == old @blocks and @pieces.size == (old @pieces).size
  claim @pieces[index].blocks == (old @pieces)[index].blocks
  claim every other in 0..@pieces.size { other == index or @pieces[other] == (old @pieces)[other] }
  claim @pieces[index].journey.follows((old @pieces)[index].journey, step, now)
  claim every block: Block {
    @journey_of(block)
      == if @pieces[index].blocks.has(block) {
        some(@pieces[index].journey)
      } else {
        (old self).journey_of(block)
      }
  }

  var piece = @pieces[index]
  piece.journey.advance(step, now)
  @pieces[index] = piece
  if step.after is :completed { @open_pieces -= 1 }
}

spec fn Request.has_completed(self, block: Int) -> Bool {
  any piece in @pieces {
    piece.blocks.has(block) and piece.journey.stage is :completed
  }
}

// Returns the piece that the request was waiting for last, or none while it's unfinished. Of pieces
// that completed together, that's the one that was sent last, so that the drive isn't blamed for
// time that any of them spent in the host. After that it's the one that was requeued for longest.
pub fn Request.last_piece(self) -> Piece? {
  // A request finishes when every one of its blocks has completed, and no sooner.
  claim (result is not none) == every block in @blocks.start..@blocks.end { @has_completed(block) }
  claim if result is some(last) {
    @pieces.has(last) and every piece in @pieces {
      piece.journey.latest < last.journey.latest
        or (piece.journey.latest == last.journey.latest and piece.journey.sent <= last.journey.sent)
    }
  }

  if @open_pieces > 0 {
    // The first block of an open piece is in no other piece, so it hasn't completed.
    spec open = @pieces.first_where(piece => piece.journey.stage is not :completed) else @pieces[0]
    spec block = open.blocks.start
    prove @blocks.has(block) and not @has_completed(block)
    return none
  }

  @pieces.max_by(piece => (piece.journey.latest, piece.journey.sent, piece.journey.requeued))
}

test "a request waits for its last block" {
  var request = Request.new(Blocks { start: 0, end: 16 }, Stamp { time: 0 })
  back = request.cut(0, 15)
  request.advance(0, :send, Stamp { time: 1 })
  request.advance(0, :complete, Stamp { time: 50 })
  request.advance(back, :send, Stamp { time: 60 })
  expect request.last_piece() is none

  request.advance(back, :complete, Stamp { time: 61 })
  expect request.last_piece() is some(last) and last.blocks == Blocks { start: 15, end: 16 }
}

test "of pieces that complete together, the one that was sent last speaks for the request" {
  var request = Request.new(Blocks { start: 0, end: 16 }, Stamp { time: 0 })
  _ = request.cut(0, 8)
  early = each(0, 1)
  request.advance(early, :send, Stamp { time: 1 })
  request.advance(1 - early, :send, Stamp { time: 40 })
  for index in 0..2 { request.advance(index, :complete, Stamp { time: 50 }) }
  expect request.last_piece() is some(last) and last.journey.timing().drive() == 10
}

test "of pieces that were sent together, the one that was requeued speaks for the request" {
  var request = Request.new(Blocks { start: 0, end: 16 }, Stamp { time: 0 })
  _ = request.cut(0, 8)
  bounced = each(0, 1)
  request.advance(bounced, :send, Stamp { time: 1 })
  request.advance(bounced, :requeue, Stamp { time: 31 })
  for index in 0..2 { request.advance(index, :send, Stamp { time: 40 }) }
  for index in 0..2 { request.advance(index, :complete, Stamp { time: 50 }) }
  expect request.last_piece() is some(last) and last.journey.requeued == 30
}
