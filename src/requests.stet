// One device's unfinished requests, each of which is named by the line that queued it.
import ./blocks { Block }
import ./journey { Stage, Step }
import ./nanos { Nanos }
import ./outcome { Ambiguity, Facts, Finished, Pieces, Unfinished }
import ./pool { PieceId }
import ./request { Piece, Request }

type Tracked { facts: Facts, request: Request }

pub type Requests { by_line: Map<Int, Tracked> }

pub fn Requests.new() -> Requests { Requests { by_line: Map() } }

pub fn Requests.facts(self, line: Int) -> read Facts { @by_line[line].facts }

pub fn Requests.add(edit self, take facts: Facts, queued: Nanos) {
  :blocks(_, range) = facts.work else panic("flush requests are followed apart")
  line = facts.line
  if @by_line.put(line, Tracked { facts, request: Request.new(range, queued) }) is not none {
    panic("a line queues only one request")
  }
}

pub type Note = merged | requeued | failed(error: Int) | ambiguous(Ambiguity)

pub fn Requests.note(edit self, line: Int, note: Note) {
  edit facts = @by_line[line].facts
  match note {
    :merged => facts.is_merged = true
    :requeued => facts.requeues += 1
    :failed(error) => facts.error = error
    :ambiguous(ambiguity) => facts.flag(ambiguity)
  }
}

// Returns the piece that begins at `at`.
pub fn Requests.cut(edit self, id: PieceId, at: Block) -> PieceId {
  PieceId { ..id, index: @by_line[id.request].request.cut(id.index, at) }
}

pub fn Requests.advance(edit self, id: PieceId, step: Step, now: Nanos) {
  @by_line[id.request].request.advance(id.index, step, now)
}

// Removes and returns a request if it has finished.
pub fn Requests.take_finished(edit self, line: Int) -> Finished? {
  last = try @by_line[line].request.last_piece()
  Tracked { facts, request } = @by_line.swap_remove(line) else panic("it was just found")
  Finished { facts, timing: last.journey.timing(), pieces: pieces_of(request, last) }
}

pub fn Requests.unfinished(self) -> List<Unfinished> {
  @by_line.map((_, tracked) => Unfinished {
    facts: tracked.facts,
    queued: tracked.request.pieces[0].journey.queued,
    in_host: blocks_in(tracked.request, :waiting),
    in_drive: blocks_in(tracked.request, :in_drive),
  })
}

fn blocks_in(request: Request, stage: Stage) -> Int {
  request.pieces.sum(piece => if piece.journey.stage == stage { piece.blocks.count() } else { 0 })
}

fn pieces_of(finished: Request, last: Piece) -> Pieces? {
  if finished.pieces.size == 1 { return none }

  slowest = finished.pieces.max_by(piece => piece.journey.timing().drive())
    else panic("a request has pieces")
  Pieces {
    count: finished.pieces.size,
    last: last.blocks,
    slowest: slowest.blocks,
    slowest_in_drive: slowest.journey.timing().drive(),
  }
}
