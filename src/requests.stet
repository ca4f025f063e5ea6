// One device's unfinished requests, each of which is named by the line that queued it.
import ./blocks { Block }
import ./journey { Journey, Stage, Step }
import ./nanos { Stamp }
import ./outcome { Ambiguity, Facts, Failure, Finished, Pieces, Unfinished, Work }
import ./pool { PieceId }
import ./request { Piece, Request }
import ./trace { Kind }

type Tracked { facts: Facts, request: Request }

pub type Requests {
  by_line: Map<Int, Tracked>,
  pub readonly with_flushes: Int = 0,  // How many of them involve a flush.
}
  claim every line, tracked in @by_line {
    tracked.facts.line == line
      and tracked.facts.work is :blocks(_, range)
      and range == tracked.request.blocks
  }

pub spec fn Requests.get(self, line: Int) -> Request? { @by_line.get(line)?.request }

pub spec fn Requests.work(self, line: Int) -> Work? { @by_line.get(line)?.facts.work }

pub spec fn Requests.is_flagged(self, line: Int) -> Bool {
  @by_line.get(line) is some(tracked) and tracked.facts.ambiguity is not none
}

pub spec fn Requests.kind(self, line: Int) -> Kind? {
  if @work(line) is some(:blocks(kind, _)) { kind } else { none }
}

pub spec fn Requests.piece(self, id: PieceId) -> Piece? {
  (try @get(id.request)).pieces.get(id.index)
}

pub spec fn Requests.journey(self, line: Int, block: Block) -> Journey? {
  (try @get(line)).journey_of(block)
}

// Whether these are the same requests as `earlier`, and none has lost its flag.
pub spec fn Requests.keeps(self, earlier: Requests) -> Bool {
  (every line: Int { @work(line) == earlier.work(line) }) and every line: Int {
    if earlier.is_flagged(line) { @is_flagged(line) }
  }
}

pub spec fn Requests.has_stepped(
  self,
  earlier: Requests,
  line: Int,
  block: Block,
  step: Step,
  now: Stamp,
) -> Bool {
  earlier.journey(line, block) is some(was)
    and @journey(line, block) is some(journey)
    and journey.follows(was, step, now)
}

// Whether a request, or the lack of one, has changed in nothing but its notes.
pub spec fn Requests.is_as_before(self, earlier: Requests, line: Int) -> Bool {
  @work(line) == earlier.work(line)
    and (@is_flagged(line) or not earlier.is_flagged(line))
    and every block: Block { @journey(line, block) == earlier.journey(line, block) }
}

pub spec fn Requests.is_just_queued(self, line: Int, work: Work, now: Stamp) -> Bool {
  @work(line) == work and work is :blocks(_, range) and every block: Block {
    @journey(line, block) == if range.has(block) { some(Journey.new(now)) } else { none }
  }
}

pub spec fn Requests.has_completed(self, line: Int) -> Bool {
  @work(line) is some(:blocks(_, range)) and every block: Block {
    if range.has(block) {
      @journey(line, block) is some(journey) and journey.stage is :completed
    }
  }
}

pub fn Requests.new() -> Requests {
  claim every line: Int { result.get(line) is none }

  Requests { by_line: Map() }
}

pub fn Requests.facts(self, line: Int) -> read Facts { @by_line[line].facts }

pub fn Requests.add(edit self, take facts: Facts, queued: Stamp) {
  claim (old self).get(old facts.line) is none and @work(old facts.line) == old facts.work
  claim old facts.work is :blocks(_, range)
    and @get(old facts.line) is some(request)
    and request.pieces == [Piece { blocks: range, journey: Journey.new(queued) }]
  claim every other: Int {
    if other != old facts.line {
      @get(other) == (old self).get(other)
        and @work(other) == (old self).work(other)
        and @is_flagged(other) == (old self).is_flagged(other)
    }
  }

  :blocks(_, range) = facts.work else panic("flush requests are followed apart")
  line = facts.line
  if facts.involves_flush() { @with_flushes += 1 }
  if @by_line.put(line, Tracked { facts, request: Request.new(range, queued) }) is not none {
    panic("a line queues only one request")
  }
}

pub type Note = merged | requeued | failed(error: Failure) | ambiguous(Ambiguity)

pub fn Requests.note(edit self, line: Int, note: Note) {
  claim @keeps(old self) and every other: Int { @get(other) == (old self).get(other) }
  claim if note is :ambiguous(_) { @is_flagged(line) }

  edit facts = @by_line[line].facts
  match note {
    :merged => facts.is_merged = true
    :requeued => facts.requeues += 1
    :failed(error) => facts.error = error
    :ambiguous(ambiguity) => facts.flag(ambiguity)
  }
}

// Returns the piece that begins at `at`.
pub fn Requests.cut(edit self, id: PieceId, at: Block) -> PieceId {
  claim @keeps(old self) and result.request == id.request and (old self).piece(result) is none
  claim (old self).piece(id) is some(whole)
    and @piece(id) is some(front)
    and @piece(result) is some(back)
    and front.journey == whole.journey
    and back.journey == whole.journey
    and front.blocks.start == whole.blocks.start
    and front.blocks.end == at
    and back.blocks.start == at
    and back.blocks.end == whole.blocks.end
  claim every other: PieceId {
    other == id or other == result or @piece(other) == (old self).piece(other)
  }

  claim every line: Int {
    every block: Block { @journey(line, block) == (old self).journey(line, block) }
  }

  PieceId { ..id, index: @by_line[id.request].request.cut(id.index, at) }
}

pub fn Requests.advance(edit self, id: PieceId, step: Step, now: Stamp) {
  claim @keeps(old self)
  claim (old self).piece(id) is some(earlier)
    and @piece(id) is some(piece)
    and piece.blocks == earlier.blocks
    and piece.journey.follows(earlier.journey, step, now)
  claim every other: PieceId { other == id or @piece(other) == (old self).piece(other) }
  claim every line: Int {
    every block: Block {
      if line == id.request and (old self).piece(id) is some(piece) and piece.blocks.has(block) {
        @has_stepped(old self, line, block, step, now)
      } else {
        @journey(line, block) == (old self).journey(line, block)
      }
    }
  }

  @by_line[id.request].request.advance(id.index, step, now)
}

// Whether `finished` has a request's blocks and its flag, and the times of a block that completed
// last.
pub spec fn Requests.is_report_of(self, finished: Finished) -> Bool {
  line = finished.facts.line
  timing = finished.timing
  @work(line) == finished.facts.work
    and timing.finished == timing.completed
    and (finished.facts.ambiguity is not none or not @is_flagged(line))
    and (any block: Block {
      @journey(line, block) is some(last)
        and last.queued == timing.queued
        and last.sent == timing.sent
        and last.latest == timing.completed
        and last.requeued == timing.requeued
        and last.queue_full == timing.queue_full
        and last.full_by_latest == finished.full_by_finish
    })
    and every block: Block {
      if @journey(line, block) is some(journey) { journey.latest <= timing.completed }
    }
}

// Removes and returns a request if it has finished.
pub fn Requests.take_finished(edit self, line: Int) -> Finished? {
  claim (result is not none) == (old self).has_completed(line)
  claim if result is some(finished) {
    finished.facts.line == line
      and (old self).is_report_of(finished)
      and @get(line) is none
      and @work(line) is none
  } else {
    identical(self, old self)
  }

  claim if result?.facts.ambiguity is not none { (old self).is_flagged(line) }
  claim if result is not none {
    every id: PieceId {
      if id.request == line and (old self).piece(id) is some(piece) {
        piece.journey.stage is :completed
      }
    }
  }

  claim every other: Int {
    if other != line {
      @get(other) == (old self).get(other)
        and @work(other) == (old self).work(other)
        and @is_flagged(other) == (old self).is_flagged(other)
    }
  }

  last = try @by_line[line].request.last_piece()
  prove @journey(line, last.blocks.start) == last.journey
  Tracked { facts, request } = @by_line.swap_remove(line) else panic("it was just found")
  if facts.involves_flush() { @with_flushes -= 1 }
  Finished.of(facts, last.journey, pieces_of(request, last))
}

pub fn Requests.unfinished(self) -> List<Unfinished> {
  @by_line.map((_, tracked) => Unfinished {
    facts: tracked.facts,
    queued: tracked.request.pieces[0].journey.queued,
    in_host: blocks_in(tracked.request, :waiting),
    in_drive: blocks_in(tracked.request, :in_drive),
  })
}

fn blocks_in(request: Request, stage: Stage) -> Int {
  request.pieces.sum(piece => if piece.journey.stage == stage { piece.blocks.count() } else { 0 })
}

fn pieces_of(finished: Request, last: Piece) -> Pieces? {
  if finished.pieces.size == 1 { return none }

  slowest = finished.pieces.max_by(piece => piece.journey.timing().drive())
    else panic("a request has pieces")
  Pieces {
    count: finished.pieces.size,
    last: last.blocks,
    slowest: slowest.blocks,
    slowest_in_drive: slowest.journey.timing().drive(),
  }
}
