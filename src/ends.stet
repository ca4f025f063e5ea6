// Keeps a forced request open until each of its sends has ended.
//
// Where a drive can't force a write to the medium, the host sends a plain write and then a flush.
// So a send isn't over when its blocks complete, but at a later event, its end. That names only one
// block: where the send starts, or if it completed in parts, where any of those does.
//
// A forced flush request is the same, except that its one send is its first flush.
import sorted { SortedMap }
import ./blocks { Block }
import ./journey { Timing }
import ./nanos { Stamp }
import ./outcome { Facts, Failure, Finished, Unfinished }

// A request for nothing but a flush has no blocks, and this is what its end names.
pub const flush_request_start = 0

// A send of blocks has one end, however many writes share it. But a flush counts as a send of each
// request that it serves, and those take their ends in turn.
pub data SendId { line: Int, turn: Size = 0 }

SendId is Ordered

// A send whose end is still to come. A request is listed once for each of its parts.
data OpenSend { starts: List<Block> = [], requests: List<Int> = [], is_guessed: Bool = false }

// What the ends have shown so far of a forced write or a forced flush request.
data Forced {
  open_parts: Size = 0,
  ended: Stamp = Stamp { time: 0 },  // The time of its latest end.
  error: Failure? = none,
  is_guessed: Bool = false,
  held: Finished? = none,  // None until its blocks, or its first flush, have completed.
}

// Adds what a request's ends have shown to what its sends did.
fn Forced.finish(self, take request: Finished) -> Finished {
  // The wait for an end is never the drive's time.
  claim result.timing.drive() == (old request).timing.drive()

  // It keeps its flag, and no time changes but its finish, and the time full until then.
  spec was = (old request).timing
  claim result.timing == Timing {
    ..was,
    finished: max(was.finished, @ended.time),
    queue_full: result.timing.queue_full,
  }

  claim result.timing.queue_full
    == was.queue_full
      + if @ended.time > was.finished { @ended.full - (old request).full_by_finish } else { 0 }
  claim if (old request).facts.ambiguity is not none or @is_guessed {
    result.facts.ambiguity is not none
  }

  if @ended.time > request.timing.finished {
    queue_full = request.timing.queue_full + (@ended.full - request.full_by_finish)
    request.timing = Timing { ..request.timing, finished: @ended.time, queue_full }
    request.full_by_finish = @ended.full
  }

  @amend(edit request.facts)
  request
}

fn Forced.amend(self, edit facts: Facts) {
  claim if (old facts).ambiguity is not none or @is_guessed { facts.ambiguity is not none }

  // An end's error replaces that of any blocks, unless they failed in the host after it.
  if @error is some(error) {
    has_failed_since = facts.error is some(own) and own.is_in_host and own.line > error.line
    if not has_failed_since { facts.error = error }
  }

  // A shared send's end may have named another request's part, and so have been missed.
  if @is_guessed or (facts.is_merged and @open_parts > 0) { facts.flag(:which_flush) }
}

// Ends that no request waits for, which will follow the completion on `line` with no flush between.
data Due { count: Size, line: Int }

// Requests are named by their lines.
pub type Ends {
  sends: Map<SendId, OpenSend> = Map(),
  by_start: SortedMap<(Int, SendId), ()> = SortedMap.new(),  // Each start of each send.
  requeued: Map<Block, SendId> = Map(),  // Those partly done, by where the rest starts.
  forced: Map<Int, Forced> = Map(),
  due: Map<Block, Due> = Map(),
  failed: Map<Block, Int> = Map(),  // How many writes failed in the host there, and haven't ended.
  has_guessed: Bool = false,        // About work that involves a flush, which may then not be over.
  last_flush: Int = 0,              // The line that sent the latest flush to complete.
  doubted: Set<Block> = Set(),      // Where an end may come that nothing is waiting for.
}

pub fn Ends.new() -> Ends { Ends {} }

// Notes that a part of a send, which begins at `start`, has completed some of a forced request.
pub fn Ends.expect_after_flush(edit self, start: Block, send: SendId, request: Int) {
  if @requeued.swap_remove(start) is some(earlier) { @resume(earlier, send) }

  @forced.get_or_insert(request, Forced {}).open_parts += 1
  edit open = @sends.get_or_insert(send, OpenSend {})
  open.requests.push(request)
  if open.starts.last() == start { return }

  open.starts.push(start)
  rival = @oldest_at(start)
  @mark_guessed(rival)
  if rival is not none or @doubted.has(start) { @mark_guessed(send) }
  _ = @by_start.put((start, send), ())
}

pub fn Ends.note_requeue(edit self, start: Block, send: SendId) {
  if @sends.has(send) { @requeued[start] = send }
}

// If what failed in the host was the rest of a send, a later send of those blocks is another's.
pub fn Ends.note_failure(edit self, start: Block) { @requeued.swap_remove(start) }

// The rest of a send has been sent again, and one end will do for both.
fn Ends.resume(edit self, earlier: SendId, later: SendId) {
  if not @sends.has(earlier) or @sends.has(later) { return }

  var send = @take_send(earlier)
  send.starts.truncate(1)
  _ = @by_start.put((send.starts[0], later), ())
  @sends[later] = send
}

fn Ends.take_send(edit self, id: SendId) -> OpenSend {
  send = @sends.swap_remove(id) else panic("only a send that's open is taken")
  for start in send.starts { _ = @by_start.remove((start, id)) }
  send
}

// Other work that involved a flush has an end too, though it has finished already.
pub fn Ends.expect_at_once(edit self, start: Block, line: Int) {
  @due[start] = Due { count: (@due.get(start)?.count else 0) + 1, line }
}

// A write that has failed in the host may have an end too, which repeats the error.
pub fn Ends.expect_error(edit self, start: Block) { @failed.increment(start) }

// Notes that if a guess was wrong, an end that nothing is waiting for may name `start`.
pub fn Ends.doubt(edit self, start: Block) {
  @mark_guessed(@oldest_at(start))
  @doubted.add(start)
}

// A flush that's ambiguous or unmatched may have served any number of flush requests.
pub fn Ends.note_unknown_flush(edit self) { @doubt(flush_request_start) }

pub fn Ends.note_flush(edit self, sent_on_line: Int) { @last_flush = sent_on_line }

// Takes out those that wait for an end, of the requests whose blocks or flush an event has
// completed. So the ends that follow from that event have to be expected first.
pub fn Ends.hold_back(edit self, edit completed: List<Finished>) {
  if completed.any(each => each.facts.involves_flush() and each.facts.ambiguity is not none) {
    @has_guessed = true
  }

  if @forced.is_empty() { return }

  for request in replace(edit completed, []) {
    if @release_or_hold(request) is some(finished) { completed.push(finished) }
  }
}

fn Ends.release_or_hold(edit self, take request: Finished) -> Finished? {
  line = request.facts.line
  edit forced = @forced.get(line) else return request
  forced.held = request
  @release_if_over(line)
}

// Whether work that has been through the drive may be waiting for a flush.
pub fn Ends.may_need_flush(self) -> Bool { @sends.size > 0 or @has_guessed }

// Whose an end was. A send's comes with the requests that it finishes.
pub type Ending = of_send(List<Finished>) | of_other_work | of_failed_write | of_nothing

pub fn Ends.end(edit self, start: Block, error: Failure?, now: Stamp) -> Ending {
  oldest = @oldest_at(start)
  if error is not none and @failed.get(start) is some(count) {
    if count == 1 { @failed.swap_remove(start) } else { @failed[start] -= 1 }
    @mark_guessed(oldest)
    return :of_failed_write
  }

  if @due.get(start) is some(due) {
    @mark_guessed(oldest)

    // One that was due a whole flush ago may not be traced, so a send's turn comes first.
    if oldest is none or due.line > @last_flush {
      if due.count == 1 { @due.swap_remove(start) } else { @due[start].count -= 1 }
      return :of_other_work
    }
  }

  id = oldest else return :of_nothing
  send = @take_send(id)
  if send.is_guessed { @has_guessed = true }
  for other in send.starts {
    if send.is_guessed and other != start { @doubt(other) }
  }

  var released = List<Finished>()
  for line in send.requests {
    edit forced = @forced[line]
    forced.open_parts -= 1
    forced.ended = now
    if error is not none { forced.error = error }
    if send.is_guessed { forced.is_guessed = true }
    if @release_if_over(line) is some(request) { released.push(request) }
  }

  :of_send(released)
}

// Returns the requests whose blocks haven't all completed, which are `in_flight`, and the forced
// ones that lack an end, each with what its ends so far have shown.
pub fn Ends.unfinished(self, take in_flight: List<Unfinished>) -> List<Unfinished> {
  var by_line = @forced
  for _, send in @sends {
    for line in send.requests {
      if send.is_guessed { by_line[line].is_guessed = true }
    }
  }

  var all = in_flight
  for _, forced in by_line {
    Finished { facts, timing, .. } = forced.held else continue
    all.push(Unfinished {
      facts,
      queued: timing.queued,
      in_host: 0,
      in_drive: 0,
      lacks_only_end: true,
    })
  }

  for edit request in all {
    if by_line.get(request.facts.line) is some(forced) { forced.amend(edit request.facts) }
  }

  all
}

fn Ends.release_if_over(edit self, line: Int) -> Finished? {
  edit forced = @forced[line]
  if forced.open_parts > 0 { return none }

  held = try forced.held.take()
  request = forced.finish(held)
  @forced.swap_remove(line)
  request
}

fn Ends.oldest_at(self, start: Block) -> SendId? {
  (first_start, send) = (try @by_start.iter().at_least((start, SendId { line: 0 })).first()).key
  if first_start == start { send } else { none }
}

// Notes that a send, if there is one, has a rival for its end. Marking the oldest at a block is
// enough, since any others there were marked when they met it.
fn Ends.mark_guessed(edit self, send: SendId?) {
  if send is some(id) { @sends[id].is_guessed = true }
}
