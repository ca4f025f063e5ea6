// Keeps a forced write open until each of its sends has ended.
//
// Where a drive can't force a write to the medium, the host sends a plain write and then a flush.
// So a send isn't over when its blocks complete, but at a later event, its end. That names only one
// block: where the send starts, or if it completed in parts, where any of those does.
import sorted { SortedMap }
import ./blocks { Block }
import ./journey { Timing }
import ./nanos { Nanos }
import ./outcome { Finished }

// A write is listed once for each of its parts.
data Send { starts: List<Block> = [], writes: List<Int> = [], is_guessed: Bool = false }

data Write {
  open_parts: Size = 0,
  ended: Nanos = 0,  // The time of its latest end.
  error: Int? = none,
  is_guessed: Bool = false,
  held: Finished? = none,  // None until all of its blocks have completed.
}

// Adds what a write's ends have shown to what its blocks did.
fn Write.finish(self, take request: Finished) -> Finished {
  // The wait for an end is never the drive's time.
  claim result.timing.drive() == (old request).timing.drive()

  request.timing = Timing { ..request.timing, finished: max(request.timing.finished, @ended) }
  if @error is some(error) { request.facts.error = error }
  if @is_guessed { request.facts.flag(:which_flush) }
  request
}

// Ends that will follow the completion on `line` with no flush between, and are no forced write's.
data Due { count: Size, line: Int }

// Sends and writes are named by their lines.
pub type Ends {
  sends: Map<Int, Send> = Map(),
  by_start: SortedMap<(Int, Int), ()> = SortedMap.new(),  // Each start of each send, and the send.
  writes: Map<Int, Write> = Map(),
  due: Map<Block, Due> = Map(),
  doubted: Set<Block> = Set(),  // Starts of sends that were only guessed to have ended.
}

pub fn Ends.new() -> Ends { Ends {} }

// Notes that a part of a send, which begins at `start`, has completed some of a forced write.
pub fn Ends.expect_after_flush(edit self, start: Block, send: Int, write: Int) {
  is_new_start = @sends.get_or_insert(send, Send {}).starts.last() != start
  if is_new_start {
    if @guess_at(start) or @doubted.has(start) { @sends[send].is_guessed = true }
    @sends[send].starts.push(start)
    _ = @by_start.put((start, send), ())
  }

  @sends[send].writes.push(write)
  @writes.get_or_insert(write, Write {}).open_parts += 1
}

// Other work that involved a flush has an end too, though it has finished already.
pub fn Ends.expect_at_once(edit self, start: Block, line: Int) {
  @due[start] = Due { count: (@due.get(start)?.count else 0) + 1, line }
}

// An end that was due before a flush was sent, and hasn't come when that completes, isn't traced.
pub fn Ends.note_flush(edit self, sent_on_line: Int) {
  @due.retain((_, due) => due.line > sent_on_line)
}

// Takes a request whose blocks have all completed, and returns it unless it has to wait for an end.
pub fn Ends.hold_back(edit self, take request: Finished) -> Finished? {
  line = request.facts.line
  edit write = @writes.get(line) else return request
  write.held = request
  @release_if_over(line)
}

// Returns the writes that an end finishes.
pub fn Ends.end(edit self, start: Block, error: Int, now: Nanos) -> List<Finished> {
  if edit @due.get(start) is some(due) {
    due.count -= 1
    if due.count == 0 { @due.swap_remove(start) }
    _ = @guess_at(start)
    return []
  }

  line = @oldest_at(start) else return []
  send = @sends.swap_remove(line) else panic("only a send that's open has starts")
  for other in send.starts {
    _ = @by_start.remove((other, line))
    if send.is_guessed and other != start { @doubted.add(other) }
  }

  for write in send.writes {
    @writes[write].ended = now
    if error != 0 { @writes[write].error = error }
  }

  @close(send)
}

// Gives up on the ends that aren't in the trace, and returns the writes that were waiting for them.
pub fn Ends.give_up(edit self) -> List<Finished> {
  var released = List<Finished>()
  for _, send in replace(edit @sends, Map()) { released.append(@close(send)) }
  @by_start.clear()
  released
}

fn Ends.close(edit self, send: Send) -> List<Finished> {
  var released = List<Finished>()
  for line in send.writes {
    @writes[line].open_parts -= 1
    if send.is_guessed { @writes[line].is_guessed = true }
    if @release_if_over(line) is some(request) { released.push(request) }
  }

  released
}

fn Ends.release_if_over(edit self, line: Int) -> Finished? {
  edit write = @writes[line]
  if write.open_parts > 0 { return none }

  held = try write.held.take()
  request = write.finish(held)
  @writes.swap_remove(line)
  request
}

fn Ends.oldest_at(self, start: Block) -> Int? {
  (first_start, send) = (try @by_start.iter().at_least((start, Int.min_value())).first()).key
  if first_start == start { send } else { none }
}

// Notes that the sends that wait at `start` have a rival, and returns false if there are none. If
// there are several, they were marked when they met.
fn Ends.guess_at(edit self, start: Block) -> Bool {
  send = @oldest_at(start) else return false
  @sends[send].is_guessed = true
  true
}
