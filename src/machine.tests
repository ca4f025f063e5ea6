// A pretend machine, with several processes and drives, which writes a trace as blkparse would and
// knows what really happened to each request.
import random
import ./blocks { Blocks }
import ./journey { Timing }
import ./outcome { Facts, Failure }
import ./spans { Span }
import ./trace { DeviceId, Kind }

// Every time is a whole number of these nanoseconds.
pub const tick = 250_301

// One block of one request.
pub data Cell {
  request: Int,
  block: Int,
  sent: Int = 0,
  requeued: Int = 0,
  requeued_sends: List<Span> = [],
  completed: Int = 0,
}

fn Cell.requeue(edit self, now: Int) {
  @requeued += now - @sent
  @requeued_sends.push(Span { start: @sent, end: now })
}

pub data Truth {
  drive: Size,
  facts: Facts,
  queued: Int,
  blocks_left: Int,  // A flush request counts as one block.
  ended: Int = 0,    // When the latest of its sends that needed a flush was over.
  end_error: Failure? = none,
  completed: List<Cell> = [],
  cuts: Set<Int> = Set(),  // The blocks at which a traced range of its own began or ended.
  has_had_rival: Bool = false,
}

// The latest error is shown, except that an end's is shown in place of the drive's.
fn Truth.note_error(edit self, error: Failure?) {
  latest = error else return
  @facts.error = if latest.is_in_host { latest } else { @end_error else latest }
}

pub fn Truth.timing(self) -> Timing? {
  if @blocks_left > 0 { return none }

  Cell { sent, completed, requeued, .. } =
    try @completed.max_by(cell => (cell.completed, cell.sent, cell.requeued))
  Timing { queued: @queued, sent, completed, finished: max(completed, @ended), requeued }
}

// Neighboring blocks that travel together.
pub data Command {
  drive: Size,
  kind: Kind,
  cells: List<Cell>,
  flushes_first: Bool,
  is_forced: Bool,
  needs_flushes: List<Size> = [],
  later_flushes: List<Size> = [],  // Those that its end has to wait for.
  part_starts: List<Int> = [],     // What its end may name, of the parts that have completed.
  first_part_line: Int? = none,
  written: Set<Int> = Set(),  // The requests that those were for.
  is_sent: Bool = false,
  is_fresh: Bool = true,  // A split is traced only as a request first comes in.
  splitter: Int? = none,  // The process that's in the middle of splitting it.
}

fn range_of(cells: [Cell]) -> Blocks {
  Blocks { start: cells[0].block, end: cells[0].block + cells.size }
}

fn requests_of(cells: [Cell]) -> Set<Int> { Set.of(cells.map(cell => cell.request)) }

fn Command.is_rival_of(self, other: Command) -> Bool {
  (other.drive, other.kind) == (@drive, @kind)
    and @cells.any(cell => other.cells.any(theirs => theirs.block == cell.block))
}

// Only the second drive can force a write by itself.
fn Command.flushes_after(self) -> Bool { @is_forced and @drive == 0 }

fn Command.has_end(self) -> Bool { @flushes_first or @flushes_after() }

fn flags_of(flushes_first: Bool, kind: Kind, is_forced: Bool) -> Text {
  (before, after) = (if flushes_first { "F" } else { "" }, if is_forced { "F" } else { "" })
  "{before}{["R", "W", "D"][Int(kind)]}{after}S"
}

fn Command.flags(self) -> Text { flags_of(@flushes_first, @kind, @is_forced) }

fn Command.text(self) -> Text { "{@flags()} {@cells[0].block} + {@cells.size}" }

// The drive isn't told of the flushes that the host sends for it.
fn Command.sent_text(self) -> Text {
  flags = flags_of(false, @kind, @is_forced and not @flushes_after())
  "{flags} {@cells[0].block} + {@cells.size}"
}

pub type FlushStage = gathering | in_drive | requeued | completed

pub data Flush {
  drive: Size,
  stage: FlushStage = :gathering,
  line: Int = 0,
  times: Cell = Cell { request: 0, block: 0 },
  sends: List<(Int, Int, Int)> = [],  // The line, start and end of each that has come back.
  requests: List<Int> = [],
  second_of: Size = 0,  // How many forced flush requests have had one already, and need this too.
  has_had_rival: Bool = false,  // Another may have been in the drive with it.
  // A flush was sent in its life that may have been for any of several.
  is_contested: Bool = false,
  is_abandoned: Bool = false,  // By a write that failed while it was in the drive.
}

fn Flush.come_back(edit self, stage: FlushStage, now: Int) {
  @stage = stage
  @sends.push((@line, @times.sent, now))
}

// The line that's still to come for work that involved a flush.
data End {
  drive: Size,
  start: Int,
  needs_flushes: List<Size> = [],
  forced_writes: Set<Int> = Set(),
  is_of_failure: Bool = false,  // It's for blocks that failed in the host, and repeats the error.
}

// A start that an end could name. The work that ends is known by the line of its first completion.
data Name { drive: Size, start: Int, work: Int, requests: Set<Int> = Set() }

// A process whose next steps are the rest of a split.
data Splitter { drive: Size, repeat: Command?, set_up: Text }

// Whether the trace has G lines, and if so whether a split's remainder is queued again.
pub type Kernel = terse | plain | repeating

pub type DiskSize = Int where 1 <= it <= 200

// On a small disk nearly every request has a rival, and on a large one hardly any does.
pub data Setup {
  seed: u32,
  disk_size: DiskSize,
  kernel: Kernel,
  overlaps_flushes: Bool,
  is_cut_short: Bool,
  fails_in_host: Bool,
  forces_flushes: Bool,  // Some of the flush requests are forced.
}

pub fn setup_of(seed: Size, fails_in_host: Bool = false, forces_flushes: Bool = false) -> Setup {
  Setup {
    seed: u32(seed),
    disk_size: [1, 8, 30, 200][seed % 4],
    kernel: Kernel.all[seed % 3],
    overlaps_flushes: seed % 7 < 3,
    is_cut_short: seed % 5 == 0,
    fails_in_host,
    forces_flushes,
  }
}

pub const drive_ids = [DeviceId { major: 8, minor: 0 }, DeviceId { major: 8, minor: 16 }]

// How many sends a drive held after a line.
pub data Load { line: Int, time: Int, sends: Int }

const pids = [0, 71, 72, 73]

pub data Machine {
  setup: Setup,
  rng: random.Rng,
  lines: List<Text> = [],
  now: Int = 3990 * tick,  // Just short of a whole second.
  last_event: Int = 0,
  commands: List<Command> = [],
  // Commands in the drive that a requeue of other work may have meant. For all that the trace
  // shows, they're still waiting in the host.
  stranded: List<Command> = [],
  splitters: Map<Int, Splitter> = Map(),
  has_set_up: Set<Size> = Set(),
  flushes: List<Flush> = [],
  // Until a drive is at rest, a trace may not show how many flushes it's owed, or has in it.
  unsure_owed: Set<Size> = Set(),
  unsure_in_drive: Set<Size> = Set(),
  // For all that the trace shows, these drives have a flush or an end still to come for good.
  never_at_rest: Set<Size> = Set(),
  ends: List<End> = [],
  names: List<Name> = [],
  // Where each write that failed in the host did, until an end with an error names that block.
  failed_starts: [List<Int>; 2] = [[], []],
  unmatched_ends: [Int; 2] = [0, 0],  // How many did.
  truths: Map<Int, Truth> = Map(),
  loads: [List<Load>; 2] = [[], []],       // Each change in each drive's load.
  completions: [List<Int>; 2] = [[], []],  // When each drive completed blocks or a flush.
}

fn Machine.one_in(edit self, count: Int) -> Bool { @rng.below(count) == 0 }

// Process 0 never splits, so there is always one.
fn Machine.idle_pid(edit self) -> Int {
  idle = pids.filter(pid => not @splitters.has(pid))
  idle[@rng.below(idle.size)]
}

fn Machine.emit_as(edit self, pid: Int, drive: Size, event: Str) {
  @last_event = @now
  time = "{@now / 1_000_000_000}.{(@now % 1_000_000_000).zero_pad(9)}"
  @lines.push("  8,{drive_ids[drive].minor}  {pid % 4}  {@lines.size + 1}  {time}  {pid}  {event}")
}

fn Machine.emit(edit self, drive: Size, event: Str) {
  pid = @idle_pid()
  @emit_as(pid, drive, event)
}

// What a driver does bears the id of whichever process it interrupts.
fn Machine.emit_from_driver(edit self, drive: Size, event: Str) {
  pid = pids[@rng.below(pids.size)]
  @emit_as(pid, drive, event)
}

// Traces a completion, and returns its error.
fn Machine.interrupt(edit self, drive: Size, event: Str) -> Failure? {
  if @one_in(12) { return @emit_error(drive, event, is_in_host: false) }

  @emit_from_driver(drive, "{event} [0]")
  none
}

fn Machine.emit_error(edit self, drive: Size, event: Str, is_in_host: Bool) -> Failure {
  @emit_from_driver(drive, "{event} [-5]")
  Failure { code: -5, line: @lines.size, is_in_host }
}

// Returns the flush that will serve whatever asks for one now, which may just miss the next.
fn Machine.next_flush(edit self, drive: Size) -> Size {
  if @flushes.find_last_where(flush => flush.drive == drive and flush.stage is :gathering)
        is some(index)
      and not @one_in(3) {
    @unsure_owed.add(drive)
    return index
  }

  @flushes.push(Flush { drive })
  @flushes.size - 1
}

fn Machine.is_flushed(self, needed: [Size]) -> Bool {
  needed.all(index => @flushes[index].stage is :completed)
}

fn Machine.ask_for_flush(edit self, drive: Size, request: Int) -> Size {
  index = @next_flush(drive)
  @flushes[index].requests.push(request)
  index
}

fn Machine.flush_requests(self, flush: Flush) -> List<Int> {
  flush.requests.filter(line => @truths[line].facts.work is :flush)
}

fn Machine.queue_flush(edit self) {
  drive = @rng.below(2)
  line = @lines.size + 1
  is_forced = @setup.forces_flushes and @one_in(2)
  facts = Facts { line, work: :flush, process: "sync", is_forced }
  @truths[line] = Truth { drive, facts, queued: @now, blocks_left: 1 }
  _ = @ask_for_flush(drive, line)
  @emit(drive, "Q {flags_of(true, :write, is_forced)} [sync]")
}

fn Machine.end(edit self, index: Size) {
  end = @ends.remove(index)
  error: Failure? = if end.is_of_failure {
    @emit_error(end.drive, "C WS {end.start}", is_in_host: false)
  } else {
    @interrupt(end.drive, "C WS {end.start}")
  }

  if error is not none and @failed_starts[end.drive].find(end.start) is some(found) {
    _ = @failed_starts[end.drive].remove(found)
    @unmatched_ends[end.drive] += 1
    if not end.is_of_failure { @never_at_rest.add(end.drive) }
  }

  works = Set.of(
    @names.filter(name => (name.drive, name.start) == (end.drive, end.start)).map(name => name.work)
  )
  for line in end.forced_writes {
    if works.size > 1 { @never_at_rest.add(end.drive) }
    @truths[line].ended = @now
    @truths[line].end_error = error else @truths[line].end_error
    @truths[line].note_error(error)
  }
}

// Whether more than one piece of work may seem to be waiting for a flush.
fn Machine.is_crowded(self, drive: Size) -> Bool {
  open = @flushes.filter(flush => flush.drive == drive and flush.stage is not :completed)
  @unsure_owed.has(drive) or open.sum(flush => flush.requests.size + flush.second_of) > 1
}

fn Machine.is_at_rest(self, drive: Size) -> Bool {
  not @never_at_rest.has(drive)
    and @flushes.all(flush => flush.drive != drive or flush.stage is :completed)
    and @ends.all(end => end.drive != drive)
    and @commands.all(each => each.drive != drive or not (each.flushes_first or each.is_forced))
}

// A requeue may be of a flush in the drive, or of another that's handed back unsent.
fn Machine.note_requeue(edit self, drive: Size) {
  if not @is_crowded(drive) { return }

  @note_rivals(drive)
  @unsure_in_drive.add(drive)
}

fn Machine.note_rivals(edit self, drive: Size) {
  for edit flush in @flushes {
    if flush.drive == drive and flush.stage is not :completed { flush.has_had_rival = true }
  }
}

fn Machine.is_flushing(self, drive: Size) -> Bool {
  @flushes.any(flush => flush.drive == drive and flush.stage is :in_drive)
}

// A trace doesn't show which flush has left the host.
fn Machine.note_flush_leaves(edit self, drive: Size) {
  if @is_flushing(drive) or @unsure_in_drive.has(drive) { @note_rivals(drive) }
  if @is_crowded(drive) {
    for edit each in @flushes {
      if each.drive == drive and each.stage is not :completed { each.is_contested = true }
    }
  }
}

fn Machine.send_flush(edit self, index: Size) {
  drive = @flushes[index].drive
  if @is_flushing(drive) and not @setup.overlaps_flushes { return }

  @note_flush_leaves(drive)
  @emit_from_driver(drive, "D FN [kworker]")
  edit flush = @flushes[index]
  flush.stage = :in_drive
  flush.line = @lines.size
  flush.times.sent = @now
}

fn Machine.requeue_flush(edit self, index: Size) {
  drive = @flushes[index].drive
  @note_requeue(drive)
  edit flush = @flushes[index]
  flush.come_back(:requeued, @now)
  flush.times.requeue(@now)
  for line in @flush_requests(@flushes[index]) { @truths[line].facts.requeues += 1 }
  @emit_from_driver(drive, "R FN 0 [0]")
}

fn Machine.complete_flush(edit self, index: Size) {
  @flushes[index].come_back(:completed, @now)
  drive = @flushes[index].drive
  error = @interrupt(drive, "C FN 0")
  @completions[drive].push(@now)
  @finish_flush(index, error)
}

// While a flush is in the drive, an error is that one's.
fn Machine.fail_flush(edit self, index: Size) {
  drive = @flushes[index].drive
  if @is_flushing(drive) { return }

  @note_flush_leaves(drive)
  @flushes[index].stage = :completed
  @flushes[index].times.sent = @now
  error = @emit_error(drive, "C FN 0", is_in_host: true)
  @finish_flush(index, error)
}

fn Machine.finish_flush(edit self, index: Size, error: Failure?) {
  @flushes[index].times.completed = @now
  flush = @flushes[index]
  may_seem_requested = flush.has_had_rival or flush.is_contested or @has_rival_writes(flush.drive)
  if may_seem_requested or not @flush_requests(flush).is_empty() {
    @names.push(Name { drive: flush.drive, start: 0, work: @lines.size })
  }

  // If it's unclear which flush was a forced request's first, so is how many more that will need.
  if may_seem_requested and @awaits_first_flush(flush.drive) {
    @never_at_rest.add(flush.drive)
    @unsure_owed.add(flush.drive)
  }

  for request in @flush_requests(flush) {
    @note_completed(Cell { ..flush.times, request }, error)
    var end = End { drive: flush.drive, start: 0 }
    if @truths[request].facts.is_forced and error?.is_in_host != true { end = @force(request) }
    @ends.push(end)
  }
}

// Whether any forced flush request does.
fn Machine.awaits_first_flush(self, drive: Size) -> Bool {
  @truths.any((_, truth) => {
    is_forced_flush = truth.facts.work is :flush and truth.facts.is_forced
    truth.drive == drive and is_forced_flush and truth.blocks_left > 0
  })
}

// Returns the end of a forced flush request whose first flush has completed. The trace doesn't show
// whether a second is to come.
fn Machine.force(edit self, request: Int) -> End {
  drive = @truths[request].drive
  var end = End { drive, start: 0, forced_writes: Set.of([request]) }
  @names.push(Name { drive, start: 0, work: @lines.size, requests: end.forced_writes })
  if drive == 0 {
    second = @next_flush(drive)
    @flushes[second].second_of += 1
    end.needs_flushes = [second]
  } else {
    @unsure_owed.add(drive)
  }

  end
}

fn Machine.work_on_a_flush(edit self, index: Size) {
  match (@flushes[index].stage, @rng.below(6)) {
    (:in_drive, 0) if not @flushes[index].is_abandoned => @requeue_flush(index)
    (:in_drive, 1 | 2) => {}
    (:in_drive, _) => @complete_flush(index)
    (_, 0) => @hand_back_flush(index)
    (_, 1) if @setup.fails_in_host => @fail_flush(index)
    (_, _) => @send_flush(index)
  }
}

fn Machine.hand_back_flush(edit self, index: Size) {
  drive = @flushes[index].drive
  if @is_flushing(drive) {
    if not @setup.overlaps_flushes or @has_abandoned_flush(drive) { return }

    @note_requeue(drive)
    @never_at_rest.add(drive)
  }

  @emit_from_driver(drive, "R FN 0 [0]")
}

// Where writes share blocks, the trace can't show when a forced one began to wait for its flush.
pub fn Machine.has_rival_writes(self, drive: Size) -> Bool {
  @truths.any(
    (_, truth) => truth.drive == drive
      and truth.has_had_rival
      and truth.facts.work is :blocks(:write, _)
  )
}

// Whether a forced write has written blocks whose send hasn't ended, so that its caller still
// waits.
pub fn Machine.is_unended(self, line: Int) -> Bool {
  @ends.any(end => end.forced_writes.has(line))
    or @commands.any(command => command.flushes_after() and command.written.has(line))
}

// Whether the trace could fairly leave a doubt about a request.
pub fn Machine.may_be_flagged(self, line: Int) -> Bool {
  truth = @truths[line]
  if truth.facts.work is :flush {
    is_flush_in_doubt = @flushes.any(
      flush => flush.requests.has(line) and (flush.has_had_rival or flush.is_contested)
    )
    if is_flush_in_doubt or @has_rival_writes(truth.drive) { return true }
  }

  own_work = @names.filter(name => name.requests.has(line)).map(name => name.work)
  is_end_shared = @names.filter(name => own_work.has(name.work)).any(own => {
    @names.any(name => (name.drive, name.start) == (own.drive, own.start) and name.work != own.work)
  })

  may_miss_end = truth.facts.is_merged and (@is_unended(line) or @has_rival_writes(truth.drive))
  truth.has_had_rival or (truth.facts.is_forced and (is_end_shared or may_miss_end))
}

fn Machine.queue(edit self) {
  var drive: Size = if @one_in(3) { 1 } else { 0 }
  var kind = [Kind.read, :write, :write, :discard][@rng.below(4)]
  var start: Int = @rng.below(@setup.disk_size)

  var flushes_first = kind is :write and @one_in(4), is_forced = kind is :write and @one_in(2)

  // Half of the requests follow on from another, so that they can merge.
  if @one_in(2) and @commands.last() is some(ahead) {
    (drive, kind, start) = (ahead.drive, ahead.kind, range_of(ahead.cells).end)
    (flushes_first, is_forced) = (ahead.flushes_first, ahead.is_forced)
  }

  request = @lines.size + 1
  cells = List.filled_by(1 + @rng.below(8), i => Cell { request, block: start + i })
  range = range_of(cells)
  facts = Facts {
    line: request,
    work: :blocks(kind, range),
    process: "job{@rng.below(3)}",
    flushes_first,
    is_forced,
  }

  @truths[request] = Truth { drive, facts, queued: @now, blocks_left: cells.size }
  var command = Command { drive, kind, cells, flushes_first, is_forced }
  if flushes_first { command.needs_flushes = [@ask_for_flush(drive, request)] }
  for other in (@commands + @stranded).filter(each => each.is_rival_of(command)) {
    for cell in other.cells.filter(each => range.has(each.block)) {
      for line in [request, cell.request] { @truths[line].has_had_rival = true }
    }
  }

  @emit(drive, "Q {command.text()} [{facts.process}]")
  @commands.push(command)
}

fn Machine.note_cuts(edit self, cells: [Cell]) {
  for own in cells.chunks_by(cell => cell.request) {
    @truths[own[0].request].cuts.extend([own[0].block, own[0].block + own.size])
  }
}

fn Machine.split(edit self, take front: Command) {
  cells = front.cells.split_off(1 + @rng.below(front.cells.size - 1))
  var back = Command { ..front, cells }
  pid = @idle_pid()
  if front.is_fresh and pid != 0 {
    @note_cuts(front.cells)
    if back.flushes_first {
      back.needs_flushes = [@ask_for_flush(back.drive, cells[0].request)]
    }

    @emit_as(pid, front.drive, "X {front.flags()} {front.cells[0].block} / {cells[0].block} [job]")
    if @setup.kernel is not :terse {
      repeat: Command? = if @setup.kernel is :repeating { back } else { none }
      @splitters[pid] = Splitter { drive: front.drive, repeat, set_up: "G {front.text()} [job]" }
      front.splitter = pid
      back.splitter = pid
    }
  }

  front.is_fresh = false
  @commands.append([front, back])
}

// Others may act between a splitter's steps, except just before a drive's first G line. A repeat
// is a new request there, as NOTES.md says.
fn Machine.go_on_splitting(edit self, pid: Int) {
  drive = @splitters[pid].drive
  if @splitters[pid].repeat.take() is some(repeat) {
    // It keeps its flags, so it seems to ask for a flush again.
    if repeat.flushes_first { @unsure_owed.add(drive) }
    @emit_as(pid, drive, "Q {repeat.text()} [job]")
    if @has_set_up.has(drive) { return }
  }

  splitter = @splitters.swap_remove(pid) else panic("it's splitting")
  @emit_as(pid, drive, splitter.set_up)
  @has_set_up.add(drive)
  for edit command in @commands {
    if command.splitter == pid { command.splitter = none }
  }
}

// One that's partly done stays whole until its end.
fn Command.can_change(self) -> Bool { @part_starts.is_empty() or not @has_end() }

fn Command.can_take(self, next: Command) -> Bool {
  (next.drive, next.flags(), next.needs_flushes) == (@drive, @flags(), @needs_flushes)
    and not next.is_sent
    and next.can_change()
    and next.splitter is none
    and next.cells[0].block == range_of(@cells).end
}

fn Machine.merge(edit self, take command: Command) {
  if @commands.find_where(other => command.can_take(other)) is some(index) {
    next = @commands.remove(index)
    @emit(command.drive, "M {next.text()} [job]")
    command.cells.extend(next.cells)
    command.is_fresh = false
  }

  @commands.push(command)
}

fn Machine.send(edit self, take command: Command) {
  for edit cell in command.cells { cell.sent = @now }
  lines = requests_of(command.cells)
  for line in lines {
    if lines.size > 1 { @truths[line].facts.is_merged = true }
  }

  @note_cuts(command.cells)
  @emit(command.drive, "D {command.sent_text()} [job]")
  @commands.push(Command { ..command, is_sent: true, is_fresh: false })
}

// A busy driver may hand back a command that it hasn't sent.
fn Machine.requeue(edit self, take command: Command) {
  if command.is_sent {
    for edit cell in command.cells { cell.requeue(@now) }
    command.part_starts.truncate(1)
    @note_cuts(command.cells)
  } else {
    @stranded += @commands.filter(other => other.is_sent and other.is_rival_of(command))
  }

  for line in requests_of(command.cells) { @truths[line].facts.requeues += 1 }
  @emit(command.drive, "R {command.sent_text()} [0]")
  @commands.push(Command { ..command, is_sent: false, is_fresh: false })
}

fn Machine.end_of(edit self, command: Command) -> End {
  End {
    drive: command.drive,
    start: command.part_starts[@rng.below(command.part_starts.size)],
    needs_flushes: command.later_flushes,
    forced_writes: if command.flushes_after() { command.written } else { Set() },
  }
}

// Completes the first `count` blocks.
fn Machine.complete(edit self, take command: Command, count: Int) {
  rest = command.cells.split_off(count)
  error = @interrupt(command.drive, "C {command.sent_text()}")
  @completions[command.drive].push(@now)
  @note_cuts(command.cells)
  for cell in command.cells { @note_completed(Cell { ..cell, completed: @now }, error) }

  start = command.cells[0].block
  command.part_starts.push(start)
  requests = requests_of(command.cells)
  command.written.add_all(requests)
  work = command.first_part_line else @lines.size
  command.first_part_line = work
  if command.has_end() or requests.any(line => @truths[line].has_had_rival) {
    @names.push(Name { drive: command.drive, start, work, requests })
  }

  // The trace can't show that more parts are to come, so any of them may seem to ask for the flush.
  var end = @end_of(command)
  if command.flushes_after() {
    command.later_flushes.push(@ask_for_flush(command.drive, command.cells[0].request))
    end.needs_flushes = command.later_flushes
  }

  if not rest.is_empty() {
    // Each part may seem to have an end of its own, or to take another's.
    if command.has_end() { @never_at_rest.add(command.drive) }
    @commands.push(Command { ..command, cells: rest })
  } else if command.has_end() {
    @ends.push(end)
  }
}

// A write that has failed waits for no flush, so it leaves none to be sent again. Nor does it leave
// one in the drive that may seem to have been requeued. No trace could show that either was left.
fn Machine.may_fail(self, command: Command) -> Bool {
  @setup.fails_in_host and not command.needs_flushes.any(index => {
    flush = @flushes[index]
    flush.stage is :requeued or (flush.stage is :in_drive and flush.has_had_rival)
  })
}

fn Machine.has_abandoned_flush(self, drive: Size) -> Bool {
  @flushes.any(flush => flush.drive == drive and flush.stage is :in_drive and flush.is_abandoned)
}

// Fails the first `count` blocks of a command that's in the host.
fn Machine.fail_blocks(edit self, take command: Command, count: Int) {
  rest = command.cells.split_off(count)
  if @commands.any(other => other.is_sent and other.is_rival_of(command)) {
    @stranded.push(command)
  }

  error = @emit_error(command.drive, "C {command.sent_text()}", is_in_host: true)
  @note_cuts(command.cells)
  for cell in command.cells {
    @note_completed(Cell { ..cell, sent: @now, completed: @now }, error)
  }

  // Where there's a rival, it may seem to be a completion in the drive, with an end to come.
  requests = requests_of(command.cells)
  if requests.any(line => @truths[line].has_had_rival) {
    start = command.cells[0].block
    @names.push(Name { drive: command.drive, start, work: @lines.size, requests })

    // Or the blocks may seem to be shared out differently, so that any is a write's first to fail.
    for cell in command.cells {
      @names.push(Name { drive: command.drive, start: cell.block, work: @lines.size })
    }
  }

  if command.flushes_first or command.is_forced { @end_failure(command) }
  if not rest.is_empty() {
    return @commands.push(Command { ..command, cells: rest, is_fresh: false })
  }

  if not command.can_change() {
    end = @end_of(command)
    @ends.push(end)
  }

  for index in command.needs_flushes { @withdraw_from(index) }
}

// Blocks that have failed in the host may have an end of their own, at any time. The trace doesn't
// show that, or which writes were merged, so each write may seem to have one.
fn Machine.end_failure(edit self, command: Command) {
  drive = command.drive
  for own in command.cells.chunks_by(cell => cell.request) {
    @failed_starts[drive].push(own[0].block)
    @names.push(Name { drive, start: own[0].block, work: @lines.size })
  }

  if command.has_end() and command.can_change() and not @one_in(4) {
    @ends.push(End { drive, start: command.cells[0].block, is_of_failure: true })
  }
}

// A write has failed ahead of its flush. That isn't sent if nothing else needs it.
fn Machine.withdraw_from(edit self, index: Size) {
  if @flushes[index].stage is :in_drive { @flushes[index].is_abandoned = true }

  flush = @flushes[index]
  if flush.stage is not :gathering { return }

  @unsure_owed.add(flush.drive)
  is_needed = not @flush_requests(flush).is_empty()
    or @commands.any(each => each.needs_flushes.has(index) or each.later_flushes.has(index))
    or @ends.any(end => end.needs_flushes.has(index))
  if not is_needed { @flushes[index].stage = :completed }
}

fn Machine.note_completed(edit self, cell: Cell, error: Failure?) {
  edit truth = @truths[cell.request]
  truth.blocks_left -= 1
  truth.completed.push(cell)
  truth.note_error(error)
}

fn Machine.work_on_a_command(edit self, index: Size) {
  if @commands[index].splitter is some(pid) { return @go_on_splitting(pid) }

  command = @commands.remove(index)
  size = command.cells.size
  match (command.is_sent, @rng.below(12)) {
    (false, 1..=3) if size > 1 and command.can_change() => @split(command)
    (false, 4..=7) if command.can_change() => @merge(command)
    (false, 8) if @may_fail(command) => {
      count = if command.can_change() and @one_in(4) { 1 + @rng.below(size) } else { size }
      @fail_blocks(command, count)
    }
    (false, _) if not @is_flushed(command.needs_flushes) => @commands.push(command)
    (false, 0) | (true, 0..=2) => @requeue(command)
    (false, _) => @send(command)
    (true, 3..=5) => {
      count = 1 + @rng.below(size)
      @complete(command, count)
    }
    (true, _) => @complete(command, size)
  }
}

type Job = command(Size) | flush(Size) | end(Size)

fn Machine.jobs(self) -> List<Job> {
  var jobs = List.filled_by(@commands.size, index => Job.command(index))
  for index, flush in @flushes {
    if flush.stage is not :completed { jobs.push(:flush(index)) }
  }

  for index, end in @ends {
    if @is_flushed(end.needs_flushes) { jobs.push(:end(index)) }
  }

  jobs
}

fn Machine.note_load(edit self, drive: Size) {
  sends = @commands.count(command => command.drive == drive and command.is_sent)
    + @flushes.count(flush => flush.drive == drive and flush.stage is :in_drive)
  note_change(edit @loads[drive], Load { line: @lines.size, time: @now, sends })
}

pub fn note_change(edit loads: List<Load>, load: Load) {
  if load.sends != (loads.last()?.sends else 0) { loads.push(load) }
}

const request_count = 16

pub fn run(setup: Setup) -> Machine {
  var machine = Machine { setup, rng: random.new(setup.seed) }
  max_lines = if setup.is_cut_short { 1 + machine.rng.below(100) } else { Int.max_value() }
  steps_per_request = 2 + machine.rng.below(20)
  while machine.lines.size < max_lines {
    // Half of the steps come at the same time as the one before.
    if machine.one_in(2) { machine.now += tick * (1 + machine.rng.below(4).pow(2)) }

    jobs = machine.jobs()
    is_idle = jobs.is_empty()
    if machine.truths.size < request_count and (is_idle or machine.one_in(steps_per_request)) {
      if machine.one_in(6) { machine.queue_flush() } else { machine.queue() }
    } else if is_idle {
      break
    } else {
      match jobs[machine.rng.below(jobs.size)] {
        :command(index) => machine.work_on_a_command(index)
        :flush(index) => machine.work_on_a_flush(index)
        :end(index) => machine.end(index)
      }
    }

    for drive in 0..2 {
      machine.note_load(drive)
      if machine.is_at_rest(drive) {
        machine.unsure_owed.swap_remove(drive)
        machine.unsure_in_drive.swap_remove(drive)
      }
    }

    if machine.one_in(40) {
      machine.lines.push("# A remark, which still counts as a line.")
    }
  }

  machine
}
