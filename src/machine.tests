// A pretend machine, with several processes and drives, which writes a trace as blkparse would and
// knows what really happened to each request.
import random
import ./blocks { Blocks }
import ./journey { Timing }
import ./outcome { Facts }
import ./trace { DeviceId, Kind }

// Every time is a whole number of these nanoseconds.
pub const tick = 250_301

// One block of one request.
pub data Cell { request: Int, block: Int, sent: Int = 0, requeued: Int = 0, completed: Int = 0 }

pub data Truth {
  drive: Size,
  facts: Facts,
  queued: Int,
  blocks_left: Int,
  completed: List<Cell> = [],
  cuts: Set<Int> = Set(),  // The blocks at which a traced range of its own began or ended.
  has_had_rival: Bool = false,
}

pub fn Truth.timing(self) -> Timing? {
  if @blocks_left > 0 { return none }

  Cell { sent, completed, requeued, .. } =
    try @completed.max_by(cell => (cell.completed, cell.sent, cell.requeued))
  Timing { queued: @queued, sent, completed, finished: completed, requeued }
}

// Neighboring blocks that travel together.
pub data Command {
  drive: Size,
  kind: Kind,
  cells: List<Cell>,
  is_sent: Bool = false,
  is_fresh: Bool = true,  // A split is traced only as a request first comes in.
  splitter: Int? = none,  // The process that's in the middle of splitting it.
}

fn range_of(cells: [Cell]) -> Blocks {
  Blocks { start: cells[0].block, end: cells[0].block + cells.size }
}

fn requests_of(cells: [Cell]) -> Set<Int> { Set.of(cells.map(cell => cell.request)) }

fn Command.is_rival_of(self, other: Command) -> Bool {
  (other.drive, other.kind) == (@drive, @kind)
    and @cells.any(cell => other.cells.any(theirs => theirs.block == cell.block))
}

fn Command.flags(self) -> Text { ["R", "WS", "D"][Int(@kind)] }

fn Command.text(self) -> Text { "{@flags()} {@cells[0].block} + {@cells.size}" }

// A process whose next steps are the rest of a split.
data Splitter { drive: Size, repeat: Text?, set_up: Text }

// Whether the trace has G lines, and if so whether a split's remainder is queued again.
pub type Kernel = terse | plain | repeating

pub type DiskSize = Int where 1 <= it <= 200

// On a small disk nearly every request has a rival, and on a large one hardly any does.
pub data Setup { seed: u32, disk_size: DiskSize, kernel: Kernel, is_cut_short: Bool }

pub const drive_ids = [DeviceId { major: 8, minor: 0 }, DeviceId { major: 8, minor: 16 }]

const pids = [0, 71, 72, 73]

pub data Machine {
  setup: Setup,
  rng: random.Rng,
  lines: List<Text> = [],
  now: Int = 3990 * tick,  // Just short of a whole second.
  commands: List<Command> = [],
  // Commands in the drive that a requeue of other work may have meant. For all that the trace
  // shows, they're still waiting in the host.
  stranded: List<Command> = [],
  splitters: Map<Int, Splitter> = Map(),
  has_set_up: Set<Size> = Set(),
  truths: Map<Int, Truth> = Map(),
}

fn Machine.one_in(edit self, count: Int) -> Bool { @rng.below(count) == 0 }

// Process 0 never splits, so there is always one.
fn Machine.idle_pid(edit self) -> Int {
  idle = pids.filter(pid => not @splitters.has(pid))
  idle[@rng.below(idle.size)]
}

fn Machine.emit_as(edit self, pid: Int, drive: Size, event: Str) {
  time = "{@now / 1_000_000_000}.{(@now % 1_000_000_000).zero_pad(9)}"
  @lines.push("  8,{drive_ids[drive].minor}  {pid % 4}  {@lines.size + 1}  {time}  {pid}  {event}")
}

fn Machine.emit(edit self, drive: Size, event: Str) {
  pid = @idle_pid()
  @emit_as(pid, drive, event)
}

// A completion bears the id of whichever process it interrupts. Returns its error.
fn Machine.interrupt(edit self, drive: Size, event: Str) -> Int? {
  error = if @one_in(12) { -5 } else { 0 }
  pid = pids[@rng.below(pids.size)]
  @emit_as(pid, drive, "{event} [{error}]")
  if error == 0 { none } else { error }
}

fn Machine.queue(edit self) {
  var drive: Size = if @one_in(3) { 1 } else { 0 }
  var kind = [Kind.read, :write, :write, :discard][@rng.below(4)]
  var start: Int = @rng.below(@setup.disk_size)

  // Half of the requests follow on from another, so that they can merge.
  if @one_in(2) and @commands.last() is some(ahead) {
    (drive, kind, start) = (ahead.drive, ahead.kind, range_of(ahead.cells).end)
  }

  request = @lines.size + 1
  cells = List.filled_by(1 + @rng.below(8), i => Cell { request, block: start + i })
  range = range_of(cells)
  facts = Facts { line: request, work: :blocks(kind, range), process: "job{@rng.below(3)}" }
  @truths[request] = Truth { drive, facts, queued: @now, blocks_left: cells.size }
  command = Command { drive, kind, cells }
  for other in (@commands + @stranded).filter(each => each.is_rival_of(command)) {
    for cell in other.cells.filter(each => range.has(each.block)) {
      for line in [request, cell.request] { @truths[line].has_had_rival = true }
    }
  }

  @emit(drive, "Q {command.text()} [{facts.process}]")
  @commands.push(command)
}

fn Machine.note_cuts(edit self, cells: [Cell]) {
  for own in cells.chunks_by(cell => cell.request) {
    @truths[own[0].request].cuts.extend([own[0].block, own[0].block + own.size])
  }
}

fn Machine.split(edit self, take front: Command) {
  cells = front.cells.split_off(1 + @rng.below(front.cells.size - 1))
  var back = Command { ..front, cells }
  pid = @idle_pid()
  if front.is_fresh and pid != 0 {
    @note_cuts(front.cells)
    @emit_as(pid, front.drive, "X {front.flags()} {front.cells[0].block} / {cells[0].block} [job]")
    if @setup.kernel is not :terse {
      repeat: Text? = if @setup.kernel is :repeating { "Q {back.text()} [job]" } else { none }
      @splitters[pid] = Splitter { drive: front.drive, repeat, set_up: "G {front.text()} [job]" }
      front.splitter = pid
      back.splitter = pid
    }
  }

  front.is_fresh = false
  @commands.append([front, back])
}

// Others may act between a splitter's steps, except just before a drive's first G line. A repeat
// is a new request there, as NOTES.md says.
fn Machine.go_on_splitting(edit self, pid: Int) {
  drive = @splitters[pid].drive
  if @splitters[pid].repeat.take() is some(repeat) {
    @emit_as(pid, drive, repeat)
    if @has_set_up.has(drive) { return }
  }

  splitter = @splitters.swap_remove(pid) else panic("it's splitting")
  @emit_as(pid, drive, splitter.set_up)
  @has_set_up.add(drive)
  for edit command in @commands {
    if command.splitter == pid { command.splitter = none }
  }
}

fn Command.can_take(self, next: Command) -> Bool {
  (next.drive, next.kind) == (@drive, @kind)
    and not next.is_sent
    and next.splitter is none
    and next.cells[0].block == range_of(@cells).end
}

fn Machine.merge(edit self, take command: Command) {
  if @commands.find_where(other => command.can_take(other)) is some(index) {
    next = @commands.remove(index)
    @emit(command.drive, "M {next.text()} [job]")
    command.cells.extend(next.cells)
    command.is_fresh = false
  }

  @commands.push(command)
}

fn Machine.send(edit self, take command: Command) {
  for edit cell in command.cells { cell.sent = @now }
  lines = requests_of(command.cells)
  for line in lines {
    if lines.size > 1 { @truths[line].facts.is_merged = true }
  }

  @note_cuts(command.cells)
  @emit(command.drive, "D {command.text()} [job]")
  @commands.push(Command { ..command, is_sent: true, is_fresh: false })
}

// A busy driver may hand back a command that it hasn't sent.
fn Machine.requeue(edit self, take command: Command) {
  if command.is_sent {
    for edit cell in command.cells { cell.requeued += @now - cell.sent }
    @note_cuts(command.cells)
  } else {
    @stranded += @commands.filter(other => other.is_sent and other.is_rival_of(command))
  }

  for line in requests_of(command.cells) { @truths[line].facts.requeues += 1 }
  @emit(command.drive, "R {command.text()} [0]")
  @commands.push(Command { ..command, is_sent: false, is_fresh: false })
}

// Completes the first `count` blocks.
fn Machine.complete(edit self, take command: Command, count: Int) {
  rest = command.cells.split_off(count)
  error = @interrupt(command.drive, "C {command.text()}")
  @note_cuts(command.cells)
  for cell in command.cells {
    edit truth = @truths[cell.request]
    truth.blocks_left -= 1
    truth.completed.push(Cell { ..cell, completed: @now })
    truth.facts.error = error else truth.facts.error
  }

  if not rest.is_empty() { @commands.push(Command { ..command, cells: rest }) }
}

fn Machine.work_on_a_command(edit self) {
  index = @rng.below(@commands.size)
  if @commands[index].splitter is some(pid) { return @go_on_splitting(pid) }

  command = @commands.remove(index)
  size = command.cells.size
  match (command.is_sent, @rng.below(12)) {
    (false, 0) | (true, 0..=2) => @requeue(command)
    (false, 1..=3) if size > 1 => @split(command)
    (false, 4..=7) => @merge(command)
    (false, _) => @send(command)
    (true, 3..=5) => {
      count = 1 + @rng.below(size)
      @complete(command, count)
    }
    (true, _) => @complete(command, size)
  }
}

const request_count = 16

pub fn run(setup: Setup) -> Machine {
  var machine = Machine { setup, rng: random.new(setup.seed) }
  max_lines = if setup.is_cut_short { 1 + machine.rng.below(100) } else { Int.max_value() }
  steps_per_request = 2 + machine.rng.below(20)
  while machine.lines.size < max_lines {
    // Half of the steps come at the same time as the one before.
    if machine.one_in(2) { machine.now += tick * (1 + machine.rng.below(4).pow(2)) }

    is_idle = machine.commands.is_empty()
    if machine.truths.size < request_count and (is_idle or machine.one_in(steps_per_request)) {
      machine.queue()
    } else if is_idle {
      break
    } else {
      machine.work_on_a_command()
    }

    if machine.one_in(40) {
      machine.lines.push("# A remark, which still counts as a line.")
    }
  }

  machine
}
