// A pretend host and drive, which know whose each block is. The tracker sees only their events, and
// its answers are compared with what really happened.
import random
import ./blocks { Blocks }
import ./journey { Timing }
import ./outcome { Finished }
import ./stamped { Stamped }
import ./trace { Action, DeviceId, Event }
import ./tracker { Tracker }

// One block of one request.
data Cell { request: Int, block: Int, sent: Int = 0, requeued: Int = 0 }

// Neighboring blocks that travel together.
data Command { cells: List<Cell>, is_sent: Bool = false }

data Truth {
  blocks: Blocks,
  queued: Int,
  blocks_left: Int,
  has_had_rival: Bool,
  timing: Timing? = none,
}

type World {
  tracker: Tracker = Tracker.new(),
  line: Int = 0,
  now: Int = 0,
  commands: List<Command> = [],
  truths: Map<Int, Truth> = Map(),
  reported: Set<Int> = Set(),
}

fn range_of(cells: [Cell]) -> Blocks {
  Blocks { start: cells[0].block, end: cells[0].block + cells.size }
}

// Passes on an event, and checks the requests that the tracker says it finishes.
fn World.emit(edit self, take action: Action) {
  @line += 1
  event = Event { device: DeviceId { major: 8, minor: 0 }, time: @now, pid: 1, kind: :read, action }
  for finished in @tracker.apply(Stamped { line: @line, event }).finished { @check(finished) }
}

fn World.check(edit self, finished: Finished) {
  truth = @truths[finished.facts.line]
  expect not @reported.has(finished.facts.line)
  expect finished.facts.work == :blocks(:read, truth.blocks)
  if finished.facts.ambiguity is none {
    expect truth.timing == finished.timing
  } else {
    expect truth.has_had_rival
  }

  @reported.add(finished.facts.line)
}

fn World.queue(edit self, start: Int, size: Int) {
  request = @line + 1
  var has_had_rival = false
  for command in @commands {
    for cell in command.cells {
      if start <= cell.block < start + size {
        has_had_rival = true
        @truths[cell.request].has_had_rival = true
      }
    }
  }

  blocks = Blocks { start, end: start + size }
  @truths[request] = Truth { blocks, queued: @now, blocks_left: size, has_had_rival }
  @commands.push(Command { cells: List.filled_by(size, i => Cell { request, block: start + i }) })
  @emit(:queue(blocks, "fio"))
}

// A split isn't always traced.
fn World.split(edit self, index: Int, at: Int, is_traced: Bool) {
  back = @commands[index].cells.split_off(at)
  front = copy @commands[index].cells
  if is_traced and front.all(cell => cell.request == back[0].request) {
    @emit(:split(range_of(front)))
  }

  @commands.push(Command { cells: back })
}

fn World.merge(edit self, index: Int) {
  end = range_of(@commands[index].cells).end
  next =
    @commands.find_where(other => not other.is_sent and other.cells[0].block == end) else return
  cells = copy @commands[next].cells
  @commands[index].cells.append(cells)
  _ = @commands.remove(next)
  @emit(:merge)
}

fn World.send(edit self, index: Int) {
  for edit cell in @commands[index].cells { cell.sent = @now }
  @commands[index].is_sent = true
  @emit(:send(range_of(@commands[index].cells)))
}

fn World.requeue(edit self, index: Int) {
  for edit cell in @commands[index].cells { cell.requeued += @now - cell.sent }
  @commands[index].is_sent = false
  @emit(:requeue(range_of(@commands[index].cells)))
}

// Completes the first `count` blocks of a command. The one that was requeued for longest counts as
// the last of them.
fn World.complete(edit self, index: Int, count: Int) {
  done = copy @commands[index].cells[..count]
  @commands[index].cells.remove_range(0, count)
  if @commands[index].cells.is_empty() { _ = @commands.remove(index) }
  for cell in done.sorted_by(each => each.requeued) {
    edit truth = @truths[cell.request]
    truth.blocks_left -= 1
    if truth.blocks_left == 0 {
      truth.timing = Timing {
        queued: truth.queued,
        sent: cell.sent,
        completed: @now,
        finished: @now,
        requeued: cell.requeued,
      }
    }
  }

  @emit(:complete(range_of(done), 0))
}

fn World.work_on_a_command(edit self, edit rng: random.Rng) {
  index = rng.below(@commands.size)
  size = @commands[index].cells.size
  match (@commands[index].is_sent, rng.below(5)) {
    (false, 0 | 1) if size > 1 => @split(index, 1 + rng.below(size - 1), rng.below(4) > 0)
    (false, 2 | 3) => @merge(index)
    (false, _) => @send(index)
    (true, 0) => @requeue(index)
    (true, 1) => @complete(index, 1 + rng.below(size))
    (true, _) => @complete(index, size)
  }
}

// On a small disk nearly every request has a rival, and on a large one hardly any does.
type DiskSize = Int where 1 <= it <= 200

test "a request that isn't flagged has its own times, and no block goes missing" (
  seed: u32,
  disk_size: DiskSize,
) {
  var world = World {}, rng = random.new(seed), requests_left = 12, next_start = 0
  while requests_left > 0 or not world.commands.is_empty() {
    world.now += 1 + rng.below(100)
    if requests_left > 0 and (world.commands.is_empty() or rng.below(6) == 0) {
      // Half of the requests follow on from the one before, so that they can merge.
      start = if rng.below(2) == 0 { next_start } else { rng.below(disk_size) }
      size = 1 + rng.below(8)
      world.queue(start, size)
      next_start = start + size
      requests_left -= 1
    } else {
      world.work_on_a_command(edit rng)
    }

    unfinished = world.tracker.unfinished()
    expect unfinished.sum(each => each.in_host)
      == world.commands.sum(command => if command.is_sent { 0 } else { Int(command.cells.size) })
    expect unfinished.sum(each => each.in_drive)
      == world.commands.sum(command => if command.is_sent { Int(command.cells.size) } else { 0 })
  }

  expect world.reported.size == 12 and world.tracker.unfinished() == []
}
