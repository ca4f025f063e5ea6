// Counts the sends that one device holds, and the time for which it can hold no more.
import ./nanos { Nanos }
import ./outcome { Return, Tally }
import ./trace { Event }

// How many sends a device can hold.
pub type Depth = Int where it >= 1, "has to be 1 or more"

// A flush has no blocks, and comes back all at once.
pub const flush_size = 1

pub type Slots {
  pub readonly depth: Depth,
  blocks_left: Map<Int, Int> = Map(),  // For each send in the drive, by its line.
  pub readonly most_taken: Size = 0,
  pub readonly beyond_depth: Tally = Tally {},
  latest: Nanos = 0,  // The time of the latest event,
  full: Nanos = 0,    // and how long the queue had been full by then.
}

pub fn Slots.new(depth: Depth) -> Slots { Slots { depth } }

pub fn Slots.taken(self) -> Size { @blocks_left.size }

// How long the queue has been full in all, if nothing has happened since the latest event.
pub fn Slots.full_by(self, now: Nanos) -> Nanos {
  require @latest <= now

  if @taken() >= @depth { @full + (now - @latest) } else { @full }
}

// `returns` are what the event has completed or requeued in the drive.
pub fn Slots.apply(edit self, line: Int, event: Event, returns: [Return]) {
  @full = @full_by(event.time)
  @latest = event.time
  if event.action is :send(range) { @occupy(line, range.count()) }
  if event.action is :send_flush { @occupy(line, flush_size) }
  for part in returns { @release(part) }
}

fn Slots.occupy(edit self, line: Int, blocks: Int) {
  @blocks_left[line] = blocks
  @most_taken = max(@most_taken, @taken())
  if @taken() > @depth { @beyond_depth.add(line) }
}

fn Slots.release(edit self, part: Return) {
  @blocks_left[part.send] -= part.blocks
  if @blocks_left[part.send] == 0 { @blocks_left.swap_remove(part.send) }
}
