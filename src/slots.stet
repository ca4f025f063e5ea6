// Counts the sends that one device holds, and the time for which it can hold no more.
import sorted { SortedMap }
import ./nanos { Nanos }
import ./outcome { Return, Tally }
import ./trace { Event }

// How many sends a device can hold.
pub type Depth = Int where it >= 1, "has to be 1 or more"

// A flush has no blocks, and comes back all at once.
pub const flush_size = 1

data Send { time: Nanos, blocks_left: Int }

pub type Slots {
  pub readonly depth: Depth,
  sends: SortedMap<Int, Send> = SortedMap.new(),  // Those in the drive, by their lines.
  pub readonly most_taken: Size = 0,
  pub readonly beyond_depth: Tally = Tally {},
  latest: Nanos = 0,  // The time of the latest event,
  full: Nanos = 0,    // and how long the queue had been full by then.
}

pub fn Slots.new(depth: Depth) -> Slots { Slots { depth } }

pub fn Slots.taken(self) -> Size { @sends.size }

pub fn Slots.sent_at(self, line: Int) -> Nanos {
  @sends.get(line)?.time else panic("only a send that's in the drive comes back")
}

// Returns the time of the latest send in the drive whose time is wanted.
pub fn Slots.last_send_where(self, is_wanted: fn(Nanos) -> Bool) -> Nanos? {
  for entry in @sends.iter().descending() {
    if is_wanted(entry.value.time) { return entry.value.time }
  }

  none
}

// How long the queue has been full in all, if nothing has happened since the latest event.
pub fn Slots.full_by(self, now: Nanos) -> Nanos {
  require @latest <= now

  if @taken() >= @depth { @full + (now - @latest) } else { @full }
}

// `returns` are what the event has completed or requeued in the drive.
pub fn Slots.apply(edit self, line: Int, event: Event, returns: [Return]) {
  @full = @full_by(event.time)
  @latest = event.time
  if event.action is :send(range) { @occupy(line, range.count()) }
  if event.action is :send_flush { @occupy(line, flush_size) }
  for part in returns { @release(part) }
}

fn Slots.occupy(edit self, line: Int, blocks: Int) {
  _ = @sends.put(line, Send { time: @latest, blocks_left: blocks })
  @most_taken = max(@most_taken, @taken())
  if @taken() > @depth { @beyond_depth.add(line) }
}

fn Slots.release(edit self, part: Return) {
  edit send = @sends.get(part.send) else panic("only a send that's in the drive comes back")
  send.blocks_left -= part.blocks
  if send.blocks_left == 0 { _ = @sends.remove(part.send) }
}
