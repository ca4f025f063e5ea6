// Counts the sends that one device holds, and the time for which it can hold no more.
import sorted { SortedMap }
import ./nanos { Nanos, phase_at }
import ./outcome { Return, Tally }
import ./trace { Event }

// How many sends a device can hold.
pub type Depth = Int where it >= 1, "has to be 1 or more"

// A flush has no blocks, and comes back all at once.
pub const flush_size = 1

// What is kept of the send that has a slot.
data Slot { sent: Nanos, blocks_left: Int }

pub type Slots {
  pub readonly depth: Depth,
  from: Duration,                                 // When the warm-up ends.
  sends: SortedMap<Int, Slot> = SortedMap.new(),  // Those in the drive, by their lines.
  most_taken: Size = 0,                           // Since the warm-up.
  pub readonly beyond_depth: Tally = Tally {},
  latest: Nanos = 0,                              // The time of the latest event,
  full: Nanos = 0,                                // and how long the queue had been full by then.
  measured_full: Nanos = 0,                       // The part of that since the warm-up.
  loads: ProofOnly<List<Size>> = proof_only([]),  // How many sends it held in each nanosecond.
  most_ever: ProofOnly<Size> = proof_only(0),     // The most taken, with the warm-up.
}
  claim @loads.size == @latest and @full == @loads.count(load => load >= @depth)
  claim @measured_full == loads_from(@loads, @from).count(load => load >= @depth)
  claim @sends.is_valid() and @taken() <= @most_ever
  claim if @from <= 0s { @most_taken == @most_ever } else { @most_taken <= @most_ever }

  // It's warned of just when the drive has held more than it can.
  claim @beyond_depth.count >= 0 and (@beyond_depth.count > 0) == (@most_ever > @depth)

// How many of the blocks of the send on `line` are in the drive.
spec fn Slots.blocks_left(self, line: Int) -> Int? { @sends.get(line)?.blocks_left }

// The same as `loads`, up to `now`.
spec fn Slots.loads_by(self, now: Int) -> [Size] {
  @loads + range_list(@latest, now).map(_ => @taken())
}

spec fn loads_from(loads: [Size], from: Duration) -> [Size] {
  loads[min(max(from.micros() * 1000, 0), loads.size)..]
}

pub fn Slots.new(depth: Depth, from: Duration) -> Slots { Slots { depth, from } }

pub fn Slots.taken(self) -> Size { @sends.size }

pub fn Slots.sent_at(self, line: Int) -> Nanos {
  @sends.get(line)?.sent else panic("only a send that's in the drive comes back")
}

// Returns the time of the latest send in the drive whose time is wanted.
pub fn Slots.last_send_where(self, is_wanted: fn(Nanos) -> Bool) -> Nanos? {
  for entry in @sends.iter().descending() {
    if is_wanted(entry.value.sent) { return entry.value.sent }
  }

  none
}

// How long the queue has been full in all, if nothing has happened since the latest event.
pub fn Slots.full_by(self, now: Nanos) -> Nanos {
  require @latest <= now
  claim result == @loads_by(now).count(load => load >= @depth)

  if @taken() >= @depth { @full + (now - @latest) } else { @full }
}

// The same, without the warm-up.
pub fn Slots.measured_full_by(self, now: Nanos) -> Nanos {
  require @latest <= now
  claim result == loads_from(@loads_by(now), @from).count(load => load >= @depth)

  if phase_at(now, @from) is :warm_up or @taken() < @depth { return @measured_full }

  @measured_full + (now - Int(max(i128(@latest), nanos.of_duration(@from))))
}

// The most that have been taken since the warm-up, whose own sends may still have had theirs.
pub fn Slots.most_taken_by(self, now: Nanos) -> Size {
  require @latest <= now

  if phase_at(now, @from) is :warm_up { 0 } else { max(@most_taken, @taken()) }
}

// `returns` are what the event has completed or requeued in the drive.
pub fn Slots.apply(edit self, line: Int, event: Event, returns: [Return]) {
  claim @loads == (old self).loads_by(event.time) and @depth == old @depth and @from == old @from

  // Each send takes a slot, and no slot changes unless some of its send has come back.
  claim every send: Int {
    if not returns.any(part => part.send == send) {
      match event.action {
        :send(range) if send == line => @blocks_left(send) == range.count()
        :send_flush if send == line => @blocks_left(send) == flush_size
        else => @blocks_left(send) == (old self).blocks_left(send)
      }
    }
  }

  full = @full_by(event.time)
  measured_full = @measured_full_by(event.time)
  @most_taken = @most_taken_by(event.time)
  @full = full
  @measured_full = measured_full
  @loads = proof_only(@loads + range_list(@latest, event.time).map(_ => @sends.size))
  @latest = event.time
  if event.action is :send(range) { @occupy(line, range.count()) }
  if event.action is :send_flush { @occupy(line, flush_size) }
  for part in returns { @release(part) }
}

fn Slots.occupy(edit self, line: Int, blocks: Int) {
  claim @blocks_left(line) == blocks
  claim every other: Int {
    other == line or @blocks_left(other) == (old self).blocks_left(other)
  }

  _ = @sends.put(line, Slot { sent: @latest, blocks_left: blocks })
  if phase_at(@latest, @from) is :measured { @most_taken = max(@most_taken, @sends.size) }
  @most_ever = proof_only(max(@most_ever, @sends.size))
  if @sends.size > @depth { @beyond_depth.add(line) }
}

fn Slots.release(edit self, part: Return) {
  // A send keeps its slot until the last of its blocks is back.
  claim (old self).blocks_left(part.send) is some(left)
    and if left == part.blocks {
      @blocks_left(part.send) is none
    } else {
      @blocks_left(part.send) == left - part.blocks
    }

  claim every other: Int {
    other == part.send or @blocks_left(other) == (old self).blocks_left(other)
  }

  edit slot = @sends.get(part.send) else panic("only a send that's in the drive comes back")
  slot.blocks_left -= part.blocks
  if slot.blocks_left == 0 { _ = @sends.remove(part.send) }
}
