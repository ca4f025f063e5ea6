// Drops the queue events that only repeat what a split left.
//
// After a split, a process sets up the front part (a G line) or merges it before it does anything
// else. Some kernels first queue the remainder again, and that's no new request. But in a trace
// without G lines a new request for those blocks looks just the same, so there it's taken as new.
import ./blocks { Block }
import ./stamped { Stamped }
import ./trace { Event, Kind }

// Its end isn't known if the split may have been of more than one request.
pub data Remainder { kind: Kind, start: Block, end: Block? }

pub type Repeats {
  remainders: Map<u32, Remainder> = Map(),  // For a process whose latest step was a split.
  has_setups: Bool = false,
  pub readonly undecided: Stamped? = none,  // A repeat, if the device's first G line comes next.
}
  claim if @undecided is some(earlier) { earlier.event.action is :queue(_, _) }

// Whether the event queues blocks from where its process has just made a cut.
pub spec fn Repeats.may_repeat(self, event: Event) -> Bool {
  event.action is :queue(range, _)
    and @remainders.get(event.pid) is some(remainder)
    and remainder.kind == event.kind
    and remainder.start == range.start
}

pub fn Repeats.new() -> Repeats { Repeats {} }

pub fn Repeats.note_split(edit self, pid: u32, remainder: Remainder) {
  @remainders[pid] = remainder
}

pub fn Repeats.has_split(self, pid: u32) -> Bool { @remainders.has(pid) }

pub fn Repeats.forget_split(edit self, pid: u32) {
  claim not @has_split(pid) and identical(@undecided, old @undecided)

  @remainders.swap_remove(pid)
}

// Returns the earlier event that this one shows to be a new request after all, if there is one.
pub fn Repeats.settle(edit self, next: Event) -> Stamped? {
  claim result is none or result == old @undecided
  claim identical(@remainders, old @remainders)

  earlier = @undecided.take()
  if next.action is not :set_up { return earlier }

  @has_setups = true
  none
}

// Returns true if the event is a repeat, or can't be told from one until the next.
pub fn Repeats.swallows(edit self, current: Stamped) -> Bool {
  claim if result { (old self).may_repeat(current.event) }

  event = current.event

  // Any other may come from an interrupt, and bear the id of whichever process was running.
  if event.action is not :queue(_, _) | :queue_flush(_) | :split(_) | :set_up | :merge {
    return false
  }

  remainder = @remainders.swap_remove(event.pid) else return false
  :queue(range, _) = event.action else return false
  if event.kind != remainder.kind or range.start != remainder.start { return false }
  if remainder.end is some(end) and range.end != end { return false }

  if not @has_setups { @undecided = current }

  true
}
