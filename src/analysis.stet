// Takes a trace a line at a time. Of the requests that have finished it keeps only the slow ones,
// so a trace can be far larger than memory.
import ./drive { Drive }
import ./durability { Durability }
import ./journey { Timing }
import ./nanos { Nanos, Phase, is_slow }
import ./outcome { Finished, Tally, Unfinished }
import ./settings { Settings }
import ./stamped { Stamped }
import ./trace { DeviceId, Event }
import ./tracker { Tracker }

// The times of several requests, added up.
pub data Totals {
  count: Int = 0,
  host: i128 = 0,
  requeued: i128 = 0,
  drive: i128 = 0,
  longest: Nanos = 0,
}

pub fn Totals.add(edit self, timing: Timing) {
  @count += 1
  @host += timing.host()
  @requeued += timing.requeued
  @drive += timing.drive()
  @longest = max(@longest, timing.total())
}

// The warm-up is followed like the rest, since its work shares sends, flushes and slots with the
// measured requests. Only those are recorded when they finish.
pub data Device {
  settings: Settings,
  tracker: Tracker = Tracker.new(),
  durability: Durability = Durability.new(),
  finished: Totals = Totals {},
  ambiguous: Tally = Tally {},  // Of the finished requests.
  slow: List<Finished> = [],
  unmatched_by_phase: Map<Phase, Tally> = Map(),
  drive: Drive?,  // It's followed only if the depth is known.
}

pub fn Device.new(settings: Settings) -> Device { Device { settings, drive: Drive.of(settings) } }

fn Device.phase_at(self, time: Nanos) -> Phase { nanos.phase_at(time, @settings.warm_up_end()) }

// The first nanosecond that's measured.
spec fn Device.start(self) -> Int { (@settings.from else 0s).micros() * 1000 }

spec fn Device.has_only_measured(self) -> Bool {
  every request in @slow { request.timing.queued >= @start() }
}

fn Device.apply(edit self, line: Int, take event: Event) {
  // However a warm-up request finishes, it never reaches the stalls.
  claim @settings == old @settings
  claim if (old self).has_only_measured() { @has_only_measured() }

  full = @drive?.slots.full_by(event.time) else 0
  current = Stamped { line, event, full }

  // The tracker follows the blocks. Flushes and ends then decide which requests have finished.
  var progress = @tracker.apply(current)
  @durability.apply(current, edit progress, @tracker.may_need_flush())
  if edit @drive is some(drive) { drive.apply(line, current.event, progress) }
  if progress.is_unmatched {
    @unmatched_by_phase.get_or_insert(@phase_at(current.event.time), Tally {}).add(line)
  }

  for request in progress.finished { @record(request) }
}

fn Device.record(edit self, request: Finished) {
  // A request is kept for the stalls just when it's measured and slow.
  spec is_measured = request.timing.queued >= (old self).start()
  claim if is_measured and request.timing.total() >= (old @settings).slow.micros() * 1000 {
    @slow == old @slow + [request]
  } else {
    @slow == old @slow
  }

  // A warm-up request is in no count, mean or warning of the finished ones.
  claim if is_measured {
    @finished.count == old @finished.count + 1
  } else {
    identical(self, old self)
  }

  if @phase_at(request.timing.queued) is :warm_up { return }

  @finished.add(request.timing)
  if request.facts.ambiguity is not none { @ambiguous.add(request.facts.line) }
  if is_slow(request.timing.total(), @settings.slow) { @slow.push(request) }
}

// The oldest comes first.
pub fn Device.unfinished(self, phase: Phase = :measured) -> List<Unfinished> {
  var requests = @durability.unfinished(@tracker.unfinished())
  requests.retain(request => @phase_at(request.queued) == phase)
  requests.sorted_by(request => request.facts.line)
}

// The events that match no request.
pub fn Device.unmatched(self, phase: Phase = :measured) -> Tally {
  @unmatched_by_phase.get(phase) else Tally {}
}

// The flushes that were sent and haven't completed.
pub fn Device.outstanding(self, phase: Phase = :measured) -> Tally {
  var lines = Tally {}
  for flush in @durability.flushes.outstanding() {
    if @phase_at(flush.sent) == phase { lines.add(flush.line) }
  }

  lines
}

pub type Analysis {
  pub readonly settings: Settings,
  pub readonly devices: Map<DeviceId, Device> = Map(),
  pub readonly end: Nanos = 0,  // The time of the latest event.
  pub readonly unreadable: Tally = Tally {},
  line: Int = 0,
}

pub data OutOfOrder { line: Int }

pub fn Analysis.new(settings: Settings) -> Analysis { Analysis { settings } }

pub fn Analysis.add_line(edit self, text: [u8]) {
  @line += 1
  match trace.parse_line(text) {
    :event(event) => {
      if event.time < @end { fail OutOfOrder { line: @line } }
      @end = event.time
      edit device = @devices.get_or_insert_by(event.device, () => Device.new(@settings))
      device.apply(@line, event)
    }
    :unreadable => @unreadable.add(@line)
    :remark => {}
  }
}
