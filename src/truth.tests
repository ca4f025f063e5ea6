// Compares what the command makes of the pretend machine's traces with what really happened.
import ./analysis { Analysis, Device }
import ./blocks { Blocks }
import ./flushes { Flushes }
import ./machine { Cell, Load, Machine, Setup, Truth, drive_ids }
import ./outcome { Facts, Finished, Unfinished }
import ./settings { Settings }
import ./trace { DeviceId }
import ./traces { analysis_of }

// Returns each of a finished request's pieces, and its first block.
fn pieces_of(truth: Truth) -> Map<Blocks, Cell> {
  runs = truth.completed
    .sorted_by(cell => cell.block)
    .group_by(cell => truth.cuts.count(cut => cut <= cell.block))
  Map.of(
    runs.values(),
    run => (Blocks { start: run[0].block, end: run[0].block + run.size }, run[0]),
  )
}

fn check_finished(request: Finished, world: Machine) {
  truth = world.truths[request.facts.line]
  timing = request.timing
  expect request.facts == truth.facts
  expect truth.timing() == timing
  expect not world.is_unended(request.facts.line)

  true_pieces = pieces_of(truth)
  expect (request.pieces?.count else 1) == true_pieces.size
  last = true_pieces[request.pieces?.last else true_pieces.keys()[0]]
  expect request.requeued_sends == last.requeued_sends
  expect request.requeued_sends.sum(span => span.end - span.start) == timing.requeued

  pieces = request.pieces else return
  expect last.sent == timing.sent and last.completed == timing.completed and pieces.count > 1

  slowest = true_pieces[pieces.slowest]
  expect pieces.slowest_in_drive == slowest.completed - slowest.sent
  expect truth.completed.all(cell => cell.completed - cell.sent <= pieces.slowest_in_drive)
}

fn check_unfinished(request: Unfinished, world: Machine) {
  truth = world.truths[request.facts.line]
  var in_host = 0, in_drive = 0
  for command in world.commands {
    count = command.cells.count(cell => cell.request == request.facts.line)
    if command.is_sent { in_drive += count } else { in_host += count }
  }

  expect truth.timing() is none or world.is_unended(request.facts.line)
  expect request == Unfinished {
    facts: truth.facts,
    queued: truth.queued,
    in_host,
    in_drive,
    lacks_only_end: truth.blocks_left == 0,
  }
}

fn check_device(device: Device, world: Machine, drive: Size) {
  truths = world.truths.values().filter(truth => truth.drive == drive)
  unfinished = device.unfinished()

  // No request is lost or invented, and none is flagged without a reason.
  reported = device.slow.map(request => request.facts) + unfinished.map(request => request.facts)
  expect reported.sorted_by(facts => facts.line).map(facts => (facts.line, facts.work))
    == truths.map(truth => (truth.facts.line, truth.facts.work))
  for facts in reported {
    expect facts.ambiguity is none or world.may_be_flagged(facts.line)
  }

  // One that isn't flagged is right in every detail.
  for request in device.slow {
    if request.facts.ambiguity is none { check_finished(request, world) }
  }

  for request in unfinished {
    if request.facts.ambiguity is none { check_unfinished(request, world) }
  }

  unmatched = unmatched_lines(world, drive_ids[drive]).map(line => world.lines[line - 1])
  with_blocks = unmatched.count(text => text.contains(" + ") or text.contains(" / "))
  if not truths.any(truth => truth.has_had_rival) { expect with_blocks == 0 }
  check_flushes(device.durability.flushes, unmatched.size - with_blocks, world, drive)
}

// `unmatched` counts the flushes' events and the ends that match no request.
fn check_flushes(found: Flushes, unmatched: Int, world: Machine, drive: Size) {
  truths = world.flushes.filter(flush => flush.drive == drive)
  expect found.returned.map(flush => flush.span.end).is_sorted()
  for flush in found.returned.filter(each => not each.is_ambiguous) {
    expect truths.any(truth => truth.sends.has((flush.line, flush.span.start, flush.span.end)))
  }

  if truths.any(truth => truth.has_had_rival) or world.has_rival_writes(drive) { return }

  expect found.returned.count(flush => not flush.is_ambiguous)
    == truths.sum(truth => truth.sends.size)

  // The ends of writes that failed in the host are unmatched. Another is left over only if a forced
  // write was wrongly given another's.
  expect unmatched == world.unmatched_ends[drive]
    or world.truths.any(
      (line, truth) => truth.drive == drive and truth.facts.is_forced and world.may_be_flagged(line)
    )

  // A new flush that's sent ahead of a requeued one looks like its resend.
  if truths.any(truth => truth.stage is :requeued and truth.is_contested) { return }

  expect found.outstanding().size == truths.count(truth => truth.stage is :in_drive | :requeued)
}

pub fn checked_analysis(world: Machine) -> Analysis {
  found = analysis_of(world.lines)
  for drive, id in drive_ids {
    check_device(found.devices.get(id) else Device.new(found.settings), world, drive)
  }

  found
}

// Returns each change in the slots that the command counts as taken, which is the truth unless the
// trace leaves it to guess.
pub fn checked_loads(world: Machine, id: DeviceId) -> List<Load> {
  var found = Analysis.new(Settings { depth: 1 }), loads = List<Load>()
  for index, line in world.lines {
    found.add_line(line)
    sends = found.devices.get(id)?.drive?.slots.taken() else 0
    machine.note_change(edit loads, Load { line: index + 1, time: found.end, sends })
  }

  drive = drive_ids.find(id) else panic("the machine has that drive")
  if not has_rivals(world, drive) { expect loads == world.loads[drive] }
  loads
}

// Likewise for the times at which it takes the drive to have completed something.
pub fn checked_completions(world: Machine, id: DeviceId) -> Set<Int> {
  var found = Analysis.new(Settings { depth: 1 }), times = Set<Int>()
  for line in world.lines {
    found.add_line(line)
    if found.devices.get(id)?.drive?.silences.latest is some(time) and time > 0 { times.add(time) }
  }

  drive = drive_ids.find(id) else panic("the machine has that drive")
  if not has_rivals(world, drive) { expect times == Set.of(world.completions[drive]) }
  times
}

// Likewise for the unfinished flush requests that it takes to have had their first flush.
pub fn checked_flushed(world: Machine, device: Device) -> List<Int> {
  waiting = device.durability.flushes.unfinished().map(request => request.facts.line)
  var lines = List<Int>()
  for request in device.unfinished().filter(each => each.facts.work is :flush) {
    Facts { line, ambiguity, .. } = request.facts
    if ambiguity is none { expect waiting.has(line) == not world.is_unended(line) }
    if not waiting.has(line) { lines.push(line) }
  }

  lines
}

pub fn line_times(world: Machine) -> List<Int> {
  var found = Analysis.new(Settings {}), times = List<Int>()
  for line in world.lines {
    found.add_line(line)
    times.push(found.end)
  }

  times
}

// Returns the lines that the command counts as unmatched when there's no warm-up.
pub fn unmatched_lines(world: Machine, id: DeviceId) -> List<Int> {
  var found = Analysis.new(Settings {}), lines = List<Int>()
  for index, line in world.lines {
    found.add_line(line)
    lines.grow_to(found.devices.get(id)?.unmatched().count else 0, index + 1)
  }

  expect lines.min() == found.devices.get(id)?.unmatched().first_line
  lines
}

fn has_rivals(world: Machine, drive: Size) -> Bool {
  world.truths.any((_, truth) => truth.drive == drive and truth.has_had_rival)
    or world.flushes.any(flush => flush.drive == drive and flush.has_had_rival)
}

test "each request is rebuilt from the trace's text as it happened, or is flagged" (setup: Setup) {
  _ = checked_analysis(machine.run(setup))
}

// Some faults take a coincidence that only one trace in thousands has.
test "each request is rebuilt or flagged in many traces" {
  set_time_limit(120s)
  for seed in 0..10_000 { _ = checked_analysis(machine.run(machine.setup_of(seed))) }
}

test "each request is rebuilt or flagged in many traces where the host fails some of the work" {
  set_time_limit(120s)
  for seed in 0..10_000 {
    _ = checked_analysis(machine.run(machine.setup_of(seed, fails_in_host: true)))
  }
}

test "each request is rebuilt or flagged in many traces where some flush requests are forced" {
  set_time_limit(120s)
  for seed in 0..10_000 {
    setup = machine.setup_of(seed, fails_in_host: seed % 11 < 5, forces_flushes: true)
    _ = checked_analysis(machine.run(setup))
  }
}

test "each request is rebuilt or flagged when a guessed completion's end comes many flushes later" {
  _ = checked_analysis(machine.run(machine.setup_of(678_032)))
}
