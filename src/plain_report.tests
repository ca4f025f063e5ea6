// A slow, plain version of the report, written from README.md and NOTES.md. It shares no code with
// the real one, works out overlaps a tick at a time, and leaves out the columns' padding.
import ./blocks { Blocks }
import ./flushes { Flush }
import ./journey { Timing }
import ./machine { Load, tick }
import ./outcome { Facts, Finished, Tally, Unfinished }

// All that happened on one device.
pub data History {
  device: Text,
  finished: List<Finished>,
  unfinished: List<Unfinished>,
  flushed: List<Int>,  // The flush requests that have had their first flush.
  flushes: List<Flush>,
  unmatched: List<Int>,    // The lines of the events that match no request,
  outstanding: List<Int>,  // and of the flushes that never completed.
  times: List<Int>,        // Of each of the trace's lines.
  loads: List<Load>,
  completions: Set<Int>,
  end: Int,
}

pub data Options { slow_ms: Int, stalls: Int, rows: Int, depth: Int?, from_us: Int? = none }

fn Options.from(self) -> Int { (@from_us else 0) * 1000 }

fn millis(nanos: Int) -> Text { (F64(nanos / 1000) / 1000.0).to_fixed(3) }

fn seconds(nanos: Int) -> Text { (F64(nanos) / 1_000_000_000.0).to_fixed(9) }

fn requests(count: Int) -> Text {
  if count == 1 { "1 request" } else { "{count} requests" }
}

fn label(blocks: Blocks) -> Text { "{blocks.start} + {blocks.end - blocks.start}" }

fn total(timing: Timing) -> Int { timing.finished - timing.queued }

fn drive(timing: Timing) -> Int { timing.completed - timing.sent }

fn host(timing: Timing) -> Int { total(timing) - drive(timing) - timing.requeued }

fn longest(all: [Finished]) -> Int { all.map(request => total(request.timing)).max() else 0 }

fn time_when(start: Int, end: Int, holds: fn(Int) -> Bool) -> Int {
  var time = 0
  for moment in start..end by tick {
    if holds(moment) { time += tick }
  }

  time
}

fn is_full(history: History, depth: Int, moment: Int) -> Bool {
  (history.loads.last_where(load => load.time <= moment)?.sends else 0) >= depth
}

fn queue_full(request: Finished, history: History, depth: Int) -> Int {
  timing = request.timing
  time_when(timing.queued, timing.finished, moment => {
    is_in_drive = timing.sent <= moment < timing.completed
    is_requeued = request.requeued_sends.any(send => send.start <= moment < send.end)
    not is_in_drive and not is_requeued and is_full(history, depth, moment)
  })
}

fn beyond_depth(history: History, options: Options) -> Tally {
  depth = options.depth else return Tally {}
  var lines = List<Int>(), before = 0
  for load in history.loads {
    if load.sends > before and load.sends > depth { lines.push(load.line) }
    before = load.sends
  }

  tally_of(lines)
}

fn holders(timing: Timing, flushes: [Flush]) -> List<Flush> {
  flushes
    .filter(flush => timing.queued < flush.span.end <= timing.finished)
    .filter(flush => flush.span.start <= timing.sent or flush.span.end > timing.completed)
}

fn time_held(timing: Timing, flushes: [Flush], start: Int, end: Int) -> Int {
  held_by = holders(timing, flushes)
  time_when(start, end, moment => held_by.any(flush => {
    is_behind = flush.span.start > timing.sent or flush.span.end > timing.completed
    flush.span.start <= moment < flush.span.end
      and not (is_behind and timing.sent <= moment < timing.completed)
  }))
}

fn cause(timing: Timing, flushes: [Flush]) -> Text {
  in_drive = time_held(timing, flushes, timing.sent, timing.completed)
  outside = time_held(timing, flushes, timing.queued, timing.finished) - in_drive
  if 2 * drive(timing) > total(timing) {
    return if 2 * in_drive > drive(timing) { "a flush" } else { "the drive" }
  }

  if 2 * outside > total(timing) - drive(timing) { return "a flush" }

  if timing.requeued > host(timing) { "sends that were requeued" } else { "the host" }
}

fn means(all: [Finished]) -> Text {
  in_host = millis(all.sum(request => host(request.timing)) / all.size)
  requeued = millis(all.sum(request => request.timing.requeued) / all.size)
  in_drive = millis(all.sum(request => drive(request.timing)) / all.size)
  "Mean: {in_host} ms in the host, {requeued} ms requeued, {in_drive} ms in the drive"
}

fn row(facts: Facts, figures: [Text], take notes: List<Text>) -> Text {
  if facts.is_merged { notes.push("merged") }
  if facts.requeues == 1 { notes.push("1 requeue") }
  if facts.requeues > 1 { notes.push("{facts.requeues} requeues") }
  match facts.error {
    some(error) if error.is_in_host => notes.push("FAILED in the host with error {error.code}")
    some(error) => notes.push("FAILED with error {error.code}")
    none => {}
  }

  if facts.ambiguity is some(ambiguity) {
    notes.push(match ambiguity {
      :same_blocks(some(line)) => "AMBIGUOUS: shares blocks with line {line}"
      :same_blocks(none) => "AMBIGUOUS: shares blocks with work that has no request"
      :completed_unsent(line) => "AMBIGUOUS: line {line} completes blocks that weren't sent"
      :which_flush => "AMBIGUOUS: another flush may have served it"
    })
  }

  work: Text = if facts.work is :blocks(kind, blocks) { "{kind} {label(blocks)}" } else { "flush" }
  "{facts.line} {work} {facts.process} {figures.join(" ")} {notes.join("; ")}".trim_end()
}

fn finished_row(request: Finished, history: History, options: Options) -> Text {
  timing = request.timing
  var notes = List<Text>()
  if request.pieces is some(pieces) {
    notes.push("{pieces.count} pieces, last {label(pieces.last)}")
    if pieces.slowest_in_drive != drive(timing) {
      notes.push("{label(pieces.slowest)} was {millis(pieces.slowest_in_drive)} ms in the drive")
    }
  }

  held = time_held(timing, history.flushes, timing.queued, timing.finished)
  var times: List<Int> = [total(timing), host(timing), timing.requeued, drive(timing), held]
  if options.depth is some(depth) { times.push(queue_full(request, history, depth)) }
  row(request.facts, times.map(time => millis(time)), notes)
}

fn limited(rows: [Text], options: Options) -> List<Text> {
  var shown = copy rows.first_items(options.rows)
  if shown.size < rows.size { shown.push("and {rows.size - shown.size} more (see --rows)") }
  shown
}

// Each request joins together all the groups that it meets.
fn stalls_of(slow: [Finished]) -> List<List<Finished>> {
  var stalls = List<List<Finished>>()
  for request in slow {
    Timing { queued, finished, .. } = request.timing
    var joined: List<Finished> = [request], apart = List<List<Finished>>()
    for stall in stalls {
      meets =
        stall.any(other => other.timing.queued <= finished and queued <= other.timing.finished)
      if meets { joined += stall } else { apart.push(stall) }
    }

    stalls = apart + [joined.sorted_by(each => each.facts.line)]
  }

  stalls.sorted_by(stall => (-longest(stall), stall[0].facts.line))
}

fn cause_line(stall: [Finished], history: History, options: Options) -> Text {
  flushes = history.flushes
  timings = stall.map(request => request.timing)
  stuck = timings.filter(timing => cause(timing, flushes) == "the drive")
  hung = stall
    .filter(request => cause(request.timing, flushes) == "sends that were requeued")
    .flat_map(request => request.requeued_sends)
  var causes = Map<Text, Int>(), waiting = 0
  for request in stall {
    timing = request.timing
    behind = time_when(timing.queued, timing.finished, moment => {
      is_stuck = stuck.any(other => other.sent <= moment < other.completed)
      is_hung = hung.any(send => send.start <= moment < send.end)
      not (timing.sent <= moment < timing.completed) and (is_stuck or is_hung)
    })

    if cause(timing, flushes) == "the host" and 2 * behind > total(timing) - drive(timing) {
      waiting += 1
    } else if cause(timing, flushes) == "the host"
        and options.depth is some(depth)
        and 2 * queue_full(request, history, depth) > host(timing) {
      causes.increment("a full drive queue")
    } else {
      causes.increment(cause(timing, flushes))
    }
  }

  line = "Cause: " + causes.map((name, count) => "{name} ({requests(count)})").join(", then ")
  if waiting == 0 { line } else { "{line}, with {waiting} more waiting in the host meanwhile" }
}

fn is_uncertain(request: Finished, flushes: [Flush]) -> Bool {
  if request.facts.ambiguity is not none { return true }

  cause(request.timing, flushes) == "a flush"
    and holders(request.timing, flushes).any(flush => flush.is_ambiguous)
}

fn pause_lines(stall: [Finished], history: History, options: Options) -> List<Text> {
  start = stall[0].timing.queued
  var stretches = List<(Int, Int)>()
  for moment in start..history.end by tick {
    if not stall.any(each => each.timing.sent <= moment < each.timing.completed) { continue }

    if stretches.last()?.1 == moment and not history.completions.has(moment) {
      stretches[stretches.size - 1].1 += tick
    } else {
      stretches.push((moment, moment + tick))
    }
  }

  stretches
    .filter(((from, to)) => to - from >= options.slow_ms * 1_000_000)
    .sorted_by(((from, to)) => from - to)
    .map(((from, to)) => "Pause: {millis(to - from)} ms from {seconds(from)} s with no completion")
}

fn flush_lines(stall: [Finished], flushes: [Flush]) -> List<Text> {
  holds = stall.flat_map(request => holders(request.timing, flushes))
  Set.of(holds).keys().sorted_by(flush => flush.span.start - flush.span.end).map(flush => {
    "Flush on line {flush.line}: {millis(flush.span.end - flush.span.start)} ms "
      + (if flush.is_requeued { "until it was requeued, " } else { "in the drive, " })
      + "held {requests(holds.count(each => each == flush))}"
      + if flush.is_ambiguous { " (AMBIGUOUS: overlaps another flush)" } else { "" }
  })
}

fn stall_lines(title: Str, stall: [Finished], history: History, options: Options) -> List<Text> {
  flushes = history.flushes
  start = stall[0].timing.queued
  end = stall.map(request => request.timing.finished).max() else start
  causes = cause_line(stall, history, options)
  var lines: List<Text> = [
    "{title}: {millis(end - start)} ms from {seconds(start)} s, {requests(stall.size)}",
    causes,
  ]
  uncertain = stall.count(request => is_uncertain(request, flushes))
  if uncertain > 0 {
    lines.push("UNCERTAIN: the match is ambiguous for {requests(uncertain)}")
  }

  if causes.contains("a full drive queue") and beyond_depth(history, options).count > 0 {
    lines.push("UNCERTAIN: more sends were in the drive than --depth allows")
  }

  lines.push(means(stall))
  if options.depth is not none {
    lines += limited(pause_lines(stall, history, options), options)
  }

  lines += limited(flush_lines(stall, flushes), options)
  last_columns = if options.depth is none { "notes" } else { "queue full notes" }
  lines.push("line request process total ms host requeued drive held by flush {last_columns}")
  slowest_first = stall.sorted_by(request => -total(request.timing))
  lines + limited(slowest_first.map(request => finished_row(request, history, options)), options)
}

fn unfinished_lines(history: History, options: Options) -> List<Text> {
  if history.unfinished.is_empty() { return [] }

  heading: List<Text> = [
    "Unfinished when the trace ended at {seconds(history.end)} s",
    "line request process age ms blocks in host in drive notes",
  ]
  rows = history.unfinished.sorted_by(request => request.facts.line).map(request => {
    age = millis(history.end - request.queued)
    is_written = if request.facts.work is :flush {
      history.flushed.has(request.facts.line)
    } else {
      request.facts.is_forced and request.in_host + request.in_drive == 0
    }

    notes: List<Text> = if is_written { ["waiting for its flush to end"] } else { [] }
    row(request.facts, [age, "{request.in_host}", "{request.in_drive}"], notes)
  })

  heading + limited(rows, options)
}

fn tally_of(lines: [Int]) -> Tally { Tally { count: lines.size, first_line: lines.min() } }

fn tally_lines(tallies: [(Str, Tally)]) -> List<Text> {
  tallies.filter_map(((subject, tally)) => {
    tally.first_line.map(line => "{subject}: {tally.count}, the first on line {line}")
  })
}

fn warnings(history: History, options: Options) -> List<Text> {
  flagged = history.finished.filter(request => request.facts.ambiguity is not none)
  tally_lines([
    ("Finished requests whose match is ambiguous", tally_of(flagged.map(each => each.facts.line))),
    ("Events that match no request", tally_of(history.unmatched)),
    ("Flushes that were sent and never completed", tally_of(history.outstanding)),
    ("Sends beyond the depth", beyond_depth(history, options)),
  ])
}

// Keeps the requests and the lines whose times are wanted, and all that the drive did.
fn History.only(self, is_wanted: fn(Int) -> Bool) -> History {
  History {
    ..self,
    finished: @finished.filter(request => is_wanted(request.timing.queued)),
    unfinished: @unfinished.filter(request => is_wanted(request.queued)),
    unmatched: @unmatched.filter(line => is_wanted(@times[line - 1])),
    outstanding: @outstanding.filter(line => is_wanted(@times[line - 1])),
  }
}

// Returns what goes to standard error.
pub fn warm_up_lines(whole: History, options: Options) -> List<Text> {
  history = whole.only(time => time < options.from())
  var lines = tally_lines([
    ("Unfinished requests", tally_of(history.unfinished.map(each => each.facts.line))),
    ("Events that match no request", tally_of(history.unmatched)),
    ("Flushes that were sent and never completed", tally_of(history.outstanding)),
  ])
  if not lines.is_empty() {
    lines.insert(0, "blkstall: left out with the warm-up of device {history.device}:")
  }

  lines
}

fn queue_line(history: History, depth: Int, from: Int) -> Text {
  var taken = history.loads.filter(load => load.time >= from).map(load => load.sends)
  if from <= history.end and history.loads.last_where(load => load.time < from) is some(last) {
    taken.push(last.sends)
  }

  // The warm-up may end in the middle of a tick.
  start = history.loads.first()?.time else history.end
  var full = 0
  for moment in start..history.end by tick {
    if is_full(history, depth, moment) { full += (moment + tick - from).clamp(0, tick) }
  }

  "Drive queue: at most {taken.max() else 0} of {depth} taken, full for {millis(full)} ms"
}

// Returns the lines that aren't blank.
pub fn lines_of(whole: History, options: Options) -> List<Text> {
  history = whole.only(time => time >= options.from())
  since: Text = if options.from_us is none { "" } else { " from {seconds(options.from())} s" }
  finished = history.finished
  slow = finished.filter(request => total(request.timing) >= options.slow_ms * 1_000_000)
  var lines: List<Text> = [
    "Device {history.device}{since}: {requests(finished.size)} finished, "
      + "{slow.size} slow ({options.slow_ms}ms or more), {history.unfinished.size} unfinished",
  ]
  if not finished.is_empty() {
    lines += [means(finished), "Slowest: {millis(longest(finished))} ms"]
  }

  if options.depth is some(depth) { lines.push(queue_line(history, depth, options.from())) }
  lines += warnings(history, options)

  stalls = stalls_of(slow)
  for index, stall in stalls.first_items(options.stalls) {
    lines += stall_lines("Stall {index + 1} of {stalls.size}", stall, history, options)
  }

  left_out = stalls.size - options.stalls
  if left_out == 1 { lines.push("and 1 more stall (see --stalls)") }
  if left_out > 1 { lines.push("and {left_out} more stalls (see --stalls)") }

  lines + unfinished_lines(history, options)
}
