// Words an analysis for a person to read.
import sorted
import unicode
import ./analysis { Analysis, Device, Totals }
import ./flushes { Flush }
import ./holds { FlushLog }
import ./nanos { Nanos, as_millis, as_seconds }
import ./outcome { Facts, Finished, Tally, Unfinished }
import ./settings { Settings }
import ./slots { Slots }
import ./stalls { Cause, Stall, Verdict }
import ./trace { DeviceId }

pub fn render(trace_analysis: Analysis) -> Text {
  var sections = List<Text>()
  for id, device in trace_analysis.devices {
    unfinished = device.unfinished()
    sections.push(summary(id, device, unfinished.size, trace_analysis.end))
    sections.append(stall_sections(device))
    if not unfinished.is_empty() {
      sections.push(unfinished_section(unfinished, trace_analysis.end, trace_analysis.settings))
    }
  }

  sections.join("\n")
}

const unmatched_events = "Events that match no request"
const outstanding_flushes = "Flushes that were sent and never completed"

// What went wrong in the warm-up is left out of the report, but is never dropped silently.
pub fn warm_up_warnings(id: DeviceId, device: Device) -> Text? {
  var unfinished = Tally {}
  for request in device.unfinished(:warm_up) { unfinished.add(request.facts.line) }
  warnings = warning(unfinished, "Unfinished requests")
    + warning(device.unmatched(:warm_up), unmatched_events)
    + warning(device.outstanding(:warm_up), outstanding_flushes)
  if warnings.is_empty() { return none }

  "left out with the warm-up of device {id.label()}:\n{warnings.trim_end()}"
}

fn requests(count: Int) -> Text { count.with_noun("request", "requests") }

fn summary(id: DeviceId, device: Device, unfinished: Int, end: Nanos) -> Text {
  Settings { slow, from, .. } = device.settings
  var text = "Device {id.label()}"
  if from is some(start) { text += " from {as_seconds(nanos.of_duration(start))} s" }
  text += ": {requests(device.finished.count)} finished, "
  text += "{device.slow.size.with_commas()} slow ({slow} or more), {unfinished.with_commas()} unfinished\n"
  if device.finished.count > 0 {
    text += "  Mean: {means(device.finished)}\n"
    text += "  Slowest: {as_millis(device.finished.longest)} ms\n"
  }

  if device.drive is some(drive) { text += queue_line(drive.slots, end) }
  text += warning(device.ambiguous, "Finished requests whose match is ambiguous")
  text += warning(device.unmatched(), unmatched_events)
  text += warning(device.outstanding(), outstanding_flushes)
  if device.drive is some(drive) {
    text += warning(drive.slots.beyond_depth, "Sends beyond the depth")
  }

  text
}

fn queue_line(slots: Slots, end: Nanos) -> Text {
  most = slots.most_taken_by(end)
  "  Drive queue: at most {most.with_commas()} of {slots.depth.with_commas()} taken, "
    + "full for {as_millis(slots.measured_full_by(end))} ms\n"
}

fn means(totals: Totals) -> Text {
  require totals.count > 0

  host = as_millis(Int(totals.host / totals.count))
  requeued = as_millis(Int(totals.requeued / totals.count))
  drive = as_millis(Int(totals.drive / totals.count))
  "{host} ms in the host, {requeued} ms requeued, {drive} ms in the drive"
}

fn warning(tally: Tally, subject: Str) -> Text {
  first = tally.first_line else return ""
  "  {subject}: {tally.count.with_commas()}, the first on line {first}\n"
}

// The stall with the slowest request comes first.
fn stall_sections(device: Device) -> List<Text> {
  var all = stalls.group(device.slow)
  all.sort_by_int(stall => -totals_of(stall).longest)
  if all.is_empty() { return [] }

  flushes = FlushLog.of(device.durability.flushes.returned)
  shown = device.settings.stalls
  var sections = List<Text>()
  for index, stall in all.first_items(shown) {
    text = stall_text(stall, device, flushes)
    sections.push("Stall {index + 1} of {all.size.with_commas()}: {text}")
  }

  if all.size > shown {
    sections.push(
      "and {(all.size - shown).with_noun("more stall", "more stalls")} (see --stalls)\n"
    )
  }

  sections
}

fn totals_of(stall: Stall) -> Totals {
  var totals = Totals {}
  for request in stall.requests { totals.add(request.timing) }
  totals
}

fn stall_text(stall: Stall, device: Device, flushes: FlushLog) -> Text {
  verdict = stall.verdict(flushes)
  length = as_millis(stall.span.length())
  "{length} ms from {as_seconds(stall.span.start)} s, {requests(stall.requests.size)}\n"
    + verdict_text(verdict)
    + depth_doubt(verdict, device)
    + "  Mean: {means(totals_of(stall))}\n"
    + pause_lines(stall, device)
    + flush_lines(verdict.held, device.settings)
    + request_table(stall.requests, device, flushes)
}

fn pause_lines(stall: Stall, device: Device) -> Text {
  drive = device.drive else return ""
  pauses = drive.silences.pauses(stall.requests.map(request => request.timing))
  var text = ""
  for pause in pauses.listed {
    text += "  Pause: {as_millis(pause.length())} ms from {as_seconds(pause.start)} s "
    text += "with no completion\n"
  }

  text + left_out(pauses.count(), device.settings)
}

// The longest flush comes first.
fn flush_lines(held: Map<Flush, Int>, settings: Settings) -> Text {
  var text = ""
  for flush in held.keys().sorted_by(each => -each.span.length()).first_items(settings.rows) {
    place = if flush.is_requeued { "until it was requeued" } else { "in the drive" }
    text += "  Flush on line {flush.line}: {as_millis(flush.span.length())} ms {place}, "
    text += "held {requests(held[flush])}"
    text += if flush.is_ambiguous { " (AMBIGUOUS: overlaps another flush)\n" } else { "\n" }
  }

  text + left_out(held.size, settings)
}

fn left_out(count: Size, settings: Settings) -> Text {
  if count <= settings.rows { return "" }

  "  and {(count - settings.rows).with_commas()} more (see --rows)\n"
}

table cause_name(cause: Cause) -> Str {
  :drive      => "the drive"
  :flush      => "a flush"
  :requeue    => "sends that were requeued"
  :full_queue => "a full drive queue"
  :host       => "the host"
}

fn verdict_text(verdict: Verdict) -> Text {
  causes = verdict.causes.map((cause, count) => "{cause_name(cause)} ({requests(count)})")
  var text = "  Cause: {causes.join(", then ")}"
  if verdict.backed_up > 0 {
    text += ", with {verdict.backed_up.with_commas()} more waiting in the host meanwhile"
  }

  if verdict.ambiguous > 0 {
    text += "\n  UNCERTAIN: the match is ambiguous for {requests(verdict.ambiguous)}"
  }

  text + "\n"
}

fn depth_doubt(verdict: Verdict, device: Device) -> Str {
  slots = device.drive?.slots else return ""
  if slots.beyond_depth.count == 0 or not verdict.causes.has(:full_queue) { return "" }

  "  UNCERTAIN: more sends were in the drive than --depth allows\n"
}

fn request_table(slow: [Finished], device: Device, flushes: FlushLog) -> Text {
  var figures: List<Text> = ["total ms", "host", "requeued", "drive", "held by flush"]
  if device.drive is not none { figures.push("queue full") }

  slowest_first = sorted.smallest(slow, device.settings.rows, (a, b) => {
    (-a.timing.total(), a.facts.line) < (-b.timing.total(), b.facts.line)
  })

  rows = slowest_first.map(request => {
    timing = request.timing
    held = flushes.hold_on(timing).total()
    var times: List<Nanos> = [timing.total(), timing.host(), timing.requeued, timing.drive(), held]
    if device.drive is not none { times.push(timing.queue_full) }
    remarks = piece_notes(request) + notes(request.facts)
    identity(request.facts) + times.map(time => as_millis(time)) + [remarks.join("; ")]
  })

  request_rows(figures, rows) + left_out(slow.size, device.settings)
}

fn unfinished_section(oldest_first: [Unfinished], end: Nanos, settings: Settings) -> Text {
  rows = oldest_first.first_items(settings.rows).map(request => {
    figures = [as_millis(end - request.queued), "{request.in_host}", "{request.in_drive}"]
    remarks = wait_notes(request) + notes(request.facts)
    identity(request.facts) + figures + [remarks.join("; ")]
  })

  "Unfinished when the trace ended at {as_seconds(end)} s\n"
    + request_rows(["age ms", "blocks in host", "in drive"], rows)
    + left_out(oldest_first.size, settings)
}

// Lays out rows that have an identity, then `figures`, and then notes.
fn request_rows(figures: List<Text>, rows: List<List<Text>>) -> Text {
  var heading: List<Text> = ["line", "request", "process"]
  heading += figures
  heading.push("notes")
  var alignments: List<unicode.Align> = [:right, :left, :left]
  alignments.grow_by(figures.size, :right)

  laid_out = unicode.format_table([heading] + rows, alignments)
  laid_out.lines().map(line => "  {line.trim_end()}\n").join("")
}

fn identity(facts: Facts) -> List<Text> {
  work: Text = match facts.work {
    :blocks(kind, range) => "{kind.name} {range.label()}"
    :flush => "flush"
  }

  ["{facts.line}", work, facts.process]
}

fn piece_notes(request: Finished) -> List<Text> {
  pieces = request.pieces else return []
  var all: List<Text> = ["{pieces.count} pieces, last {pieces.last.label()}"]
  if pieces.slowest_in_drive > request.timing.drive() {
    all.push("{pieces.slowest.label()} was {as_millis(pieces.slowest_in_drive)} ms in the drive")
  }

  all
}

fn wait_notes(request: Unfinished) -> List<Text> {
  if request.lacks_only_end { ["waiting for its flush to end"] } else { [] }
}

fn notes(facts: Facts) -> List<Text> {
  var all = List<Text>()
  if facts.is_merged { all.push("merged") }
  if facts.requeues > 0 { all.push(facts.requeues.with_noun("requeue", "requeues")) }
  if facts.error is some(error) {
    place = if error.is_in_host { " in the host" } else { "" }
    all.push("FAILED{place} with error {error.code}")
  }

  if facts.ambiguity is some(ambiguity) {
    all.push(match ambiguity {
      :same_blocks(some(line)) => "AMBIGUOUS: shares blocks with line {line}"
      :same_blocks(none) => "AMBIGUOUS: shares blocks with work that has no request"
      :completed_unsent(line) => "AMBIGUOUS: line {line} completes blocks that weren't sent"
      :which_flush => "AMBIGUOUS: another flush may have served it"
    })
  }

  all
}
