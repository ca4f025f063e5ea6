import random
import ./report
import ./slots { Depth }
import ./traces { analysis_of }

// Any event at all on a few blocks, whether or not it makes sense after the others.
fn any_event(edit rng: random.Rng) -> Text {
  start = rng.below(6)
  size = 1 + rng.below(4)
  letter = ["Q", "D", "D", "C", "C", "R", "G"][rng.below(7)]
  error = [0, 0, 0, -5, -110][rng.below(5)]
  match rng.below(8) {
    0 => "X W {start} / {start + size} [fio]"
    1 => "{letter} {["FN", "FWFS"][rng.below(2)]} [{error}]"
    2 => "C W {start} [{error}]"
    3 => "{letter} FWF {start} + {size} [{error}]"
    else => "{letter} W {start} + {size} [{error}]"
  }
}

test "however little sense a trace makes, each request is reported once" (seed: u32, size: u8) {
  var rng = random.new(seed), lines = List<Text>(), queued = List<Int>(), now = 0
  for line in 1..=Int(size) {
    event = any_event(edit rng)
    now += rng.below(3) * 1000

    // Each has a process of its own, so none repeats a split's remainder.
    lines.push("8,0 0 {line} {nanos.as_seconds(now)} {line} {event}")
    if event.starts_with("Q") { queued.push(line) }
  }

  found = analysis_of(lines)
  var reported = List<Int>()
  for _, device in found.devices {
    reported.append(device.slow.map(request => request.facts.line))
    reported.append(device.unfinished().map(request => request.facts.line))

    // The drive's time begins at a line that sends something, after the request was queued. Without
    // a send there's none, and only an error can finish the request.
    for request in device.slow {
      sent = nanos.as_seconds(request.timing.sent)
      then = lines[request.facts.line..].filter(line => line.contains(" {sent} "))
      if not then.any(line => line.contains(" D ")) {
        expect request.timing.drive() == 0 and request.facts.error is not none
        expect then.any(line => line.contains(" C ") and not line.ends_with("[0]"))
      }

      if request.facts.error is some(error) {
        expect error.line > request.facts.line and lines[error.line - 1].ends_with("[{error.code}]")
      }
    }
  }

  expect reported.sorted() == queued and found.unreadable.count == 0
  _ = report.render(found)
}

// Its times are whole microseconds, and it ends at about `size` of them.
fn any_trace(edit rng: random.Rng, size: Size) -> List<Text> {
  var now = 0
  List.filled_by(size, index => {
    now += rng.below(3) * 1000
    "8,0 0 {index} {nanos.as_seconds(now)} {index % 2} {any_event(edit rng)}"
  })
}

test "a depth changes no other time, flag or count, in any trace" (seed: u32, size: u8) {
  var rng = random.new(seed)
  lines = any_trace(edit rng, size)
  found = analysis_of(lines, Settings { slow: 1us, depth: 1 + rng.below(20) })
  for id, plain in analysis_of(lines, Settings { slow: 1us }).devices {
    device = found.devices[id]
    expect plain.slow == device.slow.map(request => Finished {
      ..request,
      timing: Timing { ..request.timing, queue_full: 0 },
      full_by_finish: 0,
    })

    expect (plain.finished, plain.ambiguous) == (device.finished, device.ambiguous)
    expect (plain.unfinished(), plain.unmatched()) == (device.unfinished(), device.unmatched())
    expect plain.durability.flushes.returned == device.durability.flushes.returned
  }

  _ = report.render(found)
}

fn both(warm_up: Tally, measured: Tally) -> Tally {
  firsts = [warm_up.first_line, measured.first_line].filter_map(line => line)
  Tally { count: warm_up.count + measured.count, first_line: firsts.min() }
}

test "a warm-up changes no measured request, and loses nothing that went wrong" (
  seed: u32,
  size: u8,
) {
  var rng = random.new(seed)
  lines = any_trace(edit rng, size)
  (depth, from) = (1 + rng.below(20), rng.below(lines.size + 1))
  found = analysis_of(lines, Settings { slow: 1us, depth, from: 1us * from })
  for id, whole in analysis_of(lines, Settings { slow: 1us, depth }).devices {
    device = found.devices[id]
    expect device.slow == whole.slow.filter(request => request.timing.queued >= from * 1000)
    expect device.unfinished() == whole.unfinished().filter(each => each.queued >= from * 1000)
    expect device.unfinished(:warm_up) + device.unfinished() == whole.unfinished()
    expect both(device.unmatched(:warm_up), device.unmatched()) == whole.unmatched()
    expect both(device.outstanding(:warm_up), device.outstanding()) == whole.outstanding()
  }

  _ = report.render(found)
}

test "a warm-up that ends at 0s changes only how the summary begins" (seed: u32, size: u8) {
  var rng = random.new(seed)
  lines = any_trace(edit rng, size)
  depth: Depth? = if rng.below(2) == 0 { 1 + rng.below(20) } else { none }
  whole = report.render(analysis_of(lines, Settings { slow: 1us, depth }))
  found = analysis_of(lines, Settings { slow: 1us, depth, from: 0s })
  expect report.render(found) == whole.replace("8,0:", "8,0 from 0.000000000 s:")
  expect found.devices.all((id, device) => report.warm_up_warnings(id, device) is none)
}

test "with no requests, every event that moves something is unmatched" (seed: u32, size: u8) {
  var rng = random.new(seed)
  events =
    List.filled_by(size, _ => any_event(edit rng)).filter(event => not event.starts_with("Q"))
  found = analysis_of(events.map(event => "8,0 0 0 0.0 1 {event}"))
  expect found.devices.values().sum(device => device.unmatched().count)
    == events.count(event => not event.starts_with("G"))
}

test "the largest times and blocks don't overflow" {
  events = [
    "0.0 1 Q W 0 + 9223372036854775807 [a]",
    "0.0 1 Q R 9223372036854775806 + 1 [a]",
    "0.0 1 D W 0 + 9223372036854775807 [a]",
    "0.0 1 D R 9223372036854775806 + 1 [a]",
    "9223372036.854775807 1 C W 0 + 9223372036854775807 [0]",
    "9223372036.854775807 1 C R 9223372036854775806 + 1 [0]",
  ]
  settings = Settings { slow: 10ms, depth: each(none, 1) }
  found = analysis_of(events.map(event => "8,0 0 0 {event}"), settings)
  expect report.render(found).contains("9223372036854.775 ms in the drive")
}

test "a process's name can't take over the terminal" {
  found = analysis_of(["8,0 0 0 0.0 1 Q W 0 + 8 [\u{1b}[2J]"], Settings { slow: 10ms })
  expect not report.render(found).contains("\u{1b}")
}

test "a damaged line never panics" (position: u16, new_byte: u8?) {
  var input = copy """
    8,0 0 1 0.1 7 Q FWFS 10 + 16 [a]
    8,0 0 2 0.2 7 X WS 10 / 18 [a]
    8,0 0 3 0.3 7 D FN [a]
    8,0 0 4 0.4 7 C FN 0 [0]
    8,0 0 5 0.5 7 D WS 10 + 16 [a]
    8,0 0 6 0.6 7 C WS 10 + 16 [0]
    8,0 0 7 0.7 7 C WS 10 [0]
    """.bytes
  index = Int(position) % input.size
  if new_byte is some(byte) { input[index] = byte } else { input.truncate(index) }

  var found = Analysis.new(Settings {})
  for line in input.split('\n') {
    found.add_line(line) catch OutOfOrder(_) { return }
  }

  _ = report.render(found)
}

test "an unfinished write shows that one of its pieces ended in an error" {
  events = ["Q WF 64 + 16 [a]", "D W 64 + 8 [a]", "C W 64 + 8 [0]", "C W 64 [-5]"]
  found = analysis_of(events.map(event => "8,0 0 0 0.0 1 {event}"), Settings { slow: 10ms })
  expect found.devices.values()[0].unfinished().map(request => request.facts.error?.code) == [-5]
}
