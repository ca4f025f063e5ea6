import random
import ./analysis { Analysis }
import ./settings { Settings }
import ./stalls
import ./traces { analysis_of, device_after, timed_lines }

// Returns the lines that each pause runs between, for a read that's in the drive throughout events
// such as "D FN". Those begin on line 3, and each one's time is its line's number.
fn pauses_around(events: [Str]) -> List<(Int, Int)> {
  device = device_after(["Q R 90 + 8", "D R 90 + 8"] + events + ["C R 90 + 8"], depth: 1)
  drive = device.drive else panic("it has a depth")
  pauses = drive.silences.pauses(device.slow.map(request => request.timing))
  pauses.listed.map(pause => (Int(pause.start), Int(pause.end)))
}

test "a completion cuts a pause, even if it's partial or failed" {
  last = each("C W 0 + 8", "C W 0 + 4", "C W 0 + 8 [-5]")
  expect pauses_around(["Q W 0 + 8", "D W 0 + 8", last]) == [(2, 5), (5, 6)]
  expect pauses_around(["Q FWS", "D FN", each("C FN 0", "C FN 0 [-5]")]) == [(2, 5), (5, 6)]
}

test "a completion that matches nothing cuts a pause" {
  last = each("C W 0 + 8", "C W 0 + 8 [-5]", "C FN 0", "C FN 0 [-5]")
  expect pauses_around([last]) == [(2, 3), (3, 4)]
}

test "a completion of work in the host cuts a pause if it has no error, or names more than that" {
  expect pauses_around(["Q W 0 + 8", each("C W 0 + 8", "C W 0 + 9 [-5]")]) == [(2, 4), (4, 5)]
}

test "an error that only fails work in the host makes no cut" {
  expect pauses_around(["Q W 0 + 8", "C W 0 + 8 [-5]"]) == [(2, 5)]
  expect pauses_around(["Q FWS", "C FN 0 [-5]"]) == [(2, 5)]
  expect pauses_around(["Q FWS 0 + 8", "C FN 0 [-5]"]) == [(2, 5)]
}

test "an error that only fails requeued work with no request makes no cut" {
  expect pauses_around(["D W 0 + 8", "R W 0 + 8", "C W 0 + 8 [-5]"]) == [(2, 6)]
  expect pauses_around(["D FN", "R FN 0", "C FN 0 [-5]"]) == [(2, 6)]
}

test "a requeue, a write's end or another command makes no cut" {
  expect pauses_around([each("R W 0 + 8", "R FN 0", "C W 0", "C W 8 [-5]", "C N")]) == [(2, 4)]
}

// Follows events whose times are in microseconds.
fn follow_micros(events: [(Int, Text)], slow: Int, rows: Size, from: Int = 0) -> Analysis {
  lines = timed_lines(events.map(((time, event)) => (time * 1000, event)))
  analysis_of(lines, Settings { slow: 1us * slow, from: 1us * from, depth: 1, rows })
}

fn silences_of(found: Analysis) -> Silences {
  found.devices.values()[0].drive?.silences else panic("it has a depth")
}

// Returns the events of some reads, a few of which are very slow, requeued or lost.
fn draw_reads(edit rng: random.Rng) -> List<(Int, Text)> {
  var events = List<(Int, Text)>()
  for block in 0..1 + rng.below(40) {
    var now = rng.below(200)
    events.push((now, "Q R {block} + 1"))
    returns = if rng.below(6) == 0 { "RC" } else { "C" }
    for letter in returns.chars {
      now += rng.below(3) * rng.below(5)
      events.push((now, "D R {block} + 1"))
      now += rng.below(if rng.below(10) == 0 { 200 } else { 5 })
      if letter == 'R' or rng.below(20) > 0 { events.push((now, "{letter} R {block} + 1")) }
    }
  }

  events
}

// Goes through the microseconds one by one.
fn plain_pauses(timings: [Timing], cuts: Set<Int>, slow: Int) -> List<Span> {
  var stretches = List<Span>()
  for moment in 0..700_000 by 1000 {
    if not timings.any(timing => timing.sent <= moment < timing.completed) { continue }

    goes_on = stretches.last()?.end == moment and not cuts.has(moment)
    start = if goes_on { stretches.remove(stretches.size - 1).start } else { moment }
    stretches.push(Span { start, end: moment + 1000 })
  }

  stretches.filter(each => each.length() >= slow * 1000).sorted_by(each => -each.length())
}

test "runs give the same pauses as keeping every completion would" {
  set_time_limit(120s)
  has_warm_up = each(false, true)
  for seed in 0..3000 {
    var rng = random.new(seed)
    (slow, rows) = (rng.below(7), rng.below(4))
    events = draw_reads(edit rng)
    cuts = Set.of(events.filter(each => each.1.starts_with("C")).map(each => each.0 * 1000))
    found = follow_micros(events, slow, rows, from: if has_warm_up { rng.below(200) } else { 0 })
    for stall in stalls.group(found.devices.values()[0].slow) {
      timings = stall.requests.map(request => request.timing)
      expected = plain_pauses(timings, cuts, slow)
      pauses = silences_of(found).pauses(timings)
      expect pauses.listed == expected.first_items(rows) and pauses.count() == expected.size
    }
  }
}

// Reads that take 1 microsecond, with 19 between them.
fn fast_reads(count: Int) -> List<(Int, Text)> {
  List.filled_by(count, i => 20 * (i + 1)).flat_map(time => {
    events: List<(Int, Text)> = [(time, "Q R 0 + 1"), (time, "D R 0 + 1"), (time + 1, "C R 0 + 1")]
    events
  })
}

test "an idle drive's silences aren't kept" {
  expect silences_of(follow_micros(fast_reads(1000), 10, 2000)).runs == []
}

test "a stuck send keeps only a few silences, and still has all of its pauses if it comes back" {
  stuck: List<(Int, Text)> = [(5, "Q W 0 + 1"), (5, "D W 0 + 1"), (20_002, "C W 0 + 1")]
  found = follow_micros(stuck + fast_reads(1000), 10, 2)
  silences = silences_of(found)
  expect silences.runs.size == 2 and silences.runs[1].silences.listed.size <= 5
  expect silences.pauses([found.devices.values()[0].slow[0].timing]) == Pauses {
    listed: [Span { start: 21_000, end: 41_000 }, Span { start: 41_000, end: 61_000 }],
    unlisted: 998,
  }
}
