// Reports on the pretend machine's traces, which are compared with a plain model's.
import random
import server/scenarios { run_command }
import ../machine { Setup }
import ../main { with_tool }
import ../plain_report { History }
import ../truth

// What isn't flagged is first checked against the truth. The rest is taken as it was guessed.
fn expect_plain_report(setup: Setup, options: plain_report.Options) {
  world = machine.run(setup)
  var expected = List<Text>(), left_out = List<Text>()
  for id, device in truth.checked_analysis(world).devices {
    history = History {
      device: "{id.major},{id.minor}",
      finished: device.slow,
      unfinished: device.unfinished(),
      flushed: truth.checked_flushed(world, device),
      flushes: device.durability.flushes.returned,
      unmatched: truth.unmatched_lines(world, id),
      outstanding: device.durability.flushes.outstanding().map(send => send.line),
      times: truth.line_times(world),
      loads: truth.checked_loads(world, id),
      completions: truth.checked_completions(world, id),
      end: world.last_event,
    }

    expected += plain_report.lines_of(history, options)
    left_out += plain_report.warm_up_lines(history, options)
  }

  var arguments = "--slow {options.slow_ms}ms --stalls {options.stalls} --rows {options.rows}"
  if options.depth is some(depth) { arguments += " --depth {depth}" }
  if options.from_us is some(from) { arguments += " --from {from}us" }
  result = run_command(arguments, input: world.lines.join("\n"))
  expect result.exit_code == 0
  expect result.stderr.lines().map(line => unpadded(line)) == left_out
  printed = result.stdout.lines().filter(line => not line.is_empty())
  expect printed.map(line => unpadded(line)) == expected
}

fn unpadded(line: Str) -> Text { line.words().list().join(" ") }

type Millis = Int where 1 <= it <= 30
type Limit = Int where 0 <= it <= 20
type SmallDepth = Int where 1 <= it <= 5

test "the report on a drawn trace is a plain model's report of the truth" (
  setup: Setup,
  slow_ms: Millis,
  stalls: Limit,
  rows: Limit,
  depth: SmallDepth,
) with scenarios {
  options = plain_report.Options { slow_ms, stalls, rows, depth: none }
  with_tool(() => {
    expect_plain_report(setup, options)
    expect_plain_report(setup, plain_report.Options { ..options, depth })
  })
}

test "the report is a plain model's on many traces, with and without --depth" with scenarios {
  set_time_limit(120s)
  fails_in_host = each(false, true)
  has_depth = each(false, true)
  with_tool(() => {
    for seed in 0..400 {
      depth: Int? = if has_depth { 1 + seed / 4 % 3 } else { none }
      options = plain_report.Options {
        slow_ms: 1 + seed % 11,
        stalls: seed % 13,
        rows: seed % 17,
        depth,
      }

      expect_plain_report(machine.setup_of(seed, fails_in_host), options)
    }
  })
}

test "the report is a plain model's on many traces with forced flush requests" with scenarios {
  set_time_limit(120s)
  with_tool(() => {
    for seed in 0..400 {
      setup = machine.setup_of(seed, fails_in_host: seed % 11 < 5, forces_flushes: true)
      options = plain_report.Options { slow_ms: 1, stalls: 20, rows: 20, depth: 1 + seed / 4 % 3 }
      expect_plain_report(setup, options)
    }
  })
}

test "the report is a plain model's when the warm-up ends just before or after any line"
    with scenarios {
  set_time_limit(120s)
  fails_in_host = each(false, true)
  with_tool(() => {
    for seed in 0..400 {
      setup = machine.setup_of(seed, fails_in_host)
      times = truth.line_times(machine.run(setup))
      var rng = random.new(seed)
      options = plain_report.Options {
        slow_ms: 1 + rng.below(11),
        stalls: rng.below(13),
        rows: rng.below(17),
        depth: if rng.below(4) > 0 { 1 + rng.below(3) } else { none },
        from_us: times[rng.below(times.size)] / 1000 + rng.below(2),
      }

      expect_plain_report(setup, options)
    }
  })
}
