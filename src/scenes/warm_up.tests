// Reports with --from, which leaves out the warm-up.
import server/scenarios { run_command }
import ../main { report_of, trace_of, with_tool }

// A slow write, and then two reads.
const preconditioned: List<Str> = [
  "0.000 Q W 0 + 256 [fio]",
  "0.000 D W 0 + 256 [fio]",
  "0.200 C W 0 + 256 [0]",
  "1.000 Q R 800 + 8 [fio]",
  "1.001 D R 800 + 8 [fio]",
  "1.016 C R 800 + 8 [0]",
  "1.100 Q R 900 + 8 [fio]",
  "1.100 D R 900 + 8 [fio]",
  "1.101 C R 900 + 8 [0]",
]

test "the warm-up is left out, and lines and times stay the trace's own" with scenarios {
  with_tool(() => {
    expect report_of("--from 500ms", preconditioned) == """
      Device 8,0 from 0.500000000 s: 2 requests finished, 1 slow (10ms or more), 0 unfinished
        Mean: 0.500 ms in the host, 0.000 ms requeued, 8.000 ms in the drive
        Slowest: 16.000 ms

      Stall 1 of 1: 16.000 ms from 1.000000000 s, 1 request
        Cause: the drive (1 request)
        Mean: 1.000 ms in the host, 0.000 ms requeued, 15.000 ms in the drive
        line  request       process  total ms   host  requeued   drive  held by flush  notes
           4  read 800 + 8  fio        16.000  1.000     0.000  15.000          0.000

      """
  })
}

test "--from 0s changes only how the summary begins" with scenarios {
  with_tool(() => {
    expect report_of("--from 0s", preconditioned) == """
      Device 8,0 from 0.000000000 s: 3 requests finished, 2 slow (10ms or more), 0 unfinished
        Mean: 0.333 ms in the host, 0.000 ms requeued, 72.000 ms in the drive
        Slowest: 200.000 ms

      Stall 1 of 2: 200.000 ms from 0.000000000 s, 1 request
        Cause: the drive (1 request)
        Mean: 0.000 ms in the host, 0.000 ms requeued, 200.000 ms in the drive
        line  request        process  total ms   host  requeued    drive  held by flush  notes
           1  write 0 + 256  fio       200.000  0.000     0.000  200.000          0.000

      Stall 2 of 2: 16.000 ms from 1.000000000 s, 1 request
        Cause: the drive (1 request)
        Mean: 1.000 ms in the host, 0.000 ms requeued, 15.000 ms in the drive
        line  request       process  total ms   host  requeued   drive  held by flush  notes
           4  read 800 + 8  fio        16.000  1.000     0.000  15.000          0.000

      """
  })
}

test "a request queued just before --from joins no stalls and lets nobody off" with scenarios {
  events: List<Str> = [
    "0.999999999 Q W 0 + 256 [fio]",
    "1.000 D W 0 + 256 [fio]",
    "1.000 Q R 800 + 8 [fio]",
    "1.000 D R 800 + 8 [fio]",
    "1.012 C R 800 + 8 [0]",
    "1.030 Q R 900 + 8 [fio]",
    "1.048 D R 900 + 8 [fio]",
    "1.050 C R 900 + 8 [0]",
    "1.060 C W 0 + 256 [0]",
  ]
  with_tool(() => {
    expect report_of("--from 1s", events) == """
      Device 8,0 from 1.000000000 s: 2 requests finished, 2 slow (10ms or more), 0 unfinished
        Mean: 9.000 ms in the host, 0.000 ms requeued, 7.000 ms in the drive
        Slowest: 20.000 ms

      Stall 1 of 2: 20.000 ms from 1.030000000 s, 1 request
        Cause: the host (1 request)
        Mean: 18.000 ms in the host, 0.000 ms requeued, 2.000 ms in the drive
        line  request       process  total ms    host  requeued  drive  held by flush  notes
           6  read 900 + 8  fio        20.000  18.000     0.000  2.000          0.000

      Stall 2 of 2: 12.000 ms from 1.000000000 s, 1 request
        Cause: the drive (1 request)
        Mean: 0.000 ms in the host, 0.000 ms requeued, 12.000 ms in the drive
        line  request       process  total ms   host  requeued   drive  held by flush  notes
           3  read 800 + 8  fio        12.000  0.000     0.000  12.000          0.000

      """
  })
}

test "a measured request can be merged with the warm-up's, and held by its flush" with scenarios {
  events: List<Str> = [
    "1.490 Q FWS [sync]",
    "1.490 G FWS [sync]",
    "1.490 D FN [kworker/0:1H]",
    "1.499 Q W 100 + 8 [fio]",
    "1.499 G W 100 + 8 [fio]",
    "1.501 Q W 108 + 8 [fio]",
    "1.501 M W 108 + 8 [fio]",
    "1.530 C FN 0 [0]",
    "1.530 C WS 0 [0]",
    "1.531 D W 100 + 16 [fio]",
    "1.533 C W 100 + 16 [0]",
  ]
  with_tool(() => {
    expect report_of("--from 1.5s", events) == """
      Device 8,0 from 1.500000000 s: 1 request finished, 1 slow (10ms or more), 0 unfinished
        Mean: 30.000 ms in the host, 0.000 ms requeued, 2.000 ms in the drive
        Slowest: 32.000 ms

      Stall 1 of 1: 32.000 ms from 1.501000000 s, 1 request
        Cause: a flush (1 request)
        Mean: 30.000 ms in the host, 0.000 ms requeued, 2.000 ms in the drive
        Flush on line 3: 40.000 ms in the drive, held 1 request
        line  request        process  total ms    host  requeued  drive  held by flush  notes
           6  write 108 + 8  fio        32.000  30.000     0.000  2.000         29.000  merged

      """
  })
}

test "a device with no measured request keeps its summary" with scenarios {
  input = """
    8,0 0 1 30.000000000 77 Q W 0 + 8 [fio]
    8,0 0 2 30.000000000 77 D W 0 + 8 [fio]
    8,0 0 3 30.050000000 0 C W 0 + 8 [0]
    8,16 0 4 61.000000000 77 Q R 0 + 8 [fio]
    8,16 0 5 61.001000000 77 D R 0 + 8 [fio]
    8,16 0 6 61.003000000 0 C R 0 + 8 [0]
    """
  with_tool(() => {
    result = run_command("--from 61s", input: input)
    expect result.exit_code == 0 and result.stderr == ""
    expect result.stdout == """
      Device 8,0 from 61.000000000 s: 0 requests finished, 0 slow (10ms or more), 0 unfinished

      Device 8,16 from 61.000000000 s: 1 request finished, 0 slow (10ms or more), 0 unfinished
        Mean: 1.000 ms in the host, 0.000 ms requeued, 2.000 ms in the drive
        Slowest: 3.000 ms

      """
  })
}

test "a remainder that's queued again after --from is still the warm-up's" with scenarios {
  events: List<Str> = [
    "0.999 Q R 0 + 16 [fio]",
    "0.999 X R 0 / 8 [fio]",
    "1.000 Q R 8 + 8 [fio]",
    "1.000 G R 0 + 8 [fio]",
    "1.001 D R 0 + 8 [fio]",
    "1.001 D R 8 + 8 [fio]",
    "1.020 C R 0 + 8 [0]",
    "1.030 C R 8 + 8 [0]",
  ]
  with_tool(() => {
    expect report_of("--from 1s", events)
      == "Device 8,0 from 1.000000000 s: 0 requests finished, 0 slow (10ms or more), 0 unfinished\n"
  })
}

test "--from may be later than any time that a trace can have" with scenarios {
  with_tool(() => {
    expect report_of("--from 9223372036.854776s", preconditioned)
      .starts_with("Device 8,0 from 9223372036.854776000 s: 0 requests finished")
  })
}

test "--from is a time that isn't negative, and is in the help" with scenarios {
  with_tool(() => {
    arguments = each("--from soon", "--from=-1s", "--from -1us", "--from 61", "--from")
    result = run_command(arguments, input: trace_of(preconditioned))
    expect result.exit_code == 2 and result.stdout == "" and result.stderr.contains("--from")
    expect run_command("--help").stdout.contains("--from TIME")
  })
}

test "what went wrong in the warm-up is on standard error, and not in the report" with scenarios {
  events: List<Str> = [
    "0.100 C W 500 + 8 [0]",
    "0.200 Q W 0 + 8 [fio]",
    "0.300 D FN [kworker/0:1H]",
    "1.000 D W 0 + 8 [fio]",
    "1.000 C R 600 + 8 [0]",
    "1.000 D FN [kworker/0:1H]",
    "1.000 Q R 800 + 8 [fio]",
  ]
  with_tool(() => {
    result = run_command("--from 1s", input: trace_of(events))
    expect result.exit_code == 0
    expect result.stdout == """
      Device 8,0 from 1.000000000 s: 0 requests finished, 0 slow (10ms or more), 1 unfinished
        Events that match no request: 2, the first on line 5
        Flushes that were sent and never completed: 1, the first on line 6

      Unfinished when the trace ended at 1.000000000 s
        line  request       process  age ms  blocks in host  in drive  notes
           7  read 800 + 8  fio       0.000               8         0

      """
    expect result.stderr == """
      blkstall: left out with the warm-up of device 8,0:
        Unfinished requests: 1, the first on line 2
        Events that match no request: 2, the first on line 1
        Flushes that were sent and never completed: 1, the first on line 3

      """
  })
}

test "a warm-up that went wrong leaves no warning in a clean run's report" with scenarios {
  events: List<Str> = [
    "0.100 C W 500 + 8 [0]",
    "0.200 Q W 0 + 8 [fio]",
    "0.201 D W 0 + 8 [fio]",
    "1.000 Q R 800 + 8 [fio]",
    "1.001 D R 800 + 8 [fio]",
    "1.003 C R 800 + 8 [0]",
  ]
  with_tool(() => {
    result = run_command("--from 1s", input: trace_of(events))
    expect result.exit_code == 0
    expect result.stdout == """
      Device 8,0 from 1.000000000 s: 1 request finished, 0 slow (10ms or more), 0 unfinished
        Mean: 1.000 ms in the host, 0.000 ms requeued, 2.000 ms in the drive
        Slowest: 3.000 ms

      """
    expect result.stderr == """
      blkstall: left out with the warm-up of device 8,0:
        Unfinished requests: 1, the first on line 2
        Events that match no request: 1, the first on line 1

      """
  })
}

test "an unreadable line in the warm-up is still an error" with scenarios {
  with_tool(() => {
    result = run_command("--from 1s", input: trace_of(["0.1 Q R 0 + x [a]", "1.0 Q R 0 + 8 [a]"]))
    expect result.exit_code == 1 and result.stderr.contains("1 unreadable line")
  })
}

test "the queue's line leaves out the warm-up, and sends beyond the depth don't" with scenarios {
  events: List<Str> = [
    "0.000 Q W 0 + 8 [fio]",
    "0.000 Q W 100 + 8 [fio]",
    "0.000 Q W 200 + 8 [fio]",
    "0.000 D W 0 + 8 [fio]",
    "0.000 D W 100 + 8 [fio]",
    "0.000 D W 200 + 8 [fio]",
    "0.050 C W 0 + 8 [0]",
    "0.050 C W 100 + 8 [0]",
    "0.050 C W 200 + 8 [0]",
    "1.100 Q R 800 + 8 [fio]",
    "1.100 D R 800 + 8 [fio]",
    "1.101 Q R 900 + 8 [fio]",
    "1.101 D R 900 + 8 [fio]",
    "1.104 C R 900 + 8 [0]",
    "1.115 C R 800 + 8 [0]",
  ]
  with_tool(() => {
    expect report_of("--from 1s --depth 2", events) == """
      Device 8,0 from 1.000000000 s: 2 requests finished, 1 slow (10ms or more), 0 unfinished
        Mean: 0.000 ms in the host, 0.000 ms requeued, 9.000 ms in the drive
        Slowest: 15.000 ms
        Drive queue: at most 2 of 2 taken, full for 3.000 ms
        Sends beyond the depth: 1, the first on line 6

      Stall 1 of 1: 15.000 ms from 1.100000000 s, 1 request
        Cause: the drive (1 request)
        Mean: 0.000 ms in the host, 0.000 ms requeued, 15.000 ms in the drive
        Pause: 11.000 ms from 1.104000000 s with no completion
        line  request       process  total ms   host  requeued   drive  held by flush  queue full  notes
          10  read 800 + 8  fio        15.000  0.000     0.000  15.000          0.000       0.000

      """
  })
}

test "--from may be after the trace's end" with scenarios {
  with_tool(() => {
    expect report_of("--from 2m --depth 1", preconditioned) == """
      Device 8,0 from 120.000000000 s: 0 requests finished, 0 slow (10ms or more), 0 unfinished
        Drive queue: at most 0 of 1 taken, full for 0.000 ms

      """
  })
}

test "the warm-up's sends keep their slots, up to the last event of any device" with scenarios {
  events: List<Str> = [
    "1.0 Q W 0 + 16 [fio]",
    "1.0 D W 0 + 8 [fio]",
    "1.0 D W 8 + 8 [fio]",
    "2.0 C W 0 + 8 [0]",
  ]
  (from, expected) = each(
    ("0.5s", "at most 2 of 1 taken, full for 2000.000 ms"),
    ("1.5s", "at most 2 of 1 taken, full for 1500.000 ms"),
    ("2s", "at most 2 of 1 taken, full for 1000.000 ms"),
    ("2.000001s", "at most 1 of 1 taken, full for 999.999 ms"),
    ("3s", "at most 1 of 1 taken, full for 0.000 ms"),
    ("3.000001s", "at most 0 of 1 taken, full for 0.000 ms"),
    ("3000000h", "at most 0 of 1 taken, full for 0.000 ms"),
  )
  with_tool(() => {
    input = trace_of(events) + "8,16 0 1 3.0 77 Q R 0 + 8 [fio]\n"
    result = run_command("--depth 1 --from {from}", input: input)
    expect result.exit_code == 0 and result.stdout.lines()[1] == "  Drive queue: {expected}"
  })
}
