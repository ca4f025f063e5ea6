// Reports with --depth: slots, a full queue and pauses.
import server/scenarios { run_command }
import ../main { report_of, trace_of, with_tool }

test "the summary says how full the queue got, and ends with the sends beyond it" with scenarios {
  events: List<Str> = ["1.000 D R 0 + 8 [fio]", "1.001 D FN [sync]", "1.004 C R 0 + 8 [0]"]
  with_tool(() => {
    expect report_of("--depth 1", events) == """
      Device 8,0: 0 requests finished, 0 slow (10ms or more), 0 unfinished
        Drive queue: at most 2 of 1 taken, full for 4.000 ms
        Events that match no request: 3, the first on line 1
        Flushes that were sent and never completed: 1, the first on line 2
        Sends beyond the depth: 1, the first on line 2

      """
    expect report_of("--depth 1023", events).contains("at most 2 of 1,023 taken, full for 0.000 ms")
  })
}

test "a backlog behind a full queue isn't the host's fault" with scenarios {
  events: List<Str> = [
    "0.000000 Q R 0 + 8 [fio]",
    "0.000000 Q R 100 + 8 [fio]",
    "0.000000 Q R 200 + 8 [fio]",
    "0.000000 Q R 300 + 8 [fio]",
    "0.000000 Q R 400 + 8 [fio]",
    "0.000000 Q R 500 + 8 [fio]",
    "0.000000 D R 0 + 8 [fio]",
    "0.000000 D R 100 + 8 [fio]",
    "0.004000 C R 0 + 8 [0]",
    "0.004000 D R 200 + 8 [fio]",
    "0.004000 C R 100 + 8 [0]",
    "0.004000 D R 300 + 8 [fio]",
    "0.008000 C R 200 + 8 [0]",
    "0.008000 D R 400 + 8 [fio]",
    "0.008000 C R 300 + 8 [0]",
    "0.008500 D R 500 + 8 [fio]",
    "0.012000 C R 400 + 8 [0]",
    "0.012500 C R 500 + 8 [0]",
  ]
  with_tool(() => {
    expect report_of("--depth 2", events) == """
      Device 8,0: 6 requests finished, 2 slow (10ms or more), 0 unfinished
        Mean: 4.083 ms in the host, 0.000 ms requeued, 4.000 ms in the drive
        Slowest: 12.500 ms
        Drive queue: at most 2 of 2 taken, full for 11.500 ms

      Stall 1 of 1: 12.500 ms from 0.000000000 s, 2 requests
        Cause: a full drive queue (2 requests)
        Mean: 8.250 ms in the host, 0.000 ms requeued, 4.000 ms in the drive
        line  request       process  total ms   host  requeued  drive  held by flush  queue full  notes
           6  read 500 + 8  fio        12.500  8.500     0.000  4.000          0.000       8.000
           5  read 400 + 8  fio        12.000  8.000     0.000  4.000          0.000       8.000

      """
  })
}

test "a full queue is the cause only if it was full for more than half of the host time"
    with scenarios {
  events: List<Str> = [
    "0.000000 Q R 0 + 8 [fio]",
    "0.000000 D R 0 + 8 [fio]",
    "0.000000 Q R 100 + 8 [fio]",
    "0.006000 C R 0 + 8 [0]",
    "0.012000 D R 100 + 8 [fio]",
    "0.013000 C R 100 + 8 [0]",
    "0.100000 Q R 200 + 8 [fio]",
    "0.100000 D R 200 + 8 [fio]",
    "0.100000 Q R 300 + 8 [fio]",
    "0.106001 C R 200 + 8 [0]",
    "0.112000 D R 300 + 8 [fio]",
    "0.114000 C R 300 + 8 [0]",
  ]
  with_tool(() => {
    expect report_of("--depth 1", events) == """
      Device 8,0: 4 requests finished, 2 slow (10ms or more), 0 unfinished
        Mean: 6.000 ms in the host, 0.000 ms requeued, 3.750 ms in the drive
        Slowest: 14.000 ms
        Drive queue: at most 1 of 1 taken, full for 15.001 ms

      Stall 1 of 2: 14.000 ms from 0.100000000 s, 1 request
        Cause: a full drive queue (1 request)
        Mean: 12.000 ms in the host, 0.000 ms requeued, 2.000 ms in the drive
        line  request       process  total ms    host  requeued  drive  held by flush  queue full  notes
           9  read 300 + 8  fio        14.000  12.000     0.000  2.000          0.000       6.001

      Stall 2 of 2: 13.000 ms from 0.000000000 s, 1 request
        Cause: the host (1 request)
        Mean: 12.000 ms in the host, 0.000 ms requeued, 1.000 ms in the drive
        line  request       process  total ms    host  requeued  drive  held by flush  queue full  notes
           3  read 100 + 8  fio        13.000  12.000     0.000  1.000          0.000       6.000

      """
  })
}

test "splits, merges, flushes and unmatched sends all take their slots" with scenarios {
  events: List<Str> = [
    "0.000000 Q W 0 + 16 [fio]",
    "0.000000 X W 0 / 8 [fio]",
    "0.000000 Q R 100 + 8 [fio]",
    "0.000000 Q R 108 + 8 [fio]",
    "0.000000 M R 108 + 8 [fio]",
    "0.000000 Q R 500 + 8 [fio]",
    "0.001000 D W 0 + 8 [fio]",
    "0.001000 D W 8 + 8 [fio]",
    "0.002000 D R 100 + 16 [fio]",
    "0.004000 C R 100 + 8 [0]",
    "0.006000 C R 108 + 8 [0]",
    "0.007000 D D 900 + 8 [fio]",
    "0.008000 C W 0 + 8 [0]",
    "0.008000 Q FWS [sync]",
    "0.008000 D FN [sync]",
    "0.009000 C W 8 + 8 [0]",
    "0.009500 C FN 0 [0]",
    "0.009500 C WS 0 [0]",
    "0.009500 C D 900 + 8 [0]",
    "0.010000 D R 500 + 8 [fio]",
    "0.011000 C R 500 + 8 [0]",
  ]
  with_tool(() => {
    expect report_of("--depth 3", events) == """
      Device 8,0: 5 requests finished, 1 slow (10ms or more), 0 unfinished
        Mean: 3.000 ms in the host, 0.000 ms requeued, 3.300 ms in the drive
        Slowest: 11.000 ms
        Drive queue: at most 3 of 3 taken, full for 6.000 ms
        Events that match no request: 2, the first on line 12

      Stall 1 of 1: 11.000 ms from 0.000000000 s, 1 request
        Cause: a full drive queue (1 request)
        Mean: 10.000 ms in the host, 0.000 ms requeued, 1.000 ms in the drive
        Flush on line 15: 1.500 ms in the drive, held 1 request
        line  request       process  total ms    host  requeued  drive  held by flush  queue full  notes
           6  read 500 + 8  fio        11.000  10.000     0.000  1.000          1.500       6.000

      """
  })
}

test "requeued time isn't time behind a full queue, and a hung drive still comes first"
    with scenarios {
  events: List<Str> = [
    "0.000 Q R 0 + 8 [fio]",
    "0.000 Q R 100 + 8 [fio]",
    "0.000 Q R 200 + 8 [fio]",
    "0.000 D R 0 + 8 [fio]",
    "0.003 R R 0 + 8 [0]",
    "0.003 D R 100 + 8 [fio]",
    "0.009 C R 100 + 8 [0]",
    "0.009 D R 0 + 8 [fio]",
    "0.010 C R 0 + 8 [0]",
    "0.011 C R 200 + 8 [-5]",
    "0.100 Q R 300 + 8 [fio]",
    "0.100 D R 300 + 8 [fio]",
    "0.101 Q R 400 + 8 [fio]",
    "0.130 R R 300 + 8 [0]",
    "0.131 D R 300 + 8 [fio]",
    "0.132 C R 300 + 8 [0]",
    "0.132 D R 400 + 8 [fio]",
    "0.134 C R 400 + 8 [0]",
  ]
  with_tool(() => {
    expect report_of("--depth 1", events) == """
      Device 8,0: 5 requests finished, 4 slow (10ms or more), 0 unfinished
        Mean: 10.400 ms in the host, 6.600 ms requeued, 2.000 ms in the drive
        Slowest: 33.000 ms
        Drive queue: at most 1 of 1 taken, full for 43.000 ms

      Stall 1 of 2: 34.000 ms from 0.100000000 s, 2 requests
        Cause: sends that were requeued (1 request), with 1 more waiting in the host meanwhile
        Mean: 16.000 ms in the host, 15.000 ms requeued, 1.500 ms in the drive
        line  request       process  total ms    host  requeued  drive  held by flush  queue full  notes
          13  read 400 + 8  fio        33.000  31.000     0.000  2.000          0.000      30.000
          11  read 300 + 8  fio        32.000   1.000    30.000  1.000          0.000       0.000  1 requeue

      Stall 2 of 2: 11.000 ms from 0.000000000 s, 2 requests
        Cause: a full drive queue (2 requests)
        Mean: 8.500 ms in the host, 1.500 ms requeued, 0.500 ms in the drive
        line  request       process  total ms    host  requeued  drive  held by flush  queue full  notes
           3  read 200 + 8  fio        11.000  11.000     0.000  0.000          0.000      10.000  FAILED in the host with error -5
           1  read 0 + 8    fio        10.000   6.000     3.000  1.000          0.000       6.000  1 requeue

      """
  })
}

test "a split forced write's wait for its last end counts as time behind a full queue"
    with scenarios {
  events: List<Str> = [
    "0.000 Q WF 64 + 16 [fio]",
    "0.000 X WF 64 / 72 [fio]",
    "0.001 D W 64 + 8 [fio]",
    "0.002 C W 64 + 8 [0]",
    "0.002 D W 72 + 8 [fio]",
    "0.003 C W 72 + 8 [0]",
    "0.004 D FN [fio]",
    "0.024 C FN 0 [0]",
    "0.024 C W 72 [0]",
    "0.025 C W 64 [0]",
  ]
  with_tool(() => {
    expect report_of("--depth 1", events) == """
      Device 8,0: 1 request finished, 1 slow (10ms or more), 0 unfinished
        Mean: 24.000 ms in the host, 0.000 ms requeued, 1.000 ms in the drive
        Slowest: 25.000 ms
        Drive queue: at most 1 of 1 taken, full for 22.000 ms

      Stall 1 of 1: 25.000 ms from 0.000000000 s, 1 request
        Cause: a flush (1 request)
        Mean: 24.000 ms in the host, 0.000 ms requeued, 1.000 ms in the drive
        Flush on line 7: 20.000 ms in the drive, held 1 request
        line  request        process  total ms    host  requeued  drive  held by flush  queue full  notes
           1  write 64 + 16  fio        25.000  24.000     0.000  1.000         20.000      21.000  2 pieces, last 72 + 8

      """
  })
}

test "a send that has completed frees its slot, though a larger send has its blocks"
    with scenarios {
  events: List<Str> = [
    "0.000 Q R 0 + 8 [fio]",
    "0.000 Q R 8 + 8 [fio]",
    "0.000 D R 0 + 16 [fio]",
    "0.001 Q R 8 + 8 [fio]",
    "0.001 D R 8 + 8 [fio]",
    "0.002 C R 8 + 8 [0]",
    "0.003 Q R 96 + 8 [fio]",
    "0.020 C R 0 + 16 [0]",
    "0.023 D R 96 + 8 [fio]",
    "0.024 C R 96 + 8 [0]",
  ]
  with_tool(() => {
    expect report_of("--depth 2 --from 3ms", events) == """
      Device 8,0 from 0.003000000 s: 1 request finished, 1 slow (10ms or more), 0 unfinished
        Mean: 20.000 ms in the host, 0.000 ms requeued, 1.000 ms in the drive
        Slowest: 21.000 ms
        Drive queue: at most 1 of 2 taken, full for 0.000 ms

      Stall 1 of 1: 21.000 ms from 0.003000000 s, 1 request
        Cause: the host (1 request)
        Mean: 20.000 ms in the host, 0.000 ms requeued, 1.000 ms in the drive
        line  request      process  total ms    host  requeued  drive  held by flush  queue full  notes
           7  read 96 + 8  fio        21.000  20.000     0.000  1.000          0.000       0.000

      """
  })
}

test "a requeue of just one send's blocks is that send's, though a larger send has them"
    with scenarios {
  events: List<Str> = [
    "0.000 Q R 0 + 8 [fio]",
    "0.000 Q R 8 + 8 [fio]",
    "0.000 D R 0 + 16 [fio]",
    "0.001 Q R 8 + 8 [fio]",
    "0.001 D R 8 + 8 [fio]",
    "0.002 R R 8 + 8 [0]",
    "0.020 C R 0 + 16 [0]",
    "0.021 D R 8 + 8 [fio]",
    "0.022 C R 8 + 8 [0]",
  ]
  with_tool(() => {
    expect report_of("--depth 2", events) == """
      Device 8,0: 3 requests finished, 3 slow (10ms or more), 0 unfinished
        Mean: 6.333 ms in the host, 0.333 ms requeued, 13.666 ms in the drive
        Slowest: 21.000 ms
        Drive queue: at most 2 of 2 taken, full for 1.000 ms
        Finished requests whose match is ambiguous: 2, the first on line 2

      Stall 1 of 1: 22.000 ms from 0.000000000 s, 3 requests
        Cause: the drive (2 requests), with 1 more waiting in the host meanwhile
        UNCERTAIN: the match is ambiguous for 2 requests
        Mean: 6.333 ms in the host, 0.333 ms requeued, 13.666 ms in the drive
        Pause: 20.000 ms from 0.000000000 s with no completion
        line  request     process  total ms    host  requeued   drive  held by flush  queue full  notes
           4  read 8 + 8  fio        21.000  19.000     1.000   1.000          0.000       0.000  1 requeue; AMBIGUOUS: shares blocks with line 2
           1  read 0 + 8  fio        20.000   0.000     0.000  20.000          0.000       0.000  merged
           2  read 8 + 8  fio        20.000   0.000     0.000  20.000          0.000       0.000  merged; AMBIGUOUS: shares blocks with line 4

      """
  })
}

test "a send beyond the depth makes a full queue uncertain, on its own device" with scenarios {
  input = """
    8,0 0 1 0.000000000 77 Q R 0 + 8 [fio]
    8,0 0 2 0.000000000 77 D R 0 + 8 [fio]
    8,0 0 3 0.001000000 77 Q R 100 + 8 [fio]
    8,16 0 4 0.002000000 77 Q R 100 + 8 [fio]
    8,0 0 5 0.012000000 77 D R 100 + 8 [fio]
    8,0 0 6 0.013000000 0 C R 100 + 8 [0]
    8,16 0 7 0.020000000 77 D R 100 + 8 [fio]
    8,16 0 8 0.021000000 0 C R 100 + 8 [0]
    """
  with_tool(() => {
    result = run_command("--depth 1", input: input)
    expect result.exit_code == 0 and result.stderr == ""
    expect result.stdout == """
      Device 8,0: 1 request finished, 1 slow (10ms or more), 1 unfinished
        Mean: 11.000 ms in the host, 0.000 ms requeued, 1.000 ms in the drive
        Slowest: 12.000 ms
        Drive queue: at most 2 of 1 taken, full for 21.000 ms
        Sends beyond the depth: 1, the first on line 5

      Stall 1 of 1: 12.000 ms from 0.001000000 s, 1 request
        Cause: a full drive queue (1 request)
        UNCERTAIN: more sends were in the drive than --depth allows
        Mean: 11.000 ms in the host, 0.000 ms requeued, 1.000 ms in the drive
        line  request       process  total ms    host  requeued  drive  held by flush  queue full  notes
           3  read 100 + 8  fio        12.000  11.000     0.000  1.000          0.000      11.000

      Unfinished when the trace ended at 0.021000000 s
        line  request     process  age ms  blocks in host  in drive  notes
           1  read 0 + 8  fio      21.000               0         8

      Device 8,16: 1 request finished, 1 slow (10ms or more), 0 unfinished
        Mean: 18.000 ms in the host, 0.000 ms requeued, 1.000 ms in the drive
        Slowest: 19.000 ms
        Drive queue: at most 1 of 1 taken, full for 1.000 ms

      Stall 1 of 1: 19.000 ms from 0.002000000 s, 1 request
        Cause: the host (1 request)
        Mean: 18.000 ms in the host, 0.000 ms requeued, 1.000 ms in the drive
        line  request       process  total ms    host  requeued  drive  held by flush  queue full  notes
           4  read 100 + 8  fio        19.000  18.000     0.000  1.000          0.000       0.000

      """
  })
}

test "a pause runs between completions from the drive" with scenarios {
  events: List<Str> = [
    "0.000000 Q R 0 + 16 [fio]",
    "0.000000 D R 0 + 16 [fio]",
    "0.001000 Q R 100 + 8 [fio]",
    "0.001000 D R 100 + 8 [fio]",
    "0.010000 C R 0 + 8 [0]",
    "0.019999 C R 100 + 8 [0]",
    "0.020000 Q R 200 + 8 [fio]",
    "0.030000 C R 200 + 8 [-5]",
    "0.045000 C R 8 + 8 [0]",
    "0.100000 Q R 300 + 8 [fio]",
    "0.100000 D R 300 + 8 [fio]",
    "0.106000 Q R 400 + 8 [fio]",
    "0.106000 D R 400 + 8 [fio]",
    "0.107000 C R 400 + 8 [0]",
    "0.115000 C R 300 + 8 [0]",
  ]
  with_tool(() => {
    expect report_of("--depth 2", events) == """
      Device 8,0: 5 requests finished, 4 slow (10ms or more), 0 unfinished
        Mean: 2.000 ms in the host, 0.000 ms requeued, 15.999 ms in the drive
        Slowest: 45.000 ms
        Drive queue: at most 2 of 2 taken, full for 19.999 ms

      Stall 1 of 2: 45.000 ms from 0.000000000 s, 3 requests
        Cause: the drive (2 requests), with 1 more waiting in the host meanwhile
        Mean: 3.333 ms in the host, 0.000 ms requeued, 21.333 ms in the drive
        Pause: 25.001 ms from 0.019999000 s with no completion
        Pause: 10.000 ms from 0.000000000 s with no completion
        line  request       process  total ms    host  requeued   drive  held by flush  queue full  notes
           1  read 0 + 16   fio        45.000   0.000     0.000  45.000          0.000       0.000  2 pieces, last 8 + 8
           3  read 100 + 8  fio        18.999   0.000     0.000  18.999          0.000       0.000
           7  read 200 + 8  fio        10.000  10.000     0.000   0.000          0.000       0.000  FAILED in the host with error -5

      Stall 2 of 2: 15.000 ms from 0.100000000 s, 1 request
        Cause: the drive (1 request)
        Mean: 0.000 ms in the host, 0.000 ms requeued, 15.000 ms in the drive
        line  request       process  total ms   host  requeued   drive  held by flush  queue full  notes
          10  read 300 + 8  fio        15.000  0.000     0.000  15.000          0.000       0.000

      """
  })
}

test "pauses come before flushes, the earlier on a tie, up to --rows" with scenarios {
  events: List<Str> = [
    "0.000 Q WFS 800 + 8 [fio]",
    "0.001 D WS 800 + 8 [fio]",
    "0.002 Q R 100 + 8 [fio]",
    "0.013 C WS 800 + 8 [0]",
    "0.014 D FN [kworker/0:1H]",
    "0.026 C FN 0 [0]",
    "0.026 C WS 800 [0]",
    "0.026 D R 100 + 8 [fio]",
    "0.030 Q R 200 + 8 [fio]",
    "0.038 C R 100 + 8 [0]",
    "0.038 D R 200 + 8 [fio]",
    "0.050 C R 200 + 8 [0]",
  ]
  with_tool(() => {
    expect report_of("--depth 1 --rows 2", events) == """
      Device 8,0: 3 requests finished, 3 slow (10ms or more), 0 unfinished
        Mean: 15.333 ms in the host, 0.000 ms requeued, 12.000 ms in the drive
        Slowest: 36.000 ms
        Drive queue: at most 1 of 1 taken, full for 48.000 ms

      Stall 1 of 1: 50.000 ms from 0.000000000 s, 3 requests
        Cause: a flush (1 request), then a full drive queue (1 request), then the drive (1 request)
        Mean: 15.333 ms in the host, 0.000 ms requeued, 12.000 ms in the drive
        Pause: 12.000 ms from 0.001000000 s with no completion
        Pause: 12.000 ms from 0.026000000 s with no completion
        and 1 more (see --rows)
        Flush on line 5: 12.000 ms in the drive, held 2 requests
        line  request        process  total ms    host  requeued   drive  held by flush  queue full  notes
           3  read 100 + 8   fio        36.000  24.000     0.000  12.000         12.000      23.000
           1  write 800 + 8  fio        26.000  14.000     0.000  12.000         12.000      12.000
        and 1 more (see --rows)

      """
  })
}

test "a depth is a whole number, 1 or more" with scenarios {
  events: List<Str> = ["0.000 Q R 0 + 8 [fio]", "0.001 D R 0 + 8 [fio]", "0.002 C R 0 + 8 [0]"]
  with_tool(() => {
    arguments = each("--depth 0", "--depth=-1", "--depth 1.5", "--depth deep", "--depth")
    result = run_command(arguments, input: trace_of(events))
    expect result.exit_code == 2 and result.stdout == "" and result.stderr.contains("depth")
  })
}
