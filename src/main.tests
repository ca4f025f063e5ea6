// These tests run the real main on a simulated machine.
import random
import server/scenarios { CommandResult, run_command }
import ./machine { Setup }
import ./plain_report { History }
import ./truth

fn with_tool(scene: fn()) {
  scenarios.run(main, autostart: false, files: [("in", trace_of(split_read))], scene)
}

// Makes a trace from events such as "1.5 Q R 0 + 8 [fio]", whose times are in seconds.
fn trace_of(events: [Str]) -> Text {
  var text = ""
  for index, event in events {
    (time, rest) = event.cut(' ')
    text += "  8,0    0 {index + 1} {time} 77 {rest else ""}\n"
  }

  text
}

fn report_of(arguments: Str, events: [Str]) -> Text {
  result = run_command(arguments, input: trace_of(events))
  expect result.exit_code == 0 and result.stderr == ""
  result.stdout
}

// The first half is in the drive for 30 ms, but it's the second that the request waits for.
const split_read: List<Str> = [
  "1.000 Q R 0 + 16 [fio]",
  "1.000 X R 0 / 8 [fio]",
  "1.001 D R 0 + 8 [fio]",
  "1.031 C R 0 + 8 [0]",
  "1.040 D R 8 + 8 [fio]",
  "1.042 C R 8 + 8 [0]",
]

test "the time before the last piece was sent is the host's" with scenarios {
  with_tool(() => {
    expect report_of(each("in", "-", ""), split_read) == """
      Device 8,0: 1 request finished, 1 slow (10ms or more), 0 unfinished
        Mean: 40.000 ms in the host, 0.000 ms requeued, 2.000 ms in the drive
        Slowest: 42.000 ms

      Stall 1 of 1: 42.000 ms from 1.000000000 s, 1 request
        Cause: the host (1 request)
        Mean: 40.000 ms in the host, 0.000 ms requeued, 2.000 ms in the drive
        line  request      process  total ms    host  requeued  drive  held by flush  notes
           1  read 0 + 16  fio        42.000  40.000     0.000  2.000          0.000  2 pieces, last 8 + 8; 0 + 8 was 30.000 ms in the drive

      """
  })
}

test "the worst stall comes first, and a guess makes its cause uncertain" with scenarios {
  events = split_read + [
    "2.000 Q W 0 + 8 [dd]",
    "2.000 D W 0 + 8 [dd]",
    "2.010 Q W 0 + 8 [dd]",
    "2.100 C W 0 + 8 [-5]",
    "2.101 D W 0 + 8 [dd]",
    "2.102 C W 0 + 8 [0]",
    "3.000 Q W 0 + 8 [dd]",
    "3.000 Q W 0 + 8 [dd]",
    "3.000 D W 0 + 8 [dd]",
    "3.000 D W 0 + 8 [dd]",
    "3.001 C W 0 + 8 [0]",
    "3.080 C W 0 + 8 [0]",
  ]
  with_tool(() => {
    expect report_of("--stalls 2", events).cut_text("\n\n").1 == """
      Stall 1 of 3: 102.000 ms from 2.000000000 s, 2 requests
        Cause: the drive (1 request), with 1 more waiting in the host meanwhile
        UNCERTAIN: the match is ambiguous for 2 requests
        Mean: 45.500 ms in the host, 0.000 ms requeued, 50.500 ms in the drive
        line  request      process  total ms    host  requeued    drive  held by flush  notes
           7  write 0 + 8  dd        100.000   0.000     0.000  100.000          0.000  FAILED with error -5; AMBIGUOUS: shares blocks with line 9
           9  write 0 + 8  dd         92.000  91.000     0.000    1.000          0.000  AMBIGUOUS: shares blocks with line 7

      Stall 2 of 3: 80.000 ms from 3.000000000 s, 1 request
        Cause: the drive (1 request)
        UNCERTAIN: the match is ambiguous for 1 request
        Mean: 0.000 ms in the host, 0.000 ms requeued, 80.000 ms in the drive
        line  request      process  total ms   host  requeued   drive  held by flush  notes
          14  write 0 + 8  dd         80.000  0.000     0.000  80.000          0.000  AMBIGUOUS: shares blocks with line 13

      and 1 more stall (see --stalls)

      """
  })
}

test "a wait behind a flush names the flush, and is still the host's time" with scenarios {
  events: List<Str> = [
    "1.000 Q FWS [sync]",
    "1.001 D FN [sync]",
    "1.002 Q R 0 + 8 [fio]",
    "1.081 C FN 0 [0]",
    "1.081 C WS 0 [0]",
    "1.082 D R 0 + 8 [fio]",
    "1.085 C R 0 + 8 [0]",
  ]
  with_tool(() => {
    expect report_of("", events).cut_text("\n\n").1 == """
      Stall 1 of 1: 85.000 ms from 1.000000000 s, 2 requests
        Cause: a flush (2 requests)
        Mean: 40.500 ms in the host, 0.000 ms requeued, 41.500 ms in the drive
        Flush on line 2: 80.000 ms in the drive, held 2 requests
        line  request     process  total ms    host  requeued   drive  held by flush  notes
           3  read 0 + 8  fio        83.000  80.000     0.000   3.000         79.000
           1  flush       sync       81.000   1.000     0.000  80.000         80.000

      """
    expect report_of("", events[..3])
      .contains("Flushes that were sent and never completed: 1, the first on line 2")
  })
}

// A flush, the write, another flush, and the end of the request.
const journal_commit: List<Str> = [
  "1.000 Q FWFS 64 + 8 [jbd2]",
  "1.001 D FN [kworker]",
  "1.003 C FN 0 [0]",
  "1.004 D WS 64 + 8 [kworker]",
  "1.005 C WS 64 + 8 [0]",
  "1.006 D FN [kworker]",
  "1.056 C FN 0 [0]",
  "1.057 C WS 64 [0]",
]

test "a forced write waits for the flush that follows it" with scenarios {
  with_tool(() => {
    expect report_of("", journal_commit).cut_text("\n\n").1 == """
      Stall 1 of 1: 57.000 ms from 1.000000000 s, 1 request
        Cause: a flush (1 request)
        Mean: 56.000 ms in the host, 0.000 ms requeued, 1.000 ms in the drive
        Flush on line 6: 50.000 ms in the drive, held 1 request
        Flush on line 2: 2.000 ms in the drive, held 1 request
        line  request       process  total ms    host  requeued  drive  held by flush  notes
           1  write 64 + 8  jbd2       57.000  56.000     0.000  1.000         52.000

      """
  })
}

test "it finishes with its blocks only if the drive forced it" with scenarios {
  by_drive = journal_commit.map(event => event.replace(" WS 64 + 8", " WFS 64 + 8"))
  with_tool(() => {
    expect report_of("", by_drive.map(event => event[..])).contains("Slowest: 5.000 ms")
    expect report_of("", journal_commit[..5]).contains(" 1 unfinished")
  })
}

test "a forced write whose flush hangs is unfinished" with scenarios {
  with_tool(() => {
    expect report_of("", journal_commit[..6] + ["31.000 U N [jbd2] 1"]) == """
      Device 8,0: 0 requests finished, 0 slow (10ms or more), 1 unfinished
        Flushes that were sent and never completed: 1, the first on line 6

      Unfinished when the trace ended at 31.000000000 s
        line  request       process     age ms  blocks in host  in drive  notes
           1  write 64 + 8  jbd2     30000.000               0         0  waiting for its flush to end

      """
  })
}

test "a flush that hung until it was requeued is named, and the host isn't blamed" with scenarios {
  after_reset: List<Str> = [
    "31.006 R FN 0 [0]",
    "31.007 D FN [kworker]",
    "31.008 C FN 0 [0]",
    "31.008 C WS 64 [0]",
  ]
  with_tool(() => {
    output = report_of("", journal_commit[..6] + after_reset)
    expect output.contains("Cause: a flush (1 request)")
    expect output.contains("Flush on line 6: 30000.000 ms until it was requeued, held 1 request")
  })
}

test "the host isn't blamed for a wait behind a drive that hung" with scenarios {
  events: List<Str> = [
    "0.000 Q R 0 + 8 [fio]",
    "0.00001 D R 0 + 8 [fio]",
    "0.001 Q R 100 + 8 [fio]",
    "0.002 Q R 200 + 8 [fio]",
    "30.000 R R 0 + 8 [0]",
    "30.001 D R 0 + 8 [fio]",
    "30.001 D R 100 + 8 [fio]",
    "30.001 D R 200 + 8 [fio]",
    "30.002 C R 0 + 8 [0]",
    "30.002 C R 100 + 8 [0]",
    "30.002 C R 200 + 8 [0]",
  ]
  with_tool(() => {
    expect report_of("", events) == """
      Device 8,0: 3 requests finished, 3 slow (10ms or more), 0 unfinished
        Mean: 20000.003 ms in the host, 9999.996 ms requeued, 1.000 ms in the drive
        Slowest: 30002.000 ms

      Stall 1 of 1: 30002.000 ms from 0.000000000 s, 3 requests
        Cause: sends that were requeued (1 request), with 2 more waiting in the host meanwhile
        Mean: 20000.003 ms in the host, 9999.996 ms requeued, 1.000 ms in the drive
        line  request       process   total ms       host   requeued  drive  held by flush  notes
           1  read 0 + 8    fio      30002.000      1.010  29999.990  1.000          0.000  1 requeue
           3  read 100 + 8  fio      30001.000  30000.000      0.000  1.000          0.000
           4  read 200 + 8  fio      30000.000  29999.000      0.000  1.000          0.000

      """
  })
}

test "each requeued send lets others off, and the time between doesn't" with scenarios {
  events: List<Str> = [
    "0.000 Q R 0 + 8 [fio]",
    "0.000 D R 0 + 8 [fio]",
    "0.000 Q R 100 + 8 [fio]",
    "0.000 Q R 200 + 8 [fio]",
    "0.030 R R 0 + 8 [0]",
    "0.040 D R 0 + 8 [fio]",
    "0.060 R R 0 + 8 [0]",
    "0.061 D R 0 + 8 [fio]",
    "0.062 C R 0 + 8 [0]",
    "0.099 D R 200 + 8 [fio]",
    "0.100 D R 100 + 8 [fio]",
    "0.100 C R 200 + 8 [0]",
    "0.101 C R 100 + 8 [0]",
  ]
  with_tool(() => {
    expect report_of("", events) == """
      Device 8,0: 3 requests finished, 3 slow (10ms or more), 0 unfinished
        Mean: 70.000 ms in the host, 16.666 ms requeued, 1.000 ms in the drive
        Slowest: 101.000 ms

      Stall 1 of 1: 101.000 ms from 0.000000000 s, 3 requests
        Cause: sends that were requeued (1 request), then the host (1 request), with 1 more waiting in the host meanwhile
        Mean: 70.000 ms in the host, 16.666 ms requeued, 1.000 ms in the drive
        line  request       process  total ms     host  requeued  drive  held by flush  notes
           3  read 100 + 8  fio       101.000  100.000     0.000  1.000          0.000
           4  read 200 + 8  fio       100.000   99.000     0.000  1.000          0.000
           1  read 0 + 8    fio        62.000   11.000    50.000  1.000          0.000  2 requeues

      """
  })
}

test "requeued sends and a slow drive count together, and only once" with scenarios {
  events: List<Str> = [
    "0.000 Q R 0 + 8 [fio]",
    "0.000 D R 0 + 8 [fio]",
    "0.000 Q R 100 + 8 [fio]",
    "0.000 Q R 200 + 8 [fio]",
    "0.020 Q R 300 + 8 [fio]",
    "0.020 D R 300 + 8 [fio]",
    "0.030 R R 0 + 8 [0]",
    "0.031 D R 0 + 8 [fio]",
    "0.032 C R 0 + 8 [0]",
    "0.060 C R 300 + 8 [0]",
    "0.110 D R 100 + 8 [fio]",
    "0.111 C R 100 + 8 [0]",
    "0.130 D R 200 + 8 [fio]",
    "0.131 C R 200 + 8 [0]",
  ]
  with_tool(() => {
    expect report_of("", events) == """
      Device 8,0: 4 requests finished, 4 slow (10ms or more), 0 unfinished
        Mean: 60.250 ms in the host, 7.500 ms requeued, 10.750 ms in the drive
        Slowest: 131.000 ms

      Stall 1 of 1: 131.000 ms from 0.000000000 s, 4 requests
        Cause: sends that were requeued (1 request), then the host (1 request), then the drive (1 request), with 1 more waiting in the host meanwhile
        Mean: 60.250 ms in the host, 7.500 ms requeued, 10.750 ms in the drive
        line  request       process  total ms     host  requeued   drive  held by flush  notes
           4  read 200 + 8  fio       131.000  130.000     0.000   1.000          0.000
           3  read 100 + 8  fio       111.000  110.000     0.000   1.000          0.000
           5  read 300 + 8  fio        40.000    0.000     0.000  40.000          0.000
           1  read 0 + 8    fio        32.000    1.000    30.000   1.000          0.000  1 requeue

      """
  })
}

test "requests that the host fails are finished, whether or not they were ever sent"
    with scenarios {
  events: List<Str> = [
    "0.000 Q W 0 + 8 [fio]",
    "0.001 D W 0 + 8 [fio]",
    "0.002 Q W 100 + 8 [fio]",
    "30.001 R W 0 + 8 [0]",
    "32.000 C W 0 + 8 [-5]",
    "32.000 C W 100 + 8 [-5]",
    "40.000 Q W 100 + 8 [fio]",
    "40.001 D W 100 + 8 [fio]",
    "40.004 C W 100 + 8 [0]",
  ]
  with_tool(() => {
    expect report_of("", events) == """
      Device 8,0: 3 requests finished, 2 slow (10ms or more), 0 unfinished
        Mean: 11333.000 ms in the host, 10000.000 ms requeued, 1.000 ms in the drive
        Slowest: 32000.000 ms

      Stall 1 of 1: 32000.000 ms from 0.000000000 s, 2 requests
        Cause: sends that were requeued (1 request), with 1 more waiting in the host meanwhile
        Mean: 16999.000 ms in the host, 15000.000 ms requeued, 0.000 ms in the drive
        line  request        process   total ms       host   requeued  drive  held by flush  notes
           1  write 0 + 8    fio      32000.000   2000.000  30000.000  0.000          0.000  1 requeue; FAILED in the host with error -5
           3  write 100 + 8  fio      31998.000  31998.000      0.000  0.000          0.000  FAILED in the host with error -5

      """
  })
}

test "a request waits for its other pieces when one fails in the host" with scenarios {
  events: List<Str> = [
    "0.000 Q R 0 + 16 [fio]",
    "0.000 X R 0 / 8 [fio]",
    "0.000 G R 0 + 8 [fio]",
    "0.000 G R 8 + 8 [fio]",
    "0.001 D R 0 + 8 [fio]",
    "0.020 C R 8 + 8 [-5]",
    "0.050 C R 0 + 8 [0]",
  ]
  with_tool(() => {
    expect report_of("", events) == """
      Device 8,0: 1 request finished, 1 slow (10ms or more), 0 unfinished
        Mean: 1.000 ms in the host, 0.000 ms requeued, 49.000 ms in the drive
        Slowest: 50.000 ms

      Stall 1 of 1: 50.000 ms from 0.000000000 s, 1 request
        Cause: the drive (1 request)
        Mean: 1.000 ms in the host, 0.000 ms requeued, 49.000 ms in the drive
        line  request      process  total ms   host  requeued   drive  held by flush  notes
           1  read 0 + 16  fio        50.000  1.000     0.000  49.000          0.000  2 pieces, last 0 + 8; FAILED in the host with error -5

      """
  })
}

test "an error completes a block in the drive before one in the host, and flags both"
    with scenarios {
  events: List<Str> = [
    "0.000 Q W 100 + 8 [fio]",
    "0.001 D W 100 + 8 [fio]",
    "0.002 Q W 100 + 8 [fio]",
    "0.020 C W 100 + 8 [-5]",
    "0.021 C W 100 + 8 [-5]",
  ]
  with_tool(() => {
    expect report_of("", events) == """
      Device 8,0: 2 requests finished, 2 slow (10ms or more), 0 unfinished
        Mean: 10.000 ms in the host, 0.000 ms requeued, 9.500 ms in the drive
        Slowest: 20.000 ms
        Finished requests whose match is ambiguous: 2, the first on line 1

      Stall 1 of 1: 21.000 ms from 0.000000000 s, 2 requests
        Cause: the drive (1 request), with 1 more waiting in the host meanwhile
        UNCERTAIN: the match is ambiguous for 2 requests
        Mean: 10.000 ms in the host, 0.000 ms requeued, 9.500 ms in the drive
        line  request        process  total ms    host  requeued   drive  held by flush  notes
           1  write 100 + 8  fio        20.000   1.000     0.000  19.000          0.000  FAILED with error -5; AMBIGUOUS: shares blocks with line 3
           3  write 100 + 8  fio        19.000  19.000     0.000   0.000          0.000  FAILED in the host with error -5; AMBIGUOUS: shares blocks with line 1

      """
  })
}

test "a write whose flush fails is finished by its own error" with scenarios {
  events: List<Str> = [
    "0.000 Q FWFS 100 + 8 [fio]",
    "0.001 D FN [fio]",
    "0.020 C FN 0 [-5]",
    "0.021 C WS 100 + 8 [-5]",
    "1.000 Q FWS [fio]",
    "1.001 D FN [fio]",
    "1.002 C FN 0 [0]",
    "1.002 C WS 0 [0]",
  ]
  with_tool(() => {
    expect report_of("", events) == """
      Device 8,0: 2 requests finished, 1 slow (10ms or more), 0 unfinished
        Mean: 11.000 ms in the host, 0.000 ms requeued, 0.500 ms in the drive
        Slowest: 21.000 ms

      Stall 1 of 1: 21.000 ms from 0.000000000 s, 1 request
        Cause: a flush (1 request)
        Mean: 21.000 ms in the host, 0.000 ms requeued, 0.000 ms in the drive
        Flush on line 2: 19.000 ms in the drive, held 1 request
        line  request        process  total ms    host  requeued  drive  held by flush  notes
           1  write 100 + 8  fio        21.000  21.000     0.000  0.000         19.000  FAILED in the host with error -5

      """
  })
}

test "a forced write doesn't take the end of a write that failed in the host" with scenarios {
  events: List<Str> = [
    "0.000 Q WF 16 + 8 [db]",
    "0.000 D W 16 + 8 [db]",
    "0.001 C W 16 + 8 [0]",
    "0.001 D FN [db]",
    "0.002 Q WF 16 + 8 [fio]",
    "0.003 C W 16 + 8 [-5]",
    "0.003 C W 16 [-5]",
    "0.090 C FN 0 [0]",
    "0.090 C W 16 [0]",
  ]
  with_tool(() => {
    expect report_of("", events) == """
      Device 8,0: 2 requests finished, 1 slow (10ms or more), 0 unfinished
        Mean: 45.000 ms in the host, 0.000 ms requeued, 0.500 ms in the drive
        Slowest: 90.000 ms
        Finished requests whose match is ambiguous: 1, the first on line 1
        Events that match no request: 1, the first on line 7

      Stall 1 of 1: 90.000 ms from 0.000000000 s, 1 request
        Cause: a flush (1 request)
        UNCERTAIN: the match is ambiguous for 1 request
        Mean: 89.000 ms in the host, 0.000 ms requeued, 1.000 ms in the drive
        Flush on line 4: 89.000 ms in the drive, held 1 request
        line  request       process  total ms    host  requeued  drive  held by flush  notes
           1  write 16 + 8  db         90.000  89.000     0.000  1.000         89.000  AMBIGUOUS: another flush may have served it

      """
  })
}

test "nor of one with a flush before it, whose end comes late" with scenarios {
  events: List<Str> = [
    "0.000 Q WF 16 + 8 [db]",
    "0.000 D W 16 + 8 [db]",
    "0.001 C W 16 + 8 [0]",
    "0.001 D FN [db]",
    "0.002 Q FW 16 + 8 [fio]",
    "0.003 C W 16 + 8 [-5]",
    "0.090 C FN 0 [0]",
    "0.090 C W 16 [-5]",
    "0.090 C W 16 [0]",
  ]
  with_tool(() => {
    expect report_of("", events) == """
      Device 8,0: 2 requests finished, 1 slow (10ms or more), 0 unfinished
        Mean: 45.000 ms in the host, 0.000 ms requeued, 0.500 ms in the drive
        Slowest: 90.000 ms
        Finished requests whose match is ambiguous: 1, the first on line 1
        Events that match no request: 1, the first on line 8

      Stall 1 of 1: 90.000 ms from 0.000000000 s, 1 request
        Cause: a flush (1 request)
        UNCERTAIN: the match is ambiguous for 1 request
        Mean: 89.000 ms in the host, 0.000 ms requeued, 1.000 ms in the drive
        Flush on line 4: 89.000 ms in the drive, held 1 request
        line  request       process  total ms    host  requeued  drive  held by flush  notes
           1  write 16 + 8  db         90.000  89.000     0.000  1.000         89.000  AMBIGUOUS: another flush may have served it

      """
  })
}

test "an end with no error is never the failed write's" with scenarios {
  events: List<Str> = [
    "0.000 Q WF 16 + 8 [db]",
    "0.000 D W 16 + 8 [db]",
    "0.001 C W 16 + 8 [0]",
    "0.001 D FN [db]",
    "0.002 Q WF 16 + 8 [fio]",
    "0.003 C W 16 + 8 [-5]",
    "0.090 C FN 0 [0]",
    "0.090 C W 16 [0]",
  ]
  with_tool(() => {
    expect report_of("", events) == """
      Device 8,0: 2 requests finished, 1 slow (10ms or more), 0 unfinished
        Mean: 45.000 ms in the host, 0.000 ms requeued, 0.500 ms in the drive
        Slowest: 90.000 ms

      Stall 1 of 1: 90.000 ms from 0.000000000 s, 1 request
        Cause: a flush (1 request)
        Mean: 89.000 ms in the host, 0.000 ms requeued, 1.000 ms in the drive
        Flush on line 4: 89.000 ms in the drive, held 1 request
        line  request       process  total ms    host  requeued  drive  held by flush  notes
           1  write 16 + 8  db         90.000  89.000     0.000  1.000         89.000

      """
  })
}

test "a flush fails in the host, whether or not it was ever sent" with scenarios {
  events: List<Str> = [
    "0.000 Q FWS [fio]",
    "0.001 D FN [fio]",
    "30.001 R FN 0 [0]",
    "30.002 C FN 0 [-5]",
    "30.002 C WS 0 [-5]",
    "31.000 Q FWS [fio]",
    "31.020 C FN 0 [-5]",
    "31.020 C WS 0 [-5]",
  ]
  with_tool(() => {
    expect report_of("", events) == """
      Device 8,0: 2 requests finished, 2 slow (10ms or more), 0 unfinished
        Mean: 11.000 ms in the host, 15000.000 ms requeued, 0.000 ms in the drive
        Slowest: 30002.000 ms

      Stall 1 of 2: 30002.000 ms from 0.000000000 s, 1 request
        Cause: a flush (1 request)
        Mean: 2.000 ms in the host, 30000.000 ms requeued, 0.000 ms in the drive
        Flush on line 2: 30000.000 ms until it was requeued, held 1 request
        line  request  process   total ms   host   requeued  drive  held by flush  notes
           1  flush    fio      30002.000  2.000  30000.000  0.000      30000.000  1 requeue; FAILED in the host with error -5

      Stall 2 of 2: 20.000 ms from 31.000000000 s, 1 request
        Cause: the host (1 request)
        Mean: 20.000 ms in the host, 0.000 ms requeued, 0.000 ms in the drive
        line  request  process  total ms    host  requeued  drive  held by flush  notes
           6  flush    fio        20.000  20.000     0.000  0.000          0.000  FAILED in the host with error -5

      """
  })
}

test "a forced flush request waits for its second flush, and takes its end's error" with scenarios {
  events: List<Str> = [
    "0.000 Q FWFS [sync]",
    "0.000 D FN [sync]",
    "0.001 C FN 0 [0]",
    "0.001 D FN [sync]",
    "0.091 C FN 0 [-5]",
    "0.091 C WS 0 [-5]",
  ]
  with_tool(() => {
    expect report_of("", events) == """
      Device 8,0: 1 request finished, 1 slow (10ms or more), 0 unfinished
        Mean: 90.000 ms in the host, 0.000 ms requeued, 1.000 ms in the drive
        Slowest: 91.000 ms

      Stall 1 of 1: 91.000 ms from 0.000000000 s, 1 request
        Cause: a flush (1 request)
        Mean: 90.000 ms in the host, 0.000 ms requeued, 1.000 ms in the drive
        Flush on line 4: 90.000 ms in the drive, held 1 request
        Flush on line 2: 1.000 ms in the drive, held 1 request
        line  request  process  total ms    host  requeued  drive  held by flush  notes
           1  flush    sync       91.000  90.000     0.000  1.000         91.000  FAILED with error -5

      """
  })
}

test "it finishes at its end even with one flush, and is unfinished without one" with scenarios {
  events: List<Str> = [
    "0.000 Q FWFS [sync]",
    "0.000 D FN [sync]",
    "0.020 C FN 0 [0]",
    "0.0205 C WS 0 [0]",
    "0.100 Q FWFS [sync]",
    "0.100 D FN [sync]",
    "0.101 C FN 0 [0]",
  ]
  with_tool(() => {
    expect report_of("", events) == """
      Device 8,0: 1 request finished, 1 slow (10ms or more), 1 unfinished
        Mean: 0.500 ms in the host, 0.000 ms requeued, 20.000 ms in the drive
        Slowest: 20.500 ms

      Stall 1 of 1: 20.500 ms from 0.000000000 s, 1 request
        Cause: a flush (1 request)
        Mean: 0.500 ms in the host, 0.000 ms requeued, 20.000 ms in the drive
        Flush on line 2: 20.000 ms in the drive, held 1 request
        line  request  process  total ms   host  requeued   drive  held by flush  notes
           1  flush    sync       20.500  0.500     0.000  20.000         20.000

      Unfinished when the trace ended at 0.101000000 s
        line  request  process  age ms  blocks in host  in drive  notes
           5  flush    sync      1.000               0         0  waiting for its flush to end

      """
  })
}

test "a request that takes exactly --slow is slow" with scenarios {
  with_tool(() => {
    expect report_of("--slow 42ms", split_read).contains(" 1 slow ")
    expect report_of("--slow 42001us", split_read).contains(" 0 slow ")
  })
}

test "unfinished requests, guesses and unmatched events are all reported" with scenarios {
  events: List<Str> = [
    "1.000 C W 500 + 8 [0]",
    "1.000 Q R 0 + 8 [fio]",
    "1.000 Q R 0 + 16 [dd]",
    "1.000 Q W 90 + 8 [dd]",
    "1.001 D R 0 + 8 [fio]",
    "1.002 C R 0 + 8 [0]",
    "1.003 D R 0 + 4 [dd]",
    "3.000 U N [dd] 1",
  ]
  with_tool(() => {
    expect report_of("--rows 1", events) == """
      Device 8,0: 1 request finished, 0 slow (10ms or more), 2 unfinished
        Mean: 1.000 ms in the host, 0.000 ms requeued, 1.000 ms in the drive
        Slowest: 2.000 ms
        Finished requests whose match is ambiguous: 1, the first on line 2
        Events that match no request: 1, the first on line 1

      Unfinished when the trace ended at 3.000000000 s
        line  request      process    age ms  blocks in host  in drive  notes
           3  read 0 + 16  dd       2000.000              12         4  AMBIGUOUS: shares blocks with line 2
        and 1 more (see --rows)

      """
  })
}

test "one device's completion doesn't finish another's request" with scenarios {
  input = trace_of(split_read[..5]) + "8,16 0 1 1.042 0 C R 8 + 8 [0]\n"
  with_tool(() => {
    output = run_command("", input: input).stdout
    expect output.contains("Device 8,0: 0 requests finished, 0 slow (10ms or more), 1 unfinished")
    expect output.contains("Device 8,16: 0 requests finished")
  })
}

test "a volume that's traced beside its drive finishes nothing" with scenarios {
  input = """
    253,0 0 1 0.000000000 77 Q R 0 + 16 [fio]
      8,0 0 2 0.000000000 77 Q R 0 + 16 [fio]
      8,0 0 3 0.000000000 77 D R 0 + 16 [fio]
      8,0 0 4 0.001000000 0 C R 0 + 16 [0]
    253,0 0 5 0.001000000 0 C R 0 + 16 [0]
    253,0 0 6 0.010000000 77 Q R 8 + 16 [fio]
      8,0 0 7 0.010000000 77 Q R 8 + 16 [fio]
      8,0 0 8 0.010000000 77 D R 8 + 16 [fio]
      8,0 0 9 0.030000000 0 C R 8 + 16 [0]
    253,0 0 10 0.030000000 0 C R 8 + 16 [0]

    """
  with_tool(() => {
    expect run_command("", input: input).stdout == """
      Device 253,0: 0 requests finished, 0 slow (10ms or more), 2 unfinished
        Events that match no request: 2, the first on line 5

      Unfinished when the trace ended at 0.030000000 s
        line  request      process  age ms  blocks in host  in drive  notes
           1  read 0 + 16  fio      30.000              16         0  AMBIGUOUS: line 5 completes blocks that weren't sent
           6  read 8 + 16  fio      20.000              16         0  AMBIGUOUS: shares blocks with line 1

      Device 8,0: 2 requests finished, 1 slow (10ms or more), 0 unfinished
        Mean: 0.000 ms in the host, 0.000 ms requeued, 10.500 ms in the drive
        Slowest: 20.000 ms

      Stall 1 of 1: 20.000 ms from 0.010000000 s, 1 request
        Cause: the drive (1 request)
        Mean: 0.000 ms in the host, 0.000 ms requeued, 20.000 ms in the drive
        line  request      process  total ms   host  requeued   drive  held by flush  notes
           7  read 8 + 16  fio        20.000  0.000     0.000  20.000          0.000

      """
  })
}

test "a trace that was cut short still gets a report" with scenarios {
  with_tool(() => {
    expect run_command("", input: trace_of(split_read) + "8,0 0 7 1.05 77 Q R 8 + 1")
      == CommandResult {
        exit_code: 1,
        stdout: report_of("", split_read),
        stderr: "blkstall: skipped 1 unreadable line, the first at line 7, so the report may be wrong\n",
      }
  })
}

test "what is refused" with scenarios {
  with_tool(() => {
    expect run_command("", input: each("", "hello\n")) == CommandResult {
      exit_code: 1,
      stderr: "blkstall: no events; expected the text that blkparse prints\n",
    }

    expect run_command("", input: trace_of(split_read.reversed())) == CommandResult {
      exit_code: 1,
      stderr: "blkstall: line 2: time goes backward; sort the trace with: LC_ALL=C sort -s -n -k4,4\n",
    }

    expect run_command("x")
      == CommandResult { exit_code: 2, stderr: "blkstall: \"x\": no such file or folder\n" }
    expect run_command(each("in --slow=-1ms", "in --slow soon", "in --rows=-1")).exit_code == 2
  })
}

test "the summary says how full the queue got, and ends with the sends beyond it" with scenarios {
  events: List<Str> = ["1.000 D R 0 + 8 [fio]", "1.001 D FN [sync]", "1.004 C R 0 + 8 [0]"]
  with_tool(() => {
    expect report_of("--depth 1", events) == """
      Device 8,0: 0 requests finished, 0 slow (10ms or more), 0 unfinished
        Drive queue: at most 2 of 1 taken, full for 4.000 ms
        Events that match no request: 3, the first on line 1
        Flushes that were sent and never completed: 1, the first on line 2
        Sends beyond the depth: 1, the first on line 2

      """
    expect report_of("--depth 1023", events).contains("at most 2 of 1,023 taken, full for 0.000 ms")
  })
}

test "a backlog behind a full queue isn't the host's fault" with scenarios {
  events: List<Str> = [
    "0.000000 Q R 0 + 8 [fio]",
    "0.000000 Q R 100 + 8 [fio]",
    "0.000000 Q R 200 + 8 [fio]",
    "0.000000 Q R 300 + 8 [fio]",
    "0.000000 Q R 400 + 8 [fio]",
    "0.000000 Q R 500 + 8 [fio]",
    "0.000000 D R 0 + 8 [fio]",
    "0.000000 D R 100 + 8 [fio]",
    "0.004000 C R 0 + 8 [0]",
    "0.004000 D R 200 + 8 [fio]",
    "0.004000 C R 100 + 8 [0]",
    "0.004000 D R 300 + 8 [fio]",
    "0.008000 C R 200 + 8 [0]",
    "0.008000 D R 400 + 8 [fio]",
    "0.008000 C R 300 + 8 [0]",
    "0.008500 D R 500 + 8 [fio]",
    "0.012000 C R 400 + 8 [0]",
    "0.012500 C R 500 + 8 [0]",
  ]
  with_tool(() => {
    expect report_of("--depth 2", events) == """
      Device 8,0: 6 requests finished, 2 slow (10ms or more), 0 unfinished
        Mean: 4.083 ms in the host, 0.000 ms requeued, 4.000 ms in the drive
        Slowest: 12.500 ms
        Drive queue: at most 2 of 2 taken, full for 11.500 ms

      Stall 1 of 1: 12.500 ms from 0.000000000 s, 2 requests
        Cause: a full drive queue (2 requests)
        Mean: 8.250 ms in the host, 0.000 ms requeued, 4.000 ms in the drive
        line  request       process  total ms   host  requeued  drive  held by flush  queue full  notes
           6  read 500 + 8  fio        12.500  8.500     0.000  4.000          0.000       8.000
           5  read 400 + 8  fio        12.000  8.000     0.000  4.000          0.000       8.000

      """
  })
}

test "the queue has to be full for more than half of the host time" with scenarios {
  events: List<Str> = [
    "0.000000 Q R 0 + 8 [fio]",
    "0.000000 D R 0 + 8 [fio]",
    "0.000000 Q R 100 + 8 [fio]",
    "0.006000 C R 0 + 8 [0]",
    "0.012000 D R 100 + 8 [fio]",
    "0.013000 C R 100 + 8 [0]",
    "0.100000 Q R 200 + 8 [fio]",
    "0.100000 D R 200 + 8 [fio]",
    "0.100000 Q R 300 + 8 [fio]",
    "0.106001 C R 200 + 8 [0]",
    "0.112000 D R 300 + 8 [fio]",
    "0.114000 C R 300 + 8 [0]",
  ]
  with_tool(() => {
    expect report_of("--depth 1", events) == """
      Device 8,0: 4 requests finished, 2 slow (10ms or more), 0 unfinished
        Mean: 6.000 ms in the host, 0.000 ms requeued, 3.750 ms in the drive
        Slowest: 14.000 ms
        Drive queue: at most 1 of 1 taken, full for 15.001 ms

      Stall 1 of 2: 14.000 ms from 0.100000000 s, 1 request
        Cause: a full drive queue (1 request)
        Mean: 12.000 ms in the host, 0.000 ms requeued, 2.000 ms in the drive
        line  request       process  total ms    host  requeued  drive  held by flush  queue full  notes
           9  read 300 + 8  fio        14.000  12.000     0.000  2.000          0.000       6.001

      Stall 2 of 2: 13.000 ms from 0.000000000 s, 1 request
        Cause: the host (1 request)
        Mean: 12.000 ms in the host, 0.000 ms requeued, 1.000 ms in the drive
        line  request       process  total ms    host  requeued  drive  held by flush  queue full  notes
           3  read 100 + 8  fio        13.000  12.000     0.000  1.000          0.000       6.000

      """
  })
}

test "splits, merges, flushes and unmatched sends all take their slots" with scenarios {
  events: List<Str> = [
    "0.000000 Q W 0 + 16 [fio]",
    "0.000000 X W 0 / 8 [fio]",
    "0.000000 Q R 100 + 8 [fio]",
    "0.000000 Q R 108 + 8 [fio]",
    "0.000000 M R 108 + 8 [fio]",
    "0.000000 Q R 500 + 8 [fio]",
    "0.001000 D W 0 + 8 [fio]",
    "0.001000 D W 8 + 8 [fio]",
    "0.002000 D R 100 + 16 [fio]",
    "0.004000 C R 100 + 8 [0]",
    "0.006000 C R 108 + 8 [0]",
    "0.007000 D D 900 + 8 [fio]",
    "0.008000 C W 0 + 8 [0]",
    "0.008000 Q FWS [sync]",
    "0.008000 D FN [sync]",
    "0.009000 C W 8 + 8 [0]",
    "0.009500 C FN 0 [0]",
    "0.009500 C WS 0 [0]",
    "0.009500 C D 900 + 8 [0]",
    "0.010000 D R 500 + 8 [fio]",
    "0.011000 C R 500 + 8 [0]",
  ]
  with_tool(() => {
    expect report_of("--depth 3", events) == """
      Device 8,0: 5 requests finished, 1 slow (10ms or more), 0 unfinished
        Mean: 3.000 ms in the host, 0.000 ms requeued, 3.300 ms in the drive
        Slowest: 11.000 ms
        Drive queue: at most 3 of 3 taken, full for 6.000 ms
        Events that match no request: 2, the first on line 12

      Stall 1 of 1: 11.000 ms from 0.000000000 s, 1 request
        Cause: a full drive queue (1 request)
        Mean: 10.000 ms in the host, 0.000 ms requeued, 1.000 ms in the drive
        Flush on line 15: 1.500 ms in the drive, held 1 request
        line  request       process  total ms    host  requeued  drive  held by flush  queue full  notes
           6  read 500 + 8  fio        11.000  10.000     0.000  1.000          1.500       6.000

      """
  })
}

test "requeued time isn't time behind a full queue, and a hung drive still comes first"
    with scenarios {
  events: List<Str> = [
    "0.000 Q R 0 + 8 [fio]",
    "0.000 Q R 100 + 8 [fio]",
    "0.000 Q R 200 + 8 [fio]",
    "0.000 D R 0 + 8 [fio]",
    "0.003 R R 0 + 8 [0]",
    "0.003 D R 100 + 8 [fio]",
    "0.009 C R 100 + 8 [0]",
    "0.009 D R 0 + 8 [fio]",
    "0.010 C R 0 + 8 [0]",
    "0.011 C R 200 + 8 [-5]",
    "0.100 Q R 300 + 8 [fio]",
    "0.100 D R 300 + 8 [fio]",
    "0.101 Q R 400 + 8 [fio]",
    "0.130 R R 300 + 8 [0]",
    "0.131 D R 300 + 8 [fio]",
    "0.132 C R 300 + 8 [0]",
    "0.132 D R 400 + 8 [fio]",
    "0.134 C R 400 + 8 [0]",
  ]
  with_tool(() => {
    expect report_of("--depth 1", events) == """
      Device 8,0: 5 requests finished, 4 slow (10ms or more), 0 unfinished
        Mean: 10.400 ms in the host, 6.600 ms requeued, 2.000 ms in the drive
        Slowest: 33.000 ms
        Drive queue: at most 1 of 1 taken, full for 43.000 ms

      Stall 1 of 2: 34.000 ms from 0.100000000 s, 2 requests
        Cause: sends that were requeued (1 request), with 1 more waiting in the host meanwhile
        Mean: 16.000 ms in the host, 15.000 ms requeued, 1.500 ms in the drive
        line  request       process  total ms    host  requeued  drive  held by flush  queue full  notes
          13  read 400 + 8  fio        33.000  31.000     0.000  2.000          0.000      30.000
          11  read 300 + 8  fio        32.000   1.000    30.000  1.000          0.000       0.000  1 requeue

      Stall 2 of 2: 11.000 ms from 0.000000000 s, 2 requests
        Cause: a full drive queue (2 requests)
        Mean: 8.500 ms in the host, 1.500 ms requeued, 0.500 ms in the drive
        line  request       process  total ms    host  requeued  drive  held by flush  queue full  notes
           3  read 200 + 8  fio        11.000  11.000     0.000  0.000          0.000      10.000  FAILED in the host with error -5
           1  read 0 + 8    fio        10.000   6.000     3.000  1.000          0.000       6.000  1 requeue

      """
  })
}

test "a send that has completed frees its slot, though a larger send has its blocks"
    with scenarios {
  events: List<Str> = [
    "0.000 Q R 0 + 8 [fio]",
    "0.000 Q R 8 + 8 [fio]",
    "0.000 D R 0 + 16 [fio]",
    "0.001 Q R 8 + 8 [fio]",
    "0.001 D R 8 + 8 [fio]",
    "0.002 C R 8 + 8 [0]",
    "0.003 Q R 96 + 8 [fio]",
    "0.020 C R 0 + 16 [0]",
    "0.023 D R 96 + 8 [fio]",
    "0.024 C R 96 + 8 [0]",
  ]
  with_tool(() => {
    expect report_of("--depth 2 --from 3ms", events) == """
      Device 8,0 from 0.003000000 s: 1 request finished, 1 slow (10ms or more), 0 unfinished
        Mean: 20.000 ms in the host, 0.000 ms requeued, 1.000 ms in the drive
        Slowest: 21.000 ms
        Drive queue: at most 1 of 2 taken, full for 0.000 ms

      Stall 1 of 1: 21.000 ms from 0.003000000 s, 1 request
        Cause: the host (1 request)
        Mean: 20.000 ms in the host, 0.000 ms requeued, 1.000 ms in the drive
        line  request      process  total ms    host  requeued  drive  held by flush  queue full  notes
           7  read 96 + 8  fio        21.000  20.000     0.000  1.000          0.000       0.000

      """
  })
}

test "and a requeue of just its blocks is its own too" with scenarios {
  events: List<Str> = [
    "0.000 Q R 0 + 8 [fio]",
    "0.000 Q R 8 + 8 [fio]",
    "0.000 D R 0 + 16 [fio]",
    "0.001 Q R 8 + 8 [fio]",
    "0.001 D R 8 + 8 [fio]",
    "0.002 R R 8 + 8 [0]",
    "0.020 C R 0 + 16 [0]",
    "0.021 D R 8 + 8 [fio]",
    "0.022 C R 8 + 8 [0]",
  ]
  with_tool(() => {
    expect report_of("--depth 2", events) == """
      Device 8,0: 3 requests finished, 3 slow (10ms or more), 0 unfinished
        Mean: 6.333 ms in the host, 0.333 ms requeued, 13.666 ms in the drive
        Slowest: 21.000 ms
        Drive queue: at most 2 of 2 taken, full for 1.000 ms
        Finished requests whose match is ambiguous: 2, the first on line 2

      Stall 1 of 1: 22.000 ms from 0.000000000 s, 3 requests
        Cause: the drive (2 requests), with 1 more waiting in the host meanwhile
        UNCERTAIN: the match is ambiguous for 2 requests
        Mean: 6.333 ms in the host, 0.333 ms requeued, 13.666 ms in the drive
        Pause: 20.000 ms from 0.000000000 s with no completion
        line  request     process  total ms    host  requeued   drive  held by flush  queue full  notes
           4  read 8 + 8  fio        21.000  19.000     1.000   1.000          0.000       0.000  1 requeue; AMBIGUOUS: shares blocks with line 2
           1  read 0 + 8  fio        20.000   0.000     0.000  20.000          0.000       0.000  merged
           2  read 8 + 8  fio        20.000   0.000     0.000  20.000          0.000       0.000  merged; AMBIGUOUS: shares blocks with line 4

      """
  })
}

test "a send beyond the depth makes a full queue uncertain, on its own device" with scenarios {
  input = """
    8,0 0 1 0.000000000 77 Q R 0 + 8 [fio]
    8,0 0 2 0.000000000 77 D R 0 + 8 [fio]
    8,0 0 3 0.001000000 77 Q R 100 + 8 [fio]
    8,16 0 4 0.002000000 77 Q R 100 + 8 [fio]
    8,0 0 5 0.012000000 77 D R 100 + 8 [fio]
    8,0 0 6 0.013000000 0 C R 100 + 8 [0]
    8,16 0 7 0.020000000 77 D R 100 + 8 [fio]
    8,16 0 8 0.021000000 0 C R 100 + 8 [0]
    """
  with_tool(() => {
    result = run_command("--depth 1", input: input)
    expect result.exit_code == 0 and result.stderr == ""
    expect result.stdout == """
      Device 8,0: 1 request finished, 1 slow (10ms or more), 1 unfinished
        Mean: 11.000 ms in the host, 0.000 ms requeued, 1.000 ms in the drive
        Slowest: 12.000 ms
        Drive queue: at most 2 of 1 taken, full for 21.000 ms
        Sends beyond the depth: 1, the first on line 5

      Stall 1 of 1: 12.000 ms from 0.001000000 s, 1 request
        Cause: a full drive queue (1 request)
        UNCERTAIN: more sends were in the drive than --depth allows
        Mean: 11.000 ms in the host, 0.000 ms requeued, 1.000 ms in the drive
        line  request       process  total ms    host  requeued  drive  held by flush  queue full  notes
           3  read 100 + 8  fio        12.000  11.000     0.000  1.000          0.000      11.000

      Unfinished when the trace ended at 0.021000000 s
        line  request     process  age ms  blocks in host  in drive  notes
           1  read 0 + 8  fio      21.000               0         8

      Device 8,16: 1 request finished, 1 slow (10ms or more), 0 unfinished
        Mean: 18.000 ms in the host, 0.000 ms requeued, 1.000 ms in the drive
        Slowest: 19.000 ms
        Drive queue: at most 1 of 1 taken, full for 1.000 ms

      Stall 1 of 1: 19.000 ms from 0.002000000 s, 1 request
        Cause: the host (1 request)
        Mean: 18.000 ms in the host, 0.000 ms requeued, 1.000 ms in the drive
        line  request       process  total ms    host  requeued  drive  held by flush  queue full  notes
           4  read 100 + 8  fio        19.000  18.000     0.000  1.000          0.000       0.000

      """
  })
}

test "a pause runs between completions from the drive" with scenarios {
  events: List<Str> = [
    "0.000000 Q R 0 + 16 [fio]",
    "0.000000 D R 0 + 16 [fio]",
    "0.001000 Q R 100 + 8 [fio]",
    "0.001000 D R 100 + 8 [fio]",
    "0.010000 C R 0 + 8 [0]",
    "0.019999 C R 100 + 8 [0]",
    "0.020000 Q R 200 + 8 [fio]",
    "0.030000 C R 200 + 8 [-5]",
    "0.045000 C R 8 + 8 [0]",
    "0.100000 Q R 300 + 8 [fio]",
    "0.100000 D R 300 + 8 [fio]",
    "0.106000 Q R 400 + 8 [fio]",
    "0.106000 D R 400 + 8 [fio]",
    "0.107000 C R 400 + 8 [0]",
    "0.115000 C R 300 + 8 [0]",
  ]
  with_tool(() => {
    expect report_of("--depth 2", events) == """
      Device 8,0: 5 requests finished, 4 slow (10ms or more), 0 unfinished
        Mean: 2.000 ms in the host, 0.000 ms requeued, 15.999 ms in the drive
        Slowest: 45.000 ms
        Drive queue: at most 2 of 2 taken, full for 19.999 ms

      Stall 1 of 2: 45.000 ms from 0.000000000 s, 3 requests
        Cause: the drive (2 requests), with 1 more waiting in the host meanwhile
        Mean: 3.333 ms in the host, 0.000 ms requeued, 21.333 ms in the drive
        Pause: 25.001 ms from 0.019999000 s with no completion
        Pause: 10.000 ms from 0.000000000 s with no completion
        line  request       process  total ms    host  requeued   drive  held by flush  queue full  notes
           1  read 0 + 16   fio        45.000   0.000     0.000  45.000          0.000       0.000  2 pieces, last 8 + 8
           3  read 100 + 8  fio        18.999   0.000     0.000  18.999          0.000       0.000
           7  read 200 + 8  fio        10.000  10.000     0.000   0.000          0.000       0.000  FAILED in the host with error -5

      Stall 2 of 2: 15.000 ms from 0.100000000 s, 1 request
        Cause: the drive (1 request)
        Mean: 0.000 ms in the host, 0.000 ms requeued, 15.000 ms in the drive
        line  request       process  total ms   host  requeued   drive  held by flush  queue full  notes
          10  read 300 + 8  fio        15.000  0.000     0.000  15.000          0.000       0.000

      """
  })
}

test "pauses come before flushes, the earlier on a tie, up to --rows" with scenarios {
  events: List<Str> = [
    "0.000 Q WFS 800 + 8 [fio]",
    "0.001 D WS 800 + 8 [fio]",
    "0.002 Q R 100 + 8 [fio]",
    "0.013 C WS 800 + 8 [0]",
    "0.014 D FN [kworker/0:1H]",
    "0.026 C FN 0 [0]",
    "0.026 C WS 800 [0]",
    "0.026 D R 100 + 8 [fio]",
    "0.030 Q R 200 + 8 [fio]",
    "0.038 C R 100 + 8 [0]",
    "0.038 D R 200 + 8 [fio]",
    "0.050 C R 200 + 8 [0]",
  ]
  with_tool(() => {
    expect report_of("--depth 1 --rows 2", events) == """
      Device 8,0: 3 requests finished, 3 slow (10ms or more), 0 unfinished
        Mean: 15.333 ms in the host, 0.000 ms requeued, 12.000 ms in the drive
        Slowest: 36.000 ms
        Drive queue: at most 1 of 1 taken, full for 48.000 ms

      Stall 1 of 1: 50.000 ms from 0.000000000 s, 3 requests
        Cause: a flush (1 request), then a full drive queue (1 request), then the drive (1 request)
        Mean: 15.333 ms in the host, 0.000 ms requeued, 12.000 ms in the drive
        Pause: 12.000 ms from 0.001000000 s with no completion
        Pause: 12.000 ms from 0.026000000 s with no completion
        and 1 more (see --rows)
        Flush on line 5: 12.000 ms in the drive, held 2 requests
        line  request        process  total ms    host  requeued   drive  held by flush  queue full  notes
           3  read 100 + 8   fio        36.000  24.000     0.000  12.000         12.000      23.000
           1  write 800 + 8  fio        26.000  14.000     0.000  12.000         12.000      12.000
        and 1 more (see --rows)

      """
  })
}

test "a depth is a whole number, 1 or more" with scenarios {
  events: List<Str> = ["0.000 Q R 0 + 8 [fio]", "0.001 D R 0 + 8 [fio]", "0.002 C R 0 + 8 [0]"]
  with_tool(() => {
    arguments = each("--depth 0", "--depth=-1", "--depth 1.5", "--depth deep", "--depth")
    result = run_command(arguments, input: trace_of(events))
    expect result.exit_code == 2 and result.stdout == "" and result.stderr.contains("depth")
  })
}

// A slow write, and then two reads.
const preconditioned: List<Str> = [
  "0.000 Q W 0 + 256 [fio]",
  "0.000 D W 0 + 256 [fio]",
  "0.200 C W 0 + 256 [0]",
  "1.000 Q R 800 + 8 [fio]",
  "1.001 D R 800 + 8 [fio]",
  "1.016 C R 800 + 8 [0]",
  "1.100 Q R 900 + 8 [fio]",
  "1.100 D R 900 + 8 [fio]",
  "1.101 C R 900 + 8 [0]",
]

test "the warm-up is left out, and lines and times stay the trace's own" with scenarios {
  with_tool(() => {
    expect report_of("--from 500ms", preconditioned) == """
      Device 8,0 from 0.500000000 s: 2 requests finished, 1 slow (10ms or more), 0 unfinished
        Mean: 0.500 ms in the host, 0.000 ms requeued, 8.000 ms in the drive
        Slowest: 16.000 ms

      Stall 1 of 1: 16.000 ms from 1.000000000 s, 1 request
        Cause: the drive (1 request)
        Mean: 1.000 ms in the host, 0.000 ms requeued, 15.000 ms in the drive
        line  request       process  total ms   host  requeued   drive  held by flush  notes
           4  read 800 + 8  fio        16.000  1.000     0.000  15.000          0.000

      """
  })
}

test "--from 0s changes only how the summary begins" with scenarios {
  with_tool(() => {
    expect report_of("--from 0s", preconditioned) == """
      Device 8,0 from 0.000000000 s: 3 requests finished, 2 slow (10ms or more), 0 unfinished
        Mean: 0.333 ms in the host, 0.000 ms requeued, 72.000 ms in the drive
        Slowest: 200.000 ms

      Stall 1 of 2: 200.000 ms from 0.000000000 s, 1 request
        Cause: the drive (1 request)
        Mean: 0.000 ms in the host, 0.000 ms requeued, 200.000 ms in the drive
        line  request        process  total ms   host  requeued    drive  held by flush  notes
           1  write 0 + 256  fio       200.000  0.000     0.000  200.000          0.000

      Stall 2 of 2: 16.000 ms from 1.000000000 s, 1 request
        Cause: the drive (1 request)
        Mean: 1.000 ms in the host, 0.000 ms requeued, 15.000 ms in the drive
        line  request       process  total ms   host  requeued   drive  held by flush  notes
           4  read 800 + 8  fio        16.000  1.000     0.000  15.000          0.000

      """
  })
}

test "a request queued just before --from joins no stalls and lets nobody off" with scenarios {
  events: List<Str> = [
    "0.999999999 Q W 0 + 256 [fio]",
    "1.000 D W 0 + 256 [fio]",
    "1.000 Q R 800 + 8 [fio]",
    "1.000 D R 800 + 8 [fio]",
    "1.012 C R 800 + 8 [0]",
    "1.030 Q R 900 + 8 [fio]",
    "1.048 D R 900 + 8 [fio]",
    "1.050 C R 900 + 8 [0]",
    "1.060 C W 0 + 256 [0]",
  ]
  with_tool(() => {
    expect report_of("--from 1s", events) == """
      Device 8,0 from 1.000000000 s: 2 requests finished, 2 slow (10ms or more), 0 unfinished
        Mean: 9.000 ms in the host, 0.000 ms requeued, 7.000 ms in the drive
        Slowest: 20.000 ms

      Stall 1 of 2: 20.000 ms from 1.030000000 s, 1 request
        Cause: the host (1 request)
        Mean: 18.000 ms in the host, 0.000 ms requeued, 2.000 ms in the drive
        line  request       process  total ms    host  requeued  drive  held by flush  notes
           6  read 900 + 8  fio        20.000  18.000     0.000  2.000          0.000

      Stall 2 of 2: 12.000 ms from 1.000000000 s, 1 request
        Cause: the drive (1 request)
        Mean: 0.000 ms in the host, 0.000 ms requeued, 12.000 ms in the drive
        line  request       process  total ms   host  requeued   drive  held by flush  notes
           3  read 800 + 8  fio        12.000  0.000     0.000  12.000          0.000

      """
  })
}

test "a measured request can be merged with the warm-up's, and held by its flush" with scenarios {
  events: List<Str> = [
    "1.490 Q FWS [sync]",
    "1.490 G FWS [sync]",
    "1.490 D FN [kworker/0:1H]",
    "1.499 Q W 100 + 8 [fio]",
    "1.499 G W 100 + 8 [fio]",
    "1.501 Q W 108 + 8 [fio]",
    "1.501 M W 108 + 8 [fio]",
    "1.530 C FN 0 [0]",
    "1.530 C WS 0 [0]",
    "1.531 D W 100 + 16 [fio]",
    "1.533 C W 100 + 16 [0]",
  ]
  with_tool(() => {
    expect report_of("--from 1.5s", events) == """
      Device 8,0 from 1.500000000 s: 1 request finished, 1 slow (10ms or more), 0 unfinished
        Mean: 30.000 ms in the host, 0.000 ms requeued, 2.000 ms in the drive
        Slowest: 32.000 ms

      Stall 1 of 1: 32.000 ms from 1.501000000 s, 1 request
        Cause: a flush (1 request)
        Mean: 30.000 ms in the host, 0.000 ms requeued, 2.000 ms in the drive
        Flush on line 3: 40.000 ms in the drive, held 1 request
        line  request        process  total ms    host  requeued  drive  held by flush  notes
           6  write 108 + 8  fio        32.000  30.000     0.000  2.000         29.000  merged

      """
  })
}

test "a device with no measured request keeps its summary" with scenarios {
  input = """
    8,0 0 1 30.000000000 77 Q W 0 + 8 [fio]
    8,0 0 2 30.000000000 77 D W 0 + 8 [fio]
    8,0 0 3 30.050000000 0 C W 0 + 8 [0]
    8,16 0 4 61.000000000 77 Q R 0 + 8 [fio]
    8,16 0 5 61.001000000 77 D R 0 + 8 [fio]
    8,16 0 6 61.003000000 0 C R 0 + 8 [0]
    """
  with_tool(() => {
    result = run_command("--from 61s", input: input)
    expect result.exit_code == 0 and result.stderr == ""
    expect result.stdout == """
      Device 8,0 from 61.000000000 s: 0 requests finished, 0 slow (10ms or more), 0 unfinished

      Device 8,16 from 61.000000000 s: 1 request finished, 0 slow (10ms or more), 0 unfinished
        Mean: 1.000 ms in the host, 0.000 ms requeued, 2.000 ms in the drive
        Slowest: 3.000 ms

      """
  })
}

test "a remainder that's queued again after --from is still the warm-up's" with scenarios {
  events: List<Str> = [
    "0.999 Q R 0 + 16 [fio]",
    "0.999 X R 0 / 8 [fio]",
    "1.000 Q R 8 + 8 [fio]",
    "1.000 G R 0 + 8 [fio]",
    "1.001 D R 0 + 8 [fio]",
    "1.001 D R 8 + 8 [fio]",
    "1.020 C R 0 + 8 [0]",
    "1.030 C R 8 + 8 [0]",
  ]
  with_tool(() => {
    expect report_of("--from 1s", events)
      == "Device 8,0 from 1.000000000 s: 0 requests finished, 0 slow (10ms or more), 0 unfinished\n"
  })
}

test "--from may be later than any time that a trace can have" with scenarios {
  with_tool(() => {
    expect report_of("--from 9223372036.854776s", preconditioned)
      .starts_with("Device 8,0 from 9223372036.854776000 s: 0 requests finished")
  })
}

test "--from is a time that isn't negative, and is in the help" with scenarios {
  with_tool(() => {
    arguments = each("--from soon", "--from=-1s", "--from -1us", "--from 61", "--from")
    result = run_command(arguments, input: trace_of(preconditioned))
    expect result.exit_code == 2 and result.stdout == "" and result.stderr.contains("--from")
    expect run_command("--help").stdout.contains("--from TIME")
  })
}

test "what went wrong in the warm-up is on standard error, and not in the report" with scenarios {
  events: List<Str> = [
    "0.100 C W 500 + 8 [0]",
    "0.200 Q W 0 + 8 [fio]",
    "0.300 D FN [kworker/0:1H]",
    "1.000 D W 0 + 8 [fio]",
    "1.000 C R 600 + 8 [0]",
    "1.000 D FN [kworker/0:1H]",
    "1.000 Q R 800 + 8 [fio]",
  ]
  with_tool(() => {
    result = run_command("--from 1s", input: trace_of(events))
    expect result.exit_code == 0
    expect result.stdout == """
      Device 8,0 from 1.000000000 s: 0 requests finished, 0 slow (10ms or more), 1 unfinished
        Events that match no request: 2, the first on line 5
        Flushes that were sent and never completed: 1, the first on line 6

      Unfinished when the trace ended at 1.000000000 s
        line  request       process  age ms  blocks in host  in drive  notes
           7  read 800 + 8  fio       0.000               8         0

      """
    expect result.stderr == """
      blkstall: left out with the warm-up of device 8,0:
        Unfinished requests: 1, the first on line 2
        Events that match no request: 2, the first on line 1
        Flushes that were sent and never completed: 1, the first on line 3

      """
  })
}

test "an unreadable line in the warm-up is still an error" with scenarios {
  with_tool(() => {
    result = run_command("--from 1s", input: trace_of(["0.1 Q R 0 + x [a]", "1.0 Q R 0 + 8 [a]"]))
    expect result.exit_code == 1 and result.stderr.contains("1 unreadable line")
  })
}

test "the queue's line leaves out the warm-up, and sends beyond the depth don't" with scenarios {
  events: List<Str> = [
    "0.000 Q W 0 + 8 [fio]",
    "0.000 Q W 100 + 8 [fio]",
    "0.000 Q W 200 + 8 [fio]",
    "0.000 D W 0 + 8 [fio]",
    "0.000 D W 100 + 8 [fio]",
    "0.000 D W 200 + 8 [fio]",
    "0.050 C W 0 + 8 [0]",
    "0.050 C W 100 + 8 [0]",
    "0.050 C W 200 + 8 [0]",
    "1.100 Q R 800 + 8 [fio]",
    "1.100 D R 800 + 8 [fio]",
    "1.101 Q R 900 + 8 [fio]",
    "1.101 D R 900 + 8 [fio]",
    "1.104 C R 900 + 8 [0]",
    "1.115 C R 800 + 8 [0]",
  ]
  with_tool(() => {
    expect report_of("--from 1s --depth 2", events) == """
      Device 8,0 from 1.000000000 s: 2 requests finished, 1 slow (10ms or more), 0 unfinished
        Mean: 0.000 ms in the host, 0.000 ms requeued, 9.000 ms in the drive
        Slowest: 15.000 ms
        Drive queue: at most 2 of 2 taken, full for 3.000 ms
        Sends beyond the depth: 1, the first on line 6

      Stall 1 of 1: 15.000 ms from 1.100000000 s, 1 request
        Cause: the drive (1 request)
        Mean: 0.000 ms in the host, 0.000 ms requeued, 15.000 ms in the drive
        Pause: 11.000 ms from 1.104000000 s with no completion
        line  request       process  total ms   host  requeued   drive  held by flush  queue full  notes
          10  read 800 + 8  fio        15.000  0.000     0.000  15.000          0.000       0.000

      """
  })
}

test "--from may be after the trace's end" with scenarios {
  with_tool(() => {
    expect report_of("--from 2m --depth 1", preconditioned) == """
      Device 8,0 from 120.000000000 s: 0 requests finished, 0 slow (10ms or more), 0 unfinished
        Drive queue: at most 0 of 1 taken, full for 0.000 ms

      """
  })
}

test "the warm-up's sends keep their slots, up to the last event of any device" with scenarios {
  events: List<Str> = [
    "1.0 Q W 0 + 16 [fio]",
    "1.0 D W 0 + 8 [fio]",
    "1.0 D W 8 + 8 [fio]",
    "2.0 C W 0 + 8 [0]",
  ]
  (from, expected) = each(
    ("0.5s", "at most 2 of 1 taken, full for 2000.000 ms"),
    ("1.5s", "at most 2 of 1 taken, full for 1500.000 ms"),
    ("2s", "at most 2 of 1 taken, full for 1000.000 ms"),
    ("2.000001s", "at most 1 of 1 taken, full for 999.999 ms"),
    ("3s", "at most 1 of 1 taken, full for 0.000 ms"),
    ("3.000001s", "at most 0 of 1 taken, full for 0.000 ms"),
    ("3000000h", "at most 0 of 1 taken, full for 0.000 ms"),
  )
  with_tool(() => {
    input = trace_of(events) + "8,16 0 1 3.0 77 Q R 0 + 8 [fio]\n"
    result = run_command("--depth 1 --from {from}", input: input)
    expect result.exit_code == 0 and result.stdout.lines()[1] == "  Drive queue: {expected}"
  })
}

// What isn't flagged is first checked against the truth. The rest is taken as it was guessed.
fn expect_plain_report(setup: Setup, options: plain_report.Options) {
  world = machine.run(setup)
  var expected = List<Text>(), left_out = List<Text>()
  for id, device in truth.checked_analysis(world).devices {
    history = History {
      device: "{id.major},{id.minor}",
      finished: device.slow,
      unfinished: device.unfinished(),
      flushed: truth.checked_flushed(world, device),
      flushes: device.flushes.returned,
      unmatched: truth.unmatched_lines(world, id),
      outstanding: device.flushes.outstanding().map(send => send.line),
      times: truth.line_times(world),
      loads: truth.checked_loads(world, id),
      completions: truth.checked_completions(world, id),
      end: world.last_event,
    }

    expected += plain_report.lines_of(history, options)
    left_out += plain_report.warm_up_lines(history, options)
  }

  var arguments = "--slow {options.slow_ms}ms --stalls {options.stalls} --rows {options.rows}"
  if options.depth is some(depth) { arguments += " --depth {depth}" }
  if options.from_us is some(from) { arguments += " --from {from}us" }
  result = run_command(arguments, input: world.lines.join("\n"))
  expect result.exit_code == 0
  expect result.stderr.lines().map(line => unpadded(line)) == left_out
  printed = result.stdout.lines().filter(line => not line.is_empty())
  expect printed.map(line => unpadded(line)) == expected
}

fn unpadded(line: Str) -> Text { line.words().list().join(" ") }

type Millis = Int where 1 <= it <= 30
type Limit = Int where 0 <= it <= 20
type SmallDepth = Int where 1 <= it <= 5

test "the report on a drawn trace is a plain model's report of the truth" (
  setup: Setup,
  slow_ms: Millis,
  stalls: Limit,
  rows: Limit,
  depth: SmallDepth,
) with scenarios {
  options = plain_report.Options { slow_ms, stalls, rows, depth: none }
  with_tool(() => {
    expect_plain_report(setup, options)
    expect_plain_report(setup, plain_report.Options { ..options, depth })
  })
}

test "so it is on many more traces" with scenarios {
  set_time_limit(120s)
  fails_in_host = each(false, true)
  has_depth = each(false, true)
  with_tool(() => {
    for seed in 0..400 {
      depth: Int? = if has_depth { 1 + seed / 4 % 3 } else { none }
      options = plain_report.Options {
        slow_ms: 1 + seed % 11,
        stalls: seed % 13,
        rows: seed % 17,
        depth,
      }

      expect_plain_report(machine.setup_of(seed, fails_in_host), options)
    }
  })
}

test "and with forced flush requests" with scenarios {
  set_time_limit(120s)
  with_tool(() => {
    for seed in 0..400 {
      setup = Setup { ..machine.setup_of(seed, seed % 11 < 5), forces_flushes: true }
      options = plain_report.Options { slow_ms: 1, stalls: 20, rows: 20, depth: 1 + seed / 4 % 3 }
      expect_plain_report(setup, options)
    }
  })
}

test "and with a warm-up that ends just before or after any of the lines" with scenarios {
  set_time_limit(120s)
  fails_in_host = each(false, true)
  with_tool(() => {
    for seed in 0..400 {
      setup = machine.setup_of(seed, fails_in_host)
      times = truth.line_times(machine.run(setup))
      var rng = random.new(seed)
      options = plain_report.Options {
        slow_ms: 1 + rng.below(11),
        stalls: rng.below(13),
        rows: rng.below(17),
        depth: if rng.below(4) > 0 { 1 + rng.below(3) } else { none },
        from_us: times[rng.below(times.size)] / 1000 + rng.below(2),
      }

      expect_plain_report(setup, options)
    }
  })
}
