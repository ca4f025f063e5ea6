// Reports on requests that flushes held, and on forced requests, which wait for their ends.
import server/scenarios
import ../main { report_of, with_tool }

test "a wait behind a flush names the flush, and is still the host's time" with scenarios {
  events: List<Str> = [
    "1.000 Q FWS [sync]",
    "1.001 D FN [sync]",
    "1.002 Q R 0 + 8 [fio]",
    "1.081 C FN 0 [0]",
    "1.081 C WS 0 [0]",
    "1.082 D R 0 + 8 [fio]",
    "1.085 C R 0 + 8 [0]",
  ]
  with_tool(() => {
    expect report_of("", events).cut_text("\n\n").1 == """
      Stall 1 of 1: 85.000 ms from 1.000000000 s, 2 requests
        Cause: a flush (2 requests)
        Mean: 40.500 ms in the host, 0.000 ms requeued, 41.500 ms in the drive
        Flush on line 2: 80.000 ms in the drive, held 2 requests
        line  request     process  total ms    host  requeued   drive  held by flush  notes
           3  read 0 + 8  fio        83.000  80.000     0.000   3.000         79.000
           1  flush       sync       81.000   1.000     0.000  80.000         80.000

      """
    expect report_of("", events[..3])
      .contains("Flushes that were sent and never completed: 1, the first on line 2")
  })
}

test "two flushes that overlap are flagged, and so are the requests that they served"
    with scenarios {
  events: List<Str> = [
    "0.000 Q FWS [fio]",
    "0.001 D FN [fio]",
    "0.002 Q FWS [fio]",
    "0.003 D FN [fio]",
    "0.021 C FN 0 [0]",
    "0.021 C WS 0 [0]",
    "0.033 C FN 0 [0]",
    "0.033 C WS 0 [0]",
  ]
  with_tool(() => {
    expect report_of("", events) == """
      Device 8,0: 2 requests finished, 2 slow (10ms or more), 0 unfinished
        Mean: 1.000 ms in the host, 0.000 ms requeued, 25.000 ms in the drive
        Slowest: 31.000 ms
        Finished requests whose match is ambiguous: 2, the first on line 1

      Stall 1 of 1: 33.000 ms from 0.000000000 s, 2 requests
        Cause: a flush (2 requests)
        UNCERTAIN: the match is ambiguous for 2 requests
        Mean: 1.000 ms in the host, 0.000 ms requeued, 25.000 ms in the drive
        Flush on line 4: 30.000 ms in the drive, held 1 request (AMBIGUOUS: overlaps another flush)
        Flush on line 2: 20.000 ms in the drive, held 2 requests (AMBIGUOUS: overlaps another flush)
        line  request  process  total ms   host  requeued   drive  held by flush  notes
           3  flush    fio        31.000  1.000     0.000  30.000         31.000  AMBIGUOUS: another flush may have served it
           1  flush    fio        21.000  1.000     0.000  20.000         20.000  AMBIGUOUS: another flush may have served it

      """
  })
}

// A flush, the write, another flush, and the end of the request.
const journal_commit: List<Str> = [
  "1.000 Q FWFS 64 + 8 [jbd2]",
  "1.001 D FN [kworker]",
  "1.003 C FN 0 [0]",
  "1.004 D WS 64 + 8 [kworker]",
  "1.005 C WS 64 + 8 [0]",
  "1.006 D FN [kworker]",
  "1.056 C FN 0 [0]",
  "1.057 C WS 64 [0]",
]

test "a forced write waits for the flush that follows it" with scenarios {
  with_tool(() => {
    expect report_of("", journal_commit).cut_text("\n\n").1 == """
      Stall 1 of 1: 57.000 ms from 1.000000000 s, 1 request
        Cause: a flush (1 request)
        Mean: 56.000 ms in the host, 0.000 ms requeued, 1.000 ms in the drive
        Flush on line 6: 50.000 ms in the drive, held 1 request
        Flush on line 2: 2.000 ms in the drive, held 1 request
        line  request       process  total ms    host  requeued  drive  held by flush  notes
           1  write 64 + 8  jbd2       57.000  56.000     0.000  1.000         52.000

      """
  })
}

test "a forced write finishes with its blocks only if the drive forced it" with scenarios {
  by_drive = journal_commit.map(event => event.replace(" WS 64 + 8", " WFS 64 + 8"))
  with_tool(() => {
    expect report_of("", by_drive.map(event => event[..])).contains("Slowest: 5.000 ms")
    expect report_of("", journal_commit[..5]).contains(" 1 unfinished")
  })
}

test "a forced write whose flush hangs is unfinished" with scenarios {
  with_tool(() => {
    expect report_of("", journal_commit[..6] + ["31.000 U N [jbd2] 1"]) == """
      Device 8,0: 0 requests finished, 0 slow (10ms or more), 1 unfinished
        Flushes that were sent and never completed: 1, the first on line 6

      Unfinished when the trace ended at 31.000000000 s
        line  request       process     age ms  blocks in host  in drive  notes
           1  write 64 + 8  jbd2     30000.000               0         0  waiting for its flush to end

      """
  })
}

test "a flush that hung until it was requeued is named, and the host isn't blamed" with scenarios {
  after_reset: List<Str> = [
    "31.006 R FN 0 [0]",
    "31.007 D FN [kworker]",
    "31.008 C FN 0 [0]",
    "31.008 C WS 64 [0]",
  ]
  with_tool(() => {
    output = report_of("", journal_commit[..6] + after_reset)
    expect output.contains("Cause: a flush (1 request)")
    expect output.contains("Flush on line 6: 30000.000 ms until it was requeued, held 1 request")
  })
}

test "a forced flush request waits for its second flush, and takes its end's error" with scenarios {
  events: List<Str> = [
    "0.000 Q FWFS [sync]",
    "0.000 D FN [sync]",
    "0.001 C FN 0 [0]",
    "0.001 D FN [sync]",
    "0.091 C FN 0 [-5]",
    "0.091 C WS 0 [-5]",
  ]
  with_tool(() => {
    expect report_of("", events) == """
      Device 8,0: 1 request finished, 1 slow (10ms or more), 0 unfinished
        Mean: 90.000 ms in the host, 0.000 ms requeued, 1.000 ms in the drive
        Slowest: 91.000 ms

      Stall 1 of 1: 91.000 ms from 0.000000000 s, 1 request
        Cause: a flush (1 request)
        Mean: 90.000 ms in the host, 0.000 ms requeued, 1.000 ms in the drive
        Flush on line 4: 90.000 ms in the drive, held 1 request
        Flush on line 2: 1.000 ms in the drive, held 1 request
        line  request  process  total ms    host  requeued  drive  held by flush  notes
           1  flush    sync       91.000  90.000     0.000  1.000         91.000  FAILED with error -5

      """
  })
}

test "a forced flush request needs its end, even if it has only one flush" with scenarios {
  events: List<Str> = [
    "0.000 Q FWFS [sync]",
    "0.000 D FN [sync]",
    "0.020 C FN 0 [0]",
    "0.0205 C WS 0 [0]",
    "0.100 Q FWFS [sync]",
    "0.100 D FN [sync]",
    "0.101 C FN 0 [0]",
  ]
  with_tool(() => {
    expect report_of("", events) == """
      Device 8,0: 1 request finished, 1 slow (10ms or more), 1 unfinished
        Mean: 0.500 ms in the host, 0.000 ms requeued, 20.000 ms in the drive
        Slowest: 20.500 ms

      Stall 1 of 1: 20.500 ms from 0.000000000 s, 1 request
        Cause: a flush (1 request)
        Mean: 0.500 ms in the host, 0.000 ms requeued, 20.000 ms in the drive
        Flush on line 2: 20.000 ms in the drive, held 1 request
        line  request  process  total ms   host  requeued   drive  held by flush  notes
           1  flush    sync       20.500  0.500     0.000  20.000         20.000

      Unfinished when the trace ended at 0.101000000 s
        line  request  process  age ms  blocks in host  in drive  notes
           5  flush    sync      1.000               0         0  waiting for its flush to end

      """
  })
}
