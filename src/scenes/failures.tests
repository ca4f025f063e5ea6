// Reports on work that fails, in the drive or in the host.
import server/scenarios
import ../main { report_of, with_tool }

test "requests that the host fails are finished, whether or not they were ever sent"
    with scenarios {
  events: List<Str> = [
    "0.000 Q W 0 + 8 [fio]",
    "0.001 D W 0 + 8 [fio]",
    "0.002 Q W 100 + 8 [fio]",
    "30.001 R W 0 + 8 [0]",
    "32.000 C W 0 + 8 [-5]",
    "32.000 C W 100 + 8 [-5]",
    "40.000 Q W 100 + 8 [fio]",
    "40.001 D W 100 + 8 [fio]",
    "40.004 C W 100 + 8 [0]",
  ]
  with_tool(() => {
    expect report_of("", events) == """
      Device 8,0: 3 requests finished, 2 slow (10ms or more), 0 unfinished
        Mean: 11333.000 ms in the host, 10000.000 ms requeued, 1.000 ms in the drive
        Slowest: 32000.000 ms

      Stall 1 of 1: 32000.000 ms from 0.000000000 s, 2 requests
        Cause: sends that were requeued (1 request), with 1 more waiting in the host meanwhile
        Mean: 16999.000 ms in the host, 15000.000 ms requeued, 0.000 ms in the drive
        line  request        process   total ms       host   requeued  drive  held by flush  notes
           1  write 0 + 8    fio      32000.000   2000.000  30000.000  0.000          0.000  1 requeue; FAILED in the host with error -5
           3  write 100 + 8  fio      31998.000  31998.000      0.000  0.000          0.000  FAILED in the host with error -5

      """
  })
}

test "a request waits for its other pieces when one fails in the host" with scenarios {
  events: List<Str> = [
    "0.000 Q R 0 + 16 [fio]",
    "0.000 X R 0 / 8 [fio]",
    "0.000 G R 0 + 8 [fio]",
    "0.000 G R 8 + 8 [fio]",
    "0.001 D R 0 + 8 [fio]",
    "0.020 C R 8 + 8 [-5]",
    "0.050 C R 0 + 8 [0]",
  ]
  with_tool(() => {
    expect report_of("", events) == """
      Device 8,0: 1 request finished, 1 slow (10ms or more), 0 unfinished
        Mean: 1.000 ms in the host, 0.000 ms requeued, 49.000 ms in the drive
        Slowest: 50.000 ms

      Stall 1 of 1: 50.000 ms from 0.000000000 s, 1 request
        Cause: the drive (1 request)
        Mean: 1.000 ms in the host, 0.000 ms requeued, 49.000 ms in the drive
        line  request      process  total ms   host  requeued   drive  held by flush  notes
           1  read 0 + 16  fio        50.000  1.000     0.000  49.000          0.000  2 pieces, last 0 + 8; FAILED in the host with error -5

      """
  })
}

test "an error completes a block in the drive before one in the host, and flags both"
    with scenarios {
  events: List<Str> = [
    "0.000 Q W 100 + 8 [fio]",
    "0.001 D W 100 + 8 [fio]",
    "0.002 Q W 100 + 8 [fio]",
    "0.020 C W 100 + 8 [-5]",
    "0.021 C W 100 + 8 [-5]",
  ]
  with_tool(() => {
    expect report_of("", events) == """
      Device 8,0: 2 requests finished, 2 slow (10ms or more), 0 unfinished
        Mean: 10.000 ms in the host, 0.000 ms requeued, 9.500 ms in the drive
        Slowest: 20.000 ms
        Finished requests whose match is ambiguous: 2, the first on line 1

      Stall 1 of 1: 21.000 ms from 0.000000000 s, 2 requests
        Cause: the drive (1 request), with 1 more waiting in the host meanwhile
        UNCERTAIN: the match is ambiguous for 2 requests
        Mean: 10.000 ms in the host, 0.000 ms requeued, 9.500 ms in the drive
        line  request        process  total ms    host  requeued   drive  held by flush  notes
           1  write 100 + 8  fio        20.000   1.000     0.000  19.000          0.000  FAILED with error -5; AMBIGUOUS: shares blocks with line 3
           3  write 100 + 8  fio        19.000  19.000     0.000   0.000          0.000  FAILED in the host with error -5; AMBIGUOUS: shares blocks with line 1

      """
  })
}

test "a write whose flush fails is finished by its own error" with scenarios {
  events: List<Str> = [
    "0.000 Q FWFS 100 + 8 [fio]",
    "0.001 D FN [fio]",
    "0.020 C FN 0 [-5]",
    "0.021 C WS 100 + 8 [-5]",
    "1.000 Q FWS [fio]",
    "1.001 D FN [fio]",
    "1.002 C FN 0 [0]",
    "1.002 C WS 0 [0]",
  ]
  with_tool(() => {
    expect report_of("", events) == """
      Device 8,0: 2 requests finished, 1 slow (10ms or more), 0 unfinished
        Mean: 11.000 ms in the host, 0.000 ms requeued, 0.500 ms in the drive
        Slowest: 21.000 ms

      Stall 1 of 1: 21.000 ms from 0.000000000 s, 1 request
        Cause: a flush (1 request)
        Mean: 21.000 ms in the host, 0.000 ms requeued, 0.000 ms in the drive
        Flush on line 2: 19.000 ms in the drive, held 1 request
        line  request        process  total ms    host  requeued  drive  held by flush  notes
           1  write 100 + 8  fio        21.000  21.000     0.000  0.000         19.000  FAILED in the host with error -5

      """
  })
}

test "a forced write doesn't take the end of a write that failed in the host" with scenarios {
  events: List<Str> = [
    "0.000 Q WF 16 + 8 [db]",
    "0.000 D W 16 + 8 [db]",
    "0.001 C W 16 + 8 [0]",
    "0.001 D FN [db]",
    "0.002 Q WF 16 + 8 [fio]",
    "0.003 C W 16 + 8 [-5]",
    "0.003 C W 16 [-5]",
    "0.090 C FN 0 [0]",
    "0.090 C W 16 [0]",
  ]
  with_tool(() => {
    expect report_of("", events) == """
      Device 8,0: 2 requests finished, 1 slow (10ms or more), 0 unfinished
        Mean: 45.000 ms in the host, 0.000 ms requeued, 0.500 ms in the drive
        Slowest: 90.000 ms
        Finished requests whose match is ambiguous: 1, the first on line 1
        Events that match no request: 1, the first on line 7

      Stall 1 of 1: 90.000 ms from 0.000000000 s, 1 request
        Cause: a flush (1 request)
        UNCERTAIN: the match is ambiguous for 1 request
        Mean: 89.000 ms in the host, 0.000 ms requeued, 1.000 ms in the drive
        Flush on line 4: 89.000 ms in the drive, held 1 request
        line  request       process  total ms    host  requeued  drive  held by flush  notes
           1  write 16 + 8  db         90.000  89.000     0.000  1.000         89.000  AMBIGUOUS: another flush may have served it

      """
  })
}

test "a forced write doesn't take the late end of a failed write that had a flush before it"
    with scenarios {
  events: List<Str> = [
    "0.000 Q WF 16 + 8 [db]",
    "0.000 D W 16 + 8 [db]",
    "0.001 C W 16 + 8 [0]",
    "0.001 D FN [db]",
    "0.002 Q FW 16 + 8 [fio]",
    "0.003 C W 16 + 8 [-5]",
    "0.090 C FN 0 [0]",
    "0.090 C W 16 [-5]",
    "0.090 C W 16 [0]",
  ]
  with_tool(() => {
    expect report_of("", events) == """
      Device 8,0: 2 requests finished, 1 slow (10ms or more), 0 unfinished
        Mean: 45.000 ms in the host, 0.000 ms requeued, 0.500 ms in the drive
        Slowest: 90.000 ms
        Finished requests whose match is ambiguous: 1, the first on line 1
        Events that match no request: 1, the first on line 8

      Stall 1 of 1: 90.000 ms from 0.000000000 s, 1 request
        Cause: a flush (1 request)
        UNCERTAIN: the match is ambiguous for 1 request
        Mean: 89.000 ms in the host, 0.000 ms requeued, 1.000 ms in the drive
        Flush on line 4: 89.000 ms in the drive, held 1 request
        line  request       process  total ms    host  requeued  drive  held by flush  notes
           1  write 16 + 8  db         90.000  89.000     0.000  1.000         89.000  AMBIGUOUS: another flush may have served it

      """
  })
}

test "an end with no error is never that of a write that failed in the host" with scenarios {
  events: List<Str> = [
    "0.000 Q WF 16 + 8 [db]",
    "0.000 D W 16 + 8 [db]",
    "0.001 C W 16 + 8 [0]",
    "0.001 D FN [db]",
    "0.002 Q WF 16 + 8 [fio]",
    "0.003 C W 16 + 8 [-5]",
    "0.090 C FN 0 [0]",
    "0.090 C W 16 [0]",
  ]
  with_tool(() => {
    expect report_of("", events) == """
      Device 8,0: 2 requests finished, 1 slow (10ms or more), 0 unfinished
        Mean: 45.000 ms in the host, 0.000 ms requeued, 0.500 ms in the drive
        Slowest: 90.000 ms

      Stall 1 of 1: 90.000 ms from 0.000000000 s, 1 request
        Cause: a flush (1 request)
        Mean: 89.000 ms in the host, 0.000 ms requeued, 1.000 ms in the drive
        Flush on line 4: 89.000 ms in the drive, held 1 request
        line  request       process  total ms    host  requeued  drive  held by flush  notes
           1  write 16 + 8  db         90.000  89.000     0.000  1.000         89.000

      """
  })
}

test "a flush fails in the host, whether or not it was ever sent" with scenarios {
  events: List<Str> = [
    "0.000 Q FWS [fio]",
    "0.001 D FN [fio]",
    "30.001 R FN 0 [0]",
    "30.002 C FN 0 [-5]",
    "30.002 C WS 0 [-5]",
    "31.000 Q FWS [fio]",
    "31.020 C FN 0 [-5]",
    "31.020 C WS 0 [-5]",
  ]
  with_tool(() => {
    expect report_of("", events) == """
      Device 8,0: 2 requests finished, 2 slow (10ms or more), 0 unfinished
        Mean: 11.000 ms in the host, 15000.000 ms requeued, 0.000 ms in the drive
        Slowest: 30002.000 ms

      Stall 1 of 2: 30002.000 ms from 0.000000000 s, 1 request
        Cause: a flush (1 request)
        Mean: 2.000 ms in the host, 30000.000 ms requeued, 0.000 ms in the drive
        Flush on line 2: 30000.000 ms until it was requeued, held 1 request
        line  request  process   total ms   host   requeued  drive  held by flush  notes
           1  flush    fio      30002.000  2.000  30000.000  0.000      30000.000  1 requeue; FAILED in the host with error -5

      Stall 2 of 2: 20.000 ms from 31.000000000 s, 1 request
        Cause: the host (1 request)
        Mean: 20.000 ms in the host, 0.000 ms requeued, 0.000 ms in the drive
        line  request  process  total ms    host  requeued  drive  held by flush  notes
           6  flush    fio        20.000  20.000     0.000  0.000          0.000  FAILED in the host with error -5

      """
  })
}
