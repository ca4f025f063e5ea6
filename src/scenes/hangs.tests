// Reports on a drive that hangs, and on the requests that wait in the host meanwhile.
import server/scenarios
import ../main { report_of, with_tool }

test "the host isn't blamed for a wait behind a drive that hung" with scenarios {
  events: List<Str> = [
    "0.000 Q R 0 + 8 [fio]",
    "0.00001 D R 0 + 8 [fio]",
    "0.001 Q R 100 + 8 [fio]",
    "0.002 Q R 200 + 8 [fio]",
    "30.000 R R 0 + 8 [0]",
    "30.001 D R 0 + 8 [fio]",
    "30.001 D R 100 + 8 [fio]",
    "30.001 D R 200 + 8 [fio]",
    "30.002 C R 0 + 8 [0]",
    "30.002 C R 100 + 8 [0]",
    "30.002 C R 200 + 8 [0]",
  ]
  with_tool(() => {
    expect report_of("", events) == """
      Device 8,0: 3 requests finished, 3 slow (10ms or more), 0 unfinished
        Mean: 20000.003 ms in the host, 9999.996 ms requeued, 1.000 ms in the drive
        Slowest: 30002.000 ms

      Stall 1 of 1: 30002.000 ms from 0.000000000 s, 3 requests
        Cause: sends that were requeued (1 request), with 2 more waiting in the host meanwhile
        Mean: 20000.003 ms in the host, 9999.996 ms requeued, 1.000 ms in the drive
        line  request       process   total ms       host   requeued  drive  held by flush  notes
           1  read 0 + 8    fio      30002.000      1.010  29999.990  1.000          0.000  1 requeue
           3  read 100 + 8  fio      30001.000  30000.000      0.000  1.000          0.000
           4  read 200 + 8  fio      30000.000  29999.000      0.000  1.000          0.000

      """
  })
}

test "each requeued send lets others off, and the time between doesn't" with scenarios {
  events: List<Str> = [
    "0.000 Q R 0 + 8 [fio]",
    "0.000 D R 0 + 8 [fio]",
    "0.000 Q R 100 + 8 [fio]",
    "0.000 Q R 200 + 8 [fio]",
    "0.030 R R 0 + 8 [0]",
    "0.040 D R 0 + 8 [fio]",
    "0.060 R R 0 + 8 [0]",
    "0.061 D R 0 + 8 [fio]",
    "0.062 C R 0 + 8 [0]",
    "0.099 D R 200 + 8 [fio]",
    "0.100 D R 100 + 8 [fio]",
    "0.100 C R 200 + 8 [0]",
    "0.101 C R 100 + 8 [0]",
  ]
  with_tool(() => {
    expect report_of("", events) == """
      Device 8,0: 3 requests finished, 3 slow (10ms or more), 0 unfinished
        Mean: 70.000 ms in the host, 16.666 ms requeued, 1.000 ms in the drive
        Slowest: 101.000 ms

      Stall 1 of 1: 101.000 ms from 0.000000000 s, 3 requests
        Cause: sends that were requeued (1 request), then the host (1 request), with 1 more waiting in the host meanwhile
        Mean: 70.000 ms in the host, 16.666 ms requeued, 1.000 ms in the drive
        line  request       process  total ms     host  requeued  drive  held by flush  notes
           3  read 100 + 8  fio       101.000  100.000     0.000  1.000          0.000
           4  read 200 + 8  fio       100.000   99.000     0.000  1.000          0.000
           1  read 0 + 8    fio        62.000   11.000    50.000  1.000          0.000  2 requeues

      """
  })
}

test "requeued sends and a slow drive count together, and only once" with scenarios {
  events: List<Str> = [
    "0.000 Q R 0 + 8 [fio]",
    "0.000 D R 0 + 8 [fio]",
    "0.000 Q R 100 + 8 [fio]",
    "0.000 Q R 200 + 8 [fio]",
    "0.020 Q R 300 + 8 [fio]",
    "0.020 D R 300 + 8 [fio]",
    "0.030 R R 0 + 8 [0]",
    "0.031 D R 0 + 8 [fio]",
    "0.032 C R 0 + 8 [0]",
    "0.060 C R 300 + 8 [0]",
    "0.110 D R 100 + 8 [fio]",
    "0.111 C R 100 + 8 [0]",
    "0.130 D R 200 + 8 [fio]",
    "0.131 C R 200 + 8 [0]",
  ]
  with_tool(() => {
    expect report_of("", events) == """
      Device 8,0: 4 requests finished, 4 slow (10ms or more), 0 unfinished
        Mean: 60.250 ms in the host, 7.500 ms requeued, 10.750 ms in the drive
        Slowest: 131.000 ms

      Stall 1 of 1: 131.000 ms from 0.000000000 s, 4 requests
        Cause: sends that were requeued (1 request), then the host (1 request), then the drive (1 request), with 1 more waiting in the host meanwhile
        Mean: 60.250 ms in the host, 7.500 ms requeued, 10.750 ms in the drive
        line  request       process  total ms     host  requeued   drive  held by flush  notes
           4  read 200 + 8  fio       131.000  130.000     0.000   1.000          0.000
           3  read 100 + 8  fio       111.000  110.000     0.000   1.000          0.000
           5  read 300 + 8  fio        40.000    0.000     0.000  40.000          0.000
           1  read 0 + 8    fio        32.000    1.000    30.000   1.000          0.000  1 requeue

      """
  })
}
