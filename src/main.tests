// These tests run the real main on a simulated machine. Here are the helpers, the plainest reports
// and what's refused. Each other subject has a file in scenes/.
import server/scenarios { CommandResult, run_command, write_file }

pub fn with_tool(scene: fn()) {
  scenarios.run(main, autostart: false, files: [("in", trace_of(split_read))], scene)
}

// Makes a trace from events such as "1.5 Q R 0 + 8 [fio]", whose times are in seconds.
pub fn trace_of(events: [Str]) -> Text {
  var text = ""
  for index, event in events {
    (time, rest) = event.cut(' ')
    text += "  8,0    0 {index + 1} {time} 77 {rest else ""}\n"
  }

  text
}

pub fn report_of(arguments: Str, events: [Str]) -> Text {
  result = run_command(arguments, input: trace_of(events))
  expect result.exit_code == 0 and result.stderr == ""
  result.stdout
}

// The first half is in the drive for 30 ms, but it's the second that the request waits for.
const split_read: List<Str> = [
  "1.000 Q R 0 + 16 [fio]",
  "1.000 X R 0 / 8 [fio]",
  "1.001 D R 0 + 8 [fio]",
  "1.031 C R 0 + 8 [0]",
  "1.040 D R 8 + 8 [fio]",
  "1.042 C R 8 + 8 [0]",
]

test "the time before the last piece was sent is the host's" with scenarios {
  with_tool(() => {
    expect report_of(each("in", "-", ""), split_read) == """
      Device 8,0: 1 request finished, 1 slow (10ms or more), 0 unfinished
        Mean: 40.000 ms in the host, 0.000 ms requeued, 2.000 ms in the drive
        Slowest: 42.000 ms

      Stall 1 of 1: 42.000 ms from 1.000000000 s, 1 request
        Cause: the host (1 request)
        Mean: 40.000 ms in the host, 0.000 ms requeued, 2.000 ms in the drive
        line  request      process  total ms    host  requeued  drive  held by flush  notes
           1  read 0 + 16  fio        42.000  40.000     0.000  2.000          0.000  2 pieces, last 8 + 8; 0 + 8 was 30.000 ms in the drive

      """
  })
}

test "the worst stall comes first, and a guess makes its cause uncertain" with scenarios {
  events = split_read + [
    "2.000 Q W 0 + 8 [dd]",
    "2.000 D W 0 + 8 [dd]",
    "2.010 Q W 0 + 8 [dd]",
    "2.100 C W 0 + 8 [-5]",
    "2.101 D W 0 + 8 [dd]",
    "2.102 C W 0 + 8 [0]",
    "3.000 Q W 0 + 8 [dd]",
    "3.000 Q W 0 + 8 [dd]",
    "3.000 D W 0 + 8 [dd]",
    "3.000 D W 0 + 8 [dd]",
    "3.001 C W 0 + 8 [0]",
    "3.080 C W 0 + 8 [0]",
  ]
  with_tool(() => {
    expect report_of("--stalls 2", events).cut_text("\n\n").1 == """
      Stall 1 of 3: 102.000 ms from 2.000000000 s, 2 requests
        Cause: the drive (1 request), with 1 more waiting in the host meanwhile
        UNCERTAIN: the match is ambiguous for 2 requests
        Mean: 45.500 ms in the host, 0.000 ms requeued, 50.500 ms in the drive
        line  request      process  total ms    host  requeued    drive  held by flush  notes
           7  write 0 + 8  dd        100.000   0.000     0.000  100.000          0.000  FAILED with error -5; AMBIGUOUS: shares blocks with line 9
           9  write 0 + 8  dd         92.000  91.000     0.000    1.000          0.000  AMBIGUOUS: shares blocks with line 7

      Stall 2 of 3: 80.000 ms from 3.000000000 s, 1 request
        Cause: the drive (1 request)
        UNCERTAIN: the match is ambiguous for 1 request
        Mean: 0.000 ms in the host, 0.000 ms requeued, 80.000 ms in the drive
        line  request      process  total ms   host  requeued   drive  held by flush  notes
          14  write 0 + 8  dd         80.000  0.000     0.000  80.000          0.000  AMBIGUOUS: shares blocks with line 13

      and 1 more stall (see --stalls)

      """
  })
}

test "--stalls and --rows cut the lists short, and say what is left out" with scenarios {
  events: List<Str> = [
    "0.000 Q R 0 + 16 [fio]",
    "0.000 X R 0 / 8 [fio]",
    "0.000 G R 0 + 8 [fio]",
    "0.000 G R 8 + 8 [fio]",
    "0.001 Q R 16 + 8 [fio]",
    "0.001 M R 16 + 8 [fio]",
    "0.002 D R 0 + 8 [fio]",
    "0.002 D R 8 + 16 [fio]",
    "0.003 R R 8 + 16 [0]",
    "0.004 C R 0 + 8 [0]",
    "0.005 D R 8 + 16 [fio]",
    "0.025 C R 8 + 16 [0]",
    "0.100 Q D 800 + 64 [fio]",
    "0.106 D D 800 + 64 [fio]",
    "0.107 C D 800 + 64 [0]",
  ]
  with_tool(() => {
    write_file("trace.txt", trace_of(events))
    expect report_of("--slow 5ms --stalls 1 --rows 1 trace.txt", []) == """
      Device 8,0: 3 requests finished, 3 slow (5ms or more), 0 unfinished
        Mean: 4.333 ms in the host, 0.666 ms requeued, 13.666 ms in the drive
        Slowest: 25.000 ms

      Stall 1 of 2: 25.000 ms from 0.000000000 s, 2 requests
        Cause: the drive (2 requests)
        Mean: 3.500 ms in the host, 1.000 ms requeued, 20.000 ms in the drive
        line  request      process  total ms   host  requeued   drive  held by flush  notes
           1  read 0 + 16  fio        25.000  4.000     1.000  20.000          0.000  2 pieces, last 8 + 8; merged; 1 requeue
        and 1 more (see --rows)

      and 1 more stall (see --stalls)

      """
  })
}

test "a split is followed when its cut is printed without its high bits" with scenarios {
  events: List<Str> = [
    "0.000 Q R 4294967288 + 16 [fio]",
    "0.000 X R 4294967288 / 0 [fio]",
    "0.000 Q R 4294967296 + 8 [fio]",
    "0.000 G R 4294967288 + 8 [fio]",
    "0.000 G R 4294967296 + 8 [fio]",
    "0.001 D R 4294967288 + 8 [fio]",
    "0.005 D R 4294967296 + 8 [fio]",
    "0.031 C R 4294967288 + 8 [0]",
    "0.033 C R 4294967296 + 8 [0]",
  ]
  with_tool(() => {
    expect report_of("", events) == """
      Device 8,0: 1 request finished, 1 slow (10ms or more), 0 unfinished
        Mean: 5.000 ms in the host, 0.000 ms requeued, 28.000 ms in the drive
        Slowest: 33.000 ms

      Stall 1 of 1: 33.000 ms from 0.000000000 s, 1 request
        Cause: the drive (1 request)
        Mean: 5.000 ms in the host, 0.000 ms requeued, 28.000 ms in the drive
        line  request               process  total ms   host  requeued   drive  held by flush  notes
           1  read 4294967288 + 16  fio        33.000  5.000     0.000  28.000          0.000  2 pieces, last 4294967296 + 8; 4294967288 + 8 was 30.000 ms in the drive

      """
  })
}

test "a request that takes exactly --slow is slow" with scenarios {
  with_tool(() => {
    expect report_of("--slow 42ms", split_read).contains(" 1 slow ")
    expect report_of("--slow 42001us", split_read).contains(" 0 slow ")
  })
}

test "unfinished requests, guesses and unmatched events are all reported" with scenarios {
  events: List<Str> = [
    "1.000 C W 500 + 8 [0]",
    "1.000 Q R 0 + 8 [fio]",
    "1.000 Q R 0 + 16 [dd]",
    "1.000 Q W 90 + 8 [dd]",
    "1.001 D R 0 + 8 [fio]",
    "1.002 C R 0 + 8 [0]",
    "1.003 D R 0 + 4 [dd]",
    "3.000 U N [dd] 1",
  ]
  with_tool(() => {
    expect report_of("--rows 1", events) == """
      Device 8,0: 1 request finished, 0 slow (10ms or more), 2 unfinished
        Mean: 1.000 ms in the host, 0.000 ms requeued, 1.000 ms in the drive
        Slowest: 2.000 ms
        Finished requests whose match is ambiguous: 1, the first on line 2
        Events that match no request: 1, the first on line 1

      Unfinished when the trace ended at 3.000000000 s
        line  request      process    age ms  blocks in host  in drive  notes
           3  read 0 + 16  dd       2000.000              12         4  AMBIGUOUS: shares blocks with line 2
        and 1 more (see --rows)

      """
  })
}

test "a send with no request flags its rival, and a flush that never completes is counted"
    with scenarios {
  events: List<Str> = [
    "0.000 D R 0 + 8 [fio]",
    "0.001 Q R 0 + 8 [fio]",
    "0.002 D R 0 + 8 [fio]",
    "0.005 C R 0 + 8 [0]",
    "0.022 C R 0 + 8 [0]",
    "0.030 Q FWS [fio]",
    "0.031 D FN [fio]",
    "0.040 U N [fio] 1",
  ]
  with_tool(() => {
    expect report_of("", events) == """
      Device 8,0: 1 request finished, 1 slow (10ms or more), 1 unfinished
        Mean: 1.000 ms in the host, 0.000 ms requeued, 20.000 ms in the drive
        Slowest: 21.000 ms
        Finished requests whose match is ambiguous: 1, the first on line 2
        Events that match no request: 2, the first on line 1
        Flushes that were sent and never completed: 1, the first on line 7

      Stall 1 of 1: 21.000 ms from 0.001000000 s, 1 request
        Cause: the drive (1 request)
        UNCERTAIN: the match is ambiguous for 1 request
        Mean: 1.000 ms in the host, 0.000 ms requeued, 20.000 ms in the drive
        line  request     process  total ms   host  requeued   drive  held by flush  notes
           2  read 0 + 8  fio        21.000  1.000     0.000  20.000          0.000  AMBIGUOUS: shares blocks with work that has no request

      Unfinished when the trace ended at 0.040000000 s
        line  request  process  age ms  blocks in host  in drive  notes
           6  flush    fio      10.000               0         0

      """
  })
}

test "one device's completion doesn't finish another's request" with scenarios {
  input = trace_of(split_read[..5]) + "8,16 0 1 1.042 0 C R 8 + 8 [0]\n"
  with_tool(() => {
    output = run_command("", input: input).stdout
    expect output.contains("Device 8,0: 0 requests finished, 0 slow (10ms or more), 1 unfinished")
    expect output.contains("Device 8,16: 0 requests finished")
  })
}

test "a volume that's traced beside its drive finishes nothing" with scenarios {
  input = """
    253,0 0 1 0.000000000 77 Q R 0 + 16 [fio]
      8,0 0 2 0.000000000 77 Q R 0 + 16 [fio]
      8,0 0 3 0.000000000 77 D R 0 + 16 [fio]
      8,0 0 4 0.001000000 0 C R 0 + 16 [0]
    253,0 0 5 0.001000000 0 C R 0 + 16 [0]
    253,0 0 6 0.010000000 77 Q R 8 + 16 [fio]
      8,0 0 7 0.010000000 77 Q R 8 + 16 [fio]
      8,0 0 8 0.010000000 77 D R 8 + 16 [fio]
      8,0 0 9 0.030000000 0 C R 8 + 16 [0]
    253,0 0 10 0.030000000 0 C R 8 + 16 [0]

    """
  with_tool(() => {
    expect run_command("", input: input).stdout == """
      Device 253,0: 0 requests finished, 0 slow (10ms or more), 2 unfinished
        Events that match no request: 2, the first on line 5

      Unfinished when the trace ended at 0.030000000 s
        line  request      process  age ms  blocks in host  in drive  notes
           1  read 0 + 16  fio      30.000              16         0  AMBIGUOUS: line 5 completes blocks that weren't sent
           6  read 8 + 16  fio      20.000              16         0  AMBIGUOUS: shares blocks with line 1

      Device 8,0: 2 requests finished, 1 slow (10ms or more), 0 unfinished
        Mean: 0.000 ms in the host, 0.000 ms requeued, 10.500 ms in the drive
        Slowest: 20.000 ms

      Stall 1 of 1: 20.000 ms from 0.010000000 s, 1 request
        Cause: the drive (1 request)
        Mean: 0.000 ms in the host, 0.000 ms requeued, 20.000 ms in the drive
        line  request      process  total ms   host  requeued   drive  held by flush  notes
           7  read 8 + 16  fio        20.000  0.000     0.000  20.000          0.000

      """
  })
}

test "a trace that was cut short still gets a report" with scenarios {
  with_tool(() => {
    expect run_command("", input: trace_of(split_read) + "8,0 0 7 1.05 77 Q R 8 + 1")
      == CommandResult {
        exit_code: 1,
        stdout: report_of("", split_read),
        stderr: "blkstall: skipped 1 unreadable line, the first at line 7, so the report may be wrong\n",
      }
  })
}

test "remarks, remaps and commands without blocks are passed over, but a cut line isn't"
    with scenarios {
  input = """
    Input file sda.blktrace.0 added
      8,0 0 1 0.000000000 77 A W 2148 + 8 <- (8,1) 100
      8,0 0 2 0.000000000 77 Q W 2148 + 8 [fio]
      8,0 0 3 0.001000000 77 D W 2148 + 8 [fio]
      8,0 0 4 0.002000000 77 D R 512 (85 08 0e ..) [smartd]
      8,0 0 5 0.003000000 0 C R (85 08 0e ..) [0]
      8,0 0 6 0.013000000 0 C W 2148 + 8 [0]
      8,0 0 7 0.014000000 77 Q W 4096 + 
    CPU0 (sda):

    """
  with_tool(() => {
    result = run_command("", input: input)
    expect result.exit_code == 1
    expect result.stdout == """
      Device 8,0: 1 request finished, 1 slow (10ms or more), 0 unfinished
        Mean: 1.000 ms in the host, 0.000 ms requeued, 12.000 ms in the drive
        Slowest: 13.000 ms

      Stall 1 of 1: 13.000 ms from 0.000000000 s, 1 request
        Cause: the drive (1 request)
        Mean: 1.000 ms in the host, 0.000 ms requeued, 12.000 ms in the drive
        line  request         process  total ms   host  requeued   drive  held by flush  notes
           3  write 2148 + 8  fio        13.000  1.000     0.000  12.000          0.000

      """
    expect result.stderr
      == "blkstall: skipped 1 unreadable line, the first at line 8, so the report may be wrong\n"
  })
}

test "time that goes backward gets no report of the lines before it" with scenarios {
  events: List<Str> = ["0.000 Q R 0 + 8 [fio]", "0.020 C R 0 + 8 [0]", "0.001 D R 0 + 8 [fio]"]
  with_tool(() => {
    result = run_command("", input: trace_of(events))
    expect result.exit_code == 1
    expect result.stdout == ""
    expect result.stderr
      == "blkstall: line 3: time goes backward; sort the trace with: LC_ALL=C sort -s -n -k4,4\n"
  })
}

test "an empty or unsorted trace, a missing file and a wrong option are refused" with scenarios {
  with_tool(() => {
    expect run_command("", input: each("", "hello\n")) == CommandResult {
      exit_code: 1,
      stderr: "blkstall: no events; expected the text that blkparse prints\n",
    }

    expect run_command("", input: trace_of(split_read.reversed())) == CommandResult {
      exit_code: 1,
      stderr: "blkstall: line 2: time goes backward; sort the trace with: LC_ALL=C sort -s -n -k4,4\n",
    }

    expect run_command("x")
      == CommandResult { exit_code: 2, stderr: "blkstall: \"x\": no such file or folder\n" }
    expect run_command(each("in --slow=-1ms", "in --slow soon", "in --rows=-1")).exit_code == 2
  })
}
