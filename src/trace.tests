fn action_of(text: Str) -> Action? {
  :event(event) = parse_line("8,0 1 2 0.5 77 {text}") else return none
  event.action
}

fn kind_of(flags: Str) -> Kind? {
  :event(event) = parse_line("8,0 1 2 0.5 77 D {flags} 0 + 8 [fio]") else return none
  event.kind
}

const eight = Blocks { start: 100, end: 108 }

test "a whole line" {
  expect parse_line("259,1    3       17     2.000024062   697  D  WS 100 + 8 [fio]")
    == :event(Event {
      device: DeviceId { major: 259, minor: 1 },
      time: 2_000_024_062,
      pid: 697,
      kind: :write,
      action: :send(eight),
    })
}

test "each action" {
  expect action_of("Q R 100 + 8 [Web [1] Content]") == :queue(eight, "Web [1] Content")
  expect action_of("G R 100 + 8 [fio]") == :set_up
  expect action_of(each("M R 100 + 8 [fio]", "F R 100 + 8 [fio]")) == :merge
  expect action_of("X R 100 / 108 [fio]") == :split(eight)
  expect action_of("R R 100 + 8 [0]") == :requeue(eight)
  expect action_of("C R 100 + 8 [-5]") == :complete(eight, -5)
  expect action_of("C R 100 + 8 (   12345) [0]") == :complete(eight, 0)  // From blkparse -t.
}

test "a flush" {
  expect action_of(each("Q FWS [sync]", "Q FWS 0 + 0 [sync]")) == :queue_flush("sync")
  expect action_of(each("D FN [kworker]", "D FF [kworker]", "D FWS (  120) [sync]")) == :send_flush
  expect action_of("C WS 100 [0]") == :end_write(100, 0)
  expect action_of("R FN 0 [0]") == :requeue_flush
  expect action_of(each("C FN 0 [0]", "C FN 18446744073709551615 [0]")) == :complete_flush(0)
}

test "each kind" {
  expect kind_of(each("R", "RA", "RM")) == :read
  expect kind_of(each("W", "WS", "FWFSM")) == :write
  expect kind_of(each("D", "DS")) == :discard
  expect kind_of("N") == :other
}

test "a split beyond 2 TiB, whose cut has lost its high bits" {
  expect action_of("X R 4294967396 / 108 [fio]")
    == :split(Blocks { start: 4294967396, end: 4294967404 })
  expect action_of("X R 4294967290 / 2 [fio]")
    == :split(Blocks { start: 4294967290, end: 4294967298 })
}

test "a sequence number past 2^31, which is printed as negative" {
  expect parse_line("8,0 1 -2147483648 0.5 77 G R 100 + 8 [fio]") is :event(_)
}

test "steps that move no blocks" {
  text = each(
    "I R 100 + 8 [fio]",
    "A W 100 + 8 <- (8,1) 50",
    "P N [fio]",
    "UT N [fio] 1",
    "D R 512 (85 08 0e ..) [smartd]",
    "C R (85 08 0e ..) [0]",
  )
  expect action_of(text) == :other
}

test "blkparse's remarks" {
  line = each(
    "",
    "CPU0 (sda):",
    " Reads Queued:  1,  4KiB\t Writes Queued:  0,  0KiB",
    "Input file sda.blktrace.0 added",
    "Trace started at Fri Jan  8 05:05:59 2027",
    "8,0 1 0 0.5 0 m N cfq77 insert_request",
  )
  expect parse_line(line) == :remark
}

test "damaged lines" {
  text = each(
    "Q R 100 + 8",
    "Q R 100 + 8 [fi",
    "Q R 100 + 1  8,0 1 3 0.6 77 Q W 5 + 8 [fio]",
    "Q R 100 + -8 [fio]",
    "Q R 100 8 [fio]",
    "Q R 9223372036854775807 + 8 [fio]",
    "Q ? 100 + 8 [fio]",
    "C R 100 + 8 [fio]",
    "X R 100 / 100 [fio]",
    "X R 100 / 92 [fio]",
    "? R 100 + 8 [fio]",
    "",
  )
  expect parse_line("8,0 1 2 0.5 77 {text}") == :unreadable
}

test "a line that runs into the next is unreadable, wherever it was cut after its device" {
  event = each(
    "Q R 100 + 16 [fio]",
    "C WS 0 [0]",
    "G R 100 + 16 [fio]",
    "X R 100 / 108 [fio]",
    "A W 100 + 8 <- (8,1) 50",
    "D FN [a,b]",
    "m N bfq77 add",
  )
  first = "8,0 1 2 0.5 77 {event}"
  expect parse_line(first) != :unreadable

  next = "{each("  8,0", "259,0")} 1 3 0.6 77 C W 5 + 8 [0]"
  expect parse_line(first[..each(2..=first.size)] + next) == :unreadable
}
