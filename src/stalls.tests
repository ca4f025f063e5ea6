import ./outcome { Facts }
import ./traces { analysis_of, timed_lines }

fn request_at(queued: Int, sent: Int, completed: Int, requeued: Int = 0) -> Finished {
  Finished {
    facts: Facts { line: 1, work: :flush, process: "fio" },
    timing: Timing { queued, sent, completed, finished: completed, requeued },
  }
}

test "a long request joins two that don't meet" {
  stalls = group([
    request_at(30, 30, 40),
    request_at(51, 51, 60),
    request_at(10, 10, 20),
    request_at(0, 0, 50),
  ])
  expect stalls.map(stall => (stall.span, Int(stall.requests.size)))
    == [(Span { start: 0, end: 50 }, 3), (Span { start: 51, end: 60 }, 1)]
}

type Small = Int where 0 <= it <= 60

test "a stall is a stretch in which some slow request was always waiting" (
  lives: List<(Small, Small)>,
) {
  stalls = group(lives.map(((start, size)) => request_at(start, start, start + size / 6)))
  for index in 1..stalls.size { expect stalls[index - 1].span.end < stalls[index].span.start }
  for stall in stalls {
    expect stall.requests.all(
      each => stall.span.start <= each.timing.queued and each.timing.completed <= stall.span.end
    )
    for moment in stall.span.start..stall.span.end {
      expect stall.requests.any(each => each.timing.queued <= moment < each.timing.completed)
    }
  }
}

fn held(outside_drive: Int, in_drive: Int) -> Hold { Hold { flushes: [], in_drive, outside_drive } }

test "a cause is where most of the time went, or a flush that held most of that" {
  expect cause_of(request_at(0, 49, 100).timing, held(49, 25)) == :drive
  expect cause_of(request_at(0, 49, 100).timing, held(0, 26)) == :flush
  expect cause_of(request_at(0, 50, 100).timing, held(25, 50)) == :host
  expect cause_of(request_at(0, 50, 100).timing, held(26, 0)) == :flush
  expect cause_of(request_at(0, 90, 100, requeued: 80).timing, held(0, 0)) == :requeue
}

test "blaming a flush whose match is a guess is a guess too" {
  flush = Flush { line: 1, span: Span { start: 0, end: 90 }, is_ambiguous: true }
  expect group([request_at(0, 91, 100)])[0].verdict(FlushLog.of([flush])).ambiguous == 1
}

test "a wait behind a slow drive isn't a second cause, but a wait after it is" {
  verdict = group([request_at(0, 1, 100), request_at(10, 101, 102), request_at(90, 200, 201)])[0]
    .verdict(FlushLog.of([]))
  expect verdict.causes.entry_list().map(each => (each.key, each.value))
    == [(Cause.drive, 1), (Cause.host, 1)]
  expect verdict.backed_up == 1
}

// A forced write, which waited in the host from its completion until it finished.
fn forced_at(queued: Int, sent: Int, completed: Int, finished: Int) -> Finished {
  request = request_at(queued, sent, completed)
  Finished { ..request, timing: Timing { ..request.timing, finished } }
}

test "a forced write's wait after its blocks counts as much as its wait before them" {
  expect group([request_at(0, 0, 11), forced_at(9, 10, 11, 500)])[0]
      .verdict(FlushLog.of([])).backed_up
    == 0
  expect group([request_at(2, 2, 499), forced_at(0, 1, 2, 500)])[0]
      .verdict(FlushLog.of([])).backed_up
    == 1
}

test "the host is let off just when the drive was slow for most of a request's time outside it" (
  times: [Small; 4],
  start: Small,
  length: Small,
) {
  [queued, sent, completed, finished] = times.sorted() else panic("there are four")
  write = forced_at(queued, sent, completed, finished)
  stuck = request_at(start, start, start + length + 1)
  waited = List
    .filled_by(finished - queued, i => queued + i)
    .filter(moment => not (sent <= moment < completed))
  behind = waited.count(moment => start <= moment <= start + length)
  is_let_off = waited.size >= completed - sent and 2 * behind > waited.size
  expect group([stuck, write]).sum(stall => stall.verdict(FlushLog.of([])).backed_up)
    == if is_let_off { 1 } else { 0 }
}

// A read's waits and sends, by their lengths. Each send but the last is requeued.
data Attempt { in_host: Small, in_drive: Small }
type Attempts = List<Attempt> where 1 <= it.size <= 4
type Reads = List<Attempts> where 1 <= it.size <= 5

// Follows reads of different blocks, which are all queued at time 0.
fn stall_of(reads: Reads) -> Stall {
  var events = List<(Int, Text)>()
  for block, attempts in reads {
    var now = 0
    events.push((now, "Q R {block} + 1"))
    for index, attempt in attempts {
      events.push((now + attempt.in_host, "D R {block} + 1"))
      now += attempt.in_host + attempt.in_drive
      events.push((now, "{if index == attempts.size - 1 { "C" } else { "R" }} R {block} + 1"))
    }
  }

  group(analysis_of(timed_lines(events)).devices.values()[0].slow)[0]
}

// Returns whose time each nanosecond of a read's life was.
fn moments_of(attempts: Attempts) -> List<Cause> {
  var moments = List<Cause>()
  for index, attempt in attempts {
    moments.grow_by(attempt.in_host, :host)
    moments.grow_by(attempt.in_drive, if index == attempts.size - 1 { :drive } else { :requeue })
  }

  moments
}

fn plain_cause(moments: [Cause]) -> Cause {
  if 2 * moments.count(each => each is :drive) > moments.size { return :drive }

  requeued = moments.count(each => each is :requeue)
  if requeued > moments.count(each => each is :host) { :requeue } else { :host }
}

test "the host is let off just when most of a wait was behind the sends that made others slow" (
  reads: Reads,
) {
  lives = reads.map(attempts => moments_of(attempts))
  var stuck = Set<Int>()
  for life in lives {
    cause = plain_cause(life)
    for moment, whose in life {
      if whose == cause and cause is not :host { stuck.add(moment) }
    }
  }

  let_off = lives.count(life => {
    wait = life.count(each => each is not :drive)
    plain_cause(life) is :host and 2 * stuck.count(moment => moment < wait) > wait
  })

  expect stall_of(reads).verdict(FlushLog.of([])).backed_up == let_off
}

test "a backlog that a quick drive is working through is the host's" {
  backlog = List.filled_by(50, i => request_at(i, i + 100, i + 101))
  expect group(backlog)[0].verdict(FlushLog.of([]))
    == Verdict { causes: Map.of_pairs([(Cause.host, 50)]), backed_up: 0, ambiguous: 0 }
}
