// Groups slow requests into stalls, and says what caused each.
import ./journey { Timing }
import ./outcome { Finished }
import ./spans { Cover, Span }

// Slow requests whose lives overlap, directly or through others, in the order they were queued.
pub data Stall { span: Span, requests: List<Finished> }

pub fn group(slow: [Finished]) -> List<Stall> {
  // Each request is in exactly one stall.
  claim is_permutation(result.flat_map(stall => stall.requests), slow)

  in_order = slow.sorted_by(request => (request.timing.queued, request.facts.line))
  var stalls = List<Stall>()
  for index, request in in_order {
    invariant stalls.flat_map(stall => stall.requests) == in_order[..index]

    timing = request.timing
    if stalls.last() is some(last) and timing.queued <= last.span.end {
      var stall = stalls.pop() else panic("it has a last")
      stall.span = Span { start: stall.span.start, end: max(stall.span.end, timing.completed) }
      stall.requests.push(request)
      stalls.push(stall)
    } else {
      stalls.push(Stall {
        span: Span { start: timing.queued, end: timing.completed },
        requests: [request],
      })
    }
  }

  stalls
}

pub type Cause = drive | requeue | host

// Where most of a request's time went.
pub fn cause_of(timing: Timing) -> Cause {
  // The drive is never blamed for a request that spent half its time or more before it was sent.
  claim (result is :drive) == (timing.completed - timing.sent > timing.sent - timing.queued)

  if timing.drive() > timing.host() + timing.requeued { return :drive }

  if timing.requeued > timing.host() { :requeue } else { :host }
}

// How many of a stall's requests had each cause.
pub data Verdict {
  causes: Map<Cause, Int>,  // In the order in which they first appear.
  // Requests that spent most of their wait in the host while the drive was holding a slow one. The
  // time is still the host's, but it's no sign of a fault there, so they aren't among the causes.
  backed_up: Int,
  ambiguous: Int,
}

pub fn Stall.verdict(self) -> Verdict {
  drive_was_slow = Cover.of(@requests.filter_map(request => {
    timing = request.timing
    if cause_of(timing) is :drive {
      Span { start: timing.sent, end: timing.completed }
    } else {
      none
    }
  }))

  var causes = Map<Cause, Int>(), backed_up = 0
  for request in @requests {
    cause = cause_of(request.timing)
    wait = Span { start: request.timing.queued, end: request.timing.sent }
    if cause is :host and drive_was_slow.within(wait) > wait.length() / 2 {
      backed_up += 1
    } else {
      causes.increment(cause)
    }
  }

  Verdict {
    causes,
    backed_up,
    ambiguous: @requests.count(request => request.facts.ambiguity is not none),
  }
}
