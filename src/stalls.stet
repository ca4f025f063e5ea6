// Groups slow requests into stalls, and says what caused each.
import ./flushes { Flush }
import ./holds { FlushLog, HeldCounts, Hold }
import ./journey { Timing }
import ./outcome { Finished }
import ./spans { Span }
import ./timeline { Timeline }

// Slow requests whose lives overlap, directly or through others, in the order they were queued.
pub data Stall { span: Span, requests: List<Finished> }

// Whether each stall lasts as long as its requests, and is over before the next begins.
spec fn are_apart(stalls: [Stall]) -> Bool {
  every j, stall in stalls {
    (every i in 0..j { stalls[i].span.end < stall.span.start })
      and every request in stall.requests {
        stall.span.start <= request.timing.queued and request.timing.finished <= stall.span.end
      }
  }
}

pub fn group(slow: [Finished]) -> List<Stall> {
  // Each request is in exactly one stall.
  claim is_permutation(result.flat_map(stall => stall.requests), slow)

  // Requests whose lives meet are never in different stalls.
  claim are_apart(result)

  in_order = slow.sorted_by(request => (request.timing.queued, request.facts.line))
  var stalls = List<Stall>()
  for index, request in in_order {
    invariant stalls.flat_map(stall => stall.requests) == in_order[..index]

    // Requests come in order, so only the last stall can meet the next one.
    invariant are_apart(stalls)
    invariant every stall in stalls {
      every i in index..in_order.size { stall.span.start <= in_order[i].timing.queued }
    }

    timing = request.timing
    if stalls.last() is some(last) and timing.queued <= last.span.end {
      var stall = stalls.pop() else panic("it has a last")
      stall.span = Span { start: stall.span.start, end: max(stall.span.end, timing.finished) }
      stall.requests.push(request)
      stalls.push(stall)
    } else {
      stalls.push(Stall { span: timing.life(), requests: [request] })
    }
  }

  stalls
}

pub type Cause = drive | flush | requeue | full_queue | host

// Where most of a request's time went, or the flush if one held it for most of the time there.
// Time in the host is put down to a full queue if most of it passed behind one.
pub fn cause_of(timing: Timing, hold: Hold) -> Cause {
  // The drive is never blamed for a request that spent half its time or more before it was sent.
  claim if result is :drive { timing.completed - timing.sent > timing.sent - timing.queued }
  claim if result is :host | :full_queue | :requeue {
    timing.drive() <= timing.total() - timing.drive()
  }

  // Whatever else is blamed had a real part of the time.
  claim if result is :flush { 4 * (hold.in_drive + hold.outside_drive) > timing.total() }
  claim if result is :host | :full_queue { 4 * timing.host() >= timing.total() }
  claim if result is :requeue { 4 * timing.requeued > timing.total() }

  // These leave only one answer.
  spec is_mostly_in_drive = 2 * timing.drive() > timing.total()
  claim (result is :flush)
    == if is_mostly_in_drive {
      2 * hold.in_drive > timing.drive()
    } else {
      2 * hold.outside_drive > timing.total() - timing.drive()
    }

  claim if result is :drive { is_mostly_in_drive }
  claim if result is :host | :full_queue { timing.host() >= timing.requeued }
  claim if result is :host { 2 * timing.queue_full <= timing.host() }
  claim if result is :full_queue { 2 * timing.queue_full > timing.host() }
  claim if result is :requeue { timing.requeued > timing.host() }

  outside_drive = timing.host() + timing.requeued
  if timing.drive() > outside_drive {
    return if hold.in_drive > timing.drive() / 2 { :flush } else { :drive }
  }

  if hold.outside_drive > outside_drive / 2 { return :flush }

  if timing.requeued > timing.host() { return :requeue }

  if timing.queue_full > timing.host() / 2 { :full_queue } else { :host }
}

pub data Verdict {
  causes: Map<Cause, Int> = Map(),  // How many requests had each, in the order they first appear.
  // Requests that spent most of their wait in the host behind sends that made others slow. The
  // time is still the host's, but it's no sign of a fault there, so they aren't among the causes.
  backed_up: Int = 0,
  ambiguous: Int = 0,  // Requests whose own match is a guess, or that of the flush that's blamed.
  held: Map<Flush, Int> = Map(),  // How many requests each flush held.
}

pub fn Stall.verdict(self, flushes: FlushLog) -> Verdict {
  var verdict = Verdict {}, causes = List<Cause>(), slow_sends = List<Span>()
  var held = HeldCounts.new(flushes, @span)
  for request in @requests {
    hold = flushes.hold_on(request.timing)
    cause = cause_of(request.timing, hold)
    causes.push(cause)
    held.add(hold)
    match cause {
      :drive => slow_sends.push(request.timing.in_drive())
      :requeue => slow_sends.extend(request.requeued_sends)
      :flush | :full_queue | :host => {}
    }

    is_flush_guessed = cause is :flush and flushes.is_guess(hold)
    if is_flush_guessed or request.facts.ambiguity is not none { verdict.ambiguous += 1 }
  }

  verdict.held = held.by_flush(flushes)
  stuck = Timeline.covering(slow_sends)
  for index, request in @requests {
    if causes[index] is :host | :full_queue and was_backed_up(request.timing, stuck) {
      verdict.backed_up += 1
    } else {
      verdict.causes.increment(causes[index])
    }
  }

  verdict
}

// A request is outside the drive until its last send, and again if it then waits for a flush.
fn was_backed_up(timing: Timing, stuck: Timeline) -> Bool {
  (before, after) = (timing.wait_before(), timing.wait_after())
  stuck.within(before) + stuck.within(after) > (before.length() + after.length()) / 2
}
