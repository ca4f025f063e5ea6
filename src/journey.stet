// One piece of work's way from the queue to its completion, and whose time each part of it was.
import ./nanos { Nanos, Stamp }
import ./spans { Span, Trail }

// Where the time of something that completed went.
pub data Timing {
  queued: Nanos,
  sent: Nanos,  // The last send, or else when it failed in the host.
  completed: Nanos,
  finished: Nanos,        // Later only if a forced write or flush request then waited for its end.
  requeued: Nanos,        // The time from each earlier send to its requeue.
  queue_full: Nanos = 0,  // The part of its host time in which the drive's queue was full.
}
  where queued <= sent <= completed <= finished,
    requeued <= sent - queued,
    queue_full <= (sent - queued - requeued) + (finished - completed)

// A request's life is these three stretches. The wait before includes any sends that were requeued.
pub fn Timing.wait_before(self) -> Span { Span { start: @queued, end: @sent } }

pub fn Timing.in_drive(self) -> Span { Span { start: @sent, end: @completed } }

pub fn Timing.wait_after(self) -> Span { Span { start: @completed, end: @finished } }

pub fn Timing.life(self) -> Span { Span { start: @queued, end: @finished } }

pub fn Timing.total(self) -> Nanos { @finished - @queued }

pub fn Timing.drive(self) -> Nanos { @completed - @sent }

pub fn Timing.host(self) -> Nanos {
  // No time is lost or counted twice.
  claim result + @requeued + @drive() == @total()

  (@sent - @queued - @requeued) + (@finished - @completed)
}

pub type Stage = waiting | in_drive | completed

pub type Journey {
  pub readonly stage: Stage,
  pub readonly queued: Nanos,
  pub readonly sent: Nanos,    // The latest send or failure, or `queued` before any.
  pub readonly latest: Nanos,  // When it entered its stage.
  pub readonly requeued: Nanos,
  pub readonly requeued_sends: Trail,  // The stretches that make up `requeued`.
  pub readonly queue_full: Nanos,      // Of its time in the host, up to `latest`.
  pub readonly full_by_latest: Nanos,
}
  claim @queued <= @sent <= @latest
  claim @requeued + @queue_full <= (if @stage is :waiting { @latest } else { @sent }) - @queued

pub fn Journey.new(queued: Stamp) -> Journey {
  Journey {
    stage: :waiting,
    queued: queued.time,
    sent: queued.time,
    latest: queued.time,
    requeued: 0,
    requeued_sends: Trail.new(),
    queue_full: 0,
    full_by_latest: queued.full,
  }
}

pub fn Journey.stamp(self) -> Stamp { Stamp { time: @latest, full: @full_by_latest } }

// How long it has been in the host while the queue was full, if it's still in its stage `now`.
pub spec fn Journey.queue_full_by(self, now: Stamp) -> Int {
  @queue_full + if @stage is :waiting { now.full - @full_by_latest } else { 0 }
}

// What can happen to a piece, and the stage that it has to be in for that.
pub table Step | before: Stage | after: Stage {
  send         | :waiting      | :in_drive
  requeue      | :in_drive     | :waiting
  complete     | :in_drive     | :completed
  fail_in_host | :waiting      | :completed
}

// Whether this is `earlier` after one more step, which was taken at `now`.
pub spec fn Journey.follows(self, earlier: Journey, step: Step, now: Stamp) -> Bool {
  @stamp() == now
    and @queued == earlier.queued
    and @queue_full == earlier.queue_full_by(now)
    and match step {
      :send => earlier.stage is :waiting
        and @stage is :in_drive
        and @sent == now.time
        and @requeued == earlier.requeued
      :requeue => earlier.stage is :in_drive
        and @stage is :waiting
        and @sent == earlier.sent
        and @requeued == earlier.requeued + now.time - @sent
      :complete => earlier.stage is :in_drive
        and @stage is :completed
        and @sent == earlier.sent
        and @requeued == earlier.requeued
      :fail_in_host => earlier.stage is :waiting
        and @stage is :completed
        and @sent == now.time
        and @requeued == earlier.requeued
    }
}

pub fn Journey.advance(edit self, step: Step, now: Stamp) {
  require @stage == step.before, now.may_follow(@stamp())

  // What's in the host can only fail, which leaves it no drive time. Only a send puts it in the
  // drive.
  claim if @stage is :completed {
    (old @stage is :in_drive and step is :complete)
      or (old @stage is :waiting and step is :fail_in_host and @timing().drive() == 0)
  }

  claim (@stage is :in_drive) == (step is :send)

  claim @stage == step.after and @stamp() == now and @queued == old @queued
  claim @sent == if step is :send | :fail_in_host { now.time } else { old @sent }
  claim @requeued == old @requeued + if step is :requeue { now.time - @sent } else { 0 }
  claim @queue_full == (old self).queue_full_by(now)

  match step {
    :send | :fail_in_host => {
      @sent = now.time
      @queue_full += now.full - @full_by_latest
    }
    :requeue => {
      @requeued += now.time - @sent
      @requeued_sends = @requeued_sends.plus(Span { start: @sent, end: now.time })
    }
    :complete => {}
  }

  @stage = step.after
  @latest = now.time
  @full_by_latest = now.full
}

// Whether a stamp has counted the nanoseconds so far in which the queue was full.
spec fn is_true_to(stamp: Stamp, is_full: [Bool]) -> Bool {
  stamp.time <= is_full.size and stamp.full == is_full[..stamp.time].count(each => each)
}

// A stay in the host adds each of its moments at which the queue was full, and no other stay adds
// any.
pub proof fn counts_full_moments(
  earlier: Journey,
  later: Journey,
  step: Step,
  now: Stamp,
  is_full: [Bool],
) {
  require later.follows(earlier, step, now) and earlier.latest <= now.time
  require is_true_to(earlier.stamp(), is_full) and is_true_to(now, is_full)
  claim later.queue_full - earlier.queue_full
    == if step.before is :waiting {
      is_full[earlier.latest..now.time].count(each => each)
    } else {
      0
    }
}

pub fn Journey.timing(self) -> Timing {
  require @stage is :completed
  claim result.total() == @latest - @queued and result.requeued == @requeued
  claim result.queue_full == @queue_full

  // The drive is blamed for the time since the last send, and for none before it.
  claim result.drive() == @latest - @sent

  Timing {
    queued: @queued,
    sent: @sent,
    completed: @latest,
    finished: @latest,
    requeued: @requeued,
    queue_full: @queue_full,
  }
}

test "a requeued send is neither the drive's time nor the host's" {
  var journey = Journey.new(Stamp { time: 100 })
  journey.advance(:send, Stamp { time: 110 })
  journey.advance(:requeue, Stamp { time: 310 })
  journey.advance(:send, Stamp { time: 330 })
  journey.advance(:complete, Stamp { time: 335 })
  timing = journey.timing()
  expect (timing.host(), timing.requeued, timing.drive(), timing.total()) == (30, 200, 5, 235)
}
