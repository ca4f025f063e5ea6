// What's followed of a drive itself, once its depth is known.
import ./nanos { is_slow }
import ./outcome { Progress }
import ./settings { Settings }
import ./silences { Silences }
import ./slots { Slots }
import ./trace { Event }

pub data Drive { slots: Slots, silences: Silences }

// Returns none if the depth isn't known.
pub fn Drive.of(settings: Settings) -> Drive? {
  Drive {
    slots: Slots.new(try settings.depth, settings.warm_up_end()),
    silences: Silences.new(settings.slow, settings.rows),
  }
}

// Takes an event, with what it did to blocks or to a flush.
pub fn Drive.apply(edit self, line: Int, event: Event, progress: Progress) {
  claim if progress.is_from_drive { @silences.cuts == (old @silences).cuts + [event.time] }

  now = event.time
  threshold = @silences.threshold
  if progress.is_from_drive {
    @silences.cut(now, () => @slots.last_send_where(sent => is_slow(now - sent, threshold)))
  }

  if progress.returns.any(part => is_slow(now - @slots.sent_at(part.send), threshold)) {
    @silences.close_run()
  }

  @slots.apply(line, event, progress.returns)
}
