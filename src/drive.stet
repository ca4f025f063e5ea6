// What's followed of a drive itself, once its depth is known.
import ./nanos { is_slow }
import ./outcome { Progress }
import ./silences { Silences }
import ./slots { Depth, Slots }
import ./trace { Event }

pub data Drive { slots: Slots, silences: Silences }

pub fn Drive.new(depth: Depth, threshold: Duration, rows: Size, from: Duration) -> Drive {
  Drive { slots: Slots.new(depth, from), silences: Silences.new(threshold, rows) }
}

// Takes an event, with what it did to blocks and to flushes.
pub fn Drive.apply(edit self, line: Int, event: Event, blocks: Progress, flushes: Progress) {
  claim if blocks.is_from_drive or flushes.is_from_drive {
    @silences.cuts == (old @silences).cuts + [event.time]
  }

  now = event.time
  threshold = @silences.threshold
  if blocks.is_from_drive or flushes.is_from_drive {
    @silences.cut(now, () => @slots.last_send_where(sent => is_slow(now - sent, threshold)))
  }

  returns = blocks.returns + flushes.returns
  if returns.any(part => is_slow(now - @slots.sent_at(part.send), threshold)) {
    @silences.close_run()
  }

  @slots.apply(line, event, returns)
}
