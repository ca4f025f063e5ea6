// What's followed of a drive itself, once its depth is known.
import ./outcome { Progress }
import ./silences { Silences }
import ./slots { Depth, Slots }
import ./trace { Event }

pub data Drive { slots: Slots, silences: Silences }

pub fn Drive.new(depth: Depth, threshold: Duration) -> Drive {
  Drive { slots: Slots.new(depth), silences: Silences.new(threshold) }
}

// Takes an event, with what it did to blocks and to flushes.
pub fn Drive.apply(edit self, line: Int, event: Event, blocks: Progress, flushes: Progress) {
  if blocks.is_from_drive or flushes.is_from_drive { @silences.cut(event.time) }
  @slots.apply(line, event, blocks.returns + flushes.returns)
}
