// An event, with what the analysis knows of it that its text doesn't say.
import ./nanos { Nanos, Stamp }
import ./trace { Event }

pub data Stamped {
  line: Int,
  event: Event,
  full: Nanos = 0,  // How long the drive's queue had been full by then. It's 0 without a depth.
}

pub fn Stamped.stamp(self) -> Stamp { Stamp { time: @event.time, full: @full } }
