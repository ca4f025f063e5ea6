// What the user has asked for. The analysis and its report go by the same settings.
import ./slots { Depth }

// These defaults leave nothing out. The command line has its own.
pub data Settings {
  slow: Duration = 0s,            // A request is slow if it takes this long.
  from: Duration? = none,         // When the warm-up ends, if there is one.
  depth: Depth? = none,           // How many sends each device can hold.
  stalls: Size = Size.largest(),  // How many of a device's stalls are shown.
  rows: Size = Size.largest(),    // How many requests, pauses or flushes a list shows.
}

pub fn Settings.warm_up_end(self) -> Duration { @from else 0s }
