// Turns short events, such as "D FN", into a trace's lines, and has the analysis follow them.
import ./analysis { Analysis, Device }
import ./nanos
import ./settings { Settings }
import ./slots { Depth }

// An event that doesn't end in a note gets "[0]", which also serves as a process's name.
fn line_at(time: Int, event: Str) -> Text {
  note = if event.ends_with("]") { "" } else { " [0]" }
  "8,0 0 0 {nanos.as_seconds(time)} 1 {event}{note}"
}

// Each event's time, in nanoseconds, is its line's number.
pub fn lines_of(events: [Str]) -> List<Text> {
  List.filled_by(events.size, index => line_at(index + 1, events[index]))
}

// Each event comes with its time in nanoseconds, and they may be in any order.
pub fn timed_lines(events: [(Int, Text)]) -> List<Text> {
  events.sorted_by(each => each.0).map(((time, event)) => line_at(time, event))
}

// By default it keeps every request, however quick.
pub fn analysis_of(lines: [Text], settings: Settings = Settings {}) -> Analysis {
  var found = Analysis.new(settings)
  for line in lines { found.add_line(line) }
  expect found.unreadable.count == 0
  found
}

// Returns the one device that the events are for.
pub fn device_after(events: [Str], depth: Depth? = none) -> Device {
  analysis_of(lines_of(events), Settings { depth }).devices.values()[0]
}
