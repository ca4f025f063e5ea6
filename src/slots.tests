import ./analysis { Analysis }

// Follows events such as "D FN". Each one's time, in nanoseconds, is its line's number.
fn follow(events: [Str], depth: Depth) -> Slots {
  var found = Analysis.new(0s, depth)
  for index, text in events {
    note = if text.ends_with("]") { "" } else { " [0]" }
    found.add_line("8,0 0 0 0.{(index + 1).zero_pad(9)} 1 {text}{note}")
  }

  expect found.unreadable.count == 0
  found.devices.values()[0].slots else panic("it has a depth")
}

// Returns how many slots are taken after each event.
fn taken_after(events: [Str]) -> List<Int> {
  List.filled_by(events.size, index => Int(follow(events[..index + 1], 1).taken()))
}

test "merged requests share a slot, until the last of their blocks is back" {
  expect taken_after(["Q R 0 + 8", "Q R 8 + 8", "D R 0 + 16", "C R 0 + 8", "C R 8 + 8"])
    == [0, 0, 1, 1, 0]
}

test "pieces that are sent apart take one each, and one completion can free both" {
  expect taken_after(["Q W 0 + 16", "D W 0 + 8", "D W 8 + 8", "C W 0 + 16"]) == [0, 1, 2, 0]
}

test "a requeue frees a slot once none of its blocks is left" {
  expect taken_after(["Q W 0 + 16", "D W 0 + 16", "C W 0 + 4", "R W 8 + 8", "R W 4 + 4"])
    == [0, 1, 1, 1, 0]
}

test "flushes and every kind of work share the slots, with or without a request" {
  expect taken_after(["D R 0 + 8", "D W 0 + 8", "D D 0 + 8", "D FN", "R FN 0", "D FN", "C FN 0"])
    == [1, 2, 3, 4, 3, 4, 3]
}

test "what wasn't in the drive frees nothing, and other commands take nothing" {
  other = each(
    "C R 8 + 8",
    "C R 8 + 8 [-5]",
    "R R 8 + 8",
    "C W 0 + 8",
    "C W 0",
    "C FN 0",
    "C FN 0 [-5]",
    "R FN 0",
    "D N 0 (12 00)",
    "C N",
  )
  expect taken_after(["D R 0 + 8", "Q R 8 + 8", other]) == [1, 1, 1]
}

test "only a send that makes more than the depth taken is beyond it" {
  slots = follow(["D R 0 + 8", "D R 8 + 8", "D FN", "C R 0 + 8", "D R 0 + 8", "C R 0 + 16"], 2)
  expect slots.beyond_depth == Tally { count: 2, first_line: 3 }
  expect slots.most_taken == 3 and slots.full_by(100) == 4
}
