import ./analysis { Analysis }

// Returns the lines that each pause runs between, for a read that's in the drive throughout events
// such as "D FN". Those begin on line 3, and each one's time is its line's number.
fn pauses_around(events: [Str]) -> List<(Int, Int)> {
  var found = Analysis.new(0s, depth: 1)
  for index, text in ["Q R 90 + 8", "D R 90 + 8"] + events + ["C R 90 + 8"] {
    note = if text.ends_with("]") { "" } else { " [0]" }
    found.add_line("8,0 0 0 0.{(index + 1).zero_pad(9)} 1 {text}{note}")
  }

  expect found.unreadable.count == 0
  device = found.devices.values()[0]
  drive = device.drive else panic("it has a depth")
  pauses = drive.silences.pauses(device.slow.map(request => request.timing))
  pauses.map(pause => (Int(pause.start), Int(pause.end)))
}

test "a completion cuts a pause, even if it's partial or failed" {
  last = each("C W 0 + 8", "C W 0 + 4", "C W 0 + 8 [-5]")
  expect pauses_around(["Q W 0 + 8", "D W 0 + 8", last]) == [(2, 5), (5, 6)]
  expect pauses_around(["Q FWS", "D FN", each("C FN 0", "C FN 0 [-5]")]) == [(2, 5), (5, 6)]
}

test "so does one that matches nothing" {
  last = each("C W 0 + 8", "C W 0 + 8 [-5]", "C FN 0", "C FN 0 [-5]")
  expect pauses_around([last]) == [(2, 3), (3, 4)]
}

test "and one for work in the host, if it has no error or names more than that work" {
  expect pauses_around(["Q W 0 + 8", each("C W 0 + 8", "C W 0 + 9 [-5]")]) == [(2, 4), (4, 5)]
}

test "an error that only fails work in the host makes no cut" {
  expect pauses_around(["Q W 0 + 8", "C W 0 + 8 [-5]"]) == [(2, 5)]
  expect pauses_around(["Q FWS", "C FN 0 [-5]"]) == [(2, 5)]
  expect pauses_around(["Q FWS 0 + 8", "C FN 0 [-5]"]) == [(2, 5)]
}

test "nor does it if that work was requeued, and has no request" {
  expect pauses_around(["D W 0 + 8", "R W 0 + 8", "C W 0 + 8 [-5]"]) == [(2, 6)]
  expect pauses_around(["D FN", "R FN 0", "C FN 0 [-5]"]) == [(2, 6)]
}

test "nor does a requeue, a write's end or another command" {
  expect pauses_around([each("R W 0 + 8", "R FN 0", "C W 0", "C W 8 [-5]", "C N")]) == [(2, 4)]
}
