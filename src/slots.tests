import random
import ./blocks { Blocks }
import ./traces { device_after }

fn slots_after(events: [Str], depth: Depth) -> Slots {
  device_after(events, depth).drive?.slots else panic("it has a depth")
}

// Returns how many slots are taken after each event.
fn taken_after(events: [Str]) -> List<Int> {
  List.filled_by(events.size, index => Int(slots_after(events[..index + 1], 1).taken()))
}

test "merged requests share a slot, until the last of their blocks is back" {
  expect taken_after(["Q R 0 + 8", "Q R 8 + 8", "D R 0 + 16", "C R 0 + 8", "C R 8 + 8"])
    == [0, 0, 1, 1, 0]
}

test "pieces that are sent apart take a slot each, and one completion can free both" {
  expect taken_after(["Q W 0 + 16", "D W 0 + 8", "D W 8 + 8", "C W 0 + 16"]) == [0, 1, 2, 0]
}

test "a requeue frees a slot once none of its blocks is left" {
  expect taken_after(["Q W 0 + 16", "D W 0 + 16", "C W 0 + 4", "R W 8 + 8", "R W 4 + 4"])
    == [0, 1, 1, 1, 0]
}

test "flushes and every kind of work share the slots, with or without a request" {
  expect taken_after(["D R 0 + 8", "D W 0 + 8", "D D 0 + 8", "D FN", "R FN 0", "D FN", "C FN 0"])
    == [1, 2, 3, 4, 3, 4, 3]
}

test "what wasn't in the drive frees nothing, and other commands take nothing" {
  other = each(
    "C R 8 + 8",
    "C R 8 + 8 [-5]",
    "R R 8 + 8",
    "C W 0 + 8",
    "C W 0",
    "C FN 0",
    "C FN 0 [-5]",
    "R FN 0",
    "D N 0 (12 00)",
    "C N",
  )
  expect taken_after(["D R 0 + 8", "Q R 8 + 8", other]) == [1, 1, 1]
}

// A send of one block from each of some requests, with the line that sent it.
data Merged { blocks: Blocks, requests: List<Int>, line: Int }

test "sends that come back whole keep their own slots and times, however they overlap" (seed: u32) {
  var rng = random.new(seed), events = List<Text>(), sends = List<Merged>(), taken = List<Int>()
  var times = Map<Int, (Int, Int)>(), has_had_twins = false
  for _ in 0..20 {
    if sends.is_empty() or rng.below(2) == 0 {
      start = rng.below(6)
      blocks = Blocks { start, end: start + 1 + rng.below(4) }
      if sends.any(send => send.blocks == blocks) { has_had_twins = true }

      requests = List.filled_by(blocks.count(), i => events.size + 1 + i)
      for block in blocks.start..blocks.end { events.push("Q R {block} + 1") }
      taken.grow_to(events.size, sends.size)
      events.push("D R {blocks.label()}")
      sends.push(Merged { blocks, requests, line: events.size })
    } else {
      send = sends.remove(rng.below(sends.size))
      if rng.below(3) == 0 {
        events += ["R R {send.blocks.label()}", "D R {send.blocks.label()}"]
        taken.push(sends.size)
        sends.push(Merged { ..send, line: events.size })
      } else {
        events.push("C R {send.blocks.label()} [{-rng.below(2)}]")
        for line in send.requests {
          if not has_had_twins { times[line] = (send.line, events.size) }
        }
      }
    }

    taken.push(sends.size)
  }

  lines = events.map(event => event[..])
  expect taken_after(lines) == taken

  found = Map.of(device_after(lines, 1).slow, request => (request.facts.line, request.timing))
  for line, (sent, completed) in times {
    expect found[line].sent == sent and found[line].completed == completed
  }
}

test "only a send that makes more than the depth taken is beyond it" {
  slots = slots_after(["D R 0 + 8", "D R 8 + 8", "D FN", "C R 0 + 8", "D R 0 + 8", "C R 0 + 16"], 2)
  expect slots.beyond_depth == Tally { count: 2, first_line: 3 }
  expect slots.most_taken_by(100) == 3 and slots.full_by(100) == 4
}

// Returns the host time of the request on `line`, and how much of it passed with the one slot
// taken.
fn wait_of(line: Int, events: [Str]) -> (Int, Int) {
  request = device_after(events, 1).slow.first_where(each => each.facts.line == line)
    else panic("it has finished")
  (request.timing.host(), request.timing.queue_full)
}

test "the queue is full for a request only while it's in the host" {
  events: List<Str> = [
    "Q R 0 + 8", "D FN", "C FN 0", "D R 0 + 8", "R R 0 + 8", "D FN", "D R 0 + 8", "C R 0 + 8",
  ]
  expect wait_of(1, events) == (5, 2)
}

test "a piece waits behind the other pieces of its own request" {
  expect wait_of(1, ["Q R 0 + 16", "D R 0 + 8", "C R 0 + 8", "D R 8 + 8", "C R 8 + 8"]) == (3, 1)
}

test "a flush request waits for a slot" {
  expect wait_of(2, ["D R 0 + 8", "Q FWS", "C R 0 + 8", "D FN", "C FN 0"]) == (2, 1)
}

test "the time full counts a forced write's wait after its blocks" {
  events: List<Str> = ["Q WF 8 + 8", "D W 8 + 8", "C W 8 + 8", "D FN", "C FN 0", "C W 8"]
  expect wait_of(1, events) == (4, 1)
}

test "a request that may have been a repeat waits from its own line" {
  events: List<Str> = [
    "D FN", "Q R 0 + 16", "X R 0 / 8", "C R 8 + 8", "Q R 8 + 8", "C R 8 + 8 [-5]",
  ]
  expect wait_of(5, events) == (1, 1)
}
