// What each send still has in the drive, so that an event which names just that can be matched with
// it, however many others have the same blocks.
import sorted { SortedMap, SortedSet }
import ./blocks { Block, Blocks }
import ./trace { Kind }

// A send that an event names whole, with the pieces that it has left in the order of their blocks.
pub data NamedSend { line: Int, pieces: List<Blocks> }

// What a send has left. Of sends that have the same blocks, one that has them in a single piece
// comes first, and then the oldest.
data Rest { start: Block, end: Block, blocks: Int, kind: Int, is_in_pieces: Bool, line: Int }

Rest is Ordered

fn rest_of(line: Int, kind: Kind, pieces: [Blocks]) -> Rest {
  Rest {
    start: pieces[0].start,
    end: pieces[pieces.size - 1].end,
    blocks: pieces.sum(piece => piece.count()),
    kind: Int(kind),
    is_in_pieces: pieces.size > 1,
    line,
  }
}

// Nearly every send comes back whole, and a list will do for those.
data Partial { rest: Rest, by_start: SortedMap<Block, Blocks> }

// Sends are named by their lines.
pub type Sends {
  rests: SortedSet<Rest> = SortedSet.new(),
  whole: Map<Int, List<Blocks>> = Map(),
  partial: Map<Int, Partial> = Map(),
}

pub fn Sends.new() -> Sends { Sends {} }

pub fn Sends.add(edit self, line: Int, kind: Kind, take pieces: List<Blocks>) {
  _ = @rests.add(rest_of(line, kind, pieces))
  @whole[line] = pieces
}

// Takes out a send that has exactly `range` left, if any has.
pub fn Sends.take_named(edit self, kind: Kind, range: Blocks) -> NamedSend? {
  wanted = rest_of(0, kind, [range])
  found = try @rests.iter().at_least(wanted).first()
  if Rest { ..found, is_in_pieces: false, line: 0 } != wanted { return none }

  _ = @rests.remove(found)
  line = found.line
  if @whole.swap_remove(line) is some(pieces) { return NamedSend { line, pieces } }

  send = @partial.swap_remove(line) else panic("a send is whole or partial")
  NamedSend { line, pieces: send.by_start.values() }
}

// Takes some blocks, which are all in one piece, out of the send on `line`.
pub fn Sends.take_part(edit self, line: Int, kind: Kind, part: Blocks) {
  if @whole.swap_remove(line) is some(pieces) {
    var by_start = SortedMap<Block, Blocks>.new()
    for piece in pieces { _ = by_start.put(piece.start, piece) }
    @partial[line] = Partial { rest: rest_of(line, kind, pieces), by_start }
  }

  edit send = @partial[line]
  _ = @rests.remove(send.rest)
  remove_blocks(edit send.by_start, part)
  if send.by_start.first() is some(first) and send.by_start.last() is some(last) {
    send.rest = Rest {
      ..send.rest,
      start: first.value.start,
      end: last.value.end,
      blocks: send.rest.blocks - part.count(),
      is_in_pieces: send.by_start.size > 1,
    }

    _ = @rests.add(send.rest)
  } else {
    @partial.swap_remove(line)
  }
}

fn remove_blocks(edit by_start: SortedMap<Block, Blocks>, part: Blocks) {
  piece = by_start.iter().at_most(part.start).descending().first()?.value
    else panic("only blocks that a send has left come back")
  _ = by_start.remove(piece.start)
  if piece.start < part.start {
    _ = by_start.put(piece.start, Blocks { ..piece, end: part.start })
  }

  if part.end < piece.end {
    _ = by_start.put(part.end, Blocks { ..piece, start: part.end })
  }
}
