// What each send still has in the drive, so that an event which names just that can be matched with
// it, however many others have the same blocks.
import sorted { SortedSet }
import ./blocks { Block, Blocks }
import ./trace { Kind }

// The pieces are in the order of their blocks.
pub data Send { line: Int, kind: Kind, pieces: List<Blocks>, blocks_left: Int }

// Of sends that have the same blocks left, one that has them in a single piece comes first, and
// then the oldest.
data Rest { start: Block, end: Block, blocks: Int, kind: Int, is_in_pieces: Bool, line: Int }

Rest is Ordered

fn Send.rest(self) -> Rest {
  Rest {
    start: @pieces[0].start,
    end: @pieces[@pieces.size - 1].end,
    blocks: @blocks_left,
    kind: Int(@kind),
    is_in_pieces: @pieces.size > 1,
    line: @line,
  }
}

pub type Sends { by_line: Map<Int, Send> = Map(), rests: SortedSet<Rest> = SortedSet.new() }

pub fn Sends.new() -> Sends { Sends {} }

pub fn Sends.add(edit self, line: Int, kind: Kind, take pieces: List<Blocks>) {
  blocks_left = pieces.sum(piece => piece.count())
  send = Send { line, kind, pieces, blocks_left }
  _ = @rests.add(send.rest())
  @by_line[line] = send
}

// Takes out a send that has exactly `range` left, if any has.
pub fn Sends.take_named(edit self, kind: Kind, range: Blocks) -> Send? {
  wanted = Send { line: 0, kind, pieces: [range], blocks_left: range.count() }.rest()
  found = try @rests.iter().at_least(wanted).first()
  if Rest { ..found, is_in_pieces: false, line: 0 } != wanted { return none }

  _ = @rests.remove(found)
  @by_line.swap_remove(found.line)
}

// Takes some blocks, which are all in one piece, out of the send on `line`.
pub fn Sends.take_part(edit self, line: Int, part: Blocks) {
  edit send = @by_line[line]
  _ = @rests.remove(send.rest())
  index = send.pieces.partition_point(piece => piece.end <= part.start)
  piece = send.pieces.remove(index)
  if part.end < piece.end {
    send.pieces.insert(index, Blocks { ..piece, start: part.end })
  }

  if piece.start < part.start {
    send.pieces.insert(index, Blocks { ..piece, end: part.start })
  }

  send.blocks_left -= part.count()
  if send.pieces.is_empty() { @by_line.swap_remove(line) } else { _ = @rests.add(send.rest()) }
}
