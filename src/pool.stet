// The pieces that are in one place, the host or the drive, looked up by their blocks.
import ./blocks { Block, Blocks }
import ./sends { NamedSend }
import ./shelf { Search, Shelf }

// A request is named by the line of the trace that queued it.
pub data PieceId { request: Int, index: Size }

pub data Entry {
  blocks: Blocks,
  owner: PieceId?,           // None for blocks whose request isn't in the trace.
  line: Int,                 // Entries take turns in the order of their lines.
  is_doubted: Bool = false,  // The trace has hinted that it's gone, so it takes its turn last.
}

// Entries of a similar size share a shelf, which keeps its searches short. Doubted entries may pile
// up for good, so they're kept apart from the rest.
data ShelfId { size_class: Int, is_doubted: Bool }

fn shelf_for(blocks: Blocks, is_doubted: Bool) -> ShelfId {
  ShelfId { size_class: Int(u64(blocks.count()).leading_zeros()), is_doubted }
}

fn Entry.shelf(self) -> ShelfId { shelf_for(@blocks, @is_doubted) }

pub type Pool { shelves: Map<ShelfId, Shelf> }
  claim every id, entries in @shelves {
    every entry: Entry { not entries.has(entry) or entry.shelf() == id }
  }

pub spec fn Pool.has(self, entry: Entry) -> Bool {
  @shelves.get(entry.shelf()) is some(entries) and entries.has(entry)
}

pub fn Pool.new() -> Pool {
  claim every entry: Entry { not result.has(entry) }

  Pool { shelves: Map() }
}

pub fn Pool.add(edit self, entry: Entry) {
  claim every other: Entry { @has(other) == ((old self).has(other) or other == entry) }

  @shelves.get_or_insert_by(entry.shelf(), () => Shelf.new()).add(entry)
}

pub fn Pool.remove(edit self, entry: Entry) {
  claim (old self).has(entry)
  claim every other: Entry { @has(other) == ((old self).has(other) and other != entry) }

  @shelves[entry.shelf()].remove(entry)
}

// Returns the entry that has just these blocks and this line, unless it's doubted.
fn Pool.get(self, blocks: Blocks, line: Int) -> Entry? {
  claim if result is some(entry) { @has(entry) }

  (try @shelves.get(shelf_for(blocks, false))).get(blocks, line)
}

// Returns the entries that are wanted, in the order of their starts. Of entries with the very same
// blocks, it returns just the one whose turn it is and the oldest doubted one.
pub fn Pool.find(self, search: Search, with_doubted: Bool) -> List<Entry> {
  claim every entry in result { @has(entry) and search.wants(entry) }
  claim is_by_start(result)

  // None is missed.
  claim every entry: Entry {
    if with_doubted and @has(entry) and search.wants(entry) { has_blocks(result, entry.blocks) }
  }

  var found = List<Entry>()
  for id, entries in @shelves {
    invariant every entry: Entry {
      if with_doubted and @has(entry) and search.wants(entry) and not _rest.has(entry.shelf()) {
        has_blocks(found, entry.blocks)
      }
    }

    if with_doubted or not id.is_doubted { entries.collect(search, edit found) }
  }

  found.sort_by_int(entry => entry.blocks.start)
  found
}

pub spec fn has_blocks(entries: [Entry], wanted: Blocks) -> Bool {
  any entry in entries { entry.blocks == wanted }
}

pub spec fn any_overlaps(entries: [Entry], range: Blocks) -> Bool {
  any entry in entries { entry.blocks.overlaps(range) }
}

pub spec fn is_by_start(entries: [Entry]) -> Bool {
  every j in 0..entries.size {
    every i in 0..j { entries[i].blocks.start <= entries[j].blocks.start }
  }
}

// Returns the entry that starts first of those that overlap `range`.
fn Pool.first_overlapping(self, range: Blocks) -> Entry? {
  claim if result is some(first) { @has(first) and first.blocks.overlaps(range) }
  claim every entry: Entry {
    if @has(entry) and entry.blocks.overlaps(range) {
      result is some(first) and first.blocks.start <= entry.blocks.start
    }
  }

  var first: Entry? = none, search = Search.overlapping(range)
  for _, entries in @shelves {
    invariant search
      == Search { last_start: (first?.blocks.start else range.end) - 1, block: range.start }
    invariant every entry: Entry {
      not (@has(entry) and search.wants(entry)) or _rest.has(entry.shelf())
    }

    entry = entries.first(search) else continue
    first = entry
    search.last_start = entry.blocks.start - 1
  }

  first
}

// Returns some entries that overlap `range`, of which the first starts first. Any other that does
// overlaps one of these, so a deep pile costs no more than a shallow one.
pub fn Pool.rivals(self, range: Blocks) -> List<Entry> {
  claim every entry in result { @has(entry) and entry.blocks.overlaps(range) }
  claim every entry: Entry {
    if @has(entry) and entry.blocks.overlaps(range) { any_overlaps(result, entry.blocks) }
  }

  var found = List<Entry>(), start = range.start, end = range.end
  while start < end and @first_overlapping(Blocks { start, end }) is some(first) {
    invariant range.start <= start and end <= range.end
    invariant every entry: Entry {
      if @has(entry) and entry.blocks.overlaps(range) {
        any_overlaps(found, entry.blocks)
          or (start <= max(entry.blocks.start, range.start)
            and min(entry.blocks.end, range.end) <= end)
      }
    }

    found.push(first)
    start = first.blocks.end

    // In a pile, that one barely reaches the range, but the first to have its last block has most.
    if start < end and @first_overlapping(Blocks { start: end - 1, end }) is some(last) {
      found.push(last)
      end = last.blocks.start
    }
  }

  found
}

// A part of an event's range, and the entry that it's taken to mean, if any has those blocks.
pub data Share { blocks: Blocks, entry: Entry? }

// Gives all of an event's range to a send that has exactly those blocks left.
pub fn Pool.shares_of_send(self, range: Blocks, send: NamedSend) -> List<Share> {
  shares = divide_among(range, send.pieces.filter_map(piece => @get(piece, send.line)))
  if shares.any(share => share.entry is none) { panic("what a send has left is in the drive") }
  shares
}

// Divides an event's range among the entries that have its blocks, if it names no send whole.
pub fn Pool.guess_shares(self, range: Blocks) -> List<Share> {
  if @exact_fit(range) is some(entry) { return [Share { blocks: range, entry }] }

  // Doubted entries take their turn last, so they only matter where there's no other.
  search = Search.overlapping(range)
  shares = divide_among(range, @find(search, with_doubted: false))
  if shares.all(share => share.entry is not none) { return shares }

  divide_among(range, @find(search, with_doubted: true))
}

// Returns the oldest entry that has just these blocks and isn't doubted.
fn Pool.exact_fit(self, range: Blocks) -> Entry? {
  search = Search { first_start: range.start, last_start: range.start, block: range.end - 1 }
  entry = try (try @shelves.get(shelf_for(range, false))).first(search)
  if entry.blocks == range { entry } else { none }
}

// Returns the best guess at the entry that a split cuts, which has `front` and the block after it.
// That's one that isn't doubted, then one that starts with `front`, and then the oldest.
pub fn Pool.entry_to_split(self, front: Blocks) -> Entry? {
  for with_doubted in [false, true] {
    for first_start in [front.start, 0] {
      found = @find(Search { first_start, last_start: front.start, block: front.end }, with_doubted)
      if found.min_by(entry => entry.line) is some(oldest) { return oldest }
    }
  }

  none
}

// Divides an event's range among `candidates`, which are in the order of their starts.
pub fn divide_among(range: Blocks, candidates: [Entry]) -> List<Share> {
  // The shares are the range's blocks, each of them once.
  claim result.size > 0 and result[0].blocks.start == range.start
  claim result[result.size - 1].blocks.end == range.end
  claim every i in 1..result.size { result[i - 1].blocks.end == result[i].blocks.start }
  claim every share in result { range.contains(share.blocks) }
  claim every block: Block {
    if range.has(block) {
      any share in result { share.blocks.has(block) }
    }
  }

  claim every j in 0..result.size {
    every i in 0..j { result[i].blocks.end <= result[j].blocks.start }
  }

  // No entry is given a block that it doesn't have.
  claim every share in result {
    if share.entry is some(entry) {
      candidates.has(entry) and entry.blocks.contains(share.blocks)
    }
  }

  // Blocks go to nobody only if nobody has them.
  claim if is_by_start(candidates) {
    every share in result {
      if share.entry is none {
        every entry in candidates { not entry.blocks.overlaps(share.blocks) }
      }
    }
  }

  // Most events are for one whole piece.
  if candidates is [only] and only.blocks == range { return [Share { blocks: range, entry: only }] }

  var shares = List<Share>(), holders = List<Entry>(), next = 0, at = range.start
  while at < range.end {
    // The claims hold already for the blocks ahead of `at`.
    invariant every share in shares { range.start <= share.blocks.start and share.blocks.end <= at }
    invariant every block: Block {
      if range.start <= block < at {
        any share in shares { share.blocks.has(block) }
      }
    }

    invariant every holder in holders { candidates.has(holder) }
    invariant every i in 0..next { candidates[i].blocks.start <= at }
    invariant every i in 0..next { candidates[i].blocks.end <= at or holders.has(candidates[i]) }
    invariant if is_by_start(candidates) {
      every share in shares {
        if share.entry is none {
          every entry in candidates { not entry.blocks.overlaps(share.blocks) }
        }
      }
    }

    while next < candidates.size and candidates[next].blocks.start <= at {
      invariant every i in 0..next { candidates[i].blocks.start <= at }

      holders.push(candidates[next])
      next += 1
    }

    holders.retain(entry => entry.blocks.has(at))
    rest = Blocks { start: at, end: range.end }
    entry: Entry? = holders.min_by(holder => preference(holder, rest))
    var end: Block = range.end
    if entry is some(chosen) {
      end = min(end, chosen.blocks.end)
    } else if next < candidates.size {
      end = min(end, candidates[next].blocks.start)
    }

    shares.push(Share { blocks: Blocks { start: at, end }, entry })
    at = end
  }

  shares
}

// The best guess among entries that hold the same block has the lowest key. It's one that is
// exactly what's left of the event, or else one that needn't be cut, and then the oldest.
fn preference(entry: Entry, rest: Blocks) -> (Bool, Bool, Bool, Int) {
  (entry.is_doubted, entry.blocks != rest, not rest.contains(entry.blocks), entry.line)
}
