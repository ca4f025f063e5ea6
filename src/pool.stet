// The pieces that are in one place, the host or the drive, looked up by their blocks.
import sorted { SortedMap }
import ./blocks { Block, Blocks }

// A request is named by the line of the trace that queued it.
pub data PieceId { request: Int, index: Size }

pub data Entry {
  blocks: Blocks,
  owner: PieceId?,           // None for blocks whose request isn't in the trace.
  line: Int,                 // Entries take turns in the order of their lines.
  is_doubted: Bool = false,  // The trace has hinted that it's gone, so it takes its turn last.
}

// Entries of a similar size are kept together. A search has to look back by the size of the longest
// entry, and this way one huge entry doesn't make it look through all the small ones.
data Place { size_class: Int, start: Int, end: Int, is_doubted: Bool, line: Int }

Place is Ordered

fn Entry.place(self) -> Place {
  size_class = Int(u64(@blocks.count()).leading_zeros())
  Place { size_class, start: @blocks.start, end: @blocks.end, is_doubted: @is_doubted, line: @line }
}

pub type Pool { entries: SortedMap<Place, Entry>, longest_by_class: Map<Int, Int> }
  claim @entries.is_valid()
  claim every row in @entries.entries() {
    row.key == row.value.place()
      and @longest_by_class.get(row.key.size_class) is some(longest)
      and row.value.blocks.count() <= longest
  }

pub spec fn Pool.has(self, entry: Entry) -> Bool { @entries.get(entry.place()) == entry }

pub fn Pool.new() -> Pool {
  claim every entry: Entry { not result.has(entry) }

  Pool { entries: SortedMap.new(), longest_by_class: Map() }
}

pub fn Pool.add(edit self, entry: Entry) {
  claim every other: Entry { @has(other) == ((old self).has(other) or other == entry) }

  place = entry.place()
  edit longest = @longest_by_class.get_or_insert(place.size_class, 0)
  longest = max(longest, entry.blocks.count())
  if @entries.put(place, entry) is not none { panic("one line names a block only once") }
}

pub fn Pool.remove(edit self, entry: Entry) {
  claim (old self).has(entry)
  claim every other: Entry { @has(other) == ((old self).has(other) and other != entry) }

  if @entries.remove(entry.place()) != entry { panic("only an entry that was found is removed") }
}

// Returns the entry that has just these blocks and this line, unless it's doubted.
pub fn Pool.get(self, blocks: Blocks, line: Int) -> Entry? {
  claim if result is some(entry) { @has(entry) }

  @entries.get(Entry { blocks, owner: none, line }.place())
}

// Returns the entries that overlap `range`, in the order of their starts. Of entries with the very
// same blocks, it returns just the one whose turn it is, so a pile of them costs no more than one.
pub fn Pool.overlapping(self, range: Blocks) -> List<Entry> {
  claim every entry in result { @has(entry) and entry.blocks.overlaps(range) }
  claim is_by_start(result)

  // No rival is missed.
  claim every entry: Entry {
    if @has(entry) and entry.blocks.overlaps(range) { has_blocks(result, entry.blocks) }
  }

  var found = List<Entry>()
  for size_class, longest in @longest_by_class {
    invariant every row in @entries.entries() {
      if not _rest.has(row.key.size_class) and row.value.blocks.overlaps(range) {
        has_blocks(found, row.value.blocks)
      }
    }

    @search(size_class, longest, range, edit found)
  }

  found.sort_by_int(entry => entry.blocks.start)
  found
}

pub spec fn has_blocks(entries: [Entry], wanted: Blocks) -> Bool {
  any entry in entries { entry.blocks == wanted }
}

pub spec fn is_by_start(entries: [Entry]) -> Bool {
  every j in 0..entries.size {
    every i in 0..j { entries[i].blocks.start <= entries[j].blocks.start }
  }
}

// Adds one size class's entries that overlap `range`.
fn Pool.search(self, size_class: Int, longest: Int, range: Blocks, edit found: List<Entry>) {
  proved require @longest_by_class.get(size_class) == longest
  claim (old found).is_prefix_of(found)
  claim every entry in found[(old found).size..] { @has(entry) and entry.blocks.overlaps(range) }
  claim every row in @entries.entries() {
    if row.key.size_class == size_class and row.value.blocks.overlaps(range) {
      has_blocks(found, row.value.blocks)
    }
  }

  var after = Place { size_class, start: range.start - longest, end: 0, is_doubted: false, line: 0 }
  while @entries.iter().greater_than(after).first() is some(next) {
    invariant after.size_class == size_class and (old found).is_prefix_of(found)
    invariant every entry in found[(old found).size..] {
      @has(entry) and entry.blocks.overlaps(range)
    }

    invariant every row in @entries.entries() {
      if row.key.size_class == size_class and row.value.blocks.overlaps(range) {
        after < row.key or has_blocks(found, row.value.blocks)
      }
    }

    if next.key.size_class != size_class or next.key.start >= range.end { break }
    if next.value.blocks.overlaps(range) { found.push(next.value) }
    after = Place { ..next.key, is_doubted: true, line: Int.max_value() }
  }
}

// A part of an event's range, and the entry that it's taken to mean, if any has those blocks.
pub data Share { blocks: Blocks, entry: Entry? }

// Divides an event's range among `candidates`, which are in the order of their starts.
pub fn share_out(range: Blocks, candidates: [Entry]) -> List<Share> {
  // The shares are the range's blocks, each of them once.
  claim result.size > 0 and result[0].blocks.start == range.start
  claim result[result.size - 1].blocks.end == range.end
  claim every i in 1..result.size { result[i - 1].blocks.end == result[i].blocks.start }
  claim every share in result { range.contains(share.blocks) }
  claim every block: Block {
    if range.has(block) {
      any share in result { share.blocks.has(block) }
    }
  }

  claim every j in 0..result.size {
    every i in 0..j { result[i].blocks.end <= result[j].blocks.start }
  }

  // No entry is given a block that it doesn't have.
  claim every share in result {
    if share.entry is some(entry) {
      candidates.has(entry) and entry.blocks.contains(share.blocks)
    }
  }

  // Blocks go to nobody only if nobody has them.
  claim if is_by_start(candidates) {
    every share in result {
      if share.entry is none {
        every entry in candidates { not entry.blocks.overlaps(share.blocks) }
      }
    }
  }

  var shares = List<Share>(), holders = List<Entry>(), next = 0, at = range.start
  while at < range.end {
    // The claims hold already for the blocks ahead of `at`.
    invariant every share in shares { range.start <= share.blocks.start and share.blocks.end <= at }
    invariant every block: Block {
      if range.start <= block < at {
        any share in shares { share.blocks.has(block) }
      }
    }

    invariant every holder in holders { candidates.has(holder) }
    invariant every i in 0..next { candidates[i].blocks.start <= at }
    invariant every i in 0..next { candidates[i].blocks.end <= at or holders.has(candidates[i]) }
    invariant if is_by_start(candidates) {
      every share in shares {
        if share.entry is none {
          every entry in candidates { not entry.blocks.overlaps(share.blocks) }
        }
      }
    }

    while next < candidates.size and candidates[next].blocks.start <= at {
      invariant every i in 0..next { candidates[i].blocks.start <= at }

      holders.push(candidates[next])
      next += 1
    }

    holders.retain(entry => entry.blocks.has(at))
    rest = Blocks { start: at, end: range.end }
    entry: Entry? = holders.min_by(holder => preference(holder, rest))
    var end: Block = range.end
    if entry is some(chosen) {
      end = min(end, chosen.blocks.end)
    } else if next < candidates.size {
      end = min(end, candidates[next].blocks.start)
    }

    shares.push(Share { blocks: Blocks { start: at, end }, entry })
    at = end
  }

  shares
}

// The best guess among entries that hold the same block has the lowest key. It's one that is
// exactly what's left of the event, or else one that needn't be cut, and then the oldest.
fn preference(entry: Entry, rest: Blocks) -> (Bool, Bool, Bool, Int) {
  (entry.is_doubted, entry.blocks != rest, not rest.contains(entry.blocks), entry.line)
}
