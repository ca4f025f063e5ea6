// Some of a pool's entries, which are of a similar size.
import sorted { SortedMap }
import ./blocks { Block, Blocks }
import ./pool { Entry, has_blocks }

data Place { start: Int, end: Int, line: Int }

Place is Ordered

fn place_of(entry: Entry) -> Place {
  Place { start: entry.blocks.start, end: entry.blocks.end, line: entry.line }
}

// The place behind every entry that has these blocks.
fn past(start: Int, end: Int) -> Place { Place { start, end, line: Int.max_value() } }

pub type Shelf { entries: SortedMap<Place, Entry>, longest: Int }
  claim @entries.is_valid() and @longest >= 0
  claim every row in @entries.entries() {
    row.key == place_of(row.value) and row.value.blocks.count() <= @longest
  }

pub spec fn Shelf.has(self, entry: Entry) -> Bool { @entries.get(place_of(entry)) == entry }

pub fn Shelf.new() -> Shelf {
  claim every entry: Entry { not result.has(entry) }

  Shelf { entries: SortedMap.new(), longest: 0 }
}

pub fn Shelf.add(edit self, entry: Entry) {
  claim every other: Entry { @has(other) == ((old self).has(other) or other == entry) }

  @longest = max(@longest, entry.blocks.count())
  if @entries.put(place_of(entry), entry) is not none { panic("one line names a block only once") }
}

pub fn Shelf.remove(edit self, entry: Entry) {
  claim (old self).has(entry)
  claim every other: Entry { @has(other) == ((old self).has(other) and other != entry) }

  if @entries.remove(place_of(entry)) != entry { panic("only an entry that was found is removed") }
}

pub fn Shelf.get(self, blocks: Blocks, line: Int) -> Entry? {
  claim if result is some(entry) { @has(entry) }

  @entries.get(Place { start: blocks.start, end: blocks.end, line })
}

// What a search is for: the entries that start from `first_start` to `last_start`, and end after
// `block`.
pub data Search { first_start: Int = 0, last_start: Int, block: Block }

pub fn Search.overlapping(range: Blocks) -> Search {
  Search { last_start: range.end - 1, block: range.start }
}

pub spec fn Search.wants(self, entry: Entry) -> Bool {
  @first_start <= entry.blocks.start <= @last_start and entry.blocks.end > @block
}

// Returns the entry that starts first, of those that are wanted.
pub fn Shelf.first(self, search: Search) -> Entry? {
  claim if result is some(entry) { @has(entry) and search.wants(entry) }
  claim every entry: Entry {
    if @has(entry) and search.wants(entry) {
      result is some(first) and first.blocks.start <= entry.blocks.start
    }
  }

  @next(@opening(search), search)
}

// Adds the entries that are wanted. Of those with the very same blocks, it adds just the oldest.
pub fn Shelf.collect(self, search: Search, edit found: List<Entry>) {
  claim (old found).is_prefix_of(found)
  claim every entry in found[(old found).size..] { @has(entry) and search.wants(entry) }
  claim every entry: Entry {
    if @has(entry) and search.wants(entry) { has_blocks(found, entry.blocks) }
  }

  var after = @opening(search)
  while @next(after, search) is some(entry) {
    invariant every other: Entry {
      if @has(other) and search.wants(other) {
        after < place_of(other) or has_blocks(found, other.blocks)
      }
    }

    found.push(entry)
    after = past(entry.blocks.start, entry.blocks.end)
  }
}

// The place ahead of all that's wanted. Entries are in the order of their starts, and one that ends
// after `block` can't start more than `longest - 1` blocks before it. So a search looks back by
// that much, and one huge entry on a shelf of small ones would make it look through them all.
fn Shelf.opening(self, search: Search) -> Place {
  past(max(search.first_start, search.block - @longest + 1), search.block)
}

// A step to the next entry is far cheaper than a seek, but a seek can pass a whole pile.
const steps_per_seek = 32

// Returns the first entry after `place` that's wanted.
fn Shelf.next(self, place: Place, search: Search) -> Entry? {
  proved require search.first_start <= place.start
  claim if result is some(entry) { @has(entry) and search.wants(entry) }
  claim every entry: Entry {
    if @has(entry) and search.wants(entry) and place < place_of(entry) {
      result is some(first) and place_of(first) <= place_of(entry)
    }
  }

  if @entries.is_empty() or place.start > search.last_start { return none }

  var after = place
  loop {
    invariant place.start <= after.start
    invariant every row in @entries.entries() {
      if search.wants(row.value) and place < row.key { after < row.key }
    }

    var steps = 0
    for next in @entries.iter().greater_than(after) {
      invariant place.start <= after.start and _rest.is_valid() and not _rest.is_reversed()
      invariant every row in _rest.entries() {
        @entries.entries().has(row) and place.start <= row.key.start
      }

      invariant every row in @entries.entries() {
        if search.wants(row.value) and place < row.key {
          after < row.key and _rest.entries().has(row)
        }
      }

      if next.key.start > search.last_start { return none }
      if next.key.end > search.block { return next.value }

      after = past(next.key.start, search.block)
      steps += 1
      if steps == steps_per_seek { break }
    }

    if steps < steps_per_seek { return none }
  }
}
