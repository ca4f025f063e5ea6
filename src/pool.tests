import random

fn entry_at(start: Block, end: Block, line: Int) -> Entry {
  Entry { blocks: Blocks { start, end }, owner: none, line }
}

fn pool_of(entries: [Entry]) -> Pool {
  var pool = Pool.new()
  for entry in entries { pool.add(entry) }
  pool
}

// Returns each share's start and end, and its entry's line.
fn shares_of(start: Block, end: Block, entries: [Entry]) -> List<(Int, Int, Int?)> {
  pool_of(entries)
    .guess_shares(Blocks { start, end })
    .map(share => (Int(share.blocks.start), Int(share.blocks.end), share.entry?.line))
}

test "a merged range is shared out, and a gap belongs to nobody" {
  expect shares_of(4, 30, [entry_at(16, 24, 1), entry_at(0, 8, 2), entry_at(8, 12, 3)])
    == [(4, 8, 2), (8, 12, 3), (12, 16, none), (16, 24, 1), (24, 30, none)]
}

test "an exact fit is preferred, then a whole piece, then the oldest" {
  entries = [entry_at(0, 32, 1), entry_at(0, 8, 2), entry_at(0, 8, 3), entry_at(0, 16, 4)]
  expect shares_of(0, 16, entries) == [(0, 16, 4)]
  expect shares_of(0, 12, entries) == [(0, 8, 2), (8, 12, 1)]
}

test "a doubted entry goes last" {
  doubted = Entry { ..entry_at(0, 8, 1), is_doubted: true }
  expect shares_of(0, 8, [doubted, entry_at(0, 8, 2)]) == [(0, 8, 2)]
  expect shares_of(0, 8, [doubted]) == [(0, 8, 1)]
}

type Small = Int where 0 <= it <= 40

test "a search finds what a look at every entry finds" (
  ranges: List<(Small, Small)>,
  start: Small,
  extra: Small,
) {
  entries =
    List.filled_by(ranges.size, i => entry_at(ranges[i].0, ranges[i].0 + ranges[i].1 + 1, i))
  range = Blocks { start, end: start + extra + 1 }
  expected = entries.filter(entry => {
    is_first = not entries.any(other => other.blocks == entry.blocks and other.line < entry.line)
    is_first and entry.blocks.start <= start + extra and entry.blocks.end > start
  })

  found = pool_of(entries).find(Search.overlapping(range), with_doubted: true)
  expect found.sorted_by(entry => entry.line) == expected

  for share in divide_among(range, found) {
    expect (share.entry is none) == not entries.any(entry => entry.blocks.overlaps(share.blocks))
  }
}

// From a few entries to a deep pile, on few enough blocks that many start together.
fn any_entries(edit rng: random.Rng) -> List<Entry> {
  longest = 1 + rng.below(20)
  List.filled_by(rng.below(1 << rng.below(10)), line => {
    start = rng.below(30)
    Entry { ..entry_at(start, start + 1 + rng.below(longest), line), is_doubted: rng.below(3) == 0 }
  })
}

test "however deep a pile is, the answers are those of a look at every entry" {
  for seed in 0..2000 {
    var rng = random.new(seed)
    entries = any_entries(edit rng)
    start = rng.below(45)
    range = Blocks { start, end: start + 1 + rng.below(20) }
    pile = pool_of(entries)
    all = entries.filter(entry => entry.blocks.overlaps(range)).sorted_by(each => each.blocks.start)
    expect pile.guess_shares(range) == divide_among(range, all)
    expect pile.entry_to_split(range)
      == all
        .filter(entry => entry.blocks.start <= start and range.end < entry.blocks.end)
        .min_by(entry => (entry.is_doubted, entry.blocks.start != start, entry.line))

    rivals = pile.rivals(range)
    expect rivals.first()?.blocks.start == all.first()?.blocks.start
    expect rivals.all(rival => all.has(rival))
    expect all.all(entry => rivals.any(rival => rival.blocks.overlaps(entry.blocks)))
  }
}
