// A pool for each kind of work, in the host and in the drive.
import ./blocks { Block, Blocks }
import ./journey { Stage }
import ./pool { Entry, Pool, Share }
import ./sends { NamedSend }
import ./shelf { Search }
import ./trace { Kind }

pub data PoolId { kind: Kind, stage: Stage }

pub type Pools { by_id: Map<PoolId, Pool> }

pub spec fn Pools.has(self, place: PoolId, entry: Entry) -> Bool {
  opaque

  @by_id.get(place) is some(entries) and entries.has(entry)
}

pub fn Pools.new() -> Pools {
  claim every place: PoolId {
    every entry: Entry { not result.has(place, entry) }
  }

  Pools { by_id: Map() }
}

pub fn Pools.add(edit self, into: PoolId, entry: Entry) {
  claim every place: PoolId {
    every other: Entry {
      @has(place, other) == ((old self).has(place, other) or (place == into and other == entry))
    }
  }

  @by_id.get_or_insert_by(into, () => Pool.new()).add(entry)
}

pub fn Pools.remove(edit self, from: PoolId, entry: Entry) {
  claim (old self).has(from, entry)
  claim every place: PoolId {
    every other: Entry {
      @has(place, other) == ((old self).has(place, other) and (place != from or other != entry))
    }
  }

  @by_id[from].remove(entry)
}

// In a deep pile this is slow, and `rivals` isn't.
pub fn Pools.overlapping(self, place: PoolId, range: Blocks) -> List<Entry> {
  claim every entry in result { @has(place, entry) and entry.blocks.overlaps(range) }
  claim pool.is_by_start(result)
  claim every entry: Entry {
    if @has(place, entry) and entry.blocks.overlaps(range) { pool.has_blocks(result, entry.blocks) }
  }

  entries = @by_id.get(place) else return []
  entries.find(Search.overlapping(range), with_doubted: true)
}

pub fn Pools.rivals(self, place: PoolId, range: Blocks) -> List<Entry> {
  claim every entry in result { @has(place, entry) and entry.blocks.overlaps(range) }

  // A rival is left out only if it has a block in common with one that isn't.
  claim every entry: Entry {
    if @has(place, entry) and entry.blocks.overlaps(range) {
      pool.any_overlaps(result, entry.blocks)
    }
  }

  if @by_id.get(place) is some(entries) { entries.rivals(range) } else { [] }
}

pub fn Pools.entry_to_split(self, place: PoolId, front: Blocks) -> Entry? {
  (try @by_id.get(place)).entry_to_split(front)
}

// Says whose each block of an event's range is. If the range is all that a send has left, pass that
// as `named`, and it gets every share. Otherwise the shares are a guess wherever entries overlap.
pub fn Pools.share_out(
  self,
  place: PoolId,
  range: Blocks,
  named: NamedSend? = none,
) -> List<Share> {
  // Each of the range's blocks is in exactly one share.
  claim every share in result { range.contains(share.blocks) }
  claim every block: Block {
    if range.has(block) {
      any share in result { share.blocks.has(block) }
    }
  }

  claim every j in 0..result.size {
    every i in 0..j { result[i].blocks.end <= result[j].blocks.start }
  }

  // It goes to an entry that has it, if there is one.
  claim every share in result {
    if share.entry is some(entry) { @has(place, entry) and entry.blocks.contains(share.blocks) }
  }

  claim every share in result {
    every entry: Entry {
      if share.entry is none and @has(place, entry) { not entry.blocks.overlaps(share.blocks) }
    }
  }

  entries = @by_id.get(place) else return pool.divide_among(range, [])
  if named is some(send) {
    entries.shares_of_send(range, send)
  } else {
    entries.guess_shares(range)
  }
}
