// A pool for each kind of work, in the host and in the drive.
import ./blocks { Blocks }
import ./journey { Stage }
import ./pool { Entry, Pool, Share }
import ./trace { Kind }

pub data PoolId { kind: Kind, stage: Stage }

pub type Pools { by_id: Map<PoolId, Pool> }

pub fn Pools.new() -> Pools { Pools { by_id: Map() } }

pub fn Pools.add(edit self, into: PoolId, entry: Entry) {
  @by_id.get_or_insert_by(into, () => Pool.new()).add(entry)
}

pub fn Pools.remove(edit self, from: PoolId, entry: Entry) { @by_id[from].remove(entry) }

pub fn Pools.overlapping(self, place: PoolId, range: Blocks) -> List<Entry> {
  if @by_id.get(place) is some(entries) { entries.overlapping(range) } else { [] }
}

pub fn Pools.share_out(self, place: PoolId, range: Blocks) -> List<Share> {
  pool.share_out(range, @overlapping(place, range))
}
