// Keeps a bound on how much work may still be waiting for a flush.
//
// A flush serves at least one of those that asked, but the rest may have just missed it, and then a
// later flush is theirs. Only their ends show that they were served.

pub type Askers {
  pub readonly at_most: Size = 0,
  ends_to_come: Size = 0,    // Those of flush requests, and any that look the same.
  has_unseen: Bool = false,  // One may ask with nothing in the trace to show when.
  abandoned: Size = 0,       // Flushes that are out for writes that may have failed since.
}

pub fn Askers.new() -> Askers { Askers {} }

pub fn Askers.add(edit self) { @at_most += 1 }

// Adds forced flush requests that are being flagged. Any flush may be such a request's first, so it
// may ask for its second at any time, and the ends can no longer show how many are waiting.
pub fn Askers.add_unseen(edit self, count: Size) {
  @at_most += count
  if count > 0 { @has_unseen = true }
}

// The flush may be for work from before the trace.
pub fn Askers.serve_one(edit self) { @at_most = max(@at_most - 1, 0) }

pub fn Askers.expect_end(edit self) { @ends_to_come += 1 }

// Returns false if none was to come.
pub fn Askers.take_end(edit self) -> Bool {
  if @ends_to_come == 0 { return false }

  @ends_to_come -= 1
  true
}

// A write has failed in the host, and any of `candidates` flushes may have been sent for it.
pub fn Askers.abandon_one(edit self, candidates: Size) {
  if @abandoned < candidates { @abandoned += 1 }
}

// A flush has completed, which leaves `still_out` of them.
pub fn Askers.limit_abandoned(edit self, still_out: Size) {
  @abandoned = min(@abandoned, still_out)
}

// Call this when no write can be waiting for a flush. It never counts fewer than `known`.
pub fn Askers.recount(edit self, known: Size) {
  if not @has_unseen {
    @at_most = min(@at_most, max(@ends_to_come + @abandoned, known))
  }
}
