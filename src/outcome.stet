// What is known of a request once it has finished, or once the trace has ended.
import ./blocks { Block, Blocks }
import ./journey { Journey, Timing }
import ./nanos { Nanos }
import ./spans { Span }
import ./trace { Kind }

// Why a request's times are a guess.
pub type Ambiguity =
  | same_blocks(rival_line: Int?)  // An event could mean other work that had some of its blocks.
  | completed_unsent(line: Int)    // Blocks that it had in the host completed with no error.
  | which_flush                    // It needed a flush, and more than one could have served it.

pub type Work = blocks(Kind, Blocks) | flush

// An error, the line that gave it, and whether the work that it completed was in the host.
pub data Failure { code: Int, line: Int, is_in_host: Bool = false }

pub data Facts {
  line: Int,  // The line that queued it.
  work: Work,
  process: Text,
  flushes_first: Bool = false,
  is_forced: Bool = false,
  is_merged: Bool = false,
  requeues: Int = 0,
  error: Failure? = none,
  ambiguity: Ambiguity? = none,
}

// Keeps the first reason, since later ones often just follow from it.
pub fn Facts.flag(edit self, ambiguity: Ambiguity) {
  if @ambiguity is none { @ambiguity = ambiguity }
}

pub fn Facts.involves_flush(self) -> Bool { @flushes_first or @is_forced }

// The times are those of the piece that completed last.
pub data Finished {
  facts: Facts,
  timing: Timing,
  requeued_sends: List<Span> = [],  // The stretches that make up its requeued time.
  pieces: Pieces? = none,
  full_by_finish: Nanos = 0,  // How long the queue had been full in all when it finished.
}

pub fn Finished.of(take facts: Facts, last: Journey, pieces: Pieces? = none) -> Finished {
  Finished {
    facts,
    timing: last.timing(),
    requeued_sends: last.requeued_sends.list(),
    pieces,
    full_by_finish: last.full_by_latest,
  }
}

// For a request that ended up in more than one piece.
pub data Pieces {
  count: Size,
  last: Blocks,
  slowest: Blocks,  // The one that was in the drive for longest, which needn't be the last.
  slowest_in_drive: Nanos,
}

// Some blocks that an event has moved, of a request that's forced or has a flush before it.
pub data Part {
  request: Int,
  start: Block,
  entry_line: Int,  // Their line in the pool that they've left. In the drive, that's their send's.
  flushes_first: Bool,
  is_forced: Bool,
}

// How many of a send's blocks have left the drive. The send is named by its line.
pub data Return { send: Int, blocks: Int }

// What one event has done.
pub data Progress {
  finished: List<Finished> = [],
  returns: List<Return> = [],
  parts_from_drive: List<Part> = [],
  parts_failed_in_host: List<Part> = [],
  is_guess: Bool = false,       // Some of its blocks were matched with a flagged request.
  is_from_drive: Bool = false,  // It's a completion, and doesn't just fail work in the host.
  is_unmatched: Bool = false,   // Some of what it names belongs to no request.
}

// The counts are of its blocks that haven't completed.
pub data Unfinished {
  facts: Facts,
  queued: Nanos,
  in_host: Int,
  in_drive: Int,
  lacks_only_end: Bool = false,  // It's forced, and its blocks or its first flush have completed.
}

// The lines that something is true of.
pub data Tally { count: Int = 0, first_line: Int? = none }

pub fn Tally.add(edit self, line: Int) {
  @count += 1
  @first_line = min(@first_line else line, line)
}
