// Ranges of blocks, which are all that a trace has to identify work by.

pub type Block = Int where 0 <= it

// The blocks from `start` up to, but not including, `end`.
pub data Blocks { start: Block, end: Block } where start < end

pub fn Blocks.count(self) -> Int { @end - @start }

pub fn Blocks.has(self, block: Int) -> Bool { @start <= block < @end }

pub fn Blocks.overlaps(self, other: Blocks) -> Bool { @start < other.end and other.start < @end }

pub fn Blocks.contains(self, other: Blocks) -> Bool { @start <= other.start and other.end <= @end }

// Written as a trace writes it, so that it can be searched for there.
pub fn Blocks.label(self) -> Text { "{@start} + {@count()}" }
