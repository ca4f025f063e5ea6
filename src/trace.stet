// Reads the lines that blkparse prints by default, such as this one:
//
//     8,0    3    17    0.000024062    697    D    WS    223490 + 56    [fio]
//
// Those are the device, CPU, sequence number, time, process id, action, flags and details.
import ./blocks { Block, Blocks }
import ./nanos { Nanos }

pub data DeviceId { major: u32, minor: u32 }

pub fn DeviceId.label(self) -> Text { "{@major},{@minor}" }

// Work of one kind never merges with work of another, or completes it.
pub type Kind = read | write | discard | other

pub type Action =
  | queue(Blocks, process: Text)
  | split(front: Blocks)
  | send(Blocks)
  | requeue(Blocks)
  | complete(Blocks, error: Int)
  | queue_flush(process: Text)
  | send_flush
  | requeue_flush
  | complete_flush(error: Int)
  | end_write(start: Block, error: Int)  // A write is over, along with the flushes around it.
  | set_up                               // The host has got a structure ready to carry the work.
  | merge                                // What was merged shows in the range that's sent.
  // Any other step that moves no block between the host and the drive.
  | other

pub data Event {
  device: DeviceId,
  time: Nanos,
  pid: u32,
  kind: Kind,
  flushes_first: Bool = false,  // The drive's cache has to be flushed before this is written.
  is_forced: Bool = false,      // It has to reach the medium, and not just the cache (FUA).
  action: Action,
}

pub type Line = event(Event) | remark | unreadable

// How the lines of blkparse's own summary begin.
const remark_starts: List<Text> = [
  "#", "Input file ", "CPU", "Total (", "Reads ", "Read ", "PC Read", "IO unplugs:", "Throughput ",
  "Events (", "Skips:", "Trace started at ",
]

pub fn parse_line(line: [u8]) -> Line {
  text = line.trim()
  if parse_event(text) is some(parsed) { return parsed }
  if text.is_empty() or remark_starts.any(start => text.starts_with(start)) { return :remark }

  :unreadable
}

const blank = ascii_set(" \t")

// The part of a line that hasn't been read yet.
type Words { rest: [u8] }

// Returns an empty word at the end of the line.
fn Words.next(edit self) -> [u8] {
  text = @rest
  end = text.find_in(blank) else text.size
  @rest = text[text.skip(end, blank)..]
  text[..end]
}

// Reads the words between a line's device and its action, and returns the time and the process id.
fn Words.next_stamp(edit self) -> (Nanos, u32)? {
  _cpu = try @next().parse_digits(10)
  _sequence = try @next().to_int()
  time = try nanos.parse(@next())
  (time, try parse_u32(@next()))
}

// Whether another line begins in the rest of this one, as it does if this one was cut short.
fn runs_on(rest: [u8]) -> Bool {
  var unread = rest
  while unread.cut(',').1 is some(after_major) {
    var words = Words { rest: after_major.cut(',').0 }
    if parse_u32(words.next()) is not none and words.next_stamp() is not none { return true }
    unread = after_major
  }

  false
}

fn parse_event(text: [u8]) -> Line? {
  var words = Words { rest: text }
  device = try parse_device(words.next())
  (time, pid) = try words.next_stamp()
  if runs_on(words.rest) { return none }

  letter = words.next()
  if letter == "m" { return :remark }  // A scheduler's message, in free text.

  flags = words.next()
  kind = try parse_kind(flags)
  flushes_first = flags.starts_with("F")
  is_forced = flags != "FF" and flags[1..].has('F')  // In FF, the second is the kind.
  action = try parse_action(letter, kind, flushes_first, words.rest)
  :event(Event { device, time, pid, kind, flushes_first, is_forced, action })
}

fn parse_u32(word: [u8]) -> u32? { u32.of(try word.parse_digits(10)) }

fn parse_block(word: [u8]) -> Block? { Block.of(try word.parse_digits(10)) }

fn parse_device(word: [u8]) -> DeviceId? {
  (major, minor) = word.cut(',')
  DeviceId { major: try parse_u32(major), minor: try parse_u32(try minor) }
}

// The kind's letter comes first in the flags, unless an F for a flush is ahead of it.
fn parse_kind(flags: [u8]) -> Kind? {
  if flags == "F" or flags == "FF" { return :other }

  match try (flags.strip_prefix("F") else flags).first() {
    'R' => :read
    'W' => :write
    'D' => :discard
    'N' => :other
    else => none
  }
}

fn parse_action(letter: [u8], kind: Kind, has_flush: Bool, details: [u8]) -> Action? {
  match letter {
    ['Q'] | ['D'] | ['R'] | ['C'] => parse_move(letter[0], kind, has_flush, details)
    ['X'] => :split(try parse_split(details))
    ['G'] => :set_up
    ['F' | 'M'] => :merge
    ['A' | 'B' | 'I' | 'P' | 'S' | 'T' | 'U'] | ['U', 'T'] => :other
    else => none
  }
}

// Parts "DETAILS [NOTE]". The note is a process's name or an error's number. It ends the line, so a
// line that was cut short has none.
fn cut_note(details: [u8]) -> ([u8], [u8])? {
  (before, rest) = details.cut('[')
  (before, try (try rest).strip_suffix("]"))
}

fn parse_move(letter: u8, kind: Kind, has_flush: Bool, details: [u8]) -> Action? {
  (place, note) = try cut_note(details)
  match (try parse_place(place), letter) {
    (:blocks(range), 'Q') => :queue(range, note.utf8_lossy())
    (:blocks(range), 'D') => :send(range)
    (:blocks(range), 'R') => :requeue(range)
    (:blocks(range), _) => :complete(range, try note.to_int())
    (:no_blocks(_), 'Q') if has_flush => :queue_flush(note.utf8_lossy())
    (:no_blocks(_), 'D') if has_flush => :send_flush
    (:no_blocks(_), 'R') if has_flush => :requeue_flush
    (:no_blocks(_), _) if has_flush => :complete_flush(try note.to_int())
    (:no_blocks(some(start)), 'C') if kind is :write => :end_write(start, try note.to_int())
    (:no_blocks(_), _) => :other
  }
}

type Place = blocks(Blocks) | no_blocks(start: Block?)

fn parse_place(text: [u8]) -> Place? {
  var words = Words { rest: text }
  first = words.next()
  if first.is_empty() or first.starts_with("(") { return :no_blocks(none) }

  // A command without blocks has at most a number, and then its bytes in parentheses. That number
  // can be too large for a block's.
  if not first.all(byte => byte.is_digit()) { return none }
  sign = words.next()
  if sign.is_empty() or sign.starts_with("(") { return :no_blocks(parse_block(first)) }
  if sign != "+" { return none }

  count = try parse_block(words.next())
  if count == 0 { return :no_blocks(parse_block(first)) }

  start = try parse_block(first)
  :blocks(Blocks { start, end: try start.checked_add(count) })
}

// Reads "START / CUT", and returns the blocks ahead of the cut.
fn parse_split(details: [u8]) -> Blocks? {
  (place, _) = try cut_note(details)
  var words = Words { rest: place }
  start = try parse_block(words.next())
  if words.next() != "/" { return none }

  cut = try parse_block(words.next())
  if cut > start { return Blocks { start, end: cut } }

  // blkparse prints only the low 32 bits of the cut, which matters beyond 2 TiB.
  count = (cut - start).floor_mod(1 << 32)
  if cut >= 1 << 32 or count == 0 or count >= 1 << 31 { return none }

  Blocks { start, end: try start.checked_add(count) }
}
