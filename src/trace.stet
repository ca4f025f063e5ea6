// Reads the lines that blkparse prints by default, such as this one:
//
//     8,0    3    17    0.000024062    697    D    WS    223490 + 56    [fio]
//
// Those are the device, CPU, sequence number, time, process id, action, flags and details.
import ./blocks { Block, Blocks }
import ./nanos { Nanos }

pub data DeviceId { major: u32, minor: u32 }

pub fn DeviceId.label(self) -> Text { "{@major},{@minor}" }

// Work of one kind never merges with work of another, or completes it.
pub type Kind = read | write | discard | other

pub type Action =
  | queue(Blocks, process: Text)
  | split(front: Blocks)
  | send(Blocks)
  | requeue(Blocks)
  | complete(Blocks, error: Int)
  // A step that moves no block between the host and the drive. A merge is one of these: what was
  // merged shows in the range that's sent.
  | other

pub data Event { device: DeviceId, time: Nanos, pid: u32, kind: Kind, action: Action }

pub type Line = event(Event) | remark | unreadable

// How the lines of blkparse's own summary begin.
const remark_starts: List<Text> = [
  "#", "Input file ", "CPU", "Total (", "Reads ", "Read ", "PC Read", "IO unplugs:", "Throughput ",
  "Events (", "Skips:",
]

pub fn parse_line(line: [u8]) -> Line {
  text = line.trim()
  if parse_event(text) is some(parsed) { return parsed }
  if text.is_empty() or remark_starts.any(start => text.starts_with(start)) { return :remark }

  :unreadable
}

const blank = ascii_set(" \t")

// The part of a line that hasn't been read yet.
type Words { rest: [u8] }

// Returns an empty word at the end of the line.
fn Words.next(edit self) -> [u8] {
  text = @rest
  end = text.find_in(blank) else text.size
  @rest = text[text.skip(end, blank)..]
  text[..end]
}

fn parse_event(text: [u8]) -> Line? {
  var words = Words { rest: text }
  device = try parse_device(words.next())
  _cpu = try words.next().parse_digits(10)
  _sequence = try words.next().parse_digits(10)
  time = try nanos.parse(words.next())
  pid = try parse_u32(words.next())
  letter = words.next()
  if letter == "m" { return :remark }  // A scheduler's message, in free text.

  kind = try parse_kind(words.next())
  action = try parse_action(letter, words.rest)
  :event(Event { device, time, pid, kind, action })
}

fn parse_u32(word: [u8]) -> u32? { u32.of(try word.parse_digits(10)) }

fn parse_block(word: [u8]) -> Block? { Block.of(try word.parse_digits(10)) }

fn parse_device(word: [u8]) -> DeviceId? {
  (major, minor) = word.cut(',')
  DeviceId { major: try parse_u32(major), minor: try parse_u32(try minor) }
}

// The kind's letter comes first in the flags, unless an F for a flush is ahead of it.
fn parse_kind(flags: [u8]) -> Kind? {
  if flags == "F" or flags == "FF" { return :other }

  match try (flags.strip_prefix("F") else flags).first() {
    'R' => :read
    'W' => :write
    'D' => :discard
    'N' => :other
    else => none
  }
}

fn parse_action(letter: [u8], details: [u8]) -> Action? {
  match letter {
    ['Q'] | ['D'] | ['R'] | ['C'] => parse_move(letter[0], details)
    ['X'] => :split(try parse_split(details))
    ['A' | 'B' | 'F' | 'G' | 'I' | 'M' | 'P' | 'S' | 'T' | 'U'] | ['U', 'T'] => :other
    else => none
  }
}

// Parts "DETAILS [NOTE]". The note is a process's name or an error's number. It ends the line, so a
// line that was cut short has none.
fn cut_note(details: [u8]) -> ([u8], [u8])? {
  (before, rest) = details.cut('[')
  (before, try (try rest).strip_suffix("]"))
}

fn parse_move(letter: u8, details: [u8]) -> Action? {
  (place, note) = try cut_note(details)
  var words = Words { rest: place }
  first = words.next()
  sign = words.next()

  // A command without blocks has at most a number, and then its bytes in parentheses.
  if sign != "+" {
    if first.is_empty() or first.starts_with("(") { return :other }
    _ = try first.parse_digits(10)
    return if sign.is_empty() or sign.starts_with("(") { :other } else { none }
  }

  count = try parse_block(words.next())
  if count == 0 { return :other }

  start = try parse_block(first)
  range = Blocks { start, end: try start.checked_add(count) }
  match letter {
    'Q' => :queue(range, note.utf8_lossy())
    'D' => :send(range)
    'R' => :requeue(range)
    else => :complete(range, try note.to_int())
  }
}

// Reads "START / CUT", and returns the blocks ahead of the cut.
fn parse_split(details: [u8]) -> Blocks? {
  (place, _) = try cut_note(details)
  var words = Words { rest: place }
  start = try parse_block(words.next())
  if words.next() != "/" { return none }

  cut = try parse_block(words.next())
  if cut > start { return Blocks { start, end: cut } }

  // blkparse prints only the low 32 bits of the cut, which matters beyond 2 TiB.
  count = (cut - start).floor_mod(1 << 32)
  if cut >= 1 << 32 or count == 0 or count >= 1 << 31 { return none }

  Blocks { start, end: try start.checked_add(count) }
}
