// Times, in nanoseconds. A Duration counts microseconds, which is too coarse for a trace.

// A time on the trace's clock, or the length between two of them.
pub type Nanos = Int where 0 <= it

// A time on the trace's clock, and on one that runs only while a device's queue is full. What
// passes on that one between two stamps is the time full between them, however often the queue
// filled.
pub data Stamp { time: Nanos, full: Nanos = 0 }

// Neither clock goes backward, and the queue isn't full for longer than the time that passes.
pub fn Stamp.may_follow(self, earlier: Stamp) -> Bool {
  0 <= @full - earlier.full <= @time - earlier.time
}

pub fn is_slow(time: Nanos, threshold: Duration) -> Bool {
  claim result == (time >= threshold.micros() * 1000)

  time / 1000 >= threshold.micros()
}

// The warm-up is all that comes before `--from`.
pub type Phase = warm_up | measured

pub fn phase_at(time: Nanos, from: Duration) -> Phase {
  claim (result is :measured) == (time >= from.micros() * 1000)

  if time < of_duration(from) { :warm_up } else { :measured }
}

// A Duration can be longer than any time on a trace's clock.
pub fn of_duration(duration: Duration) -> i128 { i128(duration.micros()) * 1000 }

const per_second = 1_000_000_000

// Reads seconds with up to nine decimal places, as in "12.000345678".
pub fn parse(text: [u8]) -> Nanos? {
  (whole, some(fraction)) = text.cut('.') else return none
  if fraction.size > 9 { return none }

  seconds = try Nanos.of(try whole.parse_digits(10))
  part = try Nanos.of(try fraction.parse_digits(10))
  whole_nanos = try seconds.checked_mul(per_second)
  Nanos.of(try whole_nanos.checked_add(part * 10.pow(9 - fraction.size)))
}

// Written as a trace writes it, so that it can be searched for there.
pub fn as_seconds(time: i128) -> Text { "{time / per_second}.{Int(time % per_second).zero_pad(9)}" }

// Drops what's less than a microsecond.
pub fn as_millis(time: Nanos) -> Text { "{time / 1_000_000}.{(time / 1000 % 1000).zero_pad(3)}" }

expect as_seconds(12_000_345_678) == "12.000345678"
expect as_millis(12_045_999) == "12.045"
expect parse("12.000345678") == 12_000_345_678
expect parse("0.5") == 500_000_000
expect parse("9223372036.854775807") == Int.max_value()
expect parse(each("9223372036.854775808", "1", "1.", ".5", "-1.0", "1.0000000001")) is none
