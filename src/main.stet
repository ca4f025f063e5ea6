// blkstall [FILE]
//
// Reads a block trace, and reports where its slow requests spent their time.
import cli
import io
import system
import ./analysis { Analysis, OutOfOrder }
import ./report
import ./settings { Settings }
import ./slots { Depth }

type Time = Duration where it >= 0s, "can't be negative"

// Explains the slow requests in the output of blkparse.
data Options {
  file: cli.FileOrDash?,  // the trace, or else standard input
  slow: Time = 10ms,      // a request is slow if it takes this long
  from: Time?,            // leave out the warm-up, which ends at this time on the trace's clock
  depth: Depth?,          // each device can hold this many sends
  stalls: Size = 10,      // show this many of each device's stalls
  rows: Size = 10,        // show this many requests, pauses or flushes in each list
}

Options is cli.Cli { file as "FILE" }

const bad_trace: u8 = 1
const read_failed: u8 = 2
const write_failed: u8 = 3

fn analyze(options: Options) -> Analysis {
  Options { slow, from, depth, stalls, rows, file: _ } = options
  var result = Analysis.new(Settings { slow, from, depth, stalls, rows })
  input = io.reader_or_stdin(options.file?.path())
  input.each_line(line => result.add_line(line))
  result
}

// Prints the message on standard error, and returns the code.
fn complain(exit_code: u8, message: Str) -> u8 {
  io.report(exit_code, "blkstall: {system.unquoted_line(message)}")
}

fn main() -> u8 {
  options = cli.read<Options>("blkstall") catch e { return cli.report(e) }
  found = analyze(options) catch e {
    return match e {
      io.Error(error) => complain(read_failed, "{error}")
      OutOfOrder(event) => complain(
        bad_trace,
        "line {event.line}: time goes backward; sort the trace with: LC_ALL=C sort -s -n -k4,4",
      )
    }
  }

  if found.devices.is_empty() {
    return complain(bad_trace, "no events; expected the text that blkparse prints")
  }

  text = report.render(found)
  io.with_stdout(add => add(text)) catch e {
    return complain(write_failed, "the report is incomplete: {e}")
  }

  if options.from is not none {
    for id, device in found.devices {
      warnings = report.warm_up_warnings(id, device) else continue
      io.print_error("blkstall: {warnings}")
    }
  }

  first = found.unreadable.first_line else return 0
  skipped = found.unreadable.count.with_noun("unreadable line", "unreadable lines")
  complain(bad_trace, "skipped {skipped}, the first at line {first}, so the report may be wrong")
}
