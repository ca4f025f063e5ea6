# Helpers for the scripts that run long traces through the built program, $PROGRAM.
. "$(dirname "$0")/expect.sh"

# Pipes what an awk program prints into the tool. `event` prints a line at `now`, in microseconds,
# that ends with `error`. It's for device 8,0, and `event_on` is for any. Any other arguments are the
# tool's.
analyze() {
  events=$1
  shift
  awk 'function event(text) { event_on("8,0", text) }
  function event_on(device, text) {
    printf "%s 0 0 %d.%06d000 7 %s [%d]\n", device, now / 1000000, now % 1000000, text, error
  }
  BEGIN { '"$events"' }' | timeout 60 "$PROGRAM" "$@" > out
}
