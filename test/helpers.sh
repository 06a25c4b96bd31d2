# What the scripts share. Each runs the built program, $PROGRAM, in an empty folder of its own.
# This file has no #! line, so it isn't run as a test.
set -eu

# Packs, swarms and races need several workers, however few cores the machine has.
export STET_CORES=4

# Prints the last `report` up to its Work part. From there on, it depends on the threads' timing.
report_before_work() { sed '/^Work/,$d' report; }

# Usage: expect_report OPTION... < REPORT
# One worker has to print that very report, and four have to print the same before its Work part.
expect_report() {
  cat > expected
  "$PROGRAM" "$@" --workers 1 > report
  diff expected report

  report_before_work > expected
  "$PROGRAM" "$@" --workers 4 > report
  report_before_work | diff expected -
}

# Usage: expect_same_by_crews 'WORKERS...' OPTION...
# With each of those numbers of workers, and any stockpile, the report before its Work part has to
# be `expected`. A trace has to go to path.csv, and be expected.csv. This leaves the last `report`,
# which is from the roomiest stockpile.
expect_same_by_crews() {
  crews=$1
  shift
  for workers in $crews; do
    for stockpile in 0 1 16 100000; do
      # This allows more threads than there are cores, so that they're interrupted at odd moments.
      STET_CORES=256 "$PROGRAM" "$@" --workers "$workers" --stockpile "$stockpile" > report
      grep -q "by $workers workers" report
      report_before_work | diff expected -
      case "$*" in *--trace*) cmp expected.csv path.csv ;; esac
    done
  done
}

# Usage: expect_error CODE MESSAGE OPTION...
# The run has to exit with CODE, and print just "splice: MESSAGE" on standard error. Its standard
# output is the caller's. The message comes by a pipe, so that `ulimit -f` can't cut it short.
expect_error() {
  wanted=$(printf 'splice: %s\nexit %s' "$2" "$1")
  shift 2
  { found=$("$PROGRAM" "$@" 2>&1 >&9 || echo "exit $?"); } 9>&1
  [ "$found" = "$wanted" ] \
    || { printf 'splice %s\nwanted: %s\nfound: %s\n' "$*" "$wanted" "$found" >&2; exit 1; }
}

# Like expect_error, and the run has to print nothing on standard output.
expect_only_error() {
  expect_error "$@" > report
  diff /dev/null report
}
