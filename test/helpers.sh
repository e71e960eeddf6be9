# What the scripts in this folder share. With no #! line, it isn't run as a test itself.

fail() {
  printf '%s\n' "$1"
  exit 1
}

# Takes the checksum of a report, and then the arguments with which $PROGRAM has to print it. It
# leaves the report in the file report.
expect_report() {
  expected=$1
  shift
  "$PROGRAM" "$@" > report
  [ "$(cksum < report | cut -d ' ' -f 1)" = "$expected" ] \
    || fail "$* gave a different report: $(cat report)"
}
