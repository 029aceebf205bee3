# Helpers for the scripts in test/ and slow/. It has no #! line, so that it isn't run as a test.

# Runs the built program. A script may redefine this, to give the checks below a time limit.
tilings() { "$PROGRAM" "$@"; }

# Shortens a command line, and any long number or picture in it, to fit in a message.
label() { printf ' %.20s' "$@" | cut -c 2-70; }

# Takes the total, and the arguments of `total`.
expect_total() {
  expected=$1
  shift
  actual=$(tilings total "$@") || return
  [ "$actual" = "$expected" ] || { echo "$*: expected $expected, but got $actual"; return 1; }
}

# Takes the output's checksum, and a command line.
expect_checksum() {
  expected=$1
  shift
  # A pipe hides the exit code, so a failure adds a line, which spoils the checksum.
  actual=$({ tilings "$@" || echo failed; } | cksum | cut -d ' ' -f 1)
  [ "$actual" = "$expected" ] || {
    echo "$(label "$@"): it failed, or its output has changed"
    return 1
  }
}
