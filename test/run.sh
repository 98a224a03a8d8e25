#!/bin/sh
# Tests the output and exit codes of the built program, $PROGRAM. It runs in an empty folder.
set -eu

# Runs a command, saves what it prints in the files out and err, and checks its exit code.
expect_exit() {
  expected_code=$1
  shift
  code=0
  "$@" > out 2> err || code=$?
  if [ "$code" != "$expected_code" ]; then
    echo "$*: expected exit code $expected_code, but got $code: $(cat err)"
    exit 1
  fi
}

expect_text() {
  grep -qF -- "$2" "$1" || { echo "expected '$2' in $1, but got: $(cat "$1")"; exit 1; }
}

# Names that aren't UTF-8 or hold control characters, a pipe, and a link that leads in a circle.
mkdir odd
touch "odd/$(printf 'caf\351 1998.jpg')" "odd/$(printf 'two\nlines\033.jpg')"
mkfifo odd/pipe.jpg
ln -s . odd/loop
expect_exit 0 "$PROGRAM" odd
expect_text out '2 pictures: 1 on the timeline'
expect_text out 'caf\xe9 1998.jpg'
expect_text out 'two\x0alines\x1b.jpg'
expect_text out "loop is a link, and wasn't followed."
expect_exit 0 "$PROGRAM" --labels odd
[ "$(cut -f 2- out)" = "$(printf '%s\n' 'caf\xe9 1998.jpg' 'two\x0alines\x1b.jpg')" ]

mkdir empty
expect_exit 0 "$PROGRAM" --labels empty
[ ! -s err ]
[ ! -s out ]

# A file's day is the local one.
mkdir zones
touch -d '2009-06-14 20:00 UTC' zones/a.jpg
expect_exit 0 env TZ=JST-9 "$PROGRAM" zones
expect_text out '15 June 2009 (probably)'

# A file that was born here with its time only says how late it is, where the disk keeps births.
mkdir fresh
touch fresh/a.jpg
if [ "$(stat -c %W fresh/a.jpg)" != 0 ]; then
  expect_exit 0 "$PROGRAM" fresh
  expect_text out ' or earlier'
fi

# A survey changes nothing, not even when an empty picture was last read. cameras.py tries a full one.
before=$(stat -c '%x %y %z' zones/a.jpg; ls -A zones)
expect_exit 0 "$PROGRAM" zones
[ "$before" = "$(stat -c '%x %y %z' zones/a.jpg; ls -A zones)" ]

# Output that's lost on a full disk is an error.
to_full_disk() { "$PROGRAM" "$@" > /dev/full; }
expect_exit 3 to_full_disk zones
expect_text err 'the report is incomplete'
expect_exit 3 to_full_disk --labels zones
expect_text err 'the report is incomplete'

expect_exit 2 "$PROGRAM" missing
expect_text err 'no such file or folder'

expect_exit 0 "$PROGRAM" --help
expect_text out usage
