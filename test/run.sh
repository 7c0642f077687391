#!/bin/sh
# Tests the output and exit codes of the built program, $PROGRAM. It runs in an empty folder.
set -eu

# Runs a command, saves what it prints in the files out and err, and checks its exit code.
expect_exit() {
  expected_code=$1
  shift
  code=0
  "$@" > out 2> err || code=$?
  if [ "$code" != "$expected_code" ]; then
    echo "$*: expected exit code $expected_code, but got $code: $(cat err)"
    exit 1
  fi
}

expect_text() {
  grep -qF -- "$2" "$1" || { echo "expected '$2' in $1, but got: $(cat "$1")"; exit 1; }
}

printf '%s\n' 'a /data/x ext4 rw 0 0' 'b /database xfs rw 0 0' 'c /data xfs rw 0 0' > table
expect_exit 1 "$PROGRAM" table
expect_text out 'covered higher up by /data (c, xfs, line 3)'
expect_text out 'Verdict: 1 of 3 mounts hidden.'

expect_exit 1 "$PROGRAM" table /data/x/file
expect_text out 'reaches /data (c, xfs, line 3)'

# The program may only read TABLE, wherever that stands among the arguments.
expect_exit 1 "$PROGRAM" --rescue table /data/x/file
expect_text out 'To get back /data/x (a, ext4, line 1), unmount in this order:'
expect_exit 1 "$PROGRAM" table /data/x/file --rescue
expect_text out 'To get back /data/x (a, ext4, line 1), unmount in this order:'

# A path needn't be UTF-8.
printf 'a /caf\351 ext4 rw 0 0\n' > latin1
expect_exit 0 "$PROGRAM" latin1 "$(printf '/caf\351/menu')"
expect_text out "reaches \$'/caf\\351' (a, ext4, line 1)"

# The copy stops in the middle of /database.
head -c 29 table > cut
expect_exit 3 "$PROGRAM" - < cut
expect_text out 'Verdict: INCOMPLETE. 0 of 1 mount hidden'

expect_exit 2 "$PROGRAM" missing
expect_text err 'no such file or folder'

# A report that was lost mustn't pass for a verdict.
expect_exit 2 sh -c '"$PROGRAM" latin1 > /dev/full'
expect_text err 'buried-mounts: '

expect_exit 0 "$PROGRAM" --help
expect_text out usage
expect_text out --rescue
expect_text out "A table can't show busy mounts or propagation"
