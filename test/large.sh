#!/bin/sh
# Runs the built program, $PROGRAM, on tables that would stall a replay that took quadratic time.
set -eu

expect_verdict() {
  code=0
  timeout 30 "$PROGRAM" "$1" > out || code=$?
  if [ "$code" != 1 ] || [ "$(tail -n 1 out)" != "Verdict: $2 mounts hidden." ]; then
    echo "$1: exit code $code, and: $(tail -n 1 out)"
    exit 1
  fi
}

# Twice the kernel's default limit on mounts. /srv/1 hides what's in it, and not /srv/10 or /srv/11.
awk 'BEGIN {
  for (i = 0; i < 200000; i++) print "overlay /srv/" (i % 100) "/" i " overlay rw 0 0"
  print "/dev/sdb1 /srv/1 xfs rw 0 0"
}' > many
expect_verdict many '2,000 of 200,001'

# Two lines of a megabyte each, at the same place, which is 500,000 names deep.
awk 'BEGIN {
  for (line = 0; line < 2; line++) {
    printf "tmpfs "
    for (i = 0; i < 500000; i++) printf "/a"
    print " tmpfs rw 0 0"
  }
  for (i = 0; i < 100; i++) print "tmpfs /b" i " tmpfs rw 0 0"
}' > deep
expect_verdict deep '1 of 102'
