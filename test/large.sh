#!/bin/sh
# Runs the built program, $PROGRAM, on tables that would stall a replay that took quadratic time.
set -eu

expect_verdict() {
  code=0
  timeout 30 "$PROGRAM" "$1" > out || code=$?
  if [ "$code" != 1 ] || [ "$(tail -n 1 out)" != "Verdict: $2 mounts hidden." ]; then
    echo "$1: exit code $code, and: $(tail -n 1 out)"
    exit 1
  fi
}

# Twice the kernel's default limit on mounts. /srv/1 hides what's in it, and not /srv/10 or /srv/11.
awk 'BEGIN {
  for (i = 0; i < 200000; i++) print "overlay /srv/" (i % 100) "/" i " overlay rw 0 0"
  print "/dev/sdb1 /srv/1 xfs rw 0 0"
}' > many
expect_verdict many '2,000 of 200,001'

# Two lines of a megabyte each, at the same place, which is 500,000 names deep.
awk 'BEGIN {
  for (line = 0; line < 2; line++) {
    printf "tmpfs "
    for (i = 0; i < 500000; i++) printf "/a"
    print " tmpfs rw 0 0"
  }
  for (i = 0; i < 100; i++) print "tmpfs /b" i " tmpfs rw 0 0"
}' > deep
expect_verdict deep '1 of 102'

# Every other line is cut short. No warning and no hidden mount may be left off the report.
awk 'BEGIN {
  for (i = 0; i < 100000; i++) print "tmpfs /srv/" i " tmpfs rw 0 0\ntmpfs /srv"
  print "/dev/sdb1 /srv xfs rw 0 0"
}' > damaged
code=0
timeout 30 "$PROGRAM" damaged > out || code=$?
warnings=$(grep -c '^Warning: line [0-9]*[02468] ends at its mount point' out || true)
blamed=$(grep -c '^  covered higher up by /srv (/dev/sdb1, xfs, line 200001)$' out || true)
if [ "$code $warnings $blamed" != '3 100000 100000' ]; then
  echo "damaged: exit code $code, $warnings warnings and $blamed mounts blamed on the last line"
  exit 1
fi

# One mount with a source of 20,000 bytes hides 5,000. The report mustn't repeat that for each.
awk 'BEGIN {
  for (i = 0; i < 5000; i++) print "tmpfs /srv/" i " tmpfs rw 0 0"
  for (i = 0; i < 20000; i++) printf "s"
  print " /srv tmpfs rw 0 0"
}' > wide
expect_verdict wide '5,000 of 5,001'
if [ "$(wc -c < out)" -gt 1000000 ]; then
  echo "wide: a table of $(wc -c < wide) bytes gave a report of $(wc -c < out)"
  exit 1
fi
