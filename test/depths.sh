#!/bin/sh
# Checks that the time that $PROGRAM takes goes by the size of a table, and not by its mix of depths.
set -eu

# Runs on 6,000 mounts, 36 MB in all, and prints the milliseconds that it took. Line i, from 0, is
# as many names deep as the awk expression $1 says. No mount holds another.
time_depths() {
  awk 'BEGIN {
    for (i = 0; i < 6000; i++) path = path "/a"
    for (i = 0; i < 6000; i++) printf "tmpfs %s/%05d tmpfs rw 0 0\n", substr(path, 1, 2 * ('"$1"')), i
  }' > table
  start=$(date +%s%N)
  timeout 60 "$PROGRAM" table > out
  grep -qx 'Verdict: 0 of 6,000 mounts hidden.' out
  echo $((($(date +%s%N) - start) / 1000000))
}

even=$(time_depths 3000)

# Falling, rising, shuffled, and half of them deep with the rest at every lesser depth.
for depths in '6000 - i' 'i' 'i * 2477 % 6000' 'i < 3000 ? 4500 : i - 3000'; do
  mixed=$(time_depths "$depths")
  if [ "$mixed" -gt $((4 * even + 1000)) ]; then
    echo "depths of $depths took $mixed ms, and an even depth $even ms"
    exit 1
  fi
done
