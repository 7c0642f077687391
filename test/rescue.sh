#!/bin/sh
# Checks that $PROGRAM takes about as long with --rescue as without, on tables of 100,000 mounts.
set -eu

# Runs the program, saves its report in the file out, and prints the milliseconds that it took.
time_run() {
  start=$(date +%s%N)
  timeout 60 "$PROGRAM" "$@" > out || [ $? = 1 ]
  echo $((($(date +%s%N) - start) / 1000000))
}

# Gets a disk on $1 back from under the mounts that the awk statement $2 prints for each i. That has
# to be about as quick as a plain run, and leaves its report in the file out.
rescue() {
  awk 'function mount(place) { print "tmpfs " place " tmpfs rw 0 0" }
    BEGIN { print "/dev/sdb1 '"$1"' ext4 rw 0 0"; for (i = 1; i < 100000; i++) { '"$2"' } }' > table
  plain_time=$(time_run table "$1")
  rescue_time=$(time_run --rescue table "$1")
  if [ "$rescue_time" -gt $((3 * plain_time + 1000)) ]; then
    echo "$2: the rescue took $rescue_time ms, and the plain report $plain_time ms"
    exit 1
  fi
}

# Rescues /data/photos from the tmpfs mounts that $3 prints. There have to be $1 steps, on $2 lines.
check() {
  rescue /data/photos "$3"
  lines=$(grep -c ', whose files may be lost$' out || true)
  steps=$(tr -d , < out | awk '/ may be lost$/ { n += $7 == "times" ? $6 : 1 } END { print n }')
  if [ "$steps $lines" != "$1 $2" ]; then
    echo "$3: $steps steps on $lines lines"
    exit 1
  fi
}

# One cover with all the rest inside it, and then a pile of covers that hide each other.
check 99999 99999 'mount(i == 1 ? "/data" : "/data/" i)'
check 99999 1 'mount("/data")'

# A script that keeps retrying 1,000 places, and one whose repeats can never share a line.
check 99999 1001 'mount(i == 1 ? "/data" : "/data/" i % 1000)'
check 99999 99999 'mount(i % 2 ? "/data" : "/data/cache")'

# Many covers, and many mounts that are inside none of them.
check 50000 1 'mount(i <= 50000 ? "/data" : "/database/" i)'

# The root comes last, so every other mount is moved.
check 99998 99998 'mount(i == 1 ? "/data" : i < 99999 ? "/data/" i : "/")'

# A disk under a pile of copies of one share.
rescue /data 'print "nas:/data /data nfs4 rw 0 0"'
grep -q ', 99,999 times, ending with line 2$' out || { echo "copies: $(tail -n 4 out)"; exit 1; }
