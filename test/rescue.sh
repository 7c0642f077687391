#!/bin/sh
# Checks that $PROGRAM takes about as long with --rescue as without, on tables of 100,000 mounts.
set -eu

# Runs the program, saves its report in the file out, and prints the milliseconds that it took.
time_run() {
  start=$(date +%s%N)
  timeout 60 "$PROGRAM" "$@" > out || [ $? = 1 ]
  echo $((($(date +%s%N) - start) / 1000000))
}

# Gets /data/photos back from under the mounts that the awk statement $3 prints for each i. There
# have to be $1 steps, on $2 lines.
check() {
  awk 'function mount(place) { print "tmpfs " place " tmpfs rw 0 0" }
    BEGIN { mount("/data/photos"); for (i = 1; i < 100000; i++) { '"$3"' } }' > table
  plain=$(time_run table /data/photos)
  rescue=$(time_run --rescue table /data/photos)
  lines=$(grep -c ', whose files may be lost$' out || true)
  steps=$(tr -d , < out | awk '/ may be lost$/ { n += $7 == "times" ? $6 : 1 } END { print n }')
  if [ "$steps $lines" != "$1 $2" ] || [ "$rescue" -gt $((3 * plain + 1000)) ]; then
    echo "$3: $steps steps on $lines lines took $rescue ms, and the plain report $plain ms"
    exit 1
  fi
}

# One cover with all the rest inside it, and then a pile of covers that hide each other.
check 99999 99999 'mount(i == 1 ? "/data" : "/data/" i)'
check 99999 1 'mount("/data")'

# A script that keeps retrying 1,000 places, and one whose repeats can never share a line.
check 99999 1001 'mount(i == 1 ? "/data" : "/data/" i % 1000)'
check 99999 99999 'mount(i % 2 ? "/data" : "/data/cache")'

# Many covers, and many mounts that are inside none of them.
check 50000 1 'mount(i <= 50000 ? "/data" : "/database/" i)'

# The root comes last, so every other mount is moved.
check 99998 99998 'mount(i == 1 ? "/data" : i < 99999 ? "/data/" i : "/")'

# A disk under a pile of copies of one share.
awk 'BEGIN {
  print "/dev/sdb1 /data ext4 rw 0 0"
  for (i = 1; i < 100000; i++) print "nas:/data /data nfs4 rw 0 0"
}' > table
plain=$(time_run table /data)
rescue=$(time_run --rescue table /data)
if ! grep -q ', 99,999 times, ending with line 2$' out || [ "$rescue" -gt $((3 * plain + 1000)) ]; then
  echo "copies: took $rescue ms, and the plain report $plain ms, and ended: $(tail -n 4 out)"
  exit 1
fi
