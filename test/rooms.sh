#!/bin/sh
# Compares other rooms with the largest. Each search has a process of its own, for its peak memory.
set -eu

folder=$(mktemp -d)
trap 'rm -rf "$folder"' EXIT
stet build support/rooms.stet -o "$folder/rooms"

# Sets count, checksum, reads and peak, for this room and this many jobs.
measure() {
  "$folder/rooms" "$1" "$2" > "$folder/printed"
  echo "room $1: $(cat "$folder/printed")"
  read -r count checksum reads peak < "$folder/printed"
}

# A room above the largest gives the same jobs, in the same reads and within 1 MB of the memory.
measure 131072 9999999
[ "$count" -eq 2000000 ]
expected="$count $checksum $reads" largest_peak=$peak
for room in 301200 500000 926200; do
  measure $room 9999999
  [ "$count $checksum $reads" = "$expected" ]
  [ "$peak" -le $((largest_peak + 1000)) ]
  [ "$peak" -ge $((largest_peak - 1000)) ]
done

# A smaller room takes no more memory, however far the search goes.
for jobs in 20 50000 350000 9999999; do
  measure 131072 $jobs
  expected="$count $checksum" largest_peak=$peak
  for room in 94950 131071; do
    measure $room $jobs
    [ "$count $checksum" = "$expected" ]
    [ "$peak" -le $((largest_peak + 1000)) ]
  done
done
