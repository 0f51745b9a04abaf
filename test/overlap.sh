#!/bin/sh
# Runs README.md's saving example many times at once.
set -eu
. test/support/shop.sh

new_shop saving
example 2 >src/main.stet
allow_files
stet build
program=$PWD/tmp/main

cd "$(mktemp -d "$scratch/XXXXXX")"
printed=$(for _ in $(seq 20); do "$program" & done; wait)
expect_same "$(echo "$printed" | sort -n -k 3)" "$(seq -f 'Saved order %g' 0 19)"
expect_same "$("$program")" "Saved order 20"

# Runs are killed at drawn moments. Each order that was reported has its own id, the file has it,
# and the next run isn't kept waiting.
cd "$(mktemp -d "$scratch/XXXXXX")"
for round in $(seq 20); do
  delays=$(awk -v seed="$round" 'BEGIN { srand(seed); while (n++ < 10) print 0.001 + rand() / 30 }')
  for delay in $delays; do
    timeout -s KILL "$delay" "$program" >>reported &
    timeout 60 "$program" >>reported &
  done 2>/dev/null
  wait

  last=$(timeout 60 "$program")
  echo "$last" >>reported
  expect_same "$(sort reported | uniq -d)" ""
  expect_same "$(sort -n -k 3 reported | tail -n 1)" "$last"
done
