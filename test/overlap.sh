#!/bin/sh
# Runs README.md's saving example many times at once.
set -eu
. test/support/shop.sh

new_shop saving
example 2 >src/main.stet
stet needs src/main.stet --fix >/dev/null
stet build
program=$PWD/tmp/main

cd "$(mktemp -d "$scratch/XXXXXX")"
printed=$(for _ in $(seq 20); do "$program" & done; wait)
expect_same "$(echo "$printed" | sort -n -k 3)" "$(seq -f 'Saved order %g' 0 19)"
expect_same "$("$program")" "Saved order 20"
