#!/bin/sh
# Compares two swept tables, on a system that says how much memory a process has.
set -eu
if [ ! -r /proc/self/statm ]; then
  echo "there's no /proc/self/statm" >"$SKIP_FILE"
  exit 0
fi

stet build test/support/swept.stet -o tmp/swept
tmp/swept
tmp/swept --load
rm tmp/plain.rows tmp/written.rows
