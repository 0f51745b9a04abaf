#!/bin/sh
# Runs the retailer's load at full size, with and without saving and loading the table. The answer is
# the one that the table gave before it was tuned.
set -eu
stet build bench/retail.stet -o tmp/retail-test
for option in "" --reload; do
  answer=$(tmp/retail-test $option)
  echo "$answer"
  [ "$answer" = "9500000 orders, 1 layout, checksum 6684033092523211304" ]
done
