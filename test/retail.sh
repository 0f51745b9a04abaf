#!/bin/sh
# Runs the retailer's load at full size. The answer is the one that the table gave before it was tuned.
set -eu
stet build bench/retail.stet -o tmp/retail-test
answer=$(tmp/retail-test)
echo "$answer"
[ "$answer" = "9500000 orders, 1 layout, checksum 6684033092523211304" ]
