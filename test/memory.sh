#!/bin/sh
# Checks the memory of large tables, each in a process of its own.
set -eu
stet build test/support/saving_peak.stet -o tmp/saving-peak
tmp/saving-peak
for seed in $(seq 10); do tmp/saving-peak "$seed"; done
