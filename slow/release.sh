#!/bin/sh
# Releases callers' programs, which takes a minute or two for each: `slow/release.sh`.
#
# A caller's release proves the package's claims again, for just the code that it runs, and without
# proofs/found/. So it can fail though every proof passes here. Run this after any change to them.
set -eu
. test/support/shop.sh

new_shop first
example 1 >src/main.stet
stet release
expect_same "$(out/main)" "$(printf '19\n1300')"

new_shop saving
example 2 >src/main.stet
stet needs src/main.stet --fix >/dev/null
stet release
expect_same "$(out/main)" "Saved order 0"
expect_same "$(out/main)" "Saved order 1"

echo "Every caller was released."
