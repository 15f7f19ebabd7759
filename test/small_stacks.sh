#!/bin/sh
# JavaScript and Wasm have much less stack than a native program, so the depth tests run there too.
set -e
for build in --js --wasm; do
  stet test "$build" --only "in any build"
done
