#!/bin/sh
set -eu
# Usage: build.sh FOLDER CALLER.cpp...
# Builds the library into FOLDER, and each caller beside it. It starts in the package's folder.

out=$1
shift

stet build --lib c trackbed.stet -o "$out"
(cd "$out" && cc -O2 -DSTET_HIDES_NOTHING -c trackbed_*.c && ar rs libtrackbed.a trackbed_*.o)

for caller in "$@"; do
  c++ -std=c++17 -O2 -Wall -Wextra -Werror -I"$out" -Ihosts/cpp "$caller" \
    "$out/libtrackbed.a" -pthread -o "$out/$(basename "$caller" .cpp)"
done
