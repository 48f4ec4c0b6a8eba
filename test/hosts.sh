#!/bin/sh
set -eu
# Builds the library, and runs its callers in C++. It starts in the package's folder.

stet build --lib c trackbed.stet -o dist/c
(cd dist/c && cc -O2 -DSTET_HIDES_NOTHING -c trackbed_*.c && ar rs libtrackbed.a trackbed_*.o)

compile() {
  c++ -std=c++17 -O2 -Wall -Wextra -Werror -Idist/c "hosts/cpp/$1.cpp" \
    dist/c/libtrackbed.a -pthread -o "dist/$1"
}

compile tests
dist/tests

compile planner
dist/planner > dist/planner.txt
grep -q "on day 30 lasts" dist/planner.txt
grep -q "60 km/h over sleepers 95 to 145" dist/planner.txt
tail -n 1 dist/planner.txt | grep -q "at full speed on 1460 days of 1460"

compile main_line
dist/main_line 10 2
dist/main_line 10 1 500
dist/main_line 10 1 0 500
dist/main_line 10 1 500 500
