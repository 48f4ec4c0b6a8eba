#!/bin/sh
set -eu
# Times trains of different lengths. It runs beside hosts.sh, so it has a build of its own.

out=dist/timetables
stet build --lib c trackbed.stet -o $out/c
(cd $out/c && cc -O2 -DSTET_HIDES_NOTHING -c trackbed_*.c && ar rs libtrackbed.a trackbed_*.o)
c++ -std=c++17 -O2 -Wall -Wextra -Werror -I$out/c hosts/cpp/timetables.cpp \
  $out/c/libtrackbed.a -pthread -o $out/timetables
$out/timetables
