#!/bin/sh
set -eu
# Times trains of different lengths. It runs beside hosts.sh, so it builds in a folder of its own.

out=dist/timetables
sh hosts/cpp/build.sh $out hosts/cpp/timetables.cpp
$out/timetables
