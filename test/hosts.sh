#!/bin/sh
set -eu
# Builds the library, and runs its callers in C++. It starts in the package's folder.

out=dist/hosts

# Prints README.md's first block of code in a language.
first_block() {
  sed -n '/^```'"$1"'$/,/^```$/ { /^```$/q; /^```/!p; }' README.md
}

mkdir -p $out
first_block cpp > $out/example.cpp
sh hosts/cpp/build.sh $out $out/example.cpp hosts/cpp/tests.cpp hosts/cpp/planner.cpp \
  hosts/cpp/main_line.cpp

$out/tests

$out/example > $out/example.txt
first_block text | diff - $out/example.txt

$out/planner > $out/planner.txt
grep -q "on day 30 lasts" $out/planner.txt
grep -q "60 km/h over sleepers 95 to 145" $out/planner.txt
tail -n 1 $out/planner.txt | grep -q "at full speed on 1460 days of 1460"

$out/main_line 10 2
$out/main_line 10 1 500
$out/main_line 10 1 0 500
$out/main_line 10 1 500 500
