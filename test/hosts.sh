#!/bin/sh
# Builds the library for C++, and runs the C++ programs against it.
set -e

stet build --lib c rotation.stet -o dist/c
make -s -j4 -f hosts/cpp/Makefile \
  dist/tests dist/console dist/busy_hub dist/large_day dist/long_chain
dist/tests
dist/console > dist/console.out
diff hosts/cpp/console.expected dist/console.out
dist/busy_hub
dist/large_day
dist/long_chain
