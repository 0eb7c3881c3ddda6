#!/bin/sh
# Builds the library for C++, and runs the C++ tests and the demo. It runs in the package's folder.
set -eu

stet build --lib c gaze.stet -o dist/c

# The header hides its types, and gcc warns of a class that holds one unless that's hidden too.
compile() {
  c++ -std=c++20 -O2 -fvisibility=hidden -Wall -Wextra -Werror -Idist/c \
    "hosts/cpp/$1.cpp" dist/c/libgaze.a -pthread -o "dist/$1"
}

compile tests
dist/tests

# README.md shows what the demo prints.
compile menu_study
dist/menu_study > dist/menu_study.txt
sed -n '/^```text$/,/^```$/p' README.md | sed '1d;$d' | diff - dist/menu_study.txt
