#!/bin/sh
# Builds the library for C++, and runs the C++ tests, the demo and README.md's example. It runs in
# the package's folder.
set -eu

stet build --lib c gaze.stet -o dist/c

# The header hides its types, and gcc warns of a class that holds one unless that's hidden too.
compile() {
  c++ -std=c++20 -O2 -fvisibility=hidden -Wall -Wextra -Werror -Idist/c -Ihosts/cpp \
    "$1" dist/c/libgaze.a -pthread -o "dist/$(basename "$1" .cpp)"
}

readme_block() { sed -n '/^```'"$1"'$/,/^```$/p' README.md | sed '1d;$d'; }

compile hosts/cpp/tests.cpp
dist/tests

# menu_study.txt shows what the demo prints.
compile hosts/cpp/menu_study.cpp
dist/menu_study > dist/menu_study.txt
diff hosts/cpp/menu_study.txt dist/menu_study.txt

# Callers start from README.md's example, which has to print what README.md shows.
readme_block cpp > dist/example.cpp
compile dist/example.cpp
dist/example > dist/example.txt
readme_block text | diff - dist/example.txt
