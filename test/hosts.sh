#!/bin/sh
# Builds the library and its C++ callers, and runs them. It starts in the project's folder.
set -eu

stet build --lib c savemerge.stet -o dist/test/c
make -s -j4 -f hosts/cpp/Makefile LIB=dist/test/c OUT=dist/test/cpp CXXFLAGS='-O1 -Wall -Wextra -Werror'

dist/test/cpp/example > dist/test/example.txt
diff hosts/cpp/example.txt dist/test/example.txt

dist/test/cpp/tests
dist/test/cpp/bad_values
dist/test/cpp/memory
dist/test/cpp/scale 100000
