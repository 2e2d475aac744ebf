#!/bin/sh
# Builds the library and its C++ callers, and runs them. It starts in the project's folder.
set -eu

stet build --lib c savemerge.stet -o dist/test/c
make -s -j4 -f hosts/cpp/Makefile LIB=dist/test/c OUT=dist/test/cpp CXXFLAGS='-O1 -Wall -Wextra -Werror'

dist/test/cpp/example > dist/test/example.txt
diff hosts/cpp/example.txt dist/test/example.txt

# README.md's program has to print what README.md shows.
readme_block() { sed -n '/^```'"$1"'$/,/^```$/p' README.md | grep -v '^```'; }
readme_block cpp > dist/test/server.cpp
c++ -std=c++20 -Ihosts/cpp -Idist/test/c dist/test/server.cpp dist/test/cpp/savemerge*.o \
  dist/test/c/libsavemerge.a -pthread -o dist/test/server
dist/test/server > dist/test/server.txt
readme_block text | diff - dist/test/server.txt

dist/test/cpp/tests
dist/test/cpp/bad_values
dist/test/cpp/memory
dist/test/cpp/scale 100000
