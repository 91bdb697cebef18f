#!/bin/sh
# Builds the library for C++, and runs the C++ programs. It runs in the package's folder.
set -e

stet build --lib c outlines.stet -o dist/c
make -s -j4
dist/calls_test
