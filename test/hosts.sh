#!/bin/sh
# Builds the library, and runs the C++ tests and the demo. It runs in the package's folder.
set -eu

stet build --lib c cuecaller.stet -o dist/c

checks="-O1 -fsanitize=address,undefined -fno-sanitize-recover=all"
cc $checks -c dist/c/cuecaller_rt.c -o dist/cuecaller_rt.o

# The generated types have hidden visibility, so the classes that hold them need it too.
compile() {
  c++ -std=c++20 $checks -Wall -Wextra -Werror -fvisibility=hidden -Idist/c \
    "hosts/cpp/$1.cpp" dist/cuecaller_rt.o dist/c/libcuecaller.a -pthread -o "dist/$1"
}

compile tests
dist/tests

compile rehearsal
dist/rehearsal | diff hosts/cpp/rehearsal.txt -
