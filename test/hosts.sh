#!/bin/sh
# Builds the library for C++, and runs its tests and its demo. It runs in the package's folder.
set -eu

stet build --lib c seamless.stet -o dist
cc -O2 -c dist/seamless_rt.c -o dist/seamless_rt.o
cc -O2 -c dist/seamless_try.c -o dist/seamless_try.o
ar rs dist/libseamless.a dist/seamless_rt.o dist/seamless_try.o

build() {
  c++ -std=c++20 -O2 -Wall -Wextra -Idist "$1" dist/libseamless.a -pthread -o "dist/$(basename "$1" .cpp)"
}

for test in heal_test large_test; do
  build "hosts/cpp/$test.cpp"
  "dist/$test"
done

build hosts/cpp/demo.cpp
cd dist
./demo > demo.txt
test "$(grep -c 'was healed' demo.txt)" = 4
grep -q 'One call healed' demo.txt
