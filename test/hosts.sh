#!/bin/sh
# Builds the library for C++, and runs its tests and its demo. It runs in the package's folder.
set -eu

stet build --lib c seamless.stet -o dist
cc -O2 -c dist/seamless_rt.c -o dist/seamless_rt.o
cc -O2 -c dist/seamless_try.c -o dist/seamless_try.o
ar rs dist/libseamless.a dist/seamless_rt.o dist/seamless_try.o

c++ -std=c++20 -O2 -Wall -Wextra -Idist hosts/cpp/heal_test.cpp dist/libseamless.a -pthread -o dist/heal_test
dist/heal_test

c++ -std=c++20 -O2 -Wall -Wextra -Idist hosts/cpp/demo.cpp dist/libseamless.a -pthread -o dist/demo
cd dist
./demo > demo.txt
test "$(grep -c 'was healed' demo.txt)" = 4
grep -q 'One call healed' demo.txt
