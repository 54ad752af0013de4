#!/bin/sh
# Builds the library for C++, and runs its tests, its demo and the README's example. It runs in the
# package's folder.
set -eu

stet build --lib c seamless.stet -o dist
cc -O2 -c dist/seamless_rt.c -o dist/seamless_rt.o
cc -O2 -c dist/seamless_try.c -o dist/seamless_try.o
ar rs dist/libseamless.a dist/seamless_rt.o dist/seamless_try.o

build() {
  c++ -std=c++20 -O2 -Wall -Wextra -Idist -Ihosts/cpp "$1" dist/libseamless.a -pthread \
    -o "dist/$(basename "$1" .cpp)"
}

for test in heal_test large_test; do
  build "hosts/cpp/$test.cpp"
  "dist/$test"
done

build hosts/cpp/demo.cpp
(cd dist && ./demo > demo.txt)
test "$(grep -c 'was healed' dist/demo.txt)" = 4
grep -q 'One call healed' dist/demo.txt

# Prints the README's first block of code in one language.
readme_block() {
  awk -v fence='```' -v language="$1" \
    'inside && $0 == fence { exit } inside { print } $0 == fence language { inside = 1 }' README.md
}

readme_block cpp > dist/clean.cpp
build dist/clean.cpp
dist/clean > dist/clean.txt
readme_block text | diff - dist/clean.txt
