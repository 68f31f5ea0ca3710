#!/bin/sh
# Builds the library for C, and runs the C programs against it. It runs in the package's folder.
set -eu

stet build --lib c hair.stet -o dist/c

compile() {
  source=$1
  shift
  cc -O2 -Wall -Wextra -Werror "$@" -iquote dist/c "$source" \
    dist/c/hair_rt.c dist/c/hair_try.c dist/c/libhair.a -pthread -o "dist/$(basename "$source" .c)"
}

# The sanitizers catch a result that's leaked, freed twice or read past its end.
compile hosts/c/tests.c -fsanitize=address,undefined -fno-sanitize-recover=all
dist/tests

compile hosts/c/studio.c -fsanitize=address,undefined -fno-sanitize-recover=all
dist/studio dist/swatches.svg > dist/studio.txt
diff hosts/c/studio.expected dist/studio.txt

# Callers copy the examples in README.md. This takes one's number, and the lines that it should print.
check_example() {
  awk -v wanted="$1" '/^```/ { inside = /^```c$/ && ++seen == wanted; next } inside' README.md > dist/example.c
  shift
  compile dist/example.c -fsanitize=address,undefined -fno-sanitize-recover=all
  dist/example > dist/example.txt
  printf '%s\n' "$@" | diff - dist/example.txt
}

check_example 1 'a band from 12 to 20 mm'
check_example 2 'formula 1 from 18 to 26 mm' '24 to 26 mm will be 61 off'

compile hosts/c/large.c
dist/large
