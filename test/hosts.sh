#!/bin/sh
# Builds the library for C, and runs the C programs against it. It runs in the package's folder.
set -eu

stet build --lib c hair.stet -o dist/c

compile() {
  source=$1
  shift
  cc -O2 -Wall -Wextra -Werror "$@" -iquote dist/c "$source" \
    dist/c/hair_rt.c dist/c/hair_try.c dist/c/libhair.a -pthread -o "dist/$(basename "$source" .c)"
}

# The sanitizers catch a result that's leaked, freed twice or read past its end.
compile hosts/c/tests.c -fsanitize=address,undefined -fno-sanitize-recover=all
dist/tests

compile hosts/c/studio.c -fsanitize=address,undefined -fno-sanitize-recover=all
dist/studio dist/swatches.svg > dist/studio.txt
diff hosts/c/studio.expected dist/studio.txt

# This sets the studio's buffering with stdbuf, which doesn't work under the sanitizers.
compile hosts/c/studio.c
sh hosts/c/outputs.sh

# Callers copy the examples in README.md. This prints the one under a heading.
example() {
  awk -v wanted="## $1" '/^## / { heading = $0 } /^```/ { inside = /^```c$/ && heading == wanted; next } inside' README.md
}

# This takes an example's heading, and the lines that it should print.
check_example() {
  example "$1" > dist/example.c
  shift
  compile dist/example.c -fsanitize=address,undefined -fno-sanitize-recover=all
  dist/example > dist/example.txt
  printf '%s\n' "$@" | diff - dist/example.txt
}

check_example 'Call it' 'a band from 12 to 20 mm'
check_example 'Planning a correction' 'formula 1 from 18 to 26 mm' '24 to 26 mm will be 61 off'

# A call that runs out of memory leaks what it held, so this one can't look for leaks.
example 'When a call stops' > dist/remake.h
compile hosts/c/out_of_memory.c -iquote dist -fsanitize=address,undefined -fno-sanitize-recover=all
ASAN_OPTIONS=detect_leaks=0 dist/out_of_memory

compile hosts/c/large.c
dist/large
