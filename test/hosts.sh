#!/bin/sh
# Builds the library for C, and runs the C programs against it. It runs in the package's folder.
set -eu

stet build --lib c hair.stet -o dist/c

compile() {
  name=$1
  shift
  cc -O2 -Wall -Wextra -Werror "$@" -iquote dist/c "hosts/c/$name.c" \
    dist/c/hair_rt.c dist/c/hair_try.c dist/c/libhair.a -pthread -o "dist/$name"
}

# The sanitizers catch a result that's leaked, freed twice or read past its end.
compile tests -fsanitize=address,undefined -fno-sanitize-recover=all
dist/tests

compile studio -fsanitize=address,undefined -fno-sanitize-recover=all
dist/studio dist/swatches.svg > dist/studio.txt
diff hosts/c/studio.expected dist/studio.txt

compile large
dist/large
