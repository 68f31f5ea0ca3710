#!/bin/sh
# Builds the library for C, and runs the C programs against it. It runs in the package's folder.
set -eu

stet build --lib c hair.stet -o dist/c

# The sanitizers catch a result that's leaked, freed twice or read past its end.
compile() {
  cc -O1 -Wall -Wextra -Werror -fsanitize=address,undefined -fno-sanitize-recover=all \
    -iquote dist/c "hosts/c/$1.c" dist/c/hair_rt.c dist/c/hair_try.c dist/c/libhair.a \
    -pthread -o "dist/$1"
}

compile tests
dist/tests

compile studio
dist/studio dist/swatches.svg > dist/studio.txt
diff hosts/c/studio.expected dist/studio.txt
