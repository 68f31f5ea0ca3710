#!/bin/sh
# Builds the library for C, and runs the C programs against it. It runs in the package's folder.
set -eu

stet build --lib c hair.stet -o dist/c

compile() {
  source=$1
  shift
  cc -O2 -Wall -Wextra -Werror "$@" -iquote dist/c "$source" \
    dist/c/hair_rt.c dist/c/hair_try.c dist/c/libhair.a -pthread -o "dist/$(basename "$source" .c)"
}

# The sanitizers catch a result that's leaked, freed twice or read past its end.
compile hosts/c/tests.c -fsanitize=address,undefined -fno-sanitize-recover=all
dist/tests

compile hosts/c/studio.c -fsanitize=address,undefined -fno-sanitize-recover=all
dist/studio dist/swatches.svg > dist/studio.txt
diff hosts/c/studio.expected dist/studio.txt

# Callers copy the example in README.md.
sed -n '/^```c$/,/^```$/p' README.md | sed '1d;$d' > dist/example.c
compile dist/example.c -fsanitize=address,undefined -fno-sanitize-recover=all
dist/example > dist/example.txt
echo 'a band from 12 to 20 mm' | diff - dist/example.txt

compile hosts/c/large.c
dist/large
