#!/bin/sh
# Tests that the studio exits 0 only if it wrote all of its report and its swatches, and that otherwise
# it names what it lost and exits 1. Its usage is tested last. test/hosts.sh builds it, draws
# dist/swatches.svg and runs this.
set -eu

# A write fails where these would have ended the process.
trap '' PIPE XFSZ

wrong=0

# Takes what the studio should say that it lost, which may be nothing, and a command that runs it.
expect_lost() {
  status=0
  complaint=$(eval "$2" 2>&1) || status=$?
  named=$(printf '%s' "$complaint" | cut -d : -f 1 | paste -s -d +)
  if [ "$named" != "$1" ] || [ $status != $((${#1} > 0)) ]; then
    echo "$0: with buffer $buffer, '$2' gave exit $status, and said '$complaint'" >&2
    wrong=1
  fi
}

studio() { stdbuf -o"$buffer" dist/studio "$1"; }

# Descriptor 4 is a pipe that nobody reads.
rm -f dist/pipe
mkfifo dist/pipe
exec 3<> dist/pipe 4> dist/pipe 3<&-

report='standard output'
svg=dist/written.svg

# With a full buffer the last flush fails. By the line or with none, only earlier writes do.
for buffer in 4096 L 0; do
  for redirection in '> /dev/full' '>&-' '1< /dev/null' '>&4'; do
    expect_lost "$report" "studio $svg $redirection"
  done
  expect_lost /dev/full 'studio /dev/full > /dev/null'
  expect_lost dist/missing/a.svg 'studio dist/missing/a.svg > /dev/null'
  expect_lost "/dev/full+$report" 'studio /dev/full > /dev/full'

  # The disk fills partway through one output, or has just enough room for it. A block is 512 bytes.
  needed=$((($(wc -c < hosts/c/studio.expected) + 511) / 512))
  for blocks in $(seq 0 $((needed - 1))); do
    expect_lost "$report" "ulimit -f $blocks; studio /dev/null > dist/written.txt"
  done
  expect_lost '' "ulimit -f $needed; studio /dev/null > dist/written.txt"
  cmp hosts/c/studio.expected dist/written.txt

  needed=$((($(wc -c < dist/swatches.svg) + 511) / 512))
  for blocks in 0 1 $((needed / 2)) $((needed - 1)); do
    expect_lost $svg "ulimit -f $blocks; studio $svg > /dev/null"
  done
  expect_lost '' "ulimit -f $needed; studio $svg > /dev/null"
  cmp dist/swatches.svg $svg
done

# With no argument or with two, it prints just its usage, exits 2 and leaves its folder empty.
rm -rf dist/empty
mkdir dist/empty
for arguments in '' 'a.svg b.svg'; do
  status=0
  (cd dist/empty && ../studio $arguments) > dist/written.txt 2> dist/usage.txt || status=$?
  echo 'usage: studio SWATCHES.svg' | diff - dist/usage.txt
  if [ $status != 2 ] || [ -s dist/written.txt ] || [ -n "$(ls -A dist/empty)" ]; then
    echo "$0: 'studio $arguments' gave exit $status, or wrote something" >&2
    wrong=1
  fi
done

exit $wrong
