#!/bin/sh
# Tests what the studio does when it can't write. test/hosts.sh builds it, and then runs this.
set -eu

fail() {
  echo "$0: $*" >&2
  exit 1
}

status=0
complaint=$(dist/studio dist/written.svg 2>&1 > /dev/full) || status=$?
[ $status = 1 ] && [ -n "$complaint" ] || fail "a lost report gave exit $status, and said '$complaint'"
