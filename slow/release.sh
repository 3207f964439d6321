#!/bin/sh
# Makes README.md's release from a clean checkout of HEAD, with joining open and then by invitation.
# Each runs all of the proofs and tests. To try only one, pass true or false.
set -eu
project=$(cd "$(dirname "$0")/.." && pwd)
checkouts=$(mktemp -d)
trap 'rm -rf "$checkouts"' EXIT

for anyone_may_join in ${1:-true false}; do
  git clone --quiet "$project" "$checkouts/$anyone_may_join"
  cd "$checkouts/$anyone_may_join"
  echo "pub const anyone_may_join = $anyone_may_join" > share/joining.stet
  stet release --verify --target x86_64-linux-gnu
  test -x out/main
done
