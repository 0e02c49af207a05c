#!/bin/sh
# Releases an app for every number of places that a Decimal can have. It takes a few minutes, so run
# it by hand, from the project's top, after changing fixed_point.stet or the toolchain.
set -eu

failures=
for places in $(seq 0 18); do
  test/release_with_places.sh "$places" || failures="$failures $places"
done

if [ -n "$failures" ]; then
  echo "These places failed:$failures" >&2
  exit 1
fi
