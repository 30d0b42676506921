#!/bin/sh
# Runs README.md's example game through the built program, $PROGRAM, and checks that it prints just
# what's shown there.
set -eu

project=$(cd "$(dirname "$0")/.." && pwd)

mkdir tmp examples
ln -s "$PROGRAM" tmp/main
cp "$project/examples/season.json" examples

awk '/^```/ { inside = $0 == "```console"; next } inside' "$project/README.md" > shown
[ -s shown ]

sed -n 's/^\$ //p' shown | while read -r command; do
  echo "\$ $command"
  sh -c "$command"
done > printed

diff shown printed
