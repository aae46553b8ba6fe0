#!/bin/sh
# Runs test/large.py on a game of 100,000 files and 2,000 mods, which takes over a minute. From the
# project's top: stet build && sh slow/largest.sh
set -eu

top=$PWD
work=$(mktemp -d)
trap 'rm -rf "$work"' EXIT
cd "$work"
PROGRAM=${PROGRAM:-$top/tmp/main} python3 "$top/test/large.py" 20
