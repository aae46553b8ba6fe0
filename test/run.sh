#!/bin/sh
# Tries the built program, $PROGRAM, on real folders. It runs in an empty folder.
set -eu

put() {
  mkdir -p "$(dirname "$1")"
  printf '%s' "$2" > "$1"
}

expect_text() {
  grep -qF -- "$2" "$1" || { echo "expected '$2' in $1, but got: $(cat "$1")"; exit 1; }
}

put clean/Data/sword plain
put clean/Movies/intro long
put clean/game.ini easy
put 'library/Sharp Swords/Data/sword' sharp
put library/Weapons/Data/sword rusty
put library/Weapons/Data/axe heavy
put library/Unused/Data/oak green

cp -R clean game
cp -R library/Weapons/. game
cp -R 'library/Sharp Swords/.' game
put game/game.ini hard
rm -r game/Movies

"$PROGRAM" preview game --clean clean --mods library > preview
expect_text preview '1  Weapons'
expect_text preview '2  Sharp Swords'
expect_text preview 'Sharp Swords overwrote Weapons in 1 file'
