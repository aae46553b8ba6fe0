#!/bin/sh
# Tries the built program, $PROGRAM, on real folders. It runs in an empty folder.
set -eu

put() {
  mkdir -p "$(dirname "$1")"
  printf '%s' "$2" > "$1"
}

expect_text() {
  grep -qF -- "$2" "$1" || { echo "expected '$2' in $1, but got: $(cat "$1")"; exit 1; }
}

put clean/Data/sword plain
put clean/Movies/intro long
put clean/game.ini easy
put 'library/Sharp Swords/Data/sword' sharp
put disk/weapons/Data/sword rusty
put disk/weapons/Data/axe heavy
ln -s "$PWD/disk/weapons" library/Weapons
ln -s Loop library/Loop
put library/Unused/Data/oak green

cp -R clean game
cp -R library/Weapons/. game
cp -R 'library/Sharp Swords/.' game
put game/game.ini hard
rm -r game/Movies
mkdir game/Screenshots
ln -s /nowhere/saves game/Saves
chmod +x game/Data/axe

# Names with a line break, or that aren't UTF-8, are added, deleted and given to a mod.
odd=$(printf 'caf\351\nx')
put "clean/old $odd" gone
put "game/new $odd" mine
put "library/mod $odd/$odd" theirs
put "game/$odd" theirs

# A link to a folder is listed, even by an absolute path, and under such a name.
ln -s "$PWD/disk" game/Mods
ln -s "$PWD/disk" "library/mod $odd/$odd link"

"$PROGRAM" preview game --clean clean --mods library > preview
grep -A1 '^Links that' preview > links_listed
expect_text links_listed '  Mods'
expect_text preview ' link  (in mod caf'
expect_text preview '1  Weapons'
expect_text preview '2  Sharp Swords'
expect_text preview 'Sharp Swords overwrote Weapons in 1 file'

"$PROGRAM" apply game --clean clean --mods library --to layers > applied
diff -r clean layers/clean
diff -r disk/weapons layers/mods/Weapons
test ! -L layers/mods/Weapons
test ! -e layers/mods/Unused

"$PROGRAM" rebuild layers --to again > rebuilt
diff -r --no-dereference game again
test -x again/Data/axe
for written in layers again; do
  test "$(ls -ld "$written" | cut -c 1-10)" = drwx------
done

# A mod with such a name can be left out.
"$PROGRAM" apply game --clean clean --mods library --leave-out "mod $odd" --to fewer > applied
test ! -e "fewer/mods/mod $odd"
cmp "game/$odd" "fewer/personal/$odd"

# There can be more linked mods than the program may have files open.
mkdir none many links
for n in $(seq 300); do
  put "disk/$n/file$n" "$n"
  put "many/file$n" "$n"
  ln -s "../disk/$n" "links/$n"
done
(ulimit -n 200 && "$PROGRAM" apply many --clean none --mods links --to linked > applied)
diff -r links linked/mods
