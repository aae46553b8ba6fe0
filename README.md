# untangle

You've spent years copying mods straight over a game. Given a clean copy of the game and a library
of unpacked mods, `untangle` compares contents to work out which mods you installed, which overwrote
which, and what you changed yourself. It never changes any of those folders.

Build it with `stet release -o out/untangle`, and put `out` on your PATH.

## Using it

The library has one folder for each unpacked mod. A link to such a folder will do. That mod has the
link's name, and is written as a real folder.

    untangle preview game --clean clean --mods library --anywhere            # show the plan
    untangle apply game --clean clean --mods library --anywhere --to layers  # write it to a new folder
    untangle rebuild layers --to again                                       # again/ equals game/

`--anywhere` finds mods wherever they were copied. Without it, each mod has to be laid out as it would
be copied onto the game's top folder. `--all` shows long lists whole.

A preview looks like this:

    Scanned folder: 3 files, 14 B
    Clean game: 3 files, 13 B

    Installed mods, the earliest first:
      #  Mod           In place  Overwritten  Changed  Missing  Recognized by
      1  Weapons              1            1        0        0  Data/axe.dds
      2  Sharp Swords         1            0        0        0  Data/sword.dds
      Where the files don't decide the order, it goes by name.

    Where these mods were copied:
      Weapons: ./ to Data/
      Sharp Swords: Sharp v2/ to ./

    Evidence for that order:
      Sharp Swords overwrote Weapons in 1 file
          Data/sword.dds

    No trace of these mods:
      Trees

    Last layer, of unexplained changes: 1 file, 4 B
      Edited:
        game.ini
      Deleted:
        Movies/

Where no order explains the files, the preview shows each contradiction, with the mods and files in
it and the side that was overruled. It also lists mods that can't be told apart, such as two copies
of one mod. Take the spare out of the library to have the other recognized.

One stray file, such as a licence or your backup of an old version, can get a mod called installed,
with its other files shown as deleted. If you know better, leave it out:

    untangle preview game --clean clean --mods library --leave-out "Big Cities" --leave-out "Trees v1"

That works for `apply` too, with or without `--anywhere`. Spell each name just as the library has it,
or it's refused. The mod then gets no layer, and is listed under "Left out, as you asked". The game's
files that only it explained go to the last layer. It still shares its files with other mods, so
leaving out one of two copies doesn't get the other recognized.

With `--anywhere`, a mod may be meant for `Data`, be wrapped in a folder, or have option folders. It's
installed if the game has a file with the name and bytes of one of its own, which no other mod has,
nor the clean game. The folders of it that were copied make its layer, and the rest is left out. The
files can't always settle where a mod went, so it's a guess, by the rules in NOTES.md. It has limits:
- One stray file can get a mod called installed. The rest of that file's folder in the mod is then
  shown as deleted, unless you name the mod with `--leave-out`.
- A file that was renamed isn't found, and goes to the last layer.

`apply` writes this:

| In `layers/` | |
|-|-|
| `clean/` | the clean game, whose names may be respelled |
| `mods/NAME/` | each detected mod, whole, or with `--anywhere` its layer, ready to copy onto the game's top |
| `personal/` | the last layer: files that nothing else explains |
| `layers.json` | `order`, the mods with the earliest first, and `deleted`, the paths that the last layer removes |
| `report.txt` | the preview, with nothing shortened |

To lay them by hand, copy `clean/`, copy each mod over it in order, remove what's in `deleted`, and
copy `personal/` over that. Each copy has to replace what's in its way, even a folder or a link.
`rebuild` does the same. To try the game without a mod, take it out of `order` first.

A name in the clean game or in a mod that differs from your game's only in case is written as your
game has it, and the preview says so. So lay the layers over `clean/`, and not over your own copy.

Only the links at the library's top are followed. If the game's `Data` is a link, what it leads to
isn't scanned, and isn't in the layers. The preview lists each link that's in place of one of the
clean game's folders, and reports that folder's files as deleted.

It exits with 0 on success, even if there are contradictions, with 1 if something couldn't be read or
written, and with 2 for a wrong command line.

## How far it's checked

Files count as the same when their sizes and SHA-256 digests are.

**Proved,** from the folders as they were scanned to the list of what's to be saved:
- Laying the respelled clean game, the mods in the plan's order and the last layer gives exactly the
  scanned folder, deletions included.
- A mod is in the order just when it isn't left out, and has a file in the game that the clean game
  doesn't have at that path, and that no other mod has under that name in any folder, whatever the
  case. With `--anywhere`, the mod can have that file in any folder, and the clean game mustn't have
  it in any. An empty file counts only where the clean game has a file that isn't empty. No mod is
  there twice. That's with all names matched to the game's, and among the mods that were scanned,
  even those that are linked or left out.
- `apply` saves only if each name that's left out is one of the mods that were found in the library,
  and then hands over no `mods/NAME` folder for it.
- With `--anywhere`, each file in a mod's layer is one of that mod's files, and none is laid twice.
  But for its case, it's just where the copy of the innermost copied folder around it puts it. Choosing
  the copies, and that the layer lacks nothing, are only tested. The rules below about a mod's files
  go by its layer.
- Matching the names in a mod or in the clean game to the game's changes only their case, which can
  make two folders one, and loses or adds nothing. It leaves alone a path that the game has exactly,
  and can't make a shared or a clean file look like a mod's own.
- The plan has an overwrite for each path in the game where one mod in the order has what's there
  and another would replace or remove it, and each names just the mods on its two sides.
- If some order explains all of those overwrites, the plan's does, and has no contradiction. If none
  does, each that's left unexplained has a contradiction, whose overwrites no order explains together.
- Moving any one mod to another place in the plan's order never explains more of those overwrites'
  files.
- A file that's in the game just as a mod in the order has it goes to the last layer only if it's
  overruled in a contradiction.
- `apply` hands over for saving each of the plan's layers whole, a `layers.json` that has the plan's
  order and deletions, a `report.txt`, and nothing else.
- Given the layers that it has read, `rebuild` lists just what's left once they're laid.
- Both commands save only after finding that `--to` is outside each folder that they read,
  including each mod's that was found in the library.

The compiler also checks that a preview writes no file, and that nothing writes but that one save.
The proofs don't say that a run finishes, or that it never stops at an internal check.

**Checked on every run:** whatever has something inside it was scanned as a folder. Each file that's
copied still has the contents that were scanned, or else nothing is saved. Nothing can be written but
the `--to` folder and its unfinished copy. Reading isn't confined in that way, since a linked mod can
be anywhere.

**Only tested:**
- All that touches the disk: finding the library's mods, following no other link, scanning, finding
  each file to copy, saving it with its permissions and time, refusing a `--to` that exists, and
  reading the layers back. So is refusing a game that's inside the library or a linked mod.
  Generated folders go through `apply` and `rebuild`, and a large game's layers are also laid by an
  ordinary copy.
- That laying a layer acts as copying it does, and that the overwrites mean what a player would
  expect. Generated games, in which the player also edited, deleted and brought back files, are
  compared with copying up to four mods in every order.
- That the names in a mod and in the clean game do take the game's case, however they spell their
  folders, so that case alone is no change.
- With `--anywhere`: which copies are chosen, that a layer has all that they lay, which side of a
  clash is kept, and which own file a mod is recognized by. Generated games are compared with a model
  that tries each of a mod's folders on each of the game's. It leaves out mods that have a file whose
  path differs from another only in case. On the 2,000-mod game, a preview mustn't take half as long
  again with the option.
- With `--leave-out`: reading the names from the command line, that `preview` follows them, and that
  just the wrong ones are refused. For generated games, the order, the evidence and the last layer
  are compared with those for a library of just the other installed mods.
- Which order is chosen where there's a choice, and that it goes by name. It needn't be the best of
  all orders, but on two large games the last layer mustn't grow: for 2,000 mods it has 195 files,
  where the true order needs at most 220. `slow/largest.sh` runs that one, outside the gate.
- That the new folder appears whole or not at all, through kills, power cuts, disk failures and two
  runs at once.
- The report: its words and counts, that it prints each contradiction, the links that it lists, and
  whether a mod that isn't installed is listed as left out, as sharing its files or as leaving no
  trace.
