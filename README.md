# untangle

You've spent years copying mods straight over a game. Given a clean copy of the game and a library
of unpacked mods, `untangle` compares contents to work out which mods you installed, which overwrote
which, and what you changed yourself. It never changes any of those folders.

Build it with `stet release -o out/untangle`, and put `out` on your PATH.

## Using it

The library has one folder for each unpacked mod. A link to such a folder will do. That mod has the
link's name, and is written as a real folder.

    untangle preview game --clean clean --mods library --anywhere            # show the plan
    untangle apply game --clean clean --mods library --anywhere --to layers  # write it to a new folder
    untangle rebuild layers --to again                                       # again/ equals game/

`--anywhere` finds mods wherever they were copied. Without it, each mod has to be laid out as it would
be copied onto the game's top folder. With it, the library and its linked mods have to be outside the
game and the clean copy. `--all` shows long lists whole.

A preview looks like this:

    Scanned folder: 3 files, 14 B
    Clean game: 3 files, 13 B

    Installed mods, the earliest first:
      #  Mod           In place  Overwritten  Changed  Missing  Recognized by
      1  Weapons              1            1        0        0  Data/axe.dds
      2  Sharp Swords         1            0        0        0  Data/sword.dds
      Where the files don't decide the order, it goes by name.

    Where these mods were copied:
      Weapons: ./ to Data/
      Sharp Swords: Sharp v2/ to ./

    Evidence for that order:
      Sharp Swords overwrote Weapons in 1 file
          Data/sword.dds

    No trace of these mods:
      Trees

    Last layer, of unexplained changes: 1 file, 4 B
      Edited:
        game.ini
      Deleted:
        Movies/

Where no order explains the files, the preview shows each contradiction, with the mods and files in
it and the side that was overruled. It also lists mods that can't be told apart, such as two copies
of one mod. Take the spare out of the library to have the other recognized.

The evidence for the order has two limits:
- Names that differ only in case can be taken for one, so deleting one of them can look like an
  overwrite.
- A clean file that you put back can look like an overwrite by a mod that ships it.

One stray file, such as a licence or your backup of an old version, can get a mod called installed,
with its other files shown as deleted. If you know better, leave it out:

    untangle preview game --clean clean --mods library --leave-out "Big Cities" --leave-out "Trees v1"

That works for `apply` too, with or without `--anywhere`. Spell each name just as the library has it,
or it's refused. The mod then gets no layer, and is listed under "Left out, as you asked". The game's
files that only it explained go to the last layer. It still shares its files with other mods, so
leaving out one of two copies doesn't get the other recognized.

With `--anywhere`, a mod may be meant for `Data`, be wrapped in a folder, have option folders, or have
folders that went to different places. It's installed if the game has a file with the name and bytes
of one of its own, which no other mod has, nor the clean game. The folders of it that were copied make
its layer, and the rest is left out. The files can't always settle where a mod went, so it's a guess,
by the rules in NOTES.md. It has limits:
- One stray file can get a mod called installed. The rest of that file's folder in the mod is then
  shown as deleted, unless you name the mod with `--leave-out`.
- A file that was renamed isn't found, and goes to the last layer.
- It can take a spare copy for the real one.
- It can take minutes on a mod with tens of thousands of files and a backup or renamed folders.

`apply` writes this:

| In `layers/` | |
|-|-|
| `clean/` | the clean game, whose names may be respelled |
| `mods/NAME/` | each detected mod, whole, or with `--anywhere` its layer, ready to copy onto the game's top |
| `personal/` | the last layer: files that nothing else explains |
| `layers.json` | `order`, the mods with the earliest first, and `deleted`, the paths that the last layer removes |
| `report.txt` | the preview, with nothing shortened |

Only you can enter `layers/`, or the folder that `rebuild` writes, even while it's unfinished. What's
inside keeps its permissions, so to share it, change those of that one folder.

To lay them by hand, copy `clean/`, copy each mod over it in order, remove what's in `deleted`, and
copy `personal/` over that. Each copy has to replace what's in its way, even a folder or a link.
`rebuild` does the same. To try the game without a mod, take it out of `order` first.

A name in the clean game or in a mod that differs from your game's only in case is written as your
game has it, and the preview says so. So lay the layers over `clean/`, and not over your own copy.

Only the links at the library's top are followed. If the game's `Data` is a link, what it leads to
isn't scanned, and isn't in the layers. The preview lists each link to a folder in the game, the clean
copy or any mod, since what's behind it could change which mods are called installed. It also lists
any link that's in place of one of the clean game's folders, and reports that folder's files as deleted.

It exits with 0 on success, even if there are contradictions, with 1 if something couldn't be read or
written, and with 2 for a wrong command line.

## How far it's checked

Files count as the same when their sizes and SHA-256 digests are. The proofs cover the plan that's
made from the scanned files, and the list of what's to be saved. Reading and writing the disk are only
tested. What's behind a link in the game, the clean copy or a mod isn't scanned, so no rule covers it.

**Proved,** about your folder and which mods are installed:
- Laying the clean game, the mods in the plan's order and the last layer gives exactly the scanned
  folder, deletions included.
- A mod is in the order, once, if the game has a file of its own and you didn't leave it out. No other
  mod is. A file is a mod's own if all of these hold, with names matched to the game's case:
  - The mod has the same bytes at the same path, and the clean game doesn't. With `--anywhere`, the
    mod has the same name and bytes in some folder, and the clean game has them in none.
  - No other mod, even one that's left out, has the same name and bytes in any folder, in any case.
  - It isn't empty, or it blanks a file of the clean game's that isn't.
- Matching a mod's or the clean game's names to your game's changes only their case. That can make two
  folders one, but loses and adds no file. It leaves alone a path that the game has exactly, and can't
  make a shared or a clean file look like a mod's own.
- With `--anywhere`, each file in a mod's layer is one of that mod's files, and none is laid twice.
  But for its case, it's where its folder was copied to. If one copied folder is inside another, the
  inner one decides. The rules below go by this layer, and not by the whole mod.
- With `--anywhere`, the scan succeeds only after finding that the library, and each linked mod's
  folder, is outside the game and its clean copy. A folder that's mounted in two places counts as two.

**Proved,** about the order:
- The plan finds every overwrite, and the mods on its two sides. An overwrite is a path where the game
  has what one installed mod has, and another would have replaced or removed it.
- If some order explains all the overwrites, the plan's does, and has no contradiction. Otherwise,
  each one that it doesn't explain is overruled in a contradiction: a set of overwrites that no order
  explains together.
- Moving any one mod to another place in the order never explains more of the overwritten files.
- A file that's in the game just as an installed mod has it goes to the last layer only if it's
  overruled in a contradiction.

**Proved,** about what's saved:
- What `apply` lists for saving is each of the plan's layers whole, a `layers.json` with the plan's
  order and deletions, a `report.txt`, and nothing else.
- A mod that you leave out has no `mods/NAME` folder in that list. `apply` saves nothing if a name
  that you leave out isn't one of the mods that it found.
- `rebuild` lists just what's left once its layers are laid. That it takes their order and the
  deletions from `layers.json`, and saves that list, is only tested.
- `apply` and `rebuild` save only after finding that `--to` is outside the folders that you gave them
  to read, and outside each linked mod's.

The compiler also checks that a preview writes no file, and that nothing writes but that one save.
The proofs don't say that a run finishes, or that it never stops at an internal check.

**Checked on every run:** whatever has something inside it was scanned as a folder. Each file that's
copied still has the contents that were scanned, or else nothing is saved. Nothing can be written but
the `--to` folder and its unfinished copy. Reading isn't confined in that way, since a linked mod can
be anywhere.

**Only tested:**
- All that touches the disk: finding the library's mods, following no other link, scanning, finding
  each file to copy, saving it with its permissions and time, keeping others out of `--to`, refusing
  one that exists, and reading the layers back. So is refusing a game that's inside the library or a
  linked mod, or an option that's given twice.
  Generated folders go through `apply` and `rebuild`, and a large game's layers are also laid by an
  ordinary copy.
- That the plan is made from the right scans, with every mod that was found, that `--anywhere` is
  followed, and that `preview` shows the plan that `apply` would write.
- That laying a layer acts as copying it does, and that the overwrites mean what a player would
  expect. Generated games, in which the player also edited, deleted and brought back files, are
  compared with copying up to four mods in every order.
- That the names in a mod and in the clean game do take the game's case, however they spell their
  folders, so that case alone is no change.
- With `--anywhere`: which copies are chosen, that a layer has all that they lay, which side of a
  clash is kept, and which own file a mod is recognized by. Generated games are compared with a model
  that tries each of a mod's folders on each of the game's. It leaves out mods that have a file whose
  path differs from another only in case. Generated mods whose folders went to different places have
  to be found whole, and a folder with an edited file mustn't be traded for a backup of the same name.
  On the 2,000-mod game, a preview mustn't take half as long again with the option.
- With `--leave-out`: reading the names from the command line, that `preview` follows them, and that
  just the wrong ones are refused. For generated games, the order, the evidence and the last layer
  are compared with those for a library of just the other installed mods.
- Which order is chosen where there's a choice, and that it goes by name. It needn't be the best of
  all orders, but on two large games the last layer mustn't grow: for 2,000 mods it has 195 files,
  where the true order needs at most 220. `slow/largest.sh` runs that one, outside the gate.
- That the new folder appears whole or not at all, through kills, power cuts, disk failures and two
  runs at once.
- The report: its words and counts, that it prints each contradiction, the links that it lists, and
  whether a mod that isn't installed is listed as left out, as sharing its files or as leaving no
  trace.
