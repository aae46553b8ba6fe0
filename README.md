# untangle

You've spent years copying mods straight over a game. Given a clean copy of the game and a library
of unpacked mods, `untangle` compares contents to work out which mods you installed, which overwrote
which, and what you changed yourself. It never changes any of those folders.

Build it with `stet release -o out/untangle`, and put `out` on your PATH.

## Using it

The library has one folder for each mod, laid out as it would be copied onto the game's top folder.

    untangle preview game --clean clean --mods library              # show the plan; --all for whole lists
    untangle apply game --clean clean --mods library --to layers    # write it to a new folder
    untangle rebuild layers --to again                              # lay the layers: again/ equals game/

A preview looks like this:

    Scanned folder: 3 files, 14 B
    Clean game: 3 files, 13 B

    Installed mods, the earliest first:
      #  Mod           In place  Overwritten  Changed  Missing  Recognized by
      1  Weapons              1            1        0        0  Data/axe.dds
      2  Sharp Swords         1            0        0        0  Data/sword.dds
      Where the files don't decide the order, it goes by name.

    Evidence for that order:
      Sharp Swords overwrote Weapons in 1 file
          Data/sword.dds

    No trace of these mods:
      Trees

    Last layer, of unexplained changes: 1 file, 4 B
      Edited:
        game.ini
      Deleted:
        Movies/

Where no order explains the files, the preview shows each contradiction, with the mods and files in
it and the side that was overruled. It also lists mods that can't be told apart, such as two copies
of one mod. Take the spare out of the library to have the other recognized.

`apply` writes this:

| In `layers/` | |
|-|-|
| `clean/` | the clean game |
| `mods/NAME/` | each detected mod, whole |
| `personal/` | the last layer: files that nothing else explains |
| `layers.json` | `order`, the mods with the earliest first, and `deleted`, the paths that the last layer removes |
| `report.txt` | the preview, with nothing shortened |

To lay them by hand, copy `clean/`, copy each mod over it in order, remove what's in `deleted`, and
copy `personal/` over that. `rebuild` does the same. To try the game without a mod, take it out of
`order` first.

It exits with 0 on success, even if there are contradictions, with 1 if something couldn't be read or
written, and with 2 for a wrong command line.

## How far it's checked

Files count as the same when their sizes and SHA-256 digests are.

**Proved,** about the folders as they were scanned:
- The plan's last layer, laid over the clean game and the mods in the plan's order, gives exactly the
  scanned folder, deletions included.
- Every mod in the order has a file in the game that neither the clean game nor any other mod in the
  library has at that path.

The compiler also checks that a preview writes no file.

**Checked on every run:** each file that's copied still has the contents that were scanned, or else
nothing is saved. Nothing can be written but the `--to` folder and its unfinished copy.

**Only tested:**
- Scanning, matching names whatever their case, writing the layers and rebuilding from them, and that
  laying a layer acts as copying it does. Generated folders go through `apply` and `rebuild`, and a
  large game's layers are also laid by an ordinary copy.
- That the order has every recognized mod and explains the overwrites whenever some order can, and
  that each contradiction is real. This is compared with trying every order of five mods.
- That the new folder appears whole or not at all, through kills, power cuts, disk failures and two
  runs at once.
- The report's words and counts.
