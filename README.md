# untangle

You've spent years copying mods straight over a game, and no longer know what's in it. Give
`untangle` that game, a clean copy of it and your library of unpacked mods. It compares their
contents to work out which mods you installed, which overwrote which, and what you changed yourself.
It can then write all of that to a new folder, as layers: the clean game, each mod in order, and
your own changes last. It never changes the folders that it reads.

Build it with `stet release -o out/untangle`, and put `out` on your PATH.

## An example

In an empty folder, make a clean game and a library, which has a folder for each mod:

    mkdir -p clean/Data library/Axes/Data library/Swords/Data library/Trees/Data
    echo easy  > clean/game.ini
    echo intro > clean/intro.bik
    echo plain > clean/Data/sword.dds
    echo heavy > library/Axes/Data/axe.dds
    echo rusty > library/Axes/Data/sword.dds
    echo sharp > library/Swords/Data/sword.dds
    echo green > library/Trees/Data/oak.dds

Copy two of the mods over the game, edit one file and delete another:

    cp -R clean game
    cp -R library/Axes/. game
    cp -R library/Swords/. game
    echo hard > game/game.ini
    rm game/intro.bik

Now ask for a preview, which writes nothing:

    untangle preview game --clean clean --mods library

It prints this:

    Scanned folder: 3 files, 17 B
    Clean game: 3 files, 17 B

    Installed mods, the earliest first:
      #  Mod     In place  Overwritten  Changed  Missing  Recognized by
      1  Axes           1            1        0        0  Data/axe.dds
      2  Swords         1            0        0        0  Data/sword.dds
      Where the files don't decide the order, it goes by name.

    Evidence for that order:
      Swords overwrote Axes in 1 file
          Data/sword.dds

    No trace of these mods:
      Trees

    Last layer, of unexplained changes: 1 file, 5 B
      Edited:
        game.ini
      Deleted:
        intro.bik

`apply` writes that plan to a new folder, and `rebuild` lays the layers over each other in another.
The result is your game again, so `diff` finds nothing:

    untangle apply game --clean clean --mods library --to layers
    untangle rebuild layers --to again
    diff -r game again

## Using it

A mod is called installed if the game has a file of its own, which is one that neither the clean
game nor any other mod has. An empty file counts only if it blanks one of the clean game's. NOTES.md
has the exact rules. Mods that can't be told apart, such as two copies of one, are listed
separately. Take the spare out of the library to have the other recognized. Where no order explains
the files, the preview shows each contradiction, with its mods and files and the side that was
overruled.

A mod in the library can be a link to a folder. It's written as a real folder, with the link's name.

`preview` and `apply` take these options:
- `--anywhere` finds mods wherever they were copied. Without it, each mod has to be laid out as it
  would be copied onto the game's top folder. With it, a mod may be meant for `Data`, be wrapped in
  a folder, have option folders, or have folders that went to different places. The folders that
  were copied make its layer, and the rest are dropped. The library then has to be outside the game
  and the clean copy.
- `--leave-out "Big Cities"` says that a mod isn't installed, and can be repeated. That mod gets no
  layer, and the game's files that only it explained go to the last one. It still shares its files
  with other mods, so leaving out one of two copies doesn't get the other recognized.
- `--all` shows long lists whole.

`apply` writes this:

| In `layers/` | What it holds |
|-|-|
| `clean/` | the clean game |
| `mods/NAME/` | each installed mod, ready to copy onto the game's top |
| `personal/` | the last layer: files that nothing else explains |
| `layers.json` | `order`, the mods with the earliest first, and `deleted`, the paths that the last layer removes |
| `report.txt` | the preview, with nothing shortened |

To try the game without a mod, take it out of `order` and run `rebuild`. To lay the layers by hand,
copy `clean/`, copy each mod over it in order, remove what's in `deleted`, and copy `personal/` over
that. Each copy has to replace what's in its way, even a folder or a link. Start from `clean/` and
not from your own copy, because a name that differs from your game's only in case is written as your
game has it.

Only you can enter the folder that `apply` or `rebuild` writes. What's inside keeps its permissions,
so to share it, change those of that one folder.

`untangle` exits with 0 on success, even if there are contradictions, with 1 if something couldn't
be read or written, and with 2 for a wrong command line.

## Limits

- One stray file, such as a licence or your backup of an old version, can get a mod called
  installed. The other files of its layer are then shown as deleted. If you know better, use
  `--leave-out`.
- A file that you renamed isn't found, and goes to the last layer.
- Names that differ only in case can be taken for one, so deleting one of them can look like an
  overwrite.
- A clean file that you put back can look like an overwrite by a mod that ships it.
- Where the evidence conflicts, moving several mods at once may explain more files than the order
  that you're given.
- If a folder in the game, the clean copy or a mod is a link, what it leads to isn't scanned, and
  isn't in the layers. The preview lists such links, since what's behind them could change which
  mods are called installed. If one is in place of a clean folder, that folder's files are shown as
  deleted.
- A link whose path can't be resolved can go unlisted. That includes one whose path is too long for
  the system, and one that leads away and has `..` next to a backslash in its path.
- With `--anywhere`, where a mod went is a guess, which can take a spare copy for the real one.
- With `--anywhere`, a mod with tens of thousands of files can take minutes if it has a backup or
  renamed folders.
- With `--anywhere`, a library that's also mounted inside the game isn't noticed.

## What's proved, and what's only tested

The proofs cover the plan that's made from the scanned files, and the list of what's to be saved.
They take two files to be the same if their sizes and SHA-256 digests are. They don't say that a run
finishes, or that it never stops at an internal check. These things are **proved**:
- Laying the plan's layers in order gives exactly the scanned folder, deletions included.
- A mod is in the order, once, if the game has a file of its own and you didn't leave it out. No
  other mod is.
- Matching names to your game's changes only their case, loses and adds no file, and can't make a
  shared or a clean file look like a mod's own.
- With `--anywhere`, each file in a mod's layer is one of that mod's files, just where a chosen copy
  puts it but for its case, and none is laid twice.
- The plan finds every overwrite among the installed mods. If some order explains them all, the
  plan's does. Otherwise each that it doesn't explain is in a real contradiction, and moving one mod
  wouldn't explain more files.
- A file that's in the game just as an installed mod's layer has it goes to the last layer only if
  it's overruled in a contradiction.
- The list that `apply` saves has each of the plan's layers whole, its order and deletions, a
  report, and nothing else. The list that `rebuild` makes has just what's left once its layers are
  laid.
- A preview writes no file. Nothing is saved until `--to` has been found to be outside the folders
  that you named and your linked mods, and each mod that you leave out has been found in the
  library. With `--anywhere`, the scan succeeds only after finding that the library is outside the
  game and the clean copy.

Every run also **checks** that each file that it copies is still as it was scanned, and that it
writes nothing but `--to` and its unfinished copy.

The rest is **only tested**, with examples, generated games and slow models:
- Reading and writing the disk is only tested. That includes links, permissions, reading
  `layers.json` back, and that the new folder appears whole or not at all through kills, power cuts
  and disk failures.
- Tests show that the plan is made from the right folders, that the options are followed, that the
  other refusals are made, that the report is right, and that `preview` shows the plan that `apply`
  would write.
- Tests show that a layer is laid just as copying would lay it, that names do take your game's case,
  and that the order goes by name where there's a choice.
- With `--anywhere`, which copies are chosen, and that a layer has all that they lay, is only
  tested.

`stet prove --thorough` checks the proofs, and `stet test --thorough --scripts` runs the tests.
`slow/largest.sh` tries a game with 2,000 mods.
