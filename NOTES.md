# Notes

## Open questions
None.

## Rules that must always hold
1. Laying the layers over the clean game, as it's written with them, gives me my folder back, byte
   for byte, with what I deleted still deleted.
2. A mod is never called installed solely on files that it shares with another mod, even a linked
   one or one that I left out, or with the clean game.
3. If some order of my mods explains which overwrote which, I get such an order. If none does, I'm
   shown the files that contradict each other, and I can't explain more files by moving one mod.
4. My game, my clean copy, my library and the folders of its linked mods are never changed, and a
   preview writes nothing.
5. What's written goes to a new location, and appears there complete or not at all.
6. With `--anywhere`, each file in a mod's layer is one of that mod's files, just where a copy puts
   it, and none is laid twice. Without it, a mod is laid whole, at the game's top.
7. A mod that I leave out is never in the order, and gets no folder in my layers.
8. With `--anywhere`, no file in my library is ever taken as the game's or the clean game's.

## Other rules
- Only paths, bytes and link targets are compared. Permissions and times aren't evidence.
- Two mods share a file when they have the same bytes under the same name, whatever its case, in any
  of their folders. So of two mods that only put the same files in different folders, neither is
  called installed.
- One file of its own makes a mod installed, unless it's left out, and its missing files become
  deletions in the last layer.
- An empty file is a trace of a mod only where the clean game has a file that isn't empty. Once a mod
  is installed, its empty files are laid, and count for the order, like any others.
- Copies keep their permissions, and their times to the second unless those are centuries ahead. A
  file that's still in the game gets those that it has there, whichever layer it's in. A folder's
  owner can always write to it, and set-ID and sticky bits are dropped. `--to` itself has mode 700,
  and so has the folder that it's in while it's unfinished. `layers.json` and `report.txt` have a mode
  that's no more open than the game's.
- Empty folders are reproduced. Links are copied as links, wherever they lead, and aren't followed,
  except at the library's top. A pipe, a device or anything unreadable stops the run.
- The report lists each link to a folder in the game, then in the clean copy, and then in each mod by
  its name, even one that isn't installed or is left out. Each group goes by path, as spelled on disk.
  A link in place of one of the clean game's folders is listed wherever it leads. Any other that can't
  be resolved isn't listed, and doesn't stop the run. That includes one whose path is too long for the
  system, and one that leads away and has `..` next to a backslash in its path.
- What doesn't lead to a folder at the library's top, such as a loop of links, is skipped and listed.
  A link there that the player may not follow stops the run, since it may be a mod. So does one with
  `..` next to a backslash in its name. A link to another of the library's mods is a second copy of it.
- A name in a mod or in the clean game is changed to the game's if they differ only in case, and is
  written that way. Folders that then have the same path become one. Of two files that would, only
  one gets the game's spelling.
- Without `--anywhere`, a mod is only looked for at the game's top. If it was unpacked a level off,
  its files go to the last layer, and the report says which mod has the same bytes.
- Names that differ in more than case are different, even two Unicode forms of é.
- A mod that later ones overwrote completely leaves no trace, and isn't in the order.
- A file that the player edited or deleted is no evidence for an order, and never makes a
  contradiction, with one exception: names that differ only in case can be taken for one, so deleting
  one of them can look like an overwrite. If a mod's file is missing, and another mod has a file in
  place of its folder, that one is put later wherever the evidence leaves the choice.
- Where the evidence conflicts, moving several mods at once may still explain more files. Files are
  counted as the report counts them, so a folder in place of another mod's file is one. The
  overruled files go to the last layer. Where there's no evidence, mods go by name.
- `--mods`, `--clean` or `--to` given twice is refused with exit 2, even with the same value. Nothing
  is printed on standard output, or written.
- `apply` scans afresh, so it writes what a preview would show at that moment.
- `rebuild` takes the layers as it finds them, so the player can edit them. A file that's been lost or
  cut short gives a different game, with no warning.
- `--to` mustn't exist, even as an empty folder, and mustn't be inside a folder that's read. The
  folder above it has to exist. The game and its clean copy mustn't be inside the library. A linked
  mod's folder counts as library for both.
- Ctrl-C removes the unfinished folder. After a kill, it stays beside `--to` as
  `.partial-tree-of-NAME`, until the next run with the same `--to`. A folder that holds something of
  that name can be previewed, but not written.

## Other rules, with `--anywhere`
- A library or a linked mod's folder that's inside the game or its clean copy is refused with exit 2,
  even if that mod is left out. Nothing is printed on standard output, or written. It goes by where
  the folders really are, so a library that's behind one of the game's links is outside the game.
- A game file is a mod's own if the mod has its name and bytes in any folder, whatever the case, and
  neither another mod nor the clean game does. A mod with an own file is installed, unless it's left
  out. One whose found files are all in other mods too is listed as sharing. What the clean game has
  anywhere is no trace.
- A mod whose own files no copy puts in place is installed, with an empty layer, and is recognized by
  the first of them. That happens if the game has both `a` and `A`, and the mod's `A` is the game's `a`.
- A copy lays the contents of one of a mod's folders onto one of the game's, and either may be the
  top.
- A mod's copies are chosen one at a time, until none qualifies. One qualifies if it puts more own
  files in place, takes no file out of place, and its mod folder wasn't copied already. A file is
  taken out of place if its path in the game loses it, even if it lands in a backup that has it too.
- Two folders with the same name, whatever the case, are paired only when no other copy qualifies, and
  only if no file that this moves was laid at a path that the game has, whatever is there. A file that
  lost a clash counts as laid where its copy put it. A folder of which the game has no file left can
  still be paired with its backup.
- A copy onto the top or a folder of the clean game is preferred, then the one that puts more own
  files in place, and then the first by the mod folder's path and the game folder's. Those are
  compared as bytes, without the last slash, so the top is first and `Main/` is before `Main 4K/`.
- A mod's copies make one layer, without the files outside them. A copied folder is taken out of a
  copy that it's inside, with any folder that this empties. Where copies clash, what agrees with the
  game is kept, and otherwise the earlier copy's. A folder that loses to a file takes its contents.
- Each copy's names take the game's case before clashes are settled. If a mod has two files whose
  paths differ only in case, taking out the folder of one can pass the game's spelling to the other.
  That counts for the layer, but not for choosing copies.
- The counts, the order, contradictions and deletions go by the layer, which is what `apply` writes.
  A mod is recognized by its first own file in place, by its path in the game. The "same as" remarks
  go by the whole library, as without the option.
- The report lists each mod's copies in the order chosen, unless its only one is `./` to `./`. It
  says that a mod's case was changed only if that's so of a name in its layer.

## Other rules, with `--leave-out`
- A mod that's left out has no part in the evidence or the contradictions, and its missing files
  aren't deletions. Its files in the game go to the last layer, unless an installed mod explains them.
- It's still one of the library's mods. So it's scanned, it's named in the "same as" remarks, and
  leaving it out never changes whether another mod is installed, or where that one was copied.
- A name has to be just as the library has it, even in case. A linked mod's is the link's, and what's
  skipped in the library isn't a mod. Naming a mod twice is the same as once.
- Other names are refused together, with exit 2, as soon as the library is listed. Nothing is printed
  on standard output, or written. The word after `--leave-out` is a name even if it starts with a dash.
- The report lists the mods that are left out by name, whether or not they'd have been recognized.
  They come after the contradictions and before the other lists of mods that aren't installed, and
  are in none of those.
