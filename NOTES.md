# Notes

## Rules that must always hold
1. Laying the layers over the clean game, as it's written with them, gives me my folder back, byte
   for byte, with what I deleted still deleted.
2. A mod is never called installed solely on files that it shares with another mod, even a linked
   one or one that I left out, or with the clean game.
3. If some order of my mods explains which overwrote which, I get such an order. If none does, I'm
   shown the files that contradict each other, and I can't explain more files by moving one mod.
4. My game, my clean copy, my library and the folders of its linked mods are never changed, and a
   preview writes nothing.
5. What's written goes to a new location, and appears there complete or not at all.
6. With `--anywhere`, each file in a mod's layer is one of that mod's files, just where a copy puts
   it, and none is laid twice. Without it, a mod is laid whole, at the game's top.
7. A mod that I leave out is never in the order, and gets no folder in my layers.
8. With `--anywhere`, no file in my library is ever taken as the game's or the clean game's.

## Other rules

### Reading the folders
- Only paths, bytes and link targets are compared. Empty folders are reproduced. A pipe, a device or
  anything unreadable stops the run.
- **Links** are copied as links, wherever they lead, and are followed only at the library's top.
  - There, what doesn't lead to a folder, such as a loop of links, is skipped and listed. A link
    that the player may not follow stops the run, since it may be a mod, and so does one with `..`
    next to a backslash in its name. A link to another of the library's mods is a second copy of it.
  - The report lists the other links to folders: the game's, then the clean copy's, and then each
    mod's by its name, even if it isn't installed or is left out. Each group goes by path, as
    spelled on disk. A link in place of one of the clean game's folders is listed wherever it leads.
    One that can't be resolved doesn't stop the run.
- **Case.** A name in a mod or in the clean game takes the game's spelling if they differ only in
  case. Folders that then have the same path become one. Of two files that would, only one gets the
  game's spelling. Names that differ in more than case are different, even two Unicode forms of é.
  With `--anywhere`:
  - Each copy's names take the game's case before clashes are settled, and the report says that a
    mod's case was changed only if that's so of a name in its layer.
  - If a mod has two files whose paths differ only in case, taking out the folder of one can pass
    the game's spelling to the other. That counts for the layer, but not for choosing copies.

### Which mods are installed
- **A mod's own files.** A mod is installed if the game has one file of its own, and its missing
  files then become deletions. A file or a link in the game is a mod's own if all of these hold:
  - The mod has the same bytes at that path, and the clean game doesn't. With `--anywhere`, the mod
    has the same name and bytes in some folder, and the clean game has them in none.
  - No other mod has the same name and bytes in any folder, in any case. A mod whose files fail only
    this test is listed as sharing. One that was overwritten completely leaves no trace.
  - It isn't empty, or it blanks a file of the clean game's that isn't.
- With `--anywhere`, a mod is recognized by its first own file in place, by its path in the game. If
  no copy puts one in place, it's installed with an empty layer, and is recognized by the first of
  them all. That happens if the game has both `a` and `A`, and the mod's `A` is the game's `a`.
- **A mod that's left out** has no part in the evidence or the contradictions, and its missing files
  aren't deletions. Leaving it out never changes whether another mod is installed, or where that one
  was copied. The report lists such mods by name, whether or not they'd have been recognized, after
  the contradictions and before the other lists of mods that aren't installed, and in none of those.
- The word after `--leave-out` is a name even if it starts with a dash. A linked mod's name is the
  link's, and what's skipped in the library isn't a mod. Naming a mod twice is the same as once.
- For a file in the last layer, the report says which mod has the same bytes. That can be any mod in
  the library, even one that's left out, and any folder of it, even one that wasn't copied.

### Where a mod was copied, with `--anywhere`
- A copy lays the contents of one of a mod's folders onto one of the game's, and either may be the
  top. A mod's copies are chosen one at a time, until none qualifies. The report lists them in that
  order, unless the only one is `./` to `./`.
- A copy qualifies if it puts more own files in place, takes no file out of place, and its mod
  folder wasn't copied already. A file is taken out of place if its path in the game loses it, even
  if it lands in a backup that has it too.
- Two folders with the same name, whatever the case, are paired only when no other copy qualifies,
  and only if no file that this moves was laid at a path that the game has, whatever is there. A
  file that lost a clash counts as laid where its copy put it. A folder of which the game has no
  file left can still be paired with its backup.
- A copy onto the top or a folder of the clean game is preferred, then the one that puts more own
  files in place, and then the first by the mod folder's path and the game folder's. Those are
  compared as bytes, without the last slash, so the top is first and `Main/` is before `Main 4K/`.
- A mod's copies make one layer, which the counts, the order, contradictions and deletions go by. A
  copied folder is taken out of a copy that it's inside, with any folder that this empties. Where
  copies clash, what agrees with the game is kept, and otherwise the earlier copy's. A folder that
  loses to a file takes its contents.

### The order
- Each of an installed mod's files counts for the order, even an empty one. A file that the player
  edited or deleted doesn't, and never makes a contradiction, apart from the limit about case in
  README.md. But if a mod's file is missing, and another mod has a file in place of its folder, that
  one is put later wherever the evidence leaves the choice. Otherwise, mods go by name.
- Where the evidence conflicts, files are counted as the report counts them, so a folder in place of
  another mod's file is one. The overruled files go to the last layer.

### Writing
- `apply` scans afresh, so it writes what a preview would show at that moment.
- `rebuild` takes the layers as it finds them, so the player can edit them. A file that's been lost
  or cut short gives a different game, with no warning.
- Copies keep their permissions, and their times to the second unless those are centuries ahead. A
  file that's still in the game gets those that it has there, whichever layer it's in. A folder's
  owner can always write to it, and set-ID and sticky bits are dropped. `--to` itself has mode 700,
  and so has the folder that it's in while it's unfinished. `layers.json` and `report.txt` have a
  mode that's no more open than the game's.
- `--to` mustn't exist, even as an empty folder, and the folder above it has to.
- Ctrl-C removes the unfinished folder. After a kill, it stays beside `--to` as
  `.partial-tree-of-NAME`, until the next run with the same `--to`. A folder that holds something of
  that name can be previewed, but not written.

### Refusals
A refusal exits with 2, prints nothing on standard output, and writes nothing. Folders count by
where they really are, so one that's behind a link in the game is outside the game. A linked mod's
folder counts as library, even if that mod is left out. These are refused:
- `--mods`, `--clean` or `--to` given twice, even with the same value.
- A `--to` that's inside a folder that's read.
- A game or a clean copy that's inside the library, and with `--anywhere` the other way round too.
- Names after `--leave-out` that aren't just as the library has them, even in case. They're refused
  together, as soon as the library is listed.
