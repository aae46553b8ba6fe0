# Reviews

## 2027-01-07, at f791264

### Bugs, worst first

**1. With `--anywhere`, a library that's kept inside the game gets mods called installed that never
were, and loses the real order.** There's no warning, and it exits with 0.

    mkdir -p clean game/Plugins game/Downloads/Grass game/Downloads/Trees game/Downloads/Winter
    echo exe > clean/game.exe; cp clean/game.exe game; cd game/Downloads
    echo grass > Grass/grass.dll
    echo trees > Trees/trees.dll;    echo t > Trees/common.cfg
    echo winter > Winter/winter.dll; echo w > Winter/common.cfg
    cp Winter/* ../Plugins; cp Trees/* ../Plugins; cd ../..
    untangle preview game --clean clean --mods game/Downloads --anywhere

- Right: Winter and then Trees, both copied to `Plugins/`, and no trace of Grass. That's what it says
  once `Downloads` is moved out of the game. A refusal would do too, as for a game inside the library.
  The spec asks which mods were installed, and the library's own files can't show that. Nothing in
  README.md or NOTES.md says to keep the library outside the game.
- It did: Grass, Trees and Winter are all installed, in that order, each "copied" onto itself, as in
  `Grass: ./ to Downloads/Grass/`. Trees overwriting Winter isn't found, and all three files in
  `Plugins/` go to the last layer. `apply` writes that plan, so taking Trees out of `order` removes
  the library's copy and leaves the mod in the game. The untouched layers do rebuild the game.

**2. With `--anywhere`, a backup of a mod with many alike folders takes minutes.** The clean game is
just `Data/b`. One mod has 20,000 folders, `Data/items/i000000/` and so on. Each has an `icon.png`,
the same in all, and an `item.json` of its own. The game has the mod at its top, and again in
`Backup/`. That's 80,000 tiny files. Few mods are so large.

- Right: seconds. The preview takes 3.6 s without the option, and the 100,000-file game in `slow/`
  may only take half as long again with it.
- It did: 140 s. With 5,000 folders it takes 6.8 s, or 0.8 s if there's no backup.

**3. `--to` can be open to a group that the game is closed to.** Run `chgrp -R games game` and
`chmod 750 game`, and then `apply` as a user whose main group is another.

- Right: that other group can't enter `--to`. NOTES.md says that it's "no more open to other users
  than the game".
- It did: `--to` is `drwxr-x---` with the user's main group, whose members can then read the copies.
  That matters only where users share a main group, such as `users` or `staff`.

### For the owner to decide
These follow the notes, or aren't ruled out by them, but could hurt a player. I saw each one.

- **Should every link to a folder be pointed out?** Only one in place of a clean folder is. With no
  warning:
  - If the clean copy's `Data` is a link, a mod that ships an unchanged game file is called installed
    on it, and `layers/clean/` has only the link.
  - If a mod's `Data` is a link, that mod leaves no trace, and another is called installed solely on
    a file that the two share.
  - If both the game's and the clean copy's `Data` are the same link, the report is "No mod was
    recognized" and "There are no unexplained changes".
  - If the game has a linked `Mods` that the clean game lacks, it's listed like one added file, and
    nothing in it is saved.
- **Should `--to` be refused behind one of the game's links?** If `game/Data` is a link,
  `--to game/Data/out` is accepted, and writes into what the player sees as the game.
- **Should `rebuild` warn of damaged layers?** With a mod's file cut to nothing and a personal file
  lost, it says "Wrote the game", and the edit is gone. It was settled that it takes them as it finds
  them, but this costs data if the layers are the player's only copy.
- **Should a contradiction be cut down to what's needed?** Where mods share many files, it can be too
  long to use, even without `--all`. I made 300 mods with 20,000 files, each in six mods and in up to
  four versions, and put 50 back by hand. One contradiction listed 66 overwrites, of which 5 were
  enough. With 2,000 mods, one listed 546 where 3 were enough, and ten filled over 12,000 lines.

### What I tried, and found sound
- 26,000 random small games on disk, with links, clashes of case and of file and folder, and with and
  without each option. None failed. Each was rebuilt exactly, by `rebuild` and by my own code, no mod
  was installed on shared files alone, and no order did better where no contradiction was shown.
- About 60 odd names, as files, folders, mods, linked mods and link targets. Only those that NOTES.md
  excepts were refused. Also a 5 GB file, very deep folders, and odd times and permissions.
- Inputs and `--to` reached through links and `..`, the clean copy inside the game, the layers as
  input, a damaged `layers.json`, and odd uses of `--leave-out`.
- During a save: a file changed, cut short, deleted or made a link, Ctrl-C, a kill, a hang-up under
  `nohup`, a second run, and `--to` being created.
- Large games with thousands of contradictions mostly take seconds. Two unlikely ones were slow, on a
  busy machine: 150,000 identical files in the last layer took 37 s (300,000 took 148 s), and 20,000
  partly shared files, each picked at random from six of 300 mods, took 84 s.

Not tried: unreadable files, since I ran as root, a full disk, and a disk that ignores case.

## 2027-01-07, second review, at 51dd09c

The code is as it was for the review above, whose findings aren't repeated here.

### Bugs, worst first

**1. Deleting one file can make a contradiction, and reverse the order.** It takes a disk that tells
case apart, and two mods with names that differ only in case. It's the same with `--anywhere`.

    mkdir -p clean game lib/Trees lib/Winter
    echo exe > clean/game.exe; cp clean/game.exe game
    for f in trees.dll oak.dds README.txt;  do echo trees  > lib/Trees/$f;  done
    for f in winter.dll oak.dds readme.txt; do echo winter > lib/Winter/$f; done
    cp lib/Trees/* game; cp lib/Winter/* game
    rm game/readme.txt
    untangle preview game --clean clean --mods lib

- Right: Trees and then Winter, with no contradiction, as it says before the `rm`. That order and one
  deletion explain the whole folder. NOTES.md says that a file that the player deleted "is no evidence
  for an order, and never makes a contradiction". Its rule that names take the game's case meets that
  one here, so if the owner wants this answer, the notes have to give the exception.
- It did: Winter and then Trees, with a contradiction in which "Trees overwrote Winter" in
  `README.txt`. The real overwrite is overruled, and Winter's `oak.dds` goes to the last layer as
  edited. The layers still give the folder back.
- A file and a folder meet in the same way. If the game and the clean copy have `Config/`, and the
  player deleted a mod's file `config`, then that mod is taken to have replaced the folder. All of the
  untouched `Config/` goes to the last layer, as "Put back as in the clean game".

**2. With `--anywhere`, a large mod can take minutes in two more ways.** The first needs no alike
files, and the second no backup, so mending bug 2 above may leave them. The clean game is just
`Data/b`. Few mods are so large. The right answer takes seconds, as it does without the option.

- A mod has 50,000 different files in `Data/t/d0/` to `d999/`, and 2,500 options, each with a file of
  its own, such as `Options/o00000/o0.pak`. The game has the mod's `Data/`, a backup of that as
  `Data_old/`, and each option's file in `Mods/`. It took 114 s, against 1.2 s without the option, and
  1.5 s with the option but no backup. With 20,000 files and 1,000 options it took 15 s.
- A mod has 20,000 folders, `Data/items/i00000/` and so on, each with the same `icon.png` and an
  `item.json` of its own. The game has it at its top, with every other folder renamed, as in
  `off_i00001/`. It took 66 s, against 1.1 s without the option. With 8,000 folders it took 6.8 s.

**3. A game that's shared with one user by an ACL gives a `--to` that's open to the whole group.** Make
`game` mode 700, let user 1234 read and enter it by an ACL, as `setfacl -m u:1234:rx game` does, and
run `apply`. Unlike in bug 3 above, the game and `--to` have the same group.

- Right: the group can't enter `--to`, since it can't enter the game. NOTES.md says that `--to` is
  "no more open to other users than the game".
- It did: `--to` is `drwxr-x---` with no ACL, and the saves in it are `-rw-r--r--`. I saw the modes,
  and didn't try as another user. It matters only where users share a group.

### For the owner to decide
These follow the notes, or aren't ruled out by them, but could hurt a player. I saw each one.

- **Should `--anywhere` find a mod whose folders went to different places under their own names?**
  Copy a mod's `plugins/` into `Engine/` and its `textures/` into `Data/`, both of which the clean game
  has. Only `./ to Data/` is found. The layer has `Data/plugins/`, which is shown as deleted, and the
  real `Engine/plugins/` goes to the last layer. If the mod calls that folder `dlls/`, both are found.
  It's an ordinary way to install, and README.md's limits don't mention it.
- **Should a spare copy win where the mod's real folder isn't in the clean game?** With `--anywhere`:
  - Two mods are in a new `Plugins/`, and the player copies that to `Backup/`. Both are then said to
    be in `Backup/`, and all of `Plugins/` goes to the last layer.
  - A mod's five files are in a new `Mods/A/`, and its `a.ini` is also copied to the top. The mod is
    laid at the top, with four deletions, and all five real files go to the last layer.
- **Should a file that's just as in the clean game count for the order?** A ships an unchanged game
  file, and B, installed later, changes it and overwrites another of A's. The player puts the clean
  file back, as a launcher's repair does. That's read as "A overwrote B", which made a contradiction
  and overruled the real overwrite.
- **Should a second `--mods` be refused?** With `--mods lib --mods lib2`, the first is dropped without
  a word, and a mod in `lib2` is called installed solely on a file that one in `lib` has too.
- **Should `report.txt` be as private as what it names?** In an open game with a `Saves/` of mode 700,
  the copy of `Saves/` stays closed, but anyone can read its files' names in the report.
- **Should a library inside the clean copy be refused?** With `--anywhere`, an installed mod is then
  listed under "No trace", with no warning.

### What I tried, and found sound
- Unreadable input, as root without its right to ignore permissions: files and folders of the game,
  the clean copy and the library, at modes 000, 100 and 400, and a link that can't be followed. What
  can't be read stopped the run with exit 1, and left nothing. Read-only inputs, a `--to` below
  folders that can't be listed, and odd umasks work.
- A full disk, by a limit on file size and by failing system calls with `strace`, and also I/O errors
  and too many open files, at many points of a run. `--to` was always whole or absent.
- 3,000 random games, half with `--anywhere`, and with no clashes of case. The table's counts and the
  last layer's lists matched my own reading of the written layers. `preview --all` matched
  `report.txt`, and `rebuild` gave every file and folder the game's permissions and time.
- Inputs named like the unfinished folder, which weren't removed, a 250-byte `--to`, mods with `.git`,
  control characters in a mod's name, and `layers.json` edited by hand, even with a byte-order mark.
- A library of 4,000 mods with 160,000 files, each mod there twice, took 6 s.

Not tried: a disk that ignores case, or one that's really full, since those need a mount.
