# Reviews

## 2027-01-07, at f791264

### Bugs, worst first

**1. With `--anywhere`, a library that's kept inside the game gets mods called installed that never
were, and loses the real order.** There's no warning, and it exits with 0.

    mkdir -p clean game/Plugins game/Downloads/Grass game/Downloads/Trees game/Downloads/Winter
    echo exe > clean/game.exe; cp clean/game.exe game; cd game/Downloads
    echo grass > Grass/grass.dll
    echo trees > Trees/trees.dll;    echo t > Trees/common.cfg
    echo winter > Winter/winter.dll; echo w > Winter/common.cfg
    cp Winter/* ../Plugins; cp Trees/* ../Plugins; cd ../..
    untangle preview game --clean clean --mods game/Downloads --anywhere

- Right: Winter and then Trees, both copied to `Plugins/`, and no trace of Grass. That's what it says
  once `Downloads` is moved out of the game. A refusal would do too, as for a game inside the library.
  The spec asks which mods were installed, and the library's own files can't show that. Nothing in
  README.md or NOTES.md says to keep the library outside the game.
- It did: Grass, Trees and Winter are all installed, in that order, each "copied" onto itself, as in
  `Grass: ./ to Downloads/Grass/`. Trees overwriting Winter isn't found, and all three files in
  `Plugins/` go to the last layer. `apply` writes that plan, so taking Trees out of `order` removes
  the library's copy and leaves the mod in the game. The untouched layers do rebuild the game.

**2. With `--anywhere`, a backup of a mod with many alike folders takes minutes.** The clean game is
just `Data/b`. One mod has 20,000 folders, `Data/items/i000000/` and so on. Each has an `icon.png`,
the same in all, and an `item.json` of its own. The game has the mod at its top, and again in
`Backup/`. That's 80,000 tiny files. Few mods are so large.

- Right: seconds. The preview takes 3.6 s without the option, and the 100,000-file game in `slow/`
  may only take half as long again with it.
- It did: 140 s. With 5,000 folders it takes 6.8 s, or 0.8 s if there's no backup.

**3. `--to` can be open to a group that the game is closed to.** Run `chgrp -R games game` and
`chmod 750 game`, and then `apply` as a user whose main group is another.

- Right: that other group can't enter `--to`. NOTES.md says that it's "no more open to other users
  than the game".
- It did: `--to` is `drwxr-x---` with the user's main group, whose members can then read the copies.
  That matters only where users share a main group, such as `users` or `staff`.

### For the owner to decide
These follow the notes, or aren't ruled out by them, but could hurt a player. I saw each one.

- **Should every link to a folder be pointed out?** Only one in place of a clean folder is. With no
  warning:
  - If the clean copy's `Data` is a link, a mod that ships an unchanged game file is called installed
    on it, and `layers/clean/` has only the link.
  - If a mod's `Data` is a link, that mod leaves no trace, and another is called installed solely on
    a file that the two share.
  - If both the game's and the clean copy's `Data` are the same link, the report is "No mod was
    recognized" and "There are no unexplained changes".
  - If the game has a linked `Mods` that the clean game lacks, it's listed like one added file, and
    nothing in it is saved.
- **Should `--to` be refused behind one of the game's links?** If `game/Data` is a link,
  `--to game/Data/out` is accepted, and writes into what the player sees as the game.
- **Should `rebuild` warn of damaged layers?** With a mod's file cut to nothing and a personal file
  lost, it says "Wrote the game", and the edit is gone. It was settled that it takes them as it finds
  them, but this costs data if the layers are the player's only copy.
- **Should a contradiction be cut down to what's needed?** Where mods share many files, it can be too
  long to use, even without `--all`. I made 300 mods with 20,000 files, each in six mods and in up to
  four versions, and put 50 back by hand. One contradiction listed 66 overwrites, of which 5 were
  enough. With 2,000 mods, one listed 546 where 3 were enough, and ten filled over 12,000 lines.

### What I tried, and found sound
- 26,000 random small games on disk, with links, clashes of case and of file and folder, and with and
  without each option. None failed. Each was rebuilt exactly, by `rebuild` and by my own code, no mod
  was installed on shared files alone, and no order did better where no contradiction was shown.
- About 60 odd names, as files, folders, mods, linked mods and link targets. Only those that NOTES.md
  excepts were refused. Also a 5 GB file, very deep folders, and odd times and permissions.
- Inputs and `--to` reached through links and `..`, the clean copy inside the game, the layers as
  input, a damaged `layers.json`, and odd uses of `--leave-out`.
- During a save: a file changed, cut short, deleted or made a link, Ctrl-C, a kill, a hang-up under
  `nohup`, a second run, and `--to` being created.
- Large games with thousands of contradictions mostly take seconds. Two unlikely ones were slow, on a
  busy machine: 150,000 identical files in the last layer took 37 s (300,000 took 148 s), and 20,000
  partly shared files, each picked at random from six of 300 mods, took 84 s.

Not tried: unreadable files, since I ran as root, a full disk, and a disk that ignores case.
