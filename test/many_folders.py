#!/usr/bin/env python3
# Runs $PROGRAM with --anywhere on mods that have thousands of folders, each of which could have
# been copied. It runs in an empty folder. An argument sets the number of folders.
import os, subprocess, sys, time

count = int(sys.argv[1]) if len(sys.argv) > 1 else 1000


def expect_copies(case, mod, game, copies):
    for top, files in [("clean", {"Data/base": "base"}), ("library/Mod", mod), ("game", game)]:
        for path, contents in files.items():
            os.makedirs(os.path.dirname(f"{case}/{top}/{path}"), exist_ok=True)
            with open(f"{case}/{top}/{path}", "w") as file:
                file.write(contents)

    inputs = ["game", "--clean", "clean", "--mods", "library", "--anywhere", "--all"]
    start = time.monotonic()
    output = subprocess.check_output([os.environ["PROGRAM"], "preview", *inputs], cwd=case, text=True)
    print(f"{case}: {time.monotonic() - start:.1f} s")
    assert [line[7:] for line in output.splitlines() if line.startswith("  Mod: ")] == copies


folders = [f"f{n:06}" for n in range(count)]

# Each option was copied by itself.
files = {(folder, f"{folder}-{n}"): f"{folder} {n}" for folder in folders for n in range(5)}
expect_copies(
    "options",
    {f"{folder}/{name}": contents for (folder, name), contents in files.items()},
    {f"Data/{name}": contents for (_, name), contents in files.items()},
    [f"{folder}/ to Data/" for folder in folders],
)

# Each folder has the same file, so it matches each of the game's folders, and each of the backup's.
alike = {f"{folder}/icon": "same" for folder in folders}
expect_copies(
    "alike",
    alike,
    {f"{top}/{path}": "same" for top in ["Data", "Backup"] for path in alike},
    ["./ to Data/"],
)
