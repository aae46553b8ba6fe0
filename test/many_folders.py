#!/usr/bin/env python3
# Runs $PROGRAM with --anywhere on mods that have thousands of folders, each of which could have
# been copied. It runs in an empty folder. An argument sets the number of folders.
import os, subprocess, sys, time

count = int(sys.argv[1]) if len(sys.argv) > 1 else 1000


def preview(case, *options):
    inputs = ["game", "--clean", "clean", "--mods", "library", "--all", *options]
    start = time.monotonic()
    output = subprocess.check_output([os.environ["PROGRAM"], "preview", *inputs], cwd=case, text=True)
    return output, time.monotonic() - start


def expect_copies(case, mod, game, copies):
    for top, files in [("clean", {"Data/base": "base"}), ("library/Mod", mod), ("game", game)]:
        for path, contents in files.items():
            os.makedirs(os.path.dirname(f"{case}/{top}/{path}"), exist_ok=True)
            with open(f"{case}/{top}/{path}", "w") as file:
                file.write(contents)

    output, seconds = preview(case, "--anywhere")
    print(f"{case}: {seconds:.1f} s")
    assert [line[7:] for line in output.splitlines() if line.startswith("  Mod: ")] == copies
    return seconds


folders = [f"f{n:06}" for n in range(count)]

# Each option was copied by itself.
files = {(folder, f"{folder}-{n}"): f"{folder} {n}" for folder in folders for n in range(5)}
expect_copies(
    "options",
    {f"{folder}/{name}": contents for (folder, name), contents in files.items()},
    {f"Data/{name}": contents for (_, name), contents in files.items()},
    [f"{folder}/ to Data/" for folder in folders],
)

# Each folder has the same file, so it matches each of the game's folders, and each of the backup's.
alike = {f"{folder}/icon": "same" for folder in folders}
expect_copies(
    "alike",
    alike,
    {f"{top}/{path}": "same" for top in ["Data", "Backup"] for path in alike},
    ["./ to Data/"],
)

# A third of the folders were moved, and kept their names. The folder that they were in can't follow
# them, and weighing it again after each would take some fifty times as long as a plain preview.
folders = [f"f{n:06}" for n in range(4 * count)]
moved = set(folders[::3])
files = [(folder, f"{folder}/{folder}-{n}") for folder in folders for n in range(3)]
for case, place in [("moved", "Off/"), ("moved_to_top", "")]:
    seconds = expect_copies(
        case,
        {f"Data/items/{path}": path for _, path in files},
        {f"{place if folder in moved else 'Data/items/'}{path}": path for folder, path in files},
        ["./ to ./"] + [f"Data/items/{folder}/ to {place}{folder}/" for folder in sorted(moved)],
    )
    assert seconds < 3 + 10 * preview(case)[1]
