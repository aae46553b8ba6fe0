#!/usr/bin/env python3
# Untangles a large, made-up game with the built program, $PROGRAM, and lays the layers again without
# its help. It runs in an empty folder. An argument multiplies the numbers of files and mods.
import json, os, random, re, shutil, subprocess, sys, time

scale = int(sys.argv[1]) if len(sys.argv) > 1 else 1
rng = random.Random(1)
seconds = {}


def write(top, files):
    for path, contents in files.items():
        os.makedirs(os.path.dirname(f"{top}/{path}"), exist_ok=True)
        with open(f"{top}/{path}", "w") as file:
            file.write(contents)


def run(*command):
    start = time.monotonic()
    output = subprocess.run(command, check=True, stdout=subprocess.PIPE, text=True).stdout
    name = " ".join([command[1]] + [flag for flag in ("--anywhere", "--leave-out") if flag in command])
    seconds[name] = time.monotonic() - start
    print(f"{name}: {seconds[name]:.1f} s")
    return output


clean = {f"Data/set{n % 50}/part{n % 7}/file{n}": f"clean {n}" for n in range(5000 * scale)}
clean["Data/world.pak"] = "0123456789" * 2_000_000
popular = list(clean)[: 500 * scale]
library = {}
for n in range(100 * scale):
    files = {path: f"mod {n} {path}" for path in rng.sample(popular, 40)}
    library[f"mod{n}"] = files | {f"Data/mod{n}/own": f"own {n}", "loader.dll": "shared"}

installed = rng.sample(list(library), 80 * scale)
game = dict(clean)
for name in installed:
    game.update(library[name])

# The player brought back one file from each of some early mods, which contradicts the order.
for name in installed[: 10 * scale]:
    path = next(iter(library[name]))
    game[path] = library[name][path]
for path in rng.sample(popular, 20):
    game[path] = "edited"
for path in rng.sample(popular, 20):
    del game[path]

write("clean", clean)
write("game", game)
for name, files in library.items():
    write(f"library/{name}", files)

program = os.environ["PROGRAM"]
inputs = ["game", "--clean", "clean", "--mods", "library"]
assert "Contradiction 1:" in run(program, "preview", *inputs)
run(program, "apply", *inputs, "--to", "layers")
run(program, "rebuild", "layers", "--to", "again")
subprocess.run(["diff", "-r", "game", "again"], check=True)

with open("layers/layers.json") as file:
    manifest = json.load(file)
assert sorted(manifest["order"]) == sorted(installed)

shutil.copytree("clean", "by_hand")
for name in manifest["order"]:
    shutil.copytree(f"layers/mods/{name}", "by_hand", dirs_exist_ok=True)
for path in manifest["deleted"]:
    os.remove(f"by_hand/{path}")
shutil.copytree("layers/personal", "by_hand", dirs_exist_ok=True)
subprocess.run(["diff", "-r", "game", "by_hand"], check=True)

# The last layer has the player's edits and deletions, the files that the report shows as overruled,
# and nothing else.
with open("layers/report.txt") as file:
    lists = re.findall(r"\(overruled: left to the last layer\)\n((?: {6}.*\n)+)", file.read())
overruled = {path for paths in lists for path in paths.split()}
edited = {path for path, contents in game.items() if contents == "edited"}
personal = {
    os.path.relpath(f"{folder}/{name}", "layers/personal")
    for folder, _, names in os.walk("layers/personal")
    for name in names
}
assert personal == edited | overruled
assert set(manifest["deleted"]) == set(clean) - set(game)

# The order needn't leave the fewest files unexplained, and the true order may leave fewer. These are
# the counts that it has reached on these two games, so that a change for the worse is noticed.
reached = {1: 28, 20: 195}
print(f"{len(personal)} files in the last layer")
if scale in reached:
    assert len(personal) <= reached[scale]

# Half of the library is left out. The rest of the installed mods still give the game back.
left_out = list(library)[::2]
leave_out = [word for name in left_out for word in ("--leave-out", name)]
listed = "".join(f"  {name}\n" for name in sorted(left_out))
assert f"Left out, as you asked:\n{listed}\n" in run(program, "preview", *inputs, *leave_out, "--all")
run(program, "apply", *inputs, *leave_out, "--to", "fewer")
assert set(os.listdir("fewer/mods")) == set(installed) - set(left_out)
run(program, "rebuild", "fewer", "--to", "from_fewer")
subprocess.run(["diff", "-r", "game", "from_fewer"], check=True)

# With each mod wrapped in a folder, --anywhere finds the same layers.
os.mkdir("wrapped")
for name in library:
    os.renames(f"library/{name}", f"wrapped/{name}/v1")
inputs = ["game", "--clean", "clean", "--mods", "wrapped", "--anywhere"]
assert run(program, "preview", *inputs, "--all").count(": v1/ to ./\n") == len(installed)
run(program, "apply", *inputs, "--to", "found")
subprocess.run(["diff", "-r", "-x", "report.txt", "layers", "found"], check=True)
run(program, "apply", *inputs, *leave_out, "--to", "found_fewer")
subprocess.run(["diff", "-r", "-x", "report.txt", "fewer", "found_fewer"], check=True)

# Only the largest game takes long enough to be timed.
if scale >= 20:
    assert seconds["preview --anywhere"] < 1.5 * seconds["preview"]
