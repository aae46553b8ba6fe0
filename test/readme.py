#!/usr/bin/env python3
# Runs README.md's example with the built program, $PROGRAM. It runs in an empty folder.
import pathlib, re, subprocess, textwrap

readme = (pathlib.Path(__file__).parent.parent / "README.md").read_text()
example = readme.split("## An example\n")[1].split("\n## ")[0]
blocks = re.findall(r"^ {4}.*\n(?:\n? {4}.*\n)*", example, re.M)
make_folders, play, preview, printed, round_trip = map(textwrap.dedent, blocks)


def run(commands):
    script = 'untangle() { "$PROGRAM" "$@"; }\n' + commands
    return subprocess.check_output(["sh", "-ec", script], text=True)


assert run(make_folders + play + preview) == printed
assert run(round_trip) == f"{printed}\nWrote the layers to layers.\nWrote the game to again.\n"
