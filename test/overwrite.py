#!/usr/bin/env python3
"""However the files are named or passed, -o replaces any file but an input."""
import os
import subprocess
from itertools import product
from pathlib import Path

CONTENTS = {"words": "word,replacement,cost\n软件,軟體,1\n", "in": "软件\n", "other": "软件\n"}

# The operands, and the file that standard input is redirected from.
COMMANDS = [
    (["words", "in"], "other"),
    (["words.symlink", "in.hardlink"], "other"),
    (["words"], "in"),
    (["words"], "in.symlink"),
    (["words", "-"], "in"),
    (["words", "/dev/stdin"], "in"),
    (["/dev/stdin", "in"], "words"),
]
SPELLINGS = ["{}", "./{}", "{}.symlink", "{}.hardlink"]


def make_files(folder):
    folder.mkdir()
    for name, text in CONTENTS.items():
        (folder / name).write_text(text, "utf-8")
        os.symlink(name, folder / f"{name}.symlink")
        os.link(folder / name, folder / f"{name}.hardlink")


for number, case in enumerate(product(COMMANDS, CONTENTS, SPELLINGS)):
    (operands, redirected), target, spelling = case
    folder, out = Path(str(number)), spelling.format(target)
    make_files(folder)
    with open(folder / redirected) as stdin:
        command = [os.environ["PROGRAM"], *operands, "--text", "-o", out]
        run = subprocess.run(command, cwd=folder, stdin=stdin, capture_output=True, timeout=60)

    expected = (0, "軟體\n") if target == "other" else (2, CONTENTS[target])
    assert (run.returncode, (folder / out).read_text("utf-8")) == expected, (case, run)
