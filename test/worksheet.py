#!/usr/bin/env python3
"""Wherever -o leads, saving a worksheet never destroys what a file held."""
import os
import subprocess
from itertools import product
from pathlib import Path

Path("words").write_text("word,replacement,cost\n内存,記憶體,3\n内,內,4\n存,,5\n", "utf-8")
Path("in").write_text("内存\n", "utf-8")
COMMAND = [os.environ["PROGRAM"], "words", "in", "--worksheet"]
SHEET = subprocess.check_output(COMMAND, timeout=60)
FILLED = SHEET.decode().replace("内存,,", "内存,內存,")


def save(out, **streams):
    streams = {"stdout": subprocess.PIPE, "stderr": subprocess.PIPE, **streams}
    return subprocess.run([*COMMAND, "-o", out], timeout=60, **streams)


CONTENTS = [None, b"", SHEET, SHEET[::-1], FILLED.encode(), FILLED.encode("gb18030")]
for number, (held, link) in enumerate(product(CONTENTS, [None, os.symlink, os.link])):
    file = Path(f"file{number}")
    out = Path(f"link{number}") if link else file
    if held is not None:
        file.write_bytes(held)
    if link is os.symlink or (link and held is not None):
        link(file, out)

    run = save(out)
    if held in (None, b"", SHEET):
        assert (run.returncode, out.read_bytes()) == (0, SHEET), (held, link, run)
    else:
        assert run.returncode == 2 and f"{out} already exists".encode() in run.stderr, (link, run)
        assert out.read_bytes() == file.read_bytes() == held
    assert out.is_symlink() == (link is os.symlink)

# Pipes and devices are written to.
assert save("/dev/null").returncode == 0
assert save("/dev/stdout").stdout == SHEET
os.mkfifo("pipe")
with subprocess.Popen(["timeout", "60", "cat", "pipe"], stdout=subprocess.PIPE) as reader:
    assert save("pipe").returncode == 0 and reader.stdout.read() == SHEET

# So is a standard stream, even if it's redirected to a file.
os.symlink("/dev/stdout", "stdout.link")
STREAMS = {"/dev/stdout": "stdout", "/dev/fd/1": "stdout", "stdout.link": "stdout", "/dev/stderr": "stderr"}
for (out, stream), held in product(STREAMS.items(), [b"", b"earlier\n"]):
    Path("log").write_bytes(held)
    with open("log", "ab") as log:
        assert save(out, **{stream: log}).returncode == 0, (out, held)
    assert Path("log").read_bytes() == held + SHEET, (out, held)

# Any other descriptor is written to only if its file is empty.
for held in [b"", b"earlier\n"]:
    Path("log").write_bytes(held)
    with open("log", "ab") as log:
        run = save(f"/dev/fd/{log.fileno()}", pass_fds=[log.fileno()])
    assert (run.returncode, Path("log").read_bytes()) == ((3, held) if held else (0, SHEET)), run

# Naming the file itself would replace it, although it's standard output too.
with open("log", "ab") as log:
    assert save("log", stdout=log).returncode == 2
assert Path("log").read_bytes() == b"earlier\n"
