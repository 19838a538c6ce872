#!/usr/bin/env python3
"""Checks what -o may replace, through real links, pipes and redirected streams.

It never replaces an input. A worksheet only replaces a file that has nothing to lose, and the other
outputs replace any other file.
"""
import os
import subprocess
from itertools import product
from pathlib import Path

FILES = {
    "words": "word,replacement,cost\n内存,記憶體,3\n内,內,4\n存,,5\n",
    "in": "内存\n",
    "choices": "source,wording\n内存,記憶體\n",
    "other": "内存\n",
}
WORKSHEET = ["words", "in", "--worksheet"]


def enter_new_folder(path):
    path.mkdir()
    os.chdir(path)
    for name, text in FILES.items():
        Path(name).write_text(text, "utf-8")
        os.symlink(name, f"{name}.symlink")
        os.link(name, f"{name}.hardlink")


def run(*arguments, **options):
    options = {"stdout": subprocess.PIPE, "stderr": subprocess.PIPE, **options}
    return subprocess.run([os.environ["PROGRAM"], *arguments], timeout=60, **options)


def save_worksheet(out, **options):
    return run(*WORKSHEET, "-o", out, **options)


def check_that_inputs_are_spared(top):
    # The operands, and the file that standard input is redirected from.
    commands = [
        (["words", "in"], "other"),
        (["words.symlink", "in.hardlink"], "other"),
        (["words"], "in"),
        (["words"], "in.symlink"),
        (["words", "-"], "in"),
        (["words", "/dev/stdin"], "in"),
        (["/dev/stdin", "in"], "words"),
    ]
    spellings = ["{}", "./{}", "{}.symlink", "{}.hardlink"]
    text = "記憶體\n  内存: 記憶體 | 內存 (+6)\n".encode()
    outputs = [(["--text"], text), ([], run("words", "in", check=True).stdout)]
    targets = [(name, []) for name in ["words", "in", "other"]] + [("choices", ["--choices", "choices"])]
    for number, case in enumerate(product(commands, outputs, targets, spellings)):
        (operands, redirected), (output, result), (target, choices), spelling = case
        enter_new_folder(top / str(number))
        out = spelling.format(target)
        with open(redirected) as stdin:
            ran = run(*operands, *output, *choices, "-o", out, stdin=stdin)

        if target == "other":
            assert (ran.returncode, Path(out).read_bytes()) == (0, result), (case, ran)
        else:
            assert (ran.returncode, Path(out).read_text("utf-8")) == (2, FILES[target]), (case, ran)
            assert ran.stderr == b"lattice: --out is one of the inputs\n", (case, ran)


def check_that_a_worksheet_destroys_nothing(sheet):
    filled = sheet.decode().replace("内存,,", "内存,內存,")
    contents = [None, b"", sheet, sheet[::-1], filled.encode(), filled.encode("gb18030")]
    for number, (held, link) in enumerate(product(contents, [None, os.symlink, os.link])):
        file = Path(f"file{number}")
        out = Path(f"link{number}") if link else file
        if held is not None:
            file.write_bytes(held)
        if link is os.symlink or (link and held is not None):
            link(file, out)

        ran = save_worksheet(out)
        if held in (None, b"", sheet):
            assert (ran.returncode, out.read_bytes()) == (0, sheet), (held, link, ran)
        else:
            assert ran.returncode == 2 and f"{out} already exists".encode() in ran.stderr, (link, ran)
            assert out.read_bytes() == file.read_bytes() == held
        assert out.is_symlink() == (link is os.symlink)


def check_that_a_worksheet_goes_to_pipes_and_devices(sheet):
    assert save_worksheet("/dev/null").returncode == 0
    assert save_worksheet("/dev/stdout").stdout == sheet
    os.mkfifo("pipe")
    with subprocess.Popen(["timeout", "60", "cat", "pipe"], stdout=subprocess.PIPE) as reader:
        assert save_worksheet("pipe").returncode == 0 and reader.stdout.read() == sheet


def check_that_a_worksheet_spares_redirected_streams(sheet):
    # A standard stream is written to, even if it's redirected to a file.
    os.symlink("/dev/stdout", "stdout.link")
    streams = {"/dev/stdout": "stdout", "/dev/fd/1": "stdout", "stdout.link": "stdout", "/dev/stderr": "stderr"}
    for (out, stream), held in product(streams.items(), [b"", b"earlier\n"]):
        Path("log").write_bytes(held)
        with open("log", "ab") as log:
            assert save_worksheet(out, **{stream: log}).returncode == 0, (out, held)
        assert Path("log").read_bytes() == held + sheet, (out, held)

    # Any other descriptor is written to only if its file is empty.
    for held in [b"", b"earlier\n"]:
        Path("log").write_bytes(held)
        with open("log", "ab") as log:
            ran = save_worksheet(f"/dev/fd/{log.fileno()}", pass_fds=[log.fileno()])
        assert (ran.returncode, Path("log").read_bytes()) == ((3, held) if held else (0, sheet)), ran

    # Naming the file itself would replace it, although it's standard output too.
    with open("log", "ab") as log:
        assert save_worksheet("log", stdout=log).returncode == 2
    assert Path("log").read_bytes() == b"earlier\n"


top = Path.cwd()
enter_new_folder(top / "worksheets")
printed = run(*WORKSHEET, check=True).stdout
check_that_a_worksheet_destroys_nothing(printed)
check_that_a_worksheet_goes_to_pipes_and_devices(printed)
check_that_a_worksheet_spares_redirected_streams(printed)
check_that_inputs_are_spared(top)
