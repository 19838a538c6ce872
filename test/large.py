#!/usr/bin/env python3
"""Runs the built program on a full-size dictionary, a book's worth of text and one huge stretch."""
import os
import random
import subprocess
from pathlib import Path


def run(sentences, *options):
    command = [os.environ["PROGRAM"], "words.csv", *options]
    return subprocess.check_output(command, input=sentences.encode(), timeout=60).decode()


rng = random.Random(1)
characters = [chr(0x4E00 + offset) for offset in range(600)]
words = sorted({"".join(rng.choices(characters, k=rng.randint(1, 6))) for _ in range(400_000)})
rows = [f"{word},{word[::-1] if rng.random() < 0.1 else ''},{rng.randint(1, 20)}" for word in words]
rows += ["哈,,1", "哈哈,,1", "哈哈哈,LOL,9", "呵,,1", "呵呵,,1", "呵呵呵呵,呵呵,9"]
Path("words.csv").write_text("\n".join(["word,replacement,cost", *rows]), "utf-8")

book = "\n".join("".join(rng.choices(words, k=10)) for _ in range(3000))
picture = run(book)
assert ">Line 3000:" in picture and picture.endswith("</svg>\n")

laugh = "哈" * 100_000
assert run(laugh, "--text").startswith(f"{laugh}\n  {laugh}: {laugh} | ")
assert run(laugh).count("class='panel'") == 1

# Here, ways get to one position with thousands of different lengths of the same wording.
assert run("呵" * 100_000).count("class='panel'") == 1
