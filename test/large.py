#!/usr/bin/env python3
"""Runs the built program on a full-size dictionary, a book's worth of text and one huge stretch."""
import csv
import io
import os
import random
import subprocess
from collections import Counter
from pathlib import Path


def run(sentences, *options):
    command = [os.environ["PROGRAM"], "words.csv", *options]
    return subprocess.check_output(command, input=sentences.encode(), timeout=60).decode()


def choose(rows):
    with open("choices.csv", "w", encoding="utf-8", newline="") as file:
        csv.writer(file).writerows(rows)
    return "--choices", "choices.csv"


def read_worksheet(text):
    return list(csv.reader(io.StringIO(text.removeprefix("\ufeff"))))


rng = random.Random(1)
characters = [chr(0x4E00 + offset) for offset in range(600)]
words = sorted({"".join(rng.choices(characters, k=rng.randint(1, 6))) for _ in range(400_000)})
rows = [f"{word},{word[::-1] if rng.random() < 0.1 else ''},{rng.randint(1, 20)}" for word in words]
rows += ["哈,,1", "哈哈,,1", "哈哈哈,LOL,9", "呵,,1", "呵呵,,1", "呵呵呵呵,呵呵,9"]
Path("words.csv").write_text("\n".join(["word,replacement,cost", *rows]), "utf-8")

book = "\n".join("".join(rng.choices(words, k=10)) for _ in range(3000))
picture = run(book)
assert ">Line 3000:" in picture and picture.endswith("</svg>\n")

# Every open stretch of the book is decided, against its cheapest wording.
header, *open_rows = read_worksheet(run(book, "--worksheet"))
assert len(open_rows) > 1000
for row in open_rows:
    row[3] = row[4].split(" | ")[1].split(" ")[0]
choices = choose([header, *open_rows])
decided_rows = read_worksheet(run(book, "--worksheet", *choices))[1:]
assert [row[:4] for row in decided_rows] == [row[:4] for row in open_rows]
assert run(book, *choices).count("class='open decided'") == len(open_rows)

# These replacements keep their words' lengths.
finished = run(book, "--clean", *choices).split("\n")
assert [len(line) for line in finished] == [len(line) for line in book.split("\n")]
for line, character, _, wording, _, _ in open_rows:
    assert finished[int(line) - 1].startswith(wording, int(character) - 1)

# Every stretch now comes twice, and the choices only decide those in the first copy.
twice = f"{book}\n{book}"
grouped_rows = read_worksheet(run(twice, "--worksheet", "--group"))[1:]
counts = Counter(row[2] for row in open_rows)
assert [(row[2], int(row[6])) for row in grouped_rows] == [(s, 2 * n) for s, n in counts.items()]
expected = run(twice, "--text", *choices)
grouped = read_worksheet(run(twice, "--worksheet", "--group", *choices))
assert sum(int(row[6]) for row in grouped[1:]) == 2 * len(open_rows)
assert run(twice, "--text", *choose(grouped)) == expected

(shared,) = read_worksheet(run("哈哈哈，" * 100_000, "--worksheet", "--group"))[1:]
assert shared[:4] == ["", "", "哈哈哈", ""] and shared[6] == "100000"

laugh = "哈" * 100_000
assert run(laugh, "--text").startswith(f"{laugh}\n  {laugh}: {laugh} | ")
assert run(laugh).count("class='panel'") == 1

# Here, ways get to one position with thousands of different lengths of the same wording.
assert run("呵" * 100_000).count("class='panel'") == 1

for source, wording in [
    (laugh, "哈哈LOL" * 20_000),
    ("呵" * 100_000, "呵" * 99_998),
    # This is the worst case, since the words that halve their length could be anywhere.
    ("呵" * 5000, "呵" * 3750),
]:
    assert run(source, "--clean", *choose([("source", "wording"), (source, wording)])) == wording
