#!/usr/bin/env python3
"""Follows the lines in the built program's SVG, and checks what each path reads."""
import os
import re
import subprocess
from collections import defaultdict
from pathlib import Path
from xml.etree import ElementTree

EXAMPLE = Path(__file__).resolve().parent.parent / "example"
TANGLED_WORDS = "哈,,1,\n哈哈,,1.5,\n哈哈哈,LOL,2,\n哈罗,哈囉,2,\n罗,羅,1,\n"


def shapes(element, x=0, y=0):
    """Yields each element with its classes, and the origin that it's drawn from."""
    if moved := re.fullmatch(r"translate\((\d+) (\d+)\)", element.get("transform", "")):
        x, y = x + int(moved[1]), y + int(moved[2])
    yield element, element.get("class", "").split(), x, y
    for child in element:
        yield from shapes(child, x, y)


def find(element, name):
    return next(shape for shape, classes, _, _ in shapes(element) if name in classes)


def steps_in(picture):
    """Maps each point to the lines and cards that start there, as (end, source, output)."""
    steps = defaultdict(list)
    for shape, classes, x, y in shapes(picture):
        if "card" in classes:
            face = find(shape, "face")
            left, middle = x + int(face.get("x")), y + int(face.get("y")) + int(face.get("height")) // 2
            source, output = find(shape, "source").text, find(shape, "output").text
            if "missing" in classes:
                assert source == output and find(shape, "mark") is not None
            steps[left, middle].append(((left + int(face.get("width")), middle), source, output))
        elif "link" in classes or "lead" in classes:
            for line in shape.get("d").split("M")[1:]:
                numbers = [int(number) for number in re.findall(r"-?\d+", line)]
                start = numbers[:2]
                end = [numbers[2], numbers[1]] if "H" in line else numbers[-2:]
                if start != end:
                    steps[x + start[0], y + start[1]].append(((x + end[0], y + end[1]), "", ""))
    return steps


def readings(steps, point):
    if point not in steps:
        return {("", "")}
    return {
        (source + more_source, output + more_output)
        for end, source, output in steps[point]
        for more_source, more_output in readings(steps, end)
    }


def wordings_drawn(sentence):
    # The page is wide enough for the sentence to be on one row.
    command = [os.environ["PROGRAM"], "words.csv", "--width", "100000"]
    picture = ElementTree.fromstring(subprocess.check_output(command, input=sentence.encode()))
    steps = steps_in(picture)
    starts = set(steps) - {end for onward in steps.values() for end, _, _ in onward}
    assert len(starts) == 1, (sentence, starts)
    found = readings(steps, starts.pop())
    assert {source for source, _ in found} == {sentence}, found
    wordings = {output for _, output in found}
    assert "".join(find(picture, "converted").itertext()) in wordings
    return wordings


Path("words.csv").write_bytes((EXAMPLE / "dictionary.csv").read_bytes() + TANGLED_WORDS.encode())
examples = (EXAMPLE / "sentences.txt").read_text("utf-8").splitlines()
assert [len(wordings_drawn(sentence)) for sentence in examples] == [2, 4, 3, 4]
assert wordings_drawn("体内存在") == {"體內存在", "體記憶體在"}
assert wordings_drawn("哈哈哈罗") == {"哈哈哈羅", "LOL羅", "哈哈哈囉"}
assert wordings_drawn("<a href='x'>&软件") == {"<a href='x'>&軟體"}
assert "哈LOLLOL哈囉" in wordings_drawn("哈" * 8 + "罗")
