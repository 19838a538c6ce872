# Word Boundary Lattice

When mainland text is adapted for Taiwan, the result can depend on where the words end: 体内|存在
becomes 體內存在, but 体|内存|在 becomes 體記憶體在. This command finds every way that your dictionary
can divide a sentence, picks the cheapest, and draws an SVG that forks only where the wording is at
stake.

## Running it

    stet build
    tmp/main example/dictionary.csv example/sentences.txt -o tmp/lattice.svg
    echo 病人体内存在病毒。 | tmp/main example/dictionary.csv --text

The last line prints the conversion, and each other wording with its extra cost:

    病人體內存在病毒。
      体内存在: 體內存在 | 體記憶體在 (+4.5)

Sentences go one to a line, in a file or on standard input. The dictionary is CSV, and both are
UTF-8. An empty replacement keeps the word, and other columns are ignored.

    word,replacement,cost
    内存,記憶體,3
    存在,,2.5

| Option | |
|-|-|
| `-o FILE` | Save the result instead of printing it. |
| `--text` | Write text instead of SVG. |
| `--width N` | Wrap rows at N pixels. The default is 1200. |
| `--unknown-cost COST` | What a missing character costs. The default is the dearest word's cost + 1. |

It exits with 1 for a mistake in the dictionary, 2 for a wrong option or unreadable input, and 3 if
the result can't be written.

## Reading the picture

Open it in a browser that has a Chinese font. Each card is a word, with its source above its output.

- **The blue line** is the cheapest division. Blue text was replaced.
- **A panel** is an open stretch. Detours that change the wording run above the line, with the words
  responsible in orange, and harmless ones run below it. Each card has its cost under it.
- **A stack marked ×3** is a collapsed stretch, whose three divisions give the same wording.
- **Yellow with a dotted underline** is a character that's missing from the dictionary.

## What's proved and what's tested

Proved, for any stretch and the words that were found in it:

- The chosen division covers each character exactly once and in order, and no division is cheaper.
- A stretch is collapsed only if all of its divisions give the same wording.
- A character that's treated as missing has itself as its output.
- In the layout, a card leads only to cards that start where it ends in the source. Only the
  stretch's first and last words touch its two ends.

Only tested, against a slow model that lists every division of 1,500 small samples: finding the
words and the missing characters, cutting a sentence into stretches, that a stretch opens only if
two wordings differ, that an open one shows every division and has no dead end, the other wordings
that are listed, and that no cards overlap. The SVG itself is tested by following its lines and
checking its marks. Reading and saving files is tested too.

Checked on every run: that each stretch has a complete division.
