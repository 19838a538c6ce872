# Word Boundary Lattice

When mainland text is adapted for Taiwan, the result can depend on where the words end: 体内|存在
becomes 體內存在, but 体|内存|在 becomes 體記憶體在. This command finds every way that your dictionary
can divide a sentence, picks the cheapest, and draws an SVG that forks only where the wording is at
stake.

## Running it

    stet build
    tmp/main example/dictionary.csv example/sentences.txt -o tmp/lattice.svg
    echo 病人体内存在病毒。 | tmp/main example/dictionary.csv --text

The last line prints the conversion, the cheapest other wordings with their extra costs, and the
characters that passed through:

    病人體內存在病毒。
      体内存在: 體內存在 | 體記憶體在 (+4.5)
      not in the dictionary: [。]

Sentences go one to a line, in a file or on standard input. The dictionary is CSV, and both are
UTF-8. An empty replacement keeps the word, and other columns are ignored. Empty rows are skipped,
and so is a row below the header that only has text in those other columns, such as a section title.
A word or a replacement with a line break inside it is refused.

    word,replacement,cost
    内存,記憶體,3
    存在,,2.5

| Option | |
|-|-|
| `-o FILE` | Save the result instead of printing it. |
| `--text` | Write text instead of SVG. |
| `--width N` | Wrap rows at N pixels. The default is 1200. |
| `--unknown-cost COST` | What a missing character costs, even 0 or less. The default is the dearest word's cost + 1, and at least 1. |

It exits with 1 for a mistake in the dictionary, 2 for a wrong option or unreadable input, and 3 if
the result can't be written.

## Reading the picture

Open it in a browser that has a Chinese font. Each card is a word, with its source above its output.

- **The blue line** is the cheapest division. Blue text was replaced.
- **A panel** is an open stretch. Detours that change the wording run above the line, with the words
  responsible in orange, and harmless ones run below it (NOTES.md has two rare exceptions). Each
  card has its cost under it.
- **A stack marked ×3** is a collapsed stretch, whose three divisions give the same wording.
- **Yellow with a dotted underline** is a character that's missing from the dictionary.

## What's proved and what's tested

Apart from the one on line breaks, the proofs start from a sentence and a dictionary that have been
read. They stop at positions on the page, and cover every run that finishes, but don't rule out a
crash.

**Proved**

- *Line breaks.* No word or replacement of a dictionary that's accepted holds a line feed or a
  carriage return. Which dictionaries are accepted is only tested.
- *Words.* Each word that's found is in the dictionary, with its replacement and its cost. None is
  overlooked, provided that a word has as many characters alone as it has in the sentence. That
  proviso is only tested, on flags, joined emoji and other hard cases.
- *Missing characters.* A character passes through just where the words leave it in a gap, as
  NOTES.md defines one, and it's unchanged.
- *Stretches.* Cutting a sentence keeps each character once and in order, and each word in its
  place. There's a cut wherever no word crosses.
- *The choice.* Every sentence has a complete division. The chosen one covers each character once
  and in order, and no division of the whole sentence is cheaper. The converted text and the total
  cost are that division's.
- *Listed words.* At the default cost of a missing character, the chosen division never passes the
  whole of a word that's found through as missing characters, whatever the dictionary's costs are.
  That the command uses this cost when `--unknown-cost` is left out is only tested.
- *Opening.* A stretch is open exactly when two of its divisions give different wording.
- *A stretch's layout.* Every path through its cards is a division, and none comes to a dead end.
  The middle line is the chosen division, and an open stretch has a path for every other. No two
  cards overlap.
- *The page's layout.* Wrapping keeps each item once and in order, and only a row with a single item
  can be too wide. The spaces set aside for stretches, headings and lines of text don't overlap, and
  are within the page. That each drawing stays in its space is only tested.

**Only tested**

- The SVG itself. Tests read it back, and compare it with a slow model that lists every division of
  1,500 small samples. They follow its lines across rows and sentences at four page widths, look for
  the mark on each missing character (on detours too), and check its costs and counts. They also
  check that no row, panel, card or text covers another or runs off the page.
- Which division wins a tie, which side a detour goes on, which words are orange, the other wordings
  that are listed, and the count of a stretch's divisions.
- Reading the dictionary (its empty rows too) and the sentences, the options, `--text`, and saving.

The width of text is estimated, by both the program and the tests, since your browser picks the
fonts. An unusually wide glyph, such as Ⅷ, 〰 or an Indic conjunct in some fonts, can still run over
its card or the page's edge.
