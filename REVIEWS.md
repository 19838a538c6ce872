# Reviews

## 2027-01-08, at b30b9a8

Two bugs, both in reading input. I found none in the conversion, the picture or `--group`.

### Bugs

**1. With two `--choices`, the first file is ignored without a word, and `-o` can destroy it.**

    printf 'source,wording\n内存,內存\n' > house.csv
    printf 'source,wording\n工程序号码,工程序號碼\n' > chapter.csv
    tmp/main example/dictionary.csv example/sentences.txt --clean \
      --choices house.csv --choices chapter.csv

- *Right answer:* either line 2 ends in 太多內存。, as it does with house.csv alone, or the command is
  refused with 2. README.md suggests both a house list for every chapter and a chapter's worksheet,
  so an editor will try them together. Many tools let the last option win, but here that loses
  decisions from a finished text, where nothing shows it.
- *What it did:* line 2 ends in 太多記憶體。, with exit 0 and no message. It also exits with 0 if the
  first file doesn't exist.
- With `-o house.csv` added, it exits with 0 and replaces the house list with the converted text.
  NOTES.md says that `-o` is refused if it's the same file as the choices.

**2. A space beside a quoted cell gets the whole file refused.** This is minor, since it's loud.

    printf 'word, replacement, cost\n内存, "記憶體", 3\n' > words.csv
    echo 内存 | tmp/main words.csv --text

- *Right answer:* 記憶體, as without the quotes. NOTES.md says "Spaces around a CSV cell are dropped",
  and someone who types a space after each comma has to quote any note that holds a comma.
- *What it did:* exit 1, with `line 2: an unquoted cell contains a quote`. `内存,"記憶體" ,3` is refused
  too, and so is `内存, "內存"` in a file of choices.

### For the owner to decide

README.md or NOTES.md names or allows each of these. I tried them all, and each exits with 0.

- **Saving a worksheet again wipes the filled-in one.** Running README.md's
  `--worksheet -o tmp/choices.csv` a second time replaces your wordings with empty cells.
- **`cat chapter.txt | tmp/main words.csv --clean -o chapter.txt` replaces the original,** since a
  piped file can't be recognized.
- **A row without a line that matches nothing is never reported.** So a source that's typed in
  traditional characters (內存 for 内存) decides nothing. That now goes for a shared row of a grouped
  worksheet too.
- **An old worksheet can decide stretches that you never saw.** A shared row also decides repeats
  that you add later. And if you insert a line, a row with a line and a character moves to whichever
  stretch with that source is now in its place.
- **A misspelled `line` heading spreads a decision.** Under `source,wording,lines`, the row
  `内存,內存,2` applies to every line, because other columns are ignored.
- **Emptying an exception's wording doesn't undecide it** in a grouped worksheet whose shared row is
  filled in. It takes the shared wording. (NOTES.md's open question is about these exceptions.)
- **A worksheet's cell can look like a formula.** The lines `=1+内存` and `- 占用` give contexts that
  start with `=` and `-`. I had no spreadsheet to open them in.
- **`--text` prints control characters as they are,** so a terminal obeys escapes in a manuscript.
- **Deciding one very long, repetitive stretch takes much memory.** 20,000 characters took 2.5
  seconds and 2.1 GB, as README.md says.

### What I tried

- 4,000 random dictionaries, texts and choices, against a model of my own that lists every division.
  They had ties, negative costs, quotes, commas, spaces, emoji, variation selectors and mixed line
  endings. I compared `--clean`, the worksheet's rows and extra costs, the grouped counts, passing
  both worksheets back, filling in a row, and every path in the SVG. All agreed.
- Files that are empty, cut short, joined or piped, the program piped into itself, a full disk, the
  extreme costs and widths, and about 14,000 different characters in an SVG, which still parsed.
- A dictionary of 357,000 words on a million characters: 8 seconds, whether on 6,500 lines or one.
  Single stretches of 100,000 characters took under a second with `--text`. Only a far-fetched case
  was slow: words of 300 different lengths on a line of 200,000 characters took 53 seconds.
- A picture with tangled, decided and wrapped stretches, in Chromium. I had no Chinese font, so I
  saw the layout but not how real glyphs fit their cards.

## 2027-01-08, at c485021

A second look, where the review above didn't go. One minor bug, in the picture's colors. The code
hasn't changed since that review, so its two bugs are still open.

### Bugs

**3. A word that changes nothing is orange if it lies between two words that do.** This is minor,
since the text and the listed wordings are right.

    printf 'word,replacement,cost\n布隆迪,蒲隆地,3\n布,,5\n隆,,5\n迪,,5\n' > words.csv
    echo 布隆迪 | tmp/main words.csv -o burundi.svg
    grep -c "class='card other above rewording'" burundi.svg

- *Right answer:* 2. On the detour 布|隆|迪, just 布 and 迪 are orange, since the chosen 蒲隆地 has 隆
  in the same place. README.md says that "the words responsible" are orange, and the legend says
  that orange "changes the wording". NOTES.md's rule for two words that could be blamed doesn't
  apply, as every word keeps its length.
- *What it did:* 3. 隆 is orange too. If the replacement is 蒲隆迪 instead, just 布 is, rightly.

### For the owner to decide

README.md or NOTES.md allows each of these, and each exits with 0 and no message.

- **Two stray quotes in a note column swallow the rows between them.** That's valid CSV, since other
  columns may hold line breaks, but it's easy to type as ditto marks. Under
  `word,replacement,cost,note`, the rows `内存,記憶體,3,"` and `硬件,硬體,3,"` lose 硬件, which
  `--clean` then leaves unconverted. A file of choices loses decisions in the same way.
- **A house rule stops applying when a neighbor joins its stretch.** With the example dictionary and
  the choice `内存,內存`, 占用内存 gets 內存, but 内存在哪里 gets 記憶體, since its stretch is 内存在. It's
  still open in the worksheet, but `--clean` doesn't show that.
- **An invisible character disables an entry.** 内存 followed by a zero-width space (U+200B), as
  pasted from a web page, doesn't match 内存, and isn't trimmed as a space is.
- **A book's picture is slow to open.** For the example repeated to 10,000 characters, it's 6 MB and
  Chromium drew it in 5 seconds. At 100,000, it's 61 MB and took 76 seconds. At 1.1 million, it's
  690 MB, which I didn't open, and making it took 3 seconds and 1.7 GB.

### What I tried

- The sides and colors of 95,000 detours, read from the SVGs of 8,000 random dictionaries, half of
  them with choices. Every path below the line kept the wording, and every detour that changed it
  was above with an orange word. Three harmless ones were only above, as NOTES.md allows. Bug 3 came
  up in about 1,300. In 13 others the blame was doubtful, in stretches where another word changes
  its length, and I don't count those.
- Saving through links, dangling links and pipes, to odd names, and from four runs at once. Signals
  while reading or saving left the old file or the whole new one, though Ctrl-C can leave a hidden
  temporary file until the next save.
- A pipe that stalls for two minutes at either end, input that comes a byte at a time, a terminal,
  closed streams, and empty, extra or misplaced arguments.
- Files in GB18030 and UTF-16, and CSV with CR line endings, which are all refused. Also 21 ways to
  write a cost, and passing back a worksheet with a 3.6 MB row.
- Markup, tabs, control characters and Hebrew in a picture, in Chromium. I had no Chinese font or
  spreadsheet either, so real glyphs and a spreadsheet's round trip are still untried.
