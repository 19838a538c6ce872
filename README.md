# Word Boundary Lattice

This command is for editors who adapt mainland Chinese text for Taiwan. Chinese has no spaces, and
the result can depend on where the words end: 体内|存在 becomes 體內存在, but 体|内存|在 becomes
體記憶體在. You give it your sentences and your own dictionary. It converts each sentence, and draws a
picture that forks only where other word boundaries would change the wording. You can then decide
those places yourself, and write the finished text.

## Running it

From the top of the project, build the program, and draw the example's four sentences:

    stet build
    tmp/main example/dictionary.csv example/sentences.txt -o tmp/lattice.svg

Open tmp/lattice.svg in a browser that has a Chinese font. To get text instead, add `--text`:

    echo 病人体内存在病毒。 | tmp/main example/dictionary.csv --text

That prints the converted sentence, the place that could have another wording, and the characters
that the dictionary lacks:

    病人體內存在病毒。
      体内存在: 體內存在 | 體記憶體在 (+4.5)
      not in the dictionary: [。]

## How a sentence is converted

A **division** is one way to split a sentence into words. Its **wording** is the text that you get
by putting each word's replacement in its place.

Each word in your dictionary has a **cost**, which says how unlikely you think that word is. Give a
common word a low cost, and a rare one a high cost. There's no unit, since costs are only added up
and compared. The program chooses the division with the lowest total. Above, 体内|存在 costs 3 + 2.5
and 体|内存|在 costs 5 + 3 + 2, so the second is shown with +4.5.

The program cuts a sentence at every point that no word crosses, and each part is a **stretch**. The
sentence above has four: 病人, 体内存在, 病毒 and 。. How one is divided has no effect on the others.
A stretch is **open** if two of its divisions have different wordings, however much more one of them
costs. Otherwise it's **collapsed**, and needs no attention. A **detour** is a run of other words
that leaves the chosen division, and ends where it next meets it.

A **missing character** is one that passes through unchanged, and not as part of a word. That can
only happen in a **gap**, which runs from the end of a word (or the sentence's start) to the start
of a word (or the sentence's end), and holds no whole word. So if your dictionary has just 软件, then
软|件 isn't a division. But if it has just 内存 and 存在, then 内存在 can be divided as 内存|在 or as
内|存在.

## Your files and the options

    tmp/main [options] DICTIONARY [SENTENCES]

The sentences go one to a line, in a file or on standard input. The dictionary is a CSV file with
these three columns, and any others are ignored. Both have to be UTF-8.

    word,replacement,cost
    内存,記憶體,3
    存在,,2.5

An empty replacement keeps the word. Empty rows are skipped, and so is a row below the header that
only has text in the other columns, such as a section title. Spaces around a cell are dropped,
whether it's quoted or not. The dictionary is refused if it lists a word twice, or if a word or a
replacement has a line break inside it.

**Two stray quotes in a note column swallow the rows between them,** with no message, here or in a
file of choices. A cell that starts with `"` runs on to the next one, so don't use it as a ditto
mark.

| Option | What it does |
|-|-|
| `-o FILE` | Save the result instead of printing it. |
| `--choices FILE` | Decide stretches yourself, as below. It works with every output, and can be given only once. |
| `--text` | Write text instead of SVG. |
| `--worksheet` | Write the open stretches as CSV, to fill in and pass to `--choices`. |
| `--group` | Give the repeats of a stretch one row of the worksheet. It needs `--worksheet`. |
| `--clean` | Write your input with each sentence converted, and nothing added. |
| `--width N` | Wrap rows at N pixels. The default is 1200. |
| `--unknown-cost COST` | Set what a missing character costs, even 0 or less. The default is the dearest word's cost + 1, and at least 1. |

Give at most one of `--text`, `--worksheet` and `--clean`. The command exits with 1 for a mistake in
the dictionary or the choices, 2 for a wrong option, unreadable input or a file that `-o` mustn't
replace, and 3 if the result can't be written. If an input isn't UTF-8, the message gives the line
of its first bad byte.

## From worksheet to finished text

The example's 工程序号码 wrongly becomes 工程式號碼. To mend that, first save a worksheet, which is a
table of the open stretches for you to fill in:

    tmp/main example/dictionary.csv example/sentences.txt --worksheet -o tmp/choices.csv

A worksheet only replaces a file that's empty or already holds exactly the same bytes, so running
that again can't wipe what you've filled in. Remove the file or choose another name. **The shell's
`>` can still wipe a worksheet,** since it empties the file before this command starts.

The worksheet has a row for each open stretch. Here are its header and its last row:

    line,character,source,wording,options,context
    4,16,工程序号码,,工程式號碼 | 工程序號碼 (+1),d打印机密文件，这个【工程序号码】已经消失。

Open it in a spreadsheet or an editor, put 工程序號碼 under `wording`, and save it as UTF-8 CSV. Leave
the rows that are right as they are.

    4,16,工程序号码,工程序號碼,工程式號碼 | 工程序號碼 (+1),d打印机密文件，这个【工程序号码】已经消失。

Pass the file back as your choices, and check the result in the picture, or with `--text`:

    tmp/main example/dictionary.csv example/sentences.txt --choices tmp/choices.csv --text

The stretch is now decided, and its other wording is cheaper by 1:

      工程序号码: 工程序號碼 (decided) | 工程式號碼 (-1)

Then write the finished text, which keeps your blank lines, spaces, line endings and any byte order
mark:

    tmp/main example/dictionary.csv example/sentences.txt --choices tmp/choices.csv --clean

    病人體內存在病毒。
    研究生命的軟體佔用太多記憶體。
    他相信瘜肉會消失。
    她用iPad列印機密文件，這個工程序號碼已經消失。

### Filling in repeats once

With `--group`, the repeats of an open stretch share a row, and a last column says how many
stretches each row stands for:

    printf '内存不足。\n占用内存。\n' | tmp/main example/dictionary.csv --worksheet --group

    line,character,source,wording,options,context,count
    ,,内存,,記憶體 | 內存 (+6),【内存】不足。,2
    2,1,占用,,佔用 | 占用 (+5.5),【占用】内存。,1

A shared row has no line or character, so filling it in decides all the stretches that it counts. It
stands where the first of them would, and has that one's context. Part of a longer stretch isn't a
repeat. Pass the file to `--choices` as it is.

If your choices already treat some repeats differently, the exceptions keep their own rows, so that
no decision is lost or spread. The shared row is then for the undecided repeats, or if there are
none, for those with the commonest wording.

### Writing choices yourself

A file of choices is read like the dictionary. It needs the columns `source` and `wording`, and may
have `line` and `character`. A stretch's source is its text before it's converted. A row with no
wording is skipped.

    source,wording,line,character
    内存,內存,,
    内存,記憶體,2,
    内存,內存,2,12

A row matches the stretches whose whole source is `source`: everywhere, on that line, or only at
that character of it. The narrowest row wins. Both numbers count from 1, with blank lines and
leading spaces. Any division's wording will do, listed or not, and the cheapest division that gives
it is chosen. A row without a line may match nothing, so one house list can serve every chapter.

**A choice for 内存 doesn't reach the longer stretch 内存在,** which needs a row of its own. That
stretch is still open in the worksheet, but `--clean` doesn't show it.

There's no result, and the message names the row's line, if:

- its source is empty, its line or character isn't a whole number from 1, or it has a character but
  no line;
- an earlier row has the same source, line and character;
- it has a line but matches no stretch, as can happen after you edit your text;
- it matches a stretch, open or collapsed, that can't have its wording, even if a narrower row wins.

Deciding a stretch can take time and memory that grow with the square of its length, if it repeats
itself thousands of times and a replacement changes its length. At 20,000 characters in one
such stretch, that was 3 seconds and 2 GB.

## Reading the picture

Each card is a word, with its source above its output. A heading gives the sentence's line in your
input.

- **The blue line** is the chosen division: the cheapest, or in a decided stretch the cheapest with
  your wording. Blue text was replaced.
- **A panel** is an open stretch. Detours that change the wording run above the line, with the words
  responsible in orange, and harmless ones run below it (NOTES.md has two rare exceptions). Each
  card has its cost under it.
- **An orange word** changes the wording. If every word in the stretch has as many characters in its
  output as in its source, a word is orange exactly when its output differs from the chosen wording
  at the same characters. Where a length changes, the blame can be a guess.
- **A green panel with a heavy border** is an open stretch that you've decided. Its wording is green
  in the converted sentence too.
- **A stack marked ×3** is a collapsed stretch, whose three divisions give the same wording.
- **Yellow with a dotted underline** is a character that's missing from the dictionary.

The width of text is estimated, by both the program and the tests, since your browser picks the
fonts. An unusually wide glyph, such as Ⅷ, 〰 or an Indic conjunct in some fonts, can still run over
its card or the page's edge.

## What's proved

Each of these rules is proved of one step of the work, for every input on which that step finishes.
The proofs don't rule out a crash, and don't cover what the next section lists.

- *Line breaks.* If a dictionary is accepted, none of its words or replacements holds a line feed or
  a carriage return.
- *Words.* Each word that's found is in the dictionary, with its replacement and its cost. None is
  overlooked, as long as your text and your words are split into characters in the same way.
- *Missing characters.* A character can pass through only in a gap, and always can there. It comes
  through unchanged.
- *Stretches.* Cutting a sentence keeps each character once and in order, and each word in its
  place. There's a cut wherever no word crosses.
- *Opening.* A stretch is open exactly when two of its divisions give different wording.
- *The chosen division.* Every sentence has one, and it covers each character once and in order.
  Without choices, no division of the whole sentence is cheaper. The converted text and the total
  cost are the chosen division's.
- *Listed words.* At the default cost of a missing character, an undecided stretch never passes a
  whole word that's found through as missing characters, whatever the dictionary's costs are.
- *Decisions.* An open stretch that a row matches gets exactly the wording of the narrowest such
  row, by a real division, and no cheaper division gives it. Every other stretch stays just as it is
  without choices.
- *Refusing choices.* Once they've been read, choices are refused for just two reasons, and always
  for those: a row with a line matches nothing, or a row matches a stretch that can't have its
  wording. The line that's named is such a row's.
- *The finished text.* Your input is split into sentences and what lies between them with nothing
  lost, and putting it together again changes only the sentences.
- *Grouping.* Each row of the plain worksheet is counted once in the grouped one, and keeps its
  wording. Repeats that all have the same wording, or are all undecided, get one row. A shared row
  counts just the repeats with its wording, and any other repeat has its own row, with a different
  wording filled in.
- *A stretch's layout.* Every path through its cards is a division, and none comes to a dead end.
  The middle line is the chosen division, and an open stretch has a path for every other. No two
  cards overlap.
- *The page's layout.* The spaces set aside for stretches, headings and lines of text don't overlap,
  and are within the page. Splitting a sentence into rows keeps each stretch once and in order.

## What's only tested

- *Reading.* Tests cover the reading of the options, the dictionary, the choices and the sentences,
  including empty rows and spaces around cells. They check that every line that isn't blank is taken
  as a sentence, with the right number. Splitting text into characters is tried on flags, joined
  emoji and other hard cases.
- *Putting the steps together.* Tests run the whole command, to check that each step's result is
  passed to the next. That includes using the default cost when `--unknown-cost` is left out, and
  putting each sentence's conversion in its place for `--clean`.
- *The picture.* Tests read the SVG back, and compare it with a slow model that lists every division
  of 1,500 small samples. They follow its lines across rows and sentences at four page widths, look
  for the mark on each missing character (on detours too), and check its costs and counts. They also
  check that every sentence and row is put on the page, that rows fit `--width`, that each drawing
  stays in its space, and that no row, panel, card or text covers another or runs off the page.
- *Ties, sides and colors.* Tests check which division wins a tie, which side a detour goes on,
  which words are orange, which other wordings are listed, and the count of a stretch's divisions.
- *The worksheet.* Tests check that it has a row for each open stretch, and that passing it back
  unedited changes nothing. That's tried with generated choices on 3,000 small samples, and in every
  output with commas, quotes and other odd characters.
- *The grouped worksheet.* The same is tested for it. So are the order of its rows, which wording is
  shared, that repeats still share a row when there are exceptions, and that filling in a row
  decides the stretches that it counts and no others.
- *Writing and saving.* Tests cover `--text`, and what `-o` may replace. That a worksheet spares
  what a file held is tried on generated contents, through links, and with two runs at once. If
  another program writes the file in the instant before it's replaced, that can still be lost.

## Working on the code

`stet test` runs the tests, and `stet prove` proves the claims. .ci/run has the full check, and
NOTES.md has the rules that a change has to keep. These are the modules in src/, in the order that
the work goes through them:

| Step | Modules |
|-|-|
| Run the command | main, failure |
| Read the files | inputs, spreadsheet, dictionary, cost, manuscript, mistakes |
| Find the words and the stretches | lattice, gaps, cutting |
| Choose a division, and see whether a stretch opens | reading, cheapest, routing, wording, blame |
| Apply the choices | choices, spelling |
| Write text or a worksheet | report, rivals, worksheet, worksheet_rows, repeats |
| Draw the picture | detours, lanes, figure, measure, drawing, legend, page |
| Save the result | saving |

A claim is next to its code, with the spec functions that say what it means. Every lemma is in
src/proofs/, where nothing runs.

A module's tests are in the .tests file of the same name, and src/end_to_end/ tests the whole
command on a simulated machine. The scripts in test/ run the built program. The slow model in
model.tests, the SVG readers in viewer.tests and test/picture.py, and the spec functions repeat some
of the program's work on purpose. Keep them apart from it, so that one slip can't change both.
