# Notes

README.md explains the terms that are used here.

## Open questions about the spec
None.

## Rules that must always hold
1. Every path that I can follow in the picture covers each character of my sentence exactly once,
   and in order, even if it wraps. None comes to a dead end.
2. A stretch is open if two of its divisions give different wording, and is otherwise collapsed.
   Every division of an open stretch is a path in the picture.
3. In a stretch that I haven't decided, no division is cheaper than the one that's chosen.
4. A character that my dictionary lacks comes through unchanged, and is marked, on a detour too.
5. No word in the picture hides another. Nor does a row, a panel or a sentence, and none runs off
   the page.
6. Where no word changes its length, the orange words are exactly those that change the wording.
7. The words that are found are just my dictionary's, with their replacements and costs.
8. At the default cost, an undecided stretch never passes a whole listed word through as missing
   characters, whatever my costs are.
9. Spaces around a cell, inside its quotes or outside them, never change the result. That goes for
   all of Unicode's spaces, including tabs, full-width spaces and no-break spaces. So a space can
   only be inside a word, and no entry can delete a word.
10. Adding empty rows anywhere in a good dictionary changes nothing in the result. A row is empty if
    its cells are all empty or only spaces, however many it has. The header is the first row that
    isn't, so a title above it is refused. Below it, a row with no word, replacement or cost is
    skipped too, if it has as many cells as the header.
11. No dictionary entry can put a line break, which is a line feed or a carriage return, into a
    converted sentence. One at either end of a cell is dropped like a space. The other columns may
    hold them anywhere. So may a row of choices, but a source or a wording with one inside it fits
    no stretch.
12. A decided stretch has exactly my wording, by a real division, and no cheaper division gives it.
    Every other stretch converts as it would without choices.
13. Passing back an unedited worksheet, in place of any choices that made it, changes nothing in any
    output. That holds with `--group` too.
14. A grouped worksheet's counts add up to the number of open stretches in my text, and filling in a
    shared row decides every stretch that it counts.
15. `--clean` changes only what the chosen words replace.
16. Saving a worksheet with `-o` never destroys what a file held.

## Other rules

### Sentences and words
- A character is what a reader sees as one, with any accent or variation selector. Punctuation,
  spaces and Latin letters are characters like any other, so they're marked unless a word covers
  them. Words match exactly, with no normalization.
- A line ends with LF or CR LF, so a carriage return alone is a character. Blank lines aren't
  converted or drawn.
- Every line number counts from 1, and includes blank lines, skipped rows and the lines inside
  quoted cells. A row that's refused for a line break is named by the line where it starts.
- A file that ends partway through a character isn't UTF-8.
- A row of the dictionary that has a replacement or a cost but no word is refused.
- A cost may be negative, and has at most six decimal places. One with more is refused.
- Of divisions that tie, the one with the longer word where they first differ is chosen.

### Choices and worksheets
- A row of choices with an empty wording is skipped before its other cells are looked at, so it
  never repeats another row. It still needs as many cells as the header.
- A row's line and character are written in the digits 0 to 9 alone, so 03 is 3, and +3 and 3.0 are
  refused.
- A row that matches a collapsed stretch, and has its wording, counts as matching but decides
  nothing. One that gives an open stretch the wording that it had anyway does decide it.
- A worksheet's cells are never altered, even one that a spreadsheet would take for a formula.
- With `--group`, a source has at most one shared row. If two wordings tie for it, it's for the one
  that comes first. A row that stands for just one stretch has a count of 1, and always has its line
  and character, even if the source comes again.

### The picture and `--text`
- An open stretch lists its three cheapest other wordings, and then … if it has more. A collapsed
  one counts its divisions up to 9999.
- The converted line has no marks, so that it can be copied. `--text` lists the chosen division's
  missing characters below it, and those of other wordings are marked only on their cards.
- A heading's count of open stretches includes the decided ones.
- The legend only mentions decisions if the picture has one. It then calls the blue line the chosen
  division, and not the cheapest.
- Every path below the line keeps the wording, and a word that's in both a harmless detour and one
  that changes the wording is drawn on both sides. A harmless detour may be only above if switching
  to it from another, where they meet, would drop or repeat some wording. It may also be if it runs
  through wording that repeats itself more than 16 times.
- In a stretch where some word changes its length, either of two words may be to blame for a change.
  The orange one is then the one whose replacement has another length than it does, or failing that
  the later one.
- A link to an outer lane passes behind the cards in between, so in a tangled stretch it can be
  hidden for several lanes. It comes out in the same column.
- A row never breaks inside a stretch. The picture grows past `--width` to hold one.
- A control character that XML forbids is drawn as U+FFFD, but `--text` prints the character itself.

### Options and saving
- If an option is repeated, the last counts. But a second `--choices` is refused even with the same
  file.
- `-o` is refused if it's the same file as DICTIONARY, SENTENCES or the choices, even one that's
  given as `< FILE`. A file that comes through a pipe can't be recognized. That refusal comes before
  a worksheet's "already exists", which advises removing the file.
- A worksheet's `-o /dev/stdout` or `-o /dev/stderr` prints, even if that stream is redirected to a
  file that isn't empty.
