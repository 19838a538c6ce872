# Notes

## Open questions about the spec
None.

## Rules that must always hold
1. Every path that I can follow in the picture covers each character of my sentence exactly once,
   and in order, even if it wraps. None comes to a dead end.
2. A stretch is collapsed only if all of its divisions give the same wording.
3. A stretch is opened only if two of its divisions give different wording, and then every one of
   its divisions is a path in the picture.
4. In a stretch that I haven't decided, no division is cheaper than the one that's chosen.
5. A character that my dictionary lacks comes through unchanged, and is marked, on a detour too.
6. No word in the picture hides another. Nor does a row, a panel or a sentence, and none runs off
   the page.
7. The words that are found are just my dictionary's, with their replacements and costs.
8. At the default cost, an undecided stretch never passes a whole listed word through as missing
   characters, whatever my costs are.
9. Adding empty rows anywhere in a good dictionary changes nothing in the result.
10. No dictionary entry can put a line feed or a carriage return into a converted sentence.
11. A decided stretch has exactly my wording, by a real division, and no cheaper division gives it.
    Every other stretch converts as it would without choices.
12. Passing back an unedited worksheet, in place of any choices that made it, changes nothing in any
    output. That holds with `--group` too.
13. `--clean` changes only what the chosen words replace.
14. Filling in a shared row of the worksheet decides every stretch that it counts.
15. A grouped worksheet's counts add up to the number of open stretches in my text.
16. Saving a worksheet with `-o` never destroys what a file held.
17. Spaces around a cell, quoted or not, never change the result.
18. Where no word changes its length, the orange words are exactly those that change the wording.

## Other rules
- A character passes through only where words strand it: in a gap that runs from the end of a word
  (or the sentence's start) to the start of a word (or its end) and holds no whole word. So with
  just 软件, 软|件 isn't a division, but with just 内存 and 存在, the sentence 内存在 reads as both
  内存|在 and 内|存在.
- A word has one replacement, and one that's listed twice is refused.
- The converted line has no marks, so that it can be copied. `--text` lists the chosen division's
  missing characters below it, and those of other wordings are marked only on their cards.
- A space can't be an entry, and an entry can't delete a word, since cells are trimmed even inside
  quotes and an empty replacement keeps the word.
- A stretch runs between two neighboring boundaries that no word crosses. It opens however dear its
  other wording is.
- Of divisions that tie, the one with the longer word where they first differ is chosen.
- A character is what a reader sees as one, with any accent or variation selector. Words match
  exactly, with no normalization.
- Punctuation, spaces and Latin letters are characters like any other, so they're marked unless a
  word covers them. A space can only be inside a word.
- Blank lines aren't converted or drawn, but they count in the line numbers. A line ends with LF or
  CR LF, so a carriage return alone is a character.
- The spaces that are dropped around a CSV cell, inside its quotes or outside them, are all of
  Unicode's: tabs, full-width spaces and no-break spaces too.
- A dictionary's row is empty if its cells are all empty or only spaces, full-width ones included,
  however many it has. The header is the first row that isn't, so a title above it is refused.
- Below the header, a row with no word, replacement or cost is skipped if it has as many cells as
  the header. One that has a replacement or a cost but no word is refused.
- A line break is a line feed or a carriage return. One at either end of a cell is dropped like a
  space, and other columns may hold them anywhere.
- A row that's refused for a line break is named by the line where it starts. Skipped rows count in
  the line numbers of all messages.
- A bad byte's line is counted from 1 by line feeds, with blank lines and those inside quoted cells.
  A character that's cut short at the end of a file is bad.
- A cost may be negative, and has at most six decimal places. One with more is refused.
- A row of choices with an empty wording is skipped before its other cells are looked at, so it
  never repeats another row. It still needs as many cells as the header.
- A row's line and character are written in the digits 0 to 9 alone, so 03 is 3, and +3 and 3.0 are
  refused. A line break inside its source or wording is no mistake in itself, but fits no stretch.
- A row that matches a collapsed stretch, and has its wording, counts as matching but decides
  nothing. One that gives an open stretch the wording that it had anyway does decide it.
- A heading's count of open stretches includes the decided ones.
- The legend only mentions decisions if the picture has one. It then calls the blue line the chosen
  division, and not the cheapest.
- A worksheet's cells are never altered, even one that a spreadsheet would take for a formula.
- With `--group`, a source has at most one shared row. If any of its repeats are undecided, it's for
  those. Otherwise it's for the ones with the commonest wording, or in a tie the wording that comes
  first. Each other repeat keeps its own row, with a count of 1.
- A row that stands for just one stretch always has its line and character, even if the source comes
  again.
- An open stretch lists its three cheapest other wordings, and then … if it has more. A collapsed
  one counts its divisions up to 9999.
- A word that's in both a harmless detour and one that changes the wording is drawn on both sides.
- Every path below the line keeps the wording. So a harmless detour may be only above if switching
  to it from another, where they meet, would drop or repeat some wording. It may also be if it runs
  through wording that repeats itself more than 16 times.
- In a stretch where some word changes its length, either of two words may be to blame for a change.
  The orange one is then the one whose replacement has another length than it does, or failing that
  the later one.
- A link to an outer lane passes behind the cards in between, so in a tangled stretch it can be
  hidden for several lanes. It comes out in the same column.
- A row never breaks inside a stretch. The picture grows past `--width` to hold one.
- A control character that XML forbids is drawn as U+FFFD. `--text` leaves it as it is.
- A second `--choices` is refused, even with the same file. Of any other repeated option, the last
  counts.
- `-o` is refused if it's the same file as DICTIONARY, SENTENCES or the choices, even one that's
  given as `< FILE`. A file that comes through a pipe can't be recognized.
  That refusal comes before a worksheet's "already exists", which advises removing the file.
- A worksheet's `-o /dev/stdout` or `-o /dev/stderr` prints, even if that stream is redirected to a
  file that isn't empty.
