# Notes

## Open questions about the spec
- **When is a character "missing from the dictionary"?** If the dictionary has 软件 but neither
  软 nor 件, then 软|件 could count as a division, and every converted word would open. So a
  character passes through only where words strand it: in a gap that runs from the end of a word
  (or the sentence's start) to the start of a word (or its end) and holds no whole word. With just
  内存 and 存在, the sentence 内存在 reads as both 内存|在 and 内|存在.
- **May a word have two replacements?** The spec opens only the places where *boundaries* change
  the text, so a word that's listed twice is refused.
- **What does a missing character cost?** Dictionaries have their own scales, so it costs 1 more
  than the dearest word (1 if there are no words), unless `--unknown-cost` says otherwise.

## Rules that must always hold
1. Every path that I can follow in the picture covers each character of my sentence exactly once,
   and in order.
2. A stretch is collapsed only if all of its divisions give the same wording.
3. A stretch is opened only if two of its divisions give different wording, and then every one of
   its divisions is a path in the picture.
4. No division is cheaper than the one that's chosen.
5. A character that my dictionary lacks comes through unchanged, and is marked.
6. No word in the picture hides another.
