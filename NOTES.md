# Notes

## Open questions
- **Which wording is "best"?** The spec orders the alternatives within one bracket, but not the
  brackets themselves. We take the wording with the fewest steps down the editor's lists, where a
  drop is a step and a tie steps as one. Between equals, the earlier bracket keeps its preferred
  words, since readers see the start of a headline first.
- **Is there one table of widths, or one for each font?** A banner and a sidebar are seldom set at
  the same size, so each slot names its table. They may all name the same one.
- **Should an export go ahead when a slot has no fitting version?** It does, since the other slots
  may be urgent. That slot is exported without a headline, and the editor is warned.

## Rules that must always hold
1. A headline shown as fitting never exceeds its slot: no line is too wide, summed in whole pixels
   from the table, and there are never too many lines. A missing width is never guessed.
2. Words that I didn't bracket, such as "alleged", are never dropped.
3. Choices that I tied together always switch together.
4. Each slot gets the best wording that fits, and says that nothing fits exactly when nothing does.
5. What's exported is what the preview shows.
6. An export never overwrites a file that isn't an earlier export.
