# Notes

## Rules that must always hold
1. A headline shown as fitting never exceeds its slot: no line is too wide, summed in whole pixels
   from the table, and there are never too many lines. A missing width is never guessed.
2. Nothing that I left unbracketed is ever dropped: not a word such as "alleged", nor even a mark.
3. Choices that I tied together always switch together.
4. Each slot gets the best wording that fits and obeys its pins, and never one that goes against a pin
   or breaks rules 1 to 3. It blames the pins exactly when they rule out every wording that fits, and
   otherwise says that nothing fits exactly when nothing does.
5. No edit moves a pin to a different option, or loses it without my being told, short of emptying the
   headline.
6. No letter ever differs from what I typed, except that a drop at the start never leaves a headline
   beginning with a small letter, apart from words such as "iPhone". It's the capital that's measured.
7. Closing up never runs two words together, or moves a quote onto a different word.
8. What's exported is what the preview shows. Nothing is exported while a pin is lost, or while a slot's
   wording has stray marks, as README.md defines them.
9. An export never overwrites a file that isn't an earlier export.
10. I never replace someone else's newer headline, or their pins, without being shown it and saying
    yes. Typing on after Ctrl-S isn't a yes, unless the first text that I type after the question
    appears is y.

## Other rules
- The wording with the fewest steps down the editor's lists is the best, and a drop is a step.
- Each slot names its table of widths, and several may name the same one.
- An export goes ahead when a slot has no fitting version, since the other slots may be urgent. That
  slot is exported without a headline, and the editor is warned.
- Lines break only at spaces, never at a hyphen or a no-break space. Each takes as many words as fit.
- A run of spaces, tabs or pasted line breaks counts as one space, and none is measured at a line's end.
- For closing up:
  - A drop closes up to a closing mark or a possessive ’s that ends a word, and to an opening mark that
    starts one. So `up [0].5%` keeps its space, as does a mark that some option could run on from.
  - Dashes and no-break spaces don't close up. With nothing dropped, the spaces are as they were typed.
  - The words that are put back for a drop are its bracket's first option that isn't blank.
  - With those put back, a plain quote opens at the start or after a space, a dash or a colon, unless
    the word plainly ends there, as in `'Wait—' he said`. After a space, even a stop may start a
    quotation, as in `'?'`. In any of those places, a ’s starts a word and isn't a possessive.
  - A plain quote between a dash or a colon and a dash or an ellipsis could face either way, so it
    doesn't close up at all.
  - Any space that a line can't break at counts as a no-break space.
- In looking for stray marks:
  - A no-break space is a space. A bracket that shows only ordinary spaces is a drop.
  - A dash stands alone if the wording has a space, or an end, on its side away from the drop.
  - A stop ends a word unless a letter, a number or a symbol follows it, past any other stops.
  - A plain quote faces the way that it does with the dropped words put back. It opens at the start,
    or after a space, a dash or a colon. A ’ that only starts a word, as in ’90s, doesn't close.
  - A ’s or 's is a possessive if it's typed on to a word, and no letter or number follows it.
  - The spaces beside a dash are those that are left after closing up.
  - A no-break space is beside a drop if only drops and spaces lie between them.
  - The opening and closing marks needn't be a pair.
- An earlier export with stray marks opens with its warning, and counts as exported until it's changed.
- A wording with no words doesn't count as fitting. Punctuation and spaces alone aren't words, but a
  number or a symbol is.
- If a slot's table lacks any character of the headline, even in an alternative that wouldn't be
  used, that slot can't be measured and gets no headline. An accent that's typed as a separate
  character needs its own width.
- For the capital after a drop:
  - The opening quotes are ‘, “, and any ' or " before the first character. A no-break space is a
    space, and a real [ is a first character.
  - A first option that's empty is a drop too, so `[|Big] storm` gives "Storm".
  - What comes straight after the letter is judged in the wording, whichever bracket it's from. An
    accent that's typed as a separate character is part of its letter.
  - ß becomes Ss, and ﬁ becomes Fi. A small letter that has no capital, or whose script doesn't start
    words with one, stays as it is.
  - A capital that the table lacks only stops a slot if it's in the wording that would be the best
    were it to take no room, or in the one that would explain why nothing fits. An option is marked
    "can't fit" if pinning it would stop the slot.
- A tie's name that's used only once is a mistake, since it's probably misspelled.
- A `|` outside brackets is ordinary text, and so is a backslash that isn't before one of `[]|=\`.
- A headline with a mistake in its brackets, or with no words, can't be exported.
- A headline that can't be exported is refused before any question about a newer export.
- A y only answers that question once it has been drawn, each time that it's asked. So one that arrives
  along with the Ctrl-S, or while that's busy, is ignored. Ctrl-S during the question looks at the file
  afresh, like any other Ctrl-S.
- A capital Y or N is text there, and so is any paste, even of a y.
- Ctrl-S from the question about quitting never quits, even after a y.
- A headline counts as exported only while the export file matches the screen, pins included, and so
  never while a pin is lost. If it doesn't, Esc asks first, and as the program ends, it prints the
  headline's text on standard error, without the pins. After a signal such as SIGTERM, it has five
  seconds to do so. If a search outlasts those, the program ends without printing the headline.
- For pins:
  - Options are compared exactly, spaces included, but `[very]` is `[very|]`. A tie's brackets may
    change places, but a tie that a new bracket joins isn't the same one, so its pin is lost.
  - A headline that still has a space isn't empty, so its pins are lost and not removed.
  - Lost pins are refused ahead of having no words. Enter, Up and Down do nothing on one.
  - In a slot that can't be measured, every option is marked "can't fit". Stray marks don't stop an
    option from fitting.
  - In a slot, the headline's other editing keys, such as Delete and Ctrl-U, do nothing.
  - A file may list a slot's pins in any order, and an empty list is the same as none. The pins of a
    slot that's gone still have to be valid, and still count in "Replace the newer export?".
- The homepage file is read once, at the start.
- Ctrl-R does nothing.
- The exit code is 0 after Esc, 130 after Ctrl-C, 1 if a file or the terminal can't be used, and 2
  for a wrong command line.
