# Notes

## Rules that must always hold
1. A headline shown as fitting never exceeds its slot: no line is too wide, summed in whole pixels
   from the table, and there are never too many lines. A missing width is never guessed.
2. Nothing that I left unbracketed is ever dropped: not a word such as "alleged", nor even a mark.
3. Choices that I tied together always switch together.
4. Each slot gets the best wording that fits and obeys its pins, and never one that goes against a pin
   or breaks rules 1 to 3. It blames the pins exactly when they rule out every wording that fits, and
   otherwise says that nothing fits exactly when nothing does.
5. No edit moves a pin to a different option, or loses it without my being told, short of emptying the
   headline.
6. No letter ever differs from what I typed, except that a drop at the start never leaves a headline
   beginning with a small letter, apart from words such as "iPhone". It's the capital that's measured.
7. Closing up never runs two words together, or moves a quote onto a different word.
8. What's exported is what the preview shows. Nothing is exported while a pin is lost, or while a slot's
   wording has stray marks, as README.md defines them.
9. An export never overwrites a file that isn't an earlier export.
10. I never replace someone else's newer headline, or their pins, without being shown it and saying
    yes. Typing on after Ctrl-S isn't a yes, unless the first text that I type after the question
    appears is y.

## Other rules
- Lines break only at spaces, never at a hyphen or a no-break space.
- A run of spaces, tabs or pasted line breaks counts as one space, and none is measured at a line's end.
- For closing up:
  - A drop closes up to a closing mark or a possessive ’s that ends a word, and to an opening mark that
    starts one. So `up [0].5%` keeps its space, as does a mark that some option could run on from.
  - A word can start after a space, a no-break space, a dash or a colon, as in `anti-‘[very] woke’`. It
    can end before a space, a no-break space or a dash, as in `wrong [today]’—minister`. A closing mark
    closes up to another mark as it does to a word.
  - Dashes and no-break spaces don't close up. With nothing dropped, the spaces are as they were typed.
  - A plain quote faces the way that it does with the dropped words put back, which are the bracket's
    first option that isn't a drop. So `cheer [reunited ]'S Club'` can become "cheer 'S Club'".
  - With those put back, a plain quote opens at the start or after a space, a dash or a colon, unless
    the word plainly ends there, as in `'Wait—' he said`. After a space, even a stop may start a
    quotation, as in `'?'`. In any of those places, a ’s starts a word and isn't a possessive.
  - A plain quote between a dash or a colon and a dash or an ellipsis could face either way, so it
    doesn't close up at all.
  - Any space that a line can't break at counts as a no-break space.
- In looking for stray marks:
  - A no-break space is a space. A bracket that shows only ordinary spaces is a drop.
  - A dash stands alone if the wording has a space, or an end, on its side away from the drop.
  - A stop ends a word unless a letter, a number or a symbol follows it, past any other stops.
  - With the dropped words put back, a plain quote may open at the start, or after a space, a dash or a
    colon. A ’ that only starts a word, as in ’90s, doesn't close.
  - A ’s or 's is a possessive if it's typed on to a word, and no letter or number follows it.
  - The spaces beside a dash are those that are left after closing up.
  - A no-break space is beside a drop if only drops and spaces lie between them.
  - The opening and closing marks needn't be a pair.
- An earlier export with stray marks opens with its warning, and counts as exported until it's changed.
- A wording with no words doesn't count as fitting. Punctuation and spaces alone aren't words, but a
  number or a symbol is.
- A slot's table needs even the characters of an alternative that wouldn't be used. An accent that's
  typed as a separate character needs its own width.
- For the capital after a drop:
  - A small letter is raised if it's the wording's first character, past any spaces, opening quotes and
    opening round brackets, and a drop comes before it. One with a capital straight after it stays.
  - The headline, the slot's lists and notes, and the export's `source` keep my spelling. An earlier
    export that lacks a capital opens, but doesn't match the screen.
  - The opening quotes are ‘, “, and any ' or " before the first character. A no-break space is a
    space, and a real [ is a first character.
  - A first option that's empty is a drop too, so `[|Big] storm` gives "Storm".
  - What comes straight after the letter is judged in the wording, whichever bracket it's from. An
    accent that's typed as a separate character is part of its letter.
  - ß becomes Ss, and ﬁ becomes Fi. A small letter that has no capital, or whose script doesn't start
    words with one, stays as it is.
  - A capital that the table lacks only stops a slot if it's in the wording that would be the best
    were it to take no room, or in the one that would explain why nothing fits. An option is marked
    "can't fit" if pinning it would stop the slot.
- A tie's name that's used only once is a mistake, since it's probably misspelled.
- A `|` outside brackets is ordinary text, and so is a backslash that isn't before one of `[]|=\`.
- A headline that can't be exported is refused before any question about a newer export.
- A y only answers that question once it has been drawn, each time that it's asked. So one that arrives
  along with the Ctrl-S, or while that's busy, is ignored. Ctrl-S during the question looks at the file
  afresh, like any other Ctrl-S.
- A capital Y or N is text there, and so is any paste, even of a y.
- Ctrl-S from the question about quitting never quits, even after a y.
- A headline counts as exported only while the export file matches the screen, pins included, and so
  never while a pin is lost. If it doesn't, Esc asks first, and as the program ends, it prints the
  headline's text on standard error, without the pins. After a signal such as SIGTERM, it has five
  seconds to do so. If a search outlasts those, the program ends without printing the headline.
- For pins:
  - A bracket is the same one while its options and tie name are. Options are compared exactly, spaces
    included, but `[very]` is `[very|]`. A tie is the same one while all its brackets are. They may
    change places, but a tie that a new bracket joins isn't the same one, so its pin is lost.
  - Identical brackets are told apart by their order, and count as gone while their number differs from
    when I pinned.
  - An option that's just a no-break space is listed as a drop, though in a wording it isn't one.
  - A headline that still has a space isn't empty, so its pins are lost and not removed.
  - Lost pins are refused ahead of having no words. Enter, Up and Down do nothing on one.
  - In a slot that can't be measured, every option is marked "can't fit". Stray marks don't stop an
    option from fitting.
  - In a slot, the headline's other editing keys, such as Delete and Ctrl-U, do nothing.
  - A file may list a slot's pins in any order, and an empty list is the same as none. The pins of a
    slot that's gone still have to be valid, and still count in "Replace the newer export?".
- The homepage file is read once, at the start.
- Ctrl-R does nothing.
- The exit code is 0 after Esc, 130 after Ctrl-C, 1 if a file or the terminal can't be used, and 2
  for a wrong command line.
