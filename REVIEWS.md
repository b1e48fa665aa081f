# Reviews

## 2027-01-07, at 4aee998
I read the code, and drove the built program in a terminal. Inputs below use examples/homepage.json,
and ⍽ stands for a no-break space. A / marks a line break.

These found no bug:
- 2,000 generated headlines with ties, pins and opening drops, but no quotes or commas. Each export
  agreed with a separate model that tries every wording.
- 400 runs of random keys, clicks, pastes and a colleague's exports, on screens from 2 rows up.
- Two editors, an export that changes during the question, signals and a closed terminal.
- An export that's a link, cut short, replaced while in use, a folder or the homepage itself.
- Tables with repeated, fractional, zero and the largest widths, 1,000 brackets and a 90 KB paste.

About 100 headlines with punctuation beside a drop found the first two bugs.

### Bugs, worst first
**1. A drop leaves a space inside a quote, or before a comma, if the mark's other side touches a dash
or a no-break space.** A line can then break there, and part the quote from its word. Each of these
is exported with no warning, and with "Exported a headline for every slot."

| Typed | The sidebar has | It should have |
|-|-|-|
| `PM and chancellor in new anti-‘[very] woke’ row` | PM and / chancellor in new / anti-‘ woke’ row | … / anti-‘woke’ row |
| `‘We got the fuel payment wrong [from day one]’—minister` | ‘We got the fuel / payment wrong / ’—minister | … / payment / wrong’—minister |
| `Minister’s verdict on the plan—‘[completely and utterly] wrong’` | Minister’s verdict / on the plan—‘ / wrong’ | … / on the / plan—‘wrong’ |
| `Man held over shop fire [in north-west London],⍽police say` | Man held over / shop fire ,⍽police / say | a comma straight after "fire" |

README.md says that punctuation closes up after a drop, and NOTES.md that a drop closes up to a closing
mark that ends a word and to an opening mark that starts one. Its exception is that dashes and no-break
spaces don't close up, but here the drop is beside a quote or a comma. The first three right answers
are what the program gives when the bracket is deleted by hand. An opening quote straight after a colon
has the same fault: dropping the bracket in `PM:‘[very] sorry’` gives "PM:‘ sorry’".

**2. A drop runs two words together before a plain quote that opens with the word "S".** With
`Thousands of fans cheer [newly reunited ]'S Club' stars`, the sidebar exports "Thousands of / fans
cheer'S Club' / stars", with no warning. It should say "cheer 'S Club'", as it does when the space is
typed outside the bracket. The quote was typed after a space, so it isn't a possessive, and README.md
says that closing up joins no words. This one is rare.

**3. A SIGTERM during a long search loses the headline.** Type `Hi `, paste the 21 ties `[=t0 i]` to
`[=t20 i]` twice over, and send SIGTERM a second later. The program ends with "stopped: the grace
period after a signal ran out", and prints no headline. NOTES.md says that it prints one that isn't
exported "however the program ends". No real headline is likely to be this slow.

### For the owner to decide
Each of these follows README.md or NOTES.md, but could hurt.
- **Should an export go ahead when no slot has a headline?** Add ` Łódź` to an exported headline, and
  press Ctrl-S. The tables lack "Ł", so all three good headlines are replaced by none. The red notice
  comes after the write.
- **Should undo bring pins back?** Ctrl-U at the end empties the headline, which removes every pin.
  Ctrl-_ brings back the text alone, and Ctrl-S then replaces the pinned export with no question.
- **Should more leftovers count as stray marks?** `[Anti]-war march brings central London to a
  standstill` exports "-war march brings…" in the sidebar. With their brackets dropped, `Is it over?
  [Yes].` exports "Is it over?.", `([AP], Reuters)` gives "(, Reuters)", and `5 [or 6]%` gives "5 %".
- **Is a plain apostrophe an opening quote?** `[Former prime minister Starmer]'s plan for schools
  fails` exports "'S plan for schools fails" in the sidebar. With a curly ’ it's "’s plan". Neither
  is warned of.
- **Are « and „ opening quotes?** With a table that has them, dropping the bracket in
  `[Minister:] «we got it wrong»` leaves the small "w". The ticket just says "opening quotes".
- **The missing capital,** which is the open question in NOTES.md. `[Restaurant owners warn] à la carte
  menus are dying out` is exported with no sidebar headline, for want of an "À" that was never typed.
- **Should a pin follow its own bracket among identical ones?** In `[very] big and [very] bad`, pin the
  first to its drop, delete it, and add ` and [very] sad`. The pin is lost in between, and then holds
  on the "very" before "bad", which was never pinned.
- **Should y wait until the whole question has been seen?** With 21 pins at 80 × 24, the last three
  and the line about y and n are out of view until you scroll, and nothing makes you scroll.
- **Should overlapping ties be limited after all?** Twelve with three options took 5 s. With 21 of two
  options, Ctrl-C had done nothing after 7 s.

## 2027-01-07, second review, at b994966
The code hasn't changed since the review above, so its bugs and questions still stand. I read the code,
and drove the built program where that review hadn't. Inputs are written as above.

These found no bug:
- About 2,000 generated headlines with nested quotes, round brackets, commas, stops and possessives,
  each pinned to every mix of up to three drops. Each wording that wasn't warned of had the spaces that
  a separate model gave it, unless a bracket held the spaces on both its sides, as asked about below.
- Four copies exporting at once, 40 times. One always won, and the others were asked.
- 100 kills during exports, a write that fails part way, and a copy that's stopped while it writes,
  with a SIGTERM to the one that waits for it.
- The export's folder missing, replaced or relinked while in use, and a link that dangles or is moved.
- Ctrl-Z, then a resize or a kill. Screens down to 22 columns. Typed line breaks, and pastes with
  control characters, invalid UTF-8 or emoji.
- Pastes, clicks and other keys during the question about a newer export, and pinning after it.
- 200 slots with eight tables of 21,000 letters each, where a key took about a hundredth of a second.

### Bugs, worst first
Both are rare, and neither loses work that the editor hasn't been shown.

**4. Two drops move a plain closing quote onto the next word.** With
`Minister makes 'sorry [not sorry]'[-style] apology to families`, the sidebar exports "Minister makes /
'sorry 'apology to / families", with "Exported a headline for every slot." It should say "'sorry'
apology", as it does when either bracket is deleted by hand. NOTES.md allows the space before the quote,
since an option could run on from it, but not the loss of the space after it. That space was typed
outside the brackets, and a drop only closes up to an opening mark. Likewise
`'We got the fuel payment wrong [from day one]'[—minister tells MPs] today` exports "'We got the fuel /
payment wrong / 'today". Bug 1 only leaves a space, whereas this removes one.

**5. A y that arrives along with Ctrl-S replaces the newer export, if it was declined before.** Copy A
exports `Minister in fraud probe`. Copy B opens the file, and exports `Minister in alleged fraud probe`.
In A, add "s", press Ctrl-S, and answer n. Then send Ctrl-S and y together, as a slow connection might.
NOTES.md says that a y "that arrives along with the Ctrl-S is ignored", so the question should stay up,
as it does the first time. Instead A exports at once, and "alleged" is gone. A was shown B's headline
earlier, so rule 8 holds, and the owner may prefer to reword the note.

### For the owner to decide
Each of these follows README.md or NOTES.md, but could hurt. The first four can lose work.
- **Should the question about a newer export take more than one letter?** Press Ctrl-S when a colleague
  has exported, and carry on typing ` today` without looking up. The question swallows " toda", and the
  "y" replaces their headline. Their text is then nowhere on your screen.
- **Should a correction that's made in the file itself be asked about?** Export `Minister in fraud
  probe`, and add "alleged" to the banner's `headline` and line by hand. The next Ctrl-S removes it with
  no question, since only the source and pins are compared.
- **Should forgotten pins be mentioned?** Export a pin in "Sidebar", rename that slot "Side bar", and
  start again. Nothing says that the pin is gone, and Ctrl-S replaces its wording with no question.
- **Should Ctrl-C print the pins too?** If only a pin has changed since the export, it prints "Not
  exported:" and the very text that was exported, and not what was lost.
- **Should Ctrl-S notice that the homepage has changed?** Copy A is open while the sidebar is narrowed
  to 120 px, and a new copy exports the same source for that. With `[Breaking:] Storm [Éowyn] closes
  [hundreds of] schools [across Scotland and Northern Ireland|in Scotland|]`, Ctrl-S in A then puts back
  a line of 135 px, with no question.
- **Should spaces just inside a bracket be warned of?** `Police arrest[ two more senior ]officers in
  Leeds fraud case` exports "arrestofficers" in the sidebar. `Minister faces [investigation | inquiry],
  say police` exports "investigation , say".
- **Should a no-break space go with a dropped word?** `[Prime minister Sir]⍽Keir Starmer says the fuel
  payment is safe` exports a sidebar headline that starts with one, so its first line is indented.

README.md's "tenth of a second" for a hundred brackets is too low if each option starts with its space,
as in `[ in north London| in London|]`. That took from 0.35 s to 1.8 s, depending on the words.
