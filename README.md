# One Headline, Every Slot

Type a headline once, bracketing what may be dropped or shortened. As you type, each slot on the
homepage shows the best wording that fits, measured by real letter widths, and where its lines break.

    stet build -o tmp/headline
    tmp/headline examples/homepage.json tmp/export.json

Then try this:

    [=a Police officers|Force] face[=a |s] [fresh] [investigation|inquiry|probe] over alleged [expenses] fraud [in north London|in London|]

It shows:

    ╭ Banner · 960 px × 1 line ─────────────────────────────────────────────────────────────────╮
    │ 1 Police officers face fresh investigation over alleged fraud            ███████░  870 px │
    │ −expenses · −in north London                                                              │
    ╰───────────────────────────────────────────────────────────────────────────────────────────╯
    ╭ Phone card · 343 px × 2 lines ────────────────────────────────────────────────────────────╮
    │ 1 Police officers face fresh                                             ██████░░  265 px │
    │ 2 investigation over alleged fraud                                       ████████  343 px │
    │ −expenses · −in north London                                                              │
    ╰───────────────────────────────────────────────────────────────────────────────────────────╯
    ╭ Sidebar · 150 px × 3 lines ───────────────────────────────────────────────────────────────╮
    │ 1 Police officers                                                        ██████░░  119 px │
    │ 2 face inquiry over                                                      ███████░  141 px │
    │ 3 alleged fraud                                                          █████░░░  112 px │
    │ −fresh · investigation → inquiry · −expenses · −in north London                           │
    ╰───────────────────────────────────────────────────────────────────────────────────────────╯

**Ctrl-S** exports, **Tab** goes to a slot to pin its brackets, **Page Up** and **Page Down** scroll
the slots, and **Esc** quits. It asks first if the export file doesn't match the screen.

## Writing a headline
| Type | To say |
|-|-|
| `[fresh]` | These words may be dropped. |
| `[investigation\|inquiry\|probe]` | Use one of these. The first is the best. |
| `[in north London\|in London\|]` | The same, and as a last resort, drop them. |
| `[=a Officers\|Force] face[=a \|s]` | Brackets with the same name after `=` switch together. Each needs as many options. |
| `\[sic\]` | Show real brackets. |

The best wording is the one that takes the fewest steps down your lists, where a tie steps as one.
Between equals, the earlier bracket keeps its words.

Brackets don't nest.

### Closing up
Punctuation closes up after a drop, so `held [in Leeds], police say` can become "held, police say". An
opening mark does so after a space, a no-break space, a dash or a colon, as in `anti-‘[very] woke’`. A
closing mark does so before a space, a no-break space or a dash, as in `wrong [today]’—minister`.

A plain quote faces the way that it does with the dropped words put back, and stays with its own word.
So `cheer [reunited ]'S Club'` can become "cheer 'S Club'".

A possessive closes up to whichever word is left before it. The program can't know whether that makes
sense, so `Prince William [of Wales]’s visit` can become "Prince William’s visit", but `Police quiz
[Starmer]’s aide` can become "Police quiz’s aide", with no warning.

### The opening capital
If a drop comes before a wording's first character, past any spaces, opening quotes and opening round
brackets, a small letter there becomes its capital. So `[Former] health minister` can become "Health
minister". A letter with a capital straight after it stays, as in "iPhone", and no later letter is ever
changed. Your headline, the slot's lists and notes, and the export's `source` keep your spelling.

The program can't know which other names want a small letter, so `[Sportswear firm] adidas` can become
"Adidas". To keep one, use an alternative and not a drop: `[Sportswear firm adidas|adidas]`.

It's the capital that's measured, so the table needs its width. If that's missing, a slot whose wording
may need it says "Can't be measured". An earlier export that lacks a capital still opens, but no longer
matches the screen, so Esc asks first.

### Stray marks
A mark outside the brackets is never removed, so `Woman, [35], charged` can become "Woman,, charged".
The slot still shows that wording, but in red and with a warning, and Ctrl-S writes nothing until
it's mended. Put the marks inside the bracket, as in `Woman[, 35,] charged`.

A *pause* is a comma, a colon, a semicolon or a dash that stands alone (-, – or —). A *stop* is a
full stop, ? or ! that ends a word. A *drop* is a bracket that shows nothing. A wording has stray
marks when only drops and spaces, with at least one drop, lie between:
- the wording's start, or a pause, and a following pause, stop or possessive ’s or 's;
- the wording's start and a closing quote or a possessive's bare apostrophe, as in `[Nurses]’ strike`;
- a pause and the wording's end; or
- an opening quote or round bracket and a closing one.

It also has them when a drop leaves:
- a space or an end beside a dash that has neither on either side with the dropped words put back, as
  in `[Anti]-war march` or `PM [Starmer]—again`; or
- a mark that would have closed up, had a no-break space beside the drop been an ordinary one.

This catches no other bad punctuation, so `Man,, held` is exported as you typed it, and `‘[Anti]-war’`
can become "‘-war’". Wordings that no slot shows don't matter.

### Pins
To overrule one slot, pin a bracket's option there, and the rest is fitted around it. **Tab** goes
from the headline through the slots and back, and **Shift-Tab** the other way. The current slot
lists its brackets, each with its option in use. A tie counts as one, where it first appears.

    ╭ Sidebar · 150 px × 3 lines ◀ pinning ───────────────────────────────────────╮
    │  #1 Breaking:  #2 (drop Éowyn)  #3 (drop hundreds of) ▸#4 in Scotland       │
    │   ○ across Scotland and Northern Ireland · can't fit                        │
    │   ● in Scotland · pinned                                                    │
    │   ○ (drop across Scotland and Northern Ireland)                             │
    │ ─────────────────────────────────────────────────────────────────────────── │
    │ Pinned: #4 in Scotland                                                      │

| Key | In a slot |
|-|-|
| **Left**, **Right** | Select a bracket. "can't fit" marks each option that no fitting wording has, given the slot's other pins. |
| **Down**, **Up** | Pin it to the option after or before the one in use, wrapping round. With no wording to show, the one in use is its pin, or else its first. |
| **Enter** | Pin the option in use. |
| **Backspace** | Unpin it. |
| **Esc**, or any text | Return to the headline, where the text is entered. |

If the pins rule out every wording that fits, the slot says "No version fits with your pins.", and is
exported like any slot with no fit.

A pin stays with its bracket while you edit anything else. A bracket is the same one while its options
and tie name are, and a tie while all its brackets are. Identical brackets are told apart by their
order, and count as gone while their number differs from when you pinned. A pin whose bracket is gone
is *lost*: it has no effect, its slot says so in red, and Ctrl-S writes nothing. It holds again if the
bracket comes back. Or select it, after the slot's brackets, and press Backspace.

While the brackets have a mistake, pins just wait, and Tab does nothing. Emptying the headline removes
all pins.

### Speed
A hundred brackets take about a tenth of a second for each key, or a few seconds if they can all be
dropped and a closing mark comes straight after them. Ties cost more if they overlap, by all starting
before any of them ends. Each such tie multiplies the work by its number of options. With two options
each, 16 take about a second and 20 about twenty seconds. With three, 12 take about six seconds.
Selecting a bracket searches its slot once for each of its options.

## The files
The homepage file gives each slot's width in pixels, its number of lines and its table of widths. A
table has a whole number of pixels for each character, including the space. There's no kerning. The
example's tables are for DejaVu Sans Bold, rounded up.

    {
      "slots": [{ "name": "Sidebar", "width": 150, "lines": 3, "font": "small" }],
      "fonts": { "small": { " ": 5, "a": 10, "i": 5, "W": 16 } }
    }

The export is JSON too. It has the `source` as you typed it, and for each of the `slots`, its `name`
and whether it `fits`. One that fits has its `headline` and its `lines`, each with a `text` and a
`width`. One that doesn't has a `problem`. One with pins has `pins`, a list of
`{"bracket": 4, "option": 2}` in bracket order, both counted from 1.

Start again with the same export file to carry on editing. Its pins are restored by slot name, and
those of slots that are gone are forgotten. A file that isn't an export is never overwritten. That
includes one whose pins name a bracket or an option that its source lacks, or one bracket twice in a
slot.

The export has to be an ordinary file, a link to one, or missing. Anything else, such as a folder or a
named pipe, is refused at the start. If it turns into such a thing later, Ctrl-S says so and writes
nothing.

If the file holds an export whose source and pins are neither those on your screen nor those that you
most recently opened or exported, Ctrl-S shows them and asks "Replace the newer export?". **y**
exports, and **n** or **Esc** goes back to editing. If they have changed again by the time you press
y, the same rule applies to the new ones. A missing or empty file needs no question.

Any other text that you type or paste answers no, and is entered in the headline. The screen then says
"Not exported: there's a newer export." until your next Ctrl-S. A y that's typed first is still a yes,
even if you meant it as the start of "yesterday". Keys that aren't text, such as Backspace, do nothing
during the question, so a y after them is a yes too.

## What's proved
These rules are about what the program works out. Handling keys, drawing the screen, and reading and
writing JSON are only tested, as is the rest of the next section.

**Reading what you type.** In a headline that's accepted, no letter, mark or space is lost, added or
moved, none crosses a bracket or into another option, and each bracket keeps its tie's name.

**A wording that's shown as fitting,** whatever is pinned:
- Every letter has a width in the table, and each line's width is their exact sum. No line is wider
  than the slot, there are never too many lines, and each takes as many words as fit.
- All the unbracketed text is in it, in order, and it's more than just punctuation.
- Each bracket shows one of its own options, and tied brackets switch together. A bracket that's
  pinned in the slot shows its pinned option.
- No letter differs from what you typed, apart from the opening capital. A small first letter gets
  that exactly when a drop comes before it and no capital comes straight after it. It's the capital
  that's measured.
- Breaking it into lines never loses a word, splits one or runs two together.

Closing up punctuation is proved to change only spaces. That it changes the right ones is only tested.
The rules on fitting, above and below, take the spaces as it leaves them.

**The choice of wording,** once the brackets have no mistake:
- If any wording fits a slot and obeys its pins, however its lines might be broken, the slot shows the
  best one, unless it says "Can't be measured".
- It says "No version fits with your pins." only when some wording fits, but none that obeys them. It
  says any other "No version fits" only when none fits at all.
- It says "There are no words yet." exactly when the headline has none.
- Otherwise it says "Can't be measured" whenever its table lacks the space or a letter of the headline.
  It can also say so when the table lacks a wording's opening capital, but never if a better wording
  fits and obeys the pins.
- Working this out never crashes, unless a sum passes 64 bits.

**Pins.** Short of emptying the headline, no edit changes or removes a pin, though an edit can leave it
lost. Nothing is exported while one is lost. A pin only holds on a bracket with the tie name and
options that it has recorded, and changing one slot's pins leaves the others' alone. That it finds the
right bracket, as among identical ones, is only tested.

**The export.**
- Each slot's preview is that of the current headline, with that slot's own pins.
- The export has that headline, and each slot's previewed lines and pins. A slot with no fit gets no
  headline.
- Nothing is exported if stray marks were found in a slot's wording, and none are found in a wording
  with no drop. Finding them is otherwise only tested.
- The program writes no file but the export, and only replaces one that it has read as empty or as an
  earlier export.
- It replaces a different source or different pins only if they're on record as the ones that you last
  opened, exported or agreed to replace. Keeping that record, and picking the source and pins out of a
  file, are only tested.

## What's only tested
- **Which spaces go** as punctuation closes up, and so that this step joins or splits no words and
  moves no quote. Generated sentences have to stay well spaced, whatever is dropped.
- **Which wordings have stray marks,** against a model of the rule above, and the warning.
- **Which characters count as punctuation,** and so don't make a word.
- **Which characters are small letters, capitals, accents or opening marks,** and each letter's
  capital. Every small letter in Unicode is tried.
- **Which `|`, `=` and `\` count as syntax,** and which headlines are refused as mistakes.
- **The reason given** after "No version fits", and the list of what a wording gives up.
- **Pinning:** the keys, telling identical brackets and ties apart, the "can't fit" marks and the
  warning of a lost pin. Generated runs of edits and pins are compared with a model.
- **The screen:** that each key makes a new draft, and that its previews are what's drawn.
- **The question about a newer export:** keeping that record, showing the source and pins, and that
  only a y that's typed first agrees to it. Generated runs of two editors, and bursts of keys, are
  compared with models.
- **The files:** reading the homepage, turning the record into JSON, restoring its pins, telling
  whether the export still matches the screen, refusing one that isn't an ordinary file, and surviving
  a power cut or two exports at once.

Two more tests go from end to end. In one, generated headlines, with ties, punctuation and escapes, are
typed out, and each slot's preview is compared with trying every wording. The other makes generated
edits, and compares the exported file with the screen.
