# One Headline, Every Slot

This is a full-screen terminal program for a homepage editor whose headline has to work in several
spaces, such as a banner, a phone card and a narrow sidebar. You type the headline once, and bracket
the words that may be dropped or shortened. As you type, each of those *slots* shows the best wording
that fits, measured by real letter widths, and where its lines break. You then export them all to one
file.

Start with the example below. [Limits](#limits) says what to watch for, and the last two sections say
[what's proved](#whats-proved) and [what's only tested](#whats-only-tested).

## From typing to export
Build the program, and start it with a homepage's description and the name of the file to export to.

    stet build -o tmp/headline
    tmp/headline examples/homepage.json tmp/export.json

Type or paste this headline.

    [=a Police officers|Force] face[=a |s] [fresh] [investigation|inquiry|probe] over alleged [expenses] fraud [in north London|in London|]

Each slot shows its lines, how wide they are and what it had to give up.

    ╭ Banner · 960 px × 1 line ───────────────────────────────────────────────────╮
    │ 1 Police officers face fresh investigation over alleged    ███████░  870 px │
    │   fraud                                                                     │
    │ −expenses · −in north London                                                │
    ╰─────────────────────────────────────────────────────────────────────────────╯
    ╭ Phone card · 343 px × 2 lines ──────────────────────────────────────────────╮
    │ 1 Police officers face fresh                               ██████░░  265 px │
    │ 2 investigation over alleged fraud                         ████████  343 px │
    │ −expenses · −in north London                                                │
    ╰─────────────────────────────────────────────────────────────────────────────╯
    ╭ Sidebar · 150 px × 3 lines ─────────────────────────────────────────────────╮
    │ 1 Police officers                                          ██████░░  119 px │
    │ 2 face inquiry over                                        ███████░  141 px │
    │ 3 alleged fraud                                            █████░░░  112 px │
    │ −fresh · investigation → inquiry · −expenses · −in north London             │
    ╰─────────────────────────────────────────────────────────────────────────────╯

Suppose that the sidebar has to keep "expenses". Press **Shift-Tab** to go to it, **Right** three times
to select that bracket, and **Up** to pin the word. The rest is fitted around it, and the sidebar now
reads "Force faces probe over alleged expenses fraud".

Press **Ctrl-S**, and the screen says "Exported a headline for every slot." In tmp/export.json, the
sidebar's entry has these values.

    {
      "name": "Sidebar",
      "fits": true,
      "headline": "Force faces probe over alleged expenses fraud",
      "lines": [
        { "text": "Force faces probe", "width": 150 },
        { "text": "over alleged", "width": 104 },
        { "text": "expenses fraud", "width": 129 }
      ],
      "pins": [{ "bracket": 4, "option": 1 }]
    }

Press **Esc** to go back to the headline, and again to quit. To carry on later, start the program with
the same export file.

## Writing a headline
| Type | To say |
|-|-|
| `[fresh]` | These words may be dropped. |
| `[investigation\|inquiry\|probe]` | Use one of these. The first is the best. |
| `[in north London\|in London\|]` | The same, and as a last resort, drop them. |
| `[=a Officers\|Force] face[=a \|s]` | Brackets with the same name after `=` switch together. Each needs as many options. |
| `\[sic\]` | Show real brackets. |

Words outside the brackets are never dropped, and brackets don't nest. A bracket that shows nothing is
called a *drop*.

The best wording is the one that takes the fewest steps down your lists. A drop is a step, and a tie
steps as one. Between equals, the earlier bracket keeps its words.

Punctuation closes up after a drop, so `held [in Leeds], police say` can become "held, police say". A
drop at the start gives the next word a capital, so `[Former] health minister` can become "Health
minister", though "iPhone" stays as it is.

A mark outside the brackets is never removed, so `Woman, [35], charged` can become "Woman,, charged".
The slot then shows that wording in red, and warns of *stray marks*. To mend it, put the marks inside
the bracket, as in `Woman[, 35,] charged`.

## Pinning
To overrule one slot, pin a bracket's option there. **Tab** goes from the headline through the slots
and back, and **Shift-Tab** goes the other way. **Page Up** and **Page Down** scroll the slots. The
current slot lists its brackets, each with its option in use. A tie counts as one, where it first
appears.

| Key | In a slot |
|-|-|
| **Left**, **Right** | Select a bracket. "can't fit" marks each option that no fitting wording has, given the slot's other pins. |
| **Down**, **Up** | Pin it to the option after or before the one in use, wrapping round. With no wording to show, the one in use is its pin, or else its first. |
| **Enter** | Pin the option in use. |
| **Backspace** | Unpin it. |
| **Esc**, or any text | Return to the headline, where the text is entered. |

If the pins rule out every wording that fits, the slot says "No version fits with your pins."

A pin stays with its bracket while you edit anything else. A pin whose bracket is changed or gone is
*lost*: it has no effect, and its slot says so in red. It holds again if the bracket comes back. To
remove it, select it after the slot's brackets, and press Backspace.

While the brackets have a mistake, pins just wait, and Tab does nothing. Emptying the headline removes
all pins.

## Exporting and quitting
**Ctrl-S** exports what the slots show. It writes nothing, and says why, if the brackets have a
mistake, a pin is lost, the headline has no words or a slot's wording has stray marks.

A slot with no wording to show doesn't stop the export, since the others may be urgent. It's exported
without a headline, and the screen warns you of that afterwards, even if no slot has one.

**Esc** quits, but asks first if the export file doesn't match the screen. **Ctrl-C** quits without
asking, and prints a headline that isn't exported, so that you can copy it.

### When a colleague has exported
If the file holds an export whose source and pins are neither those on your screen nor those that you
most recently opened or exported, Ctrl-S shows them and asks "Replace the newer export?". **y**
exports, and **n** or **Esc** goes back to editing, with no notice. If the file has changed again by
the time you press y, the same rule applies to what it holds then. A missing or empty file needs no
question.

Any other text that you type or paste answers no, and is entered in the headline. The screen then says
"Not exported: there's a newer export." until your next Ctrl-S. A y that's typed first is still a yes,
even if you meant it as the start of "yesterday". Keys that aren't text, such as Backspace, do nothing
during the question, so a y after them is a yes too.

## The files
The homepage file gives each slot's width in pixels, its number of lines and the name of its table of
widths, which slots may share. A table has a whole number of pixels for each character, including the
space. The example's tables are for DejaVu Sans Bold, rounded up.

    {
      "slots": [{ "name": "Sidebar", "width": 150, "lines": 3, "font": "small" }],
      "fonts": { "small": { " ": 5, "a": 10, "i": 5, "W": 16 } }
    }

The export is JSON too. It has the `source` as you typed it, and for each of the `slots`, its `name`
and whether it `fits`. One that fits has its `headline` and its `lines`, each with a `text` and a
`width`. One that doesn't has a `problem`. One with pins has `pins`, a list of
`{"bracket": 4, "option": 2}` in bracket order, both counted from 1.

When you start with an earlier export, its pins are restored by slot name, and those of slots that are
gone are forgotten. A file that isn't an export is never overwritten. That includes one whose pins name
a bracket or an option that its source lacks, or one bracket twice in a slot.

The export has to be an ordinary file, a link to one, or missing. Anything else, such as a folder or a
named pipe, is refused at the start. If it turns into such a thing later, Ctrl-S says so and writes
nothing.

## Limits
- **Widths are simply added up.** There's no kerning, and a slot says "Can't be measured" if its table
  lacks a character of the headline, or a capital that its wording may need.
- **Only the stray marks that are listed below are caught.** `Man,, held` is exported as you typed it.
  These three leftovers aren't stray marks either, and are exported with no warning:
  `‘[Anti]-war’ march` can become "‘-war’ march", `Breaking: [Nurses]’ strike` can become "Breaking:’
  strike", and `PM [Starmer]:‘sorry’` can become "PM :‘sorry’".
- **A possessive closes up to whichever word is left.** That suits `Prince William [of Wales]’s visit`,
  but `Police quiz [Starmer]’s aide` can become "Police quiz’s aide", with no warning.
- **A name can get a capital that it doesn't want.** `[Sportswear firm] adidas` can become "Adidas". To
  keep the small letter, use an alternative and not a drop: `[Sportswear firm adidas|adidas]`.
- **A headline that's corrected by hand in the export isn't asked about.** Ctrl-S only compares the
  source and the pins, so it replaces that correction.
- **A hundred brackets can be slow.** With the example homepage, each key takes under a tenth of a
  second if the spaces are outside the brackets. If each option starts with its space, or if they can
  all be dropped and a closing mark comes straight after them, it depends on the words. A few words
  that repeat take up to 0.2 seconds, varied ones about half a second, and two or three varied
  alternatives in every bracket up to seven seconds. Selecting a bracket searches its slot once for
  each of its options.
- **Ties that overlap are slower still,** and the program sets no limit on them. They overlap if they
  all start before any of them ends, and each multiplies the work by its number of options. With two
  options each, 16 take about a second and 20 about fifteen seconds. With three, 12 take about six
  seconds.

## What counts as stray marks
A *pause* is a comma, a colon, a semicolon or a dash that stands alone (-, – or —). A *stop* is a full
stop, ? or ! that ends a word. A wording has stray marks when only drops and spaces, with at least one
drop, lie between:
- the wording's start, or a pause, and a following pause, stop or possessive ’s or 's;
- the wording's start and a closing quote or a possessive's bare apostrophe, as in `[Nurses]’ strike`;
- a pause and the wording's end; or
- an opening quote or round bracket and a closing one.

It also has them when a drop leaves:
- a space or an end beside a dash that has neither on either side with the dropped words put back, as
  in `[Anti]-war march` or `PM [Starmer]—again`; or
- a mark that would have closed up, had a no-break space beside the drop been an ordinary one.

Wordings that no slot shows don't matter. NOTES.md has the finer rules for this, and for closing up,
capitals and pins.

## What's proved
These rules are about what the program works out. Handling keys, drawing the screen, and reading and
writing JSON are only tested, as is the rest of the next section.

**Reading what you type.** In a headline that's accepted, no letter, mark or space is lost, added or
moved, none crosses a bracket or into another option, and each bracket keeps its tie's name.

**A wording that's shown as fitting,** whatever is pinned:
- Every letter has a width in the table, and each line's width is their exact sum. No line is wider
  than the slot, there are never too many lines, and each takes as many words as fit.
- All the unbracketed text is in it, in order, and it's more than just punctuation.
- Each bracket shows one of its own options, and tied brackets switch together. A bracket that's
  pinned in the slot shows its pinned option.
- No letter differs from what you typed, apart from the opening capital. A small first letter gets
  that exactly when a drop comes before it and no capital comes straight after it. It's the capital
  that's measured.
- Breaking it into lines never loses a word, splits one or runs two together.

Closing up punctuation is proved to change only spaces. That it changes the right ones is only tested.
The rules on fitting, above and below, take the spaces as it leaves them.

**The choice of wording,** once the brackets have no mistake:
- If any wording fits a slot and obeys its pins, however its lines might be broken, the slot shows the
  best one, unless it says "Can't be measured".
- It says "No version fits with your pins." only when some wording fits, but none that obeys them. It
  says any other "No version fits" only when none fits at all.
- It says "There are no words yet." exactly when the headline has none.
- Otherwise it says "Can't be measured" whenever its table lacks the space or a letter of the headline.
  It can also say so when the table lacks a wording's opening capital, but never if a better wording
  fits and obeys the pins.
- Working this out never crashes, unless a sum passes 64 bits.

**Pins.** Short of emptying the headline, no edit changes or removes a pin, though an edit can leave it
lost. Nothing is exported while one is lost. A pin only holds on a bracket with the tie name and
options that it has recorded, and changing one slot's pins leaves the others' alone. That it finds the
right bracket, as among identical ones, is only tested.

**The export.**
- Each slot's preview is that of the current headline, with that slot's own pins.
- The export has that headline, and each slot's previewed lines and pins. A slot with no fit gets no
  headline.
- Nothing is exported if stray marks were found in a slot's wording, and none are found in a wording
  with no drop. Finding them is otherwise only tested.
- The program writes no file but the export, and only replaces one that it has read as empty or as an
  earlier export.
- It replaces a different source or different pins only if they're on record as the ones that you last
  opened, exported or agreed to replace. Keeping that record, and picking the source and pins out of a
  file, are only tested.

## What's only tested
These jobs have tests, but no proof.
- **Which spaces go** as punctuation closes up, and so that this step joins or splits no words and
  moves no quote. Generated sentences have to stay well spaced, whatever is dropped.
- **Which wordings have stray marks,** against a model of the rule above, and the warning.
- **Which characters count as punctuation,** and so don't make a word.
- **Which characters are small letters, capitals, accents or opening marks,** and each letter's
  capital. Every small letter in Unicode is tried.
- **Which `|`, `=` and `\` count as syntax,** and which headlines are refused as mistakes.
- **The reason given** after "No version fits", and the list of what a wording gives up.
- **Pinning:** the keys, telling identical brackets and ties apart, the "can't fit" marks and the
  warning of a lost pin. Generated runs of edits and pins are compared with a model.
- **The screen:** that each key makes a new draft, and that its previews are what's drawn.
- **The question about a newer export:** keeping that record, showing the source and pins, and that
  only a y that's typed first agrees to it. Generated runs of two editors, and bursts of keys, are
  compared with models.
- **The files:** reading the homepage, turning the record into JSON, restoring its pins, telling
  whether the export still matches the screen, refusing one that isn't an ordinary file, and surviving
  a power cut or two exports at once.

Two more tests go from end to end. In one, generated headlines, with ties, punctuation and escapes, are
typed out, and each slot's preview is compared with trying every wording. The other makes generated
edits, and compares the exported file with the screen.
