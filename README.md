# One Headline, Every Slot

Type a headline once, bracketing what may be dropped or shortened. As you type, each slot on the
homepage shows the best wording that fits, measured by real letter widths, and where its lines break.

    stet build -o tmp/headline
    tmp/headline examples/homepage.json tmp/export.json

Then try this:

    [=a Police officers|Force] face[=a |s] [fresh] [investigation|inquiry|probe] over alleged [expenses] fraud [in north London|in London|]

It shows:

    ╭ Banner · 960 px × 1 line ─────────────────────────────────────────────────────────────────╮
    │ 1 Police officers face fresh investigation over alleged fraud            ███████░  870 px │
    │ −expenses · −in north London                                                              │
    ╰───────────────────────────────────────────────────────────────────────────────────────────╯
    ╭ Phone card · 343 px × 2 lines ────────────────────────────────────────────────────────────╮
    │ 1 Police officers face fresh                                             ██████░░  265 px │
    │ 2 investigation over alleged fraud                                       ████████  343 px │
    │ −expenses · −in north London                                                              │
    ╰───────────────────────────────────────────────────────────────────────────────────────────╯
    ╭ Sidebar · 150 px × 3 lines ───────────────────────────────────────────────────────────────╮
    │ 1 Police officers                                                        ██████░░  119 px │
    │ 2 face inquiry over                                                      ███████░  141 px │
    │ 3 alleged fraud                                                          █████░░░  112 px │
    │ −fresh · investigation → inquiry · −expenses · −in north London                           │
    ╰───────────────────────────────────────────────────────────────────────────────────────────╯

**Ctrl-S** exports, **Page Up** and **Page Down** scroll the slots, and **Esc** quits.

## Writing a headline
| Type | To say |
|-|-|
| `[fresh]` | These words may be dropped. |
| `[investigation\|inquiry\|probe]` | Use one of these. The first is the best. |
| `[in north London\|in London\|]` | The same, and as a last resort, drop them. |
| `[=a Officers\|Force] face[=a \|s]` | Brackets with the same name after `=` switch together. Each needs as many options. |
| `\[sic\]` | Show real brackets. |

The best wording is the one that takes the fewest steps down your lists, where a tie steps as one.
Between equals, the earlier bracket keeps its words.

Punctuation closes up after a drop, so `held [in Leeds], police say` can become "held, police say".
Letters are never changed, so to keep a capital, write `[Senior minister|Minister]`. Brackets don't
nest.

A hundred brackets take a few hundredths of a second. Ties cost more if they overlap, by all starting
before any of them ends. Each such tie doubles the work, so 16 take about a second for each key,
and 20 take about twenty seconds.

## The files
The homepage file gives each slot's width in pixels, its number of lines and its table of widths. A
table has a whole number of pixels for each character, including the space. There's no kerning. The
example's tables are for DejaVu Sans Bold, rounded up.

    {
      "slots": [{ "name": "Sidebar", "width": 150, "lines": 3, "font": "small" }],
      "fonts": { "small": { " ": 5, "a": 10, "i": 5, "W": 16 } }
    }

The export is JSON too. It has the `source` as you typed it, and for each of the `slots`, its `name`
and whether it `fits`. One that fits has its `headline` and its `lines`, each with a `text` and a
`width`. One that doesn't has a `problem`. Start again with the same export file to carry on editing.
A file that isn't an export is never overwritten.

## What's proved
For any wording that a slot's preview gives as fitting:
- Every letter has a width in the table, each line's width is their exact sum, no line is wider than
  the slot, and there are no more lines than it has.
- All the unbracketed text is in it, in order, and breaking it into lines loses no word.
- Each bracket shows one of its own options, and tied brackets show options of the same rank.

The record that's exported has each slot's previewed lines, and no headline for a slot that has no fit.

These proofs start from a headline whose brackets have been read. Reading the brackets, closing up
punctuation and splitting the text at its spaces are only tested. So are the screen, reading the
homepage and writing the file.

That the wording is the best one, and that "No version fits" appears only when none does, is tested
against trying every wording. The search only proposes. The proved code lays out each proposal, and
panics rather than show one that overflows.
