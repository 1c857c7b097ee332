# Before the Correction Dries

You are the records clerk of Withy Cross for one week in 1974, and your correction fluid changes the past. Each day a visitor asks you to fix one old entry: a missed train, a house sale, a marriage. Paint over it, and the later entries rewrite themselves, the street outside is redrawn, and everyone whose life has changed queues up to tell you about both. Wipe it off, or let it set.

The town has sixteen people and 566 possible histories. It's a page of HTML and SVG, written in Stet. Stet's pages are experimental, and this one has been tried only in Chromium.

## How to play

- **Paint it in** writes what the visitor asks for. You can paint any entry that's marked *correct* instead, and there's often a kinder way. Open an entry to follow its causes back, or read Miss Quill's note.
- **Hear the queue** while the fluid is wet. It dries by itself in 30 seconds, plus 15 for each person who comes. The clock stops if you tick **Keep it wet**, or look at another tab, and starts over on a reload.
- **Wipe it off** as often as you like. One correction a day may **set**.
- The slider on the window shows the street in any year since 1929.
- On Sunday you see what only you remember, and may begin again. The game is saved in your browser.

To run it, with Node 22.15 or later:

    stet run --watch    # serves it at http://127.0.0.1:8080
    stet test           # the page tests need Chromium
    stet prove

## The rules that it keeps

These are proved for any book of entries, and not just this town's.

| Rule | What's proved | In site/src/rules |
|-|-|-|
| The earlier past is safe | A correction changes no entry that's dated before it. | `Register.paint` |
| Events need their causes | No event is ever in the register without its causes. A later event survives a correction if its causes hold, and only then. A cause can also be that something didn't happen. | `Register`, `Register.paint`, `Line.allows` |
| Only those affected plead | Given two histories, there's one plea for each person whose record differs, and none for anyone else. Each memory that they tell is of an event in that life and not in the other. | `pleas` |
| Wiping is exact | Painting and then wiping leaves the register identical. | `wiping_restores_everything`, `Week.play` |
| Dry is permanent | No move takes a dry correction out of the register, or hides it under a wet one. | `Register`, `Week.play` |

The second rule and the last could disagree, if a new correction took away the cause of a dry one. Then the fluid won't take, and the page says which entry is in the way. It's the corrected entry that is permanent: what followed from it can still be changed by another correction. It's proved that the register refuses a correction only for that reason, or because another is wet, the line is dry or says so already, or the wording couldn't follow from what came before. It's also proved that **Begin again** does nothing unless you confirm it.

These are only tested:

- All that the page shows, including that it gives the rules the right two histories, and the clock, saving, two tabs at once, and one correction a day.
- Which side each person takes, which memories they choose, who visits, and how the street looks.
- That the story holds together. An entry is on the record of everyone whom it names. In all 566 histories, nothing happens to someone who's unborn or dead, and each visitor is alive and has something to ask. Whether the prose makes sense in every one of them isn't checked.

## The code

| In site/src | |
|-|-|
| rules/ | The rules and their claims, with no vars or views |
| story/ | Withy Cross as data: its entries, memories, visitors and scenery |
| desk.stet | The game's state, which is saved as a list of moves and replayed through the rules |
| street/, counter/, ledger/, ending/ | The views, whose styles are in site/styles |

The page uses Stet's look, tabs, dialogs, tooltips and icons. It leaves these parts:

- **data_table:** the register is a list of sentences that open in place, and must stay in order of date.
- **diff_view:** a changed entry is replaced whole, on a dab of fluid, so marking words would mislead.
- **tree_view:** causes are shared between entries, so they're links within the book and not a tree.
- **zoomable:** the street is one long strip, which a phone scrolls sideways.
- **combobox:** sixteen names fit in a plain select.
