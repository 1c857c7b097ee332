# Before the Correction Dries

You are the records clerk of Withy Cross for one week in 1974, and your correction fluid changes the past. Each day a visitor asks you to fix one old entry: a missed train, a house sale, a marriage. Paint over it, and the later entries rewrite themselves, the street outside is redrawn, and everyone whose life has changed queues up to tell you about both. Wipe it off, or let it set.

The town has sixteen people, and 564 histories that you can reach in your six days. It's a page of HTML and SVG, written in Stet. Stet's pages are experimental, and this one has been tried only in Chromium.

## How to play

- **Paint it in** writes what the visitor asks for. You can paint any entry that's marked *correct* instead, and there's often a kinder way. Open an entry to follow its causes back, or read Miss Quill's note. A wording that won't take says so, and why, before you press it, and so does **Paint it in**.
- **Hear the queue** while the fluid is wet. It dries by itself in 30 seconds, plus 15 for each person who comes. The clock stops if you tick **Keep it wet**, read the letter or **Your word**, or look at another tab, and starts over on a reload. Any memory in a plea opens its line in the register.
- **With several windows,** the clock runs only in the one that you last opened, reloaded, clicked, tapped or pressed a key in. In any other it stands still, even once that one is closed, and goes on from there when you use it. If two open at the same instant, both may stand until you use one.
- **Wipe it off** as often as you like. One correction a day may **set**.
- **Let it set** is unavailable for the first two seconds after you paint, in every open window, and a press that begins in that time does nothing. Those are real seconds, which pass even while the clock is stopped. A page that's reloaded or newly opened doesn't wait.
- If Colin has been killed in Wednesday evening's town, Dora goes home wanting him back, whatever she came about and whatever you gave her.
- The slider on the window shows the street in any year since 1929. To learn who or what is there, point at it, or Tab to the street and use the arrow keys. People who are elsewhere aren't in it, even if no entry says that they left: Frank from 1964 to 1966 if the inquiry blames him, and June in any year if her parents married in London.
- On Sunday you see what only you remember, and may begin again. The bottle is empty, so no entry is marked *correct*.

### Giving your word

A *loss* is a memory told in a plea: a happy one from the old ink, or an unhappy one from the wet fluid. It's *put right* when the register has the happy event, or lacks the unhappy one, and everyone on that event's record is alive, in town or away. It's marked *can be mended* if, once this fluid had set, one correction on a later day would put it right, and otherwise *for good*.

- **Give my word** promises to put right a loss that can be mended. A wet correction carries one promise at most: another replaces it, and you can **Take it back**. Neither touches the clock, the queue or any entry.
- Wiping takes the promise with it. Once the fluid sets, by your hand or by the clock, it stands all week.
- A standing promise is *kept* while its loss is put right in the dry register. Otherwise it's *owed* if one correction, on a day whose correction you still have, would put it right, and else *broken*. Each is judged alone, and a kept one can be lost again. If you then promise the same thing again, both promises stand.
- **Your word** lists the standing promises, oldest first, and each opens its line in the register. On a morning when nobody comes, the owed ones are on the counter. Sunday tells each as kept or broken.
- While fluid is wet, a notice by **Let it set** names each standing promise that setting would change, and what it would become. It never stops you.
- **If setting would break a standing promise,** owed or kept, the person you gave it to is first at the counter, ahead even of the day's visitor. Several come in the order of those promises, oldest first, and each comes once. The rest follow in their usual order.
- With their plea you see a reminder of each such promise, oldest first: "You gave Ruth your word on Monday. This would break it." The promised memory goes with it, and opens its line in the register. The thought is your own. They don't remember, and plead as they would have anyway, even to keep the fluid.
- A promise that would be kept, be owed again or stay as it is moves nobody and brings no reminder. Nor does the one on the wet fluid.
- **Someone whose record the fluid doesn't change still doesn't come,** even if it would break your word to them, since only people whose records differ come to plead. That can happen when a correction takes away the last way to mend their loss, or uses up Saturday. A reminder goes with a plea, so then only the notice warns you.
- On a desktop, the street loses some of its sky to make room for the notice. A long plea may still need scrolling, and whatever you Tab to comes into view.
- On a phone, if the notice has several promises and one would break, the window's controls move above the street, to leave room for the reminders.

### Saving and running

The game is saved in your browser. A promise is a move like any other, and a saved one that the rules refuse is skipped. A move, or a tick in **Keep it wet**, outlasts a crash that comes two seconds or more after it. Only **Begin again** throws a game away, and that week never comes back. In a browser that won't save, you can still play until you leave the page. A warning then stays at the top of the window until you dismiss it, clear of the clock and its controls.

A game that an older page saved carries over by itself, unless this page has saved one already. **An older page can't read the new saves,** so after a rollback, or in a tab that was left open, it shows a new game. Yours is still there for this page. The exception is the page from just before promises, which shares this one's save. It says that it can't read a game in which you've given your word, and **a move made there replaces that game,** so reload any tab that's still open on it.

To run it, with Node 22.15 or later:

    stet run --watch       # serves it at http://127.0.0.1:8080
    stet test --scripts    # the page tests and the crash tests need Chromium
    stet prove

## The rules that it keeps

These are proved for any book of entries, and not just this town's. The proofs are about the rules themselves. That the page plays your moves through them, shows their answers and saves your game is only tested, and a move that's lost from a save is lost even if it had dried. See [Where the proofs stop](#where-the-proofs-stop).

| Rule | What's proved | In site/src/rules |
|-|-|-|
| A correction takes | Painting writes the event that was chosen, on the first line that has a wording for it, and leaves it wet. Letting it set makes that correction dry, and changes no entry. | `Week.play`, `Register.patch_for` |
| The earlier past is safe | A correction changes no entry that's dated before it. | `Week.play`, `Register.paint` |
| Events need their causes | No event is ever in the register without its causes. A later event survives a correction if its causes hold, and only then. A cause can also be that something didn't happen. | `Week.play`, `Register`, `Line.allows` |
| Causes have their effects | A later line that was blank, or has lost its event, takes the first of its events whose causes hold. It's blank only if there's none. | `Week.play`, `Register` |
| Only those affected plead | There's one plea for each person whose record differs between the two histories, and none for anyone else. Each tells only their own memories, of events that are in just one of their two lives. They tell at least two from each life, or all if there are fewer, and nobody comes with nothing to tell. They ask in their own words for the happier life, or in a tie for the old one. | `pleas` |
| Wiping is exact | Painting and then wiping leaves the register identical, and the day still open. | `wiping_restores_everything`, `Week.play` |
| Dry is permanent | No move, or list of moves, takes a dry correction out of the register, or hides it under a wet one. Adding a move to a saved game leaves the earlier ones as they were. | `Register`, `Week.play`, `replay`, `Saved` |
| One a day | No more than one correction dries in a day, and no day ends with one wet. | `Week`, `Week.play`, `replay` |
| The register is complete | It lists every line in order, before the page applies your filters and leaves out blank lines. Just the changed lines are marked wet, and just the dry ones dry. Every correction that would take is offered on its line, and that line is marked as correctable. That the page tags it *correct* until Sunday is only tested. | `rows`, `Register.alternatives` |
| Your word goes only where it may | You can give your word just to someone who's pleading, for a loss in their plea that one correction on a later day would put right. It replaces any other promise on that fluid, and one that's refused leaves the other in place. | `Week`, `Week.play`, `Week.can_mend`, `told_in`, `Loss` |
| A promise changes nothing else | Giving your word or taking it back changes nothing else in the week. Wiping drops that promise and leaves those that stand. Setting adds it after them, and no move takes one away. | `Week.play` |
| Promises are judged truly | A promise is kept just while its loss is put right in the dry register. Otherwise it's owed if you have a day left and one correction would put it right, and setting that correction does keep it. No promise is broken as soon as it stands, or owed on Sunday. | `standing_of`, `judge`, `an_owed_promise_can_be_kept` and the two after it |
| The notice is true | It has just the standing promises that letting it set would change, each as it would then be. They're oldest first, and each has the day on which it was given. | `at_stake` |
| Those you'd let down plead first | Of the people who come to plead, those whose promise the notice calls broken are first, by the oldest such promise. The rest keep their order. Nobody loses a turn or gets two, and no plea changes. A person's reminders are just their promises that the notice calls broken, in its order. Nobody is added to the queue, so you can still break your word to someone who doesn't come. | `let_down_first`, `reminders` |
| Visitors forget | Nobody ends the day still asking for a reason that has been painted out. | `Visit.outcome` |
| Grief comes first | A visitor who's still at the counter in the evening, and has cause for one of that day's visits that the story marks as a grief, speaks of a grief and isn't content. Any other who's there is content just if their wish came true. That losing Colin is Dora's grief is only tested, on every Wednesday that can be played. | `Visit.outcome` |

Two rules could disagree, if a new correction took away the cause of a dry one. Then the fluid won't take, and the page says which entry is in the way. It's the corrected entry that is permanent: what followed from it can still be changed by another correction. The only other reasons to refuse a correction are that another is wet, that the line is dry or says so already, or that the wording couldn't follow from what came before. That's proved, and so is that the register's reason is true. Lines with the same date count in the order that they're written, which is only tested.

Four more things are proved, outside the rules:

- **Begin again** forgets a game only after you confirm it (app.stet).
- Only four of the page's functions write to the browser's storage: `play`, `keep_wet`, `begin_again` and `carry_over` (app.stet).
- An older page's save is carried over only if this page has just found none of its own, and carrying it over removes it only once it's copied (older_saves.stet).
- The people who are picked for the street in a year have been born by then (story/cast.stet).

### Where the proofs stop

These are only tested:

- **That a broken promise can never be kept.** The rules look one correction ahead, and in another book two corrections might mend what one can't. In Withy Cross they never do. story/promises.tests makes each promise that can be made, in every town, and follows it through all the corrections that could come after, against a plain model. It fails if an edit to the story spoils that.
- **Saving.** That those functions save what they should, that an older game does carry over, that **Begin again** forgets only the week that it asked about, and that the page replays all that's saved. If a saved game can't be read, the page says so and starts a new one. If two tabs move within a few milliseconds, one move may be lost, even a dry correction, and both then show the same game.
- **Crashes.** test/crashes.mjs kills a real Chromium. Stet copies each save to the disk, and puts it back after a crash. The page waits up to five seconds for that before it draws, by reading the disk itself. Stet doesn't promise that order, so the script checks it. A tab that's closed within about a twentieth of a second of a move can miss the copy, and a crash in the next minute then loses that move, unless the page has been opened again.
- **Old games under a new story.** The proofs are about one book, and a saved game is replayed through today's, which skips a move that it refuses. So story/first_edition.tests keeps the causes as they were published, and story/old_saves.tests checks that every week that could be played on them still leaves the same events and dry corrections. You can reword the story, or add lines, but that test fails if an edit would change a saved town. It doesn't cover events that are added later, so freeze a second edition when you publish some. Nor does it cover promises, which are skipped if an edit to the memories stops them being losses.
- **The two seconds before Let it set works.** setting.tests presses it by mouse, finger, Enter, Space and a screen reader's click, in the window that painted and in another.
- **All that the page shows,** including that it gives the rules the right two histories, the chosen event and the chosen loss, that it orders the queue and draws the reminders from the notice that it shows, that it says why a wording won't take, that a 360 by 640 phone shows the first speaker's reminders, their first memory and some of the street, that the warning of a failed save leaves the clock clear, that whatever you Tab to at the counter comes into view, and the clock, which window's clock runs, and two tabs at once. promises.tests paints each of Monday's 14 possible corrections, reads back the register and the queue, and wipes it off.
- **The people and the street.** Which memories they choose, whether they're alive or away (which putting a loss right depends on), who is in the street (in every town and year), who visits and what they say, the ending's totals, and how the street looks.
- **That the story holds together.** An entry is on the record of everyone whom it names. In all 566 histories that the book allows, two of which would take a seventh day to reach, nothing happens to someone who's unborn or dead, and each visitor is alive and has something to ask. A year that Miss Quill's note sends you to has another wording, though a dry entry may bar it, and the page then says so. Each entry that a correction rewrites gives a reason that changed with it. Whether the prose makes sense in every one of them isn't checked.

It isn't proved that the page never panics. Two steps are proved never to: working out the pleas, and working out how the register would read once dry. So the week's rules don't have to assume that either works. Three things are checked as the page runs, and tested: that each event has a wording, that each person has a life, and that Miss Quill's own correction takes.

## The code

| In site/src | |
|-|-|
| rules/ | The rules and their claims, with no vars or views |
| story/ | Withy Cross as data: its entries, memories, visitors and scenery |
| desk.stet | The game's state, which is saved as a list of moves and replayed through the rules |
| older_saves.stet | Carries over what an older page saved |
| last_used.stet | Knows whether this is the window that was last used |
| street/, counter/, ledger/, ending/ | The views, whose styles are in site/styles |

The page uses Stet's look, tabs, dialogs, tooltips, notices, list keys and icons. It leaves these parts:

- **data_table:** the register is a list of sentences that open in place, and must stay in order of date. **Your word** is a list of at most five, oldest first.
- **diff_view:** a changed entry is replaced whole, on a dab of fluid, so marking words would mislead.
- **tree_view:** causes are shared between entries, so they're links within the book and not a tree.
- **zoomable:** the street is one long strip, which a phone scrolls sideways.
- **combobox:** sixteen names fit in a plain select.
