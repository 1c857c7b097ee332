# Before the Correction Dries

In this game you are the records clerk of Withy Cross for one week in 1974, and your correction fluid changes the past. A visitor asks you to fix one old entry, such as a missed train, a house sale or a marriage. When you paint over it, the later entries rewrite themselves, the street outside is redrawn, and everyone whose life has changed queues up to tell you about both lives. You can then wipe the fluid off, or let it set.

The town has sixteen people, and 564 histories that you can reach in your six days. The game is a web page of HTML and SVG, written in Stet.

## Start it

You need Stet, and Node 22.15 or later. Run this at the top of the project, and open http://127.0.0.1:8080.

    stet run

### Play a first correction

1. Press **Open the counter**. Edith Marsh wants to play to a full hall, and asks you to write that she caught her train in 1931.
2. Press **Paint it in**. Six people come to plead, and the clock reads "Dries in 2:00". Tick **Keep it wet**, so that you needn't hurry.
3. Press **Next, please** to hear each of them. Edith's daughter June "will never have been born", and Josie "will be dead when it dries".
4. Press **Wipe it off**, and every entry is as it was.
5. Try another way. In the register, open the entry of 1952, where Edith "has the tea to get", and press the wording in which she "steps in".
6. Hear this queue too, and press **Let it set**. The counter says "The fluid is dry. It has always been this way." Edith "has forgotten asking".
7. Press **Lock up for the night**, and it's Tuesday.

## What is proved, and what is only tested

It's proved that a correction changes nothing dated before it, and that a later event survives just if its causes do. It's proved that just those whose records differ come to plead, that wiping restores every entry, and that no move undoes a dry correction. It's also proved that a promise is kept, owed or broken just as [the rules](#giving-your-word) say.

Those proofs are about the rules themselves, for any book of entries. That the page plays your moves through them and shows their answers is only tested. So are the clock, the layout, the story of this town and nearly all of saving.

Below, each rule that's proved ends by saying so, with the name of the code that has the claim. [How the rest is tested](#how-the-rest-is-tested) covers the others. These commands run the checks:

    stet prove
    stet test --scripts    # the page tests and the crash tests need Chromium

## The rules

### Correcting the register

- **Paint it in** writes what the visitor asks for. You can paint any entry that's tagged *correct* instead, and there's often a kinder way. Open an entry to follow its causes back.
- Painting writes the chosen event on the first line that has a wording for it, and leaves it wet. It changes no entry that's dated before it. *Proved: `Week.play`, `Register.line_of`.*
- No event is ever in the register without its causes, and a cause can also be that something didn't happen. A later event survives a correction just if its causes hold. A later line that was blank, or has lost its event, takes the first of its events whose causes hold, and is blank only if there's none. *Proved: `Week.play`, `Register`, `Line.allows`.*
- Lines with the same date count in the order that they're written.
- Wiping restores every entry and leaves the day open, so you can try as often as you like. *Proved: `Week.play`, `wiping_restores_everything`.*
- Setting makes the correction dry, and changes no entry. No more than one dries in a day, and no day ends with one wet. *Proved: `Week`, `Week.play`, `replay`.*
- No move takes a dry correction out of the register, or hides it under a wet one. It's the corrected entry that is permanent, and not what followed from it. *Proved: `Register`, `Week.play`, `replay`.*
- The fluid won't take if it would remove a cause of a dry correction. It's otherwise refused only if another correction is wet, the line is dry or says so already, or the wording couldn't follow from what came before. The reason that the register gives is true. *Proved: `Register.paint`, `Week.play`.*
- A wording that won't take says why before you press it, and names any dry entry that's in the way. So does **Paint it in**.
- The register lists every line in order, before the page applies your filters and leaves out blank lines. Just the changed lines are marked wet, and just the dry ones dry. Every correction that would take is offered on its line, which is marked as correctable. *Proved: `rows`, `Register.alternatives`.*

### Visitors

- Who visits depends on the town's history, and on some mornings nobody comes.
- Miss Quill, the last clerk, has left a note about each request. She may point to a wording that a dry entry bars.
- Nobody ends the day still asking for a reason that has been painted out. A visitor who's still at the counter in the evening, and has cause for one of that day's visits that the story marks as a grief, speaks of a grief and isn't content. Any other who's there is content just if their wish came true. *Proved: `Visit.outcome`.*
- The story's one grief is Dora's. If Colin has been killed in Wednesday evening's town, she goes home wanting him back, whatever she came about and whatever you gave her.

### Pleas

- Each person whose record differs between the two histories pleads once, and nobody else does. They ask in their own words for the happier life, or in a tie for the old one. *Proved: `pleas`.*
- Each tells only their own memories, of events that are in just one of their two lives. They tell at least two from each life, or all if there are fewer, and nobody comes with nothing to tell. *Proved: `pleas`.*
- The usual order is the day's visitor, then the people in the corrected entry, and then the rest.
- Of those who come, anyone whose standing promise would break goes to the front, by the oldest such promise. The rest keep their order, nobody loses a turn or gets two, and no plea changes. *Proved: `let_down_first`.*
- A memory in a plea, in a reminder or in **Your word** opens its line in the register.

### Drying

- The fluid sets by itself in 30 seconds, plus 15 for each person who comes to plead. For the last 15 seconds the clock changes color, and a screen reader is told that the fluid is nearly dry.
- The clock stops while you have **Keep it wet** ticked, read the letter or **Your word**, or look at another tab. It starts over on a reload.
- With several windows, the clock runs only in the one that you last opened, reloaded, clicked, tapped or pressed a key in. In any other it stands still, even once that one is closed, and goes on from there when you use it.
- **Let it set** is unavailable for the first two seconds after you paint, in every open window, and a press that begins in that time does nothing. Those seconds pass even while the clock is stopped. A page that's reloaded or newly opened doesn't wait.

### Giving your word

A *loss* is a happy memory from the old ink, or an unhappy one from the wet fluid, that's told in a plea. It's *put right* when the register has the happy event, or lacks the unhappy one, and everyone on that event's record is alive, in town or away. It's marked *can be mended* if, once this fluid had set, one correction on a later day would put it right. Otherwise it's marked *for good*.

- **Give my word** promises to put right a loss that can be mended, and only to someone who's pleading it. A wet correction carries one promise at most, so another replaces it, unless that one is refused. *Proved: `Week`, `Week.play`, `Week.can_mend`, `told_in`, `Loss`.*
- Giving your word or taking it back changes nothing else in the week. Wiping drops that promise. Once the fluid sets, the promise *stands*, and no move takes it away. *Proved: `Week.play`.*
- Neither **Give my word** nor **Take it back** touches the clock or the queue. A promise stands whether the fluid sets by your hand or by the clock.
- A standing promise is *kept* just while its loss is put right in the dry register. Otherwise it's *owed* if one correction, on a day whose correction you still have, would put it right, and setting that correction does keep it. Otherwise it's *broken*. Each is judged alone. None is broken as soon as it stands, or owed on Sunday. *Proved: `standing_of`, `judge`, and the three proofs that end standing.stet.*
- A kept promise can be lost again. If you then promise the same thing again, both promises stand.
- **Your word** lists the standing promises, oldest first. On a morning when nobody comes, the owed ones are on the counter.
- The *stakes* are just the standing promises that setting the wet fluid would change, oldest first, each with its day and what it would become. A person's *reminders* are just their promises that the stakes call broken, in that order. *Proved: `stakes`, `reminders`.*
- The stakes show beside **Let it set**, and never stop you. A reminder shows with its person's plea: "You gave Ruth your word on Monday. This would break it." The thought is your own, since they don't remember.
- You can break your word to someone who doesn't come to plead, when a correction takes away the last way to mend their loss or uses up Saturday. Then only the stakes warn you.

### The street

- The slider on the window shows the street in any year since 1929. To learn who or what is there, point at it, or Tab to the street and use the arrow keys.
- Nobody is picked for the street before they're born. *Proved: `in_town`.*
- People who are elsewhere aren't in the street, even if no entry says that they left. Those are Frank from 1964 to 1966 if the inquiry blames him, and June in any year if her parents married in London.

### Sunday

- You see what only you remember, and each promise as kept or broken.
- The bottle is empty, so no entry is tagged *correct*. **Correctable** still lists the entries that had another wording.
- **Begin again** forgets a game only after you confirm it. *Proved: app.stet.*
- Nothing else throws a game away, and a week that's forgotten never comes back.

### Saving

- The game is saved in your browser, as a list of moves. A promise is a move like any other, and a saved move that the rules refuse is skipped.
- Adding a move leaves the earlier ones as they were. Only four of the page's functions write to the browser's storage: `add_if`, `keep_wet`, `begin_again` and `carry_over`. *Proved: `Saved`, app.stet.*
- A move, or a tick in **Keep it wet**, outlasts a crash that comes two seconds or more after it.
- If a saved game can't be read, the page says so and starts a new one.
- In a browser that won't save, you can still play until you leave the page. A warning stays at the top of the window, clear of the clock and its controls, until you dismiss it. Once it's dismissed, it doesn't return when the next save fails.
- A game that an older page saved carries over by itself.
- Carrying over happens only if this page has just found no save of its own, and removes the older one only once it's copied. *Proved: `carry_over`.*

### Fitting the screen

- Whatever you Tab to at the counter comes into view, though a long plea may need scrolling.
- On a desktop, the street loses some of its sky to make room for the stakes.
- An upright phone of 360 by 640 shows the first speaker's reminders, their first memory and some of the street. If several promises are at stake and one would break, the window's controls move above the street to leave room.

## Limits

- Stet's pages are experimental, and this one has been tried only in Chromium.
- If two windows open at the same instant, both clocks may stand until you use one.
- If two windows move within a few milliseconds, one move may be lost, even a dry correction. Both then show the same game.
- A tab that's closed within about a twentieth of a second of a move can miss copying it to the disk. A crash in the next minute then loses that move, unless the page has been opened again.
- If storage fills up, fluid that was wiped can come back on a reload.
- An older page can't read today's saves, so after a rollback, or in a tab that was left open, it shows a new game. Yours is still there for this page.
- The exception is the page from just before promises, which shares this one's save. It says that it can't read a game in which you've given your word, and **a move made there replaces that game,** so reload any tab that's still open on it.

## How the rest is tested

- **All that the page shows.** The tests check that it gives the rules the right two histories, the chosen event and the chosen loss, that it says why a wording won't take, and that the queue and the reminders follow from the stakes that it shows. They paint each of Monday's 14 possible corrections, read back the register and the queue, and wipe it off. They measure the layout in Chromium.
- **Drying.** The tests run the clock in up to three windows. They press **Let it set** by mouse, finger, Enter, Space and a screen reader's click, in the window that painted and in another.
- **Saving.** The tests check that the page saves what it should and replays all of it, that an older game carries over, and that **Begin again** forgets only the week that it asked about.
- **Crashes.** Stet copies each save to the disk, and puts it back after a crash. The page waits up to five seconds for that before it draws, by reading the disk itself. Stet doesn't promise that order, so test/crashes.mjs kills a real Chromium to check it.
- **Old games under a new story.** A saved game is replayed through today's story. So story/first_edition.tests keeps the causes as they were published, and story/old_saves.tests checks that every week that could be played on them still leaves the same events and dry corrections. You can reword the story or add lines, but that test fails if an edit would change a saved town. It doesn't cover events that are added later, so freeze a second edition when you publish some. Nor does it cover promises, which are skipped if an edit to the memories stops them being losses.
- **That a broken promise can never be kept.** The rules look one correction ahead, and in another book two corrections might mend what one can't. In Withy Cross they never do. story/promises.tests makes each promise that can be made, in every town, and follows it through all the corrections that could come after, against a plain model.
- **The people and the street.** The tests cover which memories people choose, whether they're alive or away (which putting a loss right depends on), who is in the street in every town and year, who visits and what they say, Dora's grief on every Wednesday that can be played, Sunday's totals, and what the street has in it.
- **That the story holds together.** An entry is on the record of everyone whom it names. In all 566 histories that the book allows, two of which would take a seventh day to reach, nothing happens to someone who's unborn or dead, and each visitor is alive and has something to ask. A year that Miss Quill's note sends you to has another wording. Each entry that a correction rewrites gives a reason that changed with it. Whether the prose makes sense in every history isn't checked.

It isn't proved that the page never panics. Two steps are proved never to: working out the pleas, and working out how the register would read once dry. Three things are checked as the page runs, and tested: that each event has a wording, that each person has a life, and that Miss Quill's own correction takes.

## The code

| In site/src | |
|-|-|
| rules/ | The rules and their claims, with no vars or views. move_claims.stet spells out those of `Week.play` |
| story/ | Withy Cross as data: its entries, memories, visitors and scenery |
| saves/ | The list of moves that the browser keeps, carrying over what an older page saved, and the warning of a failed save |
| desk.stet | The game as it stands, which is those moves replayed through the rules |
| drying/ | When fluid sets: the clock, which window's clock runs, and the two seconds' wait |
| papers.stet | What the clerk has picked up to read |
| street/, counter/, ledger/, ending/ | The views, whose styles are in site/styles |
| layout/ | The tests of what fits on a screen. Other tests are beside the code that they check, and steps.tests has the helpers that page tests share |

The page uses Stet's look, tabs, dialogs, tooltips, notices, list keys and icons. It leaves these parts:

- **data_table:** the register is a list of sentences that open in place, and must stay in order of date. **Your word** is a list of at most five, oldest first.
- **diff_view:** a changed entry is replaced whole, on a dab of fluid, so marking words would mislead.
- **tree_view:** causes are shared between entries, so they're links within the book and not a tree.
- **zoomable:** the street is one long strip, which a phone scrolls sideways.
- **combobox:** sixteen names fit in a plain select.
