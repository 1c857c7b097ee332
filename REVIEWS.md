# Reviews

## 8 January 2027, second review, at bd88ec4

**No bug was found.** This one looked where the review below didn't, and that one's six questions are still open.

### What was tried

Except where it says otherwise, this was on the built page, in Chromium.

- All 979 ways that a week can end (each town, with each set of dry corrections), against a separate model. Sunday's diary, each person's fate, who was only glimpsed, who's in the street in each of the 46 years, and the causes and names under every entry all agreed. So did the visitor's request and farewell, on one day of each week.
- In the model alone, every loss that can be told from Monday to Friday. None that's *for good* can be put right by two or three corrections either. I also read the visitors' words and Miss Quill's notes against the towns in which they appear.
- A week by keyboard alone, the register's filters, and about 4,500 random clicks, keys and resizes, through 38 weeks. There was no error, and no saved move was lost.
- The clock in real time: the date jumping a day, the page paused for 20 seconds, and **Keep it wet** ticked at 0:01.
- A save carried over from a real older page (2882f7b) that was still open. With storage blocked or full, changing tab and coming Back.
- Dark mode, high contrast, large text, and windows as small as 400% zoom leaves them.

### For the owner to decide

1. **The "couldn't be saved" notice hides the clock while it runs.** Block site data, and press **Paint it in**. At 360 by 640 the notice covers the clock, **Keep it wet**, and most of **Wipe it off** and **Let it set**. At 1366 by 768 it covers most of those two buttons. It stays until you press **Dismiss**, and the fluid goes on drying. Should it go elsewhere, or stop the clock?
2. **Miss Quill can send you to an entry that can't be corrected.** Press **Paint it in** and let it set from Monday to Wednesday, and change nothing on Thursday. Friday's note says that if the town has no doctor, "try the inquiry in 1964". It has none, but Stanley is now a mason, so that line offers no other wording and doesn't say why. The only way left to grant Frank's wish kills him. README.md says that the prose isn't checked in every town. Should the note differ here?
3. **Dora goes home glad from a correction that kills her son.** Change nothing until Wednesday, follow Miss Quill's note, and set "Dora inherits the bakery, and has her own name painted over the door". Colin is now killed at Aden. She "has forgotten asking", and offers you a cottage loaf. Yet if that's set on Tuesday, she comes on Wednesday to plead about Colin. Should she still want him back?
4. **On a desktop, the notice can hide what the speaker asks for.** Play the ticket's case 1 at 1280 by 720, 1366 by 768 or 1920 by 950. Ruth's last words and **Next, please** are under the notice until you scroll. Tab puts the focus on that button without bringing it into view.
5. **Two of README.md's "566 possible histories" can't be reached.** Each needs seven corrections, and a week has six, so a player can see 564. That count is from the model.

## 8 January 2027, at adc838c

**No bug was found.**

### What was tried

All of it was on the built page, in Chromium.

- 108 random weeks, with 922 corrections, 179 standing promises, wipes and reloads, against a separate model of the rules. The register, who pleads and what they say, the marks on losses, the notice, who's first, the reminders, **Your word** and Sunday's total all agreed.
- 71 different screens with a reminder, at 360 by 640. Each showed the reminders, the first memory and at least 95 px of street. Also a tablet, a small laptop and a phone on its side.
- Double taps, a held Enter, Escape from a dialog, two windows, the Back button after another window had moved, and three crashes in a row.
- A save cut short, full storage, a disk that answers after the five seconds' wait, and a save of 3,000 moves, where a move took half a second.

### For the owner to decide

Each of these was seen. README.md names the first three.

1. **You can still break your word without facing the person.** On Monday, press **Paint it in**, give your word on Ruth's "There was no doctor", and let it set. Change nothing until Saturday, and keep Frank at the mill. The notice says that it would be broken, but the queue is Frank and Nora, with no reminder. It can happen as early as Tuesday: on Monday have Edith step in at the Regal, and promise Ruth on "I live where it never snows". Then take Pear Tree House off the market. The ticket wants her first, and SPEC.md says that she can't come. Should the reminder show without her? On Saturday, **Say it can't be done** also breaks an owed promise, with no notice at all.
2. **An old tab can replace a game.** With a promise and two dry corrections saved, open the page from before promises (32e810e), and press **Paint it in**. It warns first. Today's page then shows Monday too, with no word of why, and both corrections are gone. The browser still has the game, under a key that ends in `.unread`, as it does a save that was cut short. Should the page offer it back?
3. **A dry correction can be lost without warning,** in two rare ways. Press **Let it set**, close the tab at once, and kill the browser two seconds later: it's wet again (3 tries of 3, and not with a pause of a fifth of a second before closing). Or press **Let it set** and **Wipe it off** in two windows at the same instant: the wipe won in 3 tries of 12, and the windows always agreed.
4. **If storage fills up, fluid that was wiped can come back.** Paint, fill the storage, wipe it off, set another correction and reload. The page did say that it couldn't save. But the wiped fluid is back, with its clock running. Should it wait for the player?
5. **On a phone held sideways, the reminder is out of sight.** Play the ticket's case 1 at 640 by 360, 844 by 390 or 932 by 430. The street, the notice and **Let it set** show, and Ruth's reminder and plea need a scroll. Only 360 by 640 was asked for.
6. **A slow double tap can set a correction unheard.** At 360 by 640, tap a wording at the foot of the screen twice. **Let it set** appears under the finger. A second tap within about half a second is dropped, but one just after that sets the fluid, even if it breaks a promise.
