# Reviews

Both bugs below have since been fixed, as have the damaged best, the serve that slips and the knife on a small laptop. The owner accepts the rest.

## 2027-01-09, at bbf59d5

One bug was found, in saving. None was found in cutting, scoring, adjusting or suggestions.

### Bug: after one failed save, a tab can stop saving for good, and say nothing

1. With nothing saved, open the page in two tabs, A and B.
2. Fill the site's localStorage with other keys. In A, serve Ada 1/6 of cherry. A says "Your changes couldn't be saved on this device."
3. Remove those keys, so that there's room again, and dismiss A's message.
4. In B, open 3 for 5. Close B.
5. In A, start over, serve this and adjust. Cherry: Ben, Cleo, Elsie, Gita. Lemon: Ben, Elsie, Finn. Mint: Ada, Ben, Dev. Blueberry: Cleo, Dev, Finn. Orange: Ada, Elsie, Gita. A shows "Your best: 8/35" and second prize.
6. Reload A, and open 5 for 7.

**The right answer** is that table, with a best of 8/35 and second prize. README.md says that the page keeps your tables and best scores, and that the table on show is the one that's saved. Storage had room throughout step 5, and B never touched that raffle. Without step 4, all of it is kept.

**The page** shows an empty table, no prize and "Your best: none yet". Nothing was saved after step 4, even on changing raffle, and no message said so. If the first message isn't dismissed, it stays up, and the same work is lost.

### For the owner to decide

- **Make the change is withheld even when it would do better.** In 5 for 7, serve this. Cherry: Cleo, Dev. Lemon: Elsie, Finn, Gita. Mint: Ben, Dev, Finn, Gita. Blueberry: Ada, Dev, Elsie. Orange: Ada, Cleo. The suggestion is that Ben joins the cherry cake, for 4/21. Serve Gita some orange, and the button gives way to "After your other moves, this won't give 4/21." That sounds like a setback, but the change would now win first prize, with 5/21. README.md gives this as a choice, while the ticket says that the button makes whatever is left.
- **On a phone, a list's changes are out of sight while a wedge is held.** At 390 by 800, ask about the ticket's row sharing, and cut some cherry. The card shows just its heading, and every change and tick has to be scrolled to. With the phone on its side, at 667 by 375, the dock with that list leaves 126 pixels for the table, and 60 after adjusting, which is less than one plate.
- **A failed save is announced only once.** After that message is dismissed, later moves that can't be saved get none.
- **A winning table doesn't replace a damaged best.** Win first prize, set the saved best's grain to 0, and reload. The scorecard says both "First prize!" and "Your best: none yet", and adjusting doesn't change that. After Start over and a reload, the win is gone. The notice does name the lost best.
- **Bring it back is hidden whenever the scores are equal.** So from a helped 5/21 table, an unhelped 5/21 best can't be brought back until the table is changed.
- **Trimming a piece and widening it back is a step.** It ends Redo, and the next Undo seems to do nothing.

README.md's two limits that the ticket accepts aren't listed again.

### What was tried

All of it was on the built page, in Chromium.

- About 1,100 random sharings of all ten raffles, from sparse to every winner sharing every cake, were checked against a separate model in exact fractions. It checked adjusting and each promised score, and on most tables the choice of change and that no listed change is needless. The slowest answer took 0.13 seconds, and the longest list had 28 changes.
- About 7,500 moves, adjustments, Undos and Redos were made under those suggestions, checking the ticks, the number of rings, the button and the mark of help. Where the rest could be made, it was, and then undone, redone and reloaded.
- Sizes on about 2,700 views of random tables, on a phone and a laptop, overlapped nothing and stayed in the window. At 390 by 800, about 1,000 single suggestions in 5 for 7 left every plate in view after adjusting.
- Two tabs, the back/forward cache, full and blocked storage, and fourteen damaged or odd saves.
- Double clicks and double taps on the dock's buttons, a held Enter, shortcuts while a dialog is open, mouse drags, and every raffle's hints.

Two saves within a few milliseconds weren't tried, and nor were other browsers, a real phone or a screen reader.

## 2027-01-09, a second look, at cf10dcc

This looked at input, layout and the browser around the page. One new bug was found, on phones. The code hasn't changed since the review above, so its bug is still open.

### Bug: a double tap on the suggested piece can mark the table and the best as helped

1. With nothing saved, on a touch screen at 390 by 800, open 5 for 8.
2. Serve this in sixths, in this order. Lemon: Cleo, Elsie, Gita. Mint: Ben, Dev, Elsie, Finn. Blueberry: Ada, Ben, Hugo. Orange: Finn, Gita, Hugo. Cherry: Ada, Cleo, Dev, Gita.
3. With the page scrolled to the top, ask. The suggestion is that Gita leaves the cherry cake, for 1/4.
4. To put it back by hand, double-tap Gita's hatched piece, which is in full view at about (254, 564). Gaps from 50 to 300 milliseconds all did the same.

**The right answer** is a table that's still unhelped, with the suggestion up. The ticket says that following a suggestion by hand never marks the table as helped, and the player aimed only at the piece that the page had marked.

**The page** picks the piece up at the first tap, and Make the change jumps to the spot under the finger. The second tap presses it. The table is solved, with "This table has had help", "Your best: 1/4 with help" and a helped first prize. Undo brings back the table, but the best stays helped, also after a reload, until it's matched by hand.

In the same place, a double tap on Hugo's orange dismisses the suggestion. The village raffle does it too in a lower window. At 390 by 664, adjust the 8/35 sharing from the bug above, ask, and double-tap the top of Finn's lemon: the unhelped best of 8/35 is replaced by 5/21 with help. It wasn't seen in the village raffle at 390 by 800, or with a mouse.

### For the owner to decide

- **A browser crash loses the last minute or so, with no notice.** Win 8/35, kill the browser 20 seconds later, and open it again: "Your best: none yet". After 75 seconds, or with an ordinary quit, the win was kept. `stet doc storage` gives this limit, but README.md doesn't.
- **A serve that slips is dropped, with no message.** Give Ada some cherry, cut some lemon, and press on Ada's cherry, moving 12 pixels before letting go. Nothing is served, and the hand is empty. It's the same by mouse and by finger.
- **Picking up a piece can hide it.** After one tap in step 4 above, the dock covers Gita's piece and nearly all of that row of plates. README.md promises room only in the village raffle.
- **On a small laptop, a suggestion pushes the knife out of the window.** At 1366 by 657, ask about the 8/35 sharing and pick up a piece. The slider and Put it back have to be scrolled to.

### What was tried

All of it was on the released page, in Chromium, with its own mouse, touch and key events.

- About 7,000 random actions by mouse and by finger, in two tabs and nine window sizes from 320 by 568 to 2560 by 1300. Drags were interrupted by keys, resizing, scrolling, a second finger, another raffle and the other tab's moves. After each, the plates, score and best matched the save, no best had dropped, no drag was stuck, and no error showed.
- What lies under the pointer just after a press on a plate or on the dock's buttons, on phones and laptops. That found the bug.
- Shortcuts while the slider has the focus, after the focused button is disabled or goes, and with Caps Lock.
- Dark mode, forced colors, and the hints' answer at 320 pixels wide. In all ten raffles, the sizes in the hints lie on the knife's marks.
- Quitting and killing the browser, and clearing the site's data during play. An idle page does no work. With the processor slowed four times, adjusting and asking on the most crowded table took about half a second together.

Other browsers, a real phone, a pen and a screen reader weren't tried. README.md's Proved section wasn't checked again.
