# Nobody Gets a Sliver

The village raffle has five cakes and seven winners. Give everyone an equal share, and make the smallest piece as large as you can. There are ten raffles, from 3 cakes for 5 up to 8 for 13. Mathematicians know this puzzle as the muffin problem.

1. **Cut.** Click or tap a spot on a cake. The wedge runs clockwise from the last cut to there.
2. **Serve.** Choose a plate, or drag the wedge onto it. Pick up any piece to trim, split, move or return it.
3. **Adjust.** Rough cuts will do. The page keeps your choice of who shares which cake, finds the best sizes for it, and says which pieces hold the score down.
4. **Ask.** If you're stuck, the page suggests what to change on your own table.

Equal shares win third prize. Beating a *sliver*, which is 1/7 of a cake when there are seven winners, wins second, and the best possible wins first. The page has hints and Undo, works by keyboard, and keeps your tables and best scores in the browser.

It's written in Stet, whose pages are experimental, and has only been tried in Chromium. It needs Node 22.15 or later, and its page tests need Chromium.

    stet run --watch    # serves it at http://127.0.0.1:8080
    stet test           # runs the tests
    stet prove          # proves the claims
    stet release        # writes the site to site/dist

## Suggestions and help

**Suggest a change**, or S, works once every cake and every plate has a piece served. Asking empties the hand, and leaves the table, Undo and the save alone.

- A sharing's *worth* is what adjusting would score, and one that can't be made fair is worth least. In a *change*, a winner leaves a cake, joins one, passes a piece to someone who has none of that cake, or trades pieces with another, each for a cake that's new to them.
- The suggestion is the single change that raises the worth most. Ties go to the earlier kind, then the earlier cakes, then the earlier winners. A giver is compared first, and in a trade that's the earlier cake's.
- If no single change helps, it's a list that does. No two of its changes concern the same winner's piece of the same cake, and none can be left out. With up to seven winners, it has two whenever two will do.
- If the worth is already the target, it says to adjust, or that first prize is won. The same sharing always gets the same suggestion, within a second.
- It names its exact score. Its words and their order stay the same through moves, adjusting, Undo and Redo, so that it can be followed by hand.
- A change is *done* while its winners have every piece that it gives and none that it takes, whatever the sizes. It's ticked just then, which screen readers hear. The pieces, cakes and plates of the other changes are marked on the table.
- A suggestion goes once every change is done. It also goes on Dismiss, Start over, Bring it back, opening another raffle or a reload, and when another tab changes the table. Undo doesn't bring it back, and asking again replaces it. An answer that has no changes goes at any change to the table, too.
- **Make the change** makes whatever is left to do and adjusts the cuts, as one step to undo, even where a plate would overflow by hand.
- Making it must give exactly the promised score, beat adjusting alone, and change who shares only as it said. While the player's own moves rule that out, the suggestion stays with its ticks, and a note that says why takes the button's place.
- Only that button marks the table as *helped*, until it's next empty. The mark goes with its table through Undo, Redo, Bring it back, reloads and other tabs.
- A helped table scores as usual, but a helped best says "with help", and so does its prize in the row of raffles. A higher score always replaces the best. An equal one does only if it's unhelped and the best is helped.
- At 390 by 800, the village raffle's cakes, plates and smallest piece stay in view while a wedge is held or a single change is suggested. To make room, its last cake shares a row with the first plates. On a phone, every raffle's brief is below its table, and the dock repeats the smallest piece.
- At 1366 by 657 and at 1280 by 800, with a mouse or a touch screen, the whole knife, a suggestion's sentence and a list's first change are in view together, in every raffle. The rest of a list may scroll.

## Undo and saving

- Each raffle has its own Undo and Redo, which act only while it's on show. Changing raffle is no step to undo, and empties the hand.
- A reload ends them all. Another tab's change to a table ends that raffle's, whether or not it's on show.
- Whenever there's room, every move is saved, whatever failed before. The next save that works also keeps the tables and bests that were missed, though a table that another tab has changed since stays as that tab left it. After a failure, reloading or closing the page tries once more.
- Once the message about a failed save is dismissed, it may not come again until a save has worked.
- A browser crash can lose about the last minute of play.
- In a save, each table, each best and the open raffle stand or fall separately. A table or best that breaks a division's rules, or has another raffle's numbers, is left out and never patched. An unknown open raffle gives the village raffle, and text that can't be parsed gives a fresh start.
- When a saved best is left out and that raffle's saved table is sound and fair, the table becomes the best, with its own mark of help, whether or not the raffle is on show. The notice still names the lost best.
- A table or best with no mark of help is unhelped, as in older saves. One whose mark can't be read is left out.
- If anything is left out, a notice names the raffles that lost something, and stays until it's dismissed. The next save keeps the old text under `progress.unread`, if there's room.

## Taps, keys and sizes

- A second tap or click on the same spot, within 400 milliseconds, never presses a button that wasn't there at the first. Quick taps on one button all count, and a tap elsewhere counts at once.
- After a tap serves a plate, that plate ignores taps for 400 milliseconds. Taps anywhere else count at once. A held Enter or Space on a cake or plate counts once, and the arrow keys repeat.
- With a wedge or another plate's piece in hand, a press that never leaves the plate where it began does what a click there does, by mouse or finger. Once it leaves, it drags the piece that it began on. If there was none, a finger scrolls the page, and serves nothing.
- No size overlaps another, or a name or caption. That includes the one on the knife's tag. Sizes that don't fit on their wedges are left out, apart from the held piece's and one of each plate's smallest, which move to the nearest free place. Screen readers get every size.

## The rules that it keeps

### Proved

The proofs cover the game's rules, and not the page that uses them. So these are only tested throughout: which move a click or key makes, what's drawn and said, which table Undo, Redo and Bring it back give you, and saving and loading.

- **Pieces are exact fractions,** in lowest terms. Nothing is rounded in working out a size or comparing two.
- **Each cake adds up to one.** Its served pieces and what's left on its stand make exactly one cake, and it never gives more than it has.
- **A move changes just what's held.** Serving or passing puts all of it on the chosen plate. If that plate would hold more than a cake, it stays in the hand. Trimming, splitting or returning a piece changes the size of no other, and a split's two parts make up the piece. Cutting, picking up and letting go leave the table alone.
- **Fit the share gives an exact share,** and has a size to offer whenever trimming or widening the held piece could do that.
- **A division scores just when all the cake is served and every plate holds an equal share.** The score is exactly its smallest piece.
- **A score wins third prize just when someone has a sliver, and first just when every piece reaches the raffle's target.** A better score never wins less. That the targets are the best possible is only tested.
- **Adjusting never changes who shares a cake.**
- **Adjusting never refuses a fair division, or shrinks its smallest piece.**
- **Adjusting finds the best sizes.** They're fair, and no fair sizes for the same sharing have a larger smallest piece. It refuses only if no sizes are fair, and then leaves the table, Undo and Redo as they were.
- **Adjusting's reason for the score is true of the table as it now is.** The pieces that it blames have to add up to a fixed amount, and their average is exactly the score.
- **Making a suggestion gives a fair table with exactly the promised score.** That beats adjusting alone, and who shares changes only as it said. This holds whatever you've moved since asking, because it's checked on every call, and if the check fails, nothing changes. It's never refused on the table that you asked about. That the right changes are suggested, and that they're refused later only when they must be, are only tested.
- **A change counts as done just when its winners have every piece that it gives and none that it takes.**
- **A suggestion stays, unchanged, until every change is done,** through any move by hand, adjusting, Undo or Redo. None of those brings one back. An answer with no changes stays until the table changes. Making the change or starting over ends a suggestion. The other ways to end or replace one are only tested.
- **Showing a suggestion empties the hand,** and leaves the table, Undo and Redo alone.
- **Making a suggestion marks the table as helped, and following it by hand doesn't.** No cut, serve, trim or adjustment adds the mark, or takes it off a table that still has a piece.
- **No move panics,** on any table, and nor does working out the advice or recording a best. That relies on the checks at run time below. Adjusting always ends. This covers making a suggestion, and not the search for one.
- **Playing never lowers a raffle's best score or its prize.** The best is a division that was played, and is at least as high as any score that's been recorded. Playing or opening one raffle leaves the others' tables and bests alone. Only a move, opening a raffle or leaving the page writes the save.
- **A raffle's best is never below the score of its table,** whatever was saved. That this is the table on show is only tested.
- **Taking up another tab's save loses none of its bests, and none that this tab has failed to save.** Putting a raffle's two copies together keeps this tab's table, unless the other has changed it. Which raffles' tables get that, reading the newer save and writing the result are only tested.
- **A best counts as won without help only if its own table had none.** When scores are equal, the best is replaced only to take away its mark of help. That's proved of comparing the two tables. That the raffle then keeps the right one is only tested.
- **The held piece's size, and one of each plate's smallest, are given a place that overlaps no other size or name.** The proof takes on trust which piece is smallest, where the names are, and the check for an overlap. Those are only tested, as is that the search for room ends and that each text fits its place.

### Checked at run time

- The page names only cakes and plates that are on the table.
- A division that's recorded, advised on or brought back is of the raffle that's open.
- Each table and best that's read from the browser keeps a division's rules. One that doesn't is left out.

### Only tested

- Each raffle's target is the best possible. A stored answer reaches it, and a separate search of every sharing that could beat it finds none.
- Which changes are suggested. A slow model makes each change on a real table and adjusts it. It checks the choice of a single change on random sharings with up to nine winners, and from plates filled in a row in all ten raffles. It checks lists in all ten, and that no pair was missed with up to seven winners.
- Asking and making the change again and again ends in first prize, and each change is one step to undo. Asking took under 50 milliseconds in Chromium, on the largest raffles' crowded tables, which was measured by hand.
- Following a suggestion by hand. On drawn runs of moves in all ten raffles, a slow model says which changes are done, whether the suggestion stays, and whether the rest can be made. On the most crowded table, a suggestion added about 5 milliseconds to each trim, which was measured by hand.
- What's in view on a phone, a small laptop and a tablet, with a mouse and with a touch screen, in Chromium with one set of fonts.
- Undo and Redo bring back the right tables, as compared with two plain stacks for each raffle, while another tab plays too.
- Damage to one saved table or best costs no other, gives no score, and is named in the notice. Saves are drawn with fourteen kinds of damage in any of their parts.
- Which taps count, on drawn runs of taps and pauses, and on double taps and clicks wherever a narrow window's dock moves its controls. Serves that slip are drawn too, and compared with a click.
- The table on show is the one that's saved, or is waiting to be, so no tab's move erases another's. On drawn moves in two tabs, while storage fills and empties, the save and both pages are compared with a plain model.
- Where the knife stops, apart from at what's held, at all that's left and at the size that fits a share. Also which move a choice of cake or plate makes, and the order of the pieces after it.
- Which piece is picked up, how far a nudge goes, when a piece can be split, and that letting go empties the hand and Start over clears the table.
- Which of several equally good sets of sizes adjusting picks. On random sharings of all ten raffles, it's the one that std's maximum flow gives.
- Adjusting ends by saying that first prize is won, why the smallest piece can't be larger, or why no sizes are fair. On random sharings of all ten raffles, the winners, cakes, pieces and amount in that sentence are checked against the table.
- The wording of other advice, of captions and of hints.
- All that the page draws and does, and that none of it panics: figures, wedges, clicks, drags, touch, keys and saving. The page tests play whole games, interrupt drags, and use two tabs at once. Pens and screen readers have only been imitated.

### Choices where the brief is silent

- Leftovers don't score, even if the plates are equal.
- Two wedges of one cake that meet on a plate join into one piece, since they needn't have been cut apart.
- A plate may hold too much, but never more than a whole cake.
- An amount in the advice may be more than one cake, and is written like 8/7.
- A press that slides off its dish, with no cake to drag, does nothing.
- For a double tap, the same spot is within 24 pixels, and the time runs from the end of the first tap. The slider and the table count as buttons. A button whose words change, as Another hint's do, is still the same one.
- The knife stops at marks round the cake, and at whatever a plate is still owed. Every target can be cut by hand.
- Adjusting also works on a division that isn't fair yet, and then it may shrink any piece.
- The cakes' icing only tells them apart. Every raffle is open from the start, and looking at an answer neither scores nor costs anything.
- Two tabs that play one raffle share its table, and each shows the other's moves. If both save within a few milliseconds, one move may be lost.
- A frozen tab keeps its Undo if another tab changes a table and then puts it back just as it was.
- A saved best that isn't fair counts as damaged. One that's missing, or below its table's score, gives way to that table with no notice. A sound entry for an unknown raffle stays in the save, with no notice.
- Of the pairs of changes that help, the best is suggested. A longer list leads toward the hints' answer, with its cakes and winners swapped about to suit the table, and stops once it helps.
- Make the change keeps the player's other moves, and never takes one back. It's withheld if they'd give any other score than the promised one, even a higher one.
- A change that's half done keeps all its marks. A suggestion stays even if a cake or plate is emptied, when asking again has to wait.
- A long list scrolls. On a phone it may cover the last plates, and shrinks while a wedge is held.
- In a window under 900 pixels high, the panel beside the table is always set closer, so that nothing moves when a suggestion comes. On a touch screen under 720, the advice goes below the knife while a suggestion is up, and may have to be scrolled to.
- Asking lets go as Escape does, so it also clears what adjusting last said. Escape doesn't dismiss a suggestion.
- A helped prize's rosette is only an outline, and the scorecard says when the table on show has had help.
- A page from before suggestions doesn't know the mark. If one is still open, or is deployed again, its next save drops every mark.
- A saved mark that's null can't be read, and nor can one on an empty table.
- Until it's dismissed, the notice of a damaged save pushes the table down, so on a phone the dock may cover some plates. Beside the table it pushes the panel down, and so may push the knife out of a low window.
- If a table's saved copy is damaged or erased while a page that has shown it is still open, that page keeps its own copy, and saves it again.

## The code

All of it is in site/src.

| Files | What they have |
|-|-|
| fraction, division | Pieces, plates and the score |
| squeeze, spread, adjust | The limit on a sharing, and the sizes that reach it |
| tightness, no_dead_end | Proofs that those sizes are always found, which aren't built |
| levels, progress, salvage | The raffles, their prizes, what's saved, and reading it back |
| changes, sharing, search, suggest, offer | Finding a suggestion, and the proved check of it |
| knife, game | Where a cut can fall, what's in the hand, and Undo |
| geometry, layout, scene, labels, spots, motion | Where everything is drawn, and what's under the pointer |
| village, words, reasons, coach, hints, proposal | What the page says |
| play, save, room, pointer, second_tap, commands | The page's state and its input |
| app and the rest | The views |

It uses Stet's look, icons, dialog, tabs, tooltips, shortcuts and extra/undo, and leaves these parts out:

- extra/sortable orders rows in lists, and extra/gestures pans and zooms. A drag here cuts at an angle and drops on a plate in an SVG.
- Toasts float over the page, and on a phone they'd cover the dock or the table. The advice, a suggestion and the notice of a damaged save have to stay during play.
- extra/data_table isn't needed, since the page has no table of rows.

spread.stet has its own maximum flow, since std's doesn't claim enough to prove that the shares come out equal.
