# Nobody Gets a Sliver

This is a puzzle on a web page. The village raffle has five cakes and seven winners. Give everyone an equal share, and make the smallest piece as large as you can. There are ten raffles, from 3 cakes for 5 up to 8 for 13, and all are open from the start. Mathematicians know the puzzle as the muffin problem.

## How to run it

The page is written in Stet, whose pages are experimental. It needs Node 22.15 or later, and its tests need Chromium.

    stet run --watch    # serves it at http://127.0.0.1:8080
    stet test           # runs the tests
    stet prove          # proves the claims
    stet release        # writes the site to site/dist

## How to play

1. **Cut.** Click or tap a spot on a cake. The wedge runs clockwise from the last cut to there.
2. **Serve.** Choose a plate, or drag the wedge onto it. Pick up any piece to trim, split, move or return it.
3. **Adjust.** Rough cuts will do. The page keeps your *sharing*, which is who shares which cake, and finds the best sizes for it.
4. **Ask.** If you're stuck, the page suggests a change. Follow it by hand, or press Make the change and have your score marked "with help".

A table is *fair* when all the cake is served and the shares are equal, and its smallest piece is then its score. Any fair table wins third prize. Beating a *sliver*, which is 1/7 of a cake when there are seven winners, wins second. Reaching the *target*, the highest score possible, wins first.

The hints and their answer cost nothing, and score nothing. The page has Undo, works by keyboard, and keeps your tables and best scores in the browser.

### A short game

1. Choose **3 for 5** at the top of the page.
2. Cut and serve nine wedges, each about a fifth of a cake. Give cherry to Ada, Ben and Cleo, then lemon to Ada, Dev and Elsie, and then mint to Ben, Cleo and Dev.
3. Press **Adjust the cuts**. Every plate now has 3/5, and a smallest piece of 1/5 wins third prize.
4. Press **Suggest a change**. The page says "Elsie joins the cherry cake, for a score of 1/4."
5. Click Ada's pink piece of cherry, press **Split it**, and click Elsie's plate.
6. Press **Adjust the cuts** again. You win first prize, and the page says "Nobody gets a sliver! No way of cutting these cakes can beat 1/4."

That's all that you need to play. The rest is for someone who wants to check the page or change it.

## What's proved

These rules must always hold. The proofs cover the game, and not the page that uses it.

- **Pieces are exact fractions,** in lowest terms, and nothing is rounded in working out or comparing sizes. A cake's pieces and what's left on its stand make exactly one cake.
- **A move changes just what's held.** Serving or passing puts all of it on the chosen plate, or leaves it in the hand if that plate would hold more than a cake. Trimming, splitting or returning a piece changes no other, and a split's two parts make up the piece. Cutting, picking up and letting go leave the table alone.
- **Fit the share gives an exact share,** and is offered whenever trimming or widening the held piece could do that.
- **A table scores just when it's fair,** and the score is exactly its smallest piece. It wins third prize just when someone has a sliver, and first just when every piece reaches the target. A better score never wins less.
- **Adjusting finds the best fair sizes, and never changes who shares a cake.** So it never shrinks a fair table's smallest piece. It refuses only if no sizes are fair, and then leaves the table, Undo and Redo alone. The pieces that it blames for the score have to add up to a fixed amount, and their average is the score.
- **Making a suggestion gives a fair table with exactly the promised score.** That beats adjusting alone, and who shares changes only as it said. This is checked on every call, and if the check fails, nothing changes. It never fails on the table that you asked about.
- **Showing a suggestion empties the hand,** and leaves the table, Undo and Redo alone.
- **A suggestion stays, unchanged, until every change is done,** through moves by hand, adjusting, Undo and Redo, none of which brings one back. A change is *done* just while its winners have every piece that it gives and none that it takes, whatever the sizes. An answer with no changes stays until the table changes. Making the change or starting over ends either.
- **Making a suggestion marks the table as helped, and following it by hand doesn't.** No cut, serve, trim or adjustment adds the mark, or takes it off a table that still has a piece.
- **Playing never lowers a raffle's best or its prize.** The best is a table that was played, and is never below a recorded score or the raffle's saved table. Playing or opening one raffle leaves the others' tables and bests alone.
- **A higher score replaces the best, and an equal one does only to take away its mark of help.** That's proved of comparing two tables. A best counts as won without help only if its own table had none.
- **Taking up another tab's save loses none of its bests, and none that this tab has failed to save.** Putting a raffle's two copies together keeps this tab's table, unless the other tab has changed it. Which raffles get that is only tested. Only a move, opening a raffle or leaving the page writes the save.
- **The held piece's size, and one of each plate's smallest, get a place that overlaps no other size or name.** The proof takes on trust which piece is smallest, where the names are, and the check for an overlap.
- **No move panics, and nor does working out the advice or recording a best.** Adjusting always ends. This leaves out the search for a suggestion.

The proofs rely on three checks at run time. The page names only cakes and plates that are on the table. A table that's recorded, advised on or brought back is of the open raffle. Each table and best that's read from the browser keeps a table's rules.

## What's only tested

Anything that isn't listed above is only tested. These are the main things.

- **Each target is the best possible.** A stored answer reaches it, and a separate search finds no sharing that beats it.
- **The right changes are suggested, and following them ends in first prize.** A slow model checks single changes on random sharings with up to nine winners, and from plates filled in a row in every raffle. It checks lists in every raffle. Another model checks the ticks, and when Make the change is offered.
- **Undo, Redo and Bring it back give the right tables.** Undo and Redo are compared with two plain stacks, while another tab plays too.
- **The table on show is the one that's saved, or is waiting to be, and the right best is kept with it.** Two tabs are compared with a plain model while storage fills and empties. Saves are read with fourteen kinds of damage.
- **The knife and the hand work as described.** That covers most of the knife's stops, which piece is picked up, nudging, when a piece can be split, letting go and starting over.
- **What the page says is true.** Adjusting's reasons are checked against random tables. Where several sets of sizes are equally good, it picks the one that std's maximum flow gives.
- **The page draws the right things, each click, tap and key makes the right move, and none of it panics.** The tests play whole games, including the one above, and measure what overlaps and what's in view.

Speed was measured by hand. On the most crowded tables, asking took under 50 milliseconds, and a suggestion added about 5 to each trim.

## The other rules

### Cutting and serving

- Two wedges of one cake that meet on a plate join into one piece. A plate may hold more than its share, and the icing only tells the cakes apart.
- The knife stops at marks round the cake, and at whatever a plate is still owed. Every target can be cut by hand.
- Adjusting also works on a table that isn't fair yet, and then it may shrink any piece. It ends by saying that first prize is won, why the smallest piece can't be larger, or why no sizes are fair. An amount there may be more than a cake, as in 8/7.

### Suggestions

- Suggest a change, or S, works once every cake and every plate has a piece. It lets go as Escape does, which clears what adjusting last said, and it saves nothing.
- A sharing's *worth* is what adjusting would score, and one that can't be made fair is worth least. If the worth is already the target, the answer is to adjust, or that first prize is won.
- In a *change*, a winner leaves a cake, joins one, passes a piece to someone who has none of that cake, or trades pieces with another, each for a cake that's new to them.
- The suggestion is the single change that raises the worth most. Ties go to the earlier kind, then the earlier cakes, then the earlier winners. A giver is compared first, and in a trade that's the earlier cake's.
- If no single change helps, it's a list that does. No two of its changes concern the same winner's piece of the same cake, and none can be left out. With up to seven winners, it's the best pair whenever two will do. Any other list leads toward the hints' answer, rearranged to suit the table, and stops once it helps.
- The same sharing always gets the same suggestion, within a second, and it names its exact score.
- A change that's done is ticked, which screen readers hear. The pieces, cakes and plates of the others are marked on the table, even if they're half done.
- A suggestion also goes on Dismiss, Bring it back, opening another raffle or a reload, and when another tab changes the table. Asking again replaces it. Escape doesn't end it, and nor does emptying a cake or a plate.
- Make the change does whatever is left and adjusts the cuts, as one step to undo, even where a plate would overflow by hand. It keeps the player's other moves. So it's offered only while it would give exactly the promised score and beat adjusting alone, and otherwise a note says why not.
- Only that button marks a table as helped, until it's next empty. The mark goes with its table through Undo, Redo, Bring it back, reloads and other tabs, and the scorecard shows it. A helped best and its prize say "with help", and that prize's rosette is only an outline.

### Undo and saving

- Each raffle has its own Undo and Redo, which act only while it's on show. Changing raffle empties the hand, and is no step to undo. A reload ends them all.
- Two tabs share each raffle's table, and show each other's moves. Another tab's change to a table ends that raffle's Undo and Redo, whether or not it's on show.
- Whenever there's room, every move is saved, with any tables and bests that were missed before. A table that another tab has changed since stays as that tab left it. After a failure the page says so, and tries once more on reloading or closing.

### Damaged saves

- Each table, each best and the open raffle stand or fall separately, and nothing is patched. A table or best is left out if it breaks a table's rules, has another raffle's numbers, or has a mark of help that can't be read, is null or is on an empty table. So is a best that isn't fair. One with no mark is unhelped.
- An unknown open raffle gives the village raffle, and text that can't be parsed gives a fresh start. A sound entry for an unknown raffle stays in the save, with no notice.
- A fair saved table, with its own mark, takes the place of a best that's left out, missing or lower, whether or not its raffle is on show.
- If anything is left out, a notice names the raffles that lost something, and stays until it's dismissed. The next save keeps the old text under `progress.unread`, if there's room. A further text that can't be parsed goes under a numbered key beside it.
- An open page that has shown a table keeps its own copy if the saved one is damaged or erased, and saves it again.

### Taps and keys

- A second tap or click within 24 pixels of the first, and 400 milliseconds of its end, never presses a button that wasn't there at the first. The slider and the table count as buttons, and a button whose words change is still the same one. A plate that a tap has served also ignores taps for 400 milliseconds, and a double click on the table counts once. Every other tap counts at once.
- With a wedge or another plate's piece in hand, a press that never leaves its plate does what a click there does. Once it leaves, it drags the piece that it began on. A press that slides off any dish with no cake to drag makes no move, and a finger then scrolls the page.
- A held Enter or Space on a cake or plate counts once, and the arrow keys repeat.

### What's in view

- No size overlaps another, or a name or caption, and that includes the knife's tag. Sizes that don't fit on their wedges are left out, apart from the held piece's and one of each plate's smallest, which move to the nearest free place. Screen readers get every size.
- On a phone, the brief is below the table, and the *dock* of buttons at the bottom repeats the smallest piece. At 390 by 800, the village raffle's dishes and smallest piece stay in view while a wedge is held or a single change is suggested. To make room, its last cake shares a row with the first plates.
- In a window under 900 pixels high, the panel beside the table is always set closer, so nothing moves when a suggestion comes. At 1366 by 657 and 1280 by 800, by mouse or touch, every raffle shows the whole knife, a suggestion's sentence and a list's first change together. The rest of a list may scroll.

## Known limits

- The page has been tried only in Chromium, with one set of fonts. Phones, touch, pens and screen readers have only been imitated.
- Make the change is withheld even when the player's other moves would make it score higher, and its note then sounds like a setback.
- Bring it back is hidden while the table's score equals the best, even if only the table has had help.
- Trimming a piece and widening it back is a step. It ends Redo, and the next Undo seems to do nothing.
- A browser crash can lose about the last minute of play, with no notice. If two tabs save within a few milliseconds, one move may be lost.
- Once the message about a failed save is dismissed, it may not come again until a save has worked.
- A frozen tab keeps its Undo if another tab changes a table and then puts it back just as it was.
- A version of the page from before suggestions drops every mark of help when it saves.
- On a phone, the dock may cover the last plates of a larger raffle, even the piece that was just picked up. A list of changes may cover them in any raffle, and while a wedge is held its changes have to be scrolled to. With the phone on its side, a list can leave less than one plate in view.
- On a touch screen under 720 pixels high, the advice beside the table goes below the knife while a suggestion is up, and may have to be scrolled to.
- Until it's dismissed, the notice of a damaged save may push plates under a phone's dock, or the knife out of a low window.

## The code

The code is in site/src, where each file's tests and styles are beside it. The tests share their tables in helpers.tests, and their steps in page_helpers.tests.

| Files | What they have |
|-|-|
| fraction, division | Pieces, plates and the score |
| squeeze, spread, adjust | The limit on a sharing, and the sizes that reach it |
| tightness, no_dead_end | Proofs that those sizes are always found, which aren't built |
| levels, ranking, progress | The raffles and their prizes, which table is the best, and what's saved |
| save, salvage, merge | Writing the save, reading a damaged one, and taking up another tab's |
| changes, sharing, search, suggest, offer | Finding a suggestion, and the proved check of it |
| knife, game | Where a cut can fall, what's in the hand, and Undo |
| geometry, layout, scene, labels, spots, motion | Where everything is drawn, and what's under the pointer |
| village, words, reasons, coach, hints, proposal | What the page says |
| play, room, pointer, second_tap, commands | The page's state and its input |
| app and the rest | The views |

spread.stet has its own maximum flow, since std's doesn't claim enough to prove that the shares come out equal. The page uses Stet's look, icons, dialog, tabs, tooltips, shortcuts and extra/undo, and leaves these parts out.

- extra/sortable orders rows, and extra/gestures pans and zooms. A drag here cuts at an angle and drops on a plate.
- Toasts would cover a phone's dock or table, and the advice, a suggestion and the notice have to stay during play.
- extra/data_table isn't needed, since the page has no table of rows.
