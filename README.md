# Nobody Gets a Sliver

The village raffle has five cakes and seven winners. Give everyone an equal share, and make the smallest piece as large as you can. There are ten raffles, from 3 cakes for 5 up to 8 for 13. Mathematicians know this puzzle as the muffin problem.

1. **Cut.** Click or tap a spot on a cake. The wedge runs clockwise from the last cut to there.
2. **Serve.** Choose a plate, or drag the wedge onto it. Pick up any piece to trim, split, move or return it.
3. **Adjust.** Rough cuts will do. The page keeps your choice of who shares which cake, finds the best sizes for it, and says which pieces hold the score down.

Equal shares win third prize. Beating a *sliver*, which is 1/7 of a cake when there are seven winners, wins second, and the best possible wins first. The page has hints and Undo, works by keyboard, and keeps your tables and best scores in the browser.

It's written in Stet, whose pages are experimental, and has only been tried in Chromium. It needs Node 22.15 or later, and its page tests need Chromium.

    stet run --watch    # serves it at http://127.0.0.1:8080
    stet test           # runs the tests
    stet prove          # proves the claims
    stet release        # writes the site to site/dist

## The rules that it keeps

### Proved

These hold for every call that returns. Apart from the advice, that the calls don't panic is only tested.

- **Pieces are exact.** Each is a whole number of equal crumbs, and turning that into a fraction rounds nothing and gives its lowest terms.
- **Each cake adds up to one.** Its served pieces and the part that's left on its stand make exactly one cake, and that part is never negative.
- **A division scores if and only if all the cake is served and every plate holds an equal share.** The score is exactly its smallest piece.
- **Adjusting never changes who shares a cake.** The same plates have pieces of the same cakes, and none is added or dropped.
- **Adjusting never refuses a fair division, or shrinks its smallest piece.**
- **Adjusting finds the best sizes.** No fair sizes for the same pieces have a larger smallest piece, and it refuses only if there are no fair sizes at all.
- **What adjusting finds is true of the table as it now is.** It finds a group of winners who eat all of some cakes. What they're still owed, divided among their other pieces, is exactly the score. No later move leaves that finding behind on a table that it doesn't fit. Putting it into words is only tested.
- **Working out the advice never panics,** for any game of the raffle that's open. The proof leaves out a sum of pieces overflowing, which would take trillions of them.
- **Recording a division never lowers a raffle's best score,** and leaves it at least as high as that division's.

The sizes themselves come from a maximum flow, which isn't proved. That they make a fair division is checked on every call, and that the check always passes is tested on random sharings.

### Only tested

- Each raffle's target is the best possible. A stored answer reaches it, and a separate search of every sharing that could beat it finds none.
- Serving, passing and returning a piece change just that piece, as compared with a plain grid.
- Adjusting ends by saying that first prize is won, why the smallest piece can't be larger, or why no sizes are fair. On random sharings of all ten raffles, the winners, cakes, pieces and amount in that sentence are checked against the table.
- Which prize a score wins, and the wording of other advice and of hints.
- All that the page draws and does: figures, wedges, clicks, drags, touch, keys, Undo and saving. The page tests play whole games, interrupt drags, and use two tabs at once.

### Choices where the brief is silent

- Leftovers don't score, even if the plates are equal.
- Two wedges of one cake that meet on a plate join into one piece, since they needn't have been cut apart.
- A plate may hold too much, but never more than a whole cake.
- An amount in the advice may be more than one cake, and is written like 8/7.
- The knife stops at marks round the cake, and at whatever a plate is still owed. Every target can be cut by hand.
- Adjusting also works on a division that isn't fair yet, and then it may shrink any piece.
- The cakes' icing only tells them apart. Every raffle is open from the start, and looking at an answer neither scores nor costs anything.
- If two tabs play one raffle, the table that changed last is kept, and so is the better of their best scores. Undo lasts until you reload or change raffles.

## The code

All of it is in site/src.

| Files | What they have |
|-|-|
| fraction, division | Pieces, plates and the score |
| squeeze, adjust | The limit on a sharing, its proof, and the sizes that reach it |
| levels, progress | The raffles, their prizes, and what's saved |
| knife, game | Where a cut can fall, what's in the hand, and Undo |
| geometry, layout, scene, spots, motion | Where everything is drawn, and what's under the pointer |
| village, words, reasons, coach, hints | What the page says |
| play, room, pointer, commands | The page's state and its input |
| app and the rest | The views |

It uses Stet's look, icons, dialog, tabs, tooltips, shortcuts and extra/undo, and leaves these parts out:

- extra/sortable orders rows in lists, and extra/gestures pans and zooms. A drag here cuts at an angle and drops on a plate in an SVG.
- Toasts go away by themselves, and the advice has to stay while it's acted on.
- extra/data_table isn't needed, since the page has no table of rows.
