# Discs from the Lost Box

This is a game of disc golf for the browser. You play nine holes, from dawn to sunset, with unlabeled secondhand discs. Each disc banks one way while it's fast and fades the other way as it slows, and you only learn how by throwing it. A notebook sketches every flight. After every basket, you must leave one disc in the lost box and take another.

The game is written in Stet, whose web pages are experimental. It has only been tried in Chromium.

## Your first throw

You need Stet, and Node 22.15 or later. Run this in the project's folder:

    stet run --watch

1. Open http://127.0.0.1:8080, and wait for the course to appear. On your first visit, you're dealt a box of discs and stand on the tee of First Light, a par 3 with 56 m to go.
2. Press Space. That throws the first disc in your bag at the basket, flat and at 70% power.
3. Watch it land. The notebook now has a sketch of its path, and a line that begins "70%, flat" and says how far it went.

Every box is different, so your disc will curve in its own way.

## Playing a hole

Reach the basket in as few strokes as you can. For each throw, pick a disc from your bag, and set its aim, power and tilt. A disc curves toward its lower edge.

| To | With the mouse or a finger | With the keys |
|-|-|-|
| Pick a disc | Press it in the bag. | 1, 2 or 3 |
| Aim | Drag sideways on the course, click the map, or use the slider. | ← and → |
| Set the power | Drag back on the course, or use the slider. | ↑ and ↓ |
| Tilt the disc | Use the slider. | A and D |
| Throw | Let go of the drag, or press Throw. | Space |
| Cancel a drag | Put down a second finger. | Escape |
| Skip a flight | Press Skip ahead. | Escape |

Once the disc is in the basket, press "Open the lost box". Pick one disc to leave and one to take, and trade them to reach the next tee.

## The rules

Each rule is listed as proved or as only tested. A proved rule holds for every box and every series of moves, within the limits under [What the proofs leave out](#what-the-proofs-leave-out). A tested one has been checked on examples.

### Discs and the trade

These are proved:

- The bag always holds exactly three different discs.
- A disc's hidden qualities never change during a game.
- After a basket, no throw on a hole is accepted until the trade is made.
- A trade swaps just the two discs that it names, and leads to the hole that the lost box gives as the next one.

These are only tested:

- The box has sixteen discs. Five of them are warped, and curve the opposite way to the rest.
- The ninth basket has its trade too, because the bag and the notebook go on into the next round. A disc that you traded away may turn up again.
- The discs that you've picked for a trade stay picked through a try, even another tab's. Closing the lost box or reloading drops them.
- The lost box has a map of the next hole, on which the two picked discs' clear flights are laid from the tee. A *clear flight* is one that touched nothing but the ground.
- You can swing those flights up to 90° either way, by dragging on that map or with its slider. That saves nothing. The map has room for them when they're aimed at the basket, so a wide swing runs them off its side.

### Strokes and water

These are proved:

- After a throw into water, play resumes from the last dry point crossed, with one penalty stroke. That point is on the flight's path, to within a centimeter.
- Any other throw costs one stroke, and the next is played from where it stopped. Nobody is ever left standing in water.
- A disc only sinks in water, and never comes back out.
- A throw that misses the basket and ends within 20 seconds costs a penalty just when the disc sinks.

These are only tested:

- Every throw does end within 20 seconds, and no basket stands in water.
- A disc is in the water only if it comes down there or slides in. There's no out of bounds, wind or luck.

### The notebook

These are proved:

- The notebook holds only flights that really happened. It starts empty, and gains one flight for each throw or try. A throw is of a disc in the bag, from where the player stood.
- No move changes or removes a noted flight.
- Only noted, clear flights are traced, or laid on the next hole's map. A flight that the basket or the water cut short isn't clear, since it doesn't show how far the throw goes.

These are only tested:

- When you set up a throw much like an earlier clear flight, that flight is traced on the grass and the map, from where you now stand. The tracing lies where the same throw would go with nothing in its way.
- A disc's card tells of its longest throw, and gives the tilt unless the throw was flat. It says which way the disc rolled from that tilt, which needn't be the side that it ended on. If a tree or the basket stopped it first, the card says so.

### Mulligans

Press Mulligan to take back a throw that has landed. You get one a round, and an unused one lapses.

These are proved:

- An unspent mulligan can take back the latest throw on the hole being played, unless that went in the basket or the water. It can't take back a try, or be used while the tab shows a disc in the air. A refused one spends nothing.
- It takes back just that one throw. The stroke comes off, and the game is as it was before, except that the notebook keeps the flight and the mulligan is spent.
- Each round starts with a fresh one. No game has two in one round, even a game that's loaded from a save.

These are only tested:

- The disc comes back to your hand with its settings, and the caption says that you took a mulligan. A reload or another tab shows the same, until the next throw.
- The hole's map has every throw but the one that was taken back.
- Once the game is open, the button is enabled only when the mulligan can be taken, and says whether it's spent.

### Tries

To try a disc before you trade, press Try on its card in the lost box, and throw it once on the meadow.

These are proved:

- Each basket earns two tries, or three if the hole was finished under par, counting penalties. They lapse at the trade.
- While one is left, any of the six discs in the bag or on offer can be tried.
- A try changes nothing but the notebook and the tries left, so the trade is still forced. It's no part of any hole, and the hole's map and caption leave it out.

These are only tested:

- A try flies as the same throw would on a hole with nothing in its way. None reaches the meadow's trees, which are only scenery.
- A visit to the meadow is for one throw of one disc, so the bag and the keys 1 to 3 do nothing there.
- A try is spent and saved as it's thrown. A reload, or a move in another tab, ends the visit.

### Saving

The game is saved in your browser. A save is the box's seed and a list of moves, and it also says if you started over. As the page opens, it waits for the browser's disk to answer, which usually takes a tenth of a second.

These are proved:

- Playing a save's moves again gives the very same game.
- No move is made while the game is still opening, so one that's tried too soon costs nothing.
- The page never starts over without asking.

Nothing else is saved while the game is opening, either. The page checks that each time it saves.

These are only tested:

- Every move is saved, and the save outlasts a crash. Stet puts back what a crash took before it answers the page's read of the disk, so the opening lasts until the whole game is back. Stet does that today but doesn't promise to, and test/crash.py checks it in a real Chromium with each kind of move.
- If you try a move too soon, the page says that it wasn't made.
- A browser that refuses storage plays on, and the page says that it couldn't save.
- A save that can't be read gives a new game, and one with a move that the rules refuse goes on from before that move. The page tells you of either.
- Old saves still open. One from before there were tries gets them if it's waiting at a trade, and one from before mulligans has this round's unspent. A release from before tries or mulligans can't read a save that has one.

Old saves are played again through today's rules, so a change to the box, the holes or the physics would change them. To catch that, site/src/save/old_saves.tests pins a save of two rounds, and samples of the boxes, holes and flights that reach into later rounds.

### Several tabs

All the tabs in a browser share one game. It's proved that when another tab adds moves to the save, this tab keeps its box and all its flights.

These are only tested:

- A tab adds its moves to the newest save, and never goes back to an earlier state of a game.
- A tab that has missed another's moves catches up when you next try a move, and says that your move wasn't made. It drops any moves of its own that it couldn't save.
- If the save is erased while a tab is open, that tab saves its game again at its next move, or when another tab opens.
- "Start over with a new box", in Help, deals a new box in every tab, even after the save was lost. Opening a tab doesn't.

### The controls

These are all only tested:

- Canceling a drag puts the aim and the power back. A second finger cancels wherever on the page it lands, since a pinch can straddle the course's edge. Until every finger has lifted, no drag starts and the hole's map doesn't aim.
- Neither a pinch nor a press that's given up spends a stroke, a try or a mulligan.
- The mouse never gives a button the focus, so Space goes on throwing. A button that you reach with Tab takes Space or Enter.
- On a phone, each card and the next hole's map can be brought into full view. A card's words fit on it, and the charts' figures are at least 12 pixels high.
- On a phone, the notice of a failed save doesn't cover Throw. The Mulligan button is on the screen, and doesn't cover Throw, the map, the sign or the caption.

## What the proofs leave out

- The physics, the holes, the notebook's figures and the scorecard's sums are only tested.
- So are the controls and the pictures. That includes whether a button makes the right move with the chosen discs, and whether each map, tracing and caption shows the right flights and hole.
- The tests read back the canvas for the shore on every hole that has water, the disc and its trail through one flight, one tracing, and one try with the meadow's 50 m ring. They use the page's own camera, whose perspective is tested separately. The trees, the basket, the player and the meadow's signs have only been checked by eye.
- The sounds run in the tests, but nobody has listened to them.
- The proofs don't rule out a panic, and those about the page rest on Stet's experimental model of a page.

## Known limits

- A move can be lost in the ways that follow. A lost move is undone, so its flight leaves the notebook, and a mulligan or a try can be taken again.
  - A move takes a few tenths of a second to reach the disk, and a crash before then can take it.
  - Moves can be lost if storage is full or cleared. The page warns you when it's full, but a reload or another tab can then give a second mulligan.
  - If two tabs each make a move within a few milliseconds, one is dropped with no message.
- A frozen tab can lose the only copy of a game. If it misses the save being erased, it follows a new tab's box, with no message.
- A damaged save can't be got back. Its text is kept under journal.unread or journal.uncut, but nothing on the page restores it.
- The wait for the disk has no time limit. A slow computer waits longer, and a browser that never answers shows no course and takes no move.
- On a phone, a swipe that scrolls the page from a slider moves that slider too.
- In a very short window, such as 844 by 340, the warning about a damaged save covers Throw until it's dismissed.
- The keys A and D do nothing on a Russian layout.

## Working on the code

Run both of these before you commit. The tests need Chromium, and Python 3.10 for test/crash.py.

    stet prove --thorough
    stet test --thorough --scripts

The code is in site/src, and starts at app.stet.

| Where | What it has |
|-|-|
| rules/ | The game itself, with no vars or views. Most of the claims are here, and the rest are in app.stet, session.stet, save/ and scene/. |
| session.stet | The state of play in one tab, and what the controls can do to it. |
| save/ | Opening the game, saving it and following other tabs. |
| sling.stet, keys.stet | Throwing by a drag, and by the keys. |
| focus.stet | Who gets the Space key. Read it before you add a button. |
| scene/ | What's painted on the canvas. |
| views/ | The markup and its styles. |
| helpers.tests, rules/positions.tests | The tests' ways of playing on the page, and their named moves and positions. |

The page uses Stet's look, icons, dialog, shortcuts, toasts, notices and data_table. It leaves out some parts that might seem to fit:

- The bag doesn't use tabs, since they'd take the arrow keys that aim.
- A disc's throws aren't a data_table, since they're a short list of buttons.
- The course and the maps don't use zoomable or gestures, since a drag throws or swings an aim, and the camera moves by itself.
- The word on a throw isn't a toast, since it should stay until the next throw.
- The toolbar has no menus or tooltips, since its four buttons are all in plain view.
