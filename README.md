# Discs from the Lost Box

Nine holes of disc golf, from dawn to sunset, played with unlabeled secondhand discs. Each disc banks one way while it's fast and fades the other way as it slows, and you only learn how by throwing it. A notebook sketches every flight. After every basket, you must leave one disc in the lost box and take another.

- **To throw,** drag back on the course for power and sideways to aim, and let go. Or use the sliders, or the keys: the arrows for aim and power, A and D for tilt, 1 to 3 for a disc, and Space. Escape or a second finger cancels a drag, and puts the aim and power back.
- **To use what you've learned,** set up a throw much like an earlier one that touched nothing but the ground. That flight is then traced on the grass and the map, from where you now stand.
- **To take a throw back,** press Mulligan once it has landed. You return to where you threw from, with that disc and its settings, and the stroke comes off. The flight leaves the hole's map, but stays in the notebook. There's one a round, and an unused one lapses. It's only for the latest throw on the hole being played, and not for a try, or a throw into the basket or the water.
- **To try a disc before you trade,** press Try on its card in the lost box, and throw it once on the meadow. Each basket earns two tries, or three if the hole was finished under par, penalties included. They're for any of the six discs there, and lapse at the trade. A try goes in the notebook like any flight, but is no part of any hole.
- **To scout the next hole,** pick two discs in the lost box. Their noted flights that touched nothing but the ground are laid on its map, from the tee. Drag on the map, or use the slider under it, to swing the aim up to 90° either way.
- **The game is saved** in your browser, where it outlasts a crash. The bag and the notebook go on into the next round, and a disc that you traded away may turn up again.
- **As it opens,** the page takes no move until the browser's disk has answered, which usually takes a tenth of a second. A move that's tried before then costs nothing, and the page says that it wasn't made.

It's written in Stet, whose pages are experimental. It has only been tried in Chromium.

    stet run --watch                  # serves it, and needs Node 22.15 or later
    stet prove --thorough
    stet test --thorough --scripts    # needs Chromium, and Python 3.10 for test/crash.py

## The rules, and what's proved

These rules are proved, within the limits that follow them. The claims are in site/src/rules, with a few in session.stet and app.stet.

- **The bag always holds exactly three different discs.** A trade swaps just the two that it names. After a basket, no throw on a hole is accepted until the trade is made.
- **A disc's hidden qualities never change** during a game, and the page never starts over without asking.
- **The notebook holds only flights that really happened.** It starts empty, and gains one flight for each throw or try. A throw is of a disc in the bag, from where the player stood. No move changes or removes a noted flight.
- **Only noted flights that touched nothing but the ground are traced,** or laid on the next hole's map.
- **After a throw into water, play resumes from the last dry point crossed, with one penalty stroke.** That point is on the flight's path, to within a centimeter. Any other throw costs one stroke, and is played from where it stopped. Nobody is ever left standing in water.
- **A throw costs a penalty just when the disc sinks.** A disc only sinks in water, and never comes back out. The rule on penalties is proved for throws that miss the basket and end within 20 seconds. That every throw ends by then, and that no basket stands in water, are only tested.
- **A mulligan takes back just one throw.** The game is then as it was before that throw, except that the notebook keeps the flight and the mulligan is spent. An unspent one can take back the hole's latest throw, unless that went in the basket or the water. It's never for a try, or while the tab shows a disc in the air. A refused one spends nothing.
- **No game has two mulligans in one round,** even a game that's loaded from a save. Each round starts with a fresh one.
- **Each basket earns two tries, or three under par,** and they lapse at the trade. While one is left, any disc in the bag or on offer can be tried.
- **A try changes nothing but the notebook and the tries left,** so the trade is still forced. The map and the caption of the hole being played leave tries out.
- **The trade leads to the hole that the lost box gives as the next one.**
- **Playing a save's moves again gives the very same game.** A save is a seed and a list of moves, and says if the player started over. When another tab adds moves to it, this tab keeps its box and all its flights.
- **No move is made while the game is still opening.** That nothing else is saved then is checked on every save. That the opening lasts until the whole game is back is only tested.

The proofs have these limits:

- **The controls and the pictures are only tested.** That includes whether a button makes the right move with the chosen discs, and whether each map, tracing and caption shows the right flights and hole.
- **Saving is only tested:** that each move is saved, that a tab adds to the newest save, and that the player is told when a save can't be loaded whole. A move that's lost, as under Known limits, is undone: its flight leaves the notebook, and a mulligan or a try can be taken again.
- **Surviving a crash is only tested,** by test/crash.py, which makes each kind of move too soon in a real Chromium. It rests on Stet putting lost moves back before it answers the page's read of the disk, which it does but doesn't promise.
- **Changing games is only tested:** that starting over deals a new box in every tab, even after the save was lost, that opening a tab doesn't, and that the page never goes back to an earlier state of a game.
- **The proofs don't rule out a panic,** and those about the page rest on Stet's experimental model of one.

## What's only tested

- **The game:** the physics, the holes, the notebook's figures and cards, the scorecard's sums, the map and the controls.
- **Tracings** lie where the same throw would go with nothing in its way, and a try flies as that throw would. No try reaches the meadow's trees, which are only scenery.
- **A card's words** give the tilt of any tilted throw that they describe, and fit the card on a phone.
- **A pinch, or a press that's given up,** spends no stroke, try or mulligan. The mouse never gives a button the focus, so Space goes on throwing. A button that's reached with Tab takes Space or Enter.
- **After a mulligan,** the disc and its settings are back in hand, the caption says so, and the hole's map has every throw but that one. Once the game is open, its button is only enabled when it can be taken, and says whether it's spent.
- **The next hole's map** lays each flight from the tee and swings it, which saves nothing.
- **On a phone,** each card and that map can be brought into full view, and the charts' figures are at least 12 pixels high. The notice of a failed save doesn't cover Throw. The Mulligan button is on the screen, and covers neither Throw, the map, the sign nor the caption.
- **The canvas** is read back for the shore on every hole that has water, the disc and its trail through one flight, one tracing, and one try with the meadow's 50 m ring. Those tests use the page's own camera, whose perspective is tested separately. The trees, the basket, the player and the meadow's signs have only been checked by eye.
- **Old saves** are played again through today's rules, so a change to the box, the holes or the physics changes them. site/src/saves.tests pins a save of two rounds, and samples of all three that reach into later rounds. One from before there were tries gets them if it's waiting at a trade, and one from before mulligans has this round's unspent.

The sounds run in the tests, but nobody has listened to them.

## Known limits

- **The wait for the disk has no time limit.** A slow computer waits longer, and a browser that never answers shows no course and takes no move. One that refuses storage plays on, unsaved.
- **A move takes a few tenths of a second to reach the disk,** and a crash before then can take it.
- **Moves can be lost if storage is full or cleared.** With full storage the page warns of it, but a reload or another tab can then give a second mulligan.
- **A damaged save can't be got back.** Its text is kept under journal.unread or journal.uncut, but nothing on the page restores it.
- **A frozen tab can lose the only copy of a game.** If it misses the save being erased, it follows a new tab's box, with no message.
- **Of two moves made in two tabs within a few milliseconds,** one is dropped with no message.
- **On a phone, a swipe that scrolls the page from a slider** moves that slider too.
- **In a very short window,** such as 844 by 340, the warning about a damaged save covers Throw until it's dismissed.
- **The keys A and D do nothing on a Russian layout.**

## Where the brief is silent

- The ninth basket has its trade too, which matters for the next round.
- A disc is in the water only if it comes down there or slides in. There's no out of bounds, wind or luck.
- A flight that the basket or the water cut short isn't traced, since it doesn't show how far the throw goes.
- A disc's card tells of its longest throw, and gives the tilt unless that was flat. It tells which way the disc rolled from that tilt, which needn't be the side it ended on, and says so if a tree or the basket stopped it first.
- A second finger cancels a drag wherever on the page it lands, since a pinch can straddle the course's edge. No drag starts, and the hole's map doesn't aim, until every finger has lifted.
- A visit to the meadow is for one throw of one disc, so the bag and the keys 1 to 3 do nothing there. A try is spent and saved as it's thrown. A reload, or a move in another tab, ends the visit.
- Until the next throw, a reload or another tab shows a mulligan just as it was taken: the caption, the disc in hand and its settings.
- The discs picked for a trade stay picked through a try, even another tab's. Closing the lost box or reloading drops them.
- The next hole's map has room for the laid flights as they're aimed at the basket. A wide swing runs them off its side.
- All tabs share one game. A tab that has missed another's moves catches up at its next move, and says that the move wasn't made. It drops any moves of its own that it couldn't save.
- If the save is erased while a tab is open, that tab saves its game again at its next move, or when another tab opens. Starting over still changes every tab's box.
- A save that can't be read gives a new game, and one with a refused move goes on from before it. A release from before tries, or before mulligans, can't read a save that has one.
- Five of the box's sixteen discs are warped, and curve the opposite way to the rest.

## The code

In site/src, rules/ is the game, with no vars or views. scene/ paints the canvas, and views/ has the markup. session.stet holds the state, which sling.stet and keys.stet drive, and saving.stet keeps in the browser.

The page uses Stet's look, icons, dialog, shortcuts, toasts, notices and data_table. It leaves out these:

- **tabs,** for the bag, since they'd take the arrow keys that aim.
- **data_table** for a disc's throws, which are a short list of buttons.
- **zoomable and gestures,** since a drag throws or swings an aim, and the camera moves by itself.
- **toasts** for the word on a throw, which should stay until the next one.
- **menus and tooltips,** since the toolbar has only four buttons, all in plain view.
