# Discs from the Lost Box

Nine holes of disc golf, from dawn to sunset, played with unlabeled secondhand discs. Each disc banks one way while it's fast and fades the other way as it slows, and you only learn how by throwing it. A notebook sketches every flight. After every basket, you must leave one disc in the lost box and take another.

- **To throw,** drag back on the course for power and sideways to aim, and let go. Or use the sliders, or the keys: the arrows for aim and power, A and D for tilt, 1 to 3 for a disc, and Space.
- **To use what you've learned,** set up a throw much like an earlier one that touched nothing but the ground. That flight is then traced on the grass and the map, from where you now stand.
- **The game is saved** in your browser. The bag and the notebook go on into the next round, and a disc that you traded away may turn up again.

It's written in Stet, whose pages are experimental. It has only been tried in Chromium.

    stet run --watch                  # serves it, and needs Node 22.15 or later
    stet prove --thorough
    stet test --thorough --scripts    # the page's tests need Chromium

## The rules, and what's proved

These are claims in site/src/rules/game.stet and water.stet. They cover calls that return, so they don't rule out a panic.

- **The bag always holds exactly three different discs.** A trade swaps just the two that were chosen. After a basket, no throw is accepted until the trade is made.
- **A disc's hidden qualities never change** during a game. Starting over deals a new box, and it's proved that the page asks first.
- **The notebook holds only flights that really happened.** It starts empty, and only changes by gaining the flight of a disc in the bag, thrown from where the player stood, at the cost of a stroke. Every throw is noted. Drawing those flights is only tested.
- **After a throw into water, play resumes from the last dry point crossed, with one penalty stroke.** Any other throw costs one stroke and is played from where it stopped, and nobody is ever left standing in water. Filling in the ground that was crossed, a centimeter at a time, is only tested, and so is telling wet ground from dry.

## What's only tested

The physics, the holes, the notebook's figures and tracings, the scorecard's sums, the map, the controls and saving. A save is a seed and a list of moves, which are played again through the same rules. So a change to the physics or the holes changes saved games, and a test replays a whole round to catch that.

Apart from its perspective and two pixels, the canvas has only been checked by eye. The sounds run in the tests, but nobody has listened to them.

## Where the brief is silent

- The ninth basket has its trade too, which matters for the next round.
- A disc is in the water only if it comes down there or slides in. There's no out of bounds, wind or luck.
- Five of the box's sixteen discs are warped, and curve the opposite way to the rest.

## The code

In site/src, rules/ is the game, with no vars or views. scene/ paints the canvas, and views/ has the markup. session.stet holds the state, which sling.stet and keys.stet drive.

The page uses Stet's look, icons, dialog, shortcuts and data_table. It leaves out these:

- **tabs,** for the bag, since they'd take the arrow keys that aim.
- **data_table** for a disc's throws, which are a short list of buttons.
- **zoomable and gestures,** since a drag is a throw, and the camera moves by itself.
- **toasts,** since the word on a throw should stay until the next one.
- **menus and tooltips,** since the toolbar has only four buttons, all in plain view.
