# Reviews

## 2027-01-09, at ee5c52f

One small bug. No rule of SPEC.md was seen to break.

### Bug: Start over can give the old game back

- **Input:** Play to hole 2, and open the game in a second tab. With both open, clear the site's data. In either tab, press Help, "Start over with a new box" and "Start over".
- **The right answer:** a new box, on hole 1, in both tabs. The dialog says "Your bag, notebook and scores will be gone for good", and README.md says that starting over deals a new box.
- **What it did:** the dialog closed, and the old game came back with no message: hole 2, one under par, with the same bag. It was also saved again. This happened three times out of three, and starting over a second time worked. With one tab, or without the clearing, it works the first time.

### For the owner to decide

README.md names each of these, and each was tried.

- **A splash can't be taken back.** With seed 1, throw Lemon Rocket 34° right at 50%. That's 2 strokes, and Mulligan is disabled, with "1 left, not for water". The ticket excepts only tries and baskets, so this is the throw on which a player will most miss it. SPEC.md's rule on water can be read either way.
- **Full storage allows a second mulligan.** Fill the storage, take the mulligan, throw and reload. The mulligan and that throw are gone, and it says "1 left this round". Another tab can take it again too, and the first tab then drops its own moves. The page does warn that it couldn't save. The ticket allows such a loss at a reload, but also says that no reload or tab gives a second mulligan.
- **A damaged save can't be got back.** One that's cut short gives a new game, and one with a refused move loses every later move. The player is warned, but nothing on the page restores the old text.
- **A frozen tab can lose the only copy of a game.** Freeze a tab on hole 4, clear the site's data, open a new tab and wake the first. It goes to the new game, with no message.
- **Of two moves made in two tabs at the same instant, one is dropped with no message.** The tabs then agree. One player could hardly do this.

Also noticed: pressing Mulligan and sliding off it leaves it with the focus, so the next Space spends the mulligan and doesn't throw. Any button does that, but this one can't be undone.

### What else was tried, and held

- **The built page in Chromium,** by mouse, keys and emulated touch, at sizes from 360 by 640 to 1920 by 950. That took in double presses of Throw, Mulligan, Try and Open the lost box, drags that end on the map or a button, keys under a dialog, and starting over in mid-flight.
- **Saving:** killing the browser just after a mulligan, a reload during a try, a frozen tab, the Back button, and a save with two mulligans in a round. Two tabs took 821 random steps, lost no move and ended on the same game.
- **The rules:** about 45,000 random throws on 8,000 holes, with 1,916 splashes and 631 mulligans. A penalty always went with a splash, and the hole's map was always given just the throws that stood. At full power, no disc in 100 boxes flew off the notebook's chart, or for more than 7 seconds.
- **A long game:** a save of 100 rounds (6,506 moves) opens in about a second, and plays smoothly.

No real phone or other browser was tried, and nobody listened to the sounds.
