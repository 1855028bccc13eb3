# Reviews

## 2027-01-09, at ee5c52f

One small bug. No rule of SPEC.md was seen to break.

### Bug: Start over can give the old game back

- **Input:** Play to hole 2, and open the game in a second tab. With both open, clear the site's data. In either tab, press Help, "Start over with a new box" and "Start over".
- **The right answer:** a new box, on hole 1, in both tabs. The dialog says "Your bag, notebook and scores will be gone for good", and README.md says that starting over deals a new box.
- **What it did:** the dialog closed, and the old game came back with no message: hole 2, one under par, with the same bag. It was also saved again. This happened three times out of three, and starting over a second time worked. With one tab, or without the clearing, it works the first time.

### For the owner to decide

README.md names each of these, and each was tried.

- **A splash can't be taken back.** With seed 1, throw Lemon Rocket 34° right at 50%. That's 2 strokes, and Mulligan is disabled, with "1 left, not for water". The ticket excepts only tries and baskets, so this is the throw on which a player will most miss it. SPEC.md's rule on water can be read either way.
- **Full storage allows a second mulligan.** Fill the storage, take the mulligan, throw and reload. The mulligan and that throw are gone, and it says "1 left this round". Another tab can take it again too, and the first tab then drops its own moves. The page does warn that it couldn't save. The ticket allows such a loss at a reload, but also says that no reload or tab gives a second mulligan.
- **A damaged save can't be got back.** One that's cut short gives a new game, and one with a refused move loses every later move. The player is warned, but nothing on the page restores the old text.
- **A frozen tab can lose the only copy of a game.** Freeze a tab on hole 4, clear the site's data, open a new tab and wake the first. It goes to the new game, with no message.
- **Of two moves made in two tabs at the same instant, one is dropped with no message.** The tabs then agree. One player could hardly do this.

Also noticed: pressing Mulligan and sliding off it leaves it with the focus, so the next Space spends the mulligan and doesn't throw. Any button does that, but this one can't be undone.

### What else was tried, and held

- **The built page in Chromium,** by mouse, keys and emulated touch, at sizes from 360 by 640 to 1920 by 950. That took in double presses of Throw, Mulligan, Try and Open the lost box, drags that end on the map or a button, keys under a dialog, and starting over in mid-flight.
- **Saving:** killing the browser just after a mulligan, a reload during a try, a frozen tab, the Back button, and a save with two mulligans in a round. Two tabs took 821 random steps, lost no move and ended on the same game.
- **The rules:** about 45,000 random throws on 8,000 holes, with 1,916 splashes and 631 mulligans. A penalty always went with a splash, and the hole's map was always given just the throws that stood. At full power, no disc in 100 boxes flew off the notebook's chart, or for more than 7 seconds.
- **A long game:** a save of 100 rounds (6,506 moves) opens in about a second, and plays smoothly.

No real phone or other browser was tried, and nobody listened to the sounds.

## 2027-01-09, second review, at 83d3a0f

One small bug, which needs a crash and then a very quick throw. No rule of SPEC.md was seen to break. The code hasn't changed since the review above, so its findings still stand.

### Bug: after a crash, a throw made as the page opens erases the latest moves

- **Input:** Make a throw, close the browser and open the game again. Take the mulligan, throw twice, wait two seconds, and kill the browser with SIGKILL. Open the game, and press Space within a tenth of a second of the hole's sign appearing, as someone tapping it while the page loads would.
- **The right answer:** the three throws and the spent mulligan are all still there, whether the new throw is added or refused. README.md says that the game "outlasts a crash", and that moves can be lost with full or cleared storage or two tabs, none of which applies. The ticket says that nobody gets two mulligans in a round.
- **What it did:** it threw from the game as it was three moves earlier, and saved that, with no message. The mulligan and the two throws were gone, even after a reload, and it said "1 left this round". In another run, that second mulligan was taken. After a crash early in a first visit, the whole game was replaced by a new box.
- **How often:** five times out of five within 0.1 s, and in none of three at 0.2 s or later. With the processor slowed four times, it happened at 0.3 s but not at 0.6 s. With no early throw, the same saved data came back whole every time.

### For the owner to decide

- **A card's words can contradict its sketch.** README.md says that a card tells the roll from the tilt that the disc was thrown at, but the card doesn't say so, or give that tilt. With seed 1, play the birdie and try Lemon Rocket at 70%, tilted 30° right. It ends 12 m right, and its card says "It only leaned left." Cherry Fish at 100% and that tilt never banks less than 24° right, ends 28 m right, and "faded left". A player could trade on those words.
- **On a touch screen, a pinch on the course can throw.** If the first finger down is the one that moves downward, letting go costs a stroke. Spreading two fingers by 60 pixels each threw at 22%.

Also noticed: a swipe that scrolls a phone's page from a slider moves that slider too, as from "at the basket" to 76° left. At 844 by 340, the warning about a damaged save covers Throw until it's dismissed. The keys A and D do nothing on a Russian layout.

### What else was tried, and held

- **Two whole rounds through the page,** with tries and mulligans. Before each of 73 throws and trades, its maps, sign, notebook and cards matched those of a page opened afresh from the save.
- **Other crashes:** on a first visit, after Start over, and after taking up an earlier release's save. Also opening two or three tabs at once after one, and reloading at once.
- **Other browser settings:** blocked storage, a slow connection, dark mode, forced colors, a phone 320 pixels wide, phones on their sides, and resizing in mid-flight.
- **Aiming on both maps** was right to the degree, by mouse and touch, at four sizes. The canvas was checked by eye in the woods, on a shore, 170 m from the basket and on seven of round 2's tees.
- **Thirty rounds with one disc,** which has 683 flights. Nothing took more than about half a second.

Again, only Chromium was tried, with emulated touch and key layouts, and nobody listened to the sounds.
