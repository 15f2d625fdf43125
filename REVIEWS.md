# Reviews

## 2027-01-08, of b309473

Places are in cells, as (x, y). The page was tried in Chromium with a software GPU, and not on a real GPU or phone.

### Bugs, worst first

**1. Save castle writes a file that Open castle refuses, and gives no warning.**

- *Input:* on an empty beach, hold the day and carve a wall of 189 slots, with only the ordinary tools. These moves were played through `World.step`, and the page then took the result as its kept beach.
  1. Scoop from x = 0 to 150 at y = 38, 34 and 31, in 400 steps each. Then scoop from x = 175 to 225 at y = 26, 22 and 18, in 200 each, and wait 30 seconds.
  2. For each level from 0 to 3, click Wall at y = 115 and x = 21, 49, 77, 105 and 133. The pail runs short for a few. Then carve five rows, from the top down, at y = 28 + 18 × level + 12, 9, 6, 3 and 0. A row is nine cuts of 20 steps, from x to x + 10, for x = 11, 26, … 131.
  3. Carve one more row at y = 43, and wait five seconds. The castle stands, and its postcard reads 2,588.
  4. Press Save castle, then Empty beach, and open the file.
- *Right answer:* the castle comes back, or else saving warns that it won't. README.md says "Use Save castle for any that you want to hold on to".
- *What it did:* it saved without a word. Opening said "That file has sand that's cut too finely to play with", and the castle was gone for good. The page had just been playing that same castle.
- README.md does give the limit of 2,000 strips, and this has 2,050. But a builder can't see that count, and README.md's example of 250 windows in under 1,000 strips suggests that 189 are safe.

**2. Ctrl+Z with nothing to undo replaces the kept beach with an older one.**

- *Input:* in tab A, start an empty beach, turn out a tower at x = 60, and pause. Open tab B, which brings that beach back. In A, go on, turn out a wall at x = 80, pause, and close the tab. In B, where Undo is disabled, press Ctrl+Z. Reload.
- *Right answer:* the tower and the wall. README.md says that the beach that was used last is kept, and B was never pressed on and undid nothing. That's the answer with no key, and with Ctrl+Shift+Z when there's nothing to redo.
- *What it did:* the key seemed to do nothing, but the reload had only the tower. The wall was gone for good.

**3. H and P flip back and forth while the key is kept down.** This is a small one.

- *Input:* press H, and keep it down until the keyboard repeats it.
- *Right answer:* one press holds the day. The ticket says that it goes on when it's pressed again.
- *What it did:* the first repeat let the day go, and the second held it again. So a long press leaves it either way, by chance. P does the same to the pause.

### For the owner to decide

README.md gives the first three, so they look deliberate.

- **Another tab can wipe the kept castle, with no word about it.** With a castle kept from a tab that's since been closed, each of these lost it: Go on in a tab with an older copy, one click on the sky in a tab that was only showing the friend's castle, and Empty beach in that tab. Only the last asks, and it speaks of "this castle", which is the friend's.
- **Undo can end a hold.** Build a tower, hold the day and undo, and the sun and the tide are running again. Only the button and the panel's line show it.
- **Thin piers bear any arch.** A wall that's cut through but for one cell at each end holds up its top eleven rows, across 26 cells. It loses nobody's work, but the spec has weight decide what stands.
- **The sky ends at row 120,** which README.md doesn't say, and an upright phone shows far above it. A third tower on a stack of two at x = 20 comes out without its top, and there's no message.
- **At 568 by 320, the key to the moisture colors is hidden** behind Undo, Redo and the tools.

### What else was tried, with nothing found

- 40 beaches of 500 random drags each, with every tool, on and off the grid, and with the day held and let go. Nothing panicked, and each beach was saved and opened exactly after every drag.
- 14 days of the friend's building. They never ran short of sand, and the beach read back exactly every ten seconds.
- The proved rules on the page itself, over 28 random drags with holds and pauses: a held clock stayed put, every file had all its grains, and Redo and the kept beach matched byte for byte. So did one file that was opened twice.
- Undercut towers, a slit tower cut from both sides, a block cut out of a wall, and the buttons in five windows from 320 to 1,400 pixels wide.
- README.md's limits on ledges over gates, and on deep ledges that are cut in two, were read but not tried.

### What's called proved

These four slips were planted together in a copy, and all 306 claims were still proved. README.md now says that those parts are only tested.

- One drag is remembered again and again, from its middle.
- Standing water doesn't flow while the day is held, so no wave travels.
- No sand ever trickles or slumps.
- Open castle refuses every file.

## 2027-01-08, again, of 38e2013

This looked where the review above didn't: the picture at the edges of the beach, the limits that it left untried, and input that's interrupted. The code hasn't changed since, so its three bugs are still open. The page was again tried in Chromium with a software GPU, and not on a real GPU or phone.

### Bugs, worst first

Neither loses any work.

**1. A tower that reaches the top of the beach is drawn as going up for ever.**

- *Input:* in a window of 720 by 450, start an empty beach, and click Tower three times at (90, 130). Plant a flag there, and carve right across at y = 129.
- *Right answer:* the picture shows the sand that's there, which ends at row 120, with sky over it and the flag on top. The postcard shows that tower.
- *What it did:* it drew solid masonry from row 120 to the top of the window. At 390 by 800, that's a third of the screen's height. The flag is stuck on the face of this wall, the knife passes through it with no mark, and pointing at it reads "Point at sand to feel it". So three clicks seem to make sand from nothing, which the spec rules out.
- The review above has the third tower come out "without its top". That's true of the sand, but it isn't what a builder sees.

**2. In a wide window, a tower near the left end grows a ledge that isn't there, and that nothing can bring down.** This takes a window that's more than about 1.94 times as wide as it's high, such as a phone on its side. At 1,920 by 900, the leftmost 178 pixels are beyond the beach, though they're drawn as more dune.

- *Input:* at 1,920 by 900, start an empty beach, and click Tower at pixel (240, 400), which is x = 8. Then carve from pixel (120, 250) to (120, 700).
- *Right answer:* one tower, as on the postcard. The spec has weight decide whether an overhang stands, and has whatever is cut off fall.
- *What it did:* it drew the tower's head as a ledge, about 25 cells long, that runs off the left of the window with nothing under it and no cracks. Its foot is drawn out in the same way. The knife went through both, and through the dune under them, with no mark and no change to the pail.
- A click on that strip of dune doesn't build where it's made, either. At 1,200 by 540, Tower at pixel (140, 250) makes half a tower at x = 0, which is drawn as a wall over 40 cells wide. At 1,920 by 900, Spire at pixel (60, 400) makes half a spire there, which falls at once.

### For the owner to decide

- **A second cut can save a head that one cut brings down.** Turn out a wall at x = 80 and a tower on it, and cut from (60, 42.5) to (77.5, 42.5). The head, at (74, 70), falls. Notch the tower first, from (65, 56.5) to (77.5, 56.5), and after the same cut it still stands ten seconds later. This is README.md's limit on deep ledges that are cut in two, so it looks deliberate. But the ticket on holes complained of just this, that "weakening it makes it stand".
- **Windows slow the game long before the limit of 2,000 strips.** Six walls, two high, with 112 small windows have 578 strips. Ten seconds of their play took 10 to 16 seconds in the tests' Chromium, with no drawing, against 5 to 6 with no windows. The timings are rough, so it's worth a look on a real phone. README.md only warns of a lattice that's near the limit.

### What else was tried, with nothing found

- About 336,000 random windows and notches, in castles that one or two cuts had overloaded. Only 26 kept a large piece up. Those look like the deep ledge above, but weren't checked one by one.
- A ledge over a gate with a one-cell pier, at four lengths. A window over that pier never changed whether it stood.
- Whether the friend's castles go up whole on a worn beach. Through day 10, nothing of ten cells or more fell while they built.
- A block that's cut loose inside a wall, a shaft down to the bedrock, towers against the sea's end of the beach, and a tower from a pail that had just been used under water.
- A drag that ends over the toolbar, a second finger, a canceled touch, and a window that changes shape in mid-drag.
- Keys while a dialog is open, Undo, Redo, Save and Open while the GPU is lost, storage that fills and then has room again, saving the postcard's picture, and the picture at night.
- A key just after a click. With no time at all between them, a tool's key changes what the click does, and P drops the click. That couldn't be brought about with 30 ms between them, even at ten frames a second, so it isn't counted.
