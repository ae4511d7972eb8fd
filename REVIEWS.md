# Reviews

## 2027-01-09, at 2b8be67
Four bugs, all in how the page is handled or laid out. None breaks the brief's rules on changing, groups, growth or population.

**Tried in Chromium:** the ticket's cases 3, 4 and 6 with drags of a human speed; the story panel in eight small windows; turning a phone; a double click on Put back; a lost GPU and New lagoon with a story open; the help over the panel; a ninth move; and 150 random steps.

**Tried without the page:** 32 hours of random nettings, coral and some 4,000 puttings back, choosing every listed step as it went; 32 hours left alone, with 7 to 12 reefs; and every opening fish let go on every other reef. Nothing panicked there, no head of a group transferred, the lagoon never fell below 32 fish, and females did grow faster on rich coral (about 0.7 g a minute on coral 2, and 1.4 g on coral 9).

### Bugs, worst first
Each starts from the lagoon that the page opens with, paused at the start. Points are in pixels.

**1. A fish who is let go over the sand isn't where she was let go, so the ticket's case 6 fails as it's written.**
- Input: at 1280 by 800, drag Juno from 528, 424 to the sand at 640, 667, and lift as the pointer gets there. Then drag from 640, 667 to Brain Rock at 180, 335.
- Right: he's at 640, 667, so the second drag nets him and there are two stories. Case 6 says "to the sand at 640, 667, and then from there to Brain Rock".
- Seen: the second drag nets nobody, and the only story is "Juno to the sand". That's so for a drag of one frame, 0.3, 0.5 or 1 second, and with a rest of 0.1 seconds before lifting. A rest of 0.5 seconds works.
- After the 0.3-second drag he's at about 594, 579, partly under Fan Garden's label. After the one-frame drag he's still on Fan Garden's coral, while the journal says "You let Juno go over the sand." A quarter-second drag to 1220, 520 leaves him 300 pixels short, beside Staghorn Rise, and "Trying his luck at Anemone Bank".
- The test of case 6 passes because its second press is at 528, 424.

**2. On a phone that's held sideways, a story's steps can't be read.**
- Input: open the page on a touch screen of 667 by 331, which leaves 44 pixels of a 667 by 375 phone for the browser's bar. Tap Bare Knuckle twice with Grow reef, drag Juno to Brain Rock, open Story, and run for 12 seconds.
- Right: the steps can be read and chosen. They're what the panel is for, and README gives no smallest window.
- Seen: the list of steps is 16 pixels high, and a step is 44 to 62. It's 6 pixels at 640 by 280, and 11 at 568 by 320, or 6 once Juno is put back, when no step shows at all. At 667 by 375 and 844 by 340 it's about 40, still less than one step. At 568 by 320 the fish's card also covers the end of the story's title.

**3. Choosing a step just after a move panics.**
- Input: on a touch screen of 390 by 800, drag Juno from 152, 354 to 165, 125, open Story, run for 12 seconds and pause. Choose Grow reef, and then the step "Juno drove Kai from Brain Rock." Tap 85, 260, and 0.1 seconds later tap the step "Wren began to change at Fan Garden.", which still shows.
- Right: the new move's story shows with no step chosen, since README says that making a move drops the choice.
- Seen: "index out of range at site/src/page/telling.stet:84". The old steps are gone within a quarter of a second, so it takes two thumbs.

**4. The arrow keys do nothing in a story panel that has just opened.**
- Input: at 1280 by 800, make three moves, the last of them Juno to Brain Rock. Press S, run for 12 seconds, and press Down, Down, Up and Right.
- Right: another move or a step is reached. README says that the panel "takes the focus as it opens. Arrow keys used in it go from move to move or from step to step."
- Seen: the same story shows, and the focus stays on the panel itself.

### For the owner to decide
- **Put back stops working once a story is over.** This is README's open question. Drag Wynn from 282, 553 to Bare Knuckle at 819, 176, and her button is disabled from the start, even in a pause. Of the 270 ways to move an opening fish to another reef, 32 lose the button like this within a minute, and 6 within 15 seconds. No male's does.
- **Each tap with Grow reef is a move.** Eight taps on one reef fill the list with "Enriched Bare Knuckle", and push out a netting's story and its button while it's still waiting. The journal has one line for all eight.
- **"For a shorter wait" is what she believed.** With a restless viewer, about 2 transfers in 100 were to coral that was no richer and a place that was no better. The step then gives that reason just above her true places.
- **A phone that's turned keeps its lagoon.** Opened at 390 by 800 and turned, the lagoon is a strip about 200 pixels wide, and labels cover most of three reefs.
- **A reef can be planted out of sight.** At 390 by 800, a tap at 60, 730 plants one that's almost wholly behind the journal and the toolbar.

### What's called proved
In a copy, these four slips were made together, and all 285 claims were still proved. README now lists each as only tested.
- A scout who stays put adds a transfer to the tally.
- Every scout's trip goes back to no move, so no story waits for her.
- No press is ever noted as held, so each step of coral is a new move.
- The head of a group sets out to scout.

README also called it proved that letting a fish go changes "where she is". The claim is about her group, and not her place in the water, which is where bug 1 is.
