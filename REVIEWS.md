# Reviews

## 2027-01-09, at 2b8be67
Four bugs, all in how the page is handled or laid out. None breaks the brief's rules on changing, groups, growth or population.

**Tried in Chromium:** the ticket's cases 3, 4 and 6 with drags of a human speed; the story panel in eight small windows; turning a phone; a double click on Put back; a lost GPU and New lagoon with a story open; the help over the panel; a ninth move; and 150 random steps.

**Tried without the page:** 32 hours of random nettings, coral and some 4,000 puttings back, choosing every listed step as it went; 32 hours left alone, with 7 to 12 reefs; and every opening fish let go on every other reef. Nothing panicked there, no head of a group transferred, the lagoon never fell below 32 fish, and females did grow faster on rich coral (about 0.7 g a minute on coral 2, and 1.4 g on coral 9).

### Bugs, worst first
Each starts from the lagoon that the page opens with, paused at the start. Points are in pixels.

**1. A fish who is let go over the sand isn't where she was let go, so the ticket's case 6 fails as it's written.**
- Input: at 1280 by 800, drag Juno from 528, 424 to the sand at 640, 667, and lift as the pointer gets there. Then drag from 640, 667 to Brain Rock at 180, 335.
- Right: he's at 640, 667, so the second drag nets him and there are two stories. Case 6 says "to the sand at 640, 667, and then from there to Brain Rock".
- Seen: the second drag nets nobody, and the only story is "Juno to the sand". That's so for a drag of one frame, 0.3, 0.5 or 1 second, and with a rest of 0.1 seconds before lifting. A rest of 0.5 seconds works.
- After the 0.3-second drag he's at about 594, 579, partly under Fan Garden's label. After the one-frame drag he's still on Fan Garden's coral, while the journal says "You let Juno go over the sand." A quarter-second drag to 1220, 520 leaves him 300 pixels short, beside Staghorn Rise, and "Trying his luck at Anemone Bank".
- The test of case 6 passes because its second press is at 528, 424.

**2. On a phone that's held sideways, a story's steps can't be read.**
- Input: open the page on a touch screen of 667 by 331, which leaves 44 pixels of a 667 by 375 phone for the browser's bar. Tap Bare Knuckle twice with Grow reef, drag Juno to Brain Rock, open Story, and run for 12 seconds.
- Right: the steps can be read and chosen. They're what the panel is for, and README gives no smallest window.
- Seen: the list of steps is 16 pixels high, and a step is 44 to 62. It's 6 pixels at 640 by 280, and 11 at 568 by 320, or 6 once Juno is put back, when no step shows at all. At 667 by 375 and 844 by 340 it's about 40, still less than one step. At 568 by 320 the fish's card also covers the end of the story's title.

**3. Choosing a step just after a move panics.**
- Input: on a touch screen of 390 by 800, drag Juno from 152, 354 to 165, 125, open Story, run for 12 seconds and pause. Choose Grow reef, and then the step "Juno drove Kai from Brain Rock." Tap 85, 260, and 0.1 seconds later tap the step "Wren began to change at Fan Garden.", which still shows.
- Right: the new move's story shows with no step chosen, since README says that making a move drops the choice.
- Seen: "index out of range at site/src/page/telling.stet:84". The old steps are gone within a quarter of a second, so it takes two thumbs.

**4. The arrow keys do nothing in a story panel that has just opened.**
- Input: at 1280 by 800, make three moves, the last of them Juno to Brain Rock. Press S, run for 12 seconds, and press Down, Down, Up and Right.
- Right: another move or a step is reached. README says that the panel "takes the focus as it opens. Arrow keys used in it go from move to move or from step to step."
- Seen: the same story shows, and the focus stays on the panel itself.

### For the owner to decide
- **Put back stops working once a story is over.** This is README's open question. Drag Wynn from 282, 553 to Bare Knuckle at 819, 176, and her button is disabled from the start, even in a pause. Of the 270 ways to move an opening fish to another reef, 32 lose the button like this within a minute, and 6 within 15 seconds. No male's does.
- **Each tap with Grow reef is a move.** Eight taps on one reef fill the list with "Enriched Bare Knuckle", and push out a netting's story and its button while it's still waiting. The journal has one line for all eight.
- **"For a shorter wait" is what she believed.** With a restless viewer, about 2 transfers in 100 were to coral that was no richer and a place that was no better. The step then gives that reason just above her true places.
- **A phone that's turned keeps its lagoon.** Opened at 390 by 800 and turned, the lagoon is a strip about 200 pixels wide, and labels cover most of three reefs.
- **A reef can be planted out of sight.** At 390 by 800, a tap at 60, 730 plants one that's almost wholly behind the journal and the toolbar.

### What's called proved
In a copy, these four slips were made together, and all 285 claims were still proved. README now lists each as only tested.
- A scout who stays put adds a transfer to the tally.
- Every scout's trip goes back to no move, so no story waits for her.
- No press is ever noted as held, so each step of coral is a new move.
- The head of a group sets out to scout.

README also called it proved that letting a fish go changes "where she is". The claim is about her group, and not her place in the water, which is where bug 1 is.

## 2027-01-09, a second look, at 2b44ec7
Four more bugs, all in the page. The first nets the wrong fish, and the rest are small. None breaks the brief's rules. The code is as the review above found it, so its four still stand, and weren't tried again.

**Tried in Chromium:** pressing on parts of a fish other than its middle; presses on the card; the toolbar on touch screens 280 to 540 pixels wide; two tablets and two short phones; held keys; keys in the help; opening the help in the middle of a drag; letting go over the toolbar; and enriching a scout's home while she's out. Juno's story read the same after 40 seconds when left alone, when read, zoomed and tapped every second, and when fast-forwarded at ten times the frame rate.

**Tried without the page:** four hours each, at the page's own step, of no viewer, of piling every fish on one reef, of letting fish go in and far outside the lagoon, and of long presses with Grow reef. No fish got stuck: a grown heir began to change within 13 seconds, two males shared a reef for under 6, and a female found a group within 70. Random planting reached twelve reefs all 600 times, in both shapes of lagoon. Twelve reefs that were kept rich for three hours held 61 to 83 fish, once they had filled.

### Bugs, worst first
Each starts from the lagoon that the page opens with, paused at the start. Points are in pixels.

**1. A drag from a male's blue head often nets another fish.**
- Input: at 1280 by 800, run for 5 seconds and pause. Press at 683, 405, which is in the middle of Juno's blue head, and drag to Brain Rock at 180, 335.
- Right: Juno is netted. He's the fish that's drawn there, README says "A drag nets the fish that was pressed", and the page's own prompt is "Drag a blue-headed male to another reef."
- Seen: "You netted Nori at Fan Garden." and "You let Nori go at Brain Rock." Nori is a female, and Juno stays. A tap there shows her card too, though the pixel is his blue.
- It isn't rare. Without the page, the middle of each male's head was tried once a second for the first five minutes, while he was at home. It picked another fish 341 times in 1,875, or nearly one in five.

**2. The toolbar runs off both sides of a large phone.**
- Input: open the page on a touch screen of 440 by 780.
- Right: every button is whole, as at 430 by 780.
- Seen: the toolbar is 483 pixels wide. The edge of the screen cuts through Net's icon, and through How it works, which loses 15 of its 44 pixels. It overflows at each width tried from 431 to 480, and at 280 and 320. The buttons can still be tapped.

**3. Holding a key down flips its setting over and over.**
- Input: resume, and hold F until the key repeats.
- Right: the lagoon runs fast, and doesn't drop back while the key is still down.
- Seen: Fast forward goes on, off, on, off with each repeat, so where it ends is chance. P does the same to Pause.

**4. A chosen step's card stays after a move has dropped the choice.**
- Input: at 1280 by 800, drag Juno from 528, 424 to Brain Rock, press S, run for 12 seconds and pause. Choose "Wren began to change at Fan Garden." With Grow reef, tap Bare Knuckle at 956, 243. Then press Escape.
- Right: Wren's card goes. README says that choosing a step shows its fish's card, and that "making a move or closing the panel drops that choice". Without the tap, Escape does put it away.
- Seen: her card stays beside the story "Enriched Bare Knuckle", which she isn't in, and is still there once the panel has closed.

### For the owner to decide
- **A press on the card works on whatever it hides.** On a phone the card is opaque, and has no button to close it. At 390 by 800, tap Juno at 152, 354, choose Grow reef, and tap the card's corner at 350, 30. The card stays, and Ember Fans is planted behind it, for good. At 390 by 664, Saffron's card (228, 423) hides all of Brain Rock's coral, and swiping it from 130, 95 to 380, 60 nets Nova unseen and lets her go over the sand.
- **A fish can leave the richest reef "for richer coral".** Drag Juno to Brain Rock, pause at 8 seconds, and tap Anemone Bank at 1075, 336 five times with Grow reef. At 14 seconds "Bo moved to Fan Garden, for richer coral.", from 2nd on coral 10 to 4th on coral 9. She goes by her home as it was when she set out. It came to 13 of 6,254 transfers with a long press each minute, and none without.
- **New lagoon takes one tap, and can't be undone.** On a phone it's an unlabeled icon that touches Fast forward, and a slip loses every planted reef and story.
- **Most of the sand enriches a reef, and doesn't plant one.** Only 22% of the opening lagoon's sand plants, or 27% of the tall one's. A tap at 1075, 30, in open water nearly 300 pixels from any reef's middle, gives "You enriched Bare Knuckle." A mouse's ring warns of that, but a finger has none.
