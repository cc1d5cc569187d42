# Reviews

## 2027-01-09, at 38337d5
**No bug found.** Columns and rows count from 0, and the kitchen box is the one that a click at column 40, row 32 sets down.

### For the owner to decide
The ticket allows each of these and README.md gives its rule, but each can cost a viewer the nest that Put back is meant to save. The worst is first.

1. **With eight boxes out, one double-click loses a box for good.** Feed the kitchen box until it hoards 89, pause, set down seven more, and double-click it with Box. The first click takes it, and the second sets an empty box on the spot. U says "All 8 boxes are out", and still does once the new box is dragged aside. Taking any box to make room makes that one the last, so U returns that one, and "Hoarded" stays at 48 where it was 137. The ticket says "I can try again later", but no later try can work. Should a box that's refused as the ninth go on waiting while room is made?
2. **An empty box that has just been set down displaces the one that's waiting, with no warning.** Pause, double-click the kitchen box with its hoard of 91, and click once more to be rid of the empty one. U returns the empty one, and the nest can't be got back. The same happens if you take the kitchen box and then double-click bare floor. Should a box that no mouse has used count as the last one taken?
3. **Unless the page is paused, the nest is gone in half a minute.** A kitchen box had 105 residents and a hoard of 169. Put back after 2 seconds of play, it had 86 and 151. After 10 it had 24 and 115, and after 30 it had one resident and no hoard. Hurry makes that four times as quick. Is that long enough to notice a slip?

### Small things
- A pinch with Crumbs chosen drops two crumbs if one finger lifts first and the other then moves.
- Each refusal adds a notice, even if it's the same one. Eight quick clicks on a wall with Box covered a third of the house in a window of 1040 by 500.
- While paused, a second click with Kitten is ignored, so she lands where the first one was.

### What I tried
- **The built page in Chromium,** with the browser's own mouse, key and touch events: taking and putting back by each of them, the keys once the focused button is disabled or gone, Caps Lock, a drag that ends off the canvas, pinches, and pictures 320, 390 and 1040 wide.
- **Proved rules, on that page:** about 1,000 random actions over four minutes of Hurry. The four counts always added up, there were never more than eight boxes, and nothing panicked. While it was paused, no drag or box changed how much the followed mouse knew.
- **All 2,000 mice, outside the browser:** four runs of 20 minutes with a viewer who meddles at random. No mouse stood in anything solid or rested outside its refuge, every homeless one settled where it next rested, and no crumb lay under a piece.
- **Put back** after 0 to 600 seconds away. The color and season came back each time, and no resident moved house without first missing the box or taking fright. None of 3,500 boxes that were set down meanwhile came within a hundredth of the rainbow of its color.
- **Extremes:** 90 minutes of feeding one nest, the kitten on the far corners of all 11 refuges (no mouse came out), and all six movable homes carried to the hall (no mouse was still lost after ten minutes). Of 1,693 outings that could start from an outpost, 545 did.
- **A planted slip,** by which picking up one spilled crumb kept the rest of its tile out of the restored hoard, passed every proof. So that part of Put back is only tested.

I didn't try a real GPU or a real phone, and didn't measure the specks of leftover thread again.
