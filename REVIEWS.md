# Reviews

## 2027-01-09, at 38337d5
**No bug found.** Columns and rows count from 0, and the kitchen box is the one that a click at column 40, row 32 sets down.

### For the owner to decide
The ticket allows each of these and README.md gives its rule, but each can cost a viewer the nest that Put back is meant to save. The worst is first.

1. **With eight boxes out, one double-click loses a box for good.** Feed the kitchen box until it hoards 89, pause, set down seven more, and double-click it with Box. The first click takes it, and the second sets an empty box on the spot. U says "All 8 boxes are out", and still does once the new box is dragged aside. Taking any box to make room makes that one the last, so U returns that one, and "Hoarded" stays at 48 where it was 137. The ticket says "I can try again later", but no later try can work. Should a box that's refused as the ninth go on waiting while room is made?
2. **An empty box that has just been set down displaces the one that's waiting, with no warning.** Pause, double-click the kitchen box with its hoard of 91, and click once more to be rid of the empty one. U returns the empty one, and the nest can't be got back. The same happens if you take the kitchen box and then double-click bare floor. Should a box that no mouse has used count as the last one taken?
3. **Unless the page is paused, the nest is gone in half a minute.** A kitchen box had 105 residents and a hoard of 169. Put back after 2 seconds of play, it had 86 and 151. After 10 it had 24 and 115, and after 30 it had one resident and no hoard. Hurry makes that four times as quick. Is that long enough to notice a slip?

### Small things
- A pinch with Crumbs chosen drops two crumbs if one finger lifts first and the other then moves.
- Each refusal adds a notice, even if it's the same one. Eight quick clicks on a wall with Box covered a third of the house in a window of 1040 by 500.
- While paused, a second click with Kitten is ignored, so she lands where the first one was.

### What I tried
- **The built page in Chromium,** with the browser's own mouse, key and touch events: taking and putting back by each of them, the keys once the focused button is disabled or gone, Caps Lock, a drag that ends off the canvas, pinches, and pictures 320, 390 and 1040 wide.
- **Proved rules, on that page:** about 1,000 random actions over four minutes of Hurry. The four counts always added up, there were never more than eight boxes, and nothing panicked. While it was paused, no drag or box changed how much the followed mouse knew.
- **All 2,000 mice, outside the browser:** four runs of 20 minutes with a viewer who meddles at random. No mouse stood in anything solid or rested outside its refuge, every homeless one settled where it next rested, and no crumb lay under a piece.
- **Put back** after 0 to 600 seconds away. The color and season came back each time, and no resident moved house without first missing the box or taking fright. None of 3,500 boxes that were set down meanwhile came within a hundredth of the rainbow of its color.
- **Extremes:** 90 minutes of feeding one nest, the kitten on the far corners of all 11 refuges (no mouse came out), and all six movable homes carried to the hall (no mouse was still lost after ten minutes). Of 1,693 outings that could start from an outpost, 545 did.
- **A planted slip,** by which picking up one spilled crumb kept the rest of its tile out of the restored hoard, passed every proof. So that part of Put back is only tested.

I didn't try a real GPU or a real phone, and didn't measure the specks of leftover thread again.

## 2027-01-09, at 6bbb26a
**Two bugs, both in moving furniture by the keys.** I looked where the review above didn't: the camera, the keyboard's ring, other windows and devices, and long runs. The steps are for the built page in a window of 1040 by 500, opened with reduced motion so that it starts paused.

### Bugs
1. **After Follow, one press of Left throws the teapot 12 tiles to the right.**
   - Input: press 4 and click the middle of the teapot, at column 27, row 26. Press + once, and let the view settle on the mouse, which takes about 180 frames. Press 1, Enter to show the ring, Enter to pick up the teapot, Left, and Enter to put it down.
   - Right answer: the teapot's corner goes from column 25 to column 24. README.md says that the arrows move the ring "a tile at a time", and that's what happens if + is pressed twice instead.
   - What it did: the whole house jumped under the ring, and the teapot landed at column 37. Letting the mouse go with Escape first makes no difference. With the teapot there, 104 mice lose their home in the next 20 seconds of play, where a move to column 24 costs none.
   - The pointer meets the same jump. Follow a mouse at the hole in the parlor's south wall and press +. Nearly half of the canvas is then outside the house, and stays so after Escape. Drag the floor 10 pixels sideways, and the house jumps down by over 20 tiles.
2. **After a zoom, one arrow throws the piece that's held across the room.**
   - Input: with Move, bring out the ring, take it to column 53, row 71, and press Enter to pick up the armchair. Press + twice, then Right, then Enter.
   - Right answer: the armchair's corner goes from column 49, row 67 to column 50, row 67, for the same reason. Zooming in to place a piece exactly shouldn't move it.
   - What it did: it landed at column 60, row 51, on the blossom by the parlor's north wall.

### For the owner to decide
1. **Lost mice circle a refuge that they can smell but can't reach, for up to half an hour.** Half a minute after opening, fence the teapot in with four chairs, whose corners are at (20, 23), (24, 28), (29, 24) and (25, 19). Both of the kitchen's doorways are still open. There were 82 mice lost after 2 minutes, 53 after 10 and 7 after 30, and their thread filled the kitchen. With the sofa across the south doorway and the teapot just beyond it, there were 80 after 2 minutes and 17 after 6. This keeps README.md's rule on scent, but an earlier ticket called it a fault that 42 were lost after two minutes. Should a mouse give up on a scent that gets it nowhere?
2. **While a mouse is followed and the view is zoomed in, every pan is undone within two seconds, even when paused.** A phone opens zoomed in, so there you can't stay in another room to use a tool without zooming out or letting the mouse go. README.md says that dragging and the arrows pan, and doesn't say that the view follows the mouse. Should a pan stop the view from following?

### Small things
- Once Space or Enter has brought out the ring, the Box outline stays at the ring while the pointer moves. So the only outline was a green one in the hall, and a click took away the kitchen box.
- Press + once, take the ring to the top edge and bring it down again. The Box outline's top row goes 3, 4, 6, 6, so the keys can't set a box on row 5.
- In a window of 1366 by 650, following a mouse pushes Pause, Play and Hurry out of sight until the panel is scrolled.
- P does nothing on a Russian keyboard layout.

### What else I tried, and found sound
- **Windows and devices:** a phone on its side, a tablet, a canvas of no width and one of 8,320 device pixels, forced colors, a pen, the right and middle buttons, the number pad, digits that need Shift, and a browser without WebGPU.
- **A real crash of Chromium's GPU process.** The picture came back the same, and the waiting box could still be put back.
- **Time and memory on the page,** with drawing mostly skipped. A frame of play took about 2 ms of script, and 7 ms with 35,000 crumbs on the floor and the bed being dragged through them. Memory leveled off over 10 minutes paused and 10 of play.
- **Long runs outside the browser.** In four hours left alone, the nests kept their sizes and the thread didn't build up. In two hours with eight boxes crowded round the teapot and the holes, no mouse stayed in one mood for a minute. With a chair or the sofa against a hole, none was lost two minutes later.
- **The deepest pile of thread** that I could make, by feeding six homes side by side, came to a sixth of what the cloth can hold.

I didn't try a real GPU, a real phone or a screen reader, or any browser but Chromium.
