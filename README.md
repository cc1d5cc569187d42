# A Little Farther Each Time

Two thousand mice explore a dark house in lengthening loops from home. Each unwinds a colored thread over just as much of the floor as it knows, and the threads of a nest gather into a blossom. It's written in Stet, and needs a browser that has WebGPU.

    stet run      # serves it at http://127.0.0.1:8080
    stet prove    # proves the claims
    stet test     # runs the tests. Those that draw use a software GPU, and take a few minutes

## What you can do
- **Move** (1) drags the furniture, or a whole home with its sleepers inside.
- **Crumbs** (2) drops crumbs. Mice carry them home and go back for more, and a meal makes a mouse bolder.
- **Kitten** (3) pounces. She never catches anyone, but a fright costs a mouse some confidence, and the crumb that it's carrying. A nest stays in for as long as she lies on it.
- **Follow** (4) shows the house as one mouse believes it to be, with its route in white and its mistakes in red. It says when the mouse is bound for its outpost, is exploring from it, or has lost its home. Zoomed in, the view goes after it until you pan. Escape lets it go.
- **Box** (5) sets down a cardboard box for the mice to find, or takes away the one that you click. An outline shows beforehand which it would do, or that the box wouldn't fit. On a touch screen, that shows while the finger is down. A double-click or a double-tap counts as one.
- **Put back** (U) returns the last box that you took, with any tool, paused or not, and however long ago it was. It's disabled while there's none.
- Scroll or pinch to zoom, and drag the floor or use the arrows to pan. P pauses and H hurries.
- Without a pointer, Tab to the house. A ring appears, which the arrows move a tile at a time, or eight with Shift, and which pans at the edge. Enter or Space clicks there, or picks up a piece of furniture and puts it down.

Left alone, mice creep along walls, stumble on other refuges, come back to explore from them and sometimes move in. Every several minutes a nest's season ends: its mice leave and take their thread with them, and pups start a blossom in a new color. Without that, the floor would end as one mat of thread.

## The rules
Each rule says which part of it is proved, and which is only tested. The main claims are on `World` and its methods (world.stet), so they cover every step and every change that the viewer can make. All the proofs have these limits:
- They don't cover the controls, the panel or the picture. That a click or a key asks for the right change, and that the page shows the world as it is, are only tested.
- They trust the house's record of which tiles are solid, refuge or bare floor, and the grid's of which are neighbors. That the record matches the walls and furniture is only tested.
- They say nothing about a call that panics, or about how a mouse steers. That a step is at most 1/15 of a second is checked at run time.

**A frightened mouse heads for the nearest refuge that it knows, by passages that it has discovered.** Nearest means the fewest steps from tile to tile. It freezes for an instant first. A mouse that knows no way to any refuge is lost, and sniffs about until it finds one, or comes upon a way that it knows.
- Proved (`heeds_its_map` and the two after it, in fear.stet): a fleeing mouse is always on a shortest way to a refuge that it remembers, over tiles that it remembers as open, and it only steps along that way. A frozen mouse stays on its tile unless furniture sweeps it aside, and a lost one never knows a way. A fright only ends in a refuge that's really there, and never by anything that the viewer does.
- Only tested: that the kitten frightens it, that it unfreezes, and that it gets along its route. A mouse that stood still would satisfy the proofs.

**Walls stop scent.** A mouse smells a refuge (from 35 tiles off), a crumb (7) or the kitten (8, or 3.5 when she's asleep) only if the straight line to its middle crosses no wall. So a hole is smelled from in front, and not from along its own wall. Doorways, holes and furniture don't stop a scent. A lost mouse goes by the nearest refuge that it can smell, and otherwise wanders. Three times in ten it wanders anyway, which gets it round furniture. The thump of the kitten's landing is a sound, and is heard through walls.
- Once it has gone by one refuge's scent for about half a minute in all, counting the times that it wandered anyway, it gives up on that refuge until it next rests, even if the refuge is moved. It goes by the nearest other one that it can smell, and otherwise wanders. It still shelters in that refuge if it comes upon it, and flees there once it knows a way.
- Proved (`is_one_stride` below, `heeds_its_map` above, and the claims on `cast_about` and `take_shelter`): a scent adds nothing to a map, and choosing one or giving up on one changes no map. Whatever it has given up on, a mouse that knows a way to a refuge is never lost. Taking shelter makes it forget how long it went by each scent.
- Only tested (scent.tests and world.tests): all the rest, from points all over the house.

**Moved furniture changes a mouse's map only when it meets the change.**
- Proved (the claims on `World`, with `is_one_stride` in chart.stet): nothing that the viewer does changes a map, and moving a piece only moves the mice that are resting in it or would be left inside something solid. In a step, a mouse goes at most one tile across and one up or down, over open ground. Its map changes only on those tiles and the four beside each, and only to what's really there. When it walks onto a tile, it maps that one and corrects any mistake on the four beside it. A mouse that stands still needn't notice anything.
- The one exception is a mouse that leaves, from inside its home, once it has outstayed the nest's season. It's proved that the pup in its place knows no more than it can feel, and that a followed mouse never leaves.
- Checked by the compiler (package.stet): only mouse.stet can move a mouse without its walking there, and only body.stet can change a map.
- Only tested: that a mouse never ends up inside a wall or solid furniture, and that a mouse is drawn on the tile that its map says it's on.

**Sweeping avoids sealed corners.** A mouse that a piece comes down on goes to the nearest open tile from which it could really walk to some refuge. It may be carried over other furniture, but never into a wall or a hole. Only if no tile beside the piece is like that will the nearest open tile do. Crumbs that come off or out from under a piece go by the same rule, and that includes a table's spills and a click on top of a piece. A mouse or a crumb that a piece shuts in, without coming down on it, stays where it is.
- Proved (the claims on `World` and `World.push`): being swept changes no map, and a mouse or a crumb that's only shut in isn't moved.
- Only tested (landing.tests): which tile is chosen, against a plain model, for every tile under pieces that are crowded into corners.

**Every crumb is on bare floor, carried, hoarded or eaten.** One that's dropped, spilled or let fall on a piece or a hole, or that a piece comes down on, goes to the nearest bare floor. None crosses a wall or is thrown through a hole, though it may go through a doorway, and a click on a wall may scatter to either side. A hoard travels with its home. A crumb that lies by a piece is drawn over its rim and shadow. The picture shows at most 12 crumbs on a tile and 300 in a hoard, and the panel counts them all.
- Proved (crumbs.stet, and `forage` in foraging.stet): those four always add up to the crumbs that were dropped, and the counts of dropped and eaten never fall. Dropping crumbs adds just that many to the floor. A mouse carries one at most. Each time that it forages, it only touches its own crumb, those on its tile or where its own falls, and the hoard that it's hidden in. It lets go of its crumb then if it's hidden or frightened.
- Proved (the claims on `World` and `World.push`): no crumb that's counted as on the floor is under a piece, in a hole or in a wall. Moving a piece changes none of the four counts and no hoard, and takes no crumb from a tile that's still bare floor. A click with Kitten or Follow moves none by itself. For boxes, see below.
- Only tested: that each mouse forages in every step and with its own mouth, when mice pick up and eat crumbs, that a pup doesn't inherit one, that dropping crumbs moves no others, which bare tile a crumb lands on, that it crosses no wall, and that the piece beside it doesn't hide it.

**A thread shows exactly how much its mouse knows.** It has a strand for each tile that the mouse has walked on or has felt to be clear again, and a knot for each tile of an obstacle that it has felt. Going over known ground unwinds nothing.
- Proved (the claims on `World`, with strands.stet): the thread that the page is told to draw, less what it's told to unpick, is exactly one piece for each tile on each mouse's map. So nothing is left of a corrected memory, or of a mouse that has gone. The page passes all of that on to be drawn (`show` in app.stet).
- Only tested: that each piece lies at its tile, in its mouse's color, is big enough to show, and is a knot just for an obstacle. So is all that the GPU does, including that the picture made by the changes is the same as one drawn afresh, apart from the traces below, and that it comes back after the GPU is lost.

**Leftover thread never builds up.** Where over 80 threads overlap the GPU rounds, so unpicking them can leave a speck. Every minute of play, all the thread is sewn afresh on a spare cloth that's out of sight, a few mice to a frame for 20 seconds, and then the two cloths change places (spare.stet).
- Proved (the claims on `World` and `take_new_strands`): by the time that the page is told to show the spare, it has been told to sew exactly the mice's threads on it, with nothing missing or doubled, whatever happened meanwhile.
- Only tested (specks.tests and world.tests): that a spare is ready every minute, that no frame sews a hundredth of the thread on it, that the specks go, and that no frame shows the change.
- The limits that are left: a speck can last about 80 seconds of play, and a pause stops that clock. A pile over 80 deep is still rounded while it's there. The spare takes another 51 MB on the GPU. After a lost GPU, all the thread is still sewn in one frame. The frame rate hasn't been measured on a real GPU.

**A box is a refuge like any other, and every one that a click sets down is new.** It's 4 tiles square, and fits wherever Move could put a piece of that size. The house opens with none, and there can be eight. One that's refused changes nothing, and the page says why. No mouse knows of a box until it meets it, and one that it comes down on stays on its tile. It has a color and seasons of its own, and room for 60 mice and one more for every two crumbs in its hoard. As in any refuge, room only sways who stays and where pups are born. Pups are only born where someone lives, which includes the place of a last resident as it leaves.
- Proved (the claims on `World`, `set_down_box`, `wake` and `House.add_box`): there are never more than eight. The house accepts a box exactly when there are fewer and Move's test says that it fits, and a refusal changes nothing. Setting one down changes no mouse in any way, none of the four counts and no other hoard, and takes no crumb from a tile that's still bare floor. It starts with no hoard, at the start of a season, and as no mouse's home. A pup is born in the home of a mouse that was in the house just before.
- Only tested (boxes.tests, box_tool.tests and keyboard.tests): Move's test of what fits, where a click puts the box, the outline, the reasons and the count that the page shows, how the box looks, its room and its color, and that mice find it, smell it and move in.

**Taking a box away tells only the mice that are resting in it.** They're left where they lay, in a huddle that's in sight and frozen, and its hoard is spread over the tiles where it stood. The others find out by meeting the bare floor. A mouse has lost its home once it's turned out of it, or feels that the tile where it slept is no refuge. It can't tell a home that was taken from one that was moved. It settles in the next refuge that it rests in, with its map and its color. One that comes home to find another box over its bed settles there without a fright. No mouse rests or is born, and no crumb is hoarded, in a box that isn't there. Setting one down or taking one away changes no map or thread, and makes or destroys no mouse or crumb.
- Proved (the claims on `World` and `take_box`): a resting mouse, which includes a newborn pup, and a hoard always belong to a piece that's in the house. Only a box can be taken. The mice that were resting in it are frozen and in sight, with their places and maps as they were, and no other mouse changes in any way. Its whole hoard goes onto tiles that it covered, and no other crumb moves. A mouse that has lost its home makes a home of the refuge that it takes shelter in (`take_shelter` in homes.stet).
- Only tested (taking.tests and rules.tests): that a resting mouse is really inside its refuge, that the hoard is spread evenly, when a mouse finds out, and what it does on coming home to another box.

**Put back returns the same box, to the place that it was taken from.** Only the last box that was taken can be put back, and only once. In other ways it comes down as any box does, and can be moved or taken again. No box is in the house twice. If something stands in its place, or eight are out, nothing changes, the page says why, and the box goes on waiting. Taking another box to make room makes that one the last, so a box that's in the way has to be moved, and one that's refused as the ninth can't be got back.
- It has the color that it had, which a box that's set down meanwhile keeps clear of. Its season takes up where it left off, and the time away doesn't count toward its mice outstaying that season.
- The crumbs that spilled from it go back into its hoard, even if furniture or another box has swept them aside. One that a mouse has picked up is no longer the box's, wherever it is now. Where they share a tile with other crumbs, a mouse takes the others first. No other crumb goes into the hoard, and those that it comes down on are swept aside.
- No mouse is told. It's still the home or outpost of every mouse that never missed it, and mice that have settled elsewhere stay there. Any of its own that are still homeless settle in the next refuge that they rest in, which may be this one.
- Proved (the claims on `World`, `take_box` and `put_back`): the last box that was taken waits unchanged, out of the house, until it's put back or another is taken. Put back is refused exactly when a new box in that place would be. If it's refused or no box is waiting, nothing changes. Otherwise that box is back, with its place, color and season, and none is waiting. No mouse, other piece or other hoard changes.
- Proved of its hoard (the same claims, and those on `Crumbs`): it never gets back more crumbs than spilled from it. If no time has passed in the world, it gets back just as many, even after you move furniture, drop crumbs or set down a box. No other crumb leaves a tile that's still bare floor.
- Only tested (putting_back.tests, crumbs.tests, outposts.tests, box_tool.tests and rules.tests): that after the mice have played on, it gets back every crumb that they haven't picked up. So are which tiles swept crumbs are taken back from, which crumb a mouse takes first, the colors of other boxes, all that the mice do afterward, and the button, its key and its reasons.

**With Box, a double-click counts as one click.** A click or a tap is ignored if it comes within half a second of the one before, and is on the box that was just set down or where the box that was just taken stood. That's by the clock, even while paused. One that's ignored or refused still counts as the one before, so a whole quick run of clicks on one spot takes or sets down only one box. No outline shows where a click would be ignored. The keys and the other tools never wait.
- Only tested (box_tool.tests and putting_back.tests): all of it. Which clicks count is tried on runs of clicks and taps that come at random.

**About one outing in three starts from a mouse's outpost.** That's the last refuge other than its home that it has rested in, so for a mouse that has just moved house, it's usually the old home. It runs there by the shortest way that it knows, makes a loop with all its nerve and goes home, which counts as one outing. Going back for crumbs comes first. If it knows no way there it sets out from home, and if the way turns out to be blocked it goes back. It has no outpost once it feels that its own has been moved or taken, until it rests in another. On an outing to it or from it, that's a fright, and so is finding another refuge in its place.
- Proved (`set_out_for_outpost` in outposts.stet): when it sets out for its outpost, its route is a shortest known way to where it remembers that to be. The rules on maps and thread cover these outings too.
- Only tested (outposts.tests): all the rest, including which refuge is the outpost, how often it goes, and that it keeps to the route.

**The view goes only where a pan could take it.** That holds while it follows a mouse, and when the window changes its shape. A drag moves it no farther than you drag, and an arrow never moves the ring over the house by more than one tile, or eight with Shift.
- While the ring holds a piece, a zoom or a new size of window leaves it on the same spot of that piece, and in sight. With a piece, it goes no farther than the outer wall.
- Only tested (ring.tests, following.tests and keyboard.tests): all of it. The ring and the camera are tried while a viewer follows, zooms, drags, resizes and presses keys at random, and the page is tried on examples.

**Once you pan, the view stays where you put it.** The mouse is still followed, with its map and figures, and picking any mouse with Follow makes the view follow again. A pan is a drag of the floor, an arrow, or the ring pushing at the canvas's edge, while zoomed in. Zooming doesn't stop the view from following, even by a pinch that slides a little. Two fingers that keep their distance and go over 40 pixels are a drag, and so is one that goes that far before or after a pinch.
- Only tested (following.tests): all of it, for each way to drag, pan or zoom.

rules.tests checks the rules on fright, maps, crumbs and thread on 36 mice as they run, without using the claims, while a viewer meddles at random. It takes the page's own steps, shuts doorways and holes, sets down, moves, replaces, takes and puts back boxes, and runs through the ends of seasons. Page tests look in the picture for the rooms, furniture, blossoms, knots, mice, crumbs on the floor, in a mouth and in a hoard, the kitten and her ring, a box and its outline, and a followed mouse's map and route. They also use every tool by the keys alone. It has only been run on Chromium's software GPU.

## The code
It's all in site/src. Start with world.stet, and then mouse.stet, which hands each mood to homes.stet, exploring.stet, outposts.stet, foraging.stet or fear.stet. app.stet, controls.stet, aim.stet, commands.stet and panel.stet are the page, and its rules are in camera.stet, ring.stet, stroke.stet and boxes.stet. draw/ has the shaders, which paint everything from distances, and draw/cloth.stet is where the threads pile up.

The page uses Stet's look, icons, shortcuts, tooltips and toasts, extra/gestures, and the rules and buttons of extra/zoomable. It leaves out the `Zoomable` view, which enlarges its markup, because the canvas has to be drawn again at each scale and a drag often belongs to a tool.
