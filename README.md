# A Little Farther Each Time

This is a small world to watch and meddle with in a browser. Two thousand mice explore a dark house in lengthening loops from home. Each unwinds a colored thread over just as much of the floor as it knows, so you can see what they've learned. You can move the furniture, drop crumbs, set down boxes and pounce with a kitten. It's written in Stet, from the brief in SPEC.md.

## Running it

    stet run      # serves it at http://127.0.0.1:8080
    stet prove    # proves the claims, in a few minutes
    stet test     # runs the tests, which need Chromium and take about 20 minutes

For a first visit, run `stet run`, and open that address in a browser that has WebGPU.

1. Press 0 to see the whole house, and click Play if it's paused. The orange tangle in the top left room is the thread of the mice who live in the teapot.
2. Press 2, and click on that tangle. The panel counts 40 more crumbs, and the mice carry them home.
3. Press 3, and click there again. The kitten pounces, and the mice bolt for shelter.
4. Press 4, and click a mouse in another room. You see the house as that mouse believes it to be. Press Escape to let it go.
5. Press 5, and click the floor where the outline is green, to set down a box. Wait a second, and click the box to take it away. Press U to put it back.

### The controls
- **Move** (1) drags the furniture, or a whole home with its sleepers inside.
- **Crumbs** (2) drops crumbs where you click or drag.
- **Kitten** (3) pounces. She never catches anyone.
- **Follow** (4) shows one mouse's map, with its route in white and its mistakes in red. The panel says what it's doing, and whether it has lost its home. Escape lets it go.
- **Box** (5) sets down a cardboard box, or takes away the one that you click. An outline shows beforehand which it would do, or that the box wouldn't fit. On a touch screen, that shows while the finger is down.
- **Put back** (U) returns the last box that you took, with any tool, paused or not. It's disabled while there's none.
- Scroll, pinch or press + and - to zoom, and drag the floor or use the arrows to pan. P pauses, and H hurries.
- Without a pointer, Tab to the house, and a **ring** appears. The arrows move it a tile at a time, or eight with Shift, and it pans at the edge. Enter or Space clicks there, or picks up a piece of furniture and puts it down.

## Words that the rules use
- The house is 160 **tiles** by 100. A **piece** is anything that stands in it, and **bare floor** is floor with no piece on it. A mouse or a crumb that a piece comes down on is **swept** aside.
- A **refuge** is a place that a mouse can hide in, such as the teapot, a hole in the wall or a box. Each keeps a **hoard** of the crumbs that are carried there.
- A mouse's **home** is the refuge that it lives in, and a **nest** is all the mice of one home. Their threads gather into a **blossom** of one color.
- An **outing** is one loop out and home again. A mouse's **outpost** is the last refuge other than its home that it has rested in.
- A mouse's **map** is what it remembers of each tile that it has touched.
- A nest's **season** lasts several minutes. When it ends, the mice leave with their thread, and **pups** start a blossom in a new color. Without that, the floor would end as one mat of thread.

## What's proved and what's only tested
- **It's proved** that a fleeing mouse is on a shortest known way to a refuge, and that a map changes only within its mouse's reach. Every crumb is accounted for, and the page is told to draw exactly the thread that the mice have. There are at most eight boxes, and Put back returns the same one.
- **It's only tested** that mice take fright, smell, forage, move house and get where they're going, and where things land. So are all the controls, the view, the panel and the picture.

The main claims are on `World`, so they cover every step and every change that you can make. They trust the house's record of what's on each tile, which is only tested, and the grid's of which tiles are neighbors. They say nothing about a call that panics, or about how a mouse steers. That a step is at most 1/15 of a second is checked at run time.

## The rules
The first four are the brief's. Each rule ends with what's proved of it, if anything is. The rest has only tests behind it.

### A frightened mouse heads for the nearest refuge that it knows
It freezes for an instant, and then runs by passages that it has discovered. Nearest means the fewest steps from tile to tile. A mouse that knows no way to any refuge is lost, and sniffs about until it finds one, or a way that it knows. A fright costs a mouse some confidence, and its crumb. A nest stays in while the kitten lies on it.

**It's proved** (fear.stet) that a fleeing mouse is always on a shortest way to a refuge by its own map, and only steps along that way. A frozen mouse stays on its tile unless it's swept, and a lost one never knows a way. A fright only ends in a refuge that's really there, and never by anything that you do. A mouse that stood still would satisfy these proofs.

### Moved furniture changes a mouse's map only when it meets the change
A swept mouse goes to the nearest open tile from which it could really walk to some refuge. Only if no tile beside the piece is like that will the nearest open tile do. It may be carried over other furniture, but never into a wall or a hole. No mouse ends up inside anything solid, each is drawn on the tile that its map says it's on, and a resting one is really inside its refuge.

**It's proved** (`World` and chart.stet) that:
- Nothing that you do changes a map. Moving a piece only moves the mice that are resting in it or would be left inside something solid, and not one that it only shuts in.
- In a step, a mouse goes at most one tile across and one up or down, over open ground. Its map changes only on those tiles and the four beside each, and only to what's really there. It maps a tile that it walks onto, and corrects any mistake on the four beside it. One that stands still needn't notice anything.
- The one exception is a mouse that leaves from inside its home, once it has outstayed the season. The pup in its place knows no more than it can feel, and a followed mouse never leaves.

The compiler checks (package.stet) that only mouse.stet can move a mouse without its walking there, and only body.stet can change a map.

### Every crumb is on bare floor, carried, hoarded or eaten
Mice carry crumbs home and go back for more, and a meal makes a mouse bolder. A hoard travels with its home, and a pup inherits no crumb. Dropping crumbs moves no others.

A crumb that falls on a piece or a hole, or is swept, goes to the nearest bare floor, and avoids sealed corners as a swept mouse does. That includes those that fall from a table. None crosses a wall or is thrown through a hole, though it may go through a doorway, and a click on a wall may scatter to either side. A crumb beside a piece is drawn over its rim and shadow. The picture shows at most 12 crumbs on a tile and 300 in a hoard, and the panel counts them all.

**It's proved** (crumbs.stet, `forage` and `World`) that:
- The four counts add up to the crumbs that were dropped, and the counts of dropped and eaten never fall. Dropping crumbs adds just that many to the floor.
- No crumb that's counted as on the floor is under a piece, in a hole or in a wall.
- A mouse carries one at most. When it forages, it only touches its own crumb, those on its tile or where its own falls, and the hoard that it's hidden in. It lets go of its crumb then if it's hidden or frightened. That each mouse forages in every step, with its own mouth, is only tested.
- Moving a piece changes none of the four counts and no hoard, and takes no crumb from a tile that's still bare floor. A click with Kitten or Follow moves none by itself.

### A thread shows exactly how much its mouse knows
It has a strand for each tile that the mouse has walked on or has felt to be clear again, and a knot for each tile of an obstacle that it has felt. Each shows at its tile, in the mouse's color. Going over known ground unwinds nothing. The picture matches one that's drawn afresh, and comes back after the GPU is lost.

Where over 80 threads overlap, the GPU rounds, so unpicking them can leave a speck. So in every minute of play, all the thread is sewn afresh on a hidden spare cloth, over 20 seconds, and then the two cloths change places. No frame sews a hundredth of the thread on it, or shows the change.

**It's proved** (`World` and cloths.stet) that what the page is told to draw, less what it's told to unpick, is exactly one strand or knot for each tile on each mouse's map. So nothing is left of a corrected memory, or of a mouse that has gone. The same is true of the spare by the time that it's shown. The page passes all of that on to be drawn (`show` in app.stet).

### About one outing in three starts from a mouse's outpost
Mice creep along walls, stumble on other refuges, come back to explore from them and sometimes move in. The old home is then usually the outpost. A mouse runs to its outpost, makes a loop with all its nerve and goes home, which counts as one outing. Going back for crumbs comes first. If it knows no way there it sets out from home, and if the way is blocked it goes back.

Once it feels that its outpost has been moved or taken, it has none until it rests in another refuge. On an outing to it or from it, that's a fright, and so is finding another refuge in its place.

**It's proved** (outposts.stet) that it sets out on a shortest known way to where it remembers its outpost to be.

### Walls stop scent
A mouse smells a refuge from 35 tiles off, a crumb from 7, and the kitten from 8, or 3.5 when she's asleep. The straight line to the thing's middle must cross no wall, so a hole is only smelled from in front. Doorways, holes and furniture don't stop a scent. The thump of the kitten's landing is heard through walls.

A lost mouse goes by the nearest refuge that it can smell, and otherwise wanders. Three times in ten it wanders anyway, which gets it round furniture. After about half a minute in all on one refuge's scent, counting those times, it ignores that scent until it next rests, even if the refuge is moved. It still shelters there if it comes upon it, and flees there once it knows a way.

**It's proved** (fear.stet and homes.stet) that smelling, choosing or giving up on a scent changes no map, and that taking shelter makes a mouse forget how long it went by each.

### A box is a refuge that comes and goes, and mice find out by meeting it
The house opens with no boxes. One is 4 tiles square, and fits wherever Move could put a piece of that size. If it's refused, the page says why.

- **Each box that a click sets down is new,** with a color and seasons of its own. It has room for 60 mice, and one more for every two crumbs in its hoard. As in any refuge, room only sways who stays and where pups are born.
- **Taking a box turns out the mice that are resting in it,** and spills its hoard evenly where it stood. A mouse has lost its home once it's turned out of it, or feels that the tile where it slept is no refuge. It can't tell a home that was taken from one that was moved, and it keeps its map and color when it settles again. One that comes home to another box over its bed settles there without a fright.
- **Put back returns the last box that was taken,** however long ago, and it can then be moved or taken again. Taking another makes that one the last, so a box that's in the way has to be moved, and one that's refused as the ninth can't be got back. A box that's set down meanwhile keeps clear of its color. The time away doesn't count toward its mice outstaying their season. It's still the home or outpost of every mouse that never missed it, and those that have settled elsewhere stay there.
- **Its hoard gets back the crumbs that spilled from it,** even if they've been swept aside, unless a mouse has ever picked them up. Where they share a tile with other crumbs, a mouse takes the others first.
- **A double-click or a double-tap counts once.** A click is ignored if it comes within half a second of the one before, even while paused, and is on the box just set down or where the one just taken stood. An ignored or refused click still counts as the one before. No outline shows where a click would be ignored. The keys and the other tools never wait.

**It's proved** (`World`, house.stet and homes.stet) that:
- A box, new or put back, is accepted exactly when fewer than eight are out and Move's test says that it fits. That test is itself only tested. A refusal changes nothing, and nor does Put back when no box is waiting.
- No box's coming or going makes or destroys a mouse or a crumb, or changes a map, a mouse's tile or another hoard. The only mice that change at all are those resting in a box that's taken, which are left frozen and in sight.
- A new box has no hoard, is at the start of a season, and is no mouse's home. It changes none of the four counts, and takes no crumb from a tile that's still bare floor.
- Only a box can be taken. Its whole hoard goes onto tiles that it covered, and no other crumb moves. It waits unchanged, out of the house, until it's put back or another is taken.
- It comes back only once, with its place, color and season, and no other piece changes. It never gets back more crumbs than spilled from it, and no other crumb leaves a tile that's still bare floor. If no time has passed in the world, it gets back just as many, even after you move furniture, drop crumbs or set down a box.
- A resting mouse, a newborn pup and a hoard always belong to a piece that's in the house. A pup is born in the home of a mouse that was in the house just before, which may be the one that it replaces. A mouse that has lost its home settles in the refuge that it takes shelter in.

### The view goes only where a pan could take it, and stays where you pan it
Zoomed in, the view goes after the mouse that you follow, until you pan. The mouse is then still followed, and picking any mouse makes the view follow again. Neither following nor a new shape of window takes the view where a pan couldn't.

A pan is a drag of the floor, an arrow, or the ring pushing at the canvas's edge, while zoomed in. A zoom isn't one, even by a pinch that slides a little. Two fingers that keep their distance and go over 40 pixels are a drag, and so is one that goes that far before or after a pinch. No drag moves the view, and no arrow moves the ring over the house, by more than you asked.

While the ring holds a piece, it goes no farther than the outer wall. A zoom or a resize leaves it on the same spot of that piece, and in sight.

## Known faults and limits
- A pinch with Crumbs chosen drops crumbs, if one finger lifts first and the other then moves.
- Each refusal adds a notice, even if it's the same one, so quick clicks on a wall with Box can cover much of the house.
- While paused, a second click with Kitten is ignored, so she lands where the first one was.
- Once Enter or Space has brought out the ring, the Box outline stays there while the pointer moves, so it doesn't show what a click would do.
- Zoomed in once, the keys can skip a row. If the ring comes down from the top edge, the Box outline's top row goes 3, 4, 6, 6.
- In a window of 1366 by 650, following a mouse pushes Pause, Play and Hurry out of sight until the panel is scrolled.
- P does nothing on a Russian keyboard layout.

A speck of thread can last about 80 seconds of play, and a pause stops that clock. A pile over 80 deep is rounded for as long as it's there. The spare cloth takes another 51 MB on the GPU, and after a lost GPU all the thread is sewn in one frame. The page has only been run on Chromium's software GPU, so its frame rate on a real one hasn't been measured.

## Where to find things
It's all in site/src, and each name below is a .stet file there. Start with world, and then mouse.

| For | Read |
|-|-|
| The whole world and its claims | world, whose parts are stepping, for what time does, and changes, for what you do |
| The house | house, floor_plan, furniture, grid, and landing, for where things come down |
| A mouse | mouse, which hands each mood to homes, exploring, outposts, foraging or fear |
| How it moves and remembers | body, chart (its map), outing, routes and proofs/routes |
| The rest of the world | nests, colony, crumbs, kitten and luck |
| The thread | strands, cloths, and draw/cloth, where it piles up on the GPU |
| The page | app, panel, news and portrait |
| Input | pointer, keyboard and commands, which act through tools, grasp, viewpoint and orders |
| The rules of input | camera, ring, stroke and boxes |
| The picture | draw/scene, which calls the other shaders in draw/. They paint everything from distances |

The tests of x.stet are in x.tests, and the other .tests files are named for their subjects. The shared helpers are in helpers.tests, and in tabs.tests for the tests that open the page. In rules.tests, a meddler changes the world at random while a watcher checks 36 mice at every step, without using the claims.

Keep such models, and the spec functions, apart from the code that they check, however alike they look. That's why the claims on boxes spell out the 8.

The page uses Stet's look, icons, shortcuts, tooltips and toasts, extra/gestures, and the rules and buttons of extra/zoomable. It leaves out the `Zoomable` view, which enlarges its markup, because the canvas has to be drawn again at each scale and a drag often belongs to a tool.
