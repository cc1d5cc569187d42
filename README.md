# A Little Farther Each Time

Two thousand mice explore a dark house in lengthening loops from home. Each unwinds a colored thread over just as much of the floor as it knows, and the threads of a nest gather into a blossom. It's written in Stet, and needs a browser that has WebGPU.

    stet run      # serves it at http://127.0.0.1:8080
    stet prove    # proves the claims
    stet test     # runs the tests. Those that draw use a software GPU, and take a few minutes

## What you can do
- **Move** (1) drags the furniture, or a whole home with its sleepers inside.
- **Crumbs** (2) drops crumbs. Mice carry them home and go back for more, and a meal makes a mouse bolder.
- **Kitten** (3) pounces. She never catches anyone, but a fright costs a mouse some confidence, and the crumb that it's carrying. A nest stays in for as long as she lies on it.
- **Follow** (4) shows the house as one mouse believes it to be, with its route in white and its mistakes in red. Escape lets it go.
- Scroll or pinch to zoom, and drag the floor or use the arrows to pan. P pauses and H hurries.

Left alone, mice creep along walls, stumble on other refuges and sometimes move in. Every several minutes a nest's season ends: its mice leave and take their thread with them, and pups start a blossom in a new color. Without that, the floor would end as one mat of thread.

## The rules
**A frightened mouse heads for the nearest refuge that it knows, by passages that it has discovered.** Nearest means the fewest steps from tile to tile. A mouse that knows no way to any refuge is lost, and sniffs about until it finds one.
- Proved (routes.stet, and `flee` in fear.stet): the route that it picks crosses only tiles that it remembers as open, and ends on one that it remembers as a refuge. No such route is shorter, and it's lost only if there's none.
- Only tested: that the kitten frightens it, that it keeps to the route, and that it picks again when the house surprises it.

**Moved furniture changes a mouse's map only when it meets the change.**
- Proved (chart.stet, and `push` in world.stet): moving furniture changes no mouse's map. A step or a feel of the whiskers changes only the mouse's own tile and the four beside it, and only to what's really there. No other module can write to a map.
- Only tested: that a mouse is drawn on the tile that its map says it's on, and never stands inside a wall or solid furniture.

**Every crumb is on the floor, carried, hoarded or eaten.**
- Proved (crumbs.stet): those four always add up to the crumbs that were dropped, and a mouse carries one at most.
- Only tested: when mice pick up, drop, hoard and eat crumbs, and that the page shows the right figures. The picture shows at most 12 crumbs on a tile and 300 in a hoard.

**A thread shows exactly how much its mouse knows.** It has a strand for each tile that the mouse has walked on, and a knot for each tile of an obstacle that it has felt. Going over known ground unwinds nothing.
- Proved (`strands` in mouse.stet): the thread has as many pieces as the map has tiles.
- Only tested: that the changes sent to the GPU add up to those threads, and that the picture they make is the same as one drawn afresh.

The proofs say nothing about a call that panics, about steering or about the shaders. Page tests look in the picture for the rooms, furniture, blossoms, mice, crumbs, hoards, the kitten and a followed mouse's map and route. It has only been run on Chromium's software GPU.

## The code
It's all in site/src. Start with world.stet, and then mouse.stet, which hands each mood to homes.stet, exploring.stet, foraging.stet or fear.stet. app.stet, controls.stet, commands.stet and panel.stet are the page. draw/ has the shaders, which paint everything from distances, and draw/cloth.stet is where the threads pile up.

The page uses Stet's look, icons, shortcuts, tooltips and toasts, extra/gestures, and the rules and buttons of extra/zoomable. It leaves out the `Zoomable` view, which enlarges its markup, because the canvas has to be drawn again at each scale and a drag often belongs to a tool.
