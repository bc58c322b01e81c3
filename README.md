# Six Sided Frost Town

Build a town for frost sprites on a freezing soap bubble. Each street, spire or fern garden that you place is copied six ways, and each copy lands on different ground. You end with a nearly perfect snowflake, and the history of every flaw in it.

It's a web page with no server, drawn on a 2D canvas and written in Stet. Stet's pages are experimental, and this one has only been tried in Chromium.

    stet run --watch    # serves it at http://127.0.0.1:8080
    stet test           # runs the tests, which need Node 22.15 or later and Chromium
    stet prove          # proves the claims
    stet release        # writes the site to site/dist

## How to play

Blow a bubble, or play today's, which is the same for everyone. Set the first crystal in the middle, and build outward with 15 streets, 4 spires and 7 fern gardens. Point at a cell to see what would become of each copy, and click to place it. On a touch screen, tap once to aim and again to place. The arrows and Enter work too, 1, 2 and 3 pick a tile, and Ctrl+Z undoes.

Finish the town to learn its name, watch it grow again, and save a picture or a link. Your town and your album are kept in the browser.

## The rules

- A placement makes one copy in each distinct symmetric cell. That's six, or one at the center. A cell that already has ice is left alone.
- Ice only grows where it connects back to the first crystal. A street grows from any ice. A spire or a garden needs a street or the first crystal beside it.
- Each copy takes or fails by its own ground and neighbors.
  - A rose pool helps gardens and spoils spires.
  - A gold pool helps spires and spoils gardens.
  - Dust helps streets and spoils gardens.
  - Thin film spoils spires. A street needs ice on two sides to bridge it, and is then helped.
- A street houses 1 sprite, a spire 1 for each step from the center, and a garden 1 for each side that's free of ice. The first crystal houses 1. Ground that helps adds 4, and the same piece in the mirror cell across the nearest spoke adds 1. A tile that closes the gap between two arms *knits* them, and adds 1 for each step from the center.

The brief left these open, so they're choices:

- The six copies are rotations. Mirroring an arm is up to the player, and is rewarded.
- A copy that fails for want of neighbors waits as dew, and freezes by itself once it has them. Otherwise one thin spot would cost a whole arm for good. One that its ground spoils never takes.
- A later placement replaces any failed copy in its cells, so a gap can be filled for the price of a tile.
- A placement in which no copy would take is refused, and costs nothing.
- "97% perfect" is the share of the copies that are now ice of the piece that was first placed there, rounded down.

### The fine print

These only settle knits, reflections and how the ice is drawn.

- **The nearest spoke.** Six spokes run out from the center. A cell that's halfway between two belongs to the clockwise one.
- **The mirror cell** of a cell on a spoke is itself. A halfway cell is reflected across its clockwise spoke, onto its own next copy clockwise. There a reflection isn't mutual: the tile earns its sprite from that next copy, which looks to the one after. Everywhere else, two cells are each other's mirror.
- **Waves.** After a placement, ice grows in waves. A wave is all the copies, new or waiting, that can take when it starts. They freeze one at a time, in the order that they had in the queue when it started.
- **The queue** holds every copy that isn't ice, even a spoiled one. New copies join its end, clockwise from the cell that was aimed at, but one that replaces a failed copy takes its place. When a copy freezes, the last in the queue moves into its place. So it isn't always the order in which they were placed.
- **Arms.** A tile grows from one of the tiles that are beside it when it freezes. It prefers a street or the first crystal, and then the tile that's the fewest growths from the first crystal. If that's a tie, turn the bubble until the new tile's spoke points north, and take the westernmost, and then the northernmost. A tile that grows from the first crystal starts its own spoke's arm. Any other belongs to the arm of the tile that it grew from, however far it has strayed. The first crystal counts as part of the north arm, which makes no difference on a real bubble.
- **A knit** is a tile that, as it freezes, has ice around it in two or more separate stretches, which isn't all of one arm. It stays a knit, and no tile becomes one later.

### An open question

Should a knit depend on the queue? Aiming the same tiles at other copies changed the score of 3 in 1,200 random games, by up to 7 sprites. A fairer rule would judge a whole wave at once, but any change would rescore old links and albums. For instance, `?town=2397735-clltlmsnlskktimsnnfpiskqtlqfogsjqsoisipshq` has 244 sprites, and would have 239 if each wave froze in the order that its copies were placed. So the order stays as it was, and tests hold it there.

## What's proved

These hold for every film and every sequence of placements. The claims are in site/src/rules/.

- **One copy for each distinct cell.** A cell's copies are six different cells, each a sixth of a turn from the last, or just the center. A placement puts a copy in each of those that has no ice, and in no other cell. (hex.stet, town.stet)
- **All ice connects to the first crystal.** From every tile there's a way over touching tiles to the center, which is the only place where a crystal can be. (ice.stet)
- **Each copy is judged by its own site.** Every tile passes the rule for its own ground and its own neighbors, and every failed copy doesn't. More ice never makes a copy fail. (town.stet, pieces.stet)
- **A placement is accepted exactly when** there's a tile left and some copy would take. One that's refused changes nothing, and none changes the film or ice that has already grown. (town.stet)
- **Every gap has a history.** Wherever one copy is ice and the next one around isn't, that one is a failed copy whose setback is on record. (town.stet)

Most of these claims are about calls that return. That a placement never panics or hangs is only tested.

## What's only tested

- The details of the rule for a copy: which ground spoils which piece, the need for a street, and bridges. So is the counting of a cell's neighbors that feeds it. Generated games are compared with a slow model.
- Making the film, knits, the count of sprites, the forecast, the percentage, the wording of each history, and links.
- The page, in Chromium: the mouse, touch and keys, Undo, saving, two tabs, the album, the figures and lists, and sample pixels of the canvas.

The notes that a placement plays are tested, but not how they sound. How the shapes and the saved picture look was checked by eye.

## The code

- site/src/rules/ has the rules, with no vars or views. A town is saved as a seed and its moves, and built again from those. So a change to film.stet or to the rules changes the towns in old links and albums.
- site/src/art/ draws on the canvas.
- game.stet has the town that's being built, and scene.stet says which screen is up. The rest of site/src/ is the views and their words.

The page uses Stet's look, icons, dialogs, toasts, tooltips and shortcuts. It leaves these parts:

- extra/zoomable, because its double click, drag and arrow keys are how a tile is aimed and placed. The browser's own pinch zoom is left on.
- extra/data_table, because the six copies and the legend are short lists in a fixed order, with no headers and nothing to sort or filter.
- extra/undo, because dropping the last saved move is simpler, and still works after a reload.
