# Six Sided Frost Town

This is a game in which you build a town for frost sprites on a freezing soap bubble. Each street, spire or fern garden that you place is copied six ways, and each copy lands on different ground. You try to grant the sprites' three wishes and house as many of them as you can, and you end with a nearly perfect snowflake and the history of its flaws.

## Running it

It's a web page with no server, drawn on a 2D canvas and written in Stet. Stet's pages are experimental, and this one has only been tried in Chromium. It needs Node 22.15 or later to run from here.

    stet run --watch    # serves it at http://127.0.0.1:8080
    stet test           # runs the tests, which need Chromium
    stet test --scripts # also runs test/, which needs Python 3
    stet prove          # proves the claims
    stet release        # writes the site to site/dist

## Your first town

1. Open http://127.0.0.1:8080/?town=x7yz, which is bubble 7 with nothing on it, and press "Build on this bubble".
2. Click the middle of the bubble to set the first crystal.
3. Click the cell just above it. Six streets grow, and you have 13 sprites.
4. Lay four more streets straight up, for 65 sprites.
5. Point at the next cell up, which has an arch because the sprites wish for a bridge there. The forecast says "5 of 6 would take", since the north copy is on thin film and "needs a brace". Click anyway.
6. Point at the cell to the lower right of the arch. The forecast says "Grants the bridge". Click, and you have 95 sprites and a star.
7. Press Finish, and then "Finish now". Your town is Lacehaven, "A hamlet of 95 sprites on bubble 7, and 100% perfect".

## How to play

Blow a bubble, or play today's, which is the same for everyone. After the first crystal, you have 15 streets, 4 spires and 7 fern gardens. Point at a cell to see what would become of each copy, and click to place it. On a touch screen, tap once to aim and again to place. The arrows and Enter work too, and 1, 2 and 3 pick a tile.

Undo (Ctrl+Z) takes back the latest tile, and Redo (Ctrl+Shift+Z) puts back the one that was most recently taken back, until all are back. To take back an earlier tile, turn Lift on (4), aim at a street, spire or garden that's ice, and confirm as you would to place.

Finish the town to learn its name, watch it grow again, and save a picture or a link. Your town and your album of finished ones are kept in the browser.

## The rules

A placement makes one copy in each distinct symmetric cell, which is six rotations, or one copy at the center. A cell that already has ice is left alone. A placement in which no copy would take is refused, and costs nothing.

Ice only grows where it connects back to the first crystal. A street grows from any ice, and a spire or a garden needs a street or the first crystal beside it. Each copy takes or fails by its own ground and neighbors.

| Ground | Helps | Spoils |
|-|-|-|
| Rose pool | gardens | spires |
| Gold pool | spires | gardens |
| Dust | streets | gardens |
| Thin film | streets, which need ice on two sides to bridge it | spires |

A spoiled copy leaves shards, and never takes. One that fails for want of neighbors waits as dew, and freezes by itself once it has them. A later placement replaces any failed copy in its cells, so a gap can be filled for the price of a tile.

### Sprites and ranks

The first crystal and each street house 1 sprite. A spire houses 1 for each step from the center, and a garden 1 for each side that's free of ice. Ground that helps adds 4, and the same piece in the mirror cell across the nearest spoke adds 1. A tile that closes the gap between two arms *knits* them, and adds 1 for each step from the center.

| Rank | camp | hamlet | village | town | city | capital |
|-|-|-|-|-|-|-|
| Sprites needed | 0 | 75 | 250 | 450 | 600 | 700 |

"97% perfect" is the share of the copies that are now ice of the piece that was first placed there, rounded down.

### Wishes

The sprites wish for a bridge, a blooming garden and a gilded spire, which the bubble marks with an arch, a flower and a steeple. Each wish is for one cell, and not its other five copies. It's *granted* when its piece is ice there, and gets a full star. It's *lost* when another piece is, and gets a cross. Otherwise it's *open*, with a hollow star, even if a copy is waiting or spoiled there. The forecast's last line names each wish that a placement would grant or lose.

Each granted wish earns the town a star, in old towns too. Wishes house no sprites, refuse no placement and change no rank.

### Lifting

A lift takes back the placement that put the ice in a cell, with all its copies, frozen or failed. The town is then built again from the other placements, in their order, as if that one had never been made. So its flaws go, and later turns count one lower. You can't lift the first crystal, or a cell with only dew, shards or nothing. Nor can you lift a tile if a later placement would have been refused without it. The page marks the later one, which has to be lifted first.

As you aim, the bubble marks the copies that would go with arrows, and outlines any other ice that would thaw or freeze. The forecast gives the change in sprites, stars and wishes, or why the lift would be refused.

### A town to beat

More stars is better, and then more sprites. The *rival* is the town on whose page you pressed "Build on this bubble". The town to beat is the best of the rival and the album's towns on this bubble, as the album is now. Finish says whether you beat it, tied with it or fell short. The album marks your best on each bubble where it has two or more towns.

## What's proved

These hold for every bubble and every sequence of placements. The claims are in site/src/rules/, and cover the rules but not the page.

- **There's one copy for each distinct cell.** A cell's copies are six different cells, each a sixth of a turn from the last, or just the center. A placement puts a copy in each of those that has no ice, and in no other cell.
- **All ice connects to the first crystal,** over touching tiles, and a crystal can only be at the center.
- **A copy is ice exactly when its ground and neighbors allow it,** by the rules for spoiling, streets and bridges. More ice never makes a copy fail.
- **A placement is accepted exactly when** there's a tile left and some copy would take. One that's refused changes nothing, and none changes the ground or ice that has grown. There's "nothing left to place" exactly when no tile that's left would take anywhere.
- **Every gap has a true history.** If one copy is ice and the next one around isn't, that failure is on record, with its turn and a true reason. Each cell where a copy has failed is one flaw, with all its failures in order. A town is 100% perfect exactly when each flaw has become ice of the piece that first failed there. Any lower percentage is only tested.
- **A tile's arm, whether it's a knit, and its mirror cell** are as the fine print defines them. Which neighbor it grows from, and the order of freezing, are only tested.
- **Each tile houses the sprites that the rules give it.** Adding them up is only tested, wherever a total is used.
- **A placement's forecast is right about which copies take, and which wishes are granted or lost.** It lists each copy once. Its sprites, its reasons for a failure and its count of the copies that would wake are only tested.
- **A wish is granted exactly when its piece is ice in its cell,** and is open exactly when there's no ice there. The stars are the granted wishes, and no placement changes a wish that's granted or lost. The turn on which it was settled is only tested.
- **Each wish is on ground that helps its piece,** and not on a copy of another's cell. The search finds the cell that the fine print gives, if there is one. That all three are searched for, in order, and which cell comes first clockwise, are only tested.
- **The town to beat is the best** of the rival and the album's towns on this bubble, each taken as its moves before the first that's refused. The rival wins a tie, and Finish compares towns in the same way. That each town gets its own score, that the newest wins any other tie, and which towns the album marks, are only tested.
- **A lift gives back exactly one tile, and costs no other placement.** It takes out the placement that put the ice in that cell, and leaves the town that the others build in their order. It's refused only for no ice, the first crystal or a later placement that needs it, and its reason is true.
- **A lift's forecast comes true,** for sprites, stars, the wishes that change, and the copies that go, thaw or freeze. Whether it says "reopens", "grants" or "loses" is only tested.
- **Undo and Redo lose no move.** After a lift, Undo gives back the town as it was, with any earlier lifts still to put back and nothing to redo. Otherwise as many Redos as Undos give the same town. When that chance ends is only tested.
- **No link can crash or hang the rules.** Reading any text as a link, blowing a bubble, playing any moves, and working out the score, the percentage, a forecast or a lift all come to an end without crashing. That says nothing about their time or memory.
- **No new link that's cut short opens a town.** That the whole link opens the right town is only tested.
- **Every town gets a fair start,** since the center and the six cells around it are clear.

Three things are checked as the page runs: that the rules accept every move in a link, that a saved town's seed, pieces and cells are valid, and that the page loads from and sends to no site but its own.

## What's only tested

- **Whole games agree with a slow model** that shares no code with the rules (rules/games.tests). They include refused moves and lifts, and compare the whole town and its forecast after each move. That's what checks the number of each tile, and that no copy leans on ice that froze after it. Smaller tests cover the ranks, the mix of ground, a perfect town's symmetry, the wording, and that no two cells share a heading.
- **Old links and albums stay as they were** (old_towns.tests). That pins 301 films, six towns and one save, and no others.
- **All of a bubble's wishes can be granted in one town.** rules/genie.stet has found such a town on all 5.7 million bubbles that it's tried, of the 100 million. Those are 0 to 4,999,999, and each day's bubble from 20270101 to 21001231. The tests try a few hundred, and slow/grant_wishes.stet tries any range.
- **The page plays, saves, words and draws the rules correctly.** Tests in Chromium cover the first town above, the controls, the figures and lists, and sample pixels. They also try the edge cases below, with two tabs, damaged saves and 19 shapes of window.
- **A phone shows all that's needed for a move** (phones.tests). That tries about 90 screens, with notices, and with the wordiest forecasts from 6,000 random games.
- **If the browser restarts its graphics, the whole picture comes back by itself,** on every screen, and can be saved (test/restart_graphics.py).

The look of the shapes, a lift's outlines and the saved picture was only checked by eye, and so was a finger's aim on a page that Back restores from the cache. A placement's notes are tested, but not how they sound.

Speed was measured by hand, on a desktop. With an album of 365 full towns, aiming takes about 2 ms, and a move under 10.

## Edge cases

### Undo, Redo and Lift

Undo first puts back what you've just lifted, a lift at a time, each on its old turn. That gives nothing to redo.

The chance to redo or to put a lift back ends when you place a tile, pop, finish or start a town, or reload, and when another tab changes the town. A lift ends what could be redone, but adds to what can be put back. Aiming, picking a tile, a refused placement or lift, and a change to the album end neither.

Lift goes off when a tile comes into your hand, by a lift, by picking one or by Undo. It also goes off when you pop, finish or start a town, and when another tab leaves the bubble bare. Putting back a lift, and Redo, leave it as it is.

Whether a later placement needs a tile goes by the town as it was on the later one's turn, even if newer ice touches it now.

After a lift, the other placements stay in their cells, but each copy is judged again. One that leaned on the lifted tile thaws to dew, as a bridge does without its brace. A failed copy that the lifted tile had replaced comes back. A later tile that only filled gaps, whether of the lifted tile or of one that thaws, gets each cell that would have been free on its turn. So a wish that the lifted tile settled is open again, unless another tile now settles it.

### Pointers and screens

A double click spends at most one tile. A finger places or lifts only while the page is saying "Tap again" for that move. Any other tap just aims, even at a cell that the mouse or the arrows had aimed at. A finger has to aim afresh once Lift goes on or off, and when you come back from another town's page.

On an upright phone from 320 by 550 pixels, and a sideways one from 568 by 320, the whole bubble, the count, the stars, the tiles, Lift, Undo, Redo and the whole forecast show together, at the browser's usual size of text. The bubble shrinks only as far as that needs, and further while a notice is up. Aiming moves nothing, and the buttons are at least 44 pixels each way. Finish, Pop the bubble, the town to beat, the wishes and the legend are further down.

### Finished towns and rivals

On a finished town's page, the wishes' marks follow the timeline, while the stars and the lists are always those of the whole town. The saved picture has the stars, but no marks. Finish's verdict lasts for as long as your town stays on show.

A tie for the town to beat goes to the rival. Any other tie, there or in the album's marks, goes to the newest. Finishing a town that's already in the album doesn't make it newer, and a melted town that's brought back returns to its place.

The rival outlasts Undo and a reload, and ends when your town is finished, popped or replaced. Being a rival puts a town in no album or link.

Each town is scored once after the page loads, a few at a time. So with hundreds on one bubble, the town to beat and the album's marks take a second or two to appear.

### Links and tabs

A link such as `?town=x7ycllslkz` ends with a z, so one that's cut short opens no town, and the page warns of it. Nor does a link open if it has a move that the rules refuse. Old links, such as `?town=7-cllslk`, still open the same towns. But nothing marks their end, so one that's cut between two moves opens a smaller town, with no warning.

Every tab shares your town, its rival and your album. A tab only changes, pops, replaces or finishes the town that it was showing when you acted, so whatever you've built in another tab since then is kept.

### Damaged saves

A saved town with a move that the rules refuse is just its moves before that one, with no notice. It has their name, figures and link everywhere. If that leaves no moves, it's a bare bubble with 0 sprites, and has a link such as `?town=x7yz`. If it leaves a town that the album already has, the album shows it once, as soon as they've been scored, and melting it melts both.

A saved town that can't be read, as with a bad seed, an unknown piece or a cell off the bubble, is left out, and the others are shown in their order. Until it next saves, the page says how many it left out, or that it could read none. That save keeps the damaged text under `frost-town.unread`, in place of any earlier one, if the browser has room. A rival that can't be read is dropped, costs no other town, and isn't counted.

If the text isn't even JSON, as when it's cut short, the towns that are still whole are picked out of it, and the count covers only those that have left a trace. A field that the page doesn't know is skipped, so a misspelt `building`, `album` or `moves` reads as empty, and not as damage.

### The fine print

None of this changes which copies take. It settles the wishes, the score, and how the ice is drawn.

- **The wishes' cells** are chosen in this order. The bridge is a street on the thin film that's nearest to 6 steps from the center, the garden is in the rose pool cell nearest to 7, and the spire is in the gold pool cell nearest to 8. Any copy of an earlier wish's cell is passed over. A tie goes to the fewer steps, and then to the first clockwise from due north, counting due north first. If there's no cell, there's no such wish.
- **A garden on the rim** counts its sides that face off the bubble as free of ice.
- **Six spokes** run out from the center. A cell that's halfway between two belongs to the clockwise one.
- **A cell's heading,** such as "North, 5 steps out, 1 clockwise", gives its nearest spoke, its steps from the center, and its steps around from that spoke, if there are any.
- **The mirror cell** of a cell on a spoke is itself, though the first crystal earns nothing by that. A halfway cell is reflected across its clockwise spoke, onto its own next copy clockwise, so it earns its sprite from that copy, which looks to the one after. Everywhere else, two cells are each other's mirror.
- **Ice grows in waves** after a placement. A wave is all the copies, new or waiting, that can take when it starts. They freeze one at a time, in the order that they had in the queue when it started.
- **The queue** holds every copy that isn't ice, even a spoiled one. New copies join its end, clockwise from the cell that was aimed at, but one that replaces a failed copy takes its place. When a copy freezes, the last in the queue moves into its place.
- **A tile grows from** one of the tiles that are beside it when it freezes. It prefers a street or the first crystal, and then the tile that's the fewest growths from the first crystal. If that's a tie, turn the bubble until the new tile's spoke points north, and take the westernmost, and then the northernmost.
- **An arm** is started, for its own spoke, by a tile that grows from the first crystal. Any other tile belongs to the arm of the one that it grew from, however far it has strayed. The first crystal counts as part of the north arm, which makes no difference on a real bubble.
- **A knit** is a tile that, as it freezes, has ice around it in two or more separate stretches, which isn't all of one arm. It stays a knit, and no tile becomes one later.
- **A knit can depend on the queue,** and so on which copy was aimed at. For instance, `?town=2397735-clltlmsnlskktimsnnfpiskqtlqfogsjqsoisipshq` has 244 sprites, and would have 239 if each wave froze in the order that its copies were placed.

## Known limits

- On a desktop, the buttons drop on the first Undo in a full town.
- Pop doesn't ask once a town is undone to its crystal, so what Redo had is lost.
- The arrows aim only while the bubble has the focus.
- One touch of a pen places or lifts, with no first touch to aim.
- In a light high-contrast theme, the tile in hand can hardly be read.
- A finished town's page has no way to today's bubble.
- Different towns can share a name.
- Damage just after `"building"` in a save moves the town in progress to the album.
- "Tap again" covers the bubble's southernmost cells.

## The code

The code is in site/src/, and the layout for phones is in site/small_screens.css.

- rules/ has the rules, with no vars or views. A town is saved as a `Record`, which is a seed and its moves, and replaying that gives the town as it's `Built`. So a change to the film or the rules would change the towns in old links and albums.
- saving.stet has the save, game.stet the town in progress, hand.stet the tile and the aim, and undoing.stet Undo, Redo and lifts. play.stet uses them to start a town, make a move and end it.
- melting.stet keeps the album's order, standings.stet has the town to beat, and scene.stet says which screen is up.
- stage.stet is the canvas, and art/ draws on it. aiming.stet takes the mouse and the keys, and fingers.stet the taps. The other files are the views, with their words and sounds.
- The page tests share the helpers in player.tests, and the towns in rules/towns.tests.

The page uses Stet's look, icons, dialogs, toasts, tooltips and shortcuts. It leaves these parts:

- extra/zoomable, because its double click, drag and arrow keys are how a tile is aimed and placed. The browser's own pinch zoom is left on.
- extra/data_table, because the six copies, the wishes and the legend are short lists in a fixed order, with nothing to sort or filter.
- extra/undo, because dropping the last saved move is simpler, and still works after a reload.
