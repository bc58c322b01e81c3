# Six Sided Frost Town

Build a town for frost sprites on a freezing soap bubble. Each street, spire or fern garden that you place is copied six ways, and each copy lands on different ground. You end with a nearly perfect snowflake, and the history of every flaw in it.

It's a web page with no server, drawn on a 2D canvas and written in Stet. Stet's pages are experimental, and this one has only been tried in Chromium.

    stet run --watch    # serves it at http://127.0.0.1:8080
    stet test           # runs the tests, which need Node 22.15 or later and Chromium
    stet test --scripts # also runs test/, which needs Python 3
    stet prove          # proves the claims
    stet release        # writes the site to site/dist

## How to play

Blow a bubble, or play today's, which is the same for everyone. Set the first crystal in the middle, and build outward with 15 streets, 4 spires and 7 fern gardens. Point at a cell to see what would become of each copy, and click to place it. On a touch screen, tap once to aim and again to place. The arrows and Enter work too, 1, 2 and 3 pick a tile, 4 turns Lift on or off, Ctrl+Z undoes, and Ctrl+Shift+Z redoes.

The sprites' three wishes are marked on the bubble: an arch for the bridge, a flower for the garden and a steeple for the spire. Each has a hollow star while it's open, a full one once it's granted, and a cross if it's lost. The forecast's last line names each wish that the placement would grant or lose.

On an upright phone from 320 pixels wide and 550 high, and on a sideways one from 568 by 320, the whole bubble, the count, the stars, the tiles, Lift, Undo, Redo and the whole forecast show together. The bubble shrinks only as far as that needs, and further while a notice is up. Aiming moves nothing, and the buttons are at least 44 pixels each way. The limits are for the browser's usual size of text. Scroll down for Finish, Pop the bubble, the town to beat, the list of wishes and the legend.

Redo puts back the tile that was most recently taken back, until all are back. What could be redone ends when you place or lift a tile, pop, finish or start a town, or reload, and when another tab changes the town. Aiming, picking a tile, a refused placement or lift, and a change to the album don't end it.

To take back an earlier tile, turn Lift on, aim at a street, spire or garden that's ice, and confirm as you would to place. The bubble marks the copies that would go with arrows, and outlines any other ice that would thaw or freeze. The forecast gives the change in sprites and stars, or why the lift would be refused. Lift goes off when a tile comes into your hand, by a lift, by picking one or by Undo, when you pop, finish or start a town, and when another tab leaves the bubble bare. Putting back a lift, and Redo, leave it as it is.

A finger places or lifts only while the page is saying "Tap again" for that move. Any other tap just aims, even at a cell that the mouse or the arrows had aimed at. A finger has to aim afresh once Lift goes on or off, and when you come back from another town's page.

Undo first puts back what you've just lifted, a lift at a time, each on its old turn. That gives nothing to redo. The chance ends just as Redo's does, except that another lift adds to it.

Finish the town to learn its name, watch it grow again, and save a picture or a link. The wishes' marks follow the timeline, while the stars and the lists are always those of the whole town. The picture has the stars, but no marks. Your town and your album are kept in the browser, and every tab shares them. A tab only pops, replaces or finishes the town that it was showing when you pressed the button, so whatever you've built in another tab since then is kept.

If the browser restarts its graphics, the whole picture comes back by itself, on every screen.

A link such as `?town=x7ycllslkz` ends with a z, so one that's cut short opens no town, and the page warns of it. Old links, such as `?town=7-cllslk`, still open the same towns. But nothing marks their end, so one that's cut between two moves opens a smaller town, with no warning.

A town in the album with a move that the rules refuse is just its moves before that one, with no notice. It has their name, figures and link, in the album, as the town to beat and on its own page. If that leaves no moves, it's a bare bubble with 0 sprites, and has a link such as `?town=x7yz`. If it leaves a town that the album already has, the album shows it once, and melting it melts both. A link that has a refused move opens nothing.

A saved town that can't be read is left out, and the others are shown in their order. Until it next saves, the page says how many it left out, or that it could read none. That save keeps the damaged text under `frost-town.unread`, in place of any earlier one, if the browser has room. If the text isn't even JSON, as when it's cut short, the towns that are still whole are picked out of it, and the count covers only those that have left a trace. A field that the page doesn't know is skipped, so a misspelt `building`, `album` or `moves` reads as empty, and not as damage.

## The rules

- A placement makes one copy in each distinct symmetric cell. That's six, or one at the center. A cell that already has ice is left alone.
- Ice only grows where it connects back to the first crystal. A street grows from any ice. A spire or a garden needs a street or the first crystal beside it.
- Each copy takes or fails by its own ground and neighbors.
  - A rose pool helps gardens and spoils spires.
  - A gold pool helps spires and spoils gardens.
  - Dust helps streets and spoils gardens.
  - Thin film spoils spires. A street needs ice on two sides to bridge it, and is then helped.
- A street houses 1 sprite, a spire 1 for each step from the center, and a garden 1 for each side that's free of ice. The first crystal houses 1. Ground that helps adds 4, and the same piece in the mirror cell across the nearest spoke adds 1. A tile that closes the gap between two arms *knits* them, and adds 1 for each step from the center.

The brief left these open, so they're choices:

- The six copies are rotations. Mirroring an arm is up to the player, and is rewarded.
- A copy that fails for want of neighbors waits as dew, and freezes by itself once it has them. Otherwise one thin spot would cost a whole arm for good. One that its ground spoils never takes.
- A later placement replaces any failed copy in its cells, so a gap can be filled for the price of a tile.
- A placement in which no copy would take is refused, and costs nothing.
- "97% perfect" is the share of the copies that are now ice of the piece that was first placed there, rounded down.

### Wishes

On each bubble the sprites wish for three things, each in one cell, and not in its other five copies. The cells are chosen in this order:

1. A bridge: a street on thin film, nearest to 6 steps from the center.
2. A blooming garden: a garden in a rose pool, nearest to 7 steps.
3. A gilded spire: a spire in a gold pool, nearest to 8 steps.

Any copy of an earlier wish's cell is passed over. A tie goes to the fewer steps, and then to the first clockwise from due north, counting due north first. If there's no cell, there's no such wish.

A wish is *granted* when its piece is ice in its cell, and *lost* when another piece is. Otherwise it's *open*, even with a waiting or spoiled copy there. Each granted wish is a star, in old towns too. Wishes house no sprites, refuse no placement and change no rank.

### Lifting

A lift takes back the placement that put the ice in a cell, with all its copies, frozen or failed. The town is then built again from the other placements, in their order, as if that one had never been made. So its flaws go, and later turns count one lower. The first crystal can't be lifted, and nor can a cell with no ice, even if it has dew or shards. Two more rules hold:

- **A lift is refused if a later placement would have been refused without it,** since that would cost a second tile. The page marks the later one, which has to be lifted first. This goes by the town as it was on the later one's turn, so it holds even if newer ice touches that tile now.
- **The other placements stay in their cells, but each copy is judged again.** One that leaned on the lifted tile thaws to dew, as a bridge does without its brace. A failed copy that the lifted tile had replaced comes back. A later tile that only filled gaps, whether of the lifted tile or of one that thaws, gets each cell that would have been free on its turn. So a wish that the lifted tile settled is open again, unless another tile now settles it. The forecast shows all the ice and wishes that would change.

### A town to beat

More stars is better, and then more sprites. The town to beat is the best of the *rival* and the album's towns on this bubble, as the album is now. A tie goes to the rival, and then to the newest.

The rival is the town on whose page you pressed "Build on this bubble". It outlasts Undo and a reload, and every tab shows it. It ends when your town is finished, popped or replaced. Being a rival puts it in no album or link. One that can't be read is dropped, and costs no other town. It isn't counted among the saved towns that were left out.

Finish says whether you beat that town, tied with it or fell short, for as long as your town stays on show. The album marks your best on each bubble where it has two or more towns, the newest on a tie. Finishing a town that's already in the album doesn't make it newer.

Each town is scored once after the page loads, a few at a time. So with hundreds on one bubble, the town to beat and the album's marks take a second or two to appear, and a town that's there twice by a refused move takes as long to become one.

### The fine print

None of this changes which copies take. It settles the score, and how the ice is drawn.

- **A garden on the rim** counts its sides that face off the bubble as free of ice.
- **The nearest spoke.** Six spokes run out from the center. A cell that's halfway between two belongs to the clockwise one.
- **A cell's heading,** such as "North, 5 steps out, 1 clockwise", gives its nearest spoke, its steps from the center, and its steps around from that spoke, if there are any.
- **The mirror cell** of a cell on a spoke is itself, though the first crystal earns nothing by that. A halfway cell is reflected across its clockwise spoke, onto its own next copy clockwise. There a reflection isn't mutual: the tile earns its sprite from that next copy, which looks to the one after. Everywhere else, two cells are each other's mirror.
- **Waves.** After a placement, ice grows in waves. A wave is all the copies, new or waiting, that can take when it starts. They freeze one at a time, in the order that they had in the queue when it started.
- **The queue** holds every copy that isn't ice, even a spoiled one. New copies join its end, clockwise from the cell that was aimed at, but one that replaces a failed copy takes its place. When a copy freezes, the last in the queue moves into its place. So it isn't always the order in which they were placed.
- **Arms.** A tile grows from one of the tiles that are beside it when it freezes. It prefers a street or the first crystal, and then the tile that's the fewest growths from the first crystal. If that's a tie, turn the bubble until the new tile's spoke points north, and take the westernmost, and then the northernmost. A tile that grows from the first crystal starts its own spoke's arm. Any other belongs to the arm of the tile that it grew from, however far it has strayed. The first crystal counts as part of the north arm, which makes no difference on a real bubble.
- **A knit** is a tile that, as it freezes, has ice around it in two or more separate stretches, which isn't all of one arm. It stays a knit, and no tile becomes one later.
- **A knit can depend on the queue,** and so on which copy was aimed at. Old towns keeping their scores matters more than a few sprites in a rare game. For instance, `?town=2397735-clltlmsnlskktimsnnfpiskqtlqfogsjqsoisipshq` has 244 sprites, and would have 239 if each wave froze in the order that its copies were placed.

## Known limits

- On a desktop, the buttons drop on the first Undo in a full town.
- Pop doesn't ask once a town is undone to its crystal, so what Redo had is lost.
- The arrows aim only while the bubble has the focus.
- One touch of a pen places or lifts, with no first touch to aim.
- In a light high-contrast theme, the tile in hand can hardly be read.
- A finished town's page has no way to today's bubble.
- Different towns can share a name.
- Damage just after `"building"` in a save moves the town in progress to the album.
- "Tap again" covers the bubble's southernmost cells.

## What's proved

These hold for every bubble and every sequence of placements. The claims are in site/src/rules/.

The proofs cover the rules, and not the page. So it's only tested that the page hands the rules the right moves, saves them, puts them in its links, and words and draws the answers correctly. Some of the drawing was only checked by eye.

- **One copy for each distinct cell.** A cell's copies are six different cells, each a sixth of a turn from the last, or just the center. A placement puts a copy in each of those that has no ice, and in no other cell. (hex.stet, town.stet)
- **All ice connects to the first crystal.** From every tile there's a way over touching tiles to the center, which is the only place where a crystal can be. (ice.stet)
- **Each copy takes or fails by its own ground and neighbors.** A copy is ice exactly when the rules above allow it: those for spoiling, for needing a street, and for bridges. More ice never makes a copy fail. (pieces.stet, ice.stet, town.stet)
- **A placement is accepted exactly when** there's a tile left and some copy would take. One that's refused changes nothing, and none changes the ground or ice that has already grown. There's "nothing left to place" exactly when no tile that's left would take anywhere. (town.stet)
- **Every gap has a true history.** If one copy is ice and the next one around isn't, that one's failure is on record, with its turn and a true reason. Each cell where a copy has failed is listed as one flaw, with all its failures in order. A town is 100% perfect exactly when each flaw has healed, by becoming ice of the piece that first failed there. Any lower percentage is only tested. (town.stet, pieces.stet, flaws.stet)
- **Arms and knits.** A tile belongs to the arm of the tile that it grew from, or starts its own spoke's. It's a knit exactly when the ice around it, as it freezes, is in separate stretches and isn't all of one arm. Which neighbor it grows from, and the order of freezing, are only tested. (ice.stet)
- **Mirrors.** A cell's mirror is its reflection across the nearest spoke, or the clockwise one of two. Reflection is mutual except halfway between spokes, and is the same for all six copies. (hex.stet)
- **Each tile houses the sprites that the rules give it.** Adding them up is only tested, wherever a total is used below. (census.stet)
- **A placement's forecast is right about which copies take, and about wishes.** It lists each copy once, and says that it takes exactly when placing the tile would freeze it. It names just the wishes that would be granted or lost, and is right about which. Its sprites, its reasons for a failure and its count of the copies that would wake are only tested. (forecast.stet)
- **A wish is granted exactly when its piece is ice in its cell,** and is open exactly when there's no ice there. The stars are the granted wishes, and no placement changes a wish that's granted or lost. The turn on which it was settled is only tested. (wishes.stet, forecast.stet)
- **Where a wish is.** Each is on ground that helps its piece, and none is on a copy of another's cell. The search for a wish's cell finds the one that the rules above give, if there is one. That all three wishes are searched for, in order, and which cell comes first clockwise, are only tested. (wishes.stet)
- **The town to beat** is the best, by stars and then sprites, of the rival and the album's towns on this bubble. The rival wins a tie, and Finish's verdict compares towns in the same way. A saved town competes as just its moves before the first that's refused. That each town is given its own score, that the newest wins any other tie, and which towns the album marks, are only tested. (contest.stet)
- **No link can crash or hang the rules.** Reading any text as a link, blowing a bubble, playing any moves, and working out the score, the percentage, a forecast or a lift all come to an end without crashing. That says nothing about how long they take, or running out of memory. A saved town is followed up to its first refused move. (link.stet, film.stet, town.stet, record.stet, census.stet, flaws.stet, forecast.stet, lift.stet)
- **No new link that's cut short opens a town.** That the whole link opens the right town is only tested. (link.stet)
- **A lift gives back exactly one tile, and costs no other placement.** It takes out the placement that put the ice in that cell. What's left is the town that the other placements build in their order, as after a reload, so their copies can still thaw or freeze. A lift is refused only for no ice, the first crystal, or a later placement that needs it, and the reason that it gives is true. (lift.stet, town.stet, history.stet)
- **A lift's forecast comes true.** It has the exact change in sprites and stars, the wishes that would change, and the copies that would go, thaw or freeze. Whether it says "reopens", "grants" or "loses" of a wish is only tested. (lift.stet)
- **Undo and Redo lose no move.** After a lift, Undo gives back the town as it was, and any earlier lifts can still be put back. Neither the lift nor that Undo leaves anything to redo. Otherwise Undo takes back one move and Redo puts it back, so as many Redos as Undos give the same town. When the chance to redo or put back ends, and that neither changes another tab's town, are only tested. (history.stet)
- **Every town gets a fair start.** A bubble's center and the six cells around it are clear. (film.stet)

## What's checked as it runs

- A link only opens if the rules accept every one of its moves. A saved town is followed up to its first refused move, and one with a bad seed, an unknown piece or a cell off the bubble is left out.
- The page loads from and sends to no site but its own.

## What's only tested

- **Whole games, against a slow model** that shares no code with the rules (rules/model.tests, rules/games.tests). They're generated on real bubbles and on much rougher film, and include refused moves and lifts. After each move, the test compares every tile's wave, parent, arm and knit, the queue, the sprites of each tile and of each kind, each flaw's history, the percentage, the wishes and the forecast. It's what checks the number of each tile, and that no copy leans on ice that froze after it.
- **That old links and albums stay as they were** (old_towns.tests). It pins every cell of 301 films, and the name, figures, tiles and setbacks of six towns. One link and one save are opened on the page too. Other seeds and towns aren't pinned.
- **That all of a bubble's wishes can be granted in one town.** This isn't proved. rules/genie.stet looks for such a town by playing the real rules, and has found one with three stars on every bubble that it's tried: 0 to 4,999,999, and 20270101 to 21001231, which covers each day's bubble to the end of 2100. That's 5.7 million of the 100 million. slow/grant_wishes.stet runs it on any range, at about 6,000 bubbles a second on four cores. The tests try the first 300, and some generated ones.
- That the rival lasts and ends as it should, that damage to it costs no town, and that it never joins the album (standings.tests, rules/save.tests).
- That a town comes back from its link, that a 100% perfect town looks the same when it's turned, the mix of ground on a film, the ranks, the wording of each history, and that each of the 367 cells has its own heading.
- That a damaged town hides and loses no other, and is counted and kept aside (damaged_saves.tests, rules/save.tests).
- That every town in the album opens with the name and figures that the album gives it, and that a refused move and those after it change nothing that the page says (refused_moves.tests).
- That no control loses another tab's town (two_tabs.tests), that a double click spends at most one tile, and that melted towns come back to their places in the album.
- That a finger only places or lifts when the page is asking it to, after each of 13 things that can come between two taps (fingers.tests). A page that Back restores from the browser's cache was checked by hand.
- That the picture comes back when Chromium's GPU process is crashed, or any one canvas is wiped, and that a picture saved afterward is whole (test/restart_graphics.py). It allows three frames once the graphics are back.
- That the bubble opens whole and round, and a click lands on the cell that's drawn under it, in 19 windows at six pixel ratios (stage.tests).
- That a phone shows all that's needed for a move, with as large a bubble as that allows (layout.tests). It tries the smallest screens and about 60 others, with the wordiest forecasts that 6,000 random games gave, and with notices up.
- The rest of the page, in Chromium: the mouse, touch and keys, Lift, Undo, Redo, saving, the figures and lists, that its words fit a phone, and sample pixels of the canvas.

Speed was measured by hand, in Chromium on a desktop. An album of 365 full towns makes no difference to aiming, even if they're all on this bubble. It adds about 9 ms to a placement, since the whole save is written again. In a full town, aiming a lift takes about 2 ms, and making one about 4 ms, or 8 with that album.

The notes that a placement plays are tested, but not how they sound. The look of the shapes, of a lift's outlines and of the saved picture, with its stars, was checked by eye.

## The code

- site/src/rules/ has the rules, with no vars or views. A town is saved as a seed and its moves, and built again from those. So a change to film.stet or to the rules would change the towns in old links and albums, which old_towns.tests is there to catch.
- site/src/art/ draws on the canvas.
- game.stet has the town that's being built, standings.stet has the town to beat, and scene.stet says which screen is up. The rest of site/src/ is the views and their words.

The page uses Stet's look, icons, dialogs, toasts, tooltips and shortcuts. It leaves these parts:

- extra/zoomable, because its double click, drag and arrow keys are how a tile is aimed and placed. The browser's own pinch zoom is left on.
- extra/data_table, because the six copies, the wishes and the legend are short lists in a fixed order, with no headers and nothing to sort or filter.
- extra/undo, because dropping the last saved move is simpler, and still works after a reload, where its history would be empty. Redo only has to keep the dropped moves, and a lift its move and its turn.
