# Reviews

## 2027-01-09, at 6ee5b5f

I found one small bug on the page, and none in the rules. Towns are given by their links' codes. Driftmere is `x7ycllslksljslislhslgslfsmfflesmesmdtldz`, and Sleethollow is `7-cllslksljslislhflgslfslesldslctmbskgtkcskismhsjjfjhsjitlbsmffnfsngfkefmdfkktmcfne`.

### What I tried

All of it was on the built page, in Chromium, with touch and the pen emulated.

- 129 random games on 12 bubbles, against a model that I wrote from README.md's rules. They had about 1,200 placements, 1,300 lifts, 1,300 refused lifts and 550 Undos and Redos. The forecasts' figures, the sprites, tiles, wishes and saves, and each link's percentage and number of flaws all matched.
- Lifts with two tabs, a reload and full storage. Double clicks on Melt and Finish, Enter held on Finish and Pop, and seven melts in a row.
- Cut, odd and very long links, damaged saves, and the longest lift forecasts that I could find, on four phone screens.
- Albums of 365 and 1,500 towns, which open in about 2 and 6 seconds.

### Bugs

**1. After a look at another town, a finger's first tap lifts or places.**

- Input: on a touch screen at 360 by 740 or 667 by 375, have Driftmere in progress and Sleethollow in the album. Tap (7, -7) once. Open Sleethollow from the album, and tap "Back to my town". Tap Lift, and tap (7, -7) once.
- Right answer: the tap only aims, and the town still has 180 sprites. README.md says "A finger has to aim afresh once Lift goes on or off", and the ticket's case 7 says that one tap lifts nothing. That's what happens without the visit.
- What it did: it lifted the garden, leaving 160 sprites. Undo puts it back.
- It happens the other way too. With Lift on, tap (1, -3), make the same visit, turn Lift off and tap (1, -3) once. That spends a street, for 186 sprites.

### For the owner to decide

README.md gives the first five as choices or limits. I tried each.

1. **One wrong letter in a save can lose the album, with no notice.** With `"album"` changed to `"albun"`, the page opens as usual, and the next move saves an empty album. The old text survives under `frost-town.replaced`, which the page never mentions. A misspelt `building` or `moves` loses the town in progress in the same way. Should these count as damage?
2. **A saved town with a refused move is cut short, with no notice.** Change the first `"r":-3` to `"r":-9`. Driftmere in progress opens with 29 sprites, and the next move saves over the rest, with no copy kept. Sleethollow in the album becomes "Glimmercombe", with 29 sprites, and opening it gives the broken-link warning. Should this count as damage too?
3. **A lift can thaw whole arms, or settle a wish.** The ticket says "My other tiles stay where they are", and that a wish which the lifted tile lost "is open again". The forecast warns of both of these. Is that enough?
   - In `x7ycllflksnjfmnsmisiptkjsjptpgflpsgqtflsmfslfselsdttcuskcskdsucfvlsdkscksejfsnfvdfjez`, lifting (0, 6) would take 2 copies and thaw 22 others. The most that I saw thaw was 68.
   - In `7-cllslksljslislhslgflfsmfslf`, lifting the garden at (0, -6) would turn the lost bridge into a granted one, as a later street spreads into its cell.
4. **About half of my random lifts were refused,** because a later tile needed the lifted one on its turn. That holds even if newer ice supports that tile now, as with (0, -2) in `7-cllslksljslismjsmi`. It can stop a garden being moved, which is what Lift was asked for, as with (0, -2) in `7-cllslkfljsli`.
5. **An old link that's cut short opens another town, with no warning.** Sleethollow without its last 24 letters is "Silverhaven", with 480 sprites. An earlier ticket accepted this.
6. **A stylus gets no first tap to aim.** One touch of a pen places or lifts, as a mouse's click does. So a pen that can't hover never shows the forecast first.
7. **Pop doesn't ask once a town is undone to its crystal.** Undo Driftmere 11 times, and press "Pop the bubble". The 11 tiles that Redo could have put back are lost, with no question.

## 2027-01-09, a second look, at 8615e97

I found three bugs in how the page is shown, and none in the rules. None of them loses a saved town. The code hasn't changed since the review above, so its bug is still open.

### What I tried

I looked where that review didn't: at the screen, the browser and the words. All of it was on the built page, in Chromium, with touch emulated.

- 16 phone and tablet screens, small desktop windows, high contrast, reduced motion, and a restart of the browser's graphics.
- 44 random games, with 1,144 placements. Each report's counts and reasons agreed with its forecast, and so did the headings and failures in 583 flaws' stories. Each finished town's figures added up to its count.
- Back and Forward with a question up, a page that Back restores after the town has changed, storage that's blocked or cleared by another tab, and one town twice in the album.
- Double presses on "Build on this bubble" and "Back to my town", double taps and a held Enter on Melt, repeated clicks on Undo and Redo, and keys after the focus is lost.
- Today's bubble in four time zones, the timeline across towns, the saved picture and the copied link.

### Bugs

**1. On a short upright phone, the forecast is cut off, and its warning of a lost wish is the first line to go.**

- Input: on a touch screen at 375 by 667, which is the ticket's sideways phone held upright, have `7-cllslksljslislhslg` in progress. Pick the fern garden, and tap (0, -6) once.
- Right answer: all six copies and "Loses the bridge" show with no scrolling, as they do at 360 by 740. README.md says that "On a phone, upright or sideways" the bubble and the forecast show together. The shortest upright screen that it names as tested is 700 high.
- What it did: it showed five copies and "Tap again to place". "Loses the bridge" was wholly below the screen.
- That line is off the screen at these sizes too: 360 by 640 shows four copies, 390 by 664 shows three, and 375 by 553 shows none. Sideways at 568 by 320, the bubble itself doesn't fit, and the count, tiles, buttons and forecast are all below the screen.

**2. If the browser restarts its graphics, the town vanishes, and the pools and thin film stay invisible.**

- Input: have Driftmere in progress, with the canvas drawn by the GPU, and restart the GPU process, as a driver's reset does. I ran Chromium with `--ignore-gpu-blocklist --enable-gpu --use-angle=swiftshader --enable-unsafe-swiftshader --enable-gpu-rasterization`, and sent DevTools' `Browser.crashGpuProcess`. The canvas got `contextlost` and then `contextrestored`.
- Right answer: the same picture comes back, since the page is still running and the ground is what a player chooses by.
- What it did: the bubble, its ground, the ice, the sprites and the tray's pictures went. Only the wishes' marks and the dots for open cells were left, and it was still blank 20 seconds later. The next move brought back the ice and the dust, but no pool or thin spot, so those cells looked clear. Undo and resizing didn't bring them back. A reload did.

**3. If the page opens with the bubble exactly 300 pixels wide, only its top half is drawn, and clicks land on other cells.**

- Input: with Driftmere in progress, open the page in a desktop window of 643 by 500, at a pixel ratio of 1 and with a 15-pixel scroll bar. Click where (1, -3) is drawn. 900 by 308 and 315 by 700 are drawn the same way.
- Right answer: a whole, round bubble, as at 644 by 500, and a street at (1, -3), for 186 sprites.
- What it did: it drew the northern half, stretched to twice its height, with the first crystal on the bottom edge. The click put a street at (1, 5), for 202 sprites. A reload doesn't help, but resizing the window does.

### For the owner to decide

1. **Undo moves out from under the mouse in a full town.** With Sleethollow in progress at 1280 by 800, click Undo several times without moving. The first click works, the buttons drop by 23 pixels, and the other clicks miss. They drop by 42 at 1366 by 650. Should they stay put?
2. **One wrong character can turn the town in progress into a finished one.** Change `"building":` to `"building";` in the save. Driftmere, with 15 tiles left, is then in the album, where it can't be built on. The page only says "Part of the save couldn't be read". Should it say where the town went?
3. **A finished town's page has no way to today's bubble.** Someone who came by a friend's link, or left yesterday's town open, has to start another bubble and pop it, or edit the address. Should that page offer it?
4. **Different towns can share a name.** There are 143 names, and the pieces play no part in them. `x7ycllslkz`, `x7ycllflkz` and `x7yclltlkz` are all "Flurryfell". The town to beat, the verdict and the picture's file all go by name. Is that close enough?
5. **The arrows stop aiming after a click on a tile or a button,** until the bubble has the focus again. The keys 1 to 4 and Ctrl+Z still work, and the help just says "The arrows aim". Should they aim from anywhere?
6. **In a light high-contrast theme, the tile in hand can hardly be read,** as its name is white on pale blue. The legend's swatches vanish too. Should the page support such themes?
