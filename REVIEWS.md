# Reviews

## 2027-01-09, at 6ee5b5f

I found one small bug on the page, and none in the rules. Towns are given by their links' codes. Driftmere is `x7ycllslksljslislhslgslfsmfflesmesmdtldz`, and Sleethollow is `7-cllslksljslislhflgslfslesldslctmbskgtkcskismhsjjfjhsjitlbsmffnfsngfkefmdfkktmcfne`.

### What I tried

All of it was on the built page, in Chromium, with touch and the pen emulated.

- 129 random games on 12 bubbles, against a model that I wrote from README.md's rules. They had about 1,200 placements, 1,300 lifts, 1,300 refused lifts and 550 Undos and Redos. The forecasts' figures, the sprites, tiles, wishes and saves, and each link's percentage and number of flaws all matched.
- Lifts with two tabs, a reload and full storage. Double clicks on Melt and Finish, Enter held on Finish and Pop, and seven melts in a row.
- Cut, odd and very long links, damaged saves, and the longest lift forecasts that I could find, on four phone screens.
- Albums of 365 and 1,500 towns, which open in about 2 and 6 seconds.

### Bugs

**1. After a look at another town, a finger's first tap lifts or places.**

- Input: on a touch screen at 360 by 740 or 667 by 375, have Driftmere in progress and Sleethollow in the album. Tap (7, -7) once. Open Sleethollow from the album, and tap "Back to my town". Tap Lift, and tap (7, -7) once.
- Right answer: the tap only aims, and the town still has 180 sprites. README.md says "A finger has to aim afresh once Lift goes on or off", and the ticket's case 7 says that one tap lifts nothing. That's what happens without the visit.
- What it did: it lifted the garden, leaving 160 sprites. Undo puts it back.
- It happens the other way too. With Lift on, tap (1, -3), make the same visit, turn Lift off and tap (1, -3) once. That spends a street, for 186 sprites.

### For the owner to decide

README.md gives the first five as choices or limits. I tried each.

1. **One wrong letter in a save can lose the album, with no notice.** With `"album"` changed to `"albun"`, the page opens as usual, and the next move saves an empty album. The old text survives under `frost-town.replaced`, which the page never mentions. A misspelt `building` or `moves` loses the town in progress in the same way. Should these count as damage?
2. **A saved town with a refused move is cut short, with no notice.** Change the first `"r":-3` to `"r":-9`. Driftmere in progress opens with 29 sprites, and the next move saves over the rest, with no copy kept. Sleethollow in the album becomes "Glimmercombe", with 29 sprites, and opening it gives the broken-link warning. Should this count as damage too?
3. **A lift can thaw whole arms, or settle a wish.** The ticket says "My other tiles stay where they are", and that a wish which the lifted tile lost "is open again". The forecast warns of both of these. Is that enough?
   - In `x7ycllflksnjfmnsmisiptkjsjptpgflpsgqtflsmfslfselsdttcuskcskdsucfvlsdkscksejfsnfvdfjez`, lifting (0, 6) would take 2 copies and thaw 22 others. The most that I saw thaw was 68.
   - In `7-cllslksljslislhslgflfsmfslf`, lifting the garden at (0, -6) would turn the lost bridge into a granted one, as a later street spreads into its cell.
4. **About half of my random lifts were refused,** because a later tile needed the lifted one on its turn. That holds even if newer ice supports that tile now, as with (0, -2) in `7-cllslksljslismjsmi`. It can stop a garden being moved, which is what Lift was asked for, as with (0, -2) in `7-cllslkfljsli`.
5. **An old link that's cut short opens another town, with no warning.** Sleethollow without its last 24 letters is "Silverhaven", with 480 sprites. An earlier ticket accepted this.
6. **A stylus gets no first tap to aim.** One touch of a pen places or lifts, as a mouse's click does. So a pen that can't hover never shows the forecast first.
7. **Pop doesn't ask once a town is undone to its crystal.** Undo Driftmere 11 times, and press "Pop the bubble". The 11 tiles that Redo could have put back are lost, with no question.
