# Reviews

## 2027-01-08, of beca90d

I played the built page in Chromium, and compared it with a separate model of the judge, the mirror and Am I warm?. That covered all 48 answers through every nudge and Start over, about 4,200 random steps in two tabs by mouse, touch and keys, and six wild searches. I also tried a frozen tab, a busy tab, the Back button, full and damaged storage, keys behind dialogs, and ten screen sizes. No verdict, shading, mark, reply or nudge was wrong.

### Bugs, worst first

1. **Moths are lost although storage has room again, if another tab found one meanwhile.**
   - Input: open Eye in one tab and Noon in another. Move a piece in Eye, and fill the site's local storage to within 15 characters. Find the Amber Plume in Eye, and then free the storage. Find a moth in Noon. In Eye, press Start over, find the Azure Plume, press Start over again, and reload.
   - Right: Eye has 2 of 3 answers found. README.md says that Start over loses no moth, that a moth's save is tried again at each move, and that it's lost only if there's never room. The second moth was found with plenty of room.
   - Seen: 2 of 3 before the reload, and 0 of 3 after it. The notice "Your changes couldn't be saved on this device" stays up until the reload. Without the find in Noon, both moths are kept.
2. **Undoing a pin can leave the mirror in the wrong state.**
   - Input: on a first visit to Eye, press Pin line, Pin line, Undo, Undo.
   - Right: no line shows, since README.md says that "undoing a pin leaves the mirror as it was before".
   - Seen: the free line shows, with five shaded squares. It also goes wrong the other way. After Mirror line, Pin line, Mirror line, Undo, Undo, the line is hidden, though it showed before the pin. So it is with Start over in place of the second Mirror line.
3. **Start over can make an Undo step that changes nothing.**
   - Input: in Solos, select Mint and press R, R, Down, Right, so that it covers its first squares again. Reload, and press Mirror line and then Start over.
   - Right: Undo stays disabled. README.md says that such a piece counts as unmoved, and that Start over is an Undo step only if it moves a piece or frees a pinned line.
   - Seen: Undo is enabled, and leaves every piece on the same squares.

### For the owner to decide

- **Should the tools show beside the board on a phone that's held sideways?** At 844 by 390 and at 667 by 375, none is on the first screen, so each Flip means scrolling away from the board. At 375 by 553 the second row, with Start over, is off the screen. 360 by 640 fits.
- **Should a nudge cost the star of a moth that it nearly gives away?** Nudge Eye three times, flip Gold onto E6 F6 G6 H6 F7, and put Mint on H7 I7 J7 K7 H8. That's the Azure Plume, with a star, on the nudge's own Coral and line. README.md allows it.
- **Should Am I warm? say when the rest won't fit on the board?** In Eye, Coral on I2 J2 J3 K3 L3 and Gold on J1 K1 L1 M1 L2 are warm, but Mint would have to lie past the right edge. The player has paid the puzzle's stars, and isn't told to move the pair.
- **Should a star outlast full storage?** Find a moth unaided while storage is full, and reload before there's room. The moth comes back from the board without its star, and making it again earns none.
- **Should one damaged scorecard cost every puzzle's stars?** With `restarts` edited to -1 in Noon's card, Eye's star was gone, and there was no notice.
- **Should Undo outlast a look at another puzzle?** After Start over, Later puzzle and Earlier puzzle, the cleared attempt can't be brought back.

## 2027-01-08, second look, of 9d99820

The code is the same as above, so those three bugs are still open. I played the built page in headless Chromium, where that review didn't look:

- I ran 80 wild searches, 20 of them for four pieces, and nudged and finished each puzzle. A separate brute force gave the same number of answers for all 80, and for the catalog's 24.
- I compared the pieces as they're drawn with the squares that are judged, after 288 random runs of turns, flips, nudges and Undo. I also filled the cabinet, and looked at its 48 moths.
- I tried saves from two earlier versions, blocked storage, a killed browser, a minimized window, and 80 wild puzzles on a slowed processor.
- I tried keys during a search, double clicks through the cabinet, changing puzzles with a finger on a piece, large text and high contrast.

No answer, count or drawing of a piece was wrong.

### Bugs, worst first

1. **A wild puzzle that's found while storage is full is lost, with the moths that are found in it once there's room.** This needs no second tab.
   - Input: fill the site's local storage, and press Cabinet and Search for three pieces. When Wild 1 opens, free the storage. Find its answers, and reload.
   - Right: Wild 1 is still there, with its moths and stars. They were found with plenty of room, and README.md has a moth last only for the visit "if there's never room".
   - Seen: Wild 1 had 1 of 1 answer found and a star, and the cabinet said 1/49. After the reload, Rotator is open, the cabinet says 0/48, and there's no wild puzzle. The search is random, so the player can't ask for it again. The notice "Your changes couldn't be saved on this device" stays up until the reload. If a second search is made before the reload, everything is kept.
2. **A right click that completes an answer also calls up the browser's menu, over the moth.**
   - Input: in Eye, put Gold on E6 F6 G6 H6 G7, Mint on H7 I7 J7 K7 H8, and Coral on E7 F7 C8 D8 E8. Right-click E8.
   - Right: Coral flips and the Amber Plume hatches, with no menu. README.md makes a right click a flip, and the board keeps the menu away for other flips.
   - Seen: the moth hatches, but that click's `contextmenu` event isn't canceled, as it is for a flip that makes no answer. I saw this in the event, since headless Chromium draws no menu.
3. **A newly pinned line can turn about a place where another puzzle's line was held.**
   - Input: on a first visit to Eye, press Pin line, and tap the line's top head. Go on to Kayak, and press Pin line and Turn right.
   - Right: the line runs from A14 to N1, as it does without the tap in Eye. README.md says that a line turns "about the place where it was last held, or else about its middle", and this one was never held.
   - Seen: it swings about its top end, and runs from A7 to G1. So it does in Eye itself after Start over, Pin line and R.

### For the owner to decide

- **Should a moth outlast a browser that crashes or is killed?** I pinned the line in Eye, waited 8 seconds, found the Amber Plume, and killed Chromium 10, 20 or 40 seconds later. Each time the moth and its star were gone, with no notice. They were kept after 75 seconds, and after an ordinary quit.
- **Should one shape count as two moths, if two puzzles can make it?** No shape is in the catalog twice, but ten shapes turned up twice among 60 wild sets of three. The same Azure Gem was "A new discovery!" in two of them, earned a star in each, and counted twice in the cabinet.
- **Should a search keep going while the page is hidden?** A search for four pieces took 2 to 26 seconds in view. With the window minimized, two searches had only reached sets 2 and 3 after 150 seconds.
- **Should a finished answer be shaded against a pinned line?** Nudge Eye twice, find its diagonal answer, and put that back on the board from its frame. The words are "Both sides are twins!" and then "7 shaded squares lack a twin." README.md allows it.
- **Should holding N down give every step?** The key repeats, so one long press goes from step 1 to the last, which can't be unseen.
- **Should a tap on a phone be allowed more wobble?** On a screen 390 wide, a tap that strays 6 pixels doesn't turn the piece, and does nothing else.
- **Should a reload keep its own tab's puzzle?** With Noon in one tab, move a piece in Eye in another, and reload the first. It opens Eye. Nothing is lost.
- **Should the page suit large text and high contrast?** With the browser's text at 24 pixels on a screen 390 wide, the tools' labels run into each other. With light forced colors, the grid and the dashed marks are nearly invisible.

## Since these reviews

The owner's ticket of 2027-01-08 had four of the six bugs fixed, and the loss in a killed browser. The third bug of each review stays, and README.md describes both. The other questions are settled as things stand.
