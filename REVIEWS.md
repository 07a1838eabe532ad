# Reviews

## 2027-01-08, of beca90d

I played the built page in Chromium, and compared it with a separate model of the judge, the mirror and Am I warm?. That covered all 48 answers through every nudge and Start over, about 4,200 random steps in two tabs by mouse, touch and keys, and six wild searches. I also tried a frozen tab, a busy tab, the Back button, full and damaged storage, keys behind dialogs, and ten screen sizes. No verdict, shading, mark, reply or nudge was wrong.

### Bugs, worst first

1. **Moths are lost although storage has room again, if another tab found one meanwhile.**
   - Input: open Eye in one tab and Noon in another. Move a piece in Eye, and fill the site's local storage to within 15 characters. Find the Amber Plume in Eye, and then free the storage. Find a moth in Noon. In Eye, press Start over, find the Azure Plume, press Start over again, and reload.
   - Right: Eye has 2 of 3 answers found. README.md says that Start over loses no moth, that a moth's save is tried again at each move, and that it's lost only if there's never room. The second moth was found with plenty of room.
   - Seen: 2 of 3 before the reload, and 0 of 3 after it. The notice "Your changes couldn't be saved on this device" stays up until the reload. Without the find in Noon, both moths are kept.
2. **Undoing a pin can leave the mirror in the wrong state.**
   - Input: on a first visit to Eye, press Pin line, Pin line, Undo, Undo.
   - Right: no line shows, since README.md says that "undoing a pin leaves the mirror as it was before".
   - Seen: the free line shows, with five shaded squares. It also goes wrong the other way. After Mirror line, Pin line, Mirror line, Undo, Undo, the line is hidden, though it showed before the pin. So it is with Start over in place of the second Mirror line.
3. **Start over can make an Undo step that changes nothing.**
   - Input: in Solos, select Mint and press R, R, Down, Right, so that it covers its first squares again. Reload, and press Mirror line and then Start over.
   - Right: Undo stays disabled. README.md says that such a piece counts as unmoved, and that Start over is an Undo step only if it moves a piece or frees a pinned line.
   - Seen: Undo is enabled, and leaves every piece on the same squares.

### For the owner to decide

- **Should the tools show beside the board on a phone that's held sideways?** At 844 by 390 and at 667 by 375, none is on the first screen, so each Flip means scrolling away from the board. At 375 by 553 the second row, with Start over, is off the screen. 360 by 640 fits.
- **Should a nudge cost the star of a moth that it nearly gives away?** Nudge Eye three times, flip Gold onto E6 F6 G6 H6 F7, and put Mint on H7 I7 J7 K7 H8. That's the Azure Plume, with a star, on the nudge's own Coral and line. README.md allows it.
- **Should Am I warm? say when the rest won't fit on the board?** In Eye, Coral on I2 J2 J3 K3 L3 and Gold on J1 K1 L1 M1 L2 are warm, but Mint would have to lie past the right edge. The player has paid the puzzle's stars, and isn't told to move the pair.
- **Should a star outlast full storage?** Find a moth unaided while storage is full, and reload before there's room. The moth comes back from the board without its star, and making it again earns none.
- **Should one damaged scorecard cost every puzzle's stars?** With `restarts` edited to -1 in Noon's card, Eye's star was gone, and there was no notice.
- **Should Undo outlast a look at another puzzle?** After Start over, Later puzzle and Earlier puzzle, the cleared attempt can't be brought back.
