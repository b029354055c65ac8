# Reviews

## 2027-01-08, at 2a77ddc

All of this was done on the built page, in Chromium. Positions are inches from a wall's left end.

### Bugs

**1. A sink beside the right corner gets no cutout on the order.**

- *Input:* Kitchen, Start with an empty room, Right L. Add a door base (B18) and put it at 99 on the back wall. Show the right wall, add a sink base (SB33) and put it at 25¼. Under Style, choose Edge pulls.
- *Right answer:* the right wall's top is "Countertop, 1 sink cutout", since the sink is under it. The mirror image says so: a Left L, with the B18 at 27 and the SB33 at 49¾ on the left wall.
- *What it did:* both tops are just "Countertop", and the CSV has no cutout either. There's no collision or warning, so the shop would cut a top with no hole for the sink. It also happens at 25⅜, and at 24, where a click puts the sink. At 25½ the cutout is there.

**2. Changing one corner cabinet can take both off the order, without a word.**

- *Input:* a U with a back wall of 84", a blind base cabinet in the left corner and a base lazy Susan in the right. With the Cabinets tab showing, click the lazy Susan on the plan. In the panel that opens, choose Blind cabinet.
- *Right answer:* two blind cabinets need 90", so the page should say that they don't fit. It does when the same choice is made under Measure, and README.md says that it tells you when a wall is too short for its pieces.
- *What it did:* the panel closed, and both corner cabinets left the plan and the order, even the left one, which wasn't touched. There was no message there or on the order sheet. The reason shows only if you open Measure.

### For the owner to decide

1. **Should a zoomed drawing print whole?** On the sample's order sheet, press Zoom in once on the plan of the base row, and print. Only the middle of the plan is printed, with none of its dimensions. The wall views do the same, and a phone needs the zoom to read them.
2. **Is the joint between two walls' tops a seam?** It's always 25½" from the corner, and "no seam at or over a sink base" doesn't cover it. In bug 1's kitchen and its mirror image, it's ¼" over the sink base with no warning, and it can be 1½" over.
3. **May a filler be cut wider than its strip?** On a wall of 129", with DB30 at 3, 33, 63 and 93, the sheet says to cut 153 mm from a 6" strip, which is 152.4. README.md allows it. It happened in 8 of 300 generated kitchens.
4. **Should the figures that are rounded the other way be spread along a wall?** Ten DB24 on a wall of 240" read 609 four times and then 610 six times. Someone who adds those up marks the fourth joint at 2436 mm, where it's really at 2438.4.
5. **Are smaller figures on a phone acceptable in a very large room?** The ticket asks for them to stay as easy to read. In a U of 480" walls, 390 pixels wide, the plans' figures in millimeters were 7% smaller with 24" cabinets and 4½" fillers, and 21% smaller with 9" cabinets and 1" fillers. None shrank by over 3% in the generated kitchens, whose walls were up to 260".
6. **Should a filler beside a range get a top?** On a wall of 98", with DB30 at 0, SB30 at 30 and RG30 at 60, there's an 8" filler between the range and the wall. No top is ordered for it, and README.md doesn't say so.

### Tried, with nothing else found

- 300 generated kitchens of every shape, in both units at a phone's width. Each figure was held against its length in inches, each row against its wall, and the tables against the CSV and the placed pieces. No figures overlapped or were cut off.
- The same kitchens against their mirror images. Besides bug 1, they differed only in which piece is named for a hit on a filler or a top, and in the order of two names.
- 2,700 random drags, additions, measurements, fixes and undos, with reloads. Each of 242 fixes cleared its collision, brought no other, and left the sinks alone.
- Odd ways to type a length, leaving a field half typed, two tabs, full storage, an empty file, one cut short, opening one twice and undoing that, and printing to a PDF.
- The largest room, full of 9" cabinets, takes 2 seconds an edit. With 100 to 200 collisions, an edit takes 15 to 25. Ordinary kitchens took at most 1½.
