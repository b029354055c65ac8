# Reviews

## 2027-01-08, at 2a77ddc

All of this was done on the built page, in Chromium. Positions are inches from a wall's left end.

### Bugs

**1. A sink beside the right corner gets no cutout on the order.**

- *Input:* Kitchen, Start with an empty room, Right L. Add a door base (B18) and put it at 99 on the back wall. Show the right wall, add a sink base (SB33) and put it at 25¼. Under Style, choose Edge pulls.
- *Right answer:* the right wall's top is "Countertop, 1 sink cutout", since the sink is under it. The mirror image says so: a Left L, with the B18 at 27 and the SB33 at 49¾ on the left wall.
- *What it did:* both tops are just "Countertop", and the CSV has no cutout either. There's no collision or warning, so the shop would cut a top with no hole for the sink. It also happens at 25⅜, and at 24, where a click puts the sink. At 25½ the cutout is there.

**2. Changing one corner cabinet can take both off the order, without a word.**

- *Input:* a U with a back wall of 84", a blind base cabinet in the left corner and a base lazy Susan in the right. With the Cabinets tab showing, click the lazy Susan on the plan. In the panel that opens, choose Blind cabinet.
- *Right answer:* two blind cabinets need 90", so the page should say that they don't fit. It does when the same choice is made under Measure, and README.md says that it tells you when a wall is too short for its pieces.
- *What it did:* the panel closed, and both corner cabinets left the plan and the order, even the left one, which wasn't touched. There was no message there or on the order sheet. The reason shows only if you open Measure.

### For the owner to decide

1. **Should a zoomed drawing print whole?** On the sample's order sheet, press Zoom in once on the plan of the base row, and print. Only the middle of the plan is printed, with none of its dimensions. The wall views do the same, and a phone needs the zoom to read them.
2. **Is the joint between two walls' tops a seam?** It's always 25½" from the corner, and "no seam at or over a sink base" doesn't cover it. In bug 1's kitchen and its mirror image, it's ¼" over the sink base with no warning, and it can be 1½" over.
3. **May a filler be cut wider than its strip?** On a wall of 129", with DB30 at 3, 33, 63 and 93, the sheet says to cut 153 mm from a 6" strip, which is 152.4. README.md allows it. It happened in 8 of 300 generated kitchens.
4. **Should the figures that are rounded the other way be spread along a wall?** Ten DB24 on a wall of 240" read 609 four times and then 610 six times. Someone who adds those up marks the fourth joint at 2436 mm, where it's really at 2438.4.
5. **Are smaller figures on a phone acceptable in a very large room?** The ticket asks for them to stay as easy to read. In a U of 480" walls, 390 pixels wide, the plans' figures in millimeters were 7% smaller with 24" cabinets and 4½" fillers, and 21% smaller with 9" cabinets and 1" fillers. None shrank by over 3% in the generated kitchens, whose walls were up to 260".
6. **Should a filler beside a range get a top?** On a wall of 98", with DB30 at 0, SB30 at 30 and RG30 at 60, there's an 8" filler between the range and the wall. No top is ordered for it, and README.md doesn't say so.

### Tried, with nothing else found

- 300 generated kitchens of every shape, in both units at a phone's width. Each figure was held against its length in inches, each row against its wall, and the tables against the CSV and the placed pieces. No figures overlapped or were cut off.
- The same kitchens against their mirror images. Besides bug 1, they differed only in which piece is named for a hit on a filler or a top, and in the order of two names.
- 2,700 random drags, additions, measurements, fixes and undos, with reloads. Each of 242 fixes cleared its collision, brought no other, and left the sinks alone.
- Odd ways to type a length, leaving a field half typed, two tabs, full storage, an empty file, one cut short, opening one twice and undoing that, and printing to a PDF.
- The largest room, full of 9" cabinets, takes 2 seconds an edit. With 100 to 200 collisions, an edit takes 15 to 25. Ordinary kitchens took at most 1½.

## 2027-01-08, at 3963313

A second look, at what the review above didn't try. The code hasn't changed since, so its two bugs still stand. All of this was on the built page, in Chromium, but for the count of missed fixes. These three bugs are all smaller than those two.

### Bugs

**1. A tall filler can wall over a narrow window, with no warning.**

- *Input:* Kitchen, Start with an empty room, One wall. Add a window, make it 8" wide, and put it at 0. Under Cabinets, click Pantry, which lands at 8.
- *Right answer:* the gap stays open, since README.md says that one beside a window does. At the least there should be a warning, as there is for a cabinet or a top that covers a window.
- *What it did:* it ordered a filler of 8 × 79½", which hides the whole window on the wall view. There's no warning in the door check or on the sheet. The window has to fit in a gap of under 9", and the page takes them down to 6".

**2. The door check gives a 9" base cabinet a shorter handle than the one that's ordered.**

- *Input:* a Left L with a left wall of 120", and Chunky bars. Put a DB24 at 69½ on the left wall, and a B9 at 44½ on the back.
- *Right answer:* a collision. The sheet orders bars of 7 × 2" for the B9, so the one on its drawer starts at 45½, and the DB24's top drawer comes out to 45¾. A B12 at 43 has its bar in just that place, and gets "It slides 20¾" of 21", into the handle."
- *What it did:* "No collisions", and "Every door and drawer opens all the way." It's out by only ¼".

**3. A field goes on giving a limit that's no longer true.**

- *Input:* in an empty room, add a window to the back wall. To enter one that's 24" wide at 114, fill in the fields in order: 114 under From left, Tab, 24 under Width, Tab.
- *Right answer:* once the width is 24, From left can be up to 120, so its message should go, or say that.
- *What it did:* From left went back to 54, and still said "Use 0" to 108"." That tells you that the window can't go where it is, though typing 114 again is accepted.

### For the owner to decide

1. **Should Ctrl+Z in a length field undo the measurement?** On the opening sample, type 125 for the back wall and press Enter. The page says "Took out 2 pieces that no longer fit. You can undo this." Ctrl+Z then puts 152 back in the field, but not the pieces. Tab leaves a wall of 152" with no dishwasher or DB18. Pressing the Undo button twice brings them back.
2. **Should a sliver be ordered as a countertop of its own?** In a Left L with a left wall of 120", put a DB24 at 40 and an RG30 at 64 on the left wall, and a B24 at 30 on the back. The sheet lists a "Countertop" of ½ × 25½", between the range and the back wall's top. A 3" filler there gives one of 1½".
3. **Should the page ask about an end wall that a door might reach?** In a Right L with a back wall of 60" and a right wall of 120", put a REF33, hinged right, at 60 on the right wall. It says that every door opens all the way. Measure the wall at the back wall's left end as 120", and the door stops at 61°. README.md gives the 34" that's assumed, but the door check doesn't mention it.
4. **Should the page say that Undo keeps only 200 steps?** "Replace your kitchen?" says that Undo can bring it back while the page stays open. Each press of an arrow key is a step, and after 200 of them the replaced kitchen couldn't be got back. README.md doesn't give the limit either.
5. **Should a gap between two appliances be a filler?** On a wall of 120", with an RG30 at 24 and a REF36 at 60, the sheet orders a filler of 6 × 31½" and 6" of toe kick between them, with no cabinet to fix either to.
6. **May the selected piece's panel cover the catalog on a phone?** At 390 by 844, tapping a cabinet adds it and opens its panel over the catalog, so a second tap lands on the panel.

### Tried, with nothing else found

- Dragging by touch, from the catalog and between walls, with a cancel, a swipe and a hold with no drag. Escape, Delete, Undo, an arrow, a swap and Help in the middle of a drag with the mouse.
- Dropping at windows and doorways, under wall cabinets and on full rows. Shortcuts with a dialog or the menu open, and after the focused button has gone.
- 17 files: with a byte-order mark, in UTF-16, doubled, nested, 20 MB of noise, and edited to have overlaps, a missing row, wrong bounds or odd numbers. Each was opened or refused as it should be. Choosing Keep it, opening the same file again, and undoing that.
- Going Back to the page, and waking a frozen tab, after another tab had changed the kitchen. Both showed the change.
- Sorting every table, and then changing the units. Printing the tables of 56 cabinets on A4, and the sample from a phone.
- About 30 kitchens made by hand, with appliances, windows and doorways at corners and end walls.
- Missed fixes, in a test that isn't committed. Of 1,058 collisions in 250 crowded kitchens, 711 had no proposal. For 29 of those, sliding one of the two pieces by under 9" passed the checks in `fix`. README.md says that the search can miss one.
