# Reviews

## 2027-01-08, after locked gates (71209f8)

Points are in meters, east and then south. Everything here was seen in the built page, in Chromium.

### Bugs, worst first

**1. Looking at the last plan and pressing Undo loses it for good.**

- Input: name the sample "Smith". Choose *Start an empty map*, name that "Jones", and draw a track. Choose *Reopen the last plan*, which shows Smith and says "Undo brings back your last plan". Press Undo, to get back to Jones. Reload, and choose *Reopen the last plan*.
- Right answer: Smith opens. README.md says that the browser keeps two plans, and she has only ever had these two.
- What it did: it said "That plan is already open." From the Undo on, both of the browser's plans are Jones, and Smith is nowhere in storage. Only Redo still has it, until a reload or the next edit. Nothing warns her.

**2. Where both ways along a track set off on the same bearing, the directions don't say which to take.**

- Input: one gravel track, "Loop", through (600, 150), (20, 300) and (600, 450), with "Gate" at (20, 300), and no blocks. Put 2 pallets at (396, 185). Then put them at (404, 384) instead.
- Right answer: different directions, since the drops are 200 m apart, on different arms. README.md has the driver set off on the bearing and follow the track, so that has to lead to one place.
- What it did: both read "In at Gate → Loop 392 m east", "No block, on the left", and have the same way out. A driver who takes the wrong arm finds that all of it fits. Only Fig. 1 tells them apart. A loop that's drawn from a gate and back to it also has "east" for both arms.

**3. On a nearly empty plate, a track's name is printed through a locked gate's label.**

- Input: gravel "Long Road" from "West gate" at (0, 300) to (800, 300), gravel "Track 2" from (400, 300) to "Side gate" at (400, 240), and 3 pallets at (200, 284). Lock Side gate, and open either sheet.
- Right answer: all of "Side gate · locked" can be read, as the ticket says. README.md only excuses a crowded plate.
- What it did: "Track 2" runs across the label, and blots out the start of "gate". A track's name overlapped such a label on 10 of 150 random plans, and none of the 10 had over four drops.

**4. After scrolling, a click sets the pallet down where the pointer used to be.**

- Input: on the sample, press *Zoom in* twice and choose *Pallet*. Point at (380, 284). Scroll the map 300 pixels sideways, as two fingers on a trackpad do, so that the pointer is over (455, 284). Click without moving it.
- Right answer: a pallet by (455, 284), where she clicked.
- What it did: it set one down at (380, 282), 75 m away, where the preview had stayed too. Scrolling the page in a window 880 pixels wide does the same.

**5. A pallet that's let go right on a drop at the outside of a bend doesn't stack.**

- Input: gravel through (0, 300), (400, 300) and (400, 100), a gate at (0, 300), and a block from (420, 220) to (600, 400) with an order of 4. *Fill the orders for me* puts a pallet at (416, 300). Drag another from the truck onto it, or click it with the *Pallet* tool.
- Right answer: one drop of 2. README.md and the tool's hint both say that this stacks them.
- What it did: it made a second drop at (400, 316), 23 m away. On 50 random plans that the page had filled, 7 drops wouldn't stack.

**6. An unlocked gate's name is cut off at the plate's edge.** The last closing note mentions this, but README.md doesn't.

- Input: a track from "North Canal Road gate" at (0, 300) to "Old Packing Shed gate" at (900, 300), and a drop beside it.
- Right answer: both names whole, since the directions send the driver to a gate by its name.
- What it did: Fig. 1 says "h Canal Road gate" and "Old Packing Shed".

### For the owner to decide

These are gaps that README.md names, and that could hurt a user.

- **Should two gates, or two tracks, be allowed the same name?** Rename the sample's West gate "Mill gate", and lock it. The route keeps to the unlocked one, but the sheet says just "In at Mill gate", so the driver has to check Fig. 1. Likewise, where a dirt "Lane" forks from a gravel "Lane", a wet pickup says "Lane 627 m east", with no word of the fork.
- **Should a lock that strands pallets say so?** Make the sample's Mill Lane dirt, and lock West gate. What rain would strand goes from 11 pallets to all 17, with no notice. The rain report and the pickup sheet do show it, if the rain is on. This goes with README.md's open question.
- **Should the page warn before it lets the older of its two plans go?** With Smith set aside and Jones open, *Open the sample orchard* discards Smith. Undo brings back Jones, but Smith is then gone from storage.

### What else was tried, with no bug found

- The proved rules, against a separate model, on 150 random orchards with locks: which drops are allowed, coverage, what's stranded, the pickup's balance and trips, and no locked gate or wet dirt in the directions.
- About 1,000 random clicks, drags and keys. Nothing panicked, and the driver's sheet was the same after a reload.
- Locking the last gate, two tabs editing at once, full storage, numbers that are out of range or left half entered, and names of Unicode spaces, markup and emoji.
- Files that are empty, cut short, start with a byte order mark, have too many pallets, or have every gate locked.
- Printing to PDF, from the map and with 121 stops. Filling 200 pallets over the whole map at a range of 30 m took 5 s, and the rain and each sheet then took under half a second.

## 2027-01-08, a second look (eb157e6)

The code is the same as above, so bugs 1 to 6 stand, and these are numbered on from them. Everything here was seen in the built page, in Chromium. Touch was emulated, at 390 by 800 pixels.

### Bugs, worst first

**7. Pinching to zoom moves a drop, or draws on the map.**

- Input: on the sample, with *Select*, put one finger on the drop at (500, 285), and then a second 50 pixels to its left. Spread them, the first by 24 pixels and the second by 60, and let go.
- Right answer: the map zooms, as it does when the same tool's pinch starts among the trees, and the plan is unchanged. At this size the map needs zooming to be read, and a finger within 30 m of a drop takes hold of it.
- What it did: it didn't zoom. It moved both pallets 60 m, to (560, 291), and saved that, with no notice. With *Block* or *Gravel track*, a pinch around (450, 200) added a block or a track, and the track sent 2 pallets back to the truck.

**8. *Move* in the rain report sets a drop down on top of another stranded one.**

- Input: on the sample, click (315, 276) with the *Pallet* tool, which sets one down at (314, 276). Switch on the rain, and press *Move* for B.
- Right answer: B goes to a spot with no drop within 20 m, or joins a drop that the truck can reach. README.md says so under "Proved", and that every drop shows its number of pallets.
- What it did: B went to (320, 283), 9 m from the stranded pallet, and hid its number. With the rain off, the two look like one drop of 2, though there are 3 pallets, and rain would strand one.

**9. Along a row of drops, callouts seem to point at the wrong ones.**

- Input: gravel from a gate at (0, 300) to (800, 300), and eight pallets, 25 m apart, from (100, 284) to (275, 284). Open the driver's sheet.
- Right answer: each leader plainly ends at its own drop. The rest of the plate is empty.
- What it did: the leader from balloon 6 meets the top of drop 7 and breaks off there, leaving a stub beside drop 6. The one from 7 does the same at drop 8, and runs through balloon 6. With 22 drops in the row, the printed balloons read 1, 2, 3, 4, 8, 5, 7, 9 from the left, above the road. The directions are right.

**10. Names in a right-to-left script scramble the directions.**

- Input: gravel "דרך הפרדס" from "שער מערב" at (0, 300) to (800, 300), gravel "שביל הבאר" from (400, 300) to (400, 50), and a drop at (384, 100). Open the driver's sheet.
- Right answer: from left to right, "In at GATE → ROAD 400 m east → SPUR 200 m north", with those names.
- What it did: it shows "In at 400 ROAD → GATE m east → 200 SPUR m north". The arrow leads from the road to the gate, and each distance is parted from its unit.

**11. A narrow block's label hides the route, or is cut off.**

- Input: gravel from a gate at (0, 300) to (800, 300), a spur from (600, 300) to (600, 50), and a drop at (584, 80). Add "Golden Delicious" from (610, 60) to (680, 280), and "Granny Smith" from (0, 320) to (60, 560). Open the driver's sheet.
- Right answer: the route and both names can be seen, since the driver finds a stop by them. README.md only excuses a track's name, on a crowded plate.
- What it did: the first label blanks out the last 36 m or so of the drive to stop 1, with half its arrowhead. The second reads "anny Smith". Likewise a house at (20, 590) has no name or buffer size on the plate. These may go with bug 6.

### For the owner to decide

- **Should tracks that are drawn touching always join?** They join within 6 m, as README.md says, but they're drawn nearly 14 m wide, and the tool's hint says "Tracks join where they touch". Take a road from a gate at (0, 300) to (800, 300), a spur north from (400, 300), and 2 pallets at (416, 100). Drag the road's far end to (800, 316). The spur still visibly overlaps it, but is marked "no gate", and the pallets go back on the truck, with a notice.
- **Is a round that's a fifth too long short enough?** README.md allows one that isn't the shortest. The worst of 120 random plans on the sample's tracks had drops at (48, 312), (200, 331), (301, 439), (326, 514), (425, 281), (546, 290) and (674, 275). It passes Sump Track and comes back for it, in 1,752 m where 1,439 would do.
- **Should Delete and Backspace work while the *Plan* menu is open?** They delete the selected piece behind it, though `R` does nothing there. Undo is the only way back.

### What else was tried, with no bug found

- Typing an order, a buffer or a load, and then at once clicking or dragging something else, including a drop that the new buffer removes. Double clicks on tools and buttons, keys behind a dialog, and a name typed through an input method.
- Drawing a track and a gate and placing a pallet by the keys alone. Placing, drawing and locking by touch.
- Going back to the page after another tab has changed the plan, storage that's blocked (the page says so), and opening the same saved file twice.
- A track that's dragged down to a point, and saved tracks and blocks with one point or none.
- Printing in dark mode, and with a notice showing.
- 41 tracks, 12 blocks, 200 pallets at 165 drops, and a pickup of 200 trips. Each step took under a second, and no row was missing.
