# Reviews

## 2027-01-08, after locked gates (71209f8)

Points are in meters, east and then south. Everything here was seen in the built page, in Chromium.

### Bugs, worst first

**1. Looking at the last plan and pressing Undo loses it for good.**

- Input: name the sample "Smith". Choose *Start an empty map*, name that "Jones", and draw a track. Choose *Reopen the last plan*, which shows Smith and says "Undo brings back your last plan". Press Undo, to get back to Jones. Reload, and choose *Reopen the last plan*.
- Right answer: Smith opens. README.md says that the browser keeps two plans, and she has only ever had these two.
- What it did: it said "That plan is already open." From the Undo on, both of the browser's plans are Jones, and Smith is nowhere in storage. Only Redo still has it, until a reload or the next edit. Nothing warns her.

**2. Where both ways along a track set off on the same bearing, the directions don't say which to take.**

- Input: one gravel track, "Loop", through (600, 150), (20, 300) and (600, 450), with "Gate" at (20, 300), and no blocks. Put 2 pallets at (396, 185). Then put them at (404, 384) instead.
- Right answer: different directions, since the drops are 200 m apart, on different arms. README.md has the driver set off on the bearing and follow the track, so that has to lead to one place.
- What it did: both read "In at Gate → Loop 392 m east", "No block, on the left", and have the same way out. A driver who takes the wrong arm finds that all of it fits. Only Fig. 1 tells them apart. A loop that's drawn from a gate and back to it also has "east" for both arms.

**3. On a nearly empty plate, a track's name is printed through a locked gate's label.**

- Input: gravel "Long Road" from "West gate" at (0, 300) to (800, 300), gravel "Track 2" from (400, 300) to "Side gate" at (400, 240), and 3 pallets at (200, 284). Lock Side gate, and open either sheet.
- Right answer: all of "Side gate · locked" can be read, as the ticket says. README.md only excuses a crowded plate.
- What it did: "Track 2" runs across the label, and blots out the start of "gate". A track's name overlapped such a label on 10 of 150 random plans, and none of the 10 had over four drops.

**4. After scrolling, a click sets the pallet down where the pointer used to be.**

- Input: on the sample, press *Zoom in* twice and choose *Pallet*. Point at (380, 284). Scroll the map 300 pixels sideways, as two fingers on a trackpad do, so that the pointer is over (455, 284). Click without moving it.
- Right answer: a pallet by (455, 284), where she clicked.
- What it did: it set one down at (380, 282), 75 m away, where the preview had stayed too. Scrolling the page in a window 880 pixels wide does the same.

**5. A pallet that's let go right on a drop at the outside of a bend doesn't stack.**

- Input: gravel through (0, 300), (400, 300) and (400, 100), a gate at (0, 300), and a block from (420, 220) to (600, 400) with an order of 4. *Fill the orders for me* puts a pallet at (416, 300). Drag another from the truck onto it, or click it with the *Pallet* tool.
- Right answer: one drop of 2. README.md and the tool's hint both say that this stacks them.
- What it did: it made a second drop at (400, 316), 23 m away. On 50 random plans that the page had filled, 7 drops wouldn't stack.

**6. An unlocked gate's name is cut off at the plate's edge.** The last closing note mentions this, but README.md doesn't.

- Input: a track from "North Canal Road gate" at (0, 300) to "Old Packing Shed gate" at (900, 300), and a drop beside it.
- Right answer: both names whole, since the directions send the driver to a gate by its name.
- What it did: Fig. 1 says "h Canal Road gate" and "Old Packing Shed".

### For the owner to decide

These are gaps that README.md names, and that could hurt a user.

- **Should two gates, or two tracks, be allowed the same name?** Rename the sample's West gate "Mill gate", and lock it. The route keeps to the unlocked one, but the sheet says just "In at Mill gate", so the driver has to check Fig. 1. Likewise, where a dirt "Lane" forks from a gravel "Lane", a wet pickup says "Lane 627 m east", with no word of the fork.
- **Should a lock that strands pallets say so?** Make the sample's Mill Lane dirt, and lock West gate. What rain would strand goes from 11 pallets to all 17, with no notice. The rain report and the pickup sheet do show it, if the rain is on. This goes with README.md's open question.
- **Should the page warn before it lets the older of its two plans go?** With Smith set aside and Jones open, *Open the sample orchard* discards Smith. Undo brings back Jones, but Smith is then gone from storage.

### What else was tried, with no bug found

- The proved rules, against a separate model, on 150 random orchards with locks: which drops are allowed, coverage, what's stranded, the pickup's balance and trips, and no locked gate or wet dirt in the directions.
- About 1,000 random clicks, drags and keys. Nothing panicked, and the driver's sheet was the same after a reload.
- Locking the last gate, two tabs editing at once, full storage, numbers that are out of range or left half entered, and names of Unicode spaces, markup and emoji.
- Files that are empty, cut short, start with a byte order mark, have too many pallets, or have every gate locked.
- Printing to PDF, from the map and with 121 stops. Filling 200 pallets over the whole map at a range of 30 m took 5 s, and the rain and each sheet then took under half a second.
