# Orchard Hive Drop Planner

A map on which a pollination contractor settles every drop of hives before the truck leaves. It shows which trees the bees cover and which pallets rain would strand, and prints the driver's sheets for delivery and pickup. It runs in the browser, with no server. It's written in Stet, whose pages are experimental, and has only been tried in Chromium.

    stet run --watch    # serves the page, and prints its address
    stet test           # runs the tests, some of which need Chromium
    stet prove          # proves the claims

## Using it

- **Place pallets.** Drag them from the truck to the roadside, onto a drop to stack them, or back to the truck. Hatched trees are too far from any bees. *Fill the orders for me* places pallets where they're short.
- **Sketch.** Draw blocks, gravel and dirt tracks, gates and houses, on the sample orchard or on an empty map from the *Plan* menu. Click one to rename, reshape or delete it, or to set its order, surface or buffer.
- **Lock a gate.** Select it and tick *Locked at night*, and both sheets keep to the other gates.
- **Switch on the rain.** Stranded drops get a letter, and an arrow to gravel. The trees that moving them would give up turn blue, and the panel has the figures.
- **Print the driver's sheet.** It has numbered stops, directions, the order to load the truck in, and the pallets left aboard after each stop.
- **Print the pickup sheet,** dry or wet. Set *Pallets per trip* if the truck can't take them all at once. In the rain it keeps to gravel, and lists what's left behind.

The plan is kept in the browser, and can be saved to a file. If you open another, *Reopen the last plan* in the *Plan* menu brings it back. Undoing a change of plan puts both of those plans back as they were.

On a touch screen, one finger works the tool in hand, and two zoom the map.

Without a mouse, Alt and the arrows move a pointer over the map, Alt+Enter clicks or lets go, and `M` takes hold of the selected drop or the next handle. Press `?` for all the keys.

## The rules

### Proved

The proofs are about the plan, and the figures and lists that are worked out from it. All of them leave these to the tests:

- That each control makes the right change, that the page shows and prints the right answer, and that nothing crashes or hangs.
- Measuring: whether two tracks meet, and how far a drop or a gate is from a track or a block.
- Finding the *spots*, which are the places along a track that the page may choose for a drop. A spot is *free* if no drop is near it.

The plan:

- **Pallets stay whole, and those placed plus those on the truck always equal the load.**
- **A drop is accepted just when it's beside a track that's connected to an unlocked gate, not on any track, and outside every buffer,** provided the truck has the pallets. "Connected" means by any chain of tracks that meet. A drop that's refused changes nothing.
- When the orchard is redrawn, just the drops that it no longer allows go back on the truck.
- Placing or moving pallets, by hand or by the page, never changes the load, the foraging range, the hives per pallet or the pallets per trip. Nor does redrawing.
- Locking or unlocking a gate changes nothing else in the plan, though it can change what rain would strand. It's refused just when a drop would be left with no way in, and then nothing changes.
- **No block, track, gate or house has a blank name.**
- A plan that's saved and read back is the same plan, **with the same gates locked.** That the page saves each change, and keeps it in the browser or a file, is only tested.

Coverage and orders:

- A tree counts as uncovered just when no drop's bees reach it. A percentage is rounded down, so it's never 100% with a tree left out. How far bees reach, and where the trees are, is only tested.
- A drop counts toward the nearest block within 50 m, or the later drawn of two that are as near. Each block's tally is the hives of just those drops, and no pallet is lost or counted twice.
- Filling the orders takes nothing from a drop, and gives no block a pallet more than it needs. In the rain it adds nothing where it would be stranded. It leaves pallets aboard only if no short block has a free spot that the truck can reach. Which block and spot come first is only tested.

Rain:

- A drop is *stranded* if it has no all-gravel way to an unlocked gate. The rain report lists just those drops, once each.
- A stranded drop's arrow points to the nearest place that has room and that the truck can reach in the rain, and one that serves the same block comes first. A safe drop always has room, since the two join. A spot has room if no other drop is within 20 m, stranded or not, as the plan stands before any move, and no earlier arrow points within 20 m of it, unless to that very spot.
- **A move to gravel, alone or with the rest, never lands within 20 m of another drop without joining a drop, unless there was no other place.** An earlier arrow's spot that's within 20 m of another drop is only joined as a last resort, when nowhere has room. Only if there's none of those either does it take a crowded spot. It has nowhere to go only if that gravel has no drop and no spot.
- Moving them all puts each drop's pallets where its arrow points, and changes nothing else.
- The trees that this gives up are just those with bees before and none after. The figure for one move alone, or for all together, is the true change in the number of covered trees. The orders that are listed are just those whose hives change.

The sheets:

- The delivery lists every drop as a stop, just once, with its own pallets. What's left aboard after a stop is the load less all that's been set down. It's never negative, and ends at the number of spare pallets.
- **At pickup, every placed pallet is either collected just once, or listed as left behind,** so the balance adds up. A drop is left behind just when it's raining and the drop is stranded.
- **No trip carries more than the limit.** None is empty, each but the last is full, and with no limit there's at most one. The trips clear the stops in order, and leave pallets for later only when the truck is full. What's aboard, and what's left for later, are the true counts.
- **Every gate that either sheet's directions name is unlocked. In the rain, every track that the pickup's directions name is gravel.** Both go by name alone, so they don't tell apart two gates, or two tracks, that share a name.

The route itself is only tested: the order of the stops, that the directions lead to them, and the line on the plate's map.

### Only tested

- **Switching the rain on and off never moves anything.** The compiler checks that the function behind the switch and its key never saves the plan, as every edit does. That doesn't cover the code around it, so page tests switch the rain both ways on randomly drawn orchards, in the middle of drags, and with a shape half drawn. Page tests also check that changing the limit, and viewing or printing a sheet, move nothing.
- The driver's directions, for the delivery and for each trip of a pickup. A test follows them on randomly drawn orchards, and in the rain its map has no dirt tracks. Each drive has to start where the last ended, keep to the named tracks with the stated bearings and distances, leave out no turning, and end with its drop on the stated side. The round has to start and end at an unlocked gate, and take the public road only between tracks that don't join. That it's short is tested by examples.
- That a fork is named, on the right side, just where it should be. Tests draw two arms at known angles, and tangled tracks on which drives that are told the same turns have to go the same way.
- That a dry pickup goes the way that the delivery does, that a wet one goes the way that a delivery would without the dirt, that both sheets go the way that they would without the locked gates, that the limit doesn't change the order, and that the letters are the rain report's. These are compared on randomly drawn orchards.
- All that the page draws and prints, including that it shows the proved figures and arrows. Page tests compare these with answers that were worked out by hand for a small orchard. That a closed track's name can be read, and where printed pages break, were only checked by eye.
- That a lock stays through moving or renaming its gate, and that new gates and those in older plans are unlocked. That a locked gate's label is whole and clear of other marks is measured in Chromium, at the map's edges and corners.
- That the whole label of every gate, block and house is inside the map and both plates' maps, and close to it. That's measured in Chromium along every edge, with very wide and very narrow names, in the fonts that the test's machine has.
- Which name a piece gets in place of a blank one, and that a plan that was saved with blank names opens with all its drops.
- **Changing to another plan and pressing Undo never loses a plan.** A page test draws runs of edits, changes of plan, Undo, Redo and reloads, and compares both stored plans after each.
- **Zooming never changes the plan.** Page tests pinch with each tool, from drops, handles, a half-drawn shape and open ground. Touch is emulated in Chromium, and hasn't been tried on a real device.
- Dragging, drawing, snapping and the keys.

## What the brief left open

The owner has settled these.

- With the rain on, a drop beside dirt is accepted, and marked stranded. The switch is about pickup, so delivery and the driver's sheet always assume a dry night.
- A drop that redrawing disallows goes back on the truck. The page says so, and Undo restores it.
- The browser keeps two plans: the one that's open, and the one that was last replaced. Others go in files, and there's no notice when the older of the two is let go. Undoing a change of plan (reopening, the sample, an empty map or a file) puts both back as they were just before it, and Redo as they were just after it. The steps to undo, a half-drawn shape and a number that hasn't been entered are lost at a reload.
- A stranded drop moves to the nearest place that has room, even if another would keep more coverage.
- Gates or tracks may share a name. Tracks join within 6 m, the round needn't be the shortest, and Delete may work while the *Plan* menu is open.
- "Nowhere to move them" means that there's no safe drop and no spot, on any gravel that a truck can reach in the rain. The page doesn't look for scraps of legal ground away from its spots.
- A name is blank if it's empty or only white space. While its Name field is blank, and if that's left blank, a piece has the name that it had before the typing began, and there's no new step to undo. Printing counts as leaving the field, and so does Enter. The orchard's own title may be blank.
- A plan that was saved with blank names still opens. Each of them, in the order drawn, becomes its kind and the lowest number from 1 that gives a name that no other piece of that kind has, such as "Track 2".
- When two or more drops can be moved, the rain report gives their net figure, which is just the change that *Move all to gravel* makes to the count of covered trees. It says that their bees overlap just when that isn't the sum of the single figures.
- The driver's plate has a key to gravel, dirt, the route, a drop, a gate and a buffer. Its tracks' names are at least as large as its gates', with no line through them.
- Where two ways along the named track set off from one place on the same bearing, the direction ends "(left fork)" or "(right fork)", as seen facing that bearing. This goes for both sheets.
- Every drop on the map shows its number of pallets, even if that's 1.
- Two fingers on the map zoom it, with any tool and wherever they land. When the second lands, whatever the first had begun is abandoned: the plan and the steps to undo are unchanged, and a half-drawn shape keeps just the points that it had before.
- The whole label of every gate, block and house lies inside the map and both plates' maps, close to what it names, for any name that the Name field takes.
- A closed track's name can be read whatever it lies over, and the delivery's Fig. 2 grows for a large load.

They've settled the pickup too.

- Every placed pallet is either collected, whole and just once, or listed as left behind. No trip carries more than the limit, and a wet pickup never drives on dirt. Switching the rain, changing the limit, and viewing or printing a sheet never move a pallet.
- A dry pickup collects every drop, in the delivery's order. A wet one collects those that aren't stranded, in the order of a delivery to them alone if the dirt tracks weren't there. So it pulls up on gravel even where dirt is nearer, and takes the public road between gravel that only dirt joins.
- *Pallets per trip* is a whole number from 1 to 200, or empty for no limit, and other numbers are refused with a notice. It's saved with the plan, a change is one step to undo, and no other edit changes it. It's empty on the sample, on an empty map and in older saved plans.
- Each trip starts empty, takes all that it can at each stop, and ends just when the truck is full or nothing's left. The limit never changes the order. If the truck fills partway through a drop, the next trip starts there, and the drop keeps its number and its one callout.
- A trip takes the shortest open drive from any unlocked gate to its first stop, and from its last stop to any unlocked gate.
- The pickup's plate always balances what's collected and left behind against what's placed. In the rain it lists and marks each stranded drop, by its letter from the rain report.
- Printing gives the sheet that's showing, or from the map the delivery's. Neither the rain nor the limit changes the delivery's sheet.
- *Start an empty map* empties *Pallets per trip*, though it keeps the other numbers. Undo brings it back.

And they've settled locked gates.

- No sheet ever sends the driver through a gate that's *Locked at night*: to come in, to go out, or to go round by the public road. The order of the stops, the drives and the distances are worked out from the other gates. The truck may still drive past it on the track.
- A locked gate stays on the map and on both plates, labeled as in "West gate · locked". The whole label can be read, even at the map's edge.
- Ticking or clearing the box is one step to undo, and leaves the rest of the plan as it is. The lock is saved with the plan, and stays through moving or renaming the gate, and through the rain switch.
- Gates are unlocked when they're drawn, on the sample, and in older saved plans.
- A lock that would leave a drop with no unlocked gate is refused, with a notice, and nothing changes.
- A locked gate isn't a way in for the rest of the page either. A new drop is refused on a track that has only locked gates, and deleting a drop's last unlocked gate sends it back to the truck.
- In the rain, a drop whose gravel leads only to locked gates is stranded, on the map and on the pickup sheet alike. A lock that does only that is accepted, with no notice.

The rest are the builder's choices.

- The map is 900 by 600 m, with a tree every 10 m. A load is up to 200 pallets, of 1 to 8 hives each.
- "Beside" is within 20 m of the middle of a track, and "on" is within 7 m. Tracks and gates join within 6 m. A buffer is measured from the middle of its house, and includes its edge.
- A saved plan that has a drop on a track opens with those pallets on the truck. If the browser's plan can't be read at all, the sample opens, and the text is kept in storage as `plan.unread`. The page says so in both cases.
- One pallet's bees work a circle whose radius is the foraging range. Each further pallet at the drop adds as much ground again, so four reach twice as far. Separate drops don't add to each other, and the hives per pallet make no difference. It's a planning aid, and not bee science.
- A drop counts toward the order of the nearest block, if that's within 50 m. The distance is to the block's edge, to within a meter, and a tie goes to the block that was drawn later.
- When the page chooses a place, it takes a drop that's there already, or a *spot*. Spots are about every 10 m along both sides of a track, 16 m from its middle, outside the buffers, and over 12 m from every track. Where one is blocked, the first clear ground each way is taken, so only a gap of under 4 m can be missed. One is *free* if no drop is within 20 m.
- A stranded drop moves to the nearest gravel that serves the same block, or else to the nearest gravel. Drops are moved in the order of their letters, so a later one can join an earlier one.
- The stops make a short round, though not always the shortest. The truck uses whichever unlocked gates suit, can turn round anywhere, and only takes the public road between tracks that don't join.
- On the plate, a track's name lies alongside it, where it hides least, and is drawn over everything else. So on a crowded plate it may cover part of a drop, a balloon, another name or a locked gate's label.
- A label that would cross the map's edge slides in just far enough, and near the bottom a gate's or a house's goes above it. A name that could be wider than the map is squeezed. Only a locked gate's label steps round other marks, so a drop, a block's label or the zoom buttons can still cover part of another.
- A locked gate's label goes below it, or else above it or a little further off, to keep clear of drops, other gates, houses, the scale, the compass and the zoom buttons. If nowhere is clear, it's drawn over what's there.
- While any gate is locked, a track that the truck can't get onto is marked "no unlocked gate", in place of "no gate".
- A pinch also puts back the tool and the selection. A finger on a shape's last point finishes it when it lifts, since until then it could be the start of a pinch. A finger that's already scrolling the page is no part of one.
- *Move all to gravel* can't be pressed partway through a drag, when the figures are for what letting go would do.
- A direction gives the bearing to set off on, and the driver follows that track round its bends. Hops of up to 7 m are left out, and a drop that's straight ahead has no side.
- A fork's side is taken where its ways are first over 6 m apart, or else where that direction, or the other way, ends. The words have limits, and there the driver needs Fig. 1:
  - Of three or more ways on one bearing, only the outer two get a fork. With four, the middle two read alike.
  - Ways that are still within 2 m of each other at that end get no fork, as where a track is drawn back over itself.
  - A fork is only named where a direction starts. Where a track meets itself further on, no word means carrying on along it as it was drawn.
  - Two tracks make no fork, even if they share a name.
- The pickup's plate has no picture of the load, and no double rings. A drop that's left behind has its letter in a box. In print, a later trip starts a new page if it won't fit on the one before.
- The delivery's Fig. 2 takes the plate's whole width once the load is over 48 pallets.

## Known limits

- A track's name can cross a locked gate's label, even on a nearly empty plate.
- After a scroll with the pointer still, a click lands where the pointer was.
- A pallet that's let go on a drop at the outside of a bend may not stack.
- Along a close row of drops, a callout's leader can cross the next drop.
- Names in a right-to-left script scramble the order of the directions.
- A narrow block's label can hide part of the route.
- A very wide block name spills out of its box, and the map's edge can cut a track's name on the working map.

## The code

In site/src, rules/ has the rules and their claims, with no vars or views. state/ has the plan, the tools and the pointer. map/, panel/ and sheet/ draw them.

The page uses Stet's look, icons, zoomable, data_table, undo, uploads, tabs, menus, dialog, toasts, tooltips and shortcuts, and sortable's dragging. It leaves out three parts that might have fitted.

- extra/panes: the map has a fixed shape and the panel a fixed width, so a divider would gain little.
- extra/sortable's lists: the order of the stops is worked out, and isn't set by hand.
- extra/data_table for the orders: each is a button with a bar in a narrow panel, with nothing to sort or filter. The stops on both sheets do use it. What's left behind is a short list, with no columns.
