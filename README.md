# Orchard Hive Drop Planner

Hives go into an orchard at night, so a pollination contractor has to settle every drop before the truck leaves. This page is a map for doing that. It shows which trees the bees cover and which pallets rain would strand, and it prints the driver's sheets for delivery and pickup.

## Running it

The page runs in the browser, with no server. It's written in Stet, whose pages are experimental, and has only been tried in Chromium.

    stet run --watch    # serves the page, and prints its address
    stet test           # runs the tests, some of which need Chromium
    stet prove          # proves the claims

## Planning a night's drops

A first visit opens a sample orchard. Its load is "17 placed + 7 aboard = 24" pallets, and the bees cover 1,764 of its 2,942 trees. The hatched trees are too far from any bees.

1. Press *Fill the orders for me*. The page says "Set down 7 pallets." All six orders are now "Filled", and 2,286 trees are covered, or 77%.
2. Switch on *Rain at pickup*, which closes the dirt tracks. The report says "13 pallets at 5 drops would be stranded." Each of those drops gets a letter and an arrow to gravel, and the trees that moving them would give up turn blue. With every pallet on gravel, coverage would go from 77% to 48%.
3. Open *Driver's sheet*, which is ready to print. It has 10 stops and 2.2 km of track, with the directions, the order to load the truck in, and the pallets left aboard after each stop.
4. Open *Pickup sheet*, dry or wet, for the trips that collect the hives. Set *Pallets per trip* if the truck can't take them all at once.

For your own orchard, choose *Start an empty map* from the *Plan* menu, and draw its blocks, tracks, gates and houses. Click one to rename, reshape or delete it, or to set its order, surface, lock or buffer. Then drag pallets from the truck to the roadside, onto a drop to stack them, or back to the truck.

Without a mouse, Alt and the arrows move a pointer over the map, Alt+Enter clicks or lets go, and `M` takes hold of the selected drop or the next handle. Press `?` for all the keys.

## The rules

Each subject gives what's proved, and then what's only tested. The proofs are about the plan, and the figures and lists that are worked out from it. They all leave these three things to the tests.

- The controls make the right changes, the page shows and prints the right answers, and nothing crashes or hangs. Page tests compare it with answers that were worked out by hand.
- Distances are measured correctly, such as whether two tracks meet, and how far a drop or a gate is from a track or a block.
- The page finds the *spots*, which are the places along a track that it may choose for a drop.

### Pallets and drops

The map is 900 by 600 m, with a tree every 10 m. A load is up to 200 pallets, of 1 to 8 hives each. A drop is *beside* a track within 20 m of its middle, and *on* it within 7 m. Tracks and gates join within 6 m. A buffer is measured from the middle of its house, and includes its edge.

When the page chooses a place, it takes a drop that's there already, or a spot. Spots are about every 10 m along both sides of a track, 16 m from its middle, outside the buffers, and over 12 m from every track. Where one is blocked, the first clear ground each way is taken, so only a gap of under 4 m can be missed. The page looks nowhere else. A spot is *free* if no drop is within 20 m.

**Proved**

- Pallets stay whole, and those placed plus those on the truck always equal the load.
- A drop is accepted just when the truck has the pallets, and it's beside a track that's connected to an unlocked gate, not on any track, and outside every buffer. Any chain of tracks will do, even dirt in the rain. A drop that's refused changes nothing.
- When the orchard is redrawn, as by deleting a gate, just the drops that it no longer allows go back on the truck.
- Placing pallets, moving them and redrawing never change the load, the foraging range, the hives per pallet or the pallets per trip.

**Only tested**

- The page says when redrawing sends pallets back, and Undo restores them.
- Every drop shows its number of pallets, even if that's 1.

### Coverage and orders

One pallet's bees work a circle whose radius is the foraging range. Each further pallet at the drop adds as much ground again, so four reach twice as far. Separate drops don't add to each other, and the hives per pallet make no difference. It's a planning aid, and not bee science.

**Proved**

- A tree counts as uncovered just when no drop's bees reach it. A percentage is rounded down, so it's never 100% with a tree left out.
- A drop counts toward the nearest block within 50 m, or the later drawn of two that are as near. Each block's tally is the hives of just those drops, and no pallet is lost or counted twice.
- Filling the orders takes nothing from a drop, and gives no block a pallet more than it needs. In the rain it adds nothing where it would be stranded. It leaves pallets aboard only if no short block has a free spot that the truck can reach.

**Only tested**

- Tests check how far the bees reach, where the trees are, and which block and spot are filled first.
- A drop's distance from a block is to its edge, to within a meter.

### Rain

A drop is *stranded* if it has no all-gravel way to an unlocked gate, and otherwise it's *safe*.

**Proved**

- The rain report lists just the stranded drops, once each.
- Each one's arrow points to a safe drop, or to a spot that the truck can reach in the rain. A move, alone or with the rest, never lands within 20 m of another drop without joining a drop, unless there was no other place. It takes the first of these choices that it has.
  1. It goes to a place with room. A safe drop always has room, since the two join. A spot has room if no other drop is within 20 m, as the plan stands before any move, and no earlier arrow points within 20 m of it, unless to that very spot.
  2. It joins an earlier arrow's spot, even though that's within 20 m of another drop.
  3. It takes a crowded spot.
- Within each choice, a place that serves the same block comes first, and then the nearest, even if another would keep more coverage.
- A drop has nowhere to go only if that gravel has no drop and no spot.
- Moving them all puts each drop's pallets where its arrow points, and changes nothing else.
- The trees that this gives up are just those with bees before and none after. The figure for one move alone, or for all together, is the true change in the number of covered trees. The orders that are listed are just those whose hives change.

**Only tested**

- Switching the rain on and off never moves anything, even partway through a drag or a shape. The compiler checks that the function behind the switch never saves the plan, and page tests cover the code around it.
- The drops are moved in the order of their letters.
- When two or more can be moved, the report gives their figure together. It says that their bees overlap just when that isn't the sum of the single figures.
- *Move all to gravel* can't be pressed partway through a drag, when the figures are for what letting go would do.

### Locked gates

A gate that's *Locked at night* is no way in or out, though the truck may drive past it on the track.

**Proved**

- Locking or unlocking a gate changes nothing else in the plan. It's refused just when a drop would be left with no way in, and then nothing changes.
- Every gate that either sheet's directions name is unlocked. This goes by name, so it doesn't tell apart two gates that share one.

**Only tested**

- Both sheets go just the way that they would if the locked gates weren't there.
- A refused lock gets a notice. One that only leaves a drop stranded in the rain gets none.
- Ticking or clearing the box is one step to undo. A lock stays through moving or renaming its gate, and through the rain switch.
- Gates are unlocked when they're drawn, on the sample, and in older saved plans.
- A locked gate stays on the map and both plates, labeled as in "West gate · locked". While any gate is locked, a track that the truck can't get onto is marked "no unlocked gate", in place of "no gate".

### Delivery and pickup

**Proved**

- The delivery lists every drop as a stop, just once, with its own pallets. What's left aboard after a stop is the load less all that's been set down. It's never negative, and ends at the number of spare pallets.
- At pickup, every placed pallet is either collected just once, or listed as left behind, so the plate's balance adds up. A drop is left behind just when it's raining and the drop is stranded.
- No trip carries more than the limit. Each starts empty and takes something, each but the last is full, and with no limit there's at most one. The trips clear the stops in order, and leave pallets for later only when the truck is full. What's aboard, and what's left for later, are the true counts.
- In the rain, every track that the pickup's directions name is gravel. This goes by name too.

**Only tested**

- The stops make a short round, though not always the shortest. The truck can turn round anywhere, and only takes the public road between tracks that don't join. Each trip takes the shortest open drive from any unlocked gate to its first stop, and from its last stop to any unlocked gate.
- The delivery assumes a dry night, so neither the rain nor the limit changes its sheet.
- A dry pickup goes the way that the delivery does, and a wet one the way that a delivery would without the dirt tracks. So it pulls up on gravel even where dirt is nearer, and takes the public road between gravel that only dirt joins.
- *Pallets per trip* is a whole number from 1 to 200, or empty for no limit, and other numbers are refused with a notice. A change is one step to undo, and no other edit changes it. It's empty on the sample and in older saved plans.
- The limit never changes the order. If the truck fills partway through a drop, the next trip starts there, and the drop keeps its number and its one callout.
- Changing the limit, and viewing or printing a sheet, move nothing.

### Directions

These are **only tested**, as is the route's line on the plate. A test follows the directions on randomly drawn orchards, from a gate, past each stop and out again.

- A direction gives the bearing to set off on and the distance, and the driver follows that track round its bends. No turning is left out, but hops of up to 7 m are. Each stop says which side its drop is on, unless that's straight ahead.
- Where two ways along the named track set off from one place on the same bearing, the direction ends "(left fork)" or "(right fork)", as seen facing that bearing. The side is taken where the ways are first over 6 m apart, or else where that direction, or the other way, ends.
- Where no fork is named, the driver may need the plate's map.
  - Of three or more ways on one bearing, only the outer two get a fork.
  - Ways that are still within 2 m of each other at that end get none, as where a track is drawn back over itself.
  - A fork is only named where a direction starts. Where a track meets itself further on, no word means carrying on along it as it was drawn.
  - Two tracks make no fork, even if they share a name.

### Plates and labels

These are **only tested**, and labels are measured in the fonts that the test's machine has. Where printed pages break, and how a closed track's name looks, were only checked by eye.

- Printing gives the sheet that's showing, or from the map the delivery's.
- Each plate has a key to gravel, dirt, the route, a drop, a gate and a buffer. The delivery's picture of the load takes the plate's whole width once that's over 48 pallets.
- The pickup's plate has no picture of the load, and none of the double rings that mark the delivery's stranded stops. A drop that's left behind has its letter from the rain report, in a box. In print, a later trip starts a new page if it won't fit on the one before.
- On a plate, a track's name lies alongside it, at least as large as a gate's. It looks for a clear place, but is drawn over everything else, so it may cover part of a drop, a balloon or another name. On the working map, a closed track's name has its own dark ground, so that it shows over anything.
- The whole label of every gate, block and house lies inside the map and both plates' maps, close to what it names, for any name that the Name field takes. It slides in from an edge just far enough, and near the bottom a gate's or a house's goes above it. A name that could be wider than the map is squeezed.
- A locked gate's label goes below it, or else above it or a little further off, to keep clear of drops, other gates, houses, the scale, the compass and the zoom buttons. If nowhere is clear, it's drawn over what's there. The other labels don't step aside, so a drop, a block's label or the zoom buttons can cover part of one.

### Names

A name is blank if it's empty or only white space. The orchard's own title may be blank, and gates or tracks may share a name.

**Proved**

- No block, track, gate or house has a blank name.

**Only tested**

- While its Name field is blank, and if that's left blank, a piece has the name that it had before the typing began, and there's no new step to undo. Printing counts as leaving the field, and so does Enter.
- A plan that was saved with blank names opens with all its drops. Each blank, in the order drawn, becomes its kind and the lowest number from 1 that no other piece of that kind has, such as "Track 2".

### Saving and Undo

**Proved**

- A plan that's saved and read back is the same plan, with the same locks and limit.

**Only tested**

- The page saves each change in the browser, and the *Plan* menu saves and opens files.
- The browser keeps the plan that's open and the one that was last replaced, which *Reopen the last plan* brings back. The untouched sample and an empty map aren't set aside. There's no notice when the older plan is let go.
- Undoing a change of plan (reopening, the sample, an empty map or a file) never loses one. It puts both back as they were just before it, and Redo as they were just after it.
- *Start an empty map* empties *Pallets per trip*, and keeps the other numbers.
- A reload loses the steps to undo, a half-drawn shape and a number that hasn't been entered.
- A saved plan that has a drop on a track opens with those pallets on the truck. If the browser's plan can't be read at all, the sample opens, and the text is kept in storage as `plan.unread`. The page says so in both cases.

### Pointer, keys and touch

Dragging, drawing, snapping and the keys are **only tested**. Touch is emulated in Chromium, and hasn't been tried on a real device.

- One finger works the tool in hand. It finishes a shape when it lifts from the last point, since until then it could be the start of a pinch.
- Two fingers on the map zoom it, with any tool and wherever they land, and never change the plan. When the second lands, the plan, the steps to undo, the tool, the selection and a half-drawn shape are as they were before the first. A finger that's already scrolling the page is no part of a pinch.
- The Delete key works even while the *Plan* menu is open.

## Known limits

- A track's name can cross a locked gate's label, even on a nearly empty plate.
- After a scroll with the pointer still, a click lands where the pointer was.
- A pallet that's let go on a drop at the outside of a bend may not stack.
- Along a close row of drops, a callout's leader can cross the next drop.
- Names in a right-to-left script scramble the order of the directions.
- A narrow block's label can hide part of the route.
- A very wide block name spills out of its box, and the map's edge can cut a track's name on the working map.

## The code

In site/src, rules/ has the rules and their claims, with no vars or views. state/ has the plan, the tools and the pointer, and map/, panel/ and sheet/ draw them. The page tests share their helpers in steps.tests.

The page uses Stet's look, icons, zoomable, data_table, undo, uploads, tabs, menus, dialog, toasts, tooltips and shortcuts, and sortable's dragging. It leaves out three parts that might have fitted.

- It has no extra/panes, since the map has a fixed shape and the panel a fixed width.
- It has none of extra/sortable's lists, since the order of the stops isn't set by hand.
- It uses extra/data_table only for the stops. Each order is a button with a bar, with nothing to sort or filter, and what's left behind is a short list with no columns.
