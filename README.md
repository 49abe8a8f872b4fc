# Orchard Hive Drop Planner

A map on which a pollination contractor settles every drop of hives before the truck leaves. It shows which trees the bees cover and which pallets rain would strand, and prints a sheet for the driver. It runs in the browser, with no server. It's written in Stet, whose pages are experimental, and has only been tried in Chromium.

    stet run --watch    # serves the page, and prints its address
    stet test           # runs the tests, some of which need Chromium
    stet prove          # proves the claims

## Using it

- **Place pallets.** Drag them from the truck to the roadside, onto a drop to stack them, or back to the truck. Hatched trees are too far from any bees. *Fill the orders for me* places pallets where they're short.
- **Sketch.** Draw blocks, gravel and dirt tracks, gates and houses, on the sample orchard or on an empty map from the *Plan* menu. Click one to rename, reshape or delete it, or to set its order, surface or buffer.
- **Switch on the rain.** Stranded drops get a letter, and an arrow to gravel. The trees that moving them would give up turn blue, and the panel has the figures.
- **Print the driver's sheet.** It has numbered stops, directions, the order to load the truck in, and the pallets left aboard after each stop.

The plan is kept in the browser, and can be saved to a file. Press `?` for the keys. Drawing needs a mouse, a pen or a finger.

## The rules

### Proved

These hold for every call that returns. That nothing panics or hangs is only tested.

- **Pallets stay whole, and those placed plus those on the truck equal the load,** in every plan that the page can hold.
- **A drop is accepted just when it's beside a track that's connected to a gate, and outside every buffer,** provided the truck has the pallets. A drop that's refused changes nothing. "Connected" means by any chain of tracks that meet. Measuring whether two tracks meet, or whether a drop or a gate is close enough to one, is only tested.
- When the orchard is redrawn, just the drops that it no longer allows go back on the truck.
- The drops that are found to be stranded are just those with no all-gravel way to a gate. Moving them all to gravel leaves the truck as it was, takes nothing from the other drops, and leaves none stranded except those that it reports as having nowhere to go. That it finds a place when there is one is only tested.
- Sharing the placed pallets among the blocks loses none and counts none twice. Which block a pallet goes to is only tested.
- A tree counts as bare just when no drop's bees reach it, and coverage never rounds up to 100%. The formula for reach, and where the trees are, is only tested.
- The route stops once at every drop. What's left aboard after a stop is the load less all that's been set down, is never negative, and ends at the number of spare pallets.

### Only tested

- **Switching the rain on and off never moves anything.** The switch is kept apart from the plan, and a page test checks the map and the saved plan after each switch.
- All that the page draws, prints and saves, including the cost of moving to gravel, the driver's directions and the order of the stops. Page tests compare these with answers that were worked out by hand for a small orchard.
- Dragging, drawing, snapping, undo and filling the orders.

## What the brief left open

Two of these are worth the owner's second look.

- **Can a pallet be set down by a dirt track while the rain switch is on?** Here it can, and it's marked as stranded at once. The switch is about pickup, so delivery and the driver's sheet always assume a dry night.
- **What happens to a drop when its track is deleted, or a buffer grows over it?** Here its pallets go back on the truck, the page says so, and Undo restores them.

The rest are the builder's choices.

- The map is 900 by 600 m, with a tree every 10 m. A load is up to 200 pallets, of 1 to 8 hives each.
- "Beside" is within 20 m of the middle of a track. Tracks and gates join within 6 m. A buffer is measured from the middle of its house, and includes its edge.
- One pallet's bees work a circle whose radius is the foraging range. Each further pallet at the drop adds as much ground again, so four reach twice as far. Separate drops don't add to each other, and the hives per pallet make no difference. It's a planning aid, and not bee science.
- A drop counts toward the order of the nearest block, if that's within 50 m.
- A stranded drop moves to the nearest gravel that serves the same block, or else to the nearest gravel.
- The stops make a short round, though not always the shortest. The truck uses whichever gates suit, can turn round anywhere, and only takes the public road between tracks that don't join.

## The code

In site/src, rules/ has the rules and their claims, with no vars or views. state/ has the plan, the tools and the pointer. map/, panel/ and sheet/ draw them.

The page uses Stet's look, icons, zoomable, data_table, undo, uploads, tabs, menus, dialog, toasts, tooltips and shortcuts, and sortable's dragging. It leaves out three parts that might have fitted.

- extra/panes: the map has a fixed shape and the panel a fixed width, so a divider would gain little.
- extra/sortable's lists: the order of the stops is worked out, and isn't set by hand.
- extra/data_table for the orders: each is a button with a bar in a narrow panel, with nothing to sort or filter. The driver's stops do use it.
