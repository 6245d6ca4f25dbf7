# Spinning Seed Wings

Trim the wing of a maple seed, toss it, and see whether it whirls, flutters or dives through the branches. Each seed is a rigid body in three dimensions, pushed by the air on each strip of its wing and drawn on a 2D canvas. Nothing tells it to spin.

The page is written in Stet, whose pages are experimental. It has been tried only in Chromium. High contrast (forced colors) isn't promised: there, the chosen preset's name and the chosen kept design's weight can't be read.

    stet run --watch    # serves it at http://127.0.0.1:8080, and needs Node 22.15 or later
    stet prove
    stet test --scripts # most of the page's tests need Chromium, and those in test/ need Node too

## How to use it

- **Design** a seed by dragging the dots on its outline, nibbling or mending holes, and sliding the nut's weight. Bite right across the wing and the loose end drops off. The nut can't be bitten. Holes stay where they are when the outline moves. Undo goes back 100 steps, and a drag or a held key is one.
- **Keep** a design on the shelf, which holds 12. Choose one there to edit a copy, or press its × to remove it.
- **Toss** with the button, or grab the handful in the sky and flick it. The air holds 48 seeds.
- **Fan** the seeds by pressing beneath them, and sweep sideways to steer. Gust lifts them all. Seeds may leave the scene, where an arrowhead points to them. They're still counted in the notes, but the fan can't follow.
- **Watch** each ribbon turn gold for a whirl, pink for a flutter and blue for a dive. The close-up shows the push on each strip, which is easiest to follow at Slower. Once that seed has landed, it's shown face on and as large as fits, with the readings that it landed with.
- **Compare** the last ten tosses in the field notes, and try the seven challenges. Older ones go at the first toss after they've landed.
- **Race** two to four designs across a meadow, to see which carries its nut farthest. Each has a lane, and a letter that tags its seeds. Finish skips to the end. A flag then marks each one's distance, and its picture in the results edits a copy. A kept design that has raced shows its distance, on the shelf and on its pick.

The ⓘ button lists the keys. The keyboard can toss and send a gust, but can't carry or flick the handful, or place or steer the fan. It edits in steps of 1 mm, where the pointer's are as fine as 0.1 mm.

The browser keeps your shelf and its distances, your design, your challenges and the champion, through a crash too, but not your tosses, your picks, a race's results or the steps to undo. Each tab keeps its own design through a reload, and a new tab starts with the one that was edited last. **A design that was never kept can still be lost,** as when you choose a preset and then reload, or close its tab after editing in another.

## Its rules

Time passes in ticks, 1,080 to a second of flight. Two designs are identical if they have the same outline, nut and holes, in whatever order those were bitten.

These gaps are shared by all the rules below:

- **All that the page draws, shows and says is only tested,** as are the keyboard and the layout at 1366 by 800 and on a phone, either way up.
- **That the shelf, its distances, the champion, the design and the challenges are really saved and read back is only tested,** in any tab and after a crash, and the first three with a browser that's out of room. The proofs limit what may be written or removed. One script kills a real browser, and the other tests act a crash out. None has the browser refuse a removal.
- **A proof doesn't rule out an error that stops the work partway.** Indexes, overflow and a design's limits are checked as the page runs, where they aren't proved, and so is that a seed's inertia has an inverse.

### A seed's balance point and air forces come from its edited shape

The wing is cut into a grid of 0.4 mm cells, which are weighed, and grouped into strips of 4 mm. A cell counts if its middle is on the wing, so a width can be out by 0.4 mm. A strip's chord is the wing's width there or, if it slants or has holes, that of a plain strip whose area is spread as widely.

**Proved:**

- A toss is refused only if it would put over 48 seeds in the air, and its seeds are built from the design that it was given.
- A drag changes only the dot that's held, though the others spread out along the wing when that's the tip. Mending fills just the holes that cover the spot.
- No cell is counted that's under a hole or outside the outline. Every other cell of the grid is either counted or has dropped off, and none drops off if it touches the line across the nut's middle or shares a side with a counted cell.
- The seed's weight, and the sums that give its balance point, add up the nut and the counted cells exactly. Those sums never put it behind the nut's middle or beyond the tip.
- Every counted cell is in a strip, and each strip is made from just the cells in its 4 mm.
- The air's force and torque on a seed are the sum of the pushes on its nut and on all of its own strips, once each.
- At each tick, those pushes and gravity move every seed in the air, by one Runge-Kutta step. Nothing else changes its speed or spin, unless it's touching wood.

**Only tested:**

- That the outline passes through its dots and fits the grid, that no cell or strip is listed twice, that a steep bend holds together, and that a piece that's cut loose does drop off.
- Which cells are in the heavier vein along the front edge, and the formulas for the balance point, the inertia and each strip's area, place and chord. These are compared with a plain model on generated designs, and with figures worked out by hand, for chords from 2 mm to 30 mm.
- That a handful of each preset lands when and where it did before there was a meadow.
- The wind that each part feels, and the push that it gets. Each term is compared with a figure worked out by hand, and still air never gives a seed energy.
- That the page tosses the design on the workbench, and draws the balance mark and the close-up's arrows where they belong.

### A seed is drawn with just the wing that it flies with

Nothing shows of a piece that has dropped off, or of a crumb that's too small to have a cell. The picture is divided into specks of 0.2 mm, and each goes with the nearest cell that can be reached along the wing. So a thread that's too thin for the cells to follow is drawn as broken.

**Only tested,** on generated wings that are thin, steep and zigzag, by the specks and by the sheet's pixels. The other pictures draw their wings with the same code.

### Its fall is labeled from its measured rotation

Three things are averaged, favoring the last 0.4 s, in which time a reading fades to 37%: how fast the wing sweeps around the vertical (spin), how fast the seed turns about level axes (tumble), and how far the wing stands above the nut (tilt). The first of these that fits is the label.

1. A tilt over about 44° is a **dive**.
2. A spin of at least 1.5 turns a second, and at least 1.5 times the tumble, is a **whirl**.
3. A tumble of at least 1.5 turns a second is a **flutter**.
4. Anything else is a **dive**.

A wing that's steeper than 45° counts for less in the spin, so a seed that drills down nut first has none. A label can change on the way down, and a seed keeps the one that it lands with. Speed plays no part, so a heavy seed that tumbles as it drops is a flutter, and a stump that spins as it drops at 6 m/s is a whirl.

A seed's word goes beneath it, or else above it or to one side, clear of the arrowheads, the close-up and the handful's caption. If the same word is already in the way, that one does for both seeds. A seed that's behind the close-up may have none.

Each part of a ribbon keeps the color that the fall had when that part was traced. It's filled in pieces of 0.03 s, so a change of color can show that much early.

**Proved:**

- At each tick in the air, a seed's own rotation is measured, once.
- The label follows from the three readings as listed, and every seed has one after 0.2 s or on landing.
- A seed lands just when it reaches the ground. From then on it keeps its label, readings, time and place, whatever wind or tosses follow, until its toss is cleared away.
- Each part of a ribbon records the label of the moment when it was traced, and never changes. Only the oldest part is dropped.
- The word that's chosen for a seed is that seed's own label, and a seed that's out of view has none. The room that a word is given is wholly inside the scene, and clear of every other word's. A labeled seed in view goes without only if another word is in its first place, or if it has no place at all.

**Only tested:**

- That the three readings are right, with their 0.4 s. They're tried on made-up movements and against a film of real flights.
- That a seed anywhere in view has a place for its word, close to it. So are measuring the words, telling whether two rooms overlap, and finding the close-up and the caption.
- That each part of a ribbon is painted in the color of the label that it recorded.
- That the close-up shows a landed seed face on, whole and with its holes. It's fitted to the nut and the outline, less any end that's bitten off.
- That the ribbons, the notes and the close-up show the label, and that the scene draws the latest toss's words. A test can't read a canvas's text, so it tells the three words apart by their colors and widths.

### Editing the design never changes a seed that has been thrown

Each toss has its own copy of the design, which only toss.stet could write to.

**Proved:**

- A later toss or a gust leaves each earlier toss's record as it was.
- A thrown seed keeps its shape and weight through every tick, toss and gust. The compiler checks that only the scene makes time pass for it.
- Clearing old tosses removes none of the last ten and none that's still in the air, and changes none that it keeps.

**Only tested:**

- That the page draws and reports a thrown seed in the same way after an edit, and lands it in the same place. The tests try the nut, a drag, the arrow keys, Nibble, Mend, Undo, Redo, a preset and "Edit a copy", on seeds that are flying, paused and landed. For the last two, they compare a grid of pixels from the scene, the close-up and the thumbnails after each edit.

### A kept design stays as it was kept, until it's removed

- Keep puts a copy of the outline, the nut and the holes on the shelf, newest first. It adds nothing while an identical design is there, and the button then reads "Kept".
- A full shelf refuses another design, and says to remove one. Nothing is pushed off. If the browser won't store a design, the shelf says so and doesn't show it. Either message goes when the workbench's design changes.
- Choosing a kept design is one step to undo. Removing one asks first. Keeping and removing leave the workbench's design and its Undo steps alone, and nothing on the shelf changes a thrown seed or how it's shown.
- All tabs share one shelf, and none loses what another has kept. So if two tabs keep within a few milliseconds of each other, both designs stay, even if they're twins or make a thirteenth.

**Proved:**

- Keep checks a design against a list of kept ones, and accepts it just when there are fewer than 12 and none is identical. The design counts as the newest, and putting the shelf in order loses none.
- Keep stores only an exact copy of the design that was accepted, and its distance. It never saves over another design.
- No design is removed without a yes. A removal touches only one design and its distance, and the distance goes only once the design has.

**Only tested:**

- That the list that Keep checks is the whole shelf, as it is then. The limit of 12 and the refusal of a twin both rest on this.
- That Keep, choosing and removing act on the right design, and what they do to Undo.
- That thrown seeds, paused or landed, are drawn and reported in the same way after keeping, choosing and removing.

### A seed that's out of view is marked

A seed gets an arrowhead while its balance point is to the left of the scene, to the right or above, if it's in the air or belongs to the latest toss. The arrowhead is at the nearest point of the edge, which may be a corner, and points outward. It has the ribbon's color for the seed's present label, and the close-up never hides it.

**Proved:** the arrowheads that are chosen are those of just these seeds. Each has its seed's label, and points through the edges that the seed is beyond.

**Only tested:** where in the scene a seed appears, and where along the edge its arrowhead goes.

### A design's figures in a race depend on that design alone

Each entrant drops twelve seeds from rest, 3 m above the starting line, into a steady breeze of 2 m/s. They face the same twelve ways in every race, with the same slight turns. There's no wood, fan or gust. The lanes are only drawn, and every seed starts from the same point.

- Its distance is the mean of where its seeds land, downwind of the line. A seed that lands upwind counts as less than zero. Distances are rounded to 0.01 m, and the mean time aloft to 0.1 s.
- Its shares of whirl, flutter and dive divide the time that its seeds spent in the air with a label. They're rounded down, and the points that are left go to those that lost most, so they total 100.
- The farthest is first. Distances that read the same share a place (1, 2, 2, 4), with the heavier nut listed first, and then the one that was picked first.
- The view widens as the seeds travel. On a low, wide meadow it also closes in as they come down, until the ruler shows about 12 m.
- The page names the winner, and adds its letter if another entrant has the same name, as in "Kept (B) wins".
- Heavy hauler takes a nut of 150 mg or more, and a better place than the Maple preset's design, wherever that was picked from. A tie won't do. A race meets no other challenge.

**Proved:**

- An entrant's twelve seeds are built from its design, and start from rest, 3 m above the line.
- Each tick moves each entrant just as it would with no rivals. Its seeds fly, land and are measured by the same rules as a toss's, in a breeze of 2 m/s and with no wood.
- An entrant has figures just when its last seed has landed, and they never change after that.
- There are results just when every seed has landed. A row never pairs one entrant's design with another's figures.
- Rows are in order of distance and then of nut, and a row's place is one more than the number that went farther.
- The shares total 100, and each is less than a point from the exact share of the time that was counted. No seed lands outside the shortest and the farthest, as rounded.
- Results qualify for Heavy hauler just as is said above, and for no other challenge.

**Only tested:**

- That the twelve ways are well spread, and that they and the slight turns are the same for every design.
- The means, the rounding, the counting of labeled time, and that the shortest and the farthest are where seeds really landed. These are compared with a log of each seed's flight on generated designs.
- That every design does come down.
- That every entrant gets a row of its own, under its own name, and that a tie of equal nuts is listed as it was picked.
- That the page awards Heavy hauler when the results qualify.
- That the speed, pauses, Finish, the screen and earlier tosses make no difference on the page.
- That every seed stays in view and lands in its lane, that a long race ends across at least half of the meadow, and how the winner is named.

### Nothing changes a race that has started, or its results

- Up to four picks come from the workbench, the shelf, the presets and the champion. The first picks are made when Race is first pressed: the workbench and Maple, or Ash if the workbench has the maple. A design that's removed from the shelf leaves the picks.
- Start copies each pick as it is then, and abandons any running race and the last results. Identical designs run once, though each uses up a pick. With fewer than two different designs, Start says so and changes nothing. That message goes when the workbench's design changes.
- The hidden scene stands still. The two share a speed, but each has its own Pause.
- A race uses none of the air's 48 places, takes no toss number and adds no field note. In the meadow, tossing returns to the trees, and the gust key does nothing.

**Proved:**

- A race is refused just when it's given no two designs that differ. Otherwise each design that it's given runs, once.
- Once a race has started, its entrants' names, designs and order never change. The compiler checks that only Start makes a race.

**Only tested:** the picks, that Start is given the picked designs, that editing and removing leave the results alone, and all that's said here of the two scenes.

### The champion is the best first row of any finished race

Only a distance that reads greater replaces it, from whichever tab. It takes no place on the shelf. If the browser won't store a new champion, the page says so and goes on showing the old one. If two tabs finish within a few milliseconds of each other, the farther still wins, but a tie may go to either.

**Proved:** the page tries to save a winner just when it's farther than every saved champion that was found. An old champion is removed only after a farther one has been saved. Of those that are found, the farthest is the one chosen to show.

**Only tested:** finding the saved champions, and that the winner is a finished race's first row.

### A distance on a kept design is the one that a race gives that very design

- When a race ends, by Finish too, each entrant's distance is written on any identical design that's on the shelf then, whatever its place and wherever it was picked from. An abandoned race writes nothing, and nor does a toss.
- A design that's kept while it's in this tab's results has its distance at once. Any other shows none until it races, and that includes one that was removed and is kept again.
- The shelf and the design's pick show it as the results do, and a screen reader gets it in their names. The workbench's and the presets' picks show none.
- Distances outlast a reload, and all tabs share them. Writing one never changes a kept design or the shelf's order.
- If the browser won't store a distance, that design shows none. The page says so below the meadow after a race, or on the shelf after Keep. The shelf's message goes when the workbench's design changes. A distance that's already stored isn't stored again, so it stays.

**Proved:**

- The only distance that's written on a kept design is that of an identical design in the results. Of the kept designs that are checked, none that's in the results is passed over.
- Writing it stores that very number, and touches nothing else.
- It counts as refused just when the browser wouldn't store it and didn't already have it.
- The compiler checks that only a race and Keep write distances.

**Only tested:**

- That a race checks the whole shelf when it ends, and not before, and that Keep is given this tab's present results.
- That the order in which holes were bitten makes no difference to a distance.
- That each saved distance is shown on its own design.

On a narrow screen the picks slide, as does a touch screen's shelf beside the scene, so not all twelve distances are in view there at once.

Stored distances aren't worked out again until their designs race. So a change that alters a race's figures has to change the prefix in distances.stet too.

### A challenge stays met, and the last edit comes back, after a crash

- What a crash took comes back a moment after the page opens. Challenges join any that have been met since.
- A new tab takes the design that was edited last. That's no step to undo, and it never replaces an edit that was made since the page opened.
- A tab that the browser restores takes that design only if it was the one that edited it, or if it had never been edited. Otherwise it has whatever the browser gives back, which may be a minute old. So may a tab that was reloaded in the minute before the crash.
- What older versions of the page saved is still found.

**Proved:** of the edits that a tab finds saved, it counts as missed none that was made since the page opened, and none of another tab's once it has an edited design. It counts any edit of its own last visit that's later than the design it was given back, and a tab that was never edited counts any from before it first opened. "Before" and "later" go by the device's clock.

**Only tested:** that the workbench takes a missed edit just when it hasn't been edited since the page opened, that each edit and each tab records the right visit and time, and all that's said here of challenges and older versions.

### Every picture comes back after the browser's graphics restart

It does so by itself, in either scene, paused or not. Tosses, a race, its results and Undo carry on.

**Only tested,** by crashing a real browser's GPU process and comparing every canvas.

### The rest

The fan, flicking, the other challenges, Undo and saving are only tested. So is that seeds do glance off twigs, stay out of thick wood and come down in the end.

## What's simplified

Each strip is a flat plate that feels no other's wake. The coefficients were chosen so that the maple sinks and spins about as a real one does, so this is a toy and not a wind tunnel. Seeds are drawn, and strike twigs, at 4½ times their size. They pass through leaves and each other. A wing strikes only along its middle, and for 0.12 s after a knock, a seed passes through any wood that's under 5 cm thick, so that it can't lodge in a fork. So of the seeds that touch wood in a plain toss, about one in 30 is never knocked.

## The code

It's all in site/src. The scripts in test/ do to a real browser what a page test can't.

| Part | Files, in reading order |
|-|-|
| From a design to a body | design, presets, outline, blade, balance, body |
| Flight | geometry, air, motion, rotation, trees, glancing, wind, flight, toss, sky |
| Races | course, entrant, race, standings, picking, overlook |
| Other rules | hand, challenges, camera, labels, arrowheads, framing, offcuts, sheet, keeping, recovery |
| State | workbench, kept, distances, outdoors, racing, champion, gesture, keys |
| Views | app, bench, editor, shelf, thumbnail, scene, controls, close_up, meadow, picker, results, notes, trophies, help |
| Drawing on the canvases | pictures/ |

It uses Stet's look, icons, data table, tabs, dialog, toasts, tooltips, shortcuts and undo. It leaves extra/gestures and extra/zoomable, since nothing here pans or zooms, and extra/panes, since the workbench has a fixed shape and moves below the scene on a phone. The shelf is a row of pictures in a fixed order, so it needs no table or sorting. The picks are buttons and not widgets/combobox's MultiSelect, since a kept design is known by its picture and has no name to type. It also leaves `storage.records`, which shows a record before the browser has stored it.
