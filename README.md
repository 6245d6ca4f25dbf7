# Spinning Seed Wings

This is a web page for anyone who threw maple seeds as a child. You trim a seed's wing, nibble holes in it and change the weight of its nut. Then you toss a handful, and see whether they whirl, flutter or dive through the branches. Nothing tells a seed to spin: the page works out the air's push on each strip of the wing that you made.

## How to run it

You need the Stet toolchain, and Node 22.15 or later. Run this in the project's folder, and then open http://127.0.0.1:8080.

    stet run --watch

Stet's pages are experimental, and this one has been tried only in Chromium. High contrast (forced colors) isn't promised, since the chosen preset's name and the chosen kept design's weight can't be read there.

## A first experiment

Does a lighter nut keep a seed up for longer?

1. Open the page, which tosses six maple seeds. If you've used it before, press **Maple** and reload. If your device asks for less motion, press **Toss seeds** yourself.
2. Leave the seeds alone until they land, which takes about 12 seconds in slow motion.
3. Slide **Nut** down to 10 mg, press **Toss seeds**, and let those land too.

The field notes now read like this.

| Toss | Nut | Whirl | Flutter | Dive | Longest |
|-|-|-|-|-|-|
| 2 | 10 mg | 1 | 4 | 1 | 3.3 s |
| 1 | 95 mg | 5 | 0 | 1 | 3.9 s |

The lighter seeds come down sooner. Their balance point has moved out along the wing, so most of them flutter and don't whirl.

Next, drag the dots on the outline, or bite the wing with **Nibble**. Flick the handful in the sky, press beneath the seeds to fan them up, and sweep sideways to steer. Choose **Slower** to follow the air's push in the close-up. **Keep** a design that you like, **Race** it against others, and try the seven challenges. The ⓘ button lists the keys.

## What's proved, and what's only tested

A proof holds for every input, and a test only for the ones that it tries.

    stet prove
    stet test --scripts   # needs Chromium and Node, and takes several minutes

| | Proved | Only tested |
|-|-|-|
| Shape | No cell of the wing is counted that's under a hole or outside the outline. The weight adds up the nut and the counted cells, and each of those is in a strip. | The outline's curve, that a loose piece drops off, and the formulas for balance, inertia and strips. |
| Flight | A seed moves by gravity and the sum of the pushes on its nut and its own strips. Nothing else changes its speed or spin, unless it touches wood. | The size of each push, the wind, glancing off wood, and that every seed comes down. |
| Labels | Each tick in the air measures the seed's own rotation, and its label follows from the readings. The word that's chosen for a seed is its own label, and its room is inside the scene. Arrowheads are chosen for just the seeds that the rule names. | That the readings are right, measuring the words, and where a seed or an arrowhead appears. |
| Thrown seeds | A toss is built from the design that it's given, and its shape and weight never change. A landed seed keeps its label, time and place. | That the page tosses the workbench's design, and shows a thrown seed in the same way after an edit. |
| Races | Each entrant flies as it would alone, and keeps its design. Rows are in order of distance, and each has its own entrant's figures. Results qualify for Heavy hauler just as the rule says, and for no other challenge. | The picks, the twelve ways that seeds face, the means and their rounding, and the awarding of every challenge. |
| Shelf | Keep accepts a design just when the list that it's given has room and no twin. It stores an exact copy, under a key that's free. No design is removed without a yes. | That the list is the whole shelf, and that each button acts on the right design. |
| Records | A kept design is only given the distance of an identical design in the results. A champion is removed only after a farther one has been saved. | Finding what's saved, and that the results are those of a finished race. |
| Recovery | A tab never counts as missed an edit that was made since the page opened, or another tab's once it has an edited design. | That edits record the right visit and time, and that the workbench takes a missed one only when it should. |

**All that the page draws, shows and says is only tested.** So are the pointer, the keyboard, Undo, the layout at 1366 by 800 and on a phone, and that anything is really saved and read back. The scripts in test/ kill a real browser and crash its graphics, but restored tabs are only acted out. No test has the browser refuse a removal, and none can read a canvas's text, so they tell the three words apart by color and width.

**A proof doesn't rule out an error that stops the work partway.** Where they aren't proved, indexes, overflow, a design's limits and that a seed's inertia has an inverse are checked as the page runs.

## The rules

Time passes in ticks, 1,080 to a second of flight. A frame counts as 0.1 s at most, so a slow browser slows the seeds. Two designs are identical if they have the same outline, nut and holes, in whatever order those were bitten.

### Designing

- A drag moves only the dot that's held, though the others spread out along the wing when that's the tip. Holes stay where they are.
- The nut can't be bitten. Whatever is cut loose from it drops off, and Mend fills just the holes that cover the spot.
- Choosing a preset, or a picture on the shelf, in the notes or in a race's results, edits a copy of that design.
- Undo goes back 100 steps. A drag, a held key and such a choice are each one step.
- The keyboard edits in steps of 1 mm, where the pointer's are as fine as 0.1 mm. It can toss and send a gust, but can't flick the handful or hold the fan.
- A seed's balance point and air forces come from its edited shape. The wing is cut into cells of 0.4 mm, which are weighed, and grouped into strips of 4 mm. A cell counts if its middle is on the wing, so a width can be out by 0.4 mm. Those in the vein along the front edge are heavier.
- A strip's chord is the wing's width there. If it slants or has holes, it has the chord of a plain strip whose area is spread as widely.
- A seed is drawn with just the wing that it flies with, in specks of 0.2 mm that each go with the nearest cell along the wing. So a crumb that's too small to have a cell doesn't show, and a thread that's too thin for the cells is drawn as broken.

### Tossing

- Editing never changes a seed that has been thrown, and nor does anything that's done with the shelf.
- The air holds 48 seeds, and a toss that wouldn't fit is refused. Gust lifts them all.
- The notes have the last ten tosses. Older ones go at the first toss after they've landed.
- Seeds may leave the scene, where they're still counted but the fan can't follow. One that's in the air or from the latest toss has an arrowhead while its balance point is to the left, to the right or above. That's at the nearest point of the edge, points outward, and has its label's color. The close-up never hides it.
- The close-up follows one seed of the latest toss. Once that has landed, it's shown face on and as large as fits, with the readings that it landed with.

### Naming a fall

A fall is labeled from its measured rotation. Three readings are averaged, and each fades to 37% in 0.4 s. They are how fast the wing sweeps around the vertical (spin), how fast the seed turns about level axes (tumble), and how far the wing stands above the nut (tilt). The first of these that fits is the label.

1. A tilt over about 44° is a **dive**.
2. A spin of at least 1.5 turns a second, and at least 1.5 times the tumble, is a **whirl**.
3. A tumble of at least 1.5 turns a second is a **flutter**.
4. Anything else is a **dive**.

A wing that's steeper than 45° counts for less in the spin, so a seed that drills down nut first has none. Speed plays no part, so a stump that spins as it drops at 6 m/s is a whirl. A seed has a label after 0.2 s or on landing. It can change on the way down, and the seed keeps the one that it lands with.

A ribbon is gold for a whirl, pink for a flutter and blue for a dive. Each part keeps the color that it was traced in, though a change can show up to 0.03 s early.

Each seed of the latest toss that's in view has its word beneath it, or else above it or to one side. A word is whole, and clear of other words, the arrowheads, the close-up and the handful's caption. If the same word is already in the way, that one does for both seeds. A seed with no clear place, as behind the close-up, has none.

### The shelf

- Keep puts a copy of the design on the shelf, newest first. It adds nothing while an identical design is there, and the button then reads "Kept".
- The shelf holds 12. A full one refuses another design, and nothing is pushed off.
- A kept design stays as it was kept, until it's removed. Removing one asks first. Keeping and removing leave the workbench and its Undo steps alone.

### Races

- Up to four picks come from the workbench, the shelf, the presets and the champion. The first are made when Race is first pressed: the workbench and Maple, or Ash if the workbench has the maple. A design that's removed from the shelf leaves the picks.
- Start copies each pick, and abandons any running race and the last results. Nothing else changes a race or its results, and Finish only skips to the end.
- Identical designs run once, though each uses up a pick. With fewer than two different designs, Start changes nothing.
- A design's figures depend on that design alone. It drops twelve seeds from rest, 3 m above the starting line, into a steady breeze of 2 m/s. They face the same twelve ways in every race, with the same slight turns. There's no wood, fan or gust.
- Each entrant has a lane, and a letter that tags its seeds. The lanes are only drawn, and every seed starts from the same point.
- An entrant's distance is the mean of where its seeds land, and a flag marks it. A seed that lands upwind of the line counts as less than zero. Distances are rounded to 0.01 m, and the mean time aloft to 0.1 s.
- Its shares of whirl, flutter and dive divide the time that its seeds flew with a label. They're rounded down, and the points that are left go to those that lost most, so they total 100.
- The farthest is first. Distances that read the same share a place (1, 2, 2, 4), with the heavier nut listed first, and then the one that was picked first. The winner's letter is given if another entrant has its name, as in "Kept (B) wins".
- The view widens to keep every seed in it. On a low, wide meadow it also closes in as they come down, until the ruler shows about 12 m.
- The hidden scene stands still. The two share a speed, but each has its own Pause. In the meadow, tossing returns to the trees, and the gust key does nothing.
- A race uses none of the air's places, takes no toss number and adds no note.
- Heavy hauler takes a nut of 150 mg or more, and a better place than the Maple preset's design, wherever that was picked from. A tie won't do, and a race meets no other challenge.
- The champion is the best first row of any finished race. Only a distance that reads greater replaces it, and it takes no place on the shelf.

### A kept design's distance

- When a race ends, each entrant's distance is written on any identical design that's on the shelf then, wherever it was picked from. That changes neither the design nor the shelf's order. An abandoned race writes nothing, and nor does a toss.
- A design that's kept while it's in this tab's results has its distance at once. Any other has none until it races, even if it had one before it was removed.
- The shelf and the design's pick show the distance as the results do, and a screen reader gets it in their names. The workbench's and the presets' picks show none. On a narrow screen the picks slide, as does a touch screen's shelf beside the scene, so not all twelve are in view at once.

### Saving

The browser keeps the shelf and its distances, the champion, the challenges and your design, through a crash too. It doesn't keep tosses, picks, results or the steps to undo. What older versions of the page saved still opens.

- **A design that was never kept can be lost,** as when you choose a preset and then reload, or close its tab after editing in another.
- Each tab keeps its own design through a reload, and a new tab starts with the one that was edited last. All tabs share the shelf, its distances, the champion and the challenges.
- No tab loses what another has kept. So if two keep within a few milliseconds of each other, both designs stay, even if they're twins or make a thirteenth. If two races end that close together, the farther winner is the champion, but a tie may go to either.
- A kept design, a distance or a champion that the browser won't store isn't shown. The old champion stays, and so does a distance that was already stored.
- What a crash took comes back a moment after the page opens, and its challenges join any that have been met since. A design that comes back is no step to undo, and never replaces an edit that was made since the page opened. Edits are ordered by the device's clock.
- A tab that the browser restores takes the last edit only if it made that edit, or had never been edited. Otherwise it has whatever the browser gives back, which may be a minute old. So may a tab that was reloaded in the minute before the crash.

### Messages

- The shelf says when it's full, and when the browser won't store a design or its distance. Each of those goes when the workbench's design changes.
- Start says when it needs two different designs, and that goes in the same way. A refusal in the meadow only covers the last race's outcome.
- That outcome says if the browser wouldn't store the champion or a distance. It's about the race, so an edit leaves it as it is.

### After the browser's graphics restart

Every picture comes back by itself, in either scene, paused or not. Tosses, a race, its results and Undo carry on.

## What's simplified

This is a toy and not a wind tunnel. Each strip is a flat plate that feels no other's wake, and the coefficients were chosen so that the maple sinks and spins about as a real one does. Seeds are drawn, and strike twigs, at 4½ times their size. They pass through leaves and each other. A wing strikes only along its middle. For 0.12 s after a knock, a seed passes through any wood that's under 5 cm thick, so that it can't lodge in a fork. So of the seeds that touch wood in a plain toss, about one in 30 is never knocked.

## The code

It's all in site/src, where each file's claims are beside its code, and its tests are in a .tests file of the same name.

| Part | Files, in reading order |
|-|-|
| From a design to a body | design, presets, outline, blade, balance, body |
| Flight | geometry, air, motion, rotation, trees, glancing, wind, flight, toss, sky |
| Races | course, entrant, race, standings, picking, overlook |
| Other rules | hand, challenges, camera, labels, arrowheads, framing, offcuts, sheet, keeping, recovery, wording |
| What's saved | saving, visit, kept, distances, champion, achieved |
| Other state | workbench, outdoors, racing, awards, messages, gesture, keys |
| Views | app, bench, editor, shelf, thumbnail, scene, controls, close_up, meadow, picker, results, notes, count, trophies, help |
| Drawing, in pictures/ | easel, pen, seed, specimen, forces, flights, tools, landscape, track, runners |
| What tests share, in helpers/ | designs, tosses and races for the rules, and steps, readings, pixels and stored for the page |

- **To save something,** declare it in saving.stet, which lists all that's saved, where and why.
- **To change a race's figures,** change `distance_prefix` there too, since a stored distance isn't worked out again until its design races.
- **To add a canvas,** pass it to `keep_drawn`, in pictures/easel.stet.
- **To add a message** to the shelf or the meadow, list it in messages.stet, with what ends it.
- Spec functions, slow models and the tests' own figures and keys look like the code on purpose, so keep them apart from it.

The page uses Stet's look, icons, data table, tabs, dialog, toasts, tooltips, shortcuts and undo. It leaves extra/gestures and extra/zoomable, since nothing here pans or zooms, and extra/panes, since the workbench has a fixed shape and moves below the scene on a phone. The shelf is a row of pictures in a fixed order, so it needs no table or sorting. The picks are buttons and not widgets/combobox's MultiSelect, since a kept design is known by its picture and has no name to type. It also leaves `storage.records`, which shows a record before the browser has stored it.
