# Spinning Seed Wings

Trim the wing of a maple seed, toss it, and see whether it whirls, flutters or dives through the branches. Each seed is a rigid body in three dimensions, pushed by the air on each strip of its wing and drawn on a 2D canvas. Nothing tells it to spin.

The page is written in Stet, whose pages are experimental. It has been tried only in Chromium.

    stet run --watch    # serves it at http://127.0.0.1:8080, and needs Node 22.15 or later
    stet prove
    stet test           # most of the page's tests need Chromium

## How to use it

- **Design** a seed by dragging the dots on its outline, nibbling or mending holes, and sliding the nut's weight. Bite right across the wing and the loose end drops off. Holes stay where they are when the outline moves.
- **Toss** with the button, or grab the handful in the sky and flick it. The air holds 48 seeds.
- **Fan** the seeds by pressing beneath them, and sweep sideways to steer. Gust lifts them all.
- **Watch** each ribbon turn gold for a whirl, pink for a flutter and blue for a dive. The close-up shows the push on each strip, which is easiest to follow at Slower.
- **Compare** the last ten tosses in the field notes, and try the six challenges.

The ⓘ button lists the keys. The browser keeps your design and your challenges, but not your tosses.

## Its rules

### A seed's balance point and air forces come from its edited shape

The wing is cut into cells of 0.4 mm, which are weighed, and grouped into strips of 4 mm.

- **Proved:** a toss's seeds are built from the design that it was given. No cell under a hole is counted. The weight and the moments that give the balance point are exact sums over the nut and the counted cells, and the strips are made from those same cells.
- **Only tested:** that the cells fill the outline, that a piece that's cut loose drops off, the division that turns moments into a point, each strip's size and place, and all of the forces and motion. Tests compare these with figures worked out by hand, and check that still air never gives a seed energy.

### Its fall is labeled from its measured rotation

Three things are averaged, favoring the last 0.4 s: how fast the wing sweeps around the vertical (spin), how fast the seed turns about level axes (tumble), and how far the wing stands above the nut (tilt). The first of these that fits is the label.

1. A tilt over about 44° is a **dive**.
2. A spin of at least 1.5 turns a second, and at least 1.5 times the tumble, is a **whirl**.
3. A tumble of at least 1.5 turns a second is a **flutter**.
4. Anything else is a **dive**.

A wing that's steeper than 45° counts for less in the spin, so a seed that drills down nut first has none. A label can change on the way down, and a seed keeps the one that it lands with. Speed plays no part, so a heavy seed that tumbles as it drops is a flutter.

- **Proved:** the label follows from those three readings as listed, and every seed has one after 0.2 s or on landing.
- **Only tested:** the measuring, and that the ribbons, the notes and the close-up show the label.

### Editing the design never changes a seed that has been thrown

Each toss has its own copy of the design, which only toss.stet could write to.

- **Proved:** a later toss or a gust leaves each earlier toss's record as it was, the passing of time never changes a seed's shape or weight, and clearing old tosses removes none that's still in the air. The compiler checks that only the scene makes time pass.
- **Only tested:** that the page draws a thrown seed, and reports its flight, the same way after an edit.

Twigs, the fan, flicking, challenges, Undo and saving are only tested.

## What's simplified

Each strip is a flat plate that feels no other's wake. The coefficients were chosen so that the maple sinks and spins about as a real one does, so this is a toy and not a wind tunnel. Seeds are drawn, and strike twigs, at 4½ times their size. They pass through leaves and each other.

## The code

It's all in site/src.

| Part | Files, in reading order |
|-|-|
| From a design to a body | design, presets, outline, blade, balance, body |
| Flight | geometry, air, motion, rotation, trees, glancing, wind, flight, toss, sky |
| Other rules | hand, challenges, camera, sheet |
| State | workbench, outdoors, gesture, keys |
| Views | app, bench, editor, thumbnail, scene, controls, close_up, notes, trophies, help |
| Drawing on the canvases | pictures/ |

It uses Stet's look, icons, data table, tabs, dialog, toasts, tooltips, shortcuts and undo. It leaves extra/gestures and extra/zoomable, since nothing here pans or zooms, and extra/panes, since the workbench has a fixed shape and moves below the scene on a phone.
