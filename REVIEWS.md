# Reviews

## 2027-01-08, a second look, of c54b83d

**Two bugs, both in what's drawn.** Neither loses a design or changes a figure.

### Bugs

1. **After the browser's graphics restart, the trees, the wings and the shelf's pictures stay blank.**
   - **Input:** In Chromium with accelerated canvases, keep Maple and Ash, toss, and let the seeds land. Crash the GPU process, which stands in for a graphics driver's reset. Wait 12 s, and toss again. I used DevTools' `Browser.crashGpuProcess`, with `--use-gl=angle --use-angle=swiftshader --enable-gpu --ignore-gpu-blocklist --enable-unsafe-swiftshader`.
   - **Right answer:** The pictures come back. The browser restored all twelve canvases on the page, and the page went on running. SPEC.md has seeds fall through branches, and README.md says that a kept design is known by its picture.
   - **What it did:** The scene had no sky, trees or ground. Every seed there was a bare nut, even those of the new toss. The sheet had dots and no seed, and the presets, the shelf and the earlier note had no pictures. There was no message. A reload brought the pictures back, but it also clears the tosses and Undo.
2. **Part of a steep, thin wing is still drawn after it has been bitten off.**
   - **Input:** Choose Dart. Drag the tip as far down and to the left as it goes, and then both dots beside it as far up as they go. Choose Nibble, and press on the wing 10 mm from the middle of the nut. The ribs are then 10/-10, 10/-10, 12/-12 and 120/100, the tip is at (200, -180), and the hole is at (100, 0).
   - **Right answer:** Only the nut and its stump show. README.md says "Bite right across the wing and the loose end drops off", and the hint below the sheet says so too.
   - **What it did:** The figures were the stump's, at 25 mm² in 3 strips. But a row of brown dashes, over 2 cm long, floated on the sheet where the end had been, and showed faintly in its pictures on the shelf and in the notes. A wing that zigzags leaves several rows.

### What I tried

I read the review below, and looked elsewhere. All but the fan was tried on the built page, in Chromium.

- **The fan,** held under a seed for up to 10 s, on 1,500 random designs, a third of them bitten across. Every seed came down, and the fanned one never passed 6.4 m/s or was seen inside thick wood.
- **The drawn wing against its stated area,** on 120 random designs with up to 200 holes. They agreed to within 9 mm².
- **Storage:** a reload, a closed tab and a quit straight after a removal, a crashed tab, a frozen one, clearing the site's data while it's open, and plain HTTP. I also opened what b143548 had saved, before there were races, with a tab of that build still in use. No kept design was lost, and no removed one came back.
- **Long use:** 37 quick tosses with the notes sorted both ways, and 150 trips to the meadow and back. Time kept its speed, and the heap went from 5 MB to 11 MB. A race had the same figures with the JavaScript compiler off.
- **Thirteen screens,** from 320 by 568 to 3440 by 1300, with a full shelf and four results. The page never overflowed sideways, and results that didn't fit could be scrolled. I also tried dark mode and high contrast.

I didn't try another browser, a real phone or a real screen reader.

### For the owner to decide

1. **In high contrast, the chosen preset's name and the chosen kept design's weight can't be read.** With forced colors they're black on near black, or white on near white. Nothing promises that mode. Should it work?
2. **"A race needs two different designs. Pick another, or edit yours." stays up after you've edited yours.** Pick only the workbench and Maple while holding the maple, press Start, and slide the nut to 120 mg. Should it go then, as "The shelf is full" now does?

## 2027-01-08, of 3406a11

**No bug found.**

### What I tried

- **Flight,** on random designs that favored the limits, many of them bitten through: 2,700 handfuls lobbed or flicked at full speed, some into gusts, 7,500 tosses dropped into the trees' forks, and 1,500 race entrants. Every seed came down, and no tossed seed's speed ran away. Distances were from 0.29 m to 8.73 m.
- **Biting** straight across 3,000 random wings. The loose end dropped off every time.
- **The built page in Chromium,** by mouse, keyboard and touch, at 1366 by 800 and on a phone, with a look at 900 by 500: twelve distances, identical picks, the largest wing half eaten away, 48 seeds in the air, Undo past 100 steps, Enter held on a ×, and shortcuts after the focused control has gone. One design had the same figures by Finish as at Real time after a reload.
- **Storage:** two tabs, going Back to a page after another tab had changed the shelf, a full browser, a blocked one, a refused removal, and four kills of the browser. The shelf and its distances came back right each time, the champion did when I looked, and no removed design returned. Each refusal was reported.

I didn't try another browser or a real screen reader.

### For the owner to decide

1. **A crash loses the latest challenges and edits, without a word.** I met Moth-eaten with a 60 mg nut, and killed the browser a few seconds later. It reopened at "Challenges 0/7", with an earlier design. README.md says that the browser keeps both, and only that no test crashes it. Should they outlast a crash, as the shelf does?
2. **A design that was never kept is easy to lose,** as README.md says. Drag the tip, choose Ash and reload: the wing is gone, and Undo is disabled. The same goes for a champion that was never kept, once another design beats it. Is that still acceptable?
3. **When storage is full or blocked, a notice covers Start and Finish** at 1366 by 800. It reads "Your changes couldn't be saved on this device", and a click on Start does nothing while it's there. It has a Dismiss button. Should it move?
4. **"This browser wouldn’t store that design" can stand beside "Kept".** With storage full, press Keep on Lace, and then choose a kept design. The last ticket mended this for "The shelf is full" alone. Should this message go too?

Two tabs that keep at the same instant did make "Shelf 13/12", as README.md says they can. Nothing was lost.
