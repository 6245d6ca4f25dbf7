# Reviews

## 2027-01-08, of 3406a11

**No bug found.**

### What I tried

- **Flight,** on random designs that favored the limits, many of them bitten through: 2,700 handfuls lobbed or flicked at full speed, some into gusts, 7,500 tosses dropped into the trees' forks, and 1,500 race entrants. Every seed came down, and no tossed seed's speed ran away. Distances were from 0.29 m to 8.73 m.
- **Biting** straight across 3,000 random wings. The loose end dropped off every time.
- **The built page in Chromium,** by mouse, keyboard and touch, at 1366 by 800 and on a phone, with a look at 900 by 500: twelve distances, identical picks, the largest wing half eaten away, 48 seeds in the air, Undo past 100 steps, Enter held on a ×, and shortcuts after the focused control has gone. One design had the same figures by Finish as at Real time after a reload.
- **Storage:** two tabs, going Back to a page after another tab had changed the shelf, a full browser, a blocked one, a refused removal, and four kills of the browser. The shelf and its distances came back right each time, the champion did when I looked, and no removed design returned. Each refusal was reported.

I didn't try another browser or a real screen reader.

### For the owner to decide

1. **A crash loses the latest challenges and edits, without a word.** I met Moth-eaten with a 60 mg nut, and killed the browser a few seconds later. It reopened at "Challenges 0/7", with an earlier design. README.md says that the browser keeps both, and only that no test crashes it. Should they outlast a crash, as the shelf does?
2. **A design that was never kept is easy to lose,** as README.md says. Drag the tip, choose Ash and reload: the wing is gone, and Undo is disabled. The same goes for a champion that was never kept, once another design beats it. Is that still acceptable?
3. **When storage is full or blocked, a notice covers Start and Finish** at 1366 by 800. It reads "Your changes couldn't be saved on this device", and a click on Start does nothing while it's there. It has a Dismiss button. Should it move?
4. **"This browser wouldn’t store that design" can stand beside "Kept".** With storage full, press Keep on Lace, and then choose a kept design. The last ticket mended this for "The shelf is full" alone. Should this message go too?

Two tabs that keep at the same instant did make "Shelf 13/12", as README.md says they can. Nothing was lost.
