#!/usr/bin/env node
// Crashes the browser's GPU process, as a driver's reset would, which wipes the page's canvases.
import { expectSoon, launch, sleep } from "./chromium.mjs";

const browser = launch([
  "--use-gl=angle",
  "--use-angle=swiftshader",
  "--enable-gpu",
  "--ignore-gpu-blocklist",
  "--enable-unsafe-swiftshader",
  // Chromium would give up on the GPU at the third crash, and then draw edges differently.
  "--disable-gpu-process-crash-limit",
]);

const tab = await browser.open();

// A hash of the pixels of every canvas that's on the page, whatever it's for.
const pictures = () =>
  tab.run(() =>
    [...document.querySelectorAll("canvas")].map((canvas) =>
      [...canvas.toDataURL()].reduce((hash, letter) => (hash * 31 + letter.charCodeAt()) | 0, 0),
    ),
  );

async function picturesOnceStill() {
  for (;;) {
    const earlier = await pictures();
    await sleep(500);
    await tab.run(() => new Promise(requestAnimationFrame));
    if ((await pictures()).join() === earlier.join()) return earlier;
  }
}

async function expectPicturesToOutlastRestart() {
  const before = await picturesOnceStill();
  await tab.run(() => {
    window.wasRestored = false;
    document.addEventListener("contextrestored", () => (window.wasRestored = true), true);
  });

  await browser.send("Browser.crashGpuProcess");
  await expectSoon(() => tab.run(() => window.wasRestored), true);
  await expectSoon(pictures, before);
}

await tab.click("Keep", "Ash", "Keep", "Real time", "Toss seeds");
await expectSoon(() => tab.texts(".close-up header span"), ["As it landed"]);
await expectPicturesToOutlastRestart();
await expectSoon(() => tab.texts(".notes .count"), ["5", "0", "1"]);
await tab.click("Undo");
await expectSoon(() => tab.texts(".presets [aria-pressed=true]"), ["Maple"]);

await tab.click("Race", "Slow", "Start");
await sleep(1000);
await tab.click("Pause");
await expectPicturesToOutlastRestart();
await tab.click("Finish");
await expectSoon(() => tab.texts(".results td:nth-child(3) strong"), ["7.17 m ", "5.47 m "]);
await expectPicturesToOutlastRestart();

await tab.click("Back to the trees", "Toss seeds");
await sleep(500);
await tab.click("Pause");
await expectPicturesToOutlastRestart();
await browser.quit();
