#!/usr/bin/env node
// Crashes the browser's GPU process, as a driver's reset would, which wipes the page's canvases.
import { expectSoon, launch, sleep } from "./chromium.mjs";

const browser = launch([
  "--use-gl=angle",
  "--use-angle=swiftshader",
  "--enable-gpu",
  "--ignore-gpu-blocklist",
  "--enable-unsafe-swiftshader",
]);

const tab = await browser.open();

// A hash of each canvas's pixels.
const pictures = () =>
  tab.run(() =>
    [...document.querySelectorAll(".scene > canvas")].map((canvas) =>
      [...canvas.toDataURL()].reduce((hash, letter) => (hash * 31 + letter.charCodeAt()) | 0, 0),
    ),
  );

async function still(read) {
  for (;;) {
    const earlier = JSON.stringify(await read());
    await sleep(500);
    await tab.run(() => new Promise(requestAnimationFrame));
    if (JSON.stringify(await read()) === earlier) return JSON.parse(earlier);
  }
}

async function expectPicturesToOutlastRestart() {
  const before = await still(pictures);
  await tab.run(() => {
    window.wasRestored = false;
    document.addEventListener("contextrestored", () => (window.wasRestored = true), true);
  });

  await browser.send("Browser.crashGpuProcess");
  await expectSoon(() => tab.run(() => window.wasRestored), true);
  await expectSoon(pictures, before);
}

await tab.click("Keep", "Ash", "Keep", "Real time", "Toss seeds");
await expectSoon(() => tab.texts(".close-up header span"), ["As it landed"]);
await expectPicturesToOutlastRestart();
await expectSoon(() => tab.texts(".notes .count"), ["5", "0", "1"]);
await tab.click("Undo");
await expectSoon(() => tab.texts(".presets [aria-pressed=true]"), ["Maple"]);
await browser.quit();
