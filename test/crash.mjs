#!/usr/bin/env node
// Kills the browser soon after a challenge is met and the design is edited.
import { expectSoon, launch, sleep } from "./chromium.mjs";

const before = launch();
const tab = await before.open();
await tab.click("Ash", "Keep");

// Chromium writes its first saves to disk within this time, and then waits a minute.
await sleep(10_000);
await tab.click("Flake", "12 seeds", "Real time", "Toss seeds");
await expectSoon(() => tab.texts("[role=tab]"), ["Field notes", "Challenges 1/7"]);
await tab.run(() => {
  const slider = document.getElementById("nut");
  slider.value = 61;
  for (const name of ["input", "change"]) slider.dispatchEvent(new Event(name, { bubbles: true }));
});

await sleep(5000);
const figures = await tab.texts(".figures dd");
await before.kill();

const after = launch();
const reopened = await after.open();
await expectSoon(
  () => reopened.texts("output, .figures dd, .shelf .weight, [role=tab]"),
  ["61 mg", ...figures, "100 mg", "Field notes", "Challenges 1/7"],
);

await after.quit();
