#!/usr/bin/env node
// Measures the frame rates that README.md gives. It takes three minutes, and needs an idle machine:
//
//     stet build && SITE=site/tmp/site slow/frame_rates.mjs
import assert from "node:assert";
import { setTimeout as sleep } from "node:timers/promises";
import { fivePins, newGecko, withTab } from "../test/support/browser.mjs";

// This runs in the page. It counts frames for so long, or until the note has this heading.
async function frameRate(seconds, lastHeading) {
  const start = await new Promise(requestAnimationFrame);
  for (let frames = 1; ; frames++) {
    const passed = (await new Promise(requestAnimationFrame) - start) / 1000;
    const heading = document.querySelector(".field-note strong").textContent;
    if (passed >= seconds || heading === lastHeading) return Math.round(frames / passed);
  }
}

async function measure(tab, save) {
  const rates = {};
  await tab.open(save);
  await sleep(3000);
  rates.standing = await tab.run(frameRate, 3);
  await tab.keyDown("ArrowLeft");
  rates.walking = await tab.run(frameRate, 3);
  await tab.keyUp("ArrowLeft");
  await tab.press("m");
  rates.zooming = await tab.run(frameRate, 3);
  rates.wholeSheet = await tab.run(frameRate, 3);

  await tab.open(save);
  await tab.press("t");
  const whole = tab.run(frameRate, 120, "Fresh country");
  rates.shedding = await tab.run(frameRate, 120, "Inspection");
  rates.wholeMoult = await whole;
  return rates;
}

await withTab(400, async tab => {
  const [fresh, terraced] = [await measure(tab, newGecko), await measure(tab, fivePins)];
  console.table({ "new gecko": fresh, "five pins": terraced });
  for (const when in fresh) assert(terraced[when] >= fresh[when] / 2, `terraces are slow: ${when}`);
});
