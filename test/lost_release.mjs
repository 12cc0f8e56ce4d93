#!/usr/bin/env node
// A menu or another window can take a button's release, so that the page just sees the mouse move
// with nothing held. A test tab can't do that, so this sends the events itself.
import assert from "node:assert";
import { newGecko, withTab } from "./support/browser.mjs";

// Letting go of a key saves the survey.
async function eastingOfMite(tab) {
  await tab.run(async () => { for (let n = 0; n < 20; n++) await new Promise(requestAnimationFrame); });
  await tab.press("ArrowUp");
  return tab.run(() => JSON.parse(localStorage.getItem("survey")).mite_x);
}

// A canvas only gets its hold on a pointer some time after the press, so on a busy machine the
// release can go astray first. This makes sure that it does.
function withholdPointer() {
  addEventListener("pointerdown", event => event.target.releasePointerCapture(event.pointerId), { once: true });
}

await withTab(200, async tab => {
  for (const [button, buttons, isWithheld] of [["left", 1], ["right", 2], ["left", 1, true], ["right", 2, true]]) {
    await tab.open(newGecko);
    if (isWithheld) await tab.run(withholdPointer);
    await tab.mouse({ type: "mousePressed", x: 450, y: 270, button, buttons, clickCount: 1 });
    for (const x of [600, 700]) await tab.mouse({ type: "mouseMoved", x, y: 270, buttons: 0 });
    assert.equal(await eastingOfMite(tab), newGecko.mite_x, `the ${button} button is stuck`);

    for (const type of ["mousePressed", "mouseReleased"]) {
      await tab.mouse({ type, x: 700, y: 270, button: "left", clickCount: 1 });
    }

    assert(await eastingOfMite(tab) > newGecko.mite_x + 20, "the next click did nothing");
  }
});
