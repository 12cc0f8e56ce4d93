#!/usr/bin/env node
// However much of the gecko is terraced, a frame between moults may ask at most twice as much of the
// canvas as a new gecko's does. This counts the lines in the paths that are painted, and so gives
// the same answer on a busy machine. One frame in ten may do more, to paint something that's kept.
import assert from "node:assert";
import { fivePins, newGecko, withTab } from "./support/browser.mjs";

const scaleCount = 5433;

// This runs in the page. It paints no paths, and gives out frames only when `play` asks for them.
function countLines() {
  const { lineTo, addPath } = Path2D.prototype;
  let [painted, now, waiting] = [0, 0, []];
  Path2D.prototype.lineTo = function (...at) { this.lines = (this.lines ?? 0) + 1; lineTo.apply(this, at); };
  Path2D.prototype.addPath = function (path) { this.lines = (this.lines ?? 0) + (path.lines ?? 0); addPath.call(this, path); };
  for (const pen of [CanvasRenderingContext2D, OffscreenCanvasRenderingContext2D]) {
    pen.prototype.fill = pen.prototype.stroke = path => { painted += path?.lines ?? 0; };
  }

  window.requestAnimationFrame = callback => waiting.push(callback);
  window.play = async (frames, rate) => {
    const counts = [];
    while (counts.length < frames) {
      [painted, now] = [0, now + 1000 / rate];
      for (const callback of waiting.splice(0)) callback(now);
      await new Promise(go => setTimeout(go));
      if (painted > 0) counts.push(painted);
    }

    return counts;
  };
}

// Scraps of every age, on this share of the scales. A fifth of them have ink.
function scattered(share) {
  let seed = 1;
  const random = () => (seed = seed * 48271 % 2147483647) / 2147483647;
  const cells = Array.from({ length: scaleCount }, (_, cell) => cell).filter(() => random() < share);
  const scraps = cells.map(cell => ({ cell, revision: Math.floor(random() * 10), is_surveyed: random() < 0.2 }));
  return { ...newGecko, revision: 10, scraps };
}

async function measure(tab, save) {
  const settle = () => tab.run(() => play(12, 2));
  const usual = async () => (await tab.run(() => play(60, 60))).sort((a, b) => a - b)[53];
  const lines = {};
  await tab.open(save);
  await settle();
  lines.standing = await usual();
  await tab.keyDown("ArrowLeft");
  await tab.run(() => play(2, 2));
  lines.walking = await usual();
  await tab.keyUp("ArrowLeft");
  await tab.press("m");
  await settle();
  lines.wholeSheet = await usual();
  return lines;
}

await withTab(300, async tab => {
  await tab.prepare(countLines);
  const fresh = await measure(tab, newGecko);
  for (const [name, save] of Object.entries({ fivePins, half: scattered(0.5), all: scattered(1) })) {
    const lines = await measure(tab, save);
    for (const when in fresh) {
      const report = `${name}, ${when}: ${lines[when]} lines a frame, against ${fresh[when]} on a new gecko`;
      console.log(report);
      assert(lines[when] <= fresh[when] * 2, report);
    }
  }
});
