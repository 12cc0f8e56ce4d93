// Serves the built site on the loopback address, and drives it in a real Chromium with no GPU.
import { spawn } from "node:child_process";
import { once } from "node:events";
import fs from "node:fs";
import http from "node:http";
import os from "node:os";
import path from "node:path";

const types = { ".html": "text/html", ".js": "text/javascript", ".css": "text/css" };

// Sheet 7, after ten moults with five pins in its back and the mite by the last. It has no plates.
export const fivePins = JSON.parse(fs.readFileSync(new URL("five_pins.json", import.meta.url)));

export const newGecko = {
  seed: 7, revision: 0, surveyed: [], scraps: [], pins: [],
  mite_x: -310, mite_y: 376, places_found: [], times_swallowed: 0,
};

// Runs `play` with a tab of 900 by 540, and gives up after so many seconds.
export async function withTab(seconds, play) {
  const server = http.createServer((request, response) => {
    const file = path.join(process.env.SITE, request.url === "/" ? "index.html" : request.url);
    response.setHeader("content-type", types[path.extname(file)] ?? "text/html");
    response.end(fs.existsSync(file) ? fs.readFileSync(file) : "");
  });

  await once(server.listen(0, "127.0.0.1"), "listening");
  const profile = fs.mkdtempSync(path.join(os.tmpdir(), "gecko-"));
  const flags = ["--headless", "--disable-gpu", "--remote-debugging-pipe", `--user-data-dir=${profile}`];

  // Chromium's own sandbox doesn't start for root.
  if (process.getuid?.() === 0) flags.push("--no-sandbox");
  const chromium = spawn(process.env.CHROME_PATH ?? "chromium", flags, {
    stdio: ["ignore", "ignore", "pipe", "pipe", "pipe"],
    timeout: seconds * 1000,
  });

  // Chromium's helpers outlive it for a moment, and still write to the profile. They share its
  // standard error, which only closes when the last of them has gone.
  chromium.stderr.resume();
  const [send, exited] = [connect(chromium), once(chromium, "close")];
  try {
    const tab = openTab(send, `http://127.0.0.1:${server.address().port}`);
    await Promise.race([tab.then(play), exited.then(() => Promise.reject(Error("Chromium stopped")))]);
  } finally {
    chromium.kill();
    await exited;
    server.close();
    fs.rmSync(profile, { recursive: true, force: true, maxRetries: 10 });
  }
}

function connect(chromium) {
  const waiting = [];
  let unread = "";
  chromium.stdio[4].on("data", data => {
    const messages = (unread + data).split("\0");
    unread = messages.pop();
    for (const reply of messages.map(text => JSON.parse(text))) waiting[reply.id]?.(reply);
  });

  return (method, params, sessionId) => new Promise((resolve, reject) => {
    const id = waiting.push(reply => reply.error ? reject(Error(reply.error.message)) : resolve(reply.result)) - 1;
    chromium.stdio[3].write(JSON.stringify({ id, method, params, sessionId }) + "\0");
  });
}

async function openTab(sendToBrowser, address) {
  const { targetId } = await sendToBrowser("Target.createTarget", { url: "about:blank" });
  const { sessionId } = await sendToBrowser("Target.attachToTarget", { targetId, flatten: true });
  const send = (method, params) => sendToBrowser(method, params, sessionId);
  await send("Page.enable");
  await send("Emulation.setDeviceMetricsOverride", { width: 900, height: 540, deviceScaleFactor: 1, mobile: false });

  const tab = {
    // Calls a function in the page.
    async run(code, ...values) {
      const expression = `(${code})(...${JSON.stringify(values)})`;
      const reply = await send("Runtime.evaluate", { expression, awaitPromise: true, returnByValue: true });
      if (reply.exceptionDetails) throw Error(reply.result.description);
      return reply.result.value;
    },
    prepare: code => send("Page.addScriptToEvaluateOnNewDocument", { source: `(${code})()` }),
    async open(save) {
      await send("Page.navigate", { url: `${address}/blank` });
      await tab.run(text => localStorage.setItem("survey", text), JSON.stringify(save));
      await send("Page.navigate", { url: address });
      await tab.run(async () => {
        while (!document.querySelector("canvas")) await new Promise(go => setTimeout(go, 20));
      });
    },
    keyDown: key => send("Input.dispatchKeyEvent", { type: "keyDown", key, code: key }),
    keyUp: key => send("Input.dispatchKeyEvent", { type: "keyUp", key, code: key }),
    mouse: event => send("Input.dispatchMouseEvent", event),
    press: key => tab.keyDown(key).then(() => tab.keyUp(key)),
  };

  return tab;
}
