#!/usr/bin/env node
// A page test can't drag with the right button, or turn the wheel with Control held. So this does
// both to the built site, by Chromium's own protocol. The page is Larkrise, at 1366 by 800.
import assert from "node:assert/strict";
import { spawn } from "node:child_process";
import { once } from "node:events";
import { mkdtempSync, readFileSync, rmSync, writeFileSync } from "node:fs";
import { createServer } from "node:http";
import { tmpdir } from "node:os";
import { extname, join } from "node:path";
import { setTimeout as sleep } from "node:timers/promises";

const types = { ".html": "text/html", ".js": "text/javascript", ".css": "text/css" };
const server = createServer((request, response) => {
  const path = new URL(request.url, "http://127.0.0.1").pathname.replace(/\/$/, "/index.html");
  try {
    const body = readFileSync(join(process.env.SITE, path));
    response.writeHead(200, { "content-type": types[extname(path)] ?? "image/svg+xml" }).end(body);
  } catch {
    response.writeHead(404).end();
  }
}).listen(0, "127.0.0.1");

const profile = mkdtempSync(join(tmpdir(), "moor-"));
const flags = ["--headless", "--remote-debugging-pipe", `--user-data-dir=${profile}`];

// Chromium refuses to start its sandbox as root.
if (process.getuid() === 0) flags.push("--no-sandbox");
const chromium = spawn(process.env.CHROME_PATH ?? process.env.CHROME ?? "chromium", flags, {
  stdio: ["ignore", "ignore", "ignore", "pipe", "pipe"],
  timeout: 120_000,
});

chromium.on("error", () => {
  writeFileSync(process.env.SKIP_FILE, "it needs Chromium");
  process.exit(0);
});

// Each message is JSON, and ends in a zero byte.
const replies = new Map();
let unread = "";
let sessionId;
chromium.stdio[4].on("data", (chunk) => {
  const messages = (unread + chunk).split("\0");
  unread = messages.pop();
  for (const reply of messages.map((text) => JSON.parse(text))) replies.get(reply.id)?.(reply);
});

async function send(method, params = {}) {
  const id = replies.size + 1;
  chromium.stdio[3].write(JSON.stringify({ id, method, params, sessionId }) + "\0");
  const reply = await new Promise((resolve) => replies.set(id, resolve));
  assert.equal(reply.error, undefined);
  return reply.result;
}

const mouse = (type, details) => send("Input.dispatchMouseEvent", { type, ...details });

// What the page shows, once it has had a second to catch up. It's undefined until there's a sky.
async function look() {
  await sleep(1000);
  const expression = `({
    shores: [...document.querySelectorAll(".shore")].map((shore) => shore.getAttribute("points")),
    view: document.querySelector("#sky").getAttribute("viewBox").split(" ").map(Number),
    mill: document.querySelector("[aria-label='Pin Mill']").getBoundingClientRect().toJSON(),
    ring: document.querySelector(".ring")?.getAttribute("transform"),
    canUndo: !document.querySelector("[aria-label=Undo]").disabled,
    saved: localStorage.length,
  })`;
  return (await send("Runtime.evaluate", { expression, returnByValue: true })).result.value;
}

try {
  const { targetId } = await send("Target.createTarget", { url: "about:blank" });
  ({ sessionId } = await send("Target.attachToTarget", { targetId, flatten: true }));
  const screen = { width: 1366, height: 800, deviceScaleFactor: 1, mobile: false };
  await send("Emulation.setDeviceMetricsOverride", screen);
  const url = `http://127.0.0.1:${server.address().port}/?village=larkrise`;
  await send("Page.navigate", { url });
  while ((await look()) === undefined);

  const opened = await look();
  const x = opened.mill.x + opened.mill.width / 2;
  const y = opened.mill.y + opened.mill.height / 2;

  // A drag with the right button moves neither an island nor the view, and saves nothing.
  const right = { button: "right", buttons: 2, clickCount: 1, y };
  await mouse("mousePressed", { ...right, x });
  await mouse("mouseMoved", { ...right, x: x + 100 });
  await mouse("mouseReleased", { ...right, buttons: 0, x: x + 100 });
  const dragged = await look();
  assert.deepEqual([dragged.shores, dragged.view], [opened.shores, opened.view]);
  assert.deepEqual([dragged.canUndo, dragged.saved], [false, 0]);

  // The wheel spins Mill, but with Control it zooms in instead.
  await mouse("mouseWheel", { x, y, deltaX: 0, deltaY: 1000 });
  const spun = await look();
  assert.match(spun.ring, /\(408 -703\) rotate\(15\)/);
  assert.deepEqual(spun.view, opened.view);
  await mouse("mouseWheel", { x, y, deltaX: 0, deltaY: -100, modifiers: 2 });
  const zoomed = await look();
  assert.deepEqual(zoomed.shores, spun.shores);
  assert.ok(zoomed.view[2] < spun.view[2]);
} finally {
  chromium.kill();
  await once(chromium, "close");
  server.close();
  rmSync(profile, { recursive: true, force: true, maxRetries: 5 });
}
