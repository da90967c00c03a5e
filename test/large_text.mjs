#!/usr/bin/env node
// A page test can't change the browser's font size, so this opens the built site in Chromium itself.
// site/src/board.tests asks the same of the usual font.
import assert from "node:assert/strict";
import { spawn, spawnSync } from "node:child_process";
import { once } from "node:events";
import fs from "node:fs";
import http from "node:http";
import os from "node:os";
import path from "node:path";

const { CHROME, CHROME_PATH, SITE, SKIP_FILE } = process.env;
const program = [CHROME_PATH, CHROME, "chromium", "chromium-browser", "google-chrome"]
  .find(name => name && spawnSync(name, ["--version"]).status === 0);
if (!program) {
  fs.writeFileSync(SKIP_FILE, "there's no Chromium");
  process.exit(0);
}

const types = { ".html": "text/html", ".js": "text/javascript", ".css": "text/css" };
const server = http.createServer((request, response) => {
  const file = path.join(SITE, request.url.startsWith("/?") ? "index.html" : request.url);
  response.setHeader("content-type", types[path.extname(file)] ?? "image/svg+xml");
  fs.readFile(file, (error, body) => response.writeHead(error ? 404 : 200).end(body));
}).listen(0, "127.0.0.1").unref();

// It only ever opens this site, and its own sandbox can't start as root.
const profile = fs.mkdtempSync(path.join(os.tmpdir(), "large-text-"));
const browser = spawn(
  program,
  ["--headless", "--no-sandbox", "--remote-debugging-pipe", `--user-data-dir=${profile}`],
  { stdio: ["ignore", "ignore", "ignore", "pipe", "pipe"], timeout: 120_000 },
);

const waiting = [];
let sessionId, unread = "";
browser.stdio[4].setEncoding("utf8").on("data", text => {
  const messages = (unread + text).split("\0");
  unread = messages.pop();
  for (const message of messages.map(it => JSON.parse(it))) waiting[message.id]?.(message.result);
});

function send(method, params) {
  return new Promise(resolve => {
    const id = waiting.push(resolve) - 1;
    browser.stdio[3].write(JSON.stringify({ id, method, params, sessionId }) + "\0");
  });
}

async function inPage(work, ...values) {
  const expression = `(${work})(...${JSON.stringify(values)})`;
  const reply = await send("Runtime.evaluate", { expression, returnByValue: true, awaitPromise: true });
  return reply?.result.value;
}

const settle = () => inPage(() => new Promise(done => requestAnimationFrame(() => setTimeout(done))));

async function resize(width, height, fontSize) {
  await send("Page.setFontSizes", { fontSizes: { standard: fontSize } });
  await send("Emulation.setDeviceMetricsOverride", { width, height, deviceScaleFactor: 1, mobile: false });
  await settle();
  assert.equal(await inPage(() => getComputedStyle(document.documentElement).fontSize), `${fontSize}px`);
}

const boxes = selector => inPage(
  it => [...document.querySelectorAll(it)].map(element => element.getBoundingClientRect().toJSON()),
  selector,
);

const middle = box => ({ x: box.x + box.width / 2, y: box.y + box.height / 2 });

async function click(selector, number) {
  await inPage((it, at) => document.querySelectorAll(it)[at].scrollIntoView({ block: "nearest" }), selector, number);
  const point = middle((await boxes(selector))[number]);
  for (const type of ["mousePressed", "mouseReleased"]) {
    await send("Input.dispatchMouseEvent", { type, ...point, button: "left", clickCount: 1 });
  }

  await settle();
}

async function checkShape(where) {
  const isNear = (a, b) => Math.abs(a - b) < 1;
  const [[fence], [drawing], [caption], letters, numbers, buttons, earths] = await Promise.all(
    ["#fence", "#soil > svg", ".caption", ".letters span", ".numbers span", ".patch", ".earth"].map(boxes),
  );

  assert(isNear(drawing.width, drawing.height) && isNear(fence.width, fence.height), `not square ${where}`);
  assert(drawing.width > fence.width * 0.7 && caption.top >= drawing.bottom, `crowded ${where}`);
  for (const [i, { x, y }] of earths.map(middle).entries()) {
    const [letter, number, button] = [letters[i % 7], numbers[Math.floor(i / 7)], buttons[i]];
    assert(isNear(middle(letter).x, x) && isNear(middle(number).y, y), `a label is off its patch ${where}`);
    assert(isNear(middle(button).x, x) && isNear(middle(button).y, y), `a button is off its patch ${where}`);
    assert(button.width >= 24 && number.height <= button.height, `a patch is too small ${where}`);
  }
}

try {
  const { targetId } = await send("Target.createTarget", { url: "about:blank" });
  ({ sessionId } = await send("Target.attachToTarget", { targetId, flatten: true }));
  await send("Page.enable");
  await send("Page.navigate", { url: `http://127.0.0.1:${server.address().port}/?field=12` });
  for (let frames = 0; (await boxes(".earth"))?.length !== 49; frames++) {
    assert(frames < 2000, "the field was never drawn");
    await settle();
  }

  await resize(740, 340, 24);
  await click(".place", 0);
  await click(".earth", 6 * 7);
  assert.equal(
    await inPage(() => document.querySelector("#shed-remark").textContent),
    "There's no room at A7. Turn the bed, or try another patch.",
  );

  for (const fontSize of [9, 20, 24, 32, 48, 72]) {
    for (const [width, height] of [[341, 162], [320, 480], [390, 664], [740, 340], [844, 390], [1366, 650]]) {
      await resize(width, height, fontSize);
      await checkShape(`at ${width} × ${height} with a font size of ${fontSize}`);
    }
  }
} finally {
  // If it were killed, its helpers would go on writing to the profile.
  sessionId = undefined;
  send("Browser.close");
  await once(browser, "close");
  await fs.promises.rm(profile, { recursive: true, force: true, maxRetries: 10 });
}
