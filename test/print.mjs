#!/usr/bin/env node
// Prints the built site's true-size plan to PDF, since a page test isn't split into sheets. It has
// to take the pages that it says it does, on both papers, without being shrunk to fit them.
import assert from "node:assert/strict";
import { spawn } from "node:child_process";
import { once } from "node:events";
import { existsSync, mkdtempSync, readFileSync, rmSync } from "node:fs";
import { createServer } from "node:http";
import { tmpdir } from "node:os";
import { extname, join } from "node:path";
import { inflateSync } from "node:zlib";

const papers = { A4: [210, 297], Letter: [215.9, 279.4] };
const pagesByDish = { 18: 1, 19: 1, 20: 2, 23: 2, 26: 2, 27: 3, 30: 3 };
const types = { ".html": "text/html", ".js": "text/javascript", ".wasm": "application/wasm" };

const server = createServer((request, response) => {
  const path = request.url.split("?")[0];
  const file = join(process.env.SITE, path === "/" ? "index.html" : path);
  if (!existsSync(file)) return response.writeHead(404).end();
  response.writeHead(200, { "content-type": types[extname(file)] ?? "" }).end(readFileSync(file));
});
await once(server.listen(0, "127.0.0.1"), "listening");

// Chromium quits when its pipe closes, so it can't outlive this script.
const profile = mkdtempSync(join(tmpdir(), "print-"));
const flags = ["--headless", "--no-sandbox", "--remote-debugging-pipe", `--user-data-dir=${profile}`];
const browser = spawn(process.env.CHROME ?? process.env.CHROME_PATH ?? "chromium", flags, {
  stdio: ["ignore", "ignore", "ignore", "pipe", "pipe"],
});
setTimeout(() => assert.fail("timed out"), 120_000).unref();

const waiting = [];
let unread = "";
browser.stdio[4].on("data", (chunk) => {
  const messages = (unread + chunk).split("\0");
  unread = messages.pop();
  for (const message of messages.map((text) => JSON.parse(text))) waiting[message.id]?.(message);
});

async function send(method, params, sessionId) {
  const reply = await new Promise((resolve) => {
    const id = waiting.push(resolve) - 1;
    browser.stdio[3].write(JSON.stringify({ id, method, params, sessionId }) + "\0");
  });
  assert.equal(reply.error, undefined);
  return reply.result;
}

// Tries an expression until it's true.
async function until(expression, tab) {
  while ((await send("Runtime.evaluate", { expression }, tab)).result.value !== true) {
    await new Promise((resolve) => setTimeout(resolve, 50));
  }
}

async function openPlan(dish_cm) {
  const lines = [{ points: [[-200, 0], [200, 0]], copies: 1 }];
  const link = Buffer.from(JSON.stringify({ lines, dish_cm })).toString("base64url");
  const url = `http://127.0.0.1:${server.address().port}/#${link}`;
  const { targetId } = await send("Target.createTarget", { url });
  const { sessionId: tab } = await send("Target.attachToTarget", { targetId, flatten: true });
  await until(`document.querySelector(".figures dd")?.textContent === "1"`, tab);
  for (const selector of ["[role=tab]:last-of-type", ".choice input"]) {
    await until(`document.querySelector("${selector}").click() ?? true`, tab);
  }
  await until(`document.querySelector(".poster-page") !== null`, tab);
  return tab;
}

// How many points a CSS pixel is on each page, which the first two transforms of its drawing set.
function scales(pdf) {
  return [...pdf.matchAll(/\/Type \/Page\b[^]*?\/Contents (\d+) 0 R/g)].map(([, id]) => {
    const [, stream] = pdf.match(new RegExp(`\n${id} 0 obj[^]*?stream\n([^]*?)\nendstream`));
    const drawing = inflateSync(Buffer.from(stream, "latin1")).toString();
    const [outer, inner] = drawing.matchAll(/^(\S+) 0 0 \S+ \S+ \S+ cm$/gm);
    return (outer[1] * inner[1]).toFixed(3);
  });
}

for (const [dish, pages] of Object.entries(pagesByDish)) {
  const tab = await openPlan(Number(dish));
  for (const [paper, [width, height]] of Object.entries(papers)) {
    const size = { paperWidth: width / 25.4, paperHeight: height / 25.4 };
    const pdf = Buffer.from((await send("Page.printToPDF", size, tab)).data, "base64");
    assert.deepEqual(scales(pdf.toString("latin1")), Array(pages).fill("0.750"), `${dish} cm, ${paper}`);
  }
}

await Promise.all([send("Browser.close"), once(browser, "exit")]);
rmSync(profile, { recursive: true, force: true, maxRetries: 5 });
server.close();
