// Serves the built site, and drives Chromium on it, for the scripts to share.
import assert from "node:assert/strict";
import { spawn } from "node:child_process";
import { once } from "node:events";
import { existsSync, mkdtempSync, readFileSync, rmSync } from "node:fs";
import { createServer } from "node:http";
import { tmpdir } from "node:os";
import { extname, join } from "node:path";

const types = { ".html": "text/html", ".js": "text/javascript", ".wasm": "application/wasm" };

const server = createServer((request, response) => {
  const path = request.url.split("?")[0];
  const file = join(process.env.SITE, path === "/" ? "index.html" : path);
  if (!existsSync(file)) return response.writeHead(404).end();
  response.writeHead(200, { "content-type": types[extname(file)] ?? "" }).end(readFileSync(file));
});
await once(server.listen(0, "127.0.0.1"), "listening");

// Chromium quits when its pipe closes, so it can't outlive this script.
const profile = mkdtempSync(join(tmpdir(), "print-"));
const flags = ["--headless", "--no-sandbox", "--remote-debugging-pipe", `--user-data-dir=${profile}`];
const browser = spawn(process.env.CHROME ?? process.env.CHROME_PATH ?? "chromium", flags, {
  stdio: ["ignore", "ignore", "ignore", "pipe", "pipe"],
});
setTimeout(() => assert.fail("timed out"), 120_000).unref();

const waiting = [];
let unread = "";
browser.stdio[4].on("data", (chunk) => {
  const messages = (unread + chunk).split("\0");
  unread = messages.pop();
  for (const message of messages.map((text) => JSON.parse(text))) waiting[message.id]?.(message);
});

export async function send(method, params, sessionId) {
  const reply = await new Promise((resolve) => {
    const id = waiting.push(resolve) - 1;
    browser.stdio[3].write(JSON.stringify({ id, method, params, sessionId }) + "\0");
  });
  assert.equal(reply.error, undefined);
  return reply.result;
}

export const evaluate = async (expression, tab) => (await send("Runtime.evaluate", { expression }, tab)).result.value;

// These are expressions for the page to evaluate.
export const strips = `document.querySelector(".figures dd")?.textContent`;
export const button = (name) =>
  `[...document.querySelectorAll("button")].find((it) => (it.ariaLabel ?? it.textContent) === "${name}")`;

// Sends an event at a point of the pie, in the pie's own units.
export async function mouse(tab, type, x, y, button = "left") {
  const board = JSON.parse(await evaluate(`JSON.stringify(document.querySelector(".board").getBoundingClientRect())`, tab));
  const at = { x: board.x + ((x + 1180) / 2360) * board.width, y: board.y + ((y + 1180) / 2360) * board.height };
  await send("Input.dispatchMouseEvent", { type, ...at, button, clickCount: 1 }, tab);
}

// An expression gets no answer if a reload comes while it's on its way.
function unlessReloading(error) {
  if (error.actual?.message !== "Inspected target navigated or closed") throw error;
}

// Tries an expression until it's true.
export async function until(expression, tab) {
  const deadline = Date.now() + 60_000;
  while ((await evaluate(expression, tab).catch(unlessReloading)) !== true) {
    assert(Date.now() < deadline, `This never came true: ${expression}`);
    await new Promise((resolve) => setTimeout(resolve, 50));
  }
}

export const home = `http://127.0.0.1:${server.address().port}/`;

export function linkTo(design) {
  return `${home}#${Buffer.from(JSON.stringify(design)).toString("base64url")}`;
}

export async function openTab(url) {
  const { targetId } = await send("Target.createTarget", { url });
  return (await send("Target.attachToTarget", { targetId, flatten: true })).sessionId;
}

export async function quit() {
  await Promise.all([send("Browser.close"), once(browser, "exit")]);
  rmSync(profile, { recursive: true, force: true, maxRetries: 5 });
  server.close();
}
