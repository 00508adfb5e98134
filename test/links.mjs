#!/usr/bin/env node
// Follows links in a tab that's already open, where a page test would load the page afresh. The
// baker's history, and any press that they're holding, are then still there as the link opens.
import assert from "node:assert/strict";
import { button, evaluate, home, linkTo, mouse, openTab, quit, send, strips, until } from "./lib/chromium.mjs";

const across = { points: [[-200, 0], [200, 0]], copies: 1 };
const down = (x) => ({ points: [[x, -200], [x, 200]], copies: 1 });
const ladder = (rungs) => ({ lines: [across, ...[0, 500, -500].slice(0, rungs).map(down)] });

const tab = await openTab(home);
const run = (expression) => evaluate(expression, tab);
const busy = `document.querySelector(".busy")?.textContent`;
const saved = () => run(`JSON.stringify(localStorage)`);

// A pie isn't woven until its job is let through, so nothing depends on the machine's speed.
await until(`${strips} === "4"`, tab);
await run(`{
  const post = Worker.prototype.postMessage;
  window.held = [];
  Worker.prototype.postMessage = function (...job) { held.push(() => post.apply(this, job)); };
}`);

const weaveOne = () => until(`held.length > 0 && (held.shift()(), true)`, tab);
const settle = () => until(`held.shift()?.(), ${busy} === undefined`, tab);

async function choose(name) {
  await run(`${button(name)}.click()`);
  await settle();
}

async function follow(design) {
  await run(`location.hash = "${new URL(linkTo(design)).hash}"`);
  await until(`location.hash === ""`, tab);
}

const pressWithControl = (key) => send("Input.dispatchKeyEvent", { type: "keyDown", key, modifiers: 2 }, tab);

// Undo and Redo aren't taken, by their buttons or their keys.
for (const name of ["Hearts", "Swirl"]) await choose(name);
await pressWithControl("z");
await until(`${strips} === "5"`, tab);
let own = await saved();
for (const [name, key, rungs] of [["Redo", "y", 1], ["Undo", "z", 2]]) {
  await follow(ladder(rungs));
  assert.equal(await run(`${button(name)}.disabled`), true);
  await pressWithControl(key);
  await settle();
  assert.equal(await run(strips), `${rungs + 1}`);
  assert.equal(await saved(), own);
}

// A press from before the link does nothing to its pie.
for (const [tool, from, to] of [["Draw", -200, 200], ["Flip", 0, 0], ["Erase", -700, -700]]) {
  await follow(ladder(1));
  await settle();
  await choose(tool);
  await mouse(tab, "mousePressed", from, 0);
  await follow(ladder(2));
  await settle();
  await mouse(tab, "mouseMoved", to, 0);
  await mouse(tab, "mouseReleased", to, 0);
  await settle();
  assert.equal(await saved(), own, tool);
}

// A change from before two links is made to the baker's own pie, and one between them isn't taken.
await run(`${button("Bare pie")}.click()`);
await follow(ladder(1));
await follow(ladder(3));
await weaveOne();
await weaveOne();
await until(`${strips} === "2"`, tab);
assert.match(await run(busy), /A link is opening/);
own = await saved();
await mouse(tab, "mousePressed", -700, 0);
await mouse(tab, "mouseReleased", -700, 0);
await settle();
assert.equal(await run(strips), "4");
assert.equal(await saved(), own);
await send("Page.reload", {}, tab);
await until(`window.held === undefined && ${strips} === "0"`, tab);

// A page test's clipboard never refuses.
await run(`navigator.clipboard.write = navigator.clipboard.writeText =
  () => Promise.reject(new DOMException("", "NotAllowedError"))`);
await run(`${button("Copy link")}.click()`);
await until(`document.body.textContent.includes("This browser wouldn't copy the link.")`, tab);
assert.doesNotMatch(await run(`document.body.textContent`), /has been copied/);

await quit();
