#!/usr/bin/env node
// Drags with the right mouse button, which a page test can't do.
import assert from "node:assert/strict";
import { button, evaluate, home, mouse, openTab, quit, strips, until } from "./lib/chromium.mjs";

const tab = await openTab(home);
const count = (selector) => evaluate(`document.querySelectorAll("${selector}").length`, tab);

async function drag(mouseButton) {
  for (const [type, x] of [["mousePressed", -300], ["mouseMoved", 0], ["mouseReleased", 300]]) {
    await mouse(tab, type, x, 400, mouseButton);
  }
}

await until(`${strips} === "4"`, tab);
await evaluate(`${button("Bare pie")}.click()`, tab);
await until(`${strips} === "0"`, tab);

await drag("right");
await until(`document.querySelector(".busy") === null`, tab);
assert.equal(await evaluate(strips, tab), "0");
assert.equal(await count(".toast"), 0);

// The same drag does draw with the left one.
await drag("left");
await until(`${strips} === "4"`, tab);

await quit();
