#!/usr/bin/env node
// Prints the built site's true-size plan to PDF, since a page test isn't split into sheets. It has
// to take the pages that it says it does, on both papers, without being shrunk to fit them.
import assert from "node:assert/strict";
import { inflateSync } from "node:zlib";
import { linkTo, openTab, quit, send, strips, until } from "./lib/chromium.mjs";

const papers = { A4: [210, 297], Letter: [215.9, 279.4] };
const pagesByDish = { 18: 1, 19: 1, 20: 2, 23: 2, 26: 2, 27: 3, 30: 3 };

async function openPlan(dish_cm) {
  const lines = [{ points: [[-200, 0], [200, 0]], copies: 1 }];
  const tab = await openTab(linkTo({ lines, dish_cm }));
  await until(`${strips} === "1"`, tab);
  for (const selector of ["[role=tab]:last-of-type", ".choice input"]) {
    await until(`document.querySelector("${selector}").click() ?? true`, tab);
  }
  await until(`document.querySelector(".poster-page") !== null`, tab);
  return tab;
}

// How many points a CSS pixel is on each page, which the first two transforms of its drawing set.
function scales(pdf) {
  return [...pdf.matchAll(/\/Type \/Page\b[^]*?\/Contents (\d+) 0 R/g)].map(([, id]) => {
    const [, stream] = pdf.match(new RegExp(`\n${id} 0 obj[^]*?stream\n([^]*?)\nendstream`));
    const drawing = inflateSync(Buffer.from(stream, "latin1")).toString();
    const [outer, inner] = drawing.matchAll(/^(\S+) 0 0 \S+ \S+ \S+ cm$/gm);
    return (outer[1] * inner[1]).toFixed(3);
  });
}

for (const [dish, pages] of Object.entries(pagesByDish)) {
  const tab = await openPlan(Number(dish));
  for (const [paper, [width, height]] of Object.entries(papers)) {
    const size = { paperWidth: width / 25.4, paperHeight: height / 25.4 };
    const pdf = Buffer.from((await send("Page.printToPDF", size, tab)).data, "base64");
    assert.deepEqual(scales(pdf.toString("latin1")), Array(pages).fill("0.750"), `${dish} cm, ${paper}`);
  }
}

await quit();
