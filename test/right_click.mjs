#!/usr/bin/env node
// A right click that begins on the board brings up no menu. Headless Chromium draws none, so this
// looks at whether the page cancels the event.
import assert from "node:assert/strict";
import { sleep, visit } from "./support/browser.mjs";

const squaresOf = (page, tint) =>
  page.read(`document.querySelector('[aria-label="${tint} piece"]').ariaDescription`);

async function pointIn(page, selector, across = 0.5, down = 0.5) {
  const box = await page.read(`document.querySelector("${selector}").getBoundingClientRect().toJSON()`);
  return { x: box.x + box.width * across, y: box.y + box.height * down };
}

async function bringsUpMenu(page, point) {
  await page.read(`window.menus = [], addEventListener("contextmenu", it => menus.push(it), true)`);
  await page.send("Input.dispatchMouseEvent", { type: "mouseMoved", ...point });
  await sleep(300); // Just after a move, the page waits for a frame before it draws another.
  for (const type of ["mousePressed", "mouseReleased"]) {
    await page.send("Input.dispatchMouseEvent", { type, ...point, button: "right", clickCount: 1 });
  }

  return page.read("menus.some(event => !event.defaultPrevented)");
}

// Leaves Coral one flip short of the Amber Plume.
async function setOut(page) {
  await page.click("Amber Plume");
  await page.play("Coral", "f");
  assert.equal(await squaresOf(page, "Coral"), "E7 F7 C8 D8 E8");
}

const page = await visit("player");
await page.play("Gold", "up up left left left left left");
await page.play("Mint", "r r up up up up up up up");
await setOut(page);
const menuAtE8 = await bringsUpMenu(page, await pointIn(page, ".board", 4.5 / 14, 7.5 / 14));
assert.deepEqual(await page.texts(".caption h2"), ["Amber Plume"]);
assert.equal(menuAtE8, false, "the menu came up over the moth");
assert.equal(await bringsUpMenu(page, await pointIn(page, "h1")), true);
process.exit(0);
