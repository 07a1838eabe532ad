#!/usr/bin/env node
// A right click that begins on the board brings up no menu. Headless Chromium draws none, so this
// looks at whether the page cancels the event.
import assert from "node:assert/strict";
import { sleep, visit } from "./support/browser.mjs";

const squaresOf = (page, tint) =>
  page.read(`document.querySelector('[aria-label="${tint} piece"]').ariaDescription`);

async function pointIn(page, selector, across = 0.5, down = 0.5) {
  const box = await page.read(`document.querySelector("${selector}").getBoundingClientRect().toJSON()`);
  return { x: box.x + box.width * across, y: box.y + box.height * down };
}

const pointAt = (page, column, row) =>
  pointIn(page, ".board", ("ABCDEFGHIJKLMN".indexOf(column) + 0.5) / 14, (row - 0.5) / 14);

async function bringsUpMenu(page, deed) {
  await page.read("window.menu = null");
  await deed();
  assert.ok(await page.read("menu !== null"), "the browser didn't ask for a menu");
  return page.read("!menu.defaultPrevented");
}

async function rightClick(page, from, to = from, heldFor = 0) {
  const mouse = (type, point, more) =>
    page.send("Input.dispatchMouseEvent", { type, ...point, ...more });
  await mouse("mouseMoved", from);
  await sleep(300); // Just after a move, the page waits for a frame before it draws another.
  await mouse("mousePressed", from, { button: "right", buttons: 2, clickCount: 1 });
  await sleep(heldFor);
  await mouse("mouseMoved", to, { button: "right", buttons: 2 });
  await mouse("mouseReleased", to, { button: "right", clickCount: 1 });
}

const pressMenuKey = (page) =>
  page.send("Input.dispatchKeyEvent", { type: "rawKeyDown", key: "ContextMenu", windowsVirtualKeyCode: 93 });

// Leaves Coral one flip short of the Amber Plume.
async function setOut(page) {
  await page.click("Amber Plume");
  await page.play("Coral", "f");
  assert.equal(await squaresOf(page, "Coral"), "E7 F7 C8 D8 E8");
}

// Linux and macOS ask for the menu at the press, and Windows at the release.
for (const atRelease of [false, true]) {
  const page = await visit(`${atRelease}`, [`--blink-settings=showContextMenuOnMouseUp=${atRelease}`]);
  await page.read(`addEventListener("contextmenu", event => window.menu = event, true)`);
  await page.play("Gold", "up up left left left left left");
  await page.play("Mint", "r r up up up up up up up");
  const title = await pointIn(page, "h1");
  const belowThePage = { x: 5, y: (await pointIn(page, "main", 0, 1)).y + 10 };

  // These complete the answer, flip a piece that doesn't, and miss every piece.
  for (const [column, row] of [["E", 8], ["J", 7], ["B", 13]]) {
    const from = await pointAt(page, column, row);
    for (const [to, heldFor] of [[from, 0], [from, 2000], [title, 100], [belowThePage, 100]]) {
      const click = JSON.stringify({ atRelease, column, row, to, heldFor });
      await setOut(page);
      assert.equal(await bringsUpMenu(page, () => rightClick(page, from, to, heldFor)), false, click);
      assert.deepEqual(await page.texts(".caption h2"), column === "E" ? ["Amber Plume"] : [], click);
      assert.equal(await bringsUpMenu(page, () => rightClick(page, title)), true, click);
    }
  }

  // The second half of a double click lands on the moth. The keyboard still has its menu after it.
  await setOut(page);
  const e8 = await pointAt(page, "E", 8);
  await rightClick(page, e8);
  assert.equal(await bringsUpMenu(page, () => rightClick(page, e8)), false);
  await page.read(`document.querySelector("footer button").focus()`);
  assert.equal(await bringsUpMenu(page, () => pressMenuKey(page)), true);
  await page.kill();
}

process.exit(0);
