#!/usr/bin/env node
// A moth, its star, a forfeit and a wild puzzle outlast a browser that's killed five seconds later.
import assert from "node:assert/strict";
import { sleep, visit } from "./support/browser.mjs";

let page = await visit("player");

// Chromium writes the first change to disk soon, and then waits up to a minute.
await page.click("Pin line");
await sleep(8000);
await page.play("Gold", "up up left left left left left");
await page.play("Mint", "r r up up up up up up up");
await page.until(".frame .name", "Amber Plume");
await page.click("Later puzzle");
await page.click("Nudge me");
await page.click("Cabinet");
await page.click("Search for three pieces");
await page.until("nav h2", "Wild 1");
await sleep(5000);
await page.kill();

page = await visit("player");
await page.click("Cabinet");
await page.until(".case", "Wild 1");
await page.until(".total", "earned 1 star");
await page.click("Eye, 1 of 3 found, 1 star");
assert.deepEqual(await page.texts(".frame .name"), ["Amber Plume"]);
await page.click("Later puzzle");
await page.until(".nudge", "Step 1 of 3");
process.exit(0);
