#!/usr/bin/env node
// Leaves the page in the middle of a run, and comes back to the one that the browser kept.
import assert from "node:assert/strict";
import { setTimeout as sleep } from "node:timers/promises";
import { withChromium } from "./chromium.mjs";

const clock = `document.querySelector("[role=timer]")?.textContent`;

await withChromium(async (tab) => {
  await tab.visit("/elsewhere");
  await tab.until(`location.pathname === "/elsewhere"`);
  await tab.visit("/?hotel=11");
  await tab.until(`${clock} === "0.00"`);
  await tab.read(`onpagehide = () => { window.clockOnLeaving = ${clock}; }`);
  await tab.key("keyDown", "ArrowDown");
  await tab.until(`${clock} >= 0.4`);
  await tab.read("history.back()");
  await tab.until(`location.pathname === "/elsewhere"`);
  await tab.key("keyUp", "ArrowDown");
  await tab.read("history.forward()");
  await tab.until("window.clockOnLeaving");
  await sleep(3000);
  assert.equal(await tab.text(".caption h2"), "Paused");
  assert.equal(await tab.read(clock), await tab.read("clockOnLeaving"));
});
