#!/usr/bin/env node
// Leaves the page in the middle of a run, and comes back to the one that the browser kept.
import assert from "node:assert/strict";
import { setTimeout as sleep } from "node:timers/promises";
import { withChromium } from "./chromium.mjs";

const clock = `document.querySelector("[role=timer]")?.textContent`;

// How far down the canvas the waiter's hair is.
const waitersRow = `(() => {
  const canvas = document.querySelector("canvas"), { width, height } = canvas;
  const pixels = new Uint32Array(canvas.getContext("2d").getImageData(0, 0, width, height).data.buffer);
  return Math.floor(pixels.indexOf(0xff18243a) / width);
})()`;

async function goThrough(tab, away, back) {
  await tab.read(away);
  await tab.until(`location.pathname === "/elsewhere"`);
  await tab.read(back);
}

// However the player goes, whatever they let go of there is never heard of.
const trips = {
  "Back and Forward": (tab) => goThrough(tab, "history.back()", "history.forward()"),
  "a link and Back": (tab) => goThrough(tab, `location.assign("/elsewhere")`, "history.back()"),
  "another tab": async (tab) => {
    const other = await tab.tellBrowser("Target.createTarget", { url: "about:blank" });
    await tab.until("document.hidden");
    await tab.tellBrowser("Target.closeTarget", other);
    await tab.send("Page.bringToFront");
  },
};

async function expectToWait(tab, trip, isPaused) {
  await tab.visit("/elsewhere");
  await tab.until(`location.pathname === "/elsewhere"`);
  await tab.visit("/?hotel=11");
  await tab.until(`${clock} === "0.00"`);
  await tab.read(`document.onvisibilitychange = () => { window.clockOnLeaving ??= ${clock}; }`);
  await tab.key("keyDown", "ArrowDown");
  await tab.until(`${clock} >= 0.4`);
  await tab.key("keyDown", "Space", " ");
  if (isPaused) await tab.key("keyDown", "KeyP", "p");
  await trip(tab);
  await tab.until("window.clockOnLeaving && !document.hidden");
  await sleep(3000);
  assert.equal(await tab.text(".caption h2"), "Paused");
  assert.equal(await tab.read(clock), await tab.read("clockOnLeaving"));

  // Neither Down nor the brake is held, or this would get nowhere.
  const row = await tab.read(waitersRow);
  await tab.key("keyDown", "ArrowUp");
  await tab.until(`${waitersRow} >= 0 && ${waitersRow} < ${row} - 20`);
}

await withChromium(["--window-size=1280,900"], async (tab) => {
  for (const [name, trip] of Object.entries(trips)) {
    for (const isPaused of [false, true]) {
      console.log(`By ${name}, ${isPaused ? "paused" : "skating"}`);
      await expectToWait(tab, trip, isPaused);
    }
  }
});
