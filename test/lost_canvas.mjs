#!/usr/bin/env node
// Restarts Chromium's graphics, and checks that the whole picture comes back by itself.
import assert from "node:assert/strict";
import { withChromium } from "./chromium.mjs";

// This reads a copy, since Chromium takes a canvas off the GPU if it's often read.
const picture = `(() => {
  const pen = new OffscreenCanvas(86, 58).getContext("2d");
  pen.drawImage(document.querySelector("canvas"), 0, 0, 86, 58);
  return [...pen.getImageData(0, 0, 86, 58).data];
})()`;

async function pictureAfter(tab, milliseconds) {
  await tab.read(`new Promise((resolve) => setTimeout(
    () => requestAnimationFrame(() => requestAnimationFrame(resolve)), ${milliseconds}))`);
  return tab.read(picture);
}

// The view's zoom eases in and never quite stops, so the faintest changes don't count.
function changes(before, after) {
  return after.filter((value, i) => Math.abs(value - before[i]) > 8).length;
}

async function stillPicture(tab) {
  let before, after = await pictureAfter(tab, 0);
  do { [before, after] = [after, await pictureAfter(tab, 1000)]; } while (changes(before, after) > 0);
  return after;
}

async function expectToSurviveRestart(tab, scene) {
  const before = await stillPicture(tab), words = await tab.text("main");
  await tab.read(`window.isRestored = false;
    document.querySelector("canvas").oncontextrestored = () => window.isRestored = true`);
  await tab.tellBrowser("Browser.crashGpuProcess");
  await tab.until("window.isRestored");
  const after = await pictureAfter(tab, 2000);
  assert.equal(changes(before, after), 0, `changes ${scene}`);
  assert.equal(await tab.text("main"), words);
}

// Each morning's trail sweeps the whole hotel twice, so it serves every room and comes home.
function finishedSeason() {
  const marks = [];
  for (let i = 0; i < 2 * 27 * 18; i++) {
    marks.push(32 * (8 + 6 * (i % 27)), 32 * (8 + 6 * (Math.floor(i / 27) % 18)));
  }

  const trail = Buffer.from(Int16Array.from(marks).buffer).swap16().toString("base64");
  return { trails: Object.fromEntries([0, 1, 2, 3, 4, 5, 6, 7].map((day) => [`11/${day}`, trail])) };
}

// SwiftShader stands in for a GPU, without which a canvas is never lost.
const flags = [
  "--window-size=500,400", "--use-angle=swiftshader", "--enable-unsafe-swiftshader",
  "--ignore-gpu-blocklist", "--disable-gpu-process-crash-limit",
];

await withChromium(flags, async (tab) => {
  // This stops the signs from pulsing, and the dashes from creeping.
  await tab.send("Emulation.setEmulatedMedia", {
    features: [{ name: "prefers-reduced-motion", value: "reduce" }],
  });

  await tab.visit("/elsewhere");
  await tab.until(`location.pathname === "/elsewhere"`);
  await tab.read(`localStorage.logbook = ${JSON.stringify(JSON.stringify(finishedSeason()))}`);
  await tab.visit("/?hotel=11");
  await tab.until(`document.querySelector(".playback") !== null`);
  await tab.read(`Object.assign(document.querySelector(".playback input"), { value: 4.5 })
    .dispatchEvent(new Event("input", { bubbles: true }))`);
  await expectToSurviveRestart(tab, "in the time lapse");

  await tab.read(`document.querySelectorAll("nav button")[4].click()`);
  await expectToSurviveRestart(tab, "before a run");

  await tab.key("keyDown", "ArrowDown");
  await tab.until(`document.querySelector("[role=timer]").textContent > 0.4`);
  await tab.key("keyDown", "KeyP", "p");
  await expectToSurviveRestart(tab, "in a pause");
});
