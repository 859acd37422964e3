#!/usr/bin/env node
// Restarts Chromium's graphics, and checks that the picture comes back by itself.
import assert from "node:assert/strict";
import { withChromium } from "./chromium.mjs";

// This reads a copy, since Chromium takes a canvas off the GPU if it's often read.
const pillar = `(() => {
  const canvas = document.querySelector("canvas"), pen = new OffscreenCanvas(1, 1).getContext("2d");
  pen.drawImage(canvas, -Math.round(canvas.width / 2), -Math.round(canvas.height / 2));
  return pen.getImageData(0, 0, 1, 1).data.join();
})()`;

await withChromium(async (tab) => {
  await tab.visit("/?hotel=11");
  await tab.until(`${pillar}.endsWith(",255")`);
  const before = await tab.read(pillar);
  await tab.read(`document.querySelector("canvas").oncontextrestored = () => window.isRestored = true`);
  await tab.tellBrowser("Browser.crashGpuProcess");
  await tab.until("window.isRestored");
  await tab.read("new Promise((resolve) => setTimeout(() => requestAnimationFrame(resolve), 2000))");
  assert.equal(await tab.read(pillar), before, "the pillar of ice is back");
});
