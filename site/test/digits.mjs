#!/usr/bin/env node
// Measures the ink of the counter's digits on a small phone. A page test sees only their line's box.
import assert from "node:assert/strict";
import { runInPage } from "./chromium.mjs";
import { waitFor } from "./page.mjs";

async function measureDigits() {
  const digits = await waitFor(".digits");
  const pen = document.createElement("canvas").getContext("2d");
  const { fontWeight, fontSize, fontFamily } = getComputedStyle(digits);
  pen.font = `${fontWeight} ${fontSize} ${fontFamily}`;
  const heights = [..."0123456789"]
    .map((digit) => pen.measureText(digit))
    .map((ink) => (ink.actualBoundingBoxAscent + ink.actualBoundingBoxDescent) * digits.getScreenCTM().d);
  return { width: innerWidth, shortest: Math.min(...heights) };
}

const phone = { width: 320 };
const { width, shortest } = await runInPage("/?tape=1", { play: measureDigits, phone });
assert.equal(width, 320);
assert(shortest >= 12, `each digit is at least 12 pixels high, and not ${shortest}`);
